// Which pins are refused, and why.
import polyforms { Cell, FillingListing, NotAPuzzle, PinFault, PlacedPiece, Puzzle, Shape }
import ./helpers/puzzles { dominoes, pin, pinned_dominoes, puzzle, rectangle }
import ./helpers/samples { squares }

fn refusal(given: Puzzle) -> NotAPuzzle? {
  _ = FillingListing(given) catch reason { return reason }
  none
}

fn refusal_of(take pins: List<PlacedPiece>) -> NotAPuzzle? { refusal(pinned_dominoes(pins)) }

test "a pin needs a piece of its own" {
  expect refusal_of([pin(7, [(0, 0), (1, 0)])]) is none
  expect refusal_of([pin(each(8, 1 << 56), [(0, 0), (1, 0)])]) == :bad_pin(0, :no_such_piece)
  expect refusal_of([pin(0, [(0, 0), (1, 0)]), pin(0, [(0, 1), (1, 1)])])
    == :bad_pin(1, :piece_already_pinned)
}

test "a pin needs cells of its own, in the tray" {
  expect refusal_of([pin(0, [(3, 0), (4, 0)])]) == :bad_pin(0, :outside_tray(Cell(4, 0)))
  expect refusal_of([pin(0, [(0, 0), (1, 0)]), pin(1, [(1, 0), (1, 1)])])
    == :bad_pin(1, :cell_already_pinned(Cell(1, 0)))

  far = each(Cell(0, 0, 1), Cell(Int.max_value(), Int.min_value()))
  expect refusal_of([PlacedPiece { position: 0, cells: [Cell(0, 0), far] }])
    == :bad_pin(0, :outside_tray(far))
}

test "a pin's cells have to be its piece's, each once" {
  wrong = each(
    pin(0, [(0, 0), (2, 0)]),
    pin(0, [(0, 0), (0, 0), (1, 0)]),
    pin(0, [(0, 0), (0, 0)]),
    pin(0, [(0, 0), (1, 0), (2, 0)]),
    pin(0, [(0, 0)]),
    pin(0, []),
  )

  expect refusal_of([wrong]) == :bad_pin(0, :wrong_shape)
}

test "a pin with cells at opposite ends of Int's range is refused without a panic" {
  tray: List<Cell> = [Cell(Int.min_value(), 0), Cell(Int.max_value(), 0)]
  given = Puzzle { ..puzzle(tray, dominoes(1)), pins: [PlacedPiece { position: 0, cells: tray }] }
  expect refusal(given) == :bad_pin(0, :wrong_shape)
}

test "a pin has to face a way that the handling allows" {
  upright = pinned_dominoes([pin(0, [(0, 0), (0, 1)])])
  expect refusal(Puzzle { ..upright, handling: :fixed }) == :bad_pin(0, :wrong_shape)
  expect refusal(Puzzle { ..upright, handling: :one_sided }) is none

  pins: List<PlacedPiece> = [pin(0, [(0, 0), (1, 0), (2, 0), (2, 1)])]
  mirrored = Puzzle { ..puzzle(rectangle(4, 2), [squares(["#..", "###"])]), pins }
  expect refusal(Puzzle { ..mirrored, handling: :one_sided }) == :bad_pin(0, :wrong_shape)
  expect refusal(mirrored) is none
}

test "a bad tray or piece is reported before a bad pin, and then the first bad pin is" {
  given = pinned_dominoes([pin(0, [(0, 0), (1, 0)]), pin(1, []), pin(8, [(0, 1), (1, 1)])])
  hexagon = Shape.of(:hexagonal, [Cell(0, 0)])
  expect refusal(Puzzle { ..given, tray: given.tray + [Cell(0, 0)] }) == :repeated(Cell(0, 0))
  expect refusal(Puzzle { ..given, tray: [Cell(0, 0, 1)] }) == :off_lattice(Cell(0, 0, 1))
  expect refusal(Puzzle { ..given, pieces: [hexagon] }) == :piece_of_other_lattice(0)
  expect refusal(given) == :bad_pin(1, :wrong_shape)
}

test "a bad pin is refused even if there's nothing to search" {
  given = pinned_dominoes([pin(0, [(0, 0), (1, 0)])])
  expect refusal(Puzzle { ..given, tray: [] }) == :bad_pin(0, :outside_tray(Cell(0, 0)))
  expect refusal(Puzzle { ..given, pieces: [] }) == :bad_pin(0, :no_such_piece)
}

test "each of a pin's faults has its own words, which say which pin has it" {
  faults = [
    PinFault.no_such_piece,
    :piece_already_pinned,
    :outside_tray(Cell(0, 0)),
    :cell_already_pinned(Cell(0, 0)),
    :wrong_shape,
  ]

  reasons = faults.map(fault => "{NotAPuzzle.bad_pin(7, fault)}")
  expect Set.of(reasons).size == 5
  expect reasons.all(reason => reason.starts_with("the pin at index 7 "))
}
