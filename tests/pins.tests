// Fillings that have some pieces pinned.
import polyforms { Cell, FillingListing, Lattice, PlacedPiece, Puzzle, Sameness, Shape }
import ./helpers/drawn_puzzles { made_up_with_pins }
import ./helpers/filling_model
import ./helpers/measures { steps_for }
import ./helpers/model
import ./helpers/puzzles {
  dominoes, every_shape, hexagon_of_triangles, pin, pinned_dominoes, puzzle, rectangle,
  ring_of_hexagons, soma_cube,
}

// Also pins the first piece that could lie on these cells, whose z is 0.
fn with_pin(given: Puzzle, cells: [(Int, Int)]) -> Puzzle {
  outlines = model.orientations(given.lattice, given.handling, pin(0, cells).cells)
  position = given.pieces.find_where(piece => outlines.has(piece.cells)) else panic("no piece fits")
  Puzzle { ..given, pins: given.pins + [pin(position, cells)] }
}

test "each pin leaves the pentominoes fewer fillings, and a shorter search" {
  unpinned = puzzle(rectangle(10, 6), every_shape(:square, 5))
  one = with_pin(unpinned, [(6, 1), (5, 2), (6, 2), (7, 2), (6, 3)])
  two = with_pin(one, [(5, 5), (6, 5), (7, 5), (8, 5), (9, 5)])
  three = with_pin(two, [(0, 0), (1, 0), (2, 0), (0, 1), (0, 2)])
  expect [one, two, three].map(given => FillingListing(given).count()) == [276, 18, 1]

  // About ten million steps take a second.
  expect steps_for(three) < 50_000
}

test "a pinned domino stays, and the others take their places in order" {
  pinned = pin(5, [(0, 0), (1, 0)])
  fillings = FillingListing(pinned_dominoes([pinned])).list()
  expect fillings.size == 18
  for filling in fillings {
    expect filling.pieces.size == 8 and filling.pieces[5] == pinned
    others = filling.pieces.filter(piece => piece.position != 5)
    expect others.map(piece => piece.cells[0]).is_sorted()
  }

  expect FillingListing(pinned_dominoes([pin(5, [(1, 1), (2, 1)])])).count() == 6
}

// Four dominoes, in a tray that holds three.
fn stair(take pins: List<PlacedPiece>) -> Puzzle {
  Puzzle { ..puzzle(rectangle(4, 1) + [Cell(0, 1), Cell(1, 1)], dominoes(4)), pins }
}

test "a pinned piece is given and drawn like any other, while an earlier one is left over" {
  fillings = FillingListing(stair([pin(3, [(0, 1), (0, 0)])])).list()
  expect fillings.map(filling => filling.drawing()) == ["D A · ·\nD A B B"]
  expect fillings[0].pieces
    == [pin(0, [(1, 0), (1, 1)]), pin(1, [(2, 0), (3, 0)]), pin(3, [(0, 0), (0, 1)])]
}

test "pins that leave no way to finish list nothing" {
  expect FillingListing(stair([pin(3, [(1, 0), (2, 0)])])).count() == 0
}

test "pins that cover the whole tray give that one filling" {
  pins = [pin(3, [(0, 1), (0, 0)]), pin(2, [(1, 0), (1, 1)]), pin(0, [(2, 0), (3, 0)])]
  expect FillingListing(stair(pins)).map(filling => filling.drawing()) == ["D C · ·\nD C A A"]
}

test "a piece of the Soma cube is pinned" {
  expect FillingListing(with_pin(soma_cube(), [(0, 0), (1, 0), (2, 0), (1, 1)])).count() == 480
  expect FillingListing(with_pin(soma_cube(), [(0, 0), (1, 0), (0, 1)])).count() == 0
}

test "a rhombus is pinned in a hexagon of triangles" {
  pinned = PlacedPiece { position: 11, cells: [Cell(0, 0, 0), Cell(0, 0, 1)] }
  expect FillingListing(Puzzle { ..hexagon_of_triangles(), pins: [pinned] }).count() == 8
}

test "a bend is pinned in a ring of hexagons" {
  pinned = pin(4, [(-6, 7), (-6, 8), (-5, 8)])
  listing = FillingListing(Puzzle { ..ring_of_hexagons(), pins: [pinned] })
  expect listing.map(filling => filling.pieces.map(piece => piece.position)) == [[3, 4]]
}

test "the search is as short as that of the tray that's left, whichever way round that lies" {
  pentominoes = every_shape(:square, 5)
  strip = each(rectangle(3, 20), rectangle(20, 3))
  cells = rectangle(20, 20).filter(cell => not strip.has(cell))
  square = puzzle(rectangle(20, 20), pentominoes + [Shape.of(:square, cells)])
  given = Puzzle { ..square, pins: [PlacedPiece { position: 12, cells }] }

  // The pin is laid once, and taken back once.
  expect steps_for(given) == steps_for(puzzle(strip, pentominoes)) + 2
}

test "a pinned listing has just the model's fillings, in whichever order the pins come" (
  lattice: Lattice,
  handling: Sameness,
  seed: u32,
) {
  given = made_up_with_pins(lattice, handling, seed)
  listed = FillingListing(given).map(filling => filling.pieces)
  expected = filling_model.fillings(given)
  expect listed.size == expected.size and Set.of(listed) == Set.of(expected)

  pins = given.pins.reversed().map(other => PlacedPiece { ..other, cells: other.cells.reversed() })
  expect FillingListing(Puzzle { ..given, pins }).map(filling => filling.pieces) == listed
}
