// What a listing of fillings gives, and which puzzles it refuses.
import polyforms { Cell, FillingListing, Lattice, NotAPuzzle, PlacedPiece, Puzzle, Sameness, Shape }
import ./helpers/drawn_puzzles { made_up }
import ./helpers/filling_model
import ./helpers/measures { steps_for }
import ./helpers/puzzles { dominoes, every_shape, puzzle, rectangle }
import ./helpers/samples { squares }

test "a filling gives each piece's position and cells, in the list's order" {
  tray = rectangle(4, 1) + [Cell(0, 1), Cell(1, 1)]
  fillings = FillingListing(puzzle(tray, [squares(["##"]), squares(["##", "##"])])).list()
  expect fillings.size == 1
  expect fillings[0].pieces == [
    PlacedPiece { position: 0, cells: [Cell(2, 0), Cell(3, 0)] },
    PlacedPiece { position: 1, cells: [Cell(0, 0), Cell(0, 1), Cell(1, 0), Cell(1, 1)] },
  ]
}

test "spare dominoes are left over, and add no fillings and no steps" {
  spare = puzzle(rectangle(4, 4), dominoes(20))
  fillings = FillingListing(spare).list()
  expect fillings.size == 36
  expect fillings.all(
    filling => filling.pieces.map(piece => piece.position) == [0, 1, 2, 3, 4, 5, 6, 7]
  )
  expect fillings == FillingListing(puzzle(rectangle(4, 4), dominoes(8))).list()
  expect steps_for(spare) == steps_for(puzzle(rectangle(4, 4), dominoes(8)))
}

test "of interchangeable pieces, an earlier one takes the place whose first cell comes first" {
  tray = each(rectangle(2, 5), rectangle(5, 2))
  pieces = List.filled_by(6, i => if i % 2 == 0 { squares(["##"]) } else { squares(["#", "#"]) })
  for filling in FillingListing(puzzle(tray, pieces)) {
    expect filling.pieces.map(piece => piece.position) == [0, 1, 2, 3, 4]
    expect filling.pieces.map(piece => piece.cells[0]).is_sorted()
  }
}

test "pieces with too few cells list nothing, at once" {
  (side, count) = each((4, 7), (40, 799))
  given = Puzzle { ..puzzle(rectangle(side, side), dominoes(count)), sameness: each(Sameness.all) }
  expect FillingListing(given).step() == :finished
}

test "an empty tray lists nothing" {
  given = Puzzle { ..puzzle([], dominoes(each(0, 3))), sameness: each(Sameness.all) }
  expect FillingListing(given).step() == :finished
}

test "the search is as short whichever way round the tray lies" {
  pentominoes = every_shape(:square, 5)
  steps = steps_for(puzzle(rectangle(3, 20), pentominoes))
  expect steps < 200_000
  expect steps_for(puzzle(rectangle(20, 3), pentominoes)) == steps
}

test "the README's ways around a tray that stalls take a step for each piece" {
  (height, marks) = each((20, ["#.", "##"]), (40, ["###", "###"]))
  expect steps_for(puzzle(rectangle(30, height), List.filled(200, squares(marks))), 1) == 200
}

test "a bad puzzle is refused, with the reason" {
  expect FillingListing(puzzle([Cell(0, 0), Cell(1, 0), Cell(0, 0)], dominoes(2))) fails :repeated(
    Cell { x: 0, y: 0, z: 0 }
  )
  expect FillingListing(puzzle([Cell(0, 0, 1)], dominoes(1))) fails :off_lattice(Cell {
    x: 0,
    y: 0,
    z: 1,
  })

  hexagons = Shape.of(:hexagonal, [Cell(0, 0), Cell(1, 0)])
  tray: List<Cell> = each(rectangle(2, 1), [])
  expect FillingListing(puzzle(tray, dominoes(1) + [hexagons])) fails :piece_of_other_lattice(1)
}

test "each reason to refuse a puzzle has its own words" {
  reasons = [NotAPuzzle.repeated(Cell(0, 0)), :off_lattice(Cell(0, 0)), :piece_of_other_lattice(0)]
  expect Set.of(reasons.map(reason => "{reason}")).size == 3
}

test "a listing has just the model's fillings" (lattice: Lattice, handling: Sameness, seed: u32) {
  given = made_up(lattice, handling, seed)
  listed = FillingListing(given).map(filling => filling.pieces)
  expected = filling_model.fillings(given)
  expect listed.size == expected.size and Set.of(listed) == Set.of(expected)
}
