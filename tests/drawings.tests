// Pictures of shapes and of fillings.
import polyforms { Cell, FillingListing, Lattice, Shape }
import ./helpers/puzzles { dominoes, puzzle, rectangle, slid_by }
import ./helpers/samples { squares }

fn lines(lattice: Lattice, cells: [Cell]) -> List<Text> {
  Shape.of(lattice, cells).drawing().lines().map(line => "{line}")
}

test "squares are drawn with y pointing up" {
  expect lines(:square, [Cell(0, 0), Cell(1, 0), Cell(0, 1)]) == ["■ ·", "■ ■"]
}

test "rows of hexagons and triangles lean to the right" {
  expect lines(:hexagonal, [Cell(0, 0), Cell(1, 0), Cell(0, 1)]) == [" ● ·", "● ●"]
  triangle = [Cell(0, 0, 0), Cell(0, 0, 1), Cell(1, 0, 0), Cell(0, 1, 0)]
  expect lines(:triangular, triangle) == [" ▲···", "▲▼▲·"]
}

test "layers of cubes are side by side" {
  expect lines(:cubic, [Cell(0, 0, 0), Cell(1, 0, 0), Cell(1, 0, 1)]) == ["■ ■   · ■"]
}

fn filled(lattice: Lattice, tray: [Cell], pieces: [Shape]) -> List<Text> {
  filling = FillingListing(puzzle(tray, pieces, :fixed, lattice)).list()[0]
  filling.drawing().lines().map(line => "{line}")
}

test "a filling has a letter for each piece, wherever its tray lies" {
  slide = each(Cell(0, 0), Cell(-7, 3), Cell(Int.max_value() - 3, Int.min_value()))
  tray = slid_by(rectangle(4, 1) + [Cell(0, 1), Cell(1, 1)], slide)
  expect filled(:square, tray, dominoes(1) + [squares(["##", "##"])]) == ["B B · ·", "B B A A"]
}

test "letters go by the whole list of pieces, and start again after Z" {
  pieces = dominoes(24) + List.filled(4, squares(["#"]))
  expect filled(:square, [0, 2, 4, 6].map(x => Cell(x, 0)), pieces) == ["Y · Z · A · B"]
}

test "a triangle that points down has the small letter" {
  rhombus = Shape.of(:triangular, [Cell(0, 0, 0), Cell(0, 0, 1)])
  down = Shape.of(:triangular, [Cell(0, 0, 1)])
  tray = [Cell(4, -2, 0), Cell(4, -2, 1), Cell(5, -1, 1)]
  expect filled(:triangular, tray, [rhombus, down]) == [" ···b", "Aa··"]
  expect filled(:triangular, [Cell(3, 3, 1)], [down]) == ["·a"]
}

test "fillings of hexagons lean, and those of cubes have their layers side by side" {
  pair = Shape.of(:hexagonal, [Cell(0, 0), Cell(0, 1)])
  expect filled(:hexagonal, slid_by(rectangle(2, 2), Cell(-5, 7)), [pair, pair]) == [" A B", "A B"]

  pieces = [Shape.of(:cubic, [Cell(0, 0, 0)]), Shape.of(:cubic, [Cell(0, 0, 0), Cell(0, 0, 1)])]
  expect filled(:cubic, [Cell(0, 0, -4), Cell(1, 0, -4), Cell(1, 0, -3)], pieces) == ["A B   · B"]
}
