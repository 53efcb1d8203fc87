import polyforms { Cell, Lattice, Shape }

fn lines(lattice: Lattice, cells: [Cell]) -> List<Text> {
  Shape.of(lattice, cells).drawing().lines().map(line => "{line}")
}

test "squares are drawn with y pointing up" {
  expect lines(:square, [Cell(0, 0), Cell(1, 0), Cell(0, 1)]) == ["■ ·", "■ ■"]
}

test "rows of hexagons and triangles lean to the right" {
  expect lines(:hexagonal, [Cell(0, 0), Cell(1, 0), Cell(0, 1)]) == [" ● ·", "● ●"]
  triangle = [Cell(0, 0, 0), Cell(0, 0, 1), Cell(1, 0, 0), Cell(0, 1, 0)]
  expect lines(:triangular, triangle) == [" ▲···", "▲▼▲·"]
}

test "layers of cubes are side by side" {
  expect lines(:cubic, [Cell(0, 0, 0), Cell(1, 0, 0), Cell(1, 0, 1)]) == ["■ ■   · ■"]
}
