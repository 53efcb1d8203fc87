// Which cells a lattice has, and which of them touch.
import polyforms { Cell, Lattice }
import ./helpers/model

test "a cell's neighbors are the cells nearest to it" {
  lattice = each(Lattice.all)
  for cell in model.block(lattice, Cell(-2, -2, -2), Cell(2, 2, 2)) {
    expect lattice.has(cell)
    expect lattice.neighbors(cell).sorted() == model.neighbors(lattice, cell)
  }
}

test "only cubes and triangles use z" {
  expect Lattice.all.filter(lattice => lattice.has(Cell(0, 0, 1))) == [:triangular, :cubic]
  z = each(-1, 2)
  expect Lattice.all.filter(lattice => lattice.has(Cell(0, 0, z))) == [:cubic]
}
