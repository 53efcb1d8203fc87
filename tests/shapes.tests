// Making a shape from cells.
import polyforms { Cell, Lattice, Shape }
import ./helpers/model
import ./helpers/samples { Picks, grown, squares }

test "a shape's cells are in order, and slid up against the axes" {
  expect squares([".##", "..#"]).cells == [Cell(0, 1), Cell(1, 0), Cell(1, 1)]
  expect Shape.of(:cubic, [Cell(4, -2, 9), Cell(4, -2, 8)]).cells == [Cell(0, 0), Cell(0, 0, 1)]
}

test "sliding a triangle doesn't change which way it points" {
  expect Shape.of(:triangular, [Cell(7, 7, 1)]).cells == [Cell(0, 0, 1)]
}

test "a shape doesn't depend on its place or its cells' order" (
  lattice: Lattice,
  picks: Picks,
  x: i32,
  y: i32,
) {
  shape = grown(lattice, picks)
  elsewhere = shape.cells.reversed().map(cell => Cell(cell.x + x, cell.y + y, cell.z))
  expect Shape.of(lattice, elsewhere) == shape and shape.size() == picks.size + 1
}

test "cells make a shape exactly if they're in one piece" {
  lattice = each(Lattice.all)
  block = model.block(
    lattice,
    Cell(0, 0, 0),
    Cell(1, if lattice is :square | :hexagonal { 3 } else { 1 }, 1),
  )
  for cells in model.subsets(block) {
    if model.pieces(lattice, cells).size == 1 {
      expect Shape.of(lattice, cells).cells == model.slid(lattice, cells)
    } else {
      expect Shape.of(lattice, cells) fails :disconnected
    }
  }
}

test "cells that aren't a shape are refused, with the reason" {
  expect Shape.of(:square, []) fails :empty
  expect Shape.of(:hexagonal, [Cell(0, 0), Cell(0, 0, 1)]) fails :off_lattice(Cell { z: 1, .. })
  expect Shape.of(:square, [Cell(3, 0), Cell(4, 0), Cell(3, 0)]) fails :repeated(Cell { x: 3, .. })
}

test "cells at the ends of Int's range don't overflow" {
  (low, high) = (Int.min_value(), Int.max_value())
  expect Shape.of(:cubic, [Cell(low, high, low), Cell(low, high - 1, low)]).size() == 2
  expect Shape.of(:square, [Cell(low, 0), Cell(high, 0)]) fails :disconnected
  expect Shape.of(:square, [Cell(0, 0), Cell(0, low)]) fails :disconnected
}
