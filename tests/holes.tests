import polyforms { BoundingBox, Cell, Lattice, Shape }
import random
import ./model
import ./samples { squares }

test "a gap at a corner doesn't let a hole out, but one in a side does" {
  expect squares(["###", "#.#", "##."]).holes() == [[Cell(1, 1)]]
  expect squares(["###", "#.#", "#.#"]).holes().is_empty()
}

test "each hole is listed apart, with all its cells" {
  shape = squares(["######", "#..#.#", "######"])
  expect shape.holes() == [[Cell(1, 1), Cell(2, 1)], [Cell(4, 1)]]
}

test "cubes have a hole only if it's sealed" {
  ring = Shape.of(:cubic, squares(["###", "#.#", "###"]).cells)
  shell = model.block(:cubic, Cell(0, 0, 0), Cell(2, 2, 2)).filter(cell => cell != Cell(1, 1, 1))
  expect ring.holes().is_empty()
  expect Shape.of(:cubic, shell).holes() == [[Cell(1, 1, 1)]]
}

test "a block with cells knocked out has the holes that filling its surroundings finds" {
  lattice = each(Lattice.all)
  far = if lattice == :cubic { Cell(3, 3, 3) } else { Cell(6, 6) }
  var rng = random.new(1), hole_count = 0
  for _ in 0..20 {
    left = model.block(lattice, Cell(0, 0), far).filter(_ => rng.below(4) > 0)
    largest =
      model.pieces(lattice, left).max_by(piece => piece.size) else panic("no cells are left")
    shape = Shape.of(lattice, largest)
    expect shape.holes() == model.holes(lattice, shape.cells)
    hole_count += shape.holes().size
  }

  expect hole_count > 0
}

test "a bounding box counts cells, or rhombi of triangles" {
  expect squares(["###", "..#"]).bounding_box() == BoundingBox { width: 3, height: 2 }
  rhombus = Shape.of(:triangular, [Cell(0, 0, 0), Cell(0, 0, 1)])
  expect rhombus.bounding_box() == BoundingBox { width: 1, height: 1, depth: 1 }
  tower = Shape.of(:cubic, [Cell(0, 0, 0), Cell(0, 0, 1)])
  expect tower.bounding_box() == BoundingBox { width: 1, height: 1, depth: 2 }
}
