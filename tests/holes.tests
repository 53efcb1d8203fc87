// A shape's holes and its bounding box.
import polyforms { BoundingBox, Cell, Lattice, Shape }
import random
import tasks
import ./helpers/model
import ./helpers/samples { squares }

test "a gap at a corner doesn't let a hole out, but one in a side does" {
  expect squares(["###", "#.#", "##."]).holes() == [[Cell(1, 1)]]
  expect squares(["###", "#.#", "#.#"]).holes().is_empty()
}

test "each hole is listed apart, with all its cells" {
  shape = squares(["######", "#..#.#", "######"])
  expect shape.holes() == [[Cell(1, 1), Cell(2, 1)], [Cell(4, 1)]]
}

test "cubes have a hole only if it's sealed" {
  ring = Shape.of(:cubic, squares(["###", "#.#", "###"]).cells)
  shell = model.block(:cubic, Cell(0, 0, 0), Cell(2, 2, 2)).filter(cell => cell != Cell(1, 1, 1))
  expect ring.holes().is_empty()
  expect Shape.of(:cubic, shell).holes() == [[Cell(1, 1, 1)]]
}

test "a block with cells knocked out has the holes that filling its surroundings finds" {
  lattice = each(Lattice.all)
  far = if lattice == :cubic { Cell(3, 3, 3) } else { Cell(6, 6) }
  var rng = random.new(1), hole_count = 0
  for _ in 0..20 {
    left = model.block(lattice, Cell(0, 0), far).filter(_ => rng.below(4) > 0)
    largest =
      model.pieces(lattice, left).max_by(piece => piece.size) else panic("no cells are left")
    shape = Shape.of(lattice, largest)
    expect shape.holes() == model.holes(lattice, shape.cells)
    hole_count += shape.holes().size
  }

  expect hole_count > 0
}

// Fails if finding the holes takes more than a kilobyte for each of so many cells.
fn holes_within(shape: Shape, cell_count: Int) -> List<List<Cell>> {
  limits = tasks.Limits { memory: (1 << 20) + 1024 * cell_count }
  tasks.isolated(limits, f: () => shape.holes())
}

test "a long staircase, or a ring with a gap, has no holes, and that takes little memory to find" {
  stairs = List.filled_by(2000, i => Cell(i / 2, -((i + 1) / 2)))
  sides = List.filled_by(500, i => [Cell(i, 0), Cell(500, i), Cell(i + 1, 500), Cell(0, i + 1)])
  cells = each(stairs, sides.flat_map(side => side.list()).filter(cell => cell != Cell(250, 500)))
  for shape in Shape.of(:square, cells).orientations(:free) {
    expect holes_within(shape, shape.size()).is_empty()
  }
}

// A long stretch of wire, which steps to one neighbor and then another, over and over.
data Leg { first: u8, second: u8 }
type Legs = List<Leg> where it.size <= 6

fn wire(lattice: Lattice, legs: [Leg]) -> Shape {
  var at = Cell(0, 0), cells = Set.of([Cell(0, 0)])
  for leg in legs {
    for step in 0..400 {
      neighbors = lattice.neighbors(at)
      at = neighbors[Int(if step % 2 == 0 { leg.first } else { leg.second }) % neighbors.size]
      cells.put(at)
    }
  }

  Shape.of(lattice, cells.keys())
}

test "the memory that holes take to find goes by their cells and the shape's, and not by its box" (
  lattice: Lattice,
  legs: Legs,
) {
  shape = wire(lattice, legs)
  holes = shape.holes()
  expect holes_within(shape, shape.size() + holes.sum(hole => hole.size)) == holes
}

test "a bounding box counts cells, or rhombi of triangles" {
  expect squares(["###", "..#"]).bounding_box() == BoundingBox { width: 3, height: 2 }
  rhombus = Shape.of(:triangular, [Cell(0, 0, 0), Cell(0, 0, 1)])
  expect rhombus.bounding_box() == BoundingBox { width: 1, height: 1, depth: 1 }
  tower = Shape.of(:cubic, [Cell(0, 0, 0), Cell(0, 0, 1)])
  expect tower.bounding_box() == BoundingBox { width: 1, height: 1, depth: 2 }
}
