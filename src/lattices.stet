// The four lattices, and which of their cells touch.

// A cell's place on a lattice. The x axis points right.
// - Squares and cubes: y points up, and z, which is 0 for a square, points at the viewer.
// - Hexagons: y points up and to the right, at 60 degrees to x, and z is 0.
// - Triangles: x and y, at 60 degrees, pick a rhombus. Its left half, which points up, has a z of
//   0, and its right half, which points down, has a z of 1.
pub data Cell { x: Int, y: Int, z: Int = 0 }

Cell is Ordered

// A cell whose coordinates may be beyond Int's range.
internal data FarCell { x: i128, y: i128, z: i128 }

FarCell is Ordered

pub type Lattice = square | triangular | hexagonal | cubic

pub fn Cell.new(x: Int, y: Int, z: Int = 0) -> Cell { Cell { x, y, z } }

pub fn Lattice.has(self, cell: Cell) -> Bool {
  match self {
    :square | :hexagonal => cell.z == 0
    :triangular => cell.z == 0 or cell.z == 1
    :cubic => true
  }
}

// Returns the cells that share a side with this one, or on the cubic lattice, a face.
pub fn Lattice.neighbors(self, cell: Cell) -> List<Cell> {
  require @has(cell)

  claim every other: Cell {
    result.has(other) == (@has(other) and @touch(point(cell), point(other)))
  }

  claim points(result) == @around(point(cell))

  @steps_from(cell).map(step => cell.plus(step))
}

// The same, for a cell that may be at the end of Int's range. Neighbors beyond that are left out.
internal fn Lattice.neighbors_in_range(self, cell: Cell) -> List<Cell> {
  proved require @has(cell)

  claim every other: Cell {
    result.has(other) == (@has(other) and @touch(point(cell), point(other)))
  }

  @steps_from(cell).filter(step => cell.can_add(step)).map(step => cell.plus(step))
}

// Returns what to add to a cell to reach each of its neighbors. Their order decides the order of a
// listing.
internal fn Lattice.steps_from(self, cell: Cell) -> [Cell] {
  match self {
    :square => square_steps
    :triangular => if cell.z == 0 { upward_triangle_steps } else { downward_triangle_steps }
    :hexagonal => hexagon_steps
    :cubic => cube_steps
  }
}

// Returns the slide that takes the origin to a cell, or to a triangle's rhombus.
internal fn Lattice.slide_to(self, cell: Cell) -> Cell {
  if self == :cubic { cell } else { Cell(cell.x, cell.y) }
}

internal fn Cell.plus(self, step: Cell) -> Cell { Cell(@x + step.x, @y + step.y, @z + step.z) }
internal fn Cell.minus(self, step: Cell) -> Cell { Cell(@x - step.x, @y - step.y, @z - step.z) }

internal fn Cell.can_add(self, step: Cell) -> Bool {
  @x.checked_add(step.x) is not none
    and @y.checked_add(step.y) is not none
    and @z.checked_add(step.z) is not none
}

const square_steps = [Cell(1, 0), Cell(0, 1), Cell(-1, 0), Cell(0, -1)]
const upward_triangle_steps = [Cell(0, 0, 1), Cell(-1, 0, 1), Cell(0, -1, 1)]
const downward_triangle_steps = [Cell(0, 0, -1), Cell(1, 0, -1), Cell(0, 1, -1)]
const hexagon_steps = [Cell(1, 0), Cell(0, 1), Cell(-1, 1), Cell(-1, 0), Cell(0, -1), Cell(1, -1)]

const cube_steps = [
  Cell(1, 0, 0),
  Cell(0, 1, 0),
  Cell(0, 0, 1),
  Cell(-1, 0, 0),
  Cell(0, -1, 0),
  Cell(0, 0, -1),
]

// A cell or a slide in a claim, where coordinates have no limit.
internal spec data Point { x: Int, y: Int, z: Int }

internal spec fn point(cell: Cell) -> Point { Point { x: cell.x, y: cell.y, z: cell.z } }

internal spec fn FarCell.point(self) -> Point { Point { x: @x, y: @y, z: @z } }

internal spec fn points(cells: [Cell]) -> [Point] {
  claim every cell: Cell { result.has(point(cell)) == cells.has(cell) }

  cells.map(cell => point(cell))
}

internal spec fn Point.plus(self, other: Point) -> Point {
  Point { x: @x + other.x, y: @y + other.y, z: @z + other.z }
}

internal spec fn Point.minus(self, other: Point) -> Point {
  Point { x: @x - other.x, y: @y - other.y, z: @z - other.z }
}

// Compares x, then y, then z, as `<` does for cells.
internal spec fn Point.is_before(self, other: Point) -> Bool {
  @x < other.x or (@x == other.x and (@y < other.y or (@y == other.y and @z < other.z)))
}

internal spec fn Lattice.has_point(self, at: Point) -> Bool {
  self == :cubic or at.z == 0 or (self == :triangular and at.z == 1)
}

// The points that touch this one, in the order of `steps_from`.
internal spec fn Lattice.around(self, at: Point) -> [Point] {
  opaque

  claim if @has_point(at) {
    every other: Point {
      result.has(other) == (@has_point(other) and @touch(at, other))
    }
  }

  @steps_from(Cell(0, 0, if at.z == 0 { 0 } else { 1 })).map(step => at.plus(point(step)))
}

// What `slide_to` gives.
internal spec fn Lattice.slide_to_point(self, at: Point) -> Point {
  Point { ..at, z: if self == :cubic { at.z } else { 0 } }
}

// Flat shapes only slide in their plane.
internal spec fn Lattice.is_slide(self, slide: Point) -> Bool { self == :cubic or slide.z == 0 }

// Whether two cells share a side or a face.
internal spec fn Lattice.touch(self, a: Point, b: Point) -> Bool {
  Point { x, y, z } = b.minus(a)
  match self {
    :square | :cubic => x.abs() + y.abs() + z.abs() == 1
    :hexagonal => x.abs() + y.abs() + (x + y).abs() == 2
    :triangular => x.abs() + y.abs() + (x + y + z).abs() == 1
  }
}
