// A connected set of cells, facing one way.
import ./boxes { BoundingBox, Span }
import ./drawings
import ./holes
import ./lattices { Cell, Lattice }
import ./motions { Motion, Sameness }

// The cells are in order, and slid so that the least x and y are 0, as is the least z of cubes. So
// two shapes are equal exactly if one slides onto the other.
pub type Shape { pub readonly lattice: Lattice, pub readonly cells: List<Cell> }

Shape is Equal

pub type NotAShape = empty | off_lattice(Cell) | repeated(Cell) | disconnected

NotAShape is Shown {
  fn text(self) -> Text {
    match self {
      :empty => "a shape needs at least one cell"
      :off_lattice(cell) => "{cell} isn't on the lattice"
      :repeated(cell) => "{cell} is given twice"
      :disconnected => "the cells aren't all in one piece"
    }
  }
}

// Makes a shape from cells in any order, anywhere on the lattice.
pub fn Shape.of(lattice: Lattice, cells: [Cell]) -> Shape fails NotAShape {
  if cells.is_empty() { fail :empty }

  var given = Set<Cell>()
  for cell in cells {
    if not lattice.has(cell) { fail :off_lattice(cell) }
    if not given.add(cell) { fail :repeated(cell) }
  }

  // This comes first because sliding cells that are very far apart would overflow.
  if not cells.all(cell => is_within(cell, cells[0], cells.size)) { fail :disconnected }
  shape = Shape.of_connected(lattice, cells)
  if not shape.is_connected() { fail :disconnected }
  shape
}

fn is_within(a: Cell, b: Cell, distance: Int) -> Bool {
  [(a.x, b.x), (a.y, b.y), (a.z, b.z)].all(((from, to)) => {
    to.checked_sub(from) is some(gap) and -distance <= gap <= distance
  })
}

fn Shape.is_connected(self) -> Bool {
  var unreached = Set.of(@cells[1..]), to_visit: List<Cell> = [@cells[0]]
  while to_visit.pop() is some(cell) {
    for neighbor in @lattice.neighbors(cell) {
      if unreached.swap_remove(neighbor) { to_visit.push(neighbor) }
    }
  }

  unreached.is_empty()
}

// Makes a shape from cells that are known to form one.
internal fn Shape.of_connected(lattice: Lattice, cells: [Cell]) -> Shape {
  corner = lattice.slide_to(Span.of(cells).low)
  var slid = cells.map(cell => cell.minus(corner))
  slid.sort()
  Shape { lattice, cells: slid }
}

// The number of cells.
pub fn Shape.size(self) -> Int { @cells.size }

// The smallest box that holds the shape as it faces now.
pub fn Shape.bounding_box(self) -> BoundingBox { Span.of(@cells).box(@lattice) }

// Returns the cells of each empty region that has no way out through the sides or faces of cells.
// A gap at a corner isn't a way out. A cubic shape's holes are its sealed cavities.
pub fn Shape.holes(self) -> List<List<Cell>> { holes.find(@lattice, @cells) }

// Returns the shape turned or mirrored, and slid back against the axes.
pub fn Shape.moved(self, motion: Motion) -> Shape {
  require motion.lattice == @lattice

  Shape.of_connected(@lattice, @cells.map(cell => motion.apply(cell)))
}

// Returns the one orientation that stands for all those that count as the same: the one whose list
// of cells comes first in order.
pub fn Shape.standard_form(self, sameness: Sameness) -> Shape {
  var least = self
  for motion in sameness.motions(@lattice) {
    image = @moved(motion)
    if image.cells < least.cells { least = image }
  }

  least
}

// Returns each different way that the allowed motions can make the shape face, in order of their
// cells. The first is the standard form.
pub fn Shape.orientations(self, sameness: Sameness) -> List<Shape> {
  var images = sameness.motions(@lattice).map(motion => @moved(motion))
  images.sort_with((a, b) => a.cells < b.cells)
  images.dedup()
  images
}

// Returns the turns and mirrorings that leave the shape looking as it does, starting with the one
// that moves nothing.
pub fn Shape.symmetries(self) -> List<Motion> {
  Sameness.free.motions(@lattice).filter(motion => @moved(motion) == self)
}

// Draws the shape as lines of text. A cubic shape's layers are side by side, from z = 0.
pub fn Shape.drawing(self) -> Text { drawings.draw(@lattice, @cells) }
