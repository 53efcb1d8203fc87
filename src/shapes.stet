// A connected set of cells, facing one way.
part proofs/anchors, proofs/congruence, proofs/shapes

import ./boxes { BoundingBox, Span }
import ./branches { Branch, is_anchored }
import ./connectivity { have_same_members, is_one_piece }
import ./drawings
import ./geometry { Matrix, center }
import ./holes
import ./lattices { Cell, Lattice, Point, point, points }
import ./motions { Motion, Sameness }
import ./rising { is_rising }

// The cells are in order, and slid so that the least x and y are 0, as is the least z of cubes. So
// two shapes are equal exactly if one slides onto the other.
pub type Shape { pub readonly lattice: Lattice, pub readonly cells: List<Cell> }
  where every i in 1..cells.size { cells[i - 1] < cells[i] }
  claim every cell in @cells { @lattice.has(cell) }
  claim is_against_axes(@lattice, @cells)
  claim is_one_piece(@lattice, points(@cells))

Shape is Equal

pub type NotAShape = empty | off_lattice(Cell) | repeated(Cell) | disconnected

NotAShape is Shown {
  fn text(self) -> Text {
    match self {
      :empty => "a shape needs at least one cell"
      :off_lattice(cell) => "{cell} isn't on the lattice"
      :repeated(cell) => "{cell} is given twice"
      :disconnected => "the cells aren't all in one piece"
    }
  }
}

// Makes a shape from cells in any order, anywhere on the lattice.
pub fn Shape.of(lattice: Lattice, cells: [Cell]) -> Shape fails NotAShape {
  claim never panics
  claim succeeds
    == (cells.size > 0
      and cells.all(cell => lattice.has(cell))
      and cells.all_distinct(cell => cell)
      and is_one_piece(lattice, points(cells)))
  claim if succeeds {
    result.lattice == lattice and any slide: Point {
      lattice.is_slide(slide) and slides_onto(cells, slide, result.cells)
    }
  }

  if cells.is_empty() { fail :empty }

  var given = Set<Cell>()
  for at, cell in cells {
    invariant given.keys() == cells[..at]

    if not lattice.has(cell) { fail :off_lattice(cell) }
    if not given.add(cell) { fail :repeated(cell) }
  }

  if not connectivity.are_connected(lattice, cells) { fail :disconnected }
  Shape.of_connected(lattice, cells)
}

// Makes a shape from cells that are known to form one.
internal fn Shape.of_connected(lattice: Lattice, cells: [Cell]) -> Shape {
  require not cells.is_empty(), cells.all(cell => lattice.has(cell))
  proved require branches.is_distinct(points(cells)) and is_one_piece(lattice, points(cells))

  claim never panics
  claim result.lattice == lattice and result.cells.size == cells.size
  claim any slide: Point {
    lattice.is_slide(slide) and slides_onto(cells, slide, result.cells)
  }

  proof connectivity.piece_is_compact(lattice, points(cells))
  corner = lattice.slide_to(Span.of(cells).low)
  prove every cell in cells {
    points(cells).has(point(cell))
      and cell.x - corner.x < cells.size
      and cell.y - corner.y < cells.size
      and cell.z - corner.z <= cells.size
  }

  prove cells.any(cell => cell.x == corner.x) and cells.any(cell => cell.y == corner.y)
  prove lattice != :cubic or cells.any(cell => cell.z == corner.z)
  var slid = cells.map(cell => cell.minus(corner))
  prove slid.all_distinct(cell => cell)
  slid.sort()
  prove slid.all_distinct(cell => cell)
  prove slides_onto(cells, point(corner), slid)
  proof slides_as_one_piece(lattice, cells, point(corner), slid)
  prove is_against_axes(lattice, slid)
  Shape { lattice, cells: slid }
}

// The number of cells.
pub fn Shape.size(self) -> Int { @cells.size }

// The smallest box that holds the shape as it faces now.
pub fn Shape.bounding_box(self) -> BoundingBox {
  claim every box: BoundingBox { box.holds(result) == box.can_hold(@lattice, points(@cells)) }

  Span.of(@cells).box(@lattice)
}

// Returns the cells of each empty region that has no way out through the sides or faces of cells.
// A gap at a corner isn't a way out. A cubic shape's holes are its sealed cavities.
pub fn Shape.holes(self) -> List<List<Cell>> {
  claim every region: List<Cell> {
    result.has(region) == holes.is_hole(@lattice, @cells, region)
  }

  claim result.all_distinct(hole => hole)

  holes.find(@lattice, @cells)
}

// Returns the shape turned or mirrored, and slid back against the axes.
pub fn Shape.moved(self, motion: Motion) -> Shape {
  require motion.lattice == @lattice

  claim never panics
  claim terminates
  claim takes(motion, self, result) and result.cells.size == @cells.size
  claim every other: Shape {
    if takes(motion, self, other) { other == result }
  } by {
    one_image(motion, self, other, result)
  }

  proof cells_are_near_origin(self)
  images = @cells.map(cell => motion.apply(cell))
  proof turns_as_one_piece(motion, self, images)
  Shape.of_connected(@lattice, images)
}

// Returns the one orientation that stands for all those that count as the same: the one whose list
// of cells comes first in order.
pub fn Shape.standard_form(self, sameness: Sameness) -> Shape {
  claim never panics
  claim is_standard_form(sameness, self, result)

  proof same_as_itself(sameness, self)
  var least = self
  motions = sameness.motions(@lattice)
  for at, motion in motions {
    invariant are_same(sameness, self, least)
    invariant every earlier in motions[..at] {
      every other: Shape {
        if takes(earlier, self, other) { least.cells <= other.cells }
      }
    }

    image = @moved(motion)
    if image.cells < least.cells { least = image }
  }

  least
}

// Returns each different way that the allowed motions can make the shape face, in order of their
// cells. The first is the standard form.
pub fn Shape.orientations(self, sameness: Sameness) -> List<Shape> {
  claim never panics
  claim every other: Shape { result.has(other) == are_same(sameness, self, other) }
  claim is_rising(result.map(shape => shape.cells))

  var images = sameness.motions(@lattice).map(motion => @moved(motion))
  prove every other: Shape { images.has(other) == are_same(sameness, self, other) }
  proof cells_give_an_order(images)
  images.sort_with((a, b) => a.cells < b.cells)
  proof dropping_repeats_leaves_order(@lattice, images)
  images.dedup()
  images
}

// Returns the turns and mirrorings that leave the shape looking as it does, starting with the one
// that moves nothing.
pub fn Shape.symmetries(self) -> List<Motion> {
  claim never panics
  claim every motion: Motion { result.has(motion) == takes(motion, self, self) }
  claim result.all_distinct(motion => motion)

  Sameness.free.motions(@lattice).filter(motion => @moved(motion) == self)
}

// Draws the shape as lines of text. A cubic shape's layers are side by side, from z = 0.
pub fn Shape.drawing(self) -> Text {
  drawings.draw(@lattice, @cells, at => drawings.symbol(@lattice, @cells[at]))
}

// Two shapes have equal standard forms exactly when an allowed motion takes one to the other. Here
// those are the motions of geometry, and not whichever the code happens to list.
internal proof fn standard_forms_tell_sameness(sameness: Sameness, a: Shape, b: Shape) {
  claim if a.standard_form(sameness) returns form_a and b.standard_form(sameness) returns form_b {
    (form_a == form_b) == are_congruent(sameness, a, b)
  }

  sameness_is_congruence(sameness, a, b)

  if a.standard_form(sameness) returns form_a and b.standard_form(sameness) returns form_b {
    forms_tell_sameness(sameness, a, b, form_a, form_b)
  }
}

// So wherever a claim says that two shapes count as the same, geometry agrees.
internal proof fn sameness_is_congruence(sameness: Sameness, a: Shape, b: Shape) {
  claim are_same(sameness, a, b) == are_congruent(sameness, a, b)

  if are_same(sameness, a, b) { same_shapes_are_congruent(sameness, a, b) }
  if are_congruent(sameness, a, b) { congruent_shapes_are_same(sameness, a, b) }
}

// The claims above are written in these terms.

// Whether a turn or a mirroring that counts, and then a slide, takes one shape's centers to the
// other's.
spec fn are_congruent(sameness: Sameness, from: Shape, to: Shape) -> Bool {
  from.lattice == to.lattice and any matrix: Matrix {
    sameness.admits(to.lattice, matrix)
      and any slide: Point { maps_centers(matrix, from, slide, to) }
  }
}

spec fn maps_centers(matrix: Matrix, from: Shape, slide: Point, to: Shape) -> Bool {
  to.lattice.is_slide(slide)
    and have_same_members(
      from.cells.map(cell => matrix.apply(center(from.lattice, point(cell)))),
      to.cells.map(cell => center(to.lattice, point(cell).plus(slide))),
    )
}

spec fn is_standard_form(sameness: Sameness, shape: Shape, form: Shape) -> Bool {
  are_same(sameness, shape, form) and every other: Shape {
    if are_same(sameness, shape, other) { form.cells <= other.cells }
  }
}

// Whether an allowed motion takes one shape to the other.
internal spec fn are_same(sameness: Sameness, from: Shape, to: Shape) -> Bool {
  any motion: Motion { sameness.allows(motion) and takes(motion, from, to) }
}

// Whether a motion takes one shape to the other, wherever that one lies.
internal spec fn takes(motion: Motion, from: Shape, to: Shape) -> Bool {
  motion.lattice == from.lattice
    and motion.lattice == to.lattice
    and any slide: Point { lands_on(motion, from, slide, to) }
}

// Whether the moved cells are just those of `to`, once it has slid.
internal spec fn lands_on(motion: Motion, from: Shape, slide: Point, to: Shape) -> Bool {
  to.lattice.is_slide(slide)
    and (every a in from.cells {
      any b in to.cells { lands(motion, a, slide, b) }
    })
    and every b in to.cells {
      any a in from.cells { lands(motion, a, slide, b) }
    }
}

internal spec fn lands(motion: Motion, from: Cell, slide: Point, to: Cell) -> Bool {
  motion.image(point(from)) == point(to).plus(slide)
}

// Whether one shape can slide, without turning, to where the other has all of its cells.
internal spec fn is_part_of(piece: Shape, whole: Shape) -> Bool {
  piece.lattice == whole.lattice and any slide: Point { slides_into(piece, slide, whole) }
}

spec fn slides_into(piece: Shape, slide: Point, whole: Shape) -> Bool {
  whole.lattice.is_slide(slide)
    and every cell in piece.cells { points(whole.cells).has(point(cell).plus(slide)) }
}

internal spec fn slides_onto(from: [Cell], slide: Point, to: [Cell]) -> Bool {
  (every a in from {
    any b in to { point(a) == point(b).plus(slide) }
  })
    and every b in to {
      any a in from { point(a) == point(b).plus(slide) }
    }
}

spec fn is_against_axes(lattice: Lattice, cells: [Cell]) -> Bool {
  (every cell in cells { cell.x >= 0 and cell.y >= 0 and cell.z >= 0 })
    and cells.any(cell => cell.x == 0)
    and cells.any(cell => cell.y == 0)
    and (lattice != :cubic or cells.any(cell => cell.z == 0))
}
