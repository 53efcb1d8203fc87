// The ways to turn or mirror a lattice.
//
// Every lattice is cut into strips in three directions, and a motion shuffles those directions and
// reverses some of them. For squares and cubes the strips are numbered by x, y and z. For triangles
// and hexagons, the third direction is the one at 60 degrees to both of the others.
part proofs/matrices, proofs/motions

import ./geometry { Matrix, center, dot }
import ./lattices { Cell, FarCell, Lattice, Point, point }

// Which copies of a shape count as the same shape. One that has only slid along always does.
// - fixed: no others do.
// - one_sided: turned copies do. Flat shapes turn in their plane, and cubic ones in space.
// - free: turned and mirrored copies do.
pub type Sameness = fixed | one_sided | free

type Axis = x | y | z

// Where a motion gets one of a cell's three new strip numbers from.
data Source { axis: Axis, is_reversed: Bool }

// A turn or a mirroring about the origin, or both, or neither.
pub type Motion { pub readonly lattice: Lattice, x: Source, y: Source, z: Source }
  where is_motion(lattice, x, y, z)

Motion is Equal

fn is_motion(lattice: Lattice, x: Source, y: Source, z: Source) -> Bool {
  x.axis != y.axis and y.axis != z.axis and z.axis != x.axis and match lattice {
    :square => z.axis == :z and not z.is_reversed
    :triangular | :hexagonal => x.is_reversed == y.is_reversed and y.is_reversed == z.is_reversed
    :cubic => true
  }
}

const every_source =
  [false, true].flat_map(is_reversed => Axis.all.map(axis => Source { axis, is_reversed }))

const square_motions = list_motions(:square)
const triangular_motions = list_motions(:triangular)
const hexagonal_motions = list_motions(:hexagonal)
const cubic_motions = list_motions(:cubic)

fn list_motions(lattice: Lattice) -> List<Motion> {
  var motions = List<Motion>()
  for x in every_source {
    for y in every_source {
      for z in every_source {
        if is_motion(lattice, x, y, z) { motions.push(Motion { lattice, x, y, z }) }
      }
    }
  }

  motions
}

fn motions_of(lattice: Lattice) -> [Motion] {
  claim every motion: Motion { result.has(motion) == (motion.lattice == lattice) }
  claim result.all_distinct(motion => motion)

  match lattice {
    :square => square_motions
    :triangular => triangular_motions
    :hexagonal => hexagonal_motions
    :cubic => cubic_motions
  }
}

// Returns the motions that this idea of sameness allows. The first is the one that moves nothing.
pub fn Sameness.motions(self, lattice: Lattice) -> List<Motion> {
  claim every motion: Motion {
    result.has(motion) == (motion.lattice == lattice and @allows(motion))
  }

  claim result.size > 0
    and result[0] == Motion.identity(lattice)
    and result.all_distinct(motion => motion)

  motions_of(lattice).filter(motion => @allows(motion))
}

pub fn Sameness.allows(self, motion: Motion) -> Bool {
  match self {
    :fixed => motion == Motion.identity(motion.lattice)
    :one_sided => not motion.is_mirroring()
    :free => true
  }
}

// The motion that moves nothing.
pub fn Motion.identity(lattice: Lattice) -> Motion {
  Motion {
    lattice,
    x: Source { axis: :x, is_reversed: false },
    y: Source { axis: :y, is_reversed: false },
    z: Source { axis: :z, is_reversed: false },
  }
}

// Whether this motion swaps left and right, so that no turn could do the same.
pub fn Motion.is_mirroring(self) -> Bool {
  swaps_two_axes = (@x.axis, @y.axis) is (:x, :z) | (:y, :x) | (:z, :y)
  match @lattice {
    :square | :cubic => {
      reverses_oddly = (@x.is_reversed != @y.is_reversed) != @z.is_reversed
      swaps_two_axes != reverses_oddly
    }
    :triangular | :hexagonal => swaps_two_axes  // Reversing all three directions is a half turn.
  }
}

// Returns where this motion takes a cell.
pub fn Motion.apply(self, cell: Cell) -> Cell {
  require @lattice.has(cell)

  claim point(result) == @image(point(cell)) and @lattice.has(result)

  z = match @lattice {
    :square | :hexagonal => 0
    :triangular => if @z.is_reversed { 1 - cell.z } else { cell.z }
    :cubic => @z.strip(@lattice, cell)
  }

  Cell(@x.strip(@lattice, cell), @y.strip(@lattice, cell), z)
}

fn Source.strip(self, lattice: Lattice, cell: Cell) -> Int {
  strip = match (@axis, lattice) {
    (:x, _) => cell.x
    (:y, _) => cell.y
    (:z, :square | :cubic) => cell.z
    // In these orders, a sum only overflows if the answer doesn't fit in an Int.
    (:z, :hexagonal) if @is_reversed => return cell.x + cell.y
    (:z, :hexagonal) => -max(cell.x, cell.y) - min(cell.x, cell.y)
    (:z, :triangular) => -1 - min(cell.x, cell.y) - cell.z - max(cell.x, cell.y)
  }

  // Triangles turn about a corner, which lies between strips -1 and 0. The rest turn about the
  // middle of a cell.
  if not @is_reversed { strip } else if lattice == :triangular { -1 - strip } else { -strip }
}

// What `apply` gives, for a cell whose image may not fit in an Int, as a tray's may not.
//
// `apply` could call this, but a listing of shapes spends much of its time there, and takes 30 to
// 50% longer in i128. The two can't drift apart, since both are proved to give `image`.
internal fn Motion.apply_far(self, cell: Cell) -> FarCell {
  claim result.point() == @image(point(cell))

  (x, y, z) = (i128(cell.x), i128(cell.y), i128(cell.z))
  strips = FarCell {
    x,
    y,
    z: match @lattice {
      :square | :cubic => z
      :hexagonal => -x - y
      :triangular => -1 - x - y - z
    },
  }

  FarCell {
    x: @x.far_strip(@lattice, strips),
    y: @y.far_strip(@lattice, strips),
    z: match @lattice {
      :square | :hexagonal => 0
      :triangular => if @z.is_reversed { 1 - z } else { z }
      :cubic => @z.far_strip(@lattice, strips)
    },
  }
}

fn Source.far_strip(self, lattice: Lattice, strips: FarCell) -> i128 {
  strip = match @axis {
    :x => strips.x
    :y => strips.y
    :z => strips.z
  }

  if not @is_reversed { strip } else if lattice == :triangular { -1 - strip } else { -strip }
}

// Returns the one motion that does this one and then `next`.
pub fn Motion.then(self, next: Motion) -> Motion {
  require next.lattice == @lattice

  claim never panics

  Motion { lattice: @lattice, x: @origin_of(next.x), y: @origin_of(next.y), z: @origin_of(next.z) }
}

fn Motion.origin_of(self, later: Source) -> Source {
  earlier = match later.axis {
    :x => @x
    :y => @y
    :z => @z
  }

  Source { axis: earlier.axis, is_reversed: earlier.is_reversed != later.is_reversed }
}

// Returns the motion that undoes this one.
pub fn Motion.inverse(self) -> Motion {
  claim never panics

  Motion { lattice: @lattice, x: @target_of(:x), y: @target_of(:y), z: @target_of(:z) }
}

fn Motion.target_of(self, axis: Axis) -> Source {
  if @x.axis == axis { return Source { axis: :x, is_reversed: @x.is_reversed } }
  if @y.axis == axis { return Source { axis: :y, is_reversed: @y.is_reversed } }
  Source { axis: :z, is_reversed: @z.is_reversed }
}

// Where a motion takes a point, for claims.
internal spec fn Motion.image(self, at: Point) -> Point {
  (third, reversed_zero) = match @lattice {
    :square | :cubic => (at.z, 0)
    :hexagonal => (-at.x - at.y, 0)
    :triangular => (-at.x - at.y - at.z - 1, -1)
  }

  strips = Point { ..at, z: third }
  Point {
    x: @x.pick(strips, reversed_zero),
    y: @y.pick(strips, reversed_zero),
    z: match @lattice {
      :square | :hexagonal => 0
      :triangular => if @z.is_reversed { 1 - at.z } else { at.z }
      :cubic => @z.pick(strips, 0)
    },
  }
}

spec fn Source.pick(self, strips: Point, reversed_zero: Int) -> Int {
  strip = match @axis {
    :x => strips.x
    :y => strips.y
    :z => strips.z
  }

  if @is_reversed { reversed_zero - strip } else { strip }
}

// A motion never tears a shape apart or folds it onto itself.
internal proof fn motions_are_rigid(motion: Motion, a: Cell, b: Cell) {
  require motion.lattice.has(a), motion.lattice.has(b)

  spec new_a = motion.image(point(a))
  spec new_b = motion.image(point(b))
  claim (new_a == new_b) == (a == b)
  claim motion.lattice.touch(new_a, new_b) == motion.lattice.touch(point(a), point(b))
}

// The turns and mirrorings of geometry that count under this idea of sameness.
internal spec fn Sameness.admits(self, lattice: Lattice, matrix: Matrix) -> Bool {
  matrix.is_rigid(lattice) and match self {
    :fixed => matrix == geometry.unit_matrix()
    :one_sided => matrix.determinant() > 0
    :free => true
  }
}

// Each motion is a turn or a mirroring, and is allowed exactly if geometry says so.
internal proof fn motion_is_geometric(sameness: Sameness, motion: Motion) {
  spec lattice = motion.lattice
  claim sameness.allows(motion) == sameness.admits(lattice, motion.matrix())
  claim motion.is_mirroring() == (motion.matrix().determinant() < 0)
  claim every at: Point {
    if lattice.has_point(at) {
      center(lattice, motion.image(at)) == motion.matrix().apply(center(lattice, at))
    }
  } by {
    matrix_moves_centers(motion, at)
  }

  matrix_is_rigid(motion)
}

// No turn or mirroring of a lattice is missing from its motions.
internal proof fn no_motion_is_missing(lattice: Lattice, matrix: Matrix) {
  require matrix.is_rigid(lattice)

  claim any motion: Motion { motion.lattice == lattice and motion.matrix() == matrix }

  rigid_matrix_is_small(lattice, matrix)
  small_matrix_is_a_motion(lattice, matrix)
}

// Nor is any there twice, under two names.
internal proof fn motions_are_different(a: Motion, b: Motion) {
  require a.lattice == b.lattice

  claim (a.matrix() == b.matrix()) == (a == b)
}
