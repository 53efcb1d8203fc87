// Turns and mirrorings as geometry defines them, for claims. None of this runs.
//
// The motions' code is judged by these definitions, so they mustn't use any of it.
import ./lattices { Lattice, Point }

// Where the middle of a cell is, along the lattice's own axes. A triangle's is in thirds of a step.
internal spec fn center(lattice: Lattice, at: Point) -> Point {
  if lattice != :triangular { return at }
  Point { x: 3 * at.x + at.z + 1, y: 3 * at.y + at.z + 1, z: 0 }
}

// Twice the dot product, which gives lengths and angles. The x and y axes of triangles and hexagons
// are at 60 degrees.
internal spec fn dot(lattice: Lattice, a: Point, b: Point) -> Int {
  slant = if lattice is :triangular | :hexagonal { a.x * b.y + a.y * b.x } else { 0 }
  2 * (a.x * b.x + a.y * b.y + a.z * b.z) + slant
}

// A linear map of the lattice, given by where it takes one step along each axis.
internal spec data Matrix { x: Point, y: Point, z: Point }

internal spec fn unit_matrix() -> Matrix {
  Matrix {
    x: Point { x: 1, y: 0, z: 0 },
    y: Point { x: 0, y: 1, z: 0 },
    z: Point { x: 0, y: 0, z: 1 },
  }
}

internal spec fn Matrix.apply(self, at: Point) -> Point {
  Point {
    x: at.x * @x.x + at.y * @y.x + at.z * @z.x,
    y: at.x * @x.y + at.y * @y.y + at.z * @z.y,
    z: at.x * @x.z + at.y * @y.z + at.z * @z.z,
  }
}

// Whether it keeps every length and angle, and leaves a flat lattice in its plane.
internal spec fn Matrix.is_rigid(self, lattice: Lattice) -> Bool {
  unit = unit_matrix()
  dot(lattice, @x, @x) == 2
    and dot(lattice, @y, @y) == 2
    and dot(lattice, @z, @z) == 2
    and dot(lattice, @x, @y) == dot(lattice, unit.x, unit.y)
    and dot(lattice, @x, @z) == 0
    and dot(lattice, @y, @z) == 0
    and (lattice == :cubic or @z == unit.z)
}

// It's negative if left and right are swapped.
internal spec fn Matrix.determinant(self) -> Int {
  @x.x * (@y.y * @z.z - @y.z * @z.y)
    - @x.y * (@y.x * @z.z - @y.z * @z.x)
    + @x.z * (@y.x * @z.y - @y.y * @z.x)
}

// Two cells touch exactly if their centers are as near as two can be.
internal proof fn nearest_cells_touch(lattice: Lattice, a: Point, b: Point) {
  require lattice.has_point(a), lattice.has_point(b), a != b

  spec gap = center(lattice, b).minus(center(lattice, a))
  spec least = if lattice == :triangular { 6 } else { 2 }
  claim if lattice.touch(a, b) {
    dot(lattice, gap, gap) == least
  } else {
    dot(lattice, gap, gap) > least
  }

  Point { x, y, z } = gap
  prove (x + y) * (x + y) >= 0 and x * x >= 0 and y * y >= 0 and z * z >= 0
  if dot(lattice, gap, gap) <= least { prove -2 <= x <= 2 and -2 <= y <= 2 and -2 <= z <= 2 }
}
