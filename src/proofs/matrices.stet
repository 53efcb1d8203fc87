// Why the motions are just the rigid matrices of geometry.
part of motions

internal spec fn Motion.matrix(self) -> Matrix {
  unit = geometry.unit_matrix()
  Matrix {
    x: @turned(unit.x),
    y: @turned(unit.y),
    z: if @lattice == :cubic { @turned(unit.z) } else { unit.z },
  }
}

proof fn matrix_is_rigid(motion: Motion) {
  spec matrix = motion.matrix()
  claim matrix.is_rigid(motion.lattice) by {
    cases motion.lattice,
      motion.x.axis,
      motion.y.axis,
      motion.x.is_reversed,
      motion.y.is_reversed,
      motion.z.is_reversed
  }

  claim matrix.determinant() == if motion.is_mirroring() { -1 } else { 1 }

  claim (matrix == geometry.unit_matrix()) == (motion == Motion.identity(motion.lattice))
}

proof fn matrix_moves_centers(motion: Motion, at: Point) {
  require motion.lattice.has_point(at)

  claim center(motion.lattice, motion.image(at))
    == motion.matrix().apply(center(motion.lattice, at))
}

spec fn is_small(at: Point) -> Bool { -1 <= at.x <= 1 and -1 <= at.y <= 1 and -1 <= at.z <= 1 }

proof fn unit_step_is_small(lattice: Lattice, step: Point) {
  require dot(lattice, step, step) == 2

  claim is_small(step)
}

proof fn rigid_matrix_is_small(lattice: Lattice, matrix: Matrix) {
  require matrix.is_rigid(lattice)

  claim is_small(matrix.x) and is_small(matrix.y) and is_small(matrix.z)

  unit_step_is_small(lattice, matrix.x)
  unit_step_is_small(lattice, matrix.y)
}

// Where a strip number comes from, if it's made of this much of each coordinate.
spec fn source_of(x: Int, y: Int, z: Int) -> Source {
  if x != 0 and y != 0 { return Source { axis: :z, is_reversed: x > 0 } }
  Source { axis: if x != 0 { :x } else if y != 0 { :y } else { :z }, is_reversed: x + y + z < 0 }
}

proof fn small_matrix_is_a_motion(lattice: Lattice, matrix: Matrix) {
  require matrix.is_rigid(lattice), is_small(matrix.x), is_small(matrix.y), is_small(matrix.z)

  claim any motion: Motion { motion.lattice == lattice and motion.matrix() == matrix }

  Matrix { x: a, y: b, z: c } = matrix
  x = source_of(a.x, b.x, c.x)
  y = source_of(a.y, b.y, c.y)
  z = if lattice is :square | :cubic {
    source_of(a.z, b.z, c.z)
  } else {
    source_of(-a.x - a.y, -b.x - b.y, 0)
  }

  prove is_motion(lattice, x, y, z)
  prove Motion { lattice, x, y, z }.matrix() == matrix
}
