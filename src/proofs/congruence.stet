// Why two shapes count as the same exactly if they're congruent.
part of shapes

proof fn landing_maps_centers(motion: Motion, from: Shape, slide: Point, to: Shape) {
  require motion.lattice == from.lattice, motion.lattice == to.lattice, to.lattice.is_slide(slide)

  claim lands_on(motion, from, slide, to) == maps_centers(motion.matrix(), from, slide, to)

  lattice = motion.lattice
  matrix = motion.matrix()
  moved = from.cells.map(cell => matrix.apply(center(lattice, point(cell))))
  slid = to.cells.map(cell => center(lattice, point(cell).plus(slide)))
  motions.motion_is_geometric(:free, motion)
  prove every i in 0..from.cells.size {
    every j in 0..to.cells.size {
      lands(motion, from.cells[i], slide, to.cells[j]) == (moved[i] == slid[j])
    }
  } by {
    prove moved[i] == center(lattice, motion.image(point(from.cells[i])))
    prove lattice.has_point(motion.image(point(from.cells[i])))
  }

  prove (every i in 0..from.cells.size {
    any b in to.cells { lands(motion, from.cells[i], slide, b) }
  }) == connectivity.has_all(slid, moved)

  prove (every j in 0..to.cells.size {
    any a in from.cells { lands(motion, a, slide, to.cells[j]) }
  }) == connectivity.has_all(moved, slid)
}

proof fn same_shapes_are_congruent(sameness: Sameness, a: Shape, b: Shape) {
  require are_same(sameness, a, b)

  claim are_congruent(sameness, a, b)

  prove every motion: Motion {
    every slide: Point {
      if sameness.allows(motion) and takes(motion, a, b) and lands_on(motion, a, slide, b) {
        are_congruent(sameness, a, b)
      }
    }
  } by {
    motions.motion_is_geometric(sameness, motion)
    landing_maps_centers(motion, a, slide, b)
  }
}

proof fn congruent_shapes_are_same(sameness: Sameness, a: Shape, b: Shape) {
  require are_congruent(sameness, a, b)

  claim are_same(sameness, a, b)

  prove every matrix: Matrix {
    every slide: Point {
      if sameness.admits(b.lattice, matrix) and maps_centers(matrix, a, slide, b) {
        are_same(sameness, a, b)
      }
    }
  } by {
    motions.no_motion_is_missing(b.lattice, matrix)
    prove every motion: Motion {
      if motion.lattice == b.lattice and motion.matrix() == matrix {
        sameness.allows(motion) and takes(motion, a, b)
      }
    } by {
      motions.motion_is_geometric(sameness, motion)
      landing_maps_centers(motion, a, slide, b)
    }
  }
}
