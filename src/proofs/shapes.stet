// Why standard forms are equal exactly when an allowed motion takes one shape to the other.
part of shapes

proof fn forms_tell_sameness(sameness: Sameness, a: Shape, b: Shape, form_a: Shape, form_b: Shape) {
  require is_standard_form(sameness, a, form_a), is_standard_form(sameness, b, form_b)

  claim (form_a == form_b) == are_same(sameness, a, b)

  if are_same(sameness, a, b) {
    same_both_ways(sameness, a, b)
    same_in_turn(sameness, a, b, form_b)
    same_in_turn(sameness, b, a, form_a)

    // Each form is among the other shape's orientations, and is the least of its own.
    prove form_a.cells <= form_b.cells and form_b.cells <= form_a.cells
  } else if form_a == form_b {
    // This can't happen, since a motion would then take that form back to b,
    same_both_ways(sameness, b, form_b)

    // and so another would take a through it to b.
    same_in_turn(sameness, a, form_a, b)
  }
}

internal proof fn same_as_itself(sameness: Sameness, shape: Shape) {
  claim are_same(sameness, shape, shape)

  still = Motion.identity(shape.lattice)
  prove lands_on(still, shape, Point { x: 0, y: 0, z: 0 }, shape)
}

internal proof fn same_both_ways(sameness: Sameness, a: Shape, b: Shape) {
  require are_same(sameness, a, b)

  claim are_same(sameness, b, a)

  prove every motion: Motion {
    if sameness.allows(motion) and takes(motion, a, b) { are_same(sameness, b, a) }
  } by {
    takes_back(motion, a, b)
  }
}

proof fn takes_back(motion: Motion, a: Shape, b: Shape) {
  require takes(motion, a, b)

  claim takes(motion.inverse(), b, a)

  prove every slide: Point {
    if lands_on(motion, a, slide, b) { takes(motion.inverse(), b, a) }
  } by {
    back = motion.inverse()
    slide_back = Point { x: 0, y: 0, z: 0 }.minus(back.turned(slide))
    prove every from in a.cells {
      every to in b.cells {
        if lands(motion, from, slide, to) { lands(back, to, slide_back, from) }
      }
    } by {
      motions.undone_image(motion, point(from))
    }

    prove lands_on(back, b, slide_back, a)
  }
}

internal proof fn same_in_turn(sameness: Sameness, a: Shape, b: Shape, c: Shape) {
  require are_same(sameness, a, b), are_same(sameness, b, c)

  claim are_same(sameness, a, c)

  prove every first: Motion {
    every second: Motion {
      if sameness.allows(first)
          and takes(first, a, b)
          and sameness.allows(second)
          and takes(second, b, c) {
        are_same(sameness, a, c)
      }
    }
  } by {
    takes_in_turn(first, second, a, b, c)
  }
}

proof fn takes_in_turn(first: Motion, second: Motion, a: Shape, b: Shape, c: Shape) {
  require takes(first, a, b), takes(second, b, c)

  claim takes(first.then(second), a, c)

  prove every first_slide: Point {
    every second_slide: Point {
      if lands_on(first, a, first_slide, b) and lands_on(second, b, second_slide, c) {
        takes(first.then(second), a, c)
      }
    }
  } by {
    both = first.then(second)
    slide = second_slide.plus(second.turned(first_slide))
    prove every from in a.cells {
      every via in b.cells {
        every to in c.cells {
          if lands(first, from, first_slide, via) and lands(second, via, second_slide, to) {
            lands(both, from, slide, to)
          }
        }
      }
    } by {
      motions.chained_image(first, second, from)
    }

    prove c.lattice.is_slide(slide)
    prove lands_on(both, a, slide, c)
  }
}

// Shapes lie against the axes, so there's only one slide that can finish a motion.
proof fn one_image(motion: Motion, shape: Shape, a: Shape, b: Shape) {
  require takes(motion, shape, a), takes(motion, shape, b)

  claim a == b

  prove every slide_a: Point {
    every slide_b: Point {
      if lands_on(motion, shape, slide_a, a) and lands_on(motion, shape, slide_b, b) { a == b }
    }
  } by {
    prove every cell in a.cells {
      any other in b.cells { point(cell).plus(slide_a) == point(other).plus(slide_b) }
    }

    prove every cell in b.cells {
      any other in a.cells { point(cell).plus(slide_b) == point(other).plus(slide_a) }
    }

    prove slide_a == slide_b
    same_members_sorted(a.cells, b.cells, (p, q) => p < q)
  }
}

internal proof fn slides_as_one_piece(lattice: Lattice, from: [Cell], slide: Point, to: [Cell]) {
  require is_one_piece(lattice, points(from)), slides_onto(from, slide, to)

  claim is_one_piece(lattice, points(to))

  connectivity.moves_as_one_piece(lattice, points(from), at => at.minus(slide), points(to))
}

proof fn turns_as_one_piece(motion: Motion, shape: Shape, images: [Cell]) {
  require motion.lattice == shape.lattice, images.size == shape.cells.size
  require every i in 0..images.size { point(images[i]) == motion.image(point(shape.cells[i])) }

  claim is_one_piece(shape.lattice, points(images))
  claim branches.is_distinct(points(images))

  prove every i in 0..images.size {
    every j in 0..i { images[i] != images[j] }
  } by {
    motions.motions_are_rigid(motion, shape.cells[i], shape.cells[j])
  }

  prove every a in shape.cells {
    every b in shape.cells {
      shape.lattice.touch(motion.image(point(a)), motion.image(point(b)))
        == shape.lattice.touch(point(a), point(b))
    }
  } by {
    motions.motions_are_rigid(motion, a, b)
  }

  prove points(shape.cells).map(at => motion.image(at)) == points(images)

  connectivity.moves_as_one_piece(
    shape.lattice,
    points(shape.cells),
    at => motion.image(at),
    points(images),
  )
}

proof fn cells_are_near_origin(shape: Shape) {
  claim every cell in shape.cells {
    cell.x < shape.cells.size and cell.y < shape.cells.size and cell.z <= shape.cells.size
  }

  connectivity.piece_is_compact(shape.lattice, points(shape.cells))
}

proof fn dropping_repeats_leaves_order(lattice: Lattice, sorted: [Shape]) {
  require every shape in sorted { shape.lattice == lattice }
  require every later in 0..sorted.size {
    every earlier in 0..later { not (sorted[later].cells < sorted[earlier].cells) }
  }

  decreases sorted.size

  claim is_rising(sorted.deduped().map(shape => shape.cells))
  claim every shape: Shape { sorted.deduped().has(shape) == sorted.has(shape) }

  if sorted.last() is some(last) {
    earlier = sorted[..sorted.size - 1]
    kept = earlier.deduped()
    dropping_repeats_leaves_order(lattice, earlier)
    prove every shape in kept {
      earlier.has(shape) and shape.lattice == lattice and not (last.cells < shape.cells)
    }

    prove every shape in kept { shape == last or shape.cells < last.cells }
  }
}

proof fn cells_give_an_order(shapes: [Shape]) {
  claim is_strict_weak_order(shapes, (a, b) => a.cells < b.cells)
}

// Any motion at all takes shapes that count as the same to shapes that do.
internal proof fn images_are_same(
  sameness: Sameness,
  motion: Motion,
  a: Shape,
  b: Shape,
  image_a: Shape,
  image_b: Shape,
) {
  require are_same(sameness, a, b), takes(motion, a, image_a), takes(motion, b, image_b)

  claim are_same(sameness, image_a, image_b)

  prove every between: Motion {
    if sameness.allows(between) and takes(between, a, b) { are_same(sameness, image_a, image_b) }
  } by {
    takes_back(motion, a, image_a)
    takes_in_turn(motion.inverse().then(between), motion, image_a, b, image_b)
    motions.allowed_motions_can_be_moved(sameness, between, motion)
  }
}
