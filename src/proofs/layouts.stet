// Facts about where pieces lie.
part of layouts

internal proof fn order_does_not_matter(shape: Shape, a: [Cell], b: [Cell]) {
  require lies_on(shape, a), every cell: Cell { a.has(cell) == b.has(cell) }

  claim lies_on(shape, b)

  prove every slide: Point {
    if slides_onto(a, slide, shape.cells) { slides_onto(b, slide, shape.cells) }
  }
}

internal proof fn one_shape_lies_on(a: Shape, b: Shape, cells: [Cell]) {
  require a.lattice == b.lattice, lies_on(a, cells), lies_on(b, cells)

  claim a == b

  prove every slide_a: Point {
    every slide_b: Point {
      if a.lattice.is_slide(slide_a)
          and slides_onto(cells, slide_a, a.cells)
          and a.lattice.is_slide(slide_b)
          and slides_onto(cells, slide_b, b.cells) {
        a == b
      }
    }
  } by {
    prove shapes.lands_on(Motion.identity(a.lattice), a, slide_b.minus(slide_a), b)
    shapes.identity_moves_nothing(a, b)
  }
}

internal proof fn alike_both_ways(lattice: Lattice, sameness: Sameness, a: [[Cell]], b: [[Cell]]) {
  require are_alike(lattice, sameness, a, b)

  claim are_alike(lattice, sameness, b, a)

  prove every motion: Motion {
    every slide: Point {
      if motion.lattice == lattice
          and sameness.allows(motion)
          and lattice.is_slide(slide)
          and maps_all(motion, slide, a, b) {
        are_alike(lattice, sameness, b, a)
      }
    }
  } by {
    back = motion.inverse()
    slide_back = Point { x: 0, y: 0, z: 0 }.minus(back.turned(slide))
    prove every from in a {
      every to in b {
        if maps(motion, slide, from, to) { maps(back, slide_back, to, from) }
      }
    } by {
      maps_back(motion, slide, from, to)
    }

    prove lattice.is_slide(slide_back) and maps_all(back, slide_back, b, a)
  }
}

proof fn maps_back(motion: Motion, slide: Point, a: [Cell], b: [Cell]) {
  require motion.lattice.is_slide(slide), maps(motion, slide, a, b)

  spec back = motion.inverse()
  spec slide_back = Point { x: 0, y: 0, z: 0 }.minus(back.turned(slide))
  claim maps(back, slide_back, b, a)

  prove every from in a {
    every to in b {
      if lands(motion, from, slide, to) { lands(back, to, slide_back, from) }
    }
  }
}

internal proof fn alike_in_turn(
  lattice: Lattice,
  sameness: Sameness,
  a: [[Cell]],
  b: [[Cell]],
  c: [[Cell]],
) {
  require are_alike(lattice, sameness, a, b), are_alike(lattice, sameness, b, c)

  claim are_alike(lattice, sameness, a, c)

  prove every first: Motion {
    every first_slide: Point {
      every second: Motion {
        every second_slide: Point {
          if first.lattice == lattice
              and sameness.allows(first)
              and lattice.is_slide(first_slide)
              and maps_all(first, first_slide, a, b)
              and second.lattice == lattice
              and sameness.allows(second)
              and lattice.is_slide(second_slide)
              and maps_all(second, second_slide, b, c) {
            are_alike(lattice, sameness, a, c)
          }
        }
      }
    }
  } by {
    both = first.then(second)
    slide = second_slide.plus(second.turned(first_slide))
    prove every from in a {
      every via in b {
        every to in c {
          if maps(first, first_slide, from, via) and maps(second, second_slide, via, to) {
            maps(both, slide, from, to)
          }
        }
      }
    } by {
      maps_in_turn(first, first_slide, second, second_slide, from, via, to)
    }

    prove lattice.is_slide(slide) and maps_all(both, slide, a, c)
  }
}

proof fn maps_in_turn(
  first: Motion,
  first_slide: Point,
  second: Motion,
  second_slide: Point,
  a: [Cell],
  b: [Cell],
  c: [Cell],
) {
  require first.lattice == second.lattice, first.lattice.is_slide(first_slide)
  require maps(first, first_slide, a, b), maps(second, second_slide, b, c)

  spec slide = second_slide.plus(second.turned(first_slide))
  claim maps(first.then(second), slide, a, c)

  prove every from in a {
    every via in b {
      every to in c {
        if lands(first, from, first_slide, via) and lands(second, via, second_slide, to) {
          lands(first.then(second), from, slide, to)
        }
      }
    }
  } by {
    motions.chained_image(first, second, from)
  }
}

// A motion takes a shape's place to a place of the moved shape.
internal proof fn image_lies_on(
  motion: Motion,
  slide: Point,
  shape: Shape,
  image: Shape,
  a: [Cell],
  b: [Cell],
) {
  require motion.lattice.is_slide(slide), shapes.takes(motion, shape, image)
  require lies_on(shape, a), maps(motion, slide, a, b)

  claim lies_on(image, b)

  prove every to_place: Point {
    every to_axes: Point {
      if shape.lattice.is_slide(to_place)
          and slides_onto(a, to_place, shape.cells)
          and shapes.lands_on(motion, shape, to_axes, image) {
        lies_on(image, b)
      }
    }
  } by {
    offset = to_axes.plus(motion.turned(to_place)).minus(slide)
    prove every cell in shape.cells {
      motion.image(point(cell).plus(to_place))
        == motion.image(point(cell)).plus(motion.turned(to_place))
    }

    prove every from in a {
      any cell in image.cells {
        motion.image(point(from)) == point(cell).plus(offset).plus(slide)
      }
    }

    prove every cell in shape.cells {
      any from in a {
        motion.image(point(from)) == motion.image(point(cell)).plus(motion.turned(to_place))
      }
    }

    prove every cell in image.cells {
      any from in a {
        motion.image(point(from)) == point(cell).plus(offset).plus(slide)
      }
    }

    prove every to in b {
      any cell in image.cells { point(to) == point(cell).plus(offset) }
    }

    prove every cell in image.cells {
      any to in b { point(to) == point(cell).plus(offset) }
    }
  }
}

internal spec fn make_up(parts: [[Cell]], whole: [Cell]) -> Bool {
  (every cells in parts {
    every cell in cells { whole.has(cell) }
  })
    and every cell in whole {
      any cells in parts { cells.has(cell) }
    }
}

internal proof fn whole_is_mapped(
  motion: Motion,
  slide: Point,
  from: [[Cell]],
  to: [[Cell]],
  whole: [Cell],
) {
  require maps_all(motion, slide, from, to), make_up(from, whole), make_up(to, whole)

  claim maps(motion, slide, whole, whole)

  prove every cells in from {
    every a in cells {
      motion.lattice.has(a) and any b in whole { lands(motion, a, slide, b) }
    }
  }
}

internal proof fn stillness_keeps_cells(lattice: Lattice, a: [Cell], b: [Cell]) {
  claim maps(Motion.identity(lattice), Point { x: 0, y: 0, z: 0 }, a, b)
    == ((every cell in a { lattice.has(cell) and b.has(cell) }) and every cell in b { a.has(cell) })
}

internal proof fn alike_are_interchangeable(
  lattice: Lattice,
  sameness: Sameness,
  a: [[Cell]],
  b: [[Cell]],
  other: [[Cell]],
) {
  require are_alike(lattice, sameness, a, b)

  spec is_alike = are_alike(lattice, sameness, a, other)
  claim are_alike(lattice, sameness, b, other) == is_alike
    and are_alike(lattice, sameness, other, b) == is_alike

  alike_both_ways(lattice, sameness, a, b)
  if is_alike { alike_in_turn(lattice, sameness, b, a, other) }
}
