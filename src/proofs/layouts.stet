// Facts about where pieces lie.
part of layouts

internal proof fn order_does_not_matter(shape: Shape, a: [Cell], b: [Cell]) {
  require lies_on(shape, a), every cell: Cell { a.has(cell) == b.has(cell) }

  claim lies_on(shape, b)

  prove every slide: Point {
    if slides_onto(a, slide, shape.cells) { slides_onto(b, slide, shape.cells) }
  }
}

internal proof fn one_shape_lies_on(a: Shape, b: Shape, cells: [Cell]) {
  require a.lattice == b.lattice, lies_on(a, cells), lies_on(b, cells)

  claim a == b

  prove every slide_a: Point {
    every slide_b: Point {
      if a.lattice.is_slide(slide_a)
          and slides_onto(cells, slide_a, a.cells)
          and a.lattice.is_slide(slide_b)
          and slides_onto(cells, slide_b, b.cells) {
        a == b
      }
    }
  } by {
    prove shapes.lands_on(Motion.identity(a.lattice), a, slide_b.minus(slide_a), b)
    shapes.identity_moves_nothing(a, b)
  }
}
