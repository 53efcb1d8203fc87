// The search grows each shape with its least cell at the origin. This ties a shape to those cells.
part of shapes

spec fn Shape.anchor(self) -> Point { @lattice.slide_to_point(point(@cells[0])) }

// Where the shape's cells are when the search grows it.
internal spec fn Shape.anchored(self) -> [Point] {
  opaque

  claim result.size == @cells.size
  claim every i in 0..@cells.size { result[i] == point(@cells[i]).minus(@anchor()) }

  @cells.map(cell => point(cell).minus(@anchor()))
}

proof fn cells_are_in_order(shape: Shape) {
  claim every j in 0..shape.cells.size {
    every i in 0..j { point(shape.cells[i]).is_before(point(shape.cells[j])) }
  }
}

internal proof fn anchoring_keeps_shape(shape: Shape) {
  claim is_anchored(shape.lattice, shape.anchored())

  cells_are_in_order(shape)
  anchor = shape.anchor()
  prove points(shape.cells).map(at => at.minus(anchor)) == shape.anchored()
  pieces.moves_as_one_piece(
    shape.lattice,
    points(shape.cells),
    at => at.minus(anchor),
    shape.anchored(),
  )
}

internal proof fn anchoring_keeps_fit(shape: Shape, box: BoundingBox) {
  claim box.can_hold(shape.lattice, shape.anchored())
    == box.can_hold(shape.lattice, points(shape.cells))

  prove every i in 0..shape.cells.size {
    shape.anchored()[i] == points(shape.cells)[i].minus(shape.anchor())
  }
}

// Wherever a shape's cells lie, sliding the least of them to the origin anchors them.
internal proof fn anchored_by_least(shape: Shape, cells: [Point], slide: Point, least: Point) {
  require shape.lattice.is_slide(slide)
  require every at in cells {
    any cell in shape.cells { at == point(cell).plus(slide) }
  }

  require every cell in shape.cells { cells.has(point(cell).plus(slide)) }
  require cells.has(least), every at in cells { not at.is_before(least) }

  claim every at: Point {
    shape.anchored().has(at) == cells.has(at.plus(shape.lattice.slide_to_point(least)))
  }

  cells_are_in_order(shape)
  prove least == point(shape.cells[0]).plus(slide)
  prove every i in 0..shape.cells.size {
    shape.anchored()[i].plus(shape.lattice.slide_to_point(least))
      == point(shape.cells[i]).plus(slide)
  }
}

internal proof fn anchored_inside_is_part(piece: Shape, whole: Shape) {
  require piece.lattice == whole.lattice, pieces.has_all(whole.anchored(), piece.anchored())

  claim is_part_of(piece, whole)

  slide = whole.anchor().minus(piece.anchor())
  prove every i in 0..piece.cells.size {
    points(whole.cells).has(point(piece.cells[i]).plus(slide))
  } by {
    prove whole.anchored().has(piece.anchored()[i])
  }

  prove slides_into(piece, slide, whole)
}
