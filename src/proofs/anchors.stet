// The search grows each shape with its least cell at the origin. This ties a shape to those cells.
part of shapes

spec fn Shape.anchor(self) -> Point { @lattice.slide_to_point(point(@cells[0])) }

// Where the shape's cells are when the search grows it.
internal spec fn Shape.anchored(self) -> [Point] {
  opaque

  claim result.size == @cells.size
  claim every i in 0..@cells.size { result[i] == point(@cells[i]).minus(@anchor()) }

  @cells.map(cell => point(cell).minus(@anchor()))
}

proof fn cells_are_in_order(shape: Shape) {
  claim every j in 0..shape.cells.size {
    every i in 0..j { point(shape.cells[i]).is_before(point(shape.cells[j])) }
  }
}

internal proof fn anchoring_keeps_shape(shape: Shape) {
  claim is_anchored(shape.lattice, shape.anchored())

  cells_are_in_order(shape)
  anchor = shape.anchor()
  prove points(shape.cells).map(at => at.minus(anchor)) == shape.anchored()
  connectivity.moves_as_one_piece(
    shape.lattice,
    points(shape.cells),
    at => at.minus(anchor),
    shape.anchored(),
  )
}

internal proof fn anchoring_keeps_fit(shape: Shape, box: BoundingBox) {
  claim box.can_hold(shape.lattice, shape.anchored())
    == box.can_hold(shape.lattice, points(shape.cells))
}

// Wherever a shape's cells lie, sliding the least of them to the origin anchors them.
internal proof fn anchored_by_least(shape: Shape, cells: [Point], slide: Point, least: Point) {
  require shape.lattice.is_slide(slide)
  require every at in cells {
    any cell in shape.cells { at == point(cell).plus(slide) }
  }

  require every cell in shape.cells { cells.has(point(cell).plus(slide)) }
  require cells.has(least), every at in cells { not at.is_before(least) }

  claim every at: Point {
    shape.anchored().has(at) == cells.has(at.plus(shape.lattice.slide_to_point(least)))
  }

  cells_are_in_order(shape)
  prove least == point(shape.cells[0]).plus(slide)
  prove every i in 0..shape.cells.size {
    shape.anchored()[i].plus(shape.lattice.slide_to_point(least))
      == point(shape.cells[i]).plus(slide)
  }
}

internal proof fn anchored_inside_is_part(piece: Shape, whole: Shape) {
  require piece.lattice == whole.lattice, connectivity.has_all(whole.anchored(), piece.anchored())

  claim is_part_of(piece, whole)

  slide = whole.anchor().minus(piece.anchor())
  prove every i in 0..piece.cells.size {
    points(whole.cells).has(point(piece.cells[i]).plus(slide))
  } by {
    prove whole.anchored().has(piece.anchored()[i])
  }
}

// Whether this is the shape that a branch has grown.
internal spec fn Shape.is_grown_by(self, branch: Branch) -> Bool {
  @lattice == branch.lattice and have_same_members(@anchored(), branch.cells())
}

internal proof fn one_shape_is_grown(branch: Branch, a: Shape, b: Shape) {
  require a.is_grown_by(branch), b.is_grown_by(branch)

  claim a == b

  still = Motion.identity(a.lattice)
  slide = a.anchor().minus(b.anchor())
  prove every i in 0..a.cells.size {
    any cell in b.cells { lands(still, a.cells[i], slide, cell) }
  } by {
    prove b.anchored().has(a.anchored()[i])
  }

  prove every i in 0..b.cells.size {
    any cell in a.cells { lands(still, cell, slide, b.cells[i]) }
  } by {
    prove a.anchored().has(b.anchored()[i])
  }

  prove lands_on(still, a, slide, b)
  prove lands_on(still, a, branches.origin_point(), a)
  one_image(still, a, a, b)
}

// Where the search would grow the image of some cells.
internal spec fn anchored_image(motion: Motion, cells: [Point]) -> [Point] {
  opaque

  images = cells.map(at => motion.image(at))
  images.map(at => at.minus(motion.lattice.slide_to_point(least_of(images))))
}

internal spec fn least_of(cells: [Point]) -> Point {
  decreases cells.size
  claim cells.size == 0 or cells.has(result)
  claim every at in cells { not at.is_before(result) }

  last = cells.last() else return branches.origin_point()
  earlier = least_of(cells[..cells.size - 1])
  if cells.size == 1 or last.is_before(earlier) { last } else { earlier }
}

internal proof fn image_is_anchored(motion: Motion, branch: Branch, grown: Shape, image: Shape) {
  require grown.is_grown_by(branch), takes(motion, grown, image)

  claim have_same_members(image.anchored(), anchored_image(motion, branch.cells()))

  images = branch.cells().map(at => motion.image(at))
  least = least_of(images)
  prove every slide: Point {
    if lands_on(motion, grown, slide, image) {
      every at: Point {
        image.anchored().has(at) == images.has(at.plus(image.lattice.slide_to_point(least)))
      }
    }
  } by {
    offset = slide.minus(motion.turned(grown.anchor()))
    prove every i in 0..grown.cells.size {
      motion.image(point(grown.cells[i]))
        == motion.image(grown.anchored()[i]).plus(motion.turned(grown.anchor()))
    }

    prove every at in grown.anchored() {
      any cell in image.cells { motion.image(at) == point(cell).plus(offset) }
    }

    prove every at in branch.cells() { images.has(motion.image(at)) }
    prove every at in branch.cells() {
      any cell in image.cells { motion.image(at) == point(cell).plus(offset) }
    }

    prove every at in grown.anchored() { images.has(motion.image(at)) }
    anchored_by_least(image, images, offset, least)
  }

  members_of_anchored_image(motion, branch.cells())
}

internal proof fn members_of_anchored_image(motion: Motion, cells: [Point]) {
  spec images = cells.map(at => motion.image(at))
  spec shift = motion.lattice.slide_to_point(least_of(images))
  claim every at: Point {
    anchored_image(motion, cells).has(at) == images.has(at.plus(shift))
  }
}

internal proof fn has_an_image(motion: Motion, shape: Shape) {
  require motion.lattice == shape.lattice

  claim any image: Shape { takes(motion, shape, image) }

  prove takes(motion, shape, shape.moved(motion))
}

internal proof fn identity_moves_nothing(shape: Shape, image: Shape) {
  require takes(Motion.identity(shape.lattice), shape, image)

  claim image == shape

  prove lands_on(Motion.identity(shape.lattice), shape, branches.origin_point(), shape)

  one_image(Motion.identity(shape.lattice), shape, shape, image)
}
