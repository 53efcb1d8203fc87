// Why the covers that count as the same as one are just its images that there are pieces for.
part of symmetries

proof fn one_piece_speaks_for_its_kind(board: Board, motion: Motion, kind: Int, moved: Shape) {
  require 0 <= kind < board.stock.kinds.size
  require shapes.takes(motion, board.puzzle.pieces[board.stock.kinds[kind][0]], moved)

  claim becomes(board, motion, kind, board.stock.kind_by_shape.get(moved))

  piece = board.puzzle.pieces[board.stock.kinds[kind][0]]
  prove every shape: Shape {
    every image: Shape {
      if board.stock.kind_by_shape.get(shape) is some(own)
          and own == kind
          and shapes.takes(motion, shape, image) {
        board.stock.kind_by_shape.get(image) == board.stock.kind_by_shape.get(moved)
      }
    }
  } by {
    shapes.images_are_same(board.puzzle.handling, motion, piece, shape, moved, image)
    stocks.same_shapes_have_one_kind(
      board.stock, board.puzzle.pieces, board.puzzle.handling, moved, image,
    )
  }
}

// A symmetry takes one place to another exactly if its motion does.
proof fn place_is_moved(
  board: Board,
  symmetry: Symmetry,
  motion: Motion,
  slide: Point,
  from: Place,
  to: Place,
) {
  require symmetry.is_made_by(board, motion, slide), board.has_place(from)

  spec (a, b) = (board.tray.cells_at(from.cells), board.tray.cells_at(to.cells))
  claim symmetry.takes(from, to) == (board.has_place(to) and maps(motion, slide, a, b))

  boards.orientations_are_on_the_lattice(board)
  prove board.tray.is_mapped(motion, slide, symmetry.cells)
  prove becomes(board, motion, from.kind, symmetry.kinds[from.kind])
  prove if symmetry.takes(from, to) { board.tray.has_numbers(to.cells) }
  if board.tray.has_numbers(to.cells) {
    trays.maps_by_number(board.tray, motion, slide, symmetry.cells, from.cells, to.cells)
    if maps(motion, slide, a, b) {
      prove every shape: Shape {
        if board.takes_place(shape, from) {
          board.has_place(to) == (symmetry.kinds[from.kind] == to.kind)
        }
      } by {
        image = shape.moved(motion)
        layouts.image_lies_on(motion, slide, shape, image, a, b)
        prove every other: Shape {
          if board.takes_place(other, to) { other == image }
        } by {
          layouts.one_shape_lies_on(other, image, b)
        }

        prove board.has_place(to) == board.takes_place(image, to)
      }

      prove board.has_place(to) == (symmetry.kinds[from.kind] == to.kind)
    }
  }
}

proof fn image_is_alike(board: Board, symmetry: Symmetry, places: [Place], images: [Place]) {
  require symmetry.is_allowed(board), board.is_split_into(places)
  require symmetry.takes_all(places, images), have_no_overlap(images), are_sorted(images)

  claim board.is_split_into(images)
    and board.puzzle.are_alike(board.layout(places), board.layout(images))
  claim is_rising(images)
    and if board.is_stocked_for(images) and board.all_suit_pins(images) {
      board.is_cover(images)
    } else {
      true
    }

  prove every motion: Motion {
    every slide: Point {
      if board.puzzle.counts_as_same(motion) and symmetry.is_made_by(board, motion, slide) {
        board.is_split_into(images)
          and board.puzzle.are_alike(board.layout(places), board.layout(images))
      }
    }
  } by {
    places_are_moved(board, symmetry, motion, slide, places, images)
    trays.images_are_a_shuffle(board.tray, motion, slide, symmetry.cells)
    prove every number in 0..board.tray.size() {
      boards.is_taken(images, symmetry.cells[number])
    } by {
      prove every from in places {
        every to in images {
          if symmetry.takes(from, to) and from.cells.has(number) {
            to.cells.has(symmetry.cells[number])
          }
        }
      }
    }

    prove every number in 0..board.tray.size() { boards.is_taken(images, number) }
  }

  boards.sorted_split_is_a_cover(board, images)
}

proof fn places_are_moved(
  board: Board,
  symmetry: Symmetry,
  motion: Motion,
  slide: Point,
  from: [Place],
  to: [Place],
) {
  require symmetry.is_made_by(board, motion, slide), every place in from { board.has_place(place) }

  spec (a, b) = (board.layout(from), board.layout(to))
  claim symmetry.takes_all(from, to)
    == ((every place in to { board.has_place(place) }) and maps_all(motion, slide, a, b))

  prove every i in 0..from.size {
    every j in 0..to.size {
      symmetry.takes(from[i], to[j]) == (board.has_place(to[j]) and maps(motion, slide, a[i], b[j]))
    }
  } by {
    place_is_moved(board, symmetry, motion, slide, from[i], to[j])
  }
}

proof fn one_image(board: Board, symmetry: Symmetry, places: [Place], a: [Place], b: [Place]) {
  require symmetry.takes_all(places, a),
    symmetry.takes_all(places, b),
    is_rising(a),
    board.is_cover(b)

  claim a == b

  boards.cover_is_a_split(board, b)
  prove every from in places {
    every x in a {
      every y in b {
        if symmetry.takes(from, x) and symmetry.takes(from, y) { x == y }
      }
    }
  } by {
    same_members_sorted(x.cells, y.cells, (m, n) => m < n)
  }

  boards.members_decide_order(a, b)
}

proof fn copy_is_an_image(
  board: Board,
  symmetries: [Symmetry],
  places: [Place],
  other: List<Place>,
) {
  require are_of(board, symmetries), board.is_cover(places), is_earlier_copy(board, places, other)

  claim any symmetry in symmetries { symmetry.gives_earlier_copy(board, places) }

  // Both have each of the tray's cells, so a motion between them takes the tray onto itself.
  boards.cover_is_a_split(board, places)
  boards.cover_is_a_split(board, other)
  prove every motion: Motion {
    every slide: Point {
      if board.puzzle.counts_as_same(motion)
          and board.puzzle.lattice.is_slide(slide)
          and maps_all(motion, slide, board.layout(places), board.layout(other)) {
        any symmetry in symmetries { symmetry.takes_all(places, other) }
      }
    }
  } by {
    tray_is_kept(board, motion, slide, places, other)
    if motion == Motion.identity(motion.lattice) {
      trays.no_slide_keeps(board.tray, slide)
      stillness_keeps_a_cover(board, places, other)
    } else {
      prove every symmetry in symmetries {
        if symmetry.is_made_by(board, motion, slide) { symmetry.takes_all(places, other) }
      } by {
        places_are_moved(board, symmetry, motion, slide, places, other)
      }
    }
  }
}

proof fn tray_is_kept(board: Board, motion: Motion, slide: Point, from: [Place], to: [Place]) {
  require board.is_split_into(from), board.is_split_into(to), board.puzzle.lattice.is_slide(slide)
  require maps_all(motion, slide, board.layout(from), board.layout(to))

  claim board.tray.is_kept(motion, slide)

  boards.layout_has_the_tray(board, from)
  layouts.whole_is_mapped(motion, slide, board.layout(from), board.layout(to), board.tray.cells())
}

proof fn stillness_keeps_a_cover(board: Board, from: [Place], to: [Place]) {
  require board.is_split_into(from), board.is_split_into(to), is_rising(from), is_rising(to)
  require maps_all(
    Motion.identity(board.puzzle.lattice),
    Point { x: 0, y: 0, z: 0 },
    board.layout(from),
    board.layout(to),
  )

  claim from == to

  (still, nowhere) = (Motion.identity(board.puzzle.lattice), Point { x: 0, y: 0, z: 0 })
  (a, b) = (board.layout(from), board.layout(to))
  prove every i in 0..from.size {
    every j in 0..to.size {
      if maps(still, nowhere, a[i], b[j]) { from[i] == to[j] }
    }
  } by {
    layouts.stillness_keeps_cells(board.puzzle.lattice, a[i], b[j])
    trays.cells_decide_numbers(board.tray, from[i].cells, to[j].cells)
    boards.cells_decide_place(board, from[i], to[j])
  }

  boards.members_decide_order(from, to)
}
