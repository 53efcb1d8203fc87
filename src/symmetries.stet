// The motions that take a puzzle's tray onto itself, and so take one filling to another that counts
// as the same.
part proofs/symmetries

import ./boards { Board, Place, are_sorted, count_of_kind, have_no_overlap, share_no_cell }
import ./lattices { Point }
import ./layouts { maps, maps_all }
import ./motions { Motion }
import ./rising { is_rising }
import ./shapes { Shape }
import ./stocks
import ./trays { are_images }

internal type Symmetry {
  // The number that each cell goes to.
  cells: List<Size>,
  // The kind that each kind becomes, or none if no piece may face that way.
  kinds: List<Size?>,
}
  claim @cells.all_distinct(number => number)

// Returns the symmetries that the puzzle's sameness allows, without the one that moves nothing.
internal fn of_board(board: Board) -> List<Symmetry> {
  claim are_of(board, result)

  motions = board.puzzle.sameness.motions(board.puzzle.lattice)
  var found = List<Symmetry>()
  for at in 1..motions.size {
    invariant are_allowed(board, found)
    invariant every earlier in 1..at { has_motion(board, found, motions[earlier]) }

    if Symmetry.of(board, motions[at]) is some(symmetry) { found.push(symmetry) }
  }

  found
}

fn Symmetry.of(board: Board, motion: Motion) -> Symmetry? {
  proved require motion.lattice == board.puzzle.lattice

  claim if result is some(symmetry) {
    any slide: Point { symmetry.is_made_by(board, motion, slide) }
  }

  claim every slide: Point {
    if board.tray.is_kept(motion, slide) {
      result is some(symmetry) and symmetry.is_made_by(board, motion, slide)
    }
  }

  cells = try board.tray.images_under(motion)
  prove every slide: Point {
    if board.tray.is_mapped(motion, slide, cells) { cells.all_distinct(number => number) }
  } by {
    trays.images_are_a_shuffle(board.tray, motion, slide, cells)
  }

  var kinds = List<Size?>()
  for kind, positions in board.stock.kinds {
    invariant kinds.size == kind
      and every earlier in 0..kind { becomes(board, motion, earlier, kinds[earlier]) }

    image = board.puzzle.pieces[positions[0]].moved(motion)
    proof one_piece_speaks_for_its_kind(board, motion, kind, image)
    kinds.push(board.stock.kind_by_shape.get(image))
  }

  Symmetry { cells, kinds }
}

// Whether a filling that counts as the same has been found already. The search finds fillings in
// order of their places. An image that needs pieces which aren't there, or that breaks a pin, is no
// filling, and so is never found.
internal fn is_repeat(board: Board, symmetries: [Symmetry], places: [Place]) -> Bool {
  proved require are_of(board, symmetries) and board.is_cover(places)

  claim result == any other: List<Place> { is_earlier_copy(board, places, other) }

  proof boards.cover_is_a_split(board, places)
  for at, symmetry in symmetries {
    invariant every earlier in symmetries[..at] { not earlier.gives_earlier_copy(board, places) }

    image = symmetry.moved(places) else continue
    proof image_is_alike(board, symmetry, places, image)
    if image < places and has_pieces_for(board, image) and keeps_pins(board, image) { return true }

    prove every other: List<Place> {
      if board.is_cover(other) and symmetry.takes_all(places, other) { other == image }
    } by {
      one_image(board, symmetry, places, image, other)
    }

    prove if board.is_cover(image) { board.is_stocked_for(image) and board.all_suit_pins(image) }
  }

  prove every other: List<Place> { not is_earlier_copy(board, places, other) } by {
    if is_earlier_copy(board, places, other) { copy_is_an_image(board, symmetries, places, other) }
  }

  false
}

// Whether each of these places is a pin's, or else is clear of the pins.
fn keeps_pins(board: Board, places: [Place]) -> Bool {
  proved require every place in places { board.has_place(place) }

  claim result == board.all_suit_pins(places)

  prove every place in places {
    if place.cells[0] >= board.tray.pinned_count { board.suits_pins(place) }
  }

  places.all(place => {
    first = place.cells[0]
    first >= board.tray.pinned_count or place == board.pinned_place(first)
  })
}

// Whether there are enough pieces of each kind for these places.
fn has_pieces_for(board: Board, places: [Place]) -> Bool {
  claim result == board.is_stocked_for(places)

  var spare = board.stock.counts()
  for at, place in places {
    invariant spare.size == board.stock.kinds.size and every kind in 0..spare.size {
      spare[kind] == board.stock.kinds[kind].size - count_of_kind(places[..at], kind)
    }

    if spare[place.kind] == 0 { return false }
    spare[place.kind] -= 1
  }

  true
}

// Returns the places' images, in order, or none if one of those has no piece.
fn Symmetry.moved(self, places: [Place]) -> List<Place>? {
  proved require have_no_overlap(places) and every place in places { is_rising(place.cells) }

  claim if result is some(images) {
    @takes_all(places, images) and have_no_overlap(images) and are_sorted(images)
  } else {
    any place in places {
      every image: Place { not @takes(place, image) }
    }
  }

  var images = List<Place>()
  for at, place in places {
    invariant images.size == at and every i in 0..at { @takes(places[i], images[i]) }

    images.push(try @moved_place(place))
  }

  spec unsorted = images
  proof boards.places_give_an_order(images)
  images.sort()
  proof permutation_all_pairs(images, unsorted, (a, b) => share_no_cell(a, b))
  images
}

fn Symmetry.moved_place(self, place: Place) -> Place? {
  proved require is_rising(place.cells)

  claim if result is some(image) {
    @takes(place, image)
  } else {
    every image: Place { not @takes(place, image) }
  }

  kind = try @kinds[place.kind]
  var cells = place.cells.map(number => @cells[number])
  cells.sort()
  Place { cells, kind }
}

// The claims above are written in these terms.

// Whether another cover counts as the same, and comes earlier in the search.
internal spec fn is_earlier_copy(board: Board, places: [Place], other: [Place]) -> Bool {
  board.is_cover(other)
    and other < places
    and board.puzzle.are_alike(board.layout(places), board.layout(other))
}

internal spec fn are_of(board: Board, symmetries: [Symmetry]) -> Bool {
  opaque

  are_allowed(board, symmetries) and every motion: Motion {
    if board.puzzle.counts_as_same(motion) and motion != Motion.identity(motion.lattice) {
      has_motion(board, symmetries, motion)
    }
  }
}

spec fn are_allowed(board: Board, symmetries: [Symmetry]) -> Bool {
  every symmetry in symmetries { symmetry.is_allowed(board) }
}

spec fn Symmetry.is_allowed(self, board: Board) -> Bool {
  any motion: Motion {
    board.puzzle.counts_as_same(motion) and any slide: Point { @is_made_by(board, motion, slide) }
  }
}

spec fn has_motion(board: Board, symmetries: [Symmetry], motion: Motion) -> Bool {
  every slide: Point {
    if board.tray.is_kept(motion, slide) {
      any symmetry in symmetries { symmetry.is_made_by(board, motion, slide) }
    }
  }
}

spec fn Symmetry.is_made_by(self, board: Board, motion: Motion, slide: Point) -> Bool {
  opaque

  motion.lattice == board.puzzle.lattice
    and board.tray.is_mapped(motion, slide, @cells)
    and @kinds.size == board.stock.kinds.size
    and every kind in 0..@kinds.size { becomes(board, motion, kind, @kinds[kind]) }
}

// Whether a motion takes every way that one kind may face to one that the other kind may.
spec fn becomes(board: Board, motion: Motion, kind: Int, other: Size?) -> Bool {
  opaque

  every shape: Shape {
    every image: Shape {
      if board.stock.kind_by_shape.get(shape) is some(own)
          and own == kind
          and shapes.takes(motion, shape, image) {
        board.stock.kind_by_shape.get(image) == other
      }
    }
  }
}

spec fn Symmetry.takes(self, from: Place, to: Place) -> Bool {
  opaque

  from.kind < @kinds.size
    and @kinds[from.kind] == to.kind
    and is_rising(to.cells)
    and are_images(@cells, from.cells, to.cells)
}

spec fn Symmetry.takes_all(self, from: [Place], to: [Place]) -> Bool {
  (every a in from {
    any b in to { @takes(a, b) }
  })
    and every b in to {
      any a in from { @takes(a, b) }
    }
}

spec fn Symmetry.gives_earlier_copy(self, board: Board, places: [Place]) -> Bool {
  any other: List<Place> {
    board.is_cover(other) and other < places and @takes_all(places, other)
  }
}
