// Why each step of the search for fillings uses up just what it lists.
//
// The search comes to the covers in order. A filling is left while every cover that counts as the
// same is ahead, so it's listed when the first of those is reached.
part of filling_listings

spec fn Search.has_yet_to_try(self, place: Place) -> Bool {
  @board.can_add(@laid, place) and @is_untried(place)
}

spec fn Search.tries_next(self, place: Place) -> Bool {
  @has_yet_to_try(place) and every other: Place {
    if @has_yet_to_try(other) { not (other < place) }
  }
}

spec fn Search.has_nothing_to_try(self) -> Bool {
  @board.is_dead_end(@laid) or every place: Place { not @has_yet_to_try(place) }
}

spec fn Search.with_laid(self, place: Place) -> Search {
  Search { ..self, laid: @laid + [place], tried: none }
}

spec fn Search.taken_back(self) -> Search {
  last = @laid.last() else return self
  Search { ..self, laid: @laid[..@laid.size - 1], tried: last }
}

// How a cover compares with a path that's one place longer.
proof fn branching_off(laid: [Place], place: Place, cover: [Place]) {
  spec longer = laid + [place]
  spec is_below = cover.size > laid.size and cover[..laid.size] == laid
  claim branches_off_later(longer, cover)
    == (branches_off_later(laid, cover) or (is_below and place < cover[laid.size]))
  claim (cover.size >= longer.size and cover[..longer.size] == longer)
    == (is_below and cover[laid.size] == place)
}

proof fn first_to_lay_is_tried_next(listing: FillingListing, found: Size?) {
  spec cover = listing.cover

  require if found is some(index) {
    listing.untried <= index and cover.can_lay(index)
  } else {
    true
  }

  require every index in listing.untried..(found else cover.gap_places().size) {
    not cover.can_lay(index)
  }

  require every place: Place {
    if found is none and cover.board.can_add(cover.laid, place) { cover.gap_places().has(place) }
  }

  claim if found is some(index) {
    listing.search().tries_next(cover.gap_places()[index])
  } else {
    every place: Place { not listing.search().has_yet_to_try(place) }
  }

  covers.no_place_is_missing(cover)
  if found is some(index) {
    (search, gap_places) = (listing.search(), cover.gap_places())
    prove every other: Place {
      if search.has_yet_to_try(other) { not (other < gap_places[index]) }
    } by {
      boards.places_are_ordered(other, gap_places[index], other)
      if gap_places.find(other) is some(at) {
        boards.places_are_ordered(other, search.tried else other, other)
      }
    }
  }
}

proof fn taking_back_loses_nothing(search: Search) {
  require search.has_nothing_to_try()

  claim search.goes_on_to(search.taken_back(), none)
  claim if search.laid.size == 0 { search.is_finished() }

  later = search.taken_back()
  prove every cover: List<Place> {
    if search.board.is_cover(cover) {
      search.has_ahead(cover) == branches_off_later(search.laid, cover)
    }
  }

  if search.laid.last() is some(last) {
    prove search.laid == later.laid + [last]
    prove every cover: List<Place> {
      if search.board.is_cover(cover) { later.has_ahead(cover) == search.has_ahead(cover) }
    }
  }
}

proof fn laying_passes_one_path(search: Search, place: Place) {
  require search.tries_next(place)

  spec later = search.with_laid(place)
  claim every cover: List<Place> {
    if search.board.is_cover(cover) {
      search.has_ahead(cover) == (later.has_ahead(cover) or cover == later.laid)
    }
  } by {
    branching_off(search.laid, place, cover)
    if cover.size > search.laid.size and cover[..search.laid.size] == search.laid {
      next = cover[search.laid.size]
      boards.places_are_ordered(search.tried else place, place, next)
      boards.places_are_ordered(place, next, next)
      prove search.is_untried(next) == search.has_yet_to_try(next)
    }
  }
}

proof fn laying_loses_nothing(search: Search, place: Place) {
  require search.tries_next(place), not search.board.is_cover(search.laid + [place])

  claim search.goes_on_to(search.with_laid(place), none)

  laying_passes_one_path(search, place)
}

// Once a cover has been reached, those that are ahead are just those that are greater.
proof fn greater_covers_are_ahead(search: Search, other: [Place]) {
  require search.tried is none, search.board.is_cover(search.laid), search.board.is_cover(other)

  claim search.has_ahead(other) == (other != search.laid and not (other < search.laid))

  laid = search.laid
  at = shared_start(laid, other)
  if at < laid.size and at < other.size {
    boards.places_are_ordered(laid[at], other[at], other[at])

    prove every earlier in 0..at {
      laid[earlier] == other[earlier] and not (laid[earlier] < other[earlier])
    }
  }
}

spec fn shared_start(a: [Place], b: [Place]) -> Int {
  decreases a.size
  claim 0 <= result <= min(a.size, b.size) and a[..result] == b[..result]
  claim result == min(a.size, b.size) or a[result] != b[result]

  if a.size == 0 or b.size == 0 or a[0] != b[0] { 0 } else { 1 + shared_start(a[1..], b[1..]) }
}

// A layout that counts as the same as a cover has the same copies as it.
proof fn copies_are_shared(board: Board, cover: [Place], layout: [[Cell]]) {
  require board.puzzle.are_alike(board.layout(cover), layout)

  claim every other: List<Place> {
    board.puzzle.are_alike(board.layout(other), layout)
      == board.puzzle.are_alike(board.layout(cover), board.layout(other))
  } by {
    layouts.alike_are_interchangeable(
      board.puzzle.lattice,
      board.puzzle.sameness,
      board.layout(cover),
      layout,
      board.layout(other),
    )
  }
}

// When a cover is reached, its own copies are used up, if they weren't already, and no others are.
proof fn reaching_a_cover(search: Search, place: Place, cover: List<Place>, layout: [[Cell]]) {
  require search.tries_next(place), cover == search.laid + [place], search.board.is_cover(cover)
  require search.board.puzzle.has_enough_cells()

  spec later = search.with_laid(place)
  claim if is_copy(search.board, cover, layout) {
    not later.has_left(layout) and search.has_left(layout) == not is_repeat(search.board, cover)
  } else {
    later.has_left(layout) == search.has_left(layout)
  }

  laying_passes_one_path(search, place)
  if is_copy(search.board, cover, layout) {
    copies_are_shared(search.board, cover, layout)
    greater_covers_are_ahead(later, cover)
    prove not later.has_left(layout)
    prove every other: List<Place> {
      symmetries.is_earlier_copy(search.board, cover, other)
        == (is_copy(search.board, other, layout) and not search.has_ahead(other))
    } by {
      if search.board.is_cover(other) { greater_covers_are_ahead(later, other) }
    }
  }
}

spec fn is_repeat(board: Board, cover: [Place]) -> Bool {
  any other: List<Place> { symmetries.is_earlier_copy(board, cover, other) }
}

proof fn dropping_a_repeat_loses_nothing(search: Search, place: Place, cover: List<Place>) {
  require search.tries_next(place), cover == search.laid + [place], search.board.is_cover(cover)
  require search.board.puzzle.has_enough_cells(), is_repeat(search.board, cover)

  claim search.goes_on_to(search.with_laid(place), none)

  prove every placed: List<PlacedPiece> {
    search.with_laid(place).has_left(places_of(placed)) == search.has_left(places_of(placed))
  } by {
    reaching_a_cover(search, place, cover, places_of(placed))
  }
}

proof fn finding_lists_one_filling(
  search: Search,
  place: Place,
  cover: List<Place>,
  filling: Filling,
) {
  spec puzzle = search.board.puzzle
  spec found = places_of(filling.pieces)

  require search.tries_next(place),
    cover == search.laid + [place],
    is_copy(search.board, cover, found)
  require puzzle.has_enough_cells(),
    not is_repeat(search.board, cover),
    puzzle.is_filled_by(filling.pieces)

  claim search.goes_on_to(search.with_laid(place), filling)

  reaching_a_cover(search, place, cover, found)
  prove every placed: List<PlacedPiece> {
    search.with_laid(place).has_left(places_of(placed))
      == (search.has_left(places_of(placed)) and not puzzle.are_alike(found, places_of(placed)))
  } by {
    reaching_a_cover(search, place, cover, places_of(placed))
    layouts.alike_are_interchangeable(
      puzzle.lattice,
      puzzle.sameness,
      search.board.layout(cover),
      found,
      places_of(placed),
    )
  }
}

// Whether the search has just those fillings left that aren't among these.
spec fn Search.is_rest_of(self, puzzle: Puzzle, listed: [Filling]) -> Bool {
  opaque

  @board.puzzle == puzzle
    and (every filling in listed { puzzle.tray.size > 0 and puzzle.is_filled_by(filling.pieces) })
    and has_no_copies(puzzle, listed)
    and every placed: List<PlacedPiece> {
      if puzzle.is_filled_by(placed) {
        @has_left(places_of(placed))
          == (puzzle.tray.size > 0 and not has_copy(puzzle, listed, placed))
      }
    }
}

proof fn all_is_left_at_start(search: Search, puzzle: Puzzle) {
  require search.is_at_start(puzzle)

  claim search.is_rest_of(puzzle, [])

  prove every placed: List<PlacedPiece> {
    if puzzle.tray.size > 0 and puzzle.is_filled_by(placed) { search.has_left(places_of(placed)) }
  } by {
    puzzles.filling_needs_enough_cells(search.board.puzzle, placed)
    boards.filling_has_a_cover(search.board, placed)
  }
}

proof fn going_on_keeps_the_rest(
  search: Search,
  later: Search,
  puzzle: Puzzle,
  listed: [Filling],
  next: Filling?,
) {
  require search.is_rest_of(puzzle, listed), search.goes_on_to(later, next)

  claim if next is some(filling) {
    later.is_rest_of(puzzle, listed + [filling])
  } else {
    later.is_rest_of(puzzle, listed)
  }

  claim if next is none and later.is_finished() { is_right_list(puzzle, listed) }

  if next is some(filling) {
    longer = listed + [filling]
    prove puzzle.tray.size > 0 and not has_copy(puzzle, listed, filling.pieces)
    prove has_no_copies(puzzle, longer)
  }
}
