// The rules about a whole listing of fillings. Nothing calls these functions, which use a listing
// as a caller would.
part of filling_listings

internal fn list_all(puzzle: Puzzle) -> List<Filling> fails NotAPuzzle {
  claim succeeds == puzzle.is_sound()
  claim if succeeds { is_right_list(puzzle, result) }

  var listing = FillingListing(puzzle), listed = List<Filling>()
  proof all_is_left_at_start(listing.search(), puzzle)
  loop {
    // What's been listed and what's left make up the whole, with nothing in both.
    invariant listing.search().is_rest_of(puzzle, listed)

    spec before = listing.search()
    next = listing.next()
    proof going_on_keeps_the_rest(before, listing.search(), puzzle, listed, next)
    listed.push(next else return listed)
  }
}

// The same, but it saves the listing and resumes it before any steps that it's told to.
internal fn list_with_pauses(puzzle: Puzzle, pauses: Set<Int>) -> List<Filling>
    fails NotAPuzzle | DamagedBookmark {
  claim succeeds == puzzle.is_sound()
  claim if succeeds { is_right_list(puzzle, result) }

  var listing = FillingListing(puzzle), listed = List<Filling>(), steps = 0
  proof all_is_left_at_start(listing.search(), puzzle)
  loop {
    // What's been listed and what's left make up the whole, with nothing in both.
    invariant listing.search().is_rest_of(puzzle, listed)

    if pauses.has(steps) { listing = saved_and_resumed(listing) }
    steps += 1
    spec before = listing.search()
    progress = listing.step()
    next: Filling? = if progress is :found(filling) { filling } else { none }
    proof going_on_keeps_the_rest(before, listing.search(), puzzle, listed, next)
    if progress is :finished { return listed }
    if next is some(filling) { listed.push(filling) }
  }
}

fn saved_and_resumed(take listing: FillingListing) -> FillingListing fails DamagedBookmark {
  claim succeeds and identical(result.search(), listing.search())

  saved = json.encode(listing.bookmark())
  FillingListing.resume(json.try_decode<FillingBookmark>(saved) else fail DamagedBookmark {})
}

// `json.decode_saved` is stricter than the reader above, and gives back every bookmark too.
internal fn read_back_as_saved(bookmark: FillingBookmark) -> FillingBookmark fails json.Error {
  claim succeeds and result == bookmark

  json.decode_saved<FillingBookmark>(json.encode(bookmark))
}

// Each is a filling of the puzzle that keeps its pins, no two count as the same, and each such
// filling counts as one of them. An empty tray has none.
spec fn is_right_list(puzzle: Puzzle, listed: [Filling]) -> Bool {
  (every filling in listed { puzzle.tray.size > 0 and puzzle.is_filled_by(filling.pieces) })
    and has_no_copies(puzzle, listed)
    and every placed: List<PlacedPiece> {
      if puzzle.tray.size > 0 and puzzle.is_filled_by(placed) { has_copy(puzzle, listed, placed) }
    }
}

spec fn has_no_copies(puzzle: Puzzle, listed: [Filling]) -> Bool {
  every later in 0..listed.size { not has_copy(puzzle, listed[..later], listed[later].pieces) }
}

spec fn has_copy(puzzle: Puzzle, listed: [Filling], placed: [PlacedPiece]) -> Bool {
  any filling in listed {
    puzzle.are_alike(places_of(filling.pieces), places_of(placed))
  }
}

// No filling of such a list leaves out a pinned piece or moves it, and no other piece has any of
// its cells.
internal proof fn pins_stay_put(
  puzzle: Puzzle,
  listed: [Filling],
  filling: Filling,
  pin: PlacedPiece,
) {
  require is_right_list(puzzle, listed), listed.has(filling), puzzle.pins.has(pin)

  claim any piece in filling.pieces { piece.position == pin.position }
  claim every piece in filling.pieces {
    every cell: Cell {
      if piece.position == pin.position {
        piece.cells.has(cell) == pin.cells.has(cell)
      } else {
        not (piece.cells.has(cell) and pin.cells.has(cell))
      }
    }
  }
}
