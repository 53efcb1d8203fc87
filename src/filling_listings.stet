// The search for a tray's fillings, which only runs when it's asked for the next one.
part filling_laws, proofs/filling_steps

import json { Json }
import ./assignments
import ./boards { Board, Place }
import ./covers { Cover }
import ./fillings { Filling, PlacedPiece }
import ./lattices { Cell }
import ./layouts
import ./lookaheads { Lookahead }
import ./puzzles { NotAPuzzle, Puzzle, SavedPuzzle, places_of }
import ./symmetries { Symmetry }

// A listing in progress. It's an iterator, and always gives its fillings in the same order.
pub type FillingListing {
  cover: Cover,
  symmetries: List<Symmetry>,
  lookahead: Lookahead?,
  // The index of the first place at the cover's gap that hasn't been tried.
  untried: Size = 0,
}
  claim symmetries.are_of(@cover.board, @symmetries)
  claim if @lookahead is some(lookahead) { lookahead.is_at(@cover.board, @cover.laid) }
  claim @cover.board.puzzle.has_enough_cells() or (@cover.laid == [] and @untried == 0)
  claim @untried == 0 or @cover.can_lay(@untried - 1)

// What one step of the search came to.
pub type FillingProgress = found(Filling) | searching | finished

// Starts a listing of the ways to fill a puzzle's tray.
pub fn FillingListing.new(take puzzle: Puzzle) -> FillingListing fails NotAPuzzle {
  claim succeeds == (old puzzle).is_sound()
  claim if succeeds { result.search().is_at_start(old puzzle) }

  board = Board(puzzle)
  FillingListing {
    symmetries: symmetries.of_board(board),
    lookahead: Lookahead.of(board),
    cover: Cover(board),
  }
}

pub FillingListing is Iterator {
  fn next(edit self) -> Filling? {
    claim (old self).search().goes_on_to(@search(), result)
    claim if result is none { @search().is_finished() }

    loop {
      invariant (old self).search().goes_on_to(@search(), none)

      match @step() {
        :found(filling) => return filling
        :searching => {}
        :finished => return none
      }
    }
  }
}

// Lays one piece, or takes one back. Fillings can be far apart in the search, so use this in place
// of `next` to be able to pause between them.
pub fn FillingListing.step(edit self) -> FillingProgress {
  spec before = (old self).search()
  claim if result is :found(filling) {
    before.goes_on_to(@search(), filling)
  } else {
    before.goes_on_to(@search(), none)
  }

  claim if result is :finished { @search().is_finished() }

  if @cover.board.is_short_of_pieces() { return :finished }

  index = @next_index() else {
    proof taking_back_loses_nothing(before)
    if @cover.is_empty() { return :finished }
    @take_back()
    return :searching
  }

  spec place = @cover.gap_places()[index]
  @lay(index)
  if not @cover.is_full() {
    proof laying_loses_nothing(before, place)
    return :searching
  }

  places = @cover.places()
  if symmetries.is_repeat(@cover.board, @symmetries, places) {
    proof dropping_a_repeat_loses_nothing(before, place, places)
    return :searching
  }

  filling = assignments.filling(@cover.board, places)
  proof finding_lists_one_filling(before, place, places, filling)
  :found(filling)
}

// Returns the index of the next place to try, or none if there's no point in trying another.
fn FillingListing.next_index(edit self) -> Size? {
  claim identical(@search(), (old self).search())
  claim if result is some(index) {
    @cover.can_lay(index) and @search().tries_next(@cover.gap_places()[index])
  } else {
    @search().has_nothing_to_try()
  }

  found = @cover.index_to_lay(@untried)
  proof first_to_lay_is_tried_next(self, found)
  index = try found
  if edit @lookahead is some(lookahead) and lookahead.sees_dead_end(@cover) { return none }
  index
}

fn FillingListing.lay(edit self, index: Size) {
  proved require @cover.board.puzzle.has_enough_cells() and @cover.can_lay(index)

  claim identical(@cover.board, old @cover.board) and @untried == 0
  claim @cover.laid == old @cover.laid + [(old @cover).gap_places()[index]]

  if edit @lookahead is some(lookahead) {
    lookahead.note_laid(@cover.board, @cover.place_at(index))
  }

  @cover.lay(index)
  @untried = 0
}

fn FillingListing.take_back(edit self) {
  claim identical(@search(), (old self).search().taken_back())

  index = @cover.take_back()
  if edit @lookahead is some(lookahead) {
    lookahead.note_taken_back(@cover.board, @cover.place_at(index))
  }

  @untried = index + 1
}

// A place in a listing, which can be saved and then resumed by another run of the program.
pub type FillingBookmark {
  puzzle: SavedPuzzle,
  // The numbers of the cells that each piece covers, in the order in which they were laid.
  laid: List<List<Size>>,
  // The same for the piece that the last step took back. It's empty if that step laid one.
  taken_back: List<Size>,
}

FillingBookmark is Equal
pub FillingBookmark is Json { is_saved = true }

pub data DamagedBookmark {}

DamagedBookmark is Shown {
  fn text(self) -> Text { "the bookmark is damaged" }
}

pub fn FillingListing.bookmark(self) -> FillingBookmark {
  claim result.is_at(@search()) and @search().is_plain_stop()

  FillingBookmark {
    puzzle: @cover.board.puzzle.saved(),
    laid: @cover.places().map(place => place.cells),
    taken_back: if @untried == 0 { [] } else { @cover.place_at(@untried - 1).cells },
  }
}

// Returns a listing of just the fillings that hadn't been listed when the bookmark was made. It
// lays the bookmark's pieces again, and refuses any step that the plain search wouldn't take.
pub fn FillingListing.resume(bookmark: FillingBookmark) -> FillingListing fails DamagedBookmark {
  claim if succeeds {
    bookmark.is_at(result.search()) and result.search().is_plain_stop()
  }

  claim every goal: Search {
    if bookmark.is_at(goal) and goal.is_plain_stop() {
      succeeds and identical(result.search(), goal)
    }
  }

  puzzle = bookmark.puzzle.restored() else fail DamagedBookmark {}
  var listing = FillingListing(puzzle) catch _ { fail DamagedBookmark {} }
  if bookmark.laid.is_empty() and bookmark.taken_back.is_empty() { return listing }
  if not plain_search_starts(listing.cover.board.puzzle) { fail DamagedBookmark {} }

  for done, cells in bookmark.laid {
    invariant bookmark.puzzle.is_of(listing.cover.board.puzzle) and listing.untried == 0
    invariant have_cells(listing.cover.laid, bookmark.laid[..done])
    invariant every goal: Search {
      if bookmark.is_at(goal) and goal.is_plain_stop() {
        identical(listing.cover.board, goal.board) and listing.cover.laid == goal.laid[..done]
      }
    }

    prove every goal: Search {
      if bookmark.is_at(goal) and goal.is_plain_stop() {
        goal.board.can_add(goal.laid[..done], goal.laid[done]) and goal.laid[done].cells == cells
      }
    }

    index = listing.index_of(cells)
    listing.lay(index)
  }

  if not bookmark.taken_back.is_empty() {
    listing.untried = listing.index_of(bookmark.taken_back) + 1
  }

  listing
}

// Whether the plain search takes any step. It counts every copy of a piece, so it starts on some
// puzzles that `step` finishes at once, and bookmarks from those have to resume.
fn plain_search_starts(puzzle: Puzzle) -> Bool {
  claim result == puzzle.has_enough_cells()

  0 < puzzle.tray.size <= puzzle.pieces.sum(piece => piece.size())
}

fn FillingListing.index_of(edit self, cells: [Size]) -> Size fails DamagedBookmark {
  claim identical(@search(), (old self).search())
  claim if succeeds {
    @cover.can_lay(result) and @cover.gap_places()[result].cells == cells
  }

  claim every place: Place {
    if @cover.board.can_add(@cover.laid, place) and place.cells == cells {
      succeeds and @cover.gap_places()[result] == place
    }
  }

  @cover.index_of(cells) else fail DamagedBookmark {}
}

// The claims above are written in these terms.

// All that decides what a listing has left. `tried` is the place that the last step took back.
spec data Search { board: Board, laid: List<Place>, tried: Place? }

spec fn FillingListing.search(self) -> Search {
  tried: Place? = if @untried == 0 { none } else { @cover.gap_places().get(@untried - 1) }
  Search { board: @cover.board, laid: @cover.laid, tried }
}

// Whether the plain search stops here (rule 8 in NOTES.md). If it starts at all, it lays each piece
// that it can.
spec fn Search.is_plain_stop(self) -> Bool {
  @board.is_start(@laid)
    and (if @tried is some(place) { @board.can_add(@laid, place) } else { true })
    and (@board.puzzle.has_enough_cells() or (@laid == [] and @tried is none))
}

spec fn FillingBookmark.is_at(self, search: Search) -> Bool {
  @puzzle.is_of(search.board.puzzle)
    and have_cells(search.laid, @laid)
    and if search.tried is some(place) { @taken_back == place.cells } else { @taken_back == [] }
}

spec fn have_cells(places: [Place], cells: [List<Size>]) -> Bool {
  places.size == cells.size and every i in 0..places.size { places[i].cells == cells[i] }
}

spec fn Search.is_at_start(self, puzzle: Puzzle) -> Bool {
  @board.puzzle == puzzle and @laid == [] and @tried is none
}

// Whether a filling with these places is still to be listed, as itself or as one that counts as the
// same.
spec fn Search.has_left(self, layout: [[Cell]]) -> Bool {
  opaque

  @board.puzzle.has_enough_cells()
    and (any cover: List<Place> { is_copy(@board, cover, layout) })
    and every cover: List<Place> {
      if is_copy(@board, cover, layout) { @has_ahead(cover) }
    }
}

spec fn is_copy(board: Board, cover: [Place], layout: [[Cell]]) -> Bool {
  board.is_cover(cover) and board.puzzle.are_alike(board.layout(cover), layout)
}

// Whether the search has still to come to a cover.
spec fn Search.has_ahead(self, cover: [Place]) -> Bool {
  opaque

  branches_off_later(@laid, cover)
    or (cover.size > @laid.size and cover[..@laid.size] == @laid and @is_untried(cover[@laid.size]))
}

spec fn branches_off_later(laid: [Place], cover: [Place]) -> Bool {
  any at in 0..min(laid.size, cover.size) { cover[..at] == laid[..at] and laid[at] < cover[at] }
}

spec fn Search.is_untried(self, place: Place) -> Bool {
  if @tried is some(last) { last < place } else { true }
}

spec fn Search.is_finished(self) -> Bool {
  every placed: List<PlacedPiece> { not @has_left(places_of(placed)) }
}

// Whether going from here to a later place uses up the filling that's listed on the way, if there
// is one, with those that count as the same, and no other.
spec fn Search.goes_on_to(self, later: Search, listed: Filling?) -> Bool {
  puzzle = @board.puzzle
  identical(later.board, @board)
    and if listed is some(filling) {
      puzzle.is_filled_by(filling.pieces)
        and @has_left(places_of(filling.pieces))
        and every placed: List<PlacedPiece> {
          later.has_left(places_of(placed))
            == (@has_left(places_of(placed))
              and not puzzle.are_alike(places_of(filling.pieces), places_of(placed)))
        }
    } else {
      every placed: List<PlacedPiece> {
        later.has_left(places_of(placed)) == @has_left(places_of(placed))
      }
    }
}
