// The search for a tray's fillings, which only runs when it's asked for the next one.
import json { Json }
import ./boards { Board }
import ./covers { Cover }
import ./fillings { Filling }
import ./puzzles { NotAPuzzle, Puzzle, SavedPuzzle }
import ./symmetries { Symmetry }

// A listing in progress. It's an iterator, and always gives its fillings in the same order.
pub type FillingListing {
  cover: Cover,
  symmetries: List<Symmetry>,
  is_worth_searching: Bool,
  // The option to try next at the cover's first gap.
  candidate: Size = 0,
}
  claim symmetries.are_of(@cover.board, @symmetries)

// What one step of the search came to.
pub type FillingProgress = found(Filling) | searching | finished

// Starts a listing of the ways to fill a puzzle's tray.
pub fn FillingListing.new(take puzzle: Puzzle) -> FillingListing fails NotAPuzzle {
  claim succeeds == (old puzzle).is_sound()
  claim if succeeds { result.puzzle() == old puzzle }

  is_worth_searching = puzzle.is_worth_searching()
  board = Board(puzzle)
  FillingListing { symmetries: symmetries.of_board(board), cover: Cover(board), is_worth_searching }
}

pub FillingListing is Iterator {
  fn next(edit self) -> Filling? {
    claim @puzzle() == (old self).puzzle()
    claim if result is some(filling) { @puzzle().is_filled_by(filling.pieces) }

    loop {
      invariant @puzzle() == (old self).puzzle()

      match @step() {
        :found(filling) => return filling
        :searching => {}
        :finished => return none
      }
    }
  }
}

// Lays one piece, or takes one back. Fillings can be far apart in the search, so use this in place
// of `next` to be able to pause between them.
pub fn FillingListing.step(edit self) -> FillingProgress {
  claim @puzzle() == (old self).puzzle()
  claim if result is :found(filling) { @puzzle().is_filled_by(filling.pieces) }

  if not @is_worth_searching { return :finished }

  option = @cover.next_fit(@candidate) else {
    if @cover.is_empty() { return :finished }
    @candidate = @cover.take_back() + 1
    return :searching
  }

  @cover.lay(option)
  @candidate = 0
  if not @cover.is_full() { return :searching }

  places = @cover.places()
  if symmetries.is_repeat(@cover.board, @symmetries, places) { return :searching }
  :found(@cover.board.filling(places))
}

// A place in a listing, which can be saved and then resumed by another run of the program.
pub type FillingBookmark {
  puzzle: SavedPuzzle,
  // The numbers of the cells that each piece covers, in the order in which they were laid.
  laid: List<List<Size>>,
  // The same for the piece that the last step took back. It's empty if that step laid one.
  taken_back: List<Size>,
}

FillingBookmark is Equal
pub FillingBookmark is Json { is_saved = true }

pub data DamagedBookmark {}

DamagedBookmark is Shown {
  fn text(self) -> Text { "the bookmark is damaged" }
}

pub fn FillingListing.bookmark(self) -> FillingBookmark {
  FillingBookmark {
    puzzle: @cover.board.puzzle.saved(),
    laid: @cover.places().map(place => place.cells),
    taken_back: if @candidate == 0 { [] } else { @cover.cells_of(@candidate - 1) },
  }
}

// Returns a listing of just the fillings that hadn't been listed when the bookmark was made. It
// lays the bookmark's pieces again, and refuses any step that a search wouldn't take.
pub fn FillingListing.resume(bookmark: FillingBookmark) -> FillingListing fails DamagedBookmark {
  puzzle = bookmark.puzzle.restored() else fail DamagedBookmark {}
  var listing = FillingListing(puzzle) catch _ { fail DamagedBookmark {} }
  for cells in bookmark.laid { listing.cover.lay(listing.option_with(cells)) }
  if not bookmark.taken_back.is_empty() {
    listing.candidate = listing.option_with(bookmark.taken_back) + 1
  }

  listing
}

fn FillingListing.option_with(self, cells: [Size]) -> Size fails DamagedBookmark {
  claim if succeeds { @cover.can_lay(result) }

  if not @is_worth_searching { fail DamagedBookmark {} }
  @cover.find_fit(cells) else fail DamagedBookmark {}
}

// The claims above are written in these terms.

spec fn FillingListing.puzzle(self) -> Puzzle { @cover.board.puzzle }
