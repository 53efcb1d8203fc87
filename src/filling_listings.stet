// The search for a tray's fillings, which only runs when it's asked for the next one.
import ./boards { Board }
import ./covers { Cover }
import ./fillings { Filling }
import ./puzzles { NotAPuzzle, Puzzle }

// A listing in progress. It's an iterator, and always gives its fillings in the same order.
pub type FillingListing {
  cover: Cover,
  is_worth_searching: Bool,
  // The option to try next at the cover's first gap.
  candidate: Size = 0,
}

// What one step of the search came to.
pub type FillingProgress = found(Filling) | searching | finished

// Starts a listing of the ways to fill a puzzle's tray.
pub fn FillingListing.new(take puzzle: Puzzle) -> FillingListing fails NotAPuzzle {
  is_worth_searching = puzzle.is_worth_searching()
  FillingListing { cover: Cover(Board(puzzle)), is_worth_searching }
}

pub FillingListing is Iterator {
  fn next(edit self) -> Filling? {
    loop {
      match @step() {
        :found(filling) => return filling
        :searching => {}
        :finished => return none
      }
    }
  }
}

// Lays one piece, or takes one back. Fillings can be far apart in the search, so use this in place
// of `next` to be able to pause between them.
pub fn FillingListing.step(edit self) -> FillingProgress {
  if not @is_worth_searching { return :finished }

  option = @cover.next_fit(@candidate) else {
    if @cover.is_empty() { return :finished }
    @candidate = @cover.take_back() + 1
    return :searching
  }

  @cover.lay(option)
  @candidate = 0
  if not @cover.is_full() { return :searching }

  places = @cover.places()
  if @cover.board.is_repeat(places) { :searching } else { :found(@cover.board.filling(places)) }
}
