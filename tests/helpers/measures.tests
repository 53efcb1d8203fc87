// Ways to measure a puzzle's listing.
import polyforms { FillingListing, Puzzle, Sameness }

// How many fillings there are when they're the same if fixed, one-sided and free.
pub fn counts(given: Puzzle) -> List<Int> {
  Sameness.all.map(sameness => FillingListing(Puzzle { ..given, sameness }).count())
}

// How many steps it takes to find this many fillings, or else to finish.
pub fn steps_for(given: Puzzle, wanted: Int = Int.max_value()) -> Int {
  var listing = FillingListing(given), found = 0, steps = 0
  while found < wanted {
    steps += 1
    match listing.step() {
      :found(_) => found += 1
      :searching => {}
      :finished => break
    }
  }

  steps
}
