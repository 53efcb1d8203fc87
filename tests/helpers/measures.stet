// Ways to measure a listing. Work is counted in steps, which are the same on any machine.
//
// The scripts in test/ use these too, so this isn't a .tests file.
import polyforms { Filling, FillingListing, Listing, Puzzle, Sameness }

// How many fillings there are when they're the same if fixed, one-sided and free.
pub fn counts(given: Puzzle) -> List<Int> {
  Sameness.all.map(sameness => FillingListing(Puzzle { ..copy given, sameness }).count())
}

// The step that finishes a listing is counted too.
pub data Run { fillings: List<Filling>, steps: Int }

// Lists this many fillings, or all if there are fewer, and panics if that takes too many steps.
pub fn run(given: Puzzle, wanted: Int = Int.max_value(), step_limit: Int = Int.max_value()) -> Run {
  var listing = FillingListing(given), fillings = List<Filling>(), steps = 0
  while fillings.size < wanted {
    if steps == step_limit { panic("{steps} steps gave only {fillings.size} fillings") }
    steps += 1
    match listing.step() {
      :found(filling) => fillings.push(filling)
      :searching => {}
      :finished => break
    }
  }

  Run { fillings, steps }
}

// How many steps it takes to find this many fillings, or else to finish.
pub fn steps_for(given: Puzzle, wanted: Int = Int.max_value()) -> Int { run(given, wanted).steps }

// The first few fillings of a wall, or all if there are fewer. The search may take 3 steps a cell
// for each, and as many for each of its copies that count as the same.
pub fn first_fillings(given: Puzzle, wanted: Int) -> List<Filling> {
  step_limit = 1 + 3 * given.tray.size * wanted * given.sameness.motions(:square).size
  run(given, wanted, step_limit).fillings
}

// Takes this many shapes, or all if there are fewer, and returns how many it got. It panics if that
// takes too many steps.
pub fn take_within(take unread: Listing, wanted: Int, step_limit: Int) -> Int {
  var listing = unread, found = 0, steps = 0
  while found < wanted {
    match listing.step() {
      :found(_) => found += 1
      :searching => {}
      :finished => break
    }

    steps += 1
    if steps > step_limit {
      panic("{steps} steps gave only {found} shapes of {listing.query}")
    }
  }

  found
}
