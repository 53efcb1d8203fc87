// Trays, pieces and puzzles for the tests to try.
import polyforms { Cell, FillingListing, Lattice, Listing, Puzzle, Query, Sameness, Shape }
import ./model
import ./samples { squares }

pub fn rectangle(width: Int, height: Int) -> List<Cell> {
  model.block(:square, Cell(0, 0), Cell(width - 1, height - 1))
}

pub fn every_shape(lattice: Lattice, size: Size) -> List<Shape> {
  Listing(Query { lattice, size, sameness: :free }).list()
}

// They lie along x.
pub fn dominoes(count: Size) -> List<Shape> { List.filled(count, squares(["##"])) }

pub fn puzzle(
  take tray: List<Cell>,
  take pieces: List<Shape>,
  handling: Sameness = :free,
  lattice: Lattice = :square,
) -> Puzzle {
  Puzzle { lattice, tray, pieces, handling }
}

// How many steps it takes to find this many fillings, or else to finish.
pub fn steps_for(given: Puzzle, wanted: Int = Int.max_value()) -> Int {
  var listing = FillingListing(given), found = 0, steps = 0
  while found < wanted {
    steps += 1
    match listing.step() {
      :found(_) => found += 1
      :searching => {}
      :finished => break
    }
  }

  steps
}
