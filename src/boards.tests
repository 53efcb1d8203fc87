import ../tests/helpers/drawn_puzzles { made_up_wall, made_up_with_pins }
import ../tests/helpers/puzzles as by_hand
import ./lattices { Lattice }
import ./motions { Sameness }

// The search works out and holds each of these places, so they're what its time and memory go on.
fn open_places(given: Puzzle) -> List<List<List<Cell>>> {
  board = Board(given)
  List.filled_by(board.tray.size() - board.tray.pinned_count, at => {
    places = board.places_from(board.tray.pinned_count + at)
    places.map(place => place.cells.map(number => board.tray.cell(number)))
  })
}

test "pinning pieces leaves the search just the places that cutting them out would" (
  lattice: Lattice,
  handling: Sameness,
  seed: u32,
) {
  given = each(made_up_with_pins(lattice, handling, seed), made_up_wall(8, seed))
  expect open_places(given) == open_places(by_hand.with_pins_cut_out(given))
}
