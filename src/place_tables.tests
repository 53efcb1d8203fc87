import ../tests/helpers/puzzles { dominoes, puzzle, rectangle }
import ../tests/helpers/samples { Picks, grown }
import ./covers { Cover }

type Side = Int where 1 <= it <= 8

// Time and memory go on the places that a cover works out and holds.
test "laying rows of dominoes holds no place of a larger piece" (half: Side, picks: Picks) {
  larger = grown(:square, [0, 0] + picks)
  tray = rectangle(2 * half, 2 * half + 1)
  var cover = Cover(Board(puzzle(tray, [larger] + dominoes(tray.size / 2))))
  while not cover.is_full() {
    cover.lay(cover.index_to_lay(0) else panic("a domino always fits"))
  }

  held = cover.by_gap.entries.flat_map(places_in)
  expect held.all(place => place.cells.size == 2)
}

fn places_in(entry: Entry) -> List<Place> {
  match entry {
    :unvisited => []
    :early(places) | :all(places) => places
  }
}
