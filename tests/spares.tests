// Puzzles with more copies of a piece than the tray could hold.
import polyforms { FillingListing, Lattice, PlacedPiece, Puzzle, Sameness, Shape }
import ./helpers/drawn_puzzles { made_up, made_up_wall_with_module, made_up_with_pins }
import ./helpers/measures { steps_for }
import ./helpers/model
import ./helpers/puzzles { puzzle, rectangle, with_pins_cut_out }
import ./helpers/samples { squares }

test "a tray that no number of one piece fills ends in one step, with any spare copies" {
  (side, marks, held) = each((9, "##", 40), (20, "###", 133))
  pieces = List.filled(each(held, held + 1, 1_000), squares([marks]))
  expect FillingListing(puzzle(rectangle(side, side), pieces)).step() == :finished
}

test "a 6 by 6 tray counts as holding nine bars of four squares, though only eight can lie in it" {
  bar = squares(["####"])
  trays = [8, 9, 1_000].map(count => puzzle(rectangle(6, 6), List.filled(count, bar)))
  expect trays.all(given => FillingListing(given).count() == 0)

  steps = trays.map(given => steps_for(given))
  expect steps[0] == 1 and steps[1] > 1 and steps[2] == steps[1]
}

test "copies of a piece add no steps, once the cells that aren't pinned could hold no more" (
  lattice: Lattice,
  handling: Sameness,
  seed: u32,
  other_count: u8,
) {
  given = each(
    made_up(lattice, handling, seed),
    made_up_with_pins(lattice, handling, seed),
    made_up_wall_with_module(seed),
  )

  rest = with_pins_cut_out(given)
  piece = (if seed % 2 == 0 { rest.pieces.first() } else { rest.pieces.last() }) else return
  outlines = model.orientations(given.lattice, given.handling, piece.cells)
  others =
    rest.pieces.filter(other => not outlines.has(other.cells)).first_items(other_count % 16).list()
  held = rest.tray.size / piece.size()
  steps = [0, 1, 30].map(spare => {
    steps_for(with_unpinned(given, others + List.filled(held + spare, piece)), 20)
  })

  expect steps == [steps[0], steps[0], steps[0]]
}

// The same tray and pins, with other pieces for the rest.
fn with_unpinned(given: Puzzle, unpinned: [Shape]) -> Puzzle {
  Puzzle {
    ..given,
    pieces: given.pins.map(pin => given.pieces[pin.position]) + unpinned,
    pins: List.filled_by(given.pins.size, at => PlacedPiece { ..given.pins[at], position: at }),
  }
}
