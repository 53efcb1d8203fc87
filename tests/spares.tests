// Puzzles with more copies of a piece than the tray could hold.
import polyforms { FillingListing }
import ./puzzles { puzzle, rectangle }
import ./samples { squares }

test "a tray that no number of one piece fills ends in one step, with any spare copies" {
  (side, marks, held) = each((9, "##", 40), (20, "###", 133))
  pieces = List.filled(each(held, held + 1, 1_000), squares([marks]))
  expect FillingListing(puzzle(rectangle(side, side), pieces)).step() == :finished
}
