// Trays of dominoes, which have to be quick.
import polyforms { Cell, FillingListing, Puzzle, Sameness }
import ./helpers/drawn_puzzles { made_up_wall }
import ./helpers/filling_model { layout_of }
import ./helpers/measures { first_fillings }
import ./helpers/puzzles { block, diamond, dominoes, pin, pinned_wall, puzzle, rectangle }

test "any wall of dominoes soon gives ten fillings, or its end" (sameness: Sameness, seed: u32) {
  given = Puzzle { ..made_up_wall(each(12, 40), seed), sameness }
  fillings = first_fillings(given, 10)
  expect Set.of(fillings.map(layout_of)).size == fillings.size
}

test "a wall with two pins near its edge gives ten fillings" {
  given = pinned_wall()
  fillings = first_fillings(given, 10)
  expect Set.of(fillings.map(layout_of)).size == 10
  expect fillings.all(filling => filling.pieces[..2] == given.pins)
}

test "a wall whose pins shut in a corner finishes at its first step" {
  pins = [pin(0, [(7, 9), (8, 9)]), pin(1, [(9, 7), (9, 8)])]
  given = Puzzle { ..puzzle(rectangle(10, 10), dominoes(50)), pins }
  expect FillingListing(given).step() == :finished
}

test "a diamond gives ten fillings, and the second turns two dominoes of the first" {
  layouts = first_fillings(puzzle(diamond(32), dominoes(272)), 10).map(layout_of)
  expect Set.of(layouts).size == 10
  expect layouts[0].filter(place => not layouts[1].has(place))
    == [[Cell(-1, 14), Cell(-1, 15)], [Cell(0, 14), Cell(0, 15)]]
  expect layouts[1].filter(place => not layouts[0].has(place))
    == [[Cell(-1, 14), Cell(0, 14)], [Cell(-1, 15), Cell(0, 15)]]
}

type Side = Int where 1 <= it <= 40

test "any rectangle with one block soon gives ten fillings, or its end" (
  width: Side,
  height: Side,
  across: Side,
  sameness: Sameness,
) {
  // One case in two is made to fit.
  side = each(across, 1 + (across - 1) % min(width, height))
  rest = width * height - side * side
  pieces = [block(side)] + dominoes(max(0, rest.ceil_div(2)))
  fillings = first_fillings(Puzzle { ..puzzle(rectangle(width, height), pieces), sameness }, 10)
  if side <= min(width, height) and rest % 2 == 0 {
    expect fillings.size > 0 and fillings.all(filling => filling.pieces.size == pieces.size)
  }
}

test "a wall with a block and just enough dominoes gives a filling that uses them all" {
  (side, across, count) = each((40, 4, 792), (20, 6, 182))
  pieces = each([block(across)] + dominoes(count), dominoes(count) + [block(across)])
  expect first_fillings(puzzle(rectangle(side, side), pieces), 1)[0].pieces.size == count + 1
}
