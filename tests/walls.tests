// Trays of dominoes, which have to be quick.
import polyforms { Cell, Filling, FillingListing, Puzzle, Sameness, Shape }
import ./helpers/drawn_puzzles { made_up_wall }
import ./helpers/filling_model { layout_of }
import ./helpers/measures
import ./helpers/puzzles { diamond, dominoes, pin, pinned_wall, puzzle, rectangle }

// The first few fillings, or all if there are fewer. The search may take 3 steps a cell for each,
// and as many for each of its copies that count as the same.
fn first_fillings(given: Puzzle, wanted: Int) -> List<Filling> {
  step_limit = 1 + 3 * given.tray.size * wanted * given.sameness.motions(:square).size
  measures.run(given, wanted, step_limit).fillings
}

test "any wall of dominoes soon gives ten fillings, or its end" (sameness: Sameness, seed: u32) {
  given = Puzzle { ..made_up_wall(each(12, 40), seed), sameness }
  fillings = first_fillings(given, 10)
  expect Set.of(fillings.map(layout_of)).size == fillings.size
}

test "a wall with two pins near its edge gives ten fillings" {
  given = pinned_wall()
  fillings = first_fillings(given, 10)
  expect Set.of(fillings.map(layout_of)).size == 10
  expect fillings.all(filling => filling.pieces[..2] == given.pins)
}

test "a wall whose pins shut in a corner finishes at its first step" {
  pins = [pin(0, [(7, 9), (8, 9)]), pin(1, [(9, 7), (9, 8)])]
  given = Puzzle { ..puzzle(rectangle(10, 10), dominoes(50)), pins }
  expect FillingListing(given).step() == :finished
}

test "a wall with three pins gives the first filling that it always did" {
  pins = [pin(0, [(13, 3), (13, 4)]), pin(1, [(12, 2), (12, 3)]), pin(2, [(10, 2), (11, 2)])]
  given = Puzzle { ..puzzle(rectangle(14, 14), dominoes(98)), pins }
  drawing = first_fillings(given, 1)[0].drawing()
  expect drawing.lines()[0] == "J Q X E L S Z G O O C C O O"
  expect drawing.lines()[13] == "D K R Y F M T A H H W W J J"
}

test "a diamond gives ten fillings, and the second turns two dominoes of the first" {
  layouts = first_fillings(puzzle(diamond(32), dominoes(272)), 10).map(layout_of)
  expect Set.of(layouts).size == 10
  expect layouts[0].filter(place => not layouts[1].has(place))
    == [[Cell(-1, 14), Cell(-1, 15)], [Cell(0, 14), Cell(0, 15)]]
  expect layouts[1].filter(place => not layouts[0].has(place))
    == [[Cell(-1, 14), Cell(0, 14)], [Cell(-1, 15), Cell(0, 15)]]
}

// The digest is of the order from before the search looked ahead.
test "a small diamond has its published count of fillings, in the order that it always had" {
  expect count_and_digest(puzzle(diamond(10), dominoes(30))) == (32_768, 247_032)
}

fn block(side: Int) -> Shape { Shape.of(:square, rectangle(side, side)) }

type Side = Int where 1 <= it <= 40

test "any rectangle with one block soon gives ten fillings, or its end" (
  width: Side,
  height: Side,
  across: Side,
  sameness: Sameness,
) {
  // One case in two is made to fit.
  side = each(across, 1 + (across - 1) % min(width, height))
  rest = width * height - side * side
  pieces = [block(side)] + dominoes(max(0, rest.ceil_div(2)))
  fillings = first_fillings(Puzzle { ..puzzle(rectangle(width, height), pieces), sameness }, 10)
  if side <= min(width, height) and rest % 2 == 0 {
    expect fillings.size > 0 and fillings.all(filling => filling.pieces.size == pieces.size)
  }
}

test "a wall with a block and just enough dominoes gives a filling that uses them all" {
  (side, across, count) = each((40, 4, 792), (20, 6, 182))
  pieces = each([block(across)] + dominoes(count), dominoes(count) + [block(across)])
  expect first_fillings(puzzle(rectangle(side, side), pieces), 1)[0].pieces.size == count + 1
}

test "a small wall with a block has the fillings that it always had, in the same order" {
  (count, expected) = each((10, (374, 218_742)), (18, (7_102, 584_185)))
  given = puzzle(rectangle(6, 6), [block(4)] + dominoes(count))
  expect count_and_digest(given) == expected
  expect FillingListing(given).filter(filling => filling.pieces[0].position == 0).size == 374
}

fn count_and_digest(given: Puzzle) -> (Int, Int) {
  var count = 0, digest = 0
  for filling in FillingListing(given) {
    count += 1
    for piece in filling.pieces {
      for cell in piece.cells {
        digest = (digest * 31 + 20 * cell.x + cell.y).floor_mod(1_000_003)
      }
    }
  }

  (count, digest)
}
