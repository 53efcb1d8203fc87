// Which fillings count as the same.
import polyforms { Cell, FillingListing, Lattice, Puzzle, Sameness, Shape }
import ./helpers/drawn_puzzles { made_up, made_up_with_pins }
import ./helpers/filling_model { class_of }
import ./helpers/measures { counts, steps_for }
import ./helpers/model
import ./helpers/puzzles {
  dominoes, every_shape, hexagon_of_triangles, pin, puzzle, rectangle, ring_of_hexagons, slid_by,
  soma_cube,
}
import ./helpers/samples { squares }

test "pentominoes fill a 3 by 20 tray in two ways" {
  expect counts(puzzle(rectangle(3, 20), every_shape(:square, 5))) == [8, 4, 2]
}

test "the Soma cube has 240 solutions" {
  set_time_limit(120s)
  expect counts(soma_cube()) == [11_520, 480, 240]
}

test "dominoes fill a 4 by 4 tray in 36 ways, or in one if they may only be slid" {
  expect counts(puzzle(rectangle(4, 4), dominoes(each(8, 20)))) == [36, 12, 9]
  expect counts(puzzle(rectangle(4, 4), dominoes(8), :fixed)) == [1, 1, 1]
}

test "dominoes and one single square fill a 5 by 5 tray" {
  expect counts(puzzle(rectangle(5, 5), [squares(["#"])] + dominoes(12))) == [2_180, 552, 282]
}

test "two blocks fill a 5 by 4 tray with just enough dominoes, and in more ways with spare ones" {
  blocks = List.filled(2, squares(["##", "##"]))
  expect counts(puzzle(rectangle(5, 4), blocks + dominoes(6))) == [193, 102, 57]
  expect counts(puzzle(rectangle(5, 4), blocks + dominoes(10))) == [514, 267, 151]
}

test "a block and dominoes that may only be slid fill a 6 by 4 tray" {
  pieces = [squares(["##", "##"])] + dominoes(10)
  expect counts(puzzle(rectangle(6, 4), pieces, :fixed)) == [9, 5, 4]
}

test "pairs of cubes fill a 3 by 2 by 2 box" {
  box = model.block(:cubic, Cell(0, 0, 0), Cell(2, 1, 1))
  pairs = List.filled(6, every_shape(:cubic, 2)[0])
  expect counts(puzzle(box, pairs, :one_sided, :cubic)) == [32, 7, 7]
}

test "a filling is listed even if its mirror image needs pieces that aren't there" {
  (l, j) = (squares(["#..", "###"]), squares(["..#", "###"]))
  tray = rectangle(4, 2)
  expect counts(puzzle(tray, [l, l], :one_sided)) == [1, 1, 1]
  expect counts(puzzle(tray, [j, j], :one_sided)) == [1, 1, 1]
  expect counts(puzzle(tray, [l, j], :one_sided)) == [0, 0, 0]
  expect counts(puzzle(tray, [l, l, j], :one_sided)) == [1, 1, 1]
  expect counts(puzzle(tray, [l, j, j], :one_sided)) == [1, 1, 1]
  expect counts(puzzle(tray, [l, l, j, j], :one_sided)) == [2, 2, 1]
  expect [(l, l), (j, j), (l, j)].all(((a, b)) => counts(puzzle(tray, [a, b])) == [2, 2, 1])
}

test "a filling is listed even if a copy that breaks a pin would come first" {
  row = puzzle(rectangle(3, 1), [squares(["##"]), squares(["#"])])
  pinned = each(pin(0, [(0, 0), (1, 0)]), pin(0, [(1, 0), (2, 0)]), pin(1, [(2, 0)]))
  expect counts(Puzzle { ..row, pins: [pinned] }) == [1, 1, 1]
}

test "fillings that keep the pins are compared by their places alone" {
  // Two of them are each other's images, by motions that take the pin to the tray's other end.
  x = each(0, 4)
  given = Puzzle { ..puzzle(rectangle(5, 2), dominoes(5)), pins: [pin(2, [(x, 0), (x, 1)])] }
  expect counts(given) == [5, 4, 4]
}

test "rhombi fill a hexagon of triangles" {
  hexagon = hexagon_of_triangles()
  expect hexagon.tray.size == 24
  expect counts(hexagon) == [20, 6, 6]
}

test "a ring of hexagons is filled where it lies" {
  ring = ring_of_hexagons()
  expect counts(ring) == [5, 2, 2]
  for filling in FillingListing(Puzzle { ..ring, sameness: each(Sameness.all) }) {
    expect filling.pieces.flat_map(piece => piece.cells).sorted() == ring.tray
  }
}

test "a tray's parts are moved together" {
  tray = rectangle(2, 2) + slid_by(rectangle(2, 2), Cell(5, 0))
  expect counts(puzzle(tray, dominoes(4))) == [4, 3, 3]
}

test "a tray's parts may be at opposite ends of Int's range" {
  (low, high) = (Int.min_value(), Int.max_value() - 1)
  corners = [Cell(low, low), Cell(high, high), Cell(low, high), Cell(high, low)]
  parts = corners.map(corner => slid_by(rectangle(2, 2), corner))
  expect counts(puzzle(parts[0] + parts[2], dominoes(4))) == [4, 3, 3]
  expect counts(puzzle(parts[0] + parts[1], dominoes(4))) == [4, 3, 2]

  // By Burnside's lemma: the four turns leave 16, 2, 4 and 2 fillings alone, and the mirrors 4, 4,
  // 0 and 0.
  expect counts(puzzle(parts.flatten(), dominoes(8))) == [16, 6, 4]
}

test "a tray has the same fillings at the end of Int's range" (
  lattice: Lattice,
  is_high: (Bool, Bool, Bool),
  seed: u32,
) {
  near = made_up(lattice, :one_sided, seed)
  tray = near.tray.map(cell => {
    z = pushed(cell.z, near.tray.map(other => other.z), is_high.2)
    Cell {
      x: pushed(cell.x, near.tray.map(other => other.x), is_high.0),
      y: pushed(cell.y, near.tray.map(other => other.y), is_high.1),
      z: if lattice == :cubic { z } else { cell.z },
    }
  })

  expect counts(Puzzle { ..near, tray }) == counts(near)
}

// Where one of some coordinates goes when they're all pushed as far as they can be.
fn pushed(one: Int, all: [Int], is_high: Bool) -> Int {
  ordered = all.sorted()
  if is_high {
    Int.max_value() - (ordered[all.size - 1] - one)
  } else {
    Int.min_value() + (one - ordered[0])
  }
}

test "the first fillings of a large tray come soon" {
  large = Puzzle { ..puzzle(rectangle(40, 40), dominoes(800)), sameness: each(Sameness.all) }
  expect steps_for(large, 3) < 2_000
}

test "of the model's fillings that count as the same, just the first to be found is listed" (
  seed: u32,
) {
  for lattice in Lattice.all {
    for handling in Sameness.all { expect_firsts(made_up(lattice, handling, seed)) }
  }
}

test "of the pinned fillings that count as the same, just the first to be found is listed" (
  seed: u32,
) {
  for lattice in Lattice.all {
    for handling in Sameness.all { expect_firsts(made_up_with_pins(lattice, handling, seed)) }
  }
}

fn expect_firsts(fixed: Puzzle) {
  every_filling = FillingListing(fixed).map(filling => filling.pieces)
  expect Set.of(every_filling) == Set.of(filling_model.fillings(fixed))

  for sameness in Sameness.all {
    given = Puzzle { ..fixed, sameness }
    var seen = Set<filling_model.Layout>()
    firsts = every_filling.filter(filling => seen.add(class_of(given, filling)))
    expect FillingListing(given).map(filling => filling.pieces) == firsts
  }
}
