// Fills trays that are too large for the other tests.
import json
import polyforms {
  Cell, Filling, FillingBookmark, FillingListing, Listing, PlacedPiece, Puzzle, Query, Sameness,
  Shape,
}
import ../tests/helpers/measures

fn rectangle(width: Int, height: Int) -> List<Cell> {
  List.filled_by(width * height, at => Cell(at % width, at / width))
}

// The search is held to a number of steps, which is the same on any machine. This many take about 5
// seconds.
const step_limit = 55_000_000

fn check_pentominoes(take tray: List<Cell>, sameness: Sameness, expected: Int) {
  pieces = Listing(Query { lattice: :square, size: 5, sameness: :free }).list()
  puzzle = Puzzle { lattice: :square, tray, pieces, handling: :free, sameness }
  count = measures.run(puzzle, step_limit: step_limit).fillings.size
  if count != expected { panic("listed {count} fillings, and not {expected}") }
}

// Takes the first filling of a square tray, and then checks that a bookmark goes on in the same
// way.
fn check_large_tray(side: Int, piece: [Cell]) {
  tray = rectangle(side, side)
  pieces = List.filled(tray.size / piece.size, Shape.of(:square, piece))
  var listing =
    FillingListing(Puzzle { lattice: :square, tray, pieces, handling: :free, sameness: :free })
  first = listing.next() else panic("there's no first filling")
  if first.pieces.flat_map(placed => placed.cells).sorted() != tray.sorted() {
    panic("the first filling doesn't cover the tray")
  }

  if first.drawing().lines().size != side { panic("the drawing is the wrong height") }

  var resumed = FillingListing.resume(json.decode<FillingBookmark>(json.encode(listing.bookmark())))
  for _ in 0..2 {
    if resumed.next() != listing.next() { panic("the resumed listing went another way") }
  }
}

// Pins copies of a block all over a square tray, from the last piece to the first, and leaves out
// the last few. Each tray here has just one way to finish.
fn check_large_pins(side: Int, width: Int, height: Int, unpinned: Int) {
  (block, across) = (rectangle(width, height), side / width)
  count = across * (side / height)
  pins = List.filled_by(count - unpinned, at => {
    cells = block.map(cell => Cell(cell.x + at % across * width, cell.y + at / across * height))
    PlacedPiece { position: count - 1 - at, cells }
  })

  pieces = List.filled(count, Shape.of(:square, block))
  tray = rectangle(side, side)
  var listing = FillingListing(Puzzle {
    lattice: :square,
    tray,
    pieces,
    handling: :free,
    sameness: :free,
    pins,
  })

  first = listing.next() else panic("there's no way to finish")
  if not pins.all(pin => first.pieces[pin.position].cells == pin.cells.sorted()) {
    panic("a pinned piece has moved")
  }

  var resumed = FillingListing.resume(json.decode<FillingBookmark>(json.encode(listing.bookmark())))
  if listing.next() is not none or resumed.next() is not none {
    panic("there's a second way to finish")
  }
}

// A wall of dominoes has a large block, which is pinned in a corner or else just has to be used.
// Steps don't show what that costs, so it's timed against the same wall with the corner cut out,
// with plenty to spare for a busy machine.
fn check_large_block(is_pinned: Bool) {
  (wall, block) = (rectangle(400, 400), rectangle(100, 100))
  cut_out = Puzzle {
    lattice: :square,
    tray: wall.filter(cell => cell.x >= 100 or cell.y >= 100),
    pieces: List.filled(75_000, Shape.of(:square, rectangle(2, 1))),
    handling: :free,
    sameness: :fixed,
  }

  pins: List<PlacedPiece> = if is_pinned {
    [PlacedPiece { position: 0, cells: block.sorted() }]
  } else {
    []
  }

  pieces = [Shape.of(:square, block)] + cut_out.pieces
  start = Clock.monotonic()
  _ = first_filling(cut_out)
  middle = Clock.monotonic()
  first = first_filling(Puzzle { ..cut_out, tray: wall, pieces, pins })
  if Clock.monotonic() - middle > (middle - start) * 10 + 2s { panic("the block took too long") }
  if first.pieces.size != 75_001 { panic("a piece is left over") }
  if first.pieces[..pins.size] != pins { panic("the block has moved") }
}

fn first_filling(puzzle: Puzzle) -> Filling {
  var listing = FillingListing(puzzle)
  listing.next() else panic("there's no first filling")
}

// The published counts on two more lattices: pentominoes in a box, and hexiamonds in a rhombus.
fn check_other_lattices() {
  flat = Listing(Query { lattice: :square, size: 5, sameness: :free })
    .map(shape => Shape.of(:cubic, shape.cells))
  box = Puzzle {
    lattice: :cubic,
    tray: layers(rectangle(3, 10)),
    pieces: flat,
    handling: :one_sided,
    sameness: :free,
  }

  if FillingListing(box).count() != 12 { panic("the box should have 12 fillings") }

  pieces = Listing(Query { lattice: :triangular, size: 6, sameness: :free }).list()
  rhombus = Puzzle {
    lattice: :triangular,
    tray: layers(rectangle(6, 6)),
    pieces,
    handling: :free,
    sameness: :free,
  }

  if FillingListing(rhombus).count() != 156 { panic("the rhombus should have 156 fillings") }
}

// The cells with a z of 0 and of 1.
fn layers(cells: [Cell]) -> List<Cell> { cells + cells.map(cell => Cell { ..cell, z: 1 }) }

fn main() {
  check_pentominoes(rectangle(6, 10), :fixed, 9_356)
  check_pentominoes(rectangle(10, 6), :one_sided, 4_678)
  check_pentominoes(rectangle(10, 6), :free, 2_339)

  frame = rectangle(8, 8).filter(cell => not (3 <= cell.x <= 4 and 3 <= cell.y <= 4))
  check_pentominoes(frame, :fixed, 520)
  check_pentominoes(frame, :one_sided, 130)
  check_pentominoes(frame, :free, 65)

  check_other_lattices()
  check_large_tray(400, rectangle(2, 1))
  check_large_tray(400, rectangle(200, 100))
  check_large_pins(400, 2, 1, 0)
  check_large_pins(400, 2, 1, 200)
  check_large_pins(400, 200, 100, 1)
  check_large_block(is_pinned: true)
  check_large_block(is_pinned: false)
}
