// A tour of the package: a puzzle's pieces, some shelves, a wall that's filled with modules, and a
// listing that's paused and resumed.
import json
import polyforms { Bookmark, BoundingBox, Cell, FillingListing, Listing, Puzzle, Query, Shape }

fn show(shape: Shape) {
  ways = shape.orientations(:free).size.with_noun("orientation", "orientations")
  symmetries = shape.symmetries().size.with_noun("symmetry", "symmetries")
  holes = shape.holes().size.with_noun("hole", "holes")
  Console.print("{shape.drawing()}\n{ways}, {symmetries}, {holes}\n")
}

// A shape that has a 2 by 2 block keeps it as it grows, so this can be used to abandon branches.
fn has_no_block(shape: Shape) -> Bool {
  not shape.cells.any(cell => {
    [(1, 0), (0, 1), (1, 1)].all(((x, y)) => shape.cells.has(Cell(cell.x + x, cell.y + y)))
  })
}

fn main() {
  Console.print("Every piece of five triangles:\n")
  for shape in Listing(Query { lattice: :triangular, size: 5, sameness: :free }) { show(shape) }

  Console.print("Shelves of eight units, up to 3 wide and 3 high, with no 2 by 2 block:\n")
  wall = BoundingBox { width: 3, height: 3 }
  shelves = Query { lattice: :square, size: 8, sameness: :fixed, box: wall }
  for shape in Listing.with_test(shelves, has_no_block) { show(shape) }

  Console.print("Each different way to fill a wall around its window, with four bent modules:\n")
  tray = List
    .filled_by(16, at => Cell(at % 4, at / 4))
    .filter(cell => cell.x % 3 == 0 or cell.y % 3 == 0)
  bent = Shape.of(:square, [Cell(0, 0), Cell(1, 0), Cell(0, 1)])
  puzzle = Puzzle {
    lattice: :square,
    tray,
    pieces: List.filled(4, bent),
    handling: :one_sided,
    sameness: :free,
  }

  for filling in FillingListing(puzzle) { Console.print("{filling.drawing()}\n") }

  Console.print("The first piece of six cubes:\n")
  var listing = Listing(Query { lattice: :cubic, size: 6, sameness: :one_sided })
  if listing.next() is some(shape) { show(shape) }

  saved = json.encode(listing.bookmark())
  rest = Listing.resume(json.decode_saved<Bookmark>(saved))
  Console.print("After a pause, there are {rest.count()} more.")
}
