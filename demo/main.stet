// A tour of the package: a puzzle's pieces, some shelves, and a listing that's paused and resumed.
import json
import polyforms { Bookmark, BoundingBox, Cell, Listing, Query, Shape }

fn show(shape: Shape) {
  ways = shape.orientations(:free).size.with_noun("orientation", "orientations")
  symmetries = shape.symmetries().size.with_noun("symmetry", "symmetries")
  holes = shape.holes().size.with_noun("hole", "holes")
  Console.print("{shape.drawing()}\n{ways}, {symmetries}, {holes}\n")
}

// A shape that has a 2 by 2 block keeps it as it grows, so this can be used to abandon branches.
fn has_no_block(shape: Shape) -> Bool {
  not shape.cells.any(cell => {
    [(1, 0), (0, 1), (1, 1)].all(((x, y)) => shape.cells.has(Cell(cell.x + x, cell.y + y)))
  })
}

fn main() {
  Console.print("Every piece of five triangles:\n")
  for shape in Listing(Query { lattice: :triangular, size: 5, sameness: :free }) { show(shape) }

  Console.print("Shelves of eight units, up to 3 wide and 3 high, with no 2 by 2 block:\n")
  wall = BoundingBox { width: 3, height: 3 }
  shelves = Query { lattice: :square, size: 8, sameness: :fixed, box: wall }
  for shape in Listing.with_test(shelves, has_no_block) { show(shape) }

  Console.print("The first piece of six cubes:\n")
  var listing = Listing(Query { lattice: :cubic, size: 6, sameness: :one_sided })
  if listing.next() is some(shape) { show(shape) }

  saved = json.encode(listing.bookmark())
  rest = Listing.resume(json.decode<Bookmark>(saved))
  Console.print("After a pause, there are {rest.count()} more.")
}
