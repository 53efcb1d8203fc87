// Shapes and listings for the tests to try.
import json
import polyforms { Bookmark, Cell, Lattice, Listing, Query, Shape }
import ./model

pub type Picks = List<u16> where it.size <= 12

// Grows a shape from the origin, where each pick chooses one of the empty cells beside it.
pub fn grown(lattice: Lattice, picks: [u16]) -> Shape {
  var cells: List<Cell> = [Cell(0, 0)]
  for pick in picks {
    beside =
      cells.flat_map(cell => model.neighbors(lattice, cell)).filter(cell => not cells.has(cell))
    cells.push(beside[Int(pick) % beside.size])
  }

  Shape.of(lattice, cells)
}

// Makes a shape of squares from rows of # and ., with the top row first.
pub fn squares(rows: [Str]) -> Shape {
  var cells = List<Cell>()
  for row, marks in rows {
    for x, mark in marks.bytes {
      if mark == '#' { cells.push(Cell(x, -row)) }
    }
  }

  Shape.of(:square, cells)
}

// The largest size whose shapes the model can list quickly.
pub table model_limit(lattice: Lattice) -> Int {
  :square     => 6
  :triangular => 8
  :hexagonal  => 5
  :cubic      => 5
}

// Tests that a user might give a listing. Only the last treats all orientations alike.
pub type Rule = no_three_in_a_column | no_rising_diagonal | unbranched

pub fn obeys(shape: Shape, rule: Rule) -> Bool {
  cells = shape.cells
  match rule {
    :no_three_in_a_column => cells.all(cell => cells.count(other => other.x == cell.x) < 3)
    :no_rising_diagonal => not cells.any(cell => cells.has(Cell(cell.x + 1, cell.y + 1, cell.z)))
    :unbranched =>
      cells.all(cell => cells.count(other => model.touch(shape.lattice, cell, other)) < 3)
  }
}

pub fn start(query: Query, rule: Rule?) -> Listing {
  if rule is some(chosen) { Listing.with_test(query, obeys(_, chosen)) } else { Listing(query) }
}

pub fn resume(bookmark: Bookmark, rule: Rule?) -> Listing {
  chosen = rule else return Listing.resume(bookmark)
  Listing.resume_with_test(bookmark, obeys(_, chosen))
}

// Where a step left a search for shapes, in the numbers that a bookmark uses.
pub data Stop { path: List<Int>, candidate: Int }

// Makes a bookmark with these numbers, whether or not a search ever stops there.
pub fn bookmark_at(stop: Stop, query: Query, rule: Rule?) -> Bookmark {
  (head, _) = json.encode(start(query, rule).bookmark()).cut_text(`"path"`)
  tail = `"path":` + json.encode(stop.path) + `,"candidate":` + "{stop.candidate}}"
  json.decode<Bookmark>(head + tail)
}
