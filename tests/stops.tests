// Tries every stop that a bookmark can name, in small listings.
import polyforms { Bookmark, BoundingBox, Cell, Lattice, Listing, Query, Shape }
import ./helpers/model
import ./helpers/samples { Rule, Stop, bookmark_at, obeys, resume, start }

// A slow model of the plain search for fixed shapes (rule 8 in NOTES.md). Any of its stops may be
// in a saved bookmark, so this has to stay as it is.
type FirstSearch {
  query: Query,
  rule: Rule?,
  // Each stop that it came to, with how many shapes it had listed by then.
  stops: Map<Stop, Int> = Map(),
  shapes: List<List<Cell>> = [],
}

const origin = Cell(0, 0)

fn FirstSearch.run(query: Query, rule: Rule?) -> FirstSearch {
  var search = FirstSearch { query, rule }
  search.grow([], model.block(query.lattice, origin, origin))
  search
}

fn FirstSearch.grow(edit self, path: [Int], numbered: [Cell]) {
  lattice = @query.lattice
  first = if path.last() is some(last) { last + 1 } else { 0 }
  is_full = path.size == @query.size
  if is_full and path.size > 0 {
    @shapes.push(model.slid(lattice, path.map(at => numbered[at])))
  }

  @stops[Stop { path, candidate: first }] = @shapes.size
  if is_full { return }

  for number in first..numbered.size {
    if @may_place(path + [number], numbered) {
      fresh = lattice.neighbors(numbered[number])
        .filter(cell => { cell > origin and not numbered.has(cell) })

      @grow(path + [number], numbered + fresh)
    }

    @stops[Stop { path, candidate: number + 1 }] = @shapes.size
  }
}

fn FirstSearch.may_place(self, path: [Int], numbered: [Cell]) -> Bool {
  lattice = @query.lattice
  cells = path.map(at => numbered[at])
  if @rule is some(rule) and not obeys(Shape.of(lattice, cells), rule) { return false }
  box = @query.box else return true

  passed_over = numbered[..path[path.size - 1]].filter(cell => not cells.has(cell))
  wasted = passed_over.count(cell => {
    cells.any(low => low.y <= cell.y)
      and cells.any(high => cell.y <= high.y)
      and cells.any(high => cell.x <= high.x)
      and (lattice != :cubic
        or cells.any(low => low.z <= cell.z) and cells.any(high => cell.z <= high.z))
  })

  capacity = model.block(lattice, Cell(1, 1, 1), Cell(box.width, box.height, box.depth)).size
  model.fits(lattice, box, model.slid(lattice, cells)) and @query.size + wasted <= capacity
}

fn sample_query() -> Query {
  (lattice, size, width, height, depth) = each(
    (Lattice.square, 0, 0, 0, 0),
    (Lattice.square, 1, 0, 0, 0),
    (Lattice.square, 4, 0, 0, 0),
    (Lattice.triangular, 0, 0, 0, 0),
    (Lattice.triangular, 4, 0, 0, 0),
    (Lattice.hexagonal, 3, 0, 0, 0),
    (Lattice.cubic, 3, 0, 0, 0),
    (Lattice.square, 7, 2, 4, 1),
    (Lattice.triangular, 7, 2, 2, 1),
    (Lattice.hexagonal, 5, 2, 3, 1),
    (Lattice.cubic, 6, 2, 2, 2),
  )

  box: BoundingBox? = if width == 0 { none } else { BoundingBox { width, height, depth } }
  Query { lattice, size, sameness: :fixed, box }
}

fn sample_rule() -> Rule? { each(none, some(Rule.no_three_in_a_column)) }

test "a listing comes to the stops of the plain search, and only a box lets it skip any" {
  (query, rule) = (sample_query(), sample_rule())
  var listing = start(query, rule), reached = List<Bookmark>()
  loop {
    reached.push(listing.bookmark())
    if listing.step() == :finished { break }
  }

  stops = FirstSearch.run(query, rule).stops.keys().map(stop => bookmark_at(stop, query, rule))
  expect reached == stops.filter(stop => query.box is none or reached.has(stop))
}

test "a bookmark for any stop of the plain search goes on with the shapes that it had left" {
  (query, rule) = (sample_query(), sample_rule())
  search = FirstSearch.run(query, rule)
  for stop, listed in search.stops {
    rest = resume(bookmark_at(stop, query, rule), rule).map(shape => shape.cells)
    expect rest == search.shapes[listed..]
  }
}

test "a bookmark that's a slip away from a stop, and isn't one, is refused" {
  (query, rule) = (sample_query(), sample_rule())
  stops = FirstSearch.run(query, rule).stops
  beyond = (stops.keys().map(stop => stop.candidate).max() else 0) + 3
  for path in Set.of(stops.keys().map(stop => stop.path)) {
    for number in 0..beyond {
      other_candidate = Stop { path, candidate: number }
      longer_path = Stop { path: path + [number], candidate: number + 1 }
      for stop in [other_candidate, longer_path].filter(stop => not stops.has(stop)) {
        expect resume(bookmark_at(stop, query, rule), rule) fails :not_in_listing
      }
    }
  }
}
