// Tries every place that a bookmark can name, in small listings.
import json
import polyforms { Bookmark, BoundingBox, Cell, Lattice, Listing, Query, Shape }
import ./helpers/model
import ./helpers/samples { Rule, obeys, resume, start }

data Place { path: List<Int>, candidate: Int }

fn bookmark_at(place: Place, query: Query, rule: Rule?) -> Bookmark {
  at_start = json.encode(start(query, rule).bookmark())
  (head, _) = at_start.cut_text(`"path"`)
  tail = `"path":` + json.encode(place.path) + `,"candidate":` + "{place.candidate}}"
  json.decode<Bookmark>(head + tail)
}

// A plain version of the package's first search, for fixed shapes. Any of its places may be in a
// saved bookmark, so this has to stay as it is.
type FirstSearch {
  query: Query,
  rule: Rule?,
  // Each place that it came to, with how many shapes it had listed by then.
  places: Map<Place, Int> = Map(),
  shapes: List<List<Cell>> = [],
}

const origin = Cell(0, 0)

fn FirstSearch.run(query: Query, rule: Rule?) -> FirstSearch {
  var search = FirstSearch { query, rule }
  search.grow([], model.block(query.lattice, origin, origin))
  search
}

fn FirstSearch.grow(edit self, path: [Int], numbered: [Cell]) {
  lattice = @query.lattice
  first = if path.last() is some(last) { last + 1 } else { 0 }
  is_full = path.size == @query.size
  if is_full and path.size > 0 {
    @shapes.push(model.slid(lattice, path.map(at => numbered[at])))
  }

  @places[Place { path, candidate: first }] = @shapes.size
  if is_full { return }

  for number in first..numbered.size {
    if @may_place(path + [number], numbered) {
      fresh = lattice.neighbors(numbered[number])
        .filter(cell => { cell > origin and not numbered.has(cell) })

      @grow(path + [number], numbered + fresh)
    }

    @places[Place { path, candidate: number + 1 }] = @shapes.size
  }
}

fn FirstSearch.may_place(self, path: [Int], numbered: [Cell]) -> Bool {
  lattice = @query.lattice
  cells = path.map(at => numbered[at])
  if @rule is some(rule) and not obeys(Shape.of(lattice, cells), rule) { return false }
  box = @query.box else return true

  passed_over = numbered[..path[path.size - 1]].filter(cell => not cells.has(cell))
  wasted = passed_over.count(cell => {
    cells.any(low => low.y <= cell.y)
      and cells.any(high => cell.y <= high.y)
      and cells.any(high => cell.x <= high.x)
      and (lattice != :cubic
        or cells.any(low => low.z <= cell.z) and cells.any(high => cell.z <= high.z))
  })

  capacity = model.block(lattice, Cell(1, 1, 1), Cell(box.width, box.height, box.depth)).size
  model.fits(lattice, box, model.slid(lattice, cells)) and @query.size + wasted <= capacity
}

fn sample_query() -> Query {
  (lattice, size, width, height, depth) = each(
    (Lattice.square, 0, 0, 0, 0),
    (Lattice.square, 1, 0, 0, 0),
    (Lattice.square, 4, 0, 0, 0),
    (Lattice.triangular, 0, 0, 0, 0),
    (Lattice.triangular, 4, 0, 0, 0),
    (Lattice.hexagonal, 3, 0, 0, 0),
    (Lattice.cubic, 3, 0, 0, 0),
    (Lattice.square, 7, 2, 4, 1),
    (Lattice.triangular, 7, 2, 2, 1),
    (Lattice.hexagonal, 5, 2, 3, 1),
    (Lattice.cubic, 6, 2, 2, 2),
  )

  box: BoundingBox? = if width == 0 { none } else { BoundingBox { width, height, depth } }
  Query { lattice, size, sameness: :fixed, box }
}

fn sample_rule() -> Rule? { each(none, some(Rule.no_three_in_a_column)) }

test "a listing stops at the places of the first search, and only a box lets it skip any" {
  (query, rule) = (sample_query(), sample_rule())
  var listing = start(query, rule), reached = List<Bookmark>()
  loop {
    reached.push(listing.bookmark())
    if listing.step() == :finished { break }
  }

  places = FirstSearch.run(query, rule).places.keys().map(place => bookmark_at(place, query, rule))
  expect reached == places.filter(place => query.box is none or reached.has(place))
}

test "a bookmark for any place of the first search goes on with the shapes that it had left" {
  (query, rule) = (sample_query(), sample_rule())
  search = FirstSearch.run(query, rule)
  for place, listed in search.places {
    rest = resume(bookmark_at(place, query, rule), rule).map(shape => shape.cells)
    expect rest == search.shapes[listed..]
  }
}

test "a bookmark that's a slip away from a place, and isn't one, is refused" {
  (query, rule) = (sample_query(), sample_rule())
  places = FirstSearch.run(query, rule).places
  beyond = (places.keys().map(place => place.candidate).max() else 0) + 3
  for path in Set.of(places.keys().map(place => place.path)) {
    for number in 0..beyond {
      other_candidate = Place { path, candidate: number }
      longer_path = Place { path: path + [number], candidate: number + 1 }
      for place in [other_candidate, longer_path].filter(place => not places.has(place)) {
        expect resume(bookmark_at(place, query, rule), rule) fails :not_in_listing
      }
    }
  }
}
