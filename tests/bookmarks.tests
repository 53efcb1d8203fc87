// Pausing and resuming listings of shapes.
import json
import polyforms { Bookmark, BoundingBox, Lattice, Listing, Query, Sameness, Shape }
import ./helpers/samples { Rule, Stop, bookmark_at, resume, start }

test "saving and resuming before every step changes no shape" {
  box: BoundingBox? = each(none, some(BoundingBox { width: 2, height: 3, depth: 2 }))
  query = Query { lattice: each(Lattice.all), size: 5, sameness: each(Sameness.all), box }
  rule: Rule? = each(none, some(Rule.no_three_in_a_column))
  var listing = start(query, rule), listed = List<Shape>()
  loop {
    listing = resume(json.decode<Bookmark>(json.encode(listing.bookmark())), rule)
    match listing.step() {
      :found(shape) => listed.push(shape)
      :searching => {}
      :finished => break
    }
  }

  expect listed == start(query, rule).list()
  expect resume(listing.bookmark(), rule).count() == 0
}

test "the shapes before a pause and those after it make up the whole listing" (
  lattice: Lattice,
  sameness: Sameness,
  rule: Rule?,
  pause_after: u8,
) {
  query = Query { lattice, size: 5, sameness }
  var listing = start(query, rule), before = List<Shape>()
  for _ in 0..pause_after { before.push(listing.next() else break) }

  after = resume(json.decode<Bookmark>(json.encode(listing.bookmark())), rule).list()
  expect before + after == start(query, rule).list()
  expect (take listing).list() == after
}

test "a bookmark from a place that the search never reaches is refused" {
  stop = each(
    Stop { path: [1], candidate: 2 },              // No cell has that number yet.
    Stop { path: [0, 2, 1], candidate: 3 },        // The numbers are out of order.
    Stop { path: [0, 1, 2, 3, 4], candidate: 5 },  // The shape is too large.
    Stop { path: [0, 1, 3, 6], candidate: 7 },     // The shape is too wide.
    Stop { path: [0, 1], candidate: 1 },           // That cell has been tried.
    Stop { path: [0, 1], candidate: 99 },
    Stop { path: [0, 1, 2, 3], candidate: 5 },  // The shape is full, so nothing is tried beside it.
  )

  box = BoundingBox { width: 3, height: 3 }
  query = Query { lattice: :square, size: 4, sameness: :free, box }
  expect Listing.resume(bookmark_at(stop, query, none)) fails :not_in_listing
}

test "a listing resumes with a test exactly if it had one" {
  query = Query { lattice: :square, size: 3, sameness: :free }
  expect resume(start(query, :unbranched).bookmark(), none) fails :needs_test
  expect resume(start(query, none).bookmark(), :unbranched) fails :had_no_test
}
