// No proof rules out a panic in a listing, so these try queries and bookmarks of every size.
import json
import polyforms { Bookmark, BoundingBox, Lattice, Query, Sameness }
import ./helpers/model
import ./helpers/samples { Rule, Stop, bookmark_at, obeys, resume, start }

type Extent = nothing | one | few | several | large | largest

table Extent.size(self) -> Size {
  :nothing => 0
  :one     => 1
  :few     => 3
  :several => 7
  :large   => 1 << 31
  :largest => 1 << 56
}

test "any query can be stepped, saved and resumed, and lists only what it asks for" (
  lattice: Lattice,
  sameness: Sameness,
  size: Extent,
  sides: (Extent, Extent, Extent)?,
  rule: Rule?,
) {
  box = sides.map(((width, height, depth)) => {
    BoundingBox { width: width.size(), height: height.size(), depth: depth.size() }
  })

  var listing = start(Query { lattice, size: size.size(), sameness, box }, rule)
  for _ in 0..30 {
    var resumed = resume(json.decode<Bookmark>(json.encode(listing.bookmark())), rule)
    progress = listing.step()
    expect resumed.step() == progress and resumed.bookmark() == listing.bookmark()
    if progress is :found(shape) {
      expect shape.size() == size.size()
      if box is some(room) { expect model.fits(lattice, room, shape.cells) }
      if rule is some(chosen) { expect obeys(shape, chosen) }
    }
  }
}

type Number = Int where 0 <= it <= 12

test "a bookmark with any numbers in it is refused, or is resumed at just that place" (
  query: Query,
  numbers: Set<Number>,
  candidate: Number,
) {
  path = numbers.keys().filter(number => number < candidate).sorted()
  bookmark = bookmark_at(Stop { path, candidate }, query, none)
  var listing = resume(bookmark, none) catch e {
    expect e == :not_in_listing
    return
  }

  expect listing.bookmark() == bookmark
  for _ in 0..30 { _ = listing.step() }
  expect resume(listing.bookmark(), none).bookmark() == listing.bookmark()
}
