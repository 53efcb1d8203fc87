// Runs listings that are too large for the other tests.
import json
import polyforms { Bookmark, BoundingBox, Lattice, Listing, Query, Sameness, Shape }
import ../tests/helpers/measures { take_within }

// The counts are the published ones.
const known_counts: List<(Lattice, Sameness, Size, Int)> = [
  (:square, :free, 12, 63_600),
  (:triangular, :free, 15, 73_983),
  (:hexagonal, :free, 10, 30_490),
  (:cubic, :one_sided, 9, 48_311),
  (:cubic, :free, 9, 25_413),
]

fn check_count(query: Query, expected: Int) {
  forms = Listing(query).map(shape => shape.standard_form(query.sameness))
  if forms.size != expected { panic("listed {forms.size} shapes, and not {expected}") }
  if Set.of(forms).size != expected { panic("a shape was listed twice") }
}

fn check_huge_shapes(lattice: Lattice) {
  var listing = Listing(Query { lattice, size: 20_000, sameness: :free })
  first = listing.next() else panic("there's no first shape")
  if Shape.of(lattice, first.cells) != first { panic("the first shape isn't a shape") }
  if not first.holes().is_empty() { panic("the first shape should be solid") }

  var resumed = Listing.resume(json.decode<Bookmark>(json.encode(listing.bookmark())))
  if resumed.next() != listing.next() { panic("the resumed listing went another way") }
}

// The sizes that nearly fill a box are the ones whose shapes are hardest to find.
fn check_crowded_box(lattice: Lattice, box: BoundingBox, capacity: Size) {
  for size in capacity - 20..=capacity {
    found = take_within(Listing(Query { lattice, size, sameness: :free, box }), 3, 25 * size)
    if found == 0 { panic("there's no shape of {size} cells in {box}") }
  }
}

fn main() {
  for (lattice, sameness, size, count) in known_counts {
    check_count(Query { lattice, size, sameness }, count)
  }

  for lattice in Lattice.all { check_huge_shapes(lattice) }

  check_crowded_box(:square, BoundingBox { width: 2, height: 500 }, 1000)
  check_crowded_box(:triangular, BoundingBox { width: 4, height: 40 }, 320)
  check_crowded_box(:hexagonal, BoundingBox { width: 12, height: 20 }, 240)
  check_crowded_box(:cubic, BoundingBox { width: 2, height: 10, depth: 12 }, 240)
  check_crowded_box(:cubic, BoundingBox { width: 6, height: 6, depth: 6 }, 216)
  check_crowded_box(:square, BoundingBox { width: 50, height: 50 }, 2500)
  check_crowded_box(:cubic, BoundingBox { width: 12, height: 12, depth: 12 }, 1728)
}
