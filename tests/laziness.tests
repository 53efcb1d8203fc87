// How soon a listing's first shapes come. It's counted in steps, which are the same on any machine.
import polyforms { BoundingBox, Lattice, Listing, Query, Sameness }
import ./helpers/measures { take_within }
import ./helpers/samples { Rule, start }

test "shapes come as soon in a tall box as in a wide one" {
  (width, height) = each((2, 50), (50, 2))
  box = BoundingBox { width, height }
  query = Query { lattice: :square, size: 90, sameness: each(Sameness.all), box }
  expect take_within(Listing(query), 5, 2000) == 5
}

test "the next few shapes that nearly fill a box come about as soon as the first" {
  box = BoundingBox { width: 10, height: 10, depth: 10 }
  query = Query { lattice: :cubic, size: 999, sameness: :free, box }
  expect take_within(Listing(query), 5, 10_000) == 5
}

test "the first shapes come soon at every size that a box holds" {
  (lattice, width, height, depth) = each(
    (Lattice.square, 2, 30, 1),
    (Lattice.square, 3, 16, 1),
    (Lattice.square, 7, 7, 1),
    (Lattice.triangular, 2, 16, 1),
    (Lattice.hexagonal, 2, 30, 1),
    (Lattice.cubic, 1, 2, 25),
    (Lattice.cubic, 2, 2, 12),
    (Lattice.cubic, 2, 12, 2),
    (Lattice.cubic, 2, 5, 5),
  )

  box = BoundingBox { width, height, depth }
  for size in 1..=width * height * if lattice == :triangular { 2 } else { depth } {
    query = Query { lattice, size, sameness: :free, box }
    expect take_within(Listing(query), 1, 10 * size) == 1
    expect take_within(Listing(query), 3, 25 * size + 100) > 0
  }
}

type Side = Int where 1 <= it <= 8
type Spare = Int where 0 <= it <= 70

// The search is the same for every sameness, and `:fixed` shows each shape that it comes to.
test "in any crowded box, the first shapes take only a few steps for each cell" (
  lattice: Lattice,
  width: Side,
  height: Side,
  depth: Side,
  spare: Spare,
) {
  box = if lattice == :cubic {
    BoundingBox { width, height, depth }
  } else {
    BoundingBox { width, height: height * depth }
  }

  capacity = width * height * depth * if lattice == :triangular { 2 } else { 1 }
  size = max(1, capacity - spare)
  expect take_within(Listing(Query { lattice, size, sameness: :fixed, box }), 5, 25 * size) > 0
}

test "a box that's too small says so at once" {
  box = BoundingBox { width: 9, height: 9 }
  query = Query { lattice: each(Lattice.all), size: 163, sameness: :free, box }
  expect take_within(Listing(query), 1, 3) == 0
}

test "the first shapes come soon with a test, whether or not there's a box" {
  box: BoundingBox? = each(none, some(BoundingBox { width: 40, height: 3, depth: 2 }))
  query = Query { lattice: each(Lattice.all), size: 40, sameness: :free, box }
  expect take_within(start(query, each(Rule.all)), 3, 1000) == 3
}
