// Listings of shapes that have a box or a test.
import polyforms { BoundingBox, Cell, Lattice, Listing, Query, Sameness, Shape }
import ./helpers/model
import ./helpers/samples { Rule, model_limit, obeys }

// Expects one of the orientations that qualify for each shape that has any.
fn expect_just(take listing: Listing, qualifying: [List<Cell>]) {
  (lattice, sameness) = (listing.query.lattice, listing.query.sameness)
  listed = (take listing).map(shape => shape.cells)
  expect Set.of(qualifying).has_all(Set.of(listed))
  expect model.classes(lattice, sameness, listed)
    == model.distinct_classes(lattice, sameness, qualifying)
}

test "a box keeps the shapes that fit it some way round" {
  (lattice, sameness) = (each(Lattice.all), each(Sameness.all))
  size = model_limit(lattice)
  shapes = model.fixed_shapes(lattice, size)
  for (width, height, depth) in [(1, 9, 1), (2, 2, 2), (2, 3, 1), (3, 2, 1), (4, 2, 1), (1, 2, 3)] {
    box = BoundingBox { width, height, depth }
    fitting = shapes.filter(cells => model.fits(lattice, box, cells))
    expect_just(Listing(Query { lattice, size, sameness, box }), fitting)
  }
}

test "a test keeps the shapes that pass it and fit the box the same way round" {
  (lattice, sameness) = (each(Lattice.all), each(Sameness.all))
  size = model_limit(lattice) - 1
  shapes = model.fixed_shapes(lattice, size)
  box = BoundingBox { width: 2, height: 3, depth: 2 }
  for rule in Rule.all {
    passing = shapes.filter(cells => obeys(Shape.of(lattice, cells), rule))
    expect_just(Listing.with_test(Query { lattice, size, sameness }, obeys(_, rule)), passing)
    expect_just(
      Listing.with_test(Query { lattice, size, sameness, box }, obeys(_, rule)),
      passing.filter(cells => model.fits(lattice, box, cells)),
    )
  }
}

fn is_straight(shape: Shape) -> Bool { shape.bounding_box().height == 1 }

// Neither of these would ever end if every shape were grown and then judged.
test "a branch is abandoned as soon as it leaves the box or fails the test" {
  query = Query { lattice: :square, size: 60, sameness: :free }
  expect Listing(Query { ..query, box: BoundingBox { width: 1, height: 60 } }).count() == 1
  expect Listing.with_test(query, is_straight).count() == 1
}

fn has_no_holes(shape: Shape) -> Bool { shape.holes().is_empty() }

test "a test that breaks the rule about parts still gives no repeats, and no shape that fails it" {
  query = Query { lattice: :hexagonal, size: 7, sameness: :free }
  listed = Listing.with_test(query, has_no_holes).list()
  expect listed.size > 300 and listed.all(has_no_holes)
  expect Set.of(listed.map(shape => shape.standard_form(:free))).size == listed.size
}

test "an empty box holds nothing, and a vast one holds everything" {
  query = Query { lattice: each(Lattice.all), size: 4, sameness: :free }
  vast = BoundingBox { width: 1 << 56, height: 1 << 56, depth: 1 << 56 }
  expect Listing(Query { ..query, box: BoundingBox { ..vast, depth: 0 } }).count() == 0
  expect Listing(Query { ..query, box: vast }).list() == Listing(query).list()
}

test "every way to fill or nearly fill a box is listed" {
  (lattice, width, height, depth) = each(
    (Lattice.square, 3, 3, 1),
    (Lattice.triangular, 2, 2, 1),
    (Lattice.hexagonal, 3, 3, 1),
    (Lattice.cubic, 2, 2, 2),
  )

  box = BoundingBox { width, height, depth }
  block = model.block(lattice, Cell(0, 0, 0), Cell(width - 1, height - 1, depth - 1))
  connected = model.subsets(block).filter(cells => model.pieces(lattice, cells).size == 1)
  shapes = Set.of(connected.map(cells => model.slid(lattice, cells))).into_list()
  for size in 1..=block.size + 1 {
    for sameness in Sameness.all {
      expect_just(
        Listing(Query { lattice, size, sameness, box }),
        shapes.filter(cells => cells.size == size),
      )
    }
  }
}

test "897 free shapes of 33 squares fit a 6 by 6 box" {
  box = BoundingBox { width: 6, height: 6 }
  expect Listing(Query { lattice: :square, size: 33, sameness: :free, box }).count() == 897
}

fn count_in_cube(size: Size, side: Size) -> Int {
  box = BoundingBox { width: side, height: side, depth: side }
  Listing(Query { lattice: :cubic, size, sameness: :free, box }).count()
}

// The one missing cube is at a corner, on an edge, in a face or inside.
test count_in_cube {
  26, 3 => 4
  27, 3 => 1
  28, 3 => 0
  63, 4 => 4
}
