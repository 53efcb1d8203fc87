import polyforms { Lattice, Listing, Query }
import ./model
import ./samples { model_limit }

test "every shape is listed once" {
  lattice = each(Lattice.all)
  for size in 1..=model_limit(lattice) {
    listed = Listing(Query { lattice, size }).map(shape => shape.cells)
    expect listed.sorted() == model.fixed_shapes(lattice, size)
  }
}

fn counts(lattice: Lattice, largest: Int) -> List<Int> {
  List.filled_by(largest, index => Listing(Query { lattice, size: index + 1 }).count())
}

// These are sequences A001168, A001420, A001207 and A001931 in the OEIS.
test counts {
  :square, 9      => [1, 2, 6, 19, 63, 216, 760, 2725, 9910]
  :triangular, 10 => [2, 3, 6, 14, 36, 94, 250, 675, 1838, 5053]
  :hexagonal, 7   => [1, 3, 11, 44, 186, 814, 3652]
  :cubic, 6       => [1, 3, 15, 86, 534, 3481]
}

test "no shape has no cells" {
  expect Listing(Query { lattice: each(Lattice.all), size: 0 }).count() == 0
}

test "a listing that has finished stays finished" {
  var listing = Listing(Query { lattice: :square, size: 1 })
  expect listing.next() is not none
  expect listing.next() is none and listing.next() is none
  expect listing.step() == :finished
}
