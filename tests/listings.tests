// Which shapes a listing gives, against the model and the published counts.
import polyforms { Cell, Lattice, Listing, Query, Sameness, Shape }
import ./helpers/model
import ./helpers/samples { model_limit }

test "every shape is listed once" {
  (lattice, sameness) = (each(Lattice.all), each(Sameness.all))
  for size in 1..=model_limit(lattice) {
    listed = Listing(Query { lattice, size, sameness }).map(shape => shape.cells)
    expect model.classes(lattice, sameness, listed)
      == model.distinct_classes(lattice, sameness, model.fixed_shapes(lattice, size))
  }
}

fn counts(lattice: Lattice, sameness: Sameness, largest: Int) -> List<Int> {
  List.filled_by(largest, index => Listing(Query { lattice, size: index + 1, sameness }).count())
}

// These are the published counts of polyominoes, polyiamonds, polyhexes and polycubes.
test counts {
  :square, :fixed, 9          => [1, 2, 6, 19, 63, 216, 760, 2725, 9910]
  :square, :one_sided, 9      => [1, 1, 2, 7, 18, 60, 196, 704, 2500]
  :square, :free, 9           => [1, 1, 2, 5, 12, 35, 108, 369, 1285]
  :triangular, :fixed, 10     => [2, 3, 6, 14, 36, 94, 250, 675, 1838, 5053]
  :triangular, :one_sided, 10 => [1, 1, 1, 4, 6, 19, 43, 120, 307, 866]
  :triangular, :free, 10      => [1, 1, 1, 3, 4, 12, 24, 66, 160, 448]
  :hexagonal, :fixed, 7       => [1, 3, 11, 44, 186, 814, 3652]
  :hexagonal, :one_sided, 7   => [1, 1, 3, 10, 33, 147, 620]
  :hexagonal, :free, 7        => [1, 1, 3, 7, 22, 82, 333]
  :cubic, :fixed, 6           => [1, 3, 15, 86, 534, 3481]
  :cubic, :one_sided, 6       => [1, 1, 2, 8, 29, 166]
  :cubic, :free, 6            => [1, 1, 2, 7, 23, 112]
}

fn count_with_holes(lattice: Lattice, size: Size) -> Int {
  Listing(Query { lattice, size, sameness: :free }).filter(shape => shape.holes().size > 0).size
}

// These are published too.
test count_with_holes {
  :square, 6      => 0
  :square, 7      => 1
  :square, 9      => 37
  :triangular, 10 => 4
  :hexagonal, 7   => 2
}

test "the first shapes of a huge listing come at once" {
  lattice = each(Lattice.all)
  var listing = Listing(Query { lattice, size: 300, sameness: :free }), forms = Set<List<Cell>>()
  for _ in 0..5 {
    shape = listing.next() else panic("the listing ended")
    expect shape.size() == 300 and Shape.of(lattice, shape.cells) == shape
    expect forms.put(shape.standard_form(:free).cells)
  }
}

test "no shape has no cells" {
  expect Listing(Query { lattice: each(Lattice.all), size: 0, sameness: :free }).count() == 0
}

test "a listing that has finished stays finished" {
  var listing = Listing(Query { lattice: :square, size: 1, sameness: :free })
  expect listing.next() is not none
  expect listing.next() is none and listing.next() is none
  expect listing.step() == :finished
}
