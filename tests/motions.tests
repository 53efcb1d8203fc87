// Turns and mirrorings of cells.
import polyforms { Cell, Lattice, Motion, Sameness }
import ./helpers/model

fn motion_counts(lattice: Lattice) -> List<Int> {
  Sameness.all.map(sameness => sameness.motions(lattice).size)
}

test motion_counts {
  :square     => [1, 4, 8]
  :triangular => [1, 6, 12]
  :hexagonal  => [1, 6, 12]
  :cubic      => [1, 24, 48]
}

fn sample_cells(lattice: Lattice) -> List<Cell> {
  model.block(lattice, Cell(-1, -1, -1), Cell(1, 2, 0))
}

test "the motions are the turns and mirrorings of geometry" {
  (lattice, sameness) = (each(Lattice.all), each(Sameness.all))
  cells = sample_cells(lattice)
  images = sameness.motions(lattice).map(motion => cells.map(cell => motion.apply(cell)))
  expect images.sorted() == model.images(lattice, sameness, cells).sorted()
}

test "the first motion moves nothing" {
  (lattice, sameness) = (each(Lattice.all), each(Sameness.all))
  expect sameness.motions(lattice)[0] == Motion.identity(lattice)
  expect sample_cells(lattice).all(cell => Motion.identity(lattice).apply(cell) == cell)
}

test "motions can be chained and undone" {
  lattice = each(Lattice.all)
  motions = Sameness.free.motions(lattice)
  cells = sample_cells(lattice)
  for first in motions {
    expect cells.all(cell => first.inverse().apply(first.apply(cell)) == cell)
    for second in motions {
      expect cells.all(cell => first.then(second).apply(cell) == second.apply(first.apply(cell)))
    }
  }
}

test "a motion that takes a cell to the end of Int's range can be undone" {
  cell = Cell(Int.max_value(), 1)
  turned = Cell(Int.min_value(), Int.max_value())
  turn = Sameness.one_sided.motions(:hexagonal)
      .first_where(motion => motion.apply(Cell(1, 0)) == Cell(-1, 1))
    else panic("there's no turn of 120 degrees")

  expect turn.apply(cell) == turned
  expect turn.inverse().apply(turned) == cell
}

// A motion is linear, so where it takes any cell follows from where it takes those by the origin.
fn exact_image(motion: Motion, cell: Cell, coordinate: fn(Cell) -> Int) -> i128 {
  base = coordinate(motion.apply(Cell(0, 0)))
  var sum = i128(base)
  for (amount, unit) in [(cell.x, Cell(1, 0)), (cell.y, Cell(0, 1)), (cell.z, Cell(0, 0, 1))] {
    if amount != 0 {
      sum += i128(amount) * (coordinate(motion.apply(unit)) - base)
    }
  }

  sum
}

test "every motion moves every cell whose new place fits in an Int" {
  lattice = each(Lattice.all)
  (low, high) = (Int.min_value(), Int.max_value())
  edges = [low, low + 1, low / 2, -2, -1, 0, 1, 2, high / 2 + 1, high - 1, high]
  cells = edges.flat_map(x => edges.flat_map(y => [low, 0, 1, high].map(z => Cell(x, y, z))))
  for motion in Sameness.free.motions(lattice) {
    for cell in cells.filter(cell => lattice.has(cell)) {
      x = Int.of(exact_image(motion, cell, image => image.x)) else continue
      y = Int.of(exact_image(motion, cell, image => image.y)) else continue
      z = Int.of(exact_image(motion, cell, image => image.z)) else continue
      expect motion.apply(cell) == Cell(x, y, z)
    }
  }
}
