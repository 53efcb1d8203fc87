// A tray's cells, numbered in the order in which the search covers them.
part proofs/trays

import ./lattices { Cell, Lattice, Point, point }
import ./layouts { lies_on }
import ./motions { Motion }
import ./rising { is_rising }
import ./shapes { Shape }

// A cell's number is its position in the set. The pinned cells come first, so the search lays every
// pin before it has a choice to make, and can't spend a pin's piece or cells on anything else.
internal type Tray {
  internal readonly lattice: Lattice,
  internal readonly pinned_count: Size,
  // The order of the cells that aren't pinned.
  sweep: Sweep,
  numbered: Set<Cell>,
}
  claim @pinned_count <= @numbered.size
  claim every later in @pinned_count..@numbered.size {
    every earlier in @pinned_count..later {
      @sweep.key(@numbered.key_at(earlier)) < @sweep.key(@numbered.key_at(later))
    }
  }

// The order in which cells' coordinates are compared.
type Sweep = xyz | xzy | yxz | yzx | zxy | zyx

table Sweep.key(self, cell: Cell) -> Cell {
  :xyz | _ => cell
  :xzy | _ => Cell(cell.x, cell.z, cell.y)
  :yxz | _ => Cell(cell.y, cell.x, cell.z)
  :yzx | _ => Cell(cell.y, cell.z, cell.x)
  :zxy | _ => Cell(cell.z, cell.x, cell.y)
  :zyx | _ => Cell(cell.z, cell.y, cell.x)
}

// Returns the sweep that crosses the tray in the shortest rows. The search then soon comes back to
// a gap that it can't fill, which saves far more than anything else does. Saved bookmarks depend on
// this choice.
fn narrowest_sweep(cells: [Cell]) -> Sweep {
  widths = Cell(
    crowding(cells.map(cell => cell.x)),
    crowding(cells.map(cell => cell.y)),
    crowding(cells.map(cell => cell.z)),
  )

  Sweep.all.min_by(sweep => sweep.key(widths)) else panic("there's always a sweep")
}

// Returns how many pairs of the coordinates are equal.
fn crowding(coordinates: [Int]) -> Int {
  var counts = Map<Int, Int>()
  for coordinate in coordinates { counts.increment(coordinate) }
  counts.values().sum(count => count * (count - 1) / 2)
}

internal fn Tray.new(lattice: Lattice, cells: [Cell], pinned: Map<Cell, Size>) -> Tray {
  proved require cells.all_distinct(cell => cell)
  proved require every cell: Cell {
    if pinned.has(cell) { cells.has(cell) }
  }

  claim result.lattice == lattice and every cell: Cell { result.has(cell) == cells.has(cell) }
  claim result.begins_with(pinned)

  var open = cells.filter(cell => not pinned.has(cell))
  sweep = narrowest_sweep(open)
  open.sort_by(cell => sweep.key(cell))
  prove open.all_distinct(cell => cell)
  prove every cell: Cell { open.has(cell) == (cells.has(cell) and not pinned.has(cell)) }
  prove (pinned.keys() + open).all_distinct(cell => cell)
  Tray { lattice, pinned_count: pinned.size, sweep, numbered: Set.of(pinned.keys() + open) }
}

internal fn Tray.size(self) -> Size { @numbered.size }
internal fn Tray.open_count(self) -> Size { @numbered.size - @pinned_count }
internal fn Tray.cell(self, number: Size) -> Cell { @numbered.key_at(number) }

// Returns the numbers of some of the tray's cells, in order.
internal fn Tray.numbers(self, cells: [Cell]) -> List<Size> {
  proved require cells.size > 0 and cells.all_distinct(cell => cell)

  claim @has_numbers(result)
  claim every cell: Cell { @cells_at(result).has(cell) == cells.has(cell) }

  var numbers: List<Size> =
    cells.map(cell => @numbered.position(cell) else panic("the cell isn't in the tray"))
  prove @cells_at(numbers) == cells
  spec unsorted = numbers
  numbers.sort()
  prove every cell: Cell {
    @cells_at(numbers).has(cell) == @cells_at(unsorted).has(cell)
  }

  numbers
}

// Slides a shape so that the sweep meets it at the cell with this number. Returns the numbers that
// it then covers, in order, or none if it isn't all in the tray and clear of the pins.
internal fn Tray.covered_by(self, shape: Shape, first: Size) -> List<Size>? {
  proved require shape.lattice == @lattice and @pinned_count <= first < @size()

  claim if result is some(numbers) { @holds(shape, numbers) and numbers[0] == first }
  claim every numbers: List<Size> {
    if @holds(shape, numbers) and numbers[0] == first { result == numbers }
  } by {
    if result is some(found) { first_cell_decides(self, shape, numbers, found) }
  }

  if @ends_too_soon_for(shape, first) { return none }

  lead = try shape.cells.min_by(cell => @sweep.key(cell))
  target = @cell(first)
  prove every numbers: List<Size> {
    if @holds(shape, numbers) and numbers[0] == first { @holds_when_slid(shape, lead, first) }
  } by {
    lead_lands_first(self, shape, lead, numbers)
  }

  // No slide takes a triangle that points up to one that points down.
  if @lattice != :cubic and lead.z != target.z { return none }

  spec slide = point(target).minus(point(lead))
  var numbers = List<Size>()
  for at, cell in shape.cells {
    invariant numbers.size == at
    invariant every i in 0..at {
      @pinned_count <= numbers[i] < @size()
        and point(@cell(numbers[i])) == point(shape.cells[i]).plus(slide)
    }

    step = cell.minus(lead)
    if not target.can_add(step) { return none }
    number = try @numbered.position(target.plus(step))
    if number < @pinned_count { return none }
    numbers.push(number)
  }

  prove numbers.all_distinct(number => number)
  prove numbers.has(first) and every number in numbers { first <= number < @size() }
  prove every i in 0..numbers.size {
    point(@cells_at(numbers)[i]) == point(shape.cells[i]).plus(slide)
  }

  prove shapes.slides_onto(@cells_at(numbers), slide, shape.cells)
  spec unsorted = numbers
  numbers.sort()
  prove numbers.all_distinct(number => number)
  prove every number: Size { numbers.has(number) == unsorted.has(number) }
  prove every i in 0..numbers.size {
    @cells_at(unsorted).has(@cell(numbers[i])) and @cells_at(numbers).has(@cell(unsorted[i]))
  }

  prove every cell: Cell {
    @cells_at(numbers).has(cell) == @cells_at(unsorted).has(cell)
  }

  proof layouts.order_does_not_matter(shape, @cells_at(unsorted), @cells_at(numbers))
  numbers
}

// Whether there are plainly too few rows for a shape, from this cell's on. Trying a large shape's
// cells at each cell of those rows would take seconds.
fn Tray.ends_too_soon_for(self, shape: Shape, first: Size) -> Bool {
  proved require @pinned_count <= first < @size()

  claim every numbers: List<Size> {
    if @holds(shape, numbers) and numbers[0] == first { not result }
  } by {
    place_is_within_the_rows(self, shape, numbers)
  }

  rows = @row(shape.cells[shape.cells.size - 1]) - @row(shape.cells[0])
  max(rows, -rows) > @row(@cell(@size() - 1)) - @row(@cell(first))
}

// Which of the sweep's rows a cell is in. Two may be further apart than an Int can say.
fn Tray.row(self, cell: Cell) -> i128 { @sweep.key(cell).x }

// Returns some steps in the order in which the sweep meets the cells that they lead to.
internal fn Tray.in_sweep_order(self, steps: [Cell]) -> List<Cell> {
  steps.sorted_by(step => @sweep.key(step))
}

// Returns the number of the cell that's a step away, if that's in the tray and clear of the pins.
internal fn Tray.open_number(self, from: Cell, step: Cell) -> Size? {
  claim every number in @pinned_count..@size() {
    if point(@cell(number)) == point(from).plus(point(step)) { result == number }
  }

  if not from.can_add(step) { return none }
  number = try @numbered.position(from.plus(step))
  if number < @pinned_count { none } else { number }
}

// If a motion and a slide take the tray onto itself, returns the number that each cell goes to.
internal fn Tray.images_under(self, motion: Motion) -> List<Size>? {
  claim if result is some(numbers) {
    any slide: Point { @is_mapped(motion, slide, numbers) }
  }

  claim every slide: Point {
    if @is_kept(motion, slide) {
      result is some(numbers) and @is_mapped(motion, slide, numbers)
    }
  }

  // The tray's parts may be at opposite ends of Int's range, so the images may be beyond it.
  cells = @numbered.keys()
  images = cells.map(cell => motion.apply_far(cell))

  // Only one slide could work, since it has to take the least image to the least cell.
  from = try images.min()
  to = try cells.min()
  spec slide = from.point().minus(point(to))
  prove every other: Point {
    if @is_kept(motion, other) { other == slide }
  } by {
    prove any cell in cells { motion.image(point(cell)) == point(to).plus(other) }
    prove any image in images { image.point() == point(to).plus(other) }
    prove any cell in cells { from.point() == point(cell).plus(other) }
  }

  if @lattice != :cubic and from.z != to.z { return none }

  var numbers = List<Size>()
  for at, image in images {
    invariant numbers.size == at
    invariant every i in 0..at {
      numbers[i] < @size() and images[i].point() == point(@cell(numbers[i])).plus(slide)
    }

    prove if @is_kept(motion, slide) {
      any cell in cells { image.point() == point(cell).plus(slide) }
    }

    x = try Int.of(image.x - from.x + to.x)
    y = try Int.of(image.y - from.y + to.y)
    z = try Int.of(image.z - from.z + to.z)
    numbers.push(try @numbered.position(Cell(x, y, z)))
  }

  prove @is_mapped(motion, slide, numbers)
  numbers
}

// The claims above are written in these terms.

internal spec fn Tray.cells(self) -> [Cell] { @numbered.keys() }
internal spec fn Tray.has(self, cell: Cell) -> Bool { @numbered.has(cell) }

// Whether the cells that are counted as pinned are just these.
internal spec fn Tray.begins_with(self, pinned: Map<Cell, Size>) -> Bool {
  opaque

  every number in 0..@size() { (number < @pinned_count) == pinned.has(@cell(number)) }
}

// Whether these are the numbers of some of the tray's cells, in order.
internal spec fn Tray.has_numbers(self, numbers: [Size]) -> Bool {
  numbers.size > 0 and is_rising(numbers) and every number in numbers { number < @size() }
}

internal spec fn Tray.cells_at(self, numbers: [Size]) -> [Cell] {
  claim result.size == numbers.size
  claim every i in 0..numbers.size {
    if numbers[i] < @size() { result[i] == @cell(numbers[i]) }
  }

  numbers.map(number => if number < @size() { @cell(number) } else { Cell(0, 0) })
}

// Whether a shape can slide to cover just the cells with these numbers.
internal spec fn Tray.holds(self, shape: Shape, numbers: [Size]) -> Bool {
  @has_numbers(numbers) and lies_on(shape, @cells_at(numbers))
}

// Whether a motion and a slide take the tray onto itself.
internal spec fn Tray.is_kept(self, motion: Motion, slide: Point) -> Bool {
  @size() > 0 and @lattice.is_slide(slide) and layouts.maps(motion, slide, @cells(), @cells())
}

// Whether they take each cell to the one with its number in `images`.
internal spec fn Tray.is_mapped(self, motion: Motion, slide: Point, images: [Size]) -> Bool {
  @lattice.is_slide(slide) and images.size == @size() and every number in 0..images.size {
    images[number] < @size() and shapes.lands(motion, @cell(number), slide, @cell(images[number]))
  }
}

internal spec fn are_images(images: [Size], from: [Size], to: [Size]) -> Bool {
  (every number in from { number < images.size and to.has(images[number]) }) and every image in to {
    any number in from { number < images.size and images[number] == image }
  }
}
