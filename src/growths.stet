// A shape that's being grown by Redelmeier's method.
//
// The shape's least cell is at the origin. Each cell after the origin gets a number when it first
// touches the shape, and cells are only placed in the order of their numbers. So a cell that's
// passed over stays empty, and there's just one way to grow any shape that faces a given way.
import ./boxes { BoundingBox, Span }
import ./lattices { Cell, Lattice }
import ./motions { Motion }
import ./shapes { Shape }

internal type Growth {
  lattice: Lattice,
  full_size: Size,
  // Whether each cell that has a number is filled. Its number is its position in the map.
  numbered: Map<Cell, Bool>,
  placements: List<Placement> = [],
}

// numbered_before is how many cells had numbers before this one's neighbors got theirs. The span
// covers this cell and all those before it.
data Placement { number: Size, cell: Cell, numbered_before: Size, span: Span }

const origin = Cell(0, 0)

internal fn Growth.new(lattice: Lattice, full_size: Size) -> Growth {
  var numbered = Map.of_pairs([(origin, false)])

  // The least triangle may point either way. The second touches the first, so it would have been
  // the next to get a number anyway.
  if lattice == :triangular { numbered[Cell(0, 0, 1)] = false }
  Growth { lattice, full_size, numbered }
}

internal fn Growth.is_empty(self) -> Bool { @placements.is_empty() }
internal fn Growth.is_full(self) -> Bool { @placements.size == @full_size }

// The lowest number that's still open.
fn Growth.first_open(self) -> Size {
  if @placements.last() is some(last) { last.number + 1 } else { 0 }
}

internal fn Growth.can_place(self, number: Size) -> Bool {
  not @is_full() and @first_open() <= number < @numbered.size
}

// Whether a search could be about to try this number. It's one past the last when none are left.
// Nothing is tried beside a full shape, so the search never gets past the first.
internal fn Growth.can_continue_from(self, number: Size) -> Bool {
  if @is_full() { number == @first_open() } else { @first_open() <= number <= @numbered.size }
}

internal fn Growth.place(edit self, number: Size) {
  require @can_place(number)

  cell = @numbered.key_at(number)
  @numbered.value_at(number) = true
  span = if @is_empty() { Span { low: cell, high: cell } } else { @span().including(cell) }
  @placements.push(Placement { number, cell, numbered_before: @numbered.size, span })

  // Most of the shapes in a search are full, and nothing will be placed beside those.
  if @is_full() { return }
  for step in @lattice.steps_from(cell) {
    neighbor = cell.plus(step)
    if neighbor > origin { _ = @numbered.position_or_insert(neighbor, false) }
  }
}

// Undoes the last placement, and returns its number.
internal fn Growth.take_back(edit self) -> Size {
  last = @placements.pop() else panic("there's no cell to take back")
  @numbered.value_at(last.number) = false
  while @numbered.size > last.numbered_before {
    newest = @numbered.key_at(@numbered.size - 1)
    @numbered.swap_remove(newest)
  }

  last.number
}

// The numbers of the cells that have been placed, which are all that it takes to grow them again.
internal fn Growth.path(self) -> List<Size> { @placements.map(placement => placement.number) }

internal fn Growth.span(self) -> Span { @placements[@placements.size - 1].span }

// Counts the cells that were passed over and lie within the span. They stay empty, and are inside
// the box of every shape that grows from this one.
internal fn Growth.wasted_cells(self) -> Int {
  span = @span()
  var wasted = 0
  for number in 0..@first_open() {
    if not @numbered.value_at(number) and span.has(@lattice, @numbered.key_at(number)) {
      wasted += 1
    }
  }

  wasted
}

// Counts the cells that come before the origin in a box that holds the span. They stay empty too,
// and sliding the box any lower would only take in more of them.
internal fn Growth.cells_before_origin(self, box: BoundingBox) -> Int {
  low = @span().low
  -low.y * box.cells_per_place(@lattice) - @lattice.slide_to(low).z
}

internal fn Growth.shape(self) -> Shape {
  Shape.of_connected(@lattice, @placements.map(placement => placement.cell))
}

// Whether a search that tries the lowest numbers first grows the moved shape before this one.
//
// Two shapes' cells have the same numbers up to the first cell that only one of them fills, and
// that one comes first. So the moved shape needn't be grown, or even built.
internal fn Growth.comes_after_image(self, motion: Motion) -> Bool {
  var least = motion.apply(@placements[0].cell)
  for placement in @placements[1..] {
    image = motion.apply(placement.cell)
    if image < least { least = image }
  }

  shift = @lattice.slide_to(least)
  back = motion.inverse()
  for number in 0..@first_open() {
    image_fills = @numbered.get(back.apply(@numbered.key_at(number).plus(shift))) == true
    if image_fills != @numbered.value_at(number) { return image_fills }
  }

  false
}
