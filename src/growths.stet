// A shape that's being grown by Redelmeier's method.
//
// The shape's least cell is at the origin. Each cell after the origin gets a number when it first
// touches the shape, and cells are only placed in the order of their numbers. So a cell that's
// passed over stays empty, and there's just one way to grow any shape that faces a given way.
part proofs/growths, proofs/room

import ./boxes { BoundingBox, Span }
import ./branches { Branch, origin_point }
import ./connectivity { have_same_members }
import ./lattices { Cell, Lattice, Point, point, points }
import ./motions { Motion }
import ./shapes { Shape, slides_onto }

internal type Growth {
  internal readonly lattice: Lattice,
  internal readonly full_size: Size,
  // Whether each cell that has a number is filled. Its number is its position in the map.
  numbered: Map<Cell, Bool>,
  placements: List<Placement> = [],
}
  // All of it follows from the numbers that have been placed.
  claim @placements.size <= @full_size and match_their_branch(@lattice, @placements)
  claim has_numbers(@numbered, branch_of(@lattice, @placements), @full_size)
  claim every number in 0..@numbered.size {
    @numbered.value_at(number) == branch_of(@lattice, @placements).path.has(number)
  }

// numbered_before is how many cells had numbers before this one's neighbors got theirs. The span
// covers this cell and all those before it.
data Placement { number: Size, cell: Cell, numbered_before: Size, span: Span }

const origin = Cell(0, 0)

// With this many cells left to place, trying them is quicker than looking ahead for a dead end.
const quick_finish = 3

internal fn Growth.new(lattice: Lattice, full_size: Size) -> Growth {
  claim result.lattice == lattice and result.full_size == full_size and result.branch().path == []

  var numbered = Map.of_pairs([(origin, false)])

  // The least triangle may point either way. The second touches the first, so it would have been
  // the next to get a number anyway.
  if lattice == :triangular { numbered[Cell(0, 0, 1)] = false }
  Growth { lattice, full_size, numbered }
}

internal fn Growth.is_empty(self) -> Bool { @placements.is_empty() }
internal fn Growth.is_full(self) -> Bool { @placements.size == @full_size }

// The lowest number that's still open.
fn Growth.first_open(self) -> Size {
  if @placements.last() is some(last) { last.number + 1 } else { 0 }
}

internal fn Growth.can_place(self, number: Size) -> Bool {
  claim result
    == (@branch().path.size < @full_size
      and @branch().first_open() <= number < @branch().numbering().size)

  not @is_full() and @first_open() <= number < @numbered.size
}

// Whether a search could be about to try this number. It's one past the last when none are left.
// Nothing is tried beside a full shape, so the search never gets past the first.
internal fn Growth.can_continue_from(self, number: Size) -> Bool {
  claim result == @branch().is_place(number, @full_size)

  if @is_full() { number == @first_open() } else { @first_open() <= number <= @numbered.size }
}

internal fn Growth.place(edit self, number: Size) {
  require @can_place(number)

  claim @branch() == (old self).branch().child(number) and @full_size == old @full_size

  cell = @numbered.key_at(number)
  span = if @is_empty() { Span { low: cell, high: cell } } else { @span().including(cell) }
  @numbered.value_at(number) = true
  @placements.push(Placement { number, cell, numbered_before: @numbered.size, span })

  prove branch_of(@lattice, @placements).parent() == (old self).branch()
  prove keys_of(@numbered) == (old self).branch().numbering()

  // Most of the shapes in a search are full, and nothing will be placed beside those.
  if @placements.size < @full_size { number_neighbors(edit @numbered, @lattice, cell) }
}

inline fn number_neighbors(edit numbered: Map<Cell, Bool>, lattice: Lattice, cell: Cell) {
  spec neighbors = lattice.around(point(cell))
  claim keys_of(numbered) == branches.with_new(keys_of(old numbered), neighbors)
  claim adds_only_empty_cells(old numbered, numbered)

  for done, step in lattice.steps_from(cell) {
    invariant keys_of(numbered) == branches.with_new(keys_of(old numbered), neighbors[..done])

    neighbor = cell.plus(step)
    spec before = keys_of(numbered)
    prove point(neighbor) == neighbors[done]
    prove before.has(point(neighbor)) == numbered.has(neighbor)
    if neighbor > origin { _ = numbered.position_or_insert(neighbor, false) }
  }
}

// Undoes the last placement, and returns its number.
internal fn Growth.take_back(edit self) -> Size {
  claim (old self).branch() == @branch().child(result) and @full_size == old @full_size

  last = @placements.pop() else panic("there's no cell to take back")
  @numbered.value_at(last.number) = false
  spec before = @numbered
  while @numbered.size > last.numbered_before {
    invariant last.numbered_before <= @numbered.size and adds_only_empty_cells(@numbered, before)

    newest = @numbered.key_at(@numbered.size - 1)
    @numbered.swap_remove(newest)
  }

  last.number
}

// The numbers of the cells that have been placed, which are all that it takes to grow them again.
internal fn Growth.path(self) -> List<Size> {
  claim @branch() == Branch { lattice: @lattice, path: result }

  @placements.map(placement => placement.number)
}

internal fn Growth.span(self) -> Span {
  claim result.just_covers(@branch().cells())

  @placements[@placements.size - 1].span
}

// Counts the cells that were passed over and lie within the span. They stay empty, and are inside
// the box of every shape that grows from this one.
internal fn Growth.wasted_cells(self) -> Int {
  claim result == @wasted_count()

  span = @span()
  proof wasted_cells_are_in_span(@branch(), span, @first_open())
  @count_empty(span, @first_open())
}

// Whether the box is sure to have too few cells left to finish the shape, now that all those before
// the candidate have been placed or passed over. Without this, nearly filling a box would mean
// growing many of the smaller shapes that it holds.
internal fn Growth.is_dead_end(self, box: BoundingBox, candidate: Size) -> Bool {
  proved require @branch().is_place(candidate, @full_size)

  claim if result { @branch().path.size > 0 and @has_no_way_on(box, candidate) }

  if @is_empty() or @full_size - @placements.size <= quick_finish { return false }
  capacity = box.capacity(@lattice) else return false
  spare = capacity - @full_size - @cells_before_origin(box)
  passed_over = candidate - @placements.size
  if passed_over <= spare { return false }

  covered = @surely_covered(box, spare)
  proof crowded_branch_leads_nowhere(box, self, covered, candidate)
  @count_empty(covered, candidate) > spare
}

// Returns what the box covers wherever it ends up. It starts at the origin's x, and each step that
// it slides down or back from the span costs one of the spare cells.
inline fn Growth.surely_covered(self, box: BoundingBox, spare: Int) -> Span {
  Span { low, high } = @span()
  top = max(high.y, low.y + box.height - 1 - spare)
  front = max(high.z, low.z + box.depth - 1 - spare)
  Span { low, high: Cell(box.width - 1, top, front) }
}

// Counts the empty cells in a span, among the first `count` to be numbered.
fn Growth.count_empty(self, span: Span, count: Size) -> Int {
  proved require count <= @numbered.size

  claim result == empty_cells(@branch(), span, count).size

  var empty = 0
  for number in 0..count {
    invariant empty == empty_cells(@branch(), span, number).size

    prove point(@numbered.key_at(number)) == @branch().numbering()[number]
    if not @numbered.value_at(number) and span.has(@lattice, @numbered.key_at(number)) {
      empty += 1
    }
  }

  empty
}

// Counts the cells that come before the origin in a box that holds the span. They stay empty too,
// and sliding the box any lower would only take in more of them.
fn Growth.cells_before_origin(self, box: BoundingBox) -> Int {
  claim result == @count_before_origin(box)

  low = @span().low
  -low.y * box.cells_per_place(@lattice) - @lattice.slide_to(low).z
}

internal fn Growth.shape(self) -> Shape {
  claim result.is_grown_by(@branch()) and result.cells.size == @branch().path.size

  proof branches.cells_form_a_piece(@branch())
  cells = @placements.map(placement => placement.cell)
  shape = Shape.of_connected(@lattice, cells)
  proof anchored_as_grown(@branch(), cells, shape)
  shape
}

// Whether a search that tries the lowest numbers first grows the moved shape before this one.
//
// Two shapes' cells have the same numbers up to the first cell that only one of them fills, and
// that one comes first. So the moved shape needn't be grown, or even built.
internal fn Growth.comes_after_image(self, motion: Motion) -> Bool {
  proved require motion.lattice == @lattice

  spec branch = @branch()
  spec target = shapes.anchored_image(motion, branch.cells())
  claim result == branch.comes_after(target)

  shift = @lattice.slide_to(@least_image(motion))
  back = motion.inverse()
  for number in 0..@first_open() {
    invariant branch.agrees_with(target, number)

    source = back.apply(@numbered.key_at(number).plus(shift))
    image_fills = @numbered.get(source) == true
    proof image_has_what_its_source_had(self, motion, number, shift, source)
    if image_fills != @numbered.value_at(number) { return image_fills }
  }

  false
}

inline fn Growth.least_image(self, motion: Motion) -> Cell {
  spec images = @branch().cells().map(at => motion.image(at))
  claim point(result) == shapes.least_of(images)

  prove every i in 0..@placements.size { images[i] == motion.image(point(@placements[i].cell)) }
  var least = motion.apply(@placements[0].cell)
  for done, placement in @placements[1..] {
    invariant images.has(point(least))
      and every i in 0..done + 1 { not images[i].is_before(point(least)) }

    image = motion.apply(placement.cell)
    if image < least { least = image }
  }

  least
}

internal spec fn Growth.branch(self) -> Branch {
  claim result.lattice == @lattice and result.is_valid() and result.path.size <= @full_size

  branch_of(@lattice, @placements)
}

internal spec fn Growth.wasted_count(self) -> Int { @branch().wasted(@branch().first_open()).size }

// Whether no full shape that fits the box has just these of the cells before the candidate.
internal spec fn Growth.has_no_way_on(self, box: BoundingBox, candidate: Int) -> Bool {
  every shape: Shape {
    if shape.lattice == @lattice
        and shape.cells.size == @full_size
        and box.can_hold(@lattice, points(shape.cells)) {
      not @branch().agrees_with(shape.anchored(), candidate)
    }
  }
}

spec fn empty_cells(branch: Branch, span: Span, count: Int) -> [Point] {
  decreases count
  claim result.size <= max(count, 0)

  if count <= 0 { return [] }
  earlier = empty_cells(branch, span, count - 1)
  at = branch.numbering().get(count - 1) else return earlier
  is_counted = not branch.path.has(count - 1) and span.has_point(branch.lattice, at)
  if is_counted { earlier + [at] } else { earlier }
}

spec fn Growth.count_before_origin(self, box: BoundingBox) -> Int {
  last = @placements.last() else return 0
  -last.span.low.y * box.cells_per_place(@lattice) - @lattice.slide_to_point(point(last.span.low)).z
}

spec fn branch_of(lattice: Lattice, placements: [Placement]) -> Branch {
  Branch { lattice, path: placements.map(placement => Int(placement.number)) }
}

spec fn keys_of(numbered: Map<Cell, Bool>) -> [Point] {
  numbered.entry_list().map(entry => point(entry.key))
}

spec fn adds_only_empty_cells(before: Map<Cell, Bool>, after: Map<Cell, Bool>) -> Bool {
  before.size <= after.size
    and (every i in 0..before.size {
      after.key_at(i) == before.key_at(i) and after.value_at(i) == before.value_at(i)
    })
    and every i in before.size..after.size { not after.value_at(i) }
}

spec fn has_numbers(numbered: Map<Cell, Bool>, branch: Branch, full_size: Int) -> Bool {
  keys_of(numbered)
    == if branch.path.size == full_size { branch.parent().numbering() } else { branch.numbering() }
}

// Whether each placement has the cell, the count and the span that its numbers lead to.
spec fn match_their_branch(lattice: Lattice, placements: [Placement]) -> Bool {
  decreases placements.size
  claim if result { branch_of(lattice, placements).is_valid() }
  claim if result {
    points(placements.map(placement => placement.cell)) == branch_of(lattice, placements).cells()
  }

  last = placements.last() else return true
  earlier = placements[..placements.size - 1]
  before = branch_of(lattice, earlier)
  match_their_branch(lattice, earlier)
    and before.first_open() <= last.number < last.numbered_before
    and last.numbered_before == before.numbering().size
    and point(last.cell) == before.numbering()[last.number]
    and last.span.just_covers(branch_of(lattice, placements).cells())
}
