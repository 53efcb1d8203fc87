// What a branch of the search is, for claims. None of this runs.
part proofs/branches, proofs/order

import ./connectivity { has_all, have_same_members, is_chain, is_one_piece }
import ./lattices { Lattice, Point }

// The numbers of the cells that have been placed, in order.
internal spec data Branch { lattice: Lattice, path: List<Int> }

internal spec fn origin_point() -> Point { Point { x: 0, y: 0, z: 0 } }

internal spec fn Branch.parent(self) -> Branch {
  Branch { ..self, path: @path[..max(@path.size - 1, 0)] }
}

internal spec fn Branch.child(self, number: Int) -> Branch {
  Branch { ..self, path: @path + [number] }
}

internal spec fn Branch.first(self, count: Int) -> Branch {
  Branch { ..self, path: @path[..max(0, min(count, @path.size))] }
}

internal spec fn Branch.first_open(self) -> Int {
  if @path.size == 0 { 0 } else { @path[@path.size - 1] + 1 }
}

// Whether a shape's least cell may be here.
internal spec fn is_start(lattice: Lattice, at: Point) -> Bool {
  at.x == 0 and at.y == 0 and (at.z == 0 or (lattice == :triangular and at.z == 1))
}

// Whether the cells are those of a shape that has been slid to where the search would grow it.
internal spec fn is_anchored(lattice: Lattice, cells: [Point]) -> Bool {
  is_distinct(cells)
    and is_one_piece(lattice, cells)
    and (every at in cells { lattice.has_point(at) and not at.is_before(origin_point()) })
    and cells.size > 0
    and is_start(lattice, cells[0])
}

// The cells that have numbers, in the order of those.
internal spec fn Branch.numbering(self) -> [Point] {
  decreases @path.size
  claim is_distinct(result)
  claim every at in result { @lattice.has_point(at) and not at.is_before(origin_point()) }
  claim result.size > 0 and result[0] == origin_point()
  claim every at: Point {
    if is_start(@lattice, at) { result.has(at) }
  }

  last = @path.last() else {
    return [origin_point()]
      + if @lattice == :triangular { [Point { x: 0, y: 0, z: 1 }] } else { [] }
  }

  before = @parent().numbering()
  if 0 <= last < before.size { with_new(before, @lattice.around(before[last])) } else { before }
}

// Gives the next numbers to those of the neighbors that come after the origin and have none.
internal spec fn with_new(numbered: [Point], neighbors: [Point]) -> [Point] {
  decreases neighbors.size
  claim result.size >= numbered.size and every i in 0..numbered.size { result[i] == numbered[i] }
  claim if is_distinct(numbered) { is_distinct(result) }
  claim every at: Point {
    result.has(at) == (numbered.has(at) or (neighbors.has(at) and origin_point().is_before(at)))
  }

  last = neighbors.last() else return numbered
  before = with_new(numbered, neighbors[..neighbors.size - 1])
  if origin_point().is_before(last) and not before.has(last) { before + [last] } else { before }
}

internal spec fn is_distinct(places: [Point]) -> Bool { places.all_distinct(at => at) }

// Whether each cell had its number when it was placed, and the numbers rise.
internal spec fn Branch.is_valid(self) -> Bool {
  decreases @path.size
  claim if result {
    every number in @path { 0 <= number < @first_open() }
  }

  claim if result {
    0 <= @first_open() <= @parent().numbering().size <= @numbering().size
  }

  claim if result {
    every i in 0..@parent().numbering().size { @numbering()[i] == @parent().numbering()[i] }
  }

  last = @path.last() else return true
  @parent().is_valid() and @parent().first_open() <= last < @parent().numbering().size
}

// The cells that have been placed.
internal spec fn Branch.cells(self) -> [Point] {
  decreases @path.size
  claim result.size == @path.size
  claim if @is_valid() {
    every i in 0..@path.size { result[i] == @numbering()[@path[i]] }
  }

  last = @path.last() else return []
  @parent().cells() + [@parent().numbering().get(last) else origin_point()]
}

// Whether the target has just the cells that this branch has, among the first `count` to be
// numbered.
internal spec fn Branch.agrees_with(self, target: [Point], count: Int) -> Bool {
  0 <= count <= @numbering().size
    and every number in 0..count { target.has(@numbering()[number]) == @path.has(number) }
}

// Whether growing the target would go through this branch.
internal spec fn Branch.leads_to(self, target: [Point]) -> Bool {
  @agrees_with(target, @first_open())
}

// Those of the first `count` cells that were passed over, and lie within the span of the others.
internal spec fn Branch.wasted(self, count: Int) -> [Point] {
  decreases count
  claim result.size <= max(count, 0)

  if count <= 0 { return [] }
  at = @numbering().get(count - 1) else return @wasted(count - 1)
  is_wasted = not @path.has(count - 1) and is_amid(@lattice, @cells(), at)
  if is_wasted { @wasted(count - 1) + [at] } else { @wasted(count - 1) }
}

internal spec fn is_amid(lattice: Lattice, cells: [Point], at: Point) -> Bool {
  cells.any(cell => cell.x <= at.x)
    and cells.any(cell => at.x <= cell.x)
    and cells.any(cell => cell.y <= at.y)
    and cells.any(cell => at.y <= cell.y)
    and (lattice != :cubic
      or (cells.any(cell => cell.z <= at.z) and cells.any(cell => at.z <= cell.z)))
}

// Whether the search grows the target before it comes to this branch. That's so if the target has
// the first cell that they differ on.
internal spec fn Branch.comes_after(self, target: [Point]) -> Bool {
  any number in 0..@first_open() {
    @agrees_with(target, number)
      and not @path.has(number)
      and number < @numbering().size
      and target.has(@numbering()[number])
  }
}

// Whether a search that's about to try the candidate has yet to grow the target, if it abandons
// nothing. It finishes this branch, and then takes the last cell back and tries the next.
internal spec fn Branch.has_ahead(self, candidate: Int, target: [Point]) -> Bool {
  decreases @path.size

  (@path.size < target.size and @agrees_with(target, candidate))
    or (@path.size > 0 and @parent().has_ahead(@first_open(), target))
}

// Whether the search could be about to try the candidate.
internal spec fn Branch.is_place(self, candidate: Int, full_size: Int) -> Bool {
  @is_valid()
    and @path.size <= full_size
    and @first_open() <= candidate
    and candidate <= if @path.size == full_size { @first_open() } else { @numbering().size }
}
