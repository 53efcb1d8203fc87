// Why a branch that has no room in the box leads to no shape that fits.
//
// The shape's cells and the wasted ones are all different, all in the box, and none before the
// origin. So there can't be more of them than the box has from the origin on.
part of growths

internal proof fn fitting_takes_room(box: BoundingBox, growth: Growth, target: [Point]) {
  spec lattice = growth.lattice
  spec branch = growth.branch()

  require branch.path.size > 0, branch.leads_to(target)
  require branches.is_anchored(lattice, target), box.can_hold(lattice, target)

  claim box.can_hold(lattice, branch.cells())
  claim target.size + growth.wasted_count() <= box.cell_count(lattice)

  span = growth.last_span()
  branches.target_has_placed_cells(branch, target)
  branches.first_cell_is_least(branch)
  wasted_cells_are_in_span(branch, span, branch.first_open())
  empty_cells_take_room(box, growth, target, span, branch.first_open())
}

proof fn crowded_branch_leads_nowhere(box: BoundingBox, growth: Growth, span: Span, count: Int) {
  spec branch = growth.branch()
  spec spare = box.cell_count(growth.lattice) - growth.full_size - growth.count_before_origin(box)

  require branch.path.size > 0, branch.first_open() <= count
  require growth.is_surely_in(box, spare, span)

  claim every shape: Shape {
    if empty_cells(branch, span, count).size > spare
        and shape.lattice == growth.lattice
        and shape.cells.size == growth.full_size
        and box.can_hold(growth.lattice, points(shape.cells)) {
      not branch.agrees_with(shape.anchored(), count)
    }
  } by {
    shapes.anchoring_keeps_shape(shape)
    if branch.agrees_with(shape.anchored(), count) {
      empty_cells_take_room(box, growth, shape.anchored(), span, count)
    }
  }
}

spec fn Growth.last_span(self) -> Span {
  require @placements.size > 0
  claim result.just_covers(@branch().cells())

  @placements[@placements.size - 1].span
}

// Whether the box covers a span wherever it slides, with this many cells to spare.
spec fn Growth.is_surely_in(self, box: BoundingBox, spare: Int, span: Span) -> Bool {
  require @placements.size > 0

  Span { low, high } = @last_span()
  span.low == low
    and span.high.x <= max(high.x, box.width - 1)
    and span.high.y <= max(high.y, low.y + box.height - 1 - spare)
    and span.high.z <= max(high.z, low.z + box.depth - 1 - spare)
}

proof fn empty_cells_take_room(
  box: BoundingBox,
  growth: Growth,
  target: [Point],
  span: Span,
  count: Int,
) {
  spec lattice = growth.lattice
  spec branch = growth.branch()
  spec spare = box.cell_count(lattice) - target.size - growth.count_before_origin(box)

  require branch.path.size > 0, branch.first_open() <= count, branch.agrees_with(target, count)
  require branches.is_anchored(lattice, target), box.can_hold(lattice, target)
  require growth.is_surely_in(box, spare, span)

  claim empty_cells(branch, span, count).size <= spare

  branches.target_has_placed_cells(branch, target)
  target_avoids_empty_cells(branch, target, span, count)
  empty = empty_cells(branch, span, count)
  low = lattice.slide_to_point(low_corner(target))
  extent = Point { x: box.width, y: box.height, z: box.cells_per_place(lattice) }
  prove every at in target { is_inside(low, extent, at) }
  only_so_many_fit(low, extent, target)

  // The box is at least as low as the cells that have been placed, and lower by at most the spare.
  placed = growth.last_span()
  placed_low = lattice.slide_to_point(point(placed.low))
  prove every at in branch.cells() { is_inside(low, extent, at) }
  prove low.x <= placed_low.x and low.y <= placed_low.y and low.z <= placed_low.z
  prove placed_low.y - low.y <= placed_low.y * extent.z - low.y * extent.z
  prove (placed_low.y - low.y) + (placed_low.z - low.z) <= spare

  prove branches.is_distinct(target + empty)
  only_so_many_fit(low, extent, target + empty)
}

proof fn target_avoids_empty_cells(branch: Branch, target: [Point], span: Span, count: Int) {
  require branch.agrees_with(target, count)
  decreases count

  spec empty = empty_cells(branch, span, count)
  claim branches.is_distinct(empty)
  claim every at in empty {
    not target.has(at)
      and span.has_point(branch.lattice, at)
      and any number in 0..count { at == branch.numbering()[number] }
  }

  if count > 0 { target_avoids_empty_cells(branch, target, span, count - 1) }
}

proof fn wasted_cells_are_in_span(branch: Branch, span: Span, count: Int) {
  require span.just_covers(branch.cells())
  decreases max(count, 0)

  claim branch.wasted(count) == empty_cells(branch, span, count)

  if count > 0 { wasted_cells_are_in_span(branch, span, count - 1) }
}

spec fn low_corner(cells: [Point]) -> Point {
  require cells.size > 0
  decreases cells.size
  claim every at in cells { result.x <= at.x and result.y <= at.y and result.z <= at.z }
  claim cells.any(at => at.x == result.x),
    cells.any(at => at.y == result.y),
    cells.any(at => at.z == result.z)

  last = cells[cells.size - 1]
  if cells.size == 1 { return last }
  rest = low_corner(cells[..cells.size - 1])
  Point { x: min(rest.x, last.x), y: min(rest.y, last.y), z: min(rest.z, last.z) }
}

spec fn is_inside(low: Point, extent: Point, at: Point) -> Bool {
  Point { x, y, z } = at.minus(low)
  0 <= x < extent.x and 0 <= y < extent.y and 0 <= z < extent.z
}

// How many of a box's cells come before this one.
spec fn rank(low: Point, extent: Point, at: Point) -> Int {
  opaque

  Point { x, y, z } = at.minus(low)
  (x * extent.y + y) * extent.z + z
}

proof fn only_so_many_fit(low: Point, extent: Point, cells: [Point]) {
  require low.x == 0, is_inside(low, extent, origin_point()), branches.is_distinct(cells)
  require every at in cells {
    is_inside(low, extent, at) and not at.is_before(origin_point())
  }

  claim cells.size - low.y * extent.z - low.z <= extent.x * extent.y * extent.z

  first = rank(low, extent, origin_point())
  end = extent.x * extent.y * extent.z

  // Each cell has a different rank, from the origin's up to the size of the box.
  prove every at in cells { first <= rank(low, extent, at) < end }
  pigeonhole_in_range(cells, at => rank(low, extent, at), first, end)
}
