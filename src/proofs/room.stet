// Why a branch that has no room in the box leads to no shape that fits.
//
// The shape's cells and the wasted ones are all different, all in the box, and none before the
// origin. So there can't be more of them than the box has from the origin on.
part of growths

internal proof fn fitting_takes_room(box: BoundingBox, growth: Growth, target: [Point]) {
  spec lattice = growth.lattice
  spec branch = growth.branch()

  require branch.path.size > 0, branch.leads_to(target)
  require branches.is_anchored(lattice, target), box.can_hold(lattice, target)

  claim box.can_hold(lattice, branch.cells())
  claim target.size + growth.wasted_count() + growth.count_before_origin(box)
    <= box.cell_count(lattice)

  branches.target_has_placed_cells(branch, target)
  branches.target_avoids_wasted_cells(branch, target, branch.first_open())
  wasted = branch.wasted(branch.first_open())
  low = lattice.slide_to_point(low_corner(target))
  extent = Point { x: box.width, y: box.height, z: box.cells_per_place(lattice) }
  prove low.x == 0
  prove every at in target { is_inside(low, extent, at) }
  prove every at in wasted {
    is_inside(low, extent, at) and not at.is_before(origin_point())
  } by {
    amid_is_inside(lattice, branch.cells(), low, extent, at)
  }

  prove branches.is_distinct(target + wasted)
  prove is_inside(low, extent, target[0])
  prove is_inside(low, extent, origin_point())
  only_so_many_fit(low, extent, target + wasted)

  // The box is at least as low as the cells that have been placed.
  placed_low = lattice.slide_to_point(point(growth.placements[growth.placements.size - 1].span.low))
  prove growth.placements[growth.placements.size - 1].span.just_covers(branch.cells())
  prove every at in branch.cells() { low.y <= at.y and low.z <= at.z }
  prove low.y <= placed_low.y and low.z <= placed_low.z
  prove -placed_low.y * extent.z <= -low.y * extent.z
}

spec fn low_corner(cells: [Point]) -> Point {
  require cells.size > 0
  decreases cells.size
  claim every at in cells { result.x <= at.x and result.y <= at.y and result.z <= at.z }
  claim cells.any(at => at.x == result.x),
    cells.any(at => at.y == result.y),
    cells.any(at => at.z == result.z)

  last = cells[cells.size - 1]
  if cells.size == 1 { return last }
  rest = low_corner(cells[..cells.size - 1])
  Point { x: min(rest.x, last.x), y: min(rest.y, last.y), z: min(rest.z, last.z) }
}

spec fn is_inside(low: Point, extent: Point, at: Point) -> Bool {
  Point { x, y, z } = at.minus(low)
  0 <= x < extent.x and 0 <= y < extent.y and 0 <= z < extent.z
}

proof fn amid_is_inside(lattice: Lattice, cells: [Point], low: Point, extent: Point, at: Point) {
  require every cell in cells { is_inside(low, extent, cell) }
  require branches.is_amid(lattice, cells, at), lattice.has_point(at)
  require lattice == :cubic
    or (low.z == 0 and extent.z == if lattice == :triangular { 2 } else { 1 })

  claim is_inside(low, extent, at)
}

// How many of a box's cells come before this one.
spec fn rank(low: Point, extent: Point, at: Point) -> Int {
  opaque

  Point { x, y, z } = at.minus(low)
  (x * extent.y + y) * extent.z + z
}

proof fn only_so_many_fit(low: Point, extent: Point, cells: [Point]) {
  require low.x == 0, is_inside(low, extent, origin_point()), branches.is_distinct(cells)
  require every at in cells {
    is_inside(low, extent, at) and not at.is_before(origin_point())
  }

  claim cells.size - low.y * extent.z - low.z <= extent.x * extent.y * extent.z

  first = rank(low, extent, origin_point())
  end = extent.x * extent.y * extent.z

  // Each cell has a different rank, from the origin's up to the size of the box.
  prove every at in cells { first <= rank(low, extent, at) < end }
  pigeonhole_in_range(cells, at => rank(low, extent, at), first, end)
}
