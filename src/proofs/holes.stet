// Why the regions that are found are just the holes.
part of holes

// The cells are empty, and each was found beside an earlier one.
spec fn is_empty_piece(lattice: Lattice, walls: Set<Cell>, cells: Set<Cell>) -> Bool {
  (every cell in cells { lattice.has(cell) and not walls.has(cell) })
    and is_chain(lattice, points(cells.keys()))
}

spec fn is_shut_in(lattice: Lattice, walls: Set<Cell>, cells: Set<Cell>, cell: Cell) -> Bool {
  is_in_range(lattice, cell) and every next: Cell {
    if lattice.has(next) and lattice.touch(point(cell), point(next)) {
      cells.has(next) or walls.has(next)
    }
  }
}

// Whether all of a cell's neighbors have coordinates that fit in an Int.
spec fn is_in_range(lattice: Lattice, cell: Cell) -> Bool {
  every at: Point {
    if lattice.has_point(at) and lattice.touch(point(cell), at) {
      any next: Cell { point(next) == at }
    }
  }
}

spec fn is_outside(lattice: Lattice, walls: [Cell], cell: Cell) -> Bool {
  every region: List<Cell> {
    if is_sealed(lattice, points(walls), points(region)) { not region.has(cell) }
  }
}

// `enclosed` has just the cells of these holes.
spec fn are_different_holes(
  lattice: Lattice,
  walls: [Cell],
  holes: [List<Cell>],
  enclosed: Set<Cell>,
) -> Bool {
  (every hole in holes { is_hole(lattice, walls, hole) })
    and holes.all_distinct(hole => hole)
    and every cell: Cell { enclosed.has(cell) == holes.any(hole => hole.has(cell)) }
}

proof fn piece_grows(
  lattice: Lattice,
  walls: Set<Cell>,
  before: Set<Cell>,
  after: Set<Cell>,
  cell: Cell,
  next: Cell,
) {
  require is_empty_piece(lattice, walls, before), before.has(cell)
  require lattice.has(next), not walls.has(next), lattice.touch(point(cell), point(next))
  require after.keys() == if before.has(next) { before.keys() } else { before.keys() + [next] }

  claim is_empty_piece(lattice, walls, after)

  if not before.has(next) {
    connectivity.chain_grows(
      lattice,
      points(before.keys()),
      before.position(cell) else 0,
      point(next),
    )
  }
}

proof fn is_shut_in_by_neighbors(
  lattice: Lattice,
  walls: Set<Cell>,
  cells: Set<Cell>,
  cell: Cell,
  neighbors: [Cell],
) {
  require lattice.has(cell), points(neighbors) == lattice.around(point(cell))
  require every next in neighbors { walls.has(next) or cells.has(next) }

  claim is_shut_in(lattice, walls, cells, cell)
}

// A piece of empty cells is either all in a sealed region or all out of it.
proof fn sealed_region_has_piece(
  lattice: Lattice,
  walls: [Point],
  region: [Point],
  piece: [Point],
) {
  require is_sealed(lattice, walls, region),
    is_one_piece(lattice, piece),
    any at in piece { region.has(at) }
  require every at in piece { lattice.has_point(at) and not walls.has(at) }

  claim has_all(region, piece)

  connectivity.spreads_through_piece(lattice, piece, region)
}

spec type Direction = right | left | up | down | front | back

// How far a cell is in a direction, in half steps.
spec fn Direction.reach(self, lattice: Lattice, at: Point) -> Int {
  half = if lattice == :triangular { at.z } else { 0 }
  match self {
    :right => 2 * at.x + half
    :left => -2 * at.x - half
    :up => 2 * at.y + half
    :down => -2 * at.y - half
    :front => at.z
    :back => -at.z
  }
}

// A neighbor that's farther in this direction.
spec fn Direction.beyond(self, lattice: Lattice, at: Point) -> Point {
  require lattice.has_point(at), lattice == :cubic or self is not :front | :back
  claim lattice.has_point(result) and lattice.touch(at, result)
  claim @reach(lattice, result) > @reach(lattice, at)

  z = if lattice == :triangular { 1 - at.z } else { at.z }
  (forward, backward) = if lattice == :triangular { (at.z, 1 - at.z) } else { (1, 1) }
  match self {
    :right => Point { ..at, x: at.x + forward, z }
    :left => Point { ..at, x: at.x - backward, z }
    :up => Point { ..at, y: at.y + forward, z }
    :down => Point { ..at, y: at.y - backward, z }
    :front => Point { ..at, z: z + 1 }
    :back => Point { ..at, z: z - 1 }
  }
}

spec fn Direction.farthest(self, lattice: Lattice, cells: [Point]) -> Point {
  require cells.size > 0
  decreases cells.size
  claim cells.has(result) and every at in cells { @reach(lattice, at) <= @reach(lattice, result) }

  last = cells[cells.size - 1]
  if cells.size == 1 { return last }
  earlier = @farthest(lattice, cells[..cells.size - 1])
  if @reach(lattice, last) > @reach(lattice, earlier) { last } else { earlier }
}

// A sealed region is finite, so in each direction it ends at a wall.
proof fn sealed_region_ends_at_a_wall(
  lattice: Lattice,
  walls: [Point],
  region: [Point],
  direction: Direction,
) {
  require is_sealed(lattice, walls, region),
    region.size > 0,
    lattice == :cubic or direction is not :front | :back

  claim any wall in walls {
    region.any(at => lattice.touch(wall, at)) and lattice.has_point(wall) and every at in region {
      direction.reach(lattice, at) < direction.reach(lattice, wall)
    }
  }

  edge = direction.farthest(lattice, region)
  wall = direction.beyond(lattice, edge)

  // That's farther than any cell of the region, so it can only be a wall.
  prove walls.has(wall) and lattice.touch(wall, edge)
}

proof fn sealed_region_is_in_span(
  lattice: Lattice,
  walls: [Point],
  span: Span,
  region: [Point],
  cell: Cell,
) {
  require is_sealed(lattice, walls, region), span.just_covers(walls), region.has(point(cell))

  claim span.has(lattice, cell)

  prove span.low.x <= cell.x by { sealed_region_ends_at_a_wall(lattice, walls, region, :left) }
  prove cell.x <= span.high.x by { sealed_region_ends_at_a_wall(lattice, walls, region, :right) }
  prove span.low.y <= cell.y by { sealed_region_ends_at_a_wall(lattice, walls, region, :down) }
  prove cell.y <= span.high.y by { sealed_region_ends_at_a_wall(lattice, walls, region, :up) }

  if lattice == :cubic {
    prove span.low.z <= cell.z by { sealed_region_ends_at_a_wall(lattice, walls, region, :back) }
    prove cell.z <= span.high.z by { sealed_region_ends_at_a_wall(lattice, walls, region, :front) }
  }
}

proof fn open_region_is_outside(
  lattice: Lattice,
  walls: [Cell],
  span: Span,
  outside: Set<Cell>,
  open: Set<Cell>,
) {
  require span.just_covers(points(walls)),
    every cell in outside { is_outside(lattice, walls, cell) }
  require is_chain(lattice, points(open.keys())),
    every cell in open { lattice.has(cell) and not walls.has(cell) }
  require any cell in open {
    any exit: Cell {
      lattice.has(exit)
        and lattice.touch(point(cell), point(exit))
        and not walls.has(exit)
        and (outside.has(exit) or not span.has(lattice, exit))
    }
  }

  claim every cell in open { is_outside(lattice, walls, cell) }

  piece = points(open.keys())
  connectivity.chain_is_one_piece(lattice, piece, piece)
  prove every region: List<Cell> {
    every cell in open {
      if is_sealed(lattice, points(walls), points(region)) { not region.has(cell) }
    }
  } by {
    if is_sealed(lattice, points(walls), points(region)) and region.has(cell) {
      prove piece.has(point(cell))
      sealed_region_has_piece(lattice, points(walls), points(region), piece)
      prove every inner in open { piece.has(point(inner)) and points(region).has(point(inner)) }
      prove every exit: Cell {
        if region.has(exit) { span.has(lattice, exit) and not outside.has(exit) }
      } by {
        sealed_region_is_in_span(lattice, points(walls), span, points(region), exit)
      }
    }
  }
}

proof fn sealed_region_is_a_hole(
  lattice: Lattice,
  cells: [Cell],
  walls: Set<Cell>,
  region: Set<Cell>,
  hole: [Cell],
) {
  require every cell: Cell { walls.has(cell) == cells.has(cell) }
  require is_empty_piece(lattice, walls, region),
    every cell in region { is_shut_in(lattice, walls, region, cell) }
  require every cell: Cell { hole.has(cell) == region.has(cell) }
  require hole.size > 0, hole.strictly_sorted((a, b) => a < b)

  claim is_hole(lattice, cells, hole)

  prove every cell in hole { points(region.keys()).has(point(cell)) }

  prove every cell in hole {
    every next: Point {
      if lattice.has_point(next) and lattice.touch(point(cell), next) {
        points(hole).has(next) or points(cells).has(next)
      }
    }
  } by {
    prove is_shut_in(lattice, walls, region, cell)
  }
}

proof fn holes_that_meet_are_one(
  lattice: Lattice,
  walls: [Cell],
  a: [Cell],
  b: [Cell],
  cell: Cell,
) {
  require is_hole(lattice, walls, a), is_hole(lattice, walls, b), a.has(cell), b.has(cell)

  claim a == b

  sealed_region_has_piece(lattice, points(walls), points(a), points(b))
  sealed_region_has_piece(lattice, points(walls), points(b), points(a))

  same_members_sorted(a, b, (p, q) => p < q)
}

proof fn no_hole_is_missed(
  lattice: Lattice,
  walls: [Cell],
  holes: [List<Cell>],
  enclosed: Set<Cell>,
) {
  require are_different_holes(lattice, walls, holes, enclosed)
  require every start: Cell {
    if lattice.has(start) and walls.any(wall => lattice.touch(point(wall), point(start))) {
      walls.has(start) or enclosed.has(start) or is_outside(lattice, walls, start)
    }
  }

  claim every region: List<Cell> {
    if is_hole(lattice, walls, region) { holes.has(region) }
  } by {
    sealed_region_ends_at_a_wall(lattice, points(walls), points(region), :right)

    // So it has a cell beside a wall, where a search began and found a hole.
    prove any start in region { enclosed.has(start) }
    prove every start in region {
      every hole in holes {
        if hole.has(start) { hole == region }
      }
    } by {
      holes_that_meet_are_one(lattice, walls, hole, region, start)
    }
  }
}
