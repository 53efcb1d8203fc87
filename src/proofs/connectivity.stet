// Facts about cells that are in one piece.
part of connectivity

internal proof fn chain_is_one_piece(lattice: Lattice, chain: [Point], cells: [Point]) {
  require is_chain(lattice, chain), have_same_members(chain, cells)

  claim is_one_piece(lattice, cells)
}

// Whether no step from a cell of the region to another of the given cells leaves the region.
internal spec fn is_closed_within(lattice: Lattice, region: [Point], cells: [Point]) -> Bool {
  every from in cells {
    every to in cells {
      if region.has(from) and lattice.touch(from, to) { region.has(to) }
    }
  }
}

// A piece can't be split, so a closed region that has one of its cells has them all.
internal proof fn spreads_through_piece(lattice: Lattice, cells: [Point], region: [Point]) {
  require is_one_piece(lattice, cells), is_closed_within(lattice, region, cells)
  require any at in cells { region.has(at) }

  claim has_all(region, cells)

  prove every order: Order {
    if have_same_members(order.cells, cells) and is_chain(lattice, order.cells) {
      has_all(region, cells)
    }
  } by {
    spreads_along_chain(lattice, order.cells, region, order.cells.size)
  }
}

proof fn spreads_along_chain(lattice: Lattice, chain: [Point], region: [Point], count: Int) {
  require is_chain(lattice, chain),
    is_closed_within(lattice, region, chain),
    0 <= count <= chain.size
  decreases count

  claim every i in 0..count { region.has(chain[i]) == region.has(chain[0]) }

  if count > 1 { spreads_along_chain(lattice, chain, region, count - 1) }
}

// Moving each cell keeps a piece whole, if those that touched still do.
internal proof fn moves_as_one_piece(
  lattice: Lattice,
  cells: [Point],
  move: fn(Point) -> Point,
  moved: [Point],
) {
  require is_one_piece(lattice, cells), have_same_members(cells.map(at => move(at)), moved)
  require every a in cells {
    every b in cells {
      if lattice.touch(a, b) { lattice.touch(move(a), move(b)) }
    }
  }

  claim is_one_piece(lattice, moved)

  prove every order: Order {
    if have_same_members(order.cells, cells) and is_chain(lattice, order.cells) {
      is_one_piece(lattice, moved)
    }
  } by {
    chain = order.cells.map(at => move(at))

    prove is_chain(lattice, chain)
    prove have_same_members(chain, moved)
  }
}

// The cells are split between `reached` and `unreached`, and the first `done` to be reached have no
// neighbors left.
spec fn is_progress(
  lattice: Lattice,
  cells: [Cell],
  reached: [Cell],
  unreached: Set<Cell>,
  done: Int,
) -> Bool {
  0 <= done <= reached.size
    and reached.size > 0
    and (every cell: Cell {
      unreached.has(cell) == (cells.has(cell) and not reached.has(cell))
    })
    and (every cell in reached { cells.has(cell) })
    and is_chain(lattice, points(reached))
    and every i in 0..done {
      every other in cells {
        if lattice.touch(point(reached[i]), point(other)) { reached.has(other) }
      }
    }
}

proof fn reaches_all_of_a_piece(
  lattice: Lattice,
  cells: [Cell],
  reached: [Cell],
  unreached: Set<Cell>,
) {
  require is_progress(lattice, cells, reached, unreached, reached.size)

  claim unreached.is_empty() == is_one_piece(lattice, points(cells))

  if not unreached.is_empty() and is_one_piece(lattice, points(cells)) {
    spreads_through_piece(lattice, points(cells), points(reached))
    prove unreached.has(unreached.key_at(0))
  }
}

internal proof fn chain_grows(lattice: Lattice, chain: [Point], beside: Int, next: Point) {
  require is_chain(lattice, chain), 0 <= beside < chain.size, lattice.touch(chain[beside], next)

  claim is_chain(lattice, chain + [next])
}

// A piece has a cell in every strip that it crosses, so it's no longer than it has cells.
internal proof fn piece_is_compact(lattice: Lattice, cells: [Point]) {
  require is_one_piece(lattice, cells), every at in cells { lattice.has_point(at) }

  claim every a in cells {
    every b in cells {
      b.x - a.x < cells.size and b.y - a.y < cells.size and b.z - a.z < cells.size
    }
  } by {
    crosses_every_strip(lattice, cells, at => at.x, a, b)
    crosses_every_strip(lattice, cells, at => at.y, a, b)
    crosses_every_strip(lattice, cells, at => at.z, a, b)
  }
}

proof fn crosses_every_strip(
  lattice: Lattice,
  cells: [Point],
  strip: fn(Point) -> Int,
  from: Point,
  to: Point,
) {
  require is_one_piece(lattice, cells), cells.has(from), cells.has(to)
  require every a in cells {
    every b in cells {
      if lattice.touch(a, b) { strip(b) <= strip(a) + 1 }
    }
  }

  claim strip(to) - strip(from) < cells.size

  strips = cells.map(at => strip(at))
  prove every crossed in strip(from)..strip(to) + 1 { strips.has(crossed) } by {
    if not strips.has(crossed) {
      before = cells.filter(at => strip(at) < crossed)
      spreads_through_piece(lattice, cells, before)
    }
  }

  pigeonhole(range_list(strip(from), strip(to) + 1), crossed => crossed, strips)
}
