// Whether cells are in one piece.
part proofs/connectivity

import ./lattices { Cell, Lattice, Point, point, points }

internal fn are_connected(lattice: Lattice, cells: [Cell]) -> Bool {
  require not cells.is_empty()
  proved require every cell in cells { lattice.has(cell) }

  claim result == is_one_piece(lattice, points(cells))

  var unreached = Set.of(cells), reached: List<Cell> = [cells[0]], done: Size = 0
  unreached.swap_remove(cells[0])
  while done < reached.size {
    invariant done <= reached.size and is_progress(lattice, cells, reached, unreached, done)

    cell = reached[done]
    neighbors = lattice.neighbors_in_range(cell)
    for at, neighbor in neighbors {
      invariant done < reached.size and reached[done] == cell
      invariant is_progress(lattice, cells, reached, unreached, done)
      invariant every earlier in neighbors[..at] { not unreached.has(earlier) }

      if unreached.swap_remove(neighbor) {
        proof chain_grows(lattice, points(reached), done, point(neighbor))
        prove points(reached + [neighbor]) == points(reached) + [point(neighbor)]
        reached.push(neighbor)
      }
    }

    done += 1
  }

  proof reaches_all_of_a_piece(lattice, cells, reached, unreached)
  unreached.is_empty()
}

// Whether the cells can be laid down in some order, so that each touches an earlier one.
internal spec fn is_one_piece(lattice: Lattice, cells: [Point]) -> Bool {
  opaque

  any order: Order {
    have_same_members(order.cells, cells) and is_chain(lattice, order.cells)
  }
}

internal spec data Order { cells: List<Point> }

internal spec fn is_chain(lattice: Lattice, cells: [Point]) -> Bool {
  every later in 1..cells.size {
    any earlier in 0..later { lattice.touch(cells[earlier], cells[later]) }
  }
}

internal spec fn have_same_members(a: [Point], b: [Point]) -> Bool {
  has_all(a, b) and has_all(b, a)
}

internal spec fn has_all(whole: [Point], part: [Point]) -> Bool {
  every at in part { whole.has(at) }
}
