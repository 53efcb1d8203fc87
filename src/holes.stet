// Finds the empty regions that a shape cuts off from the outside.
part proofs/holes

import ./boxes { Span }
import ./connectivity { has_all, is_chain, is_one_piece }
import ./lattices { Cell, Lattice, Point, point, points }

// Returns the cells of each hole, with both lists in order.
internal fn find(lattice: Lattice, cells: [Cell]) -> List<List<Cell>> {
  proved require every cell in cells { lattice.has(cell) }

  claim every region: List<Cell> { result.has(region) == is_hole(lattice, cells, region) }
  claim result.all_distinct(hole => hole)

  walls = Set.of(cells)
  span = Span.of(cells)

  // Every hole touches the shape, so each search starts there, and stops at the first way out.
  var holes = List<List<Cell>>(), enclosed = Set<Cell>(), outside = Set<Cell>()
  starts = neighbors_of_all(lattice, cells)
  for done, start in starts {
    invariant are_different_holes(lattice, cells, holes, enclosed)
    invariant every cell in outside { is_outside(lattice, cells, cell) }
    invariant every earlier in starts[..done] {
      walls.has(earlier) or enclosed.has(earlier) or outside.has(earlier)
    }

    if walls.has(start) or enclosed.has(start) or outside.has(start) { continue }

    region =
      explore(lattice, start, walls, cell => outside.has(cell) or not span.has(lattice, cell))
    if region.is_open {
      proof open_region_is_outside(lattice, cells, span, outside, region.cells)
      outside.add_all(region.cells)
    } else {
      hole = region.cells.keys().sorted()
      proof sealed_region_is_a_hole(lattice, cells, walls, region.cells, hole)
      prove hole.has(start) and not holes.has(hole)
      enclosed.add_all(region.cells)
      holes.push(hole)
    }
  }

  proof no_hole_is_missed(lattice, cells, holes, enclosed)
  holes.sorted()
}

fn neighbors_of_all(lattice: Lattice, cells: [Cell]) -> List<Cell> {
  claim every other: Cell {
    result.has(other)
      == (lattice.has(other) and cells.any(cell => lattice.touch(point(cell), point(other))))
  }

  cells.flat_map(cell => lattice.neighbors(cell))
}

// An open region has only the cells that were seen before its way out.
data Region { cells: Set<Cell>, is_open: Bool }

// The cells beside the walls are visited first. Following those leads out of any open region, so
// only a hole is filled, and never the empty box around a long thin shape.
fn explore(lattice: Lattice, start: Cell, walls: Set<Cell>, is_exit: fn(Cell) -> Bool) -> Region {
  proved require lattice.has(start) and not walls.has(start)

  claim is_empty_piece(lattice, walls, result.cells) and result.cells.has(start)
  claim if result.is_open {
    any cell in result.cells {
      any exit: Cell {
        lattice.has(exit)
          and lattice.touch(point(cell), point(exit))
          and not walls.has(exit)
          and is_exit(exit)
      }
    }
  } else {
    every cell in result.cells { is_shut_in(lattice, walls, result.cells, cell) }
  }

  var cells = Set.of([start]), to_visit = Deque.of([start])
  while to_visit.pop_back() is some(cell) {
    invariant is_empty_piece(lattice, walls, cells) and cells.has(start)
    invariant every waiting in to_visit { cells.has(waiting) }
    invariant every seen in cells {
      to_visit.has(seen) or is_shut_in(lattice, walls, cells, seen)
    }

    neighbors = lattice.neighbors(cell)
    for done, neighbor in neighbors {
      invariant is_empty_piece(lattice, walls, cells) and cells.has(start) and cells.has(cell)
      invariant every waiting in to_visit { cells.has(waiting) }
      invariant every seen in cells {
        seen == cell or to_visit.has(seen) or is_shut_in(lattice, walls, cells, seen)
      }

      invariant every earlier in neighbors[..done] { walls.has(earlier) or cells.has(earlier) }

      prove neighbors.has(neighbor)
      if walls.has(neighbor) { continue }
      if is_exit(neighbor) { return Region { cells, is_open: true } }
      spec before = cells
      if cells.add(neighbor) {
        if is_beside(lattice, walls, neighbor) {
          to_visit.push_back(neighbor)
        } else {
          to_visit.push_front(neighbor)
        }
      }

      proof piece_grows(lattice, walls, before, cells, cell, neighbor)
    }

    proof is_shut_in_by_neighbors(lattice, walls, cells, cell, neighbors)
  }

  Region { cells, is_open: false }
}

// Whether a wall is at most one step away along each axis. That takes in the walls that only meet
// the cell at a corner, which a search has to get round.
fn is_beside(lattice: Lattice, walls: Set<Cell>, cell: Cell) -> Bool {
  (low_z, high_z) = match lattice {
    :square | :hexagonal => (0, 0)
    :triangular => (0, 1)
    :cubic => (cell.z - 1, cell.z + 1)
  }

  for x in cell.x - 1..=cell.x + 1 {
    for y in cell.y - 1..=cell.y + 1 {
      for z in low_z..=high_z {
        if walls.has(Cell(x, y, z)) { return true }
      }
    }
  }

  false
}

// A hole is a finite piece of empty cells that has no way out. Its cells are in order.
internal spec fn is_hole(lattice: Lattice, walls: [Cell], region: [Cell]) -> Bool {
  region.size > 0
    and region.strictly_sorted((a, b) => a < b)
    and is_one_piece(lattice, points(region))
    and is_sealed(lattice, points(walls), points(region))
}

spec fn is_sealed(lattice: Lattice, walls: [Point], region: [Point]) -> Bool {
  every at in region {
    lattice.has_point(at) and not walls.has(at) and every next: Point {
      if lattice.has_point(next) and lattice.touch(at, next) { region.has(next) or walls.has(next) }
    }
  }
}
