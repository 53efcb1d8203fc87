// Which cells are beside each other in a tray of squares, for the lookahead.
import ./lattices { Cell, Lattice, point }
import ./trays { Tray }

// The numbers of the squares beside one. A side has none if it's on a pin or the tray's edge.
internal type Neighbors = [Size?; 4]

// Returns each cell's neighbors, in order.
internal fn open_neighbors(tray: Tray) -> List<Neighbors> {
  claim has_neighbors(tray, result)

  steps = tray.in_sweep_order(Lattice.square.steps_from(Cell(0, 0)))
  var all = List<Neighbors>()
  all.reserve(tray.size())
  for number in 0..tray.size() {
    invariant all.size == number and every done in 0..number { are_beside(tray, done, all[done]) }

    cell = tray.cell(number)
    neighbors: Neighbors = [
      tray.open_number(cell, steps[0]),
      tray.open_number(cell, steps[1]),
      tray.open_number(cell, steps[2]),
      tray.open_number(cell, steps[3]),
    ]

    all.push(neighbors)
  }

  all
}

// The claims above are written in these terms.

internal spec fn has_neighbors(tray: Tray, all: [Neighbors]) -> Bool {
  opaque

  all.size == tray.size() and every number in 0..all.size { are_beside(tray, number, all[number]) }
}

// Whether no square that's beside this one, and clear of the pins, is left out.
internal spec fn are_beside(tray: Tray, number: Int, neighbors: Neighbors) -> Bool {
  opaque

  0 <= number < tray.size() and every other in tray.pinned_count..tray.size() {
    if tray.cell(number).z == tray.cell(other).z
        and Lattice.square.touch(point(tray.cell(number)), point(tray.cell(other))) {
      any side in 0..4 { neighbors[side] == other }
    }
  }
}
