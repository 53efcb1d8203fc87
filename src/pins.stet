// A puzzle's pins, as the search looks them up.
import ./fillings { PlacedPiece }
import ./lattices { Cell }

internal type Pins {
  // Each pinned cell, and where its pin is in the puzzle's list.
  internal readonly by_cell: Map<Cell, Size>,
  // The pinned pieces' positions.
  positions: Set<Size>,
}

internal fn Pins.new(pins: [PlacedPiece]) -> Pins {
  claim result.is_of(pins)

  var by_cell = Map<Cell, Size>(), positions = Set<Size>()
  for index, pin in pins {
    invariant are_cells_of(by_cell, pins[..index]) and are_positions_of(positions, pins[..index])

    spec known = by_cell
    for done, cell in pin.cells {
      invariant every other: Cell {
        by_cell.get(other)
          == if pin.cells[..done].has(other) { some(index) } else { known.get(other) }
      }

      by_cell[cell] = index
    }

    positions.put(pin.position)
  }

  Pins { by_cell, positions }
}

// These two are asked about every piece of every filling, so they hash nothing if there are no
// pins.
internal fn Pins.index_at(self, cell: Cell) -> Size? {
  claim result == @by_cell.get(cell)

  if @by_cell.is_empty() { none } else { @by_cell.get(cell) }
}

internal fn Pins.has_piece(self, position: Size) -> Bool {
  not @positions.is_empty() and @positions.has(position)
}

// The claims above are written in these terms.

internal spec fn Pins.is_of(self, pins: [PlacedPiece]) -> Bool {
  opaque

  are_cells_of(@by_cell, pins) and are_positions_of(@positions, pins)
}

spec fn are_cells_of(by_cell: Map<Cell, Size>, pins: [PlacedPiece]) -> Bool {
  every cell: Cell {
    if by_cell.get(cell) is some(index) {
      index < pins.size and pins[index].cells.has(cell)
    } else {
      every pin in pins { not pin.cells.has(cell) }
    }
  }
}

spec fn are_positions_of(positions: Set<Size>, pins: [PlacedPiece]) -> Bool {
  every position: Size {
    positions.has(position) == any pin in pins { pin.position == position }
  }
}
