// A puzzle's pins, as the search looks them up.
import ./fillings { PlacedPiece }
import ./lattices { Cell }

internal type Pins {
  // Each pinned cell, and where its pin is in the puzzle's list.
  internal readonly by_cell: Map<Cell, Size>,
  // The pinned pieces' positions.
  positions: Set<Size>,
}

internal fn Pins.new(pins: [PlacedPiece]) -> Pins {
  var by_cell = Map<Cell, Size>(), positions = Set<Size>()
  for index, pin in pins {
    for cell in pin.cells { by_cell[cell] = index }
    positions.put(pin.position)
  }

  Pins { by_cell, positions }
}

// These two are asked about every piece of every filling, so they hash nothing if there are no
// pins.
internal fn Pins.index_at(self, cell: Cell) -> Size? {
  if @by_cell.is_empty() { none } else { @by_cell.get(cell) }
}

internal fn Pins.has_piece(self, position: Size) -> Bool {
  not @positions.is_empty() and @positions.has(position)
}
