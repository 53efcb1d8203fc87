// One way to fill a tray.
import ./drawings
import ./lattices { Cell, Lattice }

// The pieces that are used come in the order of the puzzle's list.
pub type Filling { pub readonly lattice: Lattice, pub readonly pieces: List<PlacedPiece> }

Filling is Equal

// A piece's position in the puzzle's list, from 0, and the tray's cells that it covers, in order.
pub data PlacedPiece { position: Size, cells: List<Cell> }

internal fn Filling.new(lattice: Lattice, take pieces: List<PlacedPiece>) -> Filling {
  Filling { lattice, pieces }
}

// Draws the tray's whole bounding box as a shape's is drawn, with a letter for each piece: A for
// the first in the puzzle's list, on to Z, and then A again. A triangle that points down has the
// small letter.
pub fn Filling.drawing(self) -> Text {
  cells = @pieces.flat_map(piece => piece.cells)
  positions = @pieces.flat_map(piece => List.filled(piece.cells.size, piece.position))
  drawings.draw(@lattice, cells, at => drawings.letter(@lattice, cells[at], positions[at]))
}
