// One way to fill a tray.
import ./lattices { Cell, Lattice }

// The pieces that are used come in the order of the puzzle's list.
pub type Filling { pub readonly lattice: Lattice, pub readonly pieces: List<PlacedPiece> }

Filling is Equal

// A piece's position in the puzzle's list, from 0, and the tray's cells that it covers, in order.
pub data PlacedPiece { position: Size, cells: List<Cell> }

internal fn Filling.new(lattice: Lattice, take pieces: List<PlacedPiece>) -> Filling {
  Filling { lattice, pieces }
}
