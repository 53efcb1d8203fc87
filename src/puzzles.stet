// A tray, and the pieces that may fill it.
import ./lattices { Cell, Lattice }
import ./motions { Sameness }
import ./shapes { Shape }

pub data Puzzle {
  lattice: Lattice,
  // The cells to cover, in any order. They may lie anywhere, and needn't be in one piece.
  tray: List<Cell>,
  // Each is used at most once, so give a shape as many times as you have it.
  pieces: List<Shape>,
  // Whether pieces may only be slid (fixed), also turned (one_sided) or also mirrored (free).
  handling: Sameness,
  // Whether a filling counts as the same when it's turned (one_sided), also mirrored (free) or
  // neither (fixed).
  sameness: Sameness,
}

// A piece of another lattice is named by its position in the list.
pub type NotAPuzzle = off_lattice(Cell) | repeated(Cell) | piece_of_other_lattice(Size)

NotAPuzzle is Shown {
  fn text(self) -> Text {
    match self {
      :off_lattice(cell) => "the tray's {cell} isn't on the lattice"
      :repeated(cell) => "the tray has {cell} twice"
      :piece_of_other_lattice(position) => "the piece at position {position} is of another lattice"
    }
  }
}

internal fn Puzzle.check(self) fails NotAPuzzle {
  var given = Set<Cell>()
  for cell in @tray {
    if not @lattice.has(cell) { fail :off_lattice(cell) }
    if not given.add(cell) { fail :repeated(cell) }
  }

  if @pieces.find_where(piece => piece.lattice != @lattice) is some(position) {
    fail :piece_of_other_lattice(position)
  }
}

// Whether there's a tray to fill, and the pieces have enough cells for it.
internal fn Puzzle.is_worth_searching(self) -> Bool {
  0 < @tray.size <= @pieces.sum(piece => piece.size())
}

// A puzzle as a bookmark holds it. Saved cells may not be a shape, so they're checked when it's
// restored.
internal data SavedPuzzle {
  lattice: Lattice,
  tray: List<Cell>,
  pieces: List<List<Cell>>,
  handling: Sameness,
  sameness: Sameness,
}

internal fn Puzzle.saved(self) -> SavedPuzzle {
  pieces = @pieces.map(piece => piece.cells)
  SavedPuzzle { lattice: @lattice, tray: @tray, pieces, handling: @handling, sameness: @sameness }
}

// Returns none unless each piece has just the cells of a shape, in their order.
internal fn SavedPuzzle.restored(self) -> Puzzle? {
  var pieces = List<Shape>()
  for cells in @pieces {
    piece = Shape.of(@lattice, cells) catch _ { return none }
    if piece.cells != cells { return none }
    pieces.push(piece)
  }

  Puzzle { lattice: @lattice, tray: @tray, pieces, handling: @handling, sameness: @sameness }
}
