// A tray, and the pieces that may fill it.
part proofs/puzzles

import json { Json }
import ./connectivity
import ./fillings { PlacedPiece }
import ./lattices { Cell, Lattice, Point, point, points }
import ./layouts { lies_on }
import ./motions { Motion, Sameness }
import ./rising { is_rising }
import ./shapes { Shape }

// Which tray to fill, and with what.
pub data Puzzle {
  lattice: Lattice,
  // The cells to cover, in any order. They may lie anywhere, and needn't be in one piece.
  tray: List<Cell>,
  // Each is used at most once, so give a shape as many times as you have it.
  pieces: List<Shape>,
  // Whether pieces may only be slid (fixed), also turned (one_sided) or also mirrored (free).
  handling: Sameness,
  // Whether a filling counts as the same when it's turned (one_sided), also mirrored (free) or
  // neither (fixed).
  sameness: Sameness,
  // The pieces that have to lie on just these cells. Pins and their cells may be in any order.
  pins: List<PlacedPiece> = [],
}

// A piece of another lattice, or a bad pin, is named by where it is in its own list, from 0.
pub type NotAPuzzle =
  | off_lattice(Cell)
  | repeated(Cell)
  | piece_of_other_lattice(Size)
  | bad_pin(Size, PinFault)

pub type PinFault =
  | no_such_piece
  | piece_already_pinned
  | outside_tray(Cell)
  | cell_already_pinned(Cell)
  | wrong_shape

NotAPuzzle is Shown {
  fn text(self) -> Text {
    match self {
      :off_lattice(cell) => "the tray's {cell} isn't on the lattice"
      :repeated(cell) => "the tray has {cell} twice"
      :piece_of_other_lattice(position) => "the piece at position {position} is of another lattice"
      :bad_pin(index, fault) => "the pin at index {index} is refused, since {fault}"
    }
  }
}

PinFault is Shown {
  fn text(self) -> Text {
    match self {
      :no_such_piece => "there's no piece at its position"
      :piece_already_pinned => "an earlier pin has its piece"
      :outside_tray(cell) => "its {cell} isn't in the tray"
      :cell_already_pinned(cell) => "its {cell} is in an earlier pin"
      :wrong_shape => "its cells aren't its piece's, each once, facing a way that's allowed"
    }
  }
}

internal fn Puzzle.check(self) fails NotAPuzzle {
  claim succeeds == @is_sound()

  var given = Set<Cell>()
  for at, cell in @tray {
    invariant given.keys() == @tray[..at]

    if not @lattice.has(cell) { fail :off_lattice(cell) }
    if not given.add(cell) { fail :repeated(cell) }
  }

  if @pieces.find_where(piece => piece.lattice != @lattice) is some(position) {
    fail :piece_of_other_lattice(position)
  }

  @check_pins(given)
}

fn Puzzle.check_pins(self, tray: Set<Cell>) fails NotAPuzzle {
  proved require every cell: Cell { tray.has(cell) == @tray.has(cell) }

  claim succeeds == @can_pin_all(@pins)

  var positions = Set<Size>(), pinned = Set<Cell>()
  for index, pin in @pins {
    invariant @can_pin_all(@pins[..index])
    invariant every position: Size {
      positions.has(position) == any earlier in 0..index { @pins[earlier].position == position }
    }

    invariant every cell: Cell {
      pinned.has(cell) == any earlier in 0..index { @pins[earlier].cells.has(cell) }
    }

    piece = @pieces.get(pin.position) else fail :bad_pin(index, :no_such_piece)
    if not positions.add(pin.position) { fail :bad_pin(index, :piece_already_pinned) }

    for cell in pin.cells {
      if not tray.has(cell) { fail :bad_pin(index, :outside_tray(cell)) }
      if pinned.has(cell) { fail :bad_pin(index, :cell_already_pinned(cell)) }
    }

    if not can_cover(piece, @handling, pin.cells) { fail :bad_pin(index, :wrong_shape) }
    pinned.extend(pin.cells)
  }
}

// Whether the cells are the piece's, each once, facing a way that the handling allows.
fn can_cover(piece: Shape, handling: Sameness, cells: [Cell]) -> Bool {
  claim result == is_outline(piece, handling, cells)

  prove every other: Shape {
    if lies_on(other, cells) and other.lattice == piece.lattice {
      cells.size > 0
        and cells.all(cell => piece.lattice.has(cell))
        and connectivity.is_one_piece(piece.lattice, points(cells))
    }
  } by {
    place_is_a_shape(other, cells)
  }

  shape = Shape.of(piece.lattice, cells) catch _ { return false }
  prove every other: Shape {
    if lies_on(other, cells) and other.lattice == piece.lattice { other == shape }
  } by {
    layouts.one_shape_lies_on(other, shape, cells)
  }

  piece.orientations(handling).has(shape)
}

// A puzzle as a bookmark holds it. Saved cells may not be a shape, so they're checked when it's
// restored.
internal data SavedPuzzle {
  lattice: Lattice,
  tray: List<Cell>,
  pieces: List<List<Cell>>,
  handling: Sameness,
  sameness: Sameness,
  pins: List<PlacedPiece> = [],
}

// A puzzle without pins is saved as it was before there were any.
SavedPuzzle is Json { omits_defaults = true }

internal fn Puzzle.saved(self) -> SavedPuzzle {
  claim result.is_of(self)

  pieces = @pieces.map(piece => piece.cells)
  SavedPuzzle {
    lattice: @lattice,
    tray: @tray,
    pieces,
    handling: @handling,
    sameness: @sameness,
    pins: @pins,
  }
}

// Returns none unless each piece has just the cells of a shape, in their order.
internal fn SavedPuzzle.restored(self) -> Puzzle? {
  claim if result is some(puzzle) { @is_of(puzzle) }
  claim every puzzle: Puzzle {
    if puzzle.is_sound() and @is_of(puzzle) { result == puzzle }
  }

  var pieces = List<Shape>()
  for at, cells in @pieces {
    invariant pieces.size == at and every i in 0..at {
      pieces[i].lattice == @lattice and pieces[i].cells == @pieces[i]
    }

    piece = Shape.of(@lattice, cells) catch _ { return none }
    prove every shape: Shape {
      if shape.lattice == @lattice and shape.cells == cells { piece == shape }
    } by {
      shape_is_made_again(shape, piece)
    }

    if piece.cells != cells { return none }
    pieces.push(piece)
  }

  Puzzle {
    lattice: @lattice,
    tray: @tray,
    pieces,
    handling: @handling,
    sameness: @sameness,
    pins: @pins,
  }
}

// Claims about fillings are written in these terms.

internal spec fn SavedPuzzle.is_of(self, puzzle: Puzzle) -> Bool {
  @lattice == puzzle.lattice
    and @tray == puzzle.tray
    and @handling == puzzle.handling
    and @sameness == puzzle.sameness
    and @pins == puzzle.pins
    and @pieces.size == puzzle.pieces.size
    and every i in 0..@pieces.size { @pieces[i] == puzzle.pieces[i].cells }
}

// Whether none of the reasons to refuse a puzzle applies.
internal spec fn Puzzle.is_sound(self) -> Bool {
  @tray.all(cell => @lattice.has(cell))
    and @tray.all_distinct(cell => cell)
    and @pieces.all(piece => piece.lattice == @lattice)
    and @can_pin_all(@pins)
}

// Whether each pin has a piece and cells of its own, and that piece can lie there.
internal spec fn Puzzle.can_pin_all(self, pins: [PlacedPiece]) -> Bool {
  opaque

  (every pin in pins { @can_pin(pin) }) and every later in 0..pins.size {
    every earlier in 0..later {
      pins[earlier].position != pins[later].position
        and are_apart(pins[earlier].cells, pins[later].cells)
    }
  }
}

internal spec fn Puzzle.can_pin(self, pin: PlacedPiece) -> Bool {
  pin.position < @pieces.size
    and (every cell in pin.cells { @tray.has(cell) })
    and is_outline(@pieces[pin.position], @handling, pin.cells)
}

// Whether these are a piece's cells, each once, facing a way that the handling allows.
internal spec fn is_outline(piece: Shape, handling: Sameness, cells: [Cell]) -> Bool {
  opaque

  cells.all_distinct(cell => cell) and any shape: Shape {
    shapes.are_same(handling, piece, shape) and lies_on(shape, cells)
  }
}

internal spec fn Puzzle.has_enough_cells(self) -> Bool {
  0 < @tray.size <= @pieces.sum(piece => piece.cells.size)
}

// Whether these pieces cover each cell of the tray once, and nothing else, and keep the pins. They
// have to come in the list's order, so none is used twice.
internal spec fn Puzzle.is_filled_by(self, placed: [PlacedPiece]) -> Bool {
  (every piece in placed { @allows(piece) })
    and @has_pins_in(placed)
    and (every cell in @tray {
      any piece in placed { piece.cells.has(cell) }
    })
    and every later in 0..placed.size {
      every earlier in 0..later {
        placed[earlier].position < placed[later].position
          and are_apart(placed[earlier].cells, placed[later].cells)
      }
    }
}

// Whether each pinned piece is among these, on just its pin's cells.
internal spec fn Puzzle.has_pins_in(self, placed: [PlacedPiece]) -> Bool {
  opaque

  every pin in @pins {
    any piece in placed {
      piece.position == pin.position and have_same_cells(piece.cells, pin.cells)
    }
  }
}

// Whether a place with these cells has either all of a pin's and no others, or none of them.
internal spec fn Puzzle.suits_pins(self, cells: [Cell]) -> Bool {
  opaque

  every pin in @pins {
    have_same_cells(cells, pin.cells) or are_apart(cells, pin.cells)
  }
}

// Whether it's one of the pieces, lying in the tray and facing a way that the handling allows.
internal spec fn Puzzle.allows(self, piece: PlacedPiece) -> Bool {
  piece.position < @pieces.size
    and is_rising(piece.cells)
    and (every cell in piece.cells { @tray.has(cell) })
    and any shape: Shape {
      shapes.are_same(@handling, @pieces[piece.position], shape) and lies_on(shape, piece.cells)
    }
}

// Whether two fillings, given by their pieces' places, count as the same.
internal spec fn Puzzle.are_alike(self, a: [[Cell]], b: [[Cell]]) -> Bool {
  layouts.are_alike(@lattice, @sameness, a, b)
}

// The cells of each piece, without regard to which piece it is.
internal spec fn places_of(placed: [PlacedPiece]) -> [[Cell]] { placed.map(piece => piece.cells) }

internal spec fn Puzzle.counts_as_same(self, motion: Motion) -> Bool {
  motion.lattice == @lattice and @sameness.allows(motion)
}

internal spec fn are_apart(a: [Cell], b: [Cell]) -> Bool {
  every cell in a { not b.has(cell) }
}

internal spec fn have_same_cells(a: [Cell], b: [Cell]) -> Bool {
  every cell: Cell { a.has(cell) == b.has(cell) }
}
