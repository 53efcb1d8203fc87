// Why the pieces that a cover's places are given make a filling that keeps the pins.
part of assignments

proof fn spots_fill_the_tray(board: Board, places: [Place], spots: [Spot]) {
  require board.is_cover(places), spots.size == places.size
  require every i in 0..spots.size {
    has_spot(board, spots[i]) and every cell: Cell {
      spots[i].cells.has(cell) == board.tray.cells_at(places[i].cells).has(cell)
    }
  }

  claim are_right_spots(board, spots)

  boards.start_has_no_overlap(board, places)
  prove every i in 0..spots.size {
    every number in 0..board.tray.size() {
      spots[i].cells.has(board.tray.cell(number)) == places[i].cells.has(number)
    }
  } by {
    trays.cells_go_by_number(board.tray, places[i].cells)
  }

  trays.every_cell_has_a_number(board.tray)

  prove every later in 0..spots.size {
    every earlier in 0..later { are_apart(spots[earlier].cells, spots[later].cells) }
  }
}

proof fn sorting_makes_a_filling(
  board: Board,
  spots: [Spot],
  given: [PlacedPiece],
  sorted: [PlacedPiece],
) {
  require are_right_spots(board, spots), given.size == spots.size
  require given.all_distinct(piece => piece.position)
  require every i in 0..spots.size {
    given[i].cells == spots[i].cells
      and board.puzzle.allows(given[i])
      and obeys_pins(board, given[i])
  }

  require is_permutation(sorted, given)
  require every later in 0..sorted.size {
    every earlier in 0..later { sorted[earlier].position <= sorted[later].position }
  }

  claim board.puzzle.is_filled_by(sorted)

  pins_are_kept(board, sorted)
}

proof fn pinned_piece_will_do(board: Board, spot: Spot, piece: PlacedPiece, index: Size) {
  require has_spot(board, spot), board.pins.by_cell.get(spot.cells[0]) == index
  require index < board.puzzle.pins.size, piece.position == board.puzzle.pins[index].position
  require piece.cells == spot.cells

  spec pin = board.puzzle.pins[index]
  claim board.puzzle.allows(piece) and obeys_pins(board, piece)
  claim board.pins.has_piece(piece.position)
  claim every other: PlacedPiece {
    if obeys_pins(board, other) and other.position == piece.position {
      other.cells.has(spot.cells[0])
    }
  }

  puzzles.pins_are_apart(board.puzzle)
  prove board.puzzle.pins.has(pin) and pin.cells.has(spot.cells[0])
  prove have_same_cells(spot.cells, pin.cells)
  prove every shape: Shape {
    if lies_on(shape, pin.cells) { lies_on(shape, spot.cells) }
  } by {
    layouts.order_does_not_matter(shape, pin.cells, spot.cells)
  }
}

proof fn unpinned_piece_will_do(board: Board, spot: Spot, piece: PlacedPiece) {
  require has_spot(board, spot), not board.pins.by_cell.has(spot.cells[0])
  require not board.pins.has_piece(piece.position), piece.cells == spot.cells

  claim obeys_pins(board, piece)

  prove every pin in board.puzzle.pins {
    pin.position != piece.position and not pin.cells.has(spot.cells[0])
  }
}

// Some piece has a pin's first cell, and only the pinned one may.
proof fn pins_are_kept(board: Board, placed: [PlacedPiece]) {
  require every piece in placed { obeys_pins(board, piece) }
  require every cell in board.puzzle.tray {
    any piece in placed { piece.cells.has(cell) }
  }

  claim board.puzzle.has_pins_in(placed)

  puzzles.pins_are_apart(board.puzzle)
  prove every pin in board.puzzle.pins {
    any piece in placed {
      piece.position == pin.position and have_same_cells(piece.cells, pin.cells)
    }
  }
}
