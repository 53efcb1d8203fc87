// Why the covers that the search goes through are just those that keep the pins.
part of boards

proof fn open_place_suits_pins(board: Board, place: Place) {
  require board.has_place(place), place.cells[0] >= board.tray.pinned_count

  claim board.suits_pins(place)
}

// A pin's place is the only one that suits the pins and starts at any of its cells.
proof fn pin_has_one_place(board: Board, pin: PlacedPiece, place: Place, number: Size) {
  require board.puzzle.pins.has(pin), board.puzzle.can_pin(pin)
  require number < board.tray.size(), pin.cells.has(board.tray.cell(number))
  require board.tray.has_numbers(place.cells), board.has_cells(place, pin)
  require board.stock.kind_by_shape.get(board.puzzle.pieces[pin.position]) == place.kind

  claim board.has_place(place) and board.suits_pins(place)
  claim every other: Place {
    if board.has_place(other) and board.suits_pins(other) and other.cells[0] == number {
      other == place
    }
  } by {
    prove board.tray.cells_at(other.cells).has(board.tray.cell(number))
    prove have_same_cells(board.tray.cells_at(other.cells), pin.cells)
    trays.cells_decide_numbers(board.tray, other.cells, place.cells)
    cells_decide_place(board, other, place)
  }

  piece = board.puzzle.pieces[pin.position]
  prove every shape: Shape {
    if shapes.are_same(board.puzzle.handling, piece, shape) and lies_on(shape, pin.cells) {
      board.takes_place(shape, place)
    }
  } by {
    layouts.order_does_not_matter(shape, pin.cells, board.tray.cells_at(place.cells))
    stocks.same_shapes_have_one_kind(
      board.stock, board.puzzle.pieces, board.puzzle.handling, piece, shape,
    )
  }

  puzzles.pins_are_apart(board.puzzle)
  prove board.puzzle.suits_pins(board.tray.cells_at(place.cells))
}

proof fn places_suit_pins(board: Board, places: [Place], placed: [PlacedPiece]) {
  require board.puzzle.is_filled_by(placed), places.size == placed.size
  require every i in 0..placed.size { board.has_cells(places[i], placed[i]) }

  claim board.all_suit_pins(places)

  // A piece is either a pin's own, or apart from the one that is.
  puzzles.filling_suits_pins(board.puzzle, placed)
  prove every i in 0..places.size { board.suits_pins(places[i]) } by {
    prove board.puzzle.suits_pins(placed[i].cells)
  }
}
