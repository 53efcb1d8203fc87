// Why the supply and the pins have no more cells than the puzzle's pieces.
part of boards

// How many cells the pieces at these positions have.
spec fn area_at(pieces: [Shape], positions: [Int]) -> Int {
  positions.sum(position => pieces.get(position)?.cells.size else 0)
}

proof fn some_pieces_are_no_larger(pieces: [Shape], positions: [Int]) {
  require positions.all_distinct(position => position)
  require every position in positions { 0 <= position < pieces.size }
  decreases pieces.size

  claim area_at(pieces, positions) <= pieces.sum(piece => piece.cells.size)

  if pieces.size > 0 {
    earlier = pieces[..pieces.size - 1]
    if positions.find(earlier.size) is some(at) {
      some_pieces_are_no_larger(earlier, positions.without(at))
    } else {
      some_pieces_are_no_larger(earlier, positions)
    }
  }
}

// The positions of a kind's pieces that aren't pinned.
spec fn Board.unpinned_of(self, kind: Int) -> [Int] {
  positions = @stock.kinds.get(kind) else return []
  positions.filter(position => not @pins.has_piece(position)).map(position => Int(position))
}

// The same for the first few kinds.
spec fn Board.unpinned_positions(self, count: Int) -> [Int] {
  decreases count

  if not (0 < count <= @stock.kinds.size) { return [] }
  @unpinned_positions(count - 1) + @unpinned_of(count - 1)
}

proof fn lots_are_unpinned_pieces(board: Board, count: Int) {
  require 0 <= count <= board.stock.kinds.size
  decreases count

  spec (pieces, positions) = (board.puzzle.pieces, board.unpinned_positions(count))
  claim positions.all_distinct(position => position)
  claim every position in positions {
    0 <= position < pieces.size
      and not board.pins.has_piece(position)
      and board.stock.kind_by_shape.get(pieces[position]) is some(kind)
      and kind < count
  }

  claim board.supply.lots[..count].sum(lot => lot.count * lot.size) <= area_at(pieces, positions)

  if count > 0 {
    lots_are_unpinned_pieces(board, count - 1)
    lot_is_unpinned_pieces(board, count - 1)
  }
}

proof fn lot_is_unpinned_pieces(board: Board, kind: Int) {
  require 0 <= kind < board.stock.kinds.size

  spec (pieces, lot) = (board.puzzle.pieces, board.supply.lots[kind])
  spec positions = board.unpinned_of(kind)
  claim positions.all_distinct(position => position)
  claim every position in positions {
    0 <= position < pieces.size and board.stock.kind_by_shape.get(pieces[position]) == kind
  }

  claim lot.count * lot.size <= area_at(pieces, positions)

  prove lot.is_of(pieces, board.stock.kinds[kind], board.pins, board.tray.open_count())
  prove every position in positions {
    0 <= position < pieces.size and board.stock.kind_by_shape.get(pieces[position]) == kind
  } by {
    shapes.same_as_itself(board.puzzle.handling, pieces[position])
  }

  prove every position in positions { pieces[position].cells.size == lot.size } by {
    shape_has_its_size(board, pieces[position], kind)
  }

  prove area_at(pieces, positions) == positions.size * lot.size
}

proof fn pins_are_no_larger(board: Board, pins: [PlacedPiece]) {
  require every pin in pins { board.puzzle.can_pin(pin) }
  decreases pins.size

  claim puzzles.cells_of(pins).size
    <= area_at(board.puzzle.pieces, pins.map(pin => Int(pin.position)))

  if pins.last() is some(last) {
    earlier = pins[..pins.size - 1]
    pins_are_no_larger(board, earlier)
    puzzles.place_is_no_larger(
      board.puzzle.pieces[last.position],
      board.puzzle.handling,
      last.cells,
    )
  }
}

// The supply and the pins are different pieces of the puzzle's. So if they have enough cells, then
// so do all of its pieces, and a listing only starts where the plain search does.
proof fn supply_is_no_larger(board: Board) {
  spec (puzzle, tray) = (board.puzzle, board.tray)
  claim puzzle.tray.size == tray.size()
  claim tray.pinned_count + board.supply.area <= puzzle.pieces.sum(piece => piece.cells.size)

  pigeonhole(puzzle.tray, cell => cell, tray.cells())
  pigeonhole(tray.cells(), cell => cell, puzzle.tray)

  puzzles.pins_are_apart(puzzle)
  pigeonhole(tray.cells()[..tray.pinned_count], cell => cell, puzzles.cells_of(puzzle.pins))
  pins_are_no_larger(board, puzzle.pins)

  count = board.stock.kinds.size
  lots_are_unpinned_pieces(board, count)
  pinned = puzzle.pins.map(pin => Int(pin.position))
  prove every position in pinned { board.pins.has_piece(position) }
  positions = pinned + board.unpinned_positions(count)
  prove every position in positions { 0 <= position < puzzle.pieces.size }
  some_pieces_are_no_larger(puzzle.pieces, positions)
}
