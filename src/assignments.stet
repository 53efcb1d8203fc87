// Turns a finished cover into a filling, by choosing which piece lies in each place.
part proofs/assignments

import ./boards { Board, Place }
import ./fillings { Filling, PlacedPiece }
import ./lattices { Cell }
import ./layouts { lies_on }
import ./puzzles { are_apart, have_same_cells, places_of }
import ./rising { is_rising }
import ./shapes { Shape }
import ./stocks
import ./trays

// Gives each place a piece. Of each kind, the earliest piece that isn't pinned takes the place that
// comes first.
internal fn filling(board: Board, places: [Place]) -> Filling {
  proved require board.is_cover(places)

  claim result.lattice == board.puzzle.lattice and board.puzzle.is_filled_by(result.pieces)
  claim board.puzzle.are_alike(board.layout(places), places_of(result.pieces))

  var spots = places.map(place => spot_of(board, place))
  proof spots_fill_the_tray(board, places, spots)
  spec unsorted = spots
  spots.sort_with((a, b) => a.cells < b.cells)

  var pieces = with_pieces(board, spots)
  spec given = pieces
  pieces.sort_by(piece => piece.position)
  proof sorting_makes_a_filling(board, spots, given, pieces)
  prove every i in 0..places.size {
    any piece in pieces { piece.cells == unsorted[i].cells }
  } by {
    prove any piece in given { piece.cells == unsorted[i].cells }
  }

  prove every piece in pieces {
    any i in 0..places.size { piece.cells == unsorted[i].cells }
  } by {
    prove any spot in spots { piece.cells == spot.cells }
  }

  proof boards.same_cells_are_alike(board, places, pieces)
  Filling(board.puzzle.lattice, pieces)
}

// A place in the tray's own coordinates.
data Spot { cells: List<Cell>, kind: Size }

fn spot_of(board: Board, place: Place) -> Spot {
  proved require board.has_place(place) and board.suits_pins(place)

  claim has_spot(board, result) and result.kind == place.kind
  claim every cell: Cell {
    result.cells.has(cell) == board.tray.cells_at(place.cells).has(cell)
  }

  var cells = place.cells.map(number => board.tray.cell(number))
  prove cells == board.tray.cells_at(place.cells)
  cells.sort()
  prove every cell: Cell {
    cells.has(cell) == board.tray.cells_at(place.cells).has(cell)
  }

  prove every shape: Shape {
    if board.tray.holds(shape, place.cells) { lies_on(shape, cells) }
  } by {
    layouts.order_does_not_matter(shape, board.tray.cells_at(place.cells), cells)
  }

  prove board.puzzle.suits_pins(cells)
  Spot { cells, kind: place.kind }
}

// Gives each spot in turn its pinned piece, or else the earliest of its kind that's left.
fn with_pieces(board: Board, spots: [Spot]) -> List<PlacedPiece> {
  proved require are_right_spots(board, spots)

  claim result.size == spots.size and result.all_distinct(piece => piece.position)
  claim every i in 0..spots.size {
    result[i].cells == spots[i].cells
      and board.puzzle.allows(result[i])
      and obeys_pins(board, result[i])
  }

  var used = List<Size>.filled(board.stock.kinds.size, 0), pieces = List<PlacedPiece>()
  pieces.reserve(spots.size)
  for at, spot in spots {
    invariant pieces.size == at and used.size == board.stock.kinds.size
    invariant every i in 0..at {
      pieces[i].cells == spots[i].cells
        and board.puzzle.allows(pieces[i])
        and obeys_pins(board, pieces[i])
    }

    invariant pieces.all_distinct(piece => piece.position)
    invariant every piece in pieces {
      board.pins.has_piece(piece.position) or any kind in 0..used.size {
        any n in 0..board.stock.kinds[kind].size {
          n < used[kind] and board.stock.kinds[kind][n] == piece.position
        }
      }
    }

    if board.pins.index_at(spot.cells[0]) is some(index) {
      piece = PlacedPiece { position: board.puzzle.pins[index].position, cells: spot.cells }
      proof pinned_piece_will_do(board, spot, piece, index)
      pieces.push(piece)
      continue
    }

    positions = board.stock.kinds[spot.kind]
    var next = used[spot.kind]
    while board.pins.has_piece(positions[next]) { next += 1 }
    position = positions[next]
    proof stocks.no_piece_is_there_twice(
      board.stock, board.puzzle.pieces, board.puzzle.handling, spot.kind, next,
    )
    piece = PlacedPiece { position, cells: spot.cells }
    proof unpinned_piece_will_do(board, spot, piece)
    pieces.push(piece)
    used[spot.kind] = next + 1
  }

  pieces
}

// The claims above are written in these terms.

// Whether a piece is on each pin's cells if it's that pin's, and otherwise clear of them.
spec fn obeys_pins(board: Board, piece: PlacedPiece) -> Bool {
  opaque

  every pin in board.puzzle.pins {
    if piece.position == pin.position {
      have_same_cells(piece.cells, pin.cells)
    } else {
      are_apart(piece.cells, pin.cells)
    }
  }
}

spec fn has_spot(board: Board, spot: Spot) -> Bool {
  opaque

  claim if result { spot.kind < board.stock.kinds.size and spot.cells.size > 0 }

  is_rising(spot.cells)
    and board.puzzle.suits_pins(spot.cells)
    and (every cell in spot.cells { board.puzzle.tray.has(cell) })
    and any shape: Shape {
      board.stock.kind_by_shape.get(shape) == spot.kind and lies_on(shape, spot.cells)
    }
}

spec fn are_right_spots(board: Board, spots: [Spot]) -> Bool {
  (every spot in spots { has_spot(board, spot) })
    and (every cell in board.puzzle.tray {
      any spot in spots { spot.cells.has(cell) }
    })
    and every later in 0..spots.size {
      every earlier in 0..later { are_apart(spots[earlier].cells, spots[later].cells) }
    }
}
