// Spots dead ends in a tray of squares that's being filled with dominoes, and perhaps one module,
// which is a piece of any other size.
//
// Its answer depends only on the pieces that are laid, so a resumed listing takes the same steps.
part proofs/lookaheads

import ./boards { Board, Place, is_taken }
import ./connectivity
import ./covers { Cover }
import ./lattices { Lattice, point, points }
import ./layouts { lies_on }
import ./pairings { Pairing }
import ./puzzles
import ./shapes { Shape }
import ./square_neighbors { Neighbors, are_beside, has_neighbors, open_neighbors }
import ./supplies { Lot }

internal type Lookahead { neighbors: List<Neighbors>, pairing: Pairing, module: Module? }

type Module { kind: Size, is_laid: Bool = false, places: LastPlaces }

// The module's places whose first cell has this number or a later one. They're worked out from the
// end of the tray, which fills last, and only until one is empty.
type LastPlaces { from: Size, known: List<Place> = [] }

// Returns none unless the supply only has dominoes that may be turned, and at most one module.
internal fn Lookahead.of(board: Board) -> Lookahead? {
  claim if result is some(lookahead) { lookahead.is_at(board, []) }

  if board.puzzle.lattice != :square or board.puzzle.handling == :fixed { return none }

  lots = board.supply.lots
  tray = board.tray
  var module: Module? = none
  if lots.find_where(lot => has_modules(lot)) is some(kind) {
    if lots[kind].count > 1 or lots[kind + 1..].any(lot => has_modules(lot)) { return none }
    module = Module { kind, places: LastPlaces { from: tray.size() } }
  }

  Lookahead {
    neighbors: open_neighbors(tray),
    pairing: Pairing(tray.pinned_count, tray.size()),
    module,
  }
}

fn has_modules(lot: Lot) -> Bool { lot.count > 0 and lot.size != 2 }

internal fn Lookahead.note_laid(edit self, board: Board, place: Place) {
  claim every laid: List<Place> {
    if (old self).is_at(board, laid) { @is_at(board, laid + [place]) }
  }

  if not board.is_open(place) { return }
  if edit @module is some(module) and module.kind == place.kind { module.is_laid = true }
  @pairing.cover(place.cells)
}

internal fn Lookahead.note_taken_back(edit self, board: Board, place: Place) {
  claim every laid: List<Place> {
    if board.is_start(laid + [place]) and (old self).is_at(board, laid + [place]) {
      @is_at(board, laid)
    }
  } by {
    // There's only one module, so none is laid once it's taken back.
    if (old @module) is some(module) {
      boards.start_is_supplied(board, laid + [place], module.kind)
    }
  }

  if not board.is_open(place) { return }
  if edit @module is some(module) and module.kind == place.kind { module.is_laid = false }
  @pairing.uncover(place.cells)
}

// Whether it's plain that the pieces that are laid leave no way to finish. It misses no dead end
// once there are only dominoes left.
internal fn Lookahead.sees_dead_end(edit self, cover: Cover) -> Bool {
  proved require @is_at(cover.board, cover.laid)

  claim @is_at(cover.board, cover.laid)
  claim if result { cover.board.is_dead_end(cover.laid) }

  board = cover.board
  if edit @module is some(module) {
    kind = module.kind
    size = board.supply.lots[kind].size
    is_needed = board.supply.area - size < board.tray.open_count()

    // The module has to leave the dominoes an even number of cells.
    if (is_needed or module.is_laid) and size % 2 != board.tray.open_count() % 2 {
      proof odd_cells_are_a_dead_end(board, cover.laid, kind)
      return true
    }

    if not module.is_laid {
      if not is_needed or module.places.has_empty(cover, kind) { return false }
      proof no_empty_place_is_a_dead_end(board, cover.laid, kind)
      return true
    }
  }

  proof only_dominoes_are_left(board, cover.laid, @module?.kind)
  crowd = @pairing.find_crowd(@neighbors, cover.is_covered) else return false
  is_crowd(cover, @neighbors, crowd)
}

fn LastPlaces.has_empty(edit self, cover: Cover, kind: Size) -> Bool {
  proved require @is_of(cover.board, kind)

  claim @is_of(cover.board, kind)
  claim result or has_no_empty_place(cover.board, cover.laid, kind)

  if @known.any(place => cover.is_empty_at(place)) { return true }

  while @from > max(cover.gap, cover.board.tray.pinned_count) {
    invariant @is_of(cover.board, kind)
    invariant every place in @known { not is_empty(cover.laid, place) }

    @from -= 1
    places = cover.board.places_from(@from).filter(place => place.kind == kind)
    @known.extend(places)
    if places.any(place => cover.is_empty_at(place)) { return true }
  }

  false
}

// Whether these are empty cells that have too few empty neighbors to share a domino with one each.
fn is_crowd(cover: Cover, neighbors: [Neighbors], cells: [Size]) -> Bool {
  proved require cover.board.puzzle.lattice == :square
    and has_neighbors(cover.board.tray, neighbors)
  proved require has_only_dominoes_left(cover.board, cover.laid)

  claim if result { cover.board.is_dead_end(cover.laid) }

  var beside = Set<Size>()
  for at, cell in cells {
    invariant every done in cells[..at] {
      is_hemmed_in(cover.board, cover.laid, neighbors, done, beside.keys())
    }

    if cell < cover.board.tray.pinned_count or cover.is_covered[cell] { return false }
    for side in 0..4 {
      invariant every done in cells[..at] {
        is_hemmed_in(cover.board, cover.laid, neighbors, done, beside.keys())
      }

      invariant every earlier in 0..side {
        is_among(cover.laid, neighbors[cell][earlier], beside.keys())
      }

      if neighbors[cell][side] is some(neighbor) and not cover.is_covered[neighbor] {
        beside.put(neighbor)
      }
    }
  }

  crowd = Set.of(cells)
  proof crowd_is_a_dead_end(cover.board, cover.laid, neighbors, crowd.keys(), beside.keys())
  beside.size < crowd.size
}

// The claims above are written in these terms.

// Whether it's this board's, and has been told of just these places.
internal spec fn Lookahead.is_at(self, board: Board, laid: [Place]) -> Bool {
  board.puzzle.lattice == :square
    and has_neighbors(board.tray, @neighbors)
    and is_only_module(board, @module?.kind)
    and if @module is some(module) {
      module.is_laid == (board.open_count_of(laid, module.kind) > 0)
        and module.places.is_of(board, module.kind)
    } else {
      true
    }
}

// Whether the supply has one module of this kind, or none, and otherwise just dominoes.
spec fn is_only_module(board: Board, module: Size?) -> Bool {
  opaque

  lots = board.supply.lots
  (if module is some(kind) { kind < lots.size and lots[kind].count == 1 } else { true })
    and every kind in 0..lots.size {
      module == kind or lots[kind].count == 0 or lots[kind].size == 2
    }
}

spec fn LastPlaces.is_of(self, board: Board, kind: Int) -> Bool {
  opaque

  @from <= board.tray.size() and every place: Place {
    if is_open_place_of(board, place, kind) and place.cells[0] >= @from { @known.has(place) }
  }
}

spec fn is_open_place_of(board: Board, place: Place, kind: Int) -> Bool {
  place.kind == kind and board.is_open(place) and board.is_place_from(place.cells[0], place)
}

spec fn is_empty(laid: [Place], place: Place) -> Bool {
  every number in place.cells { not is_taken(laid, number) }
}

spec fn has_no_empty_place(board: Board, laid: [Place], kind: Int) -> Bool {
  every place: Place {
    not (is_open_place_of(board, place, kind) and is_empty(laid, place))
  }
}

// Whether any way to finish would only add pins and dominoes.
spec fn has_only_dominoes_left(board: Board, laid: [Place]) -> Bool {
  opaque

  every cover: List<Place> {
    if board.finishes(laid, cover) {
      every at in laid.size..cover.size {
        not board.is_open(cover[at]) or cover[at].cells.size == 2
      }
    }
  }
}

// Whether a cell is empty and clear of the pins, and has no empty neighbor but these.
spec fn is_hemmed_in(
  board: Board,
  laid: [Place],
  neighbors: [Neighbors],
  cell: Int,
  beside: [Size],
) -> Bool {
  board.tray.pinned_count <= cell < neighbors.size
    and not is_taken(laid, cell)
    and every side in 0..4 { is_among(laid, neighbors[cell][side], beside) }
}

spec fn is_among(laid: [Place], side: Size?, beside: [Size]) -> Bool {
  if side is some(neighbor) { is_taken(laid, neighbor) or beside.has(neighbor) } else { true }
}
