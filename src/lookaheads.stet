// Spots dead ends in a tray of squares that's being filled with dominoes, and perhaps one module,
// which is a piece of any other size.
//
// Its answer depends only on the pieces that are laid, so a resumed listing takes the same steps.
import ./boards { Board, Place }
import ./covers { Cover }
import ./pairings { Pairing }
import ./supplies { Lot }
import ./trays { Neighbors }

internal type Lookahead {
  neighbors: List<Neighbors>,
  pairing: Pairing,
  // The module's kind, if there is one.
  module: Size?,
  // It's 1 while the module is laid, and otherwise 0.
  modules_laid: Size = 0,
  room: Room,
}

// The module's places whose first cell has this number or a later one. They're worked out from the
// end of the tray, which fills last, and only until one is empty.
type Room { from: Size, places: List<Place> = [] }

// Returns none unless the supply only has dominoes that may be turned, and at most one module.
internal fn Lookahead.of(board: Board) -> Lookahead? {
  if board.puzzle.lattice != :square or board.puzzle.handling == :fixed { return none }

  lots = board.supply.lots
  module = lots.find_where(lot => has_modules(lot))
  if module is some(kind) {
    if lots[kind].count > 1 or lots[kind + 1..].any(lot => has_modules(lot)) { return none }
  }

  tray = board.tray
  Lookahead {
    neighbors: tray.open_neighbors(),
    pairing: Pairing(tray.pinned_count, tray.size()),
    module,
    room: Room { from: tray.size() },
  }
}

fn has_modules(lot: Lot) -> Bool { lot.count > 0 and lot.size != 2 }

internal fn Lookahead.note_laid(edit self, board: Board, place: Place) {
  if not board.is_open(place) { return }
  if place.kind == @module { @modules_laid += 1 }
  @pairing.cover(place.cells)
}

internal fn Lookahead.note_taken_back(edit self, board: Board, place: Place) {
  if not board.is_open(place) { return }
  if place.kind == @module { @modules_laid -= 1 }
  @pairing.uncover(place.cells)
}

// Whether it's plain that the pieces that are laid leave no way to finish. It misses no dead end
// once there are only dominoes left.
internal fn Lookahead.sees_dead_end(edit self, cover: Cover) -> Bool {
  board = cover.board
  if @module is some(kind) {
    size = board.supply.lots[kind].size
    is_needed = board.supply.area - size < board.tray.open_count()

    // The module has to leave the dominoes an even number of cells.
    if (is_needed or @modules_laid > 0) and size % 2 != board.tray.open_count() % 2 { return true }
    if @modules_laid == 0 { return is_needed and not @room.has_empty_place(cover, kind) }
  }

  crowd = @pairing.find_crowd(@neighbors, cover.is_covered) else return false
  is_crowd(cover, @neighbors, crowd)
}

fn Room.has_empty_place(edit self, cover: Cover, kind: Size) -> Bool {
  if @places.any(place => cover.has_room_for(place)) { return true }

  while @from > max(cover.gap, cover.board.tray.pinned_count) {
    @from -= 1
    places = cover.board.places_from(@from).filter(place => place.kind == kind)
    @places.extend(places)
    if places.any(place => cover.has_room_for(place)) { return true }
  }

  false
}

// Whether these are empty cells that have too few empty neighbors to share a domino with one each.
fn is_crowd(cover: Cover, neighbors: [Neighbors], cells: [Size]) -> Bool {
  var beside = Set<Size>()
  for cell in cells {
    if cell < cover.board.tray.pinned_count or cover.is_covered[cell] { return false }
    for side in neighbors[cell] {
      if side is some(neighbor) and not cover.is_covered[neighbor] { beside.put(neighbor) }
    }
  }

  beside.size < Set.of(cells).size
}
