// Spots dead ends in a tray of squares that's being filled with dominoes.
//
// Its answer depends only on the pieces that are laid, so a resumed listing takes the same steps.
import ./boards { Board, Place }
import ./covers { Cover }
import ./pairings { Pairing }
import ./trays { Neighbors }

internal type Lookahead { neighbors: List<Neighbors>, pairing: Pairing }

// Returns none unless the supply only has dominoes that may be turned.
internal fn Lookahead.of(board: Board) -> Lookahead? {
  if board.puzzle.lattice != :square or board.puzzle.handling == :fixed { return none }
  if board.supply.lots.any(lot => lot.count > 0 and lot.size != 2) { return none }

  tray = board.tray
  Lookahead { neighbors: tray.open_neighbors(), pairing: Pairing(tray.pinned_count, tray.size()) }
}

internal fn Lookahead.note_laid(edit self, board: Board, place: Place) {
  if board.is_open(place) { @pairing.cover(place.cells) }
}

internal fn Lookahead.note_taken_back(edit self, board: Board, place: Place) {
  if board.is_open(place) { @pairing.uncover(place.cells) }
}

// Whether the pieces that are laid leave no way to finish.
internal fn Lookahead.sees_dead_end(edit self, cover: Cover) -> Bool {
  @pairing.find_crowd(@neighbors, cover.is_covered) is some(crowd)
    and is_crowd(cover, @neighbors, crowd)
}

// Whether these are empty cells that have too few empty neighbors to share a domino with one each.
fn is_crowd(cover: Cover, neighbors: [Neighbors], cells: [Size]) -> Bool {
  var beside = Set<Size>()
  for cell in cells {
    if cell < cover.board.tray.pinned_count or cover.is_covered[cell] { return false }
    for side in neighbors[cell] {
      if side is some(neighbor) and not cover.is_covered[neighbor] { beside.put(neighbor) }
    }
  }

  beside.size < Set.of(cells).size
}
