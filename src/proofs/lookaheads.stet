// Why there's no way to finish from a dead end that the lookahead sees.
part of lookaheads

// A cover's place is in the supply, and has no cell of those before it.
proof fn later_place_is_empty(board: Board, laid: [Place], cover: [Place], at: Int) {
  require board.finishes(laid, cover), laid.size <= at < cover.size

  claim board.is_place_from(cover[at].cells[0], cover[at]) and is_empty(laid, cover[at])

  boards.next_place_is_supplied(board, cover[..at], cover[at])
}

proof fn others_are_dominoes(board: Board, cover: [Place], module: Size?) {
  require board.is_cover(cover), is_only_module(board, module)

  claim every at in 0..cover.size {
    board.has_place(cover[at])
      and if board.is_open(cover[at]) and module != cover[at].kind {
        cover[at].cells.size == 2
      } else {
        true
      }
  } by {
    later_place_is_empty(board, cover[..0], cover, at)
    boards.place_has_its_size(board, cover[at])
  }
}

proof fn only_dominoes_are_left(board: Board, laid: [Place], module: Size?) {
  require is_only_module(board, module)
  require if module is some(kind) { board.open_count_of(laid, kind) > 0 } else { true }

  claim has_only_dominoes_left(board, laid)

  prove every cover: List<Place> {
    if board.finishes(laid, cover) {
      every at in laid.size..cover.size {
        not board.is_open(cover[at]) or cover[at].cells.size == 2
      }
    }
  } by {
    others_are_dominoes(board, cover, module)
    if module is some(kind) { boards.start_is_supplied(board, cover, kind) }
  }
}

// Whether the dominoes have too few cells by themselves.
spec fn needs_module(board: Board, kind: Int) -> Bool {
  0 <= kind < board.supply.lots.size
    and board.supply.area - board.supply.lots[kind].size < board.tray.open_count()
}

proof fn no_empty_place_is_a_dead_end(board: Board, laid: [Place], kind: Size) {
  require is_only_module(board, kind), needs_module(board, kind)
  require board.open_count_of(laid, kind) == 0, has_no_empty_place(board, laid, kind)

  claim board.is_dead_end(laid)

  prove every cover: List<Place> { not board.finishes(laid, cover) } by {
    if board.finishes(laid, cover) {
      boards.cover_is_supplied(board, cover)
      prove board.open_count_of(cover, kind) > 0
      prove every at in 0..cover.size { not (cover[at].kind == kind and board.is_open(cover[at])) }
    }
  }
}

proof fn area_is_of_pairs(board: Board, places: [Place], kind: Int, size: Int) {
  require every place in places {
    not board.is_open(place) or place.cells.size == if place.kind == kind { size } else { 2 }
  }

  decreases places.size

  claim board.open_area(places)
    == size * board.open_count_of(places, kind)
      + 2 * places.count(place => place.kind != kind and board.is_open(place))

  if places.size > 0 {
    area_is_of_pairs(board, places[..places.size - 1], kind, size)
  }
}

proof fn odd_cells_are_a_dead_end(board: Board, laid: [Place], kind: Size) {
  require is_only_module(board, kind),
    needs_module(board, kind) or board.open_count_of(laid, kind) > 0
  require kind < board.supply.lots.size,
    board.supply.lots[kind].size % 2 != board.tray.open_count() % 2

  claim board.is_dead_end(laid)

  size = board.supply.lots[kind].size
  prove every cover: List<Place> { not board.finishes(laid, cover) } by {
    if board.finishes(laid, cover) {
      boards.cover_is_supplied(board, cover)
      boards.start_is_supplied(board, cover, kind)
      others_are_dominoes(board, cover, kind)
      prove every place in cover {
        if place.kind == kind { place.cells.size == size }
      } by {
        boards.place_has_its_size(board, place)
      }

      area_is_of_pairs(board, cover, kind, size)
      boards.start_fits_the_tray(board, cover)
    }
  }
}

proof fn domino_joins_neighbors(
  board: Board,
  neighbors: [Neighbors],
  place: Place,
  a: Size,
  b: Size,
) {
  require board.puzzle.lattice == :square, has_neighbors(board.tray, neighbors)
  require board.has_place(place),
    board.is_open(place),
    place.cells == [a, b] or place.cells == [b, a]

  claim a < neighbors.size and any side in 0..4 { neighbors[a][side] == b }

  (from, to) = (board.tray.cell(a), board.tray.cell(b))
  cells = board.tray.cells_at(place.cells)
  boards.orientations_are_on_the_lattice(board)
  prove every shape: Shape {
    if board.takes_place(shape, place) {
      connectivity.is_one_piece(:square, points(cells)) and from.z == to.z
    }
  } by {
    puzzles.place_is_a_shape(shape, cells)
  }

  prove from != to
    and (points(cells) == [point(from), point(to)] or points(cells) == [point(to), point(from)])
  if not Lattice.square.touch(point(from), point(to)) {
    connectivity.spreads_through_piece(:square, points(cells), [point(from)])
  }

  prove Lattice.square.touch(point(from), point(to)) and from.z == to.z
  prove board.tray.pinned_count <= b < board.tray.size() and are_beside(board.tray, a, neighbors[a])
}

// The index of the place that has a cell.
spec fn index_over(cover: [Place], cell: Size) -> Int {
  cover.find_where(place => place.cells.has(cell)) else 0
}

// The other half of the domino that's on a cell.
spec fn partner(cover: [Place], cell: Size) -> Size {
  opaque

  place = cover.get(index_over(cover, cell)) else return cell
  if place.cells.size != 2 { return cell }
  if place.cells[0] == cell { place.cells[1] } else { place.cells[0] }
}

proof fn partner_is_beside(
  board: Board,
  laid: [Place],
  cover: List<Place>,
  neighbors: [Neighbors],
  cell: Size,
  beside: [Size],
) {
  require board.puzzle.lattice == :square, has_neighbors(board.tray, neighbors)
  require board.finishes(laid, cover), has_only_dominoes_left(board, laid)
  require is_hemmed_in(board, laid, neighbors, cell, beside)

  claim beside.has(partner(cover, cell)) and partner(cover, partner(cover, cell)) == cell

  prove is_taken(cover, cell)

  at = index_over(cover, cell)
  place = cover[at]
  prove place.cells.has(cell) and at >= laid.size
  later_place_is_empty(board, laid, cover, at)
  boards.place_is_pinned_or_open(board, place)

  // The cell is empty and isn't pinned, so what covers it is a domino.
  other = partner(cover, cell)
  prove place.cells.size == 2 and board.is_open(place)
  prove place.cells == [cell, other] or place.cells == [other, cell]
  domino_joins_neighbors(board, neighbors, place, cell, other)
  prove place.cells.has(other) and not is_taken(laid, other)
  boards.cover_is_a_split(board, cover)
  prove index_over(cover, other) == at
}

// Each cell of the crowd would need a neighbor of its own.
proof fn crowd_is_a_dead_end(
  board: Board,
  laid: [Place],
  neighbors: [Neighbors],
  crowd: [Size],
  beside: [Size],
) {
  require board.puzzle.lattice == :square, has_neighbors(board.tray, neighbors)
  require has_only_dominoes_left(board, laid), crowd.all_distinct(cell => cell)
  require every cell in crowd { is_hemmed_in(board, laid, neighbors, cell, beside) }

  claim if beside.size < crowd.size { board.is_dead_end(laid) }

  prove every cover: List<Place> {
    if board.finishes(laid, cover) { crowd.size <= beside.size }
  } by {
    prove every cell in crowd {
      beside.has(partner(cover, cell)) and partner(cover, partner(cover, cell)) == cell
    } by {
      partner_is_beside(board, laid, cover, neighbors, cell, beside)
    }

    pigeonhole(crowd, cell => partner(cover, cell), beside)
  }
}
