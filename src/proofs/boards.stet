// Why the covers of the tray's numbers match the puzzle's fillings.
part of boards

internal proof fn start_grows(board: Board, laid: [Place], place: Place) {
  spec longer = laid + [place]
  claim board.is_start(longer) == (board.is_start(laid) and board.can_add(laid, place))
  claim every number: Size {
    is_taken(longer, number) == (is_taken(laid, number) or place.cells.has(number))
  }
}

internal proof fn start_has_no_overlap(board: Board, laid: [Place]) {
  require board.is_start(laid)

  claim every place in laid { board.has_place(place) and board.suits_pins(place) }
  claim every later in 0..laid.size {
    every earlier in 0..later {
      every number in laid[later].cells { not laid[earlier].cells.has(number) }
    }
  }
}

internal proof fn orientations_are_on_the_lattice(board: Board) {
  claim every shape: Shape {
    if board.stock.kind_by_shape.has(shape) { shape.lattice == board.puzzle.lattice }
  } by {
    if board.stock.kind_by_shape.get(shape) is some(kind) {
      prove shapes.are_same(
        board.puzzle.handling,
        board.puzzle.pieces[board.stock.kinds[kind][0]],
        shape,
      )
    }
  }
}

internal proof fn places_are_ordered(a: Place, b: Place, c: Place) {
  claim (a < b) == (a.cells < b.cells or (a.cells == b.cells and a.kind < b.kind))
  claim not (a < b and b < a) and (a < b or b < a or a == b)
  claim if a < b and b < c { a < c }
}

internal proof fn places_give_an_order(places: [Place]) {
  claim is_strict_weak_order(places, (a, b) => a < b)
}

internal proof fn cover_is_a_split(board: Board, laid: [Place]) {
  require board.is_cover(laid)

  claim board.is_split_into(laid) and is_rising(laid) and board.is_stocked_for(laid)
  claim board.all_suit_pins(laid)

  start_has_no_overlap(board, laid)
  start_is_stocked(board, laid)
  prove every later in 0..laid.size {
    every earlier in 0..later { laid[earlier] < laid[later] }
  } by {
    first = laid[later].cells[0]

    prove not is_taken(laid[..earlier], first)
  }
}

proof fn start_is_stocked(board: Board, laid: [Place]) {
  require board.is_start(laid)
  decreases laid.size

  claim board.is_stocked_for(laid)

  if laid.last() is some(last) {
    earlier = laid[..laid.size - 1]
    start_is_stocked(board, earlier)
  }
}

internal proof fn sorted_split_is_a_cover(board: Board, places: [Place]) {
  require board.is_split_into(places), are_sorted(places)

  claim is_rising(places)
  claim if board.is_stocked_for(places) and board.all_suit_pins(places) { board.is_cover(places) }

  prove every later in 0..places.size {
    every earlier in 0..later {
      places[earlier].cells[0] < places[later].cells[0] and places[earlier] < places[later]
    }
  }

  if board.is_stocked_for(places) and board.all_suit_pins(places) {
    prove every at in 0..places.size { board.can_add(places[..at], places[at]) } by {
      place = places[at]
      prove every number in 0..place.cells[0] { is_taken(places[..at], number) } by {
        prove is_taken(places, number)
      }
    }
  }
}

internal spec fn are_sorted(places: [Place]) -> Bool {
  every later in 0..places.size {
    every earlier in 0..later { not (places[later] < places[earlier]) }
  }
}

// No two places have just the same cells.
internal proof fn cells_decide_place(board: Board, a: Place, b: Place) {
  require board.has_place(a), board.has_place(b), a.cells == b.cells

  claim a == b

  orientations_are_on_the_lattice(board)
  prove every shape_a: Shape {
    every shape_b: Shape {
      if board.takes_place(shape_a, a) and board.takes_place(shape_b, b) { a == b }
    }
  } by {
    layouts.one_shape_lies_on(shape_a, shape_b, board.tray.cells_at(a.cells))
  }
}

internal proof fn members_decide_order(a: [Place], b: [Place]) {
  require is_rising(a),
    is_rising(b),
    every place in a { b.has(place) },
    every place in b { a.has(place) }

  claim a == b

  same_members_sorted(a, b, (x, y) => x < y)
}

internal proof fn layout_has_the_tray(board: Board, places: [Place]) {
  require board.is_split_into(places)

  claim layouts.make_up(board.layout(places), board.tray.cells())

  layout = board.layout(places)
  prove every i in 0..places.size {
    every cell in layout[i] { board.tray.cells().has(cell) }
  }
}

internal spec fn Board.has_cells(self, place: Place, piece: PlacedPiece) -> Bool {
  every cell: Cell {
    piece.cells.has(cell) == @tray.cells_at(place.cells).has(cell)
  }
}

internal proof fn same_cells_are_alike(board: Board, places: [Place], placed: [PlacedPiece]) {
  require every piece in placed { board.puzzle.allows(piece) }
  require every place in places {
    any piece in placed { board.has_cells(place, piece) }
  }

  require every piece in placed {
    any place in places { board.has_cells(place, piece) }
  }

  claim board.puzzle.are_alike(board.layout(places), places_of(placed))

  (still, nowhere) = (Motion.identity(board.puzzle.lattice), Point { x: 0, y: 0, z: 0 })
  (a, b) = (board.layout(places), places_of(placed))
  prove every i in 0..a.size {
    every j in 0..b.size {
      if board.has_cells(places[i], placed[j]) { layouts.maps(still, nowhere, a[i], b[j]) }
    }
  } by {
    prove every cell in b[j] { board.puzzle.lattice.has(cell) }
    layouts.stillness_keeps_cells(board.puzzle.lattice, a[i], b[j])
  }

  prove every i in 0..a.size {
    any j in 0..b.size { layouts.maps(still, nowhere, a[i], b[j]) }
  }

  prove every j in 0..b.size {
    any i in 0..a.size { layouts.maps(still, nowhere, a[i], b[j]) }
  }

  prove layouts.maps_all(still, nowhere, a, b) and board.puzzle.sameness.allows(still)
}

// Every filling is one of the covers that the search goes through.
internal proof fn filling_has_a_cover(board: Board, placed: List<PlacedPiece>) {
  require board.puzzle.tray.size > 0, board.puzzle.is_filled_by(placed)

  claim any cover: List<Place> {
    board.is_cover(cover) and board.puzzle.are_alike(board.layout(cover), places_of(placed))
  }

  places = placed.map(piece => board.place_of(piece))
  prove every i in 0..placed.size { board.is_place_of(places[i], placed[i]) } by {
    piece_has_a_place(board, placed[i])
  }

  places_split_the_tray(board, places, placed)
  places_are_stocked(board, places, placed)
  places_suit_pins(board, places, placed)

  cover = in_order(places)
  prove board.is_split_into(cover) and board.is_stocked_for(cover) and board.all_suit_pins(cover)
  sorted_split_is_a_cover(board, cover)
  same_cells_are_alike(board, cover, placed)
}

spec fn in_order(places: [Place]) -> [Place] {
  opaque

  claim is_permutation(result, places) and result.size == places.size and are_sorted(result) by {
    places_give_an_order(places)
  }

  places.sorted()
}

spec fn Board.place_of(self, piece: PlacedPiece) -> Place {
  shape = @puzzle.pieces.get(piece.position) else return Place { cells: [], kind: 0 }
  Place {
    cells: @tray.numbers_of(piece.cells, @tray.size()),
    kind: @stock.kind_by_shape.get(shape) else 0,
  }
}

spec fn Board.is_place_of(self, place: Place, piece: PlacedPiece) -> Bool {
  @has_place(place) and @has_cells(place, piece) and @stock.kinds[place.kind].has(piece.position)
}

proof fn piece_has_a_place(board: Board, piece: PlacedPiece) {
  require board.puzzle.allows(piece)

  claim board.is_place_of(board.place_of(piece), piece)

  place = board.place_of(piece)
  prove piece.cells.size > 0 and board.tray.has(piece.cells[0])
  trays.every_cell_has_a_number(board.tray)
  prove board.tray.has_numbers(place.cells)
  trays.cells_go_by_number(board.tray, place.cells)
  prove board.has_cells(place, piece)
  prove board.stock.kinds[place.kind].has(piece.position)
  prove every shape: Shape {
    if shapes.are_same(board.puzzle.handling, board.puzzle.pieces[piece.position], shape)
        and lies_on(shape, piece.cells) {
      board.takes_place(shape, place)
    }
  } by {
    layouts.order_does_not_matter(shape, piece.cells, board.tray.cells_at(place.cells))
  }
}

proof fn places_split_the_tray(board: Board, places: [Place], placed: [PlacedPiece]) {
  require board.puzzle.tray.size > 0, board.puzzle.is_filled_by(placed), places.size == placed.size
  require every i in 0..placed.size { board.is_place_of(places[i], placed[i]) }

  claim board.is_split_into(places)

  prove every i in 0..places.size {
    every number in 0..board.tray.size() {
      placed[i].cells.has(board.tray.cell(number)) == places[i].cells.has(number)
    }
  } by {
    trays.cells_go_by_number(board.tray, places[i].cells)
  }

  prove any piece in placed { piece.cells.has(board.puzzle.tray[0]) }
  prove every number in 0..board.tray.size() { is_taken(places, number) } by {
    prove board.puzzle.tray.has(board.tray.cell(number))
    prove any i in 0..places.size { places[i].cells.has(number) }
  }

  prove have_no_overlap(places)
}

proof fn places_are_stocked(board: Board, places: [Place], placed: [PlacedPiece]) {
  require board.puzzle.is_filled_by(placed), places.size == placed.size
  require every i in 0..placed.size { board.is_place_of(places[i], placed[i]) }

  claim board.is_stocked_for(places)

  prove every kind in 0..board.stock.kinds.size {
    count_of_kind(places, kind) <= board.stock.kinds[kind].size
  } by {
    used = positions_of_kind(places, placed, kind, places.size)
    pigeonhole(used, position => position, board.stock.kinds[kind])
  }
}

// The positions of the pieces in those of the first few places that are of one kind.
spec fn positions_of_kind(places: [Place], placed: [PlacedPiece], kind: Int, count: Int) -> [Size] {
  decreases count
  claim if 0 <= count <= places.size and places.size == placed.size {
    result.size == count_of_kind(places[..count], kind)
      and (every position in result {
        any i in 0..count { places[i].kind == kind and placed[i].position == position }
      })
      and (not placed.all_distinct(piece => piece.position)
        or result.all_distinct(position => position))
  }

  if not (0 < count <= places.size and places.size == placed.size) { return [] }
  earlier = positions_of_kind(places, placed, kind, count - 1)
  if places[count - 1].kind == kind { earlier + [placed[count - 1].position] } else { earlier }
}

internal proof fn early_places_are_a_prefix(
  board: Board,
  first: Int,
  early: [Place],
  all: [Place],
) {
  require board.are_early_places_from(first, early), is_rising(all)
  require every place: Place { all.has(place) == board.is_place_from(first, place) }

  claim early.size <= all.size and all[..early.size] == early

  rest = all.filter(place => not early.has(place))
  prove is_rising(rest)
  members_decide_order(early + rest, all)
}
