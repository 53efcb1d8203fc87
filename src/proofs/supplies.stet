// Why the search can't lay more pieces than the supply has, or cover more cells.
part of boards

// How many of the places are of a kind, and aren't a pin's.
internal spec fn Board.open_count_of(self, places: [Place], kind: Int) -> Int {
  places.count(place => place.kind == kind and @is_open(place))
}

// How many cells the places have, apart from the pins'.
internal spec fn Board.open_area(self, places: [Place]) -> Int {
  places.sum(place => if @is_open(place) { place.cells.size } else { 0 })
}

proof fn supply_is_from_the_stock(board: Board) {
  claim every shape: Shape {
    board.supply.orientations.get(shape)
      == if board.stock.kind_by_shape.get(shape) is some(kind)
          and board.supply.lots[kind].count > 0 {
            some(kind)
          } else {
            none
          }
  }
}

proof fn place_is_as_large(board: Board, shape: Shape, place: Place) {
  require board.takes_place(shape, place)

  claim place.cells.size == shape.cells.size

  cells = board.tray.cells_at(place.cells)
  prove cells.all_distinct(cell => cell)
  prove shape.cells.all_distinct(cell => cell)
  prove every slide: Point {
    if shapes.slides_onto(cells, slide, shape.cells) { cells.size == shape.cells.size }
  } by {
    pigeonhole(cells, cell => lattices.point(cell).minus(slide), lattices.points(shape.cells))
    pigeonhole(shape.cells, cell => lattices.point(cell).plus(slide), lattices.points(cells))
  }
}

proof fn shape_has_its_size(board: Board, shape: Shape, kind: Int) {
  require board.stock.kind_by_shape.get(shape) is some(own) and own == kind

  claim shape.cells.size == board.supply.lots[kind].size

  piece = board.puzzle.pieces[board.stock.kinds[kind][0]]
  prove shapes.are_same(board.puzzle.handling, piece, shape)
  prove every motion: Motion {
    if shapes.takes(motion, piece, shape) { shape.cells.size == piece.cells.size }
  } by {
    prove shape == piece.moved(motion)
  }
}

internal proof fn place_has_its_size(board: Board, place: Place) {
  require board.has_place(place)

  claim place.cells.size == board.supply.lots[place.kind].size

  prove every shape: Shape {
    if board.takes_place(shape, place) { place.cells.size == board.supply.lots[place.kind].size }
  } by {
    place_is_as_large(board, shape, place)
    shape_has_its_size(board, shape, place.kind)
  }
}

// A place that suits the pins has just pinned cells, or none.
internal proof fn place_is_pinned_or_open(board: Board, place: Place) {
  require board.has_place(place), board.suits_pins(place)

  claim every number in place.cells { (number >= board.tray.pinned_count) == board.is_open(place) }

  if not board.is_open(place) {
    pin = board.puzzle.pins[board.pins.by_cell[board.tray.cell(place.cells[0])]]
    cells = board.tray.cells_at(place.cells)
    prove have_same_cells(cells, pin.cells)
    prove every i in 0..cells.size { board.pins.by_cell.has(board.tray.cell(place.cells[i])) }
  }
}

spec fn Board.open_numbers(self, places: [Place]) -> [Size] {
  decreases places.size
  claim result.size == @open_area(places)
  claim every number: Size {
    result.has(number) == any place in places { @is_open(place) and place.cells.has(number) }
  }

  last = places.last() else return []
  earlier = @open_numbers(places[..places.size - 1])
  if @is_open(last) { earlier + last.cells } else { earlier }
}

proof fn open_numbers_are_distinct(board: Board, places: [Place]) {
  require have_no_overlap(places), every place in places { is_rising(place.cells) }
  decreases places.size

  claim board.open_numbers(places).all_distinct(number => number)

  if places.last() is some(last) {
    earlier = places[..places.size - 1]
    open_numbers_are_distinct(board, earlier)
    prove every number in last.cells { not board.open_numbers(earlier).has(number) }
  }
}

internal proof fn start_fits_the_tray(board: Board, laid: [Place]) {
  require board.is_start(laid)

  claim board.open_area(laid) <= board.tray.open_count()
  claim if board.is_cover(laid) { board.open_area(laid) == board.tray.open_count() }

  (from, to) = (board.tray.pinned_count, board.tray.size())
  open_numbers_are_distinct(board, laid)
  numbers = board.open_numbers(laid)
  prove every place in laid {
    every number in place.cells { number < to and (number >= from) == board.is_open(place) }
  } by {
    place_is_pinned_or_open(board, place)
  }

  pigeonhole_in_range(numbers, number => number, from, to)
  if board.is_cover(laid) {
    prove every number in from..to { numbers.has(number) } by { prove is_taken(laid, number) }
    pigeonhole(range_list(from, to), number => number, numbers.map(number => Int(number)))
  }
}

// The cells that the pieces of each kind cover.
spec fn Board.area_of(self, places: [Place], kind: Int) -> Int {
  places.sum(place => if place.kind == kind and @is_open(place) { place.cells.size } else { 0 })
}

proof fn area_goes_by_count(board: Board, places: [Place], kind: Int) {
  require 0 <= kind < board.supply.lots.size, every place in places { board.has_place(place) }
  decreases places.size

  claim board.area_of(places, kind)
    == board.open_count_of(places, kind) * board.supply.lots[kind].size
  claim board.area_of(places, kind) <= board.open_area(places)

  if places.last() is some(last) {
    place_has_its_size(board, last)
    area_goes_by_count(board, places[..places.size - 1], kind)
  }
}

proof fn kinds_make_up_the_area(board: Board, places: [Place], count: Int) {
  require 0 <= count, every place in places { place.kind < count }
  decreases places.size

  claim range_list(0, count).sum(kind => board.area_of(places, kind)) == board.open_area(places)

  if places.last() is some(last) {
    earlier = places[..places.size - 1]
    kinds_make_up_the_area(board, earlier, count)
    sum_differs_at(
      range_list(0, count),
      last.kind,
      kind => board.area_of(places, kind),
      kind => board.area_of(earlier, kind),
    )
  }
}

// The position of the piece that's pinned on a place's first cell.
spec fn Board.pinned_position(self, place: Place) -> Size {
  first = place.cells.first() else return 0
  if first >= @tray.size() { return 0 }
  index = @pins.by_cell.get(@tray.cell(first)) else return 0
  pin = @puzzle.pins.get(index) else return 0
  pin.position
}

proof fn pin_is_in_its_place(board: Board, pin: PlacedPiece, place: Place, number: Size) {
  require board.puzzle.pins.has(pin), board.has_place(place), board.suits_pins(place)
  require place.cells.has(number), pin.cells.has(board.tray.cell(number))

  claim not board.is_open(place) and board.pinned_position(place) == pin.position
  claim board.stock.kinds[place.kind].has(pin.position)

  puzzles.pins_are_apart(board.puzzle)
  cells = board.tray.cells_at(place.cells)
  prove have_same_cells(cells, pin.cells)
  prove pin.cells.has(cells[0]) and board.pins.by_cell.has(cells[0])
  piece = board.puzzle.pieces[pin.position]
  own = Place { cells: place.cells, kind: board.stock.kind_by_shape[piece] }
  pin_has_one_place(board, pin, own, number)
  cells_decide_place(board, own, place)
}

proof fn pins_are_laid_first(board: Board, laid: [Place], kind: Int) {
  require board.is_start(laid), 0 <= kind < board.stock.kinds.size
  require every number in 0..board.tray.pinned_count { is_taken(laid, number) }

  claim board.stock.kinds[kind].count(position => board.pins.has_piece(position))
    <= laid.count(place => place.kind == kind and not board.is_open(place))

  start_has_no_overlap(board, laid)
  puzzles.pins_are_apart(board.puzzle)
  trays.every_cell_has_a_number(board.tray)
  pinned = board.stock.kinds[kind].filter(position => board.pins.has_piece(position))
  places = laid.filter(place => place.kind == kind and not board.is_open(place))
  found = places.map(place => board.pinned_position(place))
  prove every pin in board.puzzle.pins {
    if board.stock.kinds[kind].has(pin.position) { found.has(pin.position) }
  } by {
    prove board.tray.has(pin.cells[0]) and board.pins.by_cell.has(pin.cells[0])
    prove every number in 0..board.tray.size() {
      if board.tray.cell(number) == pin.cells[0] { found.has(pin.position) }
    } by {
      prove number < board.tray.pinned_count and is_taken(laid, number)
      prove every place in laid {
        if place.cells.has(number) { found.has(pin.position) }
      } by {
        pin_is_in_its_place(board, pin, place, number)
        prove place.kind == kind and places.has(place)
      }
    }
  }

  prove pinned.all_distinct(position => position)
  prove every position in pinned { found.has(position) }
  pigeonhole(pinned, position => position, found)
}

internal proof fn start_is_supplied(board: Board, laid: [Place], kind: Int) {
  require board.is_start(laid), 0 <= kind < board.stock.kinds.size

  claim board.open_count_of(laid, kind) <= board.supply.lots[kind].count

  (lot, positions) = (board.supply.lots[kind], board.stock.kinds[kind])
  count = board.open_count_of(laid, kind)
  if laid.find_where(place => board.is_open(place)) is some(at) {
    pins_are_laid_first(board, laid, kind)
    start_is_stocked(board, laid)
    prove count_of_kind(laid, kind)
      == count + laid.count(place => place.kind == kind and not board.is_open(place))

    start_fits_the_tray(board, laid)
    area_goes_by_count(board, laid, kind)
    prove lot.is_of(board.puzzle.pieces, positions, board.pins, board.tray.open_count())
  }
}

internal proof fn next_place_is_supplied(board: Board, laid: [Place], place: Place) {
  require board.is_start(laid), board.can_add(laid, place)

  claim board.is_place_from(place.cells[0], place)

  start_is_supplied(board, laid + [place], place.kind)
}

// The supply has enough cells for a cover, even without a kind that the cover doesn't use.
internal proof fn cover_is_supplied(board: Board, cover: [Place]) {
  require board.is_cover(cover)

  spec lots = board.supply.lots
  claim board.tray.open_count() <= board.supply.area
  claim every kind in 0..lots.size {
    if board.open_count_of(cover, kind) == 0 {
      board.tray.open_count() <= board.supply.area - lots[kind].count * lots[kind].size
    }
  }

  start_fits_the_tray(board, cover)
  kinds_make_up_the_area(board, cover, lots.size)
  left = range_list(0, lots.size)
    .map(kind => lots[kind].count * lots[kind].size - board.area_of(cover, kind))
  prove every kind in 0..lots.size { left[kind] >= 0 } by {
    area_goes_by_count(board, cover, kind)
    start_is_supplied(board, cover, kind)
  }

  prove left.sum() == board.supply.area - board.tray.open_count()
  prove every kind in 0..lots.size {
    if board.open_count_of(cover, kind) == 0 { lots[kind].count * lots[kind].size <= left.sum() }
  } by {
    area_goes_by_count(board, cover, kind)
  }
}
