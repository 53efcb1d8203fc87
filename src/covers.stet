// A tray that's being covered, one piece at a time.
//
// Each piece covers the first gap, which is the empty cell with the least number. So there's just
// one order in which any filling's pieces can be laid.
import ./boards { Board, Place }

internal type Cover {
  internal readonly board: Board,
  // The places that start at each cell. They're only worked out once that cell has been the first
  // gap, since large pieces in a large tray have too many places to hold.
  options: List<List<Place>?>,
  is_covered: List<Bool>,
  // How many pieces of each kind haven't been laid.
  spare: List<Size>,
  moves: List<Move> = [],
  // The first gap's number, or the tray's size if it's full.
  gap: Size = 0,
}

// A piece was laid in this one of the options at this gap.
data Move { gap: Size, option: Size }

internal fn Cover.new(take board: Board) -> Cover {
  var options = List<List<Place>?>.filled(board.tray.size() + 1, none)
  options[0] = board.places_from(0)
  is_covered = List.filled(board.tray.size(), false)
  spare: List<Size> = board.stock.kinds.map(positions => positions.size)
  Cover { board, options, is_covered, spare }
}

internal fn Cover.is_empty(self) -> Bool { @moves.is_empty() }
internal fn Cover.is_full(self) -> Bool { @gap == @is_covered.size }

// The places that have a piece, in the order in which they were laid.
internal fn Cover.places(self) -> List<Place> {
  @moves.map(move => options_at(@options, move.gap)[move.option])
}

fn options_at(options: [List<Place>?], gap: Size) -> [Place] {
  if options[gap] is some(places) { places } else { panic("the search hasn't been to this cell") }
}

// Returns the first option at the gap, from this one on, that has room and a piece to spare.
internal fn Cover.next_fit(self, from: Size) -> Size? {
  places = options_at(@options, @gap)
  for option in from..places.size {
    if @fits(places[option]) { return option }
  }

  none
}

// Returns the cells of one of the options at the gap.
internal fn Cover.cells_of(self, option: Size) -> List<Size> {
  options_at(@options, @gap)[option].cells
}

// Returns the option at the gap that has these cells, if it has room and a piece to spare.
internal fn Cover.find_fit(self, cells: [Size]) -> Size? {
  options_at(@options, @gap).find_where(place => place.cells == cells and @fits(place))
}

fn Cover.fits(self, place: Place) -> Bool {
  @spare[place.kind] > 0 and not place.cells.any(number => @is_covered[number])
}

internal fn Cover.lay(edit self, option: Size) {
  place = options_at(@options, @gap)[option]
  for number in place.cells { @is_covered[number] = true }
  @spare[place.kind] -= 1
  @moves.push(Move { gap: @gap, option })

  while @gap < @is_covered.size and @is_covered[@gap] { @gap += 1 }
  if @options[@gap] is none { @options[@gap] = @board.places_from(@gap) }
}

// Takes back the last piece, and returns which option it was in.
internal fn Cover.take_back(edit self) -> Size {
  last = @moves.pop() else panic("there's no piece to take back")
  place = options_at(@options, last.gap)[last.option]
  for number in place.cells { @is_covered[number] = false }
  @spare[place.kind] += 1
  @gap = last.gap
  last.option
}
