// A tray that's being covered, one piece at a time.
//
// Each piece covers the first gap, which is the empty cell with the least number. So there's just
// one order in which any filling's pieces can be laid.
//
// The places that start at a gap come in order, and an index is a position among those.
import ./boards { Board, Place, count_of_kind, is_taken }
import ./place_tables { PlaceTable }
import ./rising { is_rising }

internal type Cover {
  internal readonly board: Board,
  internal readonly by_gap: PlaceTable,
  internal readonly is_covered: List<Bool>,
  // How many of the stock's pieces of each kind haven't been laid.
  spare: List<Size>,
  moves: List<Move> = [],
  // The first gap's number, or the tray's size if it's full.
  internal readonly gap: Size = 0,
  internal readonly laid: ProofOnly<List<Place>> = proof_only([]),
}
  // All of it follows from the places that have been laid.
  claim @board.is_start(@laid) and are_moves(@by_gap, @moves, @laid)
  claim @by_gap.is_of(@board) and @by_gap.is_visited(@gap) and @gap <= @board.tray.size()
  claim @is_covered.size == @board.tray.size() and @spare.size == @board.stock.kinds.size
  claim every number in 0..@is_covered.size { @is_covered[number] == is_taken(@laid, number) }
  claim every kind in 0..@spare.size {
    @spare[kind] == @board.stock.kinds[kind].size - count_of_kind(@laid, kind)
  }
  claim every number in 0..@gap { @is_covered[number] }
  claim @gap == @is_covered.size or not @is_covered[@gap]

// A piece was laid in the place that has this index, among those at this gap.
data Move { gap: Size, index: Size }

internal fn Cover.new(take board: Board) -> Cover {
  claim identical(result.board, old board) and result.laid == []

  var by_gap = PlaceTable(board)
  by_gap.visit(board, 0)
  is_covered = List.filled(board.tray.size(), false)
  spare = board.stock.counts()
  Cover { board, by_gap, is_covered, spare }
}

internal fn Cover.is_empty(self) -> Bool {
  claim result == (@laid.size == 0)

  @moves.is_empty()
}

internal fn Cover.is_full(self) -> Bool {
  claim if @laid.size > 0 { result == @board.is_cover(@laid) }

  @gap == @is_covered.size
}

// The places that have a piece, in the order in which they were laid.
internal fn Cover.places(self) -> List<Place> {
  claim result == @laid

  @moves.map(move => @by_gap.at(move.gap)[move.index])
}

// Returns the first index, from this one on, whose place is empty and has a piece to spare.
internal inline fn Cover.index_to_lay(edit self, from: Size) -> Size? {
  claim @goes_on_from(old self)
  claim if result is some(index) { from <= index and @can_lay(index) }
  claim every index in from..(result else @gap_places().size) { not @can_lay(index) }
  claim every place: Place {
    if result is none and @board.can_add(@laid, place) { @gap_places().has(place) }
  } by {
    no_place_is_missing(self)
  }

  if @known_index_to_lay(from) is some(index) { return index }
  if @by_gap.has_all_at(@gap) { return none }
  @by_gap.complete(@board, @gap)
  @known_index_to_lay(from)
}

fn Cover.known_index_to_lay(self, from: Size) -> Size? {
  claim if result is some(index) { from <= index and @can_lay(index) }
  claim every index in from..(result else @gap_places().size) { not @can_lay(index) }

  places = @by_gap.at(@gap)
  for index in from..places.size {
    if @can_take(places[index]) { return index }
  }

  none
}

internal fn Cover.place_at(self, index: Size) -> read Place {
  claim index < @gap_places().size and result == @gap_places()[index]

  @by_gap.at(@gap)[index]
}

// Returns the index of the place that has these cells, if it's empty and has a piece to spare.
internal fn Cover.index_of(edit self, cells: [Size]) -> Size? {
  claim @goes_on_from(old self)
  claim if result is some(index) { @can_lay(index) and @gap_places()[index].cells == cells }
  claim every place: Place {
    if @board.can_add(@laid, place) and place.cells == cells {
      result is some(index) and @gap_places()[index] == place
    }
  } by {
    if result is some(index) {
      boards.cells_decide_place(@board, place, @gap_places()[index])
    }
  }

  var index = try @index_to_lay(0)
  while @place_at(index).cells != cells {
    invariant @goes_on_from(old self) and @can_lay(index)
    invariant every earlier in 0..index {
      not (@can_lay(earlier) and @gap_places()[earlier].cells == cells)
    }

    index = try @index_to_lay(index + 1)
  }

  index
}

fn Cover.can_take(self, place: Place) -> Bool {
  proved require @board.has_place(place) and @board.suits_pins(place) and place.cells[0] == @gap

  claim result == @board.can_add(@laid, place)

  @spare[place.kind] > 0 and @is_empty_at(place)
}

internal fn Cover.is_empty_at(self, place: Place) -> Bool {
  claim result == every number in place.cells { not is_taken(@laid, number) }

  not place.cells.any(number => @is_covered[number])
}

internal fn Cover.lay(edit self, index: Size) {
  proved require @can_lay(index)

  claim identical(@board, old @board) and @laid == old @laid + [(old self).gap_places()[index]]

  place = @by_gap.at(@gap)[index]
  proof boards.start_grows(@board, @laid, place)
  @laid = proof_only(@laid + [place])
  mark(edit @is_covered, place.cells, true)
  @spare[place.kind] -= 1
  @moves.push(Move { gap: @gap, index })

  while @gap < @is_covered.size and @is_covered[@gap] {
    invariant @gap <= @is_covered.size and every number in 0..@gap { @is_covered[number] }

    @gap += 1
  }

  @by_gap.visit(@board, @gap)
}

// Takes back the last piece, and returns its place's index.
internal fn Cover.take_back(edit self) -> Size {
  claim identical(@board, old @board)
    and @can_lay(result)
    and old @laid == @laid + [@gap_places()[result]]

  last = @moves.pop() else panic("there's no piece to take back")
  place = @by_gap.at(last.gap)[last.index]
  @laid = proof_only(@laid[..@laid.size - 1])
  proof boards.start_grows(@board, @laid, place)
  mark(edit @is_covered, place.cells, false)
  @spare[place.kind] += 1
  @gap = last.gap
  last.index
}

fn mark(edit is_covered: [Bool], numbers: [Size], value: Bool) {
  claim every at in 0..is_covered.size {
    is_covered[at] == if numbers.has(at) { value } else { (old is_covered)[at] }
  }

  for number in numbers { is_covered[number] = value }
}

// The claims above are written in these terms.

// Whether all that has changed is that more of the places at the gap may have been worked out.
internal spec fn Cover.goes_on_from(self, before: Cover) -> Bool {
  identical(@board, before.board)
    and @laid == before.laid
    and before.gap_places().size <= @gap_places().size
    and every index in 0..before.gap_places().size {
      @gap_places()[index] == before.gap_places()[index]
    }
}

// The places at the gap that have been worked out.
internal spec fn Cover.gap_places(self) -> [Place] { @by_gap.known_at(@gap) }

internal spec fn Cover.can_lay(self, index: Int) -> Bool {
  0 <= index < @gap_places().size and @board.can_add(@laid, @gap_places()[index])
}

// The gap's places are in order. A place that could come next is among them, or else comes after
// them all.
internal proof fn no_place_is_missing(cover: Cover) {
  claim is_rising(cover.gap_places())
  claim every place: Place {
    if cover.board.can_add(cover.laid, place) and not cover.gap_places().has(place) {
      not cover.by_gap.has_all_at(cover.gap) and every known in cover.gap_places() { known < place }
    }
  } by {
    if cover.board.can_add(cover.laid, place) {
      boards.next_place_is_supplied(cover.board, cover.laid, place)
    }
  }
}

spec fn are_moves(by_gap: PlaceTable, moves: [Move], laid: [Place]) -> Bool {
  moves.size == laid.size and every at in 0..moves.size {
    by_gap.is_visited(moves[at].gap)
      and moves[at].index < by_gap.known_at(moves[at].gap).size
      and by_gap.known_at(moves[at].gap)[moves[at].index] == laid[at]
  }
}
