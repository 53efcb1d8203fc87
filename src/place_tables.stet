// The places that start at each cell, as far as the search has needed them.
//
// Large pieces in a large tray have too many places to hold. So a cell's early places are worked
// out when it first becomes the gap, and the rest only if those won't do. The early ones come first
// among them all, so a place's index never changes.
import ./boards { Board, Place }

// It has one entry for each cell, and a last one for the gap of a full tray.
internal type PlaceTable { entries: List<Entry> }

type Entry = unvisited | early(List<Place>) | all(List<Place>)

internal fn PlaceTable.new(board: Board) -> PlaceTable {
  claim result.is_of(board)

  PlaceTable { entries: List<Entry>.filled(board.tray.size() + 1, :unvisited) }
}

// Returns the places that have been worked out for a gap.
internal fn PlaceTable.at(self, gap: Size) -> [Place] {
  claim result == @known_at(gap)

  match @entries[gap] {
    :unvisited => panic("the search hasn't been to this cell")
    :early(places) | :all(places) => places
  }
}

// Works out a gap's early places, unless it has been visited before.
internal inline fn PlaceTable.visit(edit self, board: Board, gap: Size) {
  proved require @is_of(board)

  claim @is_of(board) and @goes_on_from(old self) and @is_visited(gap)

  if @entries[gap] is :unvisited { @entries[gap] = :early(board.early_places_from(gap)) }
}

internal fn PlaceTable.has_all_at(self, gap: Size) -> Bool {
  gap < @entries.size and @entries[gap] is :all(_)
}

// Works out all of a gap's places.
internal fn PlaceTable.complete(edit self, board: Board, gap: Size) {
  proved require @is_of(board) and @is_visited(gap)

  claim @is_of(board) and @goes_on_from(old self) and @has_all_at(gap)

  places = board.places_from(gap)
  proof boards.early_places_are_a_prefix(board, gap, @known_at(gap), places)
  @entries[gap] = :all(places)
}

// The claims above are written in these terms.

internal spec fn PlaceTable.is_visited(self, gap: Int) -> Bool {
  0 <= gap < @entries.size and @entries[gap] is not :unvisited
}

internal spec fn PlaceTable.known_at(self, gap: Int) -> [Place] {
  entry = @entries.get(gap) else return []
  match entry {
    :unvisited => []
    :early(places) | :all(places) => places
  }
}

internal spec fn PlaceTable.is_of(self, board: Board) -> Bool {
  @entries.size == board.tray.size() + 1 and every gap in 0..@entries.size {
    match @entries[gap] {
      :unvisited => true
      :early(places) => board.are_early_places_from(gap, places)
      :all(places) =>
        board.are_early_places_from(gap, places) and board.are_all_places_from(gap, places)
    }
  }
}

// Whether each place that was known before still is, with the same index.
internal spec fn PlaceTable.goes_on_from(self, before: PlaceTable) -> Bool {
  every gap: Size {
    (@is_visited(gap) or not before.is_visited(gap))
      and before.known_at(gap).size <= @known_at(gap).size
      and every index in 0..before.known_at(gap).size {
        @known_at(gap)[index] == before.known_at(gap)[index]
      }
  }
}
