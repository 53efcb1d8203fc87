// A puzzle in the terms that the search uses: numbered cells, kinds of piece, and the places where
// those can lie.
part proofs/areas, proofs/boards, proofs/pins, proofs/supplies

import ./fillings { PlacedPiece }
import ./lattices { Cell, Point }
import ./layouts { lies_on }
import ./motions { Motion }
import ./pins { Pins }
import ./puzzles { NotAPuzzle, Puzzle, have_same_cells, places_of }
import ./rising { is_rising }
import ./shapes { Shape }
import ./stocks { Stock }
import ./supplies { Supply }
import ./trays { Tray }

internal type Board {
  internal readonly puzzle: Puzzle,
  internal readonly tray: Tray,
  internal readonly stock: Stock,
  internal readonly supply: Supply,
  internal readonly pins: Pins,
}
  claim @puzzle.is_sound() and @stock.is_of(@puzzle.pieces, @puzzle.handling)
  claim @tray.lattice == @puzzle.lattice
  claim every cell: Cell { @tray.has(cell) == @puzzle.tray.has(cell) }
  claim @pins.is_of(@puzzle.pins) and @tray.begins_with(@pins.by_cell)
  claim @supply.is_of(@puzzle.pieces, @stock, @pins, @tray.open_count())
  // A puzzle has just one board, so a bookmark's numbers mean the same in every run.
  claim identical(@tray, Tray(@puzzle.lattice, @puzzle.tray, @pins.by_cell))
  claim identical(@stock, Stock(@puzzle.pieces, @puzzle.handling))
  claim identical(@pins, Pins(@puzzle.pins))
  claim identical(@supply, Supply(@puzzle.pieces, @stock, @pins, @tray.open_count()))

// Somewhere that a piece can lie: the numbers of the cells that it covers, in order, and its kind.
internal data Place { cells: List<Size>, kind: Size }

Place is Ordered

internal fn Board.new(take puzzle: Puzzle) -> Board fails NotAPuzzle {
  claim succeeds == (old puzzle).is_sound()
  claim if succeeds { result.puzzle == old puzzle }

  puzzle.check()
  pins = Pins(puzzle.pins)
  tray = Tray(puzzle.lattice, puzzle.tray, pins.by_cell)
  stock = Stock(puzzle.pieces, puzzle.handling)
  supply = Supply(puzzle.pieces, stock, pins, tray.open_count())
  Board { puzzle, tray, stock, supply, pins }
}

// Whether the supply has too few cells for the tray.
internal fn Board.is_short_of_pieces(self) -> Bool {
  claim every cover: List<Place> {
    if result { not @is_cover(cover) }
  } by {
    if @is_cover(cover) { cover_is_supplied(self, cover) }
  }

  claim result or @tray.size() == 0 or @puzzle.has_enough_cells() by { supply_is_no_larger(self) }

  @supply.area < @tray.open_count()
}

// Whether the place isn't a pin's.
internal fn Board.is_open(self, place: Place) -> Bool {
  place.cells.first() is some(first) and first >= @tray.pinned_count
}

// Returns the places whose first cell has this number, in order. A pinned cell only has its pin's,
// and any other only has those of the supply's pieces.
internal fn Board.places_from(self, first: Size) -> List<Place> {
  proved require first <= @tray.size()

  claim is_rising(result)
    and every place: Place { result.has(place) == @is_place_from(first, place) }

  if first >= @tray.pinned_count { return @open_places_from(first, largest: Int.max_value()) }
  place = @pinned_place(first)
  if place.cells[0] == first { [place] } else { [] }
}

// The most cells that an early place has. It's a domino's, so that laying rows of those never works
// out the places of a larger piece.
const early_size = 2

// Returns the first few of a cell's places, or none of them, without working out any large one.
// They're the small ones that skip no number, since those come before all the others.
internal fn Board.early_places_from(self, first: Size) -> List<Place> {
  proved require first <= @tray.size()

  claim @are_early_places_from(first, result)

  if first < @tray.pinned_count { return [] }
  var places = @open_places_from(first, largest: early_size)
  places.retain(place => place.skips_no_number())
  places
}

fn Place.skips_no_number(self) -> Bool { @cells[@cells.size - 1] - @cells[0] < @cells.size }

// For a cell that isn't pinned, returns those of its places that have at most `largest` cells.
fn Board.open_places_from(self, first: Size, largest: Int) -> List<Place> {
  proved require @tray.pinned_count <= first <= @tray.size()

  claim is_rising(result) and every place: Place {
    result.has(place) == (@is_place_from(first, place) and place.cells.size <= largest)
  }

  var places = List<Place>()
  if first == @tray.size() { return places }

  proof orientations_are_on_the_lattice(self)
  proof supply_is_from_the_stock(self)
  for shape, kind in @supply.orientations {
    invariant every place in places { @has_place(place) and place.cells[0] == first }
    invariant every place: Place {
      places.has(place) == any done: Shape {
        @supply.orientations.has(done)
          and not _rest.has(done)
          and done.size() <= largest
          and @takes_place(done, place)
          and place.cells[0] == first
      }
    }

    invariant places.all_distinct(place => place)

    if shape.size() <= largest and @tray.covered_by(shape, first) is some(cells) {
      place = Place { cells, kind }
      prove every other: Shape {
        if @takes_place(other, place) { other == shape }
      } by {
        layouts.one_shape_lies_on(other, shape, @tray.cells_at(place.cells))
      }

      places.push(place)
    }
  }

  prove every place: Place {
    places.has(place) == (@is_place_from(first, place) and place.cells.size <= largest)
  } by {
    prove every shape: Shape {
      if @takes_place(shape, place) { shape.cells.size == place.cells.size }
    } by {
      place_is_as_large(self, shape, place)
    }

    if @has_place(place) and place.cells[0] == first { open_place_suits_pins(self, place) }
  }

  proof places_give_an_order(places)
  places.sort()
  prove places.all_distinct(place => place)
  prove every place: Place {
    places.has(place) == (@is_place_from(first, place) and place.cells.size <= largest)
  }

  prove is_rising(places)
  places
}

// Returns the place of the pin that has the cell with this number.
internal fn Board.pinned_place(self, number: Size) -> Place {
  proved require number < @tray.pinned_count

  claim @has_place(result) and @suits_pins(result)
  claim every place: Place {
    if @has_place(place) and @suits_pins(place) and place.cells[0] == number { place == result }
  }

  pin = @puzzle.pins[@pins.by_cell[@tray.cell(number)]]
  proof puzzles.pins_are_apart(@puzzle)
  cells = @tray.numbers(pin.cells)
  place = Place { cells, kind: @stock.kind_by_shape[@puzzle.pieces[pin.position]] }
  proof pin_has_one_place(self, pin, place, number)
  place
}

// The claims above are written in these terms.

// Whether a piece of the place's kind can lie there.
internal spec fn Board.has_place(self, place: Place) -> Bool {
  opaque

  claim if result {
    @tray.has_numbers(place.cells) and place.kind < @stock.kinds.size
  }

  any shape: Shape { @takes_place(shape, place) }
}

internal spec fn Board.takes_place(self, shape: Shape, place: Place) -> Bool {
  @stock.kind_by_shape.get(shape) == place.kind and @tray.holds(shape, place.cells)
}

// Whether a place is a pin's, or else is clear of the pins.
internal spec fn Board.suits_pins(self, place: Place) -> Bool {
  opaque

  @puzzle.suits_pins(@tray.cells_at(place.cells))
}

internal spec fn Board.all_suit_pins(self, places: [Place]) -> Bool {
  every place in places { @suits_pins(place) }
}

// Whether the search has to think of a place, when this cell is the first gap.
internal spec fn Board.is_place_from(self, first: Int, place: Place) -> Bool {
  @has_place(place)
    and @suits_pins(place)
    and place.cells[0] == first
    and (first < @tray.pinned_count or @supply.lots[place.kind].count > 0)
}

// Whether these are the first few of those places, in order.
internal spec fn Board.are_early_places_from(self, first: Int, places: [Place]) -> Bool {
  opaque

  claim if result {
    every place in places { @is_place_from(first, place) }
  }

  is_rising(places)
    and (every place in places { @is_place_from(first, place) })
    and every other: Place {
      if @is_place_from(first, other) and not places.has(other) {
        every place in places { place < other }
      }
    }
}

internal spec fn Board.are_all_places_from(self, first: Int, places: [Place]) -> Bool {
  opaque

  every place: Place {
    if @is_place_from(first, place) { places.has(place) }
  }
}

// Whether the search could lay pieces in these places, in this order.
internal spec fn Board.is_start(self, laid: [Place]) -> Bool {
  opaque

  every at in 0..laid.size { @can_add(laid[..at], laid[at]) }
}

// Whether a place covers the first gap, suits the pins, is empty, and has a piece to spare.
internal spec fn Board.can_add(self, laid: [Place], place: Place) -> Bool {
  @has_place(place)
    and @suits_pins(place)
    and (every number in 0..place.cells[0] { is_taken(laid, number) })
    and (every number in place.cells { not is_taken(laid, number) })
    and count_of_kind(laid, place.kind) < @stock.kinds[place.kind].size
}

// Whether they also fill the tray.
internal spec fn Board.is_cover(self, laid: [Place]) -> Bool {
  laid.size > 0 and @is_start(laid) and every number in 0..@tray.size() { is_taken(laid, number) }
}

// Whether no cover starts with these places.
internal spec fn Board.is_dead_end(self, laid: [Place]) -> Bool {
  opaque

  every cover: List<Place> { not @finishes(laid, cover) }
}

internal spec fn Board.finishes(self, laid: [Place], cover: [Place]) -> Bool {
  @is_cover(cover) and laid.size <= cover.size and cover[..laid.size] == laid
}

// Whether the places, in any order, have each of the tray's cells once.
internal spec fn Board.is_split_into(self, places: [Place]) -> Bool {
  places.size > 0
    and (every place in places { @has_place(place) })
    and (every number in 0..@tray.size() { is_taken(places, number) })
    and have_no_overlap(places)
}

internal spec fn have_no_overlap(places: [Place]) -> Bool {
  every later in 0..places.size {
    every earlier in 0..later { share_no_cell(places[earlier], places[later]) }
  }
}

internal spec fn share_no_cell(a: Place, b: Place) -> Bool {
  every number in a.cells { not b.cells.has(number) }
}

internal spec fn Board.is_stocked_for(self, places: [Place]) -> Bool {
  every kind in 0..@stock.kinds.size { count_of_kind(places, kind) <= @stock.kinds[kind].size }
}

// The places in the tray's own coordinates.
internal spec fn Board.layout(self, places: [Place]) -> [[Cell]] {
  opaque

  claim result.size == places.size
    and every i in 0..places.size { result[i] == @tray.cells_at(places[i].cells) }

  places.map(place => @tray.cells_at(place.cells))
}

internal spec fn is_taken(laid: [Place], number: Int) -> Bool {
  any place in laid {
    any other in place.cells { other == number }
  }
}

internal spec fn count_of_kind(laid: [Place], kind: Int) -> Int {
  laid.count(place => place.kind == kind)
}
