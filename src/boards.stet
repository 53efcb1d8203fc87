// A puzzle in the terms that the search uses: numbered cells, and kinds of piece.
import ./fillings { Filling, PlacedPiece }
import ./puzzles { NotAPuzzle, Puzzle }
import ./stocks { Stock }
import ./trays { Tray }

internal type Board {
  internal readonly puzzle: Puzzle,
  internal readonly tray: Tray,
  internal readonly stock: Stock,
}

// Somewhere that a piece can lie: the numbers of the cells that it covers, in order, and its kind.
internal data Place { cells: List<Size>, kind: Size }

internal fn Board.new(take puzzle: Puzzle) -> Board fails NotAPuzzle {
  puzzle.check()
  tray = Tray(puzzle.lattice, puzzle.tray)
  stock = Stock(puzzle.pieces, puzzle.handling)
  Board { puzzle, tray, stock }
}

// Returns the places whose first cell has this number, in order of their cells.
internal fn Board.places_from(self, first: Size) -> List<Place> {
  var places = List<Place>()
  if first == @tray.size() { return places }

  for shape, kind in @stock.orientations {
    if @tray.covered_by(shape, first) is some(cells) { places.push(Place { cells, kind }) }
  }

  places.sort_with((a, b) => a.cells < b.cells)
  places
}

// Gives each place a piece. Of each kind, the earliest piece takes the place that comes first.
internal fn Board.filling(self, places: [Place]) -> Filling {
  var located =
    places.map(place => (place.cells.map(number => @tray.cell(number)).sorted(), place.kind))
  located.sort()

  var used = List<Size>.filled(@stock.kinds.size, 0), pieces = List<PlacedPiece>()
  for (cells, kind) in take located {
    pieces.push(PlacedPiece { position: @stock.kinds[kind][used[kind]], cells })
    used[kind] += 1
  }

  pieces.sort_by(piece => piece.position)
  Filling(@puzzle.lattice, pieces)
}
