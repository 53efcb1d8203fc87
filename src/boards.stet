// A puzzle in the terms that the search uses: numbered cells, and kinds of piece.
import ./fillings { Filling, PlacedPiece }
import ./motions { Motion }
import ./puzzles { NotAPuzzle, Puzzle }
import ./stocks { Stock }
import ./trays { Tray }

internal type Board {
  internal readonly puzzle: Puzzle,
  internal readonly tray: Tray,
  internal readonly stock: Stock,
  symmetries: List<Symmetry>,
}

// A motion that the sameness allows, and that takes the tray onto itself.
data Symmetry {
  // The number that each cell goes to.
  images: List<Size>,
  // For each kind, how many pieces could take the places that its own pieces go to.
  stand_ins: List<Size>,
}

// Somewhere that a piece can lie: the numbers of the cells that it covers, in order, and its kind.
internal data Place { cells: List<Size>, kind: Size }

internal fn Board.new(take puzzle: Puzzle) -> Board fails NotAPuzzle {
  puzzle.check()
  tray = Tray(puzzle.lattice, puzzle.tray)
  stock = Stock(puzzle.pieces, puzzle.handling)

  // The first motion moves nothing.
  motions = puzzle.sameness.motions(puzzle.lattice)[1..]
  symmetries = motions.filter_map(motion => symmetry_of(motion, puzzle, tray, stock))
  Board { puzzle, tray, stock, symmetries }
}

fn symmetry_of(motion: Motion, puzzle: Puzzle, tray: Tray, stock: Stock) -> Symmetry? {
  images = try tray.images_under(motion)
  stand_ins: List<Size> =
    stock.kinds.map(positions => stock.count_of(puzzle.pieces[positions[0]].moved(motion)))
  Symmetry { images, stand_ins }
}

// Returns the places whose first cell has this number, in order of their cells.
internal fn Board.places_from(self, first: Size) -> List<Place> {
  var places = List<Place>()
  if first == @tray.size() { return places }

  for shape, kind in @stock.orientations {
    if @tray.covered_by(shape, first) is some(cells) { places.push(Place { cells, kind }) }
  }

  places.sort_with((a, b) => a.cells < b.cells)
  places
}

// Whether a filling that counts as the same has been found already. The search finds fillings in
// order of their places' cells.
internal fn Board.is_repeat(self, places: [Place]) -> Bool {
  if @symmetries.is_empty() { return false }

  layout = places.map(place => place.cells)
  var used = List<Size>.filled(@stock.kinds.size, 0)
  for place in places { used[place.kind] += 1 }
  @symmetries.any(symmetry => symmetry.has_pieces_for(used) and symmetry.moved(layout) < layout)
}

// Whether the image of a filling that uses this many of each kind is itself a filling. No two kinds
// have the same stand-ins, so each can be judged alone.
fn Symmetry.has_pieces_for(self, used: [Size]) -> Bool {
  for kind, count in used {
    if count > @stand_ins[kind] { return false }
  }

  true
}

fn Symmetry.moved(self, layout: [List<Size>]) -> List<List<Size>> {
  var moved = layout.map(cells => cells.map(number => @images[number]))
  for edit cells in moved { cells.sort() }
  moved.sort()
  moved
}

// Gives each place a piece. Of each kind, the earliest piece takes the place that comes first.
internal fn Board.filling(self, places: [Place]) -> Filling {
  var located =
    places.map(place => (place.cells.map(number => @tray.cell(number)).sorted(), place.kind))
  located.sort()

  var used = List<Size>.filled(@stock.kinds.size, 0), pieces = List<PlacedPiece>()
  for (cells, kind) in take located {
    pieces.push(PlacedPiece { position: @stock.kinds[kind][used[kind]], cells })
    used[kind] += 1
  }

  pieces.sort_by(piece => piece.position)
  Filling(@puzzle.lattice, pieces)
}
