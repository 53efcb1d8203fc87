// The pieces that the search can choose from, once it has laid the pins.
import ./pins { Pins }
import ./shapes { Shape }
import ./stocks { Stock }

internal type Supply {
  // How many pieces of each kind aren't pinned.
  internal readonly counts: List<Size>,
  // Each way that one of those may face, and its kind.
  internal readonly orientations: Map<Shape, Size>,
}

internal fn Supply.new(stock: Stock, pins: Pins) -> Supply {
  counts: List<Size> =
    stock.kinds.map(positions => positions.count(position => not pins.has_piece(position)))

  var orientations = Map<Shape, Size>()
  for shape, kind in stock.orientations {
    if counts[kind] > 0 { orientations[shape] = kind }
  }

  Supply { counts, orientations }
}
