// The pieces that the search can choose from, once it has laid the pins. Copies that there's no
// room for are left out, so nothing that's decided from the supply can depend on them.
import ./pins { Pins }
import ./shapes { Shape }
import ./stocks { Stock }

internal type Supply {
  // One for each kind of piece.
  internal readonly lots: List<Lot>,
  // Each way that a piece of the supply may face, and its kind.
  internal readonly orientations: Map<Shape, Size>,
  // How many cells the pieces have in all.
  internal readonly area: Size,
}

// How many pieces of a kind could be laid, and how many cells each has.
internal data Lot { count: Size, size: Size }

// `room` is the number of cells that aren't pinned.
internal fn Supply.new(pieces: [Shape], stock: Stock, pins: Pins, room: Size) -> Supply {
  lots = stock.kinds.map(positions => {
    size = pieces[positions[0]].cells.size
    unpinned = positions.count(position => not pins.has_piece(position))
    Lot { count: min(unpinned, room / size), size }
  })

  var orientations = Map<Shape, Size>()
  for shape, kind in stock.orientations {
    if lots[kind].count > 0 { orientations[shape] = kind }
  }

  Supply { lots, orientations, area: lots.sum(lot => lot.count * lot.size) }
}
