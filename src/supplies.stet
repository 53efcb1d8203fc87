// The part of the stock that could go in the cells that aren't pinned. It leaves out the pinned
// pieces, and the copies that those cells couldn't hold.
//
// The places to try and the dead ends to skip are decided from the supply, so that neither a pinned
// piece nor a spare copy adds any work.
import ./pins { Pins }
import ./shapes { Shape }
import ./stocks { Stock }

internal type Supply {
  // One for each kind of piece.
  internal readonly lots: List<Lot>,
  // The shapes to try at each gap, with their kinds. Picking them from the stock each time would
  // make every gap pay for every kind of pinned piece.
  internal readonly orientations: Map<Shape, Size>,
  // How many cells the pieces have in all.
  internal readonly area: Size,
}

// How many pieces of a kind could be laid, and how many cells each has.
internal data Lot { count: Size, size: Size }

// `open_count` is the number of cells that aren't pinned.
internal fn Supply.new(pieces: [Shape], stock: Stock, pins: Pins, open_count: Size) -> Supply {
  claim result.is_of(pieces, stock, pins, open_count)

  var lots = List<Lot>()
  for kind, positions in stock.kinds {
    invariant lots.size == kind and every earlier in 0..kind {
      lots[earlier].is_of(pieces, stock.kinds[earlier], pins, open_count)
    }

    size = pieces[positions[0]].cells.size
    unpinned = positions.count(position => not pins.has_piece(position))
    lots.push(Lot { count: min(unpinned, open_count / size), size })
  }

  var orientations = Map<Shape, Size>()
  for shape, kind in stock.kind_by_shape {
    invariant every other: Shape {
      orientations.get(other) == if _rest.has(other) { none } else { kind_in(lots, stock, other) }
    }

    if lots[kind].count > 0 { orientations[shape] = kind }
  }

  Supply { lots, orientations, area: lots.sum(lot => lot.count * lot.size) }
}

// The claims above are written in these terms.

internal spec fn Supply.is_of(
  self,
  pieces: [Shape],
  stock: Stock,
  pins: Pins,
  open_count: Int,
) -> Bool {
  opaque

  claim if result { @lots.size == stock.kinds.size }

  @lots.size == stock.kinds.size
    and (every kind in 0..@lots.size {
      @lots[kind].is_of(pieces, stock.kinds[kind], pins, open_count)
    })
    and (every shape: Shape { @orientations.get(shape) == kind_in(@lots, stock, shape) })
    and @area == @lots.sum(lot => lot.count * lot.size)
}

internal spec fn Lot.is_of(
  self,
  pieces: [Shape],
  positions: [Size],
  pins: Pins,
  open_count: Int,
) -> Bool {
  positions.size > 0
    and positions[0] < pieces.size
    and @size == pieces[positions[0]].cells.size
    and @size > 0
    and @count == min(positions.count(position => not pins.has_piece(position)), open_count / @size)
}

// A shape's kind, if the supply has any of that.
spec fn kind_in(lots: [Lot], stock: Stock, shape: Shape) -> Size? {
  kind = try stock.kind_by_shape.get(shape)
  if kind < lots.size and lots[kind].count > 0 { kind } else { none }
}
