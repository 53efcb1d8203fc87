// A puzzle's pieces, sorted into kinds. Those of one kind count as the same under the handling, so
// the search only has to choose a kind, however many copies of it there are.
//
// The stock has every piece, even a pinned one. Laying a pin uses up a piece like any other place,
// so the pieces that are left are counted from here. For what the search tries, see supplies.stet.
import ./motions { Sameness }
import ./rising { is_rising }
import ./shapes { Shape, are_same }

internal type Stock {
  // For each kind, its pieces' positions in the puzzle's list, in order.
  internal readonly kinds: List<List<Size>>,
  // The kind of any piece, facing any way that it may.
  internal readonly kind_by_shape: Map<Shape, Size>,
}

internal fn Stock.new(pieces: [Shape], handling: Sameness) -> Stock {
  claim result.is_of(pieces, handling)

  var kinds = List<List<Size>>(), kind_by_shape = Map<Shape, Size>()
  for position, piece in pieces {
    invariant are_kinds_of(kinds, kind_by_shape, pieces, handling, position)

    if kind_by_shape.get(piece) is some(kind) {
      proof shares_its_kind(handling, pieces[kinds[kind][0]], piece)
      kinds[kind].push(position)
    } else {
      proof shapes.same_as_itself(handling, piece)
      prove every shape: Shape {
        if kind_by_shape.has(shape) { not are_same(handling, piece, shape) }
      } by {
        if kind_by_shape.get(shape) is some(kind) and are_same(handling, piece, shape) {
          shapes.same_both_ways(handling, piece, shape)
          shapes.same_in_turn(handling, pieces[kinds[kind][0]], shape, piece)
        }
      }

      spec known = kind_by_shape
      ways = piece.orientations(handling)
      for done, shape in ways {
        invariant every other: Shape {
          kind_by_shape.get(other)
            == if ways[..done].has(other) { some(kinds.size) } else { known.get(other) }
        }

        kind_by_shape[shape] = kinds.size
      }

      kinds.push([position])
    }
  }

  Stock { kinds, kind_by_shape }
}

// How many pieces there are of each kind.
internal fn Stock.counts(self) -> List<Size> { @kinds.map(positions => positions.size) }

internal spec fn Stock.is_of(self, pieces: [Shape], handling: Sameness) -> Bool {
  are_kinds_of(@kinds, @kind_by_shape, pieces, handling, pieces.size)
}

// Whether the first few pieces have been sorted into kinds.
spec fn are_kinds_of(
  kinds: [List<Size>],
  kind_by_shape: Map<Shape, Size>,
  pieces: [Shape],
  handling: Sameness,
  count: Int,
) -> Bool {
  count <= pieces.size
    and (every positions in kinds { positions.size > 0 and is_rising(positions) })
    and (every shape: Shape {
      if kind_by_shape.get(shape) is some(kind) { kind < kinds.size }
    })
    and (every kind in 0..kinds.size {
      every position in kinds[kind] {
        position < count and every shape: Shape {
          (kind_by_shape.get(shape) == kind) == are_same(handling, pieces[position], shape)
        }
      }
    })
    and every position in 0..count {
      kind_by_shape.get(pieces[position]) is some(kind) and kinds[kind].has(position)
    }
}

internal proof fn shares_its_kind(handling: Sameness, a: Shape, b: Shape) {
  require are_same(handling, a, b)

  claim every shape: Shape { are_same(handling, a, shape) == are_same(handling, b, shape) } by {
    shapes.same_both_ways(handling, a, b)
    if are_same(handling, a, shape) { shapes.same_in_turn(handling, b, a, shape) }
  }
}

internal proof fn no_piece_is_there_twice(
  stock: Stock,
  pieces: [Shape],
  handling: Sameness,
  kind: Int,
  at: Int,
) {
  require stock.is_of(pieces, handling),
    0 <= kind < stock.kinds.size,
    0 <= at < stock.kinds[kind].size

  spec position = stock.kinds[kind][at]
  claim every other in 0..stock.kinds.size {
    every n in 0..stock.kinds[other].size {
      if stock.kinds[other][n] == position { other == kind and n == at }
    }
  }
}

internal proof fn same_shapes_have_one_kind(
  stock: Stock,
  pieces: [Shape],
  handling: Sameness,
  a: Shape,
  b: Shape,
) {
  require stock.is_of(pieces, handling), are_same(handling, a, b)

  claim stock.kind_by_shape.get(a) == stock.kind_by_shape.get(b)

  shapes.same_both_ways(handling, a, b)
  if stock.kind_by_shape.get(a) is some(kind) {
    shapes.same_in_turn(handling, pieces[stock.kinds[kind][0]], a, b)
  }

  if stock.kind_by_shape.get(b) is some(kind) {
    shapes.same_in_turn(handling, pieces[stock.kinds[kind][0]], b, a)
  }
}
