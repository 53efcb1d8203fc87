// A puzzle's pieces, sorted into kinds. Those of one kind count as the same under the handling, so
// the search only has to choose a kind, however many copies of it there are.
import ./motions { Sameness }
import ./shapes { Shape }

internal type Stock {
  // For each kind, its pieces' positions in the puzzle's list, in order.
  internal readonly kinds: List<List<Size>>,
  // Each way that a piece may face, and that piece's kind.
  internal readonly orientations: Map<Shape, Size>,
}

internal fn Stock.new(pieces: [Shape], handling: Sameness) -> Stock {
  var kinds = List<List<Size>>(), orientations = Map<Shape, Size>()
  for position, piece in pieces {
    if orientations.get(piece) is some(kind) {
      kinds[kind].push(position)
    } else {
      for shape in piece.orientations(handling) { orientations[shape] = kinds.size }
      kinds.push([position])
    }
  }

  Stock { kinds, orientations }
}

// How many pieces may face just as this shape does.
internal fn Stock.count_of(self, shape: Shape) -> Size {
  if @orientations.get(shape) is some(kind) { @kinds[kind].size } else { 0 }
}
