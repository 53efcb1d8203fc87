// The room that cells take up.
import ./lattices { Cell, Lattice, Point, point, points }

// A number of cells along each of x, y and z. For hexagons it's a parallelogram, and for triangles
// it's a parallelogram of rhombi. Every flat shape has a depth of 1.
pub data BoundingBox { width: Size, height: Size, depth: Size = 1 }

// Whether another box fits inside this one without being turned.
pub fn BoundingBox.holds(self, other: BoundingBox) -> Bool {
  other.width <= @width and other.height <= @height and other.depth <= @depth
}

// Returns how many cells the box has, or none if that's too many for an Int.
internal fn BoundingBox.capacity(self, lattice: Lattice) -> Int? {
  claim if result is some(count) { count == @cell_count(lattice) }
  claim if result is none and @depth > 0 { @cell_count(lattice) > Int.max_value() }

  (try @width.checked_mul(@height)).checked_mul(@cells_per_place(lattice))
}

// How many of the box's cells have any one x and y.
internal fn BoundingBox.cells_per_place(self, lattice: Lattice) -> Size {
  match lattice {
    :square | :hexagonal => 1
    :triangular => 2
    :cubic => @depth
  }
}

// The least and greatest coordinates of some cells.
internal data Span { low: Cell, high: Cell }

internal fn Span.of(cells: [Cell]) -> Span {
  claim result.just_covers(points(cells))

  var span = Span { low: cells[0], high: cells[0] }
  for cell in cells { span = span.including(cell) }
  span
}

internal fn Span.including(self, cell: Cell) -> Span {
  Span {
    low: Cell(min(@low.x, cell.x), min(@low.y, cell.y), min(@low.z, cell.z)),
    high: Cell(max(@high.x, cell.x), max(@high.y, cell.y), max(@high.z, cell.z)),
  }
}

// A triangle's z says which way it points and not where it is, so it's left out here and below.
internal fn Span.has(self, lattice: Lattice, cell: Cell) -> Bool {
  @low.x <= cell.x <= @high.x
    and @low.y <= cell.y <= @high.y
    and (lattice != :cubic or @low.z <= cell.z <= @high.z)
}

internal fn Span.box(self, lattice: Lattice) -> BoundingBox {
  BoundingBox {
    width: @high.x - @low.x + 1,
    height: @high.y - @low.y + 1,
    depth: if lattice == :cubic { @high.z - @low.z + 1 } else { 1 },
  }
}

// Whether this is the smallest span that has all of the points.
internal spec fn Span.just_covers(self, places: [Point]) -> Bool {
  (every at in places {
    @low.x <= at.x <= @high.x and @low.y <= at.y <= @high.y and @low.z <= at.z <= @high.z
  })
    and places.any(at => at.x == @low.x)
    and places.any(at => at.x == @high.x)
    and places.any(at => at.y == @low.y)
    and places.any(at => at.y == @high.y)
    and places.any(at => at.z == @low.z)
    and places.any(at => at.z == @high.z)
}

internal spec fn Span.has_point(self, lattice: Lattice, at: Point) -> Bool {
  @low.x <= at.x <= @high.x
    and @low.y <= at.y <= @high.y
    and (lattice != :cubic or @low.z <= at.z <= @high.z)
}

internal spec fn BoundingBox.cell_count(self, lattice: Lattice) -> Int {
  @width * @height * @cells_per_place(lattice)
}

// Whether the cells would all be inside this box if it were slid to the right place.
internal spec fn BoundingBox.can_hold(self, lattice: Lattice, cells: [Point]) -> Bool {
  every a in cells {
    every b in cells {
      b.x - a.x < @width
        and b.y - a.y < @height
        and (if lattice == :cubic { b.z - a.z } else { 0 }) < @depth
    }
  }
}
