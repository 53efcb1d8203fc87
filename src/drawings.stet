// Draws cells as lines of text, with y pointing up.
import ./boxes { Span }
import ./lattices { Cell, Lattice }

// Draws the whole bounding box of cells that have been slid against the axes, with a dot for each
// empty cell.
internal fn draw(lattice: Lattice, cells: [Cell]) -> Text {
  filled = Set.of(cells)
  box = Span.of(cells).box(lattice)
  var lines = List<Text>()
  for y in reverse 0..box.height {
    row = List.filled_by(box.depth, z => draw_row(lattice, filled, Cell(0, y, z), box.width))
    indent = if lattice is :triangular | :hexagonal { y } else { 0 }
    lines.push(" ".repeat(indent) + row.join("   "))
  }

  lines.join("\n")
}

fn draw_row(lattice: Lattice, filled: Set<Cell>, first: Cell, width: Int) -> Text {
  var marks = List<Text>()
  for x in 0..width {
    cell = Cell { ..first, x }
    marks.push(match lattice {
      :square | :cubic => mark(filled, cell, "■")
      :hexagonal => mark(filled, cell, "●")
      :triangular => mark(filled, cell, "▲") + mark(filled, Cell { ..cell, z: 1 }, "▼")
    })
  }

  marks.join(if lattice == :triangular { "" } else { " " })
}

fn mark(filled: Set<Cell>, cell: Cell, symbol: Str) -> Text {
  if filled.has(cell) { symbol } else { "·" }
}
