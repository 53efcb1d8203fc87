// Draws cells as lines of text, with y pointing up.
import ./boxes { Span }
import ./lattices { Cell, Lattice }

// Draws the cells' whole bounding box, with a dot for each empty cell. `mark_at` gives the mark for
// the cell at a position in the list.
internal fn draw(lattice: Lattice, cells: [Cell], mark_at: fn(Int) -> Text) -> Text {
  filled = Set.of(cells)
  span = Span.of(cells)
  box = span.box(lattice)
  corner = lattice.slide_to(span.low)
  var lines = List<Text>()
  for y in reverse 0..box.height {
    row = List.filled_by(box.depth, z => {
      draw_row(lattice, corner.plus(Cell(0, y, z)), box.width, cell => {
        if filled.position(cell) is some(at) { mark_at(at) } else { "·" }
      })
    })

    indent = if lattice is :triangular | :hexagonal { y } else { 0 }
    lines.push(" ".repeat(indent) + row.join("   "))
  }

  lines.join("\n")
}

fn draw_row(lattice: Lattice, first: Cell, width: Int, mark: fn(Cell) -> Text) -> Text {
  var marks = List<Text>()
  for x in 0..width {
    cell = Cell { ..first, x: first.x + x }
    marks.push(mark(cell))
    if lattice == :triangular { marks.push(mark(Cell { ..cell, z: 1 })) }
  }

  marks.join(if lattice == :triangular { "" } else { " " })
}

// The mark for one of a shape's cells.
internal fn symbol(lattice: Lattice, cell: Cell) -> Text {
  match lattice {
    :square | :cubic => "■"
    :hexagonal => "●"
    :triangular => if cell.z == 0 { "▲" } else { "▼" }
  }
}

// The mark for a cell of the piece at this position in a puzzle's list.
internal fn letter(lattice: Lattice, cell: Cell, position: Size) -> Text {
  first: u8 = if lattice == :triangular and cell.z == 1 { 'a' } else { 'A' }
  "{Char(first + u8(position % 26))}"
}
