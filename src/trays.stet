// A tray's cells, numbered in the order in which the search covers them.
import ./lattices { Cell, Lattice }
import ./shapes { Shape }

// A cell's number is its position in the set.
internal type Tray { internal readonly lattice: Lattice, sweep: Sweep, numbered: Set<Cell> }

// The order in which cells' coordinates are compared.
type Sweep = xyz | xzy | yxz | yzx | zxy | zyx

table Sweep.key(self, cell: Cell) -> Cell {
  :xyz | _ => cell
  :xzy | _ => Cell(cell.x, cell.z, cell.y)
  :yxz | _ => Cell(cell.y, cell.x, cell.z)
  :yzx | _ => Cell(cell.y, cell.z, cell.x)
  :zxy | _ => Cell(cell.z, cell.x, cell.y)
  :zyx | _ => Cell(cell.z, cell.y, cell.x)
}

// Returns the sweep that crosses the tray in the shortest rows. The search then soon comes back to
// a gap that it can't fill, which saves far more than anything else does. Saved bookmarks depend on
// this choice.
fn narrowest_sweep(cells: [Cell]) -> Sweep {
  widths = Cell(
    crowding(cells.map(cell => cell.x)),
    crowding(cells.map(cell => cell.y)),
    crowding(cells.map(cell => cell.z)),
  )

  Sweep.all.min_by(sweep => sweep.key(widths)) else panic("there's always a sweep")
}

// Returns how many pairs of the coordinates are equal.
fn crowding(coordinates: [Int]) -> Int {
  var counts = Map<Int, Int>()
  for coordinate in coordinates { counts.increment(coordinate) }
  counts.values().sum(count => count * (count - 1) / 2)
}

internal fn Tray.new(lattice: Lattice, cells: [Cell]) -> Tray {
  sweep = narrowest_sweep(cells)
  Tray { lattice, sweep, numbered: Set.of(cells.sorted_by(cell => sweep.key(cell))) }
}

internal fn Tray.size(self) -> Size { @numbered.size }
internal fn Tray.cell(self, number: Size) -> Cell { @numbered.key_at(number) }

// Slides a shape so that the sweep meets it at the cell with this number. Returns the numbers that
// it then covers, in order, or none if it isn't all in the tray.
internal fn Tray.covered_by(self, shape: Shape, first: Size) -> List<Size>? {
  lead = try shape.cells.min_by(cell => @sweep.key(cell))
  target = @cell(first)

  // No slide takes a triangle that points up to one that points down.
  if @lattice != :cubic and lead.z != target.z { return none }

  var numbers = List<Size>()
  for cell in shape.cells {
    step = cell.minus(lead)
    if not target.can_add(step) { return none }
    numbers.push(try @numbered.position(target.plus(step)))
  }

  numbers.sort()
  numbers
}
