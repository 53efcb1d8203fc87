// A tray's cells, numbered in the order in which the search covers them.
import ./lattices { Cell, Lattice }
import ./motions { Motion }
import ./shapes { Shape }

// A cell's number is its position in the set.
internal type Tray { internal readonly lattice: Lattice, sweep: Sweep, numbered: Set<Cell> }

// The order in which cells' coordinates are compared.
type Sweep = xyz | xzy | yxz | yzx | zxy | zyx

table Sweep.key(self, cell: Cell) -> Cell {
  :xyz | _ => cell
  :xzy | _ => Cell(cell.x, cell.z, cell.y)
  :yxz | _ => Cell(cell.y, cell.x, cell.z)
  :yzx | _ => Cell(cell.y, cell.z, cell.x)
  :zxy | _ => Cell(cell.z, cell.x, cell.y)
  :zyx | _ => Cell(cell.z, cell.y, cell.x)
}

// Returns the sweep that crosses the tray in the shortest rows. The search then soon comes back to
// a gap that it can't fill, which saves far more than anything else does. Saved bookmarks depend on
// this choice.
fn narrowest_sweep(cells: [Cell]) -> Sweep {
  widths = Cell(
    crowding(cells.map(cell => cell.x)),
    crowding(cells.map(cell => cell.y)),
    crowding(cells.map(cell => cell.z)),
  )

  Sweep.all.min_by(sweep => sweep.key(widths)) else panic("there's always a sweep")
}

// Returns how many pairs of the coordinates are equal.
fn crowding(coordinates: [Int]) -> Int {
  var counts = Map<Int, Int>()
  for coordinate in coordinates { counts.increment(coordinate) }
  counts.values().sum(count => count * (count - 1) / 2)
}

internal fn Tray.new(lattice: Lattice, cells: [Cell]) -> Tray {
  sweep = narrowest_sweep(cells)
  Tray { lattice, sweep, numbered: Set.of(cells.sorted_by(cell => sweep.key(cell))) }
}

internal fn Tray.size(self) -> Size { @numbered.size }
internal fn Tray.cell(self, number: Size) -> Cell { @numbered.key_at(number) }

// Slides a shape so that the sweep meets it at the cell with this number. Returns the numbers that
// it then covers, in order, or none if it isn't all in the tray.
internal fn Tray.covered_by(self, shape: Shape, first: Size) -> List<Size>? {
  lead = try shape.cells.min_by(cell => @sweep.key(cell))
  target = @cell(first)

  // No slide takes a triangle that points up to one that points down.
  if @lattice != :cubic and lead.z != target.z { return none }

  var numbers = List<Size>()
  for cell in shape.cells {
    step = cell.minus(lead)
    if not target.can_add(step) { return none }
    numbers.push(try @numbered.position(target.plus(step)))
  }

  numbers.sort()
  numbers
}

// If a motion and a slide take the tray onto itself, returns the number that each cell goes to.
internal fn Tray.images_under(self, motion: Motion) -> List<Size>? {
  // The tray's parts may be at opposite ends of Int's range, so the images may be beyond it.
  images = @numbered.map(cell => motion.apply_far(cell))

  // Only one slide could work, since it has to take the least image to the least cell.
  from = try images.min()
  to = try @numbered.keys().min()
  if @lattice != :cubic and from.z != to.z { return none }

  var numbers = List<Size>()
  for image in images {
    x = try Int.of(image.x - from.x + to.x)
    y = try Int.of(image.y - from.y + to.y)
    z = try Int.of(image.z - from.z + to.z)
    numbers.push(try @numbered.position(Cell(x, y, z)))
  }

  numbers
}
