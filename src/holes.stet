// Finds the empty regions that a shape cuts off from the outside.
import ./boxes { Span }
import ./lattices { Cell, Lattice }

// Returns the cells of each hole, with both lists in order.
internal fn find(lattice: Lattice, cells: [Cell]) -> List<List<Cell>> {
  walls = Set.of(cells)
  span = Span.of(cells)

  // Every hole touches the shape. Starting there, and stopping at the first way out, saves filling
  // the whole box of a long thin shape.
  var holes = List<List<Cell>>(), enclosed = Set<Cell>(), outside = Set<Cell>()
  for start in cells.flat_map(cell => lattice.neighbors(cell)) {
    if walls.has(start) or enclosed.has(start) or outside.has(start) { continue }

    region =
      explore(lattice, start, walls, cell => outside.has(cell) or not span.has(lattice, cell))
    if region.is_open {
      outside.add_all(region.cells)
    } else {
      enclosed.add_all(region.cells)
      holes.push(region.cells.keys().sorted())
    }
  }

  holes.sorted()
}

// An open region has only the cells that were seen before its way out.
data Region { cells: Set<Cell>, is_open: Bool }

fn explore(lattice: Lattice, start: Cell, walls: Set<Cell>, is_exit: fn(Cell) -> Bool) -> Region {
  var cells = Set.of([start]), to_visit: List<Cell> = [start]
  while to_visit.pop() is some(cell) {
    for neighbor in lattice.neighbors(cell) {
      if walls.has(neighbor) { continue }
      if is_exit(neighbor) { return Region { cells, is_open: true } }
      if cells.add(neighbor) { to_visit.push(neighbor) }
    }
  }

  Region { cells, is_open: false }
}
