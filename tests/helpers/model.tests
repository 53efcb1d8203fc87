// A slow, plain version of the package, worked out from geometry. It shares the package's types,
// and calls none of its functions.
import polyforms { BoundingBox, Cell, Lattice, Sameness }

// A point along the lattice's own axes. Where those are at 60 degrees, it's counted in thirds of a
// step, so that a triangle's center is whole.
pub type Point = (Int, Int, Int)

fn is_slanted(lattice: Lattice) -> Bool { lattice is :triangular | :hexagonal }

pub fn center(lattice: Lattice, cell: Cell) -> Point {
  match lattice {
    :square | :cubic => (cell.x, cell.y, cell.z)
    :hexagonal => (3 * cell.x, 3 * cell.y, 0)
    :triangular => (3 * cell.x + 1 + cell.z, 3 * cell.y + 1 + cell.z, 0)
  }
}

// Two cells touch if their centers are as close as any can be.
pub fn touch(lattice: Lattice, a: Cell, b: Cell) -> Bool {
  (from, to) = (center(lattice, a), center(lattice, b))
  (x, y, z) = (to.0 - from.0, to.1 - from.1, to.2 - from.2)
  squared_distance = x * x + y * y + z * z + if is_slanted(lattice) { x * y } else { 0 }
  squared_distance == match lattice {
    :square | :cubic => 1
    :hexagonal => 9
    :triangular => 3
  }
}

// Every cell of the lattice from one corner to another, in order.
pub fn block(lattice: Lattice, low: Cell, high: Cell) -> List<Cell> {
  (low_z, high_z) = match lattice {
    :square | :hexagonal => (0, 0)
    :triangular => (0, 1)
    :cubic => (low.z, high.z)
  }

  var cells = List<Cell>()
  for x in low.x..=high.x {
    for y in low.y..=high.y {
      for z in low_z..=high_z { cells.push(Cell { x, y, z }) }
    }
  }

  cells
}

pub fn neighbors(lattice: Lattice, cell: Cell) -> List<Cell> {
  low = Cell { x: cell.x - 1, y: cell.y - 1, z: cell.z - 1 }
  high = Cell { x: cell.x + 1, y: cell.y + 1, z: cell.z + 1 }
  block(lattice, low, high).filter(other => touch(lattice, cell, other))
}

fn cell_at(lattice: Lattice, point: Point) -> Cell {
  (x, y, z) = point
  match lattice {
    :square | :cubic => Cell { x, y, z }
    :hexagonal => Cell { x: x / 3, y: y / 3 }
    :triangular => Cell { x: x.floor_div(3), y: y.floor_div(3), z: x.floor_mod(3) - 1 }
  }
}

// The smallest turn about z, a quarter turn about x, and a mirror that swaps x and y.
type Move = turn | tip | mirror

fn moved(lattice: Lattice, move: Move, cell: Cell) -> Cell {
  (x, y, z) = center(lattice, cell)
  cell_at(lattice, match move {
    :turn => if is_slanted(lattice) { (-y, x + y, z) } else { (-y, x, z) }
    :tip => (x, -z, y)
    :mirror => (y, x, z)
  })
}

// Every list that the allowed moves make of these cells, in any number and order.
pub fn images(lattice: Lattice, sameness: Sameness, cells: [Cell]) -> List<List<Cell>> {
  var moves = List<Move>()
  if sameness != :fixed { moves.push(:turn) }
  if sameness != :fixed and lattice == :cubic { moves.push(:tip) }
  if sameness == :free { moves.push(:mirror) }

  var found = Set.of([cells.list()]), done = 0
  while done < found.size {
    for move in moves {
      found.put(found.key_at(done).map(cell => moved(lattice, move, cell)))
    }

    done += 1
  }

  found.into_list()
}

// The cells in order, and slid up against the axes.
pub fn slid(lattice: Lattice, cells: [Cell]) -> List<Cell> {
  x = least(cells.map(cell => cell.x))
  y = least(cells.map(cell => cell.y))
  z = if lattice == :cubic { least(cells.map(cell => cell.z)) } else { 0 }
  cells.map(cell => Cell { x: cell.x - x, y: cell.y - y, z: cell.z - z }).sorted()
}

fn least(numbers: [Int]) -> Int { numbers.sorted()[0] }

// Splits cells into their connected pieces, with everything in order.
pub fn pieces(lattice: Lattice, cells: [Cell]) -> List<List<Cell>> {
  var found = List<List<Cell>>()
  for cell in cells {
    joined = found.filter(piece => piece.any(other => touch(lattice, cell, other)))
    found.retain(piece => not joined.has(piece))
    found.push((joined.flatten() + [cell]).sorted())
  }

  found.sorted()
}

// Each different way that the cells can face, in order.
pub fn orientations(lattice: Lattice, sameness: Sameness, cells: [Cell]) -> List<List<Cell>> {
  Set.of(images(lattice, sameness, cells).map(image => slid(lattice, image))).into_list().sorted()
}

// The pieces of empty space around cells that have been slid, apart from the outer one.
pub fn holes(lattice: Lattice, cells: [Cell]) -> List<List<Cell>> {
  far = Cell {
    x: greatest(cells.map(cell => cell.x)) + 1,
    y: greatest(cells.map(cell => cell.y)) + 1,
    z: greatest(cells.map(cell => cell.z)) + 1,
  }

  space = block(lattice, Cell { x: -1, y: -1, z: -1 }, far).filter(cell => not cells.has(cell))
  pieces(lattice, space).filter(piece => not piece.has(space[0]))
}

fn greatest(numbers: [Int]) -> Int { numbers.sorted()[numbers.size - 1] }

// Every shape of a size, facing every way, in order. It adds each possible cell to each smaller
// shape, and drops the repeats.
pub fn fixed_shapes(lattice: Lattice, size: Int) -> List<List<Cell>> {
  origin = Cell { x: 0, y: 0 }
  if size == 1 { return block(lattice, origin, origin).map(cell => [cell]) }

  var found = Set<List<Cell>>()
  for cells in fixed_shapes(lattice, size - 1) {
    for cell in cells.flat_map(cell => neighbors(lattice, cell)) {
      if not cells.has(cell) { found.put(slid(lattice, cells + [cell])) }
    }
  }

  found.into_list().sorted()
}

// Names each shape by its least orientation, and keeps any repeats.
pub fn classes(lattice: Lattice, sameness: Sameness, shapes: [List<Cell>]) -> List<List<Cell>> {
  shapes.map(cells => orientations(lattice, sameness, cells)[0]).sorted()
}

pub fn distinct_classes(
  lattice: Lattice,
  sameness: Sameness,
  shapes: [List<Cell>],
) -> List<List<Cell>> {
  Set.of(classes(lattice, sameness, shapes)).into_list()
}

// Whether cells that have been slid are all inside a box.
pub fn fits(lattice: Lattice, box: BoundingBox, cells: [Cell]) -> Bool {
  cells.all(cell => {
    layer = if lattice == :cubic { cell.z } else { 0 }
    cell.x < box.width and cell.y < box.height and layer < box.depth
  })
}

// Every choice of one or more of the cells.
pub fn subsets(cells: [Cell]) -> List<List<Cell>> {
  var found = List<List<Cell>>()
  for cell in cells {
    longer = found.map(subset => subset + [cell])
    found.append(longer)
    found.push([cell])
  }

  found
}
