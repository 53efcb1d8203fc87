// Trays, pieces and puzzles that are made by hand, for the tests to try.
import polyforms { Cell, Lattice, Listing, PlacedPiece, Puzzle, Query, Sameness, Shape }
import ./model
import ./samples { squares }

pub fn rectangle(width: Int, height: Int) -> List<Cell> {
  model.block(:square, Cell(0, 0), Cell(width - 1, height - 1))
}

pub fn slid_by(cells: [Cell], slide: Cell) -> List<Cell> {
  cells.map(cell => Cell(cell.x + slide.x, cell.y + slide.y, cell.z + slide.z))
}

// The Aztec diamond that's this many cells across.
pub fn diamond(across: Int) -> List<Cell> {
  square = slid_by(rectangle(across, across), Cell(-across / 2, -across / 2))
  square.filter(cell => (2 * cell.x + 1).abs() + (2 * cell.y + 1).abs() <= across)
}

pub fn every_shape(lattice: Lattice, size: Size) -> List<Shape> {
  Listing(Query { lattice, size, sameness: :free }).list()
}

// They lie along x.
pub fn dominoes(count: Size) -> List<Shape> { List.filled(count, squares(["##"])) }

pub fn block(side: Int) -> Shape { Shape.of(:square, rectangle(side, side)) }

pub fn puzzle(
  take tray: List<Cell>,
  take pieces: List<Shape>,
  handling: Sameness = :free,
  lattice: Lattice = :square,
) -> Puzzle {
  Puzzle { lattice, tray, pieces, handling, sameness: :fixed }
}

// A pin on cells whose z is 0.
pub fn pin(position: Size, cells: [(Int, Int)]) -> PlacedPiece {
  PlacedPiece { position, cells: cells.map(((x, y)) => Cell(x, y)) }
}

// Eight dominoes in a 4 by 4 tray.
pub fn pinned_dominoes(take pins: List<PlacedPiece>) -> Puzzle {
  Puzzle { ..puzzle(rectangle(4, 4), dominoes(8)), pins }
}

// A large wall, where the first dominoes that fit leave no way to fill the cells around the pins.
pub fn pinned_wall() -> Puzzle {
  pins = [pin(0, [(39, 19), (39, 20)]), pin(1, [(37, 18), (38, 18)])]
  Puzzle { ..puzzle(rectangle(40, 40), dominoes(800)), pins }
}

// The same puzzle without its pinned pieces, or the cells that they cover.
pub fn with_pins_cut_out(given: Puzzle) -> Puzzle {
  var rest = Puzzle { ..given, pins: [] }
  for pinned in reverse given.pins.sorted_by(other => other.position) {
    rest.tray.retain(cell => not pinned.cells.has(cell))
    _ = rest.pieces.remove(pinned.position)
  }

  rest
}

// The bent shape of three cubes, and the shapes of four that aren't a plain block.
pub fn soma_cube() -> Puzzle {
  pieces =
    [3, 4].flat_map(size => Listing(Query { lattice: :cubic, size, sameness: :one_sided }).list())
  tray = model.block(:cubic, Cell(0, 0, 0), Cell(2, 2, 2))
  puzzle(tray, pieces.filter(piece => not is_block(piece)), :one_sided, :cubic)
}

fn is_block(shape: Shape) -> Bool {
  box = shape.bounding_box()
  box.width * box.height * box.depth == shape.size()
}

// Twelve rhombi, in a hexagon of 24 triangles.
pub fn hexagon_of_triangles() -> Puzzle {
  around = model.block(:triangular, Cell(-2, -2), Cell(1, 1))
  tray = around.filter(cell => -2 <= cell.x + cell.y + cell.z <= 1)
  puzzle(tray, List.filled(12, every_shape(:triangular, 2)[0]), :free, :triangular)
}

// Three pairs and two bends, in a ring of six hexagons that's away from the origin.
pub fn ring_of_hexagons() -> Puzzle {
  pair = Shape.of(:hexagonal, [Cell(0, 0), Cell(1, 0)])
  bend = Shape.of(:hexagonal, [Cell(0, 0), Cell(1, 0), Cell(1, 1)])
  tray = model.neighbors(:hexagonal, Cell(-5, 7))
  puzzle(tray, [pair, pair, pair, bend, bend], :free, :hexagonal)
}
