// Trays, pieces and puzzles for the tests to try.
import polyforms {
  Cell, FillingListing, Lattice, Listing, PlacedPiece, Puzzle, Query, Sameness, Shape,
}
import random { Rng }
import ./filling_model
import ./model
import ./samples { grown, squares }

pub fn rectangle(width: Int, height: Int) -> List<Cell> {
  model.block(:square, Cell(0, 0), Cell(width - 1, height - 1))
}

// The Aztec diamond that's this many cells across.
pub fn diamond(across: Int) -> List<Cell> {
  square = slid_by(rectangle(across, across), Cell(-across / 2, -across / 2))
  square.filter(cell => (2 * cell.x + 1).abs() + (2 * cell.y + 1).abs() <= across)
}

pub fn every_shape(lattice: Lattice, size: Size) -> List<Shape> {
  Listing(Query { lattice, size, sameness: :free }).list()
}

// They lie along x.
pub fn dominoes(count: Size) -> List<Shape> { List.filled(count, squares(["##"])) }

pub fn puzzle(
  take tray: List<Cell>,
  take pieces: List<Shape>,
  handling: Sameness = :free,
  lattice: Lattice = :square,
) -> Puzzle {
  Puzzle { lattice, tray, pieces, handling, sameness: :fixed }
}

// A pin on cells whose z is 0.
pub fn pin(position: Size, cells: [(Int, Int)]) -> PlacedPiece {
  PlacedPiece { position, cells: cells.map(((x, y)) => Cell(x, y)) }
}

// Eight dominoes in a 4 by 4 tray.
pub fn pinned_dominoes(take pins: List<PlacedPiece>) -> Puzzle {
  Puzzle { ..puzzle(rectangle(4, 4), dominoes(8)), pins }
}

// A large wall, where the first dominoes that fit leave no way to fill the cells around the pins.
pub fn pinned_wall() -> Puzzle {
  pins = [pin(0, [(39, 19), (39, 20)]), pin(1, [(37, 18), (38, 18)])]
  Puzzle { ..puzzle(rectangle(40, 40), dominoes(800)), pins }
}

// The same puzzle without its pinned pieces, or the cells that they cover.
pub fn with_pins_cut_out(given: Puzzle) -> Puzzle {
  var rest = Puzzle { ..given, pins: [] }
  for pinned in reverse given.pins.sorted_by(other => other.position) {
    rest.tray.retain(cell => not pinned.cells.has(cell))
    _ = rest.pieces.remove(pinned.position)
  }

  rest
}

// How many fillings there are when they're the same if fixed, one-sided and free.
pub fn counts(given: Puzzle) -> List<Int> {
  Sameness.all.map(sameness => FillingListing(Puzzle { ..given, sameness }).count())
}

// The bent shape of three cubes, and the shapes of four that aren't a plain block.
pub fn soma_cube() -> Puzzle {
  pieces =
    [3, 4].flat_map(size => Listing(Query { lattice: :cubic, size, sameness: :one_sided }).list())
  tray = model.block(:cubic, Cell(0, 0, 0), Cell(2, 2, 2))
  puzzle(tray, pieces.filter(piece => not is_block(piece)), :one_sided, :cubic)
}

fn is_block(shape: Shape) -> Bool {
  box = shape.bounding_box()
  box.width * box.height * box.depth == shape.size()
}

// How many steps it takes to find this many fillings, or else to finish.
pub fn steps_for(given: Puzzle, wanted: Int = Int.max_value()) -> Int {
  var listing = FillingListing(given), found = 0, steps = 0
  while found < wanted {
    steps += 1
    match listing.step() {
      :found(_) => found += 1
      :searching => {}
      :finished => break
    }
  }

  steps
}

// Makes a small puzzle. Its tray is often symmetric or in several parts. Its pieces are cut from
// that tray, and then some are turned, mirrored or repeated, so it can often be filled, but not
// always in every way that the tray can face.
pub fn made_up(lattice: Lattice, handling: Sameness, seed: u32) -> Puzzle {
  var rng = random.new(seed)
  tray = made_up_tray(lattice, edit rng)
  var pieces = List<Shape>()
  for _ in 0..=rng.below(2) {
    for cells in cut_up(lattice, tray, edit rng) {
      images = model.images(lattice, if rng.below(4) == 0 { :free } else { handling }, cells)
      piece = Shape.of(lattice, images[rng.below(images.size)])
      pieces.grow_by(if rng.below(4) == 0 { 2 } else { 1 }, piece)
    }
  }

  rng.shuffle(edit pieces)
  puzzle(tray, pieces, handling, lattice)
}

// The same, with some pins. Each is taken from any one of the puzzle's fillings, so together they
// may leave no way to finish. It's moved to any of the pieces that could take its place.
pub fn made_up_with_pins(lattice: Lattice, handling: Sameness, seed: u32) -> Puzzle {
  var given = made_up(lattice, handling, seed), rng = random.new(seed)
  fillings = filling_model.fillings(given)
  if fillings.is_empty() { return given }

  for _ in 0..=rng.below(4) {
    filling = fillings[rng.below(fillings.size)]
    var cells = copy filling[rng.below(filling.size)].cells
    if given.pins.any(other => other.cells.any(cell => cells.has(cell))) { continue }

    outlines = model.orientations(lattice, handling, cells)
    positions = List.filled_by(given.pieces.size, at => at).filter(at => {
      outlines.has(given.pieces[at].cells) and not given.pins.any(other => other.position == at)
    })

    rng.shuffle(edit cells)
    given.pins.push(PlacedPiece { position: rng.choice(positions) else continue, cells })
  }

  given
}

// Makes a wall of dominoes, up to this many cells each way. It has some windows and pinned pieces,
// and may have sloping corners, or a few dominoes too many or too few. It can often be filled, and
// often only just.
pub fn made_up_wall(side: Int, seed: u32) -> Puzzle {
  var rng = random.new(seed)
  (width, height) = (side - rng.below(side / 2), side - rng.below(side / 2))
  var open = Set.of(rectangle(width, height))
  var given = puzzle([], [], [Sameness.one_sided, :free][rng.below(2)])
  slope = rng.below(2) * rng.below(min(width, height) / 2)
  open.retain(cell => min(cell.x, width - 1 - cell.x) + min(cell.y, height - 1 - cell.y) >= slope)
  for _ in 0..rng.below(1 + rng.below(1 + open.size / 4)) {
    piece = if rng.below(open.size) < 2 { made_up_piece(edit rng) } else { pair(edit rng) }
    cells = slid_by(piece.cells, Cell(rng.below(width), rng.below(height)))
    if not cells.all(cell => open.has(cell)) { continue }

    for cell in cells { open.swap_remove(cell) }
    if rng.below(2) == 0 {
      given.pins.push(PlacedPiece { position: given.pieces.size, cells })
      given.pieces.push(piece)
    }
  }

  if open.size % 2 == 1 and rng.below(4) > 0 { open.swap_remove(open.key_at(rng.below(open.size))) }
  given.tray = open.keys() + given.pins.flat_map(other => other.cells)
  given.pieces.append(dominoes(max(0, open.size / 2 + [-1, 0, 0, 0, 1, 9][rng.below(6)])))
  given
}

// A small wall that has one more piece in place of some of its dominoes.
pub fn made_up_wall_with_module(seed: u32) -> Puzzle {
  var given = made_up_wall(5, seed), rng = random.new(seed)
  module = made_up_piece(edit rng)
  given.pieces.truncate(max(given.pins.size, given.pieces.size - module.size() / 2))
  given.pieces.push(module)
  given
}

fn pair(edit rng: Rng) -> Shape {
  squares(if rng.below(2) == 0 { ["##"] } else { ["#", "#"] })
}

fn made_up_piece(edit rng: Rng) -> Shape {
  grown(:square, List.filled_by(rng.below(6), _ => u16(rng.below(1_000))))
}

fn made_up_tray(lattice: Lattice, edit rng: Rng) -> List<Cell> {
  nearby = model.block(lattice, Cell(-2, -1, 0), Cell(1, 1, 1))
  motions = Sameness.free.motions(lattice)
  symmetries = List.filled_by(rng.below(3), _ => motions[rng.below(motions.size)])
  var tray = Set<Cell>()
  for _ in 0..12 {
    var larger = copy tray, done = 0
    larger.put(nearby[rng.below(nearby.size)])
    while done < larger.size {
      for motion in symmetries { larger.put(motion.apply(larger.key_at(done))) }
      done += 1
    }

    if larger.size <= 12 { tray = larger }
  }

  slide = Cell(rng.below(9) - 4, rng.below(9) - 4, if lattice == :cubic { rng.below(9) } else { 0 })
  slid_by(tray.keys(), slide)
}

fn cut_up(lattice: Lattice, tray: [Cell], edit rng: Rng) -> List<List<Cell>> {
  var uncut = tray.list(), parts = List<List<Cell>>()
  rng.shuffle(edit uncut)
  while uncut.pop() is some(first) {
    var cells: List<Cell> = [first]
    for _ in 0..=rng.below(4) {
      at = uncut.find_where(cell => cells.any(other => model.touch(lattice, cell, other)))
        else break
      cells.push(uncut.remove(at))
    }

    parts.push(cells)
  }

  parts
}

pub fn slid_by(cells: [Cell], slide: Cell) -> List<Cell> {
  cells.map(cell => Cell(cell.x + slide.x, cell.y + slide.y, cell.z + slide.z))
}
