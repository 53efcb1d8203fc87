// Puzzles that are drawn at random, from a seed.
import polyforms { Cell, Lattice, PlacedPiece, Puzzle, Sameness, Shape }
import random { Rng }
import ./filling_model
import ./model
import ./puzzles { dominoes, puzzle, rectangle, slid_by }
import ./samples { grown, squares }

// Makes a small puzzle. Its tray is often symmetric or in several parts. Its pieces are cut from
// that tray, and then some are turned, mirrored or repeated, so it can often be filled, but not
// always in every way that the tray can face.
pub fn made_up(lattice: Lattice, handling: Sameness, seed: u32) -> Puzzle {
  var rng = random.new(seed)
  tray = made_up_tray(lattice, edit rng)
  var pieces = List<Shape>()
  for _ in 0..=rng.below(2) {
    for cells in cut_up(lattice, tray, edit rng) {
      images = model.images(lattice, if rng.below(4) == 0 { :free } else { handling }, cells)
      piece = Shape.of(lattice, images[rng.below(images.size)])
      pieces.grow_by(if rng.below(4) == 0 { 2 } else { 1 }, piece)
    }
  }

  rng.shuffle(edit pieces)
  puzzle(tray, pieces, handling, lattice)
}

// The same, with some pins. Each is taken from any one of the puzzle's fillings, so together they
// may leave no way to finish. It's moved to any of the pieces that could take its place.
pub fn made_up_with_pins(lattice: Lattice, handling: Sameness, seed: u32) -> Puzzle {
  var given = made_up(lattice, handling, seed), rng = random.new(seed)
  fillings = filling_model.fillings(given)
  if fillings.is_empty() { return given }

  for _ in 0..=rng.below(4) {
    filling = fillings[rng.below(fillings.size)]
    var cells = copy filling[rng.below(filling.size)].cells
    if given.pins.any(other => other.cells.any(cell => cells.has(cell))) { continue }

    outlines = model.orientations(lattice, handling, cells)
    positions = List.filled_by(given.pieces.size, at => at).filter(at => {
      outlines.has(given.pieces[at].cells) and not given.pins.any(other => other.position == at)
    })

    rng.shuffle(edit cells)
    given.pins.push(PlacedPiece { position: rng.choice(positions) else continue, cells })
  }

  given
}

// Makes a wall of dominoes, up to this many cells each way. It has some windows and pinned pieces,
// and may have sloping corners, or a few dominoes too many or too few. It can often be filled, and
// often only just.
pub fn made_up_wall(side: Int, seed: u32) -> Puzzle {
  var rng = random.new(seed)
  (width, height) = (side - rng.below(side / 2), side - rng.below(side / 2))
  var open = Set.of(rectangle(width, height))
  var given = puzzle([], [], [Sameness.one_sided, :free][rng.below(2)])
  slope = rng.below(2) * rng.below(min(width, height) / 2)
  open.retain(cell => min(cell.x, width - 1 - cell.x) + min(cell.y, height - 1 - cell.y) >= slope)
  for _ in 0..rng.below(1 + rng.below(1 + open.size / 4)) {
    piece = if rng.below(open.size) < 2 { made_up_piece(edit rng) } else { pair(edit rng) }
    cells = slid_by(piece.cells, Cell(rng.below(width), rng.below(height)))
    if not cells.all(cell => open.has(cell)) { continue }

    for cell in cells { open.swap_remove(cell) }
    if rng.below(2) == 0 {
      given.pins.push(PlacedPiece { position: given.pieces.size, cells })
      given.pieces.push(piece)
    }
  }

  if open.size % 2 == 1 and rng.below(4) > 0 { open.swap_remove(open.key_at(rng.below(open.size))) }
  given.tray = open.keys() + given.pins.flat_map(other => other.cells)
  given.pieces.append(dominoes(max(0, open.size / 2 + [-1, 0, 0, 0, 1, 9][rng.below(6)])))
  given
}

// A small wall that has one more piece in place of some of its dominoes.
pub fn made_up_wall_with_module(seed: u32) -> Puzzle {
  var given = made_up_wall(5, seed), rng = random.new(seed)
  module = made_up_piece(edit rng)
  given.pieces.truncate(max(given.pins.size, given.pieces.size - module.size() / 2))
  given.pieces.push(module)
  given
}

fn pair(edit rng: Rng) -> Shape {
  squares(if rng.below(2) == 0 { ["##"] } else { ["#", "#"] })
}

fn made_up_piece(edit rng: Rng) -> Shape {
  grown(:square, List.filled_by(rng.below(6), _ => u16(rng.below(1_000))))
}

fn made_up_tray(lattice: Lattice, edit rng: Rng) -> List<Cell> {
  nearby = model.block(lattice, Cell(-2, -1, 0), Cell(1, 1, 1))
  motions = Sameness.free.motions(lattice)
  symmetries = List.filled_by(rng.below(3), _ => motions[rng.below(motions.size)])
  var tray = Set<Cell>()
  for _ in 0..12 {
    var larger = copy tray, done = 0
    larger.put(nearby[rng.below(nearby.size)])
    while done < larger.size {
      for motion in symmetries { larger.put(motion.apply(larger.key_at(done))) }
      done += 1
    }

    if larger.size <= 12 { tray = larger }
  }

  slide = Cell(rng.below(9) - 4, rng.below(9) - 4, if lattice == :cubic { rng.below(9) } else { 0 })
  slid_by(tray.keys(), slide)
}

fn cut_up(lattice: Lattice, tray: [Cell], edit rng: Rng) -> List<List<Cell>> {
  var uncut = tray.list(), parts = List<List<Cell>>()
  rng.shuffle(edit uncut)
  while uncut.pop() is some(first) {
    var cells: List<Cell> = [first]
    for _ in 0..=rng.below(4) {
      at = uncut.find_where(cell => cells.any(other => model.touch(lattice, cell, other)))
        else break
      cells.push(uncut.remove(at))
    }

    parts.push(cells)
  }

  parts
}
