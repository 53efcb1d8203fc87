// A slow, plain way to fill a tray, which calls none of the package's functions.
import polyforms { Cell, Filling, Lattice, PlacedPiece, Puzzle }
import ./model

// The cells of each piece's place, with everything in order.
pub type Layout = List<List<Cell>>

pub fn layout_of(filling: Filling) -> Layout { filling.pieces.map(piece => piece.cells).sorted() }

// Each way that a piece may face.
type Outlines = List<List<Cell>>

// Every filling, without regard to which count as the same. It cuts the tray into the pieces'
// outlines in every way, and keeps those that have the pins' places and enough pieces for the rest.
pub fn fillings(puzzle: Puzzle) -> List<List<PlacedPiece>> {
  if puzzle.tray.is_empty() { return [] }

  lattice = puzzle.lattice
  pieces = puzzle.pieces.map(piece => model.orientations(lattice, puzzle.handling, piece.cells))
  outlines = Set.of(pieces.flatten()).into_list()
  cuts(lattice, puzzle.tray.sorted(), outlines).filter_map(cut => with_pieces(puzzle, cut, pieces))
}

fn cuts(lattice: Lattice, cells: [Cell], outlines: Outlines) -> List<Layout> {
  first = cells.first() else return [[]]
  var found = List<Layout>()
  for outline in outlines {
    (x, y) = (first.x - outline[0].x, first.y - outline[0].y)
    z = if lattice == :cubic { first.z - outline[0].z } else { 0 }
    place = outline.map(cell => Cell { x: cell.x + x, y: cell.y + y, z: cell.z + z })
    if not place.has(first) or not place.all(cell => cells.has(cell)) { continue }

    rest = cells.filter(cell => not place.has(cell))
    for layout in cuts(lattice, rest, outlines) { found.push([place] + layout) }
  }

  found
}

// Each pinned piece takes its own place. Then each of the others in turn takes the first empty
// place that it can.
fn with_pieces(puzzle: Puzzle, layout: Layout, pieces: [Outlines]) -> List<PlacedPiece>? {
  var empty = copy layout, placed = List<PlacedPiece>()
  for pin in puzzle.pins {
    at = try empty.find(pin.cells.sorted())
    placed.push(PlacedPiece { position: pin.position, cells: empty.remove(at) })
  }

  for position, outlines in pieces {
    if puzzle.pins.any(pin => pin.position == position) { continue }
    if empty.find_where(place => outlines.has(model.slid(puzzle.lattice, place))) is some(at) {
      placed.push(PlacedPiece { position, cells: empty.remove(at) })
    }
  }

  if empty.is_empty() { placed.sorted_by(piece => piece.position) } else { none }
}

// Names a filling by the least of its images, so two have the same name just if they count as the
// same.
pub fn class_of(puzzle: Puzzle, filling: [PlacedPiece]) -> Layout {
  cells = filling.flat_map(piece => piece.cells)
  images = model.images(puzzle.lattice, puzzle.sameness, cells)
  images.map(image => as_layout(puzzle.lattice, image, filling)).sorted()[0]
}

// Slides a filling's moved cells against the axes, and splits them into its places again.
fn as_layout(lattice: Lattice, image: [Cell], filling: [PlacedPiece]) -> Layout {
  (from, to) = (image.sorted()[0], model.slid(lattice, image)[0])
  slid = image.map(cell => {
    Cell { x: cell.x - from.x + to.x, y: cell.y - from.y + to.y, z: cell.z - from.z + to.z }
  })

  var layout = Layout(), done = 0
  for piece in filling {
    layout.push(slid[done..done + piece.cells.size].sorted())
    done += piece.cells.size
  }

  layout.sorted()
}
