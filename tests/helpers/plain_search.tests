// A slow model of the plain search for fillings (rule 8 in NOTES.md). Listings have to keep its
// order, and any of its stops may be in a saved bookmark, so this has to stay as it is.
import polyforms { Cell, Puzzle }
import ./filling_model { Layout }
import ./model

// Where a step left the search, in the numbers that a bookmark uses.
pub data Stop { laid: List<List<Int>>, taken_back: List<Int> }

pub type PlainSearch {
  puzzle: Puzzle,
  numbered: List<Cell>,
  // Each way that each piece may face.
  outlines: List<List<List<Cell>>>,
  // Each stop, with how many fillings had been found by then.
  pub stops: Map<Stop, Int> = Map(),
  // Every filling, without regard to which count as the same.
  pub layouts: List<Layout> = [],
}

pub fn PlainSearch.run(puzzle: Puzzle) -> PlainSearch {
  pinned = puzzle.pins.flat_map(pin => pin.cells)
  numbered = pinned + swept(puzzle.tray.filter(cell => not pinned.has(cell)))
  outlines =
    puzzle.pieces.map(piece => model.orientations(puzzle.lattice, puzzle.handling, piece.cells))

  var search = PlainSearch { puzzle, numbered, outlines }
  search.stops[Stop { laid: [], taken_back: [] }] = 0
  if 0 < puzzle.tray.size <= puzzle.pieces.sum(piece => piece.size()) {
    search.go_on([], puzzle.pins.map(pin => pin.position))
  }

  search
}

// Sorts cells by their coordinates, starting with the axis on which the fewest of them agree.
fn swept(cells: [Cell]) -> List<Cell> {
  along = cells.map(cell => [cell.x, cell.y, cell.z])
  axes = [0, 1, 2].sorted_by(axis => along.sum(a => along.count(b => a[axis] == b[axis])))
  cells.sorted_by(cell => axes.map(axis => [cell.x, cell.y, cell.z][axis]))
}

fn PlainSearch.go_on(edit self, laid: [List<Int>], used: [Size]) {
  covered = laid.flatten()
  gaps = List.filled_by(@numbered.size, number => number).filter(number => not covered.has(number))
  if gaps.is_empty() {
    @layouts.push(laid.map(place => place.map(number => @numbered[number]).sorted()).sorted())
  }

  @stops[Stop { laid, taken_back: [] }] = @layouts.size
  if gaps.is_empty() { return }

  for (place, position) in @options(gaps, used) {
    @go_on(laid + [place], used + [position])
    @stops[Stop { laid, taken_back: place }] = @layouts.size
  }
}

// Each place that covers the first gap, in order, with a piece that could lie there.
fn PlainSearch.options(self, gaps: [Int], used: [Size]) -> List<(List<Int>, Size)> {
  first = @numbered[gaps[0]]
  if @puzzle.pins.first_where(pin => pin.cells.has(first)) is some(pin) {
    return [(@numbers(pin.cells), pin.position)]
  }

  var options = List<(List<Int>, Size)>(), tried = List<List<Cell>>()
  for position, outlines in @outlines {
    if used.has(position) or tried.has(outlines[0]) { continue }
    tried.extend(outlines)
    for outline in outlines {
      for cell in outline {
        if @puzzle.lattice != :cubic and cell.z != first.z { continue }
        place = @numbers(outline.filter_map(at => slid(at, cell, first)))
        if place.size == outline.size and place[0] == gaps[0] and place.all(at => gaps.has(at)) {
          options.push((place, position))
        }
      }
    }
  }

  options.sorted()
}

// The numbers of those of the cells that are in the tray, in order.
fn PlainSearch.numbers(self, cells: [Cell]) -> List<Int> {
  cells.filter_map(cell => @numbered.find(cell)).map(number => Int(number)).sorted()
}

// Slides a cell as far as it is from one cell to another, unless that's beyond Int's range.
fn slid(cell: Cell, from: Cell, to: Cell) -> Cell? {
  Cell {
    x: try to.x.checked_add(cell.x - from.x),
    y: try to.y.checked_add(cell.y - from.y),
    z: try to.z.checked_add(cell.z - from.z),
  }
}
