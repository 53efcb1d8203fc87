// Why pieces with too few cells can't fill a tray, and why saved pieces come back as they were.
part of puzzles

internal proof fn filling_needs_enough_cells(puzzle: Puzzle, placed: [PlacedPiece]) {
  require puzzle.is_sound(), puzzle.tray.size > 0, puzzle.is_filled_by(placed)

  claim puzzle.has_enough_cells()

  covered = cells_of(placed)
  pigeonhole(puzzle.tray, cell => cell, covered)
  prove every piece in placed { piece.cells.size <= puzzle.pieces[piece.position].cells.size } by {
    place_is_no_larger(puzzle.pieces[piece.position], puzzle.handling, piece.cells)
  }

  places_are_no_larger(puzzle.pieces, placed, puzzle.pieces.size)
}

internal spec fn cells_of(placed: [PlacedPiece]) -> [Cell] {
  decreases placed.size
  claim every piece in placed {
    every cell in piece.cells { result.has(cell) }
  }

  last = placed.last() else return []
  cells_of(placed[..placed.size - 1]) + last.cells
}

internal proof fn place_is_no_larger(given: Shape, handling: Sameness, cells: [Cell]) {
  require is_outline(given, handling, cells)

  claim cells.size <= given.cells.size

  prove every shape: Shape {
    every motion: Motion {
      every slide: Point {
        if shapes.takes(motion, given, shape) and shapes.slides_onto(cells, slide, shape.cells) {
          cells.size <= given.cells.size
        }
      }
    }
  } by {
    prove shape == given.moved(motion)
    pigeonhole(cells, cell => point(cell).minus(slide), points(shape.cells))
  }
}

proof fn places_are_no_larger(pieces: [Shape], placed: [PlacedPiece], count: Int) {
  require 0 <= count <= pieces.size
  require every piece in placed {
    piece.position < count and piece.cells.size <= pieces[piece.position].cells.size
  }

  require every later in 0..placed.size {
    every earlier in 0..later { placed[earlier].position < placed[later].position }
  }

  decreases count

  claim cells_of(placed).size <= pieces[..count].sum(piece => piece.cells.size)

  if placed.last() is some(last) {
    places_are_no_larger(
      pieces,
      if last.position == count - 1 { placed[..placed.size - 1] } else { placed },
      count - 1,
    )
  }
}

proof fn shape_is_made_again(shape: Shape, again: Shape) {
  require again.lattice == shape.lattice, lies_on(again, shape.cells)

  claim again == shape

  prove shapes.slides_onto(shape.cells, Point { x: 0, y: 0, z: 0 }, shape.cells)

  layouts.one_shape_lies_on(shape, again, shape.cells)
}

internal proof fn place_is_a_shape(shape: Shape, cells: [Cell]) {
  require lies_on(shape, cells)

  claim cells.size > 0 and cells.all(cell => shape.lattice.has(cell))
  claim connectivity.is_one_piece(shape.lattice, points(cells))

  prove every slide: Point {
    if shapes.slides_onto(cells, slide, shape.cells) {
      connectivity.is_one_piece(shape.lattice, points(cells))
    }
  } by {
    shapes.slides_as_one_piece(
      shape.lattice,
      shape.cells,
      Point { x: 0, y: 0, z: 0 }.minus(slide),
      cells,
    )
  }
}

// Two pins that share a piece or a cell are the same pin.
internal proof fn pins_are_apart(puzzle: Puzzle) {
  require puzzle.can_pin_all(puzzle.pins)

  claim every pin in puzzle.pins { puzzle.can_pin(pin) and pin.cells.size > 0 }
  claim every a in puzzle.pins {
    every b in puzzle.pins {
      a == b or (a.position != b.position and are_apart(a.cells, b.cells))
    }
  }
}

internal proof fn filling_suits_pins(puzzle: Puzzle, placed: [PlacedPiece]) {
  require puzzle.is_filled_by(placed)

  claim every piece in placed { puzzle.suits_pins(piece.cells) }
}
