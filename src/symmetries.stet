// The motions that take a puzzle's tray onto itself, and so take one filling to another that counts
// as the same.
import ./boards { Board, Place }
import ./motions { Motion }

internal type Symmetry {
  // The number that each cell goes to.
  cells: List<Size>,
  // The kind that each kind becomes, or none if no piece may face that way.
  kinds: List<Size?>,
}

// Returns the symmetries that the puzzle's sameness allows, without the one that moves nothing.
internal fn of_board(board: Board) -> List<Symmetry> {
  motions = board.puzzle.sameness.motions(board.puzzle.lattice)
  motions[1..].filter_map(motion => Symmetry.of(board, motion))
}

fn Symmetry.of(board: Board, motion: Motion) -> Symmetry? {
  cells = try board.tray.images_under(motion)
  var kinds = List<Size?>()
  for positions in board.stock.kinds {
    kinds.push(board.stock.orientations.get(board.puzzle.pieces[positions[0]].moved(motion)))
  }

  Symmetry { cells, kinds }
}

// Whether a filling that counts as the same has been found already. The search finds fillings in
// order of their places. An image that needs pieces which aren't there is no filling, and so is
// never found.
internal fn is_repeat(board: Board, symmetries: [Symmetry], places: [Place]) -> Bool {
  symmetries.any(symmetry => {
    symmetry.moved(places) is some(image) and image < places and board.has_pieces_for(image)
  })
}

// Returns the places' images, in order, or none if one of those has no piece.
fn Symmetry.moved(self, places: [Place]) -> List<Place>? {
  var images = List<Place>()
  for place in places { images.push(try @moved_place(place)) }
  images.sort()
  images
}

fn Symmetry.moved_place(self, place: Place) -> Place? {
  kind = try @kinds[place.kind]
  var cells = place.cells.map(number => @cells[number])
  cells.sort()
  Place { cells, kind }
}
