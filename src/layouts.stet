// Where pieces lie, as geometry has it, for claims. None of this runs.
part proofs/layouts

import ./lattices { Cell, Lattice, Point, point }
import ./motions { Motion, Sameness }
import ./shapes { Shape, slides_onto }

// Whether a shape can slide to cover just these cells.
internal spec fn lies_on(shape: Shape, cells: [Cell]) -> Bool {
  any slide: Point {
    shape.lattice.is_slide(slide) and slides_onto(cells, slide, shape.cells)
  }
}
