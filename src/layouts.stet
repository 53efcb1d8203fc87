// Where pieces lie, as geometry has it, for claims. None of this runs.
part proofs/layouts

import ./lattices { Cell, Lattice, Point, point }
import ./motions { Motion, Sameness }
import ./shapes { Shape, lands, slides_onto }

// Whether a shape can slide to cover just these cells.
internal spec fn lies_on(shape: Shape, cells: [Cell]) -> Bool {
  any slide: Point {
    shape.lattice.is_slide(slide) and slides_onto(cells, slide, shape.cells)
  }
}

// Whether an allowed motion and a slide take one set of places exactly onto another.
internal spec fn are_alike(
  lattice: Lattice,
  sameness: Sameness,
  from: [[Cell]],
  to: [[Cell]],
) -> Bool {
  opaque

  any motion: Motion {
    motion.lattice == lattice and sameness.allows(motion) and any slide: Point {
      lattice.is_slide(slide) and maps_all(motion, slide, from, to)
    }
  }
}

internal spec fn maps_all(motion: Motion, slide: Point, from: [[Cell]], to: [[Cell]]) -> Bool {
  (every a in from {
    any b in to { maps(motion, slide, a, b) }
  })
    and every b in to {
      any a in from { maps(motion, slide, a, b) }
    }
}

// Whether the moved cells are just those of `to`, once those have slid.
internal spec fn maps(motion: Motion, slide: Point, from: [Cell], to: [Cell]) -> Bool {
  opaque

  (every a in from {
    motion.lattice.has(a) and any b in to { lands(motion, a, slide, b) }
  })
    and every b in to {
      motion.lattice.has(b) and any a in from { lands(motion, a, slide, b) }
    }
}
