// Why a growing shape is the one that its branch describes.
part of growths

proof fn anchored_as_grown(branch: Branch, cells: [Cell], shape: Shape) {
  require branch.is_valid(),
    points(cells) == branch.cells(),
    cells.size > 0,
    shape.lattice == branch.lattice
  require any slide: Point {
    branch.lattice.is_slide(slide) and slides_onto(cells, slide, shape.cells)
  }

  claim have_same_members(shape.anchored(), branch.cells())

  branches.first_cell_is_least(branch)
  prove every slide: Point {
    if branch.lattice.is_slide(slide) and slides_onto(cells, slide, shape.cells) {
      every at: Point { shape.anchored().has(at) == branch.cells().has(at) }
    }
  } by {
    shapes.anchored_by_least(shape, points(cells), slide, branch.cells()[0])
  }
}
