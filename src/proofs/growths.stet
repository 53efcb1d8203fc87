// Why a growing shape is the one that its branch describes.
part of growths

proof fn anchored_as_grown(branch: Branch, cells: [Cell], shape: Shape) {
  require branch.is_valid(),
    points(cells) == branch.cells(),
    cells.size > 0,
    shape.lattice == branch.lattice
  require any slide: Point {
    branch.lattice.is_slide(slide) and slides_onto(cells, slide, shape.cells)
  }

  claim have_same_members(shape.anchored(), branch.cells())

  branches.first_cell_is_least(branch)
  prove every slide: Point {
    if branch.lattice.is_slide(slide) and slides_onto(cells, slide, shape.cells) {
      every at: Point { shape.anchored().has(at) == branch.cells().has(at) }
    }
  } by {
    shapes.anchored_by_least(shape, points(cells), slide, branch.cells()[0])
  }
}

proof fn filled_cells_are_placed(growth: Growth, cell: Cell) {
  claim (growth.numbered.get(cell) == true) == growth.branch().cells().has(point(cell))

  branch = growth.branch()
  prove every number in 0..growth.numbered.size {
    point(growth.numbered.key_at(number)) == branch.numbering()[number]
  }

  prove every i in 0..branch.path.size {
    number = branch.path[i]
    branch.path.has(number)
      and number < growth.numbered.size
      and growth.numbered.value_at(number)
      and point(growth.numbered.key_at(number)) == branch.cells()[i]
  }
}

proof fn image_has_what_its_source_had(
  growth: Growth,
  motion: Motion,
  number: Int,
  shift: Cell,
  source: Cell,
) {
  spec branch = growth.branch()
  spec images = branch.cells().map(at => motion.image(at))

  require motion.lattice == growth.lattice,
    0 <= number < branch.first_open(),
    number < growth.numbered.size
  require point(shift) == growth.lattice.slide_to_point(shapes.least_of(images))
  require point(source)
    == motion.inverse().image(point(growth.numbered.key_at(number)).plus(point(shift)))

  claim (growth.numbered.get(source) == true)
    == shapes.anchored_image(motion, branch.cells()).has(branch.numbering()[number])

  shifted = branch.numbering()[number].plus(point(shift))
  prove point(growth.numbered.key_at(number)) == branch.numbering()[number]
  filled_cells_are_placed(growth, source)
  shapes.members_of_anchored_image(motion, branch.cells())
  motions.undone_image(motion, shifted)

  prove images.has(shifted) == branch.cells().has(point(source))
}
