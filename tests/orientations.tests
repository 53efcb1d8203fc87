// A shape's orientations, standard form and symmetries.
import polyforms { Cell, Lattice, Sameness, Shape }
import ./helpers/model
import ./helpers/samples { Picks, grown, squares }

test "a shape has the orientations that geometry gives it, and the least is its standard form" (
  lattice: Lattice,
  sameness: Sameness,
  picks: Picks,
) {
  shape = grown(lattice, picks)
  expected = model.orientations(lattice, sameness, shape.cells)
  expect shape.orientations(sameness).map(image => image.cells) == expected
  expect shape.standard_form(sameness).cells == expected[0]
}

test "a moved shape keeps its standard form exactly if an allowed motion does the same" (
  lattice: Lattice,
  sameness: Sameness,
  picks: Picks,
) {
  shape = grown(lattice, picks)
  standard = shape.standard_form(sameness)
  allowed = model.orientations(lattice, sameness, shape.cells)
  for image in shape.orientations(:free) {
    expect (image.standard_form(sameness) == standard) == allowed.has(image.cells)
  }
}

test "a shape's symmetries are all the motions that slide back onto it" (
  lattice: Lattice,
  picks: Picks,
) {
  shape = grown(lattice, picks)
  images = shape.symmetries().map(motion => shape.cells.map(cell => motion.apply(cell)))
  expect images.all(image => model.slid(lattice, image) == shape.cells)
  expect Set.of(shape.symmetries()).size == images.size
  expect images.size * shape.orientations(:free).size == Sameness.free.motions(lattice).size
}

test "S and Z are the same only if mirroring is allowed" {
  (s, z) = (squares([".##", "##."]), squares(["##.", ".##"]))
  expect s.standard_form(:free) == z.standard_form(:free)
  expect s.standard_form(:one_sided) != z.standard_form(:one_sided)
  expect s.symmetries().map(motion => motion.is_mirroring()) == [false, false]
}

test "a flat piece of cubes can be turned over, but a screw keeps its hand" {
  flat = Shape.of(:cubic, squares([".##", "##."]).cells)
  screw = Shape.of(:cubic, [Cell(0, 0, 0), Cell(1, 0, 0), Cell(1, 1, 0), Cell(1, 1, 1)])
  expect flat.orientations(:one_sided) == flat.orientations(:free)
  expect screw.orientations(:one_sided).size == 12 and screw.orientations(:free).size == 24
}

test "a lone triangle points up or down" {
  triangle = Shape.of(:triangular, [Cell(0, 0, 1)])
  expect triangle.orientations(:one_sided).map(image => image.cells[0].z) == [0, 1]
  expect triangle.symmetries().size == 6
}
