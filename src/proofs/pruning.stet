// Why an abandoned branch has no shape that qualifies.
part of listings

proof fn room_is_needed(query: Query, box: BoundingBox, growth: Growth) {
  spec branch = growth.branch()

  require query.box == box, growth.lattice == query.lattice, branch.path.size > 0

  claim every shape: Shape {
    if can_become(branch, shape) and query.is_met_by(shape) {
      box.can_hold(query.lattice, branch.cells())
        and query.size + growth.wasted_count() <= box.cell_count(query.lattice)
    }
  } by {
    shapes.anchoring_keeps_shape(shape)
    growths.fitting_takes_room(box, growth, shape.anchored())
  }
}

proof fn grown_shape_is_a_part(branch: Branch, grown: Shape) {
  require branch.is_valid(),
    grown.lattice == branch.lattice,
    have_same_members(grown.anchored(), branch.cells())

  claim every shape: Shape {
    if can_become(branch, shape) { shapes.is_part_of(grown, shape) }
  } by {
    shapes.anchored_inside_is_part(grown, shape)
  }
}
