// Each idea of sameness allows a group of motions: they can be chained and undone.
part of motions

internal proof fn allowed_motions_chain(sameness: Sameness, first: Motion, second: Motion) {
  require first.lattice == second.lattice, sameness.allows(first), sameness.allows(second)

  claim sameness.allows(first.then(second))
}

internal proof fn allowed_motions_undo(sameness: Sameness, motion: Motion) {
  require sameness.allows(motion)

  claim sameness.allows(motion.inverse())
}

internal proof fn allowed_motions_can_be_moved(
  sameness: Sameness,
  allowed: Motion,
  motion: Motion,
) {
  require allowed.lattice == motion.lattice, sameness.allows(allowed)

  claim sameness.allows(motion.inverse().then(allowed).then(motion))
}

internal proof fn chained_image(first: Motion, second: Motion, cell: Cell) {
  require first.lattice == second.lattice, first.lattice.has(cell)

  claim first.then(second).image(point(cell)) == second.image(first.image(point(cell)))
}

internal proof fn undone_image(motion: Motion, at: Point) {
  require motion.lattice.has_point(at)

  claim motion.inverse().image(motion.image(at)) == at
    and motion.image(motion.inverse().image(at)) == at
}

// What a slide becomes when a motion follows it.
internal spec fn Motion.turned(self, slide: Point) -> Point {
  @image(slide).minus(@image(Point { x: 0, y: 0, z: 0 }))
}
