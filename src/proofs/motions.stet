// Each idea of sameness allows a group of motions: they can be chained and undone.
part of motions

internal proof fn allowed_motions_chain(sameness: Sameness, first: Motion, second: Motion) {
  require first.lattice == second.lattice, sameness.allows(first), sameness.allows(second)

  claim sameness.allows(first.then(second))
}

internal proof fn allowed_motions_undo(sameness: Sameness, motion: Motion) {
  require sameness.allows(motion)

  claim sameness.allows(motion.inverse())
}

internal proof fn chained_image(first: Motion, second: Motion, cell: Cell) {
  require first.lattice == second.lattice, first.lattice.has(cell)

  claim first.then(second).image(point(cell)) == second.image(first.image(point(cell)))
}

internal proof fn undone_image(motion: Motion, cell: Cell) {
  require motion.lattice.has(cell)

  claim motion.inverse().image(motion.image(point(cell))) == point(cell)
}

// What a slide becomes when a motion follows it.
internal spec fn Motion.turned(self, slide: Point) -> Point {
  @image(slide).minus(@image(Point { x: 0, y: 0, z: 0 }))
}
