// Facts about the branches of the search.
part of branches

// Just the starting cells and the neighbors of those that have been placed have numbers.
internal proof fn which_are_numbered(branch: Branch, at: Point) {
  require branch.is_valid()
  decreases branch.path.size

  spec lattice = branch.lattice
  claim branch.numbering().has(at)
    == (is_start(lattice, at)
      or (lattice.has_point(at)
        and origin_point().is_before(at)
        and branch.cells().any(cell => lattice.touch(cell, at))))

  if branch.path.size > 0 { which_are_numbered(branch.parent(), at) }
}

internal proof fn cells_form_a_piece(branch: Branch) {
  require branch.is_valid()
  decreases branch.path.size

  claim is_chain(branch.lattice, branch.cells()) and is_distinct(branch.cells())

  claim is_one_piece(branch.lattice, branch.cells())

  if branch.path.size > 0 {
    parent = branch.parent()
    last = branch.cells()[branch.path.size - 1]
    cells_form_a_piece(parent)
    which_are_numbered(parent, last)
    if parent.path.size > 0 { first_cell_is_least(parent) }
    prove not parent.cells().has(last)
  }
}

internal proof fn first_cell_is_least(branch: Branch) {
  require branch.is_valid(), branch.path.size > 0
  decreases branch.path.size

  claim is_start(branch.lattice, branch.cells()[0])
  claim every at in branch.cells() { not at.is_before(branch.cells()[0]) }

  if branch.path.size > 1 { first_cell_is_least(branch.parent()) }
}

internal proof fn target_has_placed_cells(branch: Branch, target: [Point]) {
  require branch.is_valid(), branch.leads_to(target)

  claim has_all(target, branch.cells())
}

internal proof fn only_members_matter(branch: Branch, a: [Point], b: [Point]) {
  require have_same_members(a, b)

  claim branch.comes_after(a) == branch.comes_after(b)
}

internal proof fn leads_to_own_cells(branch: Branch, target: [Point]) {
  require branch.is_valid(), have_same_members(target, branch.cells())

  claim branch.leads_to(target)

  prove every number in 0..branch.first_open() {
    branch.cells().has(branch.numbering()[number]) == branch.path.has(number)
  }
}
