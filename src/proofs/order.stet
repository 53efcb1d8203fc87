// Why the search comes to each anchored shape just once.
part of branches

// A target that has got this far either has the candidate or lacks it.
internal proof fn candidate_splits_targets(branch: Branch, candidate: Int, target: [Point]) {
  require branch.is_valid(), branch.first_open() <= candidate < branch.numbering().size

  spec child = branch.child(candidate)
  claim child.is_valid() and child.parent() == branch and child.first_open() == candidate + 1
  claim branch.agrees_with(target, candidate)
    == (child.leads_to(target) or branch.agrees_with(target, candidate + 1))
}

// Of two shapes, the search first grows the one that has the first cell that they differ on.
proof fn first_difference_decides(branch: Branch, candidate: Int, target: [Point], number: Int) {
  require branch.is_valid(), branch.first_open() <= candidate <= branch.numbering().size
  require branch.path.size <= target.size
  require 0 <= number < candidate, branch.agrees_with(target, number)
  require target.has(branch.numbering()[number]) != branch.path.has(number)
  decreases branch.path.size

  claim branch.has_ahead(candidate, target) == branch.path.has(number)

  if branch.path.size > 0 {
    parent = branch.parent()
    last = branch.first_open() - 1
    prove branch.path == parent.path + [last]
    prove not parent.path.has(last)
    if number != last {
      // Beyond the last cell, that cell is the first that the parent lacks and the target has.
      first_difference_decides(parent, last + 1, target, min(number, last))
    }
  }
}

// Once a branch has been left, nothing that it led to is ahead.
internal proof fn left_branch_is_done(branch: Branch, target: [Point]) {
  require branch.is_valid(), 0 < branch.path.size <= target.size, branch.leads_to(target)

  claim not branch.parent().has_ahead(branch.first_open(), target)

  last = branch.first_open() - 1
  first_difference_decides(branch.parent(), last + 1, target, last)
}

// At a full shape, each other shape has either been grown or is still ahead.
internal proof fn others_are_behind_or_ahead(branch: Branch, target: [Point]) {
  require branch.is_valid(), branch.path.size == target.size

  spec is_ahead = branch.has_ahead(branch.first_open(), target)
  claim branch.comes_after(target) == not (branch.leads_to(target) or is_ahead)

  if not branch.leads_to(target) {
    number = first_difference(branch, target, branch.first_open())
    first_difference_decides(branch, branch.first_open(), target, number)
  }
}

spec fn first_difference(branch: Branch, target: [Point], count: Int) -> Int {
  require 0 <= count <= branch.numbering().size
  decreases count
  claim 0 <= result <= count and branch.agrees_with(target, result)
  claim result == count or target.has(branch.numbering()[result]) != branch.path.has(result)

  if count == 0 or branch.agrees_with(target, count) {
    count
  } else {
    first_difference(branch, target, count - 1)
  }
}

// A larger target has a cell beside those that are placed, so the candidates can't all be passed
// over.
internal proof fn spent_branch_leads_nowhere(branch: Branch, target: [Point]) {
  require branch.is_valid(), is_anchored(branch.lattice, target), branch.path.size < target.size

  claim not branch.agrees_with(target, branch.numbering().size)

  if branch.agrees_with(target, branch.numbering().size) {
    cells = branch.cells()
    prove every at in target {
      if branch.numbering().has(at) { cells.has(at) }
    }

    prove every from in target {
      every to in target {
        if cells.has(from) and branch.lattice.touch(from, to) { cells.has(to) }
      }
    } by {
      which_are_numbered(branch, to)
    }

    connectivity.spreads_through_piece(branch.lattice, target, cells)
    pigeonhole(target, at => at, cells)
  }
}

internal proof fn full_branch_leads_to_itself(branch: Branch, target: [Point]) {
  require branch.is_valid(), branch.path.size == target.size, branch.leads_to(target)

  claim have_same_members(target, branch.cells())

  cells_form_a_piece(branch)
  pigeonhole(branch.cells(), at => at, target)
}

// How many steps the search has left if it abandons nothing.
internal spec fn Branch.steps_left(self, candidate: Int, full_size: Int) -> Int {
  decreases @path.size
  claim result > 0

  later = if @path.size == 0 { 0 } else { @parent().steps_left(@first_open(), full_size) }
  @steps_within(candidate, full_size) + later
}

spec fn Branch.steps_within(self, candidate: Int, full_size: Int) -> Int {
  decreases (max(full_size - @path.size, 0), max(@numbering().size - candidate, 0))
  claim result > 0

  if @path.size >= full_size or candidate >= @numbering().size { return 1 }
  1
    + @child(candidate).steps_within(candidate + 1, full_size)
    + @steps_within(candidate + 1, full_size)
}

internal proof fn trying_a_cell_is_progress(branch: Branch, candidate: Int, full_size: Int) {
  require branch.path.size < full_size, candidate < branch.numbering().size

  spec before = branch.steps_left(candidate, full_size)
  claim branch.steps_left(candidate + 1, full_size) < before
  claim branch.child(candidate).steps_left(candidate + 1, full_size) < before
}
