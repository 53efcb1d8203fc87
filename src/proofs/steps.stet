// Why each kind of step uses up the shape that it lists, and no other.
part of listings

spec fn Search.is_valid(self) -> Bool {
  @branch.lattice == @query.lattice and @branch.is_place(@candidate, @query.size)
}

spec fn Search.can_place(self) -> Bool {
  @is_valid() and @branch.path.size < @query.size and @candidate < @branch.numbering().size
}

spec fn Search.placed(self) -> Search {
  Search { ..self, branch: @branch.child(@candidate), candidate: @candidate + 1 }
}

spec fn Search.passed_over(self) -> Search { Search { ..self, candidate: @candidate + 1 } }

spec fn Search.taken_back(self) -> Search {
  Search { ..self, branch: @branch.parent(), candidate: @branch.first_open() }
}

spec fn Search.wants(self, shape: Shape) -> Bool { qualifies(@query, @keep, shape) }

// A shape stays or goes along with its orientations that qualify.
proof fn left_follows_ahead(before: Search, after: Search) {
  require after.query == before.query, identical(after.keep, before.keep)
  require every shape: Shape {
    if before.wants(shape) and after.has_ahead(shape) { before.has_ahead(shape) }
  }

  claim every shape: Shape {
    if after.has_left(shape) { before.has_left(shape) }
  }

  claim every shape: Shape {
    if before.has_left(shape) and not after.has_left(shape) {
      any lost: Shape {
        shapes.are_same(before.query.sameness, shape, lost)
          and before.wants(lost)
          and before.has_ahead(lost)
          and not after.has_ahead(lost)
      }
    }
  }
}

proof fn taking_back_loses_nothing(search: Search) {
  require search.is_valid()
  require not search.can_place() or every shape: Shape {
    if search.query.is_met_by(shape) {
      not search.branch.agrees_with(shape.anchored(), search.candidate)
    }
  }

  claim if search.branch.path.size == 0 {
    search.is_finished() and search.goes_on_to(search, none)
  } else {
    search.goes_on_to(search.taken_back(), none)
  }

  prove every shape: Shape {
    if search.wants(shape) {
      search.has_ahead(shape)
        == (search.branch.path.size > 0 and search.taken_back().has_ahead(shape))
    }
  } by {
    shapes.anchoring_keeps_shape(shape)
    if search.branch.path.size < search.query.size and not search.can_place() {
      branches.spent_branch_leads_nowhere(search.branch, shape.anchored())
    }
  }

  if search.branch.path.size > 0 { left_follows_ahead(search, search.taken_back()) }
}

// What's ahead either has the candidate or lacks it.
proof fn candidate_splits_shapes(search: Search) {
  require search.can_place()

  spec child = search.placed().branch
  claim child.is_valid() and child.lattice == search.query.lattice
  claim every shape: Shape {
    if search.query.is_met_by(shape) {
      search.has_ahead(shape) == (can_become(child, shape) or search.passed_over().has_ahead(shape))
        and search.placed().has_ahead(shape)
          == if child.path.size < search.query.size {
            search.has_ahead(shape)
          } else {
            search.passed_over().has_ahead(shape)
          }
        and not (can_become(child, shape) and search.passed_over().has_ahead(shape))
    }
  } by {
    branches.candidate_splits_targets(search.branch, search.candidate, shape.anchored())
    if can_become(child, shape) { branches.left_branch_is_done(child, shape.anchored()) }
  }
}

proof fn placing_loses_nothing(search: Search) {
  require search.can_place(), search.branch.path.size + 1 < search.query.size

  claim search.goes_on_to(search.placed(), none)

  candidate_splits_shapes(search)
}

proof fn abandoning_loses_nothing(search: Search) {
  require search.can_place()
  require not passes_parts(search.keep) or every shape: Shape {
    if can_become(search.placed().branch, shape) { not search.wants(shape) }
  }

  claim search.goes_on_to(search.passed_over(), none)

  candidate_splits_shapes(search)
  left_follows_ahead(search, search.passed_over())
}

// Placing the last cell takes just the grown shape out of what's ahead. That shape was left exactly
// if no copy of it came earlier.
proof fn filling_passes_one_shape(search: Search, grown: Shape) {
  spec full = search.placed()

  require search.can_place(), full.branch.path.size == search.query.size
  require grown.is_grown_by(full.branch), search.wants(grown)

  claim every shape: Shape {
    if full.has_left(shape) { search.has_left(shape) }
  }

  claim every shape: Shape {
    if search.has_left(shape) and not full.has_left(shape) {
      shapes.are_same(search.query.sameness, shape, grown)
    }
  }

  claim not full.has_left(grown)
  claim search.has_left(grown) == not any other: Shape {
    is_earlier_copy(search.query, search.keep, full.branch, grown, other)
  }

  candidate_splits_shapes(search)
  branches.leads_to_own_cells(full.branch, grown.anchored())
  prove every shape: Shape {
    if search.wants(shape) and can_become(full.branch, shape) { shape == grown }
  } by {
    branches.full_branch_leads_to_itself(full.branch, shape.anchored())
    shapes.one_shape_is_grown(full.branch, shape, grown)
  }

  left_follows_ahead(search, full)
  prove every shape: Shape {
    if search.wants(shape) {
      full.branch.comes_after(shape.anchored()) == not search.has_ahead(shape)
    }
  } by {
    branches.others_are_behind_or_ahead(full.branch, shape.anchored())
  }

  shapes.same_as_itself(search.query.sameness, grown)
  unfold search.has_left(grown)
}

proof fn finding_lists_one_shape(search: Search, grown: Shape) {
  spec full = search.placed()

  require search.can_place(), full.branch.path.size == search.query.size
  require grown.is_grown_by(full.branch), search.wants(grown)
  require not any other: Shape {
    is_earlier_copy(search.query, search.keep, full.branch, grown, other)
  }

  claim search.goes_on_to(full, grown)

  filling_passes_one_shape(search, grown)
}

proof fn dropping_a_repeat_loses_nothing(search: Search) {
  spec full = search.placed()

  require search.can_place(), full.branch.path.size == search.query.size
  require every grown: Shape {
    if grown.is_grown_by(full.branch) and grown.cells.size == search.query.size {
      any other: Shape {
        is_earlier_copy(search.query, search.keep, full.branch, grown, other)
      }
    }
  }

  claim search.goes_on_to(full, none)

  candidate_splits_shapes(search)
  left_follows_ahead(search, full)
  prove every shape: Shape {
    every lost: Shape {
      if search.has_left(shape)
          and shapes.are_same(search.query.sameness, shape, lost)
          and search.wants(lost) {
        not can_become(full.branch, lost)
      }
    }
  } by {
    branches.full_branch_leads_to_itself(full.branch, lost.anchored())
    filling_passes_one_shape(search, lost)
    copies_are_left_together(search, shape, lost)
  }
}

proof fn copies_are_left_together(search: Search, a: Shape, b: Shape) {
  spec sameness = search.query.sameness

  require shapes.are_same(sameness, a, b)

  claim search.has_left(a) == search.has_left(b)

  shapes.same_both_ways(sameness, a, b)
  prove every other: Shape {
    shapes.are_same(sameness, a, other) == shapes.are_same(sameness, b, other)
  } by {
    if shapes.are_same(sameness, b, other) { shapes.same_in_turn(sameness, a, b, other) }
  }
}

// Whether each shape that qualifies is either left or has been listed, and none is both.
spec fn Search.is_rest_of(self, query: Query, keep: Test?, listed: [Shape]) -> Bool {
  @query == query
    and identical(@keep, keep)
    and (every shape in listed { qualifies(query, keep, shape) and not @has_left(shape) })
    and has_no_copies(query.sameness, listed)
    and (not passes_parts(keep) or every shape: Shape {
      if qualifies(query, keep, shape) {
        @has_left(shape) or has_copy(query.sameness, listed, shape)
      }
    })
}

proof fn all_is_left_at_start(search: Search, query: Query, keep: Test?) {
  require search.is_at_start(query, keep)

  claim search.is_rest_of(query, keep, [])

  prove every shape: Shape {
    if qualifies(query, keep, shape) { search.has_left(shape) }
  } by {
    shapes.same_as_itself(query.sameness, shape)
  }
}

proof fn going_on_keeps_the_rest(before: Search, after: Search, listed: [Shape], next: Shape?) {
  require before.is_rest_of(before.query, before.keep, listed), before.goes_on_to(after, next)

  claim after.is_rest_of(
    before.query,
    before.keep,
    if next is some(shape) { listed + [shape] } else { listed },
  )

  if next is some(shape) {
    sameness = before.query.sameness
    prove every earlier in listed { not shapes.are_same(sameness, earlier, shape) } by {
      if shapes.are_same(sameness, earlier, shape) {
        copies_are_left_together(before, earlier, shape)
      }
    }
  }
}
