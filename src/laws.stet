// The rules about a whole listing. Nothing calls these functions, which use a listing as a caller
// would.
part of listings

internal fn list_all(query: Query, keep: Test?) -> List<Shape> {
  claim is_right_list(query, keep, result)

  var listing = if keep is some(test) { Listing.with_test(query, test) } else { Listing(query) }
  var listed = List<Shape>()
  proof all_is_left_at_start(listing.search(), query, keep)
  loop {
    invariant listing.search().is_rest_of(query, keep, listed)

    spec before = listing.search()
    next = listing.next()
    proof going_on_keeps_the_rest(before, listing.search(), listed, next)
    listed.push(next else return listed)
  }
}

// Each shape qualifies, no two count as the same, and each shape that qualifies counts as one of
// them.
spec fn is_right_list(query: Query, keep: Test?, listed: [Shape]) -> Bool {
  (every shape in listed { qualifies(query, keep, shape) })
    and has_no_copies(query.sameness, listed)
    and (not passes_parts(keep) or every shape: Shape {
      if qualifies(query, keep, shape) { has_copy(query.sameness, listed, shape) }
    })
}

spec fn has_no_copies(sameness: Sameness, listed: [Shape]) -> Bool {
  every later in 0..listed.size {
    every earlier in 0..later {
      not shapes.are_same(sameness, listed[earlier], listed[later])
    }
  }
}

spec fn has_copy(sameness: Sameness, listed: [Shape], shape: Shape) -> Bool {
  any other in listed { shapes.are_same(sameness, shape, other) }
}
