// The rules about a whole listing. Nothing calls these functions, which use a listing as a caller
// would.
part of listings

internal fn list_all(query: Query, keep: Test?) -> List<Shape> {
  claim is_right_list(query, keep, result)

  var listing = start_listing(query, keep), listed = List<Shape>()
  proof all_is_left_at_start(listing.search(), query, keep)
  loop {
    invariant listing.search().is_rest_of(query, keep, listed)

    spec before = listing.search()
    next = listing.next()
    proof going_on_keeps_the_rest(before, listing.search(), listed, next)
    listed.push(next else return listed)
  }
}

// The same, but it saves the listing and resumes it before any steps that it's told to.
internal fn list_with_pauses(query: Query, keep: Test?, pauses: Set<Int>) -> List<Shape>
    fails CannotResume {
  claim succeeds and is_right_list(query, keep, result)

  var listing = start_listing(query, keep), listed = List<Shape>(), steps = 0
  proof all_is_left_at_start(listing.search(), query, keep)
  loop {
    invariant listing.search().is_rest_of(query, keep, listed)

    if pauses.has(steps) { listing = saved_and_resumed(listing) }
    steps += 1
    spec before = listing.search()
    progress = listing.step()
    next: Shape? = if progress is :found(shape) { shape } else { none }
    proof going_on_keeps_the_rest(before, listing.search(), listed, next)
    if progress is :finished { return listed }
    if next is some(shape) { listed.push(shape) }
  }
}

fn start_listing(query: Query, keep: Test?) -> Listing {
  claim result.search().is_at_start(query, keep)

  if keep is some(test) { Listing.with_test(query, test) } else { Listing(query) }
}

fn saved_and_resumed(take listing: Listing) -> Listing fails CannotResume {
  claim succeeds and identical(result.search(), listing.search())

  bookmark = json.try_decode<Bookmark>(json.encode(listing.bookmark())) else fail :not_in_listing
  test = listing.keep else return Listing.resume(bookmark)
  Listing.resume_with_test(bookmark, test)
}

// `json.decode_saved` is stricter than the reader above, and gives back every bookmark too.
internal fn read_back_as_saved(bookmark: Bookmark) -> Bookmark fails json.Error {
  claim succeeds and result == bookmark

  json.decode_saved<Bookmark>(json.encode(bookmark))
}

// Each shape qualifies, no two count as the same, and each shape that qualifies counts as one of
// them.
spec fn is_right_list(query: Query, keep: Test?, listed: [Shape]) -> Bool {
  (every shape in listed { qualifies(query, keep, shape) })
    and has_no_copies(query.sameness, listed)
    and (not passes_parts(keep) or every shape: Shape {
      if qualifies(query, keep, shape) { has_copy(query.sameness, listed, shape) }
    })
}

spec fn has_no_copies(sameness: Sameness, listed: [Shape]) -> Bool {
  every later in 0..listed.size {
    every earlier in 0..later {
      not shapes.are_same(sameness, listed[earlier], listed[later])
    }
  }
}

spec fn has_copy(sameness: Sameness, listed: [Shape], shape: Shape) -> Bool {
  any other in listed { shapes.are_same(sameness, shape, other) }
}
