// The search for shapes, which only runs when it's asked for the next one.
part laws, proofs/pauses, proofs/pruning, proofs/repeats, proofs/steps

import json { Json }
import ./boxes { BoundingBox }
import ./branches { Branch }
import ./connectivity { have_same_members }
import ./growths { Growth }
import ./lattices { Lattice, points }
import ./motions { Motion, Sameness }
import ./shapes { Shape }

// Which shapes to list. A shape fits the box if any orientation that counts as the same does, and
// it's listed in one that does.
pub data Query { lattice: Lattice, size: Size, sameness: Sameness, box: BoundingBox? = none }

type Test = fn(Shape) -> Bool

// A listing in progress. It's an iterator, and always gives its shapes in the same order.
pub type Listing {
  pub readonly query: Query,
  keep: Test?,
  // The allowed motions, without the one that moves nothing.
  motions: List<Motion>,
  growth: Growth,
  // The number of the cell to try next.
  candidate: Size = 0,
}
  claim @growth.lattice == @query.lattice and @growth.full_size == @query.size
  claim @growth.branch().is_place(@candidate, @query.size)
  claim is_admitted(@query, @keep, @growth.branch())
  claim every motion in @motions {
    motion.lattice == @query.lattice and @query.sameness.allows(motion)
  }
  claim every motion: Motion {
    if motion.lattice == @query.lattice and @query.sameness.allows(motion) {
      motion == Motion.identity(motion.lattice) or @motions.has(motion)
    }
  }

// What one step of the search came to.
pub type Progress = found(Shape) | searching | finished

// Starts a listing.
pub fn Listing.new(query: Query) -> Listing {
  claim result.search().is_at_start(query, none)

  motions = query.sameness.motions(query.lattice)[1..].list()
  Listing { query, keep: none, motions, growth: Growth(query.lattice, query.size) }
}

// Starts a listing of just the shapes that pass a test. As with the box, a shape qualifies if one
// of its orientations both fits and passes, and it's listed in one that does.
//
// The test also sees each unfinished shape, and nothing is grown from one that it rejects. So it
// must pass every connected part of a shape that it passes. For a test that only suits finished
// shapes, such as "has no holes", filter the listing.
pub fn Listing.with_test(query: Query, take keep: fn(Shape) -> Bool) -> Listing {
  claim result.search().is_at_start(query, keep)

  Listing { ..Listing(query), keep }
}

pub Listing is Iterator {
  fn next(edit self) -> Shape? {
    claim (old self).search().goes_on_to(@search(), result)
    claim if result is none { @search().is_finished() }

    loop {
      invariant (old self).search().goes_on_to(@search(), none)

      match @step() {
        :found(shape) => return shape
        :searching => {}
        :finished => return none
      }
    }
  }
}

// Tries one cell, or takes one back. Shapes can be far apart in the search, so use this in place of
// `next` to be able to pause between them.
pub fn Listing.step(edit self) -> Progress {
  spec before = (old self).search()
  claim if result is :found(shape) {
    before.goes_on_to(@search(), shape)
  } else {
    before.goes_on_to(@search(), none)
  }

  claim if result is :finished {
    @search().is_finished()
  } else {
    @search().steps_left() < before.steps_left()
  }

  if not @growth.can_place(@candidate)
      or (@query.box is some(box) and @growth.is_dead_end(box, @candidate)) {
    proof taking_back_loses_nothing(before)
    if @growth.is_empty() { return :finished }
    @candidate = @growth.take_back() + 1
    prove identical(@search(), before.taken_back())
    return :searching
  }

  proof branches.trying_a_cell_is_progress(before.branch, before.candidate, @query.size)
  @growth.place(@candidate)
  @candidate += 1
  if not @query.has_room(@growth) or not is_kept(@keep, @growth) {
    proof abandoning_loses_nothing(before)
    _ = @growth.take_back()
    prove @growth.branch() == before.branch
    prove identical(@search(), before.passed_over())
    return :searching
  }

  prove identical(@search(), before.placed())
  if not @growth.is_full() {
    proof placing_loses_nothing(before)
    return :searching
  }

  if @is_repeat() {
    proof dropping_a_repeat_loses_nothing(before)
    return :searching
  }

  shape = @growth.shape()
  proof if @query.box is some(box) { shapes.anchoring_keeps_fit(shape, box) }
  proof finding_lists_one_shape(before, shape)
  :found(shape)
}

// Whether the growing shape is inside the box, and hasn't left too many gaps there to be finished.
// This is part of the plain search, so making it stricter would refuse some saved bookmarks. New
// ways to abandon a branch belong in `is_dead_end`.
fn Query.has_room(self, growth: Growth) -> Bool {
  proved require growth.lattice == @lattice and growth.branch().path.size > 0

  claim result == @had_room_for(growth.branch())
  claim if not result {
    every shape: Shape {
      if can_become(growth.branch(), shape) { not @is_met_by(shape) }
    }
  }

  box = @box else return true
  proof room_is_needed(self, box, growth)
  if not box.holds(growth.span().box(@lattice)) { return false }
  capacity = box.capacity(@lattice) else return true
  @size <= capacity - growth.wasted_cells()
}

fn is_kept(keep: Test?, growth: Growth) -> Bool {
  claim result == is_kept_on(keep, growth.branch())
  claim if not result and passes_parts(keep) {
    every shape: Shape {
      if can_become(growth.branch(), shape) { not is_passed(keep, shape) }
    }
  }

  test = keep else return true
  grown = growth.shape()
  proof grown_shape_is_a_part(growth.branch(), grown)
  prove every other: Shape {
    if other.is_grown_by(growth.branch()) { other == grown }
  } by {
    shapes.one_shape_is_grown(growth.branch(), other, grown)
  }

  test(grown)
}

fn Listing.fits(self, needed: BoundingBox) -> Bool {
  if @query.box is some(box) { box.holds(needed) } else { true }
}

fn Listing.passes(self, shape: Shape) -> Bool {
  if @keep is some(keep) { keep(shape) } else { true }
}

// Whether the full shape has been listed already, facing another way.
//
// Listing the first orientation to be grown, and not the standard form, means that every shape
// that's dropped is a copy of one that was listed. A search for standard forms could run for ages
// before it met its first.
fn Listing.is_repeat(self) -> Bool {
  spec branch = @growth.branch()
  proved require branch.path.size == @query.size

  claim every grown: Shape {
    if grown.is_grown_by(branch) and grown.cells.size == @query.size {
      result == any other: Shape { is_earlier_copy(@query, @keep, branch, grown, other) }
    }
  } by {
    earlier_copies_are_images(self, grown)
  }

  @motions.any(motion => @growth.comes_after_image(motion) and @image_qualifies(motion))
}

fn Listing.image_qualifies(self, motion: Motion) -> Bool {
  proved require @growth.branch().path.size == @query.size

  claim every grown: Shape {
    every image: Shape {
      if grown.is_grown_by(@growth.branch())
          and grown.cells.size == @query.size
          and shapes.takes(motion, grown, image) {
        result == qualifies(@query, @keep, image)
      }
    }
  } by {
    prove image == grown.moved(motion)
  }

  if @query.box is none and @keep is none { return true }

  shape = @growth.shape()
  prove every grown: Shape {
    if grown.is_grown_by(@growth.branch()) { grown == shape }
  } by {
    shapes.one_shape_is_grown(@growth.branch(), grown, shape)
  }

  moved = shape.moved(motion)
  @fits(moved.bounding_box()) and @passes(moved)
}

// A place in a listing, which can be saved and then resumed by another run of the program.
pub type Bookmark { pub readonly query: Query, has_test: Bool, path: List<Size>, candidate: Size }

Bookmark is Equal
pub Bookmark is Json { is_saved = true }

pub type CannotResume = needs_test | had_no_test | not_in_listing

CannotResume is Shown {
  fn text(self) -> Text {
    match self {
      :needs_test => "the bookmark's listing had a test, and needs it to resume"
      :had_no_test => "the bookmark's listing had no test, and can't resume with one"
      :not_in_listing => "the bookmark is damaged, or was made with a different test"
    }
  }
}

pub fn Listing.bookmark(self) -> Bookmark {
  claim result.has_test == (@keep is not none) and identical(result.search(@keep), @search())
  claim result.search(@keep).is_plain_stop()

  Bookmark {
    query: @query,
    has_test: @keep is not none,
    path: @growth.path(),
    candidate: @candidate,
  }
}

// Returns a listing of just the shapes that hadn't been listed when the bookmark was made.
pub fn Listing.resume(bookmark: Bookmark) -> Listing fails CannotResume {
  claim succeeds == (not bookmark.has_test and bookmark.search(none).is_plain_stop())
  claim if succeeds { identical(result.search(), bookmark.search(none)) }

  if bookmark.has_test { fail :needs_test }
  Listing(bookmark.query).advanced_to(bookmark)
}

// Resumes a listing that had a test. A bookmark can't hold a function, so pass the same one again.
pub fn Listing.resume_with_test(bookmark: Bookmark, take keep: fn(Shape) -> Bool) -> Listing
    fails CannotResume {
  claim succeeds == (bookmark.has_test and bookmark.search(keep).is_plain_stop())
  claim if succeeds { identical(result.search(), bookmark.search(keep)) }

  if not bookmark.has_test { fail :had_no_test }
  Listing.with_test(bookmark.query, keep).advanced_to(bookmark)
}

// Grows the bookmark's shape again in a new listing, and refuses any step that the plain search
// wouldn't take.
fn Listing.advanced_to(take self, bookmark: Bookmark) -> Listing fails CannotResume {
  proved require @query == bookmark.query

  spec goal = bookmark.search(old @keep)
  claim succeeds == goal.is_plain_stop()
  claim if succeeds { identical(result.search(), goal) }

  var growth = Growth(@query.lattice, @query.size)
  for done, number in bookmark.path {
    invariant growth.branch() == goal.branch.first(done) and growth.full_size == @query.size
    invariant is_admitted(@query, @keep, growth.branch())

    proof reached_on_the_way(goal, done)
    if not growth.can_place(number) { fail :not_in_listing }
    growth.place(number)
    if not @query.has_room(growth) or not is_kept(@keep, growth) { fail :not_in_listing }
  }

  prove growth.branch() == goal.branch
  if not growth.can_continue_from(bookmark.candidate) { fail :not_in_listing }
  Listing { ..self, growth, candidate: bookmark.candidate }
}

// The claims above are written in these terms.

// All that decides what a listing has left.
spec data Search { query: Query, keep: Test?, branch: Branch, candidate: Int }

spec fn Listing.search(self) -> Search {
  Search { query: @query, keep: @keep, branch: @growth.branch(), candidate: @candidate }
}

spec fn Bookmark.search(self, keep: Test?) -> Search {
  Search {
    query: @query,
    keep,
    branch: Branch { lattice: @query.lattice, path: @path },
    candidate: @candidate,
  }
}

// Whether the plain search stops here (rule 8 in NOTES.md). It places each cell that the box has
// room for and the test passes.
spec fn Search.is_plain_stop(self) -> Bool {
  @branch.is_place(@candidate, @query.size) and is_admitted(@query, @keep, @branch)
}

spec fn is_admitted(query: Query, keep: Test?, branch: Branch) -> Bool {
  decreases branch.path.size

  branch.path.size == 0
    or (is_admitted(query, keep, branch.parent())
      and query.had_room_for(branch)
      and is_kept_on(keep, branch))
}

spec fn Query.had_room_for(self, branch: Branch) -> Bool {
  box = @box else return true
  box.can_hold(@lattice, branch.cells())
    and @size + branch.wasted(branch.first_open()).size <= box.cell_count(@lattice)
}

spec fn is_kept_on(keep: Test?, branch: Branch) -> Bool {
  every grown: Shape {
    if grown.is_grown_by(branch) { is_passed(keep, grown) }
  }
}

// Whether a shape is still to be listed, facing any way that counts as the same.
spec fn Search.has_left(self, shape: Shape) -> Bool {
  opaque

  has_qualifying_copy(@query, @keep, shape) and every other: Shape {
    if shapes.are_same(@query.sameness, shape, other) and qualifies(@query, @keep, other) {
      @has_ahead(other)
    }
  }
}

spec fn Search.has_ahead(self, shape: Shape) -> Bool {
  @branch.has_ahead(@candidate, shape.anchored())
}

spec fn Search.is_at_start(self, query: Query, keep: Test?) -> Bool {
  @query == query
    and identical(@keep, keep)
    and @branch.lattice == query.lattice
    and @branch.path == []
    and @candidate == 0
}

spec fn Search.is_finished(self) -> Bool {
  every shape: Shape { not @has_left(shape) }
}

// The most steps that it could take to finish. It's never negative, so a listing can't go on
// forever.
spec fn Search.steps_left(self) -> Int {
  claim result > 0

  @branch.steps_left(@candidate, @query.size)
}

// Whether going from here to a later place uses up the shape that's listed on the way, if there is
// one, and no other.
spec fn Search.goes_on_to(self, later: Search, listed: Shape?) -> Bool {
  later.query == @query
    and identical(later.keep, @keep)
    and (if listed is some(shape) {
      qualifies(@query, @keep, shape) and @has_left(shape) and not later.has_left(shape)
    } else {
      true
    })
    and (every shape: Shape {
      if later.has_left(shape) { @has_left(shape) }
    })
    and (not passes_parts(@keep) or every shape: Shape {
      if @has_left(shape) and not later.has_left(shape) {
        listed is some(found) and shapes.are_same(@query.sameness, shape, found)
      }
    })
}

spec fn has_qualifying_copy(query: Query, keep: Test?, shape: Shape) -> Bool {
  any other: Shape {
    shapes.are_same(query.sameness, shape, other) and qualifies(query, keep, other)
  }
}

// Whether a shape is one that was asked for, facing as it does. Its type says that it's in one
// piece.
spec fn qualifies(query: Query, keep: Test?, shape: Shape) -> Bool {
  query.is_met_by(shape) and is_passed(keep, shape)
}

spec fn Query.is_met_by(self, shape: Shape) -> Bool {
  shape.lattice == @lattice
    and shape.cells.size == @size
    and if @box is some(box) { box.can_hold(@lattice, points(shape.cells)) } else { true }
}

spec fn is_passed(keep: Test?, shape: Shape) -> Bool {
  if keep is some(test) { test(shape) } else { true }
}

// Whether a test passes every connected part of a shape that it passes, as `with_test` asks.
spec fn passes_parts(keep: Test?) -> Bool {
  every whole: Shape {
    every piece: Shape {
      if shapes.is_part_of(piece, whole) and is_passed(keep, whole) { is_passed(keep, piece) }
    }
  }
}

spec fn can_become(branch: Branch, shape: Shape) -> Bool {
  shape.lattice == branch.lattice and branch.leads_to(shape.anchored())
}
