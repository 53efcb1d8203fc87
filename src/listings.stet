// The search for shapes, which only runs when it's asked for the next one.
import ./growths { Growth }
import ./lattices { Lattice }
import ./motions { Motion, Sameness }
import ./shapes { Shape }

// Which shapes to list.
pub data Query { lattice: Lattice, size: Size, sameness: Sameness }

// A listing in progress. It's an iterator, and always gives its shapes in the same order.
pub type Listing {
  pub readonly query: Query,
  // The allowed motions, without the one that moves nothing.
  motions: List<Motion>,
  growth: Growth,
  // The number of the cell to try next.
  candidate: Size = 0,
}

// What one step of the search came to.
pub type Progress = found(Shape) | searching | finished

// Starts a listing.
pub fn Listing.new(query: Query) -> Listing {
  motions = query.sameness.motions(query.lattice)[1..].list()
  Listing { query, motions, growth: Growth(query.lattice, query.size) }
}

pub Listing is Iterator {
  fn next(edit self) -> Shape? {
    loop {
      match @step() {
        :found(shape) => return shape
        :searching => {}
        :finished => return none
      }
    }
  }
}

// Tries one cell, or takes one back. Shapes can be far apart in the search, so use this in place of
// `next` to be able to pause between them.
pub fn Listing.step(edit self) -> Progress {
  if not @growth.can_place(@candidate) {
    if @growth.is_empty() { return :finished }
    @candidate = @growth.take_back() + 1
    return :searching
  }

  @growth.place(@candidate)
  @candidate += 1
  if @growth.is_full() and not @is_repeat() { :found(@growth.shape()) } else { :searching }
}

// Whether the full shape has been listed already, facing another way.
//
// Listing the first orientation to be grown, and not the standard form, means that every shape
// that's dropped is a copy of one that was listed. A search for standard forms could run for ages
// before it met its first.
fn Listing.is_repeat(self) -> Bool { @motions.any(motion => @growth.comes_after_image(motion)) }
