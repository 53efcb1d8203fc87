// The search for shapes, which only runs when it's asked for the next one.
import ./growths { Growth }
import ./lattices { Lattice }
import ./shapes { Shape }

// Which shapes to list.
pub data Query { lattice: Lattice, size: Size }

// A listing in progress. It's an iterator, and always gives its shapes in the same order.
pub type Listing {
  pub readonly query: Query,
  growth: Growth,
  // The number of the cell to try next.
  candidate: Size = 0,
}

// What one step of the search came to.
pub type Progress = found(Shape) | searching | finished

// Starts a listing.
pub fn Listing.new(query: Query) -> Listing {
  Listing { query, growth: Growth(query.lattice, query.size) }
}

pub Listing is Iterator {
  fn next(edit self) -> Shape? {
    loop {
      match @step() {
        :found(shape) => return shape
        :searching => {}
        :finished => return none
      }
    }
  }
}

// Tries one cell, or takes one back. Shapes can be far apart in the search, so use this in place of
// `next` to be able to pause between them.
pub fn Listing.step(edit self) -> Progress {
  if not @growth.can_place(@candidate) {
    if @growth.is_empty() { return :finished }
    @candidate = @growth.take_back() + 1
    return :searching
  }

  @growth.place(@candidate)
  @candidate += 1
  if @growth.is_full() { :found(@growth.shape()) } else { :searching }
}
