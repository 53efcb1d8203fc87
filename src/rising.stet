// Strict order, for claims. None of this runs.

// Whether each item comes before the next, so that none is there twice.
internal spec fn is_rising<Item: Exact + Ordered>(items: [Item]) -> Bool {
  every later in 0..items.size {
    every earlier in 0..later { items[earlier] < items[later] }
  }
}
