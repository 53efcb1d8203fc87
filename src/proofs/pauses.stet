// Why a bookmark's shape can be grown again.
part of listings

proof fn reached_on_the_way(goal: Search, done: Int) {
  require 0 <= done < goal.branch.path.size

  spec before = goal.branch.first(done)
  spec after = goal.branch.first(done + 1)
  claim after == before.child(goal.branch.path[done]) and after.parent() == before
  claim if goal.is_plain_stop() {
    after.is_valid() and is_admitted(goal.query, goal.keep, after)
  }

  if goal.is_plain_stop() {
    earlier_cells_are_admitted(goal.query, goal.keep, goal.branch, done + 1)
  }
}

proof fn earlier_cells_are_admitted(query: Query, keep: Test?, branch: Branch, count: Int) {
  require branch.is_valid(), is_admitted(query, keep, branch), 0 <= count <= branch.path.size
  decreases branch.path.size

  claim branch.first(count).is_valid() and is_admitted(query, keep, branch.first(count))

  if count < branch.path.size {
    earlier_cells_are_admitted(query, keep, branch.parent(), count)
  }
}
