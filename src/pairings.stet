// One way to split a tray's empty squares into pairs of neighbors, which is mended as pieces come
// and go. Nothing here is proved, since what it finds is checked before the search relies on it.
import ./square_neighbors { Neighbors }

internal type Pairing {
  partners: List<Size?>,
  // Has each empty cell that lacks a partner, and perhaps others. None is there twice.
  waiting: Deque<Size>,
  is_waiting: List<Bool>,
  // What `find_partner` has come to. They're only kept here to save making them for each call.
  reached: List<Reached> = [],
  is_reached: List<Bool>,
}

// A cell whose partner could be given to the one at this index in `reached`.
data Reached { cell: Size, from: Size }

type Outcome = paired | crowded(List<Size>) | undecided

// Starts with no pairs, and leaves out the cells that are numbered below `first`.
internal fn Pairing.new(first: Size, size: Size) -> Pairing {
  var waiting = Deque<Size>()
  for cell in first..size { waiting.push_back(cell) }
  Pairing {
    partners: List.filled(size, none),
    waiting,
    is_waiting: List.filled(size, true),
    is_reached: List.filled(size, false),
  }
}

internal fn Pairing.cover(edit self, cells: [Size]) {
  for cell in cells {
    partner = @partners[cell].take() else continue
    @partners[partner] = none
    if not cells.has(partner) { @add_waiting(partner) }
  }
}

internal fn Pairing.uncover(edit self, cells: [Size]) {
  if cells is [a, b] {
    @join(a, b)
  } else {
    for cell in cells { @add_waiting(cell) }
  }
}

fn Pairing.join(edit self, a: Size, b: Size) {
  @partners[a] = b
  @partners[b] = a
}

fn Pairing.add_waiting(edit self, cell: Size) {
  if not replace(edit @is_waiting[cell], true) { @waiting.push_front(cell) }
}

// Gives every empty cell a partner. If that can't be done, it returns a crowd: some empty cells
// that have fewer empty neighbors between them than their own number.
internal fn Pairing.find_crowd(
  edit self,
  neighbors: [Neighbors],
  is_covered: [Bool],
) -> List<Size>? {
  // A few shut-in cells leave another cell with the whole tray to search in vain. So the cells take
  // turns, looking further each time, and a small crowd costs little however large the tray is.
  var reach = 16
  while not @waiting.is_empty() {
    for _ in 0..@waiting.size {
      cell = @waiting.pop_front() else panic("each turn takes just one cell")
      is_single = not is_covered[cell] and @partners[cell] is none
      outcome: Outcome = if is_single {
        @find_partner(cell, reach, neighbors, is_covered)
      } else {
        :paired
      }

      match take outcome {
        :paired => @is_waiting[cell] = false
        :undecided => @waiting.push_back(cell)
        :crowded(crowd) => {
          @waiting.push_front(cell)
          return crowd
        }
      }
    }

    reach *= 4
  }

  none
}

// Looks for a chain in which each cell takes the next one's partner, and the last takes a neighbor
// that has none. On squares, if there's no such chain, the cells that it came to are a crowd.
fn Pairing.find_partner(
  edit self,
  single: Size,
  reach: Int,
  neighbors: [Neighbors],
  is_covered: [Bool],
) -> Outcome {
  for entry in @reached { @is_reached[entry.cell] = false }
  @reached.clear()
  @reached.push(Reached { cell: single, from: 0 })
  for at in 0..reach {
    if at == @reached.size { return :crowded(@reached.map(entry => entry.cell)) }

    for side in neighbors[@reached[at].cell] {
      neighbor = side else continue
      if is_covered[neighbor] { continue }

      cell = @partners[neighbor] else {
        @pass_partners_back(at, neighbor)
        return :paired
      }

      if not replace(edit @is_reached[cell], true) { @reached.push(Reached { cell, from: at }) }
    }
  }

  :undecided
}

fn Pairing.pass_partners_back(edit self, last: Size, single: Size) {
  var entry = @reached[last], spare: Size? = single
  while spare is some(partner) {
    spare = @partners[entry.cell]
    @join(entry.cell, partner)
    entry = @reached[entry.from]
  }
}
