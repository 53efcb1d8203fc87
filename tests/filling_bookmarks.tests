// Pausing and resuming listings of fillings.
import json { Json }
import polyforms {
  Cell, DamagedBookmark, Filling, FillingBookmark, FillingListing, Lattice, PlacedPiece, Puzzle,
  Sameness, Shape,
}
import ./helpers/drawn_puzzles {
  made_up, made_up_wall, made_up_wall_with_module, made_up_with_pins,
}
import ./helpers/filling_model { layout_of }
import ./helpers/plain_search { PlainSearch, Stop }
import ./helpers/puzzles {
  diamond, dominoes, every_shape, pin, pinned_dominoes, pinned_wall, puzzle, rectangle, slid_by,
  soma_cube,
}
import ./recorded { pinned_sample, sample }

fn resumed(saved: Str) -> FillingListing {
  FillingListing.resume(json.decode<FillingBookmark>(saved))
}

fn list_with_pauses(
  given: Puzzle,
  steps_between: Int,
  wanted: Int = Int.max_value(),
) -> List<Filling> {
  var listing = FillingListing(given), listed = List<Filling>()
  loop {
    listing = resumed(json.encode(listing.bookmark()))
    for _ in 0..steps_between {
      match listing.step() {
        :found(filling) => listed.push(filling)
        :searching => {}
        :finished => {
          expect resumed(json.encode(listing.bookmark())).step() == :finished
          return listed
        }
      }

      if listed.size == wanted { return listed }
    }
  }
}

test "saving and resuming before every step changes no filling" (
  lattice: Lattice,
  handling: Sameness,
  sameness: Sameness,
  seed: u32,
) {
  expect_same_steps(Puzzle { ..made_up(lattice, handling, seed), sameness })
}

test "saving and resuming before every step changes no filling of a pinned puzzle" (
  lattice: Lattice,
  handling: Sameness,
  sameness: Sameness,
  seed: u32,
) {
  expect_same_steps(Puzzle { ..made_up_with_pins(lattice, handling, seed), sameness })
}

test "saving and resuming before every step changes no filling of a wall" (
  sameness: Sameness,
  seed: u32,
) {
  expect_same_steps(Puzzle {
    ..each(made_up_wall(6, seed), made_up_wall_with_module(seed)),
    sameness,
  })
}

fn expect_same_steps(given: Puzzle) {
  var listing = FillingListing(given)
  var paused = copy listing
  for _ in 0..60 {
    paused = resumed(json.encode(paused.bookmark()))
    expect paused.step() == listing.step() and paused.bookmark() == listing.bookmark()
  }
}

test "a listing that's paused at every step runs to its end, wherever its tray lies" {
  slide = each(Cell(0, 0), Cell(Int.max_value() - 3, Int.min_value()))
  tray = slid_by(rectangle(each(0, 4), 4), slide)
  given = Puzzle { ..puzzle(tray, dominoes(each(7, 20))), sameness: each(Sameness.all) }
  expect list_with_pauses(given, 1) == FillingListing(given).list()
}

test "a paused listing keeps its pins, and lists a tray that they cover just once" {
  pins =
    List.filled_by(each(1, 8), at => pin(7 - at, [(at % 4, at / 4 * 2), (at % 4, at / 4 * 2 + 1)]))
  given = Puzzle { ..pinned_dominoes(pins), sameness: each(Sameness.all) }
  listed = list_with_pauses(given, 1)
  expect listed == FillingListing(given).list()
  expect (listed.size == 1) == (pins.size == 8)
}

test "a pinned wall and a diamond have the same first fillings when they're paused every 100 steps" {
  given = each(pinned_wall(), puzzle(diamond(32), dominoes(272)))
  var listing = FillingListing(given)
  expect list_with_pauses(given, 100, 2).map(filling => some(filling))
    == [listing.next(), listing.next()]
}

test "the Soma cube has the same solutions when it's paused every 1,000 steps" {
  set_time_limit(120s)
  soma = Puzzle { ..soma_cube(), sameness: :free }
  expect list_with_pauses(soma, 1_000) == FillingListing(soma).list()
}

// Every bookmark that a puzzle's listing comes to.
fn every_bookmark(given: Puzzle) -> Set<Text> {
  var listing = FillingListing(given), saved = Set<Text>()
  loop {
    saved.put(json.encode(listing.bookmark()))
    if listing.step() is :finished { return saved }
  }
}

fn at_place(given: Puzzle, laid: [List<Int>], taken_back: [Int]) -> Text {
  (head, _) = json.encode(FillingListing(given).bookmark()).cut_text(`"laid"`)
  head + `"laid":` + json.encode(laid) + `,"taken_back":` + json.encode(taken_back) + "}"
}

test "a listing keeps the plain search's order, and resumes from that search's stops" (
  lattice: Lattice,
  handling: Sameness,
  seed: u32,
) {
  expect_plain_search(
    each(made_up(lattice, handling, seed), made_up_with_pins(lattice, handling, seed))
  )
}

test "a wall's listing keeps the plain search's order, and resumes from that search's stops" (
  seed: u32,
) {
  expect_plain_search(each(made_up_wall(5, seed), made_up_wall_with_module(seed)))
}

fn expect_plain_search(given: Puzzle) {
  search = PlainSearch.run(given)
  expect FillingListing(given).map(layout_of) == search.layouts
  for at in 0..search.stops.size by 1 + search.stops.size / 8 {
    stop = search.stops.key_at(at)
    rest = resumed(at_place(given, stop.laid, stop.taken_back)).map(layout_of)
    expect rest == search.layouts[search.stops[stop]..]
  }
}

test "a bookmark is refused unless the plain search came to its place" {
  singles = List.filled(each(0, 1, 2), every_shape(:square, 1)[0])
  unpinned = puzzle(rectangle(2, 2), dominoes(each(1, 2)) + singles, each(Sameness.fixed, :free))
  given = each(unpinned, Puzzle { ..unpinned, pins: [pin(0, [(1, 1), (0, 1)])] })
  stops = PlainSearch.run(given).stops.keys()
  real = Set.of(stops.map(stop => at_place(given, stop.laid, stop.taken_back)))
  expect real.has_all(every_bookmark(given))

  places: List<List<Int>> = [
    [],
    [0],
    [1],
    [2],
    [3],
    [4],
    [0, 1],
    [1, 0],
    [0, 2],
    [0, 3],
    [1, 3],
    [2, 3],
    [3, 4],
  ]

  // Each real place is tried with one more piece, so every way to leave the search is tried.
  var paths: List<List<List<Int>>> = [[]], accepted = Set<Text>()
  while paths.pop() is some(laid) {
    for taken_back in places {
      saved = at_place(given, laid, taken_back)
      if not real.has(saved) {
        expect resumed(saved) fails DamagedBookmark {}
        continue
      }

      accepted.put(json.encode(resumed(saved).bookmark()))
      if taken_back.is_empty() { paths.append(places.map(place => laid + [place])) }
    }
  }

  expect accepted == real
}

test "a bookmark from a search that's skipped still resumes, and lists nothing" {
  given = puzzle(rectangle(5, 5), dominoes(13))
  stop = PlainSearch.run(given).stops.key_at(100)
  expect stop.laid.size == 10
  expect resumed(at_place(given, stop.laid, stop.taken_back)).count() == 0
}

test "a bookmark with a damaged puzzle is refused" {
  (right, wrong) = each(
    (`{"x":2,"y":1,"z":0}`, `{"x":2,"y":0,"z":0}`),  // A tray cell is repeated,
    (`{"x":2,"y":1,"z":0}`, `{"x":2,"y":1,"z":1}`),  // or off the lattice.
    (`{"x":1,"y":0,"z":0}]]`, `{"x":2,"y":0,"z":0}]]`),  // A piece is in two parts,
    (`{"x":1,"y":0,"z":0}]]`, `{"x":-1,"y":0,"z":0}]]`),  // or isn't against the axes,
    (`]],"handling"`, `],[]],"handling"`),  // or has no cells.
    (`,{"x":1,"y":0,"z":0}]]`, "]]"),  // The pieces have too few cells to be tried.
    (`"free"`, `"fixed"`),  // The domino that's laid has been turned.
  )

  expect sample.contains(right)
  expect resumed(sample.replace(right, wrong)) fails DamagedBookmark {}
}

test "a bookmark with a bad pin, or with a piece where its pin should be, is refused" {
  (right, wrong) = each(
    (`"position":0`, `"position":3`),
    (`{"x":2,"y":0,"z":0}]}]`, `{"x":0,"y":0,"z":0}]}]`),
    (`"laid":[[0,1]]`, `"laid":[[2,3]]`),
    (`"laid":[[0,1]]`, `"laid":[[0,5]]`),
  )

  expect pinned_sample().contains(right)
  expect resumed(pinned_sample().replace(right, wrong)) fails DamagedBookmark {}
}

test "decode_saved reads a bookmark with pins, and refuses one whose key for them is damaged" {
  saved = json.encode(FillingListing(pinned_dominoes([pin(5, [(1, 1), (2, 1)])])).bookmark())
  expect FillingListing.resume(json.decode_saved<FillingBookmark>(saved)).count() == 6
  expect json.decode_saved<FillingBookmark>(saved.replace("pins", "pint")) fails json.Error { .. }
}

data Saved { puzzle: SavedPuzzle, laid: List<List<Int>>, taken_back: List<Int> }

data SavedPuzzle {
  lattice: Lattice,
  tray: List<Cell>,
  pieces: List<List<Cell>>,
  handling: Sameness,
  sameness: Sameness,
  pins: List<PlacedPiece> = [],
}

Saved is Json

test "a bookmark with any digit changed is refused, or is a stop of its own puzzle's plain search" {
  text: Text = each(sample, pinned_sample())
  for at, byte in text.bytes {
    if not byte.is_digit() { continue }
    for number in ["0", "1", "2", "5", "-1", "{Int.max_value()}", "{Int.min_value()}"] {
      saved = "{text[..at]}{number}{text[at + 1..]}"
      listing = resumed(saved) catch _ { continue }
      expect json.encode(listing.bookmark()) == saved

      Saved { puzzle: own, laid, taken_back } = json.decode<Saved>(saved)
      pieces = own.pieces.map(cells => Shape.of(own.lattice, cells))
      given = Puzzle { ..puzzle(own.tray, pieces, own.handling, own.lattice), pins: own.pins }
      expect PlainSearch.run(given).stops.has(Stop { laid, taken_back })
    }
  }
}
