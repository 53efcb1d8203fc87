// The recorded orders of listings, and bookmarks as they were saved. If an answer here changes, a
// user's saved listing may skip or repeat shapes or fillings, so mend the code and not the answer.
import json
import polyforms {
  Bookmark, BoundingBox, Cell, FillingBookmark, FillingListing, Lattice, Listing, Puzzle, Query,
  Sameness,
}
import ./helpers/measures { first_fillings }
import ./helpers/model
import ./helpers/puzzles { block, diamond, dominoes, every_shape, pin, puzzle, rectangle }
import ./helpers/samples { Rule, model_limit, resume, start }

// The digests were recorded with two sums, so both have to stay.
fn short_mixed(digest: Int, numbers: [Int]) -> Int {
  var sum = digest
  for number in numbers { sum = (sum * 31 + number).floor_mod(1_000_003) }
  sum
}

fn bytes_of(text: Str) -> List<Int> { text.bytes.map(byte => Int(byte)) }

fn long_mixed(digest: Int, text: Str) -> Int {
  var sum = digest
  for byte in text.bytes { sum = (sum * 131 + byte) % 1_000_000_007 }
  sum
}

// Shapes.

fn five_cell_digest(lattice: Lattice) -> Int {
  var listing = Listing(Query { lattice, size: 5, sameness: :free }), digest = 0
  while listing.next() is some(shape) {
    digest = short_mixed(digest, bytes_of(json.encode(listing.bookmark())))
    digest = short_mixed(digest, shape.cells.map(cell => cell.x * 25 + cell.y * 5 + cell.z))
  }

  digest
}

test "each lattice's shapes of five cells come in their recorded order" {
  expect Lattice.all.map(five_cell_digest) == [876059, 557508, 66346, 141673]
}

// Sums up each shape that's left, which way it faces, and the bookmark that follows it.
fn rest_digest(take unread: Listing) -> Int {
  var listing = unread, sum = 0
  while listing.next() is some(shape) {
    for cell in shape.cells { sum = long_mixed(sum, "{cell.x},{cell.y},{cell.z};") }
    sum = long_mixed(sum, json.encode(listing.bookmark()))
  }

  sum
}

const boxes: List<BoundingBox?> = [
  none,
  BoundingBox { width: 2, height: 4 },
  BoundingBox { width: 4, height: 2 },
  BoundingBox { width: 2, height: 2, depth: 2 },
  BoundingBox { width: 1, height: 3, depth: 3 },
]

// Covers every box above, with each test and with none.
fn boxed_digest(lattice: Lattice, sameness: Sameness) -> Int {
  var sum = 0
  for box in boxes {
    query = Query { lattice, size: model_limit(lattice), sameness, box }
    sum = long_mixed(sum, "{rest_digest(Listing(query))}")
    for rule in Rule.all { sum = long_mixed(sum, "{rest_digest(start(query, rule))}") }
  }

  sum
}

test boxed_digest {
  :square, :fixed         => 661324401
  :square, :one_sided     => 703693665
  :square, :free          => 276237944
  :triangular, :fixed     => 698903223
  :triangular, :one_sided => 803292201
  :triangular, :free      => 981541052
  :hexagonal, :fixed      => 602098245
  :hexagonal, :one_sided  => 410318003
  :hexagonal, :free       => 614782550
  :cubic, :fixed          => 334076243
  :cubic, :one_sided      => 190934299
  :cubic, :free           => 33212407
}

// Covers every size from half of the box up, where most branches are abandoned.
fn crowded_digest(lattice: Lattice, width: Size, height: Size, depth: Size) -> Int {
  box = BoundingBox { width, height, depth }
  capacity = width * height * if lattice == :triangular { 2 } else { depth }
  var sum = 0
  for size in capacity / 2..=capacity {
    for sameness in Sameness.all {
      sum = long_mixed(sum, "{rest_digest(Listing(Query { lattice, size, sameness, box }))}")
    }
  }

  sum
}

test crowded_digest {
  :square, 2, 6, 1     => 947995454
  :square, 3, 4, 1     => 718324005
  :triangular, 2, 3, 1 => 4296490
  :hexagonal, 2, 5, 1  => 601837372
  :cubic, 2, 3, 2      => 890974838
  :cubic, 1, 3, 4      => 955615435
}

test "a saved bookmark goes on with the shapes that were left" {
  saved = `{"query":{"lattice":"square","size":4,"sameness":"free"},`
    + `"has_test":false,"path":[0,1,2],"candidate":5}`
  rest = Listing.resume(json.decode<Bookmark>(saved)).map(shape => shape.drawing())
  expect rest == ["■ ·\n■ ■\n· ■", "· ■ ·\n■ ■ ■", "■ ■ ■ ■"]
}

// A bookmark as it was saved, its listing's test, and the count and digest of the shapes left.
data Saved { text: Text, rule: Rule? = none, count: Int, digest: Int }

const saved_bookmarks: List<Saved> = [
  Saved {
    text: `{"query":{"lattice":"square","size":6,"sameness":"one_sided"},`
      + `"has_test":false,"path":[],"candidate":0}`,
    count: 60,
    digest: 5867673,
  },
  Saved {
    text: `{"query":{"lattice":"square","size":10,"sameness":"free",`
      + `"box":{"width":2,"height":6,"depth":1}},`
      + `"has_test":false,"path":[0,1,2,4,5,6,8,10,11],"candidate":12}`,
    count: 16,
    digest: 422094901,
  },
  Saved {
    text: `{"query":{"lattice":"triangular","size":9,"sameness":"one_sided",`
      + `"box":{"width":2,"height":3,"depth":1}},`
      + `"has_test":false,"path":[0,1,2,4],"candidate":5}`,
    count: 14,
    digest: 158733714,
  },
  Saved {
    text: `{"query":{"lattice":"triangular","size":6,"sameness":"fixed"},`
      + `"has_test":true,"path":[1,2,4,6,9],"candidate":12}`,
    rule: :no_rising_diagonal,
    count: 15,
    digest: 154374458,
  },
  Saved {
    text: `{"query":{"lattice":"hexagonal","size":6,"sameness":"free"},`
      + `"has_test":true,"path":[0,1,4,8,10,15],"candidate":16}`,
    rule: :unbranched,
    count: 17,
    digest: 951042743,
  },
  Saved {
    text: `{"query":{"lattice":"cubic","size":7,"sameness":"one_sided",`
      + `"box":{"width":3,"height":3,"depth":2}},`
      + `"has_test":true,"path":[0,1,3,4,9,13,22],"candidate":23}`,
    rule: :unbranched,
    count: 3,
    digest: 990063855,
  },
  Saved {
    text: `{"query":{"lattice":"cubic","size":10,"sameness":"free",`
      + `"box":{"width":2,"height":3,"depth":2}},`
      + `"has_test":false,"path":[0,1,2,3,5,6,7,10],"candidate":14}`,
    count: 10,
    digest: 588600421,
  },
  Saved {
    text: `{"query":{"lattice":"hexagonal","size":3,"sameness":"fixed"},`
      + `"has_test":false,"path":[],"candidate":1}`,
    count: 0,
    digest: 0,
  },
]

test "bookmarks that were saved on each lattice, with boxes and tests, go on as they did" {
  saved = saved_bookmarks[each(0..saved_bookmarks.size)]
  bookmark = json.decode<Bookmark>(saved.text)
  expect json.encode(bookmark) == saved.text
  expect resume(bookmark, saved.rule).count() == saved.count
  expect rest_digest(resume(bookmark, saved.rule)) == saved.digest
}

test "a bookmark from a branch that the search skips still goes on" {
  saved = `{"query":{"lattice":"square","size":7,"sameness":"fixed",`
    + `"box":{"width":2,"height":4,"depth":1}},"has_test":false,"path":[0,1,2,4,5,8],"candidate":9}`
  expect Listing.resume(json.decode<Bookmark>(saved)).count() == 7
}

// Fillings.

// The pins are taken from the first filling that's listed without them.
fn small_trays_digest(lattice: Lattice, pin_count: Int) -> Int {
  pieces = [1, 2, 3, 4].flat_map(size => every_shape(lattice, size))
  var digest = 0
  for far in [Cell(1, 2, 3), Cell(3, 1, 2), Cell(2, 3, 1), Cell(2, 2, 2)] {
    tray = model.block(lattice, Cell(1, 1, 1), far)
    var given = Puzzle { ..puzzle(tray, pieces, :free, lattice), sameness: :free }
    var unpinned = FillingListing(given)
    if unpinned.next() is some(first) { given.pins = first.pieces.first_items(pin_count).list() }

    var listing = FillingListing(given)
    while listing.next() is some(filling) {
      digest = short_mixed(digest, bytes_of(json.encode(listing.bookmark()) + filling.drawing()))
    }
  }

  digest
}

test "each lattice's fillings come in their recorded order" {
  expect Lattice.all.map(lattice => small_trays_digest(lattice, 0)) == [328433, 679, 472779, 208679]
}

test "each lattice's fillings with a pin come in their recorded order" {
  expect Lattice.all.map(lattice => small_trays_digest(lattice, 1))
    == [410313, 694061, 623996, 663836]
}

fn count_and_digest(given: Puzzle) -> (Int, Int) {
  var count = 0, digest = 0
  for filling in FillingListing(given) {
    count += 1
    for piece in filling.pieces {
      digest = short_mixed(digest, piece.cells.map(cell => 20 * cell.x + cell.y))
    }
  }

  (count, digest)
}

test "a small diamond has its published count of fillings, in their recorded order" {
  expect count_and_digest(puzzle(diamond(10), dominoes(30))) == (32_768, 247_032)
}

test "a small wall with a block has its recorded fillings, in their order" {
  (count, expected) = each((10, (374, 218_742)), (18, (7_102, 584_185)))
  given = puzzle(rectangle(6, 6), [block(4)] + dominoes(count))
  expect count_and_digest(given) == expected
  expect FillingListing(given).filter(filling => filling.pieces[0].position == 0).size == 374
}

test "a wall with three pins soon gives its recorded first filling" {
  pins = [pin(0, [(13, 3), (13, 4)]), pin(1, [(12, 2), (12, 3)]), pin(2, [(10, 2), (11, 2)])]
  given = Puzzle { ..puzzle(rectangle(14, 14), dominoes(98)), pins }
  drawing = first_fillings(given, 1)[0].drawing()
  expect drawing.lines()[0] == "J Q X E L S Z G O O C C O O"
  expect drawing.lines()[13] == "D K R Y F M T A H H W W J J"
}

fn drawings_after(saved: Str) -> List<Text> {
  FillingListing.resume(json.decode<FillingBookmark>(saved)).map(filling => filling.drawing())
}

// The search of a 3 by 2 tray, just after it has taken a domino back.
pub const sample = `{"puzzle":{"lattice":"square","tray":[{"x":0,"y":0,"z":0},{"x":0,"y":1,"z":0},`
  + `{"x":1,"y":0,"z":0},{"x":1,"y":1,"z":0},{"x":2,"y":0,"z":0},{"x":2,"y":1,"z":0}],"pieces":[`
  + `[{"x":0,"y":0,"z":0},{"x":1,"y":0,"z":0}],[{"x":0,"y":0,"z":0},{"x":1,"y":0,"z":0}],`
  + `[{"x":0,"y":0,"z":0},{"x":1,"y":0,"z":0}]],"handling":"free","sameness":"fixed"},`
  + `"laid":[[0,1]],"taken_back":[2,3]}`

test "a bookmark that was saved as text goes on with the rest of its fillings" {
  expect drawings_after(sample) == ["A C C\nA B B", "B B C\nA A C"]
}

// The same puzzle with its first piece pinned at the right, just after the pin has been laid.
pub fn pinned_sample() -> Text {
  (head, _) = sample.cut_text(`},"laid"`)
  head
    + `,"pins":[{"position":0,"cells":[{"x":2,"y":1,"z":0},{"x":2,"y":0,"z":0}]}]},`
    + `"laid":[[0,1]],"taken_back":[]}`
}

test "a bookmark with pins that was saved as text goes on with its fillings" {
  expect drawings_after(pinned_sample()) == ["B C A\nB C A", "C C A\nB B A"]
}
