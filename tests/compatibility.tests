// What users' saved bookmarks depend on. Every answer here came from the first version of the
// package. If one changes, a saved listing may skip or repeat shapes, so mend the code.
import json
import polyforms { Bookmark, BoundingBox, Lattice, Listing, Query, Sameness }
import ./helpers/samples { Rule, model_limit, resume, start }

fn mixed(digest: Int, text: Str) -> Int {
  var sum = digest
  for byte in text.bytes { sum = (sum * 131 + byte) % 1_000_000_007 }
  sum
}

// Sums up each shape that's left, which way it faces, and the bookmark that follows it.
fn digest(take unread: Listing) -> Int {
  var listing = unread, sum = 0
  while listing.next() is some(shape) {
    for cell in shape.cells { sum = mixed(sum, "{cell.x},{cell.y},{cell.z};") }
    sum = mixed(sum, json.encode(listing.bookmark()))
  }

  sum
}

const boxes: List<BoundingBox?> = [
  none,
  BoundingBox { width: 2, height: 4 },
  BoundingBox { width: 4, height: 2 },
  BoundingBox { width: 2, height: 2, depth: 2 },
  BoundingBox { width: 1, height: 3, depth: 3 },
]

// Covers every box above, with each test and with none.
fn order_digest(lattice: Lattice, sameness: Sameness) -> Int {
  var sum = 0
  for box in boxes {
    query = Query { lattice, size: model_limit(lattice), sameness, box }
    sum = mixed(sum, "{digest(Listing(query))}")
    for rule in Rule.all { sum = mixed(sum, "{digest(start(query, rule))}") }
  }

  sum
}

test order_digest {
  :square, :fixed         => 661324401
  :square, :one_sided     => 703693665
  :square, :free          => 276237944
  :triangular, :fixed     => 698903223
  :triangular, :one_sided => 803292201
  :triangular, :free      => 981541052
  :hexagonal, :fixed      => 602098245
  :hexagonal, :one_sided  => 410318003
  :hexagonal, :free       => 614782550
  :cubic, :fixed          => 334076243
  :cubic, :one_sided      => 190934299
  :cubic, :free           => 33212407
}

// Covers every size from half of the box up, where most branches are abandoned.
fn crowded_digest(lattice: Lattice, width: Size, height: Size, depth: Size) -> Int {
  box = BoundingBox { width, height, depth }
  capacity = width * height * if lattice == :triangular { 2 } else { depth }
  var sum = 0
  for size in capacity / 2..=capacity {
    for sameness in Sameness.all {
      sum = mixed(sum, "{digest(Listing(Query { lattice, size, sameness, box }))}")
    }
  }

  sum
}

test crowded_digest {
  :square, 2, 6, 1     => 947995454
  :square, 3, 4, 1     => 718324005
  :triangular, 2, 3, 1 => 4296490
  :hexagonal, 2, 5, 1  => 601837372
  :cubic, 2, 3, 2      => 890974838
  :cubic, 1, 3, 4      => 955615435
}

test "a saved bookmark goes on with the shapes that were left" {
  saved = `{"query":{"lattice":"square","size":4,"sameness":"free"},`
    + `"has_test":false,"path":[0,1,2],"candidate":5}`
  rest = Listing.resume(json.decode<Bookmark>(saved)).map(shape => shape.drawing())
  expect rest == ["■ ·\n■ ■\n· ■", "· ■ ·\n■ ■ ■", "■ ■ ■ ■"]
}

// A bookmark as it was saved, its listing's test, and the count and digest of the shapes left.
data Saved { text: Text, rule: Rule? = none, count: Int, digest: Int }

const saved_bookmarks: List<Saved> = [
  Saved {
    text: `{"query":{"lattice":"square","size":6,"sameness":"one_sided"},`
      + `"has_test":false,"path":[],"candidate":0}`,
    count: 60,
    digest: 5867673,
  },
  Saved {
    text: `{"query":{"lattice":"square","size":10,"sameness":"free",`
      + `"box":{"width":2,"height":6,"depth":1}},`
      + `"has_test":false,"path":[0,1,2,4,5,6,8,10,11],"candidate":12}`,
    count: 16,
    digest: 422094901,
  },
  Saved {
    text: `{"query":{"lattice":"triangular","size":9,"sameness":"one_sided",`
      + `"box":{"width":2,"height":3,"depth":1}},`
      + `"has_test":false,"path":[0,1,2,4],"candidate":5}`,
    count: 14,
    digest: 158733714,
  },
  Saved {
    text: `{"query":{"lattice":"triangular","size":6,"sameness":"fixed"},`
      + `"has_test":true,"path":[1,2,4,6,9],"candidate":12}`,
    rule: :no_rising_diagonal,
    count: 15,
    digest: 154374458,
  },
  Saved {
    text: `{"query":{"lattice":"hexagonal","size":6,"sameness":"free"},`
      + `"has_test":true,"path":[0,1,4,8,10,15],"candidate":16}`,
    rule: :unbranched,
    count: 17,
    digest: 951042743,
  },
  Saved {
    text: `{"query":{"lattice":"cubic","size":7,"sameness":"one_sided",`
      + `"box":{"width":3,"height":3,"depth":2}},`
      + `"has_test":true,"path":[0,1,3,4,9,13,22],"candidate":23}`,
    rule: :unbranched,
    count: 3,
    digest: 990063855,
  },
  Saved {
    text: `{"query":{"lattice":"cubic","size":10,"sameness":"free",`
      + `"box":{"width":2,"height":3,"depth":2}},`
      + `"has_test":false,"path":[0,1,2,3,5,6,7,10],"candidate":14}`,
    count: 10,
    digest: 588600421,
  },
  Saved {
    text: `{"query":{"lattice":"hexagonal","size":3,"sameness":"fixed"},`
      + `"has_test":false,"path":[],"candidate":1}`,
    count: 0,
    digest: 0,
  },
]

test "bookmarks that were saved on each lattice, with boxes and tests, go on as they did" {
  saved = saved_bookmarks[each(0..saved_bookmarks.size)]
  bookmark = json.decode<Bookmark>(saved.text)
  expect json.encode(bookmark) == saved.text
  expect resume(bookmark, saved.rule).count() == saved.count
  expect digest(resume(bookmark, saved.rule)) == saved.digest
}

test "a bookmark from a branch that the search now skips still goes on" {
  saved = `{"query":{"lattice":"square","size":7,"sameness":"fixed",`
    + `"box":{"width":2,"height":4,"depth":1}},"has_test":false,"path":[0,1,2,4,5,8],"candidate":9}`
  expect Listing.resume(json.decode<Bookmark>(saved)).count() == 7
}
