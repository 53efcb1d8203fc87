# polyforms
This package is for people who design puzzles or modular furniture, and want to see all that a few identical units can form. It does two jobs:
- It [lists every connected shape](#listing-shapes) of a given size, made of squares, triangles, hexagons or cubes. Those are polyominoes, polyiamonds, polyhexes and polycubes.
- It lists every way to [fill a tray](#filling-a-tray) with such shapes.

A listing works out its answers one at a time, as you ask for them, so you can take the first few of a huge one, or pause it and go on later. The main rules are [proved](#whats-proved), and the rest are [only tested](#whats-only-tested).

## Listing shapes
Add the package to a program with `stet add PATH/TO/THIS/FOLDER local/polyforms`. Then this draws the 12 pentominoes, which are the shapes of five squares:

```stet
import local/polyforms { Listing, Query }

fn main() {
  for shape in Listing(Query { lattice: :square, size: 5, sameness: :free }) {
    Console.print("{shape.drawing()}\nOrientations: {shape.orientations(:free).size}\n")
  }
}
```

Its output begins:

```
■ ■ ·
■ ■ ■
Orientations: 8

■ · ·
■ ■ ■
· ■ ·
Orientations: 8
```

For a longer tour, run `stet run demo/main.stet` in this folder.

### Choosing shapes
A `Query` says which shapes you want. They're grown cell by cell, by Redelmeier's method, so a listing never has to remember those that it has listed.

| A `Query` has | Which is |
|-|-|
| `lattice` | `:square`, `:triangular`, `:hexagonal` or `:cubic` |
| `size` | The number of cells |
| `sameness` | `:fixed` if turned and mirrored copies are different shapes, `:one_sided` if turned copies are the same, or `:free` if mirrored ones are too |
| `box` | Optionally, a `BoundingBox { width, height, depth }`, whose depth is 1 if it's left out |

`Listing.with_test(query, keep)` also abandons each growing shape that `keep` rejects. **The test must pass every connected part of a shape that it passes,** or shapes will be missed. "No cell has three neighbors" is such a test. "Has no holes" isn't, since a later cell can fill a hole, and nor is "is symmetric". For those, skip the shapes that you don't want with an `if` as they come. The listing's `filter` also works, but like its `map`, `list` and `count`, it runs the whole listing before it returns.

A shape qualifies if some orientation that counts as the same both fits the box and passes the test, and it's listed facing such a way. That needn't be its standard form.

This lists the shapes of seven cubes that fit a box and don't branch, and pauses after the first:

```stet
import json
import local/polyforms { Bookmark, BoundingBox, Listing, Query, Shape }

fn is_unbranched(shape: Shape) -> Bool {
  shape.cells.all(cell => shape.lattice.neighbors(cell).count(other => shape.cells.has(other)) < 3)
}

fn main() {
  box = BoundingBox { width: 3, height: 3, depth: 2 }
  query = Query { lattice: :cubic, size: 7, sameness: :one_sided, box }
  var listing = Listing.with_test(query, is_unbranched)
  if listing.next() is some(first) { Console.print(first.drawing()) }

  // This text could go in a file, for another run to pick up.
  saved = json.encode(listing.bookmark())
  rest = Listing.resume_with_test(json.decode_saved<Bookmark>(saved), is_unbranched)
  Console.print("and {rest.count()} more")
}
```

### Pausing
A listing only works while you ask it for shapes. `bookmark()` says how far it has come, and `Listing.resume(bookmark)` carries on from there. If it had a test, use `resume_with_test` and pass the same one, since a different test can skip or repeat shapes unnoticed.

Save a bookmark with `json.encode`, and read it with `json.decode_saved`, which refuses a damaged key that `json.decode` would pass over. A listing's order never changes, so you can keep a bookmark for as long as you like. `resume` fails with `CannotResume` if a bookmark doesn't mark a real point in a search.

With a tight box or test, `next()` can search for a long time. To be able to stop sooner, call `step()`, which tries one cell and returns `:found(shape)`, `:searching` or `:finished`.

### What a shape can tell you
A listing gives you each shape as a `Shape`, and you can also make your own.

| Call | What it gives |
|-|-|
| `Shape.of(lattice, cells)` | A shape of your own. It fails unless the cells are distinct, on the lattice and in one piece |
| `cells`, `size()`, `bounding_box()` | Its cells, in order and slid against the axes, how many there are and the room that they take |
| `standard_form(sameness)` | The one orientation that stands for all that count as the same. It can be a Set's or a Map's key |
| `orientations(sameness)` | Each different way that it can face |
| `symmetries()` | Each `Motion` that leaves it looking the same, including the one that moves nothing. A motion has `is_mirroring()`, `apply(cell)`, `then(next)` and `inverse()`. `apply` turns about the origin, and doesn't slide the cell back onto the shape |
| `moved(motion)` | The shape turned or mirrored by one of `sameness.motions(lattice)` |
| `holes()` | The cells of each enclosed region |
| `drawing()` | A picture in text |

Squares are `Cell(x, y)` and cubes are `Cell(x, y, z)`. Hexagons are `Cell(x, y)`, with the y axis at 60 degrees to x. Triangles use those axes to pick a rhombus, whose halves are `Cell(x, y, 0)`, pointing up, and `Cell(x, y, 1)`, pointing down.

## Filling a tray
This draws the two really different ways to fill a 20 by 3 tray with the pentominoes, and pauses between them:

```stet
import json
import local/polyforms { Cell, FillingBookmark, FillingListing, Listing, Puzzle, Query }

fn main() {
  tray = List.filled_by(60, at => Cell(at % 20, at / 20))
  pieces = Listing(Query { lattice: :square, size: 5, sameness: :free }).list()
  puzzle = Puzzle { lattice: :square, tray, pieces, handling: :free, sameness: :free }
  var listing = FillingListing(puzzle)
  if listing.next() is some(first) { Console.print("{first.drawing()}\n") }

  // This text holds the whole puzzle, so another run needs nothing else.
  saved = json.encode(listing.bookmark())
  for filling in FillingListing.resume(json.decode_saved<FillingBookmark>(saved)) {
    Console.print("{filling.drawing()}\n")
  }
}
```

A `Puzzle` says which tray to fill, and with what.

| A `Puzzle` has | Which is |
|-|-|
| `lattice` | Any of the four |
| `tray` | The cells to cover. It may have any outline, have holes, be in several parts and lie anywhere |
| `pieces` | A list of shapes. Each is used at most once, so repeat a shape for each copy that you have. Some may be left over |
| `handling` | `:fixed` if pieces may only be slid, `:one_sided` if they may also be turned, or `:free` if also mirrored |
| `sameness` | `:fixed`, `:one_sided` or `:free`. Two fillings count as the same if such a motion, with a slide, takes the pieces' places in one onto those in the other. Just one of them is listed, and it's one that your pieces can make |
| `pins` | Optionally, some pieces that are [already in the tray](#pinning-pieces) |

`FillingListing(puzzle)` fails with `NotAPuzzle` if a tray cell is repeated or off the lattice, a piece is of another lattice, or a pin is bad. An empty tray lists nothing, and so do pieces with fewer cells in all than the tray.

A filling's `pieces` has a `PlacedPiece` for each piece that it uses, in the list's order. That gives its `position` in the list, from 0, and the `cells` of the tray that it covers, in order. Pieces that count as the same under the handling are interchangeable, unless they're pinned: the earliest are used, and an earlier one takes the place whose first cell comes first.

`drawing()` shows the first piece in the list as A, on to Z and then A again, with the small letter for a triangle that points down. It draws the tray's whole bounding box, so it doesn't suit a tray whose parts are very far apart.

`next`, `step`, `bookmark` and `resume` work as they do for shapes. A step lays one piece or takes one back. A bookmark holds its whole puzzle, and `resume` fails with `DamagedBookmark` unless it marks a real point in that puzzle's search.

### Pinning pieces
A pin is a `PlacedPiece`, like those in a filling: a piece's `position` in the list, and the `cells` of the tray that it has to cover. This pins the last of four dominoes across the middle of a 4 by 2 tray's top row, and draws the one way to finish:

```stet
import local/polyforms { Cell, FillingListing, PlacedPiece, Puzzle, Shape }

fn main() {
  puzzle = Puzzle {
    lattice: :square,
    tray: List.filled_by(8, at => Cell(at % 4, at / 4)),
    pieces: List.filled(4, Shape.of(:square, [Cell(0, 0), Cell(1, 0)])),
    handling: :free,
    sameness: :fixed,
    pins: [PlacedPiece { position: 3, cells: [Cell(1, 1), Cell(2, 1)] }],
  }

  for filling in FillingListing(puzzle) { Console.print(filling.drawing()) }
}
```

```
A D D C
A B B C
```

Only the fillings that have each pinned piece on just its cells are listed, and `sameness` applies among those. So a filling is never dropped for a copy that breaks a pin. Pins, and a pin's cells, may come in any order. Pins that cover the whole tray give that one filling, and pins that leave no way to finish list nothing. A bookmark keeps its puzzle's pins.

If the tray and the pieces are sound, the first bad pin is refused with `:bad_pin(index, fault)`, where `index` is its place in `pins`, from 0.

| The `PinFault` | Means that |
|-|-|
| `:no_such_piece` | Its position isn't in the list |
| `:piece_already_pinned` | An earlier pin has its position |
| `:outside_tray(cell)` | One of its cells isn't in the tray |
| `:cell_already_pinned(cell)` | One of its cells is in an earlier pin |
| `:wrong_shape` | Its cells aren't that piece's, each once, facing a way that the handling allows |

## Speed
There's no limit on size, but each extra cell multiplies the number of shapes by 3 to 8. On one core, listing the 901,971 free shapes of 14 squares takes about 2 seconds, and the 346,543 one-sided shapes of 10 cubes about the same. With a box or a test, a step takes time in proportion to the size. A large box that's nearly full gives its first shapes soon, but is slow to list whole: the 325 free shapes of 2,499 squares in a 50 by 50 box take about half a minute.

Listing all 9,356 fillings of a 6 by 10 tray with the pentominoes takes about 5 seconds, whichever way round it lies, and no less when some count as the same. Solid trays are much slower: listing the pentominoes in a 3 by 4 by 5 box takes minutes. The first fillings of a 40 by 40 tray with dominoes take a few milliseconds, and those of a 1,000 by 1,000 tray about 3 seconds. The search tries each kind of piece once at each gap, however many copies you have. Once you have as many as the cells that aren't pinned could hold, going by their number alone, more add no steps.

Pins are laid first, so the search is that of the cells and pieces that are left, and pinning a piece costs about what cutting out its cells does. With the cross pinned, the 6 by 10 tray takes about a tenth of a second, and with three pins a few milliseconds.

### Trays that are sure to be quick
- **A tray of dominoes is quick.** The lattice has to be square, the handling `:one_sided` or `:free`, and every piece that isn't pinned a domino. With any outline and any pins, in a tray of up to 1,600 cells, each of the first ten fillings comes within seconds, or else the end of the listing does. It usually takes a few milliseconds.
- **So is a rectangle with one block.** It has to be a plain rectangle of up to 1,600 cells, with one square block and just enough such dominoes. A larger one doesn't stall before its first filling either: 400 by 400, with a block of 100 by 100, takes under a second.
- **Too few pieces are noticed at once.** On any lattice, the listing ends in one step if the pieces have too few cells, not counting the copies that the tray couldn't hold. So it does for a 9 by 9 tray with any number of dominoes.

### Trays that can stall
Any other tray can take longer than anyone would wait, **even if it's easy to fill by hand.** The search covers the tray row by row, and it only looks ahead when it has dominoes and at most one other piece. So it may try countless ways to go on from an early mistake. For example, 400 bent pieces of three squares give no filling in five minutes, in a tray that's 30 wide and 40 high, though two of them make a brick of 3 by 2.

If a tray stalls, you can:
- Fill it in parts. Half of that tray, 30 by 20, takes 200 steps.
- Join pieces into simpler ones. With 200 bricks, the whole tray takes 200 steps.
- Pin the large or awkward pieces. If that leaves only dominoes, it's one of the quick trays above.
- Call `step` in place of `next`, so that you can give up, or save a bookmark and go on later.

## What's proved
Stet's prover has checked the rules in this section for every input.

**Listings of shapes.** src/laws.stet states these of a whole listing, on every lattice, at every size and with any box.
- Every shape that's listed has the size that you asked for, is in one piece, fits your box and passes your test.
- No two shapes in a listing count as the same.
- Every shape that qualifies is listed, facing one of the ways that count as the same. This only holds if, whenever your test passes a shape, it also passes each connected part of it. Nothing checks that for you.
- All of that still holds if you save a bookmark as JSON before any steps that you like, and resume from it with the same test. A bookmark that a listing made is never refused.
- Each step brings a listing nearer to its end, so it can't go on forever.

**Fillings.** src/filling_laws.stet states these of a whole listing, for every puzzle on every lattice, with or without pins.
- A puzzle is refused exactly if a tray cell is repeated or off the lattice, a piece is of another lattice, or a pin has one of the faults above.
- Every filling that's listed covers each cell of your tray once, and nothing else. It uses each piece at most once, facing a way that the handling allows. Its pieces and their cells are in order.
- Every filling that's listed has each pinned piece, on just the cells that you pinned it to.
- No two fillings in a listing count as the same, and every way to fill the tray that keeps your pins counts as the same as one that's listed. So skipping dead ends loses no filling. An empty tray lists nothing.
- All of that still holds if you save a bookmark as JSON before any steps that you like, and resume from it. A bookmark that a listing made is never refused, and resumes at just the place where it was made.

**Shapes.** These hold of any one shape.
- A shape's cells are on its lattice, distinct, in order and in one piece. `Shape.of` accepts exactly the lists of cells that are a shape, and only slides and sorts them.
- Two shapes have equal standard forms exactly when an allowed motion takes one to the other.
- `orientations` has just the shapes that the allowed motions give, and `symmetries` has just the motions that take a shape to itself. Neither has repeats.
- `holes` has just the finite pieces of empty space that have no way out, each once.
- `bounding_box` is the smallest box that holds the shape.

**Motions.** The allowed motions are just those of geometry: the maps of a lattice that keep lengths and angles, without the mirrorings for `:one_sided`, and only slides for `:fixed`. Two cells are neighbors exactly if no two cells of the lattice have nearer centers. src/geometry.stet defines these terms without using the motions' code.

**Where the proofs stop.** They leave out the following.
- They say that an answer is right if it comes, and not how much time or memory it takes. A listing of fillings isn't proved to end, and may search for longer than you can wait before its next filling. If you give a test, the proofs suppose that it always returns.
- `Shape.of`, `standard_form`, `orientations` and `symmetries` are proved not to panic. Listings, `holes` and drawings aren't.
- Pausing is proved for a bookmark whose JSON text comes back unchanged, to the same version of the package, and is read by `json.decode_saved` or `json.decode`. Damaged text isn't always refused. A bookmark that has been changed to another real point resumes from there, and one that has lost its pins altogether may resume without them.

## What's only tested
Tests check these, but no proof covers them.
- The order of shapes and of fillings never changes, so a saved bookmark still resumes after you update the package. The tests hold recorded orders on every lattice, with boxes, tests and pins, and some bookmarks as text. They also compare small listings with a slow search that skips no dead ends, and resume from its stops.
- A bookmark is refused unless that slow search stops at its point. Small searches are tried at every stop and at the near misses.
- The first shapes of a huge listing come soon. The tests count steps for every size in narrow, flat and square boxes of about 50 cells, and for nearly full ones of up to 2,500, and allow about 25 for each cell. If you give a test, it depends on how soon that rejects a dead end.
- Listings don't panic. The tests step, save and resume queries and boxes from the smallest to the largest, and fill trays at the ends of Int's range.
- `holes` takes memory in proportion to the shape and its holes, however large its box is.
- Of interchangeable pieces, the earliest are used, and an earlier one takes the earlier place.
- The search for fillings takes few enough steps. The tests count them for the pentomino trays, with and without pins, the first fillings of a large tray, spare copies, and pieces with too few cells.
- The trays that are called quick above are quick, and a pin costs little. The search is proved to skip only dead ends, but spotting them is only tested. The tests draw walls of dominoes and rectangles with a block, up to 40 by 40, and allow 3 steps a cell for each filling or copy of one. A script times a large block, with and without a pin.
- Drawings are right, a refusal gives the right reason and names the right pin, and holes and symmetries come in their order.

Listings of shapes and of fillings, motions and holes are also compared with a slow model and with published counts, in case a claim is wrong.

## What's checked at run time
A cell that's given to `neighbors` or `apply` has to be on the lattice, and a motion that's given to `moved` or `then` has to be of the same lattice. Otherwise the call panics, as it does if a coordinate of its answer wouldn't fit in an Int.
