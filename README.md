# polyforms
Lists every connected shape of a given size on a square, triangular, hexagonal or cubic lattice: polyominoes, polyiamonds, polyhexes and polycubes. It grows them one at a time by Redelmeier's method, so it never has to remember the shapes that it has listed.

Add it to a program with `stet add PATH/TO/THIS/FOLDER local/polyforms`. Then this draws the 12 pentominoes:

```stet
import local/polyforms { Listing, Query }

fn main() {
  for shape in Listing(Query { lattice: :square, size: 5, sameness: :free }) {
    Console.print("{shape.drawing()}\nOrientations: {shape.orientations(:free).size}\n")
  }
}
```

demo/main.stet is a longer tour.

## Choosing shapes
| A `Query` has | Which is |
|-|-|
| `lattice` | `:square`, `:triangular`, `:hexagonal` or `:cubic` |
| `size` | The number of cells |
| `sameness` | `:fixed` if turned and mirrored copies are different shapes, `:one_sided` if turned copies are the same, or `:free` if mirrored ones are too |
| `box` | Optionally, a `BoundingBox { width, height, depth }`, whose depth is 1 if it's left out |

`Listing.with_test(query, keep)` also abandons each growing shape that `keep` rejects. **The test must pass every connected part of a shape that it passes,** or shapes will be missed. "No cell has three neighbors" is such a test. "Has no holes" isn't, since a later cell can fill a hole, so use the listing's `filter` for that.

A shape qualifies if some orientation that counts as the same both fits the box and passes the test, and it's listed facing such a way. That needn't be its standard form.

```stet
import json
import local/polyforms { Bookmark, BoundingBox, Listing, Query, Shape }

fn is_unbranched(shape: Shape) -> Bool {
  shape.cells.all(cell => shape.lattice.neighbors(cell).count(other => shape.cells.has(other)) < 3)
}

fn main() {
  box = BoundingBox { width: 3, height: 3, depth: 2 }
  query = Query { lattice: :cubic, size: 7, sameness: :one_sided, box }
  var listing = Listing.with_test(query, is_unbranched)
  if listing.next() is some(first) { Console.print(first.drawing()) }

  // This text could go in a file, for another run to pick up.
  saved = json.encode(listing.bookmark())
  rest = Listing.resume_with_test(json.decode<Bookmark>(saved), is_unbranched)
  Console.print("and {rest.count()} more")
}
```

## Pausing
A listing only works while you ask it for shapes. `bookmark()` gives its place, and `Listing.resume(bookmark)` carries on from there. If it had a test, use `resume_with_test` and pass the same one, since a different test may go unnoticed. With a tight box or test, `next()` can search for a long time. To be able to stop sooner, call `step()`, which tries one cell and returns `:found(shape)`, `:searching` or `:finished`.

## A shape
| Call | What it gives |
|-|-|
| `Shape.of(lattice, cells)` | A shape of your own. It fails unless the cells are distinct, on the lattice and in one piece |
| `cells`, `size()`, `bounding_box()` | Its cells, in order and slid against the axes, how many there are and the room that they take |
| `standard_form(sameness)` | The one orientation that stands for all that count as the same. It can be a Set's or a Map's key |
| `orientations(sameness)` | Each different way that it can face |
| `symmetries()` | Each `Motion` that leaves it looking the same, including the one that moves nothing. A motion has `is_mirroring()`, `apply(cell)`, `then(next)` and `inverse()` |
| `moved(motion)` | The shape turned or mirrored by one of `sameness.motions(lattice)` |
| `holes()` | The cells of each enclosed region |
| `drawing()` | A picture in text |

Squares are `Cell(x, y)` and cubes are `Cell(x, y, z)`. Hexagons are `Cell(x, y)`, with the y axis at 60 degrees to x. Triangles use those axes to pick a rhombus, whose halves are `Cell(x, y, 0)`, pointing up, and `Cell(x, y, 1)`, pointing down.

## Speed
There's no limit on size, but each extra cell multiplies the number of shapes by 3 to 8. On one core, listing the 901,971 free shapes of 14 squares takes about 2 seconds, and the 346,543 one-sided shapes of 10 cubes about the same.

## What's proved
These hold for every call that returns. They don't rule out a panic, such as for a motion of the wrong lattice.
- Two shapes have equal standard forms exactly when an allowed motion takes one to the other.
- `orientations` has just the shapes that the allowed motions give, and `symmetries` has just the motions that take a shape to itself.
- The allowed motions can be chained and undone. None of them merges two cells, or changes which cells touch.

## What's only tested
- That a listing has every qualifying shape once, and nothing else. Small sizes are compared with a slow model, with and without boxes and tests, and larger ones with published counts.
- That pausing never skips or repeats a shape. The tests save and resume before every step of small listings.
- That the allowed motions are the right turns and mirrorings, and that `orientations` and `symmetries` have no repeats.
- Holes, bounding boxes, drawings, what `Shape.of` refuses, and that a huge listing's first shapes come at once.

That a shape's cells are distinct and in order is checked each time that one is made.
