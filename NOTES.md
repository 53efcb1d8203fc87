# Notes

## Open questions
- **What is a hole in three dimensions?** We take it to be a sealed cavity. The opening in a ring of cubes leads outside, so it isn't a hole.
- **What is a bounding box on triangles or hexagons?** We take it to be a parallelogram along the lattice's x and y axes. The user's test can ask for any other outline.
- **Can mirrored copies count as the same while turned ones don't?** We don't offer that, since two mirrorings make a turn.
- **Can the first shapes come soon whatever the user's test is?** No search could promise that, since a test may pass countless small shapes and no large one. So rule 6 is only as good as the test is at rejecting dead ends, and `step` lets a caller give up.
- **Should a shape be listed if it passes the test, but one of its parts doesn't?** The spec abandons branches that fail the test, so such a shape may be missed, and nothing says so. With "is symmetric" as the test, 6 of the 53 symmetric free shapes of 8 squares are listed. The alternative is a second test, which only sees finished shapes.
- **Should a bookmark know which test it was made with?** It only knows that there was one, so resuming with another can skip or repeat shapes unnoticed. The alternative is for callers to name their test, and for bookmarks to hold the name, which would change the saved format.

## Rules that must always hold
1. Every shape that qualifies is listed, and none is listed twice, not even as a copy that I said counts as the same.
2. Every shape that's listed has the size that I asked for, is in one piece, fits my box and passes my test.
3. Two shapes have equal standard forms exactly when a motion that I allow takes one to the other.
4. Pausing and resuming a listing never skips or repeats a shape.
5. A shape's symmetries, holes and orientations are all of them, each once.
6. I can take the first few shapes of a huge listing without waiting for the rest.

## Other rules
- Cells are connected through their sides, or a cube's faces, and never through corners. The same goes for empty cells, so a gap at a corner doesn't open a hole.
- A one-sided flat shape turns only in its plane. A flat shape of cubes can be turned over.
- A size of 0, or a box with a side of 0, lists nothing.
- A standard form is the orientation whose sorted cells come first, comparing x, then y, then z.
- A listing's order is the same in every run and has to stay so, since saved bookmarks depend on it.
- A bookmark for a place that the search never reaches is refused. The first version went down some empty branches that are now skipped, and its bookmarks from those still resume. One that's been changed to another real place resumes from there.
