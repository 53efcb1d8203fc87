# Notes

## Rules that must always hold
1. Every shape that qualifies is listed, and none is listed twice, not even as a copy that I said counts as the same.
2. Every shape that's listed has the size that I asked for, is in one piece, fits my box and passes my test.
3. Two shapes have equal standard forms exactly when a motion that I allow takes one to the other.
4. A shape's symmetries, holes and orientations are all of them, each once.
5. I can take the first few shapes of a huge listing without waiting for the rest. If I give a test, that's only as true as the test is quick to reject dead ends.
6. Every filling that's listed covers my tray exactly, with my pieces, handled only as I allowed, and has my pinned pieces just where I put them.
7. Every way to fill my tray that keeps my pins is listed exactly once, under the sameness that I chose.
8. A listing's order never changes, so no bookmark that I've saved skips or repeats a shape or a filling. That order is the one of the **plain search**, which is the search as it would go if it skipped no dead ends. A bookmark resumes exactly if it's at one of the plain search's stops, even one that a listing skips, or one that the bookmark has been changed to.
9. On squares, when the pieces that aren't pinned are all dominoes that may be turned, each of the first ten fillings, or the end of the listing, comes within seconds. That holds for any outline and any pins, in a tray of up to 1,600 cells.
10. A plain rectangle with one square block and just enough dominoes gives its first filling without a wait, and needs no pin.
11. Pinning a piece costs about what cutting out its cells does, in time and in memory.
12. Once there are as many copies of a piece as the tray could hold, more add no steps, on any lattice. That number goes by cells alone: those that aren't pinned, divided by the piece's, and rounded down. So a 6 by 6 tray counts as holding nine bars of four squares, though only eight can lie in it.

## Other rules
### Shapes
- Cells are connected through their sides, or a cube's faces, and never through corners. The same goes for empty cells, so a gap at a corner doesn't open a hole.
- A hole in three dimensions is a sealed cavity. The opening in a ring of cubes leads outside, so it isn't a hole.
- A bounding box on triangles or hexagons is a parallelogram along the lattice's x and y axes. The user's test can ask for any other outline.
- Mirrored copies can't count as the same while turned ones don't, since two mirrorings make a turn.
- A one-sided flat shape turns only in its plane. A flat shape of cubes can be turned over.
- A size of 0, or a box with a side of 0, lists nothing.
- A standard form is the orientation whose sorted cells come first, comparing x, then y, then z.

### Fillings
- Two fillings are compared by their places alone, and not by which piece is in each. A motion moves a tray's parts together, as one rigid thing, and needn't take a pin to a pin.
- Of the fillings that count as the same, the one that's listed is the first that the search comes to. So the first few never wait for the rest.
- A puzzle is checked before anything is listed, so a piece of another lattice is refused even with an empty tray. The reason is the first bad cell of the tray, or else the first bad piece, or else the first bad pin.

### Pins
- A pin with several faults is refused for its position first, then for the first of its cells that's outside the tray or in an earlier pin, and then for its shape. A position is a Size, so it can't be negative.
- The search lays the pins first, at a step each, unless it can already see that there's no way to finish. It then fills what's left as it would fill that tray with the other pieces. So pins can change the order of fillings, but the order in which they're given can't.
