# Notes

## Open questions
- How many copies of a piece could a tray hold? For now that goes by cells alone: those that aren't pinned, divided by the piece's, and rounded down. So a 6 by 6 tray counts as holding nine bars of four squares, though only eight can lie in it, and the ninth adds steps. Finding how many can really lie there is as hard as the puzzle itself.

## Rules that must always hold
1. Every shape that qualifies is listed, and none is listed twice, not even as a copy that I said counts as the same.
2. Every shape that's listed has the size that I asked for, is in one piece, fits my box and passes my test.
3. Two shapes have equal standard forms exactly when a motion that I allow takes one to the other.
4. Pausing and resuming a listing never skips or repeats a shape.
5. A shape's symmetries, holes and orientations are all of them, each once.
6. I can take the first few shapes of a huge listing without waiting for the rest.
7. Every filling that's listed covers my tray exactly, with my pieces, handled only as I allowed.
8. Every way to fill my tray that keeps my pins is listed exactly once, under the sameness that I chose.
9. Pausing and resuming never skips or repeats a filling.
10. Every filling that's listed has my pinned pieces just where I put them.
11. Every puzzle lists the same fillings as it always has, in the same order, and those that were quick stay about as quick. Every bookmark that I've saved still resumes with the same fillings left, even one from a dead end that the search now skips.
12. On squares, when the pieces that aren't pinned are all dominoes that may be turned, each of the first ten fillings, or the end of the listing, comes within seconds. That holds for any outline and any pins, in a tray of up to 1,600 cells.
13. A plain rectangle with one square block and just enough dominoes gives its first filling without a wait, and needs no pin.
14. Pinning a piece costs about what cutting out its cells does, in time and in memory.
15. Once there are as many copies of a piece as the tray could hold, more add no steps, on any lattice.

## Other rules
### Shapes
- A hole in three dimensions is a sealed cavity. The opening in a ring of cubes leads outside, so it isn't a hole.
- A bounding box on triangles or hexagons is a parallelogram along the lattice's x and y axes. The user's test can ask for any other outline.
- Mirrored copies can't count as the same while turned ones don't, since two mirrorings make a turn.
- A test can make the first shape slow, since it may pass countless small shapes and no large one. So rule 6 is only as good as the test is at rejecting dead ends, and `step` lets a caller give up.
- There's no second test for finished shapes. A shape that passes the test may be missed if one of its parts doesn't, and nothing says so.
- A bookmark knows that there was a test, and doesn't name it. Resuming with another can skip or repeat shapes unnoticed.
- Cells are connected through their sides, or a cube's faces, and never through corners. The same goes for empty cells, so a gap at a corner doesn't open a hole.
- A one-sided flat shape turns only in its plane. A flat shape of cubes can be turned over.
- A size of 0, or a box with a side of 0, lists nothing.
- A standard form is the orientation whose sorted cells come first, comparing x, then y, then z.
- A listing's order is the same in every run and has to stay so, since saved bookmarks depend on it.
- A bookmark for a place that the search never reaches is refused. The first version went down some empty branches that are now skipped, and its bookmarks from those still resume. One that's been changed to another real place resumes from there.

### Fillings
- Two fillings are compared by their places alone, and not by which piece is in each. A motion moves a tray's parts together, as one rigid thing.
- Of the fillings that count as the same, the one that's listed is the first that the search comes to. So the first few never wait for the rest.
- The order of fillings is the same in every run and has to stay so, since saved bookmarks depend on it.
- A puzzle is checked before anything is listed, so a piece of another lattice is refused even with an empty tray. The reason is the first bad cell of the tray, or else the first bad piece, or else the first bad pin.
- A bookmark holds its whole puzzle, with its pins. It's refused unless that puzzle's search stops at its place, or would if it skipped no dead ends. One that's been changed to another real place, or to another puzzle's, resumes from there.

### Pins
- Pins choose the fillings, and the sameness then applies among those. So a filling is never dropped for a copy that breaks a pin. Two that keep the pins are still compared by their places alone, and the motion between them needn't take a pin to a pin.
- A pin with several faults is refused for its position first, then for the first of its cells that's outside the tray or in an earlier pin, and then for its shape. A position is a Size, so it can't be negative.
- The search lays the pins first, at a step each, unless it can already see that there's no way to finish. It then fills what's left as it would fill that tray with the other pieces. So pins can change the order of fillings, but the order in which they're given can't.
