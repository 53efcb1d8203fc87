# Notes

## Open questions
- **What is a hole in three dimensions?** We take it to be a sealed cavity. The opening in a ring of cubes leads outside, so it isn't a hole.
- **What is a bounding box on triangles or hexagons?** We take it to be a parallelogram along the lattice's x and y axes. The user's test can ask for any other outline.
- **Can mirrored copies count as the same while turned ones don't?** We don't offer that, since two mirrorings make a turn.

## Rules that must always hold
1. Every shape that qualifies is listed, and none is listed twice, not even as a copy that I said counts as the same.
2. Every shape that's listed has the size that I asked for, is in one piece, fits my box and passes my test.
3. Two shapes have equal standard forms exactly when a motion that I allow takes one to the other.
4. Pausing and resuming a listing never skips or repeats a shape.
5. A shape's symmetries, holes and orientations are all of them, each once.
6. I can take the first few shapes of a huge listing without waiting for the rest.
