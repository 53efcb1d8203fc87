# Reviews

## 2027-01-09, at c242752
I found no wrong filling, shape or refusal. The three bugs are about time and memory. In each, the lattice is square, the handling is free, the sameness is fixed and the tray starts at the origin. Times are of an optimized build.

### Bugs
**1. Two pins can keep an easy tray from giving its first filling.**
- Input: a 40 by 40 tray and 800 dominoes, with position 0 pinned on (39,19), (39,20) and position 1 on (37,18), (38,18). Call `next()`.
- Right answer: a filling, within seconds. The ticket says that pins should shorten the search, and rule 8 that every filling is listed. Without pins, the first takes 800 steps. With the same pins mirrored left to right, on (0,19), (0,20) and (1,18), (2,18), it takes 802, and that filling's mirror image answers this puzzle. So it isn't one of README.md's trays that can be filled "only with difficulty".
- What it did: it had given nothing after 5 minutes, when I stopped it.
- It isn't rare. Of 200 random pairs of pins in that tray's last four columns, all of which could be finished, 9 gave nothing in 30 million steps. So did 5 of 200 such sets of ten pins anywhere in a 20 by 20 tray. A 14 by 14 tray pinned on (13,3), (13,4), on (12,2), (12,3) and on (10,2), (11,2) takes 510 million steps to its first filling.

**2. Pinning one large piece among small ones takes gigabytes.**
- Input: a 400 by 400 tray, and a 100 by 100 block followed by 75,000 dominoes. Pin the block in the corner at the origin, and call `next()`.
- Right answer: about the cost of the same dominoes in the tray with that corner cut out, which is 0.04 s and 64 MB. README.md says that with pins "the search is that of the cells and pieces that are left".
- What it did: it gave a filling after 7.5 s, with a peak of 5.1 GB. The same block in a 600 by 600 tray took 21 s and 15 GB, against 0.09 s. A 30 by 30 block in a 1,000 by 1,000 tray took 5 s and 4.2 GB, against 0.4 s. I didn't try larger ones, which would have filled the machine. The steps are as few as they should be, so counting them doesn't show it.

**3. One spare domino turns an instant answer into minutes.**
- Input: a 9 by 9 tray and 41 dominoes, without pins. List it.
- Right answer: nothing, at once, as with 40. The tray holds 40, and NOTES.md says "Copies of a piece add no steps to the search, once there are as many as the tray could hold". The ticket for trays said "Spare copies of a piece shouldn't multiply the search".
- What it did: 40 dominoes took 1 step, and 41 took 11,850,587,767 steps and 68 s. An 11 by 11 tray with 61 hadn't finished after 5 minutes.

### Known gaps, for the owner to decide
- **Pins that plainly leave no way to finish can take minutes or more to say so.** In a 10 by 10 tray with 50 dominoes, pins on (7,9), (8,9) and on (9,7), (9,8) shut in the corner cell. It hadn't finished after 5 minutes. The same pins at the opposite corner take 5 steps.
- **A bookmark can lose its pins without warning.** Take the first bookmark of a 4 by 4 tray with eight dominoes, with position 5 pinned on (1,1), (2,1). It has 6 fillings left. The version before pins resumes it and lists 36. So does this one if the key `pins` is damaged to `pint`.
- **Drawing a tray whose parts are far apart can panic.** Two single cells with x at the two ends of Int's range are listed, but `drawing()` stops with an overflow.
- The owner has settled these three, and they behave as NOTES.md says. The test "is symmetric" lists 6 of the 53 symmetric free shapes of 8 squares. A bookmark resumes with another test, unnoticed. A test that passes only small shapes gave nothing in 10 million steps.

### What I tried
All of it went through callers that aren't committed. The answers were compared with a separate model in Python.
- 6,000 puzzles cut from known fillings, on all four lattices, with every handling and sameness. They had shuffled pins, spare pieces, and trays that were symmetric, in parts or at the ends of Int's range. Most were saved and resumed at every step or every seventh. All 84,551 fillings matched, down to which piece takes which place.
- 768 listings of shapes with boxes and pauses, and 1,500 shapes' holes, standard forms, orientations and numbers of symmetries. All matched. The first ten shapes in about 2,900 boxes of up to 3,000 cells each came within 20 ms.
- 2,000 puzzles without pins, against the version before pins. The fillings, their order and the steps were the same, and the 6 by 10 tray took as long.
- 700 single pentomino pins in seven trays. Each shortened the whole listing.
- Every kind of bad pin, two faults at once, a pin in an empty tray, drawings of cubes, triangles and hexagons, and README.md's four examples. All were right.

## 2027-01-09, a second look, at b148708
The code is as it was above, so those bugs are still open. I looked at easy trays without pins, at what comes after the first few answers, and at damaged bookmarks. I found no wrong answer and no panic, and three more bugs of time. README.md warns of a slow search for a tray that can't be filled, "or only with difficulty", but anyone could fill these three by hand. The lattice is square, the handling is free and the sameness is fixed. Times are of an optimized build.

### Bugs
**1. A plain wall gives no filling if one larger module has to be used.**
- Input: a 40 by 40 tray, and a 4 by 4 block followed by 792 dominoes, which is just enough. Call `next()`.
- Right answer: a filling, within seconds. Put the block in a corner, and the dominoes in rows. With the block pinned at the origin, the package finds one in 793 steps. With 800 dominoes it takes 800, and leaves the block out.
- What it did: it had given nothing after 5 minutes and 24 billion steps. A 20 by 20 tray, with a 6 by 6 block and 182 dominoes, took 62 s.

**2. Some plain rectangles give no filling with the bent piece of three squares.**
- Input: a tray 30 wide and 40 high, and 400 copies of (0,0), (1,0), (0,1). Call `next()`.
- Right answer: a filling, within seconds. Two pieces make a 3 by 2 brick, and bricks fill the tray in rows. Half of the tray, 30 by 20, takes 200 steps.
- What it did: it had given nothing after 5 minutes and 24 billion steps. 24 by 28 took 66 s, though 24 by 14 takes 112 steps and 24 by 30 takes 240.
- Of the 273 rectangles with sides from 6 to 41 that such bricks fill, 22 gave nothing in 50 million steps.

**3. A diamond of dominoes gives its first filling at once, and then stalls.**
- Input: the 544 cells with |2x + 1| + |2y + 1| ≤ 32, and 272 dominoes. Call `next()` twice.
- Right answer: two fillings, within seconds. This is the Aztec diamond, which has 2^136 of them, and turning the two dominoes at the first one's center gives another. NOTES.md says that "the first few never wait for the rest".
- What it did: the first took 272 steps, and the second hadn't come after 5 minutes and 21 billion. With 28 in place of 32, the second took 53 s.

### Known gaps, for the owner to decide
- **A small part of a tray that can't be filled is noticed at once or not for minutes, by where it lies.** Take a 10 by 10 tray at the origin, two more parts of 3 by 3, and 59 dominoes. With those parts' corners at (-6,0) and (-6,5), the listing ends in 175 steps. At (11,0) and (11,5), it hadn't ended after 5 minutes.
- **The pentominoes as cubes, in a 3 by 4 by 5 box, take over 9 minutes to list.** With free sameness, 3,925 of the published 3,940 had come when I stopped it. README.md only gives times for flat trays.
- **A large, nearly full box is slow to list whole.** The 325 free shapes of 2,499 squares in a 50 by 50 box take 33 s, and most of the steps come after the last shape.

### What I tried
All of it went through callers that aren't committed.
- 46,000 bookmarks of both kinds, with values changed, dropped or repeated, or cut short, or of the other kind. None panicked, and each that was cut short or of the other kind was refused. Bookmarks of a million cells, and one of 1.1 GB, resumed.
- Up to 1,000 shapes in each of 3,000 boxes on all four lattices, for half a second each. None showed a wait like those above. README.md's test for unbranched shapes gave ten shapes of 300 cells within 0.2 s on every lattice.
- Holes, symmetries and orientations of sieves, combs, frames, shells and foams of up to 750,000 cells. Each shape took under 6 s.
- The first three fillings of 719 walls with a window, and the first 20 of 972 plain trays of squares, cubes and hexagons, all with dominoes. The first filling of 1,053 rectangles with bars or bricks. None stalled.
- The hexiamonds in three parallelograms, each facing 12 ways (156, 74 and 0 fillings), and the pentominoes in boxes of 2 by 3 by 10 (12) and 2 by 5 by 6 (264). All matched the published counts.
- From another package: stopping a loop and resuming, copying a listing, shapes and fillings as keys, and pinning a whole filling back into its puzzle. All were right.
