# Reviews

## 2027-01-09, at c242752
I found no wrong filling, shape or refusal. The three bugs are about time and memory. In each, the lattice is square, the handling is free, the sameness is fixed and the tray starts at the origin. Times are of an optimized build.

### Bugs
**1. Two pins can keep an easy tray from giving its first filling.**
- Input: a 40 by 40 tray and 800 dominoes, with position 0 pinned on (39,19), (39,20) and position 1 on (37,18), (38,18). Call `next()`.
- Right answer: a filling, within seconds. The ticket says that pins should shorten the search, and rule 8 that every filling is listed. Without pins, the first takes 800 steps. With the same pins mirrored left to right, on (0,19), (0,20) and (1,18), (2,18), it takes 802, and that filling's mirror image answers this puzzle. So it isn't one of README.md's trays that can be filled "only with difficulty".
- What it did: it had given nothing after 5 minutes, when I stopped it.
- It isn't rare. Of 200 random pairs of pins in that tray's last four columns, all of which could be finished, 9 gave nothing in 30 million steps. So did 5 of 200 such sets of ten pins anywhere in a 20 by 20 tray. A 14 by 14 tray pinned on (13,3), (13,4), on (12,2), (12,3) and on (10,2), (11,2) takes 510 million steps to its first filling.

**2. Pinning one large piece among small ones takes gigabytes.**
- Input: a 400 by 400 tray, and a 100 by 100 block followed by 75,000 dominoes. Pin the block in the corner at the origin, and call `next()`.
- Right answer: about the cost of the same dominoes in the tray with that corner cut out, which is 0.04 s and 64 MB. README.md says that with pins "the search is that of the cells and pieces that are left".
- What it did: it gave a filling after 7.5 s, with a peak of 5.1 GB. The same block in a 600 by 600 tray took 21 s and 15 GB, against 0.09 s. A 30 by 30 block in a 1,000 by 1,000 tray took 5 s and 4.2 GB, against 0.4 s. I didn't try larger ones, which would have filled the machine. The steps are as few as they should be, so counting them doesn't show it.

**3. One spare domino turns an instant answer into minutes.**
- Input: a 9 by 9 tray and 41 dominoes, without pins. List it.
- Right answer: nothing, at once, as with 40. The tray holds 40, and NOTES.md says "Copies of a piece add no steps to the search, once there are as many as the tray could hold". The ticket for trays said "Spare copies of a piece shouldn't multiply the search".
- What it did: 40 dominoes took 1 step, and 41 took 11,850,587,767 steps and 68 s. An 11 by 11 tray with 61 hadn't finished after 5 minutes.

### Known gaps, for the owner to decide
- **Pins that plainly leave no way to finish can take minutes or more to say so.** In a 10 by 10 tray with 50 dominoes, pins on (7,9), (8,9) and on (9,7), (9,8) shut in the corner cell. It hadn't finished after 5 minutes. The same pins at the opposite corner take 5 steps.
- **A bookmark can lose its pins without warning.** Take the first bookmark of a 4 by 4 tray with eight dominoes, with position 5 pinned on (1,1), (2,1). It has 6 fillings left. The version before pins resumes it and lists 36. So does this one if the key `pins` is damaged to `pint`.
- **Drawing a tray whose parts are far apart can panic.** Two single cells with x at the two ends of Int's range are listed, but `drawing()` stops with an overflow.
- The owner has settled these three, and they behave as NOTES.md says. The test "is symmetric" lists 6 of the 53 symmetric free shapes of 8 squares. A bookmark resumes with another test, unnoticed. A test that passes only small shapes gave nothing in 10 million steps.

### What I tried
All of it went through callers that aren't committed. The answers were compared with a separate model in Python.
- 6,000 puzzles cut from known fillings, on all four lattices, with every handling and sameness. They had shuffled pins, spare pieces, and trays that were symmetric, in parts or at the ends of Int's range. Most were saved and resumed at every step or every seventh. All 84,551 fillings matched, down to which piece takes which place.
- 768 listings of shapes with boxes and pauses, and 1,500 shapes' holes, standard forms, orientations and numbers of symmetries. All matched. The first ten shapes in about 2,900 boxes of up to 3,000 cells each came within 20 ms.
- 2,000 puzzles without pins, against the version before pins. The fillings, their order and the steps were the same, and the 6 by 10 tray took as long.
- 700 single pentomino pins in seven trays. Each shortened the whole listing.
- Every kind of bad pin, two faults at once, a pin in an empty tray, drawings of cubes, triangles and hexagons, and README.md's four examples. All were right.
