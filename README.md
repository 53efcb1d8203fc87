# polyforms
Lists every connected shape of a given size on a square, triangular, hexagonal or cubic lattice.
