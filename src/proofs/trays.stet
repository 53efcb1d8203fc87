// Why a shape has just one place that starts at any cell.
part of trays

internal proof fn cells_go_by_number(tray: Tray, numbers: [Size]) {
  require tray.has_numbers(numbers)

  claim every number in 0..tray.size() {
    tray.cells_at(numbers).has(tray.cell(number)) == numbers.has(number)
  }
}

internal proof fn every_cell_has_a_number(tray: Tray) {
  claim every cell: Cell {
    tray.has(cell) == any number in 0..tray.size() { tray.cell(number) == cell }
  }
}

// Whether the shape is all in the tray once its lead cell has slid to this one.
spec fn Tray.holds_when_slid(self, shape: Shape, lead: Cell, first: Size) -> Bool {
  first < @size()
    and @lattice.is_slide(point(@cell(first)).minus(point(lead)))
    and every cell in shape.cells {
      any number in @pinned_count..@size() {
        point(@cell(number)) == point(cell).plus(point(@cell(first)).minus(point(lead)))
      }
    }
}

spec fn Tray.is_lead(self, shape: Shape, lead: Cell) -> Bool {
  shape.cells.has(lead) and every cell in shape.cells { not (@sweep.key(cell) < @sweep.key(lead)) }
}

proof fn lead_decides_slide(tray: Tray, shape: Shape, lead: Cell, numbers: [Size], slide: Point) {
  require tray.has_numbers(numbers), numbers[0] >= tray.pinned_count, tray.is_lead(shape, lead)
  require shapes.slides_onto(tray.cells_at(numbers), slide, shape.cells)

  claim slide == point(tray.cell(numbers[0])).minus(point(lead))

  cells = tray.cells_at(numbers)
  prove every i in 0..cells.size { not (tray.sweep.key(cells[i]) < tray.sweep.key(cells[0])) }
}

proof fn lead_lands_first(tray: Tray, shape: Shape, lead: Cell, numbers: [Size]) {
  require shape.lattice == tray.lattice, tray.holds(shape, numbers), tray.is_lead(shape, lead)
  require numbers[0] >= tray.pinned_count

  claim tray.holds_when_slid(shape, lead, numbers[0])

  prove every slide: Point {
    if tray.lattice.is_slide(slide)
        and shapes.slides_onto(tray.cells_at(numbers), slide, shape.cells) {
      tray.holds_when_slid(shape, lead, numbers[0])
    }
  } by {
    lead_decides_slide(tray, shape, lead, numbers, slide)
  }
}

proof fn place_is_within_the_rows(tray: Tray, shape: Shape, numbers: [Size]) {
  require tray.holds(shape, numbers), numbers[0] >= tray.pinned_count

  spec (low, high) = (tray.row(tray.cell(numbers[0])), tray.row(tray.cell(tray.size() - 1)))
  claim every a in shape.cells {
    every b in shape.cells { tray.row(a) - tray.row(b) <= high - low }
  }

  cells = tray.cells_at(numbers)
  prove every i in 0..cells.size { low <= tray.row(cells[i]) <= high }
}

proof fn first_cell_decides(tray: Tray, shape: Shape, a: [Size], b: [Size]) {
  require tray.holds(shape, a), tray.holds(shape, b), a[0] == b[0], a[0] >= tray.pinned_count

  claim a == b

  if shape.cells.min_by(cell => tray.sweep.key(cell)) is some(lead) {
    prove every slide_a: Point {
      every slide_b: Point {
        if shapes.slides_onto(tray.cells_at(a), slide_a, shape.cells)
            and shapes.slides_onto(tray.cells_at(b), slide_b, shape.cells) {
          a == b
        }
      }
    } by {
      lead_decides_slide(tray, shape, lead, a, slide_a)
      lead_decides_slide(tray, shape, lead, b, slide_b)
      cells_decide_numbers(tray, a, b)
    }
  }
}

internal proof fn cells_decide_numbers(tray: Tray, a: [Size], b: [Size]) {
  require tray.has_numbers(a), tray.has_numbers(b)
  require every cell: Cell { tray.cells_at(a).has(cell) == tray.cells_at(b).has(cell) }

  claim a == b

  cells_go_by_number(tray, a)
  cells_go_by_number(tray, b)
  prove every number in a { b.has(number) }
}

internal proof fn images_are_a_shuffle(tray: Tray, motion: Motion, slide: Point, images: [Size]) {
  require tray.is_mapped(motion, slide, images),
    every number in 0..tray.size() { motion.lattice.has(tray.cell(number)) }

  claim images.all_distinct(image => image)
  claim every number in 0..tray.size() { images.has(number) }

  prove every i in 0..images.size {
    every j in 0..i { images[i] != images[j] }
  } by {
    motions.motions_are_rigid(motion, tray.cell(i), tray.cell(j))
  }

  pigeonhole_in_range(images, image => image, 0, tray.size())
}

// A tray can't slide onto itself.
internal proof fn no_slide_keeps(tray: Tray, slide: Point) {
  require tray.is_kept(Motion.identity(tray.lattice), slide)

  claim slide == Point { x: 0, y: 0, z: 0 }

  cells = tray.numbered.keys()
  if cells.min() is some(least) {
    prove any cell in cells { point(least) == point(cell).plus(slide) }
    prove any cell in cells { point(cell) == point(least).plus(slide) }
  }
}

// Whether a motion takes some of the tray's cells to others can be told from their numbers.
internal proof fn maps_by_number(
  tray: Tray,
  motion: Motion,
  slide: Point,
  images: [Size],
  a: [Size],
  b: [Size],
) {
  require tray.is_mapped(motion, slide, images),
    every number in 0..tray.size() { motion.lattice.has(tray.cell(number)) }
  require tray.has_numbers(a), tray.has_numbers(b)

  claim layouts.maps(motion, slide, tray.cells_at(a), tray.cells_at(b)) == are_images(images, a, b)

  (from, to) = (tray.cells_at(a), tray.cells_at(b))
  prove every i in 0..a.size {
    every j in 0..b.size {
      shapes.lands(motion, from[i], slide, to[j]) == (images[a[i]] == b[j])
    }
  }
}

// The numbers of those of the tray's first few cells that are among these.
internal spec fn Tray.numbers_of(self, cells: [Cell], count: Int) -> [Size] {
  decreases count
  claim result.size <= max(0, min(count, @size())) and is_rising(result)
  claim if count <= @size() {
    every number: Size {
      result.has(number) == (number < count and cells.has(@cell(number)))
    }
  }

  if not (0 < count <= @size()) { return [] }
  earlier = @numbers_of(cells, count - 1)
  last: Size = count - 1
  if cells.has(@cell(last)) { earlier + [last] } else { earlier }
}
