fn at(x: Int, y: Int) -> Point { Point { x, y } }

fn segment(x1: Int, y1: Int, x2: Int, y2: Int) -> Segment {
  Segment { from: at(x1, y1), to: at(x2, y2) }
}

test "segments cross at the nearest whole point" {
  diagonal = segment(0, 0, sheet_size, sheet_size)
  expect diagonal.crossing(segment(0, sheet_size, sheet_size, 0)) == at(500_000_000, 500_000_000)
  expect diagonal.crossing(segment(0, sheet_size, sheet_size, 500_000_000))
    == at(666_666_667, 666_666_667)
}

test "segments that touch, overlap or fall short don't cross" {
  base = segment(0, 5000, 9000, 5000)
  expect base.crossing(segment(4000, 5000, 4000, 9000)) is none
  expect base.crossing(segment(3000, 5000, 12_000, 5000)) is none
  expect base.crossing(segment(9001, 0, 9001, 9000)) is none
}

test "touching ends at the snap distance" {
  base = segment(1000, 5000, 9000, 5000)
  expect base.passes_through(at(4000, 5100)) and not base.passes_through(at(4000, 5101))
  expect not base.passes_through(base.to) and not base.passes_through(at(9500, 5000))
  expect at(0, 0).is_near(at(60, 80)) and not at(0, 0).is_near(at(60, 81))
  expect at(100, 101).snapped_to_edge() == at(0, 101)
  expect at(sheet_size - 101, sheet_size - 100).snapped_to_edge()
    == at(sheet_size - 101, sheet_size)
}

test "a crossing is on both segments, or else near an end" (a: Segment, b: Segment) {
  point = a.crossing(b) else return
  expect b.crossing(a) is some(again) and again.is_near(point)
  for each in [a, b] {
    expect each.passes_through(point) or point.is_near(each.from) or point.is_near(each.to)
  }
}

type Offset = Int where -70 <= it <= 70

test "a segment's cells have every point that's near it" (line: Segment, dx: Offset, dy: Offset) {
  cells = Set.of(line.cells())
  for step in 0..=200 {
    x = Coordinate.of(line.from.x + (line.to.x - line.from.x) * step / 200 + dx) else continue
    y = Coordinate.of(line.from.y + (line.to.y - line.from.y) * step / 200 + dy) else continue
    expect cells.has(at(x, y).cell())
  }
}

test "a segment beside a border is in the cells on both sides" {
  border = cell_size + each(-100, 99)
  expect segment(border, 1000, border, 2000).cells() == [0, cells_per_side]
  expect segment(1000, border, 2000, border).cells() == [0, 1]
}
