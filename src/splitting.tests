import ./editor
import ./geometry { Point, sheet_size }
import ./helpers { dot, drawn, edited, line_between, line, picture, spot }
import ./pattern { Pattern }
import ./problem { Place, Problem }

test "crossing creases are split at a new vertex, in one edit or in two" {
  cross = "0,0-50,50 0,100-50,50 50,50-100,0 50,50-100,100"
  expect picture(drawn([line(0, 0, 100, 100), line(0, 100, 100, 0)])) == cross
  expect picture(edited(drawn([line(0, 0, 100, 100)]), [line(0, 100, 100, 0)])) == cross
}

test "a crease is split where a vertex or another crease's end touches it" {
  across = drawn([line(0, 50, 100, 50)])
  expect picture(edited(across, [dot(spot(30, 50))])) == "0,50-30,50 30,50-100,50"
  expect picture(edited(across, [line(30, 0, 30, 50)])) == "0,50-30,50 30,0-30,50 30,50-100,50"
  expect picture(edited(drawn([dot(spot(30, 50))]), [line(100, 50, 0, 50)]))
    == "0,50-30,50 30,50-100,50"
}

test "drawing over a crease adds only what wasn't there" {
  first = drawn([line(0, 50, 60, 50)])
  expect edited(first, [line(60, 50, 0, 50)]).creases.all().keys() == first.creases.all().keys()
  expect picture(edited(first, [line(40, 50, 100, 50)])) == "0,50-40,50 40,50-60,50 60,50-100,50"
  expect picture(drawn([line(0, 50, 60, 50), line(0, 50, 60, 50), line(0, 50, 60, 50)]))
    == "0,50-60,50"
}

test "a crease that runs along another doesn't cross it by rounding" {
  first = drawn([line_between(:at(spot(0, 0)), :at(Point { x: sheet_size, y: 333_333_333 }))])
  over = line_between(
    :at(Point { x: 300_000_000, y: 100_000_001 }),
    :at(Point { x: 600_000_000, y: 199_999_999 }),
  )
  expect picture(edited(first, [over])) == "0,0-30,10 30,10-60,20 60,20-100,33"
}

test "a crossing can't pinch two creases into one" {
  // They part by one unit in a thousand.
  fan = drawn(
    [50_000_000, 51_000_000].map(
      y => line_between(:at(spot(0, 5)), :at(Point { x: sheet_size, y }))
    )
  )
  [near, far] = [60_000, 120_000].map(
    x => line_between(:at(Point { x, y: 0 }), :at(Point { x, y: sheet_size }))
  ) else never
  expect edited(fan, [near]) fails Problem.overlap(Place { at: spot(0, 5) })
  expect edited(fan, [far]).creases.size() == 7
}

test "a crossing can't be rounded to where it touches an older vertex" {
  // The crease is just over 100 units from both vertices, and the first crossing rounds to 100.
  slope = drawn([line_between(:at(Point { x: 0, y: 5100 }), :at(Point { x: 10_000, y: 5101 }))])
  [near, far] = [4000, 6000].map(
    x => line_between(:at(Point { x, y: 5000 }), :at(Point { x, y: 9000 }))
  ) else never
  expect edited(slope, [near]) fails Problem.too_close(Place { at: Point { x: 4000, y: 5100 } })
  expect edited(slope, [far]).creases.size() == 4
}

test "three creases through a point that isn't whole share one vertex" {
  medians = [line(0, 0, 50, 50), line(100, 0, 0, 50), line(0, 100, 50, 0)]
  together = drawn(medians)
  apart = edited(drawn(medians[..2]), medians[2..])
  expect together.vertices.size() == 7 and together.creases.size() == 6
  expect picture(apart) == picture(together) and apart.vertices.size() == 7
}

test "a grid is split once for each line" {
  lines = List.filled_by(9, i => line(0, 10 * i + 10, 100, 10 * i + 10))
    + List.filled_by(9, i => line(10 * i + 10, 0, 10 * i + 10, 100))
  work = editor.perform(Pattern.new(), lines)
  expect work.pattern.vertices.size() == 81 + 36 and work.pattern.creases.size() == 180
  expect work.changes.count(change => change is :crease_split(_)) == 18
}
