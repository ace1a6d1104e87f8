fn in_degrees(directions: [Int]) -> Verdict {
  judge(directions.map(it => Direction(it * degree)), degree / 100)
}

expect in_degrees([]) == :flat
expect in_degrees([0, 120, 240]) == :odd
expect in_degrees([0, 90, 180, 270]) == :flat
expect in_degrees([0, 30, 90, 240]) == :flat
expect in_degrees([0, 30, 90, 241]) == :unequal(2 * degree)
expect in_degrees([10, 70, 130, 190, 250, 310]) == :flat

expect tolerance([]) == degree / 100
expect tolerance([1000, 162_000]) == degree / 100 + 162 * degree / 1000 + degree / 1000

test "directions run from the x axis toward the y axis" {
  centre = Point { x: 5, y: 5 }
  compass = [(6, 5), (6, 6), (5, 6), (4, 6), (4, 5), (4, 4), (5, 4), (6, 4)]
  for i, (x, y) in compass { expect direction(centre, Point { x, y }) == 45 * i * degree }

  just_below = direction(Point { x: 0, y: 1 }, Point { x: 1_000_000_000, y: 0 })
  expect just_below == full_turn - 57
}

test "going in a direction leads to the point that it was taken from" (from: Point, to: Point) {
  radians = (F64(direction(from, to)) / 1e9).to_radians()
  (dx, dy) = (F64(to.x - from.x), F64(to.y - from.y))
  length = (dx * dx + dy * dy).sqrt()
  expect (length * radians.cos() - dx).abs() < 0.02 and (length * radians.sin() - dy).abs() < 0.02
}
