// Points and segments on the sheet. Coordinates are whole numbers, so tests on them are exact.
must not panic

import json { Json }

// The sheet is a square with sides of this length.
pub const sheet_size = 1_000_000_000

// Things that are this close count as touching. Most points of a design are irrational, so lines
// that are meant to meet miss each other by a few units.
pub const snap_distance = 100

pub type Coordinate = Int where 0 <= it <= sheet_size
pub data Point is Json { x: Coordinate, y: Coordinate }

pub fn Point.is_near(self, other: Point) -> Bool {
  dot(self, other, other) <= snap_distance * snap_distance
}

pub fn Point.is_on_edge(self) -> Bool { @x == 0 or @y == 0 or @x == sheet_size or @y == sheet_size }

pub fn Point.snapped_to_edge(self) -> Point { Point { x: snap_to_edge(@x), y: snap_to_edge(@y) } }

fn snap_to_edge(value: Coordinate) -> Coordinate {
  if value <= snap_distance { return 0 }
  if value >= sheet_size - snap_distance { sheet_size } else { value }
}

// These are the products of the vectors from `origin` to `a` and to `b`.
fn dot(origin: Point, a: Point, b: Point) -> Int {
  (a.x - origin.x) * (b.x - origin.x) + (a.y - origin.y) * (b.y - origin.y)
}

fn cross(origin: Point, a: Point, b: Point) -> Int {
  (a.x - origin.x) * (b.y - origin.y) - (a.y - origin.y) * (b.x - origin.x)
}

pub data Segment { from: Point, to: Point }

pub fn Segment.middle(self) -> Point {
  Point { x: (@from.x + @to.x) / 2, y: (@from.y + @to.y) / 2 }
}

pub fn Segment.length(self) -> Int { dot(@from, @to, @to).isqrt() }

// A number that grows as a point moves along the segment.
pub fn Segment.progress(self, point: Point) -> Int { dot(@from, @to, point) }

// Whether the point touches the segment between its ends.
pub fn Segment.passes_through(self, point: Point) -> Bool {
  // Both pieces are shorter than the whole, so splitting can't go on forever.
  claim if result {
    dot(point, @from, @from) < dot(@from, @to, @to) and dot(point, @to, @to) < dot(@from, @to, @to)
  }

  if dot(point, @from, @to) >= 0 { return false }
  area = i128(cross(@from, @to, point))
  area * area <= i128(snap_distance * snap_distance) * dot(@from, @to, @to)
}

// Whether rounding could explain how far the point is from the segment's line. It moves each point
// by up to half a unit both ways, so it can put one √2 units from the line between two others.
pub fn Segment.is_in_line_with(self, point: Point) -> Bool {
  area = i128(cross(@from, @to, point))
  area * area <= i128(2) * dot(@from, @to, @to)
}

// Whether the other segment's ends are on opposite sides of this one's line.
fn Segment.separates(self, other: Segment) -> Bool {
  cross(@from, @to, other.from).sign() * cross(@from, @to, other.to).sign() < 0
}

// Returns where two segments cross, to the nearest unit. Segments that only touch don't cross.
pub fn Segment.crossing(self, other: Segment) -> Point? {
  claim if @from == other.from or @from == other.to or @to == other.from or @to == other.to {
    result is none
  }

  claim if result is some(at) {
    min(@from.x, @to.x) <= at.x <= max(@from.x, @to.x)
      and min(@from.y, @to.y) <= at.y <= max(@from.y, @to.y)
  }

  if not (@separates(other) and other.separates(self)) { return none }
  part = cross(other.from, other.to, @from).abs()
  whole = part + cross(other.from, other.to, @to).abs()
  Point { x: between(@from.x, @to.x, part, whole), y: between(@from.y, @to.y, part, whole) }
}

// Returns the coordinate that's `part / whole` of the way from one to the other.
fn between(from: Coordinate, to: Coordinate, part: Int, whole: Int) -> Coordinate {
  require 0 <= part <= whole and whole >= 1
  claim min(from, to) <= result <= max(from, to)

  step = (to - from).abs().mul_div(part, whole, :half_even) else never
  if to >= from { from + step } else { from - step }
}

// ## The grid
// Vertices and creases are indexed by the cells of a grid, so that an edit only looks at its own
// surroundings. No simple fraction of the sheet falls on a border between cells.

const cell_size = 1 << 23
const cells_per_side = sheet_size / cell_size + 1

pub type Cell = Int

pub fn Point.cell(self) -> Cell { @x / cell_size * cells_per_side + @y / cell_size }

// Returns every cell that has a point that's near the segment.
pub fn Segment.cells(self) -> List<Cell> {
  claim result.size <= cells_per_side * cells_per_side

  (left, right) = if @from.x <= @to.x { (@from, @to) } else { (@to, @from) }
  var cells = List<Cell>()
  for column in stripe(left.x - snap_distance)..=stripe(right.x + snap_distance) {
    invariant cells.size <= column * cells_per_side

    first_y = height_at(left, right, column * cell_size - snap_distance)
    last_y = height_at(left, right, (column + 1) * cell_size + snap_distance)
    margin = snap_distance + 1  // The heights are rounded.
    for row in stripe(min(first_y, last_y) - margin)..=stripe(max(first_y, last_y) + margin) {
      cells.push(column * cells_per_side + row)
    }
  }

  cells
}

// Returns the column or row of cells that has this coordinate, or the nearest one on the sheet.
fn stripe(coordinate: Int) -> Int { coordinate.clamp(0, sheet_size) / cell_size }

// Returns the segment's y at this x, or at the nearer end.
fn height_at(left: Point, right: Point, x: Int) -> Coordinate {
  if x <= left.x { return left.y }
  if x >= right.x { return right.y }
  between(left.y, right.y, x - left.x, right.x - left.x)
}
