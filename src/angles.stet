// The condition for folding flat at one vertex (Kawasaki's theorem). Angles are whole numbers of
// nanodegrees, so that their sums are exact.
import ./geometry { Point }

pub const degree = 1_000_000_000
pub const full_turn = 360 * degree

// Returns how far apart the two alternating sums may be, or two angles that count as equal, at a
// vertex whose creases have these lengths. Rounding a crease's ends can turn it by √2 radians, or
// 81 degrees, over its length. The angle on one side gains what the other loses, so that counts
// twice.
pub fn tolerance(lengths: [Int]) -> Size {
  degree / 100 + lengths.sum(length => 162 * degree / max(length, 1))
}

pub type Direction = Int where 0 <= it < full_turn

pub fn direction(from: Point, to: Point) -> Direction {
  claim never panics  // The store's rule about flat folding needs every direction to exist.

  degrees = F64(to.y - from.y).atan2(F64(to.x - from.x)).to_degrees()
  angle = (degrees * F64(degree)).round().to_int_clamped(-full_turn / 2, full_turn / 2)
  angle.floor_mod(full_turn)
}

pub type Verdict = flat | odd | unequal(difference: Int)

// Judges the creases that leave a vertex in these directions.
pub fn judge(directions: [Direction], tolerance: Size) -> Verdict {
  require directions.is_sorted()

  // **Flat folding.** Creases pass exactly when they're even in number, and the sums of alternate
  // angles are within the tolerance.
  claim (result is :flat) == fold_flat(directions, tolerance)
  claim (result is :odd) == (directions.size % 2 == 1)

  // Paper can't fold along a line with a kink in it, and always can along a straight one.
  claim if directions.size == 2 {
    (result is :flat) == (2 * (directions[1] - directions[0] - 180_000_000_000).abs() <= tolerance)
  }

  if directions.is_empty() { return :flat }
  if directions.size % 2 == 1 { return :odd }

  var first_sum = 0
  for pair in 0..directions.size / 2 {
    invariant first_sum == alternate_sum(directions, 0, pair)
    invariant first_sum + alternate_sum(directions, 1, pair)
      == bearing(directions, 2 * pair) - directions[0]

    first_sum += directions[2 * pair + 1] - directions[2 * pair]
  }

  second_sum = full_turn - first_sum
  difference = (first_sum - second_sum).abs()
  if difference <= tolerance { :flat } else { :unequal(difference) }
}

// The directions have to be in order.
pub spec fn fold_flat(directions: [Direction], tolerance: Int) -> Bool {
  pairs = directions.size / 2
  gap = (alternate_sum(directions, 0, pairs) - alternate_sum(directions, 1, pairs)).abs()
  directions.size % 2 == 0 and gap <= tolerance
}

// The sum of `count` angles between neighbouring creases, taking every other one from `first` on.
spec fn alternate_sum(directions: [Direction], first: Int, count: Int) -> Int {
  if count <= 0 { return 0 }
  last = first + 2 * (count - 1)
  alternate_sum(directions, first, count - 1)
    + bearing(directions, last + 1)
    - bearing(directions, last)
}

// After the last crease comes the first again, a turn later.
spec fn bearing(directions: [Direction], index: Int) -> Int {
  if directions.get(index) is some(found) {
    found
  } else {
    (directions.first() else 0) + 360_000_000_000
  }
}
