// A guide's crossing is put at whole units, which bends a crease a little. That mustn't matter.
import random
import ./geometry { Point, sheet_size }
import ./helpers { commit, delete_crease, join_at, send, send_fresh }
import ./ids { CreaseId, VertexId }
import ./operations { AddCrease, Op }
import ./pattern { Fold }
import ./problem { Problem, UnequalAngles }
import ./session { Session }

const million = 1_000_000

fn at(x: Int, y: Int) -> Point { Point { x: x * million, y: y * million } }

fn stroke(from: Point, to: Point, fold: Fold = :unassigned) -> Op {
  :add_crease(AddCrease { from: :at(from), to: :at(to), fold })
}

fn upright(x: Int) -> Op { stroke(Point { x, y: 0 }, Point { x, y: sheet_size }) }

fn ann_draws(ops: [Op]) -> Session {
  var session = Session.new()
  expect send_fresh(edit session, "ann", ops) is none
  session
}

// Each guide is an edit of its own.
fn bob_draws(edit session: Session, guides: [Op]) {
  for guide in guides { expect send_fresh(edit session, "bob", [guide]) is none }
}

fn ann_commits(edit session: Session, ids: [Int]) -> Problem? {
  send(edit session, "ann", 1, [commit(ids.map(id => CreaseId(id)))])
}

fn committed_count(session: Session) -> Int {
  session.pattern.creases.all().values().count(crease => crease.is_committed)
}

fn slope() -> Session { ann_draws([stroke(at(0, 0), at(1000, 700))]) }

// They cross the slope 889 units apart.
fn close_guides() -> List<Op> { [upright(563 * million), stroke(at(0, 773), at(1000, 100))] }

test "a straight crease can be committed after two guides have crossed it close together" {
  var session = slope()
  bob_draws(edit session, close_guides())
  if each(false, true) {
    guides = session.pattern.creases.all().keys().filter(id => not [10, 22, 23].has(Int(id)))
    expect send_fresh(edit session, "bob", guides.map(delete_crease)) is none
  }

  expect ann_commits(edit session, [3]) is none
  expect committed_count(session) == 3
}

test "two guides can cross a committed crease close together" {
  var session = slope()
  expect ann_commits(edit session, [3]) is none
  bob_draws(edit session, close_guides())
}

// Creases 3, 5, 7 and 9 leave the middle at right angles.
fn tilted_cross(valley: Int?) -> Session {
  ends = [at(1000, 850), at(150, 1000), at(0, 150), at(850, 0)]
  ann_draws(List.filled_by(4, i => {
    stroke(at(500, 500), ends[i], if i == valley { Fold.valley } else { Fold.mountain })
  }))
}

test "a guide that passes near a vertex doesn't stop its commit, whichever came first" {
  var session = tilted_cross(each(0..4))
  is_committed = each(false, true)
  if is_committed { expect ann_commits(edit session, [3, 5, 7, 9]) is none }
  bob_draws(edit session, [upright(500 * million + each(333, 555, 889))])
  expect ann_commits(edit session, [3, 5, 7, 9]) is none
}

test "four mountains are still too many after a guide has passed near their vertex" {
  var session = tilted_cross(none)
  bob_draws(edit session, [upright(500 * million + each(333, 555, 889))])
  expect ann_commits(edit session, [3, 5, 7, 9]) is some(:wrong_fold_count(_))
}

test "a bend that someone really drew is refused, with a guide or without" {
  (y, has_guide, is_flat) =
    each((520_000_000, true, false), (500_050_000, false, false), (500_040_000, false, true))
  var session =
    ann_draws([stroke(at(0, 500), at(500, 500)), stroke(at(500, 500), Point { x: sheet_size, y })])
  if has_guide { bob_draws(edit session, [upright(500 * million + 889)]) }
  problem = ann_commits(edit session, [3, 5])
  if is_flat {
    expect problem is none
  } else {
    expect problem is some(:unequal_angles(unequal)) and unequal.vertex == VertexId(2)
  }
}

// ## Any vertex, and any guides

// The bearings of creases that leave a point, in degrees, and their folds.
data Star { centre: Point, rays: List<(F64, Fold)> }

// The angles are multiples of 15 degrees, so many tie, and their alternating sums are equal.
fn any_star(edit rng: random.Rng) -> Star {
  count = 2 + 2 * rng.below(4)
  var gaps = List.filled(count, 15.0)
  for first in [0, 1] {
    for _ in count / 2..12 { gaps[2 * rng.below(count / 2) + first] += 15.0 }
  }

  var folds =
    List.filled_by(count, i => if i < count / 2 - 1 { Fold.valley } else { Fold.mountain })
  rng.shuffle(edit folds)
  turn = 360.0 * rng.float()
  Star {
    centre: Point { x: 400 * million + rng.below(million), y: 500 * million + rng.below(million) },
    rays: List.filled_by(count, i => (turn + gaps[..i].sum(), folds[i])),
  }
}

// Returns the whole point that's nearest to the one at this bearing and distance.
fn toward(from: Point, bearing: F64, distance: F64) -> Point {
  [x, y] = [(from.x, bearing.to_radians().cos()), (from.y, bearing.to_radians().sin())].map(
    ((start, share)) => (F64(start) + share * distance).round().to_int() else never
  ) else never
  Point { x, y }
}

// Each crease runs on to the sheet's edge.
fn Star.strokes(self) -> List<Op> {
  @rays.map(((bearing, fold)) => {
    ways = [(@centre.x, bearing.to_radians().cos()), (@centre.y, bearing.to_radians().sin())]
    distances =
      ways.map(((start, share)) => ((if share > 0.0 { 1e9 } else { 0.0 }) - F64(start)) / share)
    stroke(@centre, toward(@centre, bearing, min(distances[0].abs(), distances[1].abs())), fold)
  })
}

// Parallel guides that close in on the point, so that each one's rounding adds to the last one's.
fn any_guides(edit rng: random.Rng, centre: Point) -> List<Op> {
  bearing = 360.0 * rng.float()
  (nearest, step) = (450.0 + 20_000.0 * rng.float().powi(3), 110.0 + 200.0 * rng.float())
  guides = List.filled_by(1 + rng.below(2) * rng.below(60), i => {
    middle = toward(centre, bearing, nearest + F64(i) * step)
    stroke(toward(middle, bearing + 90.0, 3e6), toward(middle, bearing - 90.0, 3e6))
  })

  guides.reversed()
}

// Commits every mountain and valley, and returns the kind of problem that this has, if any.
fn verdict(edit session: Session) -> Text {
  rows = session.pattern.creases.all().to_list().filter(((_, it)) => it.fold is not :unassigned)
  problem = send_fresh(edit session, "ann", [commit(rows.map(((id, _)) => id))]) else return "flat"
  copy "{problem}".cut('(').0
}

// Deletes the guides, and joins about half of what they cut.
fn tidy_up(edit session: Session, edit rng: random.Rng, centre: Point) {
  guides = session.pattern.creases.all().to_list().filter(((_, it)) => it.fold is :unassigned)
  expect send_fresh(edit session, "bob", guides.map(((id, _)) => delete_crease(id))) is none
  for (vertex, place) in session.pattern.vertices.all().to_list() {
    if place != centre and session.pattern.creases_at(vertex).size == 2 and rng.below(2) == 0 {
      expect send_fresh(edit session, "bob", [join_at(vertex)]) is none
    }
  }
}

type Order = guides_first | in_between | commit_first

// Returns the verdict.
fn expect_guides_not_to_matter(seed: u32, order: Order) -> Text {
  var rng = random.new(seed)
  var star = any_star(edit rng)
  if rng.below(4) == 0 { star.rays[0].0 += 0.1 }
  guides = any_guides(edit rng, star.centre)
  var plain = ann_draws(star.strokes()), guided = Session.new()
  expected = verdict(edit plain)

  if order is :guides_first { bob_draws(edit guided, guides) }
  expect send_fresh(edit guided, "ann", star.strokes()) is none
  if order is :commit_first { expect verdict(edit guided) == expected }
  if order is not :guides_first { bob_draws(edit guided, guides) }
  expect verdict(edit guided) == expected
  tidy_up(edit guided, edit rng, star.centre)
  expect verdict(edit guided) == expected
  expected
}

test "a vertex gets the same verdict with any guides as it does with none" (
  seed: u32,
  order: Order,
) {
  set_time_limit(120s)
  _ = expect_guides_not_to_matter(seed, order)
}

test "guides neither spoil good vertices nor hide the faults of bad ones" {
  set_time_limit(120s)
  order = each(Order.all)
  verdicts = List.filled_by(60, seed => expect_guides_not_to_matter(u32(seed), order))
  expect Set.of(verdicts).keys().sorted() == ["flat", "paper_collides", "unequal_angles"]
}

// That's how creases are if they're drawn from one crossing to another.
test "a good vertex passes however short its creases are, though their ends are rounded" (
  seed: u32,
) {
  var rng = random.new(seed)
  star = any_star(edit rng)
  var plain = ann_draws(star.strokes())
  if verdict(edit plain) != "flat" { return }

  var ops = List<Op>()
  for index, (bearing, fold) in star.rays {
    bend = toward(star.centre, bearing, 500.0 + 5000.0 * rng.float().powi(3))
    :add_crease(whole) = star.strokes()[index] else never
    ops.extend([
      stroke(star.centre, bend, fold),
      :add_crease(AddCrease { ..whole, from: :at(bend) }),
    ])
  }

  var rounded = ann_draws(ops)
  expect verdict(edit rounded) == "flat"
}

test "a bend of a few units is refused, whether it's drawn or a vertex makes it" (seed: u32) {
  var rng = random.new(seed)
  (left, right) = (at(0, 500), at(1000, 500))
  near = Point { x: 200 + rng.below(5000), y: left.y + 2 + rng.below(5) }
  var drawn = ann_draws([stroke(left, near, :valley), stroke(near, right, :valley)])
  var split = ann_draws([stroke(left, right, :valley), helpers.dot(near)])
  expect verdict(edit drawn) == "unequal_angles" and verdict(edit split) == "unequal_angles"
}
