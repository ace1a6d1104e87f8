// Designers make random edits from stale copies, and each rule is checked after every one.
//
// stories.tests plays the sessions, with operations from designer.tests. game.tests sends each edit
// and follows it on the copy in client.tests. It holds the result to rules.tests, and by way of
// outcome.tests to what expected.tests works out.
import random
import ../helpers { assign, commit, dot, join_at, line, spot }
import ../ids { VertexId }
import ../operations { Op }
import ./designer { Features, Style }
import ./game { Game, Tally }
import ./stories { play, play_freely, play_star, Story }

test "every rule holds after any edits" (style: Style, seed: u32) {
  set_time_limit(120s)
  for features in Features.all { _ = play_freely(style, features, seed, 20) }
}

// ## Sessions that are known to put the rules to the test

// Plays a game with each of the first `count` seeds.
fn tallies_of(count: Size, play_seed: fn(u32) -> Game) -> List<Tally> {
  List.filled_by(count, seed => play_seed(u32(seed)).tally)
}

test "every rule holds through long sessions, which have conflicts and commits" {
  set_time_limit(120s)
  tallies = Style.all.flat_map(style => tallies_of(3, seed => play_freely(style, :plain, seed, 80)))
  expect tallies.sum(it => it.accepted) > 200
  expect tallies.sum(it => it.conflicts) > 10
  expect tallies.sum(it => it.flat_vertices) > 100
}

// While the pattern is small, designers keep reaching for the same creases.
test "every rule holds through many short sessions, which are full of races" {
  set_time_limit(120s)
  tallies = tallies_of(400, seed => play_freely(:exact, :plain, seed, 10))
  expect tallies.sum(it => it.accepted) > 2000
  expect tallies.sum(it => it.conflicts) > 200
  expect tallies.sum(it => it.straight_joints) > 100
  expect tallies.sum(it => it.accepted_stale) > 1500
}

test "every rule holds while someone reworks a few creases from older and newer bases" {
  set_time_limit(120s)
  tallies = tallies_of(300, seed => play_freely(:reworked, :plain, seed, 16))
  expect tallies.sum(it => it.straight_after_later_base) > 100
}

test "every rule holds through many short sessions, which race over folds" {
  set_time_limit(120s)
  style = each(Style.exact, Style.reworked)
  tallies = tallies_of(300, seed => play_freely(style, :folds, seed, 12))
  expect tallies.sum(it => it.accepted) > 1500
  expect tallies.sum(it => it.assigned_conflicts) > 50
  expect tallies.sum(it => it.mixed_folds) > 0
}

test "every rule holds while designers choose the folds at one vertex" {
  set_time_limit(120s)
  tallies = tallies_of(40, seed => play_star(seed, 40))
  expect tallies.sum(it => it.accepted) > 400
  expect tallies.sum(it => it.wrong_counts) > 100
  expect tallies.sum(it => it.collisions) > 20
}

test "every rule holds through many short sessions, which race over joins" {
  set_time_limit(120s)
  tallies = tallies_of(400, seed => play(:tidying, seed, 12))
  expect tallies.sum(it => it.joins) > 400
  expect tallies.sum(it => it.stale_joins) > 20
  expect tallies.sum(it => it.conflicts) > 100
}

// ## Every stale edit

test "every rule holds for every stale edit after a little work on one crease" {
  set_time_limit(120s)
  (story, seeds, rounds) = each(
    (Story.alone, 150, 6),
    (Story.alone_with_folds, 60, 10),
    (Story.together, 150, 6),
    (Story.together_with_folds, 60, 7),
    (Story.tidying, 60, 5),
  )
  game = play(story, u32(each(0..seeds)), rounds)
  for author in ["owner", "guest"] { game.try_every_stale_edit(author) }
}

table long_rounds(story: Story) -> Int {
  :alone or :alone_with_folds       => 14
  :together or :together_with_folds => 10
  :tidying                          => 8
}

test "every rule holds for every stale edit after any work on one crease" (
  seed: u32,
  is_owner: Bool,
) {
  set_time_limit(120s)
  for story in Story.all {
    play(story, seed, long_rounds(story))
      .try_every_stale_edit(if is_owner { "owner" } else { "guest" })
  }
}

// The three pieces of a crease each get a fold, a commit or neither, and then two are joined.
test "every rule holds for every stale edit after a join of any two pieces" {
  set_time_limit(120s)
  var game = Game { features: :folds_and_joins }
  game.send("owner", 0, [line(0, 0, 80, 0)])
  game.send("owner", 1, [20, 50].map(x => dot(spot(x, 0))))
  var work = List<Op>()
  for id in game.session.pattern.creases.all().keys() {
    if each(none, assign([id], :valley), commit([id])) is some(op) { work.push(op) }
  }

  game.send("owner", 2, work)
  game.send("guest", 3, [join_at(VertexId(each(4, 5)))])
  game.try_every_stale_edit("owner")
}

// ## Joins along a row of creases

// Of five creases in a row, some have a fold or a commit. Two designers then cut and join them, and
// one sends joins from before all that. This goes by places on the sheet, and not by any ids.
test "joins leave each crease that their author saw with one fold, and all committed or none" (
  seed: u32,
) {
  set_time_limit(120s)
  var rng = random.new(seed)
  var game = Game { features: :folds_and_joins }
  game.send("owner", 0, [line(0, 0, 100, 0)])
  game.send("owner", 1, [20, 40, 60, 80].map(x => dot(spot(x, 0))))
  ids = game.session.pattern.creases.all().keys()
  chosen = [0, 1].map(_ => ids.filter(_ => rng.below(4) == 0))
  game.send("owner", 2, [assign(chosen[0], :valley), commit(chosen[1])])

  for _ in 0..8 {
    ops = List.filled_by(1 + rng.below(3), _ => match rng.below(4) {
      0 => dot(spot(20 * rng.below(5) + 1 + rng.below(19), 0))
      else => join_at(VertexId(4 + rng.below(4)))
    })

    game.send(if rng.below(3) == 0 { "guest" } else { "owner" }, 3, ops)
    creases = game.session.pattern.creases.all().values()
    for x in 0..5 {
      (from, to) = (spot(20 * x, 0).x, spot(20 * x + 20, 0).x)
      parts = creases.filter(it => it.from.at.x < to and it.to.at.x > from)
      expect Set.of(parts.map(it => (it.fold, it.is_committed))).size == 1
    }
  }
}
