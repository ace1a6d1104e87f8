// Three designers make random edits from stale copies, and each rule is checked after every one.
import codec
import json
import random
import sha256
import ../editor { AddCrease, Op }
import ../helpers { assign, commit, commit_all, delete_crease, dot, join_at, line, spot }
import ../ids { VertexId }
import ../news { News }
import ../pattern { Fold }
import ../session { Edit, Session }
import ./designer { Designer, Features, Style }
import ./game { Game, Tally }
import ./rules { expect_same }

fn play(take designer: Designer, rounds: Int) -> Game {
  var game = Game { features: designer.features, is_exact: designer.style.jitter == 0 }
  for _ in 0..rounds {
    // Someone who does most of the reworking is seldom stopped by a conflict.
    is_main = designer.style is :reworked and designer.rng.below(4) > 0
    author = "designer-{if is_main { 0 } else { designer.rng.below(3) }}"
    base = max(game.latest() - designer.rng.below(6), 0)
    count = 1 + designer.rng.below(if designer.style is :reworked { 3 } else { 2 })
    seen = game.replicas[base]
    ops = List.filled_by(count, _ => designer.vary(designer.op(seen), seen))
    game.send(author, base, ops)

    earlier = game.sent[designer.rng.below(game.sent.size)]
    expect game.session.submit(earlier.author, earlier.request) == earlier.answer
    expect_same(game.replicas[game.latest()], game.session)
  }

  game
}

// One designer splits, commits and drags a crease from older and newer bases, which keeps merging
// its pieces. It starts along the sheet's edge, where a piece can be committed by itself.
fn play_alone(seed: u32, rounds: Int, features: Features = :plain) -> Game {
  var game = Game { features }
  var owner = Designer(:reworked, features, seed)
  game.send("owner", 0, [line(0, 0, 100, 0)])
  game.send("owner", 1, [dot(spot(50, 0))])
  for _ in 0..rounds {
    base = if owner.rng.below(3) == 0 { 1 + owner.rng.below(game.latest()) } else { game.latest() }
    seen = game.replicas[base]
    crease = owner.rng.choice(seen.lines.keys()) else break
    op = match owner.rng.below(8) {
      0 => owner.rework(seen, crease)
      _ if base < game.latest() => owner.slide(seen, seen.lines[crease])
      1..=5 => commit([crease])
      else => dot(seen.middle(seen.lines[crease]))
    }

    game.send("owner", base, [owner.vary(op, seen)])
  }

  game
}

// Two designers do everything that can be done to one crease, mostly from the latest base.
fn play_together(seed: u32, rounds: Int, features: Features = :plain) -> Game {
  var game = Game { features }
  var hand = Designer(:reworked, features, seed)
  game.send("owner", 0, [line(0, 0, 100, 0), dot(spot(0, 70))])
  for _ in 0..rounds {
    base = if hand.rng.below(4) == 0 { 1 + hand.rng.below(game.latest()) } else { game.latest() }
    seen = game.replicas[base]
    if seen.lines.is_empty() { break }
    ops = List.filled_by(
      if hand.rng.below(4) == 0 { 2 } else { 1 },
      _ => hand.vary(hand.meddle(seen), seen),
    )
    game.send(if hand.rng.below(4) == 0 { "owner" } else { "guest" }, base, ops)
  }

  game
}

// Two designers choose the folds of eight committed creases that meet in the middle, by assigning
// them and by drawing over them. Now and then they delete two.
fn play_star(seed: u32, rounds: Int) -> Game {
  var game = Game { features: :folds }, hand = Designer(:exact, :folds, seed)
  ends = [(100, 50), (100, 75), (100, 100), (0, 100), (0, 50), (0, 0), (100, 0), (100, 25)]
  game.send("owner", 0, ends.map(((x, y)) => line(50, 50, x, y)))
  game.send("owner", 1, [commit_all(game.session.pattern)])
  for _ in 0..rounds {
    base = max(game.latest() - hand.rng.below(2), 2)
    seen = game.replicas[base]
    ops = List.filled_by(2, _ => {
      crease = hand.rng.choice(seen.lines.keys()) else panic("the star is never all deleted")
      line = seen.lines[crease]
      fold = Fold.all[hand.rng.below(2)]
      match hand.rng.below(6) {
        0 if seen.lines.size > 4 => delete_crease(crease)
        1 => Op.add_crease(AddCrease { from: :vertex(line.from), to: :vertex(line.to), fold })
        else => assign([crease], fold)
      }
    })

    game.send("designer-{hand.rng.below(2)}", base, ops)
  }

  game
}

// Two designers cut a crease, join it up again and do all else to it, often from stale bases.
fn play_tidying(seed: u32, rounds: Int) -> Game {
  features: Features = if seed % 2 == 0 { :folds_and_joins } else { :joins }
  var game = Game { features }, hand = Designer(:reworked, features, seed)
  game.send("owner", 0, [line(0, 0, 80, 0), dot(spot(0, 70))])
  game.send("owner", 1, [20, 50].map(x => dot(spot(x, 0))))
  for _ in 0..rounds {
    base = if hand.rng.below(3) == 0 { 1 + hand.rng.below(game.latest()) } else { game.latest() }
    seen = game.replicas[base]
    if seen.lines.is_empty() { break }
    ops = List.filled_by(
      1 + hand.rng.below(2) * hand.rng.below(3),
      _ => hand.vary(hand.meddle(seen), seen),
    )
    game.send(if hand.rng.below(2) == 0 { "owner" } else { "guest" }, base, ops)
  }

  game
}

// Plays a game with each of the first `count` seeds.
fn tallies_of(count: Size, play_seed: fn(u32) -> Game) -> List<Tally> {
  List.filled_by(count, seed => play_seed(u32(seed)).tally)
}

test "every rule holds after any edits" (style: Style, seed: u32) {
  set_time_limit(120s)
  _ = play(Designer(style, :plain, seed), 20)
}

test "every rule holds through long sessions, which have conflicts and folded vertices" {
  set_time_limit(120s)
  tallies =
    Style.all.flat_map(style => tallies_of(3, seed => play(Designer(style, :plain, seed), 80)))
  expect tallies.sum(it => it.accepted) > 200
  expect tallies.sum(it => it.conflicts) > 10
  expect tallies.sum(it => it.flat_vertices) > 100
}

// While the pattern is small, designers keep reaching for the same creases.
test "every rule holds through many short sessions, which are full of races" {
  set_time_limit(120s)
  tallies = tallies_of(400, seed => play(Designer(:exact, :plain, seed), 10))
  expect tallies.sum(it => it.accepted) > 2000
  expect tallies.sum(it => it.conflicts) > 200
  expect tallies.sum(it => it.straight_joints) > 100
  expect tallies.sum(it => it.accepted_stale) > 1500
}

test "every rule holds while someone reworks a few creases from older and newer bases" {
  set_time_limit(120s)
  tallies = tallies_of(300, seed => play(Designer(:reworked, :plain, seed), 16))
  expect tallies.sum(it => it.straight_after_later_base) > 100
}

test "every rule holds for every stale edit of a crease that has been split and merged" {
  set_time_limit(120s)
  game = play_alone(u32(each(0..150)), 6)
  for author in ["owner", "guest"] { game.try_every_stale_edit(author) }
}

test "every rule holds for every stale edit after any merges" (seed: u32, is_owner: Bool) {
  set_time_limit(120s)
  game = play_alone(seed, 14)
  game.try_every_stale_edit(if is_owner { "owner" } else { "guest" })
}

test "every rule holds for every stale edit of a crease that two designers have worked on" {
  set_time_limit(120s)
  game = play_together(u32(each(0..150)), 6)
  for author in ["owner", "guest"] { game.try_every_stale_edit(author) }
}

test "every rule holds for every stale edit after any work of two" (seed: u32, is_owner: Bool) {
  set_time_limit(120s)
  game = play_together(seed, 10)
  game.try_every_stale_edit(if is_owner { "owner" } else { "guest" })
}

// ## With mountains and valleys

test "every rule holds after any edits with folds" (style: Style, seed: u32) {
  set_time_limit(120s)
  _ = play(Designer(style, :folds, seed), 20)
}

test "every rule holds through many short sessions, which race over folds" {
  set_time_limit(120s)
  style = each(Style.exact, Style.reworked)
  tallies = tallies_of(300, seed => play(Designer(style, :folds, seed), 12))
  expect tallies.sum(it => it.accepted) > 1500
  expect tallies.sum(it => it.assigned_conflicts) > 50
  expect tallies.sum(it => it.mixed_folds) > 0
}

test "every rule holds while designers choose the folds at one vertex" {
  set_time_limit(120s)
  tallies = tallies_of(40, seed => play_star(seed, 40))
  expect tallies.sum(it => it.accepted) > 400
  expect tallies.sum(it => it.wrong_counts) > 100
  expect tallies.sum(it => it.collisions) > 20
}

test "every rule holds for every stale edit of a crease whose pieces have had folds" {
  set_time_limit(120s)
  seed = u32(each(0..60))
  for game in [play_alone(seed, 10, :folds), play_together(seed, 7, :folds)] {
    for author in ["owner", "guest"] { game.try_every_stale_edit(author) }
  }
}

test "every rule holds for every stale edit after any work with folds" (
  seed: u32,
  is_alone: Bool,
  is_owner: Bool,
) {
  set_time_limit(120s)
  game = if is_alone { play_alone(seed, 14, :folds) } else { play_together(seed, 10, :folds) }

  game.try_every_stale_edit(if is_owner { "owner" } else { "guest" })
}

// ## With joins

test "every rule holds after any edits with joins" (style: Style, seed: u32, has_folds: Bool) {
  set_time_limit(120s)
  _ = play(Designer(style, if has_folds { :folds_and_joins } else { :joins }, seed), 20)
}

test "every rule holds through many short sessions, which race over joins" {
  set_time_limit(120s)
  tallies = tallies_of(400, seed => play_tidying(seed, 12))
  expect tallies.sum(it => it.joins) > 400
  expect tallies.sum(it => it.stale_joins) > 20
  expect tallies.sum(it => it.conflicts) > 100
}

test "every rule holds for every stale edit of a crease that has been cut and joined" {
  set_time_limit(120s)
  game = play_tidying(u32(each(0..60)), 5)
  for author in ["owner", "guest"] { game.try_every_stale_edit(author) }
}

// The three pieces of a crease each get a fold, a commit or neither, and then two are joined.
test "every rule holds for every stale edit after a join of any two pieces" {
  set_time_limit(120s)
  var game = Game { features: :folds_and_joins }
  game.send("owner", 0, [line(0, 0, 80, 0)])
  game.send("owner", 1, [20, 50].map(x => dot(spot(x, 0))))
  var work = List<Op>()
  for id in game.session.pattern.creases.all().keys() {
    if each(none, assign([id], :valley), commit([id])) is some(op) { work.push(op) }
  }

  game.send("owner", 2, work)
  game.send("guest", 3, [join_at(VertexId(each(4, 5)))])
  game.try_every_stale_edit("owner")
}

// Of five creases in a row, some have a fold or a commit. Two designers then cut and join them, and
// one sends joins from before all that. This goes by places on the sheet, and not by any ids.
test "joins leave each crease that their author saw with one fold, and all committed or none" (
  seed: u32,
) {
  set_time_limit(120s)
  var rng = random.new(seed)
  var game = Game { features: :folds_and_joins }
  game.send("owner", 0, [line(0, 0, 100, 0)])
  game.send("owner", 1, [20, 40, 60, 80].map(x => dot(spot(x, 0))))
  ids = game.session.pattern.creases.all().keys()
  chosen = [0, 1].map(_ => ids.filter(_ => rng.below(4) == 0))
  game.send("owner", 2, [assign(chosen[0], :valley), commit(chosen[1])])

  for _ in 0..8 {
    ops = List.filled_by(1 + rng.below(3), _ => match rng.below(4) {
      0 => dot(spot(20 * rng.below(5) + 1 + rng.below(19), 0))
      else => join_at(VertexId(4 + rng.below(4)))
    })

    game.send(if rng.below(3) == 0 { "guest" } else { "owner" }, 3, ops)
    creases = game.session.pattern.creases.all().values()
    for x in 0..5 {
      (from, to) = (spot(20 * x, 0).x, spot(20 * x + 20, 0).x)
      parts = creases.filter(it => it.from.at.x < to and it.to.at.x > from)
      expect Set.of(parts.map(it => (it.fold, it.is_committed))).size == 1
    }
  }
}

test "every rule holds for every stale edit after any joins" (seed: u32, is_owner: Bool) {
  set_time_limit(120s)
  game = play_tidying(seed, 8)
  game.try_every_stale_edit(if is_owner { "owner" } else { "guest" })
}

// ## With news that's kept from one edit to the next

// Plays the game's edits again, and reads on after some of them.
fn news_read_in_steps(game: Game, reader: Str, base: Int, edit rng: random.Rng) -> News {
  var again = Session.new(), kept = News(reader, base)
  for index, sent in game.sent {
    _ = again.submit(sent.author, sent.request)
    if again.history.latest >= base and (rng.below(3) > 0 or index == game.sent.size - 1) {
      kept.read_on(again.history, again.pattern)
    }
  }

  kept
}

fn expect_kept_news_to_agree(seed: u32, reader: Str) {
  var rng = random.new(seed)
  game = match seed % 3 {
    0 => play_alone(seed, 14, :folds)
    1 => play_together(seed, 10, :folds)
    else => play_tidying(seed, 12)
  }

  for base, seen in game.replicas {
    kept = news_read_in_steps(game, reader, base, edit rng)
    expect kept.is_for(reader, base, game.latest())
    for op in game.every_op(seen) {
      request = Edit { number: game.session.receipts.next_number(reader), base, ops: [op] }
      var afresh = copy game.session, queued = copy game.session
      expect queued.submit(reader, request, kept: kept) == afresh.submit(reader, request)
      expect queued.history.get(game.latest() + 1) == afresh.history.get(game.latest() + 1)
    }
  }
}

test "news that's read in steps gives every stale edit the same answer and changes" {
  set_time_limit(120s)
  expect_kept_news_to_agree(u32(each(0..45)), each("owner", "guest"))
}

test "news that's read in steps agrees after any work" (seed: u32, is_owner: Bool) {
  set_time_limit(120s)
  expect_kept_news_to_agree(seed, if is_owner { "owner" } else { "guest" })
}

// ## Rare sessions that long searches have found
// A seed only plays its session while the generators draw their numbers in the same order. So each
// is kept with a fingerprint of its edits.

fn fingerprint(game: Game) -> Text {
  edits = game.sent.map(it => "{it.author} {it.request.base} {json.encode(it.request.ops)}")
  copy codec.hex(sha256.sha256(edits.join("\n"))).first_bytes(6)
}

test "every rule holds in the rare sessions of free editing" {
  (seed, rounds, features, known) = each(
    (104_876, 24, Features.plain, "773171"),  // A crossing would pinch two creases into one.
    (408_016, 9, Features.plain, "c4b80e"),   // An edit deletes part of a crease, and then lays it.
    (301_583, 18, Features.plain, "1f4dd4"),  // A drag merges one crease with part of another.
    // A crease is merged twice, and dragged at an end that it once had.
    (427_194, 9, Features.plain, "22c1bd"),
    (510_197, 12, Features.plain, "2ae0e4"),  // So is this one.
    // A vertex lands on a bent crease that used to end at it.
    (808_031, 15, Features.plain, "765b76"),
    (2227, 14, Features.folds, "8df7b6"),  // A mountain runs all but along an unassigned crease.
  )
  expect fingerprint(play(Designer(:reworked, features, u32(seed)), rounds)) == known
}

// In each, a drag has merged a crease with part of another, or with one that had been worked on.
test "every rule holds for every stale edit of the rare merges" {
  set_time_limit(120s)
  (seed, rounds, features, known) = each(
    (1324, 14, Features.plain, "87306f"),
    (1725, 14, Features.plain, "10a948"),
    (2100, 14, Features.plain, "325818"),
    (3314, 14, Features.plain, "781c0f"),
    (3502, 14, Features.plain, "65b955"),
    (5324, 16, Features.plain, "cfb40e"),
    (6496, 16, Features.plain, "21c43c"),
    (8943, 16, Features.plain, "003458"),
    (2462, 16, Features.folds, "2baf26"),  // A later drag once hid the one that bent a crease.
  )
  game = play_alone(u32(seed), rounds, features)
  expect fingerprint(game) == known
  game.try_every_stale_edit(each("owner", "guest"))
}

test "every rule holds in the rare sessions of joining" {
  (seed, known) = each(
    (780, "7489bf"),
    (15_488, "f1d174"),
    (38_650, "a8457b"),
    (393_262, "307f55"),
    (96_429_122, "a89716"),
  )
  expect fingerprint(play_tidying(u32(seed), 14)) == known
}

test "every rule holds for every stale edit of the rare joins" {
  set_time_limit(120s)
  (seed, author, known) = each(
    (5, "guest", "b75517"),
    (961_577_127, "owner", "f02cc0"),
    (2_095_213_144, "owner", "791a52"),
    (2_333_018_289, "guest", "265a8c"),
    (3_873_942_323, "guest", "0c5715"),
    (633_782_290, "owner", "9d51fa"),
    (1539, "guest", "bfb7a3"),
    (2061, "owner", "ad4a70"),
  )
  game = play_tidying(u32(seed), 8)
  expect fingerprint(game) == known
  game.try_every_stale_edit(author)
}
