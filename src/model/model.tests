// Three designers make random edits from stale copies, and each rule is checked after every one.
import codec
import json
import random
import sha256
import ../editor { AddCrease, MoveVertex, Op }
import ../helpers {
  assign, commit, commit_all, delete_crease, delete_vertex, dot, join_at, line, move_crease, spot,
}
import ../ids { VertexId }
import ../news { News }
import ../pattern { Change, Fold }
import ../problem { Conflict }
import ../session { Edit, Session }
import ./client { Mark, Replica }
import ./designer { Designer, Style }
import ./expected
import ./outcome { expect_drawn, expect_fair, expect_folds, expect_true }
import ./rules {
  Drag, expect_creases_only_meet_at_vertices, expect_flat, expect_no_stub, expect_none_drawn_over,
  expect_not_bent_by_others, expect_same, expect_straight,
}

// What a run came across, to show that the rules were put to the test.
data Tally {
  accepted: Int = 0,
  conflicts: Int = 0,
  folded_vertices: Int = 0,
  straight_joints: Int = 0,
  straight_after_later_base: Int = 0,
  accepted_stale: Int = 0,
  assigned_conflicts: Int = 0,
  mixed_folds: Int = 0,
  wrong_counts: Int = 0,
  collisions: Int = 0,
  joins: Int = 0,
  stale_joins: Int = 0,
}

// The server's state, the model's copy at each revision, and every edit that has been sent.
type Game {
  is_exact: Bool,
  has_folds: Bool = false,
  has_joins: Bool = false,
  session: Session = Session.new(),
  replicas: List<Replica> = [Replica {}],
  sent: List<(Text, Edit, session.Answer)> = [],
}

fn Game.latest(self) -> Int { @replicas.size - 1 }

// Sends an edit, and checks its answer and the pattern that it leaves.
fn Game.send(edit self, author: Str, base: Int, ops: List<Op>, edit tally: Tally) {
  latest = @latest()
  request = Edit { number: @session.receipts.next_number(author), base, ops }
  should = expected.of(ops, author, base, @replicas)
  answer = @session.submit(author, request)
  @sent.push((author, request, answer))

  if answer is :handled(:rejected(problem)) {
    expect_fair(problem, should, @replicas[latest], @is_exact)
  }

  match answer {
    :handled(:accepted(revision)) => {
      expect should.conflicts.is_empty() and should.mistake is none
      var replica = copy @replicas[latest]
      for op in ops {
        if op is :commit(named) {
          replica.approve(named.creases, Mark { author, revision, event: :committed })
        }

        if op is :assign(named) {
          replica.approve(named.creases, Mark { author, revision, event: :assigned })
        }
      }

      for pieces in should.straightened { replica.merge(pieces, author, revision) }
      changes = (@session.history.get(revision) else panic("no revision")).changes.value
      undone = replica.follow_all(changes, should.joined_at, author, revision)
      expect undone.all(mark => mark.revision <= base or mark.author == author)
      tally.joins += should.joined_at.size
      if base < latest { tally.stale_joins += should.joined_at.size }

      drag = Drag {
        vertices: changes.filter_map(it => if it is :vertex_moved(moved) {
          moved.vertex
        } else {
          none
        }),
        has_seen_more: @sent.any(
          ((sender, earlier, _)) => sender == author and earlier.base > base
        ),
        seen: @replicas[base],
        before: @replicas[latest],
      }

      joints = expect_straight(drag, replica)
      tally.straight_joints += joints
      if drag.has_seen_more { tally.straight_after_later_base += joints }
      expect_none_drawn_over(drag, author, base)
      for op in ops {
        if op is :move_vertex(move) { expect_not_bent_by_others(move, drag, author, base) }
        if op is :delete_vertex(delete) { expect_no_stub(delete.vertex, drag.seen, replica, base) }
      }

      expect_drawn(should, replica)
      expect_folds(should, replica, @is_exact)
      expect_creases_only_meet_at_vertices(replica)
      tally.folded_vertices += expect_flat(replica)
      tally.accepted += 1
      if base < latest { tally.accepted_stale += 1 }
      @replicas.push(replica)
    }
    :handled(:rejected(:conflict(conflict))) => {
      expect conflict.revision > base
      expect_true(conflict, @replicas[latest])
      if conflict.event is :deleted { @expect_deleted(conflict) }
      tally.conflicts += 1
      if conflict.event is :assigned { tally.assigned_conflicts += 1 }
    }
    :handled(:rejected(:unknown(subject))) => {
      expect ops[..ops.size - 1].any(op => op is :delete_vertex(_) | :delete_crease(_) | :join(_))
      expect ops[1..].any(op => op.items().has(subject.item))
    }
    :handled(:rejected(:mixed_folds(_))) => tally.mixed_folds += 1
    :handled(:rejected(:wrong_fold_count(_))) => tally.wrong_counts += 1
    :handled(:rejected(:paper_collides(_))) => tally.collisions += 1
    :handled(:rejected(problem)) => expect problem is not :too_large
    :skipped(_) => panic("it has the next number")
  }
}

// Returns the marks of the work that a revision undid or approved. A join's changes are found by
// its vertex, which is deleted last. It doesn't matter to a join who had once drawn through that.
fn Replica.follow_all(
  edit self,
  changes: [Change],
  joined_at: [VertexId],
  author: Str,
  revision: Int,
) -> List<Mark> {
  starts = joined_at.map(vertex => {
    end = changes.find_where(it => it is :vertex_deleted(deleted) and deleted.vertex == vertex)
      else panic("the vertex is still there")
    changes[..end].find_last_where(it => it is :crease_deleted(_)) else panic("both creases are")
  })

  var undone = List<Mark>()
  for index, change in changes {
    if starts.has(index) {
      [:crease_deleted(gone), :crease_moved(kept), ..] =
        changes[index..] else panic("no crease is kept")
      undone.append(@join(gone.crease, kept, author, revision))
    } else if not starts.has(index - 1) {
      is_join = change is :vertex_deleted(deleted) and joined_at.has(deleted.vertex)
      marks = @follow(change, author, revision)
      undone.append(marks.filter(it => not (is_join and it.event is :joined)))
    }
  }

  undone
}

// If any of a crease is left, it's only said to have been deleted by an edit that asked to delete.
// Laying pieces whole deletes them too, and then what's left may be a part that was joined away.
fn Game.expect_deleted(self, conflict: Conflict) {
  :crease(id) = conflict.item else return
  (_, blamed, _) = @sent.first_where(it => it.2 == :handled(:accepted(conflict.revision)))
    else panic("no edit made that revision")
  has_laid = blamed.ops.any(op => op is :move_crease(_))
  expect blamed.ops.any(op => op is :delete_vertex(_) | :delete_crease(_))
    or @replicas[@latest()].lines.all((_, line) => {
      not line.lineage.has(id) or (has_laid and not line.joins.is_empty())
    })
}

fn play(take designer: Designer, rounds: Int, edit tally: Tally) -> Game {
  var game = Game { is_exact: designer.style.jitter == 0 }
  for _ in 0..rounds {
    // Someone who does most of the reworking is seldom stopped by a conflict.
    is_main = designer.style is :reworked and designer.rng.below(4) > 0
    author = "designer-{if is_main { 0 } else { designer.rng.below(3) }}"
    base = max(game.latest() - designer.rng.below(6), 0)
    count = 1 + designer.rng.below(if designer.style is :reworked { 3 } else { 2 })
    seen = game.replicas[base]
    ops = List.filled_by(count, _ => designer.vary(designer.op(seen), seen))
    game.send(author, base, ops, edit tally)

    (sender, earlier, first_answer) = game.sent[designer.rng.below(game.sent.size)]
    expect game.session.submit(sender, earlier) == first_answer
    expect_same(game.replicas[game.latest()], game.session)
  }

  game
}

// One designer splits, commits and drags a crease from older and newer bases, which keeps merging
// its pieces. It starts along the sheet's edge, where a piece can be committed by itself.
fn play_alone(seed: u32, rounds: Int, edit tally: Tally, has_folds: Bool = false) -> Game {
  var game = Game { is_exact: true, has_folds }
  var owner = Designer(:reworked, if has_folds { :folds } else { :plain }, seed)
  game.send("owner", 0, [line(0, 0, 100, 0)], edit tally)
  game.send("owner", 1, [dot(spot(50, 0))], edit tally)
  for _ in 0..rounds {
    base = if owner.rng.below(3) == 0 { 1 + owner.rng.below(game.latest()) } else { game.latest() }
    seen = game.replicas[base]
    crease = owner.rng.choice(seen.lines.keys()) else break
    op = match owner.rng.below(8) {
      0 => owner.rework(seen, crease)
      _ if base < game.latest() => owner.slide(seen, seen.lines[crease])
      1..=5 => commit([crease])
      else => dot(seen.middle(seen.lines[crease]))
    }

    game.send("owner", base, [owner.vary(op, seen)], edit tally)
  }

  game
}

// Two designers do everything that can be done to one crease, mostly from the latest base.
fn play_together(seed: u32, rounds: Int, edit tally: Tally, has_folds: Bool = false) -> Game {
  var game = Game { is_exact: true, has_folds }
  var hand = Designer(:reworked, if has_folds { :folds } else { :plain }, seed)
  game.send("owner", 0, [line(0, 0, 100, 0), dot(spot(0, 70))], edit tally)
  for _ in 0..rounds {
    base = if hand.rng.below(4) == 0 { 1 + hand.rng.below(game.latest()) } else { game.latest() }
    seen = game.replicas[base]
    if seen.lines.is_empty() { break }
    ops = List.filled_by(
      if hand.rng.below(4) == 0 { 2 } else { 1 },
      _ => hand.vary(hand.meddle(seen), seen),
    )
    game.send(if hand.rng.below(4) == 0 { "owner" } else { "guest" }, base, ops, edit tally)
  }

  game
}

// Two designers choose the folds of eight committed creases that meet in the middle, by assigning
// them and by drawing over them. Now and then they delete two.
fn play_star(seed: u32, rounds: Int, edit tally: Tally) {
  var game = Game { is_exact: true }, hand = Designer(:exact, :folds, seed)
  ends = [(100, 50), (100, 75), (100, 100), (0, 100), (0, 50), (0, 0), (100, 0), (100, 25)]
  game.send("owner", 0, ends.map(((x, y)) => line(50, 50, x, y)), edit tally)
  game.send("owner", 1, [commit_all(game.session.pattern)], edit tally)
  for _ in 0..rounds {
    base = max(game.latest() - hand.rng.below(2), 2)
    seen = game.replicas[base]
    ops = List.filled_by(2, _ => {
      crease = hand.rng.choice(seen.lines.keys()) else panic("the star is never all deleted")
      line = seen.lines[crease]
      fold = Fold.all[hand.rng.below(2)]
      match hand.rng.below(6) {
        0 if seen.lines.size > 4 => delete_crease(crease)
        1 => Op.add_crease(AddCrease { from: :vertex(line.from), to: :vertex(line.to), fold })
        else => assign([crease], fold)
      }
    })

    game.send("designer-{hand.rng.below(2)}", base, ops, edit tally)
  }
}

// Two designers cut a crease, join it up again and do all else to it, often from stale bases.
fn play_tidying(seed: u32, rounds: Int, edit tally: Tally) -> Game {
  var game = Game { is_exact: true, has_folds: seed % 2 == 0, has_joins: true }
  var hand = Designer(:reworked, if game.has_folds { :folds_and_joins } else { :joins }, seed)
  game.send("owner", 0, [line(0, 0, 80, 0), dot(spot(0, 70))], edit tally)
  game.send("owner", 1, [20, 50].map(x => dot(spot(x, 0))), edit tally)
  for _ in 0..rounds {
    base = if hand.rng.below(3) == 0 { 1 + hand.rng.below(game.latest()) } else { game.latest() }
    seen = game.replicas[base]
    if seen.lines.is_empty() { break }
    ops = List.filled_by(
      1 + hand.rng.below(2) * hand.rng.below(3),
      _ => hand.vary(hand.meddle(seen), seen),
    )
    game.send(if hand.rng.below(2) == 0 { "owner" } else { "guest" }, base, ops, edit tally)
  }

  game
}

// Returns each operation on each vertex and crease of the copy.
fn Game.every_op(self, seen: Replica) -> List<Op> {
  elsewhere = spot(45, 100)
  var ops = List<Op>()
  for vertex, _ in seen.dots {
    ops.extend([:move_vertex(MoveVertex { vertex, to: elsewhere }), delete_vertex(vertex)])
    if @has_joins { ops.push(join_at(vertex)) }
    if @replicas[@latest()].dots.get(vertex) is some(found) {
      ops.push(:move_vertex(MoveVertex { vertex, to: found.at }))
    }
  }

  for crease, _ in seen.lines {
    lay = move_crease(crease, 0, 95, 45, 100)
    ops.extend([lay, delete_crease(crease), commit([crease])])
    if @has_folds { ops.extend(Fold.all.map(fold => assign([crease], fold))) }
  }

  ops
}

// Tries each of those, from every base. A race that needs one of them in particular is too rare to
// be left to chance.
fn try_every_stale_edit(game: Game, author: Str, edit tally: Tally) {
  for base, seen in game.replicas {
    ops = game.every_op(seen)
    for op in ops {
      var trial = copy game
      trial.send(author, base, [op], edit tally)
    }

    // So is each operation after a join, and before it.
    joints = seen.dots.keys().filter(id => game.has_joins and seen.lines_at(id).size == 2)
    if joints.get(base % max(joints.size, 1)) is some(joint) {
      for index, op in ops {
        var trial = copy game
        pair: List<Op> = [join_at(joint), op]
        trial.send(
          author,
          base,
          if (index + base) % 3 == 0 { pair.reversed() } else { pair },
          edit tally,
        )
      }
    }
  }
}

test "every rule holds after any edits" (style: Style, seed: u32) {
  set_time_limit(120s)
  var tally = Tally {}
  _ = play(Designer(style, :plain, seed), 20, edit tally)
}

test "every rule holds through long sessions, which have conflicts and folded vertices" {
  set_time_limit(120s)
  var tally = Tally {}
  for style in Style.all {
    for seed in 0..3 { _ = play(Designer(style, :plain, u32(seed)), 80, edit tally) }
  }

  expect tally.accepted > 200 and tally.conflicts > 10 and tally.folded_vertices > 100
}

// While the pattern is small, designers keep reaching for the same creases.
test "every rule holds through many short sessions, which are full of races" {
  set_time_limit(120s)
  var tally = Tally {}
  for seed in 0..400 {
    _ = play(Designer(:exact, :plain, u32(seed)), 10, edit tally)
  }

  expect tally.accepted > 2000 and tally.conflicts > 200 and tally.straight_joints > 100
  expect tally.accepted_stale > 1500
}

test "every rule holds while someone reworks a few creases from older and newer bases" {
  set_time_limit(120s)
  var tally = Tally {}
  for seed in 0..300 {
    _ = play(Designer(:reworked, :plain, u32(seed)), 16, edit tally)
  }

  expect tally.straight_after_later_base > 100
}

test "every rule holds for every stale edit of a crease that has been split and merged" {
  set_time_limit(120s)
  var tally = Tally {}
  game = play_alone(u32(each(0..150)), 6, edit tally)
  for author in ["owner", "guest"] { try_every_stale_edit(game, author, edit tally) }
}

test "every rule holds for every stale edit after any merges" (seed: u32, is_owner: Bool) {
  set_time_limit(120s)
  var tally = Tally {}
  game = play_alone(seed, 14, edit tally)
  try_every_stale_edit(game, if is_owner { "owner" } else { "guest" }, edit tally)
}

test "every rule holds for every stale edit of a crease that two designers have worked on" {
  set_time_limit(120s)
  var tally = Tally {}
  game = play_together(u32(each(0..150)), 6, edit tally)
  for author in ["owner", "guest"] { try_every_stale_edit(game, author, edit tally) }
}

test "every rule holds for every stale edit after any work of two" (seed: u32, is_owner: Bool) {
  set_time_limit(120s)
  var tally = Tally {}
  game = play_together(seed, 10, edit tally)
  try_every_stale_edit(game, if is_owner { "owner" } else { "guest" }, edit tally)
}

// ## With mountains and valleys

test "every rule holds after any edits with folds" (style: Style, seed: u32) {
  set_time_limit(120s)
  var tally = Tally {}
  _ = play(Designer(style, :folds, seed), 20, edit tally)
}

test "every rule holds through many short sessions, which race over folds" {
  set_time_limit(120s)
  var tally = Tally {}
  style = each(Style.exact, Style.reworked)
  for seed in 0..300 { _ = play(Designer(style, :folds, u32(seed)), 12, edit tally) }

  expect tally.accepted > 1500 and tally.assigned_conflicts > 50 and tally.mixed_folds > 0
}

test "every rule holds while designers choose the folds at one vertex" {
  set_time_limit(120s)
  var tally = Tally {}
  for seed in 0..40 { play_star(u32(seed), 40, edit tally) }
  expect tally.accepted > 400 and tally.wrong_counts > 100 and tally.collisions > 20
}

test "every rule holds for every stale edit of a crease whose pieces have had folds" {
  set_time_limit(120s)
  var tally = Tally {}
  seed = u32(each(0..60))
  for game in [
    play_alone(seed, 10, edit tally, has_folds: true),
    play_together(seed, 7, edit tally, has_folds: true),
  ] {
    for author in ["owner", "guest"] { try_every_stale_edit(game, author, edit tally) }
  }
}

test "every rule holds for every stale edit after any work with folds" (
  seed: u32,
  is_alone: Bool,
  is_owner: Bool,
) {
  set_time_limit(120s)
  var tally = Tally {}
  game = if is_alone {
    play_alone(seed, 14, edit tally, has_folds: true)
  } else {
    play_together(seed, 10, edit tally, has_folds: true)
  }

  try_every_stale_edit(game, if is_owner { "owner" } else { "guest" }, edit tally)
}

// ## With joins

test "every rule holds after any edits with joins" (style: Style, seed: u32, has_folds: Bool) {
  set_time_limit(120s)
  var tally = Tally {}
  _ = play(Designer(style, if has_folds { :folds_and_joins } else { :joins }, seed), 20, edit tally)
}

test "every rule holds through many short sessions, which race over joins" {
  set_time_limit(120s)
  var tally = Tally {}
  for seed in 0..400 { _ = play_tidying(u32(seed), 12, edit tally) }
  expect tally.joins > 400 and tally.stale_joins > 20 and tally.conflicts > 100
}

test "every rule holds for every stale edit of a crease that has been cut and joined" {
  set_time_limit(120s)
  var tally = Tally {}
  game = play_tidying(u32(each(0..60)), 5, edit tally)
  for author in ["owner", "guest"] { try_every_stale_edit(game, author, edit tally) }
}

// The three pieces of a crease each get a fold, a commit or neither, and then two are joined.
test "every rule holds for every stale edit after a join of any two pieces" {
  set_time_limit(120s)
  var tally = Tally {}, game = Game { is_exact: true, has_folds: true, has_joins: true }
  game.send("owner", 0, [line(0, 0, 80, 0)], edit tally)
  game.send("owner", 1, [20, 50].map(x => dot(spot(x, 0))), edit tally)
  var work = List<Op>()
  for id in game.session.pattern.creases.all().keys() {
    if each(none, assign([id], :valley), commit([id])) is some(op) { work.push(op) }
  }

  game.send("owner", 2, work, edit tally)
  game.send("guest", 3, [join_at(VertexId(each(4, 5)))], edit tally)
  try_every_stale_edit(game, "owner", edit tally)
}

// Of five creases in a row, some have a fold or a commit. Two designers then cut and join them, and
// one sends joins from before all that. This goes by places on the sheet, and not by any ids.
test "joins leave each crease that their author saw with one fold, and all committed or none" (
  seed: u32,
) {
  set_time_limit(120s)
  var rng = random.new(seed), tally = Tally {}
  var game = Game { is_exact: true, has_folds: true, has_joins: true }
  game.send("owner", 0, [line(0, 0, 100, 0)], edit tally)
  game.send("owner", 1, [20, 40, 60, 80].map(x => dot(spot(x, 0))), edit tally)
  ids = game.session.pattern.creases.all().keys()
  chosen = [0, 1].map(_ => ids.filter(_ => rng.below(4) == 0))
  game.send("owner", 2, [assign(chosen[0], :valley), commit(chosen[1])], edit tally)

  for _ in 0..8 {
    ops = List.filled_by(1 + rng.below(3), _ => match rng.below(4) {
      0 => dot(spot(20 * rng.below(5) + 1 + rng.below(19), 0))
      else => join_at(VertexId(4 + rng.below(4)))
    })

    game.send(if rng.below(3) == 0 { "guest" } else { "owner" }, 3, ops, edit tally)
    creases = game.session.pattern.creases.all().values()
    for x in 0..5 {
      (from, to) = (spot(20 * x, 0).x, spot(20 * x + 20, 0).x)
      parts = creases.filter(it => it.from.at.x < to and it.to.at.x > from)
      expect Set.of(parts.map(it => (it.fold, it.is_committed))).size == 1
    }
  }
}

test "every rule holds for every stale edit after any joins" (seed: u32, is_owner: Bool) {
  set_time_limit(120s)
  var tally = Tally {}
  game = play_tidying(seed, 8, edit tally)
  try_every_stale_edit(game, if is_owner { "owner" } else { "guest" }, edit tally)
}

// ## With news that's kept from one edit to the next

// Plays the game's edits again, and reads on after some of them.
fn news_read_in_steps(game: Game, reader: Str, base: Int, edit rng: random.Rng) -> News {
  var again = Session.new(), kept = News(reader, base)
  for index, (author, request, _) in game.sent {
    _ = again.submit(author, request)
    if again.history.latest >= base and (rng.below(3) > 0 or index == game.sent.size - 1) {
      kept.read_on(again.history, again.pattern)
    }
  }

  kept
}

fn expect_kept_news_to_agree(seed: u32, reader: Str) {
  var tally = Tally {}, rng = random.new(seed)
  game = match seed % 3 {
    0 => play_alone(seed, 14, edit tally, has_folds: true)
    1 => play_together(seed, 10, edit tally, has_folds: true)
    else => play_tidying(seed, 12, edit tally)
  }

  for base, seen in game.replicas {
    kept = news_read_in_steps(game, reader, base, edit rng)
    expect kept.is_for(reader, base, game.latest())
    for op in game.every_op(seen) {
      request = Edit { number: game.session.receipts.next_number(reader), base, ops: [op] }
      var afresh = copy game.session, queued = copy game.session
      expect queued.submit(reader, request, kept: kept) == afresh.submit(reader, request)
      expect queued.history.get(game.latest() + 1) == afresh.history.get(game.latest() + 1)
    }
  }
}

test "news that's read in steps gives every stale edit the same answer and changes" {
  set_time_limit(120s)
  expect_kept_news_to_agree(u32(each(0..45)), each("owner", "guest"))
}

test "news that's read in steps agrees after any work" (seed: u32, is_owner: Bool) {
  set_time_limit(120s)
  expect_kept_news_to_agree(seed, if is_owner { "owner" } else { "guest" })
}

// ## Rare sessions that long searches have found
// A seed only plays its session while the generators draw their numbers in the same order. So each
// is kept with a fingerprint of its edits.

fn fingerprint(game: Game) -> Text {
  edits = game.sent.map(((author, sent, _)) => "{author} {sent.base} {json.encode(sent.ops)}")
  copy codec.hex(sha256.sha256(edits.join("\n"))).first_bytes(6)
}

test "every rule holds in the rare sessions of free editing" {
  (seed, rounds, has_folds, known) = each(
    (104_876, 24, false, "773171"),  // A crossing would pinch two creases into one.
    (408_016, 9, false, "c4b80e"),   // An edit deletes part of a crease, and then lays it.
    (301_583, 18, false, "1f4dd4"),  // A drag merges one crease with part of another.
    // A crease is merged twice, and dragged at an end that it once had.
    (427_194, 9, false, "22c1bd"),
    (510_197, 12, false, "2ae0e4"),  // So is this one.
    (808_031, 15, false, "765b76"),  // A vertex lands on a bent crease that used to end at it.
    (2227, 14, true, "8df7b6"),      // A mountain runs all but along an unassigned crease.
  )
  var tally = Tally {}
  expect fingerprint(
    play(
      Designer(:reworked, if has_folds { :folds } else { :plain }, u32(seed)),
      rounds,
      edit tally,
    )
  ) == known
}

// In each, a drag has merged a crease with part of another, or with one that had been worked on.
test "every rule holds for every stale edit of the rare merges" {
  set_time_limit(120s)
  (seed, rounds, has_folds, known) = each(
    (1324, 14, false, "87306f"),
    (1725, 14, false, "10a948"),
    (2100, 14, false, "325818"),
    (3314, 14, false, "781c0f"),
    (3502, 14, false, "65b955"),
    (5324, 16, false, "cfb40e"),
    (6496, 16, false, "21c43c"),
    (8943, 16, false, "003458"),
    (2462, 16, true, "2baf26"),  // A later drag once hid the one that bent a crease.
  )
  var tally = Tally {}
  game = play_alone(u32(seed), rounds, edit tally, has_folds)
  expect fingerprint(game) == known
  try_every_stale_edit(game, each("owner", "guest"), edit tally)
}

test "every rule holds in the rare sessions of joining" {
  (seed, known) = each(
    (780, "7489bf"),
    (15_488, "f1d174"),
    (38_650, "a8457b"),
    (393_262, "307f55"),
    (96_429_122, "a89716"),
  )
  var tally = Tally {}
  expect fingerprint(play_tidying(u32(seed), 14, edit tally)) == known
}

test "every rule holds for every stale edit of the rare joins" {
  set_time_limit(120s)
  (seed, author, known) = each(
    (5, "guest", "b75517"),
    (961_577_127, "owner", "f02cc0"),
    (2_095_213_144, "owner", "791a52"),
    (2_333_018_289, "guest", "265a8c"),
    (3_873_942_323, "guest", "0c5715"),
    (633_782_290, "owner", "9d51fa"),
    (1539, "guest", "bfb7a3"),
    (2061, "owner", "ad4a70"),
  )
  var tally = Tally {}
  game = play_tidying(u32(seed), 8, edit tally)
  expect fingerprint(game) == known
  try_every_stale_edit(game, author, edit tally)
}
