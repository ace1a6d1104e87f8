// Three designers make random edits from stale copies, and each rule is checked after every one.
// The checks are slow and plain, and use nothing of the server's geometry or its indexes.
import codec
import json
import random
import sha256
import ./client { distance, do_cross, Line, Mark, Replica, squared_distance, turn }
import ./editor { AddCrease, Anchor, MoveCrease, MoveVertex, Op }
import ./expected { Expected, Stroke }
import ./geometry { Coordinate, Point }
import ./helpers { assign, commit, delete_crease, delete_vertex, dot, join_at, line_between }
import ./ids { CreaseId, VertexId }
import ./news { News }
import ./pattern { Change, Fold }
import ./problem { Conflict, Problem }
import ./session { Edit, Session }

// ## The rules

fn expect_same(replica: Replica, session: Session) {
  pattern = session.pattern
  expect pattern.vertices.size() == replica.dots.size
    and pattern.creases.size() == replica.lines.size
  for id, found in replica.dots { expect pattern.vertices.get(id) == found.at }
  for id, line in replica.lines {
    crease = pattern.crease(id)
    expect (crease.from.vertex, crease.to.vertex, crease.is_committed, crease.fold)
      == (line.from, line.to, line.is_committed, line.fold)
    expect (crease.from.at, crease.to.at) == (replica.dots[line.from].at, replica.dots[line.to].at)
  }
}

// A conflict tells of something that was really done to the crease.
fn expect_true(conflict: Conflict, replica: Replica) {
  :crease(id) = conflict.item else return
  stroke = (replica.lines.get(id) else replica.past[id]).stroke()
  mark = Mark { author: conflict.author, revision: conflict.revision, event: conflict.event }
  expect (replica.lines.values() + replica.past.values()).any(
    line => line.lineage.has(stroke)
      and (line.marks.has(mark) or line.joins.any(it => it.mark == mark))
  )
}

fn expect_creases_only_meet_at_vertices(replica: Replica) {
  points = replica.dots.values().map(found => found.at)
  for i, point in points {
    expect points[..i].all(other => distance(point, other) > 100.0)
  }

  ends = replica.lines.values().map(line => (replica.dots[line.from].at, replica.dots[line.to].at))
  for i, (a, b) in ends {
    expect a != b
    for (c, d) in ends[..i] {
      expect (a, b) != (c, d) and (a, b) != (d, c)
      expect not do_cross(a, b, c, d)
    }

    for point in points {
      // A point is between the ends if it sees them at an obtuse angle.
      is_between = squared_distance(point, a) + squared_distance(point, b) < squared_distance(a, b)
      if is_between { expect F64(turn(a, b, point).abs()) / distance(a, b) > 99.0 }
    }
  }
}

// A split can be off the line by the snap distance, and so can its neighbours.
fn Replica.is_straight(self, from: VertexId, joint: VertexId, to: VertexId) -> Bool {
  (a, b) = (@dots[from].at, @dots[to].at)
  F64(turn(a, b, @dots[joint].at).abs()) / distance(a, b) < 1000.0
}

// Returns the vertices that pieces of the crease lead to from this one.
fn Replica.next_along(self, crease: CreaseId, vertex: VertexId) -> List<VertexId> {
  pieces = @lines_at(vertex).map(id => @lines[id]).filter(line => line.lineage.has(crease))
  pieces.map(line => line.far_end(vertex))
}

// Returns the vertices along each part of the crease that leaves this one, for as far as it's
// straight.
fn Replica.straight_parts(self, crease: CreaseId, vertex: VertexId) -> List<List<VertexId>> {
  @next_along(crease, vertex).map(second => {
    var part: List<VertexId> = [vertex, second]
    loop {
      [behind, joint] = part.last_items(2) else never
      ahead = @next_along(crease, joint)
      part.push(
        ahead.first_where(next => not part.has(next) and @is_straight(behind, joint, next))
          else break
      )
    }

    part
  })
}

// An accepted edit, as the rule about bends sees it.
type Drag {
  vertices: List<VertexId>,
  has_seen_more: Bool,
  seen: read Replica,
  before: read Replica,
}

// Each line that the author saw at a dragged vertex runs straight from there, through however many
// pieces, to its end or to another dragged vertex. An author who has worked from a later base may
// have bent it on purpose, but the drag adds no bend to theirs.
fn expect_straight(drag: Drag, after: Replica, edit tally: Tally) {
  for vertex in drag.vertices {
    for crease in drag.seen.lines_at(vertex) {
      // One that had left the vertex isn't dragged, even if the vertex lands on it.
      if drag.before.next_along(crease, vertex).is_empty() { continue }

      were_straight =
        drag.before.straight_parts(crease, vertex).flat_map(part => part[..part.size - 1])
      for part in after.straight_parts(crease, vertex) {
        end = part[part.size - 1]
        is_bent = after.next_along(crease, end).any(next => not part.has(next))
        expect not is_bent
          or drag.vertices.has(end)
          or (drag.has_seen_more and not were_straight.has(end))

        tally.straight_joints += part.size - 2
        if drag.has_seen_more { tally.straight_after_later_base += part.size - 2 }
      }
    }
  }
}

// No line that the author saw is dragged, if someone has drawn over it since.
fn expect_none_drawn_over(drag: Drag, author: Str, base: Int) {
  for id in drag.vertices.flat_map(vertex => drag.before.lines_at(vertex)) {
    line = drag.before.lines[id]
    if not line.lineage.any(crease => drag.seen.lines.has(crease)) { continue }
    for mark in line.marks.filter(it => it.event is :redrawn) {
      expect mark.revision <= base or mark.author == author
    }
  }
}

// A drag that others had already made leaves each line that its author saw at the vertex straight,
// unless something else has moved it.
fn expect_not_bent_by_others(move: MoveVertex, drag: Drag, author: Str, base: Int) {
  MoveVertex { vertex, to } = move
  found = drag.before.dots[vertex]
  if found.at != to { return }
  for crease in drag.seen.lines_at(vertex) {
    lines = drag.before.lines.values().filter(line => line.lineage.has(crease))
    moves =
      lines.flat_map(line => line.marks).filter(it => it.event is :moved and it.revision > base)
    if moves.any(mark => mark.author == author or not found.marks.has(mark)) { continue }
    for part in drag.before.straight_parts(crease, vertex) {
      expect drag.before.next_along(crease, part[part.size - 1]).all(next => part.has(next))
    }
  }
}

// Nothing is left of a line that the author saw at a deleted vertex, unless it has been laid since.
fn expect_no_stub(vertex: VertexId, seen: Replica, after: Replica, base: Int) {
  for crease in seen.lines_at(vertex) {
    family = (after.lines.values() + after.past.values()).filter(line => line.lineage.has(crease))
    was_laid = family.any(line => {
      line.layings.any(it => it.revision > base)
        or line.mergers.any(it => it.mark.revision > base)
        or line.joins.any(
          it => it.mark.revision > base and not it.lineages.all(ids => ids.has(crease))
        )
    })

    expect was_laid or after.lines.all((_, line) => not line.lineage.has(crease))
  }
}

fn is_inside(at: Point) -> Bool { [at.x, at.y].all(it => 0 < it < 1_000_000_000) }

fn bearing(from: Point, to: Point) -> F64 {
  F64(to.x - from.x).atan2(F64(to.y - from.y)).to_degrees()
}

// Returns how far apart the alternating sums of the angles between these bearings are.
fn gap(take bearings: List<F64>) -> F64 {
  bearings.sort_by(each => each)
  var sums = [0.0, 0.0]
  for i, each in bearings {
    sums[i % 2] += (bearings.get(i + 1) else bearings[0] + 360.0) - each
  }

  (sums[0] - sums[1]).abs()
}

// Whether the ticket's rule on numbers allows these folds at a vertex.
fn has_fair_counts(folds: [Fold]) -> Bool {
  [mountains, valleys] =
    [Fold.mountain, Fold.valley].map(fold => folds.count(it => it == fold)) else never
  2 * max(mountains, valleys) <= folds.size + 2
    and (folds.is_empty() or folds.has(:unassigned) or (mountains - valleys).abs() == 2)
}

// Whether creases with these bearings and folds would make the paper pass through itself.
fn collides(rays: [(F64, Fold)], tolerance: F64 = 0.01) -> Bool {
  if rays.any(ray => ray.1 is :unassigned) { return false }
  sorted = rays.sorted_by(ray => ray.0)
  var folds = sorted.map(ray => ray.1)
  var gaps =
    List.filled_by(rays.size, i => (sorted.get(i + 1)?.0 else sorted[0].0 + 360.0) - sorted[i].0)
  var turns = 0
  while folds.size > 2 and turns < folds.size {
    if folds[1] != folds[2] and gaps[1] <= min(gaps[0], gaps[2]) + tolerance {
      gaps = [gaps[0] + gaps[2] - gaps[1]] + gaps[3..]
      folds.remove_range(1, 3)
      turns = 0
    } else {
      gaps = gaps[1..] + gaps[..1]
      folds = folds[1..] + folds[..1]
      turns += 1
    }
  }

  folds.size > 2
}

// Returns how many vertices inside the sheet have committed creases.
fn expect_flat(replica: Replica) -> Int {
  var checked = 0
  for id, centre in replica.dots {
    if not is_inside(centre.at) { continue }
    var rays = List<(F64, Fold)>(), tolerance = 0.010_001
    for _, line in replica.lines {
      if not line.is_committed or (line.from != id and line.to != id) { continue }
      far = replica.dots[if line.from == id { line.to } else { line.from }].at
      rays.push((bearing(centre.at, far), line.fold))

      // A client only sees pieces, and each split may have turned one by rounding both its ends.
      tolerance += F64(2 * line.lineage.size - 1) * 162.0 / distance(centre.at, far)
    }

    expect has_fair_counts(rays.map(ray => ray.1)) and not collides(rays, tolerance)
    bearings = rays.map(ray => ray.0)
    expect bearings.size % 2 == 0 and gap(bearings) < tolerance
    if not bearings.is_empty() { checked += 1 }
  }

  checked
}

// ## What each edit should do

// Whether the point is on the stroke, or would be but for the bends that splitting leaves.
fn Expected.is_on(self, stroke: Stroke, point: Point, slack: F64 = 1000.0) -> Bool {
  (a, b) = (@dots[stroke.from], @dots[stroke.to])
  length = distance(a, b)
  F64(turn(a, b, point).abs()) <= slack * length
    and max(distance(a, point), distance(b, point)) <= length + slack
}

// The pattern is the expected one with its strokes split, and has nothing else.
fn expect_drawn(should: Expected, replica: Replica) {
  places = Map.of(replica.dots.keys(), id => (replica.dots[id].at, id))
  for id, at in should.dots {
    expect places.get(at) is some(found) and (found == id or Int(id) > 1_000_000)
  }

  var unexplained = Set.of(replica.lines.keys()), changed = List<Stroke>()
  for id, stroke in should.strokes {
    if replica.lines.get(id) is some(line)
        and (line.from, line.to, line.is_committed)
          == (stroke.from, stroke.to, stroke.is_committed) {
      unexplained.swap_remove(id)
      continue
    }

    // What's drawn over a committed crease adds nothing, so a new stroke may run along one.
    changed.push(stroke)
    along = replica.lines.keys().filter(piece => {
      line = replica.lines[piece]
      (line.is_committed == stroke.is_committed or stroke.is_new)
        and [line.from, line.to].all(end => should.is_on(stroke, replica.dots[end].at))
    })

    for piece in along {
      if replica.lines[piece].is_committed == stroke.is_committed { unexplained.swap_remove(piece) }
    }

    expect replica.connects(along, places[should.dots[stroke.from]], places[should.dots[stroke.to]])
  }

  expect unexplained.is_empty()
  placed = Set.of(should.dots.values())
  for at, _ in places {
    expect placed.has(at) or changed.count(stroke => should.is_on(stroke, at)) >= 2
  }
}

// Each line keeps the mountain or valley of the stroke that it's a piece of, and otherwise has that
// of any new stroke that covers it. Only on an exact grid is it certain which ones do.
fn expect_folds(should: Expected, replica: Replica, is_exact: Bool) {
  drawn = should.strokes.values().filter(stroke => stroke.is_new)
  for _, line in replica.lines {
    ends = [line.from, line.to].map(end => replica.dots[end].at)
    kept = line.lineage.filter_map(id => should.strokes.get(should.laid_as.get(id) else id)?.fold)
    near = drawn.filter(stroke => ends.all(end => should.is_on(stroke, end)))
    expect kept.has(line.fold) or near.any(stroke => stroke.fold == line.fold)

    over =
      near.filter(stroke => is_exact and ends.all(end => should.is_on(stroke, end, slack: 5.0)))
    expect (kept + over.map(it => it.fold)).all(fold => fold == line.fold or fold is :unassigned)
  }
}

fn Replica.connects(self, lines: [CreaseId], from: VertexId, to: VertexId) -> Bool {
  var reached: List<VertexId> = [from], done = 0
  while reached.get(done) is some(vertex) {
    for id in lines {
      if @lines[id].ends_at(vertex) { reached.push_unique(@lines[id].far_end(vertex)) }
    }

    done += 1
  }

  reached.has(to)
}

// Whether the expected pattern really has this problem. Where things are about as far apart as the
// snap distance, splitting can also cause one, so this is only asked of an exact grid.
fn Expected.has(self, problem: Problem) -> Bool {
  match problem {
    :too_close(place) => @dots.count((_, at) => distance(at, place.at) <= 100.0) > 1
    :overlap(place) => {
      existing = @strokes.values().filter(stroke => not stroke.is_new and @is_on(stroke, place.at))

      // A crossing adds a vertex, which can pinch two creases that leave at a very fine angle.
      vertices = @dots.values() + existing.flat_map(stroke => @crossings(stroke))
      vertices.any(at => at != place.at and existing.count(stroke => @is_on(stroke, at)) > 1)
    }
    :odd_creases(odd) =>
      is_inside(odd.at) and @bearings(odd.at).size == odd.count and odd.count % 2 == 1
    :unequal_angles(unequal) => is_inside(unequal.at) and gap(@bearings(unequal.at)) > 0.009
    :wrong_fold_count(wrong) => {
      folds = @rays(wrong.at).map(ray => ray.1)
      is_inside(wrong.at)
        and not has_fair_counts(folds)
        and wrong.mountains == folds.count(it => it is :mountain)
        and wrong.valleys == folds.count(it => it is :valley)
    }
    :paper_collides(collision) => {
      rays = @rays(collision.at)
      is_inside(collision.at) and has_fair_counts(rays.map(ray => ray.1)) and collides(rays)
    }
    :mixed_folds(place) => {
      there = @strokes.values().filter(stroke => @is_on(stroke, place.at))
      there.any(
        drawn => drawn.is_new and there.any(under => {
          [drawn.fold, under.fold].has(:mountain) and [drawn.fold, under.fold].has(:valley)
        })
      )
    }
    else => false
  }
}

// Returns where other strokes cross this one.
fn Expected.crossings(self, stroke: Stroke) -> List<Point> {
  (a, b) = (@dots[stroke.from], @dots[stroke.to])
  @strokes.filter_map((_, other) => {
    (c, d) = (@dots[other.from], @dots[other.to])
    if not do_cross(a, b, c, d) { return none }
    part = F64(turn(c, d, a)) / (F64(turn(c, d, a)) - F64(turn(c, d, b)))
    [x, y] = [(a.x, b.x), (a.y, b.y)].map(((from, to)) => {
      (F64(from) + part * F64(to - from)).round().to_int_clamped(0, 1_000_000_000)
    }) else never

    Point { x, y }
  })
}

// Returns the directions in which committed strokes leave the point.
fn Expected.bearings(self, at: Point) -> List<F64> { @rays(at).map(ray => ray.0) }

// The same, with their folds. An unassigned one has that of any line that's drawn over it there.
fn Expected.rays(self, at: Point) -> List<(F64, Fold)> {
  leaving = @strokes.values().filter(stroke => @is_on(stroke, at)).flat_map(stroke => {
    [@dots[stroke.from], @dots[stroke.to]]
      .filter(end => end != at)
      .map(end => (bearing(at, end), stroke))
  })

  leaving.filter(it => it.1.is_committed).map(((way, _)) => {
    along = leaving.filter(it => (it.0 - way).to_radians().cos() > 0.999_999_999)
    (way, along.map(it => it.1.fold).first_where(fold => fold is not :unassigned) else :unassigned)
  })
}

fn expect_fair(problem: Problem, should: Expected, before: Replica, is_exact: Bool) {
  if problem is :conflict(conflict) and should.excuses.has(conflict) { return }
  if not should.conflicts.is_empty() {
    expect problem is :conflict(conflict) and should.conflicts.has(conflict)
  } else if should.mistake is some(:unknown(_)) {
    expect problem is :unknown(_)
  } else if not should.mixed.is_empty() {
    expect problem is :mixed_folds(place)
      and should.mixed.any(id => { before.middle(before.lines[id]) == place.at })
  } else if should.mistake is some(mistake) {
    expect problem == mistake
  } else {
    expect problem is :too_close(_) | :overlap(_) | :odd_creases(_) | :unequal_angles(_)
      or problem is :mixed_folds(_) | :wrong_fold_count(_) | :paper_collides(_)
    expect should.has(problem) or not is_exact
  }
}

// ## Random edits

// Points are on a grid of 7 by 7, so that they often line up, and may be off by up to `jitter`.
type Designer {
  rng: random.Rng,
  spacing: Int,
  jitter: Int,
  is_reworking: Bool,
  has_folds: Bool = false,
  has_joins: Bool = false,
}

fn Designer.coordinate(edit self) -> Int {
  min(@rng.below(7) * @spacing + @rng.below(@jitter + 1), 1_000_000_000)
}

fn Designer.point(edit self) -> Point { Point { x: @coordinate(), y: @coordinate() } }

fn Designer.anchor(edit self, seen: Replica) -> Anchor {
  if @rng.below(2) == 0 and @rng.choice(seen.dots.keys()) is some(id) { return :vertex(id) }
  :at(@point())
}

fn Designer.op(edit self, seen: Replica) -> Op {
  edge_to_edge = if @rng.below(2) == 0 {
    line_between(
      :at(Point { x: 0, y: @coordinate() }),
      :at(Point { x: 1_000_000_000, y: @coordinate() }),
    )
  } else {
    line_between(
      :at(Point { x: @coordinate(), y: 0 }),
      :at(Point { x: @coordinate(), y: 1_000_000_000 }),
    )
  }

  vertex = @rng.choice(seen.dots.keys()) else return edge_to_edge
  crease = @rng.choice(seen.lines.keys()) else return edge_to_edge
  if @is_reworking { return @rework(seen, crease) }
  match @rng.below(14) {
    0 => dot(@point())
    1 => :move_vertex(MoveVertex { vertex, to: @point() })
    2 => delete_vertex(vertex)
    3 => line_between(@anchor(seen), @anchor(seen))
    4 => :move_crease(MoveCrease { crease, from: @anchor(seen), to: @anchor(seen) })
    5 => delete_crease(crease)
    6 => commit([crease])
    7 | 8 =>
      commit(seen.lines.keys().filter(id => seen.lines[id].stroke() == seen.lines[crease].stroke()))
    9 | 10 => @slide(seen, seen.lines[crease])
    11 => line_between(:at(seen.dots[seen.lines[crease].to].at), :vertex(seen.lines[crease].from))
    else => edge_to_edge
  }
}

// Returns the operation as it is, unless this designer uses folds. Then it may be an assignment
// instead, and a line may have a fold.
fn Designer.with_folds(edit self, op: Op, seen: Replica) -> Op {
  if not @has_folds { return op }
  fold = Fold.all[@rng.below(3)]
  if @rng.below(3) == 0 and @rng.choice(seen.lines.keys()) is some(id) { return assign([id], fold) }
  if op is :add_crease(add) and @rng.below(4) > 0 {
    :add_crease(AddCrease { ..add, fold })
  } else {
    op
  }
}

// Returns the operation as it is, unless this designer joins. Then it may be a join instead, mostly
// at a vertex with two creases, or a line that carries a crease on past its end.
fn Designer.with_joins(edit self, op: Op, seen: Replica) -> Op {
  if not @has_joins { return op }
  joints = seen.dots.keys().filter(id => seen.lines_at(id).size == 2)
  match @rng.below(16) {
    0..=4 => join_at(@rng.choice(joints) else return op)
    5 => join_at(@rng.choice(seen.dots.keys()) else return op)
    6 => {
      line = seen.lines[@rng.choice(seen.lines.keys()) else return op]
      (a, b) = (seen.dots[line.from].at, seen.dots[line.to].at)
      x = Coordinate.of(b.x + (b.x - a.x) / 4) else return op
      y = Coordinate.of(b.y + (b.y - a.y) / 4) else return op
      line_between(:vertex(line.to), :at(Point { x, y }))
    }
    else => op
  }
}

// Works on the creases that there are, so that they're split, laid and dragged over and over.
fn Designer.rework(edit self, seen: Replica, crease: CreaseId) -> Op {
  line = seen.lines[crease]
  middle = seen.middle(line)
  match @rng.below(14) {
    0..=3 => dot(middle)
    4 => :move_crease(MoveCrease { crease, from: :vertex(line.to), to: :vertex(line.from) })
    5 => :move_crease(MoveCrease { crease, from: :vertex(line.from), to: @anchor(seen) })
    6 => :move_crease(MoveCrease { crease, from: @anchor(seen), to: @anchor(seen) })
    7 => :move_vertex(MoveVertex { vertex: line.to, to: middle })
    8 => commit([crease])
    9 => if @rng.below(2) == 0 { delete_crease(crease) } else { delete_vertex(line.to) }
    else => @slide(seen, line)
  }
}

// Reworks a crease too, but more often draws over it, commits it or cuts a piece off.
fn Designer.meddle(edit self, seen: Replica) -> Op {
  crease = @rng.choice(seen.lines.keys()) else panic("there's no crease")
  line = seen.lines[crease]
  match @rng.below(12) {
    0..=2 => dot(seen.middle(line))
    3 => line_between(:vertex(line.from), :at(seen.middle(line)))
    4 => line_between(:vertex(line.to), :vertex(line.from))
    5 => commit([crease])
    6 if seen.lines.size > 1 => if @rng.below(2) == 0 {
      delete_crease(crease)
    } else {
      delete_vertex(line.from)
    }
    else => @rework(seen, crease)
  }
}

fn Replica.middle(self, line: Line) -> Point {
  (a, b) = (@dots[line.from].at, @dots[line.to].at)
  Point { x: (a.x + b.x) / 2, y: (a.y + b.y) / 2 }
}

// Drags an end of the line. One that's on the sheet's edge stays there, so it still folds flat.
fn Designer.slide(edit self, seen: Replica, line: Line) -> Op {
  vertex = if @rng.below(2) == 0 { line.from } else { line.to }
  at = seen.dots[vertex].at
  to = if at.x == 0 or at.x == 1_000_000_000 {
    Point { x: at.x, y: @coordinate() }
  } else {
    Point { x: @coordinate(), y: at.y }
  }

  :move_vertex(MoveVertex { vertex, to })
}

// What a run came across, to show that the rules were put to the test.
data Tally {
  accepted: Int = 0,
  conflicts: Int = 0,
  folded_vertices: Int = 0,
  straight_joints: Int = 0,
  straight_after_later_base: Int = 0,
  accepted_stale: Int = 0,
  assigned_conflicts: Int = 0,
  mixed_folds: Int = 0,
  wrong_counts: Int = 0,
  collisions: Int = 0,
  joins: Int = 0,
  stale_joins: Int = 0,
}

// The server's state, the model's copy at each revision, and every edit that has been sent.
type Game {
  is_exact: Bool,
  has_folds: Bool = false,
  has_joins: Bool = false,
  session: Session = Session.new(),
  replicas: List<Replica> = [Replica {}],
  sent: List<(Text, Edit, session.Answer)> = [],
}

fn Game.latest(self) -> Int { @replicas.size - 1 }

// Sends an edit, and checks its answer and the pattern that it leaves.
fn Game.send(edit self, author: Str, base: Int, ops: List<Op>, edit tally: Tally) {
  latest = @latest()
  request = Edit { number: @session.receipts.next_number(author), base, ops }
  should = expected.of(ops, author, base, @replicas)
  answer = @session.submit(author, request)
  @sent.push((author, request, answer))

  if answer is :handled(:rejected(problem)) {
    expect_fair(problem, should, @replicas[latest], @is_exact)
  }

  match answer {
    :handled(:accepted(revision)) => {
      expect should.conflicts.is_empty() and should.mistake is none
      var replica = copy @replicas[latest]
      for op in ops {
        if op is :commit(named) {
          replica.approve(named.creases, Mark { author, revision, event: :committed })
        }

        if op is :assign(named) {
          replica.approve(named.creases, Mark { author, revision, event: :assigned })
        }
      }

      for pieces in should.straightened { replica.merge(pieces, author, revision) }
      changes = (@session.history.get(revision) else panic("no revision")).changes.value
      undone = replica.follow_all(changes, should.joined_at, author, revision)
      expect undone.all(mark => mark.revision <= base or mark.author == author)
      tally.joins += should.joined_at.size
      if base < latest { tally.stale_joins += should.joined_at.size }

      drag = Drag {
        vertices: changes.filter_map(it => if it is :vertex_moved(moved) {
          moved.vertex
        } else {
          none
        }),
        has_seen_more: @sent.any(
          ((sender, earlier, _)) => sender == author and earlier.base > base
        ),
        seen: @replicas[base],
        before: @replicas[latest],
      }

      expect_straight(drag, replica, edit tally)
      expect_none_drawn_over(drag, author, base)
      for op in ops {
        if op is :move_vertex(move) { expect_not_bent_by_others(move, drag, author, base) }
        if op is :delete_vertex(delete) { expect_no_stub(delete.vertex, drag.seen, replica, base) }
      }

      expect_drawn(should, replica)
      expect_folds(should, replica, @is_exact)
      expect_creases_only_meet_at_vertices(replica)
      tally.folded_vertices += expect_flat(replica)
      tally.accepted += 1
      if base < latest { tally.accepted_stale += 1 }
      @replicas.push(replica)
    }
    :handled(:rejected(:conflict(conflict))) => {
      expect conflict.revision > base
      expect_true(conflict, @replicas[latest])
      if conflict.event is :deleted { @expect_deleted(conflict) }
      tally.conflicts += 1
      if conflict.event is :assigned { tally.assigned_conflicts += 1 }
    }
    :handled(:rejected(:unknown(subject))) => {
      expect ops[..ops.size - 1].any(op => op is :delete_vertex(_) | :delete_crease(_) | :join(_))
      expect ops[1..].any(op => op.items().has(subject.item))
    }
    :handled(:rejected(:mixed_folds(_))) => tally.mixed_folds += 1
    :handled(:rejected(:wrong_fold_count(_))) => tally.wrong_counts += 1
    :handled(:rejected(:paper_collides(_))) => tally.collisions += 1
    :handled(:rejected(problem)) => expect problem is not :too_large
    :skipped(_) => panic("it has the next number")
  }
}

// Returns the marks of the work that a revision undid or approved. A join's changes are found by
// its vertex, which is deleted last. It doesn't matter to a join who had once drawn through that.
fn Replica.follow_all(
  edit self,
  changes: [Change],
  joined_at: [VertexId],
  author: Str,
  revision: Int,
) -> List<Mark> {
  starts = joined_at.map(vertex => {
    end = changes.find_where(it => it is :vertex_deleted(deleted) and deleted.vertex == vertex)
      else panic("the vertex is still there")
    changes[..end].find_last_where(it => it is :crease_deleted(_)) else panic("both creases are")
  })

  var undone = List<Mark>()
  for index, change in changes {
    if starts.has(index) {
      [:crease_deleted(gone), :crease_moved(kept), ..] =
        changes[index..] else panic("no crease is kept")
      undone.append(@join(gone.crease, kept, author, revision))
    } else if not starts.has(index - 1) {
      is_join = change is :vertex_deleted(deleted) and joined_at.has(deleted.vertex)
      marks = @follow(change, author, revision)
      undone.append(marks.filter(it => not (is_join and it.event is :joined)))
    }
  }

  undone
}

// If any of a crease is left, it's only said to have been deleted by an edit that asked to delete.
// Laying pieces whole deletes them too, and then what's left may be a part that was joined away.
fn Game.expect_deleted(self, conflict: Conflict) {
  :crease(id) = conflict.item else return
  (_, blamed, _) = @sent.first_where(it => it.2 == :handled(:accepted(conflict.revision)))
    else panic("no edit made that revision")
  has_laid = blamed.ops.any(op => op is :move_crease(_))
  expect blamed.ops.any(op => op is :delete_vertex(_) | :delete_crease(_))
    or @replicas[@latest()].lines.all((_, line) => {
      not line.lineage.has(id) or (has_laid and not line.joins.is_empty())
    })
}

fn play(take designer: Designer, rounds: Int, edit tally: Tally) -> Game {
  var game = Game { is_exact: designer.jitter == 0 }
  for _ in 0..rounds {
    // Someone who does most of the reworking is seldom stopped by a conflict.
    is_main = designer.is_reworking and designer.rng.below(4) > 0
    author = "designer-{if is_main { 0 } else { designer.rng.below(3) }}"
    base = max(game.latest() - designer.rng.below(6), 0)
    count = 1 + designer.rng.below(if designer.is_reworking { 3 } else { 2 })
    seen = game.replicas[base]
    ops = List.filled_by(
      count,
      _ => designer.with_joins(designer.with_folds(designer.op(seen), seen), seen),
    )
    game.send(author, base, ops, edit tally)

    (sender, earlier, first_answer) = game.sent[designer.rng.below(game.sent.size)]
    expect game.session.submit(sender, earlier) == first_answer
    expect_same(game.replicas[game.latest()], game.session)
  }

  game
}

// One designer splits, commits and drags a crease from older and newer bases, which keeps merging
// its pieces. It starts along the sheet's edge, where a piece can be committed by itself.
fn play_alone(seed: u32, rounds: Int, edit tally: Tally, has_folds: Bool = false) -> Game {
  var game = Game { is_exact: true, has_folds }, owner = designer(:reworked, seed, has_folds)
  game.send("owner", 0, [helpers.line(0, 0, 100, 0)], edit tally)
  game.send("owner", 1, [dot(helpers.spot(50, 0))], edit tally)
  for _ in 0..rounds {
    base = if owner.rng.below(3) == 0 { 1 + owner.rng.below(game.latest()) } else { game.latest() }
    seen = game.replicas[base]
    crease = owner.rng.choice(seen.lines.keys()) else break
    op = match owner.rng.below(8) {
      0 => owner.rework(seen, crease)
      _ if base < game.latest() => owner.slide(seen, seen.lines[crease])
      1..=5 => commit([crease])
      else => dot(seen.middle(seen.lines[crease]))
    }

    game.send("owner", base, [owner.with_folds(op, seen)], edit tally)
  }

  game
}

// Two designers do everything that can be done to one crease, mostly from the latest base.
fn play_together(seed: u32, rounds: Int, edit tally: Tally, has_folds: Bool = false) -> Game {
  var game = Game { is_exact: true, has_folds }, hand = designer(:reworked, seed, has_folds)
  game.send("owner", 0, [helpers.line(0, 0, 100, 0), dot(helpers.spot(0, 70))], edit tally)
  for _ in 0..rounds {
    base = if hand.rng.below(4) == 0 { 1 + hand.rng.below(game.latest()) } else { game.latest() }
    seen = game.replicas[base]
    if seen.lines.is_empty() { break }
    ops = List.filled_by(
      if hand.rng.below(4) == 0 { 2 } else { 1 },
      _ => hand.with_folds(hand.meddle(seen), seen),
    )
    game.send(if hand.rng.below(4) == 0 { "owner" } else { "guest" }, base, ops, edit tally)
  }

  game
}

// Two designers choose the folds of eight committed creases that meet in the middle, by assigning
// them and by drawing over them. Now and then they delete two.
fn play_star(seed: u32, rounds: Int, edit tally: Tally) {
  var game = Game { is_exact: true }, hand = designer(:exact, seed, has_folds: true)
  ends = [(100, 50), (100, 75), (100, 100), (0, 100), (0, 50), (0, 0), (100, 0), (100, 25)]
  game.send("owner", 0, ends.map(((x, y)) => helpers.line(50, 50, x, y)), edit tally)
  game.send("owner", 1, [helpers.commit_all(game.session.pattern)], edit tally)
  for _ in 0..rounds {
    base = max(game.latest() - hand.rng.below(2), 2)
    seen = game.replicas[base]
    ops = List.filled_by(2, _ => {
      crease = hand.rng.choice(seen.lines.keys()) else panic("the star is never all deleted")
      line = seen.lines[crease]
      fold = Fold.all[hand.rng.below(2)]
      match hand.rng.below(6) {
        0 if seen.lines.size > 4 => delete_crease(crease)
        1 => Op.add_crease(AddCrease { from: :vertex(line.from), to: :vertex(line.to), fold })
        else => assign([crease], fold)
      }
    })

    game.send("designer-{hand.rng.below(2)}", base, ops, edit tally)
  }
}

// Two designers cut a crease, join it up again and do all else to it, often from stale bases.
fn play_tidying(seed: u32, rounds: Int, edit tally: Tally) -> Game {
  var game = Game { is_exact: true, has_folds: seed % 2 == 0, has_joins: true }
  var hand = Designer { ..designer(:reworked, seed, game.has_folds), has_joins: true }
  game.send("owner", 0, [helpers.line(0, 0, 80, 0), dot(helpers.spot(0, 70))], edit tally)
  game.send("owner", 1, [20, 50].map(x => dot(helpers.spot(x, 0))), edit tally)
  for _ in 0..rounds {
    base = if hand.rng.below(3) == 0 { 1 + hand.rng.below(game.latest()) } else { game.latest() }
    seen = game.replicas[base]
    if seen.lines.is_empty() { break }
    ops = List.filled_by(
      1 + hand.rng.below(2) * hand.rng.below(3),
      _ => hand.with_joins(hand.with_folds(hand.meddle(seen), seen), seen),
    )
    game.send(if hand.rng.below(2) == 0 { "owner" } else { "guest" }, base, ops, edit tally)
  }

  game
}

// Returns each operation on each vertex and crease of the copy.
fn Game.every_op(self, seen: Replica) -> List<Op> {
  elsewhere = helpers.spot(45, 100)
  var ops = List<Op>()
  for vertex, _ in seen.dots {
    ops.extend([:move_vertex(MoveVertex { vertex, to: elsewhere }), delete_vertex(vertex)])
    if @has_joins { ops.push(join_at(vertex)) }
    if @replicas[@latest()].dots.get(vertex) is some(found) {
      ops.push(:move_vertex(MoveVertex { vertex, to: found.at }))
    }
  }

  for crease, _ in seen.lines {
    lay = helpers.move_crease(crease, 0, 95, 45, 100)
    ops.extend([lay, delete_crease(crease), commit([crease])])
    if @has_folds { ops.extend(Fold.all.map(fold => assign([crease], fold))) }
  }

  ops
}

// Tries each of those, from every base. A race that needs one of them in particular is too rare to
// be left to chance.
fn try_every_stale_edit(game: Game, author: Str, edit tally: Tally) {
  for base, seen in game.replicas {
    ops = game.every_op(seen)
    for op in ops {
      var trial = copy game
      trial.send(author, base, [op], edit tally)
    }

    // So is each operation after a join, and before it.
    joints = seen.dots.keys().filter(id => game.has_joins and seen.lines_at(id).size == 2)
    if joints.get(base % max(joints.size, 1)) is some(joint) {
      for index, op in ops {
        var trial = copy game
        pair: List<Op> = [join_at(joint), op]
        trial.send(
          author,
          base,
          if (index + base) % 3 == 0 { pair.reversed() } else { pair },
          edit tally,
        )
      }
    }
  }
}

// With a small spacing or some jitter, things are about as far apart as the snap distance.
type Style = exact | nearly_aligned | crowded | reworked

fn designer(style: Style, seed: u32, has_folds: Bool = false) -> Designer {
  (spacing, jitter) = match style {
    :exact | :reworked => (166_666_667, 0)
    :nearly_aligned => (166_666_667, 250)
    :crowded => (150, 60)
  }

  Designer { rng: random.new(seed), spacing, jitter, is_reworking: style is :reworked, has_folds }
}

test "every rule holds after any edits" (style: Style, seed: u32) {
  set_time_limit(120s)
  var tally = Tally {}
  _ = play(designer(style, seed), 20, edit tally)
}

test "every rule holds through long sessions, which have conflicts and folded vertices" {
  set_time_limit(120s)
  var tally = Tally {}
  for style in Style.all {
    for seed in 0..3 { _ = play(designer(style, u32(seed)), 80, edit tally) }
  }

  expect tally.accepted > 200 and tally.conflicts > 10 and tally.folded_vertices > 100
}

// While the pattern is small, designers keep reaching for the same creases.
test "every rule holds through many short sessions, which are full of races" {
  set_time_limit(120s)
  var tally = Tally {}
  for seed in 0..400 { _ = play(designer(:exact, u32(seed)), 10, edit tally) }
  expect tally.accepted > 2000 and tally.conflicts > 200 and tally.straight_joints > 100
  expect tally.accepted_stale > 1500
}

test "every rule holds while someone reworks a few creases from older and newer bases" {
  set_time_limit(120s)
  var tally = Tally {}
  for seed in 0..300 { _ = play(designer(:reworked, u32(seed)), 16, edit tally) }
  expect tally.straight_after_later_base > 100
}

test "every rule holds for every stale edit of a crease that has been split and merged" {
  set_time_limit(120s)
  var tally = Tally {}
  game = play_alone(u32(each(0..150)), 6, edit tally)
  for author in ["owner", "guest"] { try_every_stale_edit(game, author, edit tally) }
}

test "every rule holds for every stale edit after any merges" (seed: u32, is_owner: Bool) {
  set_time_limit(120s)
  var tally = Tally {}
  game = play_alone(seed, 14, edit tally)
  try_every_stale_edit(game, if is_owner { "owner" } else { "guest" }, edit tally)
}

test "every rule holds for every stale edit of a crease that two designers have worked on" {
  set_time_limit(120s)
  var tally = Tally {}
  game = play_together(u32(each(0..150)), 6, edit tally)
  for author in ["owner", "guest"] { try_every_stale_edit(game, author, edit tally) }
}

test "every rule holds for every stale edit after any work of two" (seed: u32, is_owner: Bool) {
  set_time_limit(120s)
  var tally = Tally {}
  game = play_together(seed, 10, edit tally)
  try_every_stale_edit(game, if is_owner { "owner" } else { "guest" }, edit tally)
}

// ## With mountains and valleys

test "every rule holds after any edits with folds" (style: Style, seed: u32) {
  set_time_limit(120s)
  var tally = Tally {}
  _ = play(designer(style, seed, has_folds: true), 20, edit tally)
}

test "every rule holds through many short sessions, which race over folds" {
  set_time_limit(120s)
  var tally = Tally {}
  style = each(Style.exact, Style.reworked)
  for seed in 0..300 {
    _ = play(designer(style, u32(seed), has_folds: true), 12, edit tally)
  }

  expect tally.accepted > 1500 and tally.assigned_conflicts > 50 and tally.mixed_folds > 0
}

test "every rule holds while designers choose the folds at one vertex" {
  set_time_limit(120s)
  var tally = Tally {}
  for seed in 0..40 { play_star(u32(seed), 40, edit tally) }
  expect tally.accepted > 400 and tally.wrong_counts > 100 and tally.collisions > 20
}

test "every rule holds for every stale edit of a crease whose pieces have had folds" {
  set_time_limit(120s)
  var tally = Tally {}
  seed = u32(each(0..60))
  for game in [
    play_alone(seed, 10, edit tally, has_folds: true),
    play_together(seed, 7, edit tally, has_folds: true),
  ] {
    for author in ["owner", "guest"] { try_every_stale_edit(game, author, edit tally) }
  }
}

test "every rule holds for every stale edit after any work with folds" (
  seed: u32,
  is_alone: Bool,
  is_owner: Bool,
) {
  set_time_limit(120s)
  var tally = Tally {}
  game = if is_alone {
    play_alone(seed, 14, edit tally, has_folds: true)
  } else {
    play_together(seed, 10, edit tally, has_folds: true)
  }

  try_every_stale_edit(game, if is_owner { "owner" } else { "guest" }, edit tally)
}

// ## With joins

test "every rule holds after any edits with joins" (style: Style, seed: u32, has_folds: Bool) {
  set_time_limit(120s)
  var tally = Tally {}
  _ = play(Designer { ..designer(style, seed, has_folds), has_joins: true }, 20, edit tally)
}

test "every rule holds through many short sessions, which race over joins" {
  set_time_limit(120s)
  var tally = Tally {}
  for seed in 0..400 { _ = play_tidying(u32(seed), 12, edit tally) }
  expect tally.joins > 400 and tally.stale_joins > 20 and tally.conflicts > 100
}

test "every rule holds for every stale edit of a crease that has been cut and joined" {
  set_time_limit(120s)
  var tally = Tally {}
  game = play_tidying(u32(each(0..60)), 5, edit tally)
  for author in ["owner", "guest"] { try_every_stale_edit(game, author, edit tally) }
}

// The three pieces of a crease each get a fold, a commit or neither, and then two are joined.
test "every rule holds for every stale edit after a join of any two pieces" {
  set_time_limit(120s)
  var tally = Tally {}, game = Game { is_exact: true, has_folds: true, has_joins: true }
  game.send("owner", 0, [helpers.line(0, 0, 80, 0)], edit tally)
  game.send("owner", 1, [20, 50].map(x => dot(helpers.spot(x, 0))), edit tally)
  var work = List<Op>()
  for id in game.session.pattern.creases.all().keys() {
    if each(none, assign([id], :valley), commit([id])) is some(op) { work.push(op) }
  }

  game.send("owner", 2, work, edit tally)
  game.send("guest", 3, [join_at(VertexId(each(4, 5)))], edit tally)
  try_every_stale_edit(game, "owner", edit tally)
}

// Of five creases in a row, some have a fold or a commit. Two designers then cut and join them, and
// one sends joins from before all that. This goes by places on the sheet, and not by any ids.
test "joins leave each crease that their author saw with one fold, and all committed or none" (
  seed: u32,
) {
  set_time_limit(120s)
  var rng = random.new(seed), tally = Tally {}
  var game = Game { is_exact: true, has_folds: true, has_joins: true }
  game.send("owner", 0, [helpers.line(0, 0, 100, 0)], edit tally)
  game.send("owner", 1, [20, 40, 60, 80].map(x => dot(helpers.spot(x, 0))), edit tally)
  ids = game.session.pattern.creases.all().keys()
  chosen = [0, 1].map(_ => ids.filter(_ => rng.below(4) == 0))
  game.send("owner", 2, [assign(chosen[0], :valley), commit(chosen[1])], edit tally)

  for _ in 0..8 {
    ops = List.filled_by(1 + rng.below(3), _ => match rng.below(4) {
      0 => dot(helpers.spot(20 * rng.below(5) + 1 + rng.below(19), 0))
      else => join_at(VertexId(4 + rng.below(4)))
    })

    game.send(if rng.below(3) == 0 { "guest" } else { "owner" }, 3, ops, edit tally)
    creases = game.session.pattern.creases.all().values()
    for x in 0..5 {
      (from, to) = (helpers.spot(20 * x, 0).x, helpers.spot(20 * x + 20, 0).x)
      parts = creases.filter(it => it.from.at.x < to and it.to.at.x > from)
      expect Set.of(parts.map(it => (it.fold, it.is_committed))).size == 1
    }
  }
}

test "every rule holds for every stale edit after any joins" (seed: u32, is_owner: Bool) {
  set_time_limit(120s)
  var tally = Tally {}
  game = play_tidying(seed, 8, edit tally)
  try_every_stale_edit(game, if is_owner { "owner" } else { "guest" }, edit tally)
}

// ## With news that's kept from one edit to the next

// Plays the game's edits again, and reads on after some of them.
fn news_read_in_steps(game: Game, reader: Str, base: Int, edit rng: random.Rng) -> News {
  var again = Session.new(), kept = News(reader, base)
  for index, (author, request, _) in game.sent {
    _ = again.submit(author, request)
    if again.history.latest >= base and (rng.below(3) > 0 or index == game.sent.size - 1) {
      kept.read_on(again.history, again.pattern)
    }
  }

  kept
}

fn expect_kept_news_to_agree(seed: u32, reader: Str) {
  var tally = Tally {}, rng = random.new(seed)
  game = match seed % 3 {
    0 => play_alone(seed, 14, edit tally, has_folds: true)
    1 => play_together(seed, 10, edit tally, has_folds: true)
    else => play_tidying(seed, 12, edit tally)
  }

  for base, seen in game.replicas {
    kept = news_read_in_steps(game, reader, base, edit rng)
    expect kept.is_for(reader, base, game.latest())
    for op in game.every_op(seen) {
      request = Edit { number: game.session.receipts.next_number(reader), base, ops: [op] }
      var afresh = copy game.session, queued = copy game.session
      expect queued.submit(reader, request, kept: kept) == afresh.submit(reader, request)
      expect queued.history.get(game.latest() + 1) == afresh.history.get(game.latest() + 1)
    }
  }
}

test "news that's read in steps gives every stale edit the same answer and changes" {
  set_time_limit(120s)
  expect_kept_news_to_agree(u32(each(0..45)), each("owner", "guest"))
}

test "news that's read in steps agrees after any work" (seed: u32, is_owner: Bool) {
  set_time_limit(120s)
  expect_kept_news_to_agree(seed, if is_owner { "owner" } else { "guest" })
}

// ## Rare sessions that long searches have found
// A seed only plays its session while the generators draw their numbers in the same order. So each
// is kept with a fingerprint of its edits.

fn fingerprint(game: Game) -> Text {
  edits = game.sent.map(((author, sent, _)) => "{author} {sent.base} {json.encode(sent.ops)}")
  copy codec.hex(sha256.sha256(edits.join("\n"))).first_bytes(6)
}

test "every rule holds in the rare sessions of free editing" {
  (seed, rounds, has_folds, known) = each(
    (104_876, 24, false, "773171"),  // A crossing would pinch two creases into one.
    (408_016, 9, false, "c4b80e"),   // An edit deletes part of a crease, and then lays it.
    (301_583, 18, false, "1f4dd4"),  // A drag merges one crease with part of another.
    // A crease is merged twice, and dragged at an end that it once had.
    (427_194, 9, false, "22c1bd"),
    (510_197, 12, false, "2ae0e4"),  // So is this one.
    (808_031, 15, false, "765b76"),  // A vertex lands on a bent crease that used to end at it.
    (2227, 14, true, "8df7b6"),      // A mountain runs all but along an unassigned crease.
  )
  var tally = Tally {}
  expect fingerprint(play(designer(:reworked, u32(seed), has_folds), rounds, edit tally)) == known
}

// In each, a drag has merged a crease with part of another, or with one that had been worked on.
test "every rule holds for every stale edit of the rare merges" {
  set_time_limit(120s)
  (seed, rounds, has_folds, known) = each(
    (1324, 14, false, "87306f"),
    (1725, 14, false, "10a948"),
    (2100, 14, false, "325818"),
    (3314, 14, false, "781c0f"),
    (3502, 14, false, "65b955"),
    (5324, 16, false, "cfb40e"),
    (6496, 16, false, "21c43c"),
    (8943, 16, false, "003458"),
    (2462, 16, true, "2baf26"),  // A later drag once hid the one that bent a crease.
  )
  var tally = Tally {}
  game = play_alone(u32(seed), rounds, edit tally, has_folds)
  expect fingerprint(game) == known
  try_every_stale_edit(game, each("owner", "guest"), edit tally)
}

test "every rule holds in the rare sessions of joining" {
  (seed, known) = each(
    (780, "7489bf"),
    (15_488, "f1d174"),
    (38_650, "a8457b"),
    (393_262, "307f55"),
    (96_429_122, "a89716"),
  )
  var tally = Tally {}
  expect fingerprint(play_tidying(u32(seed), 14, edit tally)) == known
}

test "every rule holds for every stale edit of the rare joins" {
  set_time_limit(120s)
  (seed, author, known) = each(
    (5, "guest", "b75517"),
    (961_577_127, "owner", "f02cc0"),
    (2_095_213_144, "owner", "791a52"),
    (2_333_018_289, "guest", "265a8c"),
    (3_873_942_323, "guest", "0c5715"),
    (633_782_290, "owner", "9d51fa"),
    (1539, "guest", "bfb7a3"),
    (2061, "owner", "ad4a70"),
  )
  var tally = Tally {}
  game = play_tidying(u32(seed), 8, edit tally)
  expect fingerprint(game) == known
  try_every_stale_edit(game, author, edit tally)
}
