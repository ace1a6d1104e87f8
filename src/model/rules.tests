// The rules that must always hold, as checks on the model's copy of the pattern. They're slow and
// plain, and use nothing of the server's geometry or its indexes.
import ../geometry { Point }
import ../ids { CreaseId, VertexId }
import ../operations { MoveVertex }
import ../pattern { Fold }
import ../session { Session }
import ./client { distance, do_cross, Replica, squared_distance, turn }

pub fn expect_same(replica: Replica, session: Session) {
  pattern = session.pattern
  expect pattern.vertices.size() == replica.dots.size
    and pattern.creases.size() == replica.lines.size
  for id, found in replica.dots { expect pattern.vertices.get(id) == found.at }
  for id, line in replica.lines {
    crease = pattern.crease(id)
    expect (crease.from.vertex, crease.to.vertex, crease.is_committed, crease.fold)
      == (line.from, line.to, line.is_committed, line.fold)
    expect (crease.from.at, crease.to.at) == (replica.dots[line.from].at, replica.dots[line.to].at)
  }
}

pub fn expect_creases_only_meet_at_vertices(replica: Replica) {
  points = replica.dots.values().map(found => found.at)
  for i, point in points {
    expect points[..i].all(other => distance(point, other) > 100.0)
  }

  ends = replica.lines.values().map(line => (replica.dots[line.from].at, replica.dots[line.to].at))
  for i, (a, b) in ends {
    expect a != b
    for (c, d) in ends[..i] {
      expect (a, b) != (c, d) and (a, b) != (d, c)
      expect not do_cross(a, b, c, d)
    }

    for point in points {
      // A point is between the ends if it sees them at an obtuse angle.
      is_between = squared_distance(point, a) + squared_distance(point, b) < squared_distance(a, b)
      if is_between { expect F64(turn(a, b, point).abs()) / distance(a, b) > 99.0 }
    }
  }
}

// ## Straight creases, and what's left of them

// A split can be off the line by the snap distance, and so can its neighbours.
fn Replica.is_straight(self, from: VertexId, joint: VertexId, to: VertexId) -> Bool {
  (a, b) = (@dots[from].at, @dots[to].at)
  F64(turn(a, b, @dots[joint].at).abs()) / distance(a, b) < 1000.0
}

// Returns the vertices that pieces of the crease lead to from this one.
fn Replica.next_along(self, crease: CreaseId, vertex: VertexId) -> List<VertexId> {
  pieces = @lines_at(vertex).map(id => @lines[id]).filter(line => line.lineage.has(crease))
  pieces.map(line => line.far_end(vertex))
}

// Returns the vertices along each part of the crease that leaves this one, for as far as it's
// straight.
fn Replica.straight_parts(self, crease: CreaseId, vertex: VertexId) -> List<List<VertexId>> {
  @next_along(crease, vertex).map(second => {
    var part: List<VertexId> = [vertex, second]
    loop {
      [behind, joint] = part.last_items(2) else never
      ahead = @next_along(crease, joint)
      part.push(
        ahead.first_where(next => not part.has(next) and @is_straight(behind, joint, next))
          else break
      )
    }

    part
  })
}

// An accepted edit, as the rule about bends sees it.
pub data Drag {
  vertices: List<VertexId>,
  has_seen_more: Bool,
  seen: read Replica,
  before: read Replica,
}

// Each line that the author saw at a dragged vertex runs straight from there, through however many
// pieces, to its end or to another dragged vertex. An author who has worked from a later base may
// have bent it on purpose, but the drag adds no bend to theirs.
// Returns how many joints were straight.
pub fn expect_straight(drag: Drag, after: Replica) -> Int {
  var joints = 0
  for vertex in drag.vertices {
    for crease in drag.seen.lines_at(vertex) {
      // One that had left the vertex isn't dragged, even if the vertex lands on it.
      if drag.before.next_along(crease, vertex).is_empty() { continue }

      were_straight =
        drag.before.straight_parts(crease, vertex).flat_map(part => part[..part.size - 1])
      for part in after.straight_parts(crease, vertex) {
        end = part[part.size - 1]
        is_bent = after.next_along(crease, end).any(next => not part.has(next))
        expect not is_bent
          or drag.vertices.has(end)
          or (drag.has_seen_more and not were_straight.has(end))

        joints += part.size - 2
      }
    }
  }

  joints
}

// No line that the author saw is dragged, if someone has drawn over it since.
pub fn expect_none_drawn_over(drag: Drag, author: Str, base: Int) {
  for id in drag.vertices.flat_map(vertex => drag.before.lines_at(vertex)) {
    line = drag.before.lines[id]
    if not line.lineage.any(crease => drag.seen.lines.has(crease)) { continue }
    for mark in line.marks.filter(it => it.event is :redrawn) {
      expect mark.revision <= base or mark.author == author
    }
  }
}

// A drag that others had already made leaves each line that its author saw at the vertex straight,
// unless something else has moved it.
pub fn expect_not_bent_by_others(move: MoveVertex, drag: Drag, author: Str, base: Int) {
  MoveVertex { vertex, to } = move
  found = drag.before.dots[vertex]
  if found.at != to { return }
  for crease in drag.seen.lines_at(vertex) {
    lines = drag.before.lines.values().filter(line => line.lineage.has(crease))
    moves =
      lines.flat_map(line => line.marks).filter(it => it.event is :moved and it.revision > base)
    if moves.any(mark => mark.author == author or not found.marks.has(mark)) { continue }
    for part in drag.before.straight_parts(crease, vertex) {
      expect drag.before.next_along(crease, part[part.size - 1]).all(next => part.has(next))
    }
  }
}

// Nothing is left of a line that the author saw at a deleted vertex, unless it has been laid since.
pub fn expect_no_stub(vertex: VertexId, seen: Replica, after: Replica, base: Int) {
  for crease in seen.lines_at(vertex) {
    family = (after.lines.values() + after.past.values()).filter(line => line.lineage.has(crease))
    was_laid = family.any(line => {
      line.layings.any(it => it.revision > base)
        or line.mergers.any(it => it.mark.revision > base)
        or line.joins.any(
          it => it.mark.revision > base and not it.lineages.all(ids => ids.has(crease))
        )
    })

    expect was_laid or after.lines.all((_, line) => not line.lineage.has(crease))
  }
}

// ## Flat folding

pub fn is_inside(at: Point) -> Bool { [at.x, at.y].all(it => 0 < it < 1_000_000_000) }

pub fn bearing(from: Point, to: Point) -> F64 {
  F64(to.x - from.x).atan2(F64(to.y - from.y)).to_degrees()
}

// Returns how far apart the alternating sums of the angles between these bearings are.
pub fn gap(take bearings: List<F64>) -> F64 {
  bearings.sort_by(each => each)
  var sums = [0.0, 0.0]
  for i, each in bearings {
    sums[i % 2] += (bearings.get(i + 1) else bearings[0] + 360.0) - each
  }

  (sums[0] - sums[1]).abs()
}

// Whether README.md's rule on numbers allows these folds at a vertex.
pub fn has_fair_counts(folds: [Fold]) -> Bool {
  [mountains, valleys] =
    [Fold.mountain, Fold.valley].map(fold => folds.count(it => it == fold)) else never
  2 * max(mountains, valleys) <= folds.size + 2
    and (folds.is_empty() or folds.has(:unassigned) or (mountains - valleys).abs() == 2)
}

// Whether creases with these bearings and folds would make the paper pass through itself.
pub fn collides(rays: [(F64, Fold)], tolerance: F64 = 0.01) -> Bool {
  if rays.any(ray => ray.1 is :unassigned) { return false }
  sorted = rays.sorted_by(ray => ray.0)
  var folds = sorted.map(ray => ray.1)
  var gaps =
    List.filled_by(rays.size, i => (sorted.get(i + 1)?.0 else sorted[0].0 + 360.0) - sorted[i].0)
  var turns = 0
  while folds.size > 2 and turns < folds.size {
    if folds[1] != folds[2] and gaps[1] <= min(gaps[0], gaps[2]) + tolerance {
      gaps = [gaps[0] + gaps[2] - gaps[1]] + gaps[3..]
      folds.remove_range(1, 3)
      turns = 0
    } else {
      gaps = gaps[1..] + gaps[..1]
      folds = folds[1..] + folds[..1]
      turns += 1
    }
  }

  folds.size > 2
}

// Returns how many vertices inside the sheet have committed creases.
pub fn expect_flat(replica: Replica) -> Int {
  var checked = 0
  for id, centre in replica.dots {
    if not is_inside(centre.at) { continue }
    var rays = List<(F64, Fold)>(), tolerance = 0.010_001
    for _, line in replica.lines {
      if not line.is_committed or (line.from != id and line.to != id) { continue }
      far = replica.dots[if line.from == id { line.to } else { line.from }].at
      rays.push((bearing(centre.at, far), line.fold))

      // A client only sees pieces, and each split may have turned one by rounding both its ends.
      tolerance += F64(2 * line.lineage.size - 1) * 162.0 / distance(centre.at, far)
    }

    expect has_fair_counts(rays.map(ray => ray.1)) and not collides(rays, tolerance)
    bearings = rays.map(ray => ray.0)
    expect bearings.size % 2 == 0 and gap(bearings) < tolerance
    if not bearings.is_empty() { checked += 1 }
  }

  checked
}
