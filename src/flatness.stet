// What it means for a whole pattern to fold flat. Only claims use this, and it goes by the rows
// themselves, with no index and no list of what has changed.
import ./angles { Direction }
import ./geometry { Segment }
import ./ids { CreaseId, VertexId }
import ./layers { Ray }
import ./pattern { Crease, have_same_committed, Pattern }
import ./problem { Collision, OddCreases, Problem, UnequalAngles, WrongFoldCount }

// Whether committed creases fold flat at every vertex inside the sheet.
pub spec fn is_flat(pattern: Pattern) -> Bool {
  opaque
  pattern.has_ends_in_place() and every id: VertexId { is_flat_at(pattern, id) }
}

pub spec fn is_flat_at(pattern: Pattern, id: VertexId) -> Bool {
  at = pattern.vertices.row(id) else return true
  if at.x == 0 or at.x == 1_000_000_000 or at.y == 0 or at.y == 1_000_000_000 { return true }
  every creases: List<(CreaseId, Crease)> {
    if are_committed_at(creases, pattern, id) {
      angles.fold_flat(directions_of(creases, id).sorted(), tolerance_of(creases))
        and layers.fold_flat(layers.in_order(rays_of(creases, id)), tolerance_of(creases))
    }
  }
}

pub spec fn directions_of(creases: [(CreaseId, Crease)], id: VertexId) -> [Direction] {
  creases.map(((_, crease)) => direction_of(crease, id))
}

pub spec fn rays_of(creases: [(CreaseId, Crease)], id: VertexId) -> [Ray] {
  creases.map(((_, crease)) => (direction_of(crease, id), crease.fold))
}

// It's 0.01 degrees, and 162 degrees over the length of each crease's line.
pub spec fn tolerance_of(creases: [(CreaseId, Crease)]) -> Int {
  10_000_000 + creases.sum(((_, crease)) => play_of(crease))
}

spec fn play_of(crease: Crease) -> Int { 162_000_000_000 / max(line_of(crease).length(), 1) }

spec fn direction_of(crease: Crease, id: VertexId) -> Direction {
  Segment { from, to } = line_of(crease)
  if crease.from.vertex == id { angles.direction(from, to) } else { angles.direction(to, from) }
}

// A piece is judged by the line that it was cut from.
spec fn line_of(crease: Crease) -> Segment {
  crease.cut_from else Segment { from: crease.from.at, to: crease.to.at }
}

// Whether the list has each of the committed creases at the vertex once, and nothing else.
pub spec fn are_committed_at(
  creases: [(CreaseId, Crease)],
  pattern: Pattern,
  vertex: VertexId,
) -> Bool {
  creases.all_distinct(row => row.0)
    and (every (id, crease) in creases { pattern.committed_at(vertex, id) == crease })
    and every id: CreaseId {
      if pattern.committed_at(vertex, id) is some(crease) { creases.has((id, crease)) }
    }
}

// Whether the problem names a vertex that doesn't fold flat.
pub spec fn is_true_of(problem: Problem, pattern: Pattern) -> Bool {
  any id: VertexId { names(problem, pattern, id) and not is_flat_at(pattern, id) }
}

pub spec fn names(problem: Problem, pattern: Pattern, id: VertexId) -> Bool {
  match problem {
    :odd_creases(OddCreases { vertex, at, .. })
      | :unequal_angles(UnequalAngles { vertex, at, .. })
      | :wrong_fold_count(WrongFoldCount { vertex, at, .. })
      | :paper_collides(Collision { vertex, at }) =>
        pattern.vertices.row(id) == at and (vertex is none or vertex == id)
    else => false
  }
}

// ## Lemmas

pub proof fn stays_flat(before: Pattern, after: Pattern, id: VertexId) {
  require is_flat(before), after.has_ends_in_place(), have_same_committed(before, after, id)
  claim is_flat_at(after, id)
}

pub proof fn order_is_ignored(
  one: [(CreaseId, Crease)],
  other: [(CreaseId, Crease)],
  pattern: Pattern,
  id: VertexId,
) {
  require are_committed_at(one, pattern, id), are_committed_at(other, pattern, id)
  require one.size <= Size.max_items(), other.size <= Size.max_items()
  claim directions_of(one, id).sorted() == directions_of(other, id).sorted()
  claim layers.in_order(rays_of(one, id)) == layers.in_order(rays_of(other, id))
  claim tolerance_of(one) == tolerance_of(other)

  // Each list has every crease once, so they only differ in their order.
  prove is_permutation(one, other)

  layers.has_one_order(rays_of(one, id), rays_of(other, id))
  prove is_permutation(directions_of(one, id), directions_of(other, id))
}
