// Finds the vertices where an edit would stop the pattern from folding flat.
import ./angles
import ./flatness {
  are_committed_at, directions_of, is_flat_at, is_true_of, names, rays_of, tolerance_of,
}
import ./ids { CreaseId, VertexId }
import ./layers
import ./pattern { Crease, Pattern }
import ./problem { Collision, OddCreases, Problem, UnequalAngles, WrongFoldCount }

// Tests these vertices of `after`. The others have to fold flat already.
pub fn first_problem(before: Pattern, after: Pattern, vertices: Set<VertexId>) -> Problem? {
  // It finds a problem exactly when there is one, and names a vertex that's at fault.
  claim (result is none) == every id in vertices { is_flat_at(after, id) }
  claim if result is some(problem) { is_true_of(problem, after) }

  for id in vertices.keys().sorted_by(id => Int(id)) {
    if problem_at(before, after, id) is some(problem) { return problem }
  }

  none
}

fn problem_at(before: Pattern, after: Pattern, id: VertexId) -> Problem? {
  claim (result is none) == is_flat_at(after, id)
  claim if result is some(problem) { names(problem, after, id) }

  at = try after.vertices.get(id)
  if at.is_on_edge() { return none }

  committed = after.creases_at(id).filter(((_, crease)) => crease.is_committed)
  rays = committed.map(((_, crease)) => (crease.direction_from(id), crease.fold))
  directions = rays.map(ray => ray.0)
  tolerance = angles.tolerance(committed.map(((_, crease)) => crease.course().length()))
  prove rays == rays_of(committed, id) and directions == directions_of(committed, id)
  prove tolerance == tolerance_of(committed)
  prove are_committed_at(committed, after, id)
  prove every creases: List<(CreaseId, Crease)> {
    if are_committed_at(creases, after, id) {
      directions_of(creases, id).sorted() == directions.sorted()
        and layers.in_order(rays_of(creases, id)) == layers.in_order(rays)
        and tolerance_of(creases) == tolerance
    }
  } by {
    flatness.order_is_ignored(creases, committed, after, id)
  }

  // A vertex that a rejected edit added never comes to exist, so only its position names it.
  vertex: VertexId? = if before.vertices.has(id) { id } else { none }
  match angles.judge(directions.sorted(), tolerance) {
    :flat => match layers.judge(layers.in_order(rays), tolerance) {
      :flat => none
      :wrong_count(mountains, valleys) =>
        :wrong_fold_count(WrongFoldCount { vertex, at, mountains, valleys })
      :collides => :paper_collides(Collision { vertex, at })
    }
    :odd => :odd_creases(OddCreases { vertex, at, count: directions.size })
    :unequal(nanodegrees) => :unequal_angles(UnequalAngles { vertex, at, nanodegrees })
  }
}
