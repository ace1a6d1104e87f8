// Finds the vertices where an edit would stop the pattern from folding flat.
import ./angles
import ./ids { VertexId }
import ./pattern { Pattern }
import ./problem { OddCreases, Problem, UnequalAngles }

// Tests these vertices of `after`. The others have to fold flat already.
pub fn first_problem(before: Pattern, after: Pattern, vertices: Set<VertexId>) -> Problem? {
  for id in vertices.keys().sorted_by(id => Int(id)) {
    if problem_at(before, after, id) is some(problem) { return problem }
  }

  none
}

fn problem_at(before: Pattern, after: Pattern, id: VertexId) -> Problem? {
  at = try after.vertices.get(id)
  if at.is_on_edge() { return none }

  committed = after.creases_at(id).filter(((_, crease)) => crease.is_committed)
  directions = committed.map(((_, crease)) => angles.direction(at, crease.far_end(id).at))

  // A vertex that a rejected edit added never comes to exist, so only its position names it.
  vertex: VertexId? = if before.vertices.has(id) { id } else { none }
  match angles.judge(directions.sorted()) {
    :flat => none
    :odd => :odd_creases(OddCreases { vertex, at, count: directions.size })
    :unequal(nanodegrees) => :unequal_angles(UnequalAngles { vertex, at, nanodegrees })
  }
}
