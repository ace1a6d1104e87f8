// A second opinion on flat folding, which the store asks for before it saves anything. The editor
// works out which vertices to test from the changes that it makes. This compares the tables
// instead, and uses nothing of folding.stet, so that one slip can't get past both.
import ./angles
import ./geometry { Segment }
import ./ids { VertexId }
import ./layers
import ./pattern { Pattern }

// `before` has to fold flat, since only the vertices whose committed creases differ are looked at.
pub fn keeps_flat(before: Pattern, after: Pattern) -> Bool {
  var altered = Set<VertexId>()
  _ = after.creases.all_changes(before.creases, (_, old_row, new_row) => {
    for row in [old_row, new_row] {
      if row is some(crease) and crease.is_committed {
        altered.extend([crease.from.vertex, crease.to.vertex])
      }
    }

    true
  })

  altered.all(id => is_flat_at(after, id))
}

// A piece is judged by the line that it was cut from, which only the piece itself records. Any
// other crease's ends come from the vertices, as a client's do, and not from its copies of them.
fn is_flat_at(pattern: Pattern, id: VertexId) -> Bool {
  at = pattern.vertices.get(id) else return true
  if at.is_on_edge() { return true }

  var rays = List<layers.Ray>(), lengths = List<Int>()
  for (_, crease) in pattern.creases_at(id) {
    if not crease.is_committed { continue }
    from = crease.cut_from?.from else pattern.vertex(crease.from.vertex).at
    to = crease.cut_from?.to else pattern.vertex(crease.to.vertex).at
    (near, far) = if crease.to.vertex == id { (to, from) } else { (from, to) }
    rays.push((angles.direction(near, far), crease.fold))
    lengths.push(Segment { from, to }.length())
  }

  rays = layers.in_order(rays)
  tolerance = angles.tolerance(lengths)
  angles.judge(rays.map(ray => ray.0), tolerance) is :flat
    and layers.judge(rays, tolerance) is :flat
}
