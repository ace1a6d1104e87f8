// Splits creases until they only meet at vertices.
//
// A split is rounded to a whole point, so its pieces bend a little, and may touch something that
// the whole crease didn't. So the pieces are looked at again, until nothing more changes.
import ./ids { CreaseId, VertexId }
import ./pattern { CreaseSubject, Link, Split }
import ./problem { Place, Problem }
import ./workspace { Workspace }

pub fn settle(edit work: Workspace) {
  claim if (old work).has_only_commits() { succeeds and identical(work, old work) }

  var suspects = disturbed_creases(edit work)

  // Vertices go first. A crease that runs along another may cross it by a hair, and splitting them
  // at each other's ends makes them the same crease instead.
  while not suspects.is_empty() {
    pieces = split_at_vertices(edit work, suspects.keys())
    for id in pieces { drop_duplicate(edit work, id) }
    suspects = mark_crossings(edit work, pieces)
  }
}

// Returns the creases that the edit's operations may have left in need of splitting.
fn disturbed_creases(edit work: Workspace) -> Set<CreaseId> {
  claim if (old work).has_only_commits() {
    succeeds and result.is_empty() and identical(work, old work)
  }

  var vertices = Set<VertexId>(), creases = Set<CreaseId>()
  for change in work.changes {
    invariant if work.has_only_commits() { vertices.is_empty() and creases.is_empty() }

    match change {
      :vertex_added(placed) | :vertex_moved(placed) => _ = vertices.add(placed.vertex)
      :crease_added(link) | :crease_moved(link) => _ = creases.add(link.crease)
      :vertex_deleted(_) | :crease_split(_) | :crease_deleted(_) => {}
      :crease_committed(_) | :crease_assigned(_) => {}
    }
  }

  for vertex in vertices {
    at = work.pattern.vertices.get(vertex) else continue
    if work.vertices_near(at).size > 1 { fail Problem.too_close(Place { at }) }
    creases.extend(work.creases_through(at))
    for (id, _) in work.creases_at(vertex) { creases.add(id) }
  }

  creases
}

// Returns what these creases have become. None of those passes through a vertex.
fn split_at_vertices(edit work: Workspace, take queue: List<CreaseId>) -> List<CreaseId> {
  var finished = List<CreaseId>()
  queue.reverse()
  while queue.pop() is some(id) {
    crease = work.pattern.creases.get(id) else continue
    segment = crease.segment()
    inner = work.vertices_along(segment).sorted_by(vertex => segment.progress(vertex.at))
    if inner.is_empty() {
      finished.push(id)
      continue
    }

    stops = [crease.from.vertex] + inner.map(vertex => vertex.vertex) + [crease.to.vertex]
    pieces = List.filled_by(inner.size + 1, i => Link {
      crease: CreaseId(work.pattern.next_id + i),
      from: stops[i],
      to: stops[i + 1],
    })

    for piece in reverse pieces { queue.push(piece.crease) }
    work.apply(:crease_split(Split { crease: id, pieces }))
  }

  finished
}

// Drawing over a crease adds nothing but its fold. Two creases that were there before are never
// merged, since one designer's crease would vanish into another's.
fn drop_duplicate(edit work: Workspace, id: CreaseId) {
  crease = work.pattern.creases.get(id) else return
  for other in work.creases_between(crease.from.vertex, crease.to.vertex) {
    if other == id { continue }
    if work.is_newly_drawn(id) { return sink_into(edit work, id, other) }

    if not work.is_newly_drawn(other) { fail Problem.overlap(Place { at: crease.from.at }) }
    sink_into(edit work, other, id)
  }
}

// Deletes a line that was just drawn, and gives its mountain or valley to the crease under it.
fn sink_into(edit work: Workspace, drawn: CreaseId, under: CreaseId) {
  (line, crease) = (work.pattern.crease(drawn), work.pattern.crease(under))
  if line.fold is not :unassigned {
    fold = line.fold.merged_with(crease.fold)
      else fail Problem.mixed_folds(Place { at: crease.segment().middle() })
    work.assign(under, fold)
  }

  work.apply(:crease_deleted(CreaseSubject { crease: drawn }))
}

// Adds a vertex wherever one of these creases crosses another, and returns the creases to split.
fn mark_crossings(edit work: Workspace, ids: [CreaseId]) -> Set<CreaseId> {
  first_new_id = work.pattern.next_id
  var suspects = Set<CreaseId>()
  for id in ids {
    crease = work.pattern.creases.get(id) else continue
    for (other, at) in work.crossings(crease.segment()) {
      suspects.extend([id, other])
      next_id = work.pattern.next_id
      vertex = Int(work.vertex_at(at))

      // The creases have been split at every older vertex that can take them.
      if vertex < first_new_id { fail Problem.too_close(Place { at }) }
      if vertex == next_id { suspects.extend(work.creases_through(at)) }
    }
  }

  suspects
}
