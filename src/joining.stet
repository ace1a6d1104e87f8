// Makes one crease of two that meet in a straight line, and takes away the vertex between them.
import ./editor { MoveVertex, Op }
import ./geometry { Segment }
import ./ids { CreaseId, VertexId }
import ./news { News }
import ./pattern { Crease, CreaseSubject, Join, Link, VertexSubject }
import ./problem { CannotJoin, Place, Problem }
import ./rebase
import ./workspace { Workspace }

pub fn join(edit work: Workspace, vertex: VertexId, news: News) {
  ((kept, first), (gone, second)) = find_pair(edit work, vertex)
  rebase.refuse_join(vertex, [kept, gone], news)
  fold = first.fold.joined(second.fold)
    else fail Problem.mixed_folds(Place { at: second.segment().middle() })

  doubt = [kept, gone].filter_map(id => work.doubts.get(id) else news.find_reshaping(id)).first()
  work.note_join(Join { kept, gone }, doubt)
  work.apply(:crease_deleted(CreaseSubject { crease: gone }))
  work.apply(:crease_moved(extended(first.link(kept), vertex, second.far_end(vertex).vertex)))
  if fold != first.fold { work.assign(kept, fold) }
  if second.is_committed and not first.is_committed {
    work.apply(:crease_committed(CreaseSubject { crease: kept }))
  }

  work.apply(:vertex_deleted(VertexSubject { vertex }))
}

// If a crease has been split or joined since the base, a join of it doesn't make the crease that
// its author expects. The rest of the edit could then bend that, or take too much or too little.
pub fn refuse_guess(edit work: Workspace, op: Op) {
  if work.doubts.is_empty() { return }
  creases: List<CreaseId> = match op {
    :add_vertex(_) | :add_crease(_) | :join(_) => []
    :move_vertex(MoveVertex { vertex, .. }) | :delete_vertex(VertexSubject { vertex }) =>
      work.creases_at(vertex).map(((id, _)) => id)
    :move_crease(move) => [move.crease] + move.joins
    :delete_crease(delete) => [delete.crease]
    :commit(commit) => commit.creases
    :assign(assign) => assign.creases
  }

  for id in creases {
    if work.doubts.get(id) is some(conflict) { fail Problem.conflict(conflict) }
  }
}

// Returns the two creases at the vertex, with the lower id first.
fn find_pair(edit work: Workspace, vertex: VertexId) -> ((CreaseId, Crease), (CreaseId, Crease)) {
  at = work.pattern.vertex(vertex).at
  creases = work.creases_at(vertex)
  if creases is [one, other] {
    across = Segment { from: one.1.far_end(vertex).at, to: other.1.far_end(vertex).at }
    if across.passes_through(at) {
      return if Int(one.0) < Int(other.0) { (one, other) } else { (other, one) }
    }
  }

  fail Problem.cannot_join(CannotJoin { vertex, at, count: creases.size })
}

// The crease keeps its direction.
fn extended(link: Link, end: VertexId, to: VertexId) -> Link {
  if link.from == end { Link { ..link, from: to } } else { Link { ..link, to } }
}
