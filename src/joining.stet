// Makes one crease of two that meet in a straight line, and takes away the vertex between them.
import ./geometry { Point, Segment }
import ./ids { CreaseId, Item, VertexId }
import ./join_conflicts { Joins }
import ./news/news { News }
import ./pattern { CreaseSubject, Join, Link, Pattern, VertexSubject }
import ./problem { CannotJoin, Event, Place, Problem }
import ./unseen
import ./workspace { Workspace }

// `joins` are those that the edit has made before this one.
pub fn join(edit work: Workspace, vertex: VertexId, edit joins: Joins, news: News) {
  spec before = (old work).pattern

  // A join never takes away a corner, or a vertex that a third crease reaches. And afterward, the
  // crease runs all the way that its two pieces did.
  claim if succeeds {
    any pair: Join {
      is_joint(before, vertex, pair) and is_joined(before, vertex, pair, work.pattern)
    }
  }

  // Nor does it take what someone else has worked on.
  claim every item: Item, event: Event {
    if succeeds and news.tells_of(item, event) { not unseen.is_at_vertex(item, vertex, before) }
  }

  pair = find_pair(edit work, vertex)
  if joins.in_the_way(vertex, pair, work.pattern, news) is some(conflict) {
    fail Problem.conflict(conflict)
  }

  joins.add(pair, news)
  work.note_join(pair)
  lay_as_one(edit work, vertex, pair)
}

fn find_pair(edit work: Workspace, vertex: VertexId) -> Join {
  claim identical(work.pattern, (old work).pattern)
  claim if succeeds { is_joint(work.pattern, vertex, result) }

  // No other vertex is refused as one that can't be joined at.
  claim every pair: Join {
    if is_joint(work.pattern, vertex, pair) { never fails Problem.cannot_join(_) }
  }

  at = work.pattern.vertex(vertex).at
  creases = work.creases_at(vertex)
  prove every pair: Join {
    if is_joint(work.pattern, vertex, pair) { creases.size == 2 }
  } by {
    prove if creases.size > 2 {
      [0, 1, 2].all(i => creases[i].0 == pair.kept or creases[i].0 == pair.gone)
    }
  }

  if creases is [one, other] {
    ((kept, first), (gone, second)) = if Int(one.0) < Int(other.0) {
      (one, other)
    } else {
      (other, one)
    }

    across = Segment { from: first.far_end(vertex).at, to: second.far_end(vertex).at }
    if across.passes_through(at) {
      return Join {
        kept,
        gone,
        passes_fold: first.fold != second.fold,
        passes_commit: first.is_committed != second.is_committed,
      }
    }
  }

  fail Problem.cannot_join(CannotJoin { vertex, at, count: creases.size })
}

fn lay_as_one(edit work: Workspace, vertex: VertexId, pair: Join) {
  require pair.kept != pair.gone
  claim if succeeds { is_joined((old work).pattern, vertex, pair, work.pattern) }

  Join { kept, gone, .. } = pair
  (first, second) = (work.pattern.crease(kept), work.pattern.crease(gone))
  fold = first.fold.merged_with(second.fold)
    else fail Problem.mixed_folds(Place { at: second.segment().middle() })

  work.apply(:crease_deleted(CreaseSubject { crease: gone }))
  work.lay_joined(
    extended(first.link(kept), vertex, second.far_end(vertex).vertex),
    cut_from: if first.cut_from == second.cut_from { first.cut_from } else { none },
  )
  if fold != first.fold { work.assign(kept, fold) }
  if second.is_committed and not first.is_committed {
    work.apply(:crease_committed(CreaseSubject { crease: kept }))
  }

  work.apply(:vertex_deleted(VertexSubject { vertex }))
}

// The crease keeps its direction.
fn extended(link: Link, end: VertexId, to: VertexId) -> Link {
  if link.from == end { Link { ..link, from: to } } else { Link { ..link, to } }
}

// ## What the claims mean

// Whether just these two creases reach the vertex, and it's on the line between their far ends.
spec fn is_joint(pattern: Pattern, vertex: VertexId, pair: Join) -> Bool {
  Join { kept, gone, .. } = pair
  at = pattern.vertices.row(vertex) else return false
  first = pattern.creases.row(kept) else return false
  second = pattern.creases.row(gone) else return false
  Int(kept) < Int(gone)
    and is_between(at, first.far_end(vertex).at, second.far_end(vertex).at)
    and every id: CreaseId {
      (pattern.creases.row(id) is some(crease) and crease.ends_at(vertex))
        == (id == kept or id == gone)
    }
}

// Whether the point sees the other two at an obtuse angle, and is within 100 units of their line.
spec fn is_between(at: Point, a: Point, b: Point) -> Bool {
  area = (b.x - a.x) * (at.y - a.y) - (b.y - a.y) * (at.x - a.x)
  (a.x - at.x) * (b.x - at.x) + (a.y - at.y) * (b.y - at.y) < 0
    and area * area <= 100 * 100 * ((b.x - a.x) * (b.x - a.x) + (b.y - a.y) * (b.y - a.y))
}

// Whether one crease runs between the pair's far ends in their place, and nothing else differs.
spec fn is_joined(before: Pattern, vertex: VertexId, pair: Join, after: Pattern) -> Bool {
  first = before.creases.row(pair.kept) else return false
  second = before.creases.row(pair.gone) else return false
  whole = after.creases.row(pair.kept) else return false
  ends = (first.far_end(vertex).vertex, second.far_end(vertex).vertex)
  (whole.from.vertex, whole.to.vertex)
      == (if first.from.vertex == vertex { (ends.1, ends.0) } else { ends })
    and whole.is_committed == (first.is_committed or second.is_committed)
    and first.fold.merged_with(second.fold) == whole.fold
    and after.creases.row(pair.gone) is none
    and after.vertices.row(vertex) is none
    and (every id: CreaseId {
      id == pair.kept or id == pair.gone or after.creases.row(id) == before.creases.row(id)
    })
    and every id: VertexId {
      id == vertex or after.vertices.row(id) == before.vertices.row(id)
    }
}
