// The conflicts of a drag, which is a `move_vertex`. They're here in the order that they're looked
// for, and conflicts.stet says where each comes among those of the edit's other operations.
//
// A drag to where the vertex already is changes nothing, so it can only have the last.
import ./ids { CreaseId, VertexId }
import ./news/news { News }
import ./operations { MoveVertex, Op }
import ./pattern { Pattern }
import ./problem { Conflict }

pub fn is_already_there(move: MoveVertex, pattern: Pattern) -> Bool {
  pattern.vertices.get(move.vertex) == move.to.snapped_to_edge()
}

// 1. The vertex itself was deleted or moved.
pub fn of_vertex(move: MoveVertex, news: News, pattern: Pattern) -> Conflict? {
  if is_already_there(move, pattern) { return none }
  news.find_direct(:vertex(move.vertex), [:deleted, :moved])
}

// 2. A piece that's at the vertex was committed or assigned, or is of a partly merged crease.
pub fn of_attached(vertex: VertexId, news: News, pattern: Pattern) -> Conflict? {
  claim every crease: CreaseId {
    if result is none and news.tells_of(:crease(crease), :committed) {
      pattern.committed_at(vertex, crease) is none
    }
  }

  claim every crease: CreaseId {
    if result is none and news.tells_of(:crease(crease), :assigned) {
      not is_at(crease, vertex, pattern)
    }
  }

  for (piece, crease) in pattern.creases_at(vertex) {
    origin = news.lineage.origin(piece)
    if news.lineage.is_end_of_partly_merged(origin, vertex)
        and of_following(origin, news) is some(found) {
      return found
    }

    if crease.is_committed {
      commit =
        news.find_direct(:crease(origin), [:committed]) else news.find_inherited(piece, :committed)
      if commit is not none { return commit }
    }

    if news.find_assignment(piece) is some(assignment) { return assignment }
  }

  none
}

pub spec fn is_at(crease: CreaseId, vertex: VertexId, pattern: Pattern) -> Bool {
  pattern.creases.row(crease) is some(row) and row.ends_at(vertex)
}

// 3. A split crease that follows its end is laid anew, so it conflicts as move_crease does.
pub fn of_following(crease: CreaseId, news: News) -> Conflict? {
  news.find_direct(:crease(crease), [:deleted, :moved, :committed, :assigned])
    else news.find_indirect_or_join(crease, [:moved, :redrawn])
}

// 4. The drag would carry off part of a line that was drawn over a crease. Someone's new draft may
// be dragged all the same, unless it has been joined to another. A crease that the author has laid
// elsewhere isn't in their way.
pub fn drawn_over(vertices: Set<VertexId>, news: News, pattern: Pattern) -> Conflict? {
  for vertex in vertices {
    attached = pattern.creases_at(vertex)
      .map(((piece, _)) => news.lineage.origin(piece))
      .filter(crease => {
        news.find_direct(:crease(crease), [:added]) is none
          or news.lineage.find_join(crease) is not none
      })

    known = news.lineage.creases_ending_at(vertex).filter(
      crease => not (news.lineage.is_gone(crease) or news.lineage.was_laid_by_author(crease))
    )
    for crease in attached + known {
      drawing = news.find_indirect(crease, [:redrawn]) else news.find_inherited(crease, :redrawn)
      if drawing is not none { return drawing }
    }
  }

  none
}

// 5. Someone has made the same drag, but theirs bent what this one would keep straight.
pub fn bent(ops: [Op], news: News, pattern: Pattern) -> Conflict? {
  var checked = Set<VertexId>()
  for op in ops {
    if op is :move_vertex(move)
        and checked.add(move.vertex)
        and news.find_bend(move.vertex, pattern) is some(bend) {
      return bend
    }
  }

  none
}
