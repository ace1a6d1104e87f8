// Finds what someone has done since the base that's in an edit's way.
//
// An edit may have several conflicts, and is told of the first that's found. So a change of order
// changes answers. Each of these rounds goes through the whole edit before the next begins:
//
//     Round                         Finds
//     `direct`                      work on the very item that an operation takes
//     `indirect`                    races in which one designer reached a crease without naming it
//     drag_conflicts.of_following   what stops a split crease from following a drag straight
//     drag_conflicts.drawn_over     lines that were drawn over a dragged crease
//     drag_conflicts.bent           bends that someone's same drag has left
//     join_conflicts.Joins          the conflicts of the edit's own joins
//
// `rebase.rebase` runs all but the last, which `editor.perform` runs.
import ./drag_conflicts { is_already_there, is_at }
import ./ids { CreaseId, Item, VertexId }
import ./news/news { News }
import ./operations { Assign, Commit, Op }
import ./pattern { Pattern }
import ./problem { Conflict, Event }
import ./unseen { drags, shifts_commit }

// ## Direct conflicts

// `reached` are the creases that the operation comes to today, as `rebase.reached_by` finds them.
pub fn direct(op: Op, reached: [CreaseId], news: News, pattern: Pattern) -> Conflict? {
  match op {
    :add_vertex(_) | :join(_) => none
    :move_vertex(move) => drag_conflicts.of_vertex(move, news, pattern)
    :delete_vertex(delete) => of_vertex_deletion(delete.vertex, reached, news)
    :add_crease(_) => of_named(op, news, [:deleted])
    :move_crease(move) => of_named(op, news, [:deleted])
      else news.find_direct(:crease(move.crease), [:moved, :committed, :assigned])
    :delete_crease(_) if reached.is_empty() => none
    :delete_crease(delete) =>
      news.find_direct(:crease(delete.crease), [:moved, :committed, :assigned])
    :commit(_) => of_named(op, news, [:deleted, :moved])
    :assign(assign) =>
      of_named(op, news, [:deleted, :moved]) else overruled(assign, reached, news, pattern)
  }
}

fn of_named(op: Op, news: News, events: [Event]) -> Conflict? {
  for item in op.items() {
    if news.find_direct(item, events) is some(conflict) { return conflict }
  }

  none
}

fn of_vertex_deletion(vertex: VertexId, origins: [CreaseId], news: News) -> Conflict? {
  claim every item: Item, event: Event {
    if result is none and news.tells_of(item, event) {
      origins.all(origin => item != :crease(origin))
        and (item != :vertex(vertex) or news.was_deleted(vertex))
    }
  }

  if not news.was_deleted(vertex)
      and news.find_direct(:vertex(vertex), [:moved, :joined]) is some(conflict) {
    return conflict
  }

  for origin in origins {
    work = news.find_direct(:crease(origin), [:added, :moved, :committed, :assigned])
    if work is not none { return work }
  }

  none
}

// An assignment can't change a piece that someone else has assigned unseen.
fn overruled(assign: Assign, pieces: [CreaseId], news: News, pattern: Pattern) -> Conflict? {
  claim every piece in pieces {
    if result is none and news.tells_of(:crease(piece), :assigned) {
      pattern.creases.row(piece)?.fold == assign.fold
    }
  }

  for piece in pieces {
    theirs = news.find_assignment(piece) else continue
    if pattern.crease(piece).fold == assign.fold { continue }
    named = assign.creases.first_where(
      crease => news.lineage.origin(crease) == news.lineage.origin(piece)
    ) else panic("each piece comes from a crease that was named")
    return news.retell_assignment(theirs, named)
  }

  none
}

// ## Indirect conflicts
// One of the two designers dragged an end of the crease, drew over it or joined it.

pub fn indirect(ops: [Op], news: News, pattern: Pattern) -> Conflict? {
  claim if news.is_blank() and ops is [:commit(_)] { result is none }
  claim every crease: CreaseId {
    if result is none and news.tells_of(:crease(crease), :committed) {
      not shifts_commit(ops, crease, pattern)
    }
  }

  claim every crease: CreaseId {
    if result is none and news.tells_of(:crease(crease), :assigned) {
      not drags(ops, crease, pattern)
    }
  }

  var dragged = Set<VertexId>()
  for done, op in ops {
    invariant every crease: CreaseId {
      if news.tells_of(:crease(crease), :committed) {
        not shifts_commit(ops[..done], crease, pattern)
          and every vertex in dragged { pattern.committed_at(vertex, crease) is none }
      }
    }

    invariant every crease: CreaseId {
      if news.tells_of(:crease(crease), :assigned) {
        not drags(ops[..done], crease, pattern)
          and every vertex in dragged { not is_at(crease, vertex, pattern) }
      }
    }

    // A vertex can have very many creases, so they're only looked at for its first move.
    if op is :move_vertex(move)
        and (is_already_there(move, pattern) or not dragged.add(move.vertex)) {
      continue
    }

    if indirect_of(op, news, pattern) is some(conflict) { return conflict }
  }

  none
}

fn indirect_of(op: Op, news: News, pattern: Pattern) -> Conflict? {
  match op {
    :add_vertex(_) | :add_crease(_) | :join(_) => none
    :move_vertex(move) => drag_conflicts.of_attached(move.vertex, news, pattern)
    :delete_vertex(delete) =>
      of_each(news.lineage.creases_taken_by(delete.vertex, pattern), news, [:moved, :redrawn])
    :move_crease(move) => news.find_indirect_or_join(move.crease, [:moved, :redrawn])
    :delete_crease(delete) if not news.lineage.is_gone(delete.crease) =>
      news.find_indirect_or_join(delete.crease, [:moved, :redrawn])
    :delete_crease(delete) if news.lineage.is_partly_joined(delete.crease) =>
      news.lineage.find_join(delete.crease)
    :delete_crease(_) => none
    :commit(Commit { creases }) | :assign(Assign { creases, .. }) =>
      of_each(creases, news, [:moved])
  }
}

fn of_each(creases: [CreaseId], news: News, events: [Event]) -> Conflict? {
  for crease in creases {
    if news.find_indirect_or_join(crease, events) is some(conflict) { return conflict }
  }

  none
}
