// Adjusts an edit for what was accepted after its author last looked. README.md has the rules.
import ./budget { Budget, steps_per_search }
import ./conflicts
import ./drag_conflicts { is_already_there, is_at }
import ./ids { CreaseId, Item, VertexId }
import ./news/lineage { Lineage }
import ./news/news { News }
import ./operations { Assign, Commit, Op }
import ./pattern { CreaseSubject, Pattern, Run, VertexSubject }
import ./problem { Conflict, Event, Problem, Subject }
import ./straightening
import ./unseen { refolds, takes }

pub data Rebased { ops: List<Op>, straightened: List<Run> }

// Returns operations that do to today's pattern what these were meant to do to the old one.
pub fn rebase(ops: [Op], news: News, pattern: Pattern, edit budget: Budget) -> Rebased {
  claim if news.is_blank() and is_affordable_commit(ops, old budget) {
    succeeds
      and is_same_commit(ops, result.ops)
      and budget.steps_left >= old budget.steps_left - 400
  }

  claim every item: Item, event: Event {
    if succeeds and news.tells_of(item, event) {
      not unseen.undoes(result.ops, item, event, pattern)
    }
  }

  // The order of these steps decides which conflict is named. conflicts.stet lists it.
  asked = without_deletions_after_joins(ops, pattern)
  rebased = rebase_each(asked, news, pattern, edit budget)
  refuse(conflicts.indirect(asked, news, pattern))
  dragged = dragged_vertices(asked, pattern)
  straightened = runs_to_straighten(dragged, rebased, news, pattern, edit budget)
  refuse(drag_conflicts.drawn_over(dragged, news, pattern))
  refuse(drag_conflicts.bent(ops, news, pattern))
  following = straightened.flat_map(run => straightening.straighten(run, pattern))

  // The proof is much quicker with each half of the operations taken by itself.
  prove every item: Item, event: Event {
    if news.tells_of(item, event) { not unseen.undoes(rebased, item, event, pattern) }
  }

  prove every item: Item, event: Event {
    if news.tells_of(item, event) { not unseen.undoes(following, item, event, pattern) }
  }

  Rebased { ops: rebased + following, straightened }
}

fn refuse(found: Conflict?) {
  if found is some(conflict) { fail Problem.conflict(conflict) }
}

// A join takes its vertex away, so deleting that afterward mustn't take the creases that were
// there.
fn without_deletions_after_joins(ops: [Op], pattern: Pattern) -> List<Op> {
  claim if ops is [:commit(_)] { result == ops }

  var kept = List<Op>(), joined_at = Set<VertexId>()
  for op in ops {
    if op is :join(join) and pattern.vertices.has(join.vertex) { joined_at.add(join.vertex) }
    if not (op is :delete_vertex(delete) and joined_at.has(delete.vertex)) { kept.push(op) }
  }

  kept
}

// Returns the crease that the author's operations name, and that this piece stands for.
pub fn named_crease(piece: CreaseId, ops: [Op], lineage: Lineage) -> Item {
  named = ops.flat_map(op => op.items())
  named.last_where(
    item => item is :crease(crease) and lineage.origin(crease) == lineage.origin(piece)
  ) else panic("only a crease that was named is laid, committed or assigned after its deletion")
}

fn rebase_each(ops: [Op], news: News, pattern: Pattern, edit budget: Budget) -> List<Op> {
  spec is_plain = news.is_blank() and is_affordable_commit(ops, old budget)
  claim if is_plain {
    succeeds and is_same_commit(ops, result) and budget.steps_left >= old budget.steps_left - 400
  }

  claim if succeeds { result.all(op => op is not :move_vertex(_) or ops.has(op)) }
  claim every item: Item, event: Event {
    if succeeds and news.tells_of(item, event) { not takes(result, item, pattern) }
  }

  claim if succeeds { spares_folds(result, news, pattern) }

  var rebased = List<Op>(), laid = Set<CreaseId>(), deleted_vertices = Set<VertexId>()
  for done, op in ops {
    invariant every item: Item, event: Event {
      if news.tells_of(item, event) {
        not takes(rebased, item, pattern) and not is_among(item, laid)
      }
    }

    invariant if is_plain {
      budget.steps_left >= old budget.steps_left - 400 * done
        and if done == 0 { rebased.is_empty() } else { is_same_commit(ops, rebased) }
    }

    for item in op.items() {
      if news.lineage.is_unseen(item) { fail Problem.unknown(Subject { item }) }
    }

    // One short operation can stand for very many pieces.
    adjusted = rebase_one(op, news, pattern, laid, deleted_vertices)
    budget.spend(steps_per_search * adjusted.sum(each => each.items().size))
    if op is :delete_vertex(delete) {
      budget.spend(pattern.creases_at(delete.vertex).size)
      budget.spend(news.lineage.creases_ending_at(delete.vertex).size)
      deleted_vertices.add(delete.vertex)
    }

    rebased.append(adjusted)
    if op is :move_crease(move) { laid.add(news.lineage.origin(move.crease)) }
  }

  rebased
}

fn dragged_vertices(ops: [Op], pattern: Pattern) -> Set<VertexId> {
  claim if ops is [:commit(_)] { result.is_empty() }

  var dragged = Set<VertexId>()
  for op in ops {
    if op is :move_vertex(move) and not is_already_there(move, pattern) { dragged.add(move.vertex) }
  }

  dragged
}

fn runs_to_straighten(
  dragged: Set<VertexId>,
  ops: [Op],
  news: News,
  pattern: Pattern,
  edit budget: Budget,
) -> List<Run> {
  claim if dragged.is_empty() { succeeds and result.is_empty() and budget == old budget }
  claim if succeeds {
    every run in result {
      every piece in run { not news.lineage.is_whole(:crease(piece.crease)) }
    }
  }

  var runs = List<Run>()
  for crease, drag in straightening.find_drags(dragged, ops, news.lineage, pattern) {
    refuse(drag_conflicts.of_following(crease, news))
    runs.append(drag.runs(pattern, edit budget))
  }

  runs
}

// Earlier operations of the edit have laid the creases in `laid` whole.
fn rebase_one(
  op: Op,
  news: News,
  pattern: Pattern,
  laid: Set<CreaseId>,
  deleted_vertices: Set<VertexId>,
) -> List<Op> {
  claim if news.is_blank() and op is :commit(_) { succeeds and is_same_commit([op], result) }
  claim if succeeds {
    result.all(each => each is not :move_vertex(_) or each == op)
  }

  claim if succeeds { spares_folds(result, news, pattern) }

  claim every item: Item, event: Event {
    if succeeds
        and news.tells_of(item, event)
        and not is_among(item, laid)
        and op.items().all(named => not news.lineage.is_unseen(named)) {
      not takes(result, item, pattern)
        and not (op is :move_crease(move) and item == :crease(news.lineage.origin(move.crease)))
    }
  }

  reached = reached_by(op, news.lineage, pattern, laid)
  refuse(conflicts.direct(op, reached, news, pattern))
  match op {
    :add_vertex(_) | :move_vertex(_) | :add_crease(_) => [op]
    :delete_vertex(delete) => vertex_deletion(delete.vertex, reached, news)
    :move_crease(move) => {
      // The crease is whole again where it's laid, so the first piece stands for all of them. If
      // the edit has deleted one, that goes first, and the editor refuses to lay it.
      pieces = reached.sorted_by(piece => not is_at_any(piece, deleted_vertices, pattern))
      straightening.lay_whole(pieces, move.from, move.to, pattern)
    }
    :delete_crease(_) => deletions(reached)
    :commit(_) => [:commit(Commit { creases: reached })]
    :assign(assign) => [:assign(Assign { creases: reached, fold: assign.fold })]
    :join(join) => if news.was_deleted(join.vertex) { [] } else { [op] }
  }
}

// Returns today's pieces of the creases that the operation names. For the deletion of a vertex, it
// returns the origins of the creases that it takes any of, which those in `laid` have left.
fn reached_by(op: Op, lineage: Lineage, pattern: Pattern, laid: Set<CreaseId>) -> List<CreaseId> {
  claim if op is :delete_vertex(delete) {
    every crease: CreaseId {
      if lineage.is_whole(:crease(crease)) and is_at(crease, delete.vertex, pattern) {
        result.has(crease) or laid.has(crease)
      }
    }
  }

  match op {
    :add_vertex(_) | :move_vertex(_) | :add_crease(_) | :join(_) => []
    :delete_vertex(delete) =>
      lineage.creases_taken_by(delete.vertex, pattern).filter(origin => not laid.has(origin))
    :move_crease(move) => lineage.pieces_left(move.crease, laid)
    :delete_crease(delete) => lineage.pieces_left(delete.crease, laid)
    :commit(Commit { creases }) | :assign(Assign { creases, .. }) =>
      lineage.all_pieces(creases, laid)
  }
}

fn is_at_any(piece: CreaseId, vertices: Set<VertexId>, pattern: Pattern) -> Bool {
  crease = pattern.creases.get(piece) else return false
  vertices.has(crease.from.vertex) or vertices.has(crease.to.vertex)
}

fn vertex_deletion(vertex: VertexId, origins: [CreaseId], news: News) -> List<Op> {
  // It only deletes the vertex, those creases, and pieces of creases that aren't whole.
  claim every op in result {
    (op == :delete_vertex(VertexSubject { vertex }) and not news.was_deleted(vertex))
      or deletes_from(op, origins, news.lineage)
  }

  lineage = news.lineage
  var ops = List<Op>(), deleted = Set<CreaseId>()
  for origin in origins {
    // A crease that ended here goes whole, even if it has been split since. Many of its pieces may
    // have been laid to this vertex, so it's only listed for the first.
    ended_here = not lineage.was_split_at(origin, vertex) or lineage.is_end_of_split(origin, vertex)
    if ended_here and deleted.add(origin) { ops.append(deletions(lineage.pieces(origin))) }
  }

  if not news.was_deleted(vertex) { ops.push(:delete_vertex(VertexSubject { vertex })) }
  ops
}

fn deletions(pieces: [CreaseId]) -> List<Op> {
  pieces.map(crease => Op.delete_crease(CreaseSubject { crease }))
}

// ## What the claims mean

spec fn is_affordable_commit(ops: [Op], budget: Budget) -> Bool {
  ops is [:commit(commit)] and commit.creases.size <= 100 and budget.steps_left >= 400
}

spec fn is_same_commit(ops: [Op], rebased: [Op]) -> Bool {
  ops is [:commit(asked)]
    and rebased is [:commit(given)]
    and given.creases.size <= asked.creases.size
    and every id: CreaseId { given.creases.has(id) == asked.creases.has(id) }
}

spec fn spares_folds(ops: [Op], news: News, pattern: Pattern) -> Bool {
  every crease: CreaseId {
    if news.tells_of(:crease(crease), :assigned) { not refolds(ops, crease, pattern) }
  }
}

spec fn is_among(item: Item, creases: Set<CreaseId>) -> Bool {
  item is :crease(crease) and creases.has(crease)
}

spec fn deletes_from(op: Op, origins: [CreaseId], lineage: Lineage) -> Bool {
  op is :delete_crease(delete)
    and (origins.has(delete.crease) or not lineage.is_whole(:crease(delete.crease)))
}
