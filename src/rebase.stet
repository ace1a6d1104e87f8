// Adjusts an edit for what was accepted after its author last looked. README.md has the rules.
import ./budget { Budget, steps_per_search }
import ./drag_conflicts { is_already_there, is_at }
import ./ids { CreaseId, Item, VertexId }
import ./news { News }
import ./operations { Assign, Commit, Op }
import ./pattern { CreaseSubject, Pattern, Run, VertexSubject }
import ./problem { Conflict, Event, Problem, Subject }
import ./straightening
import ./unseen { drags, refolds, shifts_commit, takes }

pub data Rebased { ops: List<Op>, straightened: List<Run> }

// Returns operations that do to today's pattern what these were meant to do to the old one.
pub fn rebase(ops: [Op], news: News, pattern: Pattern, edit budget: Budget) -> Rebased {
  claim if news.is_blank() and is_affordable_commit(ops, old budget) {
    succeeds
      and is_same_commit(ops, result.ops)
      and budget.steps_left >= old budget.steps_left - 400
  }

  claim every item: Item, event: Event {
    if succeeds and news.tells_of(item, event) {
      not unseen.undoes(result.ops, item, event, pattern)
    }
  }

  // A conflict over what someone did to the very item comes first, whichever operation has it.
  asked = without_deletions_after_joins(ops, pattern)
  rebased = rebase_each(asked, news, pattern, edit budget)
  dragged = refuse_all_indirect(asked, news, pattern)
  straightened = runs_to_straighten(dragged, rebased, news, pattern, edit budget)
  refuse(drag_conflicts.drawn_over(dragged, news, pattern))
  refuse(drag_conflicts.bent(ops, news, pattern))
  following = straightened.flat_map(run => straightening.straighten(run, pattern))

  // The proof is much quicker with each half of the operations taken by itself.
  prove every item: Item, event: Event {
    if news.tells_of(item, event) { not unseen.undoes(rebased, item, event, pattern) }
  }

  prove every item: Item, event: Event {
    if news.tells_of(item, event) { not unseen.undoes(following, item, event, pattern) }
  }

  Rebased { ops: rebased + following, straightened }
}

fn refuse(found: Conflict?) {
  if found is some(conflict) { fail Problem.conflict(conflict) }
}

// A join takes its vertex away, so deleting that afterward mustn't take the creases that were
// there.
fn without_deletions_after_joins(ops: [Op], pattern: Pattern) -> List<Op> {
  claim if ops is [:commit(_)] { result == ops }

  var kept = List<Op>(), joined_at = Set<VertexId>()
  for op in ops {
    if op is :join(join) and pattern.vertices.has(join.vertex) { joined_at.add(join.vertex) }
    if not (op is :delete_vertex(delete) and joined_at.has(delete.vertex)) { kept.push(op) }
  }

  kept
}

// Returns the crease that the author's operations name, and that this piece stands for.
pub fn named_crease(piece: CreaseId, ops: [Op], news: News) -> Item {
  named = ops.flat_map(op => op.items())
  named.last_where(item => item is :crease(crease) and news.origin(crease) == news.origin(piece))
    else panic("only a crease that was named is laid, committed or assigned after its deletion")
}

spec fn is_affordable_commit(ops: [Op], budget: Budget) -> Bool {
  ops is [:commit(commit)] and commit.creases.size <= 100 and budget.steps_left >= 400
}

spec fn is_same_commit(ops: [Op], rebased: [Op]) -> Bool {
  ops is [:commit(asked)]
    and rebased is [:commit(given)]
    and given.creases.size <= asked.creases.size
    and every id: CreaseId { given.creases.has(id) == asked.creases.has(id) }
}

fn rebase_each(ops: [Op], news: News, pattern: Pattern, edit budget: Budget) -> List<Op> {
  spec is_plain = news.is_blank() and is_affordable_commit(ops, old budget)
  claim if is_plain {
    succeeds and is_same_commit(ops, result) and budget.steps_left >= old budget.steps_left - 400
  }

  claim if succeeds { result.all(op => op is not :move_vertex(_) or ops.has(op)) }
  claim every item: Item, event: Event {
    if succeeds and news.tells_of(item, event) { not takes(result, item, pattern) }
  }

  claim if succeeds { spares_folds(result, news, pattern) }

  var rebased = List<Op>(), moved_creases = Set<CreaseId>(), deleted_vertices = Set<VertexId>()
  for done, op in ops {
    invariant every item: Item, event: Event {
      if news.tells_of(item, event) {
        not takes(rebased, item, pattern) and not is_among(item, moved_creases)
      }
    }

    invariant if is_plain {
      budget.steps_left >= old budget.steps_left - 400 * done
        and if done == 0 { rebased.is_empty() } else { is_same_commit(ops, rebased) }
    }

    for item in op.items() {
      if news.is_unseen(item) { fail Problem.unknown(Subject { item }) }
    }

    // One short operation can stand for very many pieces.
    adjusted = rebase_one(op, news, pattern, moved_creases, deleted_vertices)
    budget.spend(steps_per_search * adjusted.sum(each => each.items().size))
    if op is :delete_vertex(delete) {
      budget.spend(pattern.creases_at(delete.vertex).size)
      budget.spend(news.creases_ending_at(delete.vertex).size)
      deleted_vertices.add(delete.vertex)
    }

    rebased.append(adjusted)
    if op is :move_crease(move) { moved_creases.add(news.origin(move.crease)) }
  }

  rebased
}

spec fn spares_folds(ops: [Op], news: News, pattern: Pattern) -> Bool {
  every crease: CreaseId {
    if news.tells_of(:crease(crease), :assigned) { not refolds(ops, crease, pattern) }
  }
}

spec fn is_among(item: Item, creases: Set<CreaseId>) -> Bool {
  item is :crease(crease) and creases.has(crease)
}

// Returns the vertices that the operations drag.
fn refuse_all_indirect(ops: [Op], news: News, pattern: Pattern) -> Set<VertexId> {
  claim if news.is_blank() and ops is [:commit(_)] { succeeds and result.is_empty() }
  claim every crease: CreaseId {
    if succeeds and news.tells_of(:crease(crease), :committed) {
      not shifts_commit(ops, crease, pattern)
    }
  }

  claim every crease: CreaseId {
    if succeeds and news.tells_of(:crease(crease), :assigned) { not drags(ops, crease, pattern) }
  }

  var dragged = Set<VertexId>()
  for done, op in ops {
    invariant every crease: CreaseId {
      if news.tells_of(:crease(crease), :committed) {
        not shifts_commit(ops[..done], crease, pattern)
          and every vertex in dragged { pattern.committed_at(vertex, crease) is none }
      }
    }

    invariant every crease: CreaseId {
      if news.tells_of(:crease(crease), :assigned) {
        not drags(ops[..done], crease, pattern)
          and every vertex in dragged { not is_at(crease, vertex, pattern) }
      }
    }

    // A vertex can have very many creases, so they're only looked at for its first move.
    if op is :move_vertex(move)
        and (is_already_there(move, pattern) or not dragged.add(move.vertex)) {
      continue
    }

    refuse_indirect(op, news, pattern)
  }

  dragged
}

fn runs_to_straighten(
  dragged: Set<VertexId>,
  ops: [Op],
  news: News,
  pattern: Pattern,
  edit budget: Budget,
) -> List<Run> {
  claim if dragged.is_empty() { succeeds and result.is_empty() and budget == old budget }
  claim if succeeds {
    every run in result {
      every piece in run { not news.is_whole(:crease(piece.crease)) }
    }
  }

  var runs = List<Run>()
  for crease, drag in straightening.find_drags(dragged, ops, news, pattern) {
    refuse(drag_conflicts.of_following(crease, news))
    runs.append(drag.runs(pattern, edit budget))
  }

  runs
}

fn rebase_one(
  op: Op,
  news: News,
  pattern: Pattern,
  moved_creases: Set<CreaseId>,
  deleted_vertices: Set<VertexId>,
) -> List<Op> {
  claim if news.is_blank() and op is :commit(_) { succeeds and is_same_commit([op], result) }
  claim if succeeds {
    result.all(each => each is not :move_vertex(_) or each == op)
  }

  claim if succeeds { spares_folds(result, news, pattern) }

  claim every item: Item, event: Event {
    if succeeds
        and news.tells_of(item, event)
        and not is_among(item, moved_creases)
        and op.items().all(named => not news.is_unseen(named)) {
      not takes(result, item, pattern)
        and not (op is :move_crease(move) and item == :crease(news.origin(move.crease)))
    }
  }

  match op {
    :add_vertex(_) => [op]
    :move_vertex(move) => {
      refuse(drag_conflicts.of_vertex(move, news, pattern))
      [op]
    }
    :delete_vertex(delete) => rebase_vertex_deletion(delete.vertex, news, pattern, moved_creases)
    :add_crease(_) => {
      for item in op.items() { refuse_if(news, item, [:deleted]) }
      [op]
    }
    :move_crease(move) => {
      for item in op.items() { refuse_if(news, item, [:deleted]) }
      refuse_if(news, :crease(move.crease), [:moved, :committed, :assigned])

      // The crease is whole again where it's laid, so the first piece stands for all of them. If
      // the edit has deleted one, that goes first, and the editor refuses to lay it.
      pieces = pieces_left(move.crease, news, moved_creases)
        .sorted_by(piece => not is_at_any(piece, deleted_vertices, pattern))
      straightening.lay_whole(pieces, move.from, move.to, pattern)
    }
    :delete_crease(delete) => rebase_crease_deletion(delete.crease, news, moved_creases)
    :commit(commit) => {
      for item in op.items() { refuse_if(news, item, [:deleted, :moved]) }
      [:commit(Commit { creases: all_pieces(commit.creases, news, moved_creases) })]
    }
    :assign(assign) => {
      for item in op.items() { refuse_if(news, item, [:deleted, :moved]) }
      pieces = all_pieces(assign.creases, news, moved_creases)
      refuse_overruling(assign, pieces, news, pattern)
      [:assign(Assign { ..assign, creases: pieces })]
    }
    :join(join) => if news.find(:vertex(join.vertex), :deleted) is none { [op] } else { [] }
  }
}

// A crease that the edit has moved is whole again, and is just its first piece.
fn pieces_left(crease: CreaseId, news: News, moved_creases: Set<CreaseId>) -> List<CreaseId> {
  claim if news.is_blank() { result == [crease] }

  if moved_creases.has(news.origin(crease)) {
    news.first_piece(crease)
  } else {
    news.pieces(crease)
  }
}

fn all_pieces(creases: [CreaseId], news: News, moved_creases: Set<CreaseId>) -> List<CreaseId> {
  claim if news.is_blank() {
    result.size <= creases.size and every id: CreaseId { result.has(id) == creases.has(id) }
  }

  origins = Set.of(creases.map(crease => news.origin(crease)))
  origins.keys().flat_map(origin => pieces_left(origin, news, moved_creases))
}

// An assignment can't change a piece that someone else has assigned unseen.
fn refuse_overruling(assign: Assign, pieces: [CreaseId], news: News, pattern: Pattern) {
  claim every piece in pieces {
    if succeeds and news.tells_of(:crease(piece), :assigned) {
      pattern.creases.row(piece)?.fold == assign.fold
    }
  }

  for piece in pieces {
    theirs = news.find_assignment(piece) else continue
    if pattern.crease(piece).fold == assign.fold { continue }
    named = assign.creases.first_where(crease => news.origin(crease) == news.origin(piece))
      else panic("each piece comes from a crease that was named")
    fail Problem.conflict(news.retell_assignment(theirs, named))
  }
}

fn is_at_any(piece: CreaseId, vertices: Set<VertexId>, pattern: Pattern) -> Bool {
  crease = pattern.creases.get(piece) else return false
  vertices.has(crease.from.vertex) or vertices.has(crease.to.vertex)
}

// `moved_creases` have left the vertex earlier in the same edit.
fn rebase_vertex_deletion(
  vertex: VertexId,
  news: News,
  pattern: Pattern,
  moved_creases: Set<CreaseId>,
) -> List<Op> {
  claim if succeeds { result.all(op => op is not :move_vertex(_) | :assign(_)) }
  claim every item: Item, event: Event {
    if succeeds and news.tells_of(item, event) and not is_among(item, moved_creases) {
      not takes(result, item, pattern)
    }
  }

  is_gone = news.find(:vertex(vertex), :deleted) is not none
  if not is_gone { refuse_if(news, :vertex(vertex), [:moved, :joined]) }

  var ops = List<Op>(), deleted = Set<CreaseId>()
  creases = creases_taken_by(vertex, news, pattern)
  for done, origin in creases {
    invariant every item: Item, event: Event {
      if news.tells_of(item, event) and not is_among(item, moved_creases) {
        not takes(ops, item, pattern) and creases[..done].all(crease => item != :crease(crease))
      }
    }

    if moved_creases.has(origin) { continue }
    refuse_if(news, :crease(origin), [:added, :moved, :committed, :assigned])

    // A crease that ended here goes whole, even if it has been split since. Many of its pieces may
    // have been laid to this vertex, so it's only listed for the first.
    ended_here = not news.was_split_at(origin, vertex) or news.is_end_of_split(origin, vertex)
    if ended_here and deleted.add(origin) {
      ops.append(rebase_crease_deletion(origin, news, moved_creases))
    }
  }

  if is_gone { ops } else { ops + [Op.delete_vertex(VertexSubject { vertex })] }
}

// Returns the creases that deleting the vertex takes any of: those at it, and those that the author
// knows to end there and that nobody has laid since, even if they no longer reach it.
fn creases_taken_by(vertex: VertexId, news: News, pattern: Pattern) -> List<CreaseId> {
  pattern.creases_at(vertex).map(((piece, _)) => news.origin(piece))
    + news.creases_ending_at(vertex)
      .filter(crease => not (news.is_gone(crease) or news.was_laid(crease)))
}

fn rebase_crease_deletion(crease: CreaseId, news: News, moved_creases: Set<CreaseId>) -> List<Op> {
  pieces = pieces_left(crease, news, moved_creases)
  if not pieces.is_empty() {
    refuse_if(news, :crease(crease), [:moved, :committed, :assigned])
  }

  pieces.map(piece => Op.delete_crease(CreaseSubject { crease: piece }))
}

// Refuses a race in which one of the two designers reached a crease without naming it, by dragging
// its end or drawing over it.
fn refuse_indirect(op: Op, news: News, pattern: Pattern) {
  claim every crease: CreaseId {
    if succeeds and op is :move_vertex(move) and news.tells_of(:crease(crease), :committed) {
      pattern.committed_at(move.vertex, crease) is none
    }
  }

  claim every crease: CreaseId {
    if succeeds and op is :move_vertex(move) and news.tells_of(:crease(crease), :assigned) {
      not is_at(crease, move.vertex, pattern)
    }
  }

  match op {
    :add_vertex(_) | :add_crease(_) | :join(_) => {}
    :move_vertex(move) => refuse(drag_conflicts.of_attached(move.vertex, news, pattern))
    :delete_vertex(delete) => for crease in creases_taken_by(delete.vertex, news, pattern) {
      refuse_if_indirect_or_joined(news, crease, [:moved, :redrawn])
    }
    :move_crease(move) => refuse_if_indirect_or_joined(news, move.crease, [:moved, :redrawn])
    :delete_crease(delete) => {
      if not news.is_gone(delete.crease) {
        refuse_if_indirect_or_joined(news, delete.crease, [:moved, :redrawn])
      } else if news.is_partly_joined(delete.crease) {
        refuse_if_joined(news, delete.crease)
      }
    }
    :commit(Commit { creases }) | :assign(Assign { creases, .. }) => {
      for crease in creases { refuse_if_indirect_or_joined(news, crease, [:moved]) }
    }
  }
}

fn refuse_if_indirect_or_joined(news: News, crease: CreaseId, events: [Event]) {
  refuse_if_indirect(news, crease, events)
  refuse_if_joined(news, crease)
}

// Once a crease is joined to another, an operation on it could take a line that wasn't named.
fn refuse_if_joined(news: News, crease: CreaseId) {
  if news.find_join(crease) is some(conflict) { fail Problem.conflict(conflict) }
}

fn refuse_if_indirect(news: News, crease: CreaseId, events: [Event]) {
  if news.find_indirect(crease, events) is some(conflict) { fail Problem.conflict(conflict) }
}

fn refuse_if(news: News, item: Item, events: [Event]) {
  if news.find_direct(item, events) is some(conflict) { fail Problem.conflict(conflict) }
}
