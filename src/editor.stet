// Carries out an edit's operations on a pattern.
import ./budget { Budget }
import ./flatness
import ./folding
import ./ids { CreaseId, VertexId }
import ./join_conflicts { Joins }
import ./joining
import ./news/news { News }
import ./operations { AddVertex, Anchor, MoveCrease, MoveVertex, Op }
import ./pattern { CreaseSubject, Fold, is_commit, Link, Pattern, Vertex }
import ./problem { Place, Problem, Subject }
import ./replica
import ./splitting
import ./workspace { max_steps_per_commit, Workspace }

// A sheet with a grid of 200 by 200 squares fits within these.
const max_vertices = 100_000
const max_creases = 100_000

// Returns the edited pattern, with the changes that made it. Creases are only split and checked
// after the last operation, so how they lie in between doesn't matter. Rebasing can't tell which
// creases a join will meet, so that's checked against the news here.
pub fn perform(
  before: Pattern,
  ops: [Op],
  take budget: Budget = Budget(),
  news: News = News.new(),
) -> Workspace {
  claim if succeeds { replica.leads_to(before, result.changes, result.pattern) }
  claim if succeeds and flatness.is_flat(before) { flatness.is_flat(result.pattern) }
  spec can_afford = (old budget).steps_left >= 100 * max_steps_per_commit
  claim if ops is [:commit(commit)] and is_fair_commit(before, commit.creases) and can_afford {
    succeeds and is_commit(before, commit.creases, result.pattern)
  }

  var work = Workspace(copy before, budget), joins = Joins.new()
  for done, op in ops {
    invariant if ops is [:commit(commit)] {
      if done == 0 {
        work.changes.is_empty()
          and joins.doubts.is_empty()
          and identical(work.pattern, before)
          and work.budget == old budget
      } else {
        work.has_only_commits() and is_commit(before, commit.creases, work.pattern)
      }
    }

    check_known(before, op)  // What the edit adds can't be named, since its ids would be guesses.
    if joins.guess(op, edit work) is some(conflict) { fail Problem.conflict(conflict) }
    carry_out(edit work, op, before, edit joins, news)
  }

  splitting.settle(edit work)
  if work.pattern.vertices.size() > max_vertices or work.pattern.creases.size() > max_creases {
    fail Problem.full
  }

  if folding.first_problem(before, work.pattern, work.to_check) is some(problem) { fail problem }
  prove every id: VertexId {
    if flatness.is_flat(before) and not work.to_check.has(id) {
      flatness.is_flat_at(work.pattern, id)
    }
  } by {
    flatness.stays_flat(before, work.pattern, id)
  }

  work
}

// Whether these are at most 100 creases of a pattern that's within its limits, and it would fold
// flat with them committed.
pub spec fn is_fair_commit(pattern: Pattern, creases: [CreaseId]) -> Bool {
  creases.size <= 100
    and creases.all(id => pattern.creases.row(id) is not none)
    and pattern.vertices.size() <= 100_000
    and pattern.creases.size() <= 100_000
    and flatness.is_flat(pattern)
    and every after: Pattern {
      if is_commit(pattern, creases, after) { flatness.is_flat(after) }
    }
}

fn check_known(pattern: Pattern, op: Op) {
  for item in op.items() {
    if not pattern.has(item) { fail Problem.unknown(Subject { item }) }
  }
}

fn carry_out(edit work: Workspace, op: Op, before: Pattern, edit joins: Joins, news: News) {
  // An earlier operation may have deleted what this one names. Deleting it again is harmless, and
  // happens when a selection has both a vertex and its creases. So is joining there.
  check_known(work.pattern, op) catch problem {
    if op is :delete_vertex(_) | :delete_crease(_) | :join(_) { return }
    fail problem
  }

  match op {
    :add_vertex(AddVertex { at }) => _ = find_anchor(edit work, :at(at))
    :move_vertex(MoveVertex { vertex, to }) => {
      at = to.snapped_to_edge()
      if at != work.pattern.vertex(vertex).at { work.apply(:vertex_moved(Vertex { vertex, at })) }
    }
    :delete_vertex(delete) => {
      for (crease, _) in work.pattern.creases_at(delete.vertex) {
        work.apply(:crease_deleted(CreaseSubject { crease }))
      }

      work.apply(:vertex_deleted(delete))
    }
    :add_crease(add) => {
      (from, to) = find_ends(edit work, add.from, add.to)
      crease = CreaseId(work.pattern.next_id)
      work.apply(:crease_added(Link { crease, from, to }))
      if add.fold is some(fold) and fold is not :unassigned { work.assign(crease, fold) }
    }
    :move_crease(move) => {
      (from, to) = find_ends(edit work, move.from, move.to)
      work.apply(:crease_moved(Link { crease: move.crease, from, to }))
      fold = merged_fold(move, work.pattern, before)
      if fold != work.pattern.crease(move.crease).fold { work.assign(move.crease, fold) }
    }
    :delete_crease(delete) => work.apply(:crease_deleted(delete))
    :commit(commit) => commit_creases(edit work, commit.creases)
    :assign(assign) => for crease in assign.creases { work.assign(crease, assign.fold) }
    :join(join) => joining.join(edit work, join.vertex, edit joins, news)
  }
}

// A mixed piece is pointed out where it lay before the edit, which is where its author can see it.
fn merged_fold(move: MoveCrease, pattern: Pattern, before: Pattern) -> Fold {
  // No piece's mountain or valley is lost.
  claim if succeeds {
    every piece in move.absorbs + [move.crease] {
      pattern.creases.row(piece) is some(row) and (row.fold == result or row.fold is :unassigned)
    }
  }

  var fold = pattern.crease(move.crease).fold
  for piece in move.absorbs {
    fold = fold.merged_with(pattern.crease(piece).fold)
      else fail Problem.mixed_folds(Place { at: before.crease(piece).segment().middle() })
  }

  fold
}

fn commit_creases(edit work: Workspace, creases: [CreaseId]) {
  spec can_afford = (old work).budget.steps_left >= creases.size * max_steps_per_commit
  claim if can_afford { succeeds }
  claim if succeeds { has_committed(old work, creases, work) }

  for done, crease in creases {
    invariant has_committed(old work, creases[..done], work)
    invariant if can_afford {
      work.budget.steps_left >= (creases.size - done) * max_steps_per_commit
    }

    if work.pattern.crease(crease).is_committed { continue }
    spec earlier = work
    work.apply(:crease_committed(CreaseSubject { crease }))

    // The proof is much quicker with this one crease's step spelled out.
    prove has_committed(earlier, [crease], work)
  }
}

spec fn has_committed(before: Workspace, creases: [CreaseId], after: Workspace) -> Bool {
  is_commit(before.pattern, creases, after.pattern)
    and (after.has_only_commits() or not before.has_only_commits())
}

fn find_ends(edit work: Workspace, from: Anchor, to: Anchor) -> (VertexId, VertexId) {
  first = find_anchor(edit work, from)
  second = find_anchor(edit work, to)
  if first == second {
    fail Problem.zero_length(Place { at: work.pattern.vertex(first).at })
  }

  (first, second)
}

fn find_anchor(edit work: Workspace, anchor: Anchor) -> VertexId {
  match anchor {
    :vertex(id) => id
    :at(point) => work.vertex_at(point.snapped_to_edge())
  }
}
