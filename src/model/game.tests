// Sends edits to the server's session, and checks every answer and pattern against the model.
import ../helpers { assign, commit, delete_crease, delete_vertex, join_at, move_crease, spot }
import ../operations { MoveVertex, Op }
import ../pattern { Change, Fold }
import ../problem { Conflict, Problem }
import ../session { Answer, Edit, Session }
import ./client { Mark, Replica }
import ./designer { Features }
import ./expected { Expected }
import ./outcome { expect_drawn, expect_fair, expect_folds, expect_true }
import ./rules {
  Drag, expect_creases_only_meet_at_vertices, expect_flat, expect_no_stub, expect_none_drawn_over,
  expect_not_bent_by_others, expect_straight,
}

// What a game came across, to show that the rules were put to the test.
pub data Tally {
  accepted: Int = 0,
  accepted_stale: Int = 0,
  joins: Int = 0,
  stale_joins: Int = 0,
  flat_vertices: Int = 0,
  straight_joints: Int = 0,
  straight_after_later_base: Int = 0,
  conflicts: Int = 0,
  assigned_conflicts: Int = 0,
  mixed_folds: Int = 0,
  wrong_counts: Int = 0,
  collisions: Int = 0,
}

pub data Sent { author: Text, request: Edit, answer: Answer }

// The server's state, the model's copy at each revision, and every edit that has been sent. It's
// exact if no two points are about as far apart as the snap distance.
pub data Game {
  features: Features,
  is_exact: Bool = true,
  session: Session = Session.new(),
  replicas: List<Replica> = [Replica {}],
  sent: List<Sent> = [],
  tally: Tally = Tally {},
}

pub fn Game.latest(self) -> Int { @replicas.size - 1 }

// Sends an edit, and checks its answer and the pattern that it leaves.
pub fn Game.send(edit self, author: Str, base: Int, ops: List<Op>) {
  should = expected.of(ops, author, base, @replicas)
  request = Edit { number: @session.receipts.next_number(author), base, ops }
  answer = @session.submit(author, request)
  @sent.push(Sent { author, request, answer })
  match answer {
    :handled(:accepted(revision)) => @check_accepted(author, request, revision, should)
    :handled(:rejected(problem)) => @check_rejected(request, problem, should)
    :skipped(_) => panic("it has the next number")
  }
}

// ## An accepted edit

fn Game.check_accepted(edit self, author: Str, request: Edit, revision: Int, should: Expected) {
  expect should.conflicts.is_empty() and should.mistake is none
  after = @follow(author, request, revision, should)
  @check_drags_and_deletions(author, request, revision, after)
  expect_drawn(should, after)
  expect_folds(should, after, @is_exact)
  expect_creases_only_meet_at_vertices(after)
  @tally.flat_vertices += expect_flat(after)

  @tally.accepted += 1
  @tally.joins += should.joined_at.size
  if request.base < @latest() {
    @tally.accepted_stale += 1
    @tally.stale_joins += should.joined_at.size
  }

  @replicas.push(after)
}

fn Game.changes(self, revision: Int) -> List<Change> {
  (@session.history.get(revision) else panic("no revision")).changes.value
}

// Returns the model's copy after the revision, which mustn't undo work that its author hadn't seen.
fn Game.follow(self, author: Str, request: Edit, revision: Int, should: Expected) -> Replica {
  var replica = copy @replicas[@latest()]
  for op in request.ops {
    if op is :commit(named) {
      replica.approve(named.creases, Mark { author, revision, event: :committed })
    }

    if op is :assign(named) {
      replica.approve(named.creases, Mark { author, revision, event: :assigned })
    }
  }

  for pieces in should.straightened { replica.merge(pieces, author, revision) }
  undone = replica.follow_all(@changes(revision), should.joined_at, author, revision)
  expect undone.all(mark => mark.revision <= request.base or mark.author == author)
  replica
}

// No crease is left bent, half dragged or as a stub.
fn Game.check_drags_and_deletions(
  edit self,
  author: Str,
  request: Edit,
  revision: Int,
  after: Replica,
) {
  base = request.base
  moves = @changes(revision).filter_map(it => if it is :vertex_moved(moved) { moved } else { none })
  drag = Drag {
    vertices: moves.map(moved => moved.vertex),
    has_seen_more: @sent.any(it => it.author == author and it.request.base > base),
    seen: @replicas[base],
    before: @replicas[@latest()],
  }

  joints = expect_straight(drag, after)
  expect_none_drawn_over(drag, author, base)
  for op in request.ops {
    if op is :move_vertex(move) { expect_not_bent_by_others(move, drag, author, base) }
    if op is :delete_vertex(delete) { expect_no_stub(delete.vertex, drag.seen, after, base) }
  }

  if drag.has_seen_more { @tally.straight_after_later_base += joints }
  @tally.straight_joints += joints
}

// ## A rejected edit

fn Game.check_rejected(edit self, request: Edit, problem: Problem, should: Expected) {
  Edit { base, ops, .. } = request
  expect_fair(problem, should, @replicas[@latest()], @is_exact)
  match problem {
    :conflict(conflict) => {
      expect conflict.revision > base
      expect_true(conflict, @replicas[@latest()])
      if conflict.event is :deleted { @expect_deleted(conflict) }
      @tally.conflicts += 1
      if conflict.event is :assigned { @tally.assigned_conflicts += 1 }
    }
    :unknown(subject) => {
      expect ops[..ops.size - 1].any(op => op is :delete_vertex(_) | :delete_crease(_) | :join(_))
      expect ops[1..].any(op => op.items().has(subject.item))
    }
    :mixed_folds(_) => @tally.mixed_folds += 1
    :wrong_fold_count(_) => @tally.wrong_counts += 1
    :paper_collides(_) => @tally.collisions += 1
    else => expect problem is not :too_large
  }
}

// If any of a crease is left, it's only said to have been deleted by an edit that asked to delete.
// Laying pieces whole deletes them too, and then what's left may be a part that was joined away.
fn Game.expect_deleted(self, conflict: Conflict) {
  :crease(id) = conflict.item else return
  blamed = @sent.first_where(it => it.answer == :handled(:accepted(conflict.revision)))?.request
    else panic("no edit made that revision")
  has_laid = blamed.ops.any(op => op is :move_crease(_))
  expect blamed.ops.any(op => op is :delete_vertex(_) | :delete_crease(_))
    or @replicas[@latest()].lines.all((_, line) => {
      not line.lineage.has(id) or (has_laid and not line.joins.is_empty())
    })
}

// ## Every stale edit

// Returns each operation on each vertex and crease of the copy.
pub fn Game.every_op(self, seen: Replica) -> List<Op> {
  elsewhere = spot(45, 100)
  var ops = List<Op>()
  for vertex, _ in seen.dots {
    ops.extend([:move_vertex(MoveVertex { vertex, to: elsewhere }), delete_vertex(vertex)])
    if @features.has_joins { ops.push(join_at(vertex)) }
    if @replicas[@latest()].dots.get(vertex) is some(found) {
      ops.push(:move_vertex(MoveVertex { vertex, to: found.at }))
    }
  }

  for crease, _ in seen.lines {
    lay = move_crease(crease, 0, 95, 45, 100)
    ops.extend([lay, delete_crease(crease), commit([crease])])
    if @features.has_folds { ops.extend(Fold.all.map(fold => assign([crease], fold))) }
  }

  ops
}

// Tries each of those, from every base. A race that needs one of them in particular is too rare to
// be left to chance.
pub fn Game.try_every_stale_edit(self, author: Str) {
  for base, seen in @replicas {
    ops = @every_op(seen)
    for op in ops { @try_on_copy(author, base, [op]) }

    // So is each operation after a join, and before it.
    joints = seen.dots.keys().filter(id => @features.has_joins and seen.lines_at(id).size == 2)
    joint = joints.get(base % max(joints.size, 1)) else continue
    for index, op in ops {
      pair: List<Op> = [join_at(joint), op]
      @try_on_copy(author, base, if (index + base) % 3 == 0 { pair.reversed() } else { pair })
    }
  }
}

fn Game.try_on_copy(self, author: Str, base: Int, ops: List<Op>) {
  var trial = copy self
  trial.send(author, base, ops)
}
