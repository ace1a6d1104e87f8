// How an edit is adjusted for what its author hadn't seen. The tests in races/ take each kind of
// work in turn.
import ./helpers {
  commit, crease_at, delete_crease, delete_vertex, dot, line, line_between, move_crease,
  move_vertex, picture, send, spot, vertex_at,
}
import ./history { Background, History, Revision }
import ./ids { CreaseId, VertexId }
import ./operations { MoveCrease, Op }
import ./problem { Conflict, Event, Problem, Subject }
import ./stage { across, after_bob, ann_sends, left, race, right, start, upright }

test "creases that are drawn at once are split where they cross" {
  expect race([upright()], [line(0, 20, 100, 20)])
    == "0,20-50,20 0,50-50,50 50,0-50,20 50,20-50,50 50,20-100,20 50,50-50,100 50,50-100,50"
}

test "an operation on a crease follows it into its pieces" {
  expect race([upright()], [delete_crease(across)]) == "50,0-50,50 50,50-50,100"
  expect race([upright()], [delete_vertex(left)]) == "50,0-50,50 50,50-50,100"
  expect race([upright()], [move_crease(across, 60, 0, 60, 100), delete_vertex(left)])
    == "50,0-50,50 50,50-50,100 60,0-60,100"
}

test "a crease that has been split can be moved and committed in one edit" {
  expect race([upright()], [move_crease(across, 60, 0, 60, 100), commit([across])])
    == "50,0-50,50 50,50-50,100 60,0-60,100"
}

test "a commit takes in every piece, however often the crease was split" {
  var session = start()
  for x in [30, 60, 45] { _ = send(edit session, "bob", 1, [line(x, 0, x, 100)]) }
  expect send(edit session, "ann", 1, [commit([across])]) is none
  for crease in session.pattern.creases.all().values() {
    expect crease.is_committed == (crease.from.at.y == crease.to.at.y)
  }
}

test "a new crease follows a vertex that has moved" {
  expect race([move_vertex(left, 0, 30)], [line_between(:vertex(left), :at(spot(50, 0)))])
    == "0,30-50,0 0,30-100,50"
}

test "doing what someone has just done is no conflict" {
  for op in [
    delete_crease(across),
    delete_vertex(left),
    move_vertex(left, 0, 30),
    commit([across]),
    upright(),
  ] {
    expect race([op], [op]) == race([op], [])
  }
}

test "adding a vertex where there is one doesn't count as work" {
  expect race([dot(spot(0, 50))], [delete_vertex(left)]) == ""
  expect race([dot(spot(0, 50))], [move_vertex(left, 0, 30)]) == "0,30-100,50"
}

test "a crease can't be laid or committed once the same edit has deleted any piece of it" {
  // Ann's own move has split the crease at a vertex that she knows, and Bob has split it again.
  var session = after_bob([[dot(spot(50, 10))], [dot(spot(each(20, 80), 50))]])
  expect send(edit session, "ann", 2, [move_vertex(VertexId(4), 50, 50)]) is none
  op = each(move_crease(across, 0, 10, 100, 10), commit([across]))
  expect send(edit session, "ann", 2, [delete_vertex(VertexId(4)), op]) is some(:unknown(_))
}

test "a crease that has lost a piece can be deleted, but not committed" {
  var session = start()
  _ = send(edit session, "bob", 1, [upright()])
  _ = send(edit session, "bob", 2, [delete_crease(crease_at(session.pattern, 0, 50, 50, 50))])
  expect send(edit session, "ann", 1, [commit([across])])
    == :conflict(Conflict { item: :crease(across), event: :deleted, revision: 3, author: "bob" })
  expect send(edit session, "ann", 1, [delete_crease(across)]) is none
  expect picture(session.pattern) == "50,0-50,50 50,50-50,100"
}

test "an edit that folded flat for its author is rejected if it doesn't any more" {
  // Ann lays a committed crease to a vertex that Bob has taken off the edge.
  var session = after_bob([[commit([across]), dot(spot(100, 20))]])
  tip = vertex_at(session.pattern, 100, 20)
  expect send(edit session, "bob", 2, [move_vertex(tip, 80, 20)]) is none
  to_tip = Op.move_crease(MoveCrease { crease: across, from: :vertex(left), to: :vertex(tip) })
  expect ann_sends(edit session, 2, [to_tip])
    == "vertex 4 at (800000000, 200000000) would have an odd number of committed creases (1)"
}

test "an author's own edits don't conflict with each other" {
  var session = start()
  _ = send(edit session, "bob", 1, [upright()])
  for y in [10, 20, 30] {
    expect send(edit session, "ann", 1, [move_crease(across, 0, y, 100, y)]) is none
  }

  expect send(edit session, "ann", 1, [commit([across])]) is none
  expect session.pattern.creases.all().values().count(crease => crease.is_committed) == 2

  expect send(edit session, "ann", 1, [delete_crease(across)]) is none
  expect send(edit session, "ann", 1, [commit([across])]) is some(:conflict(_))
}

test "an edit from the same base goes on after one that was rejected" {
  var session = after_bob([[line(0, 20, 100, 20)]])
  expect send(edit session, "ann", 1, [move_crease(across, 0, 20, 100, 20)]) is some(:overlap(_))
  expect send(edit session, "ann", 1, [delete_vertex(left)]) is none
  expect session.pattern.creases.all().keys() == [CreaseId(6)]
}

test "an edit can only name what its base had" {
  var session = start()
  expect send(edit session, "ann", 0, [delete_crease(across)])
    == :unknown(Subject { item: :crease(across) })
  expect send(edit session, "ann", 2, []) == :future_base
}

test "a history that was saved without backgrounds shows the same races" {
  (bob, ann, event) = each(
    (move_vertex(left, 0, 30), delete_crease(across), Event.moved),
    (line(20, 50, 40, 50), delete_crease(across), Event.redrawn),
    (move_crease(across, 0, 30, 100, 50), move_vertex(right, 100, 80), Event.moved),
  )
  session = after_bob([[bob, upright()]])
  var saved = History.new()
  for number in 1..=2 {
    revision = session.history.get(number) else panic("no revision")
    saved.add(
      Revision { ..revision, background: Frozen.of(Background {}) },
      history.default_capacity,
    )
  }

  var budget = Budget()
  unseen = news.since(saved, 1, "ann", session.pattern)
  expect rebase([ann], unseen, session.pattern, edit budget) fails Problem.conflict(Conflict {
    item: :crease(across),
    event,
    revision: 2,
    author: "bob",
  })
}
