import ./editor { MoveCrease, Op }
import ./helpers {
  assign, commit, crease_at, delete_crease, delete_vertex, dot, folded_line, join_at, line,
  line_between, move_crease, move_vertex, picture, send, spot, vertex_at,
}
import ./history { Background, History, Revision }
import ./ids { CreaseId, VertexId }
import ./problem { Conflict, Event, Problem, Subject }
import ./session { Session }
import ./stage {
  across, after_bob, ann_sends, expect_no_change, left, left_piece, leftover, race, right,
  right_piece, start, upright, with_leftover,
}

test "creases that are drawn at once are split where they cross" {
  expect race([upright()], [line(0, 20, 100, 20)])
    == "0,20-50,20 0,50-50,50 50,0-50,20 50,20-50,50 50,20-100,20 50,50-50,100 50,50-100,50"
}

test "an operation on a crease follows it into its pieces" {
  expect race([upright()], [delete_crease(across)]) == "50,0-50,50 50,50-50,100"
  expect race([upright()], [delete_vertex(left)]) == "50,0-50,50 50,50-50,100"
  expect race([upright()], [move_crease(across, 60, 0, 60, 100), delete_vertex(left)])
    == "50,0-50,50 50,50-50,100 60,0-60,100"
}

test "a crease that has been split can be moved and committed in one edit" {
  expect race([upright()], [move_crease(across, 60, 0, 60, 100), commit([across])])
    == "50,0-50,50 50,50-50,100 60,0-60,100"
}

test "a commit takes in every piece, however often the crease was split" {
  var session = start()
  for x in [30, 60, 45] { _ = send(edit session, "bob", 1, [line(x, 0, x, 100)]) }
  expect send(edit session, "ann", 1, [commit([across])]) is none
  for crease in session.pattern.creases.all().values() {
    expect crease.is_committed == (crease.from.at.y == crease.to.at.y)
  }
}

test "a new crease follows a vertex that has moved" {
  expect race([move_vertex(left, 0, 30)], [line_between(:vertex(left), :at(spot(50, 0)))])
    == "0,30-50,0 0,30-100,50"
}

test "doing what someone has just done is no conflict" {
  for op in [
    delete_crease(across),
    delete_vertex(left),
    move_vertex(left, 0, 30),
    commit([across]),
    upright(),
  ] {
    expect race([op], [op]) == race([op], [])
  }
}

test "adding a vertex where there is one doesn't count as work" {
  expect race([dot(spot(0, 50))], [delete_vertex(left)]) == ""
  expect race([dot(spot(0, 50))], [move_vertex(left, 0, 30)]) == "0,30-100,50"
}

test "a crease can't be laid or committed once the same edit has deleted any piece of it" {
  // Ann's own move has split the crease at a vertex that she knows, and Bob has split it again.
  var session = after_bob([[dot(spot(50, 10))], [dot(spot(each(20, 80), 50))]])
  expect send(edit session, "ann", 2, [move_vertex(VertexId(4), 50, 50)]) is none
  op = each(move_crease(across, 0, 10, 100, 10), commit([across]))
  expect send(edit session, "ann", 2, [delete_vertex(VertexId(4)), op]) is some(:unknown(_))
}

test "a crease that has lost a piece can be deleted, but not committed" {
  var session = start()
  _ = send(edit session, "bob", 1, [upright()])
  _ = send(edit session, "bob", 2, [delete_crease(crease_at(session.pattern, 0, 50, 50, 50))])
  expect send(edit session, "ann", 1, [commit([across])])
    == :conflict(Conflict { item: :crease(across), event: :deleted, revision: 3, author: "bob" })
  expect send(edit session, "ann", 1, [delete_crease(across)]) is none
  expect picture(session.pattern) == "50,0-50,50 50,50-50,100"
}

test "an edit that folded flat for its author is rejected if it doesn't any more" {
  // Ann lays a committed crease to a vertex that Bob has taken off the edge.
  var session = after_bob([[commit([across]), dot(spot(100, 20))]])
  tip = vertex_at(session.pattern, 100, 20)
  expect send(edit session, "bob", 2, [move_vertex(tip, 80, 20)]) is none
  to_tip = Op.move_crease(MoveCrease { crease: across, from: :vertex(left), to: :vertex(tip) })
  expect ann_sends(edit session, 2, [to_tip])
    == "vertex 4 at (800000000, 200000000) would have an odd number of committed creases (1)"
}

test "an author's own edits don't conflict with each other" {
  var session = start()
  _ = send(edit session, "bob", 1, [upright()])
  for y in [10, 20, 30] {
    expect send(edit session, "ann", 1, [move_crease(across, 0, y, 100, y)]) is none
  }

  expect send(edit session, "ann", 1, [commit([across])]) is none
  expect session.pattern.creases.all().values().count(crease => crease.is_committed) == 2

  expect send(edit session, "ann", 1, [delete_crease(across)]) is none
  expect send(edit session, "ann", 1, [commit([across])]) is some(:conflict(_))
}

test "an edit from the same base goes on after one that was rejected" {
  var session = after_bob([[line(0, 20, 100, 20)]])
  expect send(edit session, "ann", 1, [move_crease(across, 0, 20, 100, 20)]) is some(:overlap(_))
  expect send(edit session, "ann", 1, [delete_vertex(left)]) is none
  expect session.pattern.creases.all().keys() == [CreaseId(6)]
}

test "an edit can only name what its base had" {
  var session = start()
  expect send(edit session, "ann", 0, [delete_crease(across)])
    == :unknown(Subject { item: :crease(across) })
  expect send(edit session, "ann", 2, []) == :future_base
}

// ## Joining

test "a join is dropped if its vertex has gone since the base" {
  var session = with_leftover([[each(join_at(leftover), delete_vertex(leftover))]])
  expect_no_change(edit session, 3, join_at(leftover))
  expect ann_sends(edit session, 4, [join_at(leftover)]) == "there's no vertex 7"
}

test "deleting a vertex that the same edit has joined at leaves the crease" {
  var session = with_leftover()
  expect ann_sends(edit session, 3, [join_at(leftover), delete_vertex(leftover)]) == "0,50-100,50"

  // Nor does it have the conflicts of deleting them.
  session = after_bob([[30, 60].map(x => dot(spot(x, 50))), [join_at(VertexId(4))]])
  expect ann_sends(edit session, 2, [join_at(VertexId(5)), delete_vertex(VertexId(5))])
    == "0,50-100,50"
}

test "a join conflicts with unseen work on its vertex, or on either crease" {
  (piece, x, end) = each((left_piece, 0, left), (right_piece, 100, right))
  (bob, told) = each(
    (move_vertex(leftover, 60, 50), "vertex 7 was moved"),
    (move_crease(piece, 50, 50, x, 50), "crease {Int(piece)} was moved"),
    (move_vertex(end, (x + 50) / 2, 50), "crease {Int(piece)} was moved"),
    (commit([piece, left_piece, right_piece]), "crease 10 was committed"),
    (assign([piece], :valley), "crease {Int(piece)} was assigned"),
    (assign([piece], :unassigned), "crease {Int(piece)} was assigned"),
    (line(50, 50, x, 50), "crease {Int(piece)} was drawn over"),
  )
  var session = with_leftover([[bob]])
  expect ann_sends(edit session, 3, [join_at(leftover)]) == "{told} by bob in revision 4"
  expect send(edit session, "bob", 3, [join_at(leftover)]) is none
}

test "a join can't take in a line that someone has drawn unseen" {
  var session = with_leftover([[delete_crease(right_piece)], [line(50, 50, 80, 50)]])
  expect ann_sends(edit session, 3, [join_at(leftover)])
    == "crease 13 was added by bob in revision 5"
}

test "a vertex that can't be joined any more is told of as that, whoever spoiled it" {
  (bob, told) = each(
    (line(50, 50, 70, 0), "has 3 creases, and a join needs two"),
    (delete_crease(left_piece), "has 1 crease, and a join needs two"),
    (move_vertex(right, 100, 80), "is a corner, so its creases can't be joined"),
  )
  var session = with_leftover([[bob]])
  expect ann_sends(edit session, 3, [join_at(leftover)])
    == "vertex 7 at (500000000, 500000000) {told}"
}

test "a stale join takes the nearest pieces, and a guide that has gone isn't in its way" {
  var session = with_leftover([[dot(spot(80, 50))]])
  expect ann_sends(edit session, 3, [join_at(leftover)]) == "0,50-80,50 80,50-100,50"

  session = with_leftover([[upright()], [13, 14].map(id => delete_crease(CreaseId(id)))])
  expect ann_sends(edit session, 3, [join_at(leftover)]) == "0,50-100,50"

  session = with_leftover()
  expect ann_sends(edit session, 2, [delete_crease(CreaseId(8)), join_at(leftover)])
    == "0,50-100,50"
}

// ## A crease that has been joined

// Each way to name the piece, or to take it with its end.
fn uses_of(piece: CreaseId, end: VertexId) -> List<Op> {
  [
    delete_crease(piece),
    move_crease(piece, 0, 10, 100, 10),
    commit([piece]),
    assign([piece], :valley),
    delete_vertex(end),
  ]
}

test "to someone who knew them apart, creases that have been joined were moved" {
  (piece, end) = each((left_piece, left), (right_piece, right))
  var session = with_leftover([[join_at(leftover)]])
  for op in uses_of(piece, end) {
    expect ann_sends(edit session, 3, [op]).ends_with("was moved by bob in revision 4")
  }

  expect ann_sends(edit session, 3, [delete_crease(piece)])
    == "crease {Int(piece)} was moved by bob in revision 4"
  expect ann_sends(edit session, 3, [move_vertex(leftover, 50, 80)])
    == "vertex 7 was deleted by bob in revision 4"
  expect_no_change(edit session, 3, delete_vertex(leftover))
  expect ann_sends(edit session, 3, [move_vertex(right, 100, 80)]) == "0,50-100,80"
}

test "to someone who knew the crease whole, a join only takes back a split" {
  op = each(uses_of(across, right) + [move_vertex(right, 100, 80)])
  var session = with_leftover([[join_at(leftover)]])
  expect ann_sends(edit session, 1, [op]) == race([], [op])
}

test "after one's own join, either id stands for the whole crease" {
  (piece, end) = each((left_piece, left), (right_piece, right))
  for index, op in uses_of(piece, end) + [move_vertex(right, 100, 80)] {
    var session = with_leftover()
    expect send(edit session, "ann", 3, [join_at(leftover)]) is none
    expect send(edit session, "bob", 4, [dot(spot(20, 50))]) is none
    whole = (uses_of(across, end) + [move_vertex(right, 100, 80)])[index]
    expect ann_sends(edit session, 3, [op]) == race([dot(spot(20, 50))], [whole])
  }
}

test "designers can join at different vertices of a crease at once" {
  var session = after_bob([[25, 50, 75].map(x => dot(spot(x, 50)))])
  for (author, vertex) in [("bob", each(4, 5, 6)), ("cy", 6), ("ann", 4), ("ann", 5)] {
    expect send(edit session, author, 2, [join_at(VertexId(vertex))]) is none
  }

  expect picture(session.pattern) == "0,50-100,50"
}

test "a join doesn't hide the work that went into it, even if it was one's own" {
  joiner = each("ann", "bob")
  work = each(assign([right_piece], :unassigned), line(50, 50, 100, 50), move_vertex(right, 90, 50))
  var session = with_leftover([[dot(spot(20, 50))], [work]])
  expect send(edit session, joiner, 5, [join_at(leftover)]) is none

  near = crease_at(session.pattern, 0, 50, 20, 50)
  expect send(edit session, "ann", 4, [join_at(vertex_at(session.pattern, 20, 50))])
    is some(:conflict(_))
  for piece in [CreaseId(Int(near) + 1), right_piece] {
    expect send(edit session, "ann", 4, [delete_crease(piece)]) is some(:conflict(_))
  }
}

test "a fold that was chosen again still stops a drag after the same edit has joined it away" {
  var session = with_leftover([[assign([right_piece], :unassigned), join_at(leftover)]])
  expect ann_sends(edit session, 3, [move_vertex(left, 0, 30)])
    == "crease 10 was assigned by bob in revision 4"
}

test "a drag counts if it comes after a join in the same edit" {
  var session = with_leftover([[join_at(leftover), move_vertex(right, 100, 80)]])
  expect ann_sends(edit session, 1, [delete_crease(across)])
    == "crease 3 was moved by bob in revision 4"
}

test "creases that have been joined only in part can't be taken for one another, or bent" {
  joiner = each("ann", "cy")
  var session = with_leftover([[dot(spot(80, 50))]])
  expect send(edit session, joiner, 3, [join_at(leftover)]) is none
  drags = [move_vertex(left, 0, 30), move_vertex(right, 100, 80)]
  for op in uses_of(left_piece, left) + uses_of(right_piece, right) + drags {
    expect ann_sends(edit session, 3, [op]).ends_with("was moved by {joiner} in revision 5")
  }
}

test "a crease isn't taken to be gone while a part of it lives on in another" {
  var session = with_leftover([[dot(spot(80, 50))], [join_at(leftover)], [delete_vertex(right)]])
  expect ann_sends(edit session, 3, [delete_crease(right_piece)])
    == "crease 11 was moved by bob in revision 5"
}

test "an edit can't go on to use a crease that it has joined, if that was split unseen" {
  (piece, end) = each((left_piece, left), (right_piece, right))
  var session = with_leftover([[dot(spot(each(20, 80), 50))]])
  for op in uses_of(piece, end) + [move_vertex(end, 60, 80)] {
    expect ann_sends(edit session, 3, [join_at(leftover), op])
      == "vertex 12 was given a crease by bob in revision 4"
  }

  // What comes first, or is done to another crease, is no guess.
  ops = [
    assign([left_piece, right_piece], :valley),
    join_at(leftover),
    delete_vertex(VertexId(4)),
    move_vertex(VertexId(5), 0, 0),
  ]
  expect send(edit session, "ann", 3, ops) is none and session.pattern.creases.size() == 2
}

test "a drag that would straighten a crease can't go with a join of it" {
  var session = with_leftover([[dot(spot(80, 50))]])
  for drag in [move_vertex(right, 100, 80), move_vertex(leftover, 40, 50)] {
    expect ann_sends(edit session, 3, [drag, join_at(leftover)])
      == "vertex 12 was given a crease by bob in revision 4"
  }
}

test "an edit can't use its own join to take a crease that someone has joined on" {
  var session = after_bob([[30, 60].map(x => dot(spot(x, 50))), [join_at(VertexId(4))]])
  expect ann_sends(edit session, 2, [join_at(VertexId(5)), delete_vertex(right)])
    == "crease 6 was moved by bob in revision 3"
}

// ## A join that passes on a fold or a commit

// Ann has drawn a mountain over the half at this x, and Bob has joined the halves in revision 3.
fn with_spread_mountain(x: Int) -> Session {
  var session = start()
  expect send(edit session, "ann", 1, [folded_line(x, 50, 50, 50, :mountain)]) is none
  expect send(edit session, "bob", 2, [join_at(VertexId(4))]) is none
  session
}

test "a join that spreads a mountain has assigned all of the crease, whichever half had it" {
  var session = with_spread_mountain(each(0, 100))
  for op in [
    delete_crease(across),
    assign([across], :valley),
    move_crease(across, 0, 20, 100, 20),
    delete_vertex(left),
    move_vertex(right, 100, 80),
  ] {
    expect ann_sends(edit session, 1, [op]) == "crease 3 was assigned by bob in revision 3"
  }

  expect ann_sends(edit session, 1, [assign([across], :mountain)]) == "0,50-100,50M"
}

// The crease lies along the sheet's edge, where a piece can be committed by itself. It's cut at
// these vertices, from 4 on, and Ann commits these pieces in revision 3.
fn on_the_edge(cuts: [Int], pieces: [Int]) -> Session {
  var session = Session.new()
  expect send(edit session, "ann", 0, [line(0, 0, 100, 0)]) is none
  expect send(edit session, "ann", 1, cuts.map(x => dot(spot(x, 0)))) is none
  expect send(edit session, "ann", 2, [commit(pieces.map(id => CreaseId(id)))]) is none
  session
}

test "a join that spreads a commit has committed all of the crease, whichever half had it" {
  var session = on_the_edge([50], [each(5, 6)])
  expect send(edit session, "bob", 3, [join_at(VertexId(4))]) is none
  expect ann_sends(edit session, 3, [each(move_vertex(right, 100, 80), move_vertex(left, 0, 80))])
    == "crease 5 was committed by bob in revision 4"
}

test "a join of two committed halves doesn't stop a drag" {
  var session = on_the_edge([50], [5, 6])
  expect send(edit session, "bob", 3, [join_at(VertexId(4))]) is none
  expect ann_sends(edit session, 3, [move_vertex(right, 100, 80)]) == "0,0-100,80"
}

test "a join that spreads a commit stops a stale join, whichever half had it" {
  var session = on_the_edge([30, 60], [each(6, 7)])
  expect send(edit session, "bob", 3, [join_at(VertexId(4))]) is none
  expect ann_sends(edit session, 3, [join_at(VertexId(5))])
    == "crease 6 was committed by bob in revision 4"
}

// Ann has made the left piece a mountain in revision 4, and this designer has then drawn a guide.
fn with_mountain_and_guide(author: Str, x: Int) -> Session {
  var session = with_leftover()
  expect send(edit session, "ann", 3, [assign([left_piece], :mountain)]) is none
  expect send(edit session, author, 4, [line(x, 0, x, 100)]) is none
  session
}

test "a join can't pass a fold to only part of a crease, whoever split that" {
  author = each("bob", "ann")
  var session = with_mountain_and_guide(author, 75)
  expect ann_sends(edit session, 4, [join_at(leftover)])
    == "vertex 15 was given a crease by {author} in revision 5"
}

test "a join can't pass a commit to only part of a crease" {
  var session = on_the_edge([50], [5])
  expect send(edit session, "bob", 3, [dot(spot(75, 0))]) is none
  expect ann_sends(edit session, 3, [join_at(VertexId(4))])
    == "vertex 7 was given a crease by bob in revision 4"
}

test "a join goes past a split if it passes nothing to the crease that was split" {
  var session = with_mountain_and_guide("bob", 25)
  expect ann_sends(edit session, 4, [join_at(leftover)])
    == "0,50-25,50M 25,0-25,50 25,50-25,100 25,50-100,50M"

  session = with_leftover([[line(75, 0, 75, 100)]])
  expect ann_sends(edit session, 3, [join_at(leftover)])
    == "0,50-75,50 75,0-75,50 75,50-75,100 75,50-100,50"
}

test "a join goes past a split if none of the crease is left without its fold" {
  var session = with_mountain_and_guide("bob", 75)
  far = crease_at(session.pattern, 75, 50, 100, 50)
  (author, op) = each(("ann", assign([far], :mountain)), ("bob", delete_crease(far)))
  expect send(edit session, author, 5, [op]) is none
  expect ann_sends(edit session, 4, [join_at(leftover)]).starts_with("0,50-75,50M")

  session = with_mountain_and_guide("bob", 75)
  expect ann_sends(edit session, 4, [assign([right_piece], :mountain), join_at(leftover)])
    .ends_with("75,50-100,50M")

  session = with_leftover([[assign([left_piece], :mountain)], [dot(spot(75, 50))]])
  expect send(edit session, "bob", 5, [join_at(VertexId(12))]) is none
  expect ann_sends(edit session, 4, [join_at(leftover)]) == "0,50-100,50M"
}

test "a fold can't reach only part of a crease by way of another join" {
  // Creases 7 to 10 are in a row. The first is a mountain, and the third is then cut at vertex 11.
  var session = after_bob([
    [20, 40, 80].map(x => dot(spot(x, 50))),
    [assign([CreaseId(7)], :mountain)],
    [dot(spot(60, 50))],
  ])

  // Either of its pieces is joined to a neighbour first, in the same edit or in an earlier one.
  var ops = [6, 5, 4][each(0, 1)..].map(vertex => join_at(VertexId(vertex)))
  if each(none, "ann", "cy") is some(author) {
    expect send(edit session, author, 3, [ops.remove(0)]) is none
  }

  expect ann_sends(edit session, 3, ops) == "vertex 11 was given a crease by bob in revision 4"
}

// ## Saved histories

test "a history that was saved without backgrounds shows the same races" {
  (bob, ann, event) = each(
    (move_vertex(left, 0, 30), delete_crease(across), Event.moved),
    (line(20, 50, 40, 50), delete_crease(across), Event.redrawn),
    (move_crease(across, 0, 30, 100, 50), move_vertex(right, 100, 80), Event.moved),
  )
  session = after_bob([[bob, upright()]])
  var saved = History.new()
  for number in 1..=2 {
    revision = session.history.get(number) else panic("no revision")
    saved.add(
      Revision { ..revision, background: Frozen.of(Background {}) },
      history.default_capacity,
    )
  }

  var budget = Budget()
  unseen = news.since(saved, 1, "ann", session.pattern)
  expect rebase([ann], unseen, session.pattern, edit budget) fails Problem.conflict(Conflict {
    item: :crease(across),
    event,
    revision: 2,
    author: "bob",
  })
}
