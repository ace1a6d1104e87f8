// Stale edits of a crease that someone has committed.
import ../helpers {
  commit, crease_at, delete_crease, dot, line, move_crease, move_vertex, send, spot, vertex_at,
}
import ../ids { CreaseId }
import ../stage { across, after_bob, ann_sends, left, race, right, start, upright }

test "a vertex can't be dragged if someone has committed a crease at it unseen" {
  var session = after_bob([[commit([across])]])
  expect ann_sends(edit session, 1, [move_vertex(right, 100, 80)])
    == "crease 3 was committed by bob in revision 2"
  expect ann_sends(edit session, 1, [move_vertex(right, 100, 50)]) == "0,50-100,50"
  expect session.history.get(3)?.changes.size == 0
  expect ann_sends(edit session, 3, [move_vertex(right, 100, 80)]) == "0,50-100,80"
}

test "a vertex can be dragged if what's new at it is a draft, or one's own commit" {
  expect race([line(0, 50, 50, 0)], [move_vertex(left, 0, 30)]) == "0,30-50,0 0,30-100,50"

  var session = start()
  expect ann_sends(edit session, 1, [commit([across])]) == "0,50-100,50"
  expect ann_sends(edit session, 1, [move_vertex(left, 0, 30)]) == "0,30-100,50"

  // Bob's line from the vertex is in two pieces, and he only commits the far one.
  session = after_bob([[line(0, 50, 0, 0), dot(spot(0, 20))]])
  far = crease_at(session.pattern, 0, 20, 0, 0)
  expect send(edit session, "bob", 2, [commit([far])]) is none
  expect ann_sends(edit session, 1, [move_vertex(left, 10, 50)])
    == "0,0-0,20 0,20-10,50 10,50-100,50"
}

test "an unseen commit of a piece still stops a drag after the piece has been merged into another" {
  // It's along the edge, where one piece can be committed by itself.
  var session = after_bob([[move_crease(across, 0, 0, 100, 0)], [dot(spot(50, 0))]])
  [near, far] = [0, 100].map(x => vertex_at(session.pattern, x, 0)) else never
  halves = each([0, 100], [100, 0]).map(x => crease_at(session.pattern, x, 0, 50, 0))
  for (base, op) in [
    (3, commit([halves[0]])),
    (4, commit([halves[1]])),
    (2, move_vertex(near, 0, 10)),
  ] {
    expect send(edit session, "bob", base, [op]) is none
  }

  expect ann_sends(edit session, 4, [move_vertex(far, 100, 30)])
    == "crease {Int(halves[1])} was committed by bob in revision 5"
  expect ann_sends(edit session, 5, [move_vertex(far, 100, 30)]) == "0,10-100,30"
}

test "a second commit protects every piece of the crease, and only what it names" {
  var session = after_bob([[commit([across]), line(0, 10, 100, 10)], [upright()]])
  expect send(edit session, "cy", 2, [commit([across])]) is none
  for x in [0, 100] {
    half = crease_at(session.pattern, x, 50, 50, 50)
    expect ann_sends(edit session, 3, [delete_crease(half)])
      == "crease {Int(half)} was committed by cy in revision 4"
  }

  expect send(edit session, "ann", 2, [delete_crease(CreaseId(6))]) is none
}
