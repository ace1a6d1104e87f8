// Stale edits of a crease that someone has drawn over.
import ../helpers {
  commit, crease_at, delete_crease, delete_vertex, dot, line, move_crease, move_vertex, send, spot,
}
import ../ids { VertexId }
import ../session { Session }
import ../stage { across, after_bob, ann_sends, expect_no_change, left, right, start, upright }

test "a crease that someone has drawn over unseen can be committed, but not deleted" {
  var session = after_bob([[line(20, 50, 40, 50)]])
  expect ann_sends(edit session, 1, [delete_crease(across)])
    == "crease 3 was drawn over by bob in revision 2"
  expect ann_sends(edit session, 1, [commit([across])]) == "0,50-20,50 20,50-40,50 40,50-100,50"
  expect session.pattern.creases.all().values().all(crease => crease.is_committed)
}

test "drawing over a crease counts in either direction, and after it has been split" {
  var session =
    after_bob([[each(line(0, 50, 100, 50), line(100, 50, 0, 50))], each([], [upright()])])
  for op in [delete_crease(across), move_crease(across, 0, 20, 100, 20), delete_vertex(right)] {
    expect ann_sends(edit session, 1, [op]) == "crease 3 was drawn over by bob in revision 2"
  }
}

test "drawing over a crease is no conflict if it was one's own, or over another piece" {
  var session = start()
  expect ann_sends(edit session, 1, [line(0, 50, 100, 50)]) == "0,50-100,50"
  expect ann_sends(edit session, 1, [delete_crease(across)]) == ""

  session = after_bob([[dot(spot(50, 50))], [line(50, 50, 100, 50)]])
  near = crease_at(session.pattern, 0, 50, 50, 50)
  expect ann_sends(edit session, 2, [delete_crease(near)]) == "50,50-100,50"
}

test "a line that's drawn where a crease used to be isn't drawn over it" {
  var session = after_bob([[dot(spot(50, 50))]])
  far = crease_at(session.pattern, 50, 50, 100, 50)
  twice = [delete_crease(far), line(50, 50, 100, 50), line(50, 50, 100, 50)]
  expect send(edit session, "bob", 2, twice) is none
  expect ann_sends(edit session, 1, [delete_crease(across)]) == "50,50-100,50"
}

test "a drag can't take half of a line that someone has drawn over the crease" {
  var session = Session.new()
  expect send(edit session, "ann", 0, [line(0, 0, 50, 50)]) is none
  expect send(edit session, "bob", 1, [line(0, 0, 100, 100)]) is none
  for op in [move_vertex(left, 0, 30), move_vertex(right, 50, 30)] {
    expect ann_sends(edit session, 1, [op]) == "crease 3 was drawn over by bob in revision 2"
  }

  expect_no_change(edit session, 1, move_vertex(left, 0, 0))
  expect ann_sends(edit session, 2, [move_vertex(left, 0, 30)]) == "0,30-50,50 50,50-100,100"
}

test "a crease that was drawn over stops a drag at its old end, and at one that it has been given" {
  var session =
    after_bob([[dot(spot(0, 10))], [move_crease(across, 0, 10, 100, 50)], [line(0, 10, 100, 50)]])
  expect ann_sends(edit session, 2, [move_vertex(each(left, VertexId(4)), 0, 30)])
    == "crease 3 was drawn over by bob in revision 4"
}

test "a crease that was drawn over stops no drag if it's gone, or one had laid it elsewhere" {
  var session = after_bob([[line(each(0, 20), 50, 100, 50)]])
  expect send(edit session, "bob", 1, [delete_crease(across)]) is none
  expect ann_sends(edit session, 1, [move_vertex(left, 0, 30)]) == ""

  session = start()
  expect send(edit session, "ann", 1, [move_crease(across, 0, 10, 100, 10)]) is none
  expect send(edit session, "bob", 2, [line(0, 10, 100, 10)]) is none
  expect ann_sends(edit session, 1, [move_vertex(left, 0, 30)]) == "0,10-100,10"
}

test "a piece that was drawn over still stops a drag after it has been merged into another" {
  var session = after_bob([[dot(spot(50, 50))], [line(50, 50, 100, 50)]])
  far = crease_at(session.pattern, 50, 50, 100, 50)
  expect send(edit session, "bob", 1, [move_vertex(left, 0, 10)]) is none
  expect ann_sends(edit session, 2, [move_vertex(right, 100, 80)])
    == "crease {Int(far)} was drawn over by bob in revision 3"
}
