// A stale drag of a vertex to where someone has already put it.
import ../helpers { delete_crease, delete_vertex, dot, line, move_crease, move_vertex, send, spot }
import ../ids { CreaseId }
import ../stage { across, after_bob, ann_sends, expect_no_change, left, right, start, upright }

test "the same drag conflicts if theirs only moved an end piece of the crease" {
  drag = move_vertex(right, 100, 80)
  var session = after_bob([[upright()], [drag]])
  expect ann_sends(edit session, 1, [drag]) == "crease 3 was moved by bob in revision 3"
  expect_no_change(edit session, 2, drag)
}

test "the same drag changes nothing if theirs took the whole crease along" {
  drag = move_vertex(right, 100, 80)
  var session = start()
  for op in each([upright(), drag], [drag, upright()]) {
    expect send(edit session, "bob", 1, [op]) is none
  }

  expect_no_change(edit session, 1, drag)
}

test "the same drag is told of the last one that moved only a piece, whatever came after" {
  drag = move_vertex(right, 100, 80)
  var session = after_bob([[upright()], [move_vertex(right, 100, 60)], [drag]])
  (base, op) =
    each((4, line(70, 0, 70, 100)), (4, delete_vertex(left)), (1, move_vertex(left, 0, 0)))
  expect send(edit session, "bob", base, [op]) is none
  expect ann_sends(edit session, 1, [drag]) == "crease 3 was moved by bob in revision 4"
}

test "an end piece is still only that if it follows straight, or the rest has been deleted" {
  drag = move_vertex(right, 100, 80)
  (op, base) = each((dot(spot(70, 50)), 2), (delete_vertex(left), 3))
  var session = after_bob([[upright()], [op]])
  expect send(edit session, "bob", base, [drag]) is none
  expect ann_sends(edit session, 1, [drag]) == "crease 3 was moved by bob in revision 4"
}

test "a drag that bent a crease still counts after the rest is deleted and the piece is dragged on" {
  var session = after_bob([[dot(spot(50, 50))], [move_crease(CreaseId(6), 50, 50, 100, 50)]])
  for op in [move_vertex(right, 100, 80), delete_crease(CreaseId(5)), move_vertex(right, 100, 90)] {
    expect send(edit session, "bob", session.history.latest, [op]) is none
  }

  expect ann_sends(edit session, 1, [move_vertex(right, 100, 90)])
    == "crease 3 was moved by bob in revision 4"
}

test "the same drag changes nothing if the crease was whole at the time, or the bend is one's own" {
  drag = move_vertex(right, 100, 80)
  var session = after_bob([[upright(), drag], [move_vertex(left, 0, 10)]])
  expect_no_change(edit session, 1, drag)

  session = after_bob([[upright()]])
  expect send(edit session, "bob", 1, [drag, move_crease(across, 0, 10, 100, 80)]) is none
  expect_no_change(edit session, 1, drag)

  session = after_bob([[upright()]])
  expect send(edit session, "ann", 2, [drag]) is none
  expect_no_change(edit session, 1, drag)
}
