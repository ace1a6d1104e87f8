// Stale edits of a crease whose end someone has dragged.
import ../helpers {
  commit, crease_at, delete_crease, delete_vertex, dot, line, move_crease, move_vertex, send, spot,
  vertex_at,
}
import ../ids { VertexId }
import ../stage { across, after_bob, ann_sends, left, right, start, upright }

test "a crease whose ends were dragged can't be deleted, laid elsewhere or committed unseen" {
  var session = after_bob([[move_vertex(left, 0, 60), move_vertex(right, 100, 60)]])
  for op in [delete_crease(across), move_crease(across, 0, 20, 100, 20), commit([across])] {
    expect ann_sends(edit session, 1, [op]) == "crease 3 was moved by bob in revision 2"
  }

  expect ann_sends(edit session, 2, [commit([across])]) == "0,60-100,60"
}

test "the other end of a dragged crease can be dragged, but not deleted" {
  var session = after_bob([[move_vertex(right, 100, 90)]])
  expect ann_sends(edit session, 1, [delete_vertex(left)])
    == "crease 3 was moved by bob in revision 2"
  expect ann_sends(edit session, 1, [move_vertex(left, 0, 10)]) == "0,10-100,90"
}

test "a drag of a piece's end counts, even if that piece has since been split or deleted" {
  var session = after_bob([[upright()]])
  middle = vertex_at(session.pattern, 50, 50)
  expect send(edit session, "bob", 2, [move_vertex(each(middle, right), 70, 70)]) is none
  piece = session.pattern.creases_at(right)[0].0
  expect send(edit session, "cy", 3, [each(line(60, 0, 60, 100), delete_crease(piece))]) is none
  expect ann_sends(edit session, 1, [delete_crease(across)])
    == "crease 3 was moved by bob in revision 3"
}

test "a vertex only drags the creases that are at it when it moves" {
  // It lands on the crease.
  var session = after_bob([[dot(spot(50, 10))], [move_vertex(VertexId(4), 50, 50)]])
  expect ann_sends(edit session, 1, [delete_crease(across)]) == ""

  // The crease has two pieces, and it's at the other one, or at one that's gone.
  for is_gone in [false, true] {
    session = after_bob([[dot(spot(50, 50))]])
    [near, far] = [0, 100].map(x => crease_at(session.pattern, x, 50, 50, 50)) else never
    if is_gone {
      expect send(edit session, "bob", 2, [delete_crease(far)]) is none
    }

    expect send(edit session, "bob", 2, [move_vertex(right, 100, 90)]) is none
    (base, crease) = if is_gone { (1, across) } else { (2, near) }
    expect send(edit session, "ann", base, [delete_crease(crease)]) is none
  }
}

test "a drag is no conflict if it was one's own, or the crease is gone" {
  var session = start()
  expect ann_sends(edit session, 1, [move_vertex(right, 100, 90)]) == "0,50-100,90"
  expect ann_sends(edit session, 1, [commit([across])]) == "0,50-100,90"

  session =
    after_bob([[move_vertex(right, 100, 90), dot(spot(50, 70))], [delete_vertex(VertexId(4))]])
  expect ann_sends(edit session, 1, [delete_crease(across)]) == ""
}
