// A stale deletion of a vertex, which leaves no stub of the creases that ended there.
import ../helpers {
  commit, crease_at, delete_crease, delete_vertex, dot, join_at, line, move_crease, move_vertex,
  picture, send, spot, vertex_at,
}
import ../ids { CreaseId }
import ../session { Session }
import ../stage { across, after_bob, ann_sends, left, race, right, start, upright }

// Bob has cut the crease, and then deleted its left piece or that piece's end.
fn with_stub() -> Session {
  after_bob([[upright()], [each(delete_crease(CreaseId(10)), delete_vertex(left))]])
}

test "deleting a crease's end takes what's left of it, though the nearest piece has gone" {
  var session = with_stub()
  expect send(edit session, "ann", 1, [delete_vertex(left)]) is none
  expect session.pattern.creases.all().keys() == [CreaseId(8), CreaseId(9)]
  expect session.pattern.vertices.all().keys().map(id => Int(id)) == [2, 4, 5, 7]
}

test "deleting a piece's end leaves the other piece, if one knew them apart" {
  var session = with_stub()
  expect ann_sends(edit session, 2, [delete_vertex(left)]) == "50,0-50,50 50,50-50,100 50,50-100,50"
}

test "what's left of a crease has the conflicts of deleting it" {
  (op, told) = each((line(60, 50, 80, 50), "drawn over"), (move_vertex(right, 100, 80), "moved"))
  var session = with_stub()
  expect send(edit session, "bob", 3, [op]) is none
  expect ann_sends(edit session, 1, [delete_vertex(left)])
    == "crease 3 was {told} by bob in revision 4"
}

test "deleting a vertex leaves a crease that has been laid elsewhere" {
  expect race([move_crease(across, 0, 20, 100, 20)], [delete_vertex(left)]) == "0,20-100,20"
}

test "a crease that has left the vertex is left alone if any of it was laid, or followed straight" {
  var session = with_stub()
  (base, op) =
    each((3, move_crease(CreaseId(11), 50, 50, 100, 80)), (1, move_vertex(right, 100, 80)))
  expect send(edit session, "bob", 3, [dot(spot(70, 50))]) is none
  expect send(edit session, "bob", base, [op]) is none
  before = picture(session.pattern)
  expect ann_sends(edit session, 1, [delete_vertex(left)]) == before
}

test "what's left of a crease can't be taken if someone has committed it" {
  // It's along the edge, where one piece can be committed by itself.
  var session = after_bob([[move_crease(across, 0, 0, 100, 0)], [dot(spot(50, 0))]])
  corner = vertex_at(session.pattern, 0, 0)
  far = crease_at(session.pattern, 50, 0, 100, 0)
  expect send(edit session, "bob", 3, [delete_vertex(corner), commit([far])]) is none
  expect ann_sends(edit session, 2, [delete_vertex(corner)])
    == "crease 3 was committed by bob in revision 4"
}

test "a crease that one has drawn since the base leaves no stub either" {
  var session = start()
  expect send(edit session, "ann", 1, [line(0, 50, 40, 10)]) is none
  expect send(edit session, "bob", 2, [dot(spot(20, 30))]) is none
  expect send(edit session, "bob", 3, [delete_vertex(left)]) is none
  expect ann_sends(edit session, 1, [delete_vertex(left)]) == ""
}

test "a crease goes whole if one has put its old end back on it" {
  var session = after_bob([[dot(spot(30, 50)), dot(spot(80, 50))]])
  near = crease_at(session.pattern, 0, 50, 30, 50)
  expect send(edit session, "bob", 2, [delete_crease(near)]) is none
  expect send(edit session, "ann", 1, [move_vertex(left, 50, 50)]) is none
  expect ann_sends(edit session, 1, [delete_vertex(left)]) == ""
}

test "deleting a crease's end leaves no stub, though what was left has been joined" {
  var session = after_bob([[30, 60].map(x => dot(spot(x, 50)))])
  ops = [
    delete_crease(crease_at(session.pattern, 0, 50, 30, 50)),
    join_at(vertex_at(session.pattern, 60, 50)),
  ]
  expect send(edit session, "bob", 2, ops) is none
  expect ann_sends(edit session, 1, [delete_vertex(left)]) == ""
}

test "deleting a vertex spares an unseen crease that the author's own move has put it on" {
  var session = start()
  _ = send(edit session, "bob", 1, [upright()])
  expect send(edit session, "ann", 1, [delete_crease(across), move_vertex(left, 50, 20)]) is none
  expect send(edit session, "ann", 1, [delete_vertex(left)])?.explanation()
    == "crease 6 was added by bob in revision 2"
}
