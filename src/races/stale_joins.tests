// A join whose author hasn't seen all that has happened to its creases.
import ../helpers {
  assign, commit, crease_at, delete_crease, delete_vertex, dot, join_at, line, move_crease,
  move_vertex, picture, send, spot,
}
import ../ids { CreaseId, VertexId }
import ../session { Session }
import ../stage {
  after_bob, ann_sends, expect_no_change, left, left_piece, leftover, on_the_edge, right,
  right_piece, upright, uses_of, with_leftover,
}

test "a join is dropped if its vertex has gone since the base" {
  var session = with_leftover([[each(join_at(leftover), delete_vertex(leftover))]])
  expect_no_change(edit session, 3, join_at(leftover))
  expect ann_sends(edit session, 4, [join_at(leftover)]) == "there's no vertex 7"
}

test "deleting a vertex that the same edit has joined at leaves the crease" {
  var session = with_leftover()
  expect ann_sends(edit session, 3, [join_at(leftover), delete_vertex(leftover)]) == "0,50-100,50"

  // Nor does it have the conflicts of deleting them.
  session = after_bob([[30, 60].map(x => dot(spot(x, 50))), [join_at(VertexId(4))]])
  expect ann_sends(edit session, 2, [join_at(VertexId(5)), delete_vertex(VertexId(5))])
    == "0,50-100,50"
}

test "a join conflicts with unseen work on its vertex, or on either crease" {
  (piece, x, end) = each((left_piece, 0, left), (right_piece, 100, right))
  (bob, told) = each(
    (move_vertex(leftover, 60, 50), "vertex 7 was moved"),
    (move_crease(piece, 50, 50, x, 50), "crease {Int(piece)} was moved"),
    (move_vertex(end, (x + 50) / 2, 50), "crease {Int(piece)} was moved"),
    (commit([piece, left_piece, right_piece]), "crease 10 was committed"),
    (assign([piece], :valley), "crease {Int(piece)} was assigned"),
    (assign([piece], :unassigned), "crease {Int(piece)} was assigned"),
    (line(50, 50, x, 50), "crease {Int(piece)} was drawn over"),
  )
  var session = with_leftover([[bob]])
  expect ann_sends(edit session, 3, [join_at(leftover)]) == "{told} by bob in revision 4"
  expect send(edit session, "bob", 3, [join_at(leftover)]) is none
}

test "a join can't take in a line that someone has drawn unseen" {
  var session = with_leftover([[delete_crease(right_piece)], [line(50, 50, 80, 50)]])
  expect ann_sends(edit session, 3, [join_at(leftover)])
    == "crease 13 was added by bob in revision 5"
}

test "a vertex that can't be joined any more is told of as that, whoever spoiled it" {
  (bob, told) = each(
    (line(50, 50, 70, 0), "has 3 creases, and a join needs two"),
    (delete_crease(left_piece), "has 1 crease, and a join needs two"),
    (move_vertex(right, 100, 80), "is a corner, so its creases can't be joined"),
  )
  var session = with_leftover([[bob]])
  expect ann_sends(edit session, 3, [join_at(leftover)])
    == "vertex 7 at (500000000, 500000000) {told}"
}

test "a stale join takes the nearest pieces, and a guide that has gone isn't in its way" {
  var session = with_leftover([[dot(spot(80, 50))]])
  expect ann_sends(edit session, 3, [join_at(leftover)]) == "0,50-80,50 80,50-100,50"

  session = with_leftover([[upright()], [13, 14].map(id => delete_crease(CreaseId(id)))])
  expect ann_sends(edit session, 3, [join_at(leftover)]) == "0,50-100,50"

  session = with_leftover()
  expect ann_sends(edit session, 2, [delete_crease(CreaseId(8)), join_at(leftover)])
    == "0,50-100,50"
}

test "designers can join at different vertices of a crease at once" {
  var session = after_bob([[25, 50, 75].map(x => dot(spot(x, 50)))])
  for (author, vertex) in [("bob", each(4, 5, 6)), ("cy", 6), ("ann", 4), ("ann", 5)] {
    expect send(edit session, author, 2, [join_at(VertexId(vertex))]) is none
  }

  expect picture(session.pattern) == "0,50-100,50"
}

// ## Using the joined crease in the same edit

test "an edit can't go on to use a crease that it has joined, if that was split unseen" {
  (piece, end) = each((left_piece, left), (right_piece, right))
  var session = with_leftover([[dot(spot(each(20, 80), 50))]])
  for op in uses_of(piece, end) + [move_vertex(end, 60, 80)] {
    expect ann_sends(edit session, 3, [join_at(leftover), op])
      == "vertex 12 was given a crease by bob in revision 4"
  }

  // What comes first, or is done to another crease, is no guess.
  ops = [
    assign([left_piece, right_piece], :valley),
    join_at(leftover),
    delete_vertex(VertexId(4)),
    move_vertex(VertexId(5), 0, 0),
  ]
  expect send(edit session, "ann", 3, ops) is none and session.pattern.creases.size() == 2
}

test "a drag that would straighten a crease can't go with a join of it" {
  var session = with_leftover([[dot(spot(80, 50))]])
  for drag in [move_vertex(right, 100, 80), move_vertex(leftover, 40, 50)] {
    expect ann_sends(edit session, 3, [drag, join_at(leftover)])
      == "vertex 12 was given a crease by bob in revision 4"
  }
}

test "an edit can't use its own join to take a crease that someone has joined on" {
  var session = after_bob([[30, 60].map(x => dot(spot(x, 50))), [join_at(VertexId(4))]])
  expect ann_sends(edit session, 2, [join_at(VertexId(5)), delete_vertex(right)])
    == "crease 6 was moved by bob in revision 3"
}

// ## Passing a fold or a commit to only part of a crease

// Ann has made the left piece a mountain in revision 4, and this designer has then drawn a guide.
fn with_mountain_and_guide(author: Str, x: Int) -> Session {
  var session = with_leftover()
  expect send(edit session, "ann", 3, [assign([left_piece], :mountain)]) is none
  expect send(edit session, author, 4, [line(x, 0, x, 100)]) is none
  session
}

test "a join can't pass a fold to only part of a crease, whoever split that" {
  author = each("bob", "ann")
  var session = with_mountain_and_guide(author, 75)
  expect ann_sends(edit session, 4, [join_at(leftover)])
    == "vertex 15 was given a crease by {author} in revision 5"
}

test "a join can't pass a commit to only part of a crease" {
  var session = on_the_edge([50], [5])
  expect send(edit session, "bob", 3, [dot(spot(75, 0))]) is none
  expect ann_sends(edit session, 3, [join_at(VertexId(4))])
    == "vertex 7 was given a crease by bob in revision 4"
}

test "a join goes past a split if it passes nothing to the crease that was split" {
  var session = with_mountain_and_guide("bob", 25)
  expect ann_sends(edit session, 4, [join_at(leftover)])
    == "0,50-25,50M 25,0-25,50 25,50-25,100 25,50-100,50M"

  session = with_leftover([[line(75, 0, 75, 100)]])
  expect ann_sends(edit session, 3, [join_at(leftover)])
    == "0,50-75,50 75,0-75,50 75,50-75,100 75,50-100,50"
}

test "a join goes past a split if none of the crease is left without its fold" {
  var session = with_mountain_and_guide("bob", 75)
  far = crease_at(session.pattern, 75, 50, 100, 50)
  (author, op) = each(("ann", assign([far], :mountain)), ("bob", delete_crease(far)))
  expect send(edit session, author, 5, [op]) is none
  expect ann_sends(edit session, 4, [join_at(leftover)]).starts_with("0,50-75,50M")

  session = with_mountain_and_guide("bob", 75)
  expect ann_sends(edit session, 4, [assign([right_piece], :mountain), join_at(leftover)])
    .ends_with("75,50-100,50M")

  session = with_leftover([[assign([left_piece], :mountain)], [dot(spot(75, 50))]])
  expect send(edit session, "bob", 5, [join_at(VertexId(12))]) is none
  expect ann_sends(edit session, 4, [join_at(leftover)]) == "0,50-100,50M"
}

test "a fold can't reach only part of a crease by way of another join" {
  // Creases 7 to 10 are in a row. The first is a mountain, and the third is then cut at vertex 11.
  var session = after_bob([
    [20, 40, 80].map(x => dot(spot(x, 50))),
    [assign([CreaseId(7)], :mountain)],
    [dot(spot(60, 50))],
  ])

  // Either of its pieces is joined to a neighbour first, in the same edit or in an earlier one.
  var ops = [6, 5, 4][each(0, 1)..].map(vertex => join_at(VertexId(vertex)))
  if each(none, "ann", "cy") is some(author) {
    expect send(edit session, author, 3, [ops.remove(0)]) is none
  }

  expect ann_sends(edit session, 3, ops) == "vertex 11 was given a crease by bob in revision 4"
}
