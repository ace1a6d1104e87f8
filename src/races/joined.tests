// Stale edits of creases that have been joined.
import ../helpers {
  assign, crease_at, delete_crease, delete_vertex, dot, folded_line, join_at, line, move_crease,
  move_vertex, send, spot, vertex_at,
}
import ../ids { CreaseId, VertexId }
import ../session { Session }
import ../stage {
  across, ann_sends, expect_no_change, left, left_piece, leftover, on_the_edge, race, right,
  right_piece, start, uses_of, with_leftover,
}

test "to someone who knew them apart, creases that have been joined were moved" {
  (piece, end) = each((left_piece, left), (right_piece, right))
  var session = with_leftover([[join_at(leftover)]])
  for op in uses_of(piece, end) {
    expect ann_sends(edit session, 3, [op]).ends_with("was moved by bob in revision 4")
  }

  expect ann_sends(edit session, 3, [delete_crease(piece)])
    == "crease {Int(piece)} was moved by bob in revision 4"
  expect ann_sends(edit session, 3, [move_vertex(leftover, 50, 80)])
    == "vertex 7 was deleted by bob in revision 4"
  expect_no_change(edit session, 3, delete_vertex(leftover))
  expect ann_sends(edit session, 3, [move_vertex(right, 100, 80)]) == "0,50-100,80"
}

test "to someone who knew the crease whole, a join only takes back a split" {
  op = each(uses_of(across, right) + [move_vertex(right, 100, 80)])
  var session = with_leftover([[join_at(leftover)]])
  expect ann_sends(edit session, 1, [op]) == race([], [op])
}

test "after one's own join, either id stands for the whole crease" {
  (piece, end) = each((left_piece, left), (right_piece, right))
  for index, op in uses_of(piece, end) + [move_vertex(right, 100, 80)] {
    var session = with_leftover()
    expect send(edit session, "ann", 3, [join_at(leftover)]) is none
    expect send(edit session, "bob", 4, [dot(spot(20, 50))]) is none
    whole = (uses_of(across, end) + [move_vertex(right, 100, 80)])[index]
    expect ann_sends(edit session, 3, [op]) == race([dot(spot(20, 50))], [whole])
  }
}

test "a join doesn't hide the work that went into it, even if it was one's own" {
  joiner = each("ann", "bob")
  work = each(assign([right_piece], :unassigned), line(50, 50, 100, 50), move_vertex(right, 90, 50))
  var session = with_leftover([[dot(spot(20, 50))], [work]])
  expect send(edit session, joiner, 5, [join_at(leftover)]) is none

  near = crease_at(session.pattern, 0, 50, 20, 50)
  expect send(edit session, "ann", 4, [join_at(vertex_at(session.pattern, 20, 50))])
    is some(:conflict(_))
  for piece in [CreaseId(Int(near) + 1), right_piece] {
    expect send(edit session, "ann", 4, [delete_crease(piece)]) is some(:conflict(_))
  }
}

test "a fold that was chosen again still stops a drag after the same edit has joined it away" {
  var session = with_leftover([[assign([right_piece], :unassigned), join_at(leftover)]])
  expect ann_sends(edit session, 3, [move_vertex(left, 0, 30)])
    == "crease 10 was assigned by bob in revision 4"
}

test "a drag counts if it comes after a join in the same edit" {
  var session = with_leftover([[join_at(leftover), move_vertex(right, 100, 80)]])
  expect ann_sends(edit session, 1, [delete_crease(across)])
    == "crease 3 was moved by bob in revision 4"
}

test "creases that have been joined only in part can't be taken for one another, or bent" {
  joiner = each("ann", "cy")
  var session = with_leftover([[dot(spot(80, 50))]])
  expect send(edit session, joiner, 3, [join_at(leftover)]) is none
  drags = [move_vertex(left, 0, 30), move_vertex(right, 100, 80)]
  for op in uses_of(left_piece, left) + uses_of(right_piece, right) + drags {
    expect ann_sends(edit session, 3, [op]).ends_with("was moved by {joiner} in revision 5")
  }
}

test "a crease isn't taken to be gone while a part of it lives on in another" {
  var session = with_leftover([[dot(spot(80, 50))], [join_at(leftover)], [delete_vertex(right)]])
  expect ann_sends(edit session, 3, [delete_crease(right_piece)])
    == "crease 11 was moved by bob in revision 5"
}

// ## A join that passes on a fold or a commit

// Ann has drawn a mountain over the half at this x, and Bob has joined the halves in revision 3.
fn with_spread_mountain(x: Int) -> Session {
  var session = start()
  expect send(edit session, "ann", 1, [folded_line(x, 50, 50, 50, :mountain)]) is none
  expect send(edit session, "bob", 2, [join_at(VertexId(4))]) is none
  session
}

test "a join that spreads a mountain has assigned all of the crease, whichever half had it" {
  var session = with_spread_mountain(each(0, 100))
  for op in [
    delete_crease(across),
    assign([across], :valley),
    move_crease(across, 0, 20, 100, 20),
    delete_vertex(left),
    move_vertex(right, 100, 80),
  ] {
    expect ann_sends(edit session, 1, [op]) == "crease 3 was assigned by bob in revision 3"
  }

  expect ann_sends(edit session, 1, [assign([across], :mountain)]) == "0,50-100,50M"
}

test "a join that spreads a commit has committed all of the crease, whichever half had it" {
  var session = on_the_edge([50], [each(5, 6)])
  expect send(edit session, "bob", 3, [join_at(VertexId(4))]) is none
  expect ann_sends(edit session, 3, [each(move_vertex(right, 100, 80), move_vertex(left, 0, 80))])
    == "crease 5 was committed by bob in revision 4"
}

test "a join of two committed halves doesn't stop a drag" {
  var session = on_the_edge([50], [5, 6])
  expect send(edit session, "bob", 3, [join_at(VertexId(4))]) is none
  expect ann_sends(edit session, 3, [move_vertex(right, 100, 80)]) == "0,0-100,80"
}

test "a join that spreads a commit stops a stale join, whichever half had it" {
  var session = on_the_edge([30, 60], [each(6, 7)])
  expect send(edit session, "bob", 3, [join_at(VertexId(4))]) is none
  expect ann_sends(edit session, 3, [join_at(VertexId(5))])
    == "crease 6 was committed by bob in revision 4"
}
