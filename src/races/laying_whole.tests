// The commits and folds of pieces that are laid as one, by `move_crease` or to follow a drag.
import ../helpers {
  assign, commit, crease_at, delete_crease, dot, folded_line, line, move_crease, move_vertex,
  picture, send, spot, vertex_at,
}
import ../ids { CreaseId }
import ../operations { Op }
import ../problem { Place }
import ../session { Session }
import ../stage { across, after_bob, ann_sends, left, left_piece, right, right_piece, upright }

// Bob has cut the crease, and Ann has made this edit of its pieces as revision 3.
fn with_folds(ops: [Op]) -> Session {
  var session = after_bob([[upright()]])
  expect send(edit session, "ann", 2, ops) is none
  session
}

test "a crease stays committed when it's laid whole, whichever piece one had committed" {
  // It's along the edge, where one piece can be committed by itself.
  var session = after_bob([[move_crease(across, 0, 0, 100, 0)], [dot(spot(50, 0))]])
  half = crease_at(session.pattern, 50, 0, each(0, 100), 0)
  expect send(edit session, "ann", 3, [commit([half])]) is none

  corner = vertex_at(session.pattern, 100, 0)
  op = each(move_vertex(corner, 100, 30), move_crease(across, 0, 0, 100, 30))
  expect ann_sends(edit session, 2, [op]) == "0,0-100,30"
  expect session.pattern.creases.all().values().all(crease => crease.is_committed)
}

test "pieces that are laid as one take the mountain or valley that any of them had" {
  (op, expected) = each(
    (move_vertex(right, 100, 80), "0,50-50,65M 50,0-50,50 50,50-50,65 50,65-50,100 50,65-100,80M"),
    (move_crease(across, 60, 0, 60, 100), "50,0-50,50 50,50-50,100 60,0-60,100M"),
  )
  for pieces in [[left_piece][..], [right_piece][..], [left_piece, right_piece][..]] {
    var session = with_folds([assign(pieces, :mountain)])
    expect ann_sends(edit session, 1, [op]) == expected
  }
}

test "a mountain and a valley can't be laid as one, unless the edit has assigned them anew" {
  op = each(move_vertex(right, 100, 80), move_crease(across, 60, 0, 60, 100))
  var session = with_folds([assign([left_piece], :mountain), assign([right_piece], :valley)])
  expect send(edit session, "ann", 1, [op]) == :mixed_folds(Place { at: spot(75, 50) })
  expect send(edit session, "ann", 1, [assign([across], :valley), op]) is none
  expect not picture(session.pattern).contains("M")
}

test "a conflict comes before mixed folds, whichever operation has it" {
  op = each(move_crease(across, 60, 0, 60, 100), folded_line(0, 50, 50, 50, :valley))
  var session = with_folds([assign([left_piece], :mountain), assign([right_piece], :valley)])
  _ = send(edit session, "bob", 3, [line(0, 50, 50, 50)])
  expect ann_sends(edit session, 1, [op, move_vertex(left, 0, 30)])
    == "crease 3 was drawn over by bob in revision 4"
}

// ## What that counts as, to someone who hadn't seen it

test "laying a committed crease whole isn't a second commit" {
  var session = after_bob([[commit([across])], [upright()]])
  expect send(edit session, "bob", 2, [move_vertex(right, 100, 80)]) is none
  expect ann_sends(edit session, 2, [delete_crease(across)])
    == "crease 3 was moved by bob in revision 4"
}

test "neither laying a crease nor dragging it straight is an assignment" {
  var session = with_folds([assign([right_piece], :mountain)])
  expect send(edit session, "ann", 1, [move_vertex(right, 100, 80)]) is none
  for piece in [left_piece, right_piece] {
    expect send(edit session, "bob", 3, [delete_crease(piece)])?.explanation()
      == "crease {Int(piece)} was moved by ann in revision 4"
  }

  session = after_bob([[assign([across], :valley)], [move_crease(across, 0, 50, 100, 20)]])
  expect ann_sends(edit session, 2, [move_vertex(left, 0, 30)]) == "0,30-100,20V"
}

test "an unseen assignment of a piece still stops a drag after it has been merged into another" {
  var session = with_folds([assign([right_piece], :mountain)])
  expect send(edit session, "ann", 1, [move_vertex(right, 100, 80)]) is none
  expect send(edit session, "bob", 2, [move_vertex(left, 0, 30)])?.explanation()
    == "crease 11 was assigned by ann in revision 3"
  expect send(edit session, "bob", 2, [assign([left_piece], :valley)])?.explanation()
    == "crease 10 was moved by ann in revision 4"
}

// ## The known limit that README.md gives

test "laying a crease whole only counts as committing it if the piece that's kept was a draft" {
  (half, told) = each((5, "0,30-100,80"), (6, "crease 5 was committed by bob in revision 4"))
  var session = Session.new()
  expect send(edit session, "ann", 0, [line(0, 0, 100, 0)]) is none
  expect send(edit session, "ann", 1, [dot(spot(50, 0))]) is none
  expect send(edit session, "bob", 2, [commit([CreaseId(half)])]) is none
  op = each(move_vertex(left, 0, 30), move_crease(across, 0, 30, 100, 0))
  expect send(edit session, "bob", 1, [op]) is none
  expect ann_sends(edit session, 3, [move_vertex(right, 100, 80)]) == told
}

test "laying a crease whole only counts as assigning it if the piece that's kept had no fold" {
  (x, told) = each((0, "0,10-100,80M"), (100, "crease 6 was assigned by bob in revision 3"))
  var session = after_bob([[folded_line(x, 50, 50, 50, :mountain)]])
  expect send(edit session, "bob", 1, [move_crease(across, 0, 10, 100, 50)]) is none
  expect ann_sends(edit session, 2, [move_vertex(right, 100, 80)]) == told
}

test "a fold that spreads as its crease follows a drag isn't an assignment, whichever half had it" {
  var session = after_bob([[folded_line(each(0, 100), 50, 50, 50, :mountain)]])
  expect send(edit session, "bob", 1, [move_vertex(left, 0, 10)]) is none
  expect ann_sends(edit session, 2, [move_vertex(right, 100, 80)]) == "0,10-100,80M"
}
