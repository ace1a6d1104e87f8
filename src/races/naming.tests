// Which conflict an author is told of, and by which id.
import ../helpers {
  assign, commit, crease_at, delete_crease, delete_vertex, dot, join_at, line, line_between,
  move_crease, move_vertex, send, spot,
}
import ../ids { CreaseId, VertexId }
import ../stage {
  across, after_bob, ann_sends, left, left_piece, leftover, race, right, right_piece, upright,
  with_leftover,
}

test "a conflict says who did what, and when" {
  moved = move_crease(across, 0, 10, 100, 10)
  for ann in [move_vertex(left, 0, 70), delete_vertex(left)] {
    expect race([move_vertex(left, 0, 30)], [ann]) == "vertex 1 was moved by bob in revision 2"
  }

  for ann in [move_vertex(left, 0, 70), line_between(:at(spot(5, 5)), :vertex(left))] {
    expect race([delete_vertex(left)], [ann]) == "vertex 1 was deleted by bob in revision 2"
  }

  for ann in [moved, commit([across])] {
    expect race([delete_crease(across)], [ann]) == "crease 3 was deleted by bob in revision 2"
  }

  for ann in [moved, commit([across]), delete_crease(across)] {
    expect race([moved], [ann]) == "crease 3 was moved by bob in revision 2"
  }

  for ann in [moved, delete_crease(across), delete_vertex(right)] {
    expect race([commit([across]), upright()], [ann])
      == "crease 3 was committed by bob in revision 2"
  }

  expect race([line(0, 50, 50, 0)], [delete_vertex(left)])
    == "crease 5 was added by bob in revision 2"
  expect race([line(0, 0, 0, 100)], [delete_vertex(left)])
    == "vertex 1 was given a crease by bob in revision 2"
}

test "a split crease that someone has laid whole was moved, and not deleted" {
  var session = after_bob([[upright()]])
  expect send(edit session, "cy", 1, [move_crease(across, 0, 10, 100, 50)]) is none
  for op in [commit([across]), move_crease(across, 0, 20, 100, 20), move_vertex(right, 100, 80)] {
    expect ann_sends(edit session, 1, [op]) == "crease 3 was moved by cy in revision 3"
  }
}

test "a crease that the same edit has deleted is named by the id that the author knows" {
  op = each(commit([across]), move_crease(across, 0, 10, 100, 10))
  expect race([upright()], [delete_crease(across), op]) == "there's no crease 3"
}

test "a merged crease isn't said to have suffered what its neighbour did before the merge" {
  var session = after_bob([[dot(spot(50, 50))], [dot(spot(20, 50))]])
  far = crease_at(session.pattern, 50, 50, 100, 50)
  expect send(edit session, "bob", 3, [delete_vertex(left)]) is none
  expect send(edit session, "bob", 1, [move_vertex(right, 100, 80)]) is none
  expect ann_sends(edit session, 2, [commit([far])])
    == "crease {Int(far)} was moved by bob in revision 5"
}

// ## Which of several comes first

test "a drag is told of after what was done to the very item, and before folding" {
  drag = move_vertex(right, 100, 90)
  expect race([drag, commit([across])], [delete_crease(across)])
    == "crease 3 was committed by bob in revision 2"
  expect race([drag], [delete_crease(across), delete_vertex(right)])
    == "vertex 2 was moved by bob in revision 2"
  expect race([move_vertex(right, 80, 50)], [commit([across])])
    == "crease 3 was moved by bob in revision 2"

  var session = after_bob([[move_crease(across, 0, 50, 100, 10)], [move_vertex(left, 0, 10)]])
  expect ann_sends(edit session, 1, [commit([across])]) == "crease 3 was moved by bob in revision 2"
}

test "a commit is told of before folding, by the id that the sender knew if she knew one" {
  expect race([commit([across]), upright()], [move_vertex(right, 80, 50)])
    == "crease 3 was committed by bob in revision 2"

  var session = after_bob([[line(0, 50, 50, 0)], [commit([CreaseId(5)])]])
  expect ann_sends(edit session, 1, [move_vertex(left, 0, 30)])
    == "crease 5 was committed by bob in revision 3"
}

test "a drag is told of a commit before a line that was drawn over, whichever vertex has it" {
  var session = after_bob([[line(0, 10, 100, 10)], [line(0, 50, 100, 50), commit([CreaseId(6)])]])
  expect ann_sends(edit session, 2, [move_vertex(left, 0, 60), move_vertex(VertexId(4), 0, 20)])
    == "crease 6 was committed by bob in revision 3"
}

test "a join's conflict comes before its mixed folds" {
  var session = with_leftover([[assign([left_piece], :mountain)], [assign([right_piece], :valley)]])
  expect ann_sends(edit session, 4, [join_at(leftover)])
    == "crease 11 was assigned by bob in revision 5"
}
