// Stale assignments, and stale edits of a crease that someone has assigned.
import ../helpers {
  assign, commit, crease_at, delete_crease, delete_vertex, dot, folded_line, line, move_crease,
  move_vertex, send, spot,
}
import ../ids { CreaseId }
import ../operations { Op }
import ../pattern { Fold }
import ../stage {
  across, after_bob, ann_sends, expect_no_change, left, left_piece, race, right, right_piece, start,
  upright,
}

test "an assignment takes in every piece" {
  expect race([upright()], [assign([across], :mountain)])
    == "0,50-50,50M 50,0-50,50 50,50-50,100 50,50-100,50M"
}

test "an assignment has the conflicts of a commit" {
  valley = assign([across], :valley)
  expect race([delete_crease(across)], [valley]) == "crease 3 was deleted by bob in revision 2"
  for bob in [move_crease(across, 0, 10, 100, 10), move_vertex(left, 0, 30)] {
    expect race([bob], [valley]) == "crease 3 was moved by bob in revision 2"
  }

  expect race([line(0, 50, 100, 50)], [valley]) == "0,50-100,50V"
  expect race([upright()], [delete_vertex(left), valley]) == "there's no crease 3"
  expect race([upright()], [assign([CreaseId(10)], :valley)]) == "there's no crease 10"
}

test "lines that are drawn at once share their folds, unless those are opposite" {
  mountain = folded_line(0, 20, 50, 20, :mountain)
  valley = folded_line(0, 20, 100, 20, :valley)
  expect race([mountain], [valley])
    == "a crease would be both a mountain and a valley at (250000000, 200000000)"
  expect race([mountain], [folded_line(0, 20, 100, 20, :mountain)])
    == "0,20-50,20M 0,50-100,50 50,20-100,20M"
  expect race([mountain], [line(0, 20, 100, 20)]) == "0,20-50,20M 0,50-100,50 50,20-100,20"
  expect race([line(0, 20, 50, 20)], [valley]) == "0,20-50,20V 0,50-100,50 50,20-100,20V"
}

test "commits and assignments don't conflict with each other" {
  expect race([commit([across])], [assign([across], :valley)]) == "0,50-100,50V"
  expect race([assign([across], :valley)], [commit([across])]) == "0,50-100,50V"
}

// ## A crease that someone has assigned

// Each way to delete, lay or drag the crease.
fn takings() -> List<Op> {
  [
    delete_crease(across),
    move_crease(across, 0, 20, 100, 20),
    delete_vertex(left),
    move_vertex(right, 100, 80),
  ]
}

test "a fold that someone has set can't be changed or taken unseen" {
  for ann in takings() + [assign([across], :mountain), assign([across], :unassigned)] {
    expect race([assign([across], :valley)], [ann]) == "crease 3 was assigned by bob in revision 2"
  }
}

test "choosing the same fold changes nothing, and protects the crease all the same" {
  fold = each(Fold.all)
  var session = after_bob([[assign([across], fold)]])
  expect_no_change(edit session, 1, assign([across], fold))
  for bob in takings() {
    expect send(edit session, "bob", 2, [bob])?.explanation()
      == "crease 3 was assigned by ann in revision 3"
  }
}

test "an assignment only conflicts over the pieces that it would change" {
  var session = after_bob([[upright()], [assign([left_piece], :valley)]])
  expect ann_sends(edit session, 1, [assign([across], :mountain)])
    == "crease 3 was assigned by bob in revision 3"
  expect send(edit session, "cy", 2, [assign([right_piece], :mountain)]) is none
  expect ann_sends(edit session, 1, [assign([across], :mountain)])
    == "crease 3 was assigned by bob in revision 3"
  expect ann_sends(edit session, 1, [assign([across], :valley)])
    == "crease 3 was assigned by cy in revision 4"

  session = after_bob([[upright()], [assign([left_piece], :valley)]])
  expect ann_sends(edit session, 1, [assign([across], :valley)])
    == "0,50-50,50V 50,0-50,50 50,50-50,100 50,50-100,50V"
}

test "an assignment that changed nothing protects the pieces that the crease is cut into" {
  bob: List<List<Op>> = match each(0..2) {
    0 => [[assign([across], :unassigned), upright()]]
    else => [[assign([across], :unassigned)], [upright()]]
  }

  var session = after_bob(bob)
  for ann in takings() + [assign([across], :mountain)] {
    expect ann_sends(edit session, 1, [ann]) == "crease 3 was assigned by bob in revision 2"
  }
}

test "a crease can't be taken if someone has assigned even its far piece" {
  var session = after_bob([[upright()], [assign([each(left_piece, right_piece)], :valley)]])
  for ann in takings() {
    expect ann_sends(edit session, 1, [ann]) == "crease 3 was assigned by bob in revision 3"
  }
}

test "one's own assignments are never in the way" {
  for ann in takings() + [assign([across], :mountain)] {
    var session = start()
    _ = send(edit session, "ann", 1, [assign([across], :valley)])
    expect send(edit session, "ann", 1, [ann]) is none
  }
}

// ## Drawing a line with a fold

test "drawing a mountain over a crease assigns that part, even if it was one already" {
  var session = after_bob([[assign([across], each(Fold.mountain, Fold.unassigned))]])
  _ = send(edit session, "cy", 2, [folded_line(30, 50, 60, 50, :mountain), upright()])
  for ann in takings() + [assign([across], :valley)] {
    expect ann_sends(edit session, 2, [ann]) == "crease 3 was assigned by cy in revision 3"
  }

  expect send(edit session, "ann", 2, [assign([across], :mountain)]) is none
}

test "drawing a line that's unassigned isn't assigning" {
  bob = folded_line(0, 50, 100, 50, :unassigned)
  expect race([bob], [assign([across], :valley)]) == "0,50-100,50V"
  expect race([bob], [delete_crease(across)]) == "crease 3 was drawn over by bob in revision 2"
  expect race([folded_line(0, 50, 50, 0, :unassigned)], [move_vertex(left, 0, 30)])
    == "0,30-50,0 0,30-100,50"
}

test "a line can be drawn over a crease that someone has made unassigned" {
  expect race([assign([across], :unassigned)], [folded_line(0, 50, 100, 50, :valley)])
    == "0,50-100,50V"
}

test "a vertex can't be dragged if someone has drawn a mountain to it unseen" {
  expect race([folded_line(0, 50, 50, 0, :mountain)], [move_vertex(left, 0, 30)])
    == "crease 5 was assigned by bob in revision 2"
}

test "a vertex can be dragged if someone has only assigned a far piece of their new crease" {
  var session = after_bob([[line(0, 50, 40, 10), dot(spot(20, 30))]])
  _ = send(edit session, "bob", 2, [assign([crease_at(session.pattern, 20, 30, 40, 10)], :valley)])
  expect ann_sends(edit session, 1, [move_vertex(left, 0, 40)])
    == "0,40-20,30 0,40-100,50 20,30-40,10V"
}
