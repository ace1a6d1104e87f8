// Stale edits of creases that a drag has merged, as they followed it straight.
import ../helpers {
  commit, crease_at, delete_crease, delete_vertex, dot, move_crease, move_vertex, send, spot,
  vertex_at,
}
import ../ids { CreaseId }
import ../session { Session }
import ../stage { across, after_bob, ann_sends, left, right, upright }

// Revision 2 has the crease in two pieces, and revision 3 in three, from 0 to 30 to 60 to 100.
fn in_thirds() -> Session { after_bob([[dot(spot(30, 50))], [dot(spot(60, 50))]]) }

test "to everyone else, a crease that followed straight was moved, whichever pieces they know" {
  var session = after_bob([[upright()]])
  halves = [0, 100].map(x => crease_at(session.pattern, x, 50, 50, 50))
  expect send(edit session, "cy", 1, [move_vertex(left, 0, 30)]) is none
  for (base, crease) in [(1, across), (2, halves[0]), (2, halves[1])] {
    for op in [delete_crease(crease), move_crease(crease, 0, 10, 100, 10), commit([crease])] {
      expect ann_sends(edit session, base, [op])
        == "crease {Int(crease)} was moved by cy in revision 3"
    }
  }

  for op in [move_vertex(right, 100, 80), delete_vertex(right)] {
    expect ann_sends(edit session, 1, [op]) == "crease 3 was moved by cy in revision 3"
    expect ann_sends(edit session, 2, [op])
      == "crease {Int(halves[0])} was moved by cy in revision 3"
  }
}

test "a crease that has been merged into another still counts as split" {
  var session = after_bob([[dot(spot(30, 50))], [dot(spot(60, 50))]])
  near = crease_at(session.pattern, 0, 50, 30, 50)
  expect send(edit session, "cy", 1, [move_vertex(left, 0, 30)]) is none

  // Ann knows two pieces. The far one was split, and then all of it went into the near one.
  expect ann_sends(edit session, 2, [move_vertex(right, 100, 80)])
    == "crease {Int(near)} was moved by cy in revision 4"
}

test "a piece stands for the whole crease after two drags have merged it" {
  var session = in_thirds()
  far = crease_at(session.pattern, 60, 50, 100, 50)
  for (base, y) in [(2, 60), (1, 70)] {
    expect send(edit session, "ann", base, [move_vertex(right, 100, y)]) is none
  }

  expect ann_sends(edit session, 3, [delete_crease(far)]) == ""
}

// ## Creases that were merged only in part

test "a crease that was merged with part of another is still refused after a second drag" {
  var session = in_thirds()
  middle = crease_at(session.pattern, 30, 50, 60, 50)
  expect send(edit session, "bob", 3, [dot(spot(80, 50)), dot(spot(90, 50))]) is none
  for (base, op) in [
    (4, delete_crease(crease_at(session.pattern, 80, 50, 90, 50))),
    (2, move_vertex(vertex_at(session.pattern, 30, 50), 30, 60)),
    (1, move_vertex(left, 0, 70)),
  ] {
    expect send(edit session, "ann", base, [op]) is none
  }

  expect ann_sends(edit session, 3, [delete_crease(middle)])
    == "crease {Int(middle)} was moved by ann in revision 6"
}

test "creases that a drag has merged only in part can't be taken for one another" {
  (stubs, dragged, edge) = each(([20, 30], right, 100), ([80, 70], left, 0))
  var session = after_bob([[dot(spot(50, 50))], stubs.map(x => dot(spot(x, 50)))])

  // One half has a gap, so the drag merges only some of it with the other half.
  author = each("ann", "cy")
  gap = crease_at(session.pattern, stubs[0], 50, stubs[1], 50)
  expect send(edit session, author, 3, [delete_crease(gap)]) is none
  expect send(edit session, author, 1, [move_vertex(dragged, edge, 80)]) is none
  for half in [CreaseId(5), CreaseId(6)] {
    for op in [delete_crease(half), move_crease(half, 0, 10, 100, 10), commit([half])] {
      expect send(edit session, "ann", 2, [op]) is some(:conflict(_))
    }

    expect ann_sends(edit session, 2, [delete_crease(half)])
      == "crease {Int(half)} was moved by {author} in revision 5"
  }
}

test "a crease that was merged with part of another can't be bent at that one's end" {
  var session = after_bob([[move_vertex(right, 70, 50)], [dot(spot(50, 50))]])
  [near, far] = [0, 70].map(x => crease_at(session.pattern, x, 50, 50, 50)) else never

  // Ann lays the far half on past its end, and cuts it off there, so her drag leaves a stub out.
  expect send(edit session, "ann", 3, [move_crease(far, 50, 50, 100, 50), dot(spot(80, 50))])
    is none
  gap = crease_at(session.pattern, 70, 50, 80, 50)
  expect send(edit session, "ann", 4, [delete_crease(gap)]) is none
  expect ann_sends(edit session, 2, [move_vertex(left, 0, 10), dot(spot(35, 30))])
    == "0,10-35,30 35,30-70,50 80,50-100,50"
  expect ann_sends(edit session, 3, [move_vertex(right, 70, 90)])
    == "crease {Int(near)} was moved by ann in revision 6"
}

test "a partly merged crease can't be bent at an end that it had left when it was merged" {
  var session = in_thirds()
  near = crease_at(session.pattern, 0, 50, 30, 50)
  joint = vertex_at(session.pattern, 60, 50)

  // The first drag takes the line away from the joint, and the second puts part of it back.
  author = each("ann", "cy")
  away = [move_vertex(right, 100, 85), dot(spot(80, 75)), dot(spot(90, 80))]
  expect send(edit session, author, 2, away) is none
  gap = crease_at(session.pattern, 80, 75, 90, 80)
  expect send(edit session, author, 4, [delete_crease(gap)]) is none
  expect send(edit session, author, 1, [move_vertex(left, 20, 0), dot(spot(40, 25))]) is none
  expect ann_sends(edit session, 3, [move_vertex(joint, 60, 10)])
    == "crease {Int(near)} was moved by {author} in revision 6"
}
