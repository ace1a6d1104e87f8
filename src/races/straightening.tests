// A stale drag of a crease that has been split, which has to follow it straight.
import ../helpers {
  commit, crease_at, delete_crease, delete_vertex, dot, line, move_crease, move_vertex, picture,
  send, spot, vertex_at,
}
import ../ids { CreaseId, VertexId }
import ../operations { MoveCrease, Op }
import ../stage { across, after_bob, ann_sends, left, race, right, start, upright }

test "a crease that has been split unseen follows its ends straight" {
  expect race([upright()], [move_vertex(left, 0, 60), move_vertex(right, 100, 60)])
    == "0,60-50,60 50,0-50,50 50,50-50,60 50,60-50,100 50,60-100,60"
}

test "a committed crease that follows its end straight stays committed" {
  var session = start()
  expect send(edit session, "ann", 1, [commit([across])]) is none
  expect send(edit session, "bob", 2, [upright()]) is none
  expect ann_sends(edit session, 2, [move_vertex(right, 100, 80)])
    == "0,50-50,65 50,0-50,50 50,50-50,65 50,65-50,100 50,65-100,80"
  for crease in session.pattern.creases.all().values() {
    expect crease.is_committed == (crease.from.at.x != crease.to.at.x)
  }
}

test "a drag of a split crease goes together with the rest of its edit" {
  drag = move_vertex(right, 100, 80)
  for (other, expected) in [
    (commit([across]), "0,50-100,80"),
    (move_crease(across, 0, 10, 100, 10), "0,10-100,10"),
    (delete_crease(across), ""),
    (delete_vertex(left), ""),
  ] {
    for ops in [[drag, other], [other, drag]] { expect race([dot(spot(50, 50))], ops) == expected }
  }
}

test "a crease stays straight through one's own earlier edits" {
  var session = after_bob([[upright()]])
  halves = [0, 100].map(x => crease_at(session.pattern, x, 50, 50, 50))
  for (base, y) in [(1, 60), (1, 70), (2, 90)] {
    expect send(edit session, "ann", base, [move_vertex(right, 100, y)]) is none
  }

  expect ann_sends(edit session, 2, [commit(halves)])
    == "0,50-50,70 50,0-50,50 50,50-50,55 50,55-50,60 50,60-50,70 50,70-50,100 50,70-100,90"
  expect session.pattern.creases.all().values().count(crease => crease.is_committed) == 2
}

test "a drag that's sent in steps leaves the vertices that each step's crossings made" {
  var session = after_bob([[upright()]])
  for y in [60, 70, 80] {
    expect send(edit session, "ann", 1, [move_vertex(right, 100, y)]) is none
  }

  expect picture(session.pattern)
    == "0,50-50,65 50,0-50,50 50,50-50,55 50,55-50,60 50,60-50,65 50,65-50,100 50,65-100,80"
}

test "a crease that one has drawn or laid since the base follows straight too" {
  (op, expected) = each(
    (line(0, 10, 100, 10), "0,30-100,10 0,50-100,50"),
    (move_crease(across, 0, 10, 100, 10), "0,30-100,10"),
  )
  var session = after_bob([[dot(spot(0, 10))]])
  expect send(edit session, "ann", 2, [op]) is none
  expect send(edit session, "bob", 3, [dot(spot(50, 10))]) is none
  expect ann_sends(edit session, 2, [move_vertex(VertexId(4), 0, 30)]) == expected
}

test "a drag doesn't bring back a piece that its author deleted" {
  var session = after_bob([[dot(spot(30, 50)), dot(spot(60, 50))]])
  expect send(edit session, "ann", 2, [delete_crease(crease_at(session.pattern, 0, 50, 30, 50))])
    is none
  expect ann_sends(edit session, 1, [move_vertex(right, 100, 80)]) == "30,50-100,80"
}

test "a crease follows straight if one has laid a piece of it the other way round" {
  var session = after_bob([[dot(spot(50, 50))]])
  far = crease_at(session.pattern, 50, 50, 100, 50)
  expect send(edit session, "ann", 2, [move_crease(far, 100, 50, 50, 50)]) is none
  expect ann_sends(edit session, 1, [move_vertex(left, 0, 10)]) == "0,10-100,50"
}

test "a crease follows straight past a piece of itself that one has laid across it" {
  var session = after_bob([[dot(spot(60, 50))]])
  far = crease_at(session.pattern, 60, 50, 100, 50)
  (from, to) = each((0, 100), (100, 0))
  expect send(edit session, "ann", 2, [move_crease(far, 30, from, 30, to)]) is none
  expect ann_sends(edit session, 1, [move_vertex(left, 0, 10)])
    == "0,10-30,30 30,0-30,30 30,30-30,50 30,30-60,50 30,50-30,100"
}

// ## What stops the drag

test "a crease that has lost a piece unseen can't be dragged, but the end that it lost can" {
  var session = after_bob([[upright()]])
  half = crease_at(session.pattern, 0, 50, 50, 50)
  expect send(edit session, "bob", 2, [delete_crease(half)]) is none
  expect ann_sends(edit session, 1, [move_vertex(right, 100, 80)])
    == "crease 3 was deleted by bob in revision 3"
  expect ann_sends(edit session, 1, [move_vertex(left, 0, 10)])
    == "50,0-50,50 50,50-50,100 50,50-100,50"
}

test "a split crease that someone has also moved or drawn over can't be dragged" {
  for (bob, told) in [
    (move_vertex(left, 0, 30), "moved"),
    (move_crease(across, 0, 30, 100, 50), "moved"),
    (line(0, 50, 20, 50), "drawn over"),
  ] {
    expect race([bob, upright()], [move_vertex(right, 100, 80)])
      == "crease 3 was {told} by bob in revision 2"
  }
}

test "a split crease can't be dragged if someone has committed even its far piece" {
  ends = [(50, 0), (0, 0), (100, 100)]
  var session = after_bob([ends.map(((x, y)) => line(50, 50, x, y))])
  bend =
    [(0, 50), (0, 0), (50, 0), (100, 100)].map(((x, y)) => crease_at(session.pattern, 50, 50, x, y))
  expect send(edit session, "bob", 2, [commit(bend)]) is none
  expect ann_sends(edit session, 1, [move_vertex(right, 100, 80)])
    == "crease 3 was committed by bob in revision 3"
}

test "a crease that someone has laid on through its end can't be bent there" {
  var session = after_bob([[move_vertex(right, 50, 50)], [move_crease(across, 0, 50, 100, 50)]])
  expect ann_sends(edit session, 2, [move_vertex(right, 50, 80)])
    == "crease 3 was moved by bob in revision 3"
}

// ## What doesn't follow straight

test "a draft that someone has attached to a dragged vertex follows with just its nearest piece" {
  expect race([line(0, 50, 40, 10), dot(spot(20, 30))], [move_vertex(left, 0, 70)])
    == "0,70-20,30 0,70-100,50 20,30-40,10"

  // The crease is one that Ann knows, but it didn't end at this vertex.
  var session =
    after_bob([[dot(spot(0, 10))], [move_crease(across, 0, 10, 100, 10), dot(spot(50, 10))]])
  expect ann_sends(edit session, 2, [move_vertex(vertex_at(session.pattern, 0, 10), 0, 30)])
    == "0,30-50,10 50,10-100,10"
}

test "a vertex can be dragged onto a crease that someone has laid away from it" {
  expect race([move_crease(across, 0, 10, 100, 10)], [move_vertex(right, 50, 10)])
    == "0,10-50,10 50,10-100,10"
}

test "someone's unseen crease isn't straightened, even if one has worked on it from a later base" {
  var session = after_bob([[line(0, 50, 60, 20), dot(spot(40, 30))], [dot(spot(20, 40))]])
  joint = vertex_at(session.pattern, 40, 30)
  piece = CreaseId(7)  // It ran from the left edge to the joint in revision 2.
  lay = Op.move_crease(MoveCrease { crease: piece, from: :vertex(left), to: :vertex(joint) })
  expect send(edit session, "ann", 2, [move_vertex(joint, 40, 40)]) is none
  expect send(edit session, "ann", 2, each([], [lay])) is none
  expect ann_sends(edit session, 1, [move_vertex(left, 0, 70)])
    == "0,70-40,40 0,70-100,50 40,40-60,20"
}

test "a crease only bends at the dragged vertex, if one's own edit has merged it with another there" {
  var session = after_bob([[dot(spot(50, 50))], [dot(spot(20, 50)), dot(spot(70, 50))]])
  middle = vertex_at(session.pattern, 50, 50)

  // Ann slides an end along the line, which makes one crease of the halves that she sees next.
  expect send(edit session, "ann", 1, [move_vertex(right, 90, 50)]) is none
  expect ann_sends(edit session, 2, [move_vertex(middle, 50, 80)]) == "0,50-50,80 50,80-90,50"
}

test "a crease only bends at the dragged vertex, if one's own edits have merged it twice" {
  var session = after_bob([[dot(spot(20, 50))], [dot(spot(50, 50))]])
  middle = vertex_at(session.pattern, 50, 50)

  // The first drag takes the crease away from the middle, and the second puts it back.
  expect send(edit session, "ann", 2, [move_vertex(right, 100, 60)]) is none
  expect send(edit session, "ann", 1, [move_vertex(right, 100, 50)]) is none
  expect send(edit session, "bob", 5, [dot(spot(40, 50))]) is none
  expect ann_sends(edit session, 3, [move_vertex(middle, 50, 80)]) == "0,50-50,80 50,80-100,50"
}

test "a crease only bends at the dragged vertex, if one has laid it on through that end" {
  var session = after_bob([[move_vertex(right, 50, 50)]])
  expect send(edit session, "ann", 2, [move_crease(across, 0, 50, 100, 50)]) is none
  expect send(edit session, "bob", 3, [dot(spot(20, 50))]) is none
  expect ann_sends(edit session, 2, [move_vertex(right, 50, 80)]) == "0,50-50,80 50,80-100,50"
}
