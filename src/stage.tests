// The sheet that most tests of rebasing and joining start from, and ways to race on it.
import ./helpers {
  assign, commit, delete_crease, delete_vertex, dot, line, move_crease, picture, send, send_fresh,
  spot,
}
import ./ids { CreaseId, VertexId }
import ./operations { Op }
import ./session { Session }

// Revision 1 is a crease across the sheet, with the ids below.
pub fn start() -> Session {
  var session = Session.new()
  _ = send(edit session, "host", 0, [line(0, 50, 100, 50)])
  session
}

pub const left = VertexId(1)
pub const right = VertexId(2)
pub const across = CreaseId(3)

// Returns the session after these edits of Bob's, each of which has the latest base.
pub fn after_bob(edits: [List<Op>]) -> Session {
  var session = start()
  for ops in edits { expect send_fresh(edit session, "bob", ops) is none }
  session
}

// Returns the pattern after Ann's edit, or what she's told.
pub fn ann_sends(edit session: Session, base: Int, ops: [Op]) -> Text {
  send(edit session, "ann", base, ops)?.explanation() else picture(session.pattern)
}

// Ann's edit is accepted, and its revision is empty.
pub fn expect_no_change(edit session: Session, base: Int, op: Op) {
  expect send(edit session, "ann", base, [op]) is none
  expect session.history.get(session.history.latest)?.changes.size == 0
}

// Bob's edit arrives first, and Ann hasn't seen it. Returns the pattern, or what Ann is told.
pub fn race(bob: [Op], ann: [Op]) -> Text {
  var session = after_bob([copy bob])
  ann_sends(edit session, 1, ann)
}

// ## A guide across the crease

// If it's the next thing drawn, it cuts the crease into the pieces below, at the vertex `leftover`.
pub fn upright() -> Op { line(50, 0, 50, 100) }

pub const leftover = VertexId(7)
pub const left_piece = CreaseId(10)
pub const right_piece = CreaseId(11)

// Deletes the guide's own pieces.
pub fn clear_upright() -> List<Op> { [8, 9].map(id => delete_crease(CreaseId(id))) }

// Bob has cut the crease and deleted his guide, which is revision 3, and then made these edits.
pub fn with_leftover(edits: [List<Op>] = []) -> Session {
  after_bob([[upright()], clear_upright()] + edits)
}

// Each way to name the piece, or to take it with its end.
pub fn uses_of(piece: CreaseId, end: VertexId) -> List<Op> {
  [
    delete_crease(piece),
    move_crease(piece, 0, 10, 100, 10),
    commit([piece]),
    assign([piece], :valley),
    delete_vertex(end),
  ]
}

// ## Along the sheet's edge

// The crease lies along the sheet's edge, where a piece can be committed by itself. It's cut at
// these vertices, from 4 on, and Ann commits these pieces in revision 3.
pub fn on_the_edge(cuts: [Int], pieces: [Int]) -> Session {
  var session = Session.new()
  expect send(edit session, "ann", 0, [line(0, 0, 100, 0)]) is none
  expect send(edit session, "ann", 1, cuts.map(x => dot(spot(x, 0)))) is none
  expect send(edit session, "ann", 2, [commit(pieces.map(id => CreaseId(id)))]) is none
  session
}
