// A guide's crossing is put at whole units, which bends a crease a little. That mustn't matter.
import ./editor { AddCrease, Op }
import ./geometry { Point, sheet_size }
import ./helpers { commit, delete_crease, line_between, spot }
import ./ids { CreaseId, VertexId }
import ./pattern { Fold }
import ./problem { Problem, UnequalAngles }
import ./session { Edit, Session }

const million = 1_000_000

fn at(x: Int, y: Int) -> Point { Point { x: x * million, y: y * million } }

fn stroke(from: Point, to: Point, fold: Fold = :unassigned) -> Op {
  :add_crease(AddCrease { from: :at(from), to: :at(to), fold })
}

fn upright(x: Int) -> Op { stroke(Point { x, y: 0 }, Point { x, y: sheet_size }) }

// Returns why the edit was rejected, if it was. Its base is the latest, unless one is given.
fn send(edit session: Session, author: Str, ops: [Op], base: Int? = none) -> Problem? {
  number = session.receipts.next_number(author)
  request = Edit { number, base: base else session.history.latest, ops: copy ops }
  match session.submit(author, request) {
    :handled(:accepted(_)) => none
    :handled(:rejected(problem)) => problem
    :skipped(_) => panic("it has the next number")
  }
}

fn ann_draws(ops: [Op]) -> Session {
  var session = Session.new()
  expect send(edit session, "ann", ops) is none
  session
}

// Each guide is an edit of its own.
fn bob_draws(edit session: Session, guides: [Op]) {
  for guide in guides { expect send(edit session, "bob", [guide]) is none }
}

fn ann_commits(edit session: Session, ids: [Int]) -> Problem? {
  send(edit session, "ann", [commit(ids.map(id => CreaseId(id)))], base: 1)
}

fn committed_count(session: Session) -> Int {
  session.pattern.creases.all().values().count(crease => crease.is_committed)
}

fn slope() -> Session { ann_draws([stroke(at(0, 0), at(1000, 700))]) }

// They cross the slope 889 units apart.
fn close_guides() -> List<Op> { [upright(563 * million), stroke(at(0, 773), at(1000, 100))] }

test "a straight crease can be committed after two guides have crossed it close together" {
  var session = slope()
  bob_draws(edit session, close_guides())
  if each(false, true) {
    guides = session.pattern.creases.all().keys().filter(id => not [10, 22, 23].has(Int(id)))
    expect send(edit session, "bob", guides.map(delete_crease)) is none
  }

  expect ann_commits(edit session, [3]) is none
  expect committed_count(session) == 3
}

test "two guides can cross a committed crease close together" {
  var session = slope()
  expect ann_commits(edit session, [3]) is none
  bob_draws(edit session, close_guides())
}

// Creases 3, 5, 7 and 9 leave the middle at right angles.
fn tilted_cross(valley: Int?) -> Session {
  ends = [at(1000, 850), at(150, 1000), at(0, 150), at(850, 0)]
  ann_draws(List.filled_by(4, i => {
    stroke(at(500, 500), ends[i], if i == valley { Fold.valley } else { Fold.mountain })
  }))
}

test "a guide that passes near a vertex doesn't stop its commit, whichever came first" {
  var session = tilted_cross(each(0..4))
  is_committed = each(false, true)
  if is_committed { expect ann_commits(edit session, [3, 5, 7, 9]) is none }
  bob_draws(edit session, [upright(500 * million + each(333, 555, 889))])
  expect ann_commits(edit session, [3, 5, 7, 9]) is none
}

test "four mountains are still too many after a guide has passed near their vertex" {
  var session = tilted_cross(none)
  bob_draws(edit session, [upright(500 * million + each(333, 555, 889))])
  expect ann_commits(edit session, [3, 5, 7, 9]) is some(:wrong_fold_count(_))
}

test "a bend that someone really drew is refused, with a guide or without" {
  (y, has_guide, is_flat) =
    each((520_000_000, true, false), (500_050_000, false, false), (500_040_000, false, true))
  var session =
    ann_draws([stroke(at(0, 500), at(500, 500)), stroke(at(500, 500), Point { x: sheet_size, y })])
  if has_guide { bob_draws(edit session, [upright(500 * million + 889)]) }
  problem = ann_commits(edit session, [3, 5])
  if is_flat {
    expect problem is none
  } else {
    expect problem is some(:unequal_angles(unequal)) and unequal.vertex == VertexId(2)
  }
}
