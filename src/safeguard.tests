import ./geometry { Point }
import ./helpers { commit, crease_at, dot, drawn, edited, line, spot, vertex_at }
import ./ids { CreaseId }
import ./pattern { Assignment, Change, CreaseSubject, Link, Split, Vertex }

// A committed crease across the sheet in two halves, a draft from its middle, and a spare vertex.
fn start() -> Pattern {
  pattern = drawn([line(0, 50, 100, 50), line(50, 50, 50, 0), dot(spot(20, 20))])
  edited(pattern, [commit([0, 100].map(x => crease_at(pattern, x, 50, 50, 50)))])
}

// Makes the changes without the editor, which would refuse the bad ones.
fn allows(before: Pattern, changes: [Change]) -> Bool {
  var after = copy before
  for change in changes { after.apply(change) }
  keeps_flat(before, after)
}

fn moved(pattern: Pattern, x: Int, y: Int, at: Point) -> Change {
  :vertex_moved(Vertex { vertex: vertex_at(pattern, x, y), at })
}

test "a vertex can only move where it and its neighbours still fold flat" {
  pattern = start()
  expect allows(pattern, [moved(pattern, 50, 50, spot(40, 50))])
  expect allows(pattern, [moved(pattern, 50, 0, spot(40, 10))])
  expect not allows(pattern, [moved(pattern, 50, 50, spot(50, 40))])
  expect not allows(pattern, [moved(pattern, each(0, 100), 50, spot(0, 40))])
  expect not allows(pattern, [moved(pattern, 0, 50, spot(10, 50))])
}

test "a committed crease can't come or go by itself, and a draft can" {
  pattern = start()
  halves = [0, 100].map(x => crease_at(pattern, x, 50, 50, 50))
  draft = crease_at(pattern, 50, 50, 50, 0)
  deletions = halves.map(crease => Change.crease_deleted(CreaseSubject { crease }))
  expect allows(pattern, deletions)
  expect allows(pattern, [:crease_deleted(CreaseSubject { crease: draft })])
  expect not allows(pattern, [:crease_committed(CreaseSubject { crease: draft })])
  for deletion in deletions { expect not allows(pattern, [deletion]) }

  // Both of its new ends are on the edge, so only the vertex that it left is at fault.
  (from, to) = (vertex_at(pattern, 0, 50), vertex_at(pattern, 50, 0))
  expect not allows(pattern, [:crease_moved(Link { crease: halves[0], from, to })])
}

test "a committed crease can only be split on its line" {
  (at, is_allowed) = each((spot(20, 50), true), (spot(20, 40), false))
  pattern = start()
  crease = crease_at(pattern, 0, 50, 50, 50)
  joint = vertex_at(pattern, 20, 20)
  pieces: List<Link> = [
    Link { crease: CreaseId(pattern.next_id), from: vertex_at(pattern, 0, 50), to: joint },
    Link { crease: CreaseId(pattern.next_id + 1), from: joint, to: vertex_at(pattern, 50, 50) },
  ]

  split = Change.crease_split(Split { crease, pieces })
  expect allows(pattern, [moved(pattern, 20, 20, at), split]) == is_allowed
}

test "a committed crease can only have a fold that suits its vertex, and a draft can have any" {
  pattern = start()
  [left, right, draft] =
    [(0, 50), (100, 50), (50, 0)].map(((x, y)) => crease_at(pattern, x, y, 50, 50)) else never
  mountain = Change.crease_assigned(Assignment { crease: left, fold: :mountain })
  expect allows(pattern, [
    mountain,
    :crease_assigned(Assignment { crease: right, fold: :mountain }),
  ])
  expect allows(pattern, [mountain, :crease_assigned(Assignment { crease: draft, fold: :valley })])
  expect not allows(pattern, [
    mountain,
    :crease_assigned(Assignment { crease: right, fold: :valley }),
  ])
}
