import ./geometry { Point, sheet_size }
import ./helpers {
  assign, commit, commit_all, crease_at, delete_crease, delete_vertex, dot, drawn, edited,
  folded_line, line_between, line, move_crease, move_vertex, picture, spot, vertex_at,
}
import ./operations { Op }

// Four creases that meet in the middle, with angles of 45, 45, 135 and 135 degrees.
fn birds_foot() -> Pattern {
  drawn([(100, 0), (100, 50), (100, 100), (0, 50)].map(((x, y)) => line(50, 50, x, y)))
}

fn committed(pattern: Pattern) -> Pattern { edited(pattern, [commit_all(pattern)]) }

fn odd_at(pattern: Pattern, x: Int, y: Int, count: Size) -> Problem {
  :odd_creases(OddCreases { vertex: vertex_at(pattern, x, y), at: spot(x, y), count })
}

fn rejection(pattern: Pattern, ops: [Op]) -> Problem? {
  _ = edited(pattern, ops) catch problem { return problem }
  none
}

test "creases that only fold together have to be committed together" {
  pattern = birds_foot()
  creases = pattern.creases.all().keys()
  expect rejection(pattern, [commit(creases[..3])]) == odd_at(pattern, 50, 50, 3)
  expect rejection(pattern, [commit(creases[..2])]) == :unequal_angles(UnequalAngles {
    vertex: vertex_at(pattern, 50, 50),
    at: spot(50, 50),
    nanodegrees: 270 * angles.degree,
  })

  expect rejection(pattern, [commit(creases[..1]), commit(creases[1..])]) is none
}

test "drafts and vertices on the edge are exempt" {
  fan = committed(drawn([line(0, 50, 100, 0), line(0, 50, 100, 50), line(0, 50, 50, 100)]))
  expect rejection(fan, [line(10, 10, 20, 50), dot(spot(70, 50))]) is none
  expect rejection(committed(birds_foot()), [line(50, 50, 33, 7)]) is none
}

test "a draft that crosses a committed crease leaves both halves committed" {
  pattern = edited(committed(drawn([line(0, 13, 100, 77)])), [line(31, 0, 47, 100)])
  expect pattern.creases.all().values().count(crease => crease.is_committed) == 2
  expect pattern.creases.size() == 4
}

test "no operation can spoil a vertex, even from the far end of a crease" {
  pattern = committed(birds_foot())
  tail = crease_at(pattern, 0, 50, 50, 50)
  tip = vertex_at(pattern, 0, 50)
  for op in [delete_crease(tail), delete_vertex(tip), move_crease(tail, 0, 10, 10, 0)] {
    expect rejection(pattern, [op]) == odd_at(pattern, 50, 50, 3)
  }

  expect rejection(pattern, [move_vertex(tip, 0, 51)]) is some(:unequal_angles(_))
  expect rejection(pattern, [move_vertex(vertex_at(pattern, 50, 50), 50, 60)])
    is some(:unequal_angles(_))
  expect picture(edited(pattern, [delete_vertex(vertex_at(pattern, 50, 50))])) == ""
}

test "a vertex that leaves the edge stops being exempt" {
  pattern = committed(drawn([line(0, 50, 100, 50)]))
  end = vertex_at(pattern, 0, 50)
  expect rejection(pattern, [move_vertex(end, 10, 50)])
    == :odd_creases(OddCreases { vertex: end, at: spot(10, 50), count: 1 })
}

test "a vertex that the rejected edit added is named by its position" {
  pattern = committed(drawn([line(0, 50, 100, 50)]))
  expect rejection(pattern, [move_crease(crease_at(pattern, 0, 50, 100, 50), 0, 50, 60, 60)])
    == :odd_creases(OddCreases { vertex: none, at: spot(60, 60), count: 1 })
}

test "a rabbit ear folds flat, though its centre is irrational" {
  centre = Point { x: 292_893_219, y: 292_893_219 }
  ends = [spot(0, 0), spot(100, 0), spot(0, 100), Point { x: centre.x, y: 0 }]
  pattern = drawn(ends.map(end => line_between(:at(centre), :at(end))))
  expect rejection(pattern, [commit_all(pattern)]) is none
}

test "the sums may differ by a hundredth of a degree" {
  // Over half of the sheet, 43,633 units are 0.005 degrees, which one sum gains and the other
  // loses.
  for (offset, is_flat) in [(43_600, true), (43_700, false)] {
    end = Point { x: sheet_size, y: sheet_size / 2 + offset }
    pattern = drawn([line(0, 50, 50, 50), line_between(:at(spot(50, 50)), :at(end))])
    expect (rejection(pattern, [commit_all(pattern)]) is none) == is_flat
  }
}

test "the sums may differ by more where the creases are very short" {
  (x, is_flat) = each((2004, true), (2005, false))
  ends = [Point { x: 0, y: 2000 }, Point { x: 1000, y: 1000 }, Point { x, y: 0 }]
  pattern = drawn([0, 1].map(i => line_between(:at(ends[i]), :at(ends[i + 1]))))
  problem = rejection(pattern, [commit([CreaseId(3), CreaseId(5)])])
  expect if is_flat { problem is none } else { problem is some(:unequal_angles(_)) }
}

test "a draft is refused if its split would bend a committed crease past the tolerance" {
  pattern = committed(drawn([line(0, 50, 100, 50)]))
  for (x, is_flat) in [(1_135_000, true), (1_125_000, false)] {
    draft = line_between(:at(Point { x, y: sheet_size / 2 + 100 }), :at(spot(50, 100)))
    expect (rejection(pattern, [draft]) is some(:unequal_angles(_))) == not is_flat
    expect (rejection(pattern, [draft]) is none) == is_flat
  }
}

// ## Mountains and valleys

// Creases 8 and 9 go up the middle, and 10 and 11 across it. They meet at vertex 7.
fn cross() -> Pattern {
  edited(drawn([line(0, 50, 100, 50)]), [line(50, 0, 50, 100)])
}

fn mountains(ids: [Int]) -> Op { assign(ids.map(id => CreaseId(id)), :mountain) }

fn valleys(ids: [Int]) -> Op { assign(ids.map(id => CreaseId(id)), :valley) }

fn wrong_count(vertex: VertexId?, at: Point, mountains: Size, valleys: Size) -> Problem {
  :wrong_fold_count(WrongFoldCount { vertex, at, mountains, valleys })
}

test "mountains and valleys have to differ in number by two, or still be able to" {
  var pattern = committed(cross())
  expect rejection(pattern, [mountains([8, 9, 10, 11])])
    == wrong_count(VertexId(7), spot(50, 50), 4, 0)
  expect rejection(pattern, [valleys([8, 9, 10, 11])])
    == wrong_count(VertexId(7), spot(50, 50), 0, 4)
  pattern = edited(pattern, [mountains([8, 10, 11])])
  pattern = edited(pattern, [valleys([9])])
  expect rejection(pattern, [valleys([8])]) == wrong_count(VertexId(7), spot(50, 50), 2, 2)
  expect rejection(pattern, [valleys([8]), mountains([9])]) is none
}

test "too many mountains are refused while another crease is still unassigned" {
  pattern = committed(edited(cross(), [line(0, 0, 100, 100), line(0, 100, 100, 0)]))
  creases = pattern.creases.all().keys()
  expect rejection(pattern, [assign(creases[..5], :mountain)]) is none
  expect rejection(pattern, [assign(creases[..6], :mountain)])
    == wrong_count(VertexId(7), spot(50, 50), 6, 0)
}

test "the folds of drafts only count once they're committed" {
  pattern = edited(cross(), [mountains([8, 9, 10, 11])])
  expect rejection(pattern, [commit_all(pattern)]) == wrong_count(VertexId(7), spot(50, 50), 4, 0)
  expect rejection(pattern, [commit([CreaseId(10), CreaseId(11)]), valleys([8, 9])]) is none
}

test "the folds are checked after a deletion too, and only once the angles fold flat" {
  pattern = edited(committed(cross()), [mountains([8, 10, 11]), valleys([9])])
  deletions = [10, 11].map(id => delete_crease(CreaseId(id)))
  expect rejection(pattern, deletions) == wrong_count(VertexId(7), spot(50, 50), 1, 1)
  expect rejection(pattern, deletions[..1]) == odd_at(pattern, 50, 50, 3)
  expect rejection(pattern, [mountains([9]), move_vertex(VertexId(1), 0, 40)])
    is some(:unequal_angles(_))
}

test "a line that's drawn over a committed crease has to suit its vertices" {
  pattern = edited(committed(cross()), [mountains([8, 10, 11])])
  expect rejection(pattern, [folded_line(50, 50, 50, 100, :valley)]) is none
  expect rejection(pattern, [folded_line(50, 50, 50, 100, :mountain)])
    == wrong_count(VertexId(7), spot(50, 50), 4, 0)
}

test "any folds can meet on the sheet's edge, until their vertex leaves it" {
  pattern = committed(drawn([line(0, 0, 50, 0), line(50, 0, 100, 0)]))
  folded = edited(pattern, [mountains([3]), valleys([5])])
  lift = [(1, 0), (2, 50), (4, 100)].map(((id, x)) => move_vertex(VertexId(id), x, 30))
  expect rejection(folded, lift) == wrong_count(VertexId(2), spot(50, 30), 1, 1)
}

// Committed creases from vertex 1, in the middle. They're numbered 3, 5, 7 and so on.
fn star(ends: [(Int, Int)]) -> Pattern {
  committed(drawn(ends.map(((x, y)) => line(50, 50, x, y))))
}

// Makes these creases valleys, and the rest mountains.
fn with_valleys(pattern: Pattern, ids: [Int]) -> List<Op> {
  [assign(pattern.creases.all().keys(), :mountain), valleys(ids)]
}

fn collision() -> Problem {
  :paper_collides(Collision { vertex: VertexId(1), at: spot(50, 50) })
}

test "the smallest angle has to lie between a mountain and a valley" {
  pattern = star([(100, 50), (100, 100), (0, 100), (50, 0)])
  for valley in [3, 5] {
    expect rejection(pattern, with_valleys(pattern, [valley])) is none
  }

  for valley in [7, 9] {
    expect rejection(pattern, with_valleys(pattern, [valley])) == collision()
  }

  // While a crease is unassigned, only the numbers are checked.
  expect rejection(pattern, [mountains([3, 5, 7])]) is none
}

test "a vertex can be committed though no way to assign the rest of its creases passes" {
  drafts = drawn([(100, 50), (100, 100), (0, 100), (50, 0)].map(((x, y)) => line(50, 50, x, y)))
  pattern = edited(drafts, [mountains([3, 5]), commit_all(drafts)])
  for same in [mountains([7, 9]), valleys([7, 9])] {
    expect rejection(pattern, [same]) is some(:wrong_fold_count(_))
  }

  for (one, other) in [(7, 9), (9, 7)] {
    expect rejection(pattern, [mountains([one]), valleys([other])]) == collision()
  }
}

test "the paper mustn't pass through itself after the first angle is folded away either" {
  pattern = star([(100, 50), (100, 100), (50, 100), (0, 100), (0, 50), (50, 0)])
  expect rejection(pattern, with_valleys(pattern, [3, 7])) is none
  expect rejection(pattern, with_valleys(pattern, [7, 13])) == collision()
}

test "a drag can make the paper pass through itself" {
  pattern = star([(100, 50), (100, 100), (0, 100), (50, 0)])
  folded = edited(pattern, with_valleys(pattern, [3]))

  // The smallest angle comes to lie between creases 5 and 7.
  drags = [
    move_vertex(VertexId(4), 50, 100),
    move_vertex(VertexId(6), 0, 100),
    move_vertex(VertexId(8), 0, 0),
  ]
  expect rejection(pattern, drags) is none
  expect rejection(folded, drags) == collision()
}
