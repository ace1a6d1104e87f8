import ./editor { Op }
import ./geometry { Point }
import ./helpers {
  assign, commit, crease_at, delete_crease, delete_vertex, dot, drawn, edited, folded_line, join_at,
  line, line_between, move_crease, move_vertex, picture, spot, square, vertex_at,
}
import ./ids { Item }
import ./pattern { Fold, Pattern }
import ./problem { Subject }

// A guide cuts crease 3, from vertex 1 to vertex 2, into these. Its own pieces are 8 and 9.
const middle = VertexId(7)
const left_piece = CreaseId(10)
const right_piece = CreaseId(11)

fn across() -> Pattern { drawn([line(0, 50, 100, 50)]) }

fn cut(pattern: Pattern) -> Pattern { edited(pattern, [line(50, 0, 50, 100)]) }

fn clear() -> List<Op> { [delete_crease(CreaseId(8)), delete_crease(CreaseId(9))] }

fn leftover() -> Pattern { edited(cut(across()), clear()) }

// Lists each crease's id and its ends, as in "10:1-2".
fn links(pattern: Pattern) -> Text {
  rows = pattern.creases.all().to_list()
  rows.map(((id, it)) => "{Int(id)}:{Int(it.from.vertex)}-{Int(it.to.vertex)}").join(" ")
}

fn cannot_join(vertex: Int, at: Point, count: Size) -> Problem {
  :cannot_join(CannotJoin { vertex: VertexId(vertex), at, count })
}

test "a vertex needs exactly two creases" {
  expect edited(cut(across()), [join_at(middle)]) fails cannot_join(7, spot(50, 50), 4)
  expect edited(cut(across()), [join_at(VertexId(1))]) fails cannot_join(1, spot(0, 50), 1)
  expect edited(leftover(), [join_at(VertexId(4))]) fails cannot_join(4, spot(50, 0), 0)
  expect edited(leftover(), [line(50, 50, 70, 0), join_at(middle)]) fails cannot_join(
    7,
    spot(50, 50),
    3,
  )
}

test "one edit can delete a guide and join what it cut" {
  expect links(edited(cut(across()), clear() + [join_at(middle)])) == "10:1-2"
}

test "a corner can't be joined" {
  pattern = drawn([line(0, 0, 50, 50), line(50, 50, 100, 0)])
  expect edited(pattern, [join_at(VertexId(2))]) fails cannot_join(2, spot(50, 50), 2)
}

test "the vertex may be 100 units off the line, but not 101" {
  offset = each(100, 101, -100, -101)
  at = Point { x: 50 * square, y: 50 * square + offset }
  pattern = drawn([0, 100].map(x => {
    if x == 0 {
      line_between(:at(spot(x, 50)), :at(at))
    } else {
      line_between(:at(at), :at(spot(x, 50)))
    }
  }))

  if offset.abs() == 100 {
    expect links(edited(pattern, [join_at(VertexId(2))])) == "3:1-4"
  } else {
    expect edited(pattern, [join_at(VertexId(2))]) fails cannot_join(2, at, 2)
  }
}

test "a tiny corner is still one, and so are creases that the edit has folded back" {
  tip = Point { x: 5075, y: 5090 }
  tiny = drawn([5000, 5150].map(x => line_between(:at(tip), :at(Point { x, y: 5000 }))))
  expect edited(tiny, [join_at(VertexId(1))]) fails cannot_join(1, tip, 2)
  for x in [0, 20] {
    expect edited(leftover(), [
      move_crease(right_piece, 50, 50, x, 50),
      join_at(middle),
    ]) fails cannot_join(7, spot(50, 50), 2)
  }
}

test "the crease that's kept keeps its direction, whichever way the other ran" {
  (first, expected) = each((line(0, 50, 50, 50), "3:1-4"), (line(50, 50, 0, 50), "3:4-2"))
  pattern = drawn([first, each(line(50, 50, 100, 50), line(100, 50, 50, 50))])
  expect links(edited(pattern, [join_at(vertex_at(pattern, 50, 50))])) == expected
}

test "a committed mountain is one again" {
  mountain = edited(across(), [commit([CreaseId(3)]), assign([CreaseId(3)], :mountain)])
  joined = edited(edited(cut(mountain), clear()), [join_at(middle)])
  expect picture(joined) == "0,50-100,50M" and joined.crease(left_piece).is_committed
}

test "the crease takes a piece's fold, but a mountain can't be joined to a valley" {
  valley = edited(leftover(), [assign([right_piece], :valley), commit([left_piece, right_piece])])
  joined = edited(valley, [join_at(middle)])
  expect picture(joined) == "0,50-100,50V" and joined.crease(left_piece).is_committed

  mixed = edited(leftover(), [assign([left_piece], :mountain), assign([right_piece], :valley)])
  expect edited(mixed, [join_at(middle)]) fails Problem.mixed_folds(Place { at: spot(75, 50) })
  expect picture(edited(mixed, [assign([right_piece], :unassigned), join_at(middle)]))
    == "0,50-100,50M"
}

test "the crease is committed if either piece was, and then has to fold flat" {
  // Along the edge, a piece can be committed by itself.
  pattern = drawn([line(0, 0, 50, 0), line(50, 0, 100, 0)])
  half = crease_at(pattern, 50, 0, each(0, 100), 0)
  expect edited(edited(pattern, [commit([half])]), [join_at(VertexId(2))])
    .crease(CreaseId(3)).is_committed

  short = drawn([line(0, 50, 50, 50), line(50, 50, 80, 50)])
  expect edited(short, [commit([CreaseId(3)]), join_at(VertexId(2))]) fails Problem.odd_creases(_)
}

test "one edit can join at several vertices along a crease, and a second join is dropped" {
  pattern = edited(across(), [25, 50, 75].map(x => dot(spot(x, 50))))
  joined = edited(pattern, [6, 4, 5, 5].map(id => join_at(VertexId(id))))
  expect links(joined) == "7:1-2" and joined.vertices.all().keys() == [VertexId(1), VertexId(2)]
}

test "a join is dropped if the edit has deleted its vertex, but the vertex has to be known" {
  expect picture(edited(leftover(), [delete_vertex(middle), join_at(middle)])) == ""
  expect edited(across(), [join_at(middle)]) fails Problem.unknown(Subject {
    item: :vertex(middle),
  })
}

test "a join meets the creases as the edit has left them so far" {
  expect picture(edited(across(), [
    move_vertex(VertexId(2), 60, 50),
    folded_line(60, 50, 100, 50, :valley),
    join_at(VertexId(2)),
  ])) == "0,50-100,50V"
  expect picture(edited(leftover(), [join_at(middle), move_vertex(VertexId(2), 100, 80)]))
    == "0,50-100,80"
  expect edited(leftover(), [move_vertex(VertexId(2), 100, 80), join_at(middle)]) fails cannot_join(
    7,
    spot(50, 50),
    2,
  )
  expect picture(edited(leftover(), [line(50, 0, 50, 100), join_at(middle)]))
    == picture(cut(across()))
}

test "the rest of the edit can't use the crease that a join took away" {
  expect picture(edited(leftover(), [join_at(middle), delete_crease(right_piece)])) == "0,50-100,50"
  for op in [
    commit([right_piece]),
    assign([right_piece], :valley),
    move_crease(right_piece, 0, 0, 5, 5),
  ] {
    expect edited(leftover(), [join_at(middle), op]) fails Problem.unknown(Subject {
      item: :crease(right_piece),
    })
  }
}
