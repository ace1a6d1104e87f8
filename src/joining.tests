import ./geometry { Point }
import ./helpers {
  assign, commit, crease_at, delete_crease, delete_vertex, dot, drawn, edited, folded_line, join_at,
  line, line_between, move_crease, move_vertex, picture, spot, square, vertex_at,
}
import ./ids { Item }
import ./pattern { Fold, Pattern }
import ./problem { Subject }
import ./stage {
  after_bob, clear_upright, left_piece, leftover, right_piece, start, upright, with_leftover,
}

// Lists each crease's id and its ends, as in "10:1-2".
fn links(pattern: Pattern) -> Text {
  rows = pattern.creases.all().to_list()
  rows.map(((id, it)) => "{Int(id)}:{Int(it.from.vertex)}-{Int(it.to.vertex)}").join(" ")
}

fn cannot_join(vertex: Int, at: Point, count: Size) -> Problem {
  :cannot_join(CannotJoin { vertex: VertexId(vertex), at, count })
}

test "a vertex needs exactly two creases" {
  (crossed, cleared) = (after_bob([[upright()]]).pattern, with_leftover().pattern)
  middle = spot(50, 50)
  expect edited(crossed, [join_at(leftover)]) fails cannot_join(7, middle, 4)
  expect edited(crossed, [join_at(VertexId(1))]) fails cannot_join(1, spot(0, 50), 1)
  expect edited(cleared, [join_at(VertexId(4))]) fails cannot_join(4, spot(50, 0), 0)
  expect edited(cleared, [line(50, 50, 70, 0), join_at(leftover)]) fails cannot_join(7, middle, 3)
}

test "one edit can delete a guide and join what it cut" {
  expect links(edited(after_bob([[upright()]]).pattern, clear_upright() + [join_at(leftover)]))
    == "10:1-2"
}

test "a corner can't be joined" {
  pattern = drawn([line(0, 0, 50, 50), line(50, 50, 100, 0)])
  expect edited(pattern, [join_at(VertexId(2))]) fails cannot_join(2, spot(50, 50), 2)
}

test "the vertex may be 100 units off the line, but not 101" {
  offset = each(100, 101, -100, -101)
  at = Point { x: 50 * square, y: 50 * square + offset }
  pattern = drawn([0, 100].map(x => {
    if x == 0 {
      line_between(:at(spot(x, 50)), :at(at))
    } else {
      line_between(:at(at), :at(spot(x, 50)))
    }
  }))

  if offset.abs() == 100 {
    expect links(edited(pattern, [join_at(VertexId(2))])) == "3:1-4"
  } else {
    expect edited(pattern, [join_at(VertexId(2))]) fails cannot_join(2, at, 2)
  }
}

test "a tiny corner is still one, and so are creases that the edit has folded back" {
  tip = Point { x: 5075, y: 5090 }
  tiny = drawn([5000, 5150].map(x => line_between(:at(tip), :at(Point { x, y: 5000 }))))
  expect edited(tiny, [join_at(VertexId(1))]) fails cannot_join(1, tip, 2)
  for x in [0, 20] {
    expect edited(with_leftover().pattern, [
      move_crease(right_piece, 50, 50, x, 50),
      join_at(leftover),
    ]) fails cannot_join(7, spot(50, 50), 2)
  }
}

test "the crease that's kept keeps its direction, whichever way the other ran" {
  (first, expected) = each((line(0, 50, 50, 50), "3:1-4"), (line(50, 50, 0, 50), "3:4-2"))
  pattern = drawn([first, each(line(50, 50, 100, 50), line(100, 50, 50, 50))])
  expect links(edited(pattern, [join_at(vertex_at(pattern, 50, 50))])) == expected
}

test "a committed mountain is one again" {
  mountain = edited(start().pattern, [commit([CreaseId(3)]), assign([CreaseId(3)], :mountain)])
  cleared = edited(edited(mountain, [upright()]), clear_upright())
  joined = edited(cleared, [join_at(leftover)])
  expect picture(joined) == "0,50-100,50M" and joined.crease(left_piece).is_committed
}

test "the crease takes a piece's fold, but a mountain can't be joined to a valley" {
  cleared = with_leftover().pattern
  valley = edited(cleared, [assign([right_piece], :valley), commit([left_piece, right_piece])])
  joined = edited(valley, [join_at(leftover)])
  expect picture(joined) == "0,50-100,50V" and joined.crease(left_piece).is_committed

  mixed = edited(cleared, [assign([left_piece], :mountain), assign([right_piece], :valley)])
  expect edited(mixed, [join_at(leftover)]) fails Problem.mixed_folds(Place { at: spot(75, 50) })
  expect picture(edited(mixed, [assign([right_piece], :unassigned), join_at(leftover)]))
    == "0,50-100,50M"
}

test "the crease is committed if either piece was, and then has to fold flat" {
  // Along the edge, a piece can be committed by itself.
  pattern = drawn([line(0, 0, 50, 0), line(50, 0, 100, 0)])
  half = crease_at(pattern, 50, 0, each(0, 100), 0)
  expect edited(edited(pattern, [commit([half])]), [join_at(VertexId(2))])
    .crease(CreaseId(3)).is_committed

  short = drawn([line(0, 50, 50, 50), line(50, 50, 80, 50)])
  expect edited(short, [commit([CreaseId(3)]), join_at(VertexId(2))]) fails Problem.odd_creases(_)
}

test "one edit can join at several vertices along a crease, and a second join is dropped" {
  pattern = edited(start().pattern, [25, 50, 75].map(x => dot(spot(x, 50))))
  joined = edited(pattern, [6, 4, 5, 5].map(id => join_at(VertexId(id))))
  expect links(joined) == "7:1-2" and joined.vertices.all().keys() == [VertexId(1), VertexId(2)]
}

test "a join is dropped if the edit has deleted its vertex, but the vertex has to be known" {
  expect picture(edited(with_leftover().pattern, [delete_vertex(leftover), join_at(leftover)]))
    == ""
  expect edited(start().pattern, [join_at(leftover)]) fails Problem.unknown(Subject {
    item: :vertex(leftover),
  })
}

test "a join meets the creases as the edit has left them so far" {
  cleared = with_leftover().pattern
  expect picture(edited(start().pattern, [
    move_vertex(VertexId(2), 60, 50),
    folded_line(60, 50, 100, 50, :valley),
    join_at(VertexId(2)),
  ])) == "0,50-100,50V"
  expect picture(edited(cleared, [join_at(leftover), move_vertex(VertexId(2), 100, 80)]))
    == "0,50-100,80"
  expect edited(cleared, [move_vertex(VertexId(2), 100, 80), join_at(leftover)]) fails cannot_join(
    7,
    spot(50, 50),
    2,
  )
  expect picture(edited(cleared, [line(50, 0, 50, 100), join_at(leftover)]))
    == picture(after_bob([[upright()]]).pattern)
}

test "the rest of the edit can't use the crease that a join took away" {
  cleared = with_leftover().pattern
  expect picture(edited(cleared, [join_at(leftover), delete_crease(right_piece)])) == "0,50-100,50"
  for op in [
    commit([right_piece]),
    assign([right_piece], :valley),
    move_crease(right_piece, 0, 0, 5, 5),
  ] {
    expect edited(cleared, [join_at(leftover), op]) fails Problem.unknown(Subject {
      item: :crease(right_piece),
    })
  }
}
