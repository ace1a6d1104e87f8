import ./geometry { Point }
import ./helpers {
  assign, commit, crease_at, delete_crease, delete_vertex, dot, drawn, edited, folded_line,
  line_between, line, move_crease, move_vertex, picture, spot, vertex_at,
}

test "creases share the vertex where their ends meet" {
  pattern = drawn([line(10, 10, 50, 10), line(50, 10, 50, 50)])
  expect pattern.vertices.size() == 3

  closed = edited(pattern, [line_between(:vertex(vertex_at(pattern, 50, 50)), :at(spot(10, 10)))])
  expect closed.vertices.size() == 3 and picture(closed) == "10,10-50,10 10,10-50,50 50,10-50,50"
}

test "a point snaps to a vertex or an edge that it nearly touches" {
  pattern = drawn([Point { x: 40, y: 5000 }, Point { x: 0, y: 5090 }].map(at => dot(at)))
  expect pattern.vertices.all().values() == [Point { x: 0, y: 5000 }]
}

test "a crease needs two different ends that exist" {
  expect drawn([line(10, 10, 10, 10)]) fails Problem.zero_length(Place { at: spot(10, 10) })
  expect drawn([
    dot(spot(5, 5)),
    line_between(:vertex(VertexId(1)), :at(spot(10, 10))),
  ]) fails Problem.unknown(Subject { item: :vertex(VertexId(1)) })
}

test "a moved vertex drags its creases, which are split where they now cross" {
  pattern = drawn([line(0, 50, 20, 50), line(50, 0, 50, 100)])
  expect picture(edited(pattern, [move_vertex(vertex_at(pattern, 20, 50), 80, 50)]))
    == "0,50-50,50 50,0-50,50 50,50-50,100 50,50-80,50"
  expect picture(edited(pattern, [move_vertex(vertex_at(pattern, 20, 50), 50, 20)]))
    == "0,50-50,20 50,0-50,20 50,20-50,100"
}

test "vertices that move together aren't split by where they were partway" {
  pattern = drawn([line(10, 10, 10, 90), line(50, 10, 50, 90)])
  swap = [(10, 10, 50), (50, 10, 10), (10, 90, 50), (50, 90, 10)].map(
    ((x, y, new_x)) => move_vertex(vertex_at(pattern, x, y), new_x, y)
  )
  expect picture(edited(pattern, swap)) == picture(pattern)
}

test "a move can't merge two vertices or two creases" {
  pattern = drawn([line(0, 50, 60, 50), line(0, 50, 30, 80)])
  tip = vertex_at(pattern, 30, 80)
  expect edited(pattern, [move_vertex(tip, 60, 50)]) fails Problem.too_close(Place {
    at: spot(60, 50),
  })

  expect edited(pattern, [move_vertex(tip, 30, 50)]) fails Problem.overlap(_)
  expect edited(pattern, [
    move_crease(crease_at(pattern, 0, 50, 30, 80), 10, 50, 20, 50),
  ]) fails Problem.overlap(_)
}

test "a moved crease keeps its id, and leaves its vertices and its neighbours behind" {
  pattern = drawn([line(0, 0, 50, 50), line(50, 50, 100, 0)])
  crease = crease_at(pattern, 0, 0, 50, 50)
  moved = edited(pattern, [move_crease(crease, 0, 80, 100, 80)])
  expect picture(moved) == "0,80-100,80 50,50-100,0" and moved.vertices.size() == 5
  expect crease_at(moved, 0, 80, 100, 80) == crease
}

test "deleting a vertex deletes its creases, and deleting a crease leaves its vertices" {
  pattern = drawn([line(0, 0, 50, 50), line(50, 50, 100, 0), line(0, 0, 0, 100)])
  middle = vertex_at(pattern, 50, 50)
  crease = crease_at(pattern, 0, 0, 50, 50)
  without_vertex = edited(pattern, [delete_vertex(middle), delete_crease(crease)])
  expect picture(without_vertex) == "0,0-0,100" and without_vertex.vertices.size() == 3
  expect edited(pattern, [delete_crease(crease)]).vertices.size() == 4
  expect edited(pattern, [delete_vertex(middle), move_vertex(middle, 5, 5)]) fails Problem.unknown(
    Subject { item: :vertex(middle) }
  )
  expect edited(without_vertex, [delete_crease(crease)]) fails Problem.unknown(_)
}

test "a crease keeps its fold when it's committed, laid, dragged or split" {
  crease = CreaseId(3)
  pattern = edited(drawn([line(0, 50, 100, 50)]), [assign([crease], :valley)])
  expect picture(edited(pattern, [commit([crease])])) == "0,50-100,50V"
  expect picture(edited(pattern, [move_crease(crease, 0, 20, 100, 20)])) == "0,20-100,20V"
  expect picture(edited(pattern, [move_vertex(VertexId(2), 100, 80)])) == "0,50-100,80V"
  expect picture(edited(pattern, [dot(spot(30, 50))])) == "0,50-30,50V 30,50-100,50V"
  expect picture(edited(pattern, [assign([crease], :unassigned)])) == "0,50-100,50"
}

test "only a fold that differs is a change" {
  pattern = drawn([line(0, 50, 100, 50)])
  twice = [CreaseId(3), CreaseId(3)]
  expect perform(pattern, [assign(twice, :unassigned)]).changes.is_empty()
  expect perform(pattern, [assign(twice, :valley)]).changes.size == 1
}

test "all of a drawn line gets its fold, and so does any unassigned crease under it" {
  pattern = drawn([line(20, 50, 40, 50), line(70, 0, 70, 100)])
  expect picture(edited(pattern, [folded_line(30, 50, 100, 50, :valley)]))
    == "20,50-30,50 30,50-40,50V 40,50-70,50V 70,0-70,50 70,50-70,100 70,50-100,50V"
}

test "a line leaves the fold under it alone, unless it's the opposite one" {
  half = folded_line(0, 50, 50, 50, :mountain)

  // It's the same whether the lines are drawn in turn, or together in either order.
  draw = each(0..3)
  for (whole, expected) in [
    (line(0, 50, 100, 50), "0,50-50,50M 50,50-100,50"),
    (folded_line(0, 50, 100, 50, :unassigned), "0,50-50,50M 50,50-100,50"),
    (folded_line(100, 50, 0, 50, :mountain), "0,50-50,50M 50,50-100,50M"),
    (folded_line(0, 50, 100, 50, :valley), "{Problem.mixed_folds(Place { at: spot(25, 50) })}"),
  ] {
    outcome = picture(match draw {
      0 => edited(drawn([half]), [whole])
      1 => drawn([half, whole])
      else => drawn([whole, half])
    }) catch problem {
      "{problem}"
    }

    expect outcome == expected
  }
}

test "a drawn line meets the creases under it as the whole edit leaves them" {
  pattern = drawn([folded_line(0, 50, 100, 50, :mountain)])
  valley = folded_line(0, 20, 100, 20, :valley)
  lay = move_crease(CreaseId(3), 0, 20, 100, 20)
  expect edited(pattern, [valley, lay]) fails Problem.mixed_folds(Place { at: spot(50, 20) })
  expect picture(edited(pattern, [valley, lay, assign([CreaseId(3)], :unassigned)]))
    == "0,20-100,20V"
}

test "an edit stops when it has used up its budget" {
  ops = [line(0, 0, 100, 100), line(0, 100, 100, 0)]
  expect perform(Pattern.new(), ops, Budget(steps: 100_000)).pattern.creases.size() == 4
  expect perform(Pattern.new(), ops, Budget(steps: 10_000)) fails Problem.too_large
}
