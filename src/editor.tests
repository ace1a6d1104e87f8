import ./helpers { dot, drawn, edited, join, line, picture, spot, vertex_at }

test "creases share the vertex where their ends meet" {
  pattern = drawn([line(10, 10, 50, 10), line(50, 10, 50, 50)])
  expect pattern.vertices.size() == 3

  closed = edited(pattern, [join(:vertex(vertex_at(pattern, 50, 50)), :at(spot(10, 10)))])
  expect closed.vertices.size() == 3 and picture(closed) == "10,10-50,10 10,10-50,50 50,10-50,50"
}

test "a point snaps to a vertex or an edge that it nearly touches" {
  pattern = drawn([Point { x: 40, y: 5000 }, Point { x: 0, y: 5090 }].map(at => dot(at)))
  expect pattern.vertices.all().values() == [Point { x: 0, y: 5000 }]
}

test "a crease needs two different ends that exist" {
  expect drawn([line(10, 10, 10, 10)]) fails Problem.zero_length(Place { at: spot(10, 10) })
  expect drawn([
    dot(spot(5, 5)),
    join(:vertex(VertexId(1)), :at(spot(10, 10))),
  ]) fails Problem.unknown(Subject { item: :vertex(VertexId(1)) })
}
