// A copy of the pattern that one edit works on, with the changes that it has made so far. If the
// edit is rejected, the copy is dropped.
import ./geometry { Point, Segment }
import ./ids { VertexId }
import ./pattern { Change, Pattern, Vertex }

pub type Workspace { pub readonly pattern: Pattern, pub readonly changes: List<Change> = [] }

pub fn Workspace.new(take pattern: Pattern) -> Workspace { Workspace { pattern } }

pub fn Workspace.apply(edit self, take change: Change) {
  @pattern.apply(change)
  @changes.push(change)
}

// Returns the vertex at this point, and adds one if there's none near it.
pub fn Workspace.vertex_at(edit self, at: Point) -> VertexId {
  if @vertices_near(at).first() is some(found) { return found.vertex }
  vertex = VertexId(@pattern.next_id)
  @apply(:vertex_added(Vertex { vertex, at }))
  vertex
}

pub fn Workspace.vertices_near(self, at: Point) -> List<Vertex> {
  @vertices_around(Segment { from: at, to: at }).filter(vertex => vertex.at.is_near(at))
}

fn Workspace.vertices_around(self, segment: Segment) -> List<Vertex> {
  segment.cells().flat_map(cell => @pattern.vertices_in(cell))
}
