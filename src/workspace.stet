// A copy of the pattern that one edit works on, with the changes that it has made so far. If the
// edit is rejected, the copy is dropped.
import ./geometry { Point, Segment }
import ./ids { CreaseId, VertexId }
import ./pattern { Change, Pattern, Vertex }

pub type Workspace {
  pub readonly pattern: Pattern,
  pub readonly changes: List<Change> = [],
  newly_drawn: Set<CreaseId> = Set(),
}

pub fn Workspace.new(take pattern: Pattern) -> Workspace { Workspace { pattern } }

pub fn Workspace.apply(edit self, take change: Change) {
  if change is :crease_added(link) { @newly_drawn.add(link.crease) }
  if change is :crease_split(split) and @newly_drawn.has(split.crease) {
    for piece in split.pieces { @newly_drawn.add(piece.crease) }
  }

  @pattern.apply(change)
  @changes.push(change)
}

// Whether this edit added the crease, or the one that it's a piece of.
pub fn Workspace.is_newly_drawn(self, id: CreaseId) -> Bool { @newly_drawn.has(id) }

// Returns the vertex at this point, and adds one if there's none near it.
pub fn Workspace.vertex_at(edit self, at: Point) -> VertexId {
  if @vertices_near(at).first() is some(found) { return found.vertex }
  vertex = VertexId(@pattern.next_id)
  @apply(:vertex_added(Vertex { vertex, at }))
  vertex
}

// ## Searches

pub fn Workspace.vertices_near(self, at: Point) -> List<Vertex> {
  @vertices_around(Segment { from: at, to: at }).filter(vertex => vertex.at.is_near(at))
}

pub fn Workspace.vertices_along(self, segment: Segment) -> List<Vertex> {
  @vertices_around(segment).filter(vertex => segment.passes_through(vertex.at))
}

fn Workspace.vertices_around(self, segment: Segment) -> List<Vertex> {
  segment.cells().flat_map(cell => @pattern.vertices_in(cell))
}

pub fn Workspace.creases_through(self, at: Point) -> List<CreaseId> {
  @pattern.creases_in(at.cell())
    .filter(((_, crease)) => crease.segment().passes_through(at))
    .map(((id, _)) => id)
}

pub fn Workspace.creases_between(self, from: VertexId, to: VertexId) -> List<CreaseId> {
  @pattern.creases_at(from)
    .filter(((_, crease)) => crease.far_end(from).vertex == to)
    .map(((id, _)) => id)
}

// Returns each crease that crosses the segment, and where.
pub fn Workspace.crossings(self, segment: Segment) -> List<(CreaseId, Point)> {
  var found = List<(CreaseId, Point)>()
  for cell in segment.cells() {
    for (id, crease) in @pattern.creases_in(cell) {
      // Two creases may share many cells, but their crossing is in just one.
      if segment.crossing(crease.segment()) is some(at) and at.cell() == cell {
        found.push((id, at))
      }
    }
  }

  found
}
