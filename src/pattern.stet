// The crease pattern, and the changes that it's made of.
import json { Json }
import server/store
import ./geometry { Point }

// An id is never used twice.
pub type VertexId = distinct Int

pub data Vertex is Json { vertex: VertexId, at: Point }

// One step from a pattern to the next. Clients are sent these, and repeat them on their own copies.
pub type Change = vertex_added(Vertex)
pub Change is Json { tag = :member("change") }

pub type Pattern {
  pub readonly vertices: store.Table<VertexId, Point> = store.Table(),
  pub readonly next_id: Int = 1,
}

pub Pattern is store.Tables

pub fn Pattern.new() -> Pattern { Pattern {} }

// This is the only way to alter a pattern, so a list of changes can't leave anything out.
pub fn Pattern.apply(edit self, change: Change) {
  match change {
    :vertex_added(Vertex { vertex, at }) => {
      @vertices.insert(vertex, at)
      @next_id = Int(vertex) + 1
    }
  }
}
