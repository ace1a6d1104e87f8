// Carries out an edit's operations on a pattern.
import json { Json }
import ./geometry { Point }
import ./pattern { Change, Pattern, Vertex, VertexId }

pub data AddVertex { at: Point }

pub type Op = add_vertex(AddVertex)
pub Op is Json { tag = :member("op") }

// Returns the changes that it made.
pub fn perform(edit pattern: Pattern, ops: [Op]) -> List<Change> {
  var changes = List<Change>()
  for op in ops {
    change: Change = match op {
      :add_vertex(AddVertex { at }) =>
        :vertex_added(Vertex { vertex: VertexId(pattern.next_id), at })
    }

    pattern.apply(change)
    changes.push(change)
  }

  changes
}
