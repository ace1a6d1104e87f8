// Carries out an edit's operations on a pattern.
import json { Json }
import ./geometry { Point }
import ./ids { CreaseId, VertexId }
import ./pattern { Link, Pattern }
import ./problem { Place, Problem, Subject }
import ./splitting
import ./workspace { Workspace }

// An end of a crease. A point stands for the vertex there, which is added if need be.
pub type Anchor = vertex(VertexId) | at(Point)

pub data AddVertex { at: Point }
pub data AddCrease { from: Anchor, to: Anchor }

pub type Op = add_vertex(AddVertex) | add_crease(AddCrease)

pub Op is Json { tag = :member("op") }

// Returns the edited pattern, with the changes that made it. Creases are only split after the last
// operation, so how they lie in between doesn't matter.
pub fn perform(before: Pattern, ops: [Op]) -> Workspace {
  var work = Workspace(copy before)
  for op in ops {
    check_ids(before, op)
    carry_out(edit work, op)
  }

  splitting.settle(edit work)
  work
}

// An edit can't name what it adds itself, since its author could only guess at the ids.
fn check_ids(before: Pattern, op: Op) {
  for id in op.vertices() {
    if not before.vertices.has(id) { fail Problem.unknown(Subject { item: :vertex(id) }) }
  }
}

fn Op.vertices(self) -> List<VertexId> {
  match self {
    :add_vertex(_) => []
    :add_crease(AddCrease { from, to }) => from.vertices() + to.vertices()
  }
}

fn Anchor.vertices(self) -> List<VertexId> {
  if self is :vertex(id) { [id] } else { [] }
}

fn carry_out(edit work: Workspace, op: Op) {
  match op {
    :add_vertex(AddVertex { at }) => _ = find_anchor(edit work, :at(at))
    :add_crease(add) => {
      (from, to) = find_ends(edit work, add.from, add.to)
      work.apply(:crease_added(Link { crease: CreaseId(work.pattern.next_id), from, to }))
    }
  }
}

fn find_ends(edit work: Workspace, from: Anchor, to: Anchor) -> (VertexId, VertexId) {
  first = find_anchor(edit work, from)
  second = find_anchor(edit work, to)
  if first == second {
    fail Problem.zero_length(Place { at: work.pattern.vertex(first).at })
  }

  (first, second)
}

fn find_anchor(edit work: Workspace, anchor: Anchor) -> VertexId {
  match anchor {
    :vertex(id) => id
    :at(point) => work.vertex_at(point.snapped_to_edge())
  }
}
