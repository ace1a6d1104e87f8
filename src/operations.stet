// The operations that an edit is made of.
import json { Json }
import ./geometry { Point }
import ./ids { CreaseId, Item, VertexId }
import ./pattern { CreaseSubject, Fold, VertexSubject }

// An end of a crease. A point stands for the vertex there, which is added if need be.
pub type Anchor = vertex(VertexId) | at(Point)

pub data AddVertex { at: Point }
pub data MoveVertex { vertex: VertexId, to: Point }
pub data AddCrease { from: Anchor, to: Anchor, fold: Fold? = none }
pub data Commit { creases: List<CreaseId> }
pub data Assign { creases: List<CreaseId>, fold: Fold }

// Only rebasing gives `absorbs`, which are the other pieces that the crease is laid in place of.
pub data MoveCrease { crease: CreaseId, from: Anchor, to: Anchor, absorbs: List<CreaseId> = [] }
pub MoveCrease is Json { skip absorbs }

pub type Op =
  | add_vertex(AddVertex)
  | move_vertex(MoveVertex)
  | delete_vertex(VertexSubject)
  | add_crease(AddCrease)
  | move_crease(MoveCrease)
  | delete_crease(CreaseSubject)
  | commit(Commit)
  | assign(Assign)
  | join(VertexSubject)

pub Op is Json { tag = :member("op") }

// A line with no fold is written without one, so it has the digest that older receipts hold.
pub AddCrease is Json { null_is_none = false }

// Returns the vertices and creases that an operation names.
pub fn Op.items(self) -> List<Item> {
  match self {
    :add_vertex(_) => []
    :move_vertex(move) => [:vertex(move.vertex)]
    :delete_vertex(subject) | :join(subject) => [:vertex(subject.vertex)]
    :add_crease(add) => add.from.items() + add.to.items()
    :move_crease(move) => [Item.crease(move.crease)] + move.from.items() + move.to.items()
    :delete_crease(delete) => [:crease(delete.crease)]
    :commit(Commit { creases }) | :assign(Assign { creases, .. }) =>
      creases.map(id => Item.crease(id))
  }
}

pub fn Anchor.items(self) -> List<Item> {
  if self is :vertex(id) { [:vertex(id)] } else { [] }
}
