// Work that an author hasn't seen, and the operations that would undo it. Only claims use this, and
// it goes by the revisions themselves.
import ./history { History, Revision }
import ./ids { CreaseId, Item, VertexId }
import ./operations { MoveVertex, Op }
import ./pattern { Change, Link, Pattern, Split }
import ./problem { Event }

// Whether someone else did this to the item after the base, up to revision `last`. A crease only
// counts if it has been in one piece all that time.
pub spec fn is_work_of_others(
  history: History,
  base: Int,
  last: Int,
  reader: Str,
  item: Item,
  event: Event,
) -> Bool {
  not was_cut(history, base, last, item) and any number in base + 1..=last {
    history.get(number) is some(revision)
      and revision.author != reader
      and (revision.changes.value.any(change => does(change, item, event))
        or recommits(revision, item, event)
        or reassigns(revision, item, event))
  }
}

pub spec fn recommits(revision: Revision, item: Item, event: Event) -> Bool {
  item is :crease(crease) and event is :committed and revision.background.recommitted.has(crease)
}

pub spec fn reassigns(revision: Revision, item: Item, event: Event) -> Bool {
  item is :crease(crease) and event is :assigned and revision.background.reassigned.has(crease)
}

pub spec fn does(change: Change, item: Item, event: Event) -> Bool {
  match change {
    :vertex_moved(moved) => item == :vertex(moved.vertex) and event is :moved
    :crease_added(link) => item == :crease(link.crease) and event is :added
    :crease_moved(link) => item == :crease(link.crease) and event is :moved
    :crease_committed(subject) => item == :crease(subject.crease) and event is :committed
    :crease_assigned(assigned) => item == :crease(assigned.crease) and event is :assigned
    else => false
  }
}

pub spec fn was_cut(history: History, base: Int, last: Int, item: Item) -> Bool {
  any number in base + 1..=last {
    history.get(number) is some(revision) and cuts(revision, item)
  }
}

// Whether the item is a crease that the revision split, made by splitting, or merged with another.
pub spec fn cuts(revision: Revision, item: Item) -> Bool {
  revision.changes.value.any(change => change is :crease_split(split) and involves(split, item))
    or revision.background.straightened.any(run => is_piece(item, run))
    or revision.background.joins.any(
      join => item == :crease(join.kept) or item == :crease(join.gone)
    )
}

pub spec fn involves(split: Split, item: Item) -> Bool {
  item == :crease(split.crease) or is_piece(item, split.pieces)
}

pub spec fn is_piece(item: Item, pieces: [Link]) -> Bool {
  pieces.any(piece => item == :crease(piece.crease))
}

pub spec fn undoes(ops: [Op], item: Item, event: Event, pattern: Pattern) -> Bool {
  takes(ops, item, pattern)
    or (item is :crease(crease) and event is :committed and shifts_commit(ops, crease, pattern))
    or (item is :crease(crease)
      and event is :assigned
      and (drags(ops, crease, pattern) or refolds(ops, crease, pattern)))
}

// Whether an operation would move or delete the item. A vertex takes its creases when it's deleted.
// What a join takes depends on the operations before it, so joining.stet has that claim.
pub spec fn takes(ops: [Op], item: Item, pattern: Pattern) -> Bool {
  ops.any(op => match op {
    :add_vertex(_) | :add_crease(_) | :commit(_) | :assign(_) | :join(_) => false
    :move_vertex(move) => item == :vertex(move.vertex) and is_elsewhere(move, pattern)
    :delete_vertex(delete) => is_at_vertex(item, delete.vertex, pattern)
    :move_crease(move) => item == :crease(move.crease)
    :delete_crease(delete) => item == :crease(delete.crease)
  })
}

// Whether the item is the vertex, or one of its creases.
pub spec fn is_at_vertex(item: Item, vertex: VertexId, pattern: Pattern) -> Bool {
  match item {
    :vertex(id) => id == vertex
    :crease(crease) => pattern.creases.row(crease) is some(row) and row.ends_at(vertex)
  }
}

// Whether the crease is committed, and an operation would drag one of its ends.
pub spec fn shifts_commit(ops: [Op], crease: CreaseId, pattern: Pattern) -> Bool {
  ops.any(
    op => op is :move_vertex(move)
      and is_elsewhere(move, pattern)
      and pattern.committed_at(move.vertex, crease) is not none
  )
}

// Whether an operation would drag one of the crease's ends.
pub spec fn drags(ops: [Op], crease: CreaseId, pattern: Pattern) -> Bool {
  ops.any(
    op => op is :move_vertex(move)
      and is_elsewhere(move, pattern)
      and pattern.creases.row(crease) is some(row)
      and row.ends_at(move.vertex)
  )
}

// Whether an operation would assign the crease another fold.
pub spec fn refolds(ops: [Op], crease: CreaseId, pattern: Pattern) -> Bool {
  ops.any(
    op => op is :assign(assign)
      and assign.creases.has(crease)
      and pattern.creases.row(crease)?.fold != assign.fold
  )
}

spec fn is_elsewhere(move: MoveVertex, pattern: Pattern) -> Bool {
  pattern.vertices.row(move.vertex) != move.to.snapped_to_edge()
}
