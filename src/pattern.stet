// The crease pattern, and the changes that it's made of.
import json { Json }
import server/store
import ./angles { Direction }
import ./geometry { Cell, Point, Segment }
import ./ids { CreaseId, Item, VertexId }
import ./replica { Replica }

pub data Vertex is Json { vertex: VertexId, at: Point }

pub type Fold = mountain | valley | unassigned

// Returns the fold that two lines have once they're one, or none for a mountain and a valley.
pub fn Fold.merged_with(self, other: Fold) -> Fold? {
  claim (result is none) == ([self, other].has(:mountain) and [self, other].has(:valley))

  // No mountain or valley is lost, and none is made up.
  claim if result is some(fold) {
    [self, other].has(fold) and [self, other].all(each => each == fold or each is :unassigned)
  }

  if self is :unassigned { return other }
  if other is :unassigned or other == self { self } else { none }
}

// A crease keeps the positions of its ends, so that it can be indexed by where it lies.
pub data Crease {
  from: Vertex,
  to: Vertex,
  is_committed: Bool,
  fold: Fold = :unassigned,
  cut_from: Segment? = none,  // the line that it's a piece of, until it's laid or dragged
}

pub fn Crease.segment(self) -> Segment { Segment { from: @from.at, to: @to.at } }

// Returns the line that gives the crease its direction. A piece's own ends are rounded, and each
// crossing is found from the pieces that the last one left, so their errors would add up.
pub fn Crease.course(self) -> Segment { @cut_from else @segment() }

// Returns the direction in which the crease leaves this end.
pub fn Crease.direction_from(self, vertex: VertexId) -> Direction {
  Segment { from, to } = @course()
  if @from.vertex == vertex { angles.direction(from, to) } else { angles.direction(to, from) }
}

pub fn Crease.far_end(self, vertex: VertexId) -> Vertex {
  if @from.vertex == vertex { @to } else { @from }
}

pub spec fn Crease.ends_at(self, vertex: VertexId) -> Bool {
  @from.vertex == vertex or @to.vertex == vertex
}

fn Crease.ends(self) -> List<VertexId> { [@from.vertex, @to.vertex] }

fn Crease.ends_if_committed(self) -> List<VertexId> {
  if @is_committed { @ends() } else { [] }
}

// Says which two vertices a crease runs between.
pub data Link { crease: CreaseId, from: VertexId, to: VertexId }

pub fn Crease.link(self, id: CreaseId) -> Link {
  Link { crease: id, from: @from.vertex, to: @to.vertex }
}

pub fn Link.flipped(self) -> Link { Link { ..self, from: @to, to: @from } }

// Pieces of a crease that follow one another, in order. Each starts where the one before it ends.
pub type Run = List<Link>

// Two creases that a join has made one. It deletes one, and its very next change lays the other.
// The changes don't show what it passed on to the one that's gone, so this says if either got a
// fold or a commit from the other.
pub data Join {
  kept: CreaseId,
  gone: CreaseId,
  passes_fold: Bool = false,
  passes_commit: Bool = false,
}

// The pieces replace the crease, go in order along it, have its fold, and are committed if it was.
pub data Split { crease: CreaseId, pieces: List<Link> }

pub data VertexSubject { vertex: VertexId }
pub data CreaseSubject { crease: CreaseId }
pub data Assignment { crease: CreaseId, fold: Fold }

// One step from a pattern to the next. Clients are sent these, and repeat them on their own copies.
pub type Change =
  | vertex_added(Vertex)
  | vertex_moved(Vertex)
  | vertex_deleted(VertexSubject)  // Its creases have been deleted first.
  | crease_added(Link)             // It's an unassigned draft.
  | crease_committed(CreaseSubject)
  | crease_moved(Link)
  | crease_split(Split)
  | crease_deleted(CreaseSubject)
  | crease_assigned(Assignment)

pub Change is Json { tag = :member("change") }

data VertexIndexes { cell: store.Index<Cell> }

VertexIndexes is store.Indexes<VertexId, Point> {
  fn add_keys(edit self, _id: VertexId, at: Point) { @cell.add(at.cell()) }
}

data CreaseIndexes { end: store.Index<VertexId>, cell: store.Index<Cell> }

CreaseIndexes is store.Indexes<CreaseId, Crease> {
  fn add_keys(edit self, _id: CreaseId, crease: Crease) {
    claim every vertex: VertexId {
      @end.has(vertex) == ((old @end).has(vertex) or crease.ends_at(vertex))
    }

    @end.add(crease.from.vertex)
    @end.add(crease.to.vertex)
    for cell in crease.segment().cells() { @cell.add(cell) }
  }
}

pub type Pattern {
  pub readonly vertices: store.Table<VertexId, Point, store.InMemory, VertexIndexes> =
    store.Table(),
  pub readonly creases: store.Table<CreaseId, Crease, store.InMemory, CreaseIndexes> =
    store.Table(),
  pub readonly next_id: Int = 1,
}

pub Pattern is store.Tables

pub fn Pattern.new() -> Pattern { Pattern {} }

// Whether each crease's ends exist, and are where it says that they are.
pub spec fn Pattern.has_ends_in_place(self) -> Bool {
  every id: CreaseId {
    if @creases.row(id) is some(crease) {
      @vertices.row(crease.from.vertex) == crease.from.at
        and @vertices.row(crease.to.vertex) == crease.to.at
    }
  }
}

// Returns the crease, if it's committed and ends at the vertex.
pub spec fn Pattern.committed_at(self, vertex: VertexId, id: CreaseId) -> Crease? {
  crease = try @creases.row(id)
  if crease.is_committed and crease.ends_at(vertex) { crease } else { none }
}

// Whether the same committed creases end at the vertex in both patterns.
pub spec fn have_same_committed(one: Pattern, other: Pattern, vertex: VertexId) -> Bool {
  every id: CreaseId {
    one.committed_at(vertex, id) == other.committed_at(vertex, id)
  }
}

// Whether these creases are committed in `after`, and nothing else differs.
pub spec fn is_commit(before: Pattern, ids: [CreaseId], after: Pattern) -> Bool {
  identical(after.vertices, before.vertices)
    and after.creases.size() == before.creases.size()
    and every id: CreaseId {
      expected = before.creases.row(id)
        .map(crease => Crease { ..crease, is_committed: crease.is_committed or ids.has(id) })
      after.creases.row(id) == expected
    }
}

// ## Reading

pub fn Pattern.vertex(self, id: VertexId) -> Vertex {
  Vertex { vertex: id, at: @vertices.get(id) else panic("a client's ids are checked first") }
}

pub fn Pattern.crease(self, id: CreaseId) -> Crease {
  @creases.get(id) else panic("a client's ids are checked first")
}

pub fn Pattern.has(self, item: Item) -> Bool {
  match item {
    :vertex(id) => @vertices.has(id)
    :crease(id) => @creases.has(id)
  }
}

pub fn Pattern.vertices_in(self, cell: Cell) -> List<Vertex> {
  @vertices
    .all_with_key(it => it.cell, cell)
    .map(row => Vertex { vertex: row.key(), at: row.value() })
}

pub fn Pattern.creases_in(self, cell: Cell) -> List<(CreaseId, Crease)> {
  @creases.all_with_key(it => it.cell, cell).to_list()
}

pub fn Pattern.creases_at(self, vertex: VertexId) -> List<(CreaseId, Crease)> {
  claim every (id, crease) in result { @creases.row(id) == crease and crease.ends_at(vertex) }
  claim every id: CreaseId {
    if @creases.row(id) is some(crease) and crease.ends_at(vertex) { result.has((id, crease)) }
  }

  claim result.all_distinct(row => row.0)

  @creases.all_with_key(it => it.end, vertex).to_list()
}

// ## Changing

// Returns the vertices to check for flat folding, since the change would alter their committed
// creases.
pub fn Pattern.to_check_after(self, change: Change) -> List<VertexId> {
  match change {
    :vertex_added(_) | :vertex_deleted(_) | :crease_added(_) => []
    :vertex_moved(moved) =>
      @creases_at(moved.vertex).flat_map(((_, crease)) => crease.ends_if_committed())
    :crease_committed(subject) => @crease(subject.crease).ends()
    :crease_moved(link) => @to_check_after_replacing(link.crease, [link])
    :crease_split(split) => @to_check_after_replacing(split.crease, split.pieces)
    :crease_deleted(subject) => @crease(subject.crease).ends_if_committed()
    :crease_assigned(assigned) => @crease(assigned.crease).ends_if_committed()
  }
}

fn Pattern.to_check_after_replacing(self, id: CreaseId, links: [Link]) -> List<VertexId> {
  crease = @crease(id)
  if not crease.is_committed { return [] }
  crease.ends() + links.map(link => link.from) + links.map(link => link.to)
}

// Only this and `lay` alter a pattern. A crease that's moved stops being a piece of a line.
pub fn Pattern.apply(edit self, change: Change) {
  // A client that repeats the change on its copy gets the same pattern.
  claim every replica: Replica {
    if replica.shows(old self) { replica.after(change).shows(self) }
  }

  claim if (old self).has_ends_in_place() { @has_ends_in_place() }
  claim if (old self).has_ends_in_place() and (old self).to_check_after(change) returns to_check {
    every vertex: VertexId {
      to_check.has(vertex) or have_same_committed(old self, self, vertex)
    }
  }

  match change {
    :vertex_added(Vertex { vertex, at }) => {
      @vertices.insert(vertex, at)
      @next_id = Int(vertex) + 1
    }
    :vertex_moved(moved) => @move_vertex(moved)
    :vertex_deleted(VertexSubject { vertex }) => {
      if not @creases_at(vertex).is_empty() { panic("its creases are deleted first") }
      @vertices.remove(vertex)
    }
    :crease_added(link) => @add_crease(link, is_committed: false, fold: :unassigned, cut_from: none)
    :crease_committed(CreaseSubject { crease }) => {
      @creases.put(crease, Crease { ..@crease(crease), is_committed: true })
    }
    :crease_moved(link) => @lay(link, cut_from: none)
    :crease_split(Split { crease, pieces }) => {
      whole = @crease(crease)
      @creases.remove(crease)
      @add_pieces(pieces, whole)
    }
    :crease_deleted(CreaseSubject { crease }) => @creases.remove(crease)
    :crease_assigned(Assignment { crease, fold }) => {
      @creases.put(crease, Crease { ..@crease(crease), fold })
    }
  }
}

// Makes the change `crease_moved`, and says which line the crease is a piece of now. A join of two
// pieces of one line needs that. Clients don't keep `cut_from`, so no change carries it.
pub fn Pattern.lay(edit self, link: Link, cut_from: Segment?) {
  @creases.put(link.crease, Crease {
    ..@crease(link.crease),
    from: @vertex(link.from),
    to: @vertex(link.to),
    cut_from,
  })
}

fn Pattern.add_pieces(edit self, pieces: [Link], whole: Crease) {
  claim every replica: Replica {
    if replica.shows(old self) {
      replica.with_lines(pieces, whole.is_committed, whole.fold).shows(self)
    }
  }

  claim if (old self).has_ends_in_place() { @has_ends_in_place() }
  claim every vertex: VertexId {
    if not whole.is_committed or pieces.all(piece => piece.from != vertex and piece.to != vertex) {
      have_same_committed(old self, self, vertex)
    }
  }

  // A vertex that's further off than rounding would put it really bends the crease.
  for piece in pieces {
    is_in_line = [piece.from, piece.to].all(end => whole.segment().is_in_line_with(@vertex(end).at))
    @add_crease(
      piece,
      whole.is_committed,
      whole.fold,
      if is_in_line { whole.course() } else { none },
    )
  }
}

fn Pattern.add_crease(edit self, link: Link, is_committed: Bool, fold: Fold, cut_from: Segment?) {
  claim every replica: Replica {
    if replica.shows(old self) { replica.with_line(link, is_committed, fold).shows(self) }
  }

  claim if (old self).has_ends_in_place() { @has_ends_in_place() }
  claim every vertex: VertexId {
    if not is_committed or (link.from != vertex and link.to != vertex) {
      have_same_committed(old self, self, vertex)
    }
  }

  @creases.insert(link.crease, Crease {
    from: @vertex(link.from),
    to: @vertex(link.to),
    is_committed,
    fold,
    cut_from,
  })

  @next_id = Int(link.crease) + 1
}

fn Pattern.move_vertex(edit self, moved: Vertex) {
  claim every id: VertexId {
    @vertices.row(id) == if id == moved.vertex { some(moved.at) } else { (old @vertices).row(id) }
  }

  claim every id: CreaseId { replica.line_in(self, id) == replica.line_in(old self, id) }

  claim if (old self).has_ends_in_place() { @has_ends_in_place() }
  claim every id: CreaseId {
    if not ((old @creases).row(id) is some(crease) and crease.ends_at(moved.vertex)) {
      @creases.row(id) == (old @creases).row(id)
    }
  }

  @vertices.put(moved.vertex, moved.at)
  dragged = @creases_at(moved.vertex)
  for done, (id, crease) in dragged {
    invariant every other: CreaseId {
      if not ((old @creases).row(other) is some(was) and was.ends_at(moved.vertex)) {
        @creases.row(other) == (old @creases).row(other)
      }
    }

    invariant every (other, _) in dragged[..done] {
      @creases.row(other) is some(now)
        and @vertices.row(now.from.vertex) == now.from.at
        and @vertices.row(now.to.vertex) == now.to.at
    }

    @creases.put(id, Crease {
      ..crease,
      from: @vertex(crease.from.vertex),
      to: @vertex(crease.to.vertex),
      cut_from: none,
    })
  }
}
