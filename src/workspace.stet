// A copy of the pattern that one edit works on, with the changes that it has made so far. If the
// edit is rejected, the copy is dropped.
import ./budget { Budget, steps_per_cell, steps_per_row, steps_per_search }
import ./geometry { Cell, Point, Segment }
import ./ids { CreaseId, VertexId }
import ./pattern {
  Assignment, Change, Crease, Fold, have_same_committed, Join, Link, Pattern, Vertex,
}
import ./replica

pub type Workspace {
  pub readonly pattern: Pattern,
  pub readonly changes: List<Change> = [],
  pub readonly lifted: List<Link> = [],            // The ends that each moved or joined crease had.
  pub readonly to_check: Set<VertexId> = Set(),    // Their committed creases were altered.
  pub readonly reassigned: Set<CreaseId> = Set(),  // Those that were given the folds they had.
  pub readonly joins: List<Join> = [],
  pub readonly budget: Budget,
  newly_drawn: Set<CreaseId> = Set(),
  pub readonly start: ProofOnly<Pattern>,
}
  // The changes leave out nothing that a client keeps.
  claim replica.leads_to(@start, @changes, @pattern)

  // No committed crease has been altered at any vertex but those to check.
  claim if @start.has_ends_in_place() {
    @pattern.has_ends_in_place() and every vertex: VertexId {
      @to_check.has(vertex) or have_same_committed(@start, @pattern, vertex)
    }
  }

pub fn Workspace.new(take pattern: Pattern, take budget: Budget) -> Workspace {
  claim identical(result.start, old pattern)

  Workspace { start: proof_only(pattern), pattern, budget }
}

// A bound on what it costs to commit one crease, even if that were in every cell.
pub const max_steps_per_commit = 150_000

pub fn Workspace.apply(edit self, take change: Change) {
  claim if old change is :crease_committed(_) and old @budget.steps_left >= max_steps_per_commit {
    succeeds and @budget.steps_left >= old @budget.steps_left - max_steps_per_commit
  }

  @budget.spend(@cost(change))
  if change is :crease_added(link) { @newly_drawn.add(link.crease) }
  if change is :crease_moved(link) { @note_ends(link.crease) }
  if change is :crease_split(split) and @newly_drawn.has(split.crease) {
    for piece in split.pieces { @newly_drawn.add(piece.crease) }
  }

  if change is :crease_split(split) and @reassigned.swap_remove(split.crease) {
    for piece in split.pieces { @reassigned.add(piece.crease) }
  }

  @to_check.extend(@pattern.to_check_after(change))
  @pattern.apply(change)
  @changes.push(change)
}

// Lays the crease that a join keeps. Unlike any other that's moved, it may still be a piece of the
// line that it was cut from.
pub fn Workspace.lay_joined(edit self, link: Link, cut_from: Segment?) {
  change = Change.crease_moved(link)
  @budget.spend(@cost(change))
  @note_ends(link.crease)
  @to_check.extend(@pattern.to_check_after(change))
  @pattern.lay(link, cut_from)
  @changes.push(change)
}

// An assignment is its author's work even where it changes nothing.
pub fn Workspace.assign(edit self, crease: CreaseId, fold: Fold) {
  if @pattern.crease(crease).fold == fold {
    @reassigned.add(crease)
  } else {
    @apply(:crease_assigned(Assignment { crease, fold }))
  }
}

// Call it before the join's changes.
pub fn Workspace.note_join(edit self, join: Join) {
  @joins.push(join)
  @note_ends(join.gone)
  if @reassigned.swap_remove(join.gone) { @reassigned.add(join.kept) }
}

// The changes themselves give the ends of a line that this edit drew.
fn Workspace.note_ends(edit self, id: CreaseId) {
  if not @newly_drawn.has(id) { @lifted.push(@pattern.crease(id).link(id)) }
}

fn Workspace.cost(self, change: Change) -> Int {
  match change {
    :vertex_added(_) | :vertex_deleted(_) => steps_per_row
    :vertex_moved(moved) => steps_per_row + @pattern.creases_at(moved.vertex).sum(((_, crease)) => {
      cost_of(crease.segment())
        + cost_of(Segment { from: moved.at, to: crease.far_end(moved.vertex).at })
    })
    :crease_added(link) => @cost_to_lay(link)
    :crease_moved(link) => @cost_to_lift(link.crease) + @cost_to_lay(link)
    :crease_split(split) =>
      @cost_to_lift(split.crease) + split.pieces.sum(piece => @cost_to_lay(piece))
    :crease_committed(subject) | :crease_deleted(subject) => @cost_to_lift(subject.crease)
    :crease_assigned(assigned) => @cost_to_lift(assigned.crease)
  }
}

fn Workspace.cost_to_lift(self, id: CreaseId) -> Int { cost_of(@pattern.crease(id).segment()) }

fn Workspace.cost_to_lay(self, link: Link) -> Int {
  cost_of(Segment { from: @pattern.vertex(link.from).at, to: @pattern.vertex(link.to).at })
}

fn cost_of(crease: Segment) -> Int { steps_per_row + steps_per_cell * crease.cells().size }

pub spec fn Workspace.has_only_commits(self) -> Bool {
  @changes.all(change => change is :crease_committed(_))
}

// Whether this edit added the crease, or the one that it's a piece of.
pub fn Workspace.is_newly_drawn(self, id: CreaseId) -> Bool { @newly_drawn.has(id) }

// Returns the vertex at this point, and adds one if there's none near it.
pub fn Workspace.vertex_at(edit self, at: Point) -> VertexId {
  if @vertices_near(at).first() is some(found) { return found.vertex }
  vertex = VertexId(@pattern.next_id)
  @apply(:vertex_added(Vertex { vertex, at }))
  vertex
}

// ## Searches
// Each is paid for from the budget.

pub fn Workspace.vertices_near(edit self, at: Point) -> List<Vertex> {
  @vertices_around(Segment { from: at, to: at }).filter(vertex => vertex.at.is_near(at))
}

pub fn Workspace.vertices_along(edit self, segment: Segment) -> List<Vertex> {
  @vertices_around(segment).filter(vertex => segment.passes_through(vertex.at))
}

pub fn Workspace.creases_at(edit self, vertex: VertexId) -> List<(CreaseId, Crease)> {
  found = @pattern.creases_at(vertex)
  @budget.spend(steps_per_search + found.size)
  found
}

pub fn Workspace.creases_through(edit self, at: Point) -> List<CreaseId> {
  @creases_in(at.cell())
    .filter(((_, crease)) => crease.segment().passes_through(at))
    .map(((id, _)) => id)
}

pub fn Workspace.creases_between(edit self, from: VertexId, to: VertexId) -> List<CreaseId> {
  @creases_at(from).filter(((_, crease)) => crease.far_end(from).vertex == to).map(((id, _)) => id)
}

// Returns each crease that crosses the segment, and where.
pub fn Workspace.crossings(edit self, segment: Segment) -> List<(CreaseId, Point)> {
  var found = List<(CreaseId, Point)>()
  for cell in segment.cells() {
    for (id, crease) in @creases_in(cell) {
      // Two creases may share many cells, but their crossing is in just one.
      if segment.crossing(crease.segment()) is some(at) and at.cell() == cell {
        found.push((id, at))
      }
    }
  }

  found
}

fn Workspace.vertices_around(edit self, segment: Segment) -> List<Vertex> {
  cells = segment.cells()
  found = cells.flat_map(cell => @pattern.vertices_in(cell))
  @budget.spend(steps_per_search * cells.size + found.size)
  found
}

fn Workspace.creases_in(edit self, cell: Cell) -> List<(CreaseId, Crease)> {
  found = @pattern.creases_in(cell)
  @budget.spend(steps_per_search + found.size)
  found
}
