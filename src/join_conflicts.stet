// The conflicts of a join. Which creases it meets depends on the operations before it, so the
// editor asks for these as it goes, after rebasing has found no other conflict.
import ./groups { Groups }
import ./ids { CreaseId, Item, VertexId }
import ./news/news { News }
import ./operations { MoveVertex, Op }
import ./pattern { Join, Pattern, VertexSubject }
import ./problem { Conflict, Event }
import ./workspace { Workspace }

// The joins that an edit has made so far.
pub type Joins {
  joined: Groups = Groups.new(),  // Each is headed by the crease that's left.

  // If a crease has been split or joined since the base, a join of it doesn't make the crease that
  // its author expects. These are such creases, each with the split or the join to tell of.
  pub readonly doubts: Map<CreaseId, Conflict> = Map(),
}

pub fn Joins.new() -> Joins { Joins {} }

// Returns what stops the edit's next join. Someone's work is named before a crease that would be
// left half done.
pub fn Joins.in_the_way(
  self,
  vertex: VertexId,
  pair: Join,
  pattern: Pattern,
  news: News,
) -> Conflict? {
  claim every item: Item, event: Event {
    if result is none and news.tells_of(item, event) {
      item != :vertex(vertex) and item != :crease(pair.kept) and item != :crease(pair.gone)
    }
  }

  unseen_work(vertex, pair, news)
    else @half_done(pair.kept, pair.gone, pattern, news)
    else @half_done(pair.gone, pair.kept, pattern, news)
}

pub fn Joins.add(edit self, pair: Join, news: News) {
  if (@doubt(pair.kept, news) else @doubt(pair.gone, news)) is some(conflict) {
    for id in [pair.kept, pair.gone] { @doubts[id] = conflict }
  }

  @joined.tie(pair.gone, pair.kept)
}

// Returns what stops a later operation of the edit from using a crease that's in doubt. It could
// bend that, or take too much or too little. The search is paid for from the workspace's budget.
pub fn Joins.guess(self, op: Op, edit work: Workspace) -> Conflict? {
  if @doubts.is_empty() { return none }
  creases: List<CreaseId> = match op {
    :add_vertex(_) | :add_crease(_) | :join(_) => []
    :move_vertex(MoveVertex { vertex, .. }) | :delete_vertex(VertexSubject { vertex }) =>
      work.creases_at(vertex).map(((id, _)) => id)
    :move_crease(move) => [move.crease] + move.absorbs
    :delete_crease(delete) => [delete.crease]
    :commit(commit) => commit.creases
    :assign(assign) => assign.creases
  }

  @doubts.get(try creases.first_where(id => @doubts.has(id)))
}

// A join deletes its vertex and lays its two pieces as one, so it conflicts as those would. But
// another join isn't in its way.
fn unseen_work(vertex: VertexId, pair: Join, news: News) -> Conflict? {
  (kept, gone) = (news.lineage.origin(pair.kept), news.lineage.origin(pair.gone))
  news.find_direct(:vertex(vertex), [:moved])
    else news.find_direct(:crease(kept), [:added, :moved, :committed, :assigned])
    else news.find_direct(:crease(gone), [:added, :moved, :committed, :assigned])
    else news.find_indirect(kept, [:moved, :redrawn])
    else news.find_indirect(gone, [:moved, :redrawn])
}

// A join only takes the nearest piece of a split crease. So if that gets a fold or a commit, the
// rest has to have it already.
fn Joins.half_done(
  self,
  taker: CreaseId,
  giver: CreaseId,
  pattern: Pattern,
  news: News,
) -> Conflict? {
  (had, given) = (pattern.crease(taker), pattern.crease(giver))
  gets_fold = had.fold is :unassigned and given.fold is not :unassigned
  gets_commit = given.is_committed and not had.is_committed
  if not (gets_fold or gets_commit) or @doubt(taker, news) is none { return none }

  // The edit may have joined other creases to this one, and may have joined or deleted the rest.
  for (piece, split) in news.lineage.split_along_with(@joined.members(taker)) {
    holder = @joined.head(piece)
    rest = pattern.creases.get(holder) else continue
    if holder != taker
        and ((gets_fold and rest.fold != given.fold) or (gets_commit and not rest.is_committed)) {
      return split
    }
  }

  none
}

// Returns a join or a split that keeps the piece from being what the author expects.
fn Joins.doubt(self, piece: CreaseId, news: News) -> Conflict? {
  @doubts.get(piece) else news.lineage.find_reshaping(piece)
}
