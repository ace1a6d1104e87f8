// What each crease has become since the base.
//
// A piece's origin is the crease as the author knows it. A drag or a join can merge several creases
// that the author knows, and then one of them is the origin of them all.
import ../groups { Groups }
import ../ids { CreaseId, Item, RevisionNumber, VertexId }
import ../pattern { Link, Pattern, Split }
import ../problem { Conflict }
import ../unseen
import ./source { Source }

// What's left of a crease that has been split or deleted, and the vertices that it was split at.
data Remains {
  pieces: Set<CreaseId>,
  split_at: Set<VertexId> = Set(),
  shrunk_in: RevisionNumber = 0,  // the last revision to delete a piece
}

// The drag or join that made all that was left of a crease part of another.
data Merger { whole: CreaseId, source: Source }

pub type Lineage {
  added: Set<Item> = Set(),

  // The creases that the author knows to end at each vertex, from the base or from their own edits.
  known_ends: Map<VertexId, Set<CreaseId>> = Map(),

  // Splitting and deleting
  origins: Map<CreaseId, CreaseId> = Map(),  // as they were when each piece was cut
  remains: Map<CreaseId, Remains> = Map(),
  splits: Map<CreaseId, Conflict> = Map(),  // the latest of each origin, by anyone

  // Laying, which is done by move_crease or a join, or to follow a drag straight
  laid: Set<CreaseId> = Set(),
  laid_by_author: Set<CreaseId> = Set(),

  // Merging. If it leaves some of a crease out, there's no telling any more which end goes with
  // which of the creases, and they're only partly merged.
  merged: Groups = Groups.new(),  // Each is headed by the origin of them all.
  partly_merged: Groups = Groups.new(),
  mergers: Map<CreaseId, Merger> = Map(),
  joins: Map<CreaseId, Source> = Map(),  // the latest that has made each origin's id misleading
}

internal fn Lineage.new() -> Lineage { Lineage {} }

// ## Pieces

pub fn Lineage.is_unseen(self, item: Item) -> Bool { @added.has(item) }

pub fn Lineage.origin(self, piece: CreaseId) -> CreaseId {
  claim result == piece or not (@is_whole(:crease(piece)) or @is_whole(:crease(result)))

  @merged.head(@origins.get(piece) else piece)
}

pub fn Lineage.pieces(self, crease: CreaseId) -> List<CreaseId> {
  claim every piece in result { piece == crease or not @is_whole(:crease(piece)) }

  origin = @origin(crease)
  if @remains.get(origin) is some(left) { left.pieces.keys() } else { [origin] }
}

// The same, partway through an edit. A crease that it has `laid` is whole again, and is just its
// first piece.
pub fn Lineage.pieces_left(self, crease: CreaseId, laid: Set<CreaseId>) -> List<CreaseId> {
  claim every piece in result { piece == crease or not @is_whole(:crease(piece)) }
  claim if @is_blank() { result == [crease] }

  origin = @origin(crease)
  if laid.has(origin) and @remains.get(origin) is some(left) {
    for piece in left.pieces { return [piece] }  // without a copy of the rest
  }

  @pieces(crease)
}

// Returns the pieces that are left of these creases, each of them once.
pub fn Lineage.all_pieces(self, creases: [CreaseId], laid: Set<CreaseId>) -> List<CreaseId> {
  claim if @is_blank() {
    result.size <= creases.size and every id: CreaseId { result.has(id) == creases.has(id) }
  }

  origins = Set.of(creases.map(crease => @origin(crease)))
  origins.keys().flat_map(origin => @pieces_left(origin, laid))
}

pub fn Lineage.is_gone(self, crease: CreaseId) -> Bool {
  @remains.get(@origin(crease)) is some(left) and left.pieces.is_empty()
}

// Whether the crease is in more than `count` pieces, which is at least 1.
internal fn Lineage.has_more_pieces(self, origin: CreaseId, count: Int) -> Bool {
  @remains.get(origin) is some(left) and left.pieces.size > count
}

// Returns the last revision to delete a piece of the crease, or 0 if none has.
internal fn Lineage.shrunk_in(self, origin: CreaseId) -> RevisionNumber {
  @remains.get(origin)?.shrunk_in else 0
}

// ## Ends

// Returns the creases that the author knows to end at the vertex, whether or not they still reach
// it, and even if they're gone. Those that haven't been split or laid may be left out.
pub fn Lineage.creases_ending_at(self, vertex: VertexId) -> List<CreaseId> {
  known = @known_ends.get(vertex) else return []
  known.keys().sorted_by(crease => @origin(crease) != crease).map(crease => @origin(crease))
}

// Returns the creases that deleting the vertex takes any of: those at it, and those that the author
// knows to end there and that nobody has laid since, even if they no longer reach it.
pub fn Lineage.creases_taken_by(self, vertex: VertexId, pattern: Pattern) -> List<CreaseId> {
  pattern.creases_at(vertex).map(((piece, _)) => @origin(piece))
    + @creases_ending_at(vertex).filter(crease => not (@is_gone(crease) or @laid.has(crease)))
}

pub fn Lineage.was_split_at(self, crease: CreaseId, vertex: VertexId) -> Bool {
  @remains.get(crease) is some(left) and left.split_at.has(vertex)
}

// Whether the crease has been split, and the author knows this vertex as one of its ends.
pub fn Lineage.is_end_of_split(self, crease: CreaseId, vertex: VertexId) -> Bool {
  @remains.get(crease) is some(left) and not left.split_at.is_empty() and @knows_end(crease, vertex)
}

// An origin keeps the ends of all that went into it, even one that it had left when it was merged.
internal fn Lineage.knows_end(self, origin: CreaseId, vertex: VertexId) -> Bool {
  known = @known_ends.get(vertex) else return false
  known.has(origin) or (@merged.has(origin) and known.any(crease => @origin(crease) == origin))
}

pub fn Lineage.is_end_of_partly_merged(self, crease: CreaseId, vertex: VertexId) -> Bool {
  @partly_merged.has(crease)
    and @known_ends.get(vertex) is some(known)
    and known.any(other => @partly_merged.has(@origin(other)))
}

// ## Laying and merging

pub fn Lineage.was_laid_by_author(self, origin: CreaseId) -> Bool { @laid_by_author.has(origin) }

// If so, some of it may live on in another crease, though its own pieces have all gone.
pub fn Lineage.is_partly_joined(self, crease: CreaseId) -> Bool {
  @partly_merged.has(@origin(crease)) and @joins.has(@origin(crease))
}

// Returns the latest join of the crease to another, unless that was the author's own and took in
// all of both. To the author, the crease was `moved`.
pub fn Lineage.find_join(self, crease: CreaseId) -> Conflict? {
  (try @joins.get(@origin(crease))).did(:crease(crease), :moved)
}

// Returns a join or a split that keeps the piece from being just the crease that the author knows.
pub fn Lineage.find_reshaping(self, piece: CreaseId) -> Conflict? {
  @find_join(@origin(piece)) else @splits.get(@origin(piece))
}

// Returns all the pieces of the split creases that these have any of, each with a split to tell of.
// Creases that have been merged in part are taken as one, since either may hold some of the other.
pub fn Lineage.split_along_with(self, pieces: [CreaseId]) -> List<(CreaseId, Conflict)> {
  var found = List<(CreaseId, Conflict)>(), done = Set<CreaseId>()
  for origin in pieces.map(piece => @origin(piece)) {
    if not done.add(@partly_merged.head(origin)) { continue }
    kin = @partly_merged.members(origin).filter(crease => @origin(crease) == crease)
    split =
      @splits.get(origin) else kin.filter_map(crease => @splits.get(crease)).first() else continue
    for piece in kin.flat_map(crease => @pieces(crease)) { found.push((piece, split)) }
  }

  found
}

// Tells of an event of the item's origin as the item's own. If it only became part of that crease
// afterward, then what happened to it was the drag or join that merged them.
internal fn Lineage.retell(self, conflict: Conflict, item: Item) -> Conflict {
  if item is :crease(crease)
      and @last_merger(crease) is some(drag)
      and conflict.revision < drag.revision {
    return drag.did(item, :moved)
  }

  Conflict { ..conflict, item }
}

// What a crease was merged into may have been merged in its turn.
fn Lineage.last_merger(self, crease: CreaseId) -> Source? {
  var last = try @mergers.get(crease)
  while @mergers.get(last.whole) is some(next) { last = next }
  last.source
}

// ## Reading the history

internal fn Lineage.add(edit self, item: Item) { @added.add(item) }

internal fn Lineage.add_known_ends(edit self, origin: CreaseId, link: Link) {
  for end in [link.from, link.to] { @known_ends.get_or_insert_by(end, () => Set()).add(origin) }
}

internal fn Lineage.split(edit self, split: Split, source: Source) {
  claim @keeps_added(old self)
  claim every item: Item {
    if (old self).is_whole(item) { @is_whole(item) or unseen.involves(split, item) }
  }

  Split { crease, pieces } = split
  origin = @origin(crease)
  @remains_of(origin).pieces.swap_remove(crease)
  @splits[origin] = source.did(:vertex(pieces[0].to), :joined)
  for index, piece in pieces {
    invariant @keeps_added(old self)
    invariant every item: Item {
      if (old self).is_whole(item) { @is_whole(item) or unseen.involves(split, item) }
    }

    @added.add(:crease(piece.crease))
    @origins[piece.crease] = origin
    @remains_of(origin).pieces.add(piece.crease)
    if index > 0 { @remains_of(origin).split_at.add(piece.from) }
  }
}

// Returns whether that was the last of the crease.
internal fn Lineage.delete(edit self, piece: CreaseId, source: Source) -> Bool {
  claim @keeps_whole(old self)

  origin = @origin(piece)
  edit left = @remains_of(origin)
  left.pieces.swap_remove(piece)
  left.shrunk_in = source.revision
  left.pieces.is_empty()
}

// Returns whether that was the last of the piece's crease, which then has `kept`'s origin.
internal fn Lineage.merge(edit self, piece: CreaseId, kept: CreaseId, source: Source) -> Bool {
  claim every item: Item {
    if (old self).is_whole(item) and item != :crease(piece) and item != :crease(kept) {
      @is_whole(item)
    }
  }

  (part, whole) = (@origin(piece), @origin(kept))
  @remains_of(part).pieces.swap_remove(piece)
  if not @remains_of(part).pieces.is_empty() { return false }

  // The smaller set is added to the larger, or a chain of merges would copy it at every step.
  var split_at = replace(edit @remains_of(part).split_at, Set())
  edit left = @remains_of(whole)
  if split_at.size > left.split_at.size { swap(edit split_at, edit left.split_at) }
  left.split_at.add_all(split_at)

  if @partly_merged.has(part) { @partly_merged.tie(part, whole) }
  if @joins.has(part) or @joins.has(whole) { @joins[whole] = source }
  if @splits.get(part) is some(split) { @splits[whole] = split }
  if @laid_by_author.has(part) { @laid_by_author.add(whole) }
  @mergers[part] = Merger { whole, source }
  @merged.tie(part, whole)
  true
}

internal fn Lineage.note_partial_merge(edit self, origin: CreaseId, other: CreaseId) {
  @partly_merged.tie(origin, other)
}

internal fn Lineage.note_misleading_join(edit self, origin: CreaseId, source: Source) {
  @joins[origin] = source
}

internal fn Lineage.note_laying(edit self, origin: CreaseId, source: Source) {
  @laid.add(origin)
  if source.is_own { @laid_by_author.add(origin) }
}

fn Lineage.remains_of(edit self, origin: CreaseId) -> edit Remains {
  @remains.get_or_insert_by(origin, () => Remains { pieces: Set.of([origin]) })
}

// ## What the claims mean

internal spec fn Lineage.is_blank(self) -> Bool {
  @added.is_empty()
    and @origins.is_empty()
    and (every crease: CreaseId { not @merged.has(crease) })
    and @remains.is_empty()
    and @joins.is_empty()
}

// Whether the item is filed under its own id, and no other piece is.
pub spec fn Lineage.is_whole(self, item: Item) -> Bool {
  :crease(crease) = item else return true
  (every piece, origin in @origins { piece != crease and origin != crease })
    and not @merged.has(crease)
    and every origin, left in @remains {
      if origin == crease { left.split_at.is_empty() } else { not left.pieces.has(crease) }
    }
}

internal spec fn Lineage.keeps_whole(self, earlier: Lineage) -> Bool {
  every item: Item {
    if earlier.is_whole(item) { @is_whole(item) }
  }
}

internal spec fn Lineage.keeps_added(self, earlier: Lineage) -> Bool {
  every item: Item {
    if earlier.is_unseen(item) { @is_unseen(item) }
  }
}
