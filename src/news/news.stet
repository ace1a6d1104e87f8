// What has happened since the revision that an author saw.
import ../groups { Groups }
import ../history { History, Revision }
import ../ids { Author, CreaseId, Item, RevisionNumber, VertexId }
import ../pattern { Change, Join, Link, Pattern, Run, Split }
import ../problem { Conflict, Event }
import ../unseen
import ./deeds { Deeds }
import ./ledger { Latest, Ledger }
import ./source { Source }

// What's left of a crease that has been split or deleted, and the vertices that it was split at.
data Remains {
  pieces: Set<CreaseId>,
  split_at: Set<VertexId> = Set(),
  shrunk_in: RevisionNumber = 0,  // the last revision to delete a piece
}

// The ends that a crease or a piece has had since a revision, which is 0 if it was in the base.
// `is_cut` says that it got them by a split, and `is_joined` by a join.
data Span {
  from: VertexId,
  to: VertexId,
  since: RevisionNumber = 0,
  is_cut: Bool = false,
  is_joined: Bool = false,
}

fn Span.unordered_ends(self) -> (Int, Int) {
  (min(Int(@from), Int(@to)), max(Int(@from), Int(@to)))
}

// Someone's drag of a vertex, which moved a crease or just a piece of it.
data Pull { move: Conflict, crease: CreaseId, is_piece: Bool }

// The drag or join that made all that was left of a crease part of another.
data Merger { whole: CreaseId, source: Source }

// What happens to a piece is filed under its origin, which is the crease as the author knows it.
// If a drag or a join has merged several creases that the author knows, one is the origin of them
// all.
//
// A queue of edits reads on a few revisions at a time, so nothing here may go through all that has
// been read. Nor may any answer depend on where the reading stopped along the way.
pub type News {
  pub readonly reader: Text,
  pub readonly base: RevisionNumber,
  pub readonly latest: RevisionNumber,  // the last revision that has been read
  pub readonly size: Size = 0,          // of those revisions, as the history counts it

  ledger: Ledger = Ledger.new(),
  added: Set<Item> = Set(),
  origins: Map<CreaseId, CreaseId> = Map(),  // as they were when each piece was cut
  merged: Groups = Groups.new(),             // Each is headed by the origin of them all.
  mergers: Map<CreaseId, Merger> = Map(),
  known_ends: Set<(CreaseId, VertexId)> = Set(),  // from the base, or the author's own edits since
  ending_at: Map<VertexId, List<CreaseId>> = Map(),  // the same, by vertex
  remains: Map<CreaseId, Remains> = Map(),
  splits: Map<CreaseId, Conflict> = Map(),  // the latest of each origin, by anyone
  laid: Set<CreaseId> = Set(),              // by move_crease or a join, or to follow straight
  laid_by_author: Set<CreaseId> = Set(),
  joins: Map<CreaseId, Source> = Map(),  // the latest that has made each origin's id misleading

  // The creases that have been merged only in part. There's no telling any more which end goes with
  // which of them.
  partly_merged: Groups = Groups.new(),

  // No change names a crease that's dragged or drawn over. So a crease is checked against what has
  // happened at its ends when it leaves them. One that's still there is checked whenever the
  // reading stops, and what that finds is kept apart, in `standing_events`.
  spans: Map<CreaseId, Span> = Map(),
  redrawn: Map<(Int, Int), Source> = Map(),
  touched: Set<VertexId> = Set(),           // since the reading last stopped
  touch_order: Map<VertexId, Int> = Map(),  // of all that were touched before that
  standing_events: Latest = Latest.new(),

  // A pull is a bend if it moved just a piece, at an end that the author knows.
  moves: Map<VertexId, List<Conflict>> = Map(),  // everyone else's drags, in order
  pulls: Map<VertexId, List<Pull>> = Map(),      // of the pieces that have left the vertex
}

// Returns news of which nothing has been read yet.
pub fn News.new(reader: Str = "", base: RevisionNumber = 0) -> News {
  claim every history: History { result.is_true_to(history) }

  News { reader, base, latest: base }
}

// `pattern` is today's.
pub fn since(history: History, base: RevisionNumber, reader: Author, pattern: Pattern) -> News {
  require base <= history.latest
  claim if base == history.latest { result.is_blank() }
  claim result.is_for(reader, base, history.latest) and result.is_true_to(history)

  var news = News(reader, base)
  if base < history.latest { news.read_on(history, pattern) }
  news
}

pub fn News.is_for(self, reader: Str, base: RevisionNumber, latest: RevisionNumber) -> Bool {
  @reader == reader and @base == base and @latest == latest
}

// Reads the revisions that the history has gained. `pattern` is today's.
pub fn News.read_on(edit self, history: History, pattern: Pattern) {
  require @latest <= history.latest
  claim @is_for(old @reader, old @base, history.latest)
  claim if (old self).is_true_to(history) { @is_true_to(history) }

  while @latest < history.latest {
    invariant @reader == old @reader and @base == old @base and @latest <= history.latest
    invariant if (old self).is_true_to(history) { @is_true_to(history) }

    number = @latest + 1
    revision = history.get(number) else panic("the base was checked")
    source = Source {
      revision: number,
      author: revision.author,
      is_own: revision.author == @reader,
    }

    @read_revision(revision, source)
    @read_reassignments(revision.background.reassigned, source)
    @latest = number
    @size += revision.size()
  }

  @check_standing(pattern)
}

fn News.check_standing(edit self, pattern: Pattern) {
  claim @keeps_notes_of(old self) and @keeps_whole(old self)

  for vertex in replace(edit @touched, Set()) {
    if not @touch_order.has(vertex) { @touch_order[vertex] = @touch_order.size }
    for (id, crease) in pattern.creases_at(vertex) {
      span = @spans.get(id) else Span { from: crease.from.vertex, to: crease.to.vertex }
      for found in @events_at_ends(id, span) { @standing_events.add(@origin(id), found) }
    }
  }
}

// Whether the news has all of the others' work that this history has, as far as it has read.
pub spec fn News.is_true_to(self, history: History) -> Bool {
  @base <= @latest
    and (every item: Item {
      @is_whole(item) or unseen.was_cut(history, @base, @latest, item)
    })
    and every item: Item, event: Event {
      if unseen.is_work_of_others(history, @base, @latest, @reader, item, event) {
        @has_noted(item, event)
      }
    }
}

// News stays true as the history grows, until a revision that it has read is forgotten.
pub proof fn stays_true(news: News, earlier: History, later: History) {
  require news.is_true_to(earlier), news.latest <= earlier.latest, later.keeps_revisions_of(earlier)
  require every number in news.base + 1..=news.latest { later.get(number) is not none }
  claim news.is_true_to(later)
}

pub spec fn News.is_blank(self) -> Bool {
  @added.is_empty()
    and @origins.is_empty()
    and (every crease: CreaseId { not @merged.has(crease) })
    and @remains.is_empty()
    and @ledger.is_blank()
    and @standing_events.is_empty()
    and @joins.is_empty()
    and @moves.is_empty()
}

// Whether the news has work that mustn't be undone, where rebasing will look for it.
pub spec fn News.tells_of(self, item: Item, event: Event) -> Bool {
  is_work = event is :moved or (item is :crease(_) and event is :added | :committed | :assigned)
  is_work and @has_noted(item, event) and @is_whole(item)
}

spec fn News.has_noted(self, item: Item, event: Event) -> Bool {
  @ledger.has(item, event) and (event is not :added or @added.has(item))
}

spec fn News.keeps_notes_of(self, earlier: News) -> Bool {
  every item: Item, event: Event {
    if earlier.has_noted(item, event) { @has_noted(item, event) }
  }
}

// Whether the item is filed under its own id, and no other piece is.
pub spec fn News.is_whole(self, item: Item) -> Bool {
  :crease(crease) = item else return true
  (every piece, origin in @origins { piece != crease and origin != crease })
    and not @merged.has(crease)
    and every origin, left in @remains {
      if origin == crease { left.split_at.is_empty() } else { not left.pieces.has(crease) }
    }
}

spec fn News.keeps_whole(self, earlier: News) -> Bool {
  every item: Item {
    if earlier.is_whole(item) { @is_whole(item) }
  }
}

// Whether the news has kept what it had, and added what someone else recommitted in the revision,
// or did in the first `count` of its changes.
spec fn News.has_read(self, earlier: News, revision: Revision, count: Int, source: Source) -> Bool {
  @keeps_notes_of(earlier) and every item: Item {
    if earlier.is_whole(item) and not unseen.cuts(revision, item) {
      @is_whole(item) and every event: Event {
        if not source.is_own
            and (unseen.recommits(revision, item, event)
              or revision.changes.value.first_items(count)
                .any(change => unseen.does(change, item, event))) {
          @has_noted(item, event)
        }
      }
    }
  }
}

pub fn News.is_unseen(self, item: Item) -> Bool { @added.has(item) }

pub fn News.origin(self, piece: CreaseId) -> CreaseId {
  claim result == piece or not (@is_whole(:crease(piece)) or @is_whole(:crease(result)))

  @merged.head(@origins.get(piece) else piece)
}

pub fn News.pieces(self, crease: CreaseId) -> List<CreaseId> {
  claim every piece in result { piece == crease or not @is_whole(:crease(piece)) }

  origin = @origin(crease)
  if @remains.get(origin) is some(left) { left.pieces.keys() } else { [origin] }
}

// The same, partway through an edit. A crease that it has `laid` is whole again, and is just its
// first piece.
pub fn News.pieces_left(self, crease: CreaseId, laid: Set<CreaseId>) -> List<CreaseId> {
  claim every piece in result { piece == crease or not @is_whole(:crease(piece)) }
  claim if @is_blank() { result == [crease] }

  origin = @origin(crease)
  if laid.has(origin) and @remains.get(origin) is some(left) {
    for piece in left.pieces { return [piece] }  // without a copy of the rest
  }

  @pieces(crease)
}

// Returns the pieces that are left of these creases, each of them once.
pub fn News.all_pieces(self, creases: [CreaseId], laid: Set<CreaseId>) -> List<CreaseId> {
  claim if @is_blank() {
    result.size <= creases.size and every id: CreaseId { result.has(id) == creases.has(id) }
  }

  origins = Set.of(creases.map(crease => @origin(crease)))
  origins.keys().flat_map(origin => @pieces_left(origin, laid))
}

// Returns the creases that deleting the vertex takes any of: those at it, and those that the author
// knows to end there and that nobody has laid since, even if they no longer reach it.
pub fn News.creases_taken_by(self, vertex: VertexId, pattern: Pattern) -> List<CreaseId> {
  pattern.creases_at(vertex).map(((piece, _)) => @origin(piece))
    + @creases_ending_at(vertex).filter(crease => not (@is_gone(crease) or @laid.has(crease)))
}

pub fn News.was_deleted(self, vertex: VertexId) -> Bool {
  @ledger.find_direct(:vertex(vertex), :deleted) is not none
}

pub fn News.is_gone(self, crease: CreaseId) -> Bool {
  @remains.get(@origin(crease)) is some(left) and left.pieces.is_empty()
}

// Returns the creases that the author knows to end at the vertex, whether or not they still reach
// it, and even if they're gone. Those that haven't been split or laid may be left out.
pub fn News.creases_ending_at(self, vertex: VertexId) -> List<CreaseId> {
  known = @ending_at.get(vertex) else return []
  known.sorted_by(crease => @origin(crease) != crease).map(crease => @origin(crease))
}

// An origin keeps the ends of all that went into it, even one that it had left when it was merged.
fn News.knows_end(self, origin: CreaseId, vertex: VertexId) -> Bool {
  @known_ends.has((origin, vertex))
    or (@merged.has(origin) and @any_ending_at(vertex, crease => crease == origin))
}

fn News.any_ending_at(self, vertex: VertexId, test: fn(CreaseId) -> Bool) -> Bool {
  @ending_at.get(vertex) is some(known) and known.any(crease => test(@origin(crease)))
}

pub fn News.was_laid_by_author(self, origin: CreaseId) -> Bool { @laid_by_author.has(origin) }

pub fn News.was_split_at(self, crease: CreaseId, vertex: VertexId) -> Bool {
  @remains.get(crease) is some(left) and left.split_at.has(vertex)
}

// Whether the crease has been split, and the author knows this vertex as one of its ends.
pub fn News.is_end_of_split(self, crease: CreaseId, vertex: VertexId) -> Bool {
  @remains.get(crease) is some(left) and not left.split_at.is_empty() and @knows_end(crease, vertex)
}

// If so, some of it may live on in another crease, though its own pieces have all gone.
pub fn News.is_partly_joined(self, crease: CreaseId) -> Bool {
  @partly_merged.has(@origin(crease)) and @joins.has(@origin(crease))
}

pub fn News.is_end_of_partly_merged(self, crease: CreaseId, vertex: VertexId) -> Bool {
  @partly_merged.has(crease) and @any_ending_at(vertex, other => @partly_merged.has(other))
}

// Returns the latest time that the first of these events happened to the item, of any that did.
pub fn News.find_direct(self, item: Item, events: [Event]) -> Conflict? {
  claim if result is none {
    every event in events { not @tells_of(item, event) }
  }

  claim if @is_blank() { result is none }

  for event in events {
    if @find(item, event) is some(conflict) { return conflict }
  }

  none
}

// Returns the latest such event, if there was one.
fn News.find(self, item: Item, event: Event) -> Conflict? {
  filed_under = if item is :crease(crease) { Item.crease(@origin(crease)) } else { item }
  @retell(try @ledger.find_direct(filed_under, event), item)
}

// Returns the latest time that someone dragged an end of any piece of the crease (`moved`), or drew
// over any of it (`redrawn`).
pub fn News.find_indirect(self, crease: CreaseId, events: [Event]) -> Conflict? {
  for event in events {
    if @latest_indirect(crease, event) is some(conflict) { return conflict }
  }

  none
}

fn News.latest_indirect(self, crease: CreaseId, event: Event) -> Conflict? {
  origin = @origin(crease)
  found = [@ledger.find_indirect(origin, event), @standing_events.get(origin, event)]
  latest = try found.filter_map(it => it).max_by(it => it.revision)

  // A merge may have passed this on from the crease itself.
  if @ledger.find_indirect(crease, event) is some(own) and own.revision == latest.revision {
    return own
  }

  @retell(latest, :crease(crease))
}

// Returns the latest join of the crease to another, unless that was the author's own and took in
// all of both. To the author, the crease was `moved`.
pub fn News.find_join(self, crease: CreaseId) -> Conflict? {
  (try @joins.get(@origin(crease))).did(:crease(crease), :moved)
}

// Once a crease is joined to another, an operation on it could take a line that wasn't named.
pub fn News.find_indirect_or_join(self, crease: CreaseId, events: [Event]) -> Conflict? {
  @find_indirect(crease, events) else @find_join(crease)
}

// Returns a join or a split that keeps the piece from being just the crease that the author knows.
pub fn News.find_reshaping(self, piece: CreaseId) -> Conflict? {
  @find_join(@origin(piece)) else @splits.get(@origin(piece))
}

// Returns all the pieces of the split creases that these have any of, each with a split to tell of.
// Creases that have been merged in part are taken as one, since either may hold some of the other.
pub fn News.split_along_with(self, pieces: [CreaseId]) -> List<(CreaseId, Conflict)> {
  var found = List<(CreaseId, Conflict)>(), done = Set<CreaseId>()
  for origin in pieces.map(piece => @origin(piece)) {
    if not done.add(@partly_merged.head(origin)) { continue }
    kin = @partly_merged.members(origin).filter(crease => @origin(crease) == crease)
    split =
      @splits.get(origin) else kin.filter_map(crease => @splits.get(crease)).first() else continue
    for piece in kin.flat_map(crease => @pieces(crease)) { found.push((piece, split)) }
  }

  found
}

// Tells of an event of the item's origin as the item's own. If it only became part of that crease
// afterward, then what happened to it was the drag or join that merged them.
fn News.retell(self, conflict: Conflict, item: Item) -> Conflict {
  if item is :crease(crease)
      and @last_merger(crease) is some(drag)
      and conflict.revision < drag.revision {
    return drag.did(item, :moved)
  }

  Conflict { ..conflict, item }
}

// What a crease was merged into may have been merged in its turn.
fn News.last_merger(self, crease: CreaseId) -> Source? {
  var last = try @mergers.get(crease)
  while @mergers.get(last.whole) is some(next) { last = next }
  last.source
}

// Returns a time that someone `committed` or drew over (`redrawn`) another crease, if any of that
// has since been merged into this one.
pub fn News.find_inherited(self, crease: CreaseId, event: Event) -> Conflict? {
  @ledger.find_inherited(@origin(crease), event)
}

// Returns the latest time that someone assigned this very piece, or a crease that it came from.
pub fn News.find_assignment(self, piece: CreaseId) -> Conflict? { @ledger.find_assignment(piece) }

// Tells of a piece's assignment to an author who named this crease. If the piece was another crease
// at the time, then what happened to theirs was the drag or join that merged them.
pub fn News.retell_assignment(self, assignment: Conflict, named: CreaseId) -> Conflict {
  if assignment.item == :crease(@origin(named)) { return @retell(assignment, :crease(named)) }
  if assignment.item == :crease(named) { return assignment }
  @find_indirect(named, [:moved]) else assignment
}

// Returns the latest time that someone's drag of the vertex moved only an end piece of a crease
// that the author knows whole.
pub fn News.find_bend(self, vertex: VertexId, pattern: Pattern) -> Conflict? {
  if not @moves.has(vertex) { return none }

  // If that drag bent several, it's told of the one that was touched first.
  standing = pattern.creases_at(vertex).sorted_by(((_, crease)) => {
    [crease.from.vertex, crease.to.vertex].filter_map(end => @touch_order.get(end)).min() else 0
  })

  pulls = (@pulls.get(vertex) else []) + standing.flat_map(((id, _)) => @pulls_at(vertex, id))
  bends = pulls.filter(pull => {
    origin = @origin(pull.crease)
    (pull.is_piece and @knows_end(origin, vertex)) or @is_end_of_partly_merged(origin, vertex)
  })

  latest = try bends.min_by(pull => -pull.move.revision)
  Conflict { ..latest.move, item: :crease(latest.crease) }
}

fn News.read_revision(edit self, revision: Revision, source: Source) {
  claim @has_read(old self, revision, revision.changes.size, source)

  @prepare_for(revision, source)
  changes = revision.changes.value
  deeds = Deeds(revision.background)
  var done = 0
  while done < changes.size {
    invariant 0 <= done <= changes.size and @has_read(old self, revision, done, source)

    (deed, count) = deeds.first(changes[done..])
    match deed {
      :plain => @read_change(changes[done], source)
      :joined(join, link) => @read_join(join, link, source)
      :followed(link) => {
        _ = @lift(link.crease)
        @lay(link, source)
      }
      :absorbed(piece, into) => @merge(piece, into, source)
    }

    done += count
  }
}

// Notes what has to be judged by the creases as they were before the revision.
fn News.prepare_for(edit self, revision: Revision, source: Source) {
  claim @has_read(old self, revision, 0, source)

  @read_recommits(revision.background.recommitted, source)
  for link in revision.background.lifted { @learn_ends(link) }
  for run in revision.background.straightened {
    @note_straightening(run, source)
    for piece in run { @learn_ends(piece) }
  }

  // If this revision lays or deletes a piece, its own drags leave no bend in it. But they'd hide
  // the earlier ones.
  for change in revision.changes.value {
    if change is :crease_moved(link) { @note_pulls(link.crease) }
    if change is :crease_deleted(deleted) { @note_pulls(deleted.crease) }
  }
}

fn News.read_recommits(edit self, creases: [CreaseId], source: Source) {
  claim @keeps_notes_of(old self) and @keeps_whole(old self)
  claim every crease in creases {
    if not source.is_own and (old self).is_whole(:crease(crease)) {
      @has_noted(:crease(crease), :committed)
    }
  }

  for crease in creases {
    @ledger.note_unless_own(:crease(@origin(crease)), :committed, source)
  }
}

fn News.read_reassignments(edit self, pieces: [CreaseId], source: Source) {
  claim @keeps_notes_of(old self) and @keeps_whole(old self)
  claim every piece in pieces {
    if not source.is_own and (old self).is_whole(:crease(piece)) {
      @has_noted(:crease(piece), :assigned)
    }
  }

  for piece in pieces { @ledger.note_assignment(piece, @origin(piece), source) }
}

// A run can merge several creases that the author knows. If it leaves some of one out, their ids no
// longer stand for any one crease, and so even the author's own drag has moved them.
fn News.note_straightening(edit self, run: Run, source: Source) {
  var counts = Map<CreaseId, Int>()
  for piece in run { counts.increment(@origin(piece.crease)) }
  is_partial = counts.size > 1
    and counts.any(
      (origin, count) => @remains.get(origin) is some(left) and left.pieces.size > count
    )
  if is_partial {
    for origin, _ in counts { @partly_merged.tie(origin, @origin(run[0].crease)) }
  }

  for origin, _ in counts { @note_laying(origin, source) }
  if source.is_own and not is_partial { return }
  for origin, _ in counts {
    @ledger.note_indirect(origin, source.did(:crease(origin), :moved))
  }
}

// To an author who knows the two pieces as one crease, a join only takes back a split.
fn News.read_join(edit self, join: Join, link: Link, source: Source) {
  claim @keeps_notes_of(old self)
  claim every item: Item {
    if (old self).is_whole(item) and item != :crease(join.gone) and item != :crease(join.kept) {
      @is_whole(item)
    }
  }

  pieces = [join.gone, join.kept]
  origins = pieces.map(piece => @origin(piece))
  for piece in pieces { _ = @lift(piece) }
  if origins[0] != origins[1] { @note_join(origins, source) }

  // What it passes on is work on both, so it doesn't matter which of them is kept.
  if join.passes_fold { @read_reassignments(pieces, source) }
  if join.passes_commit { @read_recommits(pieces, source) }
  @merge(join.gone, join.kept, source)
  @spans[join.kept] = Span { from: link.from, to: link.to, since: source.revision, is_joined: true }
}

fn News.note_join(edit self, origins: [CreaseId], source: Source) {
  is_partial = origins.any(origin => @remains.get(origin) is some(left) and left.pieces.size > 1)
  if is_partial { @partly_merged.tie(origins[0], origins[1]) }

  // What someone did to one crease isn't filed under the other, so the join stands for it. That
  // stops another join too, which a join by itself doesn't.
  hides_work = origins.any(origin => @ledger.has_work(origin))
  for origin in origins {
    @note_laying(origin, source)
    if hides_work {
      @ledger.note_indirect(origin, source.did(:crease(origin), :moved))
    }

    if hides_work or is_partial or not source.is_own { @joins[origin] = source }
  }
}

fn News.read_change(edit self, change: Change, source: Source) {
  claim @keeps_notes_of(old self)
  claim every item: Item {
    if (old self).is_whole(item)
        and not (change is :crease_split(split) and unseen.involves(split, item)) {
      @is_whole(item) and every event: Event {
        if not source.is_own and unseen.does(change, item, event) { @has_noted(item, event) }
      }
    }
  }

  match change {
    :vertex_added(added) => _ = @added.add(:vertex(added.vertex))
    :vertex_moved(moved) => {
      @ledger.note_unless_own(:vertex(moved.vertex), :moved, source)
      if not source.is_own {
        @touched.add(moved.vertex)
        @moves.get_or_insert(moved.vertex, []).push(source.did(:vertex(moved.vertex), :moved))
      }
    }
    :vertex_deleted(deleted) => @ledger.note(:vertex(deleted.vertex), :deleted, source)
    :crease_added(link) => {
      @added.add(:crease(link.crease))
      @lay(link, source)
      @ledger.note_unless_own(:crease(link.crease), :added, source)
      @know_ends(link)
    }
    :crease_moved(link) => {
      // A revision that was saved without a background doesn't say which ends the crease kept.
      // Taking it to have kept both can cause a conflict, but never a bend.
      if @lift(link.crease) is none or source.is_own { @know_ends(link) }
      @lay(link, source)
      @note_laying(@origin(link.crease), source)
      @ledger.note_unless_own(:crease(@origin(link.crease)), :moved, source)
    }
    :crease_committed(committed) => {
      @ledger.note_unless_own(:crease(@origin(committed.crease)), :committed, source)
    }
    :crease_split(split) => @read_split(split, source)
    :crease_deleted(deleted) => @read_deletion(deleted.crease, source)
    :crease_assigned(assigned) =>
      @ledger.note_assignment(assigned.crease, @origin(assigned.crease), source)
  }
}

fn News.read_deletion(edit self, piece: CreaseId, source: Source) {
  claim @keeps_notes_of(old self) and @keeps_whole(old self)

  origin = @origin(piece)

  // What's drawn over a crease is added, and then deleted in the same revision.
  is_duplicate = @ledger.find_direct(:crease(origin), :added)?.revision == source.revision
  if @lift(piece) is some(span) and is_duplicate {
    @redrawn[span.unordered_ends()] = source
    @touched.add(span.from)
  }

  // Laying a split crease deletes all of its pieces but one, which has been moved by now.
  is_laid = @ledger.find_direct(:crease(origin), :moved)?.revision == source.revision
  edit left = @remains_of(origin)
  left.pieces.swap_remove(piece)
  left.shrunk_in = source.revision
  if left.pieces.is_empty() {
    @ledger.note(:crease(origin), :deleted, source)
  } else if not is_laid {
    @ledger.note_unless_own(:crease(origin), :deleted, source)
  }
}

fn News.merge(edit self, piece: CreaseId, kept: CreaseId, source: Source) {
  claim @keeps_notes_of(old self)
  claim every item: Item {
    if (old self).is_whole(item) and item != :crease(piece) and item != :crease(kept) {
      @is_whole(item)
    }
  }

  (part, whole) = (@origin(piece), @origin(kept))
  _ = @lift(piece)
  @ledger.inherit(part, whole)
  @ledger.pass_on_assignment(piece, kept)
  @remains_of(part).pieces.swap_remove(piece)
  if @remains_of(part).pieces.is_empty() {
    // The smaller set is added to the larger, or a chain of merges would copy it at every step.
    var split_at = replace(edit @remains_of(part).split_at, Set())
    edit left = @remains_of(whole)
    if split_at.size > left.split_at.size { swap(edit split_at, edit left.split_at) }
    left.split_at.add_all(split_at)
    @ledger.pass_on_drag(part, whole)
    if @partly_merged.has(part) { @partly_merged.tie(part, whole) }
    if @joins.has(part) or @joins.has(whole) { @joins[whole] = source }
    if @splits.get(part) is some(split) { @splits[whole] = split }
    if @laid_by_author.has(part) { @laid_by_author.add(whole) }
    @mergers[part] = Merger { whole, source }
    @merged.tie(part, whole)
  }
}

fn News.read_split(edit self, split: Split, source: Source) {
  claim @keeps_notes_of(old self)
  claim every item: Item {
    if (old self).is_whole(item) { @is_whole(item) or unseen.involves(split, item) }
  }

  Split { crease, pieces } = split
  @learn_ends(Link { crease, from: pieces[0].from, to: pieces[pieces.size - 1].to })
  @note_pulls(crease)
  _ = @lift(crease)
  origin = @origin(crease)
  @remains_of(origin).pieces.swap_remove(crease)
  @splits[origin] = source.did(:vertex(pieces[0].to), :joined)

  for index, piece in pieces {
    invariant @keeps_notes_of(old self)
    invariant every item: Item {
      if (old self).is_whole(item) { @is_whole(item) or unseen.involves(split, item) }
    }

    @added.add(:crease(piece.crease))
    @origins[piece.crease] = origin
    @ledger.pass_on_assignment(crease, piece.crease)
    @lay(piece, source, is_cut: true)
    @remains_of(origin).pieces.add(piece.crease)
    if index > 0 {
      @remains_of(origin).split_at.add(piece.from)
      @ledger.note_unless_own(:vertex(piece.from), :joined, source)
    }
  }
}

// If the history hasn't laid the crease anywhere yet, these are the ends that it had in the base.
fn News.learn_ends(edit self, link: Link) {
  if @spans.has(link.crease) { return }
  @spans[link.crease] = Span { from: link.from, to: link.to }
  @know_ends(link)
}

// The author doesn't know a crease that someone else has drawn since the base.
fn News.know_ends(edit self, link: Link) {
  origin = @origin(link.crease)
  if @ledger.find_direct(:crease(origin), :added) is not none { return }
  for end in [link.from, link.to] {
    if @known_ends.add((origin, end)) { @ending_at.get_or_insert(end, []).push(origin) }
  }
}

fn News.lay(edit self, link: Link, source: Source, is_cut: Bool = false) {
  @spans[link.crease] = Span { from: link.from, to: link.to, since: source.revision, is_cut }
}

// A crease of the base that's deleted whole has no span, and nothing left to lose.
fn News.lift(edit self, piece: CreaseId) -> Span? {
  @check_ends(piece)
  @spans.swap_remove(piece)
}

fn News.check_ends(edit self, piece: CreaseId) {
  span = @spans.get(piece) else return
  for found in @events_at_ends(piece, span) { @ledger.note_indirect(@origin(piece), found) }
}

// Returns the latest times that someone dragged the piece or drew over it, while it had these ends.
fn News.events_at_ends(self, piece: CreaseId, span: Span) -> List<Conflict> {
  item = Item.crease(@origin(piece))
  var found = List<Conflict>()

  // A revision moves its vertices before it splits anything, so it drags none of its own pieces.
  // But it may drag a crease that it has just joined.
  for end in [span.from, span.to] {
    if @find(:vertex(end), :moved) is some(move)
        and (move.revision > span.since or (move.revision == span.since and span.is_joined)) {
      found.push(Conflict { ..move, item })
    }
  }

  if @redrawn.get(span.unordered_ends()) is some(source) and source.revision >= span.since {
    found.push(source.did(item, :redrawn))
  }

  found
}

fn News.note_pulls(edit self, piece: CreaseId) {
  span = @spans.get(piece) else return
  for vertex in [span.from, span.to] {
    for pull in @pulls_at(vertex, piece) { @pulls.get_or_insert(vertex, []).push(pull) }
  }
}

// A piece that's laid in the revision of a drag ends up at the vertex's new place, so it counts.
fn News.pulls_at(self, vertex: VertexId, piece: CreaseId) -> List<Pull> {
  moves = @moves.get(vertex) else return []
  span = @spans.get(piece) else return []
  crease = @origin(piece)
  shrunk_in = @remains.get(crease)?.shrunk_in else 0
  has_more = @remains.get(crease) is some(left) and left.pieces.size > 1

  // The last drag may have taken all that was left, and mustn't hide one from before that.
  var pulls = List<Pull>()
  for count in [moves.partition_point(move => move.revision < shrunk_in), moves.size] {
    move = moves.get(count - 1) else continue
    if move.revision < span.since or (move.revision == span.since and span.is_cut) { continue }
    pulls.push(Pull {
      move,
      crease,
      is_piece: span.is_cut or has_more or shrunk_in > move.revision,
    })
  }

  pulls
}

fn News.note_laying(edit self, origin: CreaseId, source: Source) {
  @laid.add(origin)
  if source.is_own { @laid_by_author.add(origin) }
}

fn News.remains_of(edit self, origin: CreaseId) -> edit Remains {
  @remains.get_or_insert_by(origin, () => Remains { pieces: Set.of([origin]) })
}
