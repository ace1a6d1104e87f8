// What has happened since the revision that an author saw.
import ../history { History, Revision }
import ../ids { Author, CreaseId, Item, RevisionNumber, VertexId }
import ../pattern { Change, Join, Link, Pattern, Run, Split }
import ../problem { Conflict, Event }
import ../unseen
import ./bends { Bends }
import ./deeds { Deeds }
import ./ledger { Ledger }
import ./lineage { Lineage }
import ./source { Source }
import ./spans { Span, Spans }

// A queue of edits reads on a few revisions at a time, so nothing here may go through all that has
// been read. Nor may any answer depend on where the reading stopped along the way.
pub type News {
  pub readonly reader: Text,
  pub readonly base: RevisionNumber,
  pub readonly latest: RevisionNumber,  // the last revision that has been read
  pub readonly size: Size = 0,          // of those revisions, as the history counts it

  pub readonly lineage: Lineage = Lineage.new(),
  ledger: Ledger = Ledger.new(),
  spans: Spans = Spans.new(),
  bends: Bends = Bends.new(),
}

// Returns news of which nothing has been read yet.
pub fn News.new(reader: Str = "", base: RevisionNumber = 0) -> News {
  claim every history: History { result.is_true_to(history) }

  News { reader, base, latest: base }
}

// `pattern` is today's.
pub fn since(history: History, base: RevisionNumber, reader: Author, pattern: Pattern) -> News {
  require base <= history.latest
  claim if base == history.latest { result.is_blank() }
  claim result.is_for(reader, base, history.latest) and result.is_true_to(history)

  var news = News(reader, base)
  if base < history.latest { news.read_on(history, pattern) }
  news
}

pub fn News.is_for(self, reader: Str, base: RevisionNumber, latest: RevisionNumber) -> Bool {
  @reader == reader and @base == base and @latest == latest
}

// Reads the revisions that the history has gained. `pattern` is today's.
pub fn News.read_on(edit self, history: History, pattern: Pattern) {
  require @latest <= history.latest
  claim @is_for(old @reader, old @base, history.latest)
  claim if (old self).is_true_to(history) { @is_true_to(history) }

  while @latest < history.latest {
    invariant @reader == old @reader and @base == old @base and @latest <= history.latest
    invariant if (old self).is_true_to(history) { @is_true_to(history) }

    number = @latest + 1
    revision = history.get(number) else panic("the base was checked")
    source = Source {
      revision: number,
      author: revision.author,
      is_own: revision.author == @reader,
    }

    @read_revision(revision, source)
    @read_reassignments(revision.background.reassigned, source)
    @latest = number
    @size += revision.size()
  }

  @spans.check_standing(pattern, @lineage)
}

// Whether the news has all of the others' work that this history has, as far as it has read.
pub spec fn News.is_true_to(self, history: History) -> Bool {
  @base <= @latest
    and (every item: Item {
      @lineage.is_whole(item) or unseen.was_cut(history, @base, @latest, item)
    })
    and every item: Item, event: Event {
      if unseen.is_work_of_others(history, @base, @latest, @reader, item, event) {
        @has_noted(item, event)
      }
    }
}

// News stays true as the history grows, until a revision that it has read is forgotten.
pub proof fn stays_true(news: News, earlier: History, later: History) {
  require news.is_true_to(earlier), news.latest <= earlier.latest, later.keeps_revisions_of(earlier)
  require every number in news.base + 1..=news.latest { later.get(number) is not none }
  claim news.is_true_to(later)
}

pub spec fn News.is_blank(self) -> Bool {
  @lineage.is_blank() and @ledger.is_blank() and @spans.is_blank()
}

// Whether the news has work that mustn't be undone, where rebasing will look for it.
pub spec fn News.tells_of(self, item: Item, event: Event) -> Bool {
  is_work = event is :moved or (item is :crease(_) and event is :added | :committed | :assigned)
  is_work and @has_noted(item, event) and @lineage.is_whole(item)
}

spec fn News.has_noted(self, item: Item, event: Event) -> Bool {
  @ledger.has(item, event) and (event is not :added or @lineage.is_unseen(item))
}

spec fn News.keeps_notes_of(self, earlier: News) -> Bool {
  every item: Item, event: Event {
    if earlier.has_noted(item, event) { @has_noted(item, event) }
  }
}

// Whether the news has kept what it had, and added what someone else recommitted in the revision,
// or did in the first `count` of its changes.
spec fn News.has_read(self, earlier: News, revision: Revision, count: Int, source: Source) -> Bool {
  @keeps_notes_of(earlier) and every item: Item {
    if earlier.lineage.is_whole(item) and not unseen.cuts(revision, item) {
      @lineage.is_whole(item) and every event: Event {
        if not source.is_own
            and (unseen.recommits(revision, item, event)
              or revision.changes.value.first_items(count)
                .any(change => unseen.does(change, item, event))) {
          @has_noted(item, event)
        }
      }
    }
  }
}

pub fn News.was_deleted(self, vertex: VertexId) -> Bool {
  @ledger.find_direct(:vertex(vertex), :deleted) is not none
}

// Returns the latest time that the first of these events happened to the item, of any that did.
pub fn News.find_direct(self, item: Item, events: [Event]) -> Conflict? {
  claim if result is none {
    every event in events { not @tells_of(item, event) }
  }

  claim if @is_blank() { result is none }

  for event in events {
    if @find(item, event) is some(conflict) { return conflict }
  }

  none
}

// Returns the latest such event, if there was one.
fn News.find(self, item: Item, event: Event) -> Conflict? {
  filed_under = if item is :crease(crease) { Item.crease(@lineage.origin(crease)) } else { item }
  @lineage.retell(try @ledger.find_direct(filed_under, event), item)
}

// Returns the latest time that someone dragged an end of any piece of the crease (`moved`), or drew
// over any of it (`redrawn`).
pub fn News.find_indirect(self, crease: CreaseId, events: [Event]) -> Conflict? {
  for event in events {
    if @latest_indirect(crease, event) is some(conflict) { return conflict }
  }

  none
}

fn News.latest_indirect(self, crease: CreaseId, event: Event) -> Conflict? {
  origin = @lineage.origin(crease)
  found = [@ledger.find_indirect(origin, event), @spans.find_standing(origin, event)]
  latest = try found.filter_map(it => it).max_by(it => it.revision)

  // A merge may have passed this on from the crease itself.
  if @ledger.find_indirect(crease, event) is some(own) and own.revision == latest.revision {
    return own
  }

  @lineage.retell(latest, :crease(crease))
}

// Once a crease is joined to another, an operation on it could take a line that wasn't named.
pub fn News.find_indirect_or_join(self, crease: CreaseId, events: [Event]) -> Conflict? {
  @find_indirect(crease, events) else @lineage.find_join(crease)
}

// Returns a time that someone `committed` or drew over (`redrawn`) another crease, if any of that
// has since been merged into this one.
pub fn News.find_inherited(self, crease: CreaseId, event: Event) -> Conflict? {
  @ledger.find_inherited(@lineage.origin(crease), event)
}

// Returns the latest time that someone assigned this very piece, or a crease that it came from.
pub fn News.find_assignment(self, piece: CreaseId) -> Conflict? { @ledger.find_assignment(piece) }

// Tells of a piece's assignment to an author who named this crease. If the piece was another crease
// at the time, then what happened to theirs was the drag or join that merged them.
pub fn News.retell_assignment(self, assignment: Conflict, named: CreaseId) -> Conflict {
  if assignment.item == :crease(@lineage.origin(named)) {
    return @lineage.retell(assignment, :crease(named))
  }

  if assignment.item == :crease(named) { return assignment }
  @find_indirect(named, [:moved]) else assignment
}

// Returns the latest time that someone's drag of the vertex moved only an end piece of a crease
// that the author knows whole.
pub fn News.find_bend(self, vertex: VertexId, pattern: Pattern) -> Conflict? {
  @bends.find(vertex, pattern, @spans, @lineage)
}

fn News.read_revision(edit self, revision: Revision, source: Source) {
  claim @has_read(old self, revision, revision.changes.size, source)

  @prepare_for(revision, source)
  changes = revision.changes.value
  deeds = Deeds(revision.background)
  var done = 0
  while done < changes.size {
    invariant 0 <= done <= changes.size and @has_read(old self, revision, done, source)

    (deed, count) = deeds.first(changes[done..])
    match deed {
      :plain => @read_change(changes[done], source)
      :joined(join, link) => @read_join(join, link, source)
      :followed(link) => {
        _ = @lift(link.crease)
        @spans.lay(link, :laid, source)
      }
      :absorbed(piece, into) => @merge(piece, into, source)
    }

    done += count
  }
}

// Notes what has to be judged by the creases as they were before the revision.
fn News.prepare_for(edit self, revision: Revision, source: Source) {
  claim @has_read(old self, revision, 0, source)

  @read_recommits(revision.background.recommitted, source)
  for link in revision.background.lifted { @learn_ends(link) }
  for run in revision.background.straightened {
    @note_straightening(run, source)
    for piece in run { @learn_ends(piece) }
  }

  // If this revision lays or deletes a piece, its own drags leave no bend in it. But they'd hide
  // the earlier ones.
  for change in revision.changes.value {
    if change is :crease_moved(link) { @bends.note_pulls(link.crease, @spans, @lineage) }
    if change is :crease_deleted(deleted) { @bends.note_pulls(deleted.crease, @spans, @lineage) }
  }
}

fn News.read_recommits(edit self, creases: [CreaseId], source: Source) {
  claim @keeps_notes_of(old self) and @lineage.keeps_whole(old @lineage)
  claim every crease in creases {
    if not source.is_own and (old @lineage).is_whole(:crease(crease)) {
      @has_noted(:crease(crease), :committed)
    }
  }

  for crease in creases {
    @ledger.note_unless_own(:crease(@lineage.origin(crease)), :committed, source)
  }
}

fn News.read_reassignments(edit self, pieces: [CreaseId], source: Source) {
  claim @keeps_notes_of(old self) and @lineage.keeps_whole(old @lineage)
  claim every piece in pieces {
    if not source.is_own and (old @lineage).is_whole(:crease(piece)) {
      @has_noted(:crease(piece), :assigned)
    }
  }

  for piece in pieces {
    @ledger.note_assignment(piece, @lineage.origin(piece), source)
  }
}

// A run can merge several creases that the author knows. If it leaves some of one out, their ids no
// longer stand for any one crease, and so even the author's own drag has moved them.
fn News.note_straightening(edit self, run: Run, source: Source) {
  var counts = Map<CreaseId, Int>()
  for piece in run { counts.increment(@lineage.origin(piece.crease)) }
  is_partial =
    counts.size > 1 and counts.any((origin, count) => @lineage.has_more_pieces(origin, count))
  if is_partial {
    for origin, _ in counts {
      @lineage.note_partial_merge(origin, @lineage.origin(run[0].crease))
    }
  }

  for origin, _ in counts { @lineage.note_laying(origin, source) }
  if source.is_own and not is_partial { return }
  for origin, _ in counts {
    @ledger.note_indirect(origin, source.did(:crease(origin), :moved))
  }
}

// To an author who knows the two pieces as one crease, a join only takes back a split.
fn News.read_join(edit self, join: Join, link: Link, source: Source) {
  claim @keeps_notes_of(old self)
  claim every item: Item {
    if (old @lineage).is_whole(item) and item != :crease(join.gone) and item != :crease(join.kept) {
      @lineage.is_whole(item)
    }
  }

  pieces = [join.gone, join.kept]
  origins = pieces.map(piece => @lineage.origin(piece))
  for piece in pieces { _ = @lift(piece) }
  if origins[0] != origins[1] { @note_join(origins, source) }

  // What it passes on is work on both, so it doesn't matter which of them is kept.
  if join.passes_fold { @read_reassignments(pieces, source) }
  if join.passes_commit { @read_recommits(pieces, source) }
  @merge(join.gone, join.kept, source)
  @spans.lay(link, :joined, source)
}

fn News.note_join(edit self, origins: [CreaseId], source: Source) {
  is_partial = origins.any(origin => @lineage.has_more_pieces(origin, 1))
  if is_partial { @lineage.note_partial_merge(origins[0], origins[1]) }

  // What someone did to one crease isn't filed under the other, so the join stands for it. That
  // stops another join too, which a join by itself doesn't.
  hides_work = origins.any(origin => @ledger.has_work(origin))
  for origin in origins {
    @lineage.note_laying(origin, source)
    if hides_work {
      @ledger.note_indirect(origin, source.did(:crease(origin), :moved))
    }

    if hides_work or is_partial or not source.is_own {
      @lineage.note_misleading_join(origin, source)
    }
  }
}

fn News.read_change(edit self, change: Change, source: Source) {
  claim @keeps_notes_of(old self)
  claim every item: Item {
    if (old @lineage).is_whole(item)
        and not (change is :crease_split(split) and unseen.involves(split, item)) {
      @lineage.is_whole(item) and every event: Event {
        if not source.is_own and unseen.does(change, item, event) { @has_noted(item, event) }
      }
    }
  }

  match change {
    :vertex_added(added) => @lineage.add(:vertex(added.vertex))
    :vertex_moved(moved) => {
      @ledger.note_unless_own(:vertex(moved.vertex), :moved, source)
      @spans.note_drag(moved.vertex, source)
    }
    :vertex_deleted(deleted) => @ledger.note(:vertex(deleted.vertex), :deleted, source)
    :crease_added(link) => {
      @lineage.add(:crease(link.crease))
      @spans.lay(link, :laid, source)
      @ledger.note_unless_own(:crease(link.crease), :added, source)
      @know_ends(link)
    }
    :crease_moved(link) => {
      // A revision that was saved without a background doesn't say which ends the crease kept.
      // Taking it to have kept both can cause a conflict, but never a bend.
      if @lift(link.crease) is none or source.is_own { @know_ends(link) }
      @spans.lay(link, :laid, source)
      @lineage.note_laying(@lineage.origin(link.crease), source)
      @ledger.note_unless_own(:crease(@lineage.origin(link.crease)), :moved, source)
    }
    :crease_committed(committed) => {
      @ledger.note_unless_own(:crease(@lineage.origin(committed.crease)), :committed, source)
    }
    :crease_split(split) => @read_split(split, source)
    :crease_deleted(deleted) => @read_deletion(deleted.crease, source)
    :crease_assigned(assigned) =>
      @ledger.note_assignment(assigned.crease, @lineage.origin(assigned.crease), source)
  }
}

fn News.read_deletion(edit self, piece: CreaseId, source: Source) {
  claim @keeps_notes_of(old self) and @lineage.keeps_whole(old @lineage)

  origin = @lineage.origin(piece)

  // What's drawn over a crease is added, and then deleted in the same revision.
  is_duplicate = @ledger.find_direct(:crease(origin), :added)?.revision == source.revision
  if @lift(piece) is some(span) and is_duplicate { @spans.note_drawing(span, source) }

  // Laying a split crease deletes all of its pieces but one, which has been moved by now.
  is_laid = @ledger.find_direct(:crease(origin), :moved)?.revision == source.revision
  if @lineage.delete(piece, source) {
    @ledger.note(:crease(origin), :deleted, source)
  } else if not is_laid {
    @ledger.note_unless_own(:crease(origin), :deleted, source)
  }
}

fn News.merge(edit self, piece: CreaseId, kept: CreaseId, source: Source) {
  claim @keeps_notes_of(old self)
  claim every item: Item {
    if (old @lineage).is_whole(item) and item != :crease(piece) and item != :crease(kept) {
      @lineage.is_whole(item)
    }
  }

  (part, whole) = (@lineage.origin(piece), @lineage.origin(kept))
  _ = @lift(piece)
  @ledger.inherit(part, whole)
  @ledger.pass_on_assignment(piece, kept)
  if @lineage.merge(piece, kept, source) { @ledger.pass_on_drag(part, whole) }
}

fn News.read_split(edit self, split: Split, source: Source) {
  claim @keeps_notes_of(old self)
  claim every item: Item {
    if (old @lineage).is_whole(item) { @lineage.is_whole(item) or unseen.involves(split, item) }
  }

  Split { crease, pieces } = split
  @learn_ends(Link { crease, from: pieces[0].from, to: pieces[pieces.size - 1].to })
  @bends.note_pulls(crease, @spans, @lineage)
  _ = @lift(crease)
  @lineage.split(split, source)
  for index, piece in pieces {
    @ledger.pass_on_assignment(crease, piece.crease)
    @spans.lay(piece, :cut, source)
    if index > 0 {
      @ledger.note_unless_own(:vertex(piece.from), :joined, source)
    }
  }
}

// If the history hasn't laid the crease anywhere yet, these are the ends that it had in the base.
fn News.learn_ends(edit self, link: Link) {
  if @spans.start(link) { @know_ends(link) }
}

// The author doesn't know a crease that someone else has drawn since the base.
fn News.know_ends(edit self, link: Link) {
  origin = @lineage.origin(link.crease)
  if @ledger.find_direct(:crease(origin), :added) is not none { return }
  @lineage.add_known_ends(origin, link)
}

fn News.lift(edit self, piece: CreaseId) -> Span? { @spans.lift(piece, @lineage, edit @ledger) }
