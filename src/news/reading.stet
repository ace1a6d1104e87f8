// Reads the history into the news, one deed at a time.
//
// A queue of edits reads on a few revisions at a time, so nothing here may go through all that has
// been read. Nor may any answer depend on where the reading stopped along the way.
part of news

// Reads the revisions that the history has gained. `pattern` is today's.
pub fn News.read_on(edit self, history: History, pattern: Pattern) {
  require @latest <= history.latest
  claim @is_for(old @reader, old @base, history.latest)
  claim if (old self).is_true_to(history) { @is_true_to(history) }

  while @latest < history.latest {
    invariant @reader == old @reader and @base == old @base and @latest <= history.latest
    invariant if (old self).is_true_to(history) { @is_true_to(history) }

    number = @latest + 1
    revision = history.get(number) else panic("the base was checked")
    source = Source {
      revision: number,
      author: revision.author,
      is_own: revision.author == @reader,
    }

    @read_revision(revision, source)
    @read_reassignments(revision.background.reassigned, source)  // These have their new ids.
    @latest = number
    @size += revision.size()
  }

  @spans.check_standing(pattern, @lineage)
}

fn News.read_revision(edit self, revision: Revision, source: Source) {
  claim @has_read(old self, revision, revision.changes.size, source)

  @prepare_for(revision, source)
  changes = revision.changes.value
  deeds = Deeds(revision)
  var done = 0
  while done < changes.size {
    invariant 0 <= done <= changes.size and @has_read(old self, revision, done, source)

    (deed, count) = deeds.first(changes[done..])
    match deed {
      :plain => @read_change(changes[done], source)
      :joined(join, link) => @read_join(join, link, source)
      :followed(link) => {
        _ = @lift(link.crease)
        @spans.lay(link, :laid, source)
      }
      :absorbed(piece, into) => @merge(piece, into, source)
    }

    done += count
  }
}

// Notes what has to be judged by the creases as they were before the revision.
fn News.prepare_for(edit self, revision: Revision, source: Source) {
  claim @has_read(old self, revision, 0, source)

  @read_recommits(revision.background.recommitted, source)
  for link in revision.background.lifted { @learn_ends(link) }
  for run in revision.background.straightened {
    @note_straightening(run, source)
    for piece in run { @learn_ends(piece) }
  }

  // If this revision lays or deletes a piece, its own drags leave no bend in it. But they'd hide
  // the earlier ones.
  for change in revision.changes.value {
    if change is :crease_moved(link) { @bends.note_pulls(link.crease, @spans, @lineage) }
    if change is :crease_deleted(deleted) { @bends.note_pulls(deleted.crease, @spans, @lineage) }
  }
}

fn News.read_recommits(edit self, creases: [CreaseId], source: Source) {
  claim @keeps_notes_of(old self) and @lineage.keeps_whole(old @lineage)
  claim every crease in creases {
    if not source.is_own and (old @lineage).is_whole(:crease(crease)) {
      @has_noted(:crease(crease), :committed)
    }
  }

  for crease in creases {
    @ledger.note_unless_own(:crease(@lineage.origin(crease)), :committed, source)
  }
}

fn News.read_reassignments(edit self, pieces: [CreaseId], source: Source) {
  claim @keeps_notes_of(old self) and @lineage.keeps_whole(old @lineage)
  claim every piece in pieces {
    if not source.is_own and (old @lineage).is_whole(:crease(piece)) {
      @has_noted(:crease(piece), :assigned)
    }
  }

  for piece in pieces { @ledger.note_assignment(piece, @lineage, source) }
}

// ## Plain changes

fn News.read_change(edit self, change: Change, source: Source) {
  claim @keeps_notes_of(old self)
  claim every item: Item {
    if (old @lineage).is_whole(item)
        and not (change is :crease_split(split) and unseen.involves(split, item)) {
      @lineage.is_whole(item) and every event: Event {
        if not source.is_own and unseen.does(change, item, event) { @has_noted(item, event) }
      }
    }
  }

  match change {
    :vertex_added(added) => @lineage.add(:vertex(added.vertex))
    :vertex_moved(moved) => {
      @ledger.note_unless_own(:vertex(moved.vertex), :moved, source)
      @spans.note_drag(moved.vertex, source)
    }
    :vertex_deleted(deleted) => @ledger.note(:vertex(deleted.vertex), :deleted, source)
    :crease_added(link) => {
      @lineage.add(:crease(link.crease))
      @spans.lay(link, :laid, source)
      @ledger.note_unless_own(:crease(link.crease), :added, source)
      @know_ends(link)
    }
    :crease_moved(link) => {
      // A revision that was saved without a background doesn't say which ends the crease kept.
      // Taking it to have kept both can cause a conflict, but never a bend.
      if @lift(link.crease) is none or source.is_own { @know_ends(link) }
      @spans.lay(link, :laid, source)
      @lineage.note_laying(@lineage.origin(link.crease), source)
      @ledger.note_unless_own(:crease(@lineage.origin(link.crease)), :moved, source)
    }
    :crease_committed(committed) => {
      @ledger.note_unless_own(:crease(@lineage.origin(committed.crease)), :committed, source)
    }
    :crease_split(split) => @read_split(split, source)
    :crease_deleted(deleted) => @read_deletion(deleted.crease, source)
    :crease_assigned(assigned) => @ledger.note_assignment(assigned.crease, @lineage, source)
  }
}

fn News.read_deletion(edit self, piece: CreaseId, source: Source) {
  claim @keeps_notes_of(old self) and @lineage.keeps_whole(old @lineage)

  origin = @lineage.origin(piece)

  // What's drawn over a crease is added, and then deleted in the same revision.
  is_duplicate = @ledger.find_direct(:crease(origin), :added)?.revision == source.revision
  if @lift(piece) is some(span) and is_duplicate { @spans.note_drawing(span, source) }

  // Laying a split crease deletes all of its pieces but one, which has been moved by now.
  is_laid = @ledger.find_direct(:crease(origin), :moved)?.revision == source.revision
  if @lineage.delete(piece, source) {
    @ledger.note(:crease(origin), :deleted, source)
  } else if not is_laid {
    @ledger.note_unless_own(:crease(origin), :deleted, source)
  }
}

fn News.read_split(edit self, split: Split, source: Source) {
  claim @keeps_notes_of(old self)
  claim every item: Item {
    if (old @lineage).is_whole(item) { @lineage.is_whole(item) or unseen.involves(split, item) }
  }

  Split { crease, pieces } = split
  @learn_ends(Link { crease, from: pieces[0].from, to: pieces[pieces.size - 1].to })
  @bends.note_pulls(crease, @spans, @lineage)
  _ = @lift(crease)
  @lineage.split(split, source)
  for index, piece in pieces {
    @ledger.pass_on_assignment(crease, piece.crease)
    @spans.lay(piece, :cut, source)
    if index > 0 {
      @ledger.note_unless_own(:vertex(piece.from), :joined, source)
    }
  }
}

// ## Merges

// A run can merge several creases that the author knows. If it leaves some of one out, their ids no
// longer stand for any one crease, and so even the author's own drag has moved them.
fn News.note_straightening(edit self, run: Run, source: Source) {
  var counts = Map<CreaseId, Int>()
  for piece in run { counts.increment(@lineage.origin(piece.crease)) }
  is_partial =
    counts.size > 1 and counts.any((origin, count) => @lineage.has_more_pieces(origin, count))
  if is_partial {
    for origin, _ in counts {
      @lineage.note_partial_merge(origin, @lineage.origin(run[0].crease))
    }
  }

  for origin, _ in counts { @lineage.note_laying(origin, source) }
  if source.is_own and not is_partial { return }
  for origin, _ in counts {
    @ledger.note_indirect(origin, source.did(:crease(origin), :moved))
  }
}

// To an author who knows the two pieces as one crease, a join only takes back a split.
fn News.read_join(edit self, join: Join, link: Link, source: Source) {
  claim @keeps_notes_of(old self)
  claim every item: Item {
    if (old @lineage).is_whole(item) and item != :crease(join.gone) and item != :crease(join.kept) {
      @lineage.is_whole(item)
    }
  }

  pieces = [join.gone, join.kept]
  origins = pieces.map(piece => @lineage.origin(piece))
  for piece in pieces { _ = @lift(piece) }
  if origins[0] != origins[1] { @note_join(origins, source) }

  // What it passes on is work on both, so it doesn't matter which of them is kept.
  if join.passes_fold { @read_reassignments(pieces, source) }
  if join.passes_commit { @read_recommits(pieces, source) }
  @merge(join.gone, join.kept, source)
  @spans.lay(link, :joined, source)
}

fn News.note_join(edit self, origins: [CreaseId], source: Source) {
  is_partial = origins.any(origin => @lineage.has_more_pieces(origin, 1))
  if is_partial { @lineage.note_partial_merge(origins[0], origins[1]) }

  // What someone did to one crease isn't filed under the other, so the join stands for it. That
  // stops another join too, which a join by itself doesn't.
  hides_work = origins.any(origin => @ledger.has_work(origin))
  for origin in origins {
    @lineage.note_laying(origin, source)
    if hides_work {
      @ledger.note_indirect(origin, source.did(:crease(origin), :moved))
    }

    if hides_work or is_partial or not source.is_own {
      @lineage.note_misleading_join(origin, source)
    }
  }
}

fn News.merge(edit self, piece: CreaseId, kept: CreaseId, source: Source) {
  claim @keeps_notes_of(old self)
  claim every item: Item {
    if (old @lineage).is_whole(item) and item != :crease(piece) and item != :crease(kept) {
      @lineage.is_whole(item)
    }
  }

  (part, whole) = (@lineage.origin(piece), @lineage.origin(kept))
  _ = @lift(piece)
  @ledger.inherit(part, whole)
  @ledger.pass_on_assignment(piece, kept)
  if @lineage.merge(piece, kept, source) { @ledger.pass_on_drag(part, whole) }
}

// ## Ends

// If the history hasn't laid the crease anywhere yet, these are the ends that it had in the base.
fn News.learn_ends(edit self, link: Link) {
  if @spans.start(link) { @know_ends(link) }
}

// The author doesn't know a crease that someone else has drawn since the base.
fn News.know_ends(edit self, link: Link) {
  origin = @lineage.origin(link.crease)
  if @ledger.find_direct(:crease(origin), :added) is not none { return }
  @lineage.add_known_ends(origin, link)
}

fn News.lift(edit self, piece: CreaseId) -> Span? {
  claim @keeps_notes_of(old self) and identical(@lineage, old @lineage)

  @spans.lift(piece, @lineage, edit @ledger)
}

// ## What the claims mean

spec fn News.keeps_notes_of(self, earlier: News) -> Bool {
  every item: Item, event: Event {
    if earlier.has_noted(item, event) { @has_noted(item, event) }
  }
}

// Whether the news has kept what it had, and added what someone else recommitted in the revision,
// or did in the first `count` of its changes.
spec fn News.has_read(self, earlier: News, revision: Revision, count: Int, source: Source) -> Bool {
  @keeps_notes_of(earlier) and every item: Item {
    if earlier.lineage.is_whole(item) and not unseen.cuts(revision, item) {
      @lineage.is_whole(item) and every event: Event {
        if not source.is_own
            and (unseen.recommits(revision, item, event)
              or revision.changes.value.first_items(count)
                .any(change => unseen.does(change, item, event))) {
          @has_noted(item, event)
        }
      }
    }
  }
}
