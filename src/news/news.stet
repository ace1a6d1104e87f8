// What has happened since the revision that an author saw.
part reading

import ../history { History, Revision }
import ../ids { Author, CreaseId, Item, RevisionNumber, VertexId }
import ../pattern { Change, Join, Link, Pattern, Run, Split }
import ../problem { Conflict, Event }
import ../unseen
import ./bends { Bends }
import ./deeds { Deeds }
import ./ledger { Ledger }
import ./lineage { Lineage }
import ./source { Source }
import ./spans { Span, Spans }

pub type News {
  pub readonly reader: Text,
  pub readonly base: RevisionNumber,
  pub readonly latest: RevisionNumber,  // the last revision that has been read
  pub readonly size: Size = 0,          // of those revisions, as the history counts it

  pub readonly lineage: Lineage = Lineage.new(),  // what each crease has become
  ledger: Ledger = Ledger.new(),                  // who worked on it
  spans: Spans = Spans.new(),                     // what happened at its ends
  bends: Bends = Bends.new(),                     // which drags bent it
}

// Returns news of which nothing has been read yet.
pub fn News.new(reader: Str = "", base: RevisionNumber = 0) -> News {
  claim every history: History { result.is_true_to(history) }

  News { reader, base, latest: base }
}

// `pattern` is today's.
pub fn since(history: History, base: RevisionNumber, reader: Author, pattern: Pattern) -> News {
  require base <= history.latest
  claim if base == history.latest { result.is_blank() }
  claim result.is_for(reader, base, history.latest) and result.is_true_to(history)

  var news = News(reader, base)
  if base < history.latest { news.read_on(history, pattern) }
  news
}

pub fn News.is_for(self, reader: Str, base: RevisionNumber, latest: RevisionNumber) -> Bool {
  @reader == reader and @base == base and @latest == latest
}

// ## Asking what someone else did
// A crease can go by its own id or by that of any piece, except in find_assignment.
//
//     To learn whether they                          Ask
//     named the vertex or the crease                 find_direct
//     dragged the crease's end, or drew over it      find_indirect
//     committed or drew over what's now part of it   find_inherited
//     assigned one piece in particular               find_assignment
//     joined it to another                           lineage.find_join
//     bent it by a drag                              find_bend

pub fn News.was_deleted(self, vertex: VertexId) -> Bool {
  @ledger.find_direct(:vertex(vertex), :deleted) is not none
}

// Tries the events in order, and returns the latest time that the first to be found happened. The
// author's own work isn't found, but what they've deleted is as gone as anything else.
pub fn News.find_direct(self, item: Item, events: [Event]) -> Conflict? {
  claim if result is none {
    every event in events { not @tells_of(item, event) }
  }

  claim if @is_blank() { result is none }

  for event in events {
    if @latest_direct(item, event) is some(conflict) { return conflict }
  }

  none
}

fn News.latest_direct(self, item: Item, event: Event) -> Conflict? {
  filed_under = if item is :crease(crease) { Item.crease(@lineage.origin(crease)) } else { item }
  @lineage.retell(try @ledger.find_direct(filed_under, event), item)
}

// The same, for a drag of an end of any piece of the crease (`moved`), or a line that was drawn
// over any of it (`redrawn`).
pub fn News.find_indirect(self, crease: CreaseId, events: [Event]) -> Conflict? {
  for event in events {
    if @latest_indirect(crease, event) is some(conflict) { return conflict }
  }

  none
}

fn News.latest_indirect(self, crease: CreaseId, event: Event) -> Conflict? {
  origin = @lineage.origin(crease)
  found = [@ledger.find_indirect(origin, event), @spans.find_standing(origin, event)]
  latest = try found.filter_map(it => it).max_by(it => it.revision)

  // A merge may have passed this on from the crease itself.
  if @ledger.find_indirect(crease, event) is some(own) and own.revision == latest.revision {
    return own
  }

  @lineage.retell(latest, :crease(crease))
}

// Once a crease is joined to another, an operation on it could take a line that wasn't named.
pub fn News.find_indirect_or_join(self, crease: CreaseId, events: [Event]) -> Conflict? {
  @find_indirect(crease, events) else @lineage.find_join(crease)
}

// Returns a time that someone `committed` or drew over (`redrawn`) another crease, if any of that
// has since been merged into this one.
pub fn News.find_inherited(self, crease: CreaseId, event: Event) -> Conflict? {
  @ledger.find_inherited(@lineage.origin(crease), event)
}

// Returns the latest time that someone assigned this very piece, or a crease that it came from.
pub fn News.find_assignment(self, piece: CreaseId) -> Conflict? { @ledger.find_assignment(piece) }

// Tells of a piece's assignment to an author who named this crease. If the piece was another crease
// at the time, then what happened to theirs was the drag or join that merged them.
pub fn News.retell_assignment(self, assignment: Conflict, named: CreaseId) -> Conflict {
  if assignment.item == :crease(@lineage.origin(named)) {
    return @lineage.retell(assignment, :crease(named))
  }

  if assignment.item == :crease(named) { return assignment }
  @find_indirect(named, [:moved]) else assignment
}

// Returns the latest time that someone's drag of the vertex moved only an end piece of a crease
// that the author knows whole.
pub fn News.find_bend(self, vertex: VertexId, pattern: Pattern) -> Conflict? {
  @bends.find(vertex, pattern, @spans, @lineage)
}

// ## What the claims mean

// Whether the news has all of the others' work that this history has, as far as it has read.
pub spec fn News.is_true_to(self, history: History) -> Bool {
  @base <= @latest
    and (every item: Item {
      @lineage.is_whole(item) or unseen.was_cut(history, @base, @latest, item)
    })
    and every item: Item, event: Event {
      if unseen.is_work_of_others(history, @base, @latest, @reader, item, event) {
        @has_noted(item, event)
      }
    }
}

// News stays true as the history grows, until a revision that it has read is forgotten.
pub proof fn stays_true(news: News, earlier: History, later: History) {
  require news.is_true_to(earlier), news.latest <= earlier.latest, later.keeps_revisions_of(earlier)
  require every number in news.base + 1..=news.latest { later.get(number) is not none }
  claim news.is_true_to(later)
}

pub spec fn News.is_blank(self) -> Bool {
  @lineage.is_blank() and @ledger.is_blank() and @spans.is_blank()
}

// Whether the news has work that mustn't be undone, where rebasing will look for it.
pub spec fn News.tells_of(self, item: Item, event: Event) -> Bool {
  is_work = event is :moved or (item is :crease(_) and event is :added | :committed | :assigned)
  is_work and @has_noted(item, event) and @lineage.is_whole(item)
}

spec fn News.has_noted(self, item: Item, event: Event) -> Bool {
  @ledger.has(item, event) and (event is not :added or @lineage.is_unseen(item))
}
