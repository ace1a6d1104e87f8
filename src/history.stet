// The accepted edits, in order.
import server/store
import ./ids { Author, CreaseId, EditNumber, RevisionNumber }
import ./pattern { Change, Join, Link, Run }

// What rebasing needs to know of a revision, and can't tell from its changes. Clients aren't sent
// it.
pub data Background {
  // The ends that each crease had before it was laid elsewhere, or joined.
  lifted: List<Link> = [],
  straightened: List<Run> = [],  // Each was merged into its first piece, to follow a moved vertex.
  recommitted: List<CreaseId> = [],  // It committed these, though they were committed already.
  reassigned: List<CreaseId> = [],  // It gave these the folds that they had. It split none of them.
  joins: List<Join> = [],
}

// The lists are frozen so that every connection can send a revision without a copy.
pub data Revision {
  author: Author,
  edit_number: EditNumber,
  changes: Frozen<List<Change>>,
  background: Frozen<Background> = Frozen.of(Background {}),
}

pub const default_capacity = 500_000

// `size` counts the revisions that are kept, their changes, and the creases that they recommitted
// or reassigned.
pub type History {
  revisions: store.Table<Int, Revision> = store.Table(),
  pub readonly latest: RevisionNumber = 0,
  pub readonly oldest_base: RevisionNumber = 0,  // Every revision after this one is kept.
  size: Size = 0,
}

pub History is store.Tables

pub fn History.new() -> History { History {} }

pub fn History.get(self, number: Int) -> Revision? { @revisions.get(number) }

// Whether each revision of the earlier history is as it was, unless it has been forgotten.
pub spec fn History.keeps_revisions_of(self, earlier: History) -> Bool {
  every number: Int {
    if number <= earlier.latest and @get(number) is not none {
      identical(@get(number), earlier.get(number))
    }
  }
}

// Forgets the oldest revisions to stay within the capacity, but never the one that it adds.
pub fn History.add(edit self, take revision: Revision, capacity: Size) {
  claim @latest == old @latest + 1
  claim identical(@get(@latest), some(old revision))
  claim @keeps_revisions_of(old self)

  @latest += 1
  @size += revision.size()
  @revisions.insert(@latest, revision)
  while @size > capacity and @oldest_base + 1 < @latest {
    @oldest_base += 1
    oldest = @revisions.get(@oldest_base) else panic("revisions are forgotten in order")
    @size -= oldest.size()
    @revisions.remove(@oldest_base)
  }
}

pub fn Revision.size(self) -> Int {
  1 + @changes.size + @background.recommitted.size + @background.reassigned.size
}
