// The accepted edits, in order.
import server/store
import ./ids { Author, EditNumber, RevisionNumber }
import ./pattern { Change }

// The changes are frozen so that every connection can send them without a copy.
pub data Revision { author: Author, edit_number: EditNumber, changes: Frozen<List<Change>> }

pub type History {
  revisions: store.Table<Int, Revision> = store.Table(),
  pub readonly latest: RevisionNumber = 0,
}

pub History is store.Tables

pub fn History.new() -> History { History {} }

pub fn History.get(self, number: Int) -> Revision? { @revisions.get(number) }

pub fn History.add(edit self, take revision: Revision) {
  claim @latest == old @latest + 1

  @latest += 1
  @revisions.insert(@latest, revision)
}
