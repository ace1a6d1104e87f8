// The accepted edits, in order.
import server/store
import ./pattern { Change }

// Each accepted edit makes the next revision. The blank sheet is revision 0.
pub type RevisionNumber = Int where it >= 0

pub type Author = Text where is_name(it), "must be 1 to 64 letters, digits, dots, - or _"
pub type EditNumber = Int where it >= 1

fn is_name(text: Str) -> Bool {
  1 <= text.size <= 64
    and text.bytes.all(c => c.is_letter() or c.is_digit() or c is '.' | '-' | '_')
}

// The changes are frozen so that every connection can send them without a copy.
pub data Revision { author: Author, edit_number: EditNumber, changes: Frozen<List<Change>> }

pub type History {
  revisions: store.Table<Int, Revision> = store.Table(),
  pub readonly latest: RevisionNumber = 0,
}

pub History is store.Tables

pub fn History.new() -> History { History {} }

pub fn History.get(self, number: Int) -> Revision? { @revisions.get(number) }

pub fn History.add(edit self, take revision: Revision) {
  claim @latest == old @latest + 1

  @latest += 1
  @revisions.insert(@latest, revision)
}
