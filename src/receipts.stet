// Recognizes an edit that's sent again. Each author numbers their edits from 1, with no gaps.
import server/store
import ./ids { Author, EditNumber, RevisionNumber }
import ./problem { Problem }

const max_authors = 100_000

// How many of each author's latest outcomes are remembered. The count of their edits is kept for
// good, so an older edit still can't apply twice.
pub const kept_per_author = 1_000

pub type Outcome = accepted(RevisionNumber) | rejected(Problem)

// A hash of an edit's operations, which tells a resent edit from another with the same number.
pub type Digest = [u8; 32]

pub data Receipt { digest: Digest, outcome: Outcome }

pub type Receipts {
  counts: store.Table<Text, Size> = store.Table(max_rows: max_authors),
  latest: store.Table<(Text, Int), Receipt> = store.Table(),
}

pub Receipts is store.Tables

pub fn Receipts.new() -> Receipts { Receipts {} }

pub fn Receipts.next_number(self, author: Str) -> EditNumber { (@counts.get(author) else 0) + 1 }

pub fn Receipts.get(self, author: Author, number: EditNumber) -> Receipt? {
  @latest.get((author, number))
}

// Whether every receipt of the earlier state is still here, if it's among its author's last 1,000.
pub spec fn Receipts.keeps_recent(self, earlier: Receipts) -> Bool {
  every author: Author, number: EditNumber {
    if @next_number(author) - 1_000 <= number < earlier.next_number(author) {
      @get(author, number) == earlier.get(author, number)
    }
  }
}

// Uses up the author's next number.
pub fn Receipts.add(edit self, author: Author, take receipt: Receipt) {
  claim @next_number(author) == (old self).next_number(author) + 1
  claim @get(author, (old self).next_number(author)) == receipt
  claim every other: Text {
    other == author or @next_number(other) == (old self).next_number(other)
  }

  claim @keeps_recent(old self)

  number = @next_number(author)
  @counts.put(author, number)
  @latest.remove((author, number - kept_per_author))
  @latest.put((author, number), receipt)
}
