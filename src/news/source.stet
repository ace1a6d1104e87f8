// The revision that's being read.
import ../ids { Author, Item, RevisionNumber }
import ../problem { Conflict, Event }

// `is_own` says that it's by the author whom the news is for.
internal data Source { revision: RevisionNumber, author: Author, is_own: Bool }

// Returns the conflict which says that this revision did that to the item.
internal fn Source.did(self, item: Item, event: Event) -> Conflict {
  Conflict { item, event, revision: @revision, author: @author }
}
