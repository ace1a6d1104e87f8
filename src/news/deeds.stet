// Works out what a revision's author did, from the changes that clients were sent. Most changes
// mean just what they say. But a join, and a crease that follows a drag straight, are sent as
// deletions and moves, and only the revision's background tells those from the real thing.
import ../history { Revision }
import ../ids { CreaseId, Item }
import ../pattern { Change, Join, Link }
import ../problem { Event }
import ../unseen

internal type Deed =
  | plain                                      // one change, which means what it says
  | joined(Join, Link)                         // The link is where the crease that's kept now lies.
  | followed(Link)                             // A run's first piece is laid in place of them all.
  | absorbed(piece: CreaseId, into: CreaseId)  // Another piece of that run goes into the first.

// One revision's background, by the creases that its changes name.
internal type Deeds {
  joins: Map<CreaseId, Join>,             // by the crease that's gone
  first_pieces: Map<CreaseId, CreaseId>,  // of the run that each piece is in
}

internal fn Deeds.new(revision: Revision) -> Deeds {
  claim result.are_of(revision)

  background = revision.background
  var joins = Map<CreaseId, Join>(), first_pieces = Map<CreaseId, CreaseId>()
  for join in background.joins { joins[join.gone] = join }
  for run in background.straightened {
    for piece in run { first_pieces[piece.crease] = run[0].crease }
  }

  Deeds { joins, first_pieces }
}

// Returns the deed that these changes begin with, and how many of them it made.
internal fn Deeds.first(self, changes: [Change]) -> (Deed, Size) {
  require not changes.is_empty()
  claim 1 <= result.1 <= changes.size and (result.0 is not :plain or result.1 == 1)

  // Any other deed, and its changes, are only about creases that the revision merged.
  claim every revision: Revision, item: Item {
    if @are_of(revision) and result.0 is not :plain and not unseen.cuts(revision, item) {
      not result.0.names(item) and every event: Event {
        changes[..result.1].all(change => not unseen.does(change, item, event))
      }
    }
  }

  match changes {
    [:crease_deleted(gone), :crease_moved(link), ..]
      if @joins.get(gone.crease) is some(join) and join.kept == link.crease =>
        (:joined(join, link), 2)

    // It may take another piece's fold as it moves. But all that its author did was to drag it.
    [:crease_moved(link), :crease_assigned(assigned), ..]
      if @first_pieces.has(link.crease) and assigned.crease == link.crease => (:followed(link), 2)
    [:crease_moved(link), ..] if @first_pieces.has(link.crease) => (:followed(link), 1)
    [:crease_deleted(gone), ..] if @first_pieces.get(gone.crease) is some(first) =>
      (:absorbed(gone.crease, first), 1)
    else => (:plain, 1)
  }
}

// ## What the claims mean

internal spec fn Deeds.are_of(self, revision: Revision) -> Bool {
  (every gone, join in @joins { join.gone == gone and revision.background.joins.has(join) })
    and every piece, first in @first_pieces {
      unseen.cuts(revision, :crease(piece)) and unseen.cuts(revision, :crease(first))
    }
}

internal spec fn Deed.names(self, item: Item) -> Bool {
  match self {
    :plain => false
    :joined(join, _) => item == :crease(join.kept) or item == :crease(join.gone)
    :followed(link) => item == :crease(link.crease)
    :absorbed(piece, into) => item == :crease(piece) or item == :crease(into)
  }
}
