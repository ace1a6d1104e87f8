// Who has worked on each vertex and crease since the base. A crease's work is filed under its
// origin (see lineage.stet), and only the latest of each kind is kept.
import ../ids { CreaseId, Item }
import ../problem { Conflict, Event }
import ./lineage { Lineage }
import ./source { Source }

internal type Ledger {
  // A change named the item, or a commit or an assignment that changed nothing did.
  direct: Map<(Item, Event), Conflict> = Map(),

  // Someone reached the crease without naming it. They dragged an end (`moved`), or drew over it
  // (`redrawn`).
  indirect: Latest = Latest {},

  // Someone `committed` or drew over (`redrawn`) another crease, which has since been merged into
  // this one. The conflict names that other crease.
  inherited: Map<(CreaseId, Event), Conflict> = Map(),

  // A fold only matters to the piece that has it, so these are also filed piece by piece.
  assignments: Map<CreaseId, Conflict> = Map(),
}

internal fn Ledger.new() -> Ledger { Ledger {} }

// ## Asking

internal fn Ledger.find_direct(self, item: Item, event: Event) -> Conflict? {
  @direct.get((item, event))
}

internal fn Ledger.find_indirect(self, origin: CreaseId, event: Event) -> Conflict? {
  @indirect.get(origin, event)
}

internal fn Ledger.find_inherited(self, origin: CreaseId, event: Event) -> Conflict? {
  @inherited.get((origin, event))
}

internal fn Ledger.find_assignment(self, piece: CreaseId) -> Conflict? { @assignments.get(piece) }

// Whether someone else has done anything to the crease so far, other than to split or join it.
internal fn Ledger.has_work(self, origin: CreaseId) -> Bool {
  Event.all.any(
    event => @direct.has((:crease(origin), event)) or @indirect.get(origin, event) is not none
  )
}

// ## Filing

internal fn Ledger.note(edit self, item: Item, event: Event, source: Source) {
  @direct[(item, event)] = source.did(item, event)
}

// Authors know what they've sent, so they can send several edits without waiting for the answers.
internal fn Ledger.note_unless_own(edit self, item: Item, event: Event, source: Source) {
  if not source.is_own { @note(item, event, source) }
}

internal fn Ledger.note_indirect(edit self, origin: CreaseId, conflict: Conflict) {
  @indirect.add(origin, conflict)
}

internal fn Ledger.note_assignment(edit self, piece: CreaseId, lineage: Lineage, source: Source) {
  if source.is_own { return }
  origin = lineage.origin(piece)
  @note(:crease(origin), :assigned, source)
  @assignments[piece] = source.did(:crease(origin), :assigned)
}

internal fn Ledger.pass_on_assignment(edit self, piece: CreaseId, heir: CreaseId) {
  assignment = @assignments.get(piece) else return
  if assignment.revision > (@assignments.get(heir)?.revision else 0) {
    @assignments[heir] = assignment
  }
}

// Call it when any piece of `part` is merged into `whole`.
internal fn Ledger.inherit(edit self, part: CreaseId, whole: CreaseId) {
  commit = @find_direct(:crease(part), :committed) else @find_inherited(part, :committed)
  if commit is some(conflict) { @inherited[(whole, :committed)] = conflict }

  drawing = @find_indirect(part, :redrawn) else @find_inherited(part, :redrawn)
  if drawing is some(conflict) { @inherited[(whole, :redrawn)] = conflict }
}

// Call it when the last piece is. A drag of the part then counts as one of the whole.
internal fn Ledger.pass_on_drag(edit self, part: CreaseId, whole: CreaseId) {
  if @find_indirect(part, :moved) is some(drag) { @indirect.add(whole, drag) }
}

// ## The latest event of each kind, for events that aren't found in order

internal type Latest { events: Map<(CreaseId, Event), Conflict> = Map() }

internal fn Latest.new() -> Latest { Latest {} }

internal fn Latest.get(self, origin: CreaseId, event: Event) -> Conflict? {
  @events.get((origin, event))
}

internal fn Latest.add(edit self, origin: CreaseId, conflict: Conflict) {
  if conflict.revision > (@get(origin, conflict.event)?.revision else 0) {
    @events[(origin, conflict.event)] = Conflict { ..conflict, item: :crease(origin) }
  }
}

// ## What the claims mean

internal spec fn Latest.is_empty(self) -> Bool { @events.is_empty() }

internal spec fn Ledger.is_blank(self) -> Bool { @direct.is_empty() and @indirect.is_empty() }

internal spec fn Ledger.has(self, item: Item, event: Event) -> Bool {
  @direct.has((item, event))
    and (event is not :assigned or (item is :crease(crease) and @assignments.has(crease)))
}
