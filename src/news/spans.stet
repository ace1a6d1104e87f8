// Where each piece lies, and what has happened at its ends.
//
// No change names a crease that's dragged or drawn over. So a piece is checked against what has
// happened at its ends when it leaves them, and that goes in the ledger for good. One that's still
// there is checked whenever the reading stops. What that finds stays here, or a later merge would
// pass it on or not by where the reading had stopped.
import ../ids { CreaseId, RevisionNumber, VertexId }
import ../pattern { Link, Pattern }
import ../problem { Conflict, Event }
import ./ledger { Latest, Ledger }
import ./lineage { Lineage }
import ./source { Source }

// How a piece came to have its ends.
internal type Cause = laid | cut | joined

// The ends that a piece has had since a revision, which is 0 if it had them in the base.
internal data Span { from: VertexId, to: VertexId, since: RevisionNumber = 0, cause: Cause = :laid }

fn Span.unordered_ends(self) -> (Int, Int) {
  (min(Int(@from), Int(@to)), max(Int(@from), Int(@to)))
}

internal type Spans {
  of_pieces: Map<CreaseId, Span> = Map(),
  drags: Map<VertexId, List<Conflict>> = Map(),  // everyone else's, in order
  drawings: Map<(Int, Int), Source> = Map(),  // the latest over a crease between two vertices
  touched: Set<VertexId> = Set(),  // by either of those, since the reading last stopped
  touch_order: Map<VertexId, Int> = Map(),  // of all that were touched before that
  standing: Latest = Latest.new(),  // what has happened to pieces where they still lie
}

internal fn Spans.new() -> Spans { Spans {} }

internal spec fn Spans.is_blank(self) -> Bool { @standing.is_empty() and @drags.is_empty() }

// ## Asking

internal fn Spans.get(self, piece: CreaseId) -> Span? { @of_pieces.get(piece) }

internal fn Spans.drags_of(self, vertex: VertexId) -> read List<Conflict>? { @drags.get(vertex) }

internal fn Spans.touch_rank(self, vertex: VertexId) -> Int? { @touch_order.get(vertex) }

internal fn Spans.find_standing(self, origin: CreaseId, event: Event) -> Conflict? {
  @standing.get(origin, event)
}

// ## Reading the history

// Notes the ends that the piece had in the base, and returns true, unless it has a span already.
internal fn Spans.start(edit self, link: Link) -> Bool {
  if @of_pieces.has(link.crease) { return false }
  @of_pieces[link.crease] = Span { from: link.from, to: link.to }
  true
}

internal fn Spans.lay(edit self, link: Link, cause: Cause, source: Source) {
  @of_pieces[link.crease] = Span { from: link.from, to: link.to, since: source.revision, cause }
}

// Takes the piece off its ends, and files what happened to it there. A crease of the base that's
// deleted whole has no span, and nothing left to lose.
internal fn Spans.lift(edit self, piece: CreaseId, lineage: Lineage, edit ledger: Ledger) -> Span? {
  span = try @of_pieces.swap_remove(piece)
  origin = lineage.origin(piece)
  for found in @events_at_ends(span, origin) { ledger.note_indirect(origin, found) }
  span
}

internal fn Spans.note_drag(edit self, vertex: VertexId, source: Source) {
  if source.is_own { return }
  @drags.get_or_insert(vertex, []).push(source.did(:vertex(vertex), :moved))
  @touched.add(vertex)
}

internal fn Spans.note_drawing(edit self, span: Span, source: Source) {
  @drawings[span.unordered_ends()] = source
  @touched.add(span.from)
}

// Call it whenever the reading stops. `pattern` is today's.
internal fn Spans.check_standing(edit self, pattern: Pattern, lineage: Lineage) {
  for vertex in replace(edit @touched, Set()) {
    if not @touch_order.has(vertex) { @touch_order[vertex] = @touch_order.size }
    for (piece, crease) in pattern.creases_at(vertex) {
      span = @get(piece) else Span { from: crease.from.vertex, to: crease.to.vertex }
      origin = lineage.origin(piece)
      for found in @events_at_ends(span, origin) { @standing.add(origin, found) }
    }
  }
}

// Returns the latest times that someone dragged a piece or drew over it, while it had these ends.
fn Spans.events_at_ends(self, span: Span, origin: CreaseId) -> List<Conflict> {
  var found = List<Conflict>()

  // A revision moves its vertices before it splits anything, so it drags none of its own pieces.
  // But it may drag a crease that it has just joined.
  for end in [span.from, span.to] {
    if @drags.get(end) is some([.., drag])
        and (drag.revision > span.since
          or (drag.revision == span.since and span.cause is :joined)) {
      found.push(Conflict { ..drag, item: :crease(origin) })
    }
  }

  if @drawings.get(span.unordered_ends()) is some(source) and source.revision >= span.since {
    found.push(source.did(:crease(origin), :redrawn))
  }

  found
}
