// Finds the drags of other designers that bent a crease. A drag does that if it moves just an end
// piece of a crease that the author knows whole.
import ../ids { CreaseId, VertexId }
import ../pattern { Pattern }
import ../problem { Conflict }
import ./lineage { Lineage }
import ./spans { Spans }

// Someone's drag of a vertex, which moved a crease or just a piece of it.
data Pull { drag: Conflict, crease: CreaseId, is_piece: Bool }

// These are the pulls on pieces that have left each vertex. Those on the pieces that are still
// there are worked out when they're asked for.
internal type Bends { pulls: Map<VertexId, List<Pull>> = Map() }

internal fn Bends.new() -> Bends { Bends {} }

// Call it before the piece leaves its ends.
internal fn Bends.note_pulls(edit self, piece: CreaseId, spans: Spans, lineage: Lineage) {
  span = spans.get(piece) else return
  for vertex in [span.from, span.to] {
    for pull in pulls_at(vertex, piece, spans, lineage) {
      @pulls.get_or_insert(vertex, []).push(pull)
    }
  }
}

// Returns the latest drag of the vertex that bent a crease. `pattern` is today's.
internal fn Bends.find(
  self,
  vertex: VertexId,
  pattern: Pattern,
  spans: Spans,
  lineage: Lineage,
) -> Conflict? {
  if spans.drags_of(vertex) is none { return none }

  // If that drag bent several, it's told of the one that was touched first.
  standing = pattern.creases_at(vertex).sorted_by(((_, crease)) => {
    [crease.from.vertex, crease.to.vertex].filter_map(end => spans.touch_rank(end)).min() else 0
  })

  pulls = (@pulls.get(vertex) else [])
    + standing.flat_map(((piece, _)) => pulls_at(vertex, piece, spans, lineage))
  bends = pulls.filter(pull => {
    origin = lineage.origin(pull.crease)
    (pull.is_piece and lineage.knows_end(origin, vertex))
      or lineage.is_end_of_partly_merged(origin, vertex)
  })

  latest = try bends.min_by(pull => -pull.drag.revision)
  Conflict { ..latest.drag, item: :crease(latest.crease) }
}

// A piece that's laid in the revision of a drag ends up at the vertex's new place, so it counts.
fn pulls_at(vertex: VertexId, piece: CreaseId, spans: Spans, lineage: Lineage) -> List<Pull> {
  drags = spans.drags_of(vertex) else return []
  span = spans.get(piece) else return []
  crease = lineage.origin(piece)
  shrunk_in = lineage.shrunk_in(crease)
  is_cut = span.cause is :cut
  has_more = lineage.has_more_pieces(crease, 1)

  // The last drag may have taken all that was left, and mustn't hide one from before that.
  var pulls = List<Pull>()
  for count in [drags.partition_point(drag => drag.revision < shrunk_in), drags.size] {
    drag = drags.get(count - 1) else continue
    if drag.revision < span.since or (drag.revision == span.since and is_cut) { continue }
    pulls.push(Pull { drag, crease, is_piece: is_cut or has_more or shrunk_in > drag.revision })
  }

  pulls
}
