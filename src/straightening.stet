// Keeps a dragged crease straight, if it has been split since its author saw it. Only the piece at
// the moved vertex would follow by itself, and the crease would bend where it was split.
import ./angles
import ./budget { Budget }
import ./editor { MoveCrease, Op }
import ./ids { CreaseId, Item, VertexId }
import ./news { News }
import ./pattern { CreaseSubject, Link, Pattern, Run }

// `ends` are where the edit drags the crease, and `pieces` are those that it doesn't delete.
pub data Drag { ends: Set<VertexId> = Set(), pieces: List<Link> }

// Returns the split creases that rebased operations drag, by the ids that their author knows.
pub fn find_drags(
  dragged: Set<VertexId>,
  ops: [Op],
  news: News,
  pattern: Pattern,
) -> Map<CreaseId, Drag> {
  var deleted = Set<Item>()
  for op in ops {
    if op is :delete_vertex(_) | :delete_crease(_) { deleted.extend(op.items()) }
  }

  var drags = Map<CreaseId, Drag>()
  for vertex in dragged {
    for (piece, crease) in pattern.creases_at(vertex) {
      origin = news.origin(piece)
      if not news.is_end_of_split(origin, vertex) or not survives(crease.link(piece), deleted) {
        continue
      }

      edit drag = drags.get_or_insert_by(origin, () => {
        links = news.pieces(origin).map(id => pattern.crease(id).link(id))
        Drag { pieces: links.filter(link => survives(link, deleted)) }
      })

      drag.ends.add(vertex)
    }
  }

  drags
}

fn survives(piece: Link, deleted: Set<Item>) -> Bool {
  not (deleted.has(:crease(piece.crease))
    or deleted.has(:vertex(piece.from))
    or deleted.has(:vertex(piece.to)))
}

// Returns the runs that would bend. That's the whole crease, unless its author has taken part of it
// away, and then that part doesn't come back. If their own edits have made it go on past a dragged
// end, each side of that is a run.
pub fn Drag.runs(self, pattern: Pattern, edit budget: Budget) -> List<Run> {
  // The author may have laid a piece either way round, or across another.
  var exits = Map<VertexId, List<Link>>()
  for piece in @pieces.sorted_by(piece => Int(piece.crease)) {
    for link in [piece, piece.flipped()] { exits.get_or_insert(link.from, []).push(link) }
  }

  var taken = Set<CreaseId>(), runs = List<Run>()
  for start in @ends {
    for first in exits[start] {
      if not taken.add(first.crease) { continue }
      var run: Run = [first], last = first
      while not @ends.has(last.to) {
        budget.spend(exits[last.to].size)
        choices = exits[last.to].filter(link => not taken.has(link.crease) and link.to != start)
        last = choices.min_by(link => bend(last, link, pattern)) else break
        taken.add(last.crease)
        run.push(last)
      }

      // The crease keeps its direction.
      is_backward = pattern.crease(first.crease).from.vertex != start
      if is_backward { run = run.reversed().map(link => link.flipped()) }
      if run.size > 1 { runs.push(run) }
    }
  }

  runs
}

// Returns how far from straight it is to go along one piece and then the next.
fn bend(piece: Link, next: Link, pattern: Pattern) -> Int {
  joint = pattern.vertex(piece.to).at
  back = angles.direction(joint, pattern.vertex(piece.from).at)
  onward = angles.direction(joint, pattern.vertex(next.to).at)
  ((onward - back).abs() - 180 * angles.degree).abs()
}

// Lays the first piece along the whole run, in place of the others.
pub fn straighten(run: Run) -> List<Op> {
  move = MoveCrease {
    crease: run[0].crease,
    from: :vertex(run[0].from),
    to: :vertex(run[run.size - 1].to),
  }

  [Op.move_crease(move)]
    + run[1..].map(piece => Op.delete_crease(CreaseSubject { crease: piece.crease }))
}
