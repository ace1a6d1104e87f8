// Keeps a dragged crease straight, if it has been split since its author saw it. Only the piece at
// the moved vertex would follow by itself, and the crease would bend where it was split.
import ./angles
import ./budget { Budget }
import ./ids { CreaseId, Item, VertexId }
import ./news/lineage { Lineage }
import ./operations { Anchor, Commit, MoveCrease, Op }
import ./pattern { CreaseSubject, Link, Pattern, Run }

// `ends` are where the edit drags the crease, and `pieces` are those that it doesn't delete.
pub data Drag { ends: Set<VertexId> = Set(), pieces: List<Link> }

// Returns the split creases that rebased operations drag, by the ids that their author knows.
pub fn find_drags(
  dragged: Set<VertexId>,
  ops: [Op],
  lineage: Lineage,
  pattern: Pattern,
) -> Map<CreaseId, Drag> {
  claim if dragged.is_empty() { result.is_empty() }
  claim are_split(result, lineage)

  var deleted = Set<Item>(), laid = Set<CreaseId>()
  for op in ops {
    if op is :delete_vertex(_) | :delete_crease(_) { deleted.extend(op.items()) }
    if op is :move_crease(move) { laid.add(lineage.origin(move.crease)) }  // It's whole again.
  }

  var drags = Map<CreaseId, Drag>()
  for vertex in dragged {
    invariant are_split(drags, lineage)

    for (piece, crease) in pattern.creases_at(vertex) {
      invariant are_split(drags, lineage)

      origin = lineage.origin(piece)
      if laid.has(origin)
          or not lineage.is_end_of_split(origin, vertex)
          or not survives(crease.link(piece), deleted) {
        continue
      }

      edit drag = drags.get_or_insert_by(origin, () => {
        links = lineage.pieces(origin).map(id => pattern.crease(id).link(id))
        Drag { pieces: links.filter(link => survives(link, deleted)) }
      })

      drag.ends.add(vertex)
    }
  }

  drags
}

pub spec fn are_split(drags: Map<CreaseId, Drag>, lineage: Lineage) -> Bool {
  every _, drag in drags {
    every piece in drag.pieces { not lineage.is_whole(:crease(piece.crease)) }
  }
}

fn survives(piece: Link, deleted: Set<Item>) -> Bool {
  not (deleted.has(:crease(piece.crease))
    or deleted.has(:vertex(piece.from))
    or deleted.has(:vertex(piece.to)))
}

// Returns the runs that would bend. That's the whole crease, unless its author has taken part of it
// away, and then that part doesn't come back. If their own edits have made it go on past a dragged
// end, each side of that is a run.
pub fn Drag.runs(self, pattern: Pattern, edit budget: Budget) -> List<Run> {
  claim if succeeds {
    every run in result { @is_chain(run) }
  }

  // The author may have laid a piece either way round, or across another.
  var exits = Map<VertexId, List<Link>>()
  for piece in @pieces.sorted_by(piece => Int(piece.crease)) {
    invariant @are_exits(exits)

    for link in [piece, piece.flipped()] { exits.get_or_insert(link.from, []).push(link) }
  }

  var taken = Set<CreaseId>(), runs = List<Run>()
  for start in @ends {
    invariant every run in runs { @is_chain(run) }

    for first in exits[start] {
      if not taken.add(first.crease) { continue }
      var run: Run = [first], last = first
      while not @ends.has(last.to) {
        invariant @is_chain(run) and run.last() == last

        budget.spend(exits[last.to].size)
        choices = exits[last.to].filter(link => not taken.has(link.crease) and link.to != start)
        last = choices.min_by(link => bend(last, link, pattern)) else break
        taken.add(last.crease)
        run.push(last)
      }

      // The crease keeps its direction.
      is_backward = pattern.crease(first.crease).from.vertex != start
      if is_backward { run = run.reversed().map(link => link.flipped()) }
      if run.size > 1 { runs.push(run) }
    }
  }

  runs
}

// Whether these are pieces of the crease, each of which starts where the one before it ends.
pub spec fn Drag.is_chain(self, run: [Link]) -> Bool {
  (every link in run { @has_piece(link) })
    and every i in 1..run.size { run[i - 1].to == run[i].from }
}

pub spec fn Drag.has_piece(self, link: Link) -> Bool {
  @pieces.has(link) or @pieces.has(link.flipped())
}

spec fn Drag.are_exits(self, exits: Map<VertexId, List<Link>>) -> Bool {
  every vertex, links in exits {
    every link in links { link.from == vertex and @has_piece(link) }
  }
}

// Returns how far from straight it is to go along one piece and then the next.
fn bend(piece: Link, next: Link, pattern: Pattern) -> Int {
  joint = pattern.vertex(piece.to).at
  back = angles.direction(joint, pattern.vertex(piece.from).at)
  onward = angles.direction(joint, pattern.vertex(next.to).at)
  ((onward - back).abs() - 180 * angles.degree).abs()
}

pub fn straighten(run: Run, pattern: Pattern) -> List<Op> {
  (from, to) = (run[0].from, run[run.size - 1].to)
  lay_whole(run.map(piece => piece.crease), :vertex(from), :vertex(to), pattern)
}

// Lays the first piece between these ends, in place of them all. A committed crease can't be made a
// draft again, so it's committed if any of them was. A needless commit would count as work.
pub fn lay_whole(pieces: [CreaseId], from: Anchor, to: Anchor, pattern: Pattern) -> List<Op> {
  claim every op in result {
    match op {
      :move_crease(move) => pieces.has(move.crease)
      :delete_crease(delete) => pieces.has(delete.crease)
      else => op is :commit(_)
    }
  }

  var ops: List<Op> = [
    :move_crease(MoveCrease { crease: pieces[0], from, to, absorbs: pieces[1..] }),
  ]
  if pieces[1..].any(piece => pattern.crease(piece).is_committed)
      and not pattern.crease(pieces[0]).is_committed {
    ops.push(:commit(Commit { creases: [pieces[0]] }))
  }

  ops + pieces[1..].map(crease => Op.delete_crease(CreaseSubject { crease }))
}
