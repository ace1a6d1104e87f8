// What README.md says that an edit should do, however stale it is. This goes by the marks on the
// model's copy, and uses nothing of the server's news, rebasing or editor.
import ../geometry { Point }
import ../ids { CreaseId, Item, VertexId }
import ../operations { Anchor, Op }
import ../pattern { Fold }
import ../problem { CannotJoin, Conflict, Event, Place, Problem, Subject }
import ./client { distance, Joint, Line, Mark, Merger, Replica, squared_distance, turn }

pub data Stroke {
  from: VertexId,
  to: VertexId,
  is_committed: Bool,
  fold: Fold,
  is_new: Bool = false,
}

pub fn Stroke.ends_at(self, vertex: VertexId) -> Bool { @from == vertex or @to == vertex }

// The pattern as the operations leave it, before any crease is split. If there are conflicts, the
// author has to be told of one of them, and otherwise of the mistake, if there is one. They may be
// told of an excuse instead.
pub data Expected {
  dots: Map<VertexId, Point>,
  strokes: Map<CreaseId, Stroke>,
  conflicts: List<Conflict> = [],
  excuses: List<Conflict> = [],
  mistake: Problem? = none,
  joined_at: List<VertexId> = [],
  straightened: List<List<CreaseId>> = [],
  laid_as: Map<CreaseId, CreaseId> = Map(),  // the stroke that each laid piece has become
  mixed: List<CreaseId> = [],                // pieces that can't be laid as one
}

// Of the copies at each revision, `seen` is the one at the base, and `now` is the latest. `laid`
// has the creases that the edit has moved so far, and the one stroke that each has become.
type Reading {
  author: Text,
  base: Int,
  copies: [Replica],
  seen: read Replica,
  now: read Replica,
  out: Expected,
  laid: Map<CreaseId, CreaseId> = Map(),
  dragged: Set<VertexId> = Set(),
  followed: Set<CreaseId> = Set(),
  asked_to_join: Set<VertexId> = Set(),
  doubts: Map<CreaseId, List<Conflict>> = Map(),  // for creases that were joined in another shape
  next_id: Int = 1_000_000,
}

pub fn of(ops: [Op], author: Str, base: Int, copies: [Replica]) -> Expected {
  seen = copies[base]
  now = copies[copies.size - 1]
  out = Expected {
    dots: Map.of(now.dots.keys(), id => (id, now.dots[id].at)),
    strokes: Map.of(now.lines.keys(), id => {
      line = now.lines[id]
      (
        id,
        Stroke { from: line.from, to: line.to, is_committed: line.is_committed, fold: line.fold },
      )
    }),
  }

  var reading = Reading { author, base, copies, seen, now, out }
  for op in ops { reading.carry_out(op) }
  for vertex in copy reading.dragged { reading.straighten_from(vertex) }
  reading.out
}

// ## A crease as the author knows it

// Returns the line's ids in the base, and those that any of it has been drawn with since.
fn Reading.known_as(self, line: Line) -> List<CreaseId> { @known_in(line.lineage) }

fn Reading.known_in(self, lineage: [CreaseId]) -> List<CreaseId> {
  lineage.filter(id => @seen.lines.has(id) or @drawn_by(id) is not none)
}

// Returns who drew the crease, if that was since the base.
fn Reading.drawn_by(self, crease: CreaseId) -> Text? {
  line = @now.lines.get(crease) else @now.past[crease]
  line.layings.first_where(it => it.drew == crease and it.revision > @base)?.author
}

// Returns each crease that the author saw or has drawn since, if any of it is left.
fn Reading.known_creases(self) -> List<CreaseId> {
  creases = Set.of(@now.lines.values().flat_map(line => @known_as(line))).keys()
  creases.filter(id => @seen.lines.has(id) or @drawn_by(id) == @author)
}

// Returns all that the crease has been, including the pieces that are gone.
fn Reading.family(self, crease: CreaseId) -> List<Line> {
  @now.lines.filter_map((_, line) => if line.lineage.has(crease) { line } else { none })
    + @now.past.filter_map((_, line) => if line.lineage.has(crease) { line } else { none })
}

fn Reading.pieces(self, crease: CreaseId) -> List<CreaseId> {
  if @laid.get(crease) is some(whole) { return [whole] }
  @now.lines.keys().filter(id => @now.lines[id].lineage.has(crease))
}

// Returns the crease and all that it has been merged with, at any remove.
fn Reading.kin(self, crease: CreaseId) -> List<CreaseId> {
  var found: List<CreaseId> = [crease], done = 0
  while found.get(done) is some(next) {
    for id in @family(next).flat_map(line => @known_as(line)) { found.push_unique(id) }
    done += 1
  }

  found
}

// Returns the vertices that the crease has been split at since the base.
fn Reading.joints(self, crease: CreaseId) -> List<VertexId> {
  splits = @family(crease).flat_map(line => line.splits)
  splits.filter(split => split.revision > @base).map(split => split.vertex)
}

// Whether the crease had this end in the base, or the author has given it that end since.
fn Reading.knows_end(self, crease: CreaseId, vertex: VertexId) -> Bool {
  if @seen.lines.get(crease) is some(line) {
    if line.ends_at(vertex) { return true }
  } else if @drawn_by(crease) != @author {
    return false
  }

  @family(crease).flat_map(line => line.layings).any(laying => {
    laying.author == @author and laying.revision > @base and laying.ends.has(vertex)
  })
}

// The id of any crease that has been merged stands for all that it was merged with, ends and all.
fn Reading.is_end(self, crease: CreaseId, vertex: VertexId) -> Bool {
  @family(crease).flat_map(line => @known_as(line)).any(id => @knows_end(id, vertex))
}

fn Reading.reaches(self, crease: CreaseId, vertex: VertexId) -> Bool {
  @now.lines.any((_, line) => line.ends_at(vertex) and line.lineage.has(crease))
}

// Returns who has laid any of the crease since the base, made it follow a drag straight, or joined
// it to another.
fn Reading.laid_by(self, crease: CreaseId) -> List<Text> {
  @family(crease).flat_map(line => {
    line.layings.filter(it => it.revision > @base and it.drew is none).map(it => it.author)
      + line.mergers.filter(it => it.mark.revision > @base).map(it => it.mark.author)
      + @joins_of(line).map(it => it.mark.author)
  })
}

// Returns the line's joins since the base, other than those that only took back a split.
fn Reading.joins_of(self, line: Line) -> List<Merger> {
  line.joins.filter(join => join.mark.revision > @base and @was_apart(join))
}

fn Reading.was_apart(self, merger: Merger) -> Bool {
  known = merger.lineages.map(lineage => Set.of(@known_in(lineage)))
  known.any(ids => ids != known[0])
}

// ## Conflicts

fn Reading.mind(edit self, item: Item, marks: [Mark], events: [Event], own_too: Bool = false) {
  for Mark { author, revision, event } in marks {
    if revision > @base and events.has(event) and (own_too or author != @author) {
      @out.conflicts.push(Conflict { item, event, revision, author })
    }
  }
}

fn Reading.mind_vertex(edit self, vertex: VertexId, events: [Event]) {
  found = @now.dots.get(vertex) else @now.past_dots[vertex]
  @mind(:vertex(vertex), found.marks, events, own_too: not @now.dots.has(vertex))
}

fn Reading.mind_crease(edit self, crease: CreaseId, events: [Event]) {
  @mind_work(crease, events)
  if not events.has(:moved) { return }
  @out.conflicts.append(@joins_in_the_way(crease))

  // If it was joined to part of another, there's a conflict anyway. The author may be told of work
  // on the rest of that one, or that they've deleted the part that was left out.
  kin = @kin(crease)
  if not kin.any(id => @is_partly_joined(id)) { return }
  certain = @out.conflicts.size
  marks = kin.flat_map(id => @family(id)).flat_map(line => line.marks)
  @mind(:crease(crease), marks, Event.all)
  @mind(:crease(crease), marks, [:deleted], own_too: true)
  @out.excuses.append(@out.conflicts.split_off(certain))
}

fn Reading.mind_work(edit self, crease: CreaseId, events: [Event]) {
  marks = @family(crease).flat_map(line => line.marks)
  @mind(:crease(crease), marks, events)
  if @pieces(crease).is_empty() { @mind(:crease(crease), marks, [:deleted], own_too: true) }
  for merger in @family(crease).flat_map(line => line.mergers) {
    if @is_partial(merger) { @mind(:crease(crease), [merger.mark], events, own_too: true) }
  }
}

// Whether it merged creases that the author knows apart, and left some of one out.
fn Reading.is_partial(self, merger: Merger) -> Bool {
  @was_apart(merger)
    and merger.lineages.any(lineage => @known_in(lineage).any(id => merger.left_out.has(id)))
}

// A join has moved the crease, unless it was the author's own, of two whole creases that nobody
// else had worked on. The author may then be told of anything that has merged it.
fn Reading.joins_in_the_way(self, crease: CreaseId) -> List<Conflict> {
  joins = @kin(crease).flat_map(id => @family(id)).flat_map(line => @joins_of(line))
  if joins.all(
    join => join.mark.author == @author and not @is_partial(join) and not @hides_work(join)
  ) {
    return []
  }

  @all_merges(crease)
}

// After a join of only part of it, the crease's marks include those of lines that are far from it.
// So all but the first `certain` conflicts are only excuses.
fn Reading.excuse_if_partly_joined(edit self, crease: CreaseId, certain: Int) {
  if @is_partly_joined(crease) { @out.excuses.append(@out.conflicts.split_off(certain)) }
}

fn Reading.is_partly_joined(self, crease: CreaseId) -> Bool {
  @family(crease).any(line => @joins_of(line).any(join => @is_partial(join)))
}

fn Reading.all_merges(self, crease: CreaseId) -> List<Conflict> {
  marks = @family(crease).flat_map(line => line.joins + line.mergers).map(it => it.mark)
  marks.filter(it => it.revision > @base).map(it => Conflict {
    item: :crease(crease),
    event: :moved,
    revision: it.revision,
    author: it.author,
  })
}

// Whether someone else had worked on either crease by the revision of the join.
fn Reading.hides_work(self, join: Merger) -> Bool {
  marks = @known_in(join.lineages.flat_map(it => it))
    .flat_map(id => @family(id))
    .flat_map(line => line.marks)
  marks.any(it => it.author != @author and @base < it.revision <= join.mark.revision)
}

// Returns the creases that have been merged in part, if the vertex is an end of any of them. It
// then counts as an end of them all.
fn Reading.partly_merged_at(self, vertex: VertexId) -> Set<CreaseId> {
  var merged = Set<CreaseId>()
  for lines in [@now.lines, @now.past] {
    for _, line in lines {
      if (line.mergers + @joins_of(line)).any(merger => @is_partial(merger)) {
        merged.extend(@known_as(line))
      }
    }
  }

  if merged.any(crease => @knows_end(crease, vertex)) { merged } else { Set() }
}

fn Reading.mind_partly_merged(edit self, vertex: VertexId) {
  merged = @partly_merged_at(vertex)
  for crease in @now.lines_at(vertex).flat_map(id => @known_as(@now.lines[id])) {
    if merged.has(crease) {
      @mind_crease(crease, [:deleted, :moved, :committed, :redrawn, :assigned])
    }
  }
}

fn Reading.mind_drawn_over(edit self, vertex: VertexId) {
  // A joined crease may be taken for one that the author knows, even if it's all someone's new
  // draft.
  known = @out.conflicts.size
  for line in @now.lines_at(vertex)
      .map(id => @now.lines[id])
      .filter(it => not @joins_of(it).is_empty()) {
    for crease in @known_as(line) { @mind_work(crease, [:redrawn]) }
  }

  @out.excuses.append(@out.conflicts.split_off(known))
  for crease in @known_creases() {
    if @reaches(crease, vertex) or (@is_end(crease, vertex) and not @laid_by(crease).has(@author)) {
      certain = @out.conflicts.size
      @mind_crease(crease, [:redrawn])
      @excuse_if_partly_joined(crease, certain)
      if @knows_end(crease, vertex) {
        left_out =
          @family(crease).filter(line => not @joins_of(line).any(join => @is_partial(join)))
        @mind(:crease(crease), left_out.flat_map(line => line.marks), [:redrawn])
      }
    }
  }
}

// Someone's drag of the vertex is in the way of the same drag, unless it took whole creases along.
fn Reading.mind_end_pieces(edit self, vertex: VertexId) {
  merged = @partly_merged_at(vertex)
  for mark in @now.dots[vertex].marks.filter(it => it.event is :moved and it.revision > @base) {
    for line in @copies[mark.revision].lines.values().filter(it => it.ends_at(vertex)) {
      // The vertex has only landed on this one.
      if line.splits.has(Joint { revision: mark.revision, vertex }) { continue }
      for crease in @known_as(line) {
        if merged.has(crease) or (@is_end(crease, vertex) and @was_piece(line, mark.revision)) {
          @mind(:crease(crease), [mark], [:moved])
        }
      }
    }
  }
}

// Whether the line was less than a whole crease, before this revision split anything. It was if it
// had been cut off since it was last laid, or if there was more of the crease.
fn Reading.was_piece(self, line: Line, revision: Int) -> Bool {
  laid =
    line.layings.map(it => it.revision) + (line.mergers + line.joins).map(it => it.mark.revision)
  was_cut = line.splits.any(
    joint => @base < joint.revision < revision and laid.all(it => it <= joint.revision)
  )

  known = @known_as(line)
  kin = @copies[revision].lines.values().filter(it => known.any(id => it.lineage.has(id)))
  sources = kin.map(it => it.lineage.filter(id => @copies[revision - 1].lines.has(id)))
  was_cut or Set.of(sources).size > 1
}

fn Reading.mind_anchors(edit self, anchors: [Anchor]) {
  for anchor in anchors {
    if anchor is :vertex(vertex) and not @now.dots.has(vertex) { @mind_vertex(vertex, [:deleted]) }
  }
}

// ## Operations

fn Reading.carry_out(edit self, op: Op) {
  match op {
    :add_vertex(add) => _ = @place(:at(add.at))
    :move_vertex(move) => @move_vertex(move.vertex, onto_edge(move.to))
    :delete_vertex(delete) => @delete_vertex(delete.vertex)
    :add_crease(add) => {
      @mind_anchors([add.from, add.to])
      (from, to) = @place_ends(add.from, add.to) else return
      @out.strokes[CreaseId(@new_id())] = Stroke {
        from,
        to,
        is_committed: false,
        fold: add.fold else :unassigned,
        is_new: true,
      }
    }
    :move_crease(move) => {
      @mind_anchors([move.from, move.to])
      @mind_crease(move.crease, [:deleted, :moved, :committed, :redrawn, :assigned])
      pieces = @pieces(move.crease)
      if pieces.is_empty() or not @has_strokes(pieces) { return }
      (from, to) = @place_ends(move.from, move.to) else return
      @lay(pieces, from, to)
      for crease in @known_as(@now.lines[pieces[0]]) { @laid[crease] = pieces[0] }
    }
    :delete_crease(delete) => @delete_crease(delete.crease)
    :commit(commit) => for crease in commit.creases {
      @mind_crease(crease, [:deleted, :moved])
      pieces = @pieces(crease)
      if @has_strokes(pieces) {
        for piece in pieces { @out.strokes[piece].is_committed = true }
      }
    }
    :assign(assign) => for crease in assign.creases {
      @mind_crease(crease, [:deleted, :moved])
      pieces = @pieces(crease)
      if @has_strokes(pieces) {
        for piece in pieces { @out.strokes[piece].fold = assign.fold }
      }

      for piece in pieces.filter(id => @now.lines[id].fold != assign.fold) {
        @mind(:crease(crease), @now.lines[piece].marks, [:assigned])
      }
    }
    :join(join) => @join(join.vertex)
  }
}

fn Reading.move_vertex(edit self, vertex: VertexId, to: Point) {
  if @now.dots.get(vertex)?.at == to {
    @mind_end_pieces(vertex)
  } else {
    @mind_vertex(vertex, [:deleted, :moved])
    @dragged.add(vertex)
    @mind_partly_merged(vertex)
    @mind_drawn_over(vertex)
    for id in @now.lines_at(vertex) {
      line = @now.lines[id]
      for crease in @known_as(line) {
        if line.is_committed { @mind_crease(crease, [:committed]) }
        @mind(:crease(crease), line.marks, [:assigned])
      }
    }
  }

  @mind_doubts(@strokes_at(vertex))
  if @place(:vertex(vertex)) is not none { @out.dots[vertex] = to }
}

fn Reading.delete_crease(edit self, crease: CreaseId) {
  if @is_partly_joined(crease) { @out.excuses.append(@all_merges(crease)) }
  if @pieces(crease).is_empty() { return }
  @mind_crease(crease, [:moved, :committed, :redrawn, :assigned])
  @mind_doubts(@pieces(crease))
  for piece in @pieces(crease) { @out.strokes.swap_remove(piece) }
}

fn Reading.delete_vertex(edit self, vertex: VertexId) {
  if @asked_to_join.has(vertex) { return }
  @mind_doubts(@strokes_at(vertex))
  for crease in @known_creases() {
    is_elsewhere =
      @laid.has(crease) or not (@reaches(crease, vertex) or @laid_by(crease).is_empty())
    if @is_end(crease, vertex) and not is_elsewhere { @delete_crease(crease) }
  }

  if not @now.dots.has(vertex) { return }
  @mind_vertex(vertex, [:moved, :joined])
  for id in @now.lines_at(vertex) {
    for crease in @known_as(@now.lines[id]) {
      @mind_crease(crease, [:added, :moved, :committed, :redrawn, :assigned])

      // A crease that ends here goes whole.
      if @laid.has(crease) or @joints(crease).has(vertex) { continue }
      for piece in @pieces(crease) { @out.strokes.swap_remove(piece) }
    }
  }

  @out.strokes.retain((_, stroke) => not stroke.ends_at(vertex))
  @out.dots.swap_remove(vertex)
}

// The two strokes at the vertex become the one with the lower id, if they're in a straight line.
fn Reading.join(edit self, vertex: VertexId) {
  at = @out.dots.get(vertex) else return
  @asked_to_join.add(vertex)
  ids = @strokes_at(vertex)
  ends = ids.map(id => if @out.strokes[id].from == vertex {
    @out.strokes[id].to
  } else {
    @out.strokes[id].from
  })

  if not (ends is [from, to] and touches(at, @out.dots[from], @out.dots[to])) {
    return @note_mistake(:cannot_join(CannotJoin { vertex, at, count: ids.size }))
  }

  if @out.mistake is none {
    @mind_join(vertex, ids)
    for (taker, giver) in [(ids[0], ids[1]), (ids[1], ids[0])] { @mind_half_done(taker, giver) }
  }

  if ids.any(id => @out.strokes[id].fold is :mountain)
      and ids.any(id => @out.strokes[id].fold is :valley) {
    far = @out.dots[ends[1]]
    return @note_mistake(:mixed_folds(Place {
      at: Point { x: (at.x + far.x) / 2, y: (at.y + far.y) / 2 },
    }))
  }

  is_new = @out.strokes[ids[0]].is_new
  @lay(ids, ends[0], ends[1])
  @out.strokes[ids[0]].is_new = is_new
  @out.dots.swap_remove(vertex)
  @out.joined_at.push(vertex)
}

fn touches(point: Point, a: Point, b: Point) -> Bool {
  squared_distance(point, a) + squared_distance(point, b) < squared_distance(a, b)
    and F64(turn(a, b, point).abs()) / distance(a, b) <= 100.0
}

// A join conflicts with work on any of either crease, and always with work on the pieces
// themselves.
fn Reading.mind_join(edit self, vertex: VertexId, ids: [CreaseId]) {
  events: List<Event> = [:added, :moved, :committed, :redrawn, :assigned]
  @mind_vertex(vertex, [:moved])
  var doubts = ids.flat_map(id => @doubts.get(id) else [])
  for id in ids {
    line = @now.lines.get(id) else continue
    for crease in @known_as(line) {
      doubts.append(@joins_in_the_way(crease) + @splits_of(crease))
      joins = @family(crease).flat_map(kin => @joins_of(kin))
      certain = @out.conflicts.size
      @mind_work(crease, events)
      if joins.any(join => @hides_work(join)) { @out.conflicts.append(@all_merges(crease)) }
      @excuse_if_partly_joined(crease, certain)
      @mind(:crease(crease), line.marks, events)
    }
  }

  for id in ids { @doubts[id] = doubts }
}

// Whatever one stroke gets from the other has to reach all of each crease that it has any of.
fn Reading.mind_half_done(edit self, taker: CreaseId, giver: CreaseId) {
  (had, given) = (@out.strokes[taker], @out.strokes[giver])
  gets_fold = had.fold is :unassigned and given.fold is not :unassigned
  gets_commit = given.is_committed and not had.is_committed
  if not (gets_fold or gets_commit) { return }

  parts = @now.lines.keys().filter(id => (@out.laid_as.get(id) else id) == taker)
  for crease in parts.flat_map(id => @known_as(@now.lines[id])) {
    // If it has been joined in part, all that it was joined to may be taken for it.
    kin = @kin(crease)
    if kin.any(id => @is_partly_joined(id)) {
      @out.excuses.append(kin.flat_map(id => @splits_of(id)))
    }

    for piece in @pieces(crease).map(id => @out.laid_as.get(id) else id) {
      rest = @out.strokes.get(piece) else continue
      if piece != taker
          and ((gets_fold and rest.fold != given.fold) or (gets_commit and not rest.is_committed)) {
        @out.conflicts.append(@splits_of(crease))
      }
    }
  }
}

fn Reading.splits_of(self, crease: CreaseId) -> List<Conflict> {
  splits = @family(crease).flat_map(line => line.splits).filter(it => it.revision > @base)
  splits.flat_map(split => {
    marks = (@now.dots.get(split.vertex) else @now.past_dots[split.vertex]).marks
    marks.filter(it => it.revision == split.revision).map(it => Conflict {
      item: :vertex(split.vertex),
      event: :joined,
      revision: it.revision,
      author: it.author,
    })
  })
}

fn Reading.mind_doubts(edit self, ids: [CreaseId]) {
  if @out.mistake is none {
    @out.conflicts.append(ids.flat_map(id => @doubts.get(id) else []))
  }
}

fn Reading.strokes_at(self, vertex: VertexId) -> List<CreaseId> {
  @out.strokes.keys().filter(id => @out.strokes[id].ends_at(vertex)).sorted_by(id => Int(id))
}

// Each split crease that the author knows to end at the vertex follows it, in one piece.
fn Reading.straighten_from(edit self, vertex: VertexId) {
  for first in @now.lines_at(vertex) {
    known = @known_as(@now.lines[first])
    if not (@out.strokes.has(first) or @doubts.has(first))
        or known.any(crease => @laid.has(crease))
        or known.all(crease => @joints(crease).is_empty())
        or not known.any(crease => @knows_end(crease, vertex)) {
      continue
    }

    for crease in known {
      @mind_crease(crease, [:deleted, :moved, :committed, :redrawn, :assigned])
    }

    if @followed.has(first) { continue }
    (run, end) = @follow(first, vertex, known)
    if run.size > 1 and run.any(id => @doubts.has(id)) {
      @mind_doubts(run)
    } else if run.size > 1 {
      @lay(run, vertex, end)
      @out.straightened.push(run)
    }
  }
}

// Goes along the crease from a dragged end, as straight as it can, and as far as it goes or to
// another such end. Returns the pieces, and where it stopped.
fn Reading.follow(
  edit self,
  first: CreaseId,
  start: VertexId,
  known: [CreaseId],
) -> (List<CreaseId>, VertexId) {
  pieces = @pieces(known[0]).filter(id => @out.strokes.has(id) or @doubts.has(id))
  var run: List<CreaseId> = [first], behind = start, end = @now.lines[first].far_end(start)
  @followed.add(first)
  while not (@dragged.has(end) and known.any(crease => @knows_end(crease, end))) {
    ahead = @now.lines_at(end).filter(id => {
      pieces.has(id) and not @followed.has(id) and not @now.lines[id].ends_at(start)
    })

    next = ahead.min_by(id => @now.cosine(behind, end, @now.lines[id].far_end(end))) else break
    @followed.add(next)
    run.push(next)
    behind = end
    end = @now.lines[next].far_end(end)
  }

  (run, end)
}

// It's -1 if the three vertices are in a line.
fn Replica.cosine(self, from: VertexId, joint: VertexId, to: VertexId) -> F64 {
  [a, b, c] = [from, joint, to].map(id => @dots[id].at) else never
  F64((a.x - b.x) * (c.x - b.x) + (a.y - b.y) * (c.y - b.y)) / (distance(a, b) * distance(c, b))
}

// Replaces the pieces with one stroke.
fn Reading.lay(edit self, pieces: [CreaseId], from: VertexId, to: VertexId) {
  is_committed = pieces.any(piece => @out.strokes[piece].is_committed)
  folds = pieces.map(piece => @out.strokes[piece].fold)
  if folds.has(:mountain) and folds.has(:valley) {
    if @out.mistake is none or not @out.mixed.is_empty() { @out.mixed.extend(pieces) }
    @note_mistake(:mixed_folds(Place { at: @now.dots[@now.lines[pieces[0]].from].at }))
  }

  fold = folds.first_where(it => it is not :unassigned) else :unassigned
  for _, edit laid_as in @out.laid_as {
    if pieces.has(laid_as) { laid_as = pieces[0] }
  }

  for piece in pieces {
    @out.strokes.swap_remove(piece)
    @out.laid_as[piece] = pieces[0]
  }

  @out.strokes[pieces[0]] = Stroke { from, to, is_committed, fold }
}

// ## What an operation names
// An earlier operation of the same edit may have deleted it.

fn Reading.has_strokes(edit self, pieces: [CreaseId]) -> Bool {
  @mind_doubts(pieces)
  gone = pieces.first_where(piece => not @out.strokes.has(piece)) else return true
  @note_mistake(:unknown(Subject { item: :crease(gone) }))
  false
}

fn Reading.place_ends(edit self, from: Anchor, to: Anchor) -> (VertexId, VertexId)? {
  ends = (try @place(from), try @place(to))
  if ends.0 != ends.1 { return ends }
  @note_mistake(:zero_length(Place { at: @out.dots[ends.0] }))
  none
}

fn Reading.place(edit self, anchor: Anchor) -> VertexId? {
  match anchor {
    :vertex(vertex) => {
      if @out.dots.has(vertex) { return vertex }
      @note_mistake(:unknown(Subject { item: :vertex(vertex) }))
      none
    }
    :at(point) => {
      at = onto_edge(point)
      near = @out.dots.keys().filter(id => distance(@out.dots[id], at) <= 100.0)
      if near.min_by(id => Int(id)) is some(oldest) { return oldest }
      vertex = VertexId(@new_id())
      @out.dots[vertex] = at
      vertex
    }
  }
}

fn Reading.note_mistake(edit self, problem: Problem) { @out.mistake = @out.mistake else problem }

fn Reading.new_id(edit self) -> Int {
  @next_id += 1
  @next_id
}

fn onto_edge(point: Point) -> Point {
  [x, y] = [point.x, point.y].map(it => match it {
    0..=100 => 0
    999_999_900..=1_000_000_000 => 1_000_000_000
    else => it
  }) else never

  Point { x, y }
}
