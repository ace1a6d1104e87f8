// What README.md says that an edit should do, however stale it is. This goes by the marks on the
// model's copy, and uses nothing of the server's news, rebasing or editor.
import ./client { distance, Joint, Line, Mark, Merger, Replica }
import ./editor { Anchor, Op }
import ./geometry { Point }
import ./ids { CreaseId, Item, VertexId }
import ./pattern { Fold }
import ./problem { Conflict, Event, Place, Problem, Subject }

pub data Stroke {
  from: VertexId,
  to: VertexId,
  is_committed: Bool,
  fold: Fold,
  is_new: Bool = false,
}

pub fn Stroke.ends_at(self, vertex: VertexId) -> Bool { @from == vertex or @to == vertex }

// The pattern as the operations leave it, before any crease is split. If there are conflicts, the
// author has to be told of one of them, and otherwise of the mistake, if there is one.
pub data Expected {
  dots: Map<VertexId, Point>,
  strokes: Map<CreaseId, Stroke>,
  conflicts: List<Conflict> = [],
  mistake: Problem? = none,
  straightened: List<List<CreaseId>> = [],
  laid_as: Map<CreaseId, CreaseId> = Map(),  // the stroke that each laid piece has become
  mixed: List<CreaseId> = [],                // pieces that can't be laid as one
}

// Of the copies at each revision, `seen` is the one at the base, and `now` is the latest. `laid`
// has the creases that the edit has moved so far, and the one stroke that each has become.
type Reading {
  author: Text,
  base: Int,
  copies: [Replica],
  seen: read Replica,
  now: read Replica,
  out: Expected,
  laid: Map<CreaseId, CreaseId> = Map(),
  dragged: Set<VertexId> = Set(),
  followed: Set<CreaseId> = Set(),
  next_id: Int = 1_000_000,
}

pub fn of(ops: [Op], author: Str, base: Int, copies: [Replica]) -> Expected {
  seen = copies[base]
  now = copies[copies.size - 1]
  out = Expected {
    dots: Map.of(now.dots.keys(), id => (id, now.dots[id].at)),
    strokes: Map.of(now.lines.keys(), id => {
      line = now.lines[id]
      (
        id,
        Stroke { from: line.from, to: line.to, is_committed: line.is_committed, fold: line.fold },
      )
    }),
  }

  var reading = Reading { author, base, copies, seen, now, out }
  for op in ops { reading.carry_out(op) }
  for vertex in copy reading.dragged { reading.straighten_from(vertex) }
  reading.out
}

// ## A crease as the author knows it

// Returns the line's ids in the base, or the id that it was drawn with if that was later.
fn Reading.known_as(self, line: Line) -> List<CreaseId> {
  known = line.lineage.filter(id => @seen.lines.has(id))
  if known.is_empty() { [line.stroke()] } else { known }
}

// Returns each crease that the author saw or has drawn since, if any of it is left.
fn Reading.known_creases(self) -> List<CreaseId> {
  creases = Set.of(@now.lines.values().flat_map(line => @known_as(line))).keys()
  creases.filter(id => @seen.lines.has(id) or @family(id)[0].marks[0].author == @author)
}

// Returns all that the crease has been, including the pieces that are gone.
fn Reading.family(self, crease: CreaseId) -> List<Line> {
  @now.lines.filter_map((_, line) => if line.lineage.has(crease) { line } else { none })
    + @now.past.filter_map((_, line) => if line.lineage.has(crease) { line } else { none })
}

fn Reading.pieces(self, crease: CreaseId) -> List<CreaseId> {
  if @laid.get(crease) is some(whole) { return [whole] }
  @now.lines.keys().filter(id => @now.lines[id].lineage.has(crease))
}

// Returns the vertices that the crease has been split at since the base.
fn Reading.joints(self, crease: CreaseId) -> List<VertexId> {
  splits = @family(crease).flat_map(line => line.splits)
  splits.filter(split => split.revision > @base).map(split => split.vertex)
}

// Whether the crease had this end in the base, or the author has given it that end since.
fn Reading.knows_end(self, crease: CreaseId, vertex: VertexId) -> Bool {
  if @seen.lines.get(crease) is some(line) {
    if line.ends_at(vertex) { return true }
  } else if @family(crease)[0].marks[0].author != @author {
    return false
  }

  @family(crease).flat_map(line => line.layings).any(laying => {
    laying.author == @author and laying.revision > @base and laying.ends.has(vertex)
  })
}

// The id of any crease that has been merged stands for all that it was merged with, ends and all.
fn Reading.is_end(self, crease: CreaseId, vertex: VertexId) -> Bool {
  @family(crease).flat_map(line => @known_as(line)).any(id => @knows_end(id, vertex))
}

fn Reading.reaches(self, crease: CreaseId, vertex: VertexId) -> Bool {
  @now.lines.any((_, line) => line.ends_at(vertex) and line.lineage.has(crease))
}

// Returns who has laid any of the crease since the base, or made it follow a drag straight.
fn Reading.laid_by(self, crease: CreaseId) -> List<Text> {
  @family(crease).flat_map(line => {
    drawn_in = line.marks[0].revision
    line.layings.filter(it => it.revision > max(@base, drawn_in)).map(it => it.author)
      + line.mergers.filter(it => it.mark.revision > @base).map(it => it.mark.author)
  })
}

// ## Conflicts

fn Reading.mind(edit self, item: Item, marks: [Mark], events: [Event], own_too: Bool = false) {
  for Mark { author, revision, event } in marks {
    if revision > @base and events.has(event) and (own_too or author != @author) {
      @out.conflicts.push(Conflict { item, event, revision, author })
    }
  }
}

fn Reading.mind_vertex(edit self, vertex: VertexId, events: [Event]) {
  found = @now.dots.get(vertex) else @now.past_dots[vertex]
  @mind(:vertex(vertex), found.marks, events, own_too: not @now.dots.has(vertex))
}

fn Reading.mind_crease(edit self, crease: CreaseId, events: [Event]) {
  marks = @family(crease).flat_map(line => line.marks)
  @mind(:crease(crease), marks, events)
  if @pieces(crease).is_empty() { @mind(:crease(crease), marks, [:deleted], own_too: true) }
  for merger in @family(crease).flat_map(line => line.mergers) {
    if @is_partial(merger) { @mind(:crease(crease), [merger.mark], events, own_too: true) }
  }
}

// Whether the drag joined creases that the author knows apart, and left some of one out.
fn Reading.is_partial(self, merger: Merger) -> Bool {
  known = merger.lineages.map(lineage => Set.of(lineage.filter(id => @seen.lines.has(id))))
  known.any(ids => ids != known[0]) and known.any(ids => merger.left_out.any(id => ids.has(id)))
}

// Returns the creases that have been joined in part, if the vertex is an end of any of them. It
// then counts as an end of them all.
fn Reading.partly_joined_at(self, vertex: VertexId) -> Set<CreaseId> {
  var joined = Set<CreaseId>()
  for lines in [@now.lines, @now.past] {
    for _, line in lines {
      if line.mergers.any(merger => @is_partial(merger)) { joined.extend(@known_as(line)) }
    }
  }

  if joined.any(crease => @knows_end(crease, vertex)) { joined } else { Set() }
}

fn Reading.mind_partly_joined(edit self, vertex: VertexId) {
  joined = @partly_joined_at(vertex)
  for crease in @now.lines_at(vertex).flat_map(id => @known_as(@now.lines[id])) {
    if joined.has(crease) {
      @mind_crease(crease, [:deleted, :moved, :committed, :redrawn, :assigned])
    }
  }
}

fn Reading.mind_drawn_over(edit self, vertex: VertexId) {
  for crease in @known_creases() {
    if @reaches(crease, vertex) or (@is_end(crease, vertex) and not @laid_by(crease).has(@author)) {
      @mind_crease(crease, [:redrawn])
    }
  }
}

// Someone's drag of the vertex is in the way of the same drag, unless it took whole creases along.
fn Reading.mind_end_pieces(edit self, vertex: VertexId) {
  joined = @partly_joined_at(vertex)
  for mark in @now.dots[vertex].marks.filter(it => it.event is :moved and it.revision > @base) {
    for line in @copies[mark.revision].lines.values().filter(it => it.ends_at(vertex)) {
      // The vertex has only landed on this one.
      if line.splits.has(Joint { revision: mark.revision, vertex }) { continue }
      for crease in @known_as(line) {
        if joined.has(crease) or (@is_end(crease, vertex) and @was_piece(line, mark.revision)) {
          @mind(:crease(crease), [mark], [:moved])
        }
      }
    }
  }
}

// Whether the line was less than a whole crease, before this revision split anything. It was if it
// had been cut off since it was last laid, or if there was more of the crease.
fn Reading.was_piece(self, line: Line, revision: Int) -> Bool {
  laid = line.layings.map(it => it.revision) + line.mergers.map(it => it.mark.revision)
  was_cut = line.splits.any(
    joint => @base < joint.revision < revision and laid.all(it => it <= joint.revision)
  )

  known = @known_as(line)
  kin = @copies[revision].lines.values().filter(it => known.any(id => it.lineage.has(id)))
  sources = kin.map(it => it.lineage.filter(id => @copies[revision - 1].lines.has(id)))
  was_cut or Set.of(sources).size > 1
}

fn Reading.mind_anchors(edit self, anchors: [Anchor]) {
  for anchor in anchors {
    if anchor is :vertex(vertex) and not @now.dots.has(vertex) { @mind_vertex(vertex, [:deleted]) }
  }
}

// ## Operations

fn Reading.carry_out(edit self, op: Op) {
  match op {
    :add_vertex(add) => _ = @place(:at(add.at))
    :move_vertex(move) => @move_vertex(move.vertex, onto_edge(move.to))
    :delete_vertex(delete) => @delete_vertex(delete.vertex)
    :add_crease(add) => {
      @mind_anchors([add.from, add.to])
      (from, to) = @place_ends(add.from, add.to) else return
      @out.strokes[CreaseId(@new_id())] = Stroke {
        from,
        to,
        is_committed: false,
        fold: add.fold else :unassigned,
        is_new: true,
      }
    }
    :move_crease(move) => {
      @mind_anchors([move.from, move.to])
      @mind_crease(move.crease, [:deleted, :moved, :committed, :redrawn, :assigned])
      pieces = @pieces(move.crease)
      if pieces.is_empty() or not @has_strokes(pieces) { return }
      (from, to) = @place_ends(move.from, move.to) else return
      @lay(pieces, from, to)
      for crease in @known_as(@now.lines[pieces[0]]) { @laid[crease] = pieces[0] }
    }
    :delete_crease(delete) => @delete_crease(delete.crease)
    :commit(commit) => for crease in commit.creases {
      @mind_crease(crease, [:deleted, :moved])
      pieces = @pieces(crease)
      if @has_strokes(pieces) {
        for piece in pieces { @out.strokes[piece].is_committed = true }
      }
    }
    :assign(assign) => for crease in assign.creases {
      @mind_crease(crease, [:deleted, :moved])
      pieces = @pieces(crease)
      if @has_strokes(pieces) {
        for piece in pieces { @out.strokes[piece].fold = assign.fold }
      }

      for piece in pieces.filter(id => @now.lines[id].fold != assign.fold) {
        @mind(:crease(crease), @now.lines[piece].marks, [:assigned])
      }
    }
    :join(_) => panic("the model's designers don't join yet")
  }
}

fn Reading.move_vertex(edit self, vertex: VertexId, to: Point) {
  if @now.dots.get(vertex)?.at == to {
    @mind_end_pieces(vertex)
  } else {
    @mind_vertex(vertex, [:deleted, :moved])
    @dragged.add(vertex)
    @mind_partly_joined(vertex)
    @mind_drawn_over(vertex)
    for id in @now.lines_at(vertex) {
      line = @now.lines[id]
      for crease in @known_as(line) {
        if line.is_committed { @mind_crease(crease, [:committed]) }
        @mind(:crease(crease), line.marks, [:assigned])
      }
    }
  }

  if @place(:vertex(vertex)) is not none { @out.dots[vertex] = to }
}

fn Reading.delete_crease(edit self, crease: CreaseId) {
  if @pieces(crease).is_empty() { return }
  @mind_crease(crease, [:moved, :committed, :redrawn, :assigned])
  for piece in @pieces(crease) { @out.strokes.swap_remove(piece) }
}

fn Reading.delete_vertex(edit self, vertex: VertexId) {
  for crease in @known_creases() {
    is_elsewhere =
      @laid.has(crease) or not (@reaches(crease, vertex) or @laid_by(crease).is_empty())
    if @is_end(crease, vertex) and not is_elsewhere { @delete_crease(crease) }
  }

  if not @now.dots.has(vertex) { return }
  @mind_vertex(vertex, [:moved, :joined])
  for id in @now.lines_at(vertex) {
    for crease in @known_as(@now.lines[id]) {
      @mind_crease(crease, [:added, :moved, :committed, :redrawn, :assigned])

      // A crease that ends here goes whole.
      if @laid.has(crease) or @joints(crease).has(vertex) { continue }
      for piece in @pieces(crease) { @out.strokes.swap_remove(piece) }
    }
  }

  @out.strokes.retain((_, stroke) => not stroke.ends_at(vertex))
  @out.dots.swap_remove(vertex)
}

// Each split crease that the author knows to end at the vertex follows it, in one piece.
fn Reading.straighten_from(edit self, vertex: VertexId) {
  for first in @now.lines_at(vertex) {
    known = @known_as(@now.lines[first])
    if not @out.strokes.has(first)
        or known.any(crease => @laid.has(crease))
        or known.all(crease => @joints(crease).is_empty())
        or not known.any(crease => @knows_end(crease, vertex)) {
      continue
    }

    for crease in known {
      @mind_crease(crease, [:deleted, :moved, :committed, :redrawn, :assigned])
    }

    if @followed.has(first) { continue }
    (run, end) = @follow(first, vertex, known)
    if run.size > 1 {
      @lay(run, vertex, end)
      @out.straightened.push(run)
    }
  }
}

// Goes along the crease from a dragged end, as straight as it can, and as far as it goes or to
// another such end. Returns the pieces, and where it stopped.
fn Reading.follow(
  edit self,
  first: CreaseId,
  start: VertexId,
  known: [CreaseId],
) -> (List<CreaseId>, VertexId) {
  pieces = @pieces(known[0]).filter(id => @out.strokes.has(id))
  var run: List<CreaseId> = [first], behind = start, end = @now.lines[first].far_end(start)
  @followed.add(first)
  while not (@dragged.has(end) and known.any(crease => @knows_end(crease, end))) {
    ahead = @now.lines_at(end).filter(id => {
      pieces.has(id) and not @followed.has(id) and not @now.lines[id].ends_at(start)
    })

    next = ahead.min_by(id => @now.cosine(behind, end, @now.lines[id].far_end(end))) else break
    @followed.add(next)
    run.push(next)
    behind = end
    end = @now.lines[next].far_end(end)
  }

  (run, end)
}

// It's -1 if the three vertices are in a line.
fn Replica.cosine(self, from: VertexId, joint: VertexId, to: VertexId) -> F64 {
  [a, b, c] = [from, joint, to].map(id => @dots[id].at) else never
  F64((a.x - b.x) * (c.x - b.x) + (a.y - b.y) * (c.y - b.y)) / (distance(a, b) * distance(c, b))
}

// Replaces the pieces with one stroke.
fn Reading.lay(edit self, pieces: [CreaseId], from: VertexId, to: VertexId) {
  is_committed = pieces.any(piece => @out.strokes[piece].is_committed)
  folds = pieces.map(piece => @out.strokes[piece].fold)
  if folds.has(:mountain) and folds.has(:valley) {
    @note_mistake(:mixed_folds(Place { at: @now.dots[@now.lines[pieces[0]].from].at }))
    @out.mixed.extend(pieces)
  }

  fold = folds.first_where(it => it is not :unassigned) else :unassigned
  for piece in pieces {
    @out.strokes.swap_remove(piece)
    @out.laid_as[piece] = pieces[0]
  }

  @out.strokes[pieces[0]] = Stroke { from, to, is_committed, fold }
}

// ## What an operation names
// An earlier operation of the same edit may have deleted it.

fn Reading.has_strokes(edit self, pieces: [CreaseId]) -> Bool {
  gone = pieces.first_where(piece => not @out.strokes.has(piece)) else return true
  @note_mistake(:unknown(Subject { item: :crease(gone) }))
  false
}

fn Reading.place_ends(edit self, from: Anchor, to: Anchor) -> (VertexId, VertexId)? {
  ends = (try @place(from), try @place(to))
  if ends.0 != ends.1 { return ends }
  @note_mistake(:zero_length(Place { at: @out.dots[ends.0] }))
  none
}

fn Reading.place(edit self, anchor: Anchor) -> VertexId? {
  match anchor {
    :vertex(vertex) => {
      if @out.dots.has(vertex) { return vertex }
      @note_mistake(:unknown(Subject { item: :vertex(vertex) }))
      none
    }
    :at(point) => {
      at = onto_edge(point)
      near = @out.dots.keys().filter(id => distance(@out.dots[id], at) <= 100.0)
      if near.min_by(id => Int(id)) is some(oldest) { return oldest }
      vertex = VertexId(@new_id())
      @out.dots[vertex] = at
      vertex
    }
  }
}

fn Reading.note_mistake(edit self, problem: Problem) { @out.mistake = @out.mistake else problem }

fn Reading.new_id(edit self) -> Int {
  @next_id += 1
  @next_id
}

fn onto_edge(point: Point) -> Point {
  [x, y] = [point.x, point.y].map(it => match it {
    0..=100 => 0
    999_999_900..=1_000_000_000 => 1_000_000_000
    else => it
  }) else never

  Point { x, y }
}
