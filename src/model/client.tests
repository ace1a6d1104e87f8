// The random model's copy of the pattern, which remembers who did what to each part of it.
import ../geometry { Point }
import ../ids { CreaseId, VertexId }
import ../pattern { Change, Fold, Link }
import ../problem { Event }

// Who did what to a vertex or a line, and in which revision.
pub data Mark { author: Text, revision: Int, event: Event }
pub data Dot { at: Point, marks: List<Mark> }

// When a line was drawn or laid between two vertices, and when it was split at one. `drew` is
// the id that it was drawn with.
pub data Laying { author: Text, revision: Int, ends: List<VertexId>, drew: CreaseId? = none }
pub data Joint { revision: Int, vertex: VertexId }

// A drag or a join that made several lines one. It has the lineage of each, and the ids that other
// lines still came from.
pub data Merger { mark: Mark, lineages: List<List<CreaseId>>, left_out: List<CreaseId> }

// `lineage` goes from the crease that was first drawn, through its pieces, to this one. A piece
// inherits the other lists too.
pub data Line {
  from: VertexId,
  to: VertexId,
  is_committed: Bool,
  lineage: List<CreaseId>,
  marks: List<Mark>,
  layings: List<Laying>,
  splits: List<Joint> = [],
  mergers: List<Merger> = [],
  joins: List<Merger> = [],
  is_merging: Bool = false,
  fold: Fold = :unassigned,
}

pub fn Line.stroke(self) -> CreaseId { @lineage[0] }

pub fn Line.far_end(self, vertex: VertexId) -> VertexId {
  if @from == vertex { @to } else { @from }
}

pub fn Line.ends_at(self, vertex: VertexId) -> Bool { @from == vertex or @to == vertex }

// `past` and `past_dots` have what's gone.
pub data Replica {
  dots: Map<VertexId, Dot> = Map(),
  lines: Map<CreaseId, Line> = Map(),
  past: Map<CreaseId, Line> = Map(),
  past_dots: Map<VertexId, Dot> = Map(),
}

// Returns the marks of the work that the change undid or approved, which its author has to have
// seen. It goes by what happens to each line, whichever operation did that.
fn Replica.follow(edit self, change: Change, author: Str, revision: Int) -> List<Mark> {
  added = Mark { author, revision, event: :added }
  moved = Mark { ..added, event: :moved }
  match change {
    :vertex_added(placed) => @dots[placed.vertex] = Dot { at: placed.at, marks: [added] }
    :vertex_moved(placed) => {
      marks = @dots[placed.vertex].marks
      @dots[placed.vertex] = Dot { at: placed.at, marks: marks + [moved] }
      dragged = @lines_at(placed.vertex)
      for id in dragged { @lines[id].marks.push(moved) }

      // Anyone may drag a draft, but a commit or an assignment is of a line where it lies.
      return marks.filter(it => it.event is not :joined)
        + dragged.flat_map(id => @lines[id].marks.filter(it => it.event is :committed | :assigned))
    }
    :vertex_deleted(deleted) => {
      gone = @dots.swap_remove(deleted.vertex) else panic("no vertex")
      @past_dots[deleted.vertex] = Dot {
        ..gone,
        marks: gone.marks + [Mark { ..added, event: :deleted }],
      }

      return gone.marks
    }
    :crease_added(link) => {
      @lines[link.crease] = Line {
        from: link.from,
        to: link.to,
        is_committed: false,
        lineage: [link.crease],
        marks: [added],
        layings: [Laying { author, revision, ends: [link.from, link.to], drew: link.crease }],
      }
    }
    :crease_moved(link) => {
      line = @lines[link.crease]
      @lines[link.crease] = Line {
        ..line,
        from: link.from,
        to: link.to,
        marks: line.marks + [moved],
        layings: line.layings
          + if line.is_merging {
            []
          } else {
            [Laying { author, revision, ends: [link.from, link.to] }]
          },
        is_merging: false,
      }

      return line.marks
    }
    :crease_committed(committed) => {
      line = @lines[committed.crease]
      marks = line.marks + [Mark { ..added, event: :committed }]
      @lines[committed.crease] = Line { ..line, is_committed: true, marks }
      return line.marks.filter(it => it.event is not :redrawn | :assigned)
    }
    :crease_assigned(assigned) => {
      edit line = @lines[assigned.crease]
      was = replace(edit line.fold, assigned.fold)
      expect was != assigned.fold
      if line.layings.any(laying => laying.revision == revision)
          and not line.mergers.any(it => it.mark.revision == revision) {
        line.marks.push(Mark { ..added, event: :assigned })
      }

      if was is not :unassigned { return line.marks.filter(it => it.event is :assigned) }
    }
    :crease_split(split) => {
      line = @remove(split.crease)
      joints = split.pieces[1..].map(piece => Joint { revision, vertex: piece.from })
      for joint in joints {
        @dots[joint.vertex].marks.push(Mark { ..added, event: :joined })
      }

      for piece in split.pieces {
        @lines[piece.crease] = Line {
          ..line,
          from: piece.from,
          to: piece.to,
          lineage: line.lineage + [piece.crease],
          splits: line.splits + joints,
        }
      }
    }
    :crease_deleted(deleted) => {
      line = @remove(deleted.crease)
      if not line.is_merging {
        @past[deleted.crease].marks.push(Mark { ..added, event: :deleted })
      }

      // A line that's drawn where there already is one lives on in that one.
      if line.marks.has(added) {
        for id in @lines_at(line.from).filter(id => @lines[id].ends_at(line.to)) {
          @lines[id].marks.push(Mark { ..added, event: :redrawn })
          if line.fold is not :unassigned {
            @lines[id].marks.push(Mark { ..added, event: :assigned })
          }
        }
      }

      return line.marks
    }
  }

  []
}

// Returns the marks of the work that a revision undid or approved. A join's changes are found by
// its vertex, which is deleted last. It doesn't matter to a join who had once drawn through that.
pub fn Replica.follow_all(
  edit self,
  changes: [Change],
  joined_at: [VertexId],
  author: Str,
  revision: Int,
) -> List<Mark> {
  starts = joined_at.map(vertex => {
    end = changes.find_where(it => it is :vertex_deleted(deleted) and deleted.vertex == vertex)
      else panic("the vertex is still there")
    changes[..end].find_last_where(it => it is :crease_deleted(_)) else panic("both creases are")
  })

  var undone = List<Mark>()
  for index, change in changes {
    if starts.has(index) {
      [:crease_deleted(gone), :crease_moved(kept), ..] =
        changes[index..] else panic("no crease is kept")
      undone.append(@join(gone.crease, kept, author, revision))
    } else if not starts.has(index - 1) {
      is_join = change is :vertex_deleted(deleted) and joined_at.has(deleted.vertex)
      marks = @follow(change, author, revision)
      undone.append(marks.filter(it => not (is_join and it.event is :joined)))
    }
  }

  undone
}

// A commit or an assignment is work on all of each crease that it names, whether or not that
// changes anything. Call it before the changes.
pub fn Replica.approve(edit self, creases: [CreaseId], mark: Mark) {
  for id in @lines.keys() {
    if creases.any(crease => @lines[id].lineage.has(crease)) { @lines[id].marks.push(mark) }
  }
}

// Makes these pieces one line, which is how a split crease follows its end. Call it before the
// changes, which say that one of them was moved and the rest deleted.
pub fn Replica.merge(edit self, pieces: [CreaseId], author: Str, revision: Int) {
  merger = @unite(pieces, author, revision)
  for id in pieces {
    @lines[id].mergers.push(merger)
    @lines[id].is_merging = true
  }
}

// Follows the two changes that begin a join, and returns the marks of the work on both lines.
fn Replica.join(edit self, gone: CreaseId, kept: Link, author: Str, revision: Int) -> List<Mark> {
  merger = @unite([kept.crease, gone], author, revision)
  (line, other) = (@lines[kept.crease], @lines[gone])
  for id in [kept.crease, gone] {
    edit half = @lines[id]
    half.joins.push(merger)

    // If the halves differ, some of the sheet gets a fold or a commit from this join.
    if line.fold != other.fold { half.marks.push(Mark { author, revision, event: :assigned }) }
    if line.is_committed != other.is_committed {
      half.marks.push(Mark { author, revision, event: :committed })
    }
  }

  _ = @remove(gone)
  @lines[kept.crease] = Line { ..@lines[kept.crease], from: kept.from, to: kept.to }
  line.marks
}

// Gives each piece the past of them all.
fn Replica.unite(edit self, pieces: [CreaseId], author: Str, revision: Int) -> Merger {
  lines = pieces.map(id => @lines[id])
  others = @lines.filter_map((id, line) => if pieces.has(id) { none } else { line })
  merger = Merger {
    mark: Mark { author, revision, event: :moved },
    lineages: lines.map(line => line.lineage),
    left_out: others.flat_map(line => line.lineage),
  }

  for id in pieces {
    @lines[id] = Line {
      ..@lines[id],
      lineage: Set.of(lines.flat_map(line => line.lineage)).keys(),
      marks: Set.of(lines.flat_map(line => line.marks)).keys(),
      layings: Set.of(lines.flat_map(line => line.layings)).keys(),
      splits: Set.of(lines.flat_map(line => line.splits)).keys(),
      mergers: Set.of(lines.flat_map(line => line.mergers)).keys(),
      joins: Set.of(lines.flat_map(line => line.joins)).keys(),
    }
  }

  merger
}

fn Replica.remove(edit self, id: CreaseId) -> Line {
  line = @lines.swap_remove(id) else panic("no crease")
  @past[id] = line
  line
}

pub fn Replica.lines_at(self, vertex: VertexId) -> List<CreaseId> {
  @lines.keys().filter(id => @lines[id].ends_at(vertex)).sorted_by(id => Int(id))
}

pub fn Replica.middle(self, line: Line) -> Point {
  (a, b) = (@dots[line.from].at, @dots[line.to].at)
  Point { x: (a.x + b.x) / 2, y: (a.y + b.y) / 2 }
}

// ## Plain geometry

pub fn turn(a: Point, b: Point, c: Point) -> Int {
  (b.x - a.x) * (c.y - a.y) - (b.y - a.y) * (c.x - a.x)
}

// Whether the line from a to b crosses the one from c to d, and doesn't just touch it.
pub fn do_cross(a: Point, b: Point, c: Point, d: Point) -> Bool {
  turn(a, b, c).sign() * turn(a, b, d).sign() < 0
    and turn(c, d, a).sign() * turn(c, d, b).sign() < 0
}

pub fn squared_distance(a: Point, b: Point) -> Int { (a.x - b.x).pow(2) + (a.y - b.y).pow(2) }

pub fn distance(a: Point, b: Point) -> F64 { F64(squared_distance(a, b)).sqrt() }
