// The random model's copy of the pattern, which remembers who did what to each part of it.
import ./geometry { Point }
import ./ids { CreaseId, VertexId }
import ./pattern { Change }
import ./problem { Event }

// Who did what to a vertex or a line, and in which revision.
pub data Mark { author: Text, revision: Int, event: Event }
pub data Dot { at: Point, marks: List<Mark> }

// `lineage` goes from the crease that was first drawn, through its pieces, to this one.
pub data Line {
  from: VertexId,
  to: VertexId,
  is_committed: Bool,
  lineage: List<CreaseId>,
  marks: List<Mark>,
}

pub fn Line.stroke(self) -> CreaseId { @lineage[0] }

pub fn Line.far_end(self, vertex: VertexId) -> VertexId {
  if @from == vertex { @to } else { @from }
}

pub fn Line.ends_at(self, vertex: VertexId) -> Bool { @from == vertex or @to == vertex }

// `past` has the lines that are gone.
pub data Replica {
  dots: Map<VertexId, Dot> = Map(),
  lines: Map<CreaseId, Line> = Map(),
  past: Map<CreaseId, Line> = Map(),
}

// Returns the marks of the work that the change undid or approved, which its author has to have
// seen. It goes by what happens to each line, whichever operation did that.
pub fn Replica.follow(edit self, change: Change, author: Str, revision: Int) -> List<Mark> {
  added = Mark { author, revision, event: :added }
  moved = Mark { ..added, event: :moved }
  match change {
    :vertex_added(placed) => @dots[placed.vertex] = Dot { at: placed.at, marks: [added] }
    :vertex_moved(placed) => {
      marks = @dots[placed.vertex].marks
      @dots[placed.vertex] = Dot { at: placed.at, marks: marks + [moved] }
      dragged = @lines_at(placed.vertex)
      for id in dragged { @lines[id].marks.push(moved) }

      // Anyone may drag a draft, but a commit approves a line where it lies.
      return marks + dragged.flat_map(id => @lines[id].marks.filter(it => it.event is :committed))
    }
    :vertex_deleted(deleted) =>
      return @dots.swap_remove(deleted.vertex)?.marks else panic("no vertex")
    :crease_added(link) => {
      @lines[link.crease] = Line {
        from: link.from,
        to: link.to,
        is_committed: false,
        lineage: [link.crease],
        marks: [added],
      }
    }
    :crease_moved(link) => {
      line = @lines[link.crease]
      @lines[link.crease] = Line {
        ..line,
        from: link.from,
        to: link.to,
        marks: line.marks + [moved],
      }

      return line.marks
    }
    :crease_committed(committed) => {
      line = @lines[committed.crease]
      marks = line.marks + [Mark { ..added, event: :committed }]
      @lines[committed.crease] = Line { ..line, is_committed: true, marks }
      return line.marks.filter(it => it.event is not :redrawn)
    }
    :crease_split(split) => {
      line = @remove(split.crease)
      for piece in split.pieces {
        @lines[piece.crease] = Line {
          ..line,
          from: piece.from,
          to: piece.to,
          lineage: line.lineage + [piece.crease],
        }
      }
    }
    :crease_deleted(deleted) => {
      line = @remove(deleted.crease)
      @past[deleted.crease].marks.push(Mark { ..added, event: :deleted })

      // A line that's drawn where there already is one lives on in that one.
      if line.marks.has(added) {
        for id in @lines_at(line.from).filter(id => @lines[id].ends_at(line.to)) {
          @lines[id].marks.push(Mark { ..added, event: :redrawn })
        }
      }

      return line.marks
    }
  }

  []
}

fn Replica.remove(edit self, id: CreaseId) -> Line {
  line = @lines.swap_remove(id) else panic("no crease")
  @past[id] = line
  line
}

pub fn Replica.lines_at(self, vertex: VertexId) -> List<CreaseId> {
  @lines.keys().filter(id => @lines[id].ends_at(vertex))
}

// ## Plain geometry

pub fn turn(a: Point, b: Point, c: Point) -> Int {
  (b.x - a.x) * (c.y - a.y) - (b.y - a.y) * (c.x - a.x)
}

pub fn squared_distance(a: Point, b: Point) -> Int { (a.x - b.x).pow(2) + (a.y - b.y).pow(2) }

pub fn distance(a: Point, b: Point) -> F64 { F64(squared_distance(a, b)).sqrt() }
