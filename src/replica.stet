// A client's copy of the pattern, and what README.md says that each change does to it. Only claims
// use this, and it shares no code with Pattern.apply.
import ./geometry { Point }
import ./ids { CreaseId, VertexId }
import ./pattern { Change, Fold, Link, Pattern }

pub data Line { from: VertexId, to: VertexId, is_committed: Bool, fold: Fold }

pub spec data Replica { vertices: SpecMap<VertexId, Point>, lines: SpecMap<CreaseId, Line> }

// Whether the copy has just what a snapshot of the pattern would.
pub spec fn Replica.shows(self, pattern: Pattern) -> Bool {
  (every id: VertexId { @vertices.get(id) == pattern.vertices.row(id) })
    and every id: CreaseId { @lines.get(id) == line_in(pattern, id) }
}

pub spec fn line_in(pattern: Pattern, id: CreaseId) -> Line? {
  crease = try pattern.creases.row(id)
  Line {
    from: crease.from.vertex,
    to: crease.to.vertex,
    is_committed: crease.is_committed,
    fold: crease.fold,
  }
}

// Whether the changes turn any copy of one pattern into a copy of the other.
pub spec fn leads_to(before: Pattern, changes: [Change], after: Pattern) -> Bool {
  every replica: Replica {
    if replica.shows(before) { replica.after_all(changes).shows(after) }
  }
}

pub spec fn Replica.after_all(self, changes: [Change]) -> Replica {
  last = changes.last() else return self
  @after_all(changes[..changes.size - 1]).after(last)
}

pub spec fn Replica.after(self, change: Change) -> Replica {
  match change {
    :vertex_added(placed) | :vertex_moved(placed) => Replica {
      ..self,
      vertices: @vertices.with_entry(placed.vertex, placed.at),
    }
    :vertex_deleted(subject) => Replica { ..self, vertices: @vertices.without(subject.vertex) }
    :crease_added(link) => @with_line(link, false, :unassigned)
    :crease_moved(link) => @with_line(link, @is_committed(link.crease), @fold(link.crease))
    :crease_committed(subject) => {
      line = @lines.get(subject.crease) else return self
      Replica {
        ..self,
        lines: @lines.with_entry(subject.crease, Line { ..line, is_committed: true }),
      }
    }
    :crease_split(split) => @without_line(split.crease)
      .with_lines(split.pieces, @is_committed(split.crease), @fold(split.crease))
    :crease_deleted(subject) => @without_line(subject.crease)
    :crease_assigned(assigned) => {
      line = @lines.get(assigned.crease) else return self
      Replica {
        ..self,
        lines: @lines.with_entry(assigned.crease, Line { ..line, fold: assigned.fold }),
      }
    }
  }
}

pub spec fn Replica.is_committed(self, id: CreaseId) -> Bool {
  @lines.get(id)?.is_committed else false
}

pub spec fn Replica.fold(self, id: CreaseId) -> Fold { @lines.get(id)?.fold else :unassigned }

pub spec fn Replica.without_line(self, id: CreaseId) -> Replica {
  Replica { ..self, lines: @lines.without(id) }
}

pub spec fn Replica.with_line(self, link: Link, is_committed: Bool, fold: Fold) -> Replica {
  line = Line { from: link.from, to: link.to, is_committed, fold }
  Replica { ..self, lines: @lines.with_entry(link.crease, line) }
}

pub spec fn Replica.with_lines(self, links: [Link], is_committed: Bool, fold: Fold) -> Replica {
  last = links.last() else return self
  @with_lines(links[..links.size - 1], is_committed, fold).with_line(last, is_committed, fold)
}
