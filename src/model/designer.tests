// Makes up operations for the random sessions. The rare seeds only play the sessions that they were
// kept for while these draw their numbers in the same order.
import random
import ../geometry { Coordinate, Point }
import ../helpers { assign, commit, delete_crease, delete_vertex, dot, join_at, line_between }
import ../ids { CreaseId }
import ../operations { AddCrease, Anchor, MoveCrease, MoveVertex, Op }
import ../pattern { Fold }
import ./client { Line, Replica }

// With a small spacing or some jitter, things are about as far apart as the snap distance.
pub table Style  | spacing: Int | jitter: Int {
  exact          | 166_666_667  | 0
  nearly_aligned | 166_666_667  | 250
  crowded        | 150          | 60
  reworked       | 166_666_667  | 0
}

// What designers use, beyond drawing, moving, deleting and committing.
pub table Features | has_folds: Bool | has_joins: Bool {
  plain            | false           | false
  folds            | true            | false
  joins            | false           | true
  folds_and_joins  | true            | true
}

pub data Designer { rng: random.Rng, style: Style, features: Features }

pub fn Designer.new(style: Style, features: Features, seed: u32) -> Designer {
  Designer { rng: random.new(seed), style, features }
}

// Points are on a grid of 7 by 7, so that they often line up, and may be off by the style's jitter.
fn Designer.coordinate(edit self) -> Int {
  min(@rng.below(7) * @style.spacing + @rng.below(@style.jitter + 1), 1_000_000_000)
}

fn Designer.point(edit self) -> Point { Point { x: @coordinate(), y: @coordinate() } }

fn Designer.anchor(edit self, seen: Replica) -> Anchor {
  if @rng.below(2) == 0 and @rng.choice(seen.dots.keys()) is some(id) { return :vertex(id) }
  :at(@point())
}

pub fn Designer.op(edit self, seen: Replica) -> Op {
  edge_to_edge = if @rng.below(2) == 0 {
    line_between(
      :at(Point { x: 0, y: @coordinate() }),
      :at(Point { x: 1_000_000_000, y: @coordinate() }),
    )
  } else {
    line_between(
      :at(Point { x: @coordinate(), y: 0 }),
      :at(Point { x: @coordinate(), y: 1_000_000_000 }),
    )
  }

  vertex = @rng.choice(seen.dots.keys()) else return edge_to_edge
  crease = @rng.choice(seen.lines.keys()) else return edge_to_edge
  if @style is :reworked { return @rework(seen, crease) }
  match @rng.below(14) {
    0 => dot(@point())
    1 => :move_vertex(MoveVertex { vertex, to: @point() })
    2 => delete_vertex(vertex)
    3 => line_between(@anchor(seen), @anchor(seen))
    4 => :move_crease(MoveCrease { crease, from: @anchor(seen), to: @anchor(seen) })
    5 => delete_crease(crease)
    6 => commit([crease])
    7 | 8 =>
      commit(seen.lines.keys().filter(id => seen.lines[id].stroke() == seen.lines[crease].stroke()))
    9 | 10 => @slide(seen, seen.lines[crease])
    11 => line_between(:at(seen.dots[seen.lines[crease].to].at), :vertex(seen.lines[crease].from))
    else => edge_to_edge
  }
}

// Returns the operation, or one that uses the designer's features in its place.
pub fn Designer.vary(edit self, op: Op, seen: Replica) -> Op {
  @with_joins(@with_folds(op, seen), seen)
}

// Returns the operation as it is, unless this designer uses folds. Then it may be an assignment
// instead, and a line may have a fold.
fn Designer.with_folds(edit self, op: Op, seen: Replica) -> Op {
  if not @features.has_folds { return op }
  fold = Fold.all[@rng.below(3)]
  if @rng.below(3) == 0 and @rng.choice(seen.lines.keys()) is some(id) { return assign([id], fold) }
  if op is :add_crease(add) and @rng.below(4) > 0 {
    :add_crease(AddCrease { ..add, fold })
  } else {
    op
  }
}

// Returns the operation as it is, unless this designer joins. Then it may be a join instead, mostly
// at a vertex with two creases, or a line that carries a crease on past its end.
fn Designer.with_joins(edit self, op: Op, seen: Replica) -> Op {
  if not @features.has_joins { return op }
  joints = seen.dots.keys().filter(id => seen.lines_at(id).size == 2)
  match @rng.below(16) {
    0..=4 => join_at(@rng.choice(joints) else return op)
    5 => join_at(@rng.choice(seen.dots.keys()) else return op)
    6 => {
      line = seen.lines[@rng.choice(seen.lines.keys()) else return op]
      (a, b) = (seen.dots[line.from].at, seen.dots[line.to].at)
      x = Coordinate.of(b.x + (b.x - a.x) / 4) else return op
      y = Coordinate.of(b.y + (b.y - a.y) / 4) else return op
      line_between(:vertex(line.to), :at(Point { x, y }))
    }
    else => op
  }
}

// Works on the creases that there are, so that they're split, laid and dragged over and over.
pub fn Designer.rework(edit self, seen: Replica, crease: CreaseId) -> Op {
  line = seen.lines[crease]
  middle = seen.middle(line)
  match @rng.below(14) {
    0..=3 => dot(middle)
    4 => :move_crease(MoveCrease { crease, from: :vertex(line.to), to: :vertex(line.from) })
    5 => :move_crease(MoveCrease { crease, from: :vertex(line.from), to: @anchor(seen) })
    6 => :move_crease(MoveCrease { crease, from: @anchor(seen), to: @anchor(seen) })
    7 => :move_vertex(MoveVertex { vertex: line.to, to: middle })
    8 => commit([crease])
    9 => if @rng.below(2) == 0 { delete_crease(crease) } else { delete_vertex(line.to) }
    else => @slide(seen, line)
  }
}

// Reworks a crease too, but more often draws over it, commits it or cuts a piece off.
pub fn Designer.meddle(edit self, seen: Replica) -> Op {
  crease = @rng.choice(seen.lines.keys()) else panic("there's no crease")
  line = seen.lines[crease]
  match @rng.below(12) {
    0..=2 => dot(seen.middle(line))
    3 => line_between(:vertex(line.from), :at(seen.middle(line)))
    4 => line_between(:vertex(line.to), :vertex(line.from))
    5 => commit([crease])
    6 if seen.lines.size > 1 => if @rng.below(2) == 0 {
      delete_crease(crease)
    } else {
      delete_vertex(line.from)
    }
    else => @rework(seen, crease)
  }
}

// Drags an end of the line. One that's on the sheet's edge stays there, so it still folds flat.
pub fn Designer.slide(edit self, seen: Replica, line: Line) -> Op {
  vertex = if @rng.below(2) == 0 { line.from } else { line.to }
  at = seen.dots[vertex].at
  to = if at.x == 0 or at.x == 1_000_000_000 {
    Point { x: at.x, y: @coordinate() }
  } else {
    Point { x: @coordinate(), y: at.y }
  }

  :move_vertex(MoveVertex { vertex, to })
}
