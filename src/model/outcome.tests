// Checks that an edit did what expected.tests says that it should, or was refused for a good
// reason.
import ../geometry { Point }
import ../ids { CreaseId, VertexId }
import ../pattern { Fold }
import ../problem { Conflict, Problem }
import ./client { distance, do_cross, Mark, Replica, turn }
import ./expected { Expected, Stroke }
import ./rules { bearing, collides, gap, has_fair_counts, is_inside }

// ## An accepted edit

// Whether the point is on the stroke, or would be but for the bends that splitting leaves.
fn Expected.is_on(self, stroke: Stroke, point: Point, slack: F64 = 1000.0) -> Bool {
  (a, b) = (@dots[stroke.from], @dots[stroke.to])
  length = distance(a, b)
  F64(turn(a, b, point).abs()) <= slack * length
    and max(distance(a, point), distance(b, point)) <= length + slack
}

// The pattern is the expected one with its strokes split, and has nothing else.
pub fn expect_drawn(should: Expected, replica: Replica) {
  places = Map.of(replica.dots.keys(), id => (replica.dots[id].at, id))
  for id, at in should.dots {
    expect places.get(at) is some(found) and (found == id or Int(id) > 1_000_000)
  }

  var unexplained = Set.of(replica.lines.keys()), changed = List<Stroke>()
  for id, stroke in should.strokes {
    if replica.lines.get(id) is some(line)
        and (line.from, line.to, line.is_committed)
          == (stroke.from, stroke.to, stroke.is_committed) {
      unexplained.swap_remove(id)
      continue
    }

    // What's drawn over a committed crease adds nothing, so a new stroke may run along one.
    changed.push(stroke)
    along = replica.lines.keys().filter(piece => {
      line = replica.lines[piece]
      (line.is_committed == stroke.is_committed or stroke.is_new)
        and [line.from, line.to].all(end => should.is_on(stroke, replica.dots[end].at))
    })

    for piece in along {
      if replica.lines[piece].is_committed == stroke.is_committed { unexplained.swap_remove(piece) }
    }

    expect replica.connects(along, places[should.dots[stroke.from]], places[should.dots[stroke.to]])
  }

  expect unexplained.is_empty()
  placed = Set.of(should.dots.values())
  for at, _ in places {
    expect placed.has(at) or changed.count(stroke => should.is_on(stroke, at)) >= 2
  }
}

// Each line keeps the mountain or valley of the stroke that it's a piece of, and otherwise has that
// of any new stroke that covers it. Only on an exact grid is it certain which ones do.
pub fn expect_folds(should: Expected, replica: Replica, is_exact: Bool) {
  drawn = should.strokes.values().filter(stroke => stroke.is_new)
  for _, line in replica.lines {
    ends = [line.from, line.to].map(end => replica.dots[end].at)
    kept = line.lineage.filter_map(id => should.strokes.get(should.laid_as.get(id) else id)?.fold)
    near = drawn.filter(stroke => ends.all(end => should.is_on(stroke, end)))
    expect kept.has(line.fold) or near.any(stroke => stroke.fold == line.fold)

    over =
      near.filter(stroke => is_exact and ends.all(end => should.is_on(stroke, end, slack: 5.0)))
    expect (kept + over.map(it => it.fold)).all(fold => fold == line.fold or fold is :unassigned)
  }
}

fn Replica.connects(self, lines: [CreaseId], from: VertexId, to: VertexId) -> Bool {
  var reached: List<VertexId> = [from], done = 0
  while reached.get(done) is some(vertex) {
    for id in lines {
      if @lines[id].ends_at(vertex) { reached.push_unique(@lines[id].far_end(vertex)) }
    }

    done += 1
  }

  reached.has(to)
}

// ## A rejected edit

// Whether the expected pattern really has this problem. Where things are about as far apart as the
// snap distance, splitting can also cause one, so this is only asked of an exact grid.
fn Expected.has(self, problem: Problem) -> Bool {
  match problem {
    :too_close(place) => @dots.count((_, at) => distance(at, place.at) <= 100.0) > 1
    :overlap(place) => {
      existing = @strokes.values().filter(stroke => not stroke.is_new and @is_on(stroke, place.at))

      // A crossing adds a vertex, which can pinch two creases that leave at a very fine angle.
      vertices = @dots.values() + existing.flat_map(stroke => @crossings(stroke))
      vertices.any(at => at != place.at and existing.count(stroke => @is_on(stroke, at)) > 1)
    }
    :odd_creases(odd) =>
      is_inside(odd.at) and @bearings(odd.at).size == odd.count and odd.count % 2 == 1
    :unequal_angles(unequal) => is_inside(unequal.at) and gap(@bearings(unequal.at)) > 0.009
    :wrong_fold_count(wrong) => {
      folds = @rays(wrong.at).map(ray => ray.1)
      is_inside(wrong.at)
        and not has_fair_counts(folds)
        and wrong.mountains == folds.count(it => it is :mountain)
        and wrong.valleys == folds.count(it => it is :valley)
    }
    :paper_collides(collision) => {
      rays = @rays(collision.at)
      is_inside(collision.at) and has_fair_counts(rays.map(ray => ray.1)) and collides(rays)
    }
    :mixed_folds(place) => {
      there = @strokes.values().filter(stroke => @is_on(stroke, place.at))
      there.any(
        drawn => drawn.is_new and there.any(under => {
          [drawn.fold, under.fold].has(:mountain) and [drawn.fold, under.fold].has(:valley)
        })
      )
    }
    else => false
  }
}

// Returns where other strokes cross this one.
fn Expected.crossings(self, stroke: Stroke) -> List<Point> {
  (a, b) = (@dots[stroke.from], @dots[stroke.to])
  @strokes.filter_map((_, other) => {
    (c, d) = (@dots[other.from], @dots[other.to])
    if not do_cross(a, b, c, d) { return none }
    part = F64(turn(c, d, a)) / (F64(turn(c, d, a)) - F64(turn(c, d, b)))
    [x, y] = [(a.x, b.x), (a.y, b.y)].map(((from, to)) => {
      (F64(from) + part * F64(to - from)).round().to_int_clamped(0, 1_000_000_000)
    }) else never

    Point { x, y }
  })
}

// Returns the directions in which committed strokes leave the point.
fn Expected.bearings(self, at: Point) -> List<F64> { @rays(at).map(ray => ray.0) }

// The same, with their folds. An unassigned one has that of any line that's drawn over it there.
fn Expected.rays(self, at: Point) -> List<(F64, Fold)> {
  leaving = @strokes.values().filter(stroke => @is_on(stroke, at)).flat_map(stroke => {
    [@dots[stroke.from], @dots[stroke.to]]
      .filter(end => end != at)
      .map(end => (bearing(at, end), stroke))
  })

  leaving.filter(it => it.1.is_committed).map(((way, _)) => {
    along = leaving.filter(it => (it.0 - way).to_radians().cos() > 0.999_999_999)
    (way, along.map(it => it.1.fold).first_where(fold => fold is not :unassigned) else :unassigned)
  })
}

pub fn expect_fair(problem: Problem, should: Expected, before: Replica, is_exact: Bool) {
  if problem is :conflict(conflict) and should.excuses.has(conflict) { return }
  if not should.conflicts.is_empty() {
    expect problem is :conflict(conflict) and should.conflicts.has(conflict)
  } else if should.mistake is some(:unknown(_)) {
    expect problem is :unknown(_)
  } else if not should.mixed.is_empty() {
    expect problem is :mixed_folds(place)
      and should.mixed.any(id => { before.middle(before.lines[id]) == place.at })
  } else if should.mistake is some(mistake) {
    expect problem == mistake
  } else {
    expect problem is :too_close(_) | :overlap(_) | :odd_creases(_) | :unequal_angles(_)
      or problem is :mixed_folds(_) | :wrong_fold_count(_) | :paper_collides(_)
    expect should.has(problem) or not is_exact
  }
}

// A conflict tells of something that was really done to the crease.
pub fn expect_true(conflict: Conflict, replica: Replica) {
  :crease(id) = conflict.item else return
  stroke = (replica.lines.get(id) else replica.past[id]).stroke()
  mark = Mark { author: conflict.author, revision: conflict.revision, event: conflict.event }
  expect (replica.lines.values() + replica.past.values()).any(
    line => line.lineage.has(stroke)
      and (line.marks.has(mark) or line.joins.any(it => it.mark == mark))
  )
}
