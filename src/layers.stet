// The conditions on the mountains and valleys at one vertex, whose angles already fold flat.
import ./angles { Direction, full_turn }
import ./pattern { Fold }

// A committed crease, as it leaves the vertex.
pub type Ray = (Direction, Fold)

// Sorts the rays around their vertex. No two different ones tie, so the creases' ids don't matter.
pub fn in_order(rays: [Ray]) -> List<Ray> {
  claim is_permutation(result, rays)
  claim every i in 1..result.size { result[i - 1].0 <= result[i].0 }

  rays.sorted_by(ray => (ray.0, Int(ray.1)))
}

pub proof fn has_one_order(one: [Ray], other: [Ray]) {
  require is_permutation(one, other), one.size <= Size.max_items(), other.size <= Size.max_items()
  claim in_order(one) == in_order(other)

  permutation_sorted(
    in_order(one),
    in_order(other),
    (a, b) => a.0 < b.0 or (a.0 == b.0 and Int(a.1) < Int(b.1)),
  )
}

pub type Verdict = flat | wrong_count(mountains: Size, valleys: Size) | collides

// The rays have to be in order.
pub fn judge(rays: [Ray], tolerance: Size) -> Verdict {
  claim (result is :flat) == fold_flat(rays, tolerance)
  claim if result is :wrong_count(mountains, valleys) {
    mountains == count(rays, :mountain) and valleys == count(rays, :valley)
  }

  claim (result is :wrong_count(_, _)) == not (rays.is_empty() or has_right_counts(rays))

  // A straight line can't turn from a mountain into a valley, and nothing else is wrong with one.
  claim if rays is [(_, one), (_, other)] {
    (result is :flat) == (one == other or one is :unassigned or other is :unassigned)
  }

  mountains = rays.count(ray => ray.1 is :mountain)
  valleys = rays.count(ray => ray.1 is :valley)
  if max(mountains, valleys) > rays.size / 2 + 1 { return :wrong_count(mountains, valleys) }
  if rays.is_empty() or rays.any(ray => ray.1 is :unassigned) { return :flat }
  if (mountains - valleys).abs() != 2 { return :wrong_count(mountains, valleys) }
  if fold_away(sectors(rays), tolerance) { :flat } else { :collides }
}

// The angle from one crease to the next, and the fold of the first.
type Sector = (Int, Fold)

fn sectors(rays: [Ray]) -> List<Sector> {
  claim result == sectors_of(rays)

  List.filled_by(rays.size, i => {
    next = if i + 1 < rays.size { rays[i + 1].0 } else { rays[0].0 + full_turn }
    (next - rays[i].0, rays[i].1)
  })
}

// Folds one angle away after another, and returns whether that gets down to two creases. An angle
// is known by the sector before it.
fn fold_away(take ring: List<Sector>, tolerance: Size) -> Bool {
  claim result == folds_away(old ring, tolerance)

  var at = 0
  while ring.size > 2 {
    // Each angle that's folded away is the first that can be, so what's left has the same answer.
    invariant 0 <= at <= ring.size
      and folds_away(ring, tolerance) == folds_away(old ring, tolerance)
    invariant every earlier in 0..at { not can_fold(ring, earlier, tolerance) }

    if at == ring.size { return false }
    (before, before_fold) = ring[at]
    (angle, first_fold) = ring[(at + 1) % ring.size]
    (after, second_fold) = ring[(at + 2) % ring.size]
    if first_fold == second_fold or angle > min(before, after) + tolerance {
      at += 1
      continue
    }

    spec unfolded = ring
    prove range_list(0, ring.size).find_where(i => can_fold(ring, i, tolerance)) == at
    wrapped = max(at + 3 - ring.size, 0)
    ring[at] = (before + after - angle, before_fold)
    ring.remove_range(at + 1, at + 3 - wrapped)
    ring.remove_range(0, wrapped)
    prove ring == folded(unfolded, at)

    // Of the angles that were passed over, only those near the new one need another look.
    at = max(at - wrapped - 2, 0)
  }

  true
}

// ## The rules

pub spec fn fold_flat(rays: [Ray], tolerance: Int) -> Bool {
  rays.is_empty()
    or (has_right_counts(rays)
      and (count(rays, :unassigned) > 0 or folds_away(sectors_of(rays), tolerance)))
}

// Maekawa's theorem. If some creases are unassigned, it has to be possible to meet it.
spec fn has_right_counts(rays: [Ray]) -> Bool {
  (mountains, valleys) = (count(rays, :mountain), count(rays, :valley))
  2 * mountains <= rays.size + 2
    and 2 * valleys <= rays.size + 2
    and (count(rays, :unassigned) > 0 or mountains == valleys + 2 or valleys == mountains + 2)
}

spec fn count(rays: [Ray], fold: Fold) -> Int { rays.count(ray => ray.1 == fold) }

spec fn sectors_of(rays: [Ray]) -> [Sector] {
  range_list(0, rays.size).map(i => {
    next = if i == rays.size - 1 { rays[0].0 + 360_000_000_000 } else { rays[i + 1].0 }
    (next - rays[i].0, rays[i].1)
  })
}

// Whether the paper stays out of its own way. Of the angles that can be folded away, the first is.
spec fn folds_away(ring: [Sector], tolerance: Int) -> Bool {
  decreases ring.size

  if ring.size <= 2 { return true }
  at = range_list(0, ring.size).find_where(i => can_fold(ring, i, tolerance)) else return false
  folds_away(folded(ring, at), tolerance)
}

// Whether the angle after this sector lies between a mountain and a valley, and is no larger than
// either neighbour, to within the tolerance.
spec fn can_fold(ring: [Sector], at: Int, tolerance: Int) -> Bool {
  (before, middle, after) = (around(ring, at), around(ring, at + 1), around(ring, at + 2))
  middle.1 != after.1 and middle.0 - before.0 <= tolerance and middle.0 - after.0 <= tolerance
}

// The angle's two creases go, and the three angles become the neighbours' sum less that one.
spec fn folded(ring: [Sector], at: Int) -> [Sector] {
  (before, middle, after) = (around(ring, at), around(ring, at + 1), around(ring, at + 2))
  ring[max(at + 3 - ring.size, 0)..at]
    + [(before.0 + after.0 - middle.0, before.1)]
    + ring[min(at + 3, ring.size)..]
}

// After the last sector comes the first again.
spec fn around(ring: [Sector], index: Int) -> Sector {
  ring.get(if index < ring.size { index } else { index - ring.size }) else (0, :unassigned)
}
