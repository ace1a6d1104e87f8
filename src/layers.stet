// The conditions on the mountains and valleys at one vertex, whose angles already fold flat.
import ./angles { Direction }
import ./pattern { Fold }

// A committed crease, as it leaves the vertex.
pub type Ray = (Direction, Fold)

// Sorts the rays around their vertex. No two different ones tie, so the creases' ids don't matter.
pub fn in_order(rays: [Ray]) -> List<Ray> { rays.sorted_by(ray => (ray.0, Int(ray.1))) }

pub type Verdict = flat | wrong_count(mountains: Size, valleys: Size)

pub fn judge(rays: [Ray]) -> Verdict {
  claim (result is :flat) == fold_flat(rays)
  claim if result is :wrong_count(mountains, valleys) {
    mountains == count(rays, :mountain) and valleys == count(rays, :valley)
  }

  mountains = rays.count(ray => ray.1 is :mountain)
  valleys = rays.count(ray => ray.1 is :valley)
  if max(mountains, valleys) > rays.size / 2 + 1 { return :wrong_count(mountains, valleys) }
  if rays.is_empty() or rays.any(ray => ray.1 is :unassigned) { return :flat }
  if (mountains - valleys).abs() != 2 { :wrong_count(mountains, valleys) } else { :flat }
}

pub spec fn fold_flat(rays: [Ray]) -> Bool { rays.is_empty() or has_right_counts(rays) }

// Maekawa's theorem. If some creases are unassigned, it has to be possible to meet it.
spec fn has_right_counts(rays: [Ray]) -> Bool {
  (mountains, valleys) = (count(rays, :mountain), count(rays, :valley))
  2 * mountains <= rays.size + 2
    and 2 * valleys <= rays.size + 2
    and (count(rays, :unassigned) > 0 or mountains == valleys + 2 or valleys == mountains + 2)
}

spec fn count(rays: [Ray], fold: Fold) -> Int { rays.count(ray => ray.1 == fold) }
