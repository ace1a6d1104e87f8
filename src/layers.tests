// Tests the rules against the paper itself, by trying every way to stack a vertex's sectors.
import random
import ./angles { degree }

// Each crease is followed by its angle, in nanodegrees.
fn verdict(folds: [Fold], gaps: [Int]) -> Verdict {
  judge(List.filled_by(folds.size, i => (Direction(gaps[..i].sum()), folds[i])), degree / 100)
}

// Returns mountains and valleys, as the number's bits say.
fn folds_from(bits: Int, count: Size) -> List<Fold> {
  List.filled_by(count, i => if ((bits >> i) & 1) == 1 { Fold.mountain } else { Fold.valley })
}

// Folded flat, sector i runs from `places[i]` to `places[i + 1]`, and every other one is face down.
// `heights` says where the first few are in the stack.
fn can_stack(folds: [Fold], places: [Int], heights: [Int]) -> Bool {
  count = folds.size
  creases =
    List.filled_by(count, i => i).filter(i => max(i, (i + count - 1) % count) < heights.size)
  for crease in creases {
    (last, next) = (heights[(crease + count - 1) % count], heights[crease])
    if (next > last) != ((folds[crease] is :valley) == (crease % 2 == 0)) { return false }

    // No sector goes through the crease.
    for sector, height in heights {
      (from, to) = (places[sector], places[sector + 1])
      if is_between(height, last, next) and is_between(places[crease], from, to) { return false }
    }

    // Nor does another crease that's at the same place, and opens the same way.
    for other in creases {
      if other == crease or places[other] != places[crease] or other % 2 != crease % 2 { continue }
      sides = [heights[(other + count - 1) % count], heights[other]]
      if sides.count(height => is_between(height, last, next)) == 1 { return false }
    }
  }

  heights.size == count or List.filled_by(heights.size + 1, i => i).any(height => {
    can_stack(folds, places, heights.map(it => if it >= height { it + 1 } else { it }) + [height])
  })
}

fn is_between(value: Int, one: Int, other: Int) -> Bool {
  min(one, other) < value < max(one, other)
}

// Returns angles whose alternating sums are equal. They're multiples of 15 degrees, so many tie.
fn flat_gaps(edit rng: random.Rng, count: Size) -> List<Int> {
  var gaps = List.filled(count, 15 * degree)
  for first in [0, 1] {
    for _ in count / 2..12 { gaps[2 * rng.below(count / 2) + first] += 15 * degree }
  }

  gaps
}

test "mountains and valleys pass exactly if the paper can be stacked that way" {
  set_time_limit(120s)
  var rng = random.new(1), seen = Set<Text>()
  for (count, rounds) in [(2, 1), (4, 60), (6, 60), (8, 20)] {
    for _ in 0..rounds {
      gaps = flat_gaps(edit rng, count)
      var places: List<Int> = [0]
      for i, gap in gaps {
        places.push(places[i] + if i % 2 == 0 { gap } else { -gap })
      }

      for bits in 0..(1 << count) {
        folds = folds_from(bits, count)
        found = verdict(folds, gaps)
        expect (found is :flat) == can_stack(folds, places, [])
        if count == 8 { seen.add("{found}") }
      }
    }
  }

  expect seen.has("flat") and seen.has("collides")
}

test "angles within a hundredth of a degree count as equal" {
  // The smallest angle is between two mountains, so the next one has to count as its equal.
  folds: List<Fold> = [:mountain, :mountain, :valley, :mountain]
  for (excess, expected) in [(degree / 100, Verdict.flat), (degree / 100 + 1, Verdict.collides)] {
    gaps = [60 * degree, 60 * degree + excess, 120 * degree, 120 * degree - excess]
    expect verdict(folds, gaps) == expected
  }
}

test "a vertex with no committed creases passes" { expect judge([], degree / 100) == :flat }

test "a vertex with very many creases is judged, wherever its valleys begin" {
  set_time_limit(120s)

  // The angles are equal, and the valleys are side by side.
  count = 20_000
  start = each(0, 1, 2, count / 2, count - 1)
  folds = List.filled_by(count, i => {
    if (i + count - start) % count < count / 2 - 1 { Fold.valley } else { Fold.mountain }
  })

  expect judge(
    List.filled_by(count, i => (Direction(i * (full_turn / count)), folds[i])),
    degree / 100,
  ) == :flat
}
