// The random sessions. The rare seeds only play the ones that they were kept for while these draw
// their numbers in the same order.
import ../helpers { assign, commit, commit_all, delete_crease, dot, line, spot }
import ../operations { AddCrease, Op }
import ../pattern { Fold }
import ./designer { Designer, Features, Style }
import ./game { Game }
import ./rules { expect_same }

// Three designers make any edits from stale copies, and keep resending their earlier ones.
pub fn play_freely(style: Style, features: Features, seed: u32, rounds: Int) -> Game {
  var game = Game { features, is_exact: style.jitter == 0 }
  var designer = Designer(style, features, seed)
  for _ in 0..rounds {
    // Someone who does most of the reworking is seldom stopped by a conflict.
    is_main = style is :reworked and designer.rng.below(4) > 0
    author = "designer-{if is_main { 0 } else { designer.rng.below(3) }}"
    base = max(game.latest() - designer.rng.below(6), 0)
    count = 1 + designer.rng.below(if style is :reworked { 3 } else { 2 })
    seen = game.replicas[base]
    ops = List.filled_by(count, _ => designer.vary(designer.op(seen), seen))
    game.send(author, base, ops)

    earlier = game.sent[designer.rng.below(game.sent.size)]
    expect game.session.submit(earlier.author, earlier.request) == earlier.answer
    expect_same(game.replicas[game.latest()], game.session)
  }

  game
}

// Two designers choose the folds of eight committed creases that meet in the middle, by assigning
// them and by drawing over them. Now and then they delete two.
pub fn play_star(seed: u32, rounds: Int) -> Game {
  var game = Game { features: :folds }, hand = Designer(:exact, :folds, seed)
  ends = [(100, 50), (100, 75), (100, 100), (0, 100), (0, 50), (0, 0), (100, 0), (100, 25)]
  game.send("owner", 0, ends.map(((x, y)) => line(50, 50, x, y)))
  game.send("owner", 1, [commit_all(game.session.pattern)])
  for _ in 0..rounds {
    base = max(game.latest() - hand.rng.below(2), 2)
    seen = game.replicas[base]
    ops = List.filled_by(2, _ => {
      crease = hand.rng.choice(seen.lines.keys()) else panic("the star is never all deleted")
      line = seen.lines[crease]
      fold = Fold.all[hand.rng.below(2)]
      match hand.rng.below(6) {
        0 if seen.lines.size > 4 => delete_crease(crease)
        1 => Op.add_crease(AddCrease { from: :vertex(line.from), to: :vertex(line.to), fold })
        else => assign([crease], fold)
      }
    })

    game.send("designer-{hand.rng.below(2)}", base, ops)
  }

  game
}

// ## Work on one crease
// These sessions are small enough for every stale edit to be tried afterward.

pub type Story = alone | alone_with_folds | together | together_with_folds | tidying

pub fn play(story: Story, seed: u32, rounds: Int) -> Game {
  match story {
    :alone => play_alone(:plain, seed, rounds)
    :alone_with_folds => play_alone(:folds, seed, rounds)
    :together => play_together(:plain, seed, rounds)
    :together_with_folds => play_together(:folds, seed, rounds)
    :tidying => play_tidying(if seed % 2 == 0 { :folds_and_joins } else { :joins }, seed, rounds)
  }
}

// One designer splits, commits and drags a crease from older and newer bases, which keeps merging
// its pieces. It starts along the sheet's edge, where a piece can be committed by itself.
fn play_alone(features: Features, seed: u32, rounds: Int) -> Game {
  var game = Game { features }, owner = Designer(:reworked, features, seed)
  game.send("owner", 0, [line(0, 0, 100, 0)])
  game.send("owner", 1, [dot(spot(50, 0))])
  for _ in 0..rounds {
    base = if owner.rng.below(3) == 0 { 1 + owner.rng.below(game.latest()) } else { game.latest() }
    seen = game.replicas[base]
    crease = owner.rng.choice(seen.lines.keys()) else break
    op = match owner.rng.below(8) {
      0 => owner.rework(seen, crease)
      _ if base < game.latest() => owner.slide(seen, seen.lines[crease])
      1..=5 => commit([crease])
      else => dot(seen.middle(seen.lines[crease]))
    }

    game.send("owner", base, [owner.vary(op, seen)])
  }

  game
}

// Two designers do everything that can be done to one crease, mostly from the latest base.
fn play_together(features: Features, seed: u32, rounds: Int) -> Game {
  var game = Game { features }, hand = Designer(:reworked, features, seed)
  game.send("owner", 0, [line(0, 0, 100, 0), dot(spot(0, 70))])
  for _ in 0..rounds {
    base = if hand.rng.below(4) == 0 { 1 + hand.rng.below(game.latest()) } else { game.latest() }
    seen = game.replicas[base]
    if seen.lines.is_empty() { break }
    ops = List.filled_by(
      if hand.rng.below(4) == 0 { 2 } else { 1 },
      _ => hand.vary(hand.meddle(seen), seen),
    )
    game.send(if hand.rng.below(4) == 0 { "owner" } else { "guest" }, base, ops)
  }

  game
}

// Two designers cut a crease, join it up again and do all else to it, often from stale bases.
fn play_tidying(features: Features, seed: u32, rounds: Int) -> Game {
  var game = Game { features }, hand = Designer(:reworked, features, seed)
  game.send("owner", 0, [line(0, 0, 80, 0), dot(spot(0, 70))])
  game.send("owner", 1, [20, 50].map(x => dot(spot(x, 0))))
  for _ in 0..rounds {
    base = if hand.rng.below(3) == 0 { 1 + hand.rng.below(game.latest()) } else { game.latest() }
    seen = game.replicas[base]
    if seen.lines.is_empty() { break }
    ops = List.filled_by(
      1 + hand.rng.below(2) * hand.rng.below(3),
      _ => hand.vary(hand.meddle(seen), seen),
    )
    game.send(if hand.rng.below(2) == 0 { "owner" } else { "guest" }, base, ops)
  }

  game
}
