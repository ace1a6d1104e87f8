// News that's kept from one edit to the next has to give the same answers as news that's read
// afresh.
import random
import ../news/news { News }
import ../session { Edit, Session }
import ./game { Game }
import ./stories { play }

// Plays the game's edits again, and reads on after some of them.
fn news_read_in_steps(game: Game, reader: Str, base: Int, edit rng: random.Rng) -> News {
  var again = Session.new(), kept = News(reader, base)
  for index, sent in game.sent {
    _ = again.submit(sent.author, sent.request)
    if again.history.latest >= base and (rng.below(3) > 0 or index == game.sent.size - 1) {
      kept.read_on(again.history, again.pattern)
    }
  }

  kept
}

fn expect_kept_news_to_agree(seed: u32, reader: Str) {
  var rng = random.new(seed)
  game = match seed % 3 {
    0 => play(:alone_with_folds, seed, 14)
    1 => play(:together_with_folds, seed, 10)
    else => play(:tidying, seed, 12)
  }

  for base, seen in game.replicas {
    kept = news_read_in_steps(game, reader, base, edit rng)
    expect kept.is_for(reader, base, game.latest())
    for op in game.every_op(seen) {
      request = Edit { number: game.session.receipts.next_number(reader), base, ops: [op] }
      var afresh = copy game.session, queued = copy game.session
      expect queued.submit(reader, request, kept: kept) == afresh.submit(reader, request)
      expect queued.history.get(game.latest() + 1) == afresh.history.get(game.latest() + 1)
    }
  }
}

test "news that's read in steps gives every stale edit the same answer and changes" {
  set_time_limit(120s)
  expect_kept_news_to_agree(u32(each(0..45)), each("owner", "guest"))
}

test "news that's read in steps agrees after any work" (seed: u32, is_owner: Bool) {
  set_time_limit(120s)
  expect_kept_news_to_agree(seed, if is_owner { "owner" } else { "guest" })
}
