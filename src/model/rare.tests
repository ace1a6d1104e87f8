// Rare sessions that long searches have found. Each is kept with a fingerprint of its edits, so
// that a change to the generators can't quietly make its seed play another.
import codec
import json
import sha256
import ./designer { Features }
import ./game { Game }
import ./stories { play, play_freely, Story }

fn fingerprint(game: Game) -> Text {
  edits = game.sent.map(it => "{it.author} {it.request.base} {json.encode(it.request.ops)}")
  copy codec.hex(sha256.sha256(edits.join("\n"))).first_bytes(6)
}

test "every rule holds in the rare sessions of free editing" {
  (seed, rounds, features, known) = each(
    // A crossing would pinch two creases into one.
    (104_876, 24, Features.plain, "773171"),
    // An edit deletes part of a crease, and then lays it.
    (408_016, 9, Features.plain, "c4b80e"),
    // A drag merges one crease with part of another.
    (301_583, 18, Features.plain, "1f4dd4"),
    // In these two, a crease is merged twice, and dragged at an end that it once had.
    (427_194, 9, Features.plain, "22c1bd"),
    (510_197, 12, Features.plain, "2ae0e4"),
    // A vertex lands on a bent crease that used to end at it.
    (808_031, 15, Features.plain, "765b76"),
    // A mountain runs all but along an unassigned crease.
    (2227, 14, Features.folds, "8df7b6"),
  )
  expect fingerprint(play_freely(:reworked, features, u32(seed), rounds)) == known
}

// In each, a drag has merged a crease with part of another, or with one that had been worked on.
test "every rule holds for every stale edit of the rare merges" {
  set_time_limit(120s)
  (seed, rounds, story, known) = each(
    (1324, 14, Story.alone, "87306f"),
    (1725, 14, Story.alone, "10a948"),
    (2100, 14, Story.alone, "325818"),
    (3314, 14, Story.alone, "781c0f"),
    (3502, 14, Story.alone, "65b955"),
    (5324, 16, Story.alone, "cfb40e"),
    (6496, 16, Story.alone, "21c43c"),
    (8943, 16, Story.alone, "003458"),
    // A later drag once hid the one that bent a crease.
    (2462, 16, Story.alone_with_folds, "2baf26"),
  )
  game = play(story, u32(seed), rounds)
  expect fingerprint(game) == known
  game.try_every_stale_edit(each("owner", "guest"))
}

test "every rule holds in the rare sessions of joining" {
  (seed, known) = each(
    (780, "7489bf"),
    (15_488, "f1d174"),
    (38_650, "a8457b"),
    (393_262, "307f55"),
    (96_429_122, "a89716"),
  )
  expect fingerprint(play(:tidying, u32(seed), 14)) == known
}

test "every rule holds for every stale edit of the rare joins" {
  set_time_limit(120s)
  (seed, author, known) = each(
    (5, "guest", "b75517"),
    (961_577_127, "owner", "f02cc0"),
    (2_095_213_144, "owner", "791a52"),
    (2_333_018_289, "guest", "265a8c"),
    (3_873_942_323, "guest", "0c5715"),
    (633_782_290, "owner", "9d51fa"),
    (1539, "guest", "bfb7a3"),
    (2061, "owner", "ad4a70"),
  )
  game = play(:tidying, u32(seed), 8)
  expect fingerprint(game) == known
  game.try_every_stale_edit(author)
}
