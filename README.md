# Shared crease pattern session

This is a TCP server where origami designers edit one crease pattern together. A crease pattern is the drawing of fold lines on a flat sheet. Designers draw creases as drafts, mark them as mountains or valleys, and commit them when they're ready. The server splits creases where they cross, and sends every accepted edit to everyone.

Designers needn't take turns. Each edit names the revision that its author saw, and the server *rebases* it, which adjusts it for whatever has been accepted since. If the edit would undo someone's work, its author is told of the conflict instead.

The server also rejects an edit if the committed creases wouldn't fold flat at some vertex. It checks each vertex by itself, and doesn't check that the whole sheet folds.

## Running it
Build the server with the Stet compiler, and start it:

    stet build
    tmp/main --listen 127.0.0.1:7000 --data data

It prints `listening on 127.0.0.1:7000` when it's ready. There's no sign-in or encryption, so listen only where you trust everyone.

The pattern is saved in the folder `data`, which mustn't be swapped while the server runs. If the journal in that folder is cut short, the server starts from what's left of it, and the edits in the missing part are lost.

To check the program, run `stet prove --thorough` and then `stet test --thorough --scripts`. AGENTS.md says where things are in the code.

## A first session
A client opens a TCP connection, and each message is one line of JSON. With a new server running as above, paste this into bash in another terminal:

    exec 3<>/dev/tcp/127.0.0.1/7000
    cat >&3 <<'END'
    {"type":"hello","name":"ann"}
    {"type":"edit","number":1,"base":0,"ops":[{"op":"add_crease","from":{"at":{"x":0,"y":0}},"to":{"at":{"x":500000000,"y":500000000}}}]}
    {"type":"edit","number":2,"base":1,"ops":[{"op":"commit","creases":[3]}]}
    {"type":"edit","number":3,"base":1,"ops":[{"op":"move_vertex","vertex":2,"to":{"x":1000000000,"y":1000000000}},{"op":"commit","creases":[3]}]}
    END
    head -n 7 <&3
    exec 3>&-

Ann says hello, and draws a crease that stops in the middle of the sheet. She fails to commit it, and then extends it to the far corner and commits it. The server answers:

    {"type":"welcome","next_number":1}
    {"type":"snapshot","revision":0,"vertices":[],"creases":[]}
    {"type":"revision","revision":1,"author":"ann","number":1,"changes":[{"change":"vertex_added","vertex":1,"at":{"x":0,"y":0}},{"change":"vertex_added","vertex":2,"at":{"x":500000000,"y":500000000}},{"change":"crease_added","crease":3,"from":1,"to":2}]}
    {"type":"accepted","number":1,"revision":1}
    {"type":"rejected","number":2,"problem":{"kind":"odd_creases","vertex":2,"at":{"x":500000000,"y":500000000},"count":1},"message":"vertex 2 at (500000000, 500000000) would have an odd number of committed creases (1)"}
    {"type":"revision","revision":2,"author":"ann","number":3,"changes":[{"change":"vertex_moved","vertex":2,"at":{"x":1000000000,"y":1000000000}},{"change":"crease_committed","crease":3}]}
    {"type":"accepted","number":3,"revision":2}

## The protocol
The sheet is a square, and coordinates are whole numbers from 0 to 1,000,000,000. Things within 100 units of each other touch.

### Connecting
Send `hello` with your `name`. You get `welcome`, which has your `next_number`, then a `snapshot`, and then every later `revision` in order. A snapshot replaces your copy, and you get another if you fall too far behind. Its vertices have `vertex` and `at`, and its creases have `crease`, `from`, `to`, `committed` and `fold`.

Connections with the same name are one author, and share its edit numbers. So they aren't protected from each other.

### Edits
An `edit` has a `number`, the `base` revision that you saw, and a list of `ops`. It happens whole or not at all. Each name numbers its edits from 1 with no gaps, and a rejected edit uses up its number.

You needn't wait for an answer before you send the next edit, but keep reading. Edits that you've queued go on after one of them is rejected, and each is rebased from its own base. After reconnecting, resend the edits that had no answer. One that had already arrived gets its first answer again.

An *end* below is `{"vertex":ID}`, or `{"at":POINT}` for the vertex at that point, which is added if need be. A `fold` is `mountain`, `valley` or `unassigned`, and any other value is a `bad_request`. Creases are split and checked after the edit's last operation.

| `op` | Members | What it does |
|-|-|-|
| `add_vertex` | `at` | Adds a vertex, unless one is there. |
| `move_vertex` | `vertex`, `to` | Moves the vertex, and its creases follow. |
| `delete_vertex` | `vertex` | Deletes the vertex and its creases. |
| `add_crease` | the ends `from`, `to`, and a `fold` if you like | Adds a draft, wherever there's no crease yet. All of the line gets its mountain or valley, and so does any unassigned crease under it. |
| `move_crease` | `crease`, the ends `from`, `to` | Lays the crease between other ends, and leaves its old vertices and its neighbours behind. |
| `delete_crease` | `crease` | Deletes the crease, and leaves its vertices. |
| `commit` | `creases` | Commits them together. One that's committed already doesn't change, but counts as committed by you too. |
| `assign` | `creases`, `fold` | Gives them that fold. One that has it already doesn't change, but counts as assigned by you too. |
| `join` | `vertex` | Deletes the vertex, and makes one crease of the two that meet there in a straight line. |

Pieces aren't joined again when the crease that split them goes. Their vertex stays until someone joins them there, or deletes it. A `join` is for a vertex that has exactly two creases when its turn in the edit comes, and touches the straight line between their far ends. At any other it's `cannot_join`, whoever made it so. The crease with the lower id is kept, and its end goes from the vertex to the other's far end. The two are laid as one, so it's committed if either was. The changes are the other's `crease_deleted`, the kept one's `crease_moved`, its `crease_assigned` and `crease_committed` if need be, and `vertex_deleted`.

### Revisions
Each accepted edit makes a `revision`, which has its `author`, their edit's `number` and a list of `changes`. Apply those to your copy in order. Members named `from` and `to` are ids of vertices here.

| `change` | Members |
|-|-|
| `vertex_added`, `vertex_moved` | `vertex`, `at` |
| `vertex_deleted` | `vertex` |
| `crease_added` (as an unassigned draft), `crease_moved` | `crease`, `from`, `to` |
| `crease_committed`, `crease_deleted` | `crease` |
| `crease_assigned` | `crease`, `fold` |
| `crease_split` | `crease`, and the `pieces` that replace it. Each has `crease`, `from` and `to`, has the crease's fold, and is committed if the crease was |

### Answers
Each edit gets one answer, with its `number`, after the revisions that it refers to.
- `accepted` has the `revision` that the edit made, which is on disk.
- `rejected` has a `message` for people, and a `problem` of one of the kinds below. Nothing has changed.
- `skipped` has a `reason`, and uses up no number. It's `out_of_order` if an earlier number is missing, `number_reused` if other operations had that number, or `answer_forgotten` if the edit was handled before your last 1,000.
- `error` has no number, and closes the connection. Its `code` is `unavailable` if you should reconnect and resend, or `bad_request` if that wouldn't help.

| `kind` | What it means |
|-|-|
| `odd_creases`, `unequal_angles` | The `vertex` that's `at` this point wouldn't fold flat. It has no id if the edit added it. `count` is its creases, and `nanodegrees` is how far apart the sums are. |
| `wrong_fold_count`, `paper_collides` | Its folds would fail check 3 or check 4, under Folding flat. It's named in the same way, and the first has the numbers of `mountains` and `valleys`. |
| `mixed_folds` | A mountain would be drawn over a valley or the reverse, or they'd be laid as one crease. `at` is the middle of that part, or of one of the pieces before it's laid. |
| `cannot_join` | The `vertex` that's `at` this point is a corner, or the `count` of its creases isn't two. |
| `conflict` | The `item` was `added`, `moved`, `deleted`, `committed`, `assigned`, `joined` by a crease, or `redrawn` by a line over any of it (the `event`), by that `author` in that `revision`. |
| `unknown` | The base had no such `item`, or the edit had already deleted it, perhaps by a join. |
| `zero_length`, `too_close`, `overlap` | `at` this point, a crease would have no length, two vertices would touch, or one existing crease would lie on another. |
| `future_base`, `forgotten_base` | The base is after the latest revision, or before the history that's kept. |
| `too_large`, `full` | The edit is over the limit on work, or the pattern would be over its limit. |

### Limits
- A name has 1 to 64 characters, which are ASCII letters, digits, `.`, `-` or `_`. Any other name is a `bad_request`.
- A client's line can have 1 MiB, and has to arrive within 60 s of its start.
- A point that's off the sheet is a `bad_request`, and doesn't use up its edit's number.
- There can be 100,000 vertices and 100,000 creases.
- There can be 100,000 names that have edited. After that a new name can watch, but its edit is a `bad_request`.
- The history keeps 500,000 revisions and changes, or as many as `--history N` says. Committing a crease again, or assigning it the fold that it has, counts toward that as a change does.

There are no quotas, since everyone on the network is trusted. Names are kept for good, so one client can use them all up, and then no newcomer can edit. Everyone waits for a large edit, which can take well over a few seconds: deleting 15,000 creases that span the sheet is allowed, and has taken 18 s.

A connection that sends edit after edit from one base only has the history since then read once, so a queue of offline work takes about as long as it would from the latest base. What was read is dropped when the base changes, or after 10 s of silence. The edits of long queues are saved one at a time, so sending many such queues at once is no quicker than sending them in turn.

## Folding flat
### Mountains and valleys
A crease starts unassigned, keeps its fold when it's moved or committed, and passes it on to its pieces. Drawing a mountain or a valley counts as assigning it, and any crease under it. A line with no fold, or `unassigned`, leaves those alone. Pieces that are laid as one take the mountain or valley that any of them had.

### The checks at a vertex
At each vertex inside the sheet, the committed creases have to pass these checks, in this order. A vertex that has none passes them all.
1. They're even in number.
2. The two alternating sums of their angles are equal.
3. Neither mountains nor valleys are more than half of them plus one. If none is unassigned, the two differ in number by exactly two.
4. If none is unassigned, the paper doesn't pass through itself. While more than two creases remain, some angle that's no larger than either neighbour has to lie between a mountain and a valley. The first such angle is folded away: those two creases go, and the three angles become the neighbours' sum less that one. Angles within the tolerance count as equal.

A pattern can pass at every vertex and still not fold, since distant parts of the sheet may get in each other's way. And one that has unassigned creases may have no way to assign them that passes.

### Rounding
The *tolerance* at a vertex, for checks 2 and 4, is 0.01 degrees, plus 162 degrees divided by the length of each committed crease there. That's what putting the crease's ends at whole units could do to the sums. For one that's half as long as the sheet, it's less than a millionth of a degree.

A crossing changes neither the angles nor the tolerance, since a piece is judged by the direction and the length of the crease that it was cut from. So are two such pieces once they're joined again. A piece goes by its own ends if it's laid or dragged, or if one of them is really off that crease, by more than the √2 units that rounding could explain.

A draft or a new vertex is refused as `unequal_angles` if splitting a committed crease would bend it by more than 0.005 degrees, which puts the sums 0.01 apart. So a vertex that's the full 100 units off the crease's line has to be about 1,130,000 units from the crease's nearer end, and up to twice that if the crease is short. One that's closer to the line can be nearer in proportion. There's less room if a vertex at an end of the crease has already used some of its tolerance.

## Rebasing
A client can work without this section. It says what becomes of an edit whose base isn't the latest revision.

Rebasing applies an operation on a crease to all the pieces that it has been split into, lets an end follow its vertex, and drops a deletion or a join of what's already gone. "Someone" means someone else, so your own earlier edits aren't in your way. A crease also counts as moved when someone moves a vertex at an end of it, or of any of its pieces.

### Conflicts
| `op` | It conflicts if this has happened since its base |
|-|-|
| `move_vertex` | The vertex was deleted, or someone moved it, committed or assigned a crease at it, or drew over any of a crease that you knew to end there. If it's already at that point, the only conflict is that someone's drag of it `moved` just an end piece of a crease that you knew whole. |
| `delete_vertex` | Someone moved the vertex, or added, moved, committed, assigned or drew over a crease that would go with it. |
| `add_crease` | An end was deleted. |
| `move_crease` | An end or any of the crease was deleted, or someone moved, committed, assigned or drew over it. |
| `delete_crease` | Someone moved, committed, assigned or drew over the crease. |
| `commit` | Any part of one of the creases was deleted, or someone moved one. |
| `assign` | It has the conflicts of `commit`. It also conflicts if it would change a part that someone assigned. |
| `join` | Someone moved the vertex, or added, moved, committed, assigned or drew over either crease. It also conflicts if it would pass a fold or a commit to only part of one, since anyone split it. |

A conflict names a crease by the id that you knew, if you knew it, and comes before `mixed_folds` or a vertex that wouldn't fold flat. A join's conflicts are the exception: they're found when its turn comes, so a problem with an earlier operation is named first.

### Drags and deletions
A *drag* is a `move_vertex`. If a crease ended at a moved vertex in the base, still does, and has been split since, the whole crease follows, straight, and is split anew. It's laid as `move_crease` would lay it, with the same changes and conflicts, and the vertices that it was split at stay. If that merges several creases that you know and leaves some of one out, they all count as moved, even by your own edit. None of them can then be dragged at a vertex that you know as an end of any such crease.

A crease that you knew, and that someone has drawn over, stops a drag of any vertex that it now reaches. It also stops one at an end that it has left, unless you laid it yourself or all of it is gone.

Deleting a vertex takes all that's left of each crease that you knew to end there, even if its nearest piece or the vertex itself has been deleted. But a crease that no longer reaches the vertex is left alone, with no conflict, if any of it has been laid since the base, joined to another, or has followed a drag straight.

### Joins
A join since your base matters to your edit in these ways:
- If it gave either piece a fold or a commit that it lacked, its author has `assigned` or `committed` the whole joined crease, whichever id was kept. That stops all that such work does, including a drag or a join.
- Otherwise, if you knew the two pieces as one crease, the join only takes back a split, and is no conflict.
- If you knew them apart, someone's join has `moved` them both. By itself, that doesn't stop your join at another vertex, and it only stops a drag of an end if the crease has also been split.
- After your own join, either id stands for the whole crease. But they count as moved even by you if it left part of one out, or if someone had worked on either since the base.

If a crease has been split since your base, a join takes only its nearest piece. It's a conflict if that piece would get a fold or a commit, and some of the crease would be left without it. It's also one if the same edit then uses either joined crease, drags or deletes one of its ends, or has to make it follow a drag straight. Both hold even if the split was yours, and name a vertex that the crease was split at, as `joined` by a crease. The second also goes for a crease that an earlier join has `moved`.

### A known limit
The protection of unseen work has a gap. When someone lays a split crease whole, or it follows their drag straight, one piece's commit or fold spreads to all of it. That isn't counted as their work if the piece whose id is kept had it already, and a fold that spreads by a drag never is. So your stale drag of an end can be accepted, and shift a stretch that you didn't know had become committed, or a mountain or valley.

For example, say that a crease along the sheet's edge is in two pieces, and that Bob commits the first, whose id is kept. Ann sees that. He then lays the crease whole, from a base before it was split, which commits all of it. Her drag of the far end is accepted, though she took that half for a draft. If he had committed the second piece instead, her drag would be a conflict.

## What's proved and what's tested
A proof covers every input, and a test only covers those that were tried.

### Proved
These hold of every change that the server saves, whatever code makes it:
- **Flat folding.** The blank sheet folds flat, and no change spoils that. At each vertex inside the sheet, the committed creases pass all four checks above. Three things that this rests on are only tested: that creases which cross are given a vertex there, that a crease's direction and length are worked out correctly, from its ends or from the line that it was cut from, and that real paper folds just when the checks pass. The last is tested by trying every way to stack it, at vertices of up to 8 creases.
- **The same pattern for everyone.** The pattern only changes along with one new revision, whose changes turn any copy of the old pattern into the new one, folds and all. A revision is never rewritten. Sending snapshots and revisions to clients, as JSON and in order, is only tested.

These hold of every edit:
- **Once only.** An edit changes nothing unless it has its author's next number. It then uses that number up, and nobody's numbers go back, so a resent edit can't apply twice.
- **The first answer again.** An edit that has the next number is accepted or rejected. While it's among its author's last 1,000, sending it again gets the same answer.
- **Whole or not at all.** A rejected or skipped edit leaves the pattern and the history as they were, and an accepted one makes exactly one revision.
- **A good commit is accepted.** An edit that's one `commit` of up to 100 creases, from the latest revision, is accepted if the pattern would fold flat. It commits those creases and changes nothing else.

These hold of one step in an edit. That the steps add up to what you asked for and no more, and that other good edits are accepted, is only tested.
- **Unseen work, in part.** Your edit shouldn't undo what someone else has done since your base (rule 7 in NOTES.md). It's proved that none of your operations, once rebased:
  - moves, deletes or joins at a vertex that they moved;
  - lays, deletes or joins a crease that they drew, laid, committed or assigned;
  - drags an end of a crease that they committed or assigned;
  - uses `assign` to change a fold that they assigned.

  The proof leaves out any crease that has been split, joined or merged by a drag since your base, so it says nothing of rebasing past a join. Also only tested are work that they did by dragging a crease or drawing over it, and that the server records a commit or an assignment that changed nothing. For a queue from one base, it's proved that what has been read stays true as the history grows and more is read. That the connection hands on just that, from one edit to the next, is only tested.
- **Joins.** A join only takes a vertex where exactly two creases end, and which lies between their far ends, within 100 units of the straight line. Such a vertex is never refused as `cannot_join`. The crease with the lower id then runs between those ends, with the fold and the commit of both, and nothing else changes. The two creases are those that are there when the join's turn comes, which may be only pieces of the ones that you saw.
- **Straight creases, in part.** When a split crease follows your drag, the pieces that are laid as one form an unbroken chain. That every crease which would bend is found, and followed to its far end, is only tested.
- **Mixing folds, in part.** When pieces are laid as one, or a line is drawn over a crease, the fold that's worked out for them keeps any mountain or valley that they had. Finding those creases, and giving them that fold, is only tested.
- **The right vertex.** The check for flat folding only names a vertex that really wouldn't fold flat.
- **No overflow.** The arithmetic for touching and crossing never overflows, anywhere on the sheet.

The proofs take the store's word for what its tables do. They say nothing of an edit that panics, or that the store refuses, as it does one from a name past the limit. Such an edit saves nothing, and ends its connection.

### Checked at run time
Before any change is saved, the flat-folding test is run again on every inner vertex whose committed creases it altered. That check finds them by comparing the tables, and shares no search with the editor.

### Only tested
Splitting, and the rest of rebasing and conflicts (rules 6 to 9 and 11 in NOTES.md), are tested by examples, and by random edits against a plain model.
- The model works out each edit's conflicts, its drawing and its folds from the rules above. An edit with a conflict has to be told of one. Any other has to be accepted and leave that drawing, however stale it is, unless the drawing has the problem that's named. Where points are about 100 units apart, the model takes the server's word for `too_close`, `overlap`, a drawn line's `mixed_folds` and flat folding. It allows some conflicts that it doesn't demand: over the far pieces and the splits of creases that a join has taken in only in part, and over a drag of a joined crease that was drawn over.
- Apart from those rules, it checks that no unseen work was removed, that no unseen commit or assignment was shifted, that no unseen mountain or valley was changed, that no line that was drawn over was dragged unseen, and that no deleted vertex left a stub of a crease that nobody had laid. It also checks that no drag added a bend to a crease, even if its author had already worked from a later base, and that none was accepted after someone's same drag had made one.
- After random work on one crease, by one designer or two, it tries each operation on each vertex and crease, from every base. Where there are joins, it also tries each in one edit with a join.

That guides don't change a vertex's verdict (rule 12) is tested on random vertices, with up to 60 guides close by. That a queue's edits get the same answers as if each had read the history afresh is tested on the model's random sessions.

That accepted edits and their numbers survive crashes and disk faults is tested by simulation. Scripts run the built server with the session above, a crowd of clients, a kill, the largest pattern, the joining of every crossing in a grid of that size, two long queues from one base, and the most names. That rebasing takes memory in proportion to the history is tested on four awkward histories.
