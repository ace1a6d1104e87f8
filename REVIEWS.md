# Reviews

## 2027-01-07, after joins (e6fc268)
Coordinates are in millions, and each case starts on a fresh server. All were seen in the built program.

### Bugs
**1. A stale drag can shift a line that someone's unseen join committed.**
1. Ann draws (0, 0)–(1000, 0), and then adds a vertex at (500, 0). Crease 5 runs from vertex 1 to 4, and crease 6 from 4 to 2.
2. She commits 5, which is revision 3. Crease 6 is still a draft.
3. Bob joins at 4, which commits the stretch from 4 to 2.
4. With base 3, Ann drags vertex 2, the end of her draft, to (1000, 800).

- **Right answer:** a `conflict`. Rule 7 says that my edit never shifts a line that someone committed unseen, "whichever operations we used".
- **What happened:** it's accepted, and the whole committed crease now runs from (0, 0) to (1000, 800). Nobody is warned.
- The mirror image does conflict. If Ann commits 6 and drags vertex 1 to (0, 800), she's told "crease 5 was committed by bob in revision 4". So the protection depends on which piece has the lower id.
- Folds differ in the same way, and anywhere on the sheet. After the ticket's "Bob cuts and clears", Ann makes 10 a mountain (revision 4), and Bob joins at 7. Her drag of vertex 2 with base 4 is accepted. If she makes 11 the mountain and drags vertex 1, it conflicts as `assigned`.
- NOTES.md counts a join as committing or assigning only "the crease that it keeps", which matches the program but not rule 7. And README.md's "It only stops a drag of an end if the crease has also been split" isn't true of the mirror images.

**2. Many small edits from one base take minutes, where seconds would do.**
Draw 99 rows and 99 columns across the sheet, and delete the columns (revision 3). Then join at each of the 9,801 crossings, one to an edit, all with base 3, reading the answers but not waiting for them. README.md allows that, and a client that sends a queue of offline work has no later base.

- **Right answer:** all are accepted in about the 8 s that the same edits take when each waits and has the latest base.
- **What happened:** all are accepted, in 158 s. The time grows about as the square of their number: 961 took 2 s, and 3,969 took 23 s.
- It isn't only joins. Drawing that grid as 19,800 short creases, one to an edit, took 245 s from base 0, and 12 s from the latest base.

### For the owner to decide
README.md or NOTES.md allows each of these, but a user could be hurt.
- **A stale join can leave a line half done, with no warning.** After "Bob cuts and clears", Ann makes 10 a mountain (revision 4). Bob draws (750, 0)–(750, 1000), and Ann joins at 7 with base 4. It's accepted, but the mountain stops at x = 750, and the last quarter is unassigned. She'd have expected a mountain from edge to edge.
- **Someone's join makes my drag move more than I saw.** After "Bob cuts and clears", Bob joins at 7, and Ann drags vertex 2 with base 3. She meant to move one half, and both halves swing.
- **My deletion of a vertex does nothing if someone has joined there.** In the same race, Ann's deletion of 7 is accepted, and the whole line stays. It's an open question in NOTES.md.
- **An operation on a crease that I've just joined depends on how my edits are grouped.** One edit that joins at 7 and deletes 11 is accepted, and deletes nothing. As two edits from the same base, it deletes the whole line.
- **A split that has been taken back still gets in the way.** After "Bob cuts and clears", he adds a vertex at (750, 500) and joins there. With base 3, Ann's one edit that joins at 7 and drags 2 conflicts over vertex 12, which she never saw and which has gone.
- **A committed vertex may have no way to be finished.** Draw creases from (500, 500) to (1000, 500), (1000, 1000), (0, 1000) and (500, 0). Committing them with the first two as mountains is accepted, and all four ways to assign the other two are rejected.
- **A new vertex can be refused as `unequal_angles`.** One that's 100 units off a committed crease, and 1,000,000 from its end, was.
- **One client can hold up everyone.** Deleting 15,000 creases that span the sheet took 12 s, and another designer's edit waited for it. One client can also use up all 100,000 names for good.
- **A journal that's cut short loses accepted edits.** With the store's file cut in half, the server started at revision 96 of 204, and only its log mentioned a torn end. A flipped bit, or an empty or missing file, stopped it with exit code 4.

### Tried, with nothing else found
- About 560,000 random edits of one to four operations, by up to three designers and from any base. A separate model checked the fresh ones, and looked for lost lines, folds and commits after the stale ones.
- About 250,000 edits that one designer sent from a single base, while another split her creases and joined them again.
- About 330,000 edits with points a few hundred units apart, at corners of the sheet and of the index's cells. Creases only ever met at vertices, and nothing panicked.
- Bad JSON, extreme numbers and ids, repeated members, deep nesting, CRLF, a line with no end, HTTP, and bad names.
- Eight connections with one name sending the same 200 edits at once, a second server on the same folder, `--history` of 0, 1 and 3, two idle minutes, and a kill and restart with a committed grid of nearly 100,000 creases.

## 2027-01-07, a second look (8002240)
This looks where the review above didn't. The code hasn't changed since, so its two bugs are still open. Coordinates are in millions, and each case starts on a fresh server. All were seen in the built program.

### Bugs
**3. A straight crease can't be committed, if two drafts cross it close together.**
1. Ann draws (0, 0)–(1000, 700), which is crease 3, straight from edge to edge.
2. Bob draws two guides, (563, 0)–(563, 1000) and (0, 773)–(1000, 100). They cross her line 889 units apart.
3. Ann commits 3 with base 1, or its pieces 10, 22 and 23 with the latest base.

- **Right answer:** accepted. It's the only committed crease, a straight line always folds flat, and SPEC.md says that drafts are exempt. Every point that they gave is exact, and nobody put a vertex off her line.
- **What happened:** `unequal_angles`, "vertex 7 at (563000000, 394100000) would have alternating angles whose sums are 0.042 degrees apart". It's still refused once Bob has deleted both guides. Joining at 7 then lets it through, but nothing tells her that.
- It comes up without being aimed at. Draw a triangular grid of lines 1/32 of the sheet apart, which can be committed, and 5 to 20 random guides across it. The grid's commit was then refused in 5 of 75 tries.
- If Ann commits first, it's Bob's second guide that's refused. README.md allows that order, but says nothing of this one. On a committed grid of 1/64, 7 of 300 random guides were refused.

**4. A stale deletion can remove a mountain that someone's unseen join set.** This is akin to bug 1, but needs no drag, and is against rule 11.
1. Ann draws (0, 500)–(1000, 500), which is crease 3. With base 1, she draws a mountain over its left half, which splits it at vertex 4.
2. Bob joins at 4, which makes the right half a mountain too.
3. Still with base 1, Ann deletes 3.

- **Right answer:** a `conflict`, as in the mirror image. If her mountain is over the right half, she's told "crease 3 was assigned by bob in revision 3".
- **What happened:** it's accepted, and the whole mountain goes.
- A stale `assign`, `move_crease` or `join` can also be accepted one way round and conflict the other, after a join that spread a fold. So can a `join` after one that spread a commit.

### For the owner to decide
- **Queued edits go on after one is rejected.** Ann draws (0, 500)–(1000, 500), and Bob draws (0, 200)–(1000, 200). Without seeing that, she sends two edits: lay her crease at y = 200, and delete its old end, vertex 1. The first is an `overlap`. The second is accepted, and takes the crease that she meant to keep. There's no undo.
- **Two windows with one name aren't protected from each other.** In one, Ann commits crease 3 as a mountain. Her stale deletion from the other is accepted, with no warning.
- **A drag that's sent in steps leaves a vertex at each step.** After "Bob cuts", Ann drags vertex 2 up in 100 steps, all with base 1. That leaves 100 spare vertices, and Bob's line in 102 pieces.
- **One point off the sheet stops a whole queue.** An edit with x = −1 ends the connection as `bad_request`, and doesn't use up its number. The edits after it are `out_of_order` until the client replaces it.
- **A slow link can't send a large edit.** One of 530 KB at 7 KB/s was cut off after about 60 s. README.md gives no time limit.
- **A slow reader's edit waits behind the revisions that it's owed.** One that was about 800 behind saw 900 more accepted between sending its edit and having it applied.
- **Swapping the data folder under a running server can lose an accepted edit.** With the folder moved away and a copy put in its place, one more edit was accepted before the server noticed. It was missing after a restart.
- **A name can only have ASCII letters.** "José" is told that it "must be 1 to 64 letters, digits, dots, - or _".

### Tried, with nothing else found
- 60,000 random edits with no join, sent to this build and to the one from before joins. Every answer and pattern was the same.
- Data saved by four earlier builds, after a stop and after a kill. The pattern opened unchanged, resent edits got their first answers, and stale edits from the old bases were all answered.
- About 260,000 edits sent to two servers, with every line drawn the other way round on one. And about 230,000 where two earlier operations were one edit on one server and two on the other. The differences that I read were bugs 1 and 4, or follow from README.md and NOTES.md.
- Square and triangular grids at random angles, and stars of up to 181 lines through a point between whole units. All could be committed. Nearly 600 guides across committed grids were deleted and joined away again.
- 4,000 vertices of 10 to 18 assigned creases with many equal angles, against a search of every order of folding.
- A fan of 6,000 creases, stale edits of a crease in 40,001 pieces, 1.5 million changes and then a kill, and a restart with another `--history`.
- 3,000 watchers, one that stopped reading until it needed a new snapshot, half a line followed by someone's revision, a half-closed connection, and bad UTF-8.
- Writes that fail as on a full disk, the store's files removed, replaced or emptied while in use, and the folder reached through a link.
