# Notes

## Open questions
- **Should laying a split crease whole count as committing or assigning all of it, whichever piece had the commit or the fold, as a join does?** Here it only counts if the piece that's kept lacked it. So if Bob commits one half and then lays the crease whole from an older base, my drag of it is a conflict or not by which half he chose. Rule 16 only names joins, but rule 7 would have it conflict both ways.

## What must always hold
1. Wherever committed creases meet inside the sheet, they fold flat: there's an even number of them, and the alternating angles have equal sums.
2. My edit happens whole or not at all, and if it's rejected I'm told why.
3. An edit that I send again never applies twice.
4. We all end up with the same pattern, even after reconnecting.
5. Once I'm told that my edit was accepted, a crash doesn't lose it.
6. Creases only ever meet at a vertex.
7. My edit never undoes work of someone else's that I hadn't seen. It never removes a line that they drew, moved or committed without my seeing it, shifts one that they committed, or drags a crease that I knew if they have drawn over it, whichever operations we used. Their commit counts whoever committed it first. I'm told of the conflict instead.
8. Rebasing never puts a bend in a crease that I saw straight and moved. Nor is my drag accepted if someone else's drag of that vertex has bent it.
9. When my deletion of a vertex is accepted, nothing is left of a crease that I knew to end there, unless it has been laid since my base.
10. Wherever committed creases meet inside the sheet and all are assigned, the paper folds flat there with those mountains and valleys.
11. My edit never changes or removes a mountain or valley that someone else set without my seeing it.
12. We all see the same folds, even after reconnecting.
13. A join never takes away a corner, or a vertex that a third crease reaches.
14. After a join, the crease runs all the way that its two pieces did.
15. The rounding of a crossing never stops me from committing creases that fold flat.
16. My edit never removes or shifts a line that someone's unseen join committed or assigned, whichever piece had the lower id.
17. A join never passes a fold or a commit to only part of a crease that I saw whole.

## Other rules that a user would notice
- There are two ways to move a crease. `move_crease` lifts it and leaves its old vertices and its neighbours behind, and moving its vertices drags the neighbours along.
- If an edit has several conflicts, one that comes from someone's drag or join, from drawing over a crease or from the edit's own drag or join is only named if there's no other kind.
- A crease that I drew or laid since my base counts as one that I knew, and saw straight.
- A crease that follows its end straight was `moved`, to anyone who hadn't seen that. The id of any of its former pieces then stands for the whole crease.
- If I name such a piece, and what's in my way happened to another piece before they were joined, I'm told of the drag or join that made them one.
- Creases that my own drag partly joined conflict, though the edit was mine, since a guess could take a line that I didn't name.
- A crease that follows straight doesn't get back a part that I had deleted myself. The part that's still attached to the dragged vertex follows.
- If my own edits have taken such a crease on past the vertex that I drag, it bends there, and each side is straight. If I've laid one of its pieces across it, it follows the straightest way through the crossing.
- If my own edits have taken a crease on past its end and I delete that vertex, all of the crease goes, with any others that my drags have joined to it.
- Someone's drag of an end piece stops my drag to the same point even if the crease has been straightened or deleted since, and I'm told of the last such drag. A piece that's alone because the rest was deleted is still only a piece, until it's laid or follows straight. Creases that were partly joined always count as pieces.
- A drag doesn't conflict over a crease that was drawn over, if all of it has since been deleted.
- Deleting a vertex leaves the rest of a crease that I laid to it since my base, once its nearest piece has gone.
- Adding a vertex where there is one doesn't count as work, so someone's stale edit can still delete or move it.
- A point that a client gives within 100 units of the sheet's edge is put on the edge.
- A crease that passes within 100 units of a vertex is bent through it, even if that's where two guides cross. That isn't rounding, so close to another of the crease's vertices it can stop a commit.
- A point that touches two vertices may stand for either.
- A committed crease can be moved or deleted, if every vertex still folds flat. It stays committed when it's moved, and can't be made a draft again. So a split crease that's laid whole is committed if I had committed any piece of it.
- Pieces that are laid as one have the folds that the edit has given them so far. A drag lays them after the last operation, and a drawn line meets the folds under it then too.
- Following a drag straight isn't assigning, even if the joined crease takes a piece's fold. But if `move_crease` gives the piece that it keeps another piece's fold, that counts as assigning it.
- "The same fold" is the one that the crease has now. So if I've overruled someone from a later base, my stale `assign` of their fold conflicts.
- A line that I draw doesn't conflict with someone's unseen choice of `unassigned` under it, and the crease takes my line's fold. An `assign` would conflict.
- A drawn mountain or valley is `assigned`, and not `redrawn`, to someone who would delete, lay or drag the crease under it.
- Someone's assignment of a far piece of their own new crease doesn't stop my drag of its near end.
- Pieces aren't joined again when the crease that split them goes. Their vertex stays until someone joins them there, or deletes it.
- My `join` conflicts with someone's unseen commit, fold, drag or line on its two creases, as laying them would.
- I'm not told if someone has joined at the vertex that I delete. A join counts as laying its two creases, so my deletion is dropped and the line stays, as rule 9 allows.
- A vertex where the creases turn by a right angle or more is a corner, even if they're so short that it's within 100 units of the line.
- A line that the same edit draws through a vertex doesn't reach it yet, so it doesn't stop a join there. It cuts the joined crease anew.
- The rest of an edit can't lay, commit or assign the crease that its join took away, and deleting that crease or the vertex does nothing.
- A join of creases that someone had worked on since my base stops my join of them too, and I may be told of that join and not of the work.
- If a crease was joined in part, deleting it conflicts even when its own pieces have all gone, since some of it may live on in the other. A line that's then drawn over that part counts against the crease that was kept.
- Someone's new draft that was drawn over stops my drag once it has been joined to another crease, as a crease that I knew would.
- A join that an earlier build saved only counts as assigning or committing if the crease that it kept got the fold or the commit, since nothing else was recorded.
- Whether a join leaves a crease half done is judged when its turn comes, even if a later join in the edit would finish the job. Creases that have been joined in part count as one for this.
- A move never merges two vertices or two creases. It's rejected, as is a new vertex that would pinch two creases into one.
- Once an edit has deleted any piece of a crease, the rest of that edit can't lay, commit or assign the crease. It's `unknown`.
- An edit can't name a vertex or a crease that it adds itself, so a crease is drawn in one edit and committed in a later one.
- An accepted edit makes a revision even if rebasing left it nothing to change.
- A vertex with no committed creases passes the checks on folds.
- If several vertices wouldn't fold flat, the one with the lowest id is named.
- Connections with the same name are one author, and share its edit numbers. So they aren't protected from each other.
- Someone's join can make my drag move more than I saw, since all of the joined crease swings.
- A split that someone has taken back by a join still stops an edit that joins the crease and then uses it.
- Edits that I've queued go on after one of them is rejected, and each is rebased from its own base.
- A drag that's sent in steps from one base leaves the vertices that each step's crossings made.
- A point that's off the sheet is a `bad_request`, and doesn't use up its edit's number.
- A line has to arrive within 60 s of its start, and my edit waits until I've been sent the revisions that I'm owed.
- A name's letters are ASCII.
- If the data's journal is cut short, the server starts from what's left of it. The folder mustn't be swapped while it runs.
- There are no quotas, since everyone on the network is trusted.
