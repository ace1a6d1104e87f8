# Notes
The rules are in a designer's words. SPEC.md and README.md give the rest.

## What must always hold
1. Wherever committed creases meet inside the sheet, they fold flat. There's an even number of them, the alternating angles have equal sums, and if all are assigned, the paper folds flat there with those mountains and valleys.
2. My edit happens whole or not at all, and if it's rejected I'm told why.
3. An edit that I send again never applies twice.
4. We all end up with the same pattern and the same folds, even after reconnecting.
5. Once I'm told that my edit was accepted, a crash doesn't lose it.
6. Creases only ever meet at a vertex.
7. My edit never undoes work of someone else's that I hadn't seen, whichever operations we used. I'm told of the conflict instead. It never:
   - removes a line that they drew, moved or committed;
   - shifts a line that they committed, whoever committed it first;
   - drags a crease that I knew, if they have drawn over it;
   - changes or removes a mountain or valley that they set;
   - removes or shifts a line that their join committed or assigned, whichever piece had the lower id.

   **A known limit.** When they lay a split crease whole, or it follows their drag straight, one piece's commit or fold spreads to all of it. That isn't counted as their work if the piece whose id is kept had it already, and a fold that spreads by a drag never is. So my stale drag of an end can still shift the rest of that crease.
8. Rebasing never puts a bend in a crease that I saw straight and moved. Nor is my drag accepted if someone else's drag of that vertex has bent it.
9. When my deletion of a vertex is accepted, nothing is left of a crease that I knew to end there, unless it has been laid since my base.
10. A join never takes away a corner, or a vertex that a third crease reaches. Afterward, the crease runs all the way that its two pieces did.
11. A join never passes a fold or a commit to only part of a crease that I saw whole.
12. The rounding of a crossing never stops me from committing creases that fold flat.

## Other rules that a user would notice

### Points
- A point that I give within 100 units of the sheet's edge is put on the edge.
- A point that touches two vertices may stand for either.
- A crease that passes within 100 units of a vertex is bent through it, even if that's where two guides cross. That isn't rounding, so close to another of the crease's vertices it can stop a commit.
- A move never merges two vertices or two creases. It's rejected, as is a new vertex that would pinch two creases into one.

### Within one edit
- An edit can't name a vertex or a crease that it adds itself, so a crease is drawn in one edit and committed in a later one.
- Once an edit has deleted any piece of a crease, or its join has taken the crease away, the rest of that edit can't lay, commit or assign it. It's `unknown`. Deleting that crease, or the vertex of the join, does nothing.
- Pieces that are laid as one have the folds that the edit has given them so far. A drag lays them after the last operation, and a drawn line meets the folds under it then too.
- A line that the edit draws through a vertex doesn't reach it yet, so it doesn't stop a join there. It cuts the joined crease anew.
- An accepted edit makes a revision even if rebasing left it nothing to change.

### Commits and folds
- A committed crease can be moved or deleted, if every vertex still folds flat. It stays committed when it's moved, and can't be made a draft again. So a split crease that's laid whole is committed if I had committed any piece of it.
- An `assign` is judged by the fold that the crease has now. So if I've overruled someone from a later base, my stale `assign` of their fold conflicts.
- A line that I draw doesn't conflict with someone's unseen choice of `unassigned` under it, and the crease takes my line's fold. An `assign` would conflict.

### What counts as work
- Adding a vertex where there is one doesn't count, so someone's stale edit can still delete or move it.
- A crease that I drew or laid since my base counts as one that I knew, and saw straight.
- A drawn mountain or valley is `assigned`, and not `redrawn`, to someone who would delete, lay or drag the crease under it.
- A crease that follows its end straight was `moved`, to anyone who hadn't seen that. The id of any of its former pieces then stands for the whole crease.
- A join that an earlier build saved only counts as assigning or committing if the crease that it kept got the fold or the commit, since nothing else was recorded.

### Which problem I'm told of
- If an edit has several conflicts, one that comes from someone's drag or join, from drawing over a crease or from the edit's own drag or join is only named if there's no other kind.
- If I name a piece that has been merged, and what's in my way happened to another piece before that, I'm told of the drag or join that made them one.
- A join of creases that someone had worked on since my base stops my join of them too, and I may be told of that join and not of the work.
- If several vertices wouldn't fold flat, the one with the lowest id is named.

### Dragging
- A crease that follows straight doesn't get back a part that I had deleted myself. The part that's still attached to the dragged vertex follows.
- If my own edits have taken such a crease on past the vertex that I drag, it bends there, and each side is straight. If I've laid one of its pieces across it, it follows the straightest way through the crossing.
- A drag that's sent in steps from one base leaves the vertices that each step's crossings made.
- Someone's drag of an end piece stops my drag to the same point even if the crease has been straightened or deleted since, and I'm told of the last such drag. A piece that's alone because the rest was deleted is still only a piece, until it's laid or follows straight. Creases that were partly merged always count as pieces.
- A drag doesn't conflict over a crease that was drawn over, if all of it has since been deleted.
- Someone's new draft that was drawn over stops my drag once it has been joined to another crease, as a crease that I knew would.
- Someone's assignment of a far piece of their own new crease doesn't stop my drag of its near end.
- Someone's join can make my drag move more than I saw, since all of the joined crease swings.

### Deleting
- If my own edits have taken a crease on past its end and I delete that vertex, all of the crease goes, with any others that my drags have merged with it.
- Deleting a vertex leaves the rest of a crease that I laid to it since my base, once its nearest piece has gone.
- I'm not told if someone has joined at the vertex that I delete. A join counts as laying its two creases, so my deletion is dropped and the line stays, as rule 9 allows.
- If a crease was joined in part, deleting it conflicts even when its own pieces have all gone, since some of it may live on in the other. A line that's then drawn over that part counts against the crease that was kept.

### Joining
- A vertex where the creases turn by a right angle or more is a corner, even if they're so short that it's within 100 units of the line.
- Whether a join leaves a crease half done is judged when its turn comes, even if a later join in the edit would finish the job. Creases that have been partly merged count as one for this.
- A split that someone has taken back by a join still stops an edit that joins the crease and then uses it.

### Connections
- My edit waits until I've been sent the revisions that I'm owed.
