# Notes

## Open questions
- **Who may edit?** The spec has no sign-in, so anyone who can reach the port may edit, under any name.
- **Do creases need mountain and valley directions?** The spec's condition doesn't use them, so they have none.
- **What does moving a crease mean?** Here it's lifted and laid between two other ends, and its old vertices stay. To drag a crease along with its neighbours, move its vertices.
- **Can a draft be rejected for flat folding?** Only if splitting a committed crease bends it past the tolerance. That takes a new vertex that's a little off the crease's line and within about a thousandth of the sheet of another vertex, or a rounded crossing that's some fifty times closer still. It can also happen at a vertex that was already at the very limit of the tolerance. Rule 1 wins there.

## What must always hold
1. Wherever committed creases meet inside the sheet, they fold flat: there's an even number of them, and the alternating angles have equal sums.
2. My edit happens whole or not at all, and if it's rejected I'm told why.
3. An edit that I send again never applies twice.
4. We all end up with the same pattern, even after reconnecting.
5. Once I'm told that my edit was accepted, a crash doesn't lose it.
6. Creases only ever meet at a vertex.
7. My edit never undoes work of someone else's that I hadn't seen. I'm told of the conflict instead.

## Other rules that a user would notice
- A point that a client gives within 100 units of the sheet's edge is put on the edge.
- A committed crease can be moved or deleted, if every vertex still folds flat. It stays committed when it's moved, and can't be made a draft again.
- Pieces aren't joined again when the crease that split them goes. Their vertex stays until someone deletes it.
- A move never merges two vertices or two creases. It's rejected, as is a new vertex that would pinch two creases into one.
- An edit can't name a vertex or a crease that it adds itself, so a crease is drawn in one edit and committed in a later one.
- An accepted edit makes a revision even if rebasing left it nothing to change.
- If several vertices wouldn't fold flat, the one with the lowest id is named.
- Connections with the same name are one author, and share its edit numbers.
