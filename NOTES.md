# Notes

## Open questions
- **Who may edit?** The spec has no sign-in, so anyone who can reach the port may edit, under any name.
- **Do creases need mountain and valley directions?** The spec's condition doesn't use them, so they have none.
- **What does moving a crease mean?** Here it's lifted and laid between two other ends, and its old vertices stay. To drag a crease along with its neighbours, move its vertices.

## What must always hold
1. Wherever committed creases meet inside the sheet, they fold flat: there's an even number of them, and the alternating angles have equal sums.
2. My edit happens whole or not at all, and if it's rejected I'm told why.
3. An edit that I send again never applies twice.
4. We all end up with the same pattern, even after reconnecting.
5. Once I'm told that my edit was accepted, a crash doesn't lose it.
6. Creases only ever meet at a vertex.
7. My edit never undoes work of someone else's that I hadn't seen. I'm told of the conflict instead.
