// The names and numbers that clients and the server share.

// Vertices and creases are numbered from one counter, and an id is never used twice.
pub type VertexId = distinct Int
pub type CreaseId = distinct Int
pub type Item = vertex(VertexId) | crease(CreaseId)

// Each accepted edit makes the next revision. The blank sheet is revision 0.
pub type RevisionNumber = Int where it >= 0

pub type Author = Text where is_name(it), "must be 1 to 64 letters, digits, dots, - or _"
pub type EditNumber = Int where it >= 1

fn is_name(text: Str) -> Bool {
  1 <= text.size <= 64
    and text.bytes.all(c => c.is_letter() or c.is_digit() or c is '.' | '-' | '_')
}
