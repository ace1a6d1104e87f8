// All that the server saves, and the one way to edit it.
import server/saved_state
import server/store
import ./editor { Op }
import ./pattern { Pattern }

// Each accepted edit makes the next revision. The blank sheet is revision 0.
pub type RevisionNumber = Int where it >= 0

pub type Session {
  pub readonly pattern: Pattern = Pattern.new(),
  pub readonly revision: RevisionNumber = 0,
}

pub Session is store.Tables

pub const database = saved_state.Database<Session>.new()

pub Session is saved_state.Stored {
  fn rules(_before: Session, _after: Session, edit _tx: saved_state.Tx) {}
}

// Returns the revision that the edit made.
pub fn Session.submit(edit self, ops: [Op]) -> RevisionNumber {
  _ = editor.perform(edit @pattern, ops)
  @revision += 1
  @revision
}
