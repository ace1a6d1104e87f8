// All that the server saves, and the one way to edit it.
import server/saved_state
import server/store
import ./editor { Op }
import ./history { History, Revision, RevisionNumber }
import ./pattern { Pattern }

pub type Session {
  pub readonly pattern: Pattern = Pattern.new(),
  pub readonly history: History = History.new(),
}

pub Session is store.Tables

pub const database = saved_state.Database<Session>.new()

pub Session is saved_state.Stored {
  fn rules(_before: Session, _after: Session, edit _tx: saved_state.Tx) {}
}

// Returns the revision that the edit made.
pub fn Session.submit(edit self, ops: [Op]) -> RevisionNumber {
  changes = editor.perform(edit @pattern, ops)
  @history.add(Revision { changes: Frozen.of(changes) })
  @history.latest
}
