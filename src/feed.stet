// Keeps one client's copy of the pattern up to date. Each connection reads the history at its own
// pace, so a slow client holds up nobody, and needs no outbox.
import json { Json }
import server/listener
import ./history { Revision }
import ./ids { CreaseId, RevisionNumber, VertexId }
import ./pattern { Fold, Vertex }
import ./session { database, Session }

// A message can take many megabytes, so it's encoded and sent in parts of about this size.
const part_size = 16 << 10

// `revision` is the latest one that the client has been sent.
pub type Feed { pub readonly revision: RevisionNumber }

data SnapshotCrease is Json {
  crease: CreaseId,
  from: VertexId,
  to: VertexId,
  committed: Bool,
  fold: Fold,
}

pub fn start(edit connection: listener.Connection) -> Feed {
  state = database.state()
  send_snapshot(edit connection, state)
  Feed { revision: state.history.latest }
}

// Sends every revision that had been saved when this was called. A client that has fallen behind
// the history gets a new snapshot instead.
pub fn Feed.catch_up(edit self, edit connection: listener.Connection) {
  latest = database.state().history.latest
  while @revision < latest {
    revision = database.state().history.get(@revision + 1) else {
      @revision = start(edit connection).revision
      return
    }

    @revision += 1
    send_revision(edit connection, @revision, revision)
  }
}

fn send_snapshot(edit connection: listener.Connection, state: Session) {
  var out = begin_message("snapshot", state.history.latest)
  out.add_name("vertices")
  out.open_list()
  for row in state.pattern.vertices.all() {
    send_item(edit connection, edit out, Vertex { vertex: row.key(), at: row.value() })
  }

  out.close_list()

  out.add_name("creases")
  out.open_list()
  for row in state.pattern.creases.all() {
    crease = row.value()
    send_item(edit connection, edit out, SnapshotCrease {
      crease: row.key(),
      from: crease.from.vertex,
      to: crease.to.vertex,
      committed: crease.is_committed,
      fold: crease.fold,
    })
  }

  out.close_list()
  end_message(edit connection, out)
}

fn send_revision(edit connection: listener.Connection, number: RevisionNumber, revision: Revision) {
  var out = begin_message("revision", number)
  out.add_name("author")
  out.add_text(revision.author)
  out.add_name("number")
  out.add_int(revision.edit_number)
  out.add_name("changes")
  out.open_list()
  for change in revision.changes.value { send_item(edit connection, edit out, change) }
  out.close_list()
  end_message(edit connection, out)
}

fn begin_message(kind: Str, revision: RevisionNumber) -> json.Encoder {
  var out = json.Encoder.new()
  out.open_object()
  out.add_name("type")
  out.add_text(kind)
  out.add_name("revision")
  out.add_int(revision)
  out
}

fn send_item<T: Json>(edit connection: listener.Connection, edit out: json.Encoder, item: T) {
  out.add_value(item, (value, text) => text.add(json.encode(value)))
  if out.text.size >= part_size { connection.send(out.take_written()) }
}

fn end_message(edit connection: listener.Connection, take out: json.Encoder) {
  out.close_object()
  connection.send(out.finish() + "\n")
}
