// Handles one connection. Clients only ever hear of what's safely on disk.
import json
import net
import server/listener
import server/rules
import ./pattern { Vertex }
import ./protocol { Accepted, Edit, ErrorCode, Message, Request, Snapshot }
import ./session { database }

const max_line_size = 1 << 20

pub const options: listener.Options = listener.Options {
  files_per_connection: 0,
  request_read_timeout: 60s,
  shutdown_timeout: 10s,
}

pub fn handle_connection(edit connection: listener.Connection) {
  converse(edit connection) catch protocol.Error(problem) {
    connection.send(Message.error(problem).line())
  }
}

fn converse(edit connection: listener.Connection) {
  send_snapshot(edit connection)
  loop {
    connection.mark_idle()  // A shutdown doesn't wait for a connection that is between requests.
    :edit(request) = parse(connection.read_line(max_line_size))
    connection.send(submit(request).line())
  }
}

// A bad line ends the connection, since the client may be speaking some other protocol.
fn parse(line: [u8]) -> Request {
  // allow(mass-assignment): a Point has only its coordinates, which the sender chooses.
  json.decode_strict<Request>(line) catch e {
    fail protocol.Error { code: :bad_request, message: "{e}" }
  }
}

fn send_snapshot(edit connection: listener.Connection) {
  state = database.state()
  vertices = state.pattern.vertices.all().map(row => Vertex { vertex: row.key(), at: row.value() })
  connection.send(Message.snapshot(Snapshot { revision: state.revision, vertices }).line())
}

fn submit(request: Edit) -> Message {
  revision = database.change(rules.no_caller(), (state, _) => state.submit(request.ops)) catch e {
    Log.line("can't save an edit: {e}")
    fail protocol.Error { code: :unavailable, message: "the edit may not have been saved" }
  }

  :accepted(Accepted { revision })
}

// The listener calls this whenever a connection ends, unless handle_connection returned normally.
pub fn send_goodbye(socket: net.Conn, reason: listener.EndReason) {
  match reason {
    :full => send_error(socket, :unavailable, "the server is full")
    :too_long => send_error(socket, :bad_request, "a line can have at most {max_line_size} bytes")
    :draining | :idle | :stopped(_) | :closed | :aborted => {}
  }
}

fn send_error(socket: net.Conn, code: ErrorCode, message: Str) {
  _ = Net.write(socket, Message.error(protocol.Error { code, message }).line())
}
