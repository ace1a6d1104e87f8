// Handles one connection. Clients only ever hear of what's safely on disk.
import error
import json
import net
import tasks
import server/listener
import ./backlog { Backlog }
import ./feed { Feed }
import ./ids { Author }
import ./protocol { ErrorCode, Hello, Message, Request, Welcome }
import ./session { database, Edit }

const max_line_size = 1 << 20

// A connection that's silent for this long gives up the news that it has kept, which can be large.
const backlog_timeout = 10s

pub const options: listener.Options = listener.Options {
  files_per_connection: 0,
  memory_per_connection: 64 << 10,
  limits: tasks.Limits { cpu: :per_slice(60s) },  // An edit's budget should run out long before.
  read_timeout: 60s,
  request_read_timeout: 60s,
  shutdown_timeout: 10s,
}

pub fn handle_connection(edit connection: listener.Connection, history_capacity: Size) {
  converse(edit connection, history_capacity) catch protocol.Error(problem) {
    connection.send(Message.error(problem).line())
  }
}

fn converse(edit connection: listener.Connection, history_capacity: Size) {
  connection.mark_idle()
  :hello(Hello { name }) = parse(connection.read_line(max_line_size))
    else fail protocol.Error { code: :bad_request, message: "the first message has to be hello" }
  next_number = database.state().receipts.next_number(name)
  connection.send(Message.welcome(Welcome { next_number }).line())

  var client = feed.start(edit connection), queue = Backlog.new()
  loop {
    // A designer may only watch. TCP keepalive drops a dead one.
    connection.idle_timeout = if queue.is_empty() { forever } else { backlog_timeout }
    next = next_request(edit connection, edit client) else {
      queue = Backlog.new()
      continue
    }

    :edit(request) = next
      else fail protocol.Error { code: :bad_request, message: "hello can only be sent once" }
    connection.flush()  // Output is held back while requests are queued, and an edit can be slow.
    answer = submit(edit queue, name, request, history_capacity)
    client.catch_up(edit connection)  // An answer comes after the revisions that it's about.
    connection.send(answer.line())
  }
}

// Sends revisions as they're saved, until the client sends a line. Returns none if it's idle too
// long.
fn next_request(edit connection: listener.Connection, edit client: Feed) -> Request? {
  loop {
    client.catch_up(edit connection)
    sent = client.revision
    watch = database.watch(state => state.history.latest > sent) catch _ {
      fail listener.EndReason.aborted
    }

    connection.mark_idle()  // A shutdown doesn't wait for a connection that is between requests.
    line = connection.read_line_or(max_line_size, watch.key, () => watch.is_due()) catch :idle {
      if connection.buffered_size() > 0 { fail listener.EndReason.idle }  // A line has stalled.
      return none
    }

    return parse(line else continue)
  }
}

// A bad line ends the connection, since the client may be speaking some other protocol.
fn parse(line: [u8]) -> Request {
  // allow(mass-assignment): a Point has only its coordinates, which the sender chooses.
  json.decode_strict<Request>(line) catch e {
    fail protocol.Error { code: :bad_request, message: "{e}" }
  }
}

fn submit(edit queue: Backlog, author: Author, request: Edit, history_capacity: Size) -> Message {
  answer = queue.submit(author, request, history_capacity) catch e {
    error.Error(failure) = e else fail listener.EndReason.aborted  // It was canceled as it waited.
    Log.line("can't save an edit: {failure}")
    fail explain_unsaved(failure)
  }

  protocol.answer_message(request.number, answer)
}

// A client is only told to resend if that could help.
fn explain_unsaved(failure: error.Error) -> protocol.Error {
  if not failure.was_rejected() {
    protocol.Error { code: :unavailable, message: "reconnect, and send the edit again" }
  } else if failure.server_kind() is :table_full {  // Only the table of names has a limit.
    protocol.Error { code: :bad_request, message: "there's no room for another name to edit" }
  } else {
    protocol.Error { code: :bad_request, message: "the edit can't be saved" }
  }
}

// The listener calls this whenever a connection ends, unless handle_connection returned normally.
pub fn send_goodbye(socket: net.Conn, reason: listener.EndReason) {
  match reason {
    :full => send_error(socket, :unavailable, "the server is full")
    :too_long => send_error(socket, :bad_request, "a line can have at most {max_line_size} bytes")
    :draining | :idle | :stopped(_) | :closed | :aborted => {}
  }
}

fn send_error(socket: net.Conn, code: ErrorCode, message: Str) {
  _ = Net.write(socket, Message.error(protocol.Error { code, message }).line())
}
