// These tests run the real main on a simulated network, disk and clock.
import tasks
import server/scenarios { checkpoint, power_loss, send_sigterm, start, wait, write_bytes }

with scenarios

fn with_server(scenario: fn()) {
  scenarios.run(main, settings: ["--listen", "127.0.0.1:8090"], scenario)
}

// Sends a line on the named connection, which stays open, and returns the lines that arrive.
fn send(connection: Str, line: Str) -> List<Text> { exchange(connection, "{line}\n") }

fn receive(connection: Str) -> List<Text> { exchange(connection, "") }

fn exchange(connection: Str, text: Str) -> List<Text> {
  write_bytes(connection, text, 5s).bytes().utf8_lossy().lines().map(line => copy line)
}

fn add_vertex(x: Int, y: Int) -> Text {
  `{"type":"edit","ops":[{"op":"add_vertex","at":{"x":` + "{x}" + `,"y":` + "{y}" + `}}]}`
}

test "a revision goes to its author before the answer, and to someone who has only been watching" {
  with_server(() => {
    _ = receive("bob")
    wait(5m)
    _ = receive("ann")
    revision = `{"type":"revision","revision":1,"changes":[`
      + `{"change":"vertex_added","vertex":1,"at":{"x":5000,"y":7000}}]}`
    expect send("ann", add_vertex(5000, 7000)) == [revision, `{"type":"accepted","revision":1}`]
    expect receive("bob") == [revision]
  })
}

test "designers who edit at once are sent the same revisions in the same order" {
  with_server(() => {
    names = ["ann", "bob", "cy"]
    for name in names { _ = receive(name) }
    early =
      simulate(only: [], () => tasks.map_index(3, i => send(names[i], add_vertex(1000 * i, 0))))
    heard = List.filled_by(3, i => {
      (early[i] + receive(names[i])).filter(line => line.starts_with(`{"type":"revision"`))
    })

    expect heard[0].size == 3 and heard[1] == heard[0] and heard[2] == heard[0]
  })
}

test "an accepted vertex survives a power failure" {
  with_server(() => {
    expect receive("ann") == [`{"type":"snapshot","revision":0,"vertices":[]}`]
    expect send("ann", add_vertex(5000, 7000)).last() == `{"type":"accepted","revision":1}`

    power_loss()
    start([])
    expect receive("bob")
      == [`{"type":"snapshot","revision":1,"vertices":[{"vertex":1,"at":{"x":5000,"y":7000}}]}`]
  })
}

test "a bad line closes the connection, and the lines after it aren't run" {
  with_server(() => {
    _ = receive("ann")
    off_the_sheet = add_vertex(-1, 0)
    reply = write_bytes("ann", off_the_sheet + "\n" + `{"type":"edit","ops":[]}` + "\n", 1s)
    expect reply.bytes().starts_with(`{"type":"error","code":"bad_request",`)
    expect reply.is_closed()
    expect receive("bob") == [`{"type":"snapshot","revision":0,"vertices":[]}`]
  })
}

test "a shutdown doesn't wait for an idle client" {
  with_server(() => {
    _ = receive("ann")
    since = checkpoint()
    send_sigterm()
    expect since.exit_codes() == [0]
    elapsed_ms = checkpoint().at - since.at
    expect elapsed_ms < 1000
  })
}
