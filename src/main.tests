// These tests run the real main on a simulated network, disk and clock.
import server/scenarios { checkpoint, power_loss, send_sigterm, start, write_bytes }

with scenarios

fn with_server(scenario: fn()) {
  scenarios.run(main, settings: ["--listen", "127.0.0.1:8090"], scenario)
}

// Sends a line on the named connection, which stays open, and returns the lines that arrive.
fn send(connection: Str, line: Str) -> List<Text> { exchange(connection, "{line}\n") }

fn receive(connection: Str) -> List<Text> { exchange(connection, "") }

fn exchange(connection: Str, text: Str) -> List<Text> {
  write_bytes(connection, text, 5s).bytes().utf8_lossy().lines().map(line => copy line)
}

test "an accepted vertex survives a power failure" {
  with_server(() => {
    expect receive("ann") == [`{"type":"snapshot","revision":0,"vertices":[]}`]
    expect send("ann", `{"type":"edit","ops":[{"op":"add_vertex","at":{"x":5000,"y":7000}}]}`)
      == [`{"type":"accepted","revision":1}`]

    power_loss()
    start([])
    expect receive("bob")
      == [`{"type":"snapshot","revision":1,"vertices":[{"vertex":1,"at":{"x":5000,"y":7000}}]}`]
  })
}

test "a bad line closes the connection, and the lines after it aren't run" {
  with_server(() => {
    _ = receive("ann")
    off_the_sheet = `{"type":"edit","ops":[{"op":"add_vertex","at":{"x":-1,"y":0}}]}`
    reply = write_bytes("ann", off_the_sheet + "\n" + `{"type":"edit","ops":[]}` + "\n", 1s)
    expect reply.bytes().starts_with(`{"type":"error","code":"bad_request",`)
    expect reply.is_closed()
    expect receive("bob") == [`{"type":"snapshot","revision":0,"vertices":[]}`]
  })
}

test "a shutdown doesn't wait for an idle client" {
  with_server(() => {
    _ = receive("ann")
    since = checkpoint()
    send_sigterm()
    expect since.exit_codes() == [0]
    elapsed_ms = checkpoint().at - since.at
    expect elapsed_ms < 1000
  })
}
