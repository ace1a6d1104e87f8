// These tests run the real main on a simulated network, disk and clock.
import sim
import tasks
import server/scenarios {
  checkpoint, power_loss, send_sigterm, set_disk_fault, start, wait, write_bytes,
}

with scenarios

fn with_server(scenario: fn()) {
  scenarios.run(main, settings: ["--listen", "127.0.0.1:8090"], scenario)
}

// Sends a line on the named connection, which stays open, and returns the lines that arrive.
fn send(connection: Str, line: Str) -> List<Text> { exchange(connection, "{line}\n") }

fn receive(connection: Str) -> List<Text> { exchange(connection, "") }

fn exchange(connection: Str, text: Str) -> List<Text> {
  write_bytes(connection, text, 5s).bytes().utf8_lossy().lines().map(line => copy line)
}

// Opens the named connection, and says hello. Returns the welcome and the snapshot.
fn connect(connection: Str, name: Str) -> List<Text> {
  send(connection, `{"type":"hello","name":"NAME"}`.replace("NAME", name))
}

fn edit_line(number: Int, ops: [Text], base: Int = 0) -> Text {
  "\{\"type\":\"edit\",\"number\":{number},\"base\":{base},\"ops\":[{ops.join(",")}]}"
}

fn point(x: Int, y: Int) -> Text { "\{\"x\":{x},\"y\":{y}}" }

fn add_vertex(x: Int, y: Int) -> Text { `{"op":"add_vertex","at":` + point(x, y) + "}" }

fn add_crease(from: Str, to: Str) -> Text {
  "\{\"op\":\"add_crease\",\"from\":\{\"at\":{from}},\"to\":\{\"at\":{to}}}"
}

fn accepted(number: Int, revision: Int) -> Text {
  "\{\"type\":\"accepted\",\"number\":{number},\"revision\":{revision}}"
}

const blank_sheet = `{"type":"snapshot","revision":0,"vertices":[],"creases":[]}`

const one_vertex = `{"type":"snapshot","revision":1,`
  + `"vertices":[{"vertex":1,"at":{"x":5000,"y":7000}}],"creases":[]}`

test "a revision goes to its author before the answer, and to someone who has only been watching" {
  with_server(() => {
    expect connect("bob", "bob") == [`{"type":"welcome","next_number":1}`, blank_sheet]
    wait(5m)
    _ = connect("ann", "ann")
    revision = `{"type":"revision","revision":1,"author":"ann","number":1,"changes":[`
      + `{"change":"vertex_added","vertex":1,"at":{"x":5000,"y":7000}}]}`
    expect send("ann", edit_line(1, [add_vertex(5000, 7000)])) == [revision, accepted(1, 1)]
    expect receive("bob") == [revision]
  })
}

test "each kind of change, and a snapshot of what they leave, is sent as README.md says" {
  with_server(() => {
    for name in ["ann", "bob", "watcher"] { _ = connect(name, name) }
    _ = send("ann", edit_line(1, [add_crease(point(0, 0), point(9000, 0)), add_vertex(0, 7000)]))
    _ = send("bob", edit_line(1, [`{"op":"commit","creases":[3]}`, add_vertex(4000, 0)], base: 1))
    _ = send(
      "ann",
      edit_line(
        2,
        [
          `{"op":"move_vertex","vertex":4,"to":` + point(0, 8000) + "}",
          `{"op":"move_crease","crease":6,"from":{"vertex":4},"to":{"vertex":5}}`,
          `{"op":"delete_crease","crease":7}`,
          `{"op":"delete_vertex","vertex":2}`,
          add_crease(point(0, 0), point(4000, 0)),
        ],
        base: 2,
      ),
    )

    expect receive("watcher") == [
      `{"type":"revision","revision":1,"author":"ann","number":1,"changes":[`
        + `{"change":"vertex_added","vertex":1,"at":{"x":0,"y":0}},`
        + `{"change":"vertex_added","vertex":2,"at":{"x":9000,"y":0}},`
        + `{"change":"crease_added","crease":3,"from":1,"to":2},`
        + `{"change":"vertex_added","vertex":4,"at":{"x":0,"y":7000}}]}`,
      `{"type":"revision","revision":2,"author":"bob","number":1,"changes":[`
        + `{"change":"crease_committed","crease":3},`
        + `{"change":"vertex_added","vertex":5,"at":{"x":4000,"y":0}},`
        + `{"change":"crease_split","crease":3,"pieces":[`
        + `{"crease":6,"from":1,"to":5},{"crease":7,"from":5,"to":2}]}]}`,
      `{"type":"revision","revision":3,"author":"ann","number":2,"changes":[`
        + `{"change":"vertex_moved","vertex":4,"at":{"x":0,"y":8000}},`
        + `{"change":"crease_moved","crease":6,"from":4,"to":5},`
        + `{"change":"crease_deleted","crease":7},`
        + `{"change":"vertex_deleted","vertex":2},`
        + `{"change":"crease_added","crease":8,"from":1,"to":5}]}`,
    ]

    expect connect("late", "late")[1]
      == `{"type":"snapshot","revision":3,"vertices":[`
        + `{"vertex":1,"at":{"x":0,"y":0}},{"vertex":4,"at":{"x":0,"y":8000}},`
        + `{"vertex":5,"at":{"x":4000,"y":0}}],"creases":[`
        + `{"crease":6,"from":4,"to":5,"committed":true,"fold":"unassigned"},`
        + `{"crease":8,"from":1,"to":5,"committed":false,"fold":"unassigned"}]}`
  })
}

test "an edit that's made while a snapshot is being sent follows that snapshot" {
  with_server(() => {
    _ = connect("ann", "ann")
    more_than_a_socket_holds = List.filled_by(2500, i => add_vertex(300_000 * i, 5000))
    _ = send("ann", edit_line(1, more_than_a_socket_holds))
    snapshot = connect("quick", "quick")[1]

    start_of_it =
      write_bytes("slow", `{"type":"hello","name":"slow"}` + "\n", 0s).bytes().utf8_lossy()
    wait(1s)
    revision = send("ann", edit_line(2, [add_vertex(0, 0)], base: 1))[0]
    rest = write_bytes("slow", "", 5s).bytes().utf8_lossy()
    expect (start_of_it + rest).lines()[1..] == [snapshot, revision]
  })
}

test "designers who edit at once are sent the same revisions in the same order" {
  with_server(() => {
    names = ["ann", "bob", "cy"]
    for name in names { _ = connect(name, name) }
    early = simulate(only: [], () => {
      tasks.map_index(3, i => send(names[i], edit_line(1, [add_vertex(1000 * i, 0)])))
    })

    heard = List.filled_by(3, i => {
      (early[i] + receive(names[i])).filter(line => line.starts_with(`{"type":"revision"`))
    })

    expect heard[0].size == 3 and heard[1] == heard[0] and heard[2] == heard[0]
  })
}

test "of two designers who move a vertex at once, one is told of the conflict" {
  with_server(() => {
    names = ["ann", "bob"]
    _ = connect("host", "host")
    _ = send("host", edit_line(1, [add_vertex(5000, 7000)]))
    for name in names { _ = connect(name, name) }
    answers = simulate(only: [], () => {
      tasks.map_index(2, i => {
        move = `{"op":"move_vertex","vertex":1,"to":` + point(1000 * i, 0) + "}"
        send(names[i], edit_line(1, [move], base: 1)).last() else "no answer"
      })
    })

    winner = answers.find(accepted(1, 2)) else panic("neither was accepted")
    conflict = `{"type":"rejected","number":1,"problem":{"kind":"conflict","item":{"vertex":1},`
      + `"event":"moved","revision":2,"author":"NAME"},`
      + `"message":"vertex 1 was moved by NAME in revision 2"}`
    expect answers[1 - winner] == conflict.replace("NAME", names[winner])
  })
}

test "an edit that's sent on two connections at once applies once" {
  with_server(() => {
    connections = ["first", "second"]
    for connection in connections { _ = connect(connection, "ann") }
    line = edit_line(1, [add_vertex(5000, 7000)])
    replies = simulate(only: [], () => tasks.map_index(2, i => send(connections[i], line)))
    expect replies.all(reply => reply.last() == accepted(1, 1))
    expect connect("third", "ann") == [`{"type":"welcome","next_number":2}`, one_vertex]
  })
}

test "a resent edit isn't confirmed while the first is still being saved" {
  with_server(() => {
    connections = ["first", "second"]
    for connection in connections { _ = connect(connection, "ann") }
    set_disk_fault(:slow(2s))
    line = edit_line(1, [add_vertex(5000, 7000)])
    for connection in connections {
      expect write_bytes(connection, "{line}\n", 200ms).bytes().is_empty()
    }

    wait(10s)
    heard = receive("first")
    expect heard.size == 2 and heard[1] == accepted(1, 1) and receive("second") == heard
  })
}

test "an answer doesn't wait for the edits that were sent after it" {
  with_server(() => {
    _ = connect("ann", "ann")
    set_disk_fault(:slow(1s))
    lines = List.filled_by(20, i => edit_line(i + 1, [add_vertex(1000 * i, 0)]))
    heard = send("ann", lines.join("\n"))
    expect heard.has(accepted(1, 1)) and not heard.has(accepted(20, 20))
  })
}

// This runs many times, with a crash, a power loss or a bad disk at each write in turn.
test "whatever fails, an accepted edit is kept, and a resent one applies once" {
  with_server(() => {
    _ = connect("before", "ann")
    line = edit_line(1, [add_vertex(5000, 7000)])
    was_accepted = simulate(() => send("before", line)).last() == accepted(1, 1)

    snapshot = connect("after", "ann")[1]
    expect snapshot == one_vertex or (snapshot == blank_sheet and not was_accepted)
    expect send("after", line).last() == accepted(1, 1)

    power_loss()
    start([])
    expect connect("last", "ann")[1] == one_vertex
    expect send("last", line) == [accepted(1, 1)]
  })
}

test "a rejected edit leaves nothing behind, and gets the same answer after a restart" {
  with_server(() => {
    for name in ["ann", "bob"] { _ = connect(name, name) }
    line = edit_line(1, [add_vertex(5000, 7000), add_crease(point(0, 0), point(0, 0))])
    rejected = `{"type":"rejected","number":1,"problem":{"kind":"zero_length","at":{"x":0,"y":0}},`
      + `"message":"both ends of a crease would be at (0, 0)"}`
    expect send("ann", line) == [rejected]
    expect receive("bob").is_empty()

    power_loss()
    start([])
    expect connect("again", "ann") == [`{"type":"welcome","next_number":2}`, blank_sheet]
    expect send("again", line) == [rejected]
  })
}

test "a commit that wouldn't fold flat is rejected with its vertex, after a restart too" {
  with_server(() => {
    _ = connect("before", "ann")
    _ = send("before", edit_line(1, [add_crease(point(0, 0), point(9000, 9000))]))
    power_loss()
    start([])

    _ = connect("after", "ann")
    expect send("after", edit_line(2, [`{"op":"commit","creases":[3]}`], base: 1)) == [
      `{"type":"rejected","number":2,"problem":{"kind":"odd_creases","vertex":2,`
        + `"at":{"x":9000,"y":9000},"count":1},`
        + `"message":"vertex 2 at (9000, 9000) would have an odd number of committed creases (1)"}`,
    ]
  })
}

test "half of a line that was drawn over a crease can't be taken unseen, after a restart too" {
  with_server(() => {
    for name, far in Map.of_pairs([("ann", 500_000_000), ("bob", 1_000_000_000)]) {
      _ = connect(name, name)
      _ = send(name, edit_line(1, [add_crease(point(0, 0), point(far, far))]))
    }

    power_loss()
    start([])

    _ = connect("after", "ann")
    delete = `{"op":"delete_crease","crease":3}`
    move = `{"op":"move_crease","crease":3,"from":{"at":{"x":0,"y":200000000}},`
      + `"to":{"at":{"x":100000000,"y":1000000000}}}`
    conflict =
      `{"type":"rejected","number":NUMBER,"problem":{"kind":"conflict","item":{"crease":3},`
        + `"event":"redrawn","revision":2,"author":"bob"},`
        + `"message":"crease 3 was drawn over by bob in revision 2"}`
    drag = `{"op":"move_vertex","vertex":1,"to":{"x":0,"y":300000000}}`
    for i, op in [delete, move, `{"op":"delete_vertex","vertex":1}`, drag] {
      expect send("after", edit_line(i + 2, [op], base: 1))
        == [conflict.replace("NUMBER", "{i + 2}")]
    }

    expect send("after", edit_line(6, [delete], base: 2)).last() == accepted(6, 3)
  })
}

test "a second commit changes nothing, and protects the crease after a restart too" {
  with_server(() => {
    _ = connect("ann", "ann")
    across = add_crease(point(0, 500_000_000), point(1_000_000_000, 500_000_000))
    commit = `{"op":"commit","creases":[3]}`
    for base, op in [across, commit] { _ = send("ann", edit_line(base + 1, [op], base)) }
    _ = connect("bob", "bob")
    expect send("bob", edit_line(1, [commit], base: 1))
      == [`{"type":"revision","revision":3,"author":"bob","number":1,"changes":[]}`, accepted(1, 3)]

    power_loss()
    start([])

    _ = connect("after", "ann")
    delete = `{"op":"delete_crease","crease":3}`
    lay = `{"op":"move_crease","crease":3,"from":{"at":{"x":0,"y":200000000}},`
      + `"to":{"at":{"x":1000000000,"y":200000000}}}`
    drag = `{"op":"move_vertex","vertex":2,"to":{"x":1000000000,"y":800000000}}`
    conflict =
      `{"type":"rejected","number":NUMBER,"problem":{"kind":"conflict","item":{"crease":3},`
        + `"event":"committed","revision":3,"author":"bob"},`
        + `"message":"crease 3 was committed by bob in revision 3"}`
    for i, op in [delete, lay, `{"op":"delete_vertex","vertex":1}`, drag] {
      expect send("after", edit_line(i + 3, [op], base: 2))
        == [conflict.replace("NUMBER", "{i + 3}")]
    }

    expect send("after", edit_line(7, [commit], base: 2)).last() == accepted(7, 4)
    expect send("after", edit_line(8, [delete], base: 3)).last() == accepted(8, 5)
  })
}

test "a crease that was cut before a restart isn't left bent, or as a stub" {
  with_server(() => {
    across = add_crease(point(0, 5000), point(9000, 5000))
    drag = `{"op":"move_vertex","vertex":2,"to":{"x":9000,"y":8000}}`
    delete = `{"op":"delete_vertex","vertex":1}`
    (op, heard) = each(
      (drag, `"message":"crease 3 was moved by bob in revision 3"}`),
      (delete, `"changes":[{"change":"crease_deleted","crease":6}]}`),
    )
    _ = connect("bob", "bob")
    for base, next in [across, add_vertex(4000, 5000), op] {
      _ = send("bob", edit_line(base + 1, [next], base))
    }

    power_loss()
    start([])

    _ = connect("ann", "ann")
    expect send("ann", edit_line(1, [op], base: 1))[0].ends_with(heard)
  })
}

// As revision 1, Ann draws crease 3 across the sheet, from vertex 1 to vertex 2.
fn start_across() {
  for name in ["ann", "bob"] { _ = connect(name, name) }
  _ = send("ann", edit_line(1, [add_crease(point(0, half), point(2 * half, half))]))
}

const half = 500_000_000

fn assign(creases: Str, fold: Str) -> Text {
  "\{\"op\":\"assign\",\"creases\":[{creases}],\"fold\":\"{fold}\"}"
}

test "a fold is broadcast, inherited by the crease's pieces, and kept across a restart" {
  with_server(() => {
    start_across()
    revision = `{"type":"revision","revision":2,"author":"ann","number":2,"changes":[`
      + `{"change":"crease_assigned","crease":3,"fold":"mountain"}]}`
    expect send("ann", edit_line(2, [assign("3", "mountain")], base: 1))
      == [revision, accepted(2, 2)]
    expect receive("bob").last() == revision
    _ = send("bob", edit_line(1, [add_crease(point(half, 0), point(half, 2 * half))], base: 2))

    power_loss()
    start([])
    expect connect("late", "late")[1].ends_with(
      `"creases":[{"crease":8,"from":4,"to":7,"committed":false,"fold":"unassigned"},`
        + `{"crease":9,"from":7,"to":5,"committed":false,"fold":"unassigned"},`
        + `{"crease":10,"from":1,"to":7,"committed":false,"fold":"mountain"},`
        + `{"crease":11,"from":7,"to":2,"committed":false,"fold":"mountain"}]}`
    )
  })
}

test "a wrong count of folds is rejected with its vertex, and again after a restart" {
  with_server(() => {
    start_across()
    _ = send("bob", edit_line(1, [add_crease(point(half, 0), point(half, 2 * half))], base: 1))
    _ = send("ann", edit_line(2, [`{"op":"commit","creases":[8,9,10,11]}`], base: 2))
    line = edit_line(3, [assign("8,9,10,11", "mountain")], base: 3)
    rejected = `{"type":"rejected","number":3,"problem":{"kind":"wrong_fold_count","vertex":7,`
      + `"at":{"x":500000000,"y":500000000},"mountains":4,"valleys":0},"message":`
      + `"vertex 7 at (500000000, 500000000) wouldn't fold flat with 4 mountains and 0 valleys"}`
    expect send("ann", line) == [rejected]

    power_loss()
    start([])
    _ = connect("after", "ann")
    expect send("after", line) == [rejected]
  })
}

test "paper that would pass through itself is rejected with its vertex" {
  with_server(() => {
    _ = connect("ann", "ann")
    ends = [point(2 * half, half), point(2 * half, 2 * half), point(0, 2 * half), point(half, 0)]
    _ = send("ann", edit_line(1, ends.map(end => add_crease(point(half, half), end))))
    _ = send("ann", edit_line(2, [`{"op":"commit","creases":[3,5,7,9]}`], base: 1))
    expect send("ann", edit_line(3, [assign("3,5,9", "mountain"), assign("7", "valley")], base: 2))
      == [
        `{"type":"rejected","number":3,"problem":{"kind":"paper_collides","vertex":1,`
          + `"at":{"x":500000000,"y":500000000}},"message":`
          + `"the paper would pass through itself at vertex 1 at (500000000, 500000000)"}`,
      ]
  })
}

fn draw_folded(from: Str, to: Str, fold: Str) -> Text {
  "{add_crease(from, to).trim_suffix("}")},\"fold\":\"{fold}\"}"
}

test "a drawn line's fold is broadcast, and the opposite one can't be drawn over it" {
  with_server(() => {
    for name in ["bob", "ann"] { _ = connect(name, name) }
    left = point(0, half)
    expect send("ann", edit_line(1, [draw_folded(left, point(half, half), "mountain")]))[0]
      .ends_with(
        `{"change":"crease_added","crease":3,"from":1,"to":2},`
          + `{"change":"crease_assigned","crease":3,"fold":"mountain"}]}`
      )

    expect send("bob", edit_line(1, [draw_folded(left, point(2 * half, half), "valley")])).last()
      == `{"type":"rejected","number":1,"problem":{"kind":"mixed_folds",`
        + `"at":{"x":250000000,"y":500000000}},`
        + `"message":"a crease would be both a mountain and a valley at (250000000, 500000000)"}`
  })
}

test "a second assignment changes nothing, and protects the crease after a restart too" {
  with_server(() => {
    start_across()
    _ = send("bob", edit_line(1, [assign("3", "valley")], base: 1))
    expect send("ann", edit_line(2, [assign("3", "valley")], base: 1))[1..]
      == [`{"type":"revision","revision":3,"author":"ann","number":2,"changes":[]}`, accepted(2, 3)]

    power_loss()
    start([])

    _ = connect("after", "bob")
    expect send("after", edit_line(2, [`{"op":"delete_crease","crease":3}`], base: 2)) == [
      `{"type":"rejected","number":2,"problem":{"kind":"conflict","item":{"crease":3},`
        + `"event":"assigned","revision":3,"author":"ann"},`
        + `"message":"crease 3 was assigned by ann in revision 3"}`,
    ]
  })
}

test "of two designers who choose opposite folds at once, one is told of the conflict" {
  with_server(() => {
    start_across()
    (names, folds) = (["bob", "cy"], ["mountain", "valley"])
    _ = connect("cy", "cy")
    answers = simulate(only: [], () => {
      tasks.map_index(2, i => {
        send(names[i], edit_line(1, [assign("3", folds[i])], base: 1)).last() else "no answer"
      })
    })

    winner = answers.find(accepted(1, 2)) else panic("neither was accepted")
    expect answers[1 - winner].contains("crease 3 was assigned by {names[winner]} in revision 2")
    expect connect("late", "late")[1].ends_with("\"fold\":\"{folds[winner]}\"}]}")
  })
}

test "a fold can only be mountain, valley or unassigned" {
  with_server(() => {
    start_across()
    op = each(
      `{"op":"assign","creases":[3]`,
      `{"op":"add_crease","from":{"vertex":1},"to":{"vertex":2}`,
    )
    fold = each(`"flat"`, `"Mountain"`, `""`, "null", "0", `["valley"]`, `{"valley":[]}`)
    expect send("ann", edit_line(2, [op + `,"fold":` + fold + "}"], base: 1))[0]
      .starts_with(`{"type":"error","code":"bad_request",`)
  })
}

// Bob draws a guide across Ann's crease, and deletes it again. That's revision 3.
fn start_with_leftover() {
  start_across()
  _ = send("bob", edit_line(1, [add_crease(point(half, 0), point(half, 2 * half))], base: 1))
  clear = [8, 9].map(crease => "\{\"op\":\"delete_crease\",\"crease\":{crease}}")
  _ = send("bob", edit_line(2, clear, base: 2))
  _ = receive("ann")
}

const join_at_7 = `{"op":"join","vertex":7}`

test "a join is broadcast as ordinary changes, and leaves one crease after a restart" {
  with_server(() => {
    start_with_leftover()
    revision = `{"type":"revision","revision":4,"author":"ann","number":2,"changes":[`
      + `{"change":"crease_deleted","crease":11},`
      + `{"change":"crease_moved","crease":10,"from":1,"to":2},`
      + `{"change":"vertex_deleted","vertex":7}]}`
    expect send("ann", edit_line(2, [join_at_7], base: 3)) == [revision, accepted(2, 4)]
    expect receive("bob") == [revision]

    power_loss()
    start([])
    expect connect("after", "ann")[1]
      == `{"type":"snapshot","revision":4,"vertices":[`
        + `{"vertex":1,"at":{"x":0,"y":500000000}},{"vertex":2,"at":{"x":1000000000,"y":500000000}},`
        + `{"vertex":4,"at":{"x":500000000,"y":0}},{"vertex":5,"at":{"x":500000000,"y":1000000000}}],`
        + `"creases":[{"crease":10,"from":1,"to":2,"committed":false,"fold":"unassigned"}]}`

    drag = `{"op":"move_vertex","vertex":2,"to":{"x":1000000000,"y":800000000}}`
    expect send("after", edit_line(3, [drag], base: 4))[0].ends_with(
      `"changes":[{"change":"vertex_moved","vertex":2,"at":{"x":1000000000,"y":800000000}}]}`
    )
  })
}

test "a join where a guide still crosses is rejected with its vertex, and again after a restart" {
  with_server(() => {
    start_across()
    _ = send("bob", edit_line(1, [add_crease(point(half, 0), point(half, 2 * half))], base: 1))
    line = edit_line(2, [join_at_7], base: 2)
    rejected = `{"type":"rejected","number":2,"problem":{"kind":"cannot_join","vertex":7,`
      + `"at":{"x":500000000,"y":500000000},"count":4},"message":`
      + `"vertex 7 at (500000000, 500000000) has 4 creases, and a join needs two"}`
    expect send("ann", line).last() == rejected

    power_loss()
    start([])
    _ = connect("after", "ann")
    expect send("after", line) == [rejected]
  })
}

test "of two designers who join at a vertex at once, the second changes nothing" {
  with_server(() => {
    start_with_leftover()
    lines = [("ann", 2), ("bob", 3)].map(
      ((name, number)) => (name, edit_line(number, [join_at_7], base: 3))
    )
    heard = tasks.map(lines, ((name, line)) => send(name, line) + receive(name))
    for replies in heard {
      expect replies.count(reply => reply.starts_with(`{"type":"accepted"`)) == 1
      expect replies.any(
        reply => reply.starts_with(`{"type":"revision","revision":5,`)
          and reply.ends_with(`"changes":[]}`)
      )
    }
  })
}

// The host draws 2,000 creases in revision 1, and does something to each of them in revision 2.
fn set_up_backlog(work: fn(Int) -> Text) {
  _ = connect("host", "host")
  creases = List.filled_by(2000, i => add_crease(point(i * 500_000, 0), point(i * 500_000, 9000)))
  _ = send("host", edit_line(1, creases))
  expect send("host", edit_line(2, List.filled_by(2000, work), base: 1)).last() == accepted(2, 2)
}

// Each designer sends these edits without waiting, all at the same time. Each edit adds a vertex.
fn send_queues(names: [Str], first: Int, count: Size, base: Int) {
  heard = tasks.map_index(names.size, who => {
    lines = List.filled_by(count, i => {
      edit_line(first + i, [add_vertex(1000 * (first + i), 10_000_000 * (who + 1))], base)
    })

    write_bytes(names[who], lines.join("\n") + "\n", 2s).bytes().utf8_lossy()
  })

  expect heard.all(text => text.count(`"accepted"`) == count)
}

fn drag(vertex: Int, to: Str) -> Text {
  "\{\"op\":\"move_vertex\",\"vertex\":{vertex},\"to\":{to}}"
}

test "once a queue is under way, its edits cost less than twice as much from an old base" {
  set_time_limit(120s)
  kind = each(0..3)
  names = ["ann", "bob", "cy"][..each(1, 3)].map(name => name[..])
  with_server(() => {
    set_up_backlog(i => match kind {
      0 => add_vertex(i * 500_000, 4000)
      1 => drag(3 * i + 2, point(i * 500_000, 8000))
      else => add_crease(point(i * 500_000, 0), point(i * 500_000, 4000))
    })

    for name in names { _ = connect(name, name) }
    set_disk_fault(:slow(10ms))  // so that one designer's edit comes while another's is being saved
    from_new = sim.bytes_allocated(() => send_queues(names, 1, 10, base: 2))
    send_queues(names, 11, 5, base: 1)
    from_old = sim.bytes_allocated(() => send_queues(names, 16, 10, base: 1))
    expect from_old < 2 * from_new
  })
}

// Ann has sent two edits with base 1, so her connection holds much news.
fn start_queue() {
  set_up_backlog(i => drag(3 * i + 2, point(i * 500_000, 8000)))
  for name in ["ann", "bob"] { _ = connect(name, name) }
  send_queues(["ann"], 1, 2, base: 1)
}

test "a queue's edit is told of work that's still being saved when it comes" {
  set_time_limit(120s)
  with_server(() => {
    start_queue()
    set_disk_fault(:slow(1s))
    _ = write_bytes("bob", edit_line(1, [drag(1, point(200, 0))], base: 4) + "\n", 100ms)
    expect send("ann", edit_line(3, [drag(1, point(300, 0))], base: 1))
      .any(line => line.contains("vertex 1 was moved by bob in revision 5"))
  })
}

test "a queue doesn't shut anyone out, and goes on after a long pause" {
  set_time_limit(120s)
  with_server(() => {
    start_queue()
    set_disk_fault(:slow(1s))
    lines = List.filled_by(20, i => edit_line(i + 3, [], base: 1))
    _ = write_bytes("ann", lines.join("\n") + "\n", 100ms)
    expect send("bob", edit_line(1, [], base: 4)).has(accepted(1, 6))
    wait(5m)
    expect send("ann", edit_line(23, [], base: 1)).last() == accepted(23, 26)
  })
}

test "a line that stalls still ends a connection that holds news" {
  set_time_limit(120s)
  with_server(() => {
    start_queue()
    expect not write_bytes("ann", `{"type":`, 30s).is_closed()
    expect write_bytes("ann", "", 1m).is_closed()
  })
}

test "a queue is told once its base has been forgotten" {
  scenarios.run(main, settings: ["--listen", "127.0.0.1:8090", "--history", "4"], () => {
    _ = connect("ann", "ann")
    heard =
      send("ann", List.filled_by(5, i => edit_line(i + 1, [add_vertex(1000 * i, 0)])).join("\n"))
    expect heard.has(accepted(3, 3)) and heard.count(line => line.contains("forgotten_base")) == 2
  })
}

test "a client that stops reading holds up nobody, and then gets a new snapshot" {
  scenarios.run(main, settings: ["--listen", "127.0.0.1:8090", "--history", "0"], () => {
    for name in ["ann", "slow"] { _ = connect(name, name) }
    more_than_a_socket_holds = List.filled_by(1500, i => add_vertex(600_000 * i, 5000))
    for number, ops in [more_than_a_socket_holds, [add_vertex(0, 0)], [add_vertex(0, 9000)]] {
      expect send("ann", edit_line(number + 1, ops, base: number)).last()
        == accepted(number + 1, number + 1)
    }

    heard = receive("slow")
    expect heard.size == 2 and heard[0].starts_with(`{"type":"revision","revision":1,`)
    expect heard[1] == connect("new", "new")[1]
  })
}

test "a client that's overtaken while it catches up goes on from its new snapshot" {
  scenarios.run(main, settings: ["--listen", "127.0.0.1:8090", "--history", "1600"], () => {
    for name in ["ann", "slow"] { _ = connect(name, name) }
    dots = List.filled_by(3200, i => add_vertex(300_000 * i, 5000))

    // Once its own edit is saved, it has two revisions to read, and the first fills its socket.
    set_disk_fault(:slow(1s))
    _ = write_bytes("ann", edit_line(1, dots[..1500]) + "\n", 100ms)
    _ = write_bytes("slow", edit_line(1, []) + "\n", 100ms)
    wait(10s)
    _ = receive("ann")
    expect send("ann", edit_line(2, dots[1500..], base: 2)).last() == accepted(2, 3)

    heard = receive("slow")
    expect heard[0].starts_with(`{"type":"revision","revision":1,`)
    expect heard[1..] == [connect("new", "new")[1], accepted(1, 2)]
    revision = send("ann", edit_line(3, [], base: 3))[0]
    expect receive("slow") == [revision]
  })
}

test "nobody hears of an edit that couldn't be saved" {
  with_server(() => {
    for name in ["ann", "bob"] { _ = connect(name, name) }
    set_disk_fault(:full)
    expect send("ann", edit_line(1, [add_vertex(5000, 7000)]))
      == [`{"type":"error","code":"unavailable","message":"reconnect, and send the edit again"}`]
    expect receive("bob").is_empty()
  })
}

test "a bad line closes the connection, and the lines after it aren't run" {
  with_server(() => {
    _ = connect("ann", "ann")
    bad_line = each(
      edit_line(1, [add_vertex(-1, 0)]),
      edit_line(0, []),
      edit_line(1, [
        `{"op":"move_crease","crease":3,"from":{"vertex":1},"to":{"vertex":2},"absorbs":[]}`,
      ]),
      `{"type":"hello","name":"x"}`,
      "fold",
    )
    reply = write_bytes("ann", "{bad_line}\n{edit_line(1, [])}\n", 1s)
    expect reply.bytes().starts_with(`{"type":"error","code":"bad_request",`)
    expect reply.is_closed()
    expect connect("bob", "bob")[1] == blank_sheet
  })
}

test "a point that's off the sheet doesn't use up its edit's number" {
  with_server(() => {
    _ = connect("before", "ann")
    expect send("before", edit_line(1, [add_vertex(-1, 5)]))[0]
      .starts_with(`{"type":"error","code":"bad_request",`)
    expect connect("after", "ann")[0] == `{"type":"welcome","next_number":1}`
    expect send("after", edit_line(2, [add_vertex(5000, 5000)]))
      == [`{"type":"skipped","number":2,"reason":"out_of_order"}`]
    expect send("after", edit_line(1, [add_vertex(5000, 5000)])).last() == accepted(1, 1)
  })
}

test "a name has 1 to 64 characters, and its letters are ASCII" {
  with_server(() => {
    expect connect("longest", "a".repeat(64))[0] == `{"type":"welcome","next_number":1}`
    expect connect("other", each("a".repeat(65), "", "José"))[0]
      .starts_with(`{"type":"error","code":"bad_request",`)
  })
}

test "a connection has to begin with hello" {
  with_server(() => {
    expect send("ann", edit_line(1, []))
      == [`{"type":"error","code":"bad_request","message":"the first message has to be hello"}`]
  })
}

test "a shutdown doesn't wait for an idle client" {
  with_server(() => {
    _ = connect("ann", "ann")
    since = checkpoint()
    send_sigterm()
    expect since.exit_codes() == [0]
    elapsed_ms = checkpoint().at - since.at
    expect elapsed_ms < 1000
  })
}
