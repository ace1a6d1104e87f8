// Everyone waits while an edit is rebased, so that mustn't grow faster than the history does.
import sim
import ./editor { MoveCrease, Op }
import ./geometry { Point }
import ./helpers { delete_vertex, dot, line, move_vertex, spot }
import ./ids { VertexId }
import ./session { Edit, Session }

const right = VertexId(2)
const hub = VertexId(4)

// A session, and an old base from which its history is hard to follow.
data Stale { session: Session, base: Int }

fn Stale.send(edit self, base: Int, ops: List<Op>) {
  request = Edit { number: @session.receipts.next_number("ann"), base, ops }
  expect @session.submit("ann", request) is :handled(:accepted(_))
}

fn start() -> Stale {
  var stale = Stale { session: Session.new(), base: 1 }
  stale.send(0, [line(0, 0, 100, 0), dot(spot(1, 1))])
  stale
}

fn cut(index: Int) -> Op { dot(Point { x: 10_000 * (index + 1), y: 0 }) }

// Many pieces of one crease have been laid to the hub.
fn fan(size: Int) -> Stale {
  var stale = start()
  stale.send(1, List.filled_by(size, cut))
  stale.send(2, stale.session.pattern.creases.all().to_list().map(((crease, piece)) => {
    Op.move_crease(MoveCrease { crease, from: :vertex(piece.from.vertex), to: :vertex(hub) })
  }))

  stale
}

// A crease that was split many times has been merged into its neighbour, that into the next, and
// so on.
fn chain_of_merges(size: Int) -> Stale {
  var stale = start()
  for index in 0..size { stale.send(index + 1, [cut(index)]) }
  stale.base = size + 1
  stale.send(stale.base, List.filled_by(size, index => cut(size + index)))
  for base in reverse 1..=stale.base { stale.send(base, [move_vertex(right, 1, 2 + base % 2)]) }
  stale
}

fn Stale.bytes_to_submit(self, ops: List<Op>) -> Int {
  request = Edit { number: @session.receipts.next_number("ann"), base: @base, ops }
  var session = copy @session
  sim.bytes_allocated(() => { _ = session.submit("ann", request) })
}

// Four times the history would take four times as much, or 16 times if it grew by the square.
fn expect_proportion(small: Stale, large: Stale, ops: List<Op>) {
  expect large.bytes_to_submit(ops) < 6 * small.bytes_to_submit(ops)
}

test "deleting a vertex with many pieces of one crease takes memory in proportion" {
  expect_proportion(fan(60), fan(240), [delete_vertex(hub)])
}

test "reading a chain of merges takes memory in proportion" {
  expect_proportion(chain_of_merges(60), chain_of_merges(240), [])
}
