// Everyone waits while an edit is rebased, so that mustn't grow faster than the history does.
import sim
import ./budget { Budget }
import ./geometry { Point }
import ./helpers {
  assign, commit, delete_crease, delete_vertex, dot, join_at, line, move_crease, move_vertex, send,
  spot,
}
import ./ids { CreaseId, VertexId }
import ./news/news
import ./operations { MoveCrease, Op }
import ./rebase { rebase }
import ./session { Edit, Session }

const right = VertexId(2)
const hub = VertexId(4)

// A session, an old base from which its history is hard to follow, and a crease of that base.
data Stale { session: Session, base: Int, crease: CreaseId }

// Adds an edit of Ann's to the history.
fn Stale.add(edit self, base: Int, ops: List<Op>) {
  expect send(edit @session, "ann", base, ops) is none
}

fn start() -> Stale {
  var stale = Stale { session: Session.new(), base: 1, crease: CreaseId(3) }
  stale.add(0, [line(0, 0, 100, 0), dot(spot(1, 1))])
  stale
}

fn cut(index: Int) -> Op { dot(Point { x: 10_000 * (index + 1), y: 0 }) }

// Many pieces of one crease have been laid to the hub.
fn fan(size: Int) -> Stale {
  var stale = start()
  stale.add(1, List.filled_by(size, cut))
  stale.add(2, stale.session.pattern.creases.all().to_list().map(((crease, piece)) => {
    Op.move_crease(MoveCrease { crease, from: :vertex(piece.from.vertex), to: :vertex(hub) })
  }))

  stale
}

// Many creases of the base ended at the hub, and they've all been laid away from it.
fn deserted_hub(size: Int) -> Stale {
  var stale = fan(size)
  stale.base = 3
  pieces = stale.session.pattern.creases_at(hub)
  stale.crease = pieces[0].0
  stale.add(3, pieces.map(((crease, piece)) => {
    to = Point { x: piece.from.at.x, y: 5000 }
    Op.move_crease(MoveCrease { crease, from: :vertex(piece.from.vertex), to: :at(to) })
  }))

  stale
}

// A crease that was split many times has been merged into its neighbour, that into the next, and
// so on.
fn chain_of_merges(size: Int) -> Stale {
  var stale = start()
  for index in 0..size { stale.add(index + 1, [cut(index)]) }
  stale.base = size + 1
  stale.crease = stale.session.pattern.creases_at(right)[0].0
  stale.add(stale.base, List.filled_by(size, index => cut(size + index)))
  for base in reverse 1..=stale.base { stale.add(base, [move_vertex(right, 1, 2 + base % 2)]) }
  stale
}

// Each piece of a crease has been joined to the one before it, starting with the last.
fn chain_of_joins(size: Int) -> Stale {
  var stale = start()
  stale.add(1, List.filled_by(size, cut))
  stale.base = 2
  stale.add(2, List.filled_by(size, index => join_at(VertexId(4 + size - index))))
  stale
}

fn Stale.bytes_to_submit(self, ops: List<Op>) -> Int {
  request = Edit { number: @session.receipts.next_number("ann"), base: @base, ops }
  var session = copy @session
  sim.bytes_allocated(() => { _ = session.submit("ann", request) })
}

// Four times the history would take four times as much, or 16 times if it grew by the square.
fn expect_proportion(small: Stale, large: Stale, ops: List<Op>) {
  expect large.bytes_to_submit(ops) < 6 * small.bytes_to_submit(ops)
}

test "deleting a vertex with many pieces of one crease takes memory in proportion" {
  expect_proportion(fan(60), fan(240), [delete_vertex(hub)])
}

test "reading a chain of merges takes memory in proportion" {
  expect_proportion(chain_of_merges(60), chain_of_merges(240), [])
}

test "reading a chain of joins takes memory in proportion" {
  expect_proportion(chain_of_joins(60), chain_of_joins(240), [])
}

// The budget is in proportion too, so only work that isn't charged to it can grow faster.
fn Stale.bytes_to_rebase(self, ops: [Op]) -> Int {
  sim.bytes_allocated(() => {
    var budget = Budget(steps: 100 * ops.size)
    unseen = news.since(@session.history, @base, "ann", @session.pattern)
    _ = rebase(ops, unseen, @session.pattern, edit budget) catch :too_large {}
  })
}

fn Stale.every_op(self) -> List<Op> {
  vertices = [VertexId(1), right, hub]
  vertices.map(vertex => move_vertex(vertex, 50, 50))
    + vertices.map(delete_vertex)
    + vertices.map(join_at)
    + [move_crease(@crease, 0, 50, 100, 50), delete_crease(@crease), commit([@crease])]
    + [assign([@crease], :valley)]
}

test "no operation takes memory by the square to rebase, however often an edit repeats it" {
  set_time_limit(120s)
  for (small, large) in [
    (fan(60), fan(240)),
    (deserted_hub(60), deserted_hub(240)),
    (chain_of_merges(60), chain_of_merges(240)),
  ] {
    for index, op in small.every_op() {
      expect large.bytes_to_rebase(List.filled(240, large.every_op()[index]))
        < 6 * small.bytes_to_rebase(List.filled(60, op))
    }
  }
}
