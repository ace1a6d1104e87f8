// Short ways to write edits, send them and read the pattern, for the other tests.
import ./editor
import ./geometry { Point }
import ./ids { CreaseId, VertexId }
import ./operations { AddCrease, AddVertex, Anchor, Assign, Commit, MoveCrease, MoveVertex, Op }
import ./pattern { CreaseSubject, Fold, Pattern, VertexSubject }
import ./problem { Problem }
import ./session { Edit, Session }

// Most tests draw on a grid of 100 by 100 squares.
pub const square = 10_000_000

pub fn spot(x: Int, y: Int) -> Point { Point { x: x * square, y: y * square } }

pub fn dot(at: Point) -> Op { :add_vertex(AddVertex { at }) }

pub fn line_between(from: Anchor, to: Anchor) -> Op { :add_crease(AddCrease { from, to }) }

pub fn line(x1: Int, y1: Int, x2: Int, y2: Int) -> Op {
  line_between(:at(spot(x1, y1)), :at(spot(x2, y2)))
}

pub fn folded_line(x1: Int, y1: Int, x2: Int, y2: Int, fold: Fold) -> Op {
  :add_crease(AddCrease { from: :at(spot(x1, y1)), to: :at(spot(x2, y2)), fold })
}

pub fn move_vertex(vertex: VertexId, x: Int, y: Int) -> Op {
  :move_vertex(MoveVertex { vertex, to: spot(x, y) })
}

pub fn move_crease(crease: CreaseId, x1: Int, y1: Int, x2: Int, y2: Int) -> Op {
  :move_crease(MoveCrease { crease, from: :at(spot(x1, y1)), to: :at(spot(x2, y2)) })
}

pub fn delete_vertex(vertex: VertexId) -> Op { :delete_vertex(VertexSubject { vertex }) }

pub fn delete_crease(crease: CreaseId) -> Op { :delete_crease(CreaseSubject { crease }) }

pub fn commit(creases: [CreaseId]) -> Op { :commit(Commit { creases: copy creases }) }

pub fn assign(creases: [CreaseId], fold: Fold) -> Op {
  :assign(Assign { creases: copy creases, fold })
}

pub fn join_at(vertex: VertexId) -> Op { :join(VertexSubject { vertex }) }

pub fn commit_all(pattern: Pattern) -> Op { commit(pattern.creases.all().keys()) }

pub fn edited(pattern: Pattern, ops: [Op]) -> Pattern { editor.perform(pattern, ops).pattern }

pub fn drawn(ops: [Op]) -> Pattern { edited(Pattern.new(), ops) }

// Returns why the edit was rejected, if it was.
pub fn send(edit session: Session, author: Str, base: Int, ops: [Op]) -> Problem? {
  request = Edit { number: session.receipts.next_number(author), base, ops: copy ops }
  match session.submit(author, request) {
    :handled(:accepted(_)) => none
    :handled(:rejected(problem)) => problem
    :skipped(_) => panic("it has the next number")
  }
}

// The same, for an author who has seen the latest revision.
pub fn send_fresh(edit session: Session, author: Str, ops: [Op]) -> Problem? {
  base = session.history.latest
  send(edit session, author, base, ops)
}

pub fn vertex_at(pattern: Pattern, x: Int, y: Int) -> VertexId {
  rows = pattern.vertices.all().to_list()
  rows.first_where(((_, at)) => at == spot(x, y))?.0 else panic("there's no vertex at {x},{y}")
}

pub fn crease_at(pattern: Pattern, x1: Int, y1: Int, x2: Int, y2: Int) -> CreaseId {
  from = vertex_at(pattern, x1, y1)
  found =
    pattern.creases_at(from).first_where(((_, crease)) => crease.far_end(from).at == spot(x2, y2))
  found?.0 else panic("there's no such crease")
}

// Lists the creases, as in "0,0-50,50 50,50-100,100". A mountain ends in M, and a valley in V.
pub fn picture(pattern: Pattern) -> Text {
  creases = pattern.creases.all().values().map(crease => {
    ends = [crease.from.at, crease.to.at].map(at => (nearest(at.x), nearest(at.y))).sorted()
    (ends[0], ends[1], letter(crease.fold))
  })

  creases.sorted().map(((a, b, fold)) => "{a.0},{a.1}-{b.0},{b.1}{fold}").join(" ")
}

table letter(fold: Fold) -> Str {
  :mountain   => "M"
  :valley     => "V"
  :unassigned => ""
}

fn nearest(coordinate: Int) -> Int { (coordinate + square / 2) / square }
