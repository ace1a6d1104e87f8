import ./geometry { Point }
import ./helpers { assign, commit, line, move_crease }
import ./operations { AddVertex }
import ./pattern { CreaseSubject, Fold }

fn add_vertex(number: Int, x: Int) -> Edit {
  Edit { number, base: 0, ops: [:add_vertex(AddVertex { at: Point { x, y: 0 } })] }
}

test "a resent edit gets its first answer, and changes nothing" {
  var session = Session {}
  expect session.submit("ann", add_vertex(1, 1000)) == :handled(:accepted(1))
  expect session.submit("bob", add_vertex(1, 2000)) == :handled(:accepted(2))
  expect session.submit("ann", add_vertex(1, 1000)) == :handled(:accepted(1))
  expect session.history.latest == 2 and session.pattern.vertices.size() == 2
}

test "an edit that's resent with a newer base is still the same edit" {
  var session = Session {}
  _ = session.submit("ann", add_vertex(1, 1000))
  expect session.submit("ann", Edit { ..add_vertex(1, 1000), base: 1 }) == :handled(:accepted(1))
}

test "an edit that was answered before there were folds has the same digest now" {
  ops = [line(0, 0, 1, 1), move_crease(CreaseId(3), 0, 0, 1, 1)]
  ends = `"from":{"at":{"x":0,"y":0}},"to":{"at":{"x":10000000,"y":10000000}}}`
  text = `[{"op":"add_crease",` + ends + `,{"op":"move_crease","crease":3,` + ends + "]"
  expect Edit { number: 1, base: 0, ops }.digest() == sha256.sha256(text)
}

test "a different edit under a used number isn't taken for a resent one" {
  var session = Session {}
  _ = session.submit("ann", add_vertex(1, 1000))
  expect session.submit("ann", add_vertex(1, 2000)) == :skipped(:number_reused)
}

test "an edit can't overtake an earlier one" {
  var session = Session {}
  expect session.submit("ann", add_vertex(2, 2000)) == :skipped(:out_of_order)
  expect session.submit("ann", add_vertex(1, 1000)) == :handled(:accepted(1))
  expect session.submit("ann", add_vertex(2, 2000)) == :handled(:accepted(2))
}

test "an edit isn't applied again after its answer is forgotten" {
  var session = Session {}
  for number in 1..=1001 { _ = session.submit("ann", add_vertex(number, number * 1000)) }
  expect session.submit("ann", add_vertex(1, 1000)) == :skipped(:answer_forgotten)
  expect session.submit("ann", add_vertex(2, 2000)) == :handled(:accepted(2))
  expect session.history.latest == 1001
}

test "the store refuses a commit that doesn't fold flat, even if it gets past the editor" {
  (end, is_allowed) = each((100, true), (50, false))
  var before = Session {}
  _ = before.submit("ann", Edit { number: 1, base: 0, ops: [line(0, 0, end, end)] })

  var after = copy before, tx = saved_state.fake_tx("", Moment.epoch())
  after.pattern.apply(:crease_committed(CreaseSubject {
    crease: before.pattern.creases.all().keys()[0],
  }))

  saved_state.run_rules(before, after, edit tx)
  expect (tx.broken_rule is none) == is_allowed
}

test "an edit is rebased from as far back as the history goes" {
  var session = Session {}
  for number in 1..=5 {
    request = Edit { ..add_vertex(number, number * 1000), base: number - 1 }
    _ = session.submit("ann", request, history_capacity: 4)  // That's two of these revisions.
  }

  expect session.submit("bob", Edit { number: 1, base: 2, ops: [] })
    == :handled(:rejected(:forgotten_base))
  expect session.submit("bob", Edit { number: 2, base: 3, ops: [] }) == :handled(:accepted(6))
  expect session.submit("ann", add_vertex(1, 1000)) == :handled(:accepted(1))
}

test "news that's kept isn't used for another author or base, or once it's out of date" {
  (reader, base, is_late) = each(("bob", 1, true), ("ann", 2, true), ("ann", 1, false))
  var session = Session {}, kept = News(reader, base)
  _ = session.submit("ann", Edit { number: 1, base: 0, ops: [line(0, 0, 100, 100)] })
  if not is_late { kept.read_on(session.history, session.pattern) }
  _ = session.submit("bob", Edit { number: 1, base: 1, ops: [commit([CreaseId(3)])] })
  if is_late { kept.read_on(session.history, session.pattern) }

  request = Edit { number: 2, base: 1, ops: [move_crease(CreaseId(3), 0, 5, 100, 5)] }
  expect session.submit("ann", request, kept: kept) is :handled(:rejected(:conflict(_)))
}

test "a second commit takes up room in the history, once for each crease" {
  var session = Session {}
  twice = [commit([CreaseId(3)]), commit([CreaseId(3)])]
  _ = session.submit("ann", Edit { number: 1, base: 0, ops: [line(0, 0, 100, 100)] })
  for number in 2..=6 {
    _ = session.submit("ann", Edit { number, base: number - 1, ops: twice }, history_capacity: 4)
  }

  expect session.history.latest == 6 and session.history.oldest_base == 4
}

test "an assignment takes up the same room in the history, whether or not it changes anything" {
  var session = Session {}
  folds: [Fold; 2] = [:valley, each(Fold.valley, Fold.mountain)]
  _ = session.submit("ann", Edit { number: 1, base: 0, ops: [line(0, 0, 100, 100)] })
  for number in 2..=6 {
    ops: List<Op> = [assign([CreaseId(3)], folds[number % 2])]
    _ = session.submit("ann", Edit { number, base: number - 1, ops }, history_capacity: 4)
  }

  expect session.history.latest == 6 and session.history.oldest_base == 4
}
