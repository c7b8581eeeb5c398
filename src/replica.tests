import ./helpers { trio }
import ./slots { Seat, Standing }

fn edit_query(count: Int, author: Str, roster: Str) -> Query {
  record = Record { stamp: Stamp { count, author }, roster }
  Query { config: trio(), successors: [], knowledge: Knowledge { record, home: trio() } }
}

fn pointer_query(from: Config, to: List<Config>) -> Query {
  Query { config: from, successors: to, knowledge: Knowledge { home: trio() } }
}

test "a late edit doesn't replace a newer one" {
  var host = Replica(trio())
  _ = host.answer(edit_query(2, "ann", "new"))
  expect host.answer(edit_query(1, "bob", "old")).knowledge.record.roster == "new"
}

test "hosts agree on concurrent edits, in whichever order they arrive" {
  (first, second) = each(("ann", "bob"), ("bob", "ann"))
  var host = Replica(trio())
  _ = host.answer(edit_query(1, first, "by {first}"))
  expect host.answer(edit_query(1, second, "by {second}")).knowledge.record.roster == "by bob"
}

test "each configuration has its own pointers, and a repeat adds none" {
  var host = Replica(trio())
  _ = host.answer(pointer_query(trio(), [trio("+dee")]))
  both = host.answer(pointer_query(trio(), [trio("+dee"), trio("-cy")]))
  expect both.successors == [trio("+dee"), trio("-cy")]
  expect host.answer(pointer_query(trio("+dee"), [])).successors.is_empty()
}

test "a computer's home only moves forward" {
  var host = Replica(trio())
  host.learn(Knowledge { home: trio("+dee -ann") })
  host.learn(Knowledge { home: trio("+dee") })
  expect host.knowledge.home == trio("+dee -ann")
}

test "a host keeps every slot that it's given, whichever edit comes with it" {
  var host = Replica(trio())
  seats = [Seat { slot: "April", member: "dee" }, Seat { slot: "May", member: "eve" }]
  for index, seat in seats {
    var query = edit_query(2 - index, seat.member, "by {seat.member}")
    query.knowledge.slots.put(seat, Standing {}.after_move(:holding))
    _ = host.answer(query)
  }

  expect host.answer(edit_query(3, "ann", "new")).knowledge.slots.held() == seats
}
