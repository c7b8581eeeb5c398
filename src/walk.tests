import ./helpers { change_of, trio }

// Takes a walk through a configuration whose hosts have these pointers.
fn pass_through(edit walk: Walk, successors: List<Config>) {
  expect not walk.advance(successors)
  expect walk.successors_to_leave() == successors
  expect not walk.advance(successors)
  expect not walk.advance(successors)
}

// Takes a walk through a configuration that has no pointers, where it has to leave one.
fn lead_on(edit walk: Walk, to: Config) {
  expect not walk.advance([])
  expect walk.successors_to_leave() == [to]
  expect not walk.advance([to])
  expect not walk.advance([to])
}

test "with no changes, a walk looks and then stores" {
  var walk = Walk(trio())
  expect not walk.advance([])
  expect walk.advance([])
  expect walk.at == trio() and walk.trail.is_empty()
}

test "a proposal leaves a pointer and follows it" {
  var walk = Walk(trio())
  walk.propose(change_of("+dee"))
  lead_on(edit walk, trio("+dee"))
  expect walk.trail == [Visit { config: trio(), exit: :pointers([trio("+dee")]) }]
  expect not walk.advance([])
  expect walk.advance([])
}

test "both sides of a fork are visited, smallest first, and led to their union" {
  var walk = Walk(trio())
  pass_through(edit walk, [trio("+dee -ann"), trio("+eve")])
  expect walk.at == trio("+eve")
  lead_on(edit walk, trio("+dee +eve -ann"))
  expect walk.at == trio("+dee -ann")
  lead_on(edit walk, trio("+dee +eve -ann"))
  expect walk.at == trio("+dee +eve -ann") and walk.frontier.is_empty()
}

test "a pointer that appears during the store is followed" {
  var walk = Walk(trio())
  expect not walk.advance([])
  pass_through(edit walk, [trio("-cy")])
  expect walk.at == trio("-cy")
}

test "a shortcut keeps the walk's own change" {
  var walk = Walk(trio())
  walk.propose(change_of("+dee"))
  walk.skip_to(trio("-ann"), :silence)
  lead_on(edit walk, trio("+dee -ann"))
}
