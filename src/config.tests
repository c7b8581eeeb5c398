import ./helpers { names, trio }

test "concurrent changes combine in either order" {
  var first = trio("+dee -ann"), second = trio("+eve -bob")
  first.absorb(trio("+eve -bob"))
  second.absorb(trio("+dee -ann"))
  expect first == second
  expect first.hosts() == names("cy dee eve")
}

test "adding a retired host doesn't bring it back" {
  var config = trio("-ann")
  config.absorb(trio("+ann"))
  expect not config.has_host("ann")
}

test "a configuration includes just those whose changes it has" {
  expect trio("+dee -ann").includes(trio("-ann"))
  expect trio("-ann").includes(trio("-ann"))
  expect not trio("+dee").includes(trio("-ann"))
  expect not trio("-ann").includes(trio("+dee"))
}

test "a majority is more than half of the current hosts" {
  expect trio().is_majority(Set.of(names("ann cy")))
  expect not trio().is_majority(Set.of(names("ann dee eve")))
  expect not trio("+dee").is_majority(Set.of(names("ann bob")))
  expect not trio("-ann").is_majority(Set.of(names("ann bob")))
}
