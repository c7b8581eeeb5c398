const april = Seat { slot: "April", member: "dee" }
const bid = Standing {}.after_move(:bidding)
const hold = bid.after_move(:holding)

test "a late move doesn't undo a free, and a later one does" {
  var slots = Slots()
  slots.put(april, bid.after_free())
  slots.put(april, hold)
  expect slots.held() == []
  slots.put(april, slots.standing(april).after_move(:holding))
  expect slots.held() == [april]
}

test "a hold in a new term outlasts the frees that didn't know of that term, and no other" {
  var slots = Slots()
  slots.put(april, bid.in_new_term().after_move(:holding))
  slots.put(april, bid.after_free().after_free())
  expect slots.held() == [april]
  slots.put(april, bid.in_new_term().after_free())
  expect slots.held() == []
}

test "held slots are listed in byte order, and bids aren't" {
  var slots = Slots()
  for slot in ["april", "May", "_", "2027-12", "-"] {
    slots.put(Seat { slot, member: "eve" }, hold)
  }

  slots.put(april, bid)
  expect slots.held().map(seat => seat.slot) == ["-", "2027-12", "May", "_", "april"]
}

// Each is a slot, a member and a standing, from so few that they often collide.
type Puts = List<(Bool, Bool, Bool, Bool, Bool, Status)>

fn slots_of(puts: Puts) -> Slots {
  var slots = Slots()
  for (slot, member, is_new_term, is_freed, has_moved, status) in puts {
    standing = Standing {
      term: if is_new_term { 1 } else { 0 },
      frees: if is_freed { 1 } else { 0 },
      moves: if has_moved { 1 } else { 0 },
      status,
    }

    slots.put(Seat { slot: "{slot}", member: "{member}" }, standing)
  }

  slots
}

test "computers agree on the slots, in whichever order they hear of them" (
  ours: Puts,
  theirs: Puts,
) {
  var slots = slots_of(ours)
  slots.absorb(slots_of(theirs))
  expect slots == slots_of((ours + theirs).reversed())
}
