// Where each member stands on each slot. Standings are ordered, and a computer keeps the newest
// that it has met, so they merge in any order and travel with the roster.
import ./config { Name }

pub type SlotName = Text

pub type Status = out | bidding | holding

// Anyone may count a free, but only the member makes moves. A free outranks every move that was
// made without knowing of it, so a member who wakes up late can't undo one. Only the member begins
// a new term, which in turn outranks every free that was made without knowing of it. None is older
// than the default.
pub data Standing { term: Int = 0, frees: Int = 0, moves: Int = 0, status: Status = :out }
  where term >= 0 and frees >= 0 and moves >= 0

pub fn Standing.is_older_than(self, other: Standing) -> Bool {
  if @term != other.term { return @term < other.term }
  if @frees != other.frees { return @frees < other.frees }
  if @moves != other.moves { return @moves < other.moves }
  Int(@status) < Int(other.status)
}

// Hosts can't disagree about which of two standings is the newer.
pub proof fn standings_are_totally_ordered(first: Standing, second: Standing, third: Standing) {
  claim not first.is_older_than(first) and not first.is_older_than(Standing {})
  claim if first != second { first.is_older_than(second) != second.is_older_than(first) }
  claim if first.is_older_than(second) and second.is_older_than(third) {
    first.is_older_than(third)
  }
}

pub spec fn Standing.is_move_from(self, before: Standing, status: Status) -> Bool {
  before.is_older_than(self)
    and @status == status
    and @term == before.term
    and @frees == before.frees
}

// A free ends any hold or bid that was made since the last one, and none that's made after it or
// in a later term.
pub spec fn Standing.is_free_from(self, before: Standing) -> Bool {
  @status is :out and @term == before.term and @frees > before.frees and every other: Standing {
    if other.status is not :out {
      other.is_older_than(self)
        == (other.term < before.term or (other.term == before.term and other.frees <= before.frees))
    }
  }
}

// True if a free or a new term has come since this hold.
pub spec fn Standing.has_ended(self, hold: Standing) -> Bool {
  @term > hold.term or (@term == hold.term and @frees > hold.frees)
}

// A new term withdraws any bid, and outranks all that was or will be written in the earlier ones.
pub spec fn Standing.is_new_term_from(self, before: Standing) -> Bool {
  @status is :out and @term > before.term
}

pub fn Standing.after_move(self, status: Status) -> Standing {
  claim result.is_move_from(self, status)

  Standing { ..self, moves: @moves + 1, status }
}

pub fn Standing.after_free(self) -> Standing {
  claim result.is_free_from(self)

  Standing { term: @term, frees: @frees + 1 }
}

pub fn Standing.in_new_term(self) -> Standing {
  claim result.is_new_term_from(self)

  Standing { term: @term + 1 }
}

// One member's place at one slot, whether or not it holds it.
pub data Seat { slot: SlotName, member: Name }

// Every message and report has a copy, so those that are the same share their memory.
pub type Slots { pub readonly standings: Frozen<Map<Seat, Standing>> = Frozen.of(Map()) }

pub fn Slots.new() -> Slots { Slots {} }

pub fn Slots.standing(self, seat: Seat) -> Standing { @standings.get(seat) else Standing {} }

// True if each of the other's standings is here, or a newer one.
pub spec fn Slots.cover(self, other: Slots) -> Bool {
  every seat: Seat { not @standing(seat).is_older_than(other.standing(seat)) }
}

// True if each seat has the newer of its two standings.
pub spec fn Slots.merge(self, first: Slots, second: Slots) -> Bool {
  every seat: Seat {
    @standing(seat) == newer(first.standing(seat), second.standing(seat))
  }
}

// True if this seat has the newer of its two standings, and every other is as it was.
pub spec fn Slots.have_put(self, before: Slots, seat: Seat, standing: Standing) -> Bool {
  @standing(seat) == newer(before.standing(seat), standing)
    and every other: Seat { other == seat or @standing(other) == before.standing(other) }
}

spec fn newer(first: Standing, second: Standing) -> Standing {
  if first.is_older_than(second) { second } else { first }
}

pub fn Slots.put(edit self, seat: Seat, standing: Standing) {
  claim @have_put(old self, seat, standing)

  if @standing(seat).is_older_than(standing) {
    @standings.edit_value(standings => { standings[seat] = standing })
  }
}

pub fn Slots.absorb(edit self, other: Slots) {
  claim @merge(old self, other)

  for seat, standing in other.standings { @put(seat, standing) }
}

// True if this is another member, who has this status on the seat's slot.
pub spec fn Slots.show(self, member: Name, status: Status, seat: Seat) -> Bool {
  member != seat.member and @standing(Seat { slot: seat.slot, member }).status == status
}

pub fn Slots.other_who_is(self, status: Status, seat: Seat, besides: Name? = none) -> Name? {
  require status is not :out
  claim match result {
    some(member) => @show(member, status, seat) and member != besides
    none => every member: Name { member == besides or not @show(member, status, seat) }
  }

  for other, standing in @standings {
    if standing.status == status
        and other.slot == seat.slot
        and other.member != seat.member
        and other.member != besides {
      return other.member
    }
  }

  none
}

// The seats whose members hold their slots, in byte order of slot.
pub fn Slots.held(self) -> List<Seat> {
  claim every seat: Seat { result.has(seat) == (@standing(seat).status is :holding) }

  @standings
    .filter_map((seat, standing) => if standing.status is :holding { seat } else { none })
    .sorted_by(seat => seat.slot[..])
}
