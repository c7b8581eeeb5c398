// Where each member stands on each slot. Standings are ordered, and a computer keeps the newest
// that it has met, so they merge in any order and travel with the roster.
import ./config { Name }

pub type SlotName = Text

pub type Status = out | bidding | holding

// Anyone may count a free, but only the member makes moves. A free outranks every move that was
// made without knowing of it, so a member who wakes up late can't undo one. None is older than the
// default.
pub data Standing { frees: Int = 0, moves: Int = 0, status: Status = :out }
  where frees >= 0 and moves >= 0

pub fn Standing.is_older_than(self, other: Standing) -> Bool {
  if @frees != other.frees { return @frees < other.frees }
  if @moves != other.moves { return @moves < other.moves }
  Int(@status) < Int(other.status)
}

pub fn Standing.after_move(self, status: Status) -> Standing {
  Standing { frees: @frees, moves: @moves + 1, status }
}

pub fn Standing.after_free(self) -> Standing { Standing { frees: @frees + 1 } }

pub data Seat { slot: SlotName, member: Name }

// Every message and report has a copy, so those that are the same share their memory.
pub type Slots { pub readonly standings: Frozen<Map<Seat, Standing>> = Frozen.of(Map()) }

pub fn Slots.new() -> Slots { Slots {} }

pub fn Slots.standing(self, seat: Seat) -> Standing { @standings.get(seat) else Standing {} }

// Does nothing if the seat has a newer standing.
pub fn Slots.put(edit self, seat: Seat, standing: Standing) {
  if @standing(seat).is_older_than(standing) {
    @standings.edit_value(standings => { standings[seat] = standing })
  }
}

pub fn Slots.absorb(edit self, other: Slots) {
  for seat, standing in other.standings { @put(seat, standing) }
}

// Another member who has this status on the seat's slot.
pub fn Slots.other_who_is(self, status: Status, seat: Seat) -> Name? {
  for other, standing in @standings {
    if standing.status == status and other.slot == seat.slot and other.member != seat.member {
      return other.member
    }
  }

  none
}

// The seats whose members hold their slots, in byte order of slot.
pub fn Slots.held(self) -> List<Seat> {
  @standings
    .filter_map((seat, standing) => if standing.status is :holding { seat } else { none })
    .sorted_by(seat => seat.slot[..])
}
