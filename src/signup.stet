// What a take does each time that it has stored the roster with a majority.
//
// With no leader, a take can't pick a winner, so it makes sure that it has no rival. It stores a
// bid, and only takes the slot if nobody else turns out to hold it or to be bidding. Of any two
// bids, the later to be stored meets the other. So at most one wins, and neither has to wait.
import ./config { Name }
import ./slots { Seat, Slots, Standing }

pub type Verdict = taken | held_by(Name) | rival(Name)

pub type Phase =
  | taking            // Finding out how the slot stands.
  | bidding           // Storing a bid, and reading the others'.
  | decided(Verdict)  // Storing the result, so that no later request can miss it.

pub data Signup {
  seat: Seat,
  phase: Phase,
  standing: Standing = Standing {},  // The last that this request wrote for its seat.
}

// Call this after each store. `stored` is what that carried, and `known` adds what the hosts
// answered. Returns none if `standing` has to be stored first.
pub fn Signup.advance(edit self, stored: Slots, known: Slots) -> Verdict? {
  match @phase {
    // Like a read, this only goes by what it has put where later requests will find it.
    :taking => {
      current = stored.standing(@seat)
      if current.status is :holding { return :taken }
      if obstacle(stored, @seat) is some(refusal) { return refusal }
      @standing = current.after_move(:bidding)
      @phase = :bidding
    }
    :bidding => if obstacle(known, @seat) is some(refusal) {
      @standing = @standing.after_move(:out)
      @phase = :decided(refusal)
    } else {
      @standing = @standing.after_move(:holding)
      @phase = :decided(:taken)
    }
    :decided(verdict) => return verdict
  }

  none
}

// Why a member can't take a slot. A holder is named before a rival.
fn obstacle(slots: Slots, seat: Seat) -> Verdict? {
  if slots.other_who_is(:holding, seat) is some(holder) { return :held_by(holder) }
  :rival(try slots.other_who_is(:bidding, seat))
}
