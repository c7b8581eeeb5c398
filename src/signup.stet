// What a take or a free does each time that it has stored the roster with a majority.
//
// With no leader, a take can't pick a winner, so it makes sure that it has no rival. It stores a
// bid, and only takes the slot if nobody else turns out to hold it or to be bidding. Of any two
// bids, the later to be stored meets the other. So at most one wins, and neither has to wait.
//
// A free ends the named member's hold or bid, whichever it has. A free can't see a bid that has
// only reached a few hosts, but it ends that too, since a take stores its count of frees before it
// bids.
import ./config { Name }
import ./slots { Seat, Slots, Standing }

pub type Verdict = taken | freed | held_by(Name) | rival(Name)

pub type Phase =
  | taking            // Finding out how the slot stands.
  | freeing           // The same.
  | bidding           // Storing a bid, and reading the others'.
  | decided(Verdict)  // Storing the result, so that no later request can miss it.

pub data Signup {
  seat: Seat,  // The taker's, or that of the member whom a free names.
  phase: Phase,
  standing: Standing = Standing {},  // The last that this request wrote for its seat.
}

// Call this after each store. `stored` is what that carried, and `known` adds what the hosts
// answered. Returns none if `standing` has to be stored first.
pub fn Signup.advance(edit self, stored: Slots, known: Slots) -> Verdict? {
  match @phase {
    // Like a read, these two only go by what they have put where later requests will find it.
    :taking => {
      current = stored.standing(@seat)
      if current.status is :holding { return :taken }
      if obstacle(stored, @seat) is some(refusal) { return refusal }
      @standing = current.after_move(:bidding)
      @phase = :bidding
    }
    :freeing => {
      if stored.other_who_is(:holding, @seat) is some(holder) { return :held_by(holder) }
      @standing = stored.standing(@seat).after_free()
      @phase = :decided(:freed)
    }
    // A free has ended the bid, so the take is judged afresh.
    :bidding if known.standing(@seat) != @standing => @phase = :taking
    :bidding => if obstacle(known, @seat) is some(refusal) {
      @standing = @standing.after_move(:out)
      @phase = :decided(refusal)
    } else {
      @standing = @standing.after_move(:holding)
      @phase = :decided(:taken)
    }
    :decided(verdict) => return verdict
  }

  none
}

// Why a member can't take a slot. A holder is named before a rival.
fn obstacle(slots: Slots, seat: Seat) -> Verdict? {
  if slots.other_who_is(:holding, seat) is some(holder) { return :held_by(holder) }
  :rival(try slots.other_who_is(:bidding, seat))
}
