// What a take or a free does each time that it has stored the roster with a majority.
//
// With no leader, a take can't pick a winner, so it makes sure that it has no rival. It stores a
// bid, and only takes the slot if nobody else turns out to hold it or to be bidding. Of any two
// bids, the later to be stored meets the other. So at most one wins, and neither has to wait.
//
// A free ends the named member's hold or bid, whichever it has. A free can't see a bid that has
// only reached a few hosts, but it ends that too, since a take stores its count of frees before it
// bids.
//
// A handover is a take that looks past one member's hold, the giver's. If it wins, it ends that
// hold in the step that writes its own. Every message carries all the slots, so nobody learns of
// one without the other.
//
// That leaves one way to a vacancy. A slow free of the taker, which found the slot vacant before
// the giver took it, could land on the taker's hold after the giver's has ended. So a handover
// stores a new term before it bids. A free only counts in a term that it knows of, and whoever
// knows of this one knows of the giver's hold. Such a free is refused unless that hold has already
// ended.
import ./config { Name }
import ./replica { Replica }
import ./slots { Seat, Slots, Standing }

pub type Verdict = taken | freed | held_by(Name) | rival(Name)

pub type Phase =
  | taking            // Finding out how the slot stands.
  | freeing           // The same.
  | bidding           // Storing a bid, and reading the others'.
  | decided(Verdict)  // Storing the result, so that no later request can miss it.

pub type Signup {
  pub readonly seat: Seat,           // The taker's, or that of the member whom a free names.
  pub readonly giver: Name? = none,  // Only a handover has one.
  pub readonly phase: Phase,
  pub readonly standing: Standing = Standing {},  // The last that this request wrote for its seat.
  pub readonly givers_hold: Standing? = none,  // The hold that a handover has begun a term to end.
}
  // Only a take has a giver, and that's somebody else.
  claim if @giver is some(giver) { giver != @seat.member and @phase is not :freeing }

  // Only a take that has won writes a hold, and a refused one has withdrawn its bid.
  claim (@standing.status is :holding) == (@phase is :decided(:taken))
  claim if @phase is :decided(_) { @standing.status is not :bidding }
  claim if @givers_hold is some(hold) { hold.status is :holding and @giver is not none }

// A take that names its own member as the giver is no handover.
pub fn Signup.to_take(take seat: Seat, named: Name?) -> Signup {
  giver = if named == seat.member { none } else { named }
  Signup { seat, giver, phase: :taking }
}

pub fn Signup.to_free(seat: Seat) -> Signup { Signup { seat, phase: :freeing } }

fn Signup.givers_seat(self) -> Seat? { Seat { slot: @seat.slot, member: try @giver } }

// True if these slots have all that this request has written, or something newer.
pub spec fn Signup.is_written_in(self, slots: Slots) -> Bool {
  not slots.standing(@seat).is_older_than(@standing)
    and if @phase is :decided(:taken) and @givers_hold is some(hold) {
      @givers_seat() is some(giver) and slots.standing(giver).has_ended(hold)
    }
}

// True if `after` is `before` with just what this request has written.
pub spec fn Signup.has_written(self, before: Slots, after: Slots) -> Bool {
  if @phase is :decided(:taken) and @givers_hold is some(hold) {
    @givers_seat() is some(giver)
      and after.standing(@seat) == @standing
      and if before.standing(giver).has_ended(hold) {
        after.standing(giver) == before.standing(giver)
      } else {
        after.standing(giver).is_free_from(hold)
      }
      and every other: Seat {
        other == @seat or other == giver or after.standing(other) == before.standing(other)
      }
  } else {
    after.have_put(before, @seat, @standing)
  }
}

// No take leaves a slot vacant that another held, and none gives it a second holder.
pub spec fn Signup.does_no_harm(self, before: Slots, after: Slots) -> Bool {
  has_won =
    after.standing(@seat).status is :holding and before.standing(@seat).status is not :holding
  @phase is :freeing or every other: Seat {
    if other != @seat {
      if other.slot == @seat.slot and has_won {
        after.standing(other).status is not :holding
      } else {
        after.standing(other) == before.standing(other)
      }
    }
  }
}

// True if this verdict is earned, once a majority has stored these slots.
pub spec fn Signup.may_end_with(self, verdict: Verdict, stored: Slots) -> Bool {
  match @phase {
    :taking => if stored.standing(@seat).status is :holding {
      verdict is :taken
    } else {
      is_grounds(verdict, stored, @seat, @giver)
    }
    :freeing => verdict is :held_by(_) and is_grounds(verdict, stored, @seat, none)
    :bidding => false
    :decided(decided) => verdict == decided
  }
}

// True if this is what `before` has to become, if its store doesn't end it.
pub spec fn Signup.has_advanced(self, before: Signup, stored: Slots, known: Slots) -> Bool {
  current = stored.standing(@seat)
  is_freed = known.standing(@seat) != before.standing
  @seat == before.seat
    and @giver == before.giver
    and (@givers_hold == before.givers_hold or @phase is :taking)
    and match (before.phase, @phase) {
      (:taking, :taking) =>
        current.status is not :holding and @has_begun_term(before, current, stored)
      (:taking, :bidding) => current.status is not :holding
        and @may_proceed(stored)
        and @standing.is_move_from(current, :bidding)
      (:freeing, :decided(:freed)) =>
        not is_held_by_another(stored, @seat, none) and @standing.is_free_from(current)
      (:bidding, :taking) => if is_freed {
        @standing == before.standing and @givers_hold == before.givers_hold
      } else {
        @has_begun_term(before, before.standing, known)
      }
      (:bidding, :decided(verdict)) => not is_freed
        and if verdict is :taken {
          @may_proceed(known) and @standing.is_move_from(before.standing, :holding)
        } else {
          is_grounds(verdict, known, @seat, @giver)
            and @standing.is_move_from(before.standing, :out)
        }
      else => false
    }
}

spec fn Signup.givers_hold_in(self, slots: Slots) -> Standing? {
  member = try @giver
  if slots.show(member, :holding, @seat) { slots.standing(Seat { ..@seat, member }) } else { none }
}

// A take only bids or wins beside one hold: the giver's, which it has begun a term for.
spec fn Signup.may_proceed(self, slots: Slots) -> Bool {
  is_clear(slots, @seat, @giver)
    and if @givers_hold_in(slots) is some(hold) { @givers_hold == hold }
}

// It begins a term once for each hold of the giver's that it meets, and for no other reason.
spec fn Signup.has_begun_term(self, before: Signup, current: Standing, slots: Slots) -> Bool {
  is_clear(slots, @seat, @giver)
    and @givers_hold_in(slots) is some(hold)
    and @givers_hold == hold
    and @givers_hold != before.givers_hold
    and @standing.is_new_term_from(current)
}

spec fn is_held_by_another(slots: Slots, seat: Seat, giver: Name?) -> Bool {
  any member: Name { member != giver and slots.show(member, :holding, seat) }
}

spec fn is_clear(slots: Slots, seat: Seat, giver: Name?) -> Bool {
  every member: Name {
    (member == giver or not slots.show(member, :holding, seat))
      and not slots.show(member, :bidding, seat)
  }
}

spec fn is_grounds(refusal: Verdict, slots: Slots, seat: Seat, giver: Name?) -> Bool {
  match refusal {
    :held_by(holder) => holder != giver and slots.show(holder, :holding, seat)
    :rival(rival) =>
      slots.show(rival, :bidding, seat) and not is_held_by_another(slots, seat, giver)
    :taken | :freed => false
  }
}

// Call this after each store. `stored` is what that carried, and `known` adds what the hosts
// answered. Returns none if the request needs another store, after a call of `write_to`.
pub fn Signup.advance(edit self, stored: Slots, known: Slots) -> Verdict? {
  claim match result {
    some(verdict) => (old self).may_end_with(verdict, stored) and self == old self
    none => @has_advanced(old self, stored, known)
  }

  // No take writes a hold beside one that it knows of and doesn't end, and none counts a free of
  // its own member.
  claim if @standing != old @standing and @standing.status is :holding {
    every other: Seat {
      if other.slot == @seat.slot and other != @seat and known.standing(other).status is :holding {
        other == @givers_seat()
          and @phase is :decided(:taken)
          and @givers_hold == known.standing(other)
      }
    }
  }

  claim old @phase is :freeing
    or @standing.frees <= max((old @standing).frees, stored.standing(@seat).frees)

  match @phase {
    // Like a read, these two only go by what they have put where later requests will find it.
    :taking => {
      current = stored.standing(@seat)
      if current.status is :holding { return :taken }
      if obstacle(stored, @seat, @giver) is some(refusal) { return refusal }
      if @new_hold_in(stored) is some(hold) {
        @standing = current.in_new_term()
        @givers_hold = hold
      } else {
        @standing = current.after_move(:bidding)
        @phase = :bidding
      }
    }
    :freeing => {
      if stored.other_who_is(:holding, @seat) is some(holder) { return :held_by(holder) }
      @standing = stored.standing(@seat).after_free()
      @phase = :decided(:freed)
    }
    // A free has ended the bid, so the take is judged afresh.
    :bidding if known.standing(@seat) != @standing => @phase = :taking
    :bidding => if obstacle(known, @seat, @giver) is some(refusal) {
      @standing = @standing.after_move(:out)
      @phase = :decided(refusal)
    } else if @new_hold_in(known) is some(hold) {
      // The giver has taken the slot meanwhile, so the bid has to be made again in a new term.
      @standing = @standing.in_new_term()
      @givers_hold = hold
      @phase = :taking
    } else {
      @standing = @standing.after_move(:holding)
      @phase = :decided(:taken)
    }
    :decided(verdict) => return verdict
  }

  none
}

// A handover that has won ends the giver's hold in the same step that it writes its own.
pub fn Signup.write_to(self, edit replica: Replica) {
  replica.put_standing(@seat, @standing)
  if @phase is :decided(:taken) and @givers_seat() is some(giver) and @givers_hold is some(hold) {
    replica.put_standing(giver, hold.after_free())
  }
}

// The giver's hold, if it has one that this request hasn't begun a term for.
fn Signup.new_hold_in(self, slots: Slots) -> Standing? {
  hold = slots.standing(try @givers_seat())
  if hold.status is :holding and hold != @givers_hold { hold } else { none }
}

// Why a member can't take a slot. A holder is named before a rival.
fn obstacle(slots: Slots, seat: Seat, giver: Name?) -> Verdict? {
  claim if result is some(refusal) {
    is_grounds(refusal, slots, seat, giver)
  } else {
    is_clear(slots, seat, giver)
  }

  if slots.other_who_is(:holding, seat, besides: giver) is some(holder) { return :held_by(holder) }
  :rival(try slots.other_who_is(:bidding, seat))
}
