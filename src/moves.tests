// The steps that generated tests draw. With so few computers, they often collide: they retire the
// same host or the last one, bring back a retired one, and leave a majority asleep for good.
import ./helpers { change_of }
import ./network { Time }
import ./scenario { Action, Step }
import ./slots { Seat, SlotName }

pub type Member = ann | bob | cy | dee | eve

// Changes and takes have several cases each, so that they're drawn often.
pub type Move =
  | read
  | write
  | add(Member)
  | retire(Member)
  | swap(Member, Member)
  | take_slot
  | take_from(Member)
  | free_slot(Member)
  | sleep
  | wake

// A test narrows Move to the kinds that it's about, so that the rest don't crowd them out.
pub type SlotMove = Move where it is :take_slot | :take_from(_) | :free_slot(_)

// Each is a time, who moves then, and the move. Tests of the slots draw theirs beside these.
pub type Moves = List<(u8, Member, OtherMove)> where it.size <= 12
type OtherMove = Move where it is not :take_slot | :take_from(_) | :free_slot(_)

pub fn step_of(time: Time, who: Str, move: Move, slot: SlotName = "May") -> Step {
  action: Action = match move {
    :read => :request(:read)
    :write => :request(:write("written at {time}"))
    :add(host) => :request(:change(change_of("+{host}")))
    :retire(host) => :request(:change(change_of("-{host}")))
    :swap(joining, leaving) => :request(:change(change_of("+{joining} -{leaving}")))
    :take_slot => :request(:take_slot(slot, none))
    :take_from(giver) => :request(:take_slot(slot, "{giver}"))
    :free_slot(member) => :request(:free_slot(Seat { slot, member: "{member}" }))
    :sleep => :sleep
    :wake => :wake
  }

  Step { time, who, action }
}
