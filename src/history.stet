// All that happened in one simulated run, in order.
import ./config { Config, Name }
import ./network { Time }
import ./operation { Report, Request }
import ./replica { Knowledge, Stamp }
import ./slots { Slots }
import ./walk { Walk }

// How much of the roster a computer has.
pub data Holding { stamp: Stamp, slots: Slots = Slots() }

pub fn Holding.of(knowledge: Knowledge) -> Holding {
  Holding { stamp: knowledge.record.stamp, slots: knowledge.slots }
}

pub type Event =
  | began(Request)
  | finished(Report)
  | slept
  | woke
  | told_to_switch_off(holdings: Map<Name, Holding>)  // What each computer held at that instant.
  | switched_off
  | never_began(Request)  // The computer was off, or stayed asleep or stuck to the end.
  | stuck(Walk)           // Where the computer's request was when the run ended.

pub data Entry { time: Time, who: Name, event: Event }

pub data History { founding: Config, entries: List<Entry>, messages_sent: Int, messages_lost: Int }

// Ends each run with a read, knowing only the founders. No scenario can use this name.
pub const visitor = "(visitor)"

// The visitor's read, unless it got stuck.
pub fn History.closing_report(self) -> Report? {
  closing = try @entries.last_where(entry => entry.who == visitor)
  if closing.event is :finished(report) { report } else { none }
}

// True if the run ended with a request still waiting, begun or not. One to a computer that has
// switched off isn't waiting, since it can never begin.
pub fn History.has_stuck_request(self) -> Bool {
  off = Set.of(@entries.filter(entry => entry.event is :switched_off).map(entry => entry.who))
  @entries.any(entry => entry.event is :stuck(_) | :never_began(_) and not off.has(entry.who))
}
