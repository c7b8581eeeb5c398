// Decides when the simulated computers' clocks tick, and when they stop. Real clocks would tick for
// good, but a run has to end, and a quiet week should cost nothing. The ticks stop in two cases:
//
// - The run is at rest: a tick found no message in flight, and no computer with a use for it.
// - The run is stuck: for twice `patience`, nothing has moved and nobody has been timing a wait.
//
// Messages in flight are delivered either way. The ticks begin again at a step of the scenario that
// ends the rest, or gets something moving.
import ./network { Time, max_delay }

const interval = 50

// When nothing has moved for this long, the network stops losing messages until something does. If
// nothing moves for as long again, then it can't, so bad luck is never mistaken for being stuck.
// That takes time for a question and its answer, and a tick before and after them.
const patience = 2 * (2 * max_delay + 2 * interval)

pub type Ticker {
  next: Time = 0,
  is_at_rest: Bool = false,
  last_progress: Time = 0,
  last_wait: Time = 0,
}

pub fn Ticker.new() -> Ticker { Ticker {} }

// The time of the next tick, or none if the ticks have stopped.
pub fn Ticker.next_due(self) -> Time? {
  is_stuck = @next > max(@last_progress, @last_wait) + 2 * patience
  if @is_at_rest or is_stuck { none } else { @next }
}

// True if nothing has moved for so long that the network has to stop losing messages.
pub fn Ticker.is_impatient(self, now: Time) -> Bool { now > @last_progress + patience }

pub fn Ticker.note_tick(edit self, now: Time, is_at_rest: Bool) {
  @next = now + interval
  @is_at_rest = is_at_rest
}

// The scenario has given a computer a request, put it to sleep or woken it.
pub fn Ticker.note_step(edit self, now: Time) {
  @next = max(@next, now)
  @is_at_rest = false
}

// A request has begun a round, or something has happened that the history shows.
pub fn Ticker.note_progress(edit self, now: Time) { @last_progress = now }

// A computer is timing a wait. That needs the ticks to go on until it runs out, but it isn't
// progress, so the network still has to stop losing what the computer is waiting for.
pub fn Ticker.note_waiting(edit self, now: Time) { @last_wait = now }
