// A simulated network that delays, reorders, repeats and loses messages. A seed fixes its choices.
import random
import ./config { Name }
import ./node { Envelope }

// Simulated time, in milliseconds.
pub type Time = Int

pub type Percent = Int where 0 <= it <= 100

// How often a message is lost, arrives twice, or is held up.
pub data Weather { loss: Percent = 0, repeats: Percent = 0, late: Percent = 0 }

const max_usual_delay = 10
pub const max_delay = 200

pub data Packet { due: Time, serial: Int, from: Name, envelope: Envelope }

fn arrives_before(first: Packet, second: Packet) -> Bool {
  (first.due, first.serial) < (second.due, second.serial)
}

pub type Network {
  weather: Weather,
  rng: random.Rng,
  in_flight: Heap<Packet> = Heap(),
  pub readonly sent: Int = 0,
  pub readonly lost: Int = 0,
}

pub fn Network.new(weather: Weather, seed: Int) -> Network {
  Network { weather, rng: random.new(seed) }
}

pub fn Network.send(edit self, now: Time, from: Name, envelope: Envelope, may_lose: Bool) {
  @sent += 1
  if may_lose and @happens(@weather.loss) {
    @lost += 1
    return
  }

  copies = if @happens(@weather.repeats) { 2 } else { 1 }
  for _ in 0..copies {
    longest = if @happens(@weather.late) { max_delay } else { max_usual_delay }
    due = now + @rng.between(1, longest)
    @in_flight.push(Packet { due, serial: @sent, from, envelope }, arrives_before)
  }
}

fn Network.happens(edit self, chance: Percent) -> Bool { @rng.below(100) < chance }

pub fn Network.next_due(self) -> Time? { @in_flight.peek()?.due }

pub fn Network.take_due(edit self, now: Time) -> Packet? {
  if try @next_due() > now { none } else { @in_flight.pop(arrives_before) }
}
