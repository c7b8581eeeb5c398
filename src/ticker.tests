// Ticks for as long as the ticker asks, up to a minute, and returns the time of the last tick.
fn last_tick(edit ticker: Ticker, is_waiting: Bool = false) -> Time? {
  var last: Time? = none
  while ticker.next_due() is some(now) and now <= 60_000 {
    if is_waiting { ticker.note_waiting(now) }
    ticker.note_tick(now, is_at_rest: false)
    last = now
  }

  last
}

test "the ticks stop when a run comes to rest, and begin again at the next step" {
  var ticker = Ticker()
  ticker.note_tick(0, is_at_rest: true)
  expect ticker.next_due() is none
  ticker.note_step(700)
  expect ticker.next_due() == 700
}

test "losses stop a second after the last progress, and the ticks stop a second later" {
  var ticker = Ticker()
  ticker.note_progress(500)
  expect not ticker.is_impatient(1500) and ticker.is_impatient(1501)
  expect last_tick(edit ticker) == 2500
}

test "a step only restarts a stuck run if it gets something moving" {
  var ticker = Ticker()
  _ = last_tick(edit ticker)
  ticker.note_step(9000)
  expect ticker.next_due() is none
  ticker.note_progress(9000)
  expect ticker.next_due() == 9000
}

test "a wait keeps the ticks coming, but not the losses" {
  var ticker = Ticker()
  expect last_tick(edit ticker, is_waiting: true) == 60_000
  expect ticker.is_impatient(60_000)
}
