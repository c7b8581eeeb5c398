// Checks the slots in a run's history, in two ways, and doesn't rely on how the nodes decided them.
//
// As the audit goes through the history, `SettledSlots` checks that no finished take or free goes
// missing from what requests store, or from what the hosts have at a farewell.
//
// Then `breaches` checks what callers were told. Each outcome shows who held a slot at some moment
// of its request. Where two of them differ, the takes and frees that lead from one to the other
// have to have been under way in between.
import ./config { Config, Name }
import ./history { History, Holding }
import ./naps { Naps }
import ./operation { Report, Request }
import ./rules { Breach, Rule, most_hosts }
import ./signup { Verdict }
import ./slots { Seat, SlotName, Slots, Standing }

// How far a seat has got: its term, its frees in that term, and the moves since.
type Progress = (Int, Int, Int)

fn progress_of(standing: Standing) -> Progress { (standing.term, standing.frees, standing.moves) }

fn has_reached(slots: Slots, seat: Seat, progress: Progress) -> Bool {
  progress_of(slots.standing(seat)) >= progress
}

// The furthest that each seat has got in any request that has finished.
pub type SettledSlots { seats: Map<Seat, Progress> = Map() }

pub fn SettledSlots.new() -> SettledSlots { SettledSlots {} }

pub fn SettledSlots.note(edit self, report: Report) {
  for seat, standing in report.slots.standings {
    progress = progress_of(standing)
    edit latest = @seats.get_or_insert(seat, progress)
    if progress > latest { latest = progress }
  }
}

// True if a request that began with these settled may end with this report. It can't end on an
// older state of any slot.
pub fn SettledSlots.admit(self, request: Request, report: Report) -> Bool {
  @seats.all((seat, progress) => has_reached(report.slots, seat, progress))
    and fits_request(request, report)
}

pub fn SettledSlots.have_moved_to(self, config: Config, holdings: Map<Name, Holding>) -> Bool {
  @seats.all((seat, progress) => {
    most_hosts(config, host => has_reached(holdings[host].slots, seat, progress))
  })
}

fn fits_request(request: Request, report: Report) -> Bool {
  :slot(slot, verdict) = report.outcome else return true
  match request {
    :take_slot(asked, _) => slot == asked and verdict is not :freed
    :free_slot(seat) => slot == seat.slot and verdict is not :taken
    :read | :write(_) | :change(_) => false
  }
}

// Positions in the history. A request that never finished ends after its last entry.
type Span { began: Int, ended: Int }

fn Span.overlaps(self, other: Span) -> Bool { @began < other.ended and other.began < @ended }

type Aim = taking | freeing

// A take by this member, or a free that names it. Only a handover has a giver.
type Attempt { aim: Aim, member: Name, giver: Name? = none, span: Span, verdict: Verdict? }

// An attempt that succeeds leads from one of these to the next, where none is a vacancy. So a
// handover can explain a new holder, and never a vacancy.
fn Attempt.holders_before(self) -> List<Name?> { [none, @giver else @member] }

fn Attempt.holder_after(self) -> Name? {
  if @aim is :taking { @member } else { none }
}

fn Attempt.is_refused(self) -> Bool { @verdict is some(:held_by(_) | :rival(_)) }

// At some moment of the span, the slot's holder was one of these.
type Sighting { span: Span, holders: List<Name?>, rule: Rule = :slots_kept }

const vacant_at_first = Sighting { span: Span { began: -1, ended: -1 }, holders: [none] }

pub fn breaches(history: History, naps: Naps) -> List<Breach> {
  var attempts = Map<SlotName, List<Attempt>>(), reads = List<(Span, Map<SlotName, Name>)>()
  var found = List<(Int, Rule)>()
  for (who, request, span) in requests_in(history) {
    ending = history.entries.get(span.ended)?.event
    verdict = if ending is some(:finished(report)) and report.outcome is :slot(_, given) {
      given
    } else {
      none
    }

    match request {
      :take_slot(slot, named) => {
        giver = if named == who { none } else { named }
        attempts.get_or_insert(slot, [])
          .push(Attempt { aim: :taking, member: who, giver, span, verdict })
      }
      :free_slot(seat) => attempts.get_or_insert(seat.slot, [])
        .push(Attempt { aim: :freeing, member: seat.member, span, verdict })
      :read => if ending is some(:finished(report)) {
        held = report.slots.held()
        holders = Map.of(held, seat => (seat.slot, seat.member))
        if holders.size < held.size { found.push((span.ended, :slots_kept)) }
        for seat in held { _ = attempts.get_or_insert(seat.slot, []) }
        reads.push((span, holders))
      }
      :write(_) | :change(_) => {}
    }
  }

  for slot, on_slot in attempts {
    sightings = on_slot.filter_map(attempt => attempt.sighting())
      + reads.map(((span, holders)) => Sighting { span, holders: [holders.get(slot)] })
    for sighting in unexplained(sightings, on_slot) {
      found.push((sighting.span.ended, sighting.rule))
    }

    for attempt in on_slot {
      if not attempt.has_grounds(on_slot, naps) { found.push((attempt.span.ended, :slot_refusals)) }
    }
  }

  Set.of(found)
    .keys()
    .sorted_by(((at, _)) => at)
    .map(((at, rule)) => Breach { rule, entry: history.entries[at] })
}

fn requests_in(history: History) -> List<(Name, Request, Span)> {
  var requests = List<(Name, Request, Span)>(), latest = Map<Name, Int>()
  for index, entry in history.entries {
    if entry.event is :began(request) {
      latest[entry.who] = requests.size
      requests.push((entry.who, request, Span { began: index, ended: history.entries.size }))
    }

    if entry.event is :finished(_) { requests[latest[entry.who]].2.ended = index }
  }

  requests
}

fn Attempt.sighting(self) -> Sighting? {
  match try @verdict {
    :taken | :freed => Sighting { span: @span, holders: [@holder_after()] }
    :held_by(holder) => Sighting { span: @span, holders: [holder], rule: :slot_refusals }
    :rival(_) => {
      holders: List<Name?> = if @giver is none { [none] } else { [none, @giver] }
      Sighting { span: @span, holders, rule: :slot_refusals }
    }
  }
}

// The sightings of one slot that can't be squared with one that ended earlier.
fn unexplained(sightings: [Sighting], attempts: [Attempt]) -> List<Sighting> {
  in_order = [vacant_at_first] + sightings.sorted_by(sighting => sighting.span.ended)
  var found = List<Sighting>()
  for index, sighting in in_order {
    // If there's a whole sighting between two others, and it leaves no doubt about the holder,
    // comparing each with that one is enough.
    var horizon = vacant_at_first.span.began
    for other in reverse in_order[..index] {
      if other.span.ended < horizon { break }
      if other.span.ended < sighting.span.began and other.holders.size == 1 {
        horizon = max(horizon, other.span.began)
      }

      if not other.may_lead_to(sighting, attempts) and not sighting.may_lead_to(other, attempts) {
        found.push(sighting)
        break
      }
    }
  }

  found
}

fn Sighting.may_lead_to(self, next: Sighting, attempts: [Attempt]) -> Bool {
  if @holders.any(holder => next.holders.has(holder)) { return true }
  between = Span { began: @span.began, ended: next.span.ended }
  if between.began >= between.ended { return false }

  // A request that never finished may have taken effect, but a refused one can't have.
  possible = attempts.filter(attempt => attempt.span.overlaps(between) and not attempt.is_refused())
  var reached = copy @holders, unexplored = copy @holders
  while unexplored.pop() is some(holder) {
    for attempt in possible {
      after = attempt.holder_after()
      if attempt.holders_before().has(holder) and not reached.has(after) {
        reached.push(after)
        unexplored.push(after)
      }
    }
  }

  reached.any(holder => next.holders.has(holder))
}

// Whether the slot was really held or vacant is judged with the other sightings.
fn Attempt.has_grounds(self, attempts: [Attempt], naps: Naps) -> Bool {
  match @verdict else return true {
    :taken | :freed => true
    :held_by(holder) => holder != @member and holder != @giver
    :rival(rival) =>
      @aim is :taking and rival != @member and is_in_the_way(rival, @span, attempts, naps)
  }
}

// A rival needs a take that's under way, and that no free has set aside while the rival slept.
fn is_in_the_way(rival: Name, during: Span, attempts: [Attempt], naps: Naps) -> Bool {
  own = attempts.filter(attempt => attempt.member == rival)
  asleep_since = naps.asleep_since(rival, during.ended)
  own.any(attempt => attempt.aim is :taking and attempt.span.overlaps(during))
    and not own.any(attempt => {
      attempt.verdict is some(:freed)
        and attempt.span.ended < during.began
        and asleep_since is some(since)
        and since < attempt.span.began
    })
}
