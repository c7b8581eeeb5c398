// A slow model of the slots, written from the rules under "Slots" in README.md: one sheet of paper,
// which serves one request at a time. It tries every order, so it catches what the audit's
// comparison of pairs could miss. Keep it apart from the nodes' code and the audit's.
import ./config { Name }
import ./helpers { verdict_of }
import ./history { Entry }
import ./operation { Report, Request }
import ./signup { Verdict }
import ./slots { SlotName }

// A request as its caller saw it.
type Turn { who: Name, request: Request, began: Int, ended: Int?, report: Report? }

fn turns_at(slot: SlotName, entries: [Entry]) -> List<Turn> {
  var turns = List<Turn>()
  for index, entry in entries {
    if entry.event is :began(request) {
      turns.push(Turn { who: entry.who, request, began: index, ended: none, report: none })
    }

    if entry.event is :finished(report)
        and edit turns.last_where(turn => turn.who == entry.who) is some(turn) {
      turn.ended = index
      turn.report = report
    }
  }

  turns.filter(turn => match turn.request {
    :read => turn.ended is not none
    :take_slot(asked, _) => asked == slot
    :free_slot(seat) => seat.slot == slot
    :write(_) | :change(_) => false
  })
}

// Serves a turn, and says whether its caller can have been told what it was.
fn serve(turn: Turn, slot: SlotName, edit holder: Name?) -> Bool {
  told = if turn.report is some(report) { verdict_of(report) } else { none }

  // If its giver holds the slot, a handover frees it and takes it in one step, unless a rival gets
  // it refused. Otherwise it's an ordinary take.
  if turn.request is :take_slot(_, some(giver)) and holder == giver and holder != turn.who {
    if told is some(:rival(_)) { return true }
    holder = none
  }

  (member, success) = match turn.request {
    :take_slot(_, _) => (turn.who, Verdict.taken)
    :free_slot(seat) => (seat.member, Verdict.freed)
    else => {
      shown = (turn.report else panic("only finished reads are kept")).slots.held()
      return shown.filter(seat => seat.slot == slot).map(seat => seat.member).join(" ")
        == (holder else "")
    }
  }

  if holder is some(other) and other != member { return told is none or told == :held_by(other) }
  if holder is none and success is :taken and told is some(:rival(_)) { return true }
  holder = if success is :taken { member } else { none }
  told is none or told == success
}

type Search { slot: SlotName, turns: List<Turn>, tried: Set<(List<Int>, Name)> = Set() }

fn Search.can_finish(edit self, waiting: List<Int>, holder: Name?) -> Bool {
  first_end = waiting.filter_map(index => @turns[index].ended).min() else return true
  if not @tried.add((waiting, holder else "")) { return false }
  for index in waiting {
    if @turns[index].began > first_end { break }
    var next = copy holder
    if serve(@turns[index], @slot, edit next)
        and @can_finish(waiting.filter(other => other != index), next) {
      return true
    }
  }

  false
}

pub fn fits_one_sheet(slot: SlotName, entries: [Entry]) -> Bool {
  var search = Search { slot, turns: turns_at(slot, entries) }
  search.can_finish(List.filled_by(search.turns.size, index => index), none)
}
