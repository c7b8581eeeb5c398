// Histories of one slot, which break each rule or come close to it.
import ./helpers { Events, broken, change_of, entries_of, trio }
import ./history { Event }
import ./operation { Outcome }
import ./replica { Record, Stamp }
import ./sheet { fits_one_sheet }
import ./slots { Status }

fn asks(who: Name, slot: SlotName = "May") -> Events { [(who, :began(:take_slot(slot, none)))] }

fn asks_to_free(member: Name) -> Events {
  [("ann", :began(:free_slot(Seat { slot: "May", member })))]
}

fn ends(who: Name, outcome: Outcome, slots: Slots = Slots(), config: Config = trio()) -> Events {
  [(who, :finished(Report { outcome, trail: [], config, slots }))]
}

fn hears(who: Name, verdict: Verdict) -> Events { ends(who, :slot("May", verdict)) }
fn takes(who: Name, verdict: Verdict = :taken) -> Events { asks(who) + hears(who, verdict) }

fn frees(member: Name, verdict: Verdict = :freed) -> Events {
  asks_to_free(member) + hears("ann", verdict)
}

fn reads(holders: Str) -> Events {
  var slots = Slots()
  for member in holders.words() {
    slots.put(Seat { slot: "May", member }, Standing { status: :holding })
  }

  reads_state(slots)
}

fn reads_state(slots: Slots) -> Events {
  [("uma", Event.began(:read))] + ends("uma", :read(Record {}), slots)
}

fn eve_at(frees: Int, moves: Int, status: Status, term: Int = 0) -> Slots {
  var slots = Slots()
  slots.put(Seat { slot: "May", member: "eve" }, Standing { term, frees, moves, status })
  slots
}

// What finished requests have settled.

test "a take that's still under way doesn't excuse a read from before its free" {
  (hold, free) = (eve_at(0, 2, :holding), eve_at(1, 0, :out))
  freed =
    asks("eve") + reads_state(hold) + asks_to_free("eve") + ends("ann", :slot("May", :freed), free)
  expect broken(freed + reads_state(eve_at(1, 2, :holding))) == []
  expect broken(freed + reads_state(hold)) == [:slots_kept]
}

test "a member's new term is a newer state than all of its last one" {
  (freed, renewed) = (eve_at(2, 0, :out), eve_at(0, 0, :out, term: 1))
  expect broken(reads_state(freed) + reads_state(renewed)) == []
  expect broken(reads_state(renewed) + reads_state(freed)) == [:slots_kept]
}

test "a farewell needs a majority of new hosts with each finished take and free" {
  (bid, hold, free) = (eve_at(0, 1, :bidding), eve_at(0, 2, :holding), eve_at(1, 0, :out))
  (request, verdict, before, after) = each(
    (Request.take_slot("May", none), Verdict.taken, bid, hold),
    (Request.free_slot(Seat { slot: "May", member: "eve" }), Verdict.freed, hold, free),
  )
  behind = each("ann", "cy")
  holdings = Map.of(trio().hosts(), host => {
    (host, Holding { stamp: Stamp {}, slots: if host == behind { before } else { after } })
  })

  removal = change_of("-ann")
  events = [("eve", Event.began(request))]
    + ends("eve", :slot("May", verdict), after)
    + [("dee", Event.began(:change(removal)))]
    + ends("dee", :changed(removal), after, trio("-ann"))
  rules = broken(events + [("ann", :told_to_switch_off(holdings))])
  expect rules == if behind == "cy" { [:safe_departure] } else { [] }
}

// What takes, frees and reads were told.

test "a slot can't have two holders, even if nobody reads it" {
  expect broken(takes("dee") + takes("dee") + frees("dee") + takes("eve")) == []
  expect broken(takes("dee") + takes("eve")) == [:slots_kept]
  expect broken(asks("dee") + takes("eve") + hears("dee", :taken)) == [:slots_kept]
  expect broken(asks("dee") + asks("eve") + asks_to_free("dee") + reads("dee eve")) == [:slots_kept]
}

test "a holder keeps its slot until a free that names it" {
  expect broken(takes("dee") + reads("")) == [:slots_kept]
  expect broken(takes("dee") + frees("eve")) == [:slots_kept]
  expect broken(frees("dee") + takes("dee") + reads("")) == [:slots_kept]
  expect broken(takes("dee") + asks_to_free("dee") + reads("dee") + reads("")) == []
}

test "a freed slot stays vacant, and a holder can't be made up" {
  expect broken(takes("dee") + frees("dee") + reads("dee")) == [:slots_kept]
  expect broken(reads("dee")) == [:slots_kept]
}

test "a read may miss a take only while that's unfinished and unseen" {
  expect broken(asks("dee") + reads("") + reads("dee")) == []
  expect broken(asks("dee") + reads("dee") + reads("")) == [:slots_kept]
}

test "a take may be reported after it was freed, but can't displace the next holder" {
  late = asks("dee") + frees("dee") + takes("eve") + hears("dee", :taken)
  expect broken(late + reads("eve")) == []
  expect broken(late + reads("dee")) == [:slots_kept]
}

test "a refused take or free changes nothing" {
  both = asks("dee") + asks("eve")
  expect broken(both + reads("dee") + hears("dee", :rival("eve"))).has(:slots_kept)
  expect broken(takes("dee") + asks_to_free("dee") + reads("") + hears("ann", :held_by("eve")))
    .has(:slots_kept)
}

test "a slot is only said to be taken by another who held it meanwhile" {
  expect broken(takes("dee") + takes("eve", :held_by("dee")) + frees("eve", :held_by("dee"))) == []
  expect broken(takes("eve", :held_by("dee"))) == [:slot_refusals]
  expect broken(takes("dee") + frees("dee") + takes("eve", :held_by("dee"))) == [:slot_refusals]
  expect broken(takes("dee") + each(takes("dee", :held_by("dee")), frees("dee", :held_by("dee"))))
    == [:slot_refusals]
}

test "a rival has to be another member, who is taking the same slot while it's vacant" {
  refusal = takes("eve", :rival("dee"))
  expect broken(asks("dee") + refusal + hears("dee", :rival("eve"))) == []
  expect broken(asks("dee", "June") + refusal) == [:slot_refusals]
  expect broken(takes("eve", :rival("eve"))) == [:slot_refusals]
  expect broken(asks("dee") + frees("eve", :rival("dee"))) == [:slot_refusals]
  expect broken(takes("fay") + asks("dee") + refusal) == [:slot_refusals]
  expect broken(asks("fay") + takes("dee", :rival("fay")) + refusal) == [:slot_refusals]
}

test "a take that was freed isn't a rival for as long as its member sleeps" {
  crash: Events = asks("dee") + [("dee", Event.slept)]
  refusal = takes("eve", :rival("dee"))
  expect broken(crash + refusal + frees("fay") + refusal) == []
  expect broken(crash + refusal + frees("dee") + refusal) == [:slot_refusals]
  expect broken(crash + frees("dee") + [("dee", Event.woke), ("dee", Event.slept)] + refusal) == []
  expect broken(crash + asks("eve") + frees("dee") + hears("eve", :rival("dee"))) == []
}

test "a take can't end as a free does, or on another slot" {
  expect broken(takes("dee", :freed)) == [:slots_kept]
  expect broken(asks("dee") + frees("dee", :taken)) == [:slots_kept]
  expect broken(asks("dee", "June") + hears("dee", :taken)) == [:slots_kept]
}

// What handovers were told.

fn asks_from(who: Name, giver: Name, slot: SlotName = "May") -> Events {
  [(who, :began(:take_slot(slot, giver)))]
}

fn takes_from(who: Name, giver: Name, verdict: Verdict = :taken) -> Events {
  asks_from(who, giver) + hears(who, verdict)
}

test "a handover takes a slot that's vacant, the taker's or the giver's, and no other" {
  before: Events = each([], takes("eve"), takes("dee"))
  expect broken(before + takes_from("eve", "dee") + reads("eve")) == []
  expect broken(before + takes_from("eve", "dee") + reads("dee")) == [:slots_kept]
  expect broken(takes("fay") + takes_from("eve", "dee")) == [:slots_kept]
}

test "a handover never leaves the slot vacant, for a read or for another take" {
  handing = takes("dee") + asks_from("eve", "dee")
  expect broken(handing + reads("dee") + reads("eve")) == []
  expect broken(handing + reads("eve") + reads("dee")) == [:slots_kept]
  expect broken(handing + each(reads(""), takes("fay"), frees("fay"))) == [:slots_kept]
  expect broken(handing + takes("fay", :rival("eve"))) == [:slot_refusals]
  expect broken(handing + asks_to_free(each("dee", "eve")) + reads("")) == []
}

test "handovers may follow one another unseen, but only one takes the slot from its giver" {
  handing = takes("dee") + asks_from("eve", "dee")
  expect broken(handing + takes_from("fay", "eve")) == []
  expect broken(handing + takes_from("fay", "dee") + hears("eve", :taken)) == [:slots_kept]
}

test "a handover may be refused for a rival while the giver holds the slot, and changes nothing" {
  refusal = asks_from("fay", "dee") + takes_from("eve", "dee", :rival("fay"))
  both = refusal + hears("fay", :rival("eve"))
  expect broken(both + reads("")) == [] and broken(takes("dee") + both + reads("dee")) == []
  expect broken(takes("dee") + both + reads(each("", "eve"))).has(:slots_kept)
  expect broken(takes("gus") + refusal) == [:slot_refusals]
  expect broken(takes("dee") + takes_from("eve", "dee", :rival("fay"))) == [:slot_refusals]
}

test "a handover isn't refused for its giver's hold, and ends on its own slot as a take does" {
  expect broken(takes("fay") + takes_from("eve", "dee", :held_by("fay"))) == []
  expect broken(takes("dee") + takes_from("eve", "dee", :held_by("dee"))) == [:slot_refusals]
  expect broken(takes_from("eve", "dee", :freed)) == [:slots_kept]
  expect broken(asks_from("eve", "dee", "June") + hears("eve", :taken)) == [:slots_kept]
}

// The slow model in sheet.tests, which has to object too.

test "the slow model lets a free take effect once, and no more" {
  once = takes("dee") + asks_to_free("dee") + takes("eve")
  expect fits_one_sheet("May", entries_of(once + reads("eve")))
  expect not fits_one_sheet("May", entries_of(once + reads("dee")))
  again = takes("dee") + asks_to_free("dee") + reads("") + takes("dee")
  expect fits_one_sheet("May", entries_of(again + reads("dee")))
  expect not fits_one_sheet("May", entries_of(again + reads("")))
}

test "the slow model hands a slot over in one step, and only from its giver" {
  handing = takes("dee") + asks_from("eve", "dee")
  expect fits_one_sheet("May", entries_of(handing + reads("dee") + reads("eve")))
  expect not fits_one_sheet("May", entries_of(handing + each(reads(""), takes("fay"))))
  expect not fits_one_sheet("May", entries_of(takes("fay") + takes_from("eve", "dee")))
  refused = handing + hears("eve", :rival("fay"))
  expect fits_one_sheet("May", entries_of(refused + reads("dee")))
  expect not fits_one_sheet("May", entries_of(refused + reads(each("", "eve"))))
}
