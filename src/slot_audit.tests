// Histories of one slot, which break each rule or come close to it.
import ./helpers { Events, broken, entries_of, trio }
import ./history { Event }
import ./operation { Outcome, Report }
import ./replica { Record }
import ./sheet { fits_one_sheet }
import ./slots { Seat, Slots, Standing }

fn asks(who: Name, slot: SlotName = "May") -> Events { [(who, :began(:take_slot(slot, none)))] }

fn asks_to_free(member: Name) -> Events {
  [("ann", :began(:free_slot(Seat { slot: "May", member })))]
}

fn ends(who: Name, outcome: Outcome, slots: Slots = Slots()) -> Events {
  [(who, :finished(Report { outcome, trail: [], config: trio(), slots }))]
}

fn hears(who: Name, verdict: Verdict) -> Events { ends(who, :slot("May", verdict)) }
fn takes(who: Name, verdict: Verdict = :taken) -> Events { asks(who) + hears(who, verdict) }

fn frees(member: Name, verdict: Verdict = :freed) -> Events {
  asks_to_free(member) + hears("ann", verdict)
}

fn reads(holders: Str) -> Events {
  var slots = Slots()
  for member in holders.words() {
    slots.put(Seat { slot: "May", member }, Standing { status: :holding })
  }

  [("uma", Event.began(:read))] + ends("uma", :read(Record {}), slots)
}

test "a slot can't have two holders, even if nobody reads it" {
  expect broken(takes("dee") + takes("dee") + frees("dee") + takes("eve")) == []
  expect broken(takes("dee") + takes("eve")) == [:slots_kept]
  expect broken(asks("dee") + takes("eve") + hears("dee", :taken)) == [:slots_kept]
  expect broken(asks("dee") + asks("eve") + asks_to_free("dee") + reads("dee eve")) == [:slots_kept]
}

test "a holder keeps its slot until a free that names it" {
  expect broken(takes("dee") + reads("")) == [:slots_kept]
  expect broken(takes("dee") + frees("eve")) == [:slots_kept]
  expect broken(frees("dee") + takes("dee") + reads("")) == [:slots_kept]
  expect broken(takes("dee") + asks_to_free("dee") + reads("dee") + reads("")) == []
}

test "a freed slot stays vacant, and a holder can't be made up" {
  expect broken(takes("dee") + frees("dee") + reads("dee")) == [:slots_kept]
  expect broken(reads("dee")) == [:slots_kept]
}

test "a read may miss a take only while that's unfinished and unseen" {
  expect broken(asks("dee") + reads("") + reads("dee")) == []
  expect broken(asks("dee") + reads("dee") + reads("")) == [:slots_kept]
}

test "a take may be reported after it was freed, but can't displace the next holder" {
  late = asks("dee") + frees("dee") + takes("eve") + hears("dee", :taken)
  expect broken(late + reads("eve")) == []
  expect broken(late + reads("dee")) == [:slots_kept]
}

test "a refused take or free changes nothing" {
  both = asks("dee") + asks("eve")
  expect broken(both + reads("dee") + hears("dee", :rival("eve"))).has(:slots_kept)
  expect broken(takes("dee") + asks_to_free("dee") + reads("") + hears("ann", :held_by("eve")))
    .has(:slots_kept)
}

test "a slot is only said to be taken by another who held it meanwhile" {
  expect broken(takes("dee") + takes("eve", :held_by("dee")) + frees("eve", :held_by("dee"))) == []
  expect broken(takes("eve", :held_by("dee"))) == [:slot_refusals]
  expect broken(takes("dee") + frees("dee") + takes("eve", :held_by("dee"))) == [:slot_refusals]
  expect broken(takes("dee") + each(takes("dee", :held_by("dee")), frees("dee", :held_by("dee"))))
    == [:slot_refusals]
}

test "a rival has to be another member, who is taking the same slot while it's vacant" {
  refusal = takes("eve", :rival("dee"))
  expect broken(asks("dee") + refusal + hears("dee", :rival("eve"))) == []
  expect broken(asks("dee", "June") + refusal) == [:slot_refusals]
  expect broken(takes("eve", :rival("eve"))) == [:slot_refusals]
  expect broken(asks("dee") + frees("eve", :rival("dee"))) == [:slot_refusals]
  expect broken(takes("fay") + asks("dee") + refusal) == [:slot_refusals]
  expect broken(asks("fay") + takes("dee", :rival("fay")) + refusal) == [:slot_refusals]
}

test "a take that was freed isn't a rival for as long as its member sleeps" {
  crash: Events = asks("dee") + [("dee", Event.slept)]
  refusal = takes("eve", :rival("dee"))
  expect broken(crash + refusal + frees("fay") + refusal) == []
  expect broken(crash + refusal + frees("dee") + refusal) == [:slot_refusals]
  expect broken(crash + frees("dee") + [("dee", Event.woke), ("dee", Event.slept)] + refusal) == []
  expect broken(crash + asks("eve") + frees("dee") + hears("eve", :rival("dee"))) == []
}

test "a take can't end as a free does, or on another slot" {
  expect broken(takes("dee", :freed)) == [:slots_kept]
  expect broken(asks("dee") + frees("dee", :taken)) == [:slots_kept]
  expect broken(asks("dee", "June") + hears("dee", :taken)) == [:slots_kept]
}

fn asks_from(who: Name, giver: Name, slot: SlotName = "May") -> Events {
  [(who, :began(:take_slot(slot, giver)))]
}

fn takes_from(who: Name, giver: Name, verdict: Verdict = :taken) -> Events {
  asks_from(who, giver) + hears(who, verdict)
}

test "a handover takes a slot that's vacant, the taker's or the giver's, and no other" {
  before: Events = each([], takes("eve"), takes("dee"))
  expect broken(before + takes_from("eve", "dee") + reads("eve")) == []
  expect broken(before + takes_from("eve", "dee") + reads("dee")) == [:slots_kept]
  expect broken(takes("fay") + takes_from("eve", "dee")) == [:slots_kept]
}

test "a handover never leaves the slot vacant, for a read or for another take" {
  handing = takes("dee") + asks_from("eve", "dee")
  expect broken(handing + reads("dee") + reads("eve")) == []
  expect broken(handing + reads("eve") + reads("dee")) == [:slots_kept]
  expect broken(handing + each(reads(""), takes("fay"), frees("fay"))) == [:slots_kept]
  expect broken(handing + takes("fay", :rival("eve"))) == [:slot_refusals]
  expect broken(handing + asks_to_free(each("dee", "eve")) + reads("")) == []
}

test "handovers may follow one another unseen, but only one takes the slot from its giver" {
  handing = takes("dee") + asks_from("eve", "dee")
  expect broken(handing + takes_from("fay", "eve")) == []
  expect broken(handing + takes_from("fay", "dee") + hears("eve", :taken)) == [:slots_kept]
}

test "a handover may be refused for a rival while the giver holds the slot, and changes nothing" {
  refusal = asks_from("fay", "dee") + takes_from("eve", "dee", :rival("fay"))
  both = refusal + hears("fay", :rival("eve"))
  expect broken(both + reads("")) == [] and broken(takes("dee") + both + reads("dee")) == []
  expect broken(takes("dee") + both + reads(each("", "eve"))).has(:slots_kept)
  expect broken(takes("gus") + refusal) == [:slot_refusals]
  expect broken(takes("dee") + takes_from("eve", "dee", :rival("fay"))) == [:slot_refusals]
}

test "a handover isn't refused for its giver's hold, and ends on its own slot as a take does" {
  expect broken(takes("fay") + takes_from("eve", "dee", :held_by("fay"))) == []
  expect broken(takes("dee") + takes_from("eve", "dee", :held_by("dee"))) == [:slot_refusals]
  expect broken(takes_from("eve", "dee", :freed)) == [:slots_kept]
  expect broken(asks_from("eve", "dee", "June") + hears("eve", :taken)) == [:slots_kept]
}

test "the slow model lets a free take effect once, and no more" {
  once = takes("dee") + asks_to_free("dee") + takes("eve")
  expect fits_one_sheet("May", entries_of(once + reads("eve")))
  expect not fits_one_sheet("May", entries_of(once + reads("dee")))
  again = takes("dee") + asks_to_free("dee") + reads("") + takes("dee")
  expect fits_one_sheet("May", entries_of(again + reads("dee")))
  expect not fits_one_sheet("May", entries_of(again + reads("")))
}

test "the slow model hands a slot over in one step, and only from its giver" {
  handing = takes("dee") + asks_from("eve", "dee")
  expect fits_one_sheet("May", entries_of(handing + reads("dee") + reads("eve")))
  expect not fits_one_sheet("May", entries_of(handing + each(reads(""), takes("fay"))))
  expect not fits_one_sheet("May", entries_of(takes("fay") + takes_from("eve", "dee")))
  refused = handing + hears("eve", :rival("fay"))
  expect fits_one_sheet("May", entries_of(refused + reads("dee")))
  expect not fits_one_sheet("May", entries_of(refused + reads(each("", "eve"))))
}
