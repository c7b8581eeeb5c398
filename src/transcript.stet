// Words a run's history for a person: what happened, what it came to, and whether the rules held.
import ./graph { Labels }
import ./history { Entry, History, visitor }
import ./naps { Naps }
import ./operation { Report }
import ./proposal { Refusal }
import ./replica { Record }
import ./rules { Breach, Rule }
import ./scenario { request_words }
import ./signup { Verdict }
import ./slots { SlotName, Slots }

pub fn lines(history: History, breaches: [Breach]) -> List<Text> {
  var labels = Labels(), name_width = 0
  for entry in history.entries { name_width = max(name_width, entry.who.size) }

  var output: List<Text> = ["Founded as {labels.describe(history.founding)}", ""]
  naps = Naps.of(history)
  for position, entry in history.entries {
    prefix = "{"{entry.time}".pad_start(6)} ms  {entry.who.pad_end(name_width)}  "
    output.push(prefix + headline(entry))
    for row in graph_of(entry, naps.is_asleep(entry.who, position), edit labels) {
      output.push(" ".repeat(prefix.size + 2) + row)
    }
  }

  output.push("")
  output + summary(history, edit labels) + [""] + audit_lines(breaches)
}

// Leaves out the times and graphs, and the order among computers, which all depend on the seed.
pub fn brief_lines(history: History, breaches: [Breach]) -> List<Text> {
  var output = history.entries
    .filter(entry => entry.event is not :began(_))
    .sorted_by(entry => (entry.who == visitor, entry.who[..]))
    .map(entry => "{entry.who}: {headline(entry)}")
  if history.closing_report() is some(report) {
    output.push("Final hosts: {report.config.hosts().sorted().join(" ")}")
  }

  output + Rule.all.filter_map(rule => objection(rule, breaches))
}

fn headline(entry: Entry) -> Text {
  match entry.event {
    :began(request) => "begins: {request_words(request)}"
    :finished(report) => outcome_text(report)
    :slept => "falls asleep"
    :woke => "wakes up"
    :told_to_switch_off(_) => "is told that it may switch off"
    :switched_off => "switches off"
    :never_began(request) => "never begins: {request_words(request)}"
    :stuck(_) => "is stuck"
  }
}

fn outcome_text(report: Report) -> Text {
  match report.outcome {
    :read(record) => "has read {roster_text(record, report.slots)}"
    :wrote(record) => "has saved {record_text(record)}"
    :changed(change) => "has completed {change.words()}"
    :refused(reason) => "is refused: {refusal_text(reason)}"
    :slot(slot, verdict) => verdict_text(slot, verdict)
  }
}

fn verdict_text(slot: SlotName, verdict: Verdict) -> Text {
  match verdict {
    :taken => "has taken {slot}"
    :freed => "has freed {slot}"
    :held_by(holder) => "is refused: {slot} is taken by {holder}"
    :rival(rival) => "is refused: {rival} is also signing up for {slot}"
  }
}

fn refusal_text(reason: Refusal) -> Text {
  match reason {
    :never_a_host(name) => "{name} isn't a host"
    :retired_for_good(name) => "{name} was retired, and can only return under a new name"
    :no_host_left => "counting retirements under way, no host would be left"
    :too_few_answered => "too few of the remaining hosts answered"
  }
}

fn roster_text(record: Record, slots: Slots) -> Text {
  held = slots.held().map(seat => "{seat.slot}: {seat.member}")
  if held.is_empty() { record_text(record) } else { "{record_text(record)}; {held.join(", ")}" }
}

fn record_text(record: Record) -> Text {
  if record == Record {} { return "the blank roster" }
  "\"{record.roster}\" (version {record.stamp.count}, by {record.stamp.author})"
}

fn graph_of(entry: Entry, is_asleep: Bool, edit labels: Labels) -> List<Text> {
  match entry.event {
    :finished(report) => labels.draw(report.trail, report.config, "finished here")
    :stuck(walk) => {
      awaited = if is_asleep { "{entry.who} to wake up" } else { "a majority" }
      labels.draw(walk.trail, walk.at, "waiting for {awaited}")
    }
    else => []
  }
}

fn summary(history: History, edit labels: Labels) -> List<Text> {
  traffic = "Messages      {history.messages_sent} sent, {history.messages_lost} lost"
  if history.closing_report() is some(report) and report.outcome is :read(record) {
    [
      "Final hosts   {labels.describe(report.config)}",
      "Final roster  {roster_text(record, report.slots)}",
      traffic,
    ]
  } else {
    ["The roster can't be read until more hosts wake up.", traffic]
  }
}

fn audit_lines(breaches: [Breach]) -> List<Text> {
  Rule.all.map(rule => objection(rule, breaches) else "ok      {rule.text}")
}

fn objection(rule: Rule, breaches: [Breach]) -> Text? {
  breach_text(try breaches.first_where(breach => breach.rule == rule))
}

pub fn breach_text(breach: Breach) -> Text {
  "BROKEN  {breach.rule.text}: see {breach.entry.who} at {breach.entry.time} ms"
}
