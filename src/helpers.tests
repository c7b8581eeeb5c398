// What the tests of several modules share.
import ./audit
import ./config { Change, Config, Name }
import ./history { Entry, Event, History }
import ./operation { Report }
import ./rules { Rule }
import ./signup { Verdict }

pub fn names(words: Str) -> List<Name> { words.words().map(word => copy word) }

// Reads a change such as "+dee -ann".
pub fn change_of(words: Str) -> Change {
  var change = Change {}
  for word in words.words() {
    if word.starts_with("+") { change.add.add(word[1..]) } else { change.retire.add(word[1..]) }
  }

  change
}

// The configuration that was founded by ann, bob and cy, after a change such as "+dee -ann".
pub fn trio(words: Str = "") -> Config {
  Config.founded_by(names("ann bob cy")).after(change_of(words))
}

// A history of ann, bob and cy's roster.
pub fn history_of(take entries: List<Entry>, messages_lost: Int = 0) -> History {
  History { founding: trio(), entries, messages_sent: messages_lost, messages_lost }
}

// A history in which only the order matters, and not the times.
pub type Events = List<(Name, Event)>

pub fn entries_of(events: Events) -> List<Entry> {
  events.map(((who, event)) => Entry { time: 0, who, event })
}

// The rules that the audit finds broken.
pub fn broken(events: Events) -> List<Rule> {
  audit.breaches(history_of(entries_of(events))).map(breach => breach.rule)
}

pub fn reports_in(entries: [Entry]) -> List<Report> {
  entries.filter_map(entry => if entry.event is :finished(report) { report } else { none })
}

// How a take or a free ended. Other requests have no verdict.
pub fn verdict_of(report: Report) -> Verdict? {
  if report.outcome is :slot(_, verdict) { verdict } else { none }
}

pub fn verdicts_in(entries: [Entry]) -> List<Verdict> { reports_in(entries).filter_map(verdict_of) }
