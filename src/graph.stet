// Draws the configurations that an operation visited, one under another, with an arrow for each
// pointer that it found. A configuration keeps its number for the whole run.
import ./config { Change, Config }
import ./walk { Cause, Visit }

pub type Labels { numbers: Map<Text, Int> = Map() }

pub fn Labels.new() -> Labels { Labels {} }

fn Labels.label(edit self, config: Config) -> Text {
  next = @numbers.size
  key = Change { add: config.added, retire: config.retired }.words()
  "C{@numbers.get_or_insert(key, next)}"
}

pub fn Labels.describe(edit self, config: Config) -> Text {
  "{@label(config)} [{config.hosts().sorted().join(" ")}]"
}

// `last` is where the walk ended, and `ending` says how.
pub fn Labels.draw(edit self, trail: [Visit], last: Config, ending: Str) -> List<Text> {
  // Each row is a configuration, or a blank below one, and what follows it.
  var rows = List<(Text, Text)>()
  for visit in trail {
    from = @describe(visit.config)
    match visit.exit {
      :pointers(successors) => for index, to in successors {
        edge = "{arrow(index, successors.size)} {@label(to)} {difference(visit.config, to)}"
        rows.push((if index == 0 { from } else { "" }, edge))
      }
      :shortcut(to, cause) => rows.push((from, "···> {@label(to)} shortcut, as {reason(cause)}"))
    }
  }

  rows.push((@describe(last), ending))
  var width = 0
  for (left, _) in rows { width = max(width, left.size) }
  rows.map(((left, right)) => "{left.pad_end(width)} {right}")
}

table reason(cause: Cause) -> Str {
  :silence    => "no majority answered in time"
  :far_behind => "it learned of later changes"
}

table arrow_between(is_first: Bool, is_last: Bool) -> Str {
  true  | true  => "───>"
  true  | false => "─┬─>"
  false | false => " ├─>"
  false | true  => " └─>"
}

fn arrow(index: Int, count: Int) -> Str { arrow_between(index == 0, index == count - 1) }

fn difference(from: Config, to: Config) -> Text {
  change = Change {
    add: to.added.difference(from.added),
    retire: to.retired.difference(from.retired),
  }

  change.words()
}
