// What the volunteers do and when, and the text that describes it. README.md gives the format.
import ./config { Change, Name }
import ./network { Time }
import ./operation { Request }
import ./slots { Seat, SlotName }

// About thirty years, which leaves the simulated clock room to run on without overflowing.
const latest_time = 1_000_000_000_000

// A sleeping computer keeps what it has, and misses every message. If it never wakes, it has
// crashed.
pub type Action = request(Request) | sleep | wake

pub data Step { time: Time, who: Name, action: Action }

pub data Scenario { founders: List<Name>, steps: List<Step> }

pub table Problem | message: Str {
  no_founders     | "a scenario begins with its first hosts, as in `hosts ann bob cy`"
  bad_name        | "a name is a letter, and then any letters, digits or underscores"
  named_twice     | "a computer is named twice"
  bad_time        | "a step begins with its time, from 0 to 1000000000000 ms"
  bad_action      | "expected read, write TEXT, change +NAME -NAME, take SLOT, take SLOT from NAME, free SLOT NAME, sleep or wake"
  bad_change      | "a change lists hosts to add or retire, as in `change +dee -ann`"
  bad_slot        | "a slot's name is one word of ASCII letters, digits, `-` and `_`"
  bad_handover    | "a handover names a slot and one member, as in `take April from dee`"
  bad_free        | "a free names a slot and one member, as in `free April dee`"
  unsafe_text     | "the roster can't have control characters"
}

pub data ParseError { line_number: Int, problem: Problem }

pub fn parse(text: Str) -> Scenario {
  var founders: List<Name>? = none, steps = List<Step>()
  for index, raw_line in text.lines() {
    line = raw_line.trim()
    if line.is_empty() or line.starts_with("#") { continue }
    {
      if founders is none { founders = parse_founders(line) } else { steps.push(parse_step(line)) }
    } catch problem {
      fail ParseError { line_number: index + 1, problem }
    }
  }

  Scenario {
    founders: founders else fail ParseError { line_number: 1, problem: :no_founders },
    steps,
  }
}

fn split_first_word(text: Str) -> (Str, Str) {
  end = text.bytes.find_where(byte => byte.is_space()) else text.size
  (text[..end], text[end..].trim_start())
}

fn parse_name(word: Str) -> Name {
  is_name = word.bytes.first() is some(first)
    and first.is_letter()
    and word.bytes.all(byte => byte.is_letter() or byte.is_digit() or byte == '_')
  if not is_name { fail Problem.bad_name }
  word
}

fn parse_slot(word: Str) -> SlotName {
  is_slot = not word.is_empty()
    and word.bytes.all(byte => byte.is_letter() or byte.is_digit() or byte is '-' | '_')
  if not is_slot { fail Problem.bad_slot }
  word
}

fn parse_founders(line: Str) -> List<Name> {
  (keyword, rest) = split_first_word(line)
  if keyword != "hosts" or rest.is_empty() { fail Problem.no_founders }
  founders = rest.words().map(word => parse_name(word))
  if Set.of(founders).size < founders.size { fail Problem.named_twice }
  founders
}

fn parse_step(line: Str) -> Step {
  (digits, after_time) = split_first_word(line)
  (who, action) = split_first_word(after_time)
  time = digits.to_int() else fail Problem.bad_time
  if not (0 <= time <= latest_time) { fail Problem.bad_time }
  Step { time, who: parse_name(who), action: parse_action(action) }
}

fn parse_action(text: Str) -> Action {
  match split_first_word(text) {
    ("read", "") => :request(:read)
    ("write", roster) => {
      if roster.char_list().any(char => char.is_unsafe_to_print()) { fail Problem.unsafe_text }
      :request(:write(roster))
    }
    ("change", words) => :request(:change(parse_change(words)))
    ("take", words) => match words.words().list() {
      [slot, "from", giver] => :request(:take_slot(parse_slot(slot), parse_name(giver)))
      [_, "from", ..] | [_, _, _, ..] => fail Problem.bad_handover
      else => :request(:take_slot(parse_slot(words), none))
    }
    ("free", words) => {
      [slot, member] = words.words().list() else fail Problem.bad_free
      :request(:free_slot(Seat { slot: parse_slot(slot), member: parse_name(member) }))
    }
    ("sleep", "") => :sleep
    ("wake", "") => :wake
    else => fail Problem.bad_action
  }
}

fn parse_change(words: Str) -> Change {
  if words.is_empty() { fail Problem.bad_change }
  var change = Change {}
  for word in words.words() {
    if not word.starts_with("+") and not word.starts_with("-") { fail Problem.bad_change }
    name = parse_name(word[1..])
    if change.add.has(name) or change.retire.has(name) { fail Problem.named_twice }
    if word.starts_with("+") { change.add.add(name) } else { change.retire.add(name) }
  }

  change
}

// Every computer that takes a step, or is a host or named in a change.
pub fn Scenario.computers(self) -> List<Name> {
  var names = Set.of(@founders)
  for step in @steps {
    names.add(step.who)
    if step.action is :request(:change(change)) {
      names.add_all(change.add)
      names.add_all(change.retire)
    }
  }

  names.into_list()
}

// A request as a scenario spells it.
pub fn request_words(request: Request) -> Text {
  match request {
    :read => "read"
    :write(roster) => "write {roster}"
    :change(change) => "change {change.words()}"
    :take_slot(slot, giver) => if giver is some(name) {
      "take {slot} from {name}"
    } else {
      "take {slot}"
    }
    :free_slot(seat) => "free {seat.slot} {seat.member}"
  }
}

// The text that `parse` reads back.
pub fn Scenario.lines(self) -> List<Text> {
  ["hosts {@founders.join(" ")}"] + @steps.map(step => step.line())
}

pub fn Step.line(self) -> Text { "{@time} {@who} {action_words(@action)}" }

fn action_words(action: Action) -> Text {
  match action {
    :request(request) => request_words(request)
    :sleep => "sleep"
    :wake => "wake"
  }
}
