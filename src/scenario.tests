import ./helpers { change_of, names }

const sample = """
  # A comment
  hosts ann  bob

  0 ann write Mon: Zoë  # 12
  20\tdee   change +cy -ann
  10 bob sleep
  30 bob wake
  40 eve read
  """

test "a scenario has founders and then steps" {
  expect parse(sample) == Scenario {
    founders: names("ann bob"),
    steps: [
      Step { time: 0, who: "ann", action: :request(:write("Mon: Zoë  # 12")) },
      Step { time: 20, who: "dee", action: :request(:change(change_of("+cy -ann"))) },
      Step { time: 10, who: "bob", action: :sleep },
      Step { time: 30, who: "bob", action: :wake },
      Step { time: 40, who: "eve", action: :request(:read) },
    ],
  }

  expect parse(sample).computers() == names("ann bob dee cy eve")
}

fn problem_in(text: Str) -> (Int, Problem)? {
  _ = parse(text) catch error { return (error.line_number, error.problem) }
  none
}

test problem_in {
  ""                                    => (1, :no_founders)
  "\nhosts"                             => (2, :no_founders)
  "0 ann read"                          => (1, :no_founders)
  "hosts ann ann"                       => (1, :named_twice)
  "hosts (ann)"                         => (1, :bad_name)
  "hosts ann\n5"                        => (2, :bad_name)
  "hosts ann\n-1 ann read"              => (2, :bad_time)
  "hosts ann\n1000000000001 ann read"   => (2, :bad_time)
  "hosts ann\n1000000000000 ann read"   => none
  "hosts ann\n0 ann read it"            => (2, :bad_action)
  "hosts ann\n0 ann change"             => (2, :bad_change)
  "hosts ann\n0 ann change bob"         => (2, :bad_change)
  "hosts ann\n0 ann change +"           => (2, :bad_name)
  "hosts ann\n0 ann change +bob -bob"   => (2, :named_twice)
  "hosts ann\n0 ann write a\u{1b}b"     => (2, :unsafe_text)
  "hosts ann\n0 ann take 2027-a_Z"      => none
  "hosts ann\n0 ann take"               => (2, :bad_slot)
  "hosts ann\n0 ann take May ann"       => (2, :bad_slot)
  "hosts ann\n0 ann take März"          => (2, :bad_slot)
  "hosts ann\n0 ann Take May"           => (2, :bad_action)
  "hosts ann\n0 ann free 2027-03\t zed" => none
  "hosts ann\n0 ann free"               => (2, :bad_free)
  "hosts ann\n0 ann free May"           => (2, :bad_free)
  "hosts ann\n0 ann free May dee eve"   => (2, :bad_free)
  "hosts ann\n0 ann free May! dee"      => (2, :bad_slot)
  "hosts ann\n0 ann free dee 2027-03"   => (2, :bad_name)
  "hosts ann\n0 ann write"              => none
}

test "a handover has just three words, and any name may be `from`" {
  plan = parse("hosts ann\n0 from take from\t from  from\n0 ann take from\n0 ann take May from zed")
  expect plan.lines()[1..]
    == ["0 from take from from from", "0 ann take from", "0 ann take May from zed"]
  expect plan.computers() == names("ann from")

  (words, problem) = each(
    ("May from", Problem.bad_handover),
    ("from from", Problem.bad_handover),
    ("May form dee", Problem.bad_handover),
    ("May From dee", Problem.bad_handover),
    ("May from dee eve", Problem.bad_handover),
    ("May June from dee", Problem.bad_handover),
    ("from dee", Problem.bad_slot),
    ("May! from dee", Problem.bad_slot),
    ("May from 2027", Problem.bad_name),
  )
  expect problem_in("hosts ann\n0 ann take {words}") == (2, problem)
}
