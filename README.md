# roster: a register on changing hosts

A neighborhood keeps its review roster on members' computers, which come and go. Anyone may read it,
edit it, or add and retire hosts, all at once and with no leader. As in DynaStore, a change leaves a
pointer at a majority of the old hosts, and every operation follows the pointers, merges the branches
and carries the newest roster forward. This program runs those rules on a simulated network.

## Running it

    stet build                                # writes tmp/main
    tmp/main run examples/fork.txt --loss 0 --repeats 0 --late 0
    tmp/main churn --seed 7 | tmp/main run    # a random scenario
    tmp/main soak --runs 1000 --loss 30       # many of them, checking only the rules

`run` prints what happened, with the configurations that each operation visited, in order. Here cy's
edit meets two concurrent changes:

       171 ms  cy         has saved "March: Ann, April: Dee" (version 1, by cy)
                            C0 [ann bob cy] ─┬─> C1 +eve -bob
                                             └─> C2 +dee -ann
                            C1 [ann cy eve] ───> C3 +dee -ann
                            C2 [bob cy dee] ───> C3 +eve -bob
                            C3 [cy dee eve] finished here

A dotted arrow is a shortcut: the hosts didn't answer in time, and the operation skipped to a
configuration where another had finished. At the end, a visitor who knows only the founders reads the
roster, and the whole run is checked against the five rules in NOTES.md.

`--loss`, `--repeats` and `--late` are percentages of messages, 5 by default. The same `--seed` gives
the same run, so `churn` and `run` repeat any seed that `soak` reports, given the same options. The
exit code is 1 if a rule was broken, 2 for bad input, and 3 if a request was left stuck.

## Scenarios

The first line names the founding hosts. Each other line is a time in milliseconds, a computer and an
action. Lines that begin with `#` are comments. There are more in examples/.

    hosts ann bob cy
    0 ann write March: Ann, April: Bob
    10 dee change +dee -ann
    10 bob sleep
    500 bob wake
    600 eve read

## What's proved, and what's tested

These are proved, each about one step of one computer:
- Combining configurations drops no change and makes none up, and any two majorities of a
  configuration share a host.
- A host that's queried keeps the newer roster, forgets no pointer, and answers with all that it has
  for that configuration.
- A walk only stores in a configuration that has every change it has collected. Apart from
  shortcuts, it only leaves a configuration after the stages that place and collect pointers.
- A computer only tells a host to switch off once it has itself reported that host's removal complete,
  in a configuration where the host is retired.
- The check on a retirement only passes if a host would remain that isn't under any notice of
  retirement which the proposer has seen.

That those steps add up to the five rules, across all the computers, is **only tested**: on
hand-ordered races, hostile message schedules, and generated scenarios and networks. It's also checked
at the end of each run. The parser, the simulator and the printing are only tested.

Every message carries the whole history of changes, so long runs slow down. 300 departures take about
4 seconds to simulate, and 850 take 30 seconds and 1.7 GB. 30 changes at the same moment take under a
second, and 100 take a minute and a half.

## The code

The nodes' rules are in src/: `config`, `replica` (what a host stores), `walk` (following pointers),
`notices` (keeping the last host), `operation` and `node`, which are best read in that order. They use
no clock or network. The other modules simulate, audit and print.
