# roster: a register on changing hosts

A neighborhood keeps its review roster on members' computers, which come and go. Anyone may read it,
edit it, sign up for its slots, or add and retire hosts, all at once and with no leader. As in
DynaStore, a change leaves a pointer at a majority of the old hosts, and every operation follows the
pointers, merges the branches and carries the newest roster forward. This program runs those rules on
a simulated network.

## Running it

    stet build                                # writes tmp/main
    tmp/main run examples/fork.txt --loss 0 --repeats 0 --late 0
    tmp/main churn --seed 7 | tmp/main run    # a random scenario
    tmp/main soak --runs 1000 --loss 30       # many of them, checking only the rules

`run` prints what happened, with the configurations that each operation visited, in order. Here cy's
edit meets two concurrent changes:

       171 ms  cy         has saved "March: Ann, April: Dee" (version 1, by cy)
                            C0 [ann bob cy] ─┬─> C1 +eve -bob
                                             └─> C2 +dee -ann
                            C1 [ann cy eve] ───> C3 +dee -ann
                            C2 [bob cy dee] ───> C3 +eve -bob
                            C3 [cy dee eve] finished here

A dotted arrow is a shortcut: the hosts didn't answer in time, and the operation skipped to a
configuration where another had finished. At the end, a visitor who knows only the founders reads the
roster, and the whole run is checked against rules 1 to 5 and 9 to 12 in NOTES.md.

`run --brief` plays the same run, and prints no times, graphs or "begins". Each event is a line such as
`bob: switches off`, grouped by computer in byte order, with the visitor last. Then come the final
hosts, if the visitor finished, and any BROKEN lines.

`--loss`, `--repeats` and `--late` are percentages of messages, 5 by default. The same `--seed` gives
the same run, so `churn` and `run` repeat any seed that `soak` reports, given the same options. The
exit code is 1 if a rule was broken, 2 for bad input, and 3 if a request was left stuck, waiting for a
majority or for its own computer to wake up. A request that never began doesn't count as stuck.

## Scenarios

The first line names the founding hosts. Each other line is a time in milliseconds, a computer and an
action. Lines that begin with `#` are comments. There are more in examples/.

    hosts ann bob cy
    0 ann write March: Ann, April: Bob
    10 dee change +dee -ann
    10 bob sleep
    500 bob wake
    600 eve read
    700 eve take May
    800 fay take May from eve
    900 ann free May fay

## Slots

Beside its line of text, the roster has slots. A slot's name is one word of ASCII letters, digits, `-`
and `_`, and case matters. It needn't be declared, and is vacant or has one holder.

| Request | The slot is | Outcome |
|-|-|-|
| `dee take May` | vacant, or dee's | `has taken May` |
| | eve's | `is refused: May is taken by eve` |
| | vacant, and eve is taking it too | maybe `is refused: eve is also signing up for May` |
| `dee take May from fay` | fay's | `has taken May` |
| | fay's, and eve is taking it too | maybe `is refused: eve is also signing up for May` |
| | anything else | as for `dee take May` |
| `ann free May dee` | vacant, or dee's | `has freed May` |
| | eve's | `is refused: May is taken by eve` |

With no leader to pick a winner, overlapping takes may all be refused, and can be asked for again. A
read, and the `Final roster` line, end with any slots that are held, in byte order:
`has read the blank roster; April: dee, May: eve`. `churn` and `soak` draw all three requests.

`take SLOT from NAME` is a *handover*. The slot goes straight from NAME to the taker, so no read shows
it vacant in between and nobody else can take it. As with a free, NAME isn't asked, and may be asleep
or switched off. It keeps its other slots, and can take this one back in the same way. A refused
handover leaves the slot as it was. A slot or a member may be called `from`.

## When computers crash

A change only goes ahead once its proposer has heard from more than half of the hosts that it would
leave, counting itself if it's one. After five waking seconds of asking, it `is refused: too few of the
remaining hosts answered`. That changes nothing, and it can be asked for again. The check has limits:
- A host may fail after it has answered.
- Concurrent changes may together leave too few hosts awake.
- Heavy loss may get a sound change refused.

After either of the first two, requests wait until enough hosts wake up.

A retired computer that has been told, and has finished its own requests, switches off as soon as the
hosts that it retired have answered its farewells, and after five waking seconds regardless. A host
that so misses its farewell stays on until somebody retires it again.

Nobody takes over a crashed proposer's change, so the hosts that it named count as leaving for good.
To get past one, add a host that it didn't name, and retire again any host that got no farewell.

If dee crashes in the middle of a take, others may be told that dee is also signing up. Then
`free May dee` gets that take out of the way, for as long as dee sleeps. This has limits:
- If dee wakes, its take is judged afresh, unless it had already been decided. So dee may report
  `has taken` for a slot that was freed meanwhile, but it never displaces a later holder.
- Like an edit, a free may take effect at any time until it's reported. So one whose own computer
  fell asleep may yet free the slot from dee, even if dee took it later.
- While fay holds the slot, dee's unfinished take or handover may get handovers from fay refused, and
  `free May dee` is refused too. fay keeps the slot. To get past that before dee wakes, free it from
  fay and then from dee, which does leave it vacant.
- `take May from dee` doesn't get dee's unfinished take of a vacant slot out of the way.

## What's proved, and what's tested

**Proved,** for one computer, whatever messages it gets and in whatever order:
- *Majorities.* A request moves to its next stage exactly when most hosts of the configuration that
  it's in have answered the current round, or else by a shortcut. By then the computer has learned
  every answer, and each round carries all that it knew when the round began. Any two majorities of
  a configuration share a host.
- *Hosts.* A computer answers a query with its roster and slots, its notices of retirement, its home
  (the latest configuration that it knows a request to have finished in) and all its pointers from the
  configuration that's asked about. It forgets no pointer, and never goes back to an older roster,
  notice or home, or to an older standing of any member on any slot.
- *Walks.* Apart from shortcuts, a walk only leaves a configuration after it has placed and collected
  pointers, and it visits every branch that it collects before it stores. It only stores where it has
  looked and found no pointer, with every change that it has collected, and it makes no change up. A
  shortcut only leads to the computer's home. That's only ever merged with the whole of another's
  home, or of a configuration where it has itself stored the roster.
- *Graphs.* A request reports each configuration that it left, in order, with the pointers that it
  collected there or the shortcut that it took.
- *Edits and reads.* An edit is stamped once, just before it's first stored, as newer than any that
  the computer knows. It's only reported as saved after a store that carried it or a newer one, and
  that no host answered with a pointer. A read returns the roster that it carried in such a store,
  and its slots are just those that were held there.
- *Takes.* A take is first judged on the slots that it carried in such a store. It ends there if they
  show a holder or a rival's bid, and otherwise it bids. After storing the bid, it starts again if the
  computer knows a newer standing for its member, as a free leaves. If not, it wins exactly if the
  computer knows of no other holder or bid. A refusal names another member who holds that slot, or one
  who is bidding for it while no other holds it. A refused take has written no hold, and has withdrawn
  any bid that it didn't find replaced.
- *Handovers.* A handover follows the rules for takes, except that the named member's hold isn't
  counted. It only bids or wins beside that hold if it has begun a new term since it met it, which
  outranks every free of the taker that didn't know of that term. If it wins, it ends that hold, and no
  hold made after a free of it, in the step that writes its own. So in what the computer knows, no take
  ends another's hold unless the taker becomes the slot's only holder, and none touches another slot.
- *Frees.* A free is refused, having written nothing, exactly if the slots that it carried in such a
  store show another holder. Otherwise it outranks each hold and bid of the named member, except those
  made after a free or in a term that it hadn't stored, or after this free. A take or a free writes one
  member's standing on one slot, or two if it wins a handover, and leaves the text alone. It's only
  reported after a store that carried those standings or newer ones. No other request writes one.
- *Changes.* A proposer gives notice before its first round, and checks after such a store, on all
  the notices that it knows by then. The change fails that check exactly if it adds a computer that's retired
  there, retires one that was never added there, or retires a current host and would leave none that
  isn't under notice. So a retirement that goes ahead leaves a host, whichever of those notices are
  acted on. A computer writes no notice but its own, and only takes one back when it's refused.
- *Answers.* A change that passes goes ahead exactly if most of the hosts that it would leave have
  answered during this request, or are the proposer. Otherwise it waits, and is decided again after a
  later store, on the hosts there and without the notices. It's only refused for too few answers if it
  passes the check, lacks that majority and has been told that its time is up. No answer counts after
  that. A refused request adds no change of its own to its walk.
- *Farewells.* A computer only tells a host to switch off once it has itself reported that host's
  removal complete. That takes a store in a configuration where the host is retired, which carried the
  computer's roster and a home that has the removal. It says so on every tick until that host answers.
- *Sending.* Each round's query goes to all of its hosts, except that a proposer holds its store back
  while it's waiting for answers. From the round's second tick on, the request takes a shortcut if its
  configuration lacks part of the computer's home. Otherwise the query goes again to the silent hosts,
  unless it's held back, and everyone in the address book is asked for directions. On every tick, a
  waiting proposer calls all who haven't answered. A computer always gives directions, and always
  answers a roll call and a farewell.

The proofs stop at the edge of that computer, and cover the calls that return. They don't say that
others' messages are true, that a message arrives, or that a request ends. Nor is it proved that
requests all finish on one chain of configurations, which is what makes two merged homes a home, that
the last proposer to give notice sees all the others', that the later of two bids meets the earlier,
which is what keeps a slot to one holder, or that a free which knows of a handover's term knows of the
hold that it takes over, which is what keeps a slow free from leaving that slot vacant. walk.stet,
notices.stet and signup.stet argue those four in prose.

Both five-second waits are timed by the simulator, so they're only tested. So is the promise that no
change is refused for too few answers when everybody is awake and nothing is lost.

The rules in NOTES.md, across all the computers, are **only tested** too:
- on hand-ordered races, and on generated scenarios and networks;
- on hostile message schedules. In some, each farewell is checked against what the remaining hosts
  hold, and its host goes the moment that it's sent;
- against a slow model of a slot, which serves one request at a time and tries every order.

Rules 1 to 5 and 9 to 12 are also **checked at the end of each run,** by the audit. Its line on edits
includes that none took effect twice, and its line on changes that each was made or refused with
grounds. It sees the history and not the notices, so it accepts "no host would be left" if each host
was named by some retirement that overlapped the request. It accepts "too few answered" if the proposer
was awake for five seconds, and either half of the remaining hosts had sleeps that spanned four seconds
of the request, or the proposer slept, or the run lost messages and something else was going on. If the
visitor is stuck, there's no final roster or membership to check, and `ok` only covers what was seen.

For slots, the audit checks that no request ends on an older state than one that had finished when it
began, that the remaining hosts have them at each farewell, and that each refusal had grounds. Where two
outcomes show different holders, it looks for the frees, takes and handovers in between, and a handover
never explains a vacancy. It compares outcomes in pairs, so it may let one long free or handover
explain two changes of holder, which the slow model doesn't.
The audit, the parser, the simulator and the printing are only tested.

Every message carries the whole history of changes, so long runs slow down. 300 departures take about
4 seconds to simulate, and 850 take 30 seconds and 1.7 GB. 30 changes at the same moment take under a
second, and 100 take a minute and a half. Every message carries all the slots too. Five years of weekly
sign-ups take under a quarter of a second, or a second if a host is also replaced each week. With ten
members racing for each of those 260 slots, they take 2 seconds and 0.8 GB, or 3 seconds and 0.9 GB if
they race to take it over.

## The code

The nodes' rules are in src/: `config`, `slots` (who holds or bids for what), `replica` (what a host
stores), `walk` (following pointers), `notices` (keeping the last host), `round` (counting answers),
`roll` (who is awake), `signup` (taking, handing over and freeing), `operation` and `node`, which are
best read in that order. They use no clock or network. The other modules simulate, audit and print.
