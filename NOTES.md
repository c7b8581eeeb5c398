# Notes

## Open questions
- **What if concurrent retirements would leave no host at all?** SPEC.md says that anyone may propose a removal, and that changes combine. But if the last two hosts retire at once, the combined membership is empty and the record is gone for good. So a change that might do that is refused. With no leader to pick a winner, both of two such changes may be refused.
- **May a retired computer come back?** Not under the same name, as in DynaStore. It can join under a new one.
- **Should others finish the change of a proposer that has crashed?** Today nobody takes it over. Its notice stays for good, so after a crashed `change -ann -bob -cy` none of the three can retire until a host that it didn't name is added. If its removal did take effect, that host gets no farewell until somebody retires it again. A sleeper can't be told from a crash, so the notice can't just expire: others would have to decide the change for it.
- **Should a change be refused if it leaves no majority awake?** Today it goes ahead and can't be undone. So adding a dead computer beside a single host, or retiring a live one of three when another is dead, makes the roster unreadable until that computer wakes. The proposer could first ask the new hosts, which would make that rarer but not impossible.
- **Should a retired proposer wait for a crashed host?** One that retires itself and a crashed host is told that it may switch off, but stays on for good to repeat its farewell. It could go at once, and leave that host to be retired again if it wakes.
- **How large must a run be?** SPEC.md gives no size, and README.md has the costs. Much more than that would need messages that carry only what's new.

## Rules that must always hold
1. An edit that was saved is never lost, however the hosts change. A read gives the newest roster, and no later read gives an older one.
2. Every change of hosts that completed is in the final membership, even if others were made at the same time.
3. Nobody is told to switch off until their removal has completed and the remaining hosts have the roster.
4. The roster always has at least one host.
5. The roster stays readable. Every request finishes if a majority of each configuration on its way can be reached, and hosts that were told to switch off are never needed again.

## Other rules
- The roster is one line of text, blank at first, and an edit replaces all of it. Of two concurrent edits, either may win.
- A computer needn't be a host to make requests. It works on one at a time, and the rest wait their turn.
- Every computer knows the founders, and has an address book of all the others. It uses the book to ask for directions when hosts don't answer.
- A change is made whole or refused whole. It's refused if it retires a computer whose addition it doesn't find, or adds a retired one. Adding a current host again, or retiring a retired one, succeeds.
- A retirement that's still under way counts as going ahead, even if its proposer is asleep. So it can get the retirement of another current host refused for leaving no host, until a host that it doesn't name is added.
- Nobody checks that a new host is awake. If a change leaves a configuration without a majority awake, requests wait there until there is one.
- The proposer tells a retired host that it may switch off, and repeats that until the host answers. If the proposer is gone for good, anyone can retire the host again.
- A computer that's been told switches off for good, once it has finished its own requests, and the hosts that it retired have answered or are off. Its volunteer can see that they're off, though no message says so. Later requests for it never begin.
- A sleeping computer misses every message and keeps what it has. One that never wakes has crashed. No computer loses its disk or lies.
- Steps are played in order of time, which goes up to 10^12 ms. Putting a sleeping computer to sleep, or waking one that isn't asleep, does nothing.
- After a simulated second with no progress, the network loses no messages until there is some. So a request is only called stuck if it can't go on, even at `--loss 100`.
