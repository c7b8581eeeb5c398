# Notes

## Open questions
None.

## Rules that must always hold
1. An edit that was saved is never lost, however the hosts change. A read gives the newest roster, and no later read gives an older one.
2. Every change of hosts that completed is in the final membership, even if others were made at the same time.
3. Nobody is told to switch off until their removal has completed and the remaining hosts have the roster.
4. The roster always has at least one host.
5. The roster stays readable. Every request finishes if a majority of each configuration on its way can be reached, and hosts that were told to switch off are never needed again.
6. No change takes effect unless most of the hosts that it would leave have answered its proposer.
7. A refused change leaves the roster and its hosts as they were.
8. A retired host that has been told, stays awake and has no request left always switches off.
9. No slot ever has two holders, and a holder keeps its slot until a free or a handover that names it.
10. No finished take or free is lost, however the hosts change. Nobody is told to switch off until the remaining hosts have them.
11. A refused take or free changes nothing.
12. In a handover (`take SLOT from NAME`), the slot goes straight from NAME to the taker. It's never vacant in between, for a read to show or for somebody else to take.
13. Exit code 0 means that every request was answered, apart from those to computers that had switched off.
14. A waiting request goes on once enough hosts are awake, however long it has waited and even at `--loss 100`. It's only called stuck if it can't go on.

## Other rules
- The roster is one line of text, blank at first, and its slots, vacant at first. An edit replaces all of the text, and no slot. Of two concurrent edits, either may win.
- A computer needn't be a host to make requests. It works on one at a time, and the rest wait their turn.
- Every computer knows the founders, and has an address book of all the others. It uses the book to ask for directions when hosts don't answer.
- A request follows the pointers, but takes a shortcut at the next tick (every 50 ms) if its computer has learned of later changes than they have led it to. So a newcomer's graph shows the first few changes at most, and not the whole history.
- A change is made whole or refused whole. It's refused if it retires a computer whose addition it doesn't find, or adds a retired one. Adding a current host again, or retiring a retired one, succeeds.
- A retired name can't return. The computer can join under a new one.
- A change that might leave no host is refused. With no leader to pick a winner, both of two such changes may be.
- A retirement that's still under way counts as going ahead, even if its proposer is asleep or waiting for answers. So it can get the retirement of another current host refused for leaving no host, until a host that it doesn't name is added.
- Nobody takes over a crashed proposer's change.
- A change that passes those checks goes ahead once its proposer has heard from more than half of the hosts that it would leave. Any answer to that request counts, and so does the proposer if it's one of them.
- If too few have answered after five seconds of asking, the change is refused, and later answers don't count. The five seconds begin when the other checks have passed. Those checks, and reporting any refusal, need a majority of the current hosts, and wait for one.
- If the hosts change during that wait, the new ones are those that count, and the five seconds don't begin again. The change is refused if a computer that it adds has been retired by then. A retirement that was proposed during the wait can't get it refused for leaving no host.
- No change is refused for too few answers if no message is lost and every computer is awake, apart from those that have switched off. Nor is one with enough hosts awake while nothing else happens, even at `--loss 100`.
- If a configuration has no majority awake all the same, requests wait there until it has.
- The proposer tells a retired host that it may switch off, and repeats that until the host answers or the proposer switches off. If the proposer is gone for good, anyone can retire the host again.
- A computer that's been told switches off for good, once it has finished its own requests, and the hosts that it retired have answered or are off. Its volunteer can see that they're off, though no message says so. It waits five seconds for them at most. A request that comes during the wait is carried out, and the wait begins again after it. If it's a change, it has five seconds of its own to hear from the hosts. Later requests never begin.
- Time asleep doesn't count toward either five-second wait, and each may be 100 ms out.
- A sleeping computer misses every message and keeps what it has. One that never wakes has crashed. No computer loses its disk or lies.
- Steps are played in order of time, which goes up to 10^12 ms. Putting a sleeping computer to sleep, or waking one that isn't asleep, does nothing.
- After a simulated second with no progress, the network loses no messages until there is some.
- A waiting computer asks again on every tick, but the simulator leaves out what couldn't help: a tick that would only repeat messages to computers that are down, and a request for directions to one that is down or knows no more than the asker. Those aren't counted as messages.
- A take succeeds if the slot is vacant or the taker's own, and is refused if another holds it. If it's vacant and another's take of it overlaps this one, it may be refused in that rival's name, and so may all of them.
- A handover is a take in every rule here, except that the named member's hold doesn't get it refused, and ends if it succeeds. That member isn't asked, keeps its other slots, and needn't appear anywhere else in the scenario.
- So a handover may be refused in the name of a rival whose take overlaps it, even while the named member holds the slot. If all of them are refused, that member still holds it.
- A handover of a slot that's vacant or the taker's own, or that names the taker, is an ordinary take. Unlike a free, it doesn't get the named member's unfinished take out of the way, and may be refused in that member's name.
- A take whose refusal has been reported blocks no take that begins later. Requests on different slots never affect each other, or the text and its version.
- Anyone may free any slot. That succeeds if the slot is vacant or the named member holds it, and is refused otherwise. The name needn't appear anywhere else in the scenario.
- A free that succeeds also gets the named member's unfinished take out of the way, for as long as that member has slept since the free began. No refusal has to have named it first. A refused free doesn't.
- So while somebody else holds the slot, a crashed member's unfinished handover can't be cleared, and may get every other handover refused. The holder has to be freed first, which leaves the slot vacant for a while.
- That take is judged afresh when its member wakes, unless it's already decided, which it may be once most hosts have answered its bid without knowing of the free. It never displaces a later holder.
- A free may take effect at any time until it's reported, like an edit. So one whose computer is asleep may yet free the slot from a take that the named member began later.
- A read shows every take and free that finished before it began, no older state of a slot than an earlier read did, and no take that ends up refused. That holds slot by slot: two overlapping reads may each show an unfinished take that the other doesn't.
- A member keeps its slots when its computer is retired or switches off.
- Takes and frees finish whenever an edit would, though they need more rounds.
- The sizes of run that README.md gives are enough.
