# Notes

## Open questions
None.

## Rules that must always hold
1. No saved edit, and no finished take or free, is ever lost, however the hosts change. A read gives the newest roster, and no later read gives an older one.
2. Every change of hosts that completed is in the final membership, even if others were made at the same time.
3. Nobody is told to switch off until their removal has completed and the remaining hosts have the roster, with every finished take and free.
4. The roster always has at least one host.
5. The roster stays readable. Every request finishes once a majority of each configuration on its way can be reached, however long it has waited and even at `--loss 100`, and it's only called stuck if it can't go on. Hosts that were told to switch off are never needed again.
6. No slot ever has two holders, and a holder keeps its slot until a free or a handover that names it, even if its computer is retired or switches off.
7. In a handover (`take SLOT from NAME`), the slot goes straight from NAME to the taker. It's never vacant in between, for a read to show or for somebody else to take.
8. A refused change, take or free leaves the roster and its hosts as they were.
9. No change takes effect unless most of the hosts that it would leave have answered its proposer.
10. A retired host that has been told, stays awake and has no request left always switches off.
11. Exit code 0 means that every request was answered, apart from those to computers that had switched off.

## Other rules
These are the ones that neither SPEC.md nor README.md gives.

- Every computer knows the founders, and has an address book of all the others, whom it asks for directions when hosts don't answer. At each tick (every 50 ms), a request takes a shortcut if its computer has learned of later changes than the pointers have led it to. So a newcomer's graph shows the first few changes at most.
- A change's five seconds begin when its other checks have passed. Any answer to that request counts until they're over, and none after. Those checks, and reporting any refusal, need a majority of the current hosts, and wait for one.
- If the hosts change during those five seconds, the new ones are those that count, and the wait doesn't begin again. The change is refused if a computer that it adds has been retired by then. It counts as under way all the while, and a retirement that was proposed during the wait can't get it refused for leaving no host.
- No change is refused for too few answers if no message is lost and every computer is awake, apart from those that have switched off. Nor is one with enough hosts awake while nothing else happens, even at `--loss 100`.
- A proposer repeats a farewell until the host answers or the proposer switches off. It doesn't wait for a host that's already off, which its volunteer can see though no message says so.
- A request that comes during the wait for farewells is carried out, and that wait begins again after it. If it's a change, it has five seconds of its own. Requests to a computer that has switched off never begin.
- Either five-second wait may be 100 ms out.
- A take is only refused in a rival's name if that member's take overlaps it. One whose refusal has been reported blocks no take that begins later. Requests on different slots never affect each other, or the text and its version.
- The member whom a free or a handover names needn't appear anywhere else in the scenario. A handover that names its own taker is an ordinary take.
- A free that succeeds gets the named member's unfinished take out of the way for as long as that member has slept since the free began, whether or not a refusal has named it. A refused free doesn't. That take may already be decided once most hosts have heard that it's being made, without knowing of the free.
- A read shows no take that ends up refused. What reads show is in order slot by slot: two overlapping reads may each show an unfinished take that the other doesn't.
- Putting a sleeping computer to sleep, or waking one that isn't asleep, does nothing.
- After a simulated second with no progress, the network loses no messages until there is some.
- A waiting computer asks again on every tick, but the simulator leaves out what couldn't help: a tick that would only repeat messages to computers that are down, and a request for directions to one that is down or knows no more than the asker. Those aren't counted as messages.
