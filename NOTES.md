# Notes

## Open questions
- **What if concurrent retirements would leave no host at all?** SPEC.md says that anyone may propose a removal, and that changes combine. But if the last two hosts retire at once, the combined membership is empty and the record is gone for good. So a change that might do that is refused. With no leader to pick a winner, both of two such changes may be refused.
- **May a retired computer come back?** Not under the same name, as in DynaStore. It can join under a new one.

## Rules that must always hold
1. An edit that was saved is never lost, however the hosts change. A read gives the newest roster, and no later read gives an older one.
2. Every change of hosts that completed is in the final membership, even if others were made at the same time.
3. Nobody is told to switch off until their removal has completed and the remaining hosts have the roster.
4. The roster always has at least one host.
5. The roster stays readable. Every request finishes if a majority of each configuration on its way can be reached, and hosts that were told to switch off are never needed again.
