# Notes

## Open questions
- **Who is called back?** SPEC.md says that the server calls back for consent, but not where. It calls back on the connection that opened the call, and the coordinator's side reaches the worker. Workers don't connect, so the server takes the coordinator's word for each answer.
- **How short is a short chain?** At most three colleagues, each of whom appears once and passes on at most one visit.
- **What if a colleague never answers?** After ten minutes, unless the server is told otherwise, silence counts as a refusal.

## Rules that must always hold
1. Nobody is given overlapping visits, or too little time to travel between two, even when two chains finish together.
2. Nobody is given a visit that they lack the skills for, that's outside their shifts, or that's while they're sick.
3. A chain takes effect whole or not at all, and only after everyone in it has agreed to their own part.
4. Covering one visit never uncovers another.
5. Consent that arrives after a cancellation changes nothing.
6. A call ends with the agreed changes or the obstacles that remain, and doesn't give up while a short chain is left to try.
7. A change that the server has confirmed survives a crash.
