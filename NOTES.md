# Notes

## Open questions
None.

## Rules that must always hold
1. Nobody is given overlapping visits, or too little time to travel between two, even when two chains finish together.
2. Nobody is given a visit that they lack the skills for, that's outside their shifts, or that's while they're sick.
3. A chain takes effect whole or not at all, and only after everyone in it has agreed to their own part.
4. Covering one visit never uncovers another.
5. Consent that arrives after a cancellation changes nothing.
6. A call ends with the agreed changes or the obstacles that remain, and doesn't give up while a short chain is left to try.
7. A change that the server has confirmed survives a crash.
8. A worker loses a visit only if it's released or dropped, they're sick during it, or they agreed to pass it on before it began.
9. Reporting sickness never changes who has a visit that's over, and uncovers every other visit of that worker's that it overlaps.
10. After signing in, a line that isn't a command changes nothing and ends no call.

## Other rules
- An unknown travel time counts as four hours, the longest there can be. Two visits in one place need none, unless `travel` gives that place a time to itself.
- The travel time has to fit between every two of a worker's visits, and not just neighbors, so that a round still works when a visit is taken out.
- A visit has to be within its worker's shifts, but the journey to it doesn't. Shifts that touch count as one.
- Travel is counted from the end of a colleague's last visit, and not from when they're asked. One who can't get there in time from where they are is left to refuse.
- A chain never covers or moves a visit that has begun, however much of it is left. Its call ends at once as `begun`, and `assign` can still give it to someone.
- A chain has three colleagues at most, each of whom appears once and passes on at most one visit.
- A change of skills, shifts or travel time is refused if it would spoil a visit that isn't over, so `release` that visit first. Sickness is never refused for that, and `well` doesn't give back the visits that it uncovered.
- If the clock is set back by more than a minute, a visit that was over can be coming again. It stays with its worker even if they can no longer make it, and that doesn't block other changes. If they were reported sick while it was over, sending `sick` again uncovers it.
- The shortest chain is tried first. Among colleagues, those who have already said yes in this call come first, then those who aren't in another of the connection's chains, then those with the fewest visits near that time, and then it goes by name.
- A call asks one colleague at a time, in the order of the chain. Workers don't connect, so the server takes the coordinator's word for each answer.
- Ten minutes of silence is a refusal, unless the server is told otherwise.
- Setting the clock doesn't change how long a colleague has to answer. A waiting call notices within a minute if the clock jumps past a visit's start.
- Silence is counted only once the server has caught up with the connection's lines, so an answer that arrives in time always counts. While it's behind, a late one can count too.
- A colleague who refuses a visit, or is silent, isn't offered that visit again in the same call. They may be offered another.
- A yes stands for the rest of the call, for exactly the same handover. To take one back, cancel the call.
- Being asked doesn't reserve a colleague. The first chain to finish gets them, and any call that this spoils searches again.
- A call ends with its connection or a restart, and its answers are forgotten. Opening a call for the same visit on another connection replaces it.
- `cancel` of an uncovered visit succeeds whether or not it has a call. A connection's own call ends even if the cancellation can't be saved.
- Every coordinator may do everything.
