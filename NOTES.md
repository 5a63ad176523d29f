# Notes

## Rules that must always hold
1. Nobody is given overlapping visits, too little time to travel between two, or a visit that they lack the skills for, that's outside their shifts or that's while they're sick. That holds when a visit moves, and when two chains finish together.
2. A change, such as a chain or a `well`, takes effect whole or not at all, even through a crash. One that the server has confirmed survives.
3. A chain takes effect only after everyone in it has agreed to their own part, at just those times. The yes of an earlier worker with the same name never counts.
4. A worker loses a visit only if it's released or dropped, they're sick during it, or they agreed to pass it on before it began. Covering one visit never uncovers another, and `well` never takes one from anyone.
5. `sick` never changes who has a visit that's over, and uncovers every other visit of that worker's that it overlaps. `well` never gives a worker a visit that their own sickness didn't take from them.
6. A visit moves only by `move`, or as a chain takes effect. It never starts outside its window, or changes its length, place or skills.
7. A call ends with the agreed changes or the obstacles that remain, and never lists one that has gone. It doesn't give up while some open starts would make a short chain work without those who have been silent, unless the rota has changed during three searches in a row. Even then, it asks anyone who could take the visit outright.
8. A call never asks a colleague again after their silence.
9. Consent that arrives after a cancellation changes nothing. Once `cancel` has replied `ok` or `error covered`, the call that it was sent for never changes who has a visit, even through a restart.
10. A `cover` that's still waiting when its connection is seen to close never ends a call that was opened since.
11. After signing in, a line that isn't a command changes nothing and ends no call.

## Other rules
- An unknown travel time counts as four hours, the longest there can be. Two visits in one place need none, unless `travel` gives that place a time to itself.
- The travel time has to fit between every two of a worker's visits, and not just neighbors, so that a round still works when a visit is taken out.
- A visit has to be within its worker's shifts, but the journey to it doesn't. Shifts that touch count as one.
- Travel is counted from the end of a colleague's last visit, and not from when they're asked. One who can't get there in time from where they are is left to refuse.
- A chain never passes on a visit that has begun, and covers one only by moving it to a start that's still to come. `assign` can still give it to someone as it stands.
- A visit with no window accepts only the start that it has. So `move` to that start isn't `outside`, and `window` with equal times has to name it.
- A chain has three colleagues at most, each of whom appears once and passes on at most one visit.
- A change of skills, shifts or travel time is refused if it would spoil a visit that isn't over, so `release` that visit first. Sickness is never refused for that.
- A visit that its worker can no longer make doesn't go back with `well`, as when they're still sick for part of it. The rest go back, and a later `well` can still give it back.
- If two visits that could go back clash with each other, the one that starts first goes back. On a tie it's the one that ends first, and then it goes by id.
- `well` gives visits back even if the mark is already off. One that has begun can go back once `move` has given it a start that's to come.
- Only the visits that would go back count toward `well`'s `too_many`.
- If the clock is set back by more than a minute, a visit that was over can be coming again. It stays with its worker even if they can no longer make it, and that doesn't block other changes. If they were reported sick while it was over, sending `sick` again uncovers it.
- Any change that's saved during a search that finds nothing leads to another, even if it couldn't help, as with a `cover` for another visit.
- The shortest chain is tried first. Among colleagues, those who have already said yes in this call come first, then those who aren't in another of the connection's chains, then those who'd move the visit least, then those with the fewest visits near its present time, and then it goes by name.
- A call asks one colleague at a time, in the order of the chain. Workers don't connect, so the server takes the coordinator's word for each answer.
- Setting the clock doesn't change how long a colleague has to answer. A waiting call notices within a minute if the clock jumps past a visit's start.
- Silence is counted only once the server has caught up with the connection's lines, so an answer that arrives in time always counts. While it's behind, a late one can count too.
- A colleague who refuses a visit isn't offered that visit again in the same call, at any time. They may be offered another.
- A yes stands for the rest of the call unless its worker is dismissed, for exactly the same handover. If the visit that they'd pass on is moved, they're asked again. To take a yes back, cancel the call.
- Moving the visit that a colleague is to take doesn't withdraw their question. If they agree, it moves to the start that they were offered.
- The 15 minutes count from when each colleague is asked, and not from when the chain was found. If by their turn the start that was planned for them is no longer the nearest open one, the call searches again.
- Only a yes keeps a start through a new search. Someone who is still being asked keeps their question only if the search would offer them the same again.
- Being asked doesn't reserve a colleague. The first chain to finish gets them, and any call that this spoils searches again.
- A call ends with its connection or a restart, and its answers are forgotten. Opening a call for the same visit on another connection replaces it.
- The server doesn't record that a call has ended without cover. So a closed connection's `cover` gets `already_open` even if the other connection's call is over.
- `cancel` of an uncovered visit succeeds whether or not it has a call. A connection's own call ends even if the cancellation can't be saved.
- Every coordinator may do everything.
