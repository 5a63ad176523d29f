# Notes

## Rules that must always hold
1. Nobody is given overlapping visits, too little time to travel between two, or a visit that they lack the skills for, that's outside their shifts or that's while they're sick. That holds when a visit moves, and when two chains finish together.
2. A change, such as a chain or a `well`, takes effect whole or not at all, even through a crash. One that the server has confirmed survives.
3. A chain takes effect only after everyone in it has agreed to their own part, at just those times. The yes of an earlier worker with the same name never counts.
4. A worker loses a visit only if it's released or dropped, they're sick during it, or they agreed to pass it on before it began. Covering one visit never uncovers another, and `well` never takes one from anyone.
5. `sick` never changes who has a visit that's over, and uncovers every other visit of that worker's that it overlaps. `well` never gives a worker a visit that their own sickness didn't take from them.
6. A visit moves only by `move`, or as a chain takes effect. It never starts outside its window, or changes its length, place or skills.
7. A call ends with the agreed changes or the obstacles that remain, and never lists one that has gone. It doesn't give up while some open starts would make a short chain work without those who have been silent, unless the rota has changed during three searches in a row. Even then, it asks anyone who could take the visit outright.
8. A call never asks a colleague again after their silence.
9. Consent that arrives after a cancellation changes nothing. Once `cancel` has replied `ok` or `error covered`, the call that it was sent for never changes who has a visit, even through a restart.
10. A `cover` that's still waiting when its connection is seen to close never ends a call that was opened since.
11. After signing in, a line that isn't a command changes nothing and ends no call.

## Other rules
### Visits and travel
- An unknown travel time counts as four hours. Two visits in one place need none, unless `travel` gives that place a time to itself.
- The travel time has to fit between every two of a worker's visits, and not just neighbors, so that a round still works when a visit is taken out.
- A visit has to be within its worker's shifts, but the journey to it doesn't. Shifts that touch count as one, even toward the limit, and a skill that's given twice counts once.
- A visit is over from the moment that it ends. If the clock is set back by more than a minute, it can be coming again. It then stays with its worker even if they can no longer make it, and that doesn't block other changes. If they were reported sick while it was over, sending `sick` again uncovers it.
- A change of skills, shifts or travel time is refused if it would spoil a visit that isn't over, and so is dismissing a worker who has one, so `release` that visit first. Sickness is never refused for that.
- A window includes both of its ends. It has to include the visit's start, or the error is `outside`. Equal times remove the window, and the visit then accepts only the start that it has.
- `move` is refused as `outside` if the client doesn't accept that start, as `begun` if that start has come or the visit has a worker and has begun, or as `unfit` if its worker can't make the new time, in that order.

### Sickness
- Sickness is recorded for the whole time given, so a worker can't be newly given a visit during it, even a past one.
- A visit stays taken from a sick worker until it gets a worker or is dropped, or that worker is dismissed. One that was uncovered by an old version, which didn't record that, is nobody's to get back.
- `well` asks nobody, and goes by each visit's present times, which it keeps along with the window. It gives visits back even if the mark is already off, so a later `well` can give back one that was left, or that had begun and has been moved to a start that's to come.
- If two visits that could go back clash with each other, the one that starts first goes back. On a tie it's the one that ends first, and then it goes by id.
- Only the visits that would go back count toward `well`'s `too_many`.

### Choosing a chain
- Each colleague appears once in a chain, and passes on at most one visit.
- A chain covers a visit that has begun only by moving it to a start that's still to come, while `assign` can give it to someone as it stands.
- Travel is counted from the end of a colleague's last visit, and not from when they're asked. One who can't get there in time from where they are is left to refuse.
- Among the shortest chains, colleagues who have already said yes in this call come first, then those who aren't in another of the connection's chains, then those who'd move the visit least, then those with the fewest visits near its present time, and then it goes by name. Of two open starts that are as near, the earlier is offered.
- The 15 minutes count from when each colleague is asked, and not from when the chain was found. If by their turn the start that was planned for them is no longer the nearest open one, the call searches again.
- Being asked doesn't reserve a colleague. The first chain to finish gets them, and any call that this spoils searches again.
- Any change that's saved during a search that finds nothing leads to another, even if it couldn't help, as with a `cover` for another visit.

### Answers
- Workers don't connect, so the server takes the coordinator's word for each answer. Every coordinator may do everything.
- A colleague who refuses a visit isn't offered that visit again in the same call, at any time. `stuck` lists refusals and silences in the order that they were asked, before the other obstacles.
- A yes stands for the rest of the call, for exactly the same handover, unless its worker is dismissed or is later silent. A change of skills forgets no answer. To take a yes back, cancel the call.
- A colleague who has agreed keeps that start through a new search, while it's still to come, is in the window and works. Someone who is still being asked keeps their question only if the search would offer them the same again.
- A question is withdrawn once its chain no longer works as it was put. So a colleague is asked again if the visit that they'd pass on is moved. Moving the one that they'd take withdraws nothing, and their yes moves it to the start that they were offered.
- Setting the clock doesn't change how long a colleague has to answer. A waiting call notices within a minute if the clock jumps past a visit's start.
- Silence is counted only once the server has caught up with the connection's lines, so an answer that arrives in time always counts. While it's behind, a late one can count too.

### Connections
- After signing in, a blank line, one that isn't UTF-8 and a second `hello` each get `error unknown_command` and nothing more, as a typo does.
- A line that's waiting when its connection closes may still be run, and closing just the sending side counts as closing. A `cover` among them gets `error already_open` if another connection has opened a call for that visit since the closed one signed in, even if that call has ended without cover.
- `cancel` of an uncovered visit succeeds whether or not it has a call. A connection's own call ends even if the cancellation can't be saved.
