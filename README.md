# Covering a sick day
When a home care worker calls in sick, someone else has to make their visits. This TCP server helps a coordinator find who. It holds the *rota*, which has the workers' shifts and skills, the visits, and the travel times between places.

The coordinator opens a *call* for each uncovered visit. If nobody is free, the server looks for a *chain* of up to three colleagues, in which one takes the visit and passes a clashing one of their own to the next. It says whom to ask, and the coordinator rings them and types in each answer. Nothing changes until everyone in a chain has agreed.

## An ordinary sick day
Build the server and start it. It keeps the rota in the folder `data`, and its first start warns that there's no data yet and no backup.

    stet build
    TOKENS=office:0123456789abcdef0123456789abcdef tmp/main --listen 127.0.0.1:9000 --data data

In another terminal, connect with `nc 127.0.0.1 9000`, and paste these lines to sign in and enter a rota. Each gets the reply `ok`. Only Ann and Bo can give medicine, and Bo has a lunch visit 20 minutes away from Ann's. The visits have to be in the future, so use a later year if March 2030 has come.

```rota
hello 0123456789abcdef0123456789abcdef
worker ann meds
worker bo meds
worker cy -
worker di -
shift ann 2030-03-01T08:00:00Z 2030-03-01T16:00:00Z
shift bo 2030-03-01T08:00:00Z 2030-03-01T16:00:00Z
shift cy 2030-03-01T08:00:00Z 2030-03-01T16:00:00Z
shift di 2030-03-01T08:00:00Z 2030-03-01T16:00:00Z
travel north south 20
visit pills north 2030-03-01T10:00:00Z 2030-03-01T11:00:00Z meds ann
visit lunch south 2030-03-01T11:10:00Z 2030-03-01T12:00:00Z - bo
```

Now Ann calls in sick. Type what follows each `>`. The other lines are the server's.

```session
> sick ann 2030-03-01T00:00:00Z 2030-03-02T00:00:00Z
visit pills north 2030-03-01T10:00:00Z 2030-03-01T11:00:00Z meds
ok
> cover pills
ok
ask pills 1.1 bo takes pills north 2030-03-01T10:00:00Z 2030-03-01T11:00:00Z meds passes lunch south 2030-03-01T11:10:00Z 2030-03-01T12:00:00Z -
> yes 1.1
ok
ask pills 1.2 cy takes lunch south 2030-03-01T11:10:00Z 2030-03-01T12:00:00Z -
> no 1.2
ok
ask pills 1.3 di takes lunch south 2030-03-01T11:10:00Z 2030-03-01T12:00:00Z -
> yes 1.3
ok
end pills covered bo:pills di:lunch
```

`sick` listed the visit that Ann can't make, and `cover` opened a call for it. Bo agreed to take it if someone would take his lunch visit. Cy said no to that, so the server searched again and asked Di. Her yes completed the chain, and both visits changed hands together.

## Running the server
`TOKENS` lists `name:token` pairs for the coordinators, separated by commas. Make each token from 16 random bytes. There's no TLS, so use a tunnel to reach the server from another machine. A colleague has ten minutes to answer, and a flag such as `--answer-within 5m` changes that to any time of a second or more.

The server exits with code 0 when it's stopped by SIGTERM. The code is 2 for a bad setting, 3 if another server is using the data, 4 if the data is damaged, and 1 for any other failure.

## Requests
A request is one line of words. Replies come in order, and each ends with `ok` or `error WHY`. A change gets `ok` once it's on disk.

Names have up to 64 letters, digits, `-` and `_`. SKILLS is names separated by commas, or `-` for none. Times are RFC 3339 in whole minutes, with any offset, and come back in UTC.

| Request | What it does |
|-|-|
| `hello TOKEN` | It signs in, and has to come first. |
| `worker NAME SKILLS`, `dismiss NAME` | These add a worker or replace their skills, and remove a worker. |
| `shift NAME START END`, `off NAME START END` | These add that time to a worker's shifts, and take it out. |
| `travel PLACE PLACE MINUTES` | It sets the travel time, in both directions. |
| `visit ID PLACE START END SKILLS [WORKER]`, `drop ID` | These add a visit, and remove one. |
| `assign ID WORKER`, `release ID` | These give an uncovered visit to someone who can make it, without asking them, and uncover a visit. |
| `window ID EARLIEST LATEST` | It sets the visit's *window*, from the earliest start that its client accepts to the latest. A visit with no window can't move. |
| `move ID START` | It moves a visit within its window, and keeps its length and its worker. |
| `sick NAME START END` | It marks a worker sick, and uncovers and lists their visits in that time that aren't over. |
| `well NAME START END` | It takes the mark off, and gives back and lists the visits in that time that `sick` took from them. One that has begun, or that they can no longer make, stays uncovered and isn't listed, so look at `gaps` afterward. |
| `show ID`, `round NAME START END`, `gaps START END` | These list one visit, a worker's visits, and the uncovered ones. In every listing, a `visit` line is followed by its `window` line, if it has one. |
| `cover ID`, `cancel ID` | These open a call for an uncovered visit, and cancel its call on any connection. |
| `yes QUESTION`, `no QUESTION` | These give a colleague's answer. |

## Calls
A coordinator can have many calls open at once. Each asks one colleague at a time, in the order of its chain, and tries the shortest chain first. A call belongs to the connection that opened it, and ends with that connection or a restart. Its lines can come before or after any reply, but never inside one.

Here GAP is the id of the call's visit, and VISIT is `ID PLACE START END SKILLS`.

| Line | What it means |
|-|-|
| `ask GAP QUESTION WORKER takes VISIT [passes VISIT]` | Ask this colleague. The visit that they take has the times on offer, and the one that they pass has its present times. |
| `withdraw GAP QUESTION` | That answer is no longer wanted. |
| `moved GAP ID OLD NEW` lines, then `end GAP covered WORKER:ID …` | The chain has taken effect. Each visit that moved has a line with both starts, in the chain's order, so tell those clients. |
| `obstacle GAP WORKER WHY` lines, then `end GAP stuck` | No chain is left, for these reasons. |
| `end GAP begun` | No chain is left, and it's too late to offer the visit to anyone. |
| `end GAP canceled`, `replaced`, `dropped` or `assigned WORKER` | The call was canceled, another connection opened one for the visit, or the visit was removed or given to someone, as by `well`. |
| `end GAP not_saved` or `maybe_saved` | The disk failed. After `maybe_saved` the chain may yet take effect, so see "Less common cases". |

A `no` refuses only the visit that was offered. A colleague who doesn't answer in time is *silent*, and that call leaves them out of every chain from then on. Other calls may still ask them.

A visit can be offered at any *open start*. That's its present start if it's still to come, or any whole minute in its window that's at least 15 minutes away. Each colleague is offered the open start nearest the present one that works for them, and their yes is for just those times.

An obstacle's WHY is `refused ID` or `silent ID` for a colleague who was asked. For anyone who can't make the visit at the nearest open start, it's `sick`, `lacks SKILL`, `off_shift` or `clashes ID:KIND …`. KIND is `overlap`, `travel`, or `no_route` if the travel time isn't known. A colleague who refused or was silent has their clash listed too, even if someone else is free to take that visit.

## Less common cases
**A call ends as `maybe_saved`, or the connection is lost.** `show` alone can't tell you how the call came out, because its chain may still take effect unannounced. So before you tell anyone:

1. Send `cancel` for the call's visit until the reply is `ok`, `error covered` or `error no_visit`. While the disk fails, it's `error not_saved` or `error maybe_saved`.
2. Only then `show` the visits that were asked about. From that reply on, the old call changes nothing, even through a restart.

A dead link can look like a quiet one, so a `cover` that's waiting on it can replace the call that you open on reconnecting. If a call ends as `replaced`, and no other coordinator has taken it over, send `cover` again.

**The rota changes during a search.** If that search finds nothing, the call searches again, up to three times in a row. After that it only looks for someone who can take the visit without passing one on. So it can miss a longer chain that became possible during the third search, which a new `cover` would find.

A question can go out just after another connection's `cancel`, and is then withdrawn. A visit that's dropped and added again during its call's search ends that call as `canceled`, and not as `dropped`.

**A worker missed a visit that's now over.** `sick` leaves it with them, as the record of who came. Find it with `round`, and `release` it.

**A worker is dismissed.** Every open call forgets their answers and withdraws any question to them, so a new worker with their name is asked afresh. Their past visits keep the name, so `round` lists those as the new worker's.

## Errors and limits
The errors are `unknown_command`, `bad_arguments`, `no_worker NAME`, `no_visit ID`, `exists ID`, `covered ID WORKER`, `unfit WORKER ID OBSTACLE`, `outside ID`, `begun ID`, `already_open ID`, `not_asking`, `too_many`, `full`, `not_saved` and `maybe_saved`. The connection stays open after any of those, even for a typo. It closes after `hello_first`, `bad_token` or `try_later`, and after the server says `bye stopping`, `bye full` or `bye too_long`. It closes without a word if a line is left unfinished for 30 seconds.

The server holds 1,000 workers, a million visits and a million travel times. A worker can have 32 skills, 1,000 shifts and 1,000 spells of sickness. A visit can last 24 hours, and a journey or a window four. A connection can have 200 calls open, a line 4,096 bytes, and a listing 10,000 visits. A `sick` or `well` that would list more changes nothing, so send it for a shorter time. Nothing expires, so clear out the past with `drop`, `off` and `well`.

A search is slowest when nobody has room, since it then has to try everything. These times were measured among 1,000 workers with full days, and they aren't limits.

| Everyone's day | Windows on every visit | One search |
|-|-|-|
| Visits of 15 to 45 minutes, 15 minutes or more apart | none | 0.2 to 0.4 s |
| Visits of 15 to 30 minutes, 15 minutes or more apart | an hour | 0.2 to 1 s |
| About 40 to 50 visits of 10 to 15 minutes, or a million travel times | an hour | 2.5 to 4.5 s |
| Visits of 15 to 30 minutes | four hours | 6 to 8 s |
| 10-minute visits and journeys | four hours | 30 s |

A connection's own lines wait during its searches. Other connections go on, except during the look that follows a third search, which took 0.4 s at worst. Two requests can hold up other changes. Raising a travel time takes about a second for each 60,000 coming visits at its two places. `well` takes about a second to give back 10,000 visits, and up to 4 s for each 10,000 that it has to leave.

## What's proved
The compiler proves these for every input. The proofs assume that the store's tables and indexes are right, and that it discards a change that fails. They don't rule out a panic.

**Whatever changes are made, and in whatever order:**
- Nobody is given a visit, or has one moved, unless they have the skills, are on shift and well, and have time to travel between it and each of their others. Four hours are allowed for a journey that has no travel time. No later change spoils a visit that isn't over, but if the clock is set back, that doesn't cover those which had been over.
- Giving anyone a visit never uncovers another. A worker loses a visit only if it's released or dropped, they're sick during it and it isn't over, or a chain passes it on before it begins.
- A visit keeps its place, length and skills. It moves only within its window, to a start that's still to come, and never once its worker has begun it.
- Once a call's cancellation or replacement is saved, that call can never cover its visit.

**Once a request has been read:**
- An edit that's accepted records just what it gives, and keeps all the rest.
- `sick` uncovers exactly that worker's visits that it overlaps and that aren't over. `well` gives back only visits that their own sickness took, and that have had no worker since. Of those in the time given that haven't begun, it leaves only ones that they can't make.
- `assign` is accepted exactly when the visit is uncovered and the worker can make it, and `window` when it includes the visit's start. `move` is accepted exactly when the client accepts a start that's still to come, and any worker has yet to begin and can make it.
- An edit to a worker or a travel time is refused as `unfit` only for a visit that it would spoil.
- `cover` and `cancel` save nothing but which call may cover that visit.
- A line that can't be read as a request changes no call and nothing in the rota.

**In a call:**
- A chain takes effect only if the call holds a yes from everyone in it, for just what they were asked. Each then has that visit at those times, no other visit changes, and the moves that are reported are the ones that happened.
- An agreed chain is accepted exactly when its call may still cover the visit, and every part still works as it was put.
- A colleague who has been silent is in none of the call's later questions or chains.
- A search finds a shortest chain whenever there's one of up to three colleagues in which nobody has refused their part or been silent, at starts that are open or agreed to. Any chain that it finds works, in the rota as it was when the search began.
- A call settles for looking for a single colleague only after three such searches, and that look finds one whenever there is one.
- A call that ends as `stuck` lists its refusals and silences, and an obstacle for just the workers who can't make the nearest open start, by the latest version of the rota. That every change gives the rota a new version is only tested.

Names, times and windows are checked as they're read. That a chain's parts link up, with nobody in it twice, is checked whenever one is made.

## What's only tested
- Whole calls are only tested. On random days, two coordinators run calls side by side while the rota changes, time passes and the power fails, and a plain model judges all that they hear.
- So are the order in which colleagues are asked, the start that each is offered, the reason in each obstacle, and a call's other endings.
- Each worker gets a number on joining, and a yes is proved to count only for that name and number. That a new worker never gets an old one's number, and that a dismissal withdraws a question, are tested.
- That `well` is accepted when it should be, and which of two clashing visits it gives back, are tested.
- Tests show that silence is counted on time however the clock is set, and that an answer which arrives in time counts however busy the server is.
- Tests cover signing in, the reading and wording of lines, the listings, which error a request gets, the exit codes, and the example above. They also show that a typo never closes the connection.
- Simulated crashes, power losses and disk faults show that a confirmed change survives, that a chain or a `well` is whole or absent, and that `cancel` settles a call after `maybe_saved`.
- Scripts run the built server with 600 calls among 1,000 workers, and time its searches. They also change the rota and close connections in the middle of a search, and show that a closed connection ends no later call.

## The code
Run `stet test --scripts` for the tests, and `stet prove --thorough` for the proofs. NOTES.md has the rules that must always hold and the finer ones, and AGENTS.md says where a new test goes.

- src/talk.stet runs a connection, and src/desk.stet keeps its calls.
- src/calls.stet records one call's answers, src/choices.stet says what it should do next, and src/progress.stet carries that out.
- src/search.stet proposes chains, from what src/colleagues.stet finds that each colleague could take.
- src/rota.stet and its parts in src/rota/ hold every change to the rota, and src/state.stet lists the rules that each change has to prove.
