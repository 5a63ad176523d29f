# Covering a sick day
A TCP server that finds cover for home care visits. A coordinator opens a *call* for each uncovered visit. The server looks for a short *chain*, in which one colleague takes the visit and passes a clashing one to the next. A visit that has a *window* can move within it as it changes hands. The server calls back for each colleague's consent, and searches again after a refusal. The call ends with the agreed changes, or with the obstacles that remain.

## Running it
    stet build
    TOKENS=office:0123456789abcdef0123456789abcdef tmp/main --listen 127.0.0.1:9000 --data data

`TOKENS` lists `name:token` pairs for the coordinators, separated by commas. Make each token from 16 random bytes. There's no TLS, so use a tunnel to reach the server from another machine. `--answer-within 5m` changes how long a colleague has to answer, from ten minutes.

Connect with `nc 127.0.0.1 9000`, and type the lines marked `>`. Every reply to the first ten is `ok`.

    > hello 0123456789abcdef0123456789abcdef
    > worker ann meds
    > worker bo meds
    > worker cy -
    > shift ann 2030-03-01T08:00:00Z 2030-03-01T16:00:00Z
    > shift bo 2030-03-01T08:00:00Z 2030-03-01T16:00:00Z
    > shift cy 2030-03-01T08:00:00Z 2030-03-01T16:00:00Z
    > travel north south 20
    > visit pills north 2030-03-01T10:00:00Z 2030-03-01T11:00:00Z meds ann
    > visit lunch south 2030-03-01T11:10:00Z 2030-03-01T12:00:00Z - bo
    > sick ann 2030-03-01T00:00:00Z 2030-03-02T00:00:00Z
    visit pills north 2030-03-01T10:00:00Z 2030-03-01T11:00:00Z meds
    ok
    > cover pills
    ok
    ask pills 1.1 bo takes pills north 2030-03-01T10:00:00Z 2030-03-01T11:00:00Z meds passes lunch south 2030-03-01T11:10:00Z 2030-03-01T12:00:00Z -
    > yes 1.1
    ok
    ask pills 1.2 cy takes lunch south 2030-03-01T11:10:00Z 2030-03-01T12:00:00Z -
    > yes 1.2
    ok
    end pills covered bo:pills cy:lunch

## The protocol
A request is one line of words. Replies come in order, and each ends with `ok` or `error WHY`. A change gets `ok` once it's on disk. The lines about calls can come before or after any reply, but never inside one.

Names have up to 64 letters, digits, `-` and `_`. SKILLS is names separated by commas, or `-` for none. START, END, EARLIEST and LATEST are RFC 3339 times in whole minutes, with any offset, and come back in UTC.

| Request | What it does |
|-|-|
| `hello TOKEN` | Signs in. It has to come first |
| `worker NAME SKILLS`, `dismiss NAME` | Adds a worker or replaces their skills, or removes them |
| `shift NAME START END`, `off NAME START END` | Adds that time to their shifts, or takes it out |
| `sick NAME START END` | Marks them sick, and uncovers and lists their visits in that time that aren't over |
| `well NAME START END` | Takes the mark off, and gives back and lists the visits in that time that `sick` took from them |
| `travel PLACE PLACE MINUTES` | Sets the travel time, in both directions |
| `visit ID PLACE START END SKILLS [WORKER]`, `drop ID` | Adds a visit, or removes it |
| `assign ID WORKER`, `release ID` | Gives an uncovered visit to someone who can make it, without asking them, or uncovers it |
| `window ID EARLIEST LATEST` | Sets the earliest and latest start that the client accepts, both included. Equal times remove the window |
| `move ID START` | Moves a visit within its window, and keeps its length and its worker |
| `show ID`, `round NAME START END`, `gaps START END` | Lists one visit, a worker's, or the uncovered ones, as `visit` lines. In every listing, one that has a window is followed by its `window` line |
| `cover ID`, `cancel ID` | Opens a call for an uncovered visit, or cancels its call on any connection |
| `yes QUESTION`, `no QUESTION` | Gives a colleague's answer |

A visit is *over* from the moment that it ends. `sick` leaves such a visit with its worker, as the record of who came. If they really did miss it, find it with `round`, and `release` it. The sickness is still recorded for the whole time given, so they can't be newly given a visit during it, even a past one.

`well` asks nobody, and each visit keeps its present times and its window. A visit goes back if it has had no worker since `sick` took it, now overlaps the time given, hasn't begun and is one that the worker can still make. Any other stays uncovered and isn't listed, so look at `gaps` afterward. A call for one that goes back ends as `assigned`. The server remembers whose a visit was until it gets a worker or is dropped, or that worker is dismissed. A visit that an earlier version uncovered is nobody's to get back.

A window is at most four hours long, and has to include the visit's start, or the error is `outside`. A visit with no window can't move. `move` is refused as `outside`, as `begun` if START has come or the visit has a worker and has begun, or as `unfit` if its worker can't make the new time, in that order.

### Calls
A call belongs to the connection that opened it, and these lines come there. GAP is the id of the call's visit, and VISIT is `ID PLACE START END SKILLS`.

| Line | What it means |
|-|-|
| `ask GAP QUESTION WORKER takes VISIT [passes VISIT]` | Ask this colleague. The visit that they take has the times on offer, and the one that they pass has its present times. Their yes is for just those times, and changes nothing until the call ends as `covered` |
| `withdraw GAP QUESTION` | That answer is no longer wanted |
| `moved GAP ID OLD NEW` lines, then `end GAP covered WORKER:ID …` | The chain has taken effect, and each of these workers has that visit. Each visit that moved has a line with both starts, in the chain's order, so tell those clients |
| `obstacle GAP WORKER WHY` lines, then `end GAP stuck` | No chain is left. WHY is `refused ID`, `silent ID` or an obstacle at the open start nearest the present one |
| `end GAP begun` | No chain is left, and the visit has no open start |
| `end GAP canceled`, `replaced`, `dropped` or `assigned WORKER` | It was canceled, another connection opened a call for the visit, or the visit was removed or given to someone |
| `end GAP not_saved` or `maybe_saved` | The disk failed. After `maybe_saved` the chain may yet take effect, so see below |

A colleague can take a visit at any *open start*. That's its present start if it's still to come, or any whole minute in its window that's at least 15 minutes away. So an uncovered visit whose start has passed can still be covered later in its window. The shortest chain comes first, moved or not, and each colleague is offered the open start nearest the present one that works for their part, the earlier on a tie. Once they've agreed, they keep that start while it's still to come, is in the window and works. A call goes on through `window` and `move`, and withdraws its question if its chain no longer works as it was put.

A `no` refuses only the visit that was offered. A colleague who doesn't answer in time is *silent*, and the call leaves them out of every chain from then on, even one that they had agreed to. Other calls, and a new call for the visit, may still ask them.

Dismissing a worker makes every open call forget their yeses, refusals and silence, and withdraw any question to them. So a new worker with their name is asked afresh. Changing a worker's skills forgets nothing.

If the rota changes during a search that finds nothing, the call searches again. So that it ends while changes keep coming, it stops after three such searches in a row. It then still asks anyone who could take the visit without passing one on, and lists the obstacles as they now stand. But it can miss a longer chain that only became possible during the third search, which a new `cover` would find.

An obstacle is `sick`, `lacks SKILL`, `off_shift` or `clashes ID:KIND …`, where KIND is `overlap`, `travel` or `no_route` (the travel time isn't known). A single clash means that no short chain could pass that visit on.

### After `maybe_saved` or a lost connection
`show` alone can't tell you how the call came out. Its chain may still take effect unannounced, at the next restart or from a `yes` that was waiting behind a search. So before you tell anyone:

1. Send `cancel` for the call's visit until the reply is `ok` or `error covered`. While the disk fails, it's `error not_saved` or `error maybe_saved`. If the visit has been dropped, it's `error no_visit`, which is final too.
2. Only then `show` the visits that were asked about. From that reply on, the old call changes nothing, even through a restart.

A line that's waiting when its connection closes may still be run. But a `cover` among them doesn't end a call that another connection has opened since the closed one signed in, and gets `error already_open`. Closing just the sending side counts as closing.

A dead link can look like a quiet one, so a `cover` that's waiting on it can still replace the call that you open on reconnecting. If a call then ends as `replaced`, and no other coordinator has taken it over, send `cover` again.

### Errors and limits
The errors are `unknown_command`, `bad_arguments`, `no_worker NAME`, `no_visit ID`, `exists ID`, `covered ID WORKER`, `unfit WORKER ID OBSTACLE`, `outside ID`, `begun ID`, `already_open ID`, `not_asking`, `too_many`, `full`, `not_saved` and `maybe_saved`. The connection closes after `hello_first`, `bad_token` or `try_later`, and after the server says `bye stopping`, `bye full` or `bye too_long`. It closes without a word if a line is left unfinished for 30 seconds.

Once you've signed in, a line that isn't a command gets `error unknown_command` and nothing more, and your calls go on. That includes a blank line, one that isn't UTF-8, and a second `hello`.

The server holds 1,000 workers, a million visits and a million travel times. A worker can have 32 skills, 1,000 shifts and 1,000 spells of sickness. A visit can last 24 hours, and a journey four. A connection can have 200 calls open, a line 4,096 bytes, and a listing 10,000 visits. A `sick` or `well` that would list more changes nothing, so send it for a shorter time. Nothing expires, so clear out the past with `drop`, `off` and `well`.

With 1,000 workers and no room in anyone's day, a search has to try everything. These are the times that it took, among 100 places unless they say otherwise:

| Everyone's day | Windows on every visit | One search |
|-|-|-|
| Visits of 15 to 45 minutes, 15 minutes or more apart | none | 0.2 to 0.4 s |
| Visits of 15 to 30 minutes, 15 minutes or more apart | an hour | 0.2 to 1 s |
| 15-minute visits, with a million travel times among 1,400 places | an hour | 3 s |
| About 40 visits of 15 minutes | an hour | 2.5 s |
| About 50 visits of 10 minutes | an hour | 4.5 s |
| Visits of 15 to 30 minutes, 15 minutes or more apart | four hours | 6 s |

While others change the rota, a call can take three times as long to give up. A connection's own lines wait during its searches, but other connections' don't, apart from the last look after a third search. That look takes milliseconds, or 0.4 s if everyone has a visit in every minute. Raising a travel time checks every coming visit at its two places, and holds up other changes for about a second for each 60,000 of them. `well` holds them up for about a second to give back 10,000 visits. If the worker already has a visit in every minute, it takes about 4 s for each 10,000 that it has to leave.

## What's proved
These proofs assume that the store's tables and indexes are right, and that it discards a change that fails. They don't rule out a panic.

**Of every change that the server can make, in any order:**
- Nobody is given a visit, or has one moved, so that it overlaps another of theirs or leaves too little travel time, needs a skill that they lack, or has any moment when they're off shift or sick. No later change makes any of that so of a visit that isn't over. If the clock is set back, that doesn't cover the visits which had been over.
- Four hours are allowed for a journey between two places that has no travel time.
- A change that gives anyone a visit uncovers no other, and no change alters a visit's place, length or skills.
- No visit starts outside its window. A visit moves only within its window, to a start that's still to come, and never once its worker has begun it. It moves either in a change that does nothing else, or as it gets a new worker in a change that covers a call's visit.
- A worker loses a visit in just three ways. It's released or dropped, by a change that does nothing else. They're sick during it, and it isn't over. Or it goes to a colleague before it begins, in a change that covers a call's visit.
- The server remembers a visit as a worker's, for `well` to give back, only if they lost it to sickness. It forgets exactly when the visit gets a worker or is dropped, or they're dismissed. A new worker with their name doesn't inherit it.
- Once a call's cancellation or replacement is saved, that call can never cover its visit.

**Of requests, once they've been parsed:**
- An edit that's accepted records just the shift, sickness, skills, travel time or window that it gives, and keeps all the rest. Shifts that touch count as one.
- Apart from `sick` and `well`, it changes only the visit that it names. Only `move` changes a visit's times, to the start that it gives. `sick` uncovers exactly that worker's visits that it overlaps and that aren't over, and remembers each as theirs. No other edit makes a visit remembered.
- A `well` that's accepted takes no visit from anyone, and gives the worker only visits that are remembered as theirs, overlap the time given and haven't begun. Any of those that it leaves is one that they can't make, with the visits that they then have. Which of two clashing visits goes back, and that `well` is accepted when it should be, are only tested.
- `assign` is accepted exactly when the visit is uncovered and the worker can make it. `window` is accepted exactly when it includes the visit's start, and `move` exactly when the client accepts the new start, it's still to come, and any worker has yet to begin and can make it.
- An edit to a worker or a travel time is refused as `unfit` only for a visit that it would spoil, even after the clock is set back. `sick`, `well` and `shift` never are.
- What `cover` and `cancel` save changes only which call, if any, may cover that visit. After `cancel`, none may. `cover` never ends a call that's newer than the last that its connection knows of. Which that is, and so that a closed connection ends no later call, is only tested.

**Of a connection that has signed in:**
- Handling a line that can't be parsed changes no call and nothing in the rota.
- The server goes on serving it until it's cut off, as by a limit, a shutdown or a failure. That a typo never cuts it off is only tested.

**Of calls:**
- A chain can only take effect if its call holds a yes to each of its handovers. A call records a yes or a refusal only for its open question, and for just what that asked. It forgets one only if that worker is no longer in the rota.
- While a call remembers a colleague's silence, they're in neither its question nor its chain.
- A chain takes effect only if each worker in it still has the number that they were given on joining, as they had when they agreed. That a new worker never gets an old one's number is only tested.
- When a chain takes effect, everyone in it has the visit that they agreed to take, at just the times that they agreed to, and no other visit changes. Those starts are still to come, no visit that's passed on had begun, and nobody loses one that they didn't agree to pass on. The moves that are reported are just those that happened.
- An agreed chain is accepted exactly when its call may still cover the visit, and every handover still works as it was put.
- A search finds a shortest chain whenever there's one of up to three colleagues in which nobody has refused their part or been silent, at starts that are open or have been agreed to. Any chain that it finds is of that kind, and works. That it offers the nearest start, or keeps the agreed one when others work too, is only tested.
- A search that finds no chain gives `begun` if the visit has no open start. Otherwise it lists the refusals, and an obstacle for just the workers who can't make the nearest open start. That each obstacle gives the right reason is only tested.
- A call ends as `stuck` only with the obstacles of a rota whose version is still the latest after its last search. That a change alters the version, and what a call does then, are only tested.

What's proved of a search is about the rota as it was when that search began. The steps that take a call from search to question to change, and the other ways in which it ends, are only tested.

## What's checked as it runs
- That a name, a span, a window or a travel time is valid, as it's read.
- That a chain's handovers link up, and that nobody is in it twice.

## What's only tested
- Whole calls. On random days with and without windows, two coordinators run calls side by side while the rota changes, time passes and the power fails. A plain model judges every question, ending and obstacle, whether each request is accepted, and the visits that are saved. It also checks that no call is left idle.
- The order in which colleagues are asked, the start that each is offered, and that it's still open when their turn comes.
- That a call doesn't spin when the clock steps back.
- That a dismissal withdraws a worker's question and that their refusals aren't listed, even when a new worker has their name.
- That silence is counted on time however the clock is set, and that an answer which arrives in time counts however busy the server is.
- That lines which aren't commands get one error each, and leave a call's answers, its question and its time to answer as they were.
- That each line is read and written correctly, which error a request gets, the listings, and signing in.
- That a confirmed change survives a crash or a power loss, that a chain or a `well` is then whole or absent, and what happens when the disk fails. That includes the reply to `cancel` after `maybe_saved`, and that it holds through a restart.
- Races between connections, and on the built server, 600 calls at once among 1,000 workers, how long a search takes with and without windows, and a `well` that gives back 10,000 visits.
- Changes, dismissals, lost links and closed connections in the middle of a search, on the built server.

## The code
src/rota.stet, src/moving.stet, src/returning.stet and src/covering.stet hold every change to the rota. src/search.stet proposes chains, from the open starts in src/openings.stet and what src/colleagues.stet finds that each colleague could take. src/calls.stet keeps one call's answers, src/desk.stet moves a connection's calls along, and src/talk.stet runs the connection.

src/state.stet lists the rules that every change has to prove, and src/keeping.stet defines those on who keeps a visit and when it may move. The model is in src/model.tests, src/requests.tests and src/office.tests, and src/talk.tests runs the server against it. A search takes no time in those tests, so test/mid_search.py tries what can happen during one.
