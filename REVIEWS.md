# Reviews

## 2027-01-08, at 196a272
All of this was run on the built server, and times are short here. Nothing that I tried lost a confirmed change, double-booked anyone or made `well` give the wrong visits.

### Bugs, worst first
**1. A call ends as `stuck`, with an obstacle that has gone, if another connection frees a colleague during its search.**
- Input: 999 workers with full days and hour-wide windows, as `spread_out_day` in test/load.py makes them, with 30-minute visits and journeys of 15 to 25 minutes. Then `worker zed care`, `shift zed 06:00 22:00`, `sick zed 00:00 23:59`, `visit gap p0 13:00 13:30 care` and `window gap 12:30 13:30`, where `p0` is one of their places. One connection sends `cover gap`. A tenth of a second later, another sends `well zed 00:00 23:59` and gets `ok`.
- Right answer: zed is asked. A call ends with "the obstacles that remain" (SPEC.md), and doesn't give up while a short chain would work (NOTES.md, rule 6).
- What it did: 1.2 s after that `ok`, it sent `obstacle gap zed sick` and `end gap stuck`. So the coordinator is told that nobody can go, while zed is well and free. A second `cover gap` asked zed at once. With four-hour windows, the wrong ending came 8.6 s after the `ok`. With 200 workers and `well` sent straight after `cover`'s `ok`, it happened 10 times out of 10.

**2. A new worker is given a visit on the yes of a dismissed worker who had the same name.** It's rare, since it all has to happen during one call.
- Input: bo and dan have the skill `m`, cy has none, and all work from 07:00 to 18:00. Three visits are at one place from 10:00 to 10:30: the uncovered `pills`, which needs `m`, bo's `lunch` and dan's `walk`. Send `cover pills`, `yes 1.1` (bo), `sick bo 07:00 18:00`, `dismiss bo`, `worker bo m`, `shift bo 07:00 18:00`, `assign lunch bo` and `no 1.3` (dan).
- Right answer: the new bo is asked. Everyone in a chain has to agree (SPEC.md, and rule 3), and `well` already treats a new worker with an old name as someone else.
- What it did: it asked only cy, whose yes gave `end pills covered bo:pills cy:lunch`. The new bo lost `lunch` and got `pills`, and was never asked.

**3. A call ends as `canceled` when nobody canceled it.**
- Input: bug 1's rota, with zed sick. During the search for `cover gap`, another connection sends `drop gap` and adds `gap` again, which is the only way to correct a visit's place or length.
- Right answer: `end gap dropped`, as README.md says, and as it gave for a call that wasn't searching.
- What it did: `end gap canceled`, which reads as if another coordinator had decided that the visit needs no cover.

**4. A single clash is listed for a visit that a chain could pass on.**
- Input: bo has `m`, cy has no skills, and both are at work. The uncovered `u` needs `m`, and bo's `u2` is at the same place and time and needs no skill. Send `cover u`, and `no` for bo.
- Right answer: README.md says that "a single clash means that no short chain could pass that visit on". Cy is free for `u2`, so bo's only obstacle is his refusal. Either the line or that sentence is wrong.
- What it did: `obstacle u bo refused u`, and also `obstacle u bo clashes u2:overlap`.

### For the owner to decide
- **Should a `move` by hand withdraw the question about that visit?** `t` was at 14:00 with a window of 13:00 to 16:00, and bo was being asked. After `move t 15:30`, his yes gave `moved t t 15:30 14:00`. NOTES.md says so, but it undoes a time that the client may just have asked for.
- **Should answers wait behind the connection's searches?** A `yes` sent after six hopeless `cover`s took 7 s to take effect among 999 workers with hour-wide windows, and 46 s with four-hour ones. README.md says that lines wait, but SPEC.md has consent go on "while other gaps are being solved".
- **How long may a search take with four-hour windows?** README.md's table stops at 6 s. Among 1,000 workers with full days, one search took 21 s with 15-minute visits and journeys of 15 to 25 minutes, and 64 s with 10-minute visits and journeys. Three servers were sharing four cores for those two.
- **Should `well` say what it left behind?** A visit that has begun, or that the worker can no longer make, stays uncovered with no word in the reply. So after `sick` for the wrong name, the visit that they're in the middle of stays a gap until someone looks at `gaps`.
- **Whose are a dismissed worker's past visits?** `round` gives `no_worker` for them, and once someone new has the name, it lists them as that person's.

### What else I tried, and found right
- 270 random days of 400 steps against a model of my own, with two connections, restarts, windows, visits that had begun, `sick`, `well`, `dismiss` and a brute-force search for chains.
- 300 races, of two chains for one colleague and of `yes` against `cancel`.
- 65 kills during or just after a `well` of 3,000 or 10,000 visits. Each left all of it or none.
- Data from the build before `well` gave visits back, each data file cut short, and a second server on the same data through a link.
- Strangers, odd names and numbers, the longest line, 75 s of idleness, an unfinished line, offsets, and the years 0 and 9999. A visit that's moved to end after 9999 is shown as ending in that year's last instant, which no real user will meet.

I didn't try a failing disk, a clock that's set, or a million visits.

## 2027-01-08, a second review, at 3dd878a
The code hasn't changed since the review above, so its bugs still stand, and these are numbered on from them. All of this was run on the built server, and times are short here. Nothing that I tried lost a confirmed change or saved part of a chain.

### Bugs, worst first
**5. A connection that has closed still opens a call, which ends the coordinator's new one as `replaced`.**
- Input: 999 workers with full days and hour-wide windows, as `spread_out_day` in test/load.py makes them, with 15-minute visits and 10-minute journeys. Then `visit gap p0 13:00 13:15 care`, `window gap 12:30 13:30`, `worker zed z`, `shift zed 06:00 22:00` and `visit easy p0 13:00 13:30 z`, where `p0` is one of their places. A connection sends `cover gap` and `cover easy` together, reads the first `ok`, and closes. A tenth of a second after that, a new connection sends `cover easy`, and zed is asked.
- Right answer: the new call waits for zed's answer. It's the last `cover easy` that anyone sent, and "a call ends with its connection" (NOTES.md).
- What it did: about 0.9 s later, once the old connection's search was over, the new one got `withdraw` and `end easy replaced`, 10 times out of 10. So the coordinator is told that someone else is finding cover, when no open connection has a call for the visit. It also happened with four-hour windows, when the new connection came half a second after the close.

**6. After `maybe_saved` or a lost connection, `show` can say that a chain didn't take effect, and then it does.**
- Input, with a failing disk: bo has `m`, cy has no skills, and both work from 07:00 to 18:00. The uncovered `pills` needs `m`, and it and bo's `lunch` are at one place from 10:00 to 10:30. Send `cover pills` and `yes 1.1`. Make the disk fail and stay so, by `strace -f -p PID -e inject=fsync,fdatasync,ftruncate:error=EIO`. Then `yes 1.2` gives `end pills maybe_saved`. Send `show pills` and `show lunch`, restart the server with the disk working, and send them again.
- Input, with a lost connection: on bug 5's rota, send `cover easy`, then `cover gap`, and zed's `yes` during that search. Leave that connection open and unread, which is how a dropped link looks to the server. Send `show easy` on a new one, and again 3 s later.
- Right answer: README.md says "After `maybe_saved`, or a lost connection, `show` the visits that were asked about", so what `show` says then should be how the call came out. Either the answer or that sentence is wrong.
- What it did: 10 s after `maybe_saved`, `show` still gave `pills` as uncovered and `lunch` as bo's, with `ok`. After the restart, by SIGTERM or by a kill, bo had `pills` and cy had `lunch`. With the lost connection, `easy` was uncovered at the first `show`, and zed's at the second. No line says so, and the visit is no longer a gap. So a coordinator who has told the colleagues that it's off is left with a visit that looks covered, and that nobody will make.

### For the owner to decide
- **Should a colleague who didn't answer go to the back of the queue?** NOTES.md lets them be offered another visit, and they keep their place, so one phone that's off can lose a visit. `pills` needed `m` at 10:00. Twenty colleagues `w0` to `w19` each had a visit at that place and time that needed `m` too, and dan had `m` and a `walk` then that needed nothing. Cy, with `m`, and eve, without, were free. Cy never answered, and everyone else said yes at once. Cy was asked 22 times before the call ended as `covered dan:pills eve:walk`, since a later visit put dan last. With the call opened at 07:00 and the clock moved on ten minutes for each silence, it ended as `begun` after 18 of them, and dan and eve were never asked.
- **Should a call say whose yes it didn't use?** In that call, twenty colleagues agreed to take `pills` and pass on their own visit, and none of them got it. `withdraw` is only for open questions, so the coordinator has to work out whom to ring back, or those visits may be missed.
- **Should the server point out the visits that a wrong clock left behind?** With the clock a year ahead, `sick ann` and `dismiss bo` each replied just `ok`. Once it was put right, ann was sick and bo was gone, but both still had that day's visits, and `gaps` was empty. NOTES.md says so, but nothing tells the coordinator, and `round bo` gives `no_worker`, so bo's visits can only be found by their ids.
- **May a question go out after its call is canceled?** When another connection's `cancel` got `ok` during a search, the call still sent `ask`, and then `withdraw` and `end gap canceled`. Anything that rings colleagues automatically would ring one for nothing.

### What else I tried, and found right
- A full disk, failed writes and failed syncs, each as a chain finished. Changes worked again once the disk did, and another open call went on. With the data folder removed or replaced while in use, no change got `ok`.
- The server's clock set forward and back during calls and across a restart, and a start that comes while a colleague is being asked. Silence was counted on time, and a jump past a start was noticed in 30 s.
- A million visits: a restart took 1.2 s, `gaps` for all of them 0.6 s to give `too_many`, and raising a travel time 5.7 s. Memory stayed under 500 MB.
- Eight long searches at once, which didn't hold up another connection's call. Searches that have to start with the only nurse took up to 20 s with four-hour windows, against 8 s when anyone could start, and under a second with hour-wide ones.
- Lines that arrive in pieces for 80 s, silence while a line is unfinished, changes from another connection that spoil a question, odd values of `--answer-within`, and the limits on calls, shifts and spells of sickness.

I didn't try a real power loss, a memory limit, or more connections than the server can hold.
