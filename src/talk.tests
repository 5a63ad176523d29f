// Random days on the real server. Two coordinators run calls side by side while the rota changes,
// time passes and the power fails, and office.tests judges all that they hear.
import random
import tasks
import server/scenarios { close, move_clock, set_disk_fault, wait, write_bytes }
import ./model { Day, Job }
import ./names { Name }
import ./office { Exchange, Office, Request }
import ./requests { Edit }
import ./scenes { restart, send, sign_in, with_server }

with scenarios

const desks: List<Text> = ["desk", "second"]
const other_connections: List<Text> = ["second", "reader"]  // The scene opens "desk" itself.

// ## Choosing requests

// Mostly about a worker and a visit that some call is asking about, since those can upset it.
fn random_edit(edit rng: random.Rng, office: Office) -> Request {
  parts = office.calls.filter_map(call => call.question?.part)
    + office.calls.flat_map(call => copy call.consents)
  if rng.below(3) > 0 and rng.choice(parts) is some(part) {
    return :edit_rota(requests.random_edit(edit rng, part.carer, part.takes.id))
  }

  :edit_rota(requests.random_edit(edit rng, "w{rng.below(7)}", "v{rng.below(18)}"))
}

// Mostly about a visit that some call is asking about, or that it would have passed on.
fn random_retiming(edit rng: random.Rng, office: Office) -> Request? {
  parts = office.calls.filter_map(call => call.question?.part)
  ids = parts.map(part => part.takes.id) + parts.filter_map(part => part.passes?.id)
  job = try office.day.job(try rng.choice(ids + ["v{rng.below(16)}"]))
  :edit_rota(requests.random_retiming(edit rng, job))
}

// Answers one of the connection's open questions, or now and then any that was ever asked.
fn random_answer(edit rng: random.Rng, office: Office, desk: Int) -> Request? {
  open = office.calls.filter(call => call.desk == desk).filter_map(call => call.question?.id)
  question = try rng.choice(if rng.below(8) == 0 { office.questions } else { open })
  :answer(question, is_yes: rng.below(4) > 0)
}

// How many colleagues it would take to cover a gap, or 0 if that can't be done.
fn chain_size(day: Day, gap: Job) -> Int { day.chains(gap).map(it => it.size).min() else 0 }

// Prefers a gap that has no call yet, and that would take a long chain.
fn random_gap(edit rng: random.Rng, office: Office) -> Request {
  gaps = office.day.gaps().filter(gap => not office.calls.any(call => call.gap == gap.id))
  :cover(
    rng.sample(gaps, min(4, gaps.size)).max_by(gap => chain_size(office.day, gap))?.id else "v0"
  )
}

fn random_request(edit rng: random.Rng, office: Office, desk: Int) -> Request {
  called = rng.choice(office.calls)?.gap else "v{rng.below(18)}"
  match rng.below(29) {
    0 => :cancel(called)
    1 => :cover(called)
    2 => :edit_rota(:assign(called, "w{rng.below(6)}"))
    3..=9 => random_edit(edit rng, office)
    10..=14 => random_gap(edit rng, office)
    15 => :typo(["", "cancle {called}"][rng.below(2)])
    16..=19 => random_retiming(edit rng, office) else random_edit(edit rng, office)
    else => random_answer(edit rng, office, desk) else random_gap(edit rng, office)
  }
}

// ## Choosing days

// Most random days need no long chain, so this takes the hardest of several.
fn hard_day(edit rng: random.Rng, has_windows: Bool) -> Day {
  days = List.filled_by(30, _ => model.random_day(edit rng))
  hardest =
    days.max_by(day => day.gaps().sum(gap => chain_size(day, gap).pow(3))) else panic("no days")
  if has_windows { model.with_windows(edit rng, hardest) } else { hardest }
}

fn day_with_windows(edit rng: random.Rng) -> Day {
  day = model.random_day(edit rng)
  model.with_windows(edit rng, day)
}

// With more skills there are more chains, so a call can outlast someone who leaves.
fn day_with_all_skills(edit rng: random.Rng) -> Day {
  var day = model.random_day(edit rng)
  for edit carer in day.carers { carer.skills = model.all_skills }
  day
}

// ## Running them

// The model doesn't count these waits toward silence, so they have to add up to under 5 minutes.
fn listen(desk: Str, sent: Str = "") -> Text { write_bytes(desk, sent, 300ms).bytes().utf8_lossy() }

// Splits what a connection heard into replies and pieces of news.
fn messages(heard: Str) -> List<List<Text>> {
  var found = List<List<Text>>(), lines = List<Text>()
  for line in heard.lines() {
    lines.push(line)
    if line.words().first() is some("ok" | "error" | "ask" | "end") {
      found.push(replace(edit lines, []))
    }
  }

  expect lines == []
  found
}

// Returns a row for each visit that the server has, sorted.
fn saved_rows() -> List<Text> {
  lines = send("reader", List.filled_by(24, i => "show v{i}").join("\n")).lines()
  lines
    .filter(line => line.words().first() is some("visit" | "window"))
    .map(line => Text(line))
    .sorted()
}

// Sends each connection's request at the same time, and judges all that follows. Returns that.
fn step(edit office: Office, sent: [Request?]) -> Text {
  move_clock(office.day.now() - Clock.now())  // The model's clock stands still during a step.
  lines = sent.map(request => request.map(it => "{it.line()}\n") else "")
  heard = tasks.map_index(desks.size, i => listen(desks[i], lines[i]) + listen(desks[i]))
  exchanges =
    List.filled_by(desks.size, i => Exchange { request: sent[i], messages: messages(heard[i]) })
  office = office.after(exchanges, saved_rows()) else panic("no order explains {lines} => {heard}")
  heard.join("")
}

// Starts a server that has a day drawn from this seed.
fn with_random_day(
  seed: u64,
  draw_day: fn(edit random.Rng) -> Day,
  scenario: fn(edit random.Rng, edit Office),
) {
  var rng = random.new(seed)
  var office = Office { day: draw_day(edit rng) }
  with_server(() => {
    for name in other_connections { sign_in(name) }
    setup = requests.edits_for(office.day).map(change => change.line())
    expect send("desk", setup.join("\n")).lines() == setup.map(_ => "ok")

    // On a slow disk, one connection searches while the other's change is being saved.
    if rng.below(2) == 0 { set_disk_fault(:slow(10ms)) }
    scenario(edit rng, edit office)
  })
}

// Returns all that the coordinators heard.
fn run_day(seed: u64, has_windows: Bool) -> Text {
  var heard = ""
  with_random_day(
    seed,
    rng => hard_day(edit rng, has_windows),
    (rng, office) => {
      for _ in 0..60 { heard.add(take_random_step(edit rng, edit office)) }
    },
  )

  heard
}

fn take_random_step(edit rng: random.Rng, edit office: Office) -> Text {
  var sent: List<Request?> = [none, none], heard = ""
  desk = rng.below(2)
  match rng.below(40) {
    0 => {
      restart()
      for name in other_connections {
        close(name)
        sign_in(name)
      }

      office.calls.clear()
    }
    1..=3 => {
      minutes = 5 + 5 * rng.below(3)
      for _ in 0..minutes / 5 { heard.add(wait_five_minutes(edit office)) }
      office.day.minute += minutes

      // A call takes a while to notice a jump, so wake each connection. desk.tests has timers.
      sent.fill(Request.answer("0.0", is_yes: true))
    }
    4..=16 => {
      sent[desk] = random_request(edit rng, office, desk)
      sent[1 - desk] = random_answer(edit rng, office, 1 - desk)
    }
    else => sent[desk] = random_request(edit rng, office, desk)
  }

  heard + step(edit office, sent)
}

// The clock is held back meanwhile, since the model judges a whole step by one time of day.
fn wait_five_minutes(edit office: Office) -> Text {
  for _ in 0..10 {
    wait(30s)
    move_clock(-30s)
  }

  office.minutes_waited += 5
  step(edit office, [none, none])
}

test "calls and edits agree with the model, and end in every way" {
  set_time_limit(120s)
  has_windows = each(false, true)
  heard = List.filled_by(20, i => run_day(u64(i), has_windows)).join("").lines()
  if has_windows { expect heard.count(line => line.starts_with("moved ")) >= 10 }
  for word in [
    "withdraw", "silent", "refused", "stuck", "begun", "canceled", "replaced", "dropped",
    "assigned",
  ] {
    expect heard.any(line => line.words().has(word))
  }

  for size in 1..=3 {
    expect heard.any(line => line.starts_with("end ") and line.count(":") == size)
  }
}

test "calls and edits agree with the model on other days too" (seed: u64, has_windows: Bool) {
  _ = run_day(seed, has_windows)
}

// The days above stop before most of their visits are over.
test "sickness agrees with the model from the day's first visit to its last" (seed: u64) {
  with_random_day(seed, day_with_windows, (rng, office) => {
    for _ in 0..20 {
      office.day.minute += 15
      first = rng.below(20)
      sickness =
        Request.edit_rota(:mark(:sick, "w{rng.below(6)}", first, first + 1 + rng.below(12)))
      _ = step(edit office, [sickness, none])
    }
  })
}

// The days above seldom have a worker recover, so here many do, among all of the other steps.
fn run_day_of_recoveries(seed: u64) -> Text {
  var heard = ""
  with_random_day(seed, day_with_windows, (rng, office) => {
    for _ in 0..12 {
      _ = step(edit office, [random_mark(edit rng, :sick, "w{rng.below(6)}"), none])
      for _ in 0..3 { _ = take_random_step(edit rng, edit office) }

      name = rng.choice(office.day.taken_from.values()) else "w0"
      sent: List<Request?> = [
        random_mark(edit rng, :well, name),
        random_request(edit rng, office, 1),
      ]
      heard.add(step(edit office, sent))
    }
  })

  heard
}

fn random_mark(edit rng: random.Rng, mark: requests.Mark, name: Name) -> Request {
  first = rng.below(8)
  :edit_rota(:mark(mark, name, first, first + 1 + rng.below(20)))
}

test "the visits that go back agree with the model" {
  set_time_limit(120s)
  heard = List.filled_by(20, i => run_day_of_recoveries(u64(i))).join("").lines()
  expect heard.count(line => line.starts_with("visit ") and line.words().count() == 7) >= 50
  expect heard.any(line => line.words().has("assigned"))
}

test "the visits that go back agree with the model on other days too" (seed: u64) {
  _ = run_day_of_recoveries(seed)
}

// The days above seldom reuse a name, so here those who have answered keep being replaced.
fn run_day_of_turnover(seed: u64) -> Int {
  var replaced = 0
  with_random_day(seed, day_with_all_skills, (rng, office) => {
    for _ in 0..6 {
      for _ in 0..6 { _ = take_random_step(edit rng, edit office) }

      names = office.calls.flat_map(call => {
        call.consents.map(part => part.carer) + call.refusals.map(refusal => refusal.carer)
      })

      name = rng.choice(names) else continue
      replaced += 1
      for change in replacement(office.day, name) {
        answer = if rng.below(6) == 0 { random_answer(edit rng, office, 1) } else { none }
        _ = step(edit office, [Request.edit_rota(change), answer])
      }
    }
  })

  replaced
}

// The edits that give a worker's visits to a new one with the same name.
fn replacement(day: Day, name: Name) -> List<Edit> {
  jobs = day.jobs.filter(job => job.carer == name and not day.is_over(job))
  rehire: List<Edit> = [:dismiss(name), :worker(name, model.all_skills), :mark(:shift, name, 0, 24)]
  jobs.map(job => Edit.release(job.id)) + rehire + jobs.map(job => Edit.assign(job.id, name))
}

test "calls agree with the model while those who have answered are replaced" {
  set_time_limit(120s)
  expect List.filled_by(20, i => run_day_of_turnover(u64(i))).sum() >= 20
}

test "calls agree with the model while workers are replaced on other days too" (seed: u64) {
  _ = run_day_of_turnover(seed)
}
