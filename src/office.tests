// Judges what coordinators hear from the server, by README.md, NOTES.md and model.tests. It doesn't
// predict which chain a call tries, so it accepts any that the rules allow.
import ./model { Day, Job, Part, Terms }
import ./names { Name }
import ./requests { Edit }

pub type Request =
  | edit_rota(Edit)
  | cover(Name)
  | cancel(Name)
  | answer(question: Text, is_yes: Bool)
  | typo(line: Text)  // It isn't a command.

pub fn Request.line(self) -> Text {
  match self {
    :edit_rota(change) => change.line()
    :cover(id) => "cover {id}"
    :cancel(id) => "cancel {id}"
    :answer(question, is_yes) => if is_yes { "yes {question}" } else { "no {question}" }
    :typo(line) => line
  }
}

const minutes_to_answer = 10

pub data Asked { id: Text, part: Part, minutes_waited: Int }
pub data Refused { carer: Name, job: Name, word: Text }

pub data OpenCall {
  desk: Int,  // which connection it's on
  gap: Name,
  question: Asked? = none,
  consents: List<Part> = [],
  refusals: List<Refused> = [],
  has_chain: Bool = false,  // It has just had a yes, so it may go on without another search.
}

pub data Office {
  day: Day,
  minutes_waited: Int = 0,  // how much time has passed, whatever the clock says
  calls: List<OpenCall> = [],
  seekers: Map<Name, Int> = Map(),  // the connection whose call each gap is waiting on
  questions: List<Text> = [],       // all that have ever been asked
}

// One connection's part in a step: what it sent, and each reply or piece of news that it got.
pub data Exchange { request: Request?, messages: List<List<Text>> }

// Returns the office after a step, if the connections' messages could have come in some order that
// breaks no rule, leaves no call idle, and ends with the visits in `rows`.
pub fn Office.after(self, exchanges: [Exchange], rows: [Text]) -> Office? {
  if exchanges.all(it => it.messages.is_empty()) {
    is_settled = exchanges.all(it => it.request is none)
      and @calls.all(call => @is_waiting(call))
      and @day.jobs.flat_map(job => requests.rows(job)).sorted() == rows
    return if is_settled { self } else { none }
  }

  for desk, exchange in exchanges {
    message = exchange.messages.first() else continue
    var next = copy self, rest = copy exchanges
    rest[desk].messages.remove(0)
    is_allowed = if message.last()?.words().first() is some("ask" | "end") {
      next.hear_news(desk, message)
    } else {
      rest[desk].request.take() is some(request) and next.hear_reply(desk, request, message)
    }

    if is_allowed and next.after(rest, rows) is some(office) { return office }
  }

  none
}

// ## Replies

fn Office.hear_reply(edit self, desk: Int, request: Request, lines: [Text]) -> Bool {
  if request is :typo(_) { return lines == ["error unknown_command"] }
  rows = @carry_out(desk, request) else return lines is [line] and line.starts_with("error ")
  lines == rows + ["ok"]
}

// Returns the rows that come before "ok", or none if the request has to be refused.
fn Office.carry_out(edit self, desk: Int, request: Request) -> List<Text>? {
  match request {
    :edit_rota(change) => {
      (day, listed) = try requests.edited(@day, change)
      @move_to(day)
      return listed.flat_map(job => requests.rows(job))
    }
    :cover(id) => {
      gap = try @day.job(id)
      if gap.carer is not none or @calls.any(it => it.desk == desk and it.gap == id) { return none }

      @seekers[id] = desk
      @calls.push(OpenCall { desk, gap: id })
    }
    :cancel(id) => {
      if (try @day.job(id)).carer is not none { return none }
      @seekers.swap_remove(id)
    }
    :answer(id, is_yes) => {
      edit call =
        @calls.first_where(it => it.desk == desk and it.question?.id == id) else return none
      part = (try call.question).part
      if not @day.has_carer(part.carer) { return none }
      call.question = none
      if is_yes { call.consents.push(part) } else { call.refuse(part, "refused") }
      call.has_chain = is_yes
    }
    :typo(_) => return none
  }

  []
}

fn OpenCall.refuse(edit self, part: Part, word: Text) {
  @refusals.push(Refused { carer: part.carer, job: part.takes.id, word })
}

// A visit that's given to someone, or dropped, stops waiting on its call for good. The calls forget
// what was said by anyone who has left.
fn Office.move_to(edit self, day: Day) {
  @day = day
  @day.forget()
  @seekers.retain((id, _) => day.job(id) is some(job) and job.carer is none)
  for edit call in @calls {
    call.consents.retain(part => day.has_carer(part.carer))
    call.refusals.retain(refusal => day.has_carer(refusal.carer))
  }
}

// ## News of a call

fn Office.hear_news(edit self, desk: Int, message: [Text]) -> Bool {
  [kind, gap, third, ..] = message[message.size - 1].words().list() else return false
  at = @calls.find_where(it => it.desk == desk and it.gap == gap) else return false
  var call = @calls.remove(at), lines = message
  if call.question.take() is some(question) {
    if lines[0] != "withdraw {gap} {question.id}" { return false }
    if @is_overdue(question) { call.refuse(question.part, "silent") }
    lines = lines[1..]
  }

  if kind == "end" { @hear_ending(call, lines) } else { @hear_question(call, third, lines) }
}

fn Office.hear_question(edit self, call: OpenCall, id: Str, lines: [Text]) -> Bool {
  if @questions.has(id) or @overtaken(call) is not none { return false }
  chains = if call.has_chain { @chains(call) } else { @best_chains(call) }
  parts = chains.filter_map(chain => call.next_in(chain))
  part =
    parts.first_where(it => lines == ["ask {call.gap} {id} {part_words(it)}"]) else return false
  question = Asked { id, part, minutes_waited: @minutes_waited }
  @questions.push(id)
  @calls.push(OpenCall { ..call, question, has_chain: false })
  true
}

fn Office.hear_ending(edit self, call: OpenCall, lines: [Text]) -> Bool {
  gap = call.gap
  if @overtaken(call) is some(how) { return lines == ["end {gap} {how}"] }
  chains = @chains(call)
  if chains.is_empty() {
    start = @day.open_starts(@gap_of(call)).first() else return lines == ["end {gap} begun"]
    return lines == @obstacle_lines(call, start) + ["end {gap} stuck"]
  }

  for chain in chains.filter(chain => call.next_in(chain) is none) {
    moves = chain.filter_map(part => @moved_line(gap, part.takes))
    owners = chain.map(part => "{part.carer}:{part.takes.id}").join(" ")
    if lines == moves + ["end {gap} covered {owners}"] {
      var day = copy @day
      for part in chain { day = day.after(part) }
      @move_to(day)
      return @day.is_workable()
    }
  }

  false
}

fn Office.moved_line(self, gap: Name, job: Job) -> Text? {
  was = (try @day.job(job.id)).start
  if was == job.start { return none }
  "moved {gap} {job.id} {requests.time_word(was)} {requests.time_word(job.start)}"
}

// Whether a call is right to be doing nothing but wait for its answer. The 15 minutes don't matter
// until someone else is asked.
fn Office.is_waiting(self, call: OpenCall) -> Bool {
  question = call.question else return false
  terms = Terms { ..call.terms(), agreed: call.consents + [question.part], notice: 0 }
  not @is_overdue(question)
    and @overtaken(call) is none
    and @day.chains(@gap_of(call), terms).any(chain => call.next_in(chain) == question.part)
}

fn Office.is_overdue(self, question: Asked) -> Bool {
  question.minutes_waited + minutes_to_answer <= @minutes_waited
}

// Returns the ending that a call has to have whatever its colleagues say.
fn Office.overtaken(self, call: OpenCall) -> Text? {
  job = @day.job(call.gap) else return "dropped"
  if job.carer is some(name) { return "assigned {name}" }
  seeker = @seekers.get(job.id) else return "canceled"
  if seeker != call.desk { "replaced" } else { none }
}

fn Office.gap_of(self, call: OpenCall) -> Job { @day.job(call.gap) else panic("it was dropped") }

fn OpenCall.terms(self) -> Terms {
  refused = Set.of(@refusals.map(it => (it.carer, it.job)))
  silent = Set.of(@refusals.filter(it => it.word == "silent").map(it => it.carer))
  Terms { refused, silent, agreed: @consents }
}

fn Office.chains(self, call: OpenCall) -> List<List<Part>> {
  @day.chains(@gap_of(call), call.terms())
}

// What a new search may come up with: a shortest chain, and one that starts with someone who has
// said yes already if any does.
fn Office.best_chains(self, call: OpenCall) -> List<List<Part>> {
  shortest = model.shortest(@chains(call))
  willing = shortest.filter(chain => call.consents.any(it => it.carer == chain[0].carer))
  if willing.is_empty() { shortest } else { willing }
}

// The first part of a chain that hasn't been agreed to.
fn OpenCall.next_in(self, chain: [Part]) -> Part? {
  chain.first_where(part => not @consents.has(part))
}

fn Office.obstacle_lines(self, call: OpenCall, start: Int) -> List<Text> {
  refusals = call.refusals.map(it => "{it.carer} {it.word} {it.job}")
  obstacles = @day.carers.sorted_by(carer => carer.name[..]).filter_map(carer => {
    @day.obstacle(carer, @gap_of(call).at(start)).map(why => "{carer.name} {why}")
  })

  (refusals + obstacles).map(words => "obstacle {call.gap} {words}")
}

fn part_words(part: Part) -> Text {
  takes = "{part.carer} takes {requests.job_words(part.takes)}"
  if part.passes is some(job) { "{takes} passes {requests.job_words(job)}" } else { takes }
}
