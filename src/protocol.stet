// Parses a line into a request. README.md lists the commands.
import time
import ./calls { Answer, CallNumber, QuestionId }
import ./names { Name, Place, Skill, VisitId, WorkerId }
import ./rejection { Rejection }
import ./routes { Minutes }
import ./spans { Span }
import ./visits { Visit, VisitSpan }
import ./windows { max_window_length, Window }

pub type Request =
  | query(Query)
  | update(Update)
  | cover(id: VisitId)
  | cancel(id: VisitId)
  | answer(question: QuestionId, answer: Answer)

// A request that only reads.
pub type Query = show(id: VisitId) | round(name: WorkerId, span: Span) | gaps(span: Span)

// A request that edits the rota.
pub type Update =
  | worker(name: WorkerId, skills: List<Skill>)
  | dismiss(name: WorkerId)
  | shift(name: WorkerId, span: Span)
  | off(name: WorkerId, span: Span)
  | sick(name: WorkerId, span: Span)
  | well(name: WorkerId, span: Span)
  | travel(a: Place, b: Place, minutes: Minutes)
  | visit(visit: Visit, worker: WorkerId?)
  | assign(id: VisitId, worker: WorkerId)
  | release(id: VisitId)
  | drop(id: VisitId)
  | window(id: VisitId, window: Window)
  | move(id: VisitId, start: Moment)

// Returns the token in a connection's first line.
pub fn parse_greeting(line: [u8]) -> Text? {
  ["hello", token] = (try line.utf8()).words().list() else return none
  token
}

pub fn parse(line: [u8]) -> Request {
  text = line.utf8() else fail Rejection.unknown_command
  match text.words().list()[..] {
    ["worker", name, skills] => :update(:worker(parse_name(name), parse_skills(skills)))
    ["dismiss", name] => :update(:dismiss(parse_name(name)))
    ["shift", name, start, end] => :update(:shift(parse_name(name), parse_span(start, end)))
    ["off", name, start, end] => :update(:off(parse_name(name), parse_span(start, end)))
    ["sick", name, start, end] => :update(:sick(parse_name(name), parse_span(start, end)))
    ["well", name, start, end] => :update(:well(parse_name(name), parse_span(start, end)))
    ["travel", a, b, minutes] =>
      :update(:travel(parse_name(a), parse_name(b), parse_minutes(minutes)))
    ["visit", id, place, start, end, skills] =>
      :update(:visit(parse_visit(id, place, start, end, skills), none))
    ["visit", id, place, start, end, skills, worker] =>
      :update(:visit(parse_visit(id, place, start, end, skills), parse_name(worker)))
    ["assign", id, worker] => :update(:assign(parse_name(id), parse_name(worker)))
    ["release", id] => :update(:release(parse_name(id)))
    ["drop", id] => :update(:drop(parse_name(id)))
    ["window", id, earliest, latest] =>
      :update(:window(parse_name(id), parse_window(earliest, latest)))
    ["move", id, start] => :update(:move(parse_name(id), parse_time(start)))
    ["show", id] => :query(:show(parse_name(id)))
    ["round", name, start, end] => :query(:round(parse_name(name), parse_span(start, end)))
    ["gaps", start, end] => :query(:gaps(parse_span(start, end)))
    ["cover", id] => :cover(parse_name(id))
    ["cancel", id] => :cancel(parse_name(id))
    ["yes", question] => :answer(parse_question_id(question), :yes)
    ["no", question] => :answer(parse_question_id(question), :no)
    [word, ..] if is_command(word) => fail Rejection.bad_arguments
    else => fail Rejection.unknown_command
  }
}

fn is_command(word: Str) -> Bool {
  word is "worker" | "dismiss" | "shift" | "off" | "sick" | "well" | "travel" | "visit" | "assign"
    | "release" | "drop" | "window" | "move" | "show" | "round" | "gaps" | "cover" | "cancel"
    | "yes" | "no"
}

fn parse_name(word: Str) -> Name { Name.of(word) else fail Rejection.bad_arguments }

const max_skills = 32

// Skills are separated by commas, and "-" stands for none.
fn parse_skills(word: Str) -> List<Skill> {
  if word == "-" { return [] }
  var skills = List<Skill>()
  for part in word.split(',') { skills.push_unique(parse_name(part)) }
  if skills.size > max_skills { fail Rejection.full }
  skills
}

fn parse_visit(id: Str, place: Str, start: Str, end: Str, skills: Str) -> Visit {
  span = VisitSpan.of(parse_span(start, end)) else fail Rejection.bad_arguments
  Visit { id: parse_name(id), place: parse_name(place), span, skills: parse_skills(skills) }
}

fn parse_span(start_word: Str, end_word: Str) -> Span {
  start = parse_time(start_word)
  end = parse_time(end_word)
  if start >= end { fail Rejection.bad_arguments }
  Span { start, end }
}

fn parse_window(earliest_word: Str, latest_word: Str) -> Window {
  earliest = parse_time(earliest_word)
  latest = parse_time(latest_word)
  if latest < earliest or latest - earliest > max_window_length { fail Rejection.bad_arguments }
  Window { earliest, latest }
}

fn parse_time(word: Str) -> Moment {
  moment = time.parse(word) else fail Rejection.bad_arguments
  if moment.round_down(1m) != moment { fail Rejection.bad_arguments }
  moment
}

fn parse_minutes(word: Str) -> Minutes {
  Minutes.of(parse_number(word)) else fail Rejection.bad_arguments
}

fn parse_question_id(word: Str) -> QuestionId {
  [call, number] = word.split('.').list() else fail Rejection.bad_arguments
  QuestionId { call: CallNumber(parse_number(call)), number: parse_number(number) }
}

fn parse_number(word: Str) -> Int { word.parse_digits(10) else fail Rejection.bad_arguments }
