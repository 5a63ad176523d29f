// Parses a line into a request. README.md lists the commands.
import time
import ./names { Name, Place, Skill, WorkerId }
import ./rejection { Rejection }
import ./routes { Minutes }
import ./spans { Span }

pub type Request = update(Update)

// A request that edits the rota.
pub type Update =
  | worker(name: WorkerId, skills: List<Skill>)
  | shift(name: WorkerId, span: Span)
  | off(name: WorkerId, span: Span)
  | travel(a: Place, b: Place, minutes: Minutes)

// Returns the token in a connection's first line.
pub fn parse_greeting(line: [u8]) -> Text? {
  ["hello", token] = (try line.utf8()).words().list() else return none
  token
}

pub fn parse(line: [u8]) -> Request {
  text = line.utf8() else fail Rejection.unknown_command
  match text.words().list()[..] {
    ["worker", name, skills] => :update(:worker(parse_name(name), parse_skills(skills)))
    ["shift", name, start, end] => :update(:shift(parse_name(name), parse_span(start, end)))
    ["off", name, start, end] => :update(:off(parse_name(name), parse_span(start, end)))
    ["travel", a, b, minutes] =>
      :update(:travel(parse_name(a), parse_name(b), parse_minutes(minutes)))
    [word, ..] if is_command(word) => fail Rejection.bad_arguments
    else => fail Rejection.unknown_command
  }
}

fn is_command(word: Str) -> Bool { word is "worker" | "shift" | "off" | "travel" }

fn parse_name(word: Str) -> Name { Name.of(word) else fail Rejection.bad_arguments }

const max_skills = 32

// Skills are separated by commas, and "-" stands for none.
fn parse_skills(word: Str) -> List<Skill> {
  if word == "-" { return [] }
  var skills = List<Skill>()
  for part in word.split(',') { skills.push_unique(parse_name(part)) }
  if skills.size > max_skills { fail Rejection.full }
  skills
}

fn parse_span(start_word: Str, end_word: Str) -> Span {
  start = parse_time(start_word)
  end = parse_time(end_word)
  if start >= end { fail Rejection.bad_arguments }
  Span { start, end }
}

fn parse_time(word: Str) -> Moment {
  moment = time.parse(word) else fail Rejection.bad_arguments
  if moment.round_down(1m) != moment { fail Rejection.bad_arguments }
  moment
}

fn parse_minutes(word: Str) -> Minutes {
  number = word.parse_digits(10) else fail Rejection.bad_arguments
  Minutes.of(number) else fail Rejection.bad_arguments
}
