// Parses a line into a request. README.md lists the commands.
import time
import ./announcement { Id, Message, Period }
import ./plan { Entry, Kind, Plan, Title, Warning }
import ./refusal { Refusal }
import ./wall_clock { WallClock }

// This has room for the largest plan.
pub const max_line_size = 32 << 10

pub type EmployeeRequest = set_plan(Plan) | done | overrun(until: Moment) | show | got(Id)

pub type SupervisorRequest =
  | change(Audience, Period, Message)
  | emergency(Audience, Message)
  | status(Id)
  | got(Id)

pub type Audience = everyone | only(List<Text>)

// Returns the token.
pub fn parse_hello(line: [u8]) -> Str? { (try (try line.utf8()).strip_prefix("HELLO ")).trim() }

pub fn parse_employee_request(line: [u8], clock: WallClock) -> EmployeeRequest {
  match first_word(line.utf8() else fail Refusal.unknown) {
    ("PLAN", rest) => :set_plan(parse_plan(rest, clock))
    ("DONE", "") => :done
    ("OVERRUN", until) => :overrun(clock.parse_time(until))
    ("SHOW", "") => :show
    ("GOT", id) => :got(parse_id(id))
    ("DONE" | "SHOW", _) => fail Refusal.usage
    else => fail Refusal.unknown
  }
}

pub fn parse_supervisor_request(line: [u8], clock: WallClock) -> SupervisorRequest {
  match first_word(line.utf8() else fail Refusal.unknown) {
    ("CHANGE", rest) => {
      (audience, details) = first_word(rest)
      (period, message) = first_word(details)
      (start, end) = clock.parse_period(period)
      :change(parse_audience(audience), Period { start, end }, parse_message(message))
    }
    ("EMERGENCY", message) => :emergency(:everyone, parse_message(message))
    ("EMERGENCY_TO", rest) => {
      (audience, message) = first_word(rest)
      :emergency(parse_audience(audience), parse_message(message))
    }
    ("STATUS", id) => :status(parse_id(id))
    ("GOT", id) => :got(parse_id(id))
    else => fail Refusal.unknown
  }
}

fn parse_id(text: Str) -> Id { text.to_int() else fail Refusal.usage }

fn parse_audience(text: Str) -> Audience {
  if text == "*" { :everyone } else { :only(text.split(',').map(name => copy name)) }
}

fn parse_message(text: Str) -> Message { Message.of(printable(text)) else fail Refusal.text }

// Reads "30m | task 09:00..10:30 Sort the post | break 10:30..10:45 Tea".
fn parse_plan(text: Str, clock: WallClock) -> Plan {
  parts = text.split('|').list()
  duration = time.parse_duration(parts[0].trim()) else fail Refusal.warning
  warning = Warning.of(duration) else fail Refusal.warning
  Plan(warning, parts[1..].map(part => parse_entry(part, clock)), clock.now)
}

fn parse_entry(text: Str, clock: WallClock) -> Entry {
  (kind_word, rest) = first_word(text)
  kind: Kind = match kind_word {
    "task" => :task
    "break" => :preferred_break
    else => fail Refusal.usage
  }

  (period, words) = first_word(rest)
  (start, some(end)) = clock.parse_period(period) else fail Refusal.period
  title = Title.of(printable(words)) else fail Refusal.text
  Entry { kind, start, end, title }
}

// With a control character, such as CR, a text could pass for a line of the broker's.
fn printable(text: Str) -> Text {
  if text.char_list().any(char => char.is_unsafe_to_print()) { fail Refusal.text }
  text
}

// Returns the first word, and the text after it.
fn first_word(text: Str) -> (Str, Str) {
  (word, rest) = text.trim().cut(' ')
  (word, (rest else "").trim_start())
}
