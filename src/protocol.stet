// Parses a line into a request. README.md lists the commands.
import time
import ./announcement { Id, Message, Period, Subject }
import ./mending
import ./plan { Entry, Kind, Plan, Title, Warning }
import ./refusal { Refusal }
import ./standing { Standing }
import ./wall_clock { WallClock }

// This has room for the largest plan.
pub const max_line_size = 32 << 10

pub type EmployeeRequest = set_plan(Plan) | done | overrun(until: Moment) | show | got(Id)

pub type SupervisorRequest =
  | change(Audience, Period, Message)
  | emergency(Audience, Message, is_altered: Bool)
  | follow_up(Id, FollowUp)

// A request about an announcement that already has its number.
pub type FollowUp =
  | cancel(Subject, Message)  // with a withdrawal, or with a change that replaces it
  | status
  | got(Selection)

pub type Audience = everyone | only(List<Text>)

// Which reports a supervisor's GOT confirms.
pub type Selection = in_replies | named(Standing, List<Text>)

// Returns the token.
pub fn parse_hello(line: [u8]) -> Str? { (try (try line.utf8()).strip_prefix("HELLO ")).trim() }

pub fn parse_employee_request(line: [u8], clock: WallClock) -> EmployeeRequest {
  match first_word(line.utf8() else fail Refusal.unknown) {
    ("PLAN", rest) => :set_plan(parse_plan(rest, clock))
    ("DONE", "") => :done
    ("OVERRUN", until) => :overrun(clock.parse_time(until))
    ("SHOW", "") => :show
    ("GOT", id) => :got(parse_id(id))
    ("DONE" | "SHOW", _) => fail Refusal.usage
    else => fail Refusal.unknown
  }
}

pub fn parse_supervisor_request(
  line: [u8],
  clock: WallClock,
  is_employee: fn(Str) -> Bool,
) -> SupervisorRequest {
  if parse_emergency(line, is_employee) is some(emergency) { return emergency }
  match first_word(line.utf8() else fail Refusal.unknown) {
    ("CHANGE", rest) => {
      (audience, details) = first_word(rest)
      (period, message) = parse_change(details, clock)
      :change(parse_audience(audience), period, message)
    }
    ("WITHDRAW", rest) => {
      (id, message) = first_word(rest)
      :follow_up(parse_id(id), :cancel(:withdrawal, parse_message(message)))
    }
    ("REPLACE", rest) => {
      (number, details) = first_word(rest)
      id = parse_id(number)
      (period, message) = parse_change(details, clock)
      :follow_up(id, :cancel(:change(period), message))
    }
    ("STATUS", id) => :follow_up(parse_id(id), :status)
    ("GOT", rest) => {
      (id, selection) = first_word(rest)
      :follow_up(parse_id(id), :got(parse_selection(selection)))
    }
    else => fail Refusal.unknown
  }
}

// Returns none for any other command.
fn parse_emergency(line: [u8], is_employee: fn(Str) -> Bool) -> SupervisorRequest? {
  mended = try mending.mend_emergency(line, is_employee)
  :emergency(parse_audience(mended.who), parse_message(mended.message), mended.is_altered)
}

fn parse_id(text: Str) -> Id { text.to_int() else fail Refusal.usage }

// Reads "14:00..15:00 Meeting", or the same with no end.
fn parse_change(text: Str, clock: WallClock) -> (Period, Message) {
  (period, message) = first_word(text)
  (start, end) = clock.parse_period(period)
  if end is none and looks_like_an_end(message) { fail Refusal.time }
  (Period { start, end }, parse_message(message))
}

// Whether a message begins as the rest of "20:00 - 21:00" or "20:00 to 9pm" does.
fn looks_like_an_end(message: Str) -> Bool {
  lower = message.lower_ascii()
  ["-", "\u{2013}", "..", "to", "until"].any(link => {
    lower.strip_prefix(link)?.trim_chars(" ").get(0)?.is_digit() == true
  })
}

fn parse_audience(text: Str) -> Audience {
  if text == "*" { :everyone } else { :only(parse_names(text)) }
}

// Reads "SHORT ann,bo", or nothing.
fn parse_selection(text: Str) -> Selection {
  if text.is_empty() { return :in_replies }
  (keyword, names) = first_word(text)
  kind = Standing.all.first_where(each => each.keyword() == keyword) else fail Refusal.usage
  if kind is :spared or names.is_empty() or names.has(' ') { fail Refusal.usage }
  :named(kind, parse_names(names))
}

fn parse_names(text: Str) -> List<Text> { text.split(',').map(name => copy name) }

fn parse_message(text: Str) -> Message {
  Message.of(refuse_unprintable(text)) else fail Refusal.text
}

// Reads "30m | task 09:00..10:30 Sort the post | break 10:30..10:45 Tea". The warning may be
// followed by "singly".
fn parse_plan(text: Str, clock: WallClock) -> Plan {
  parts = text.split('|').list()
  head = parts[0].trim()
  before_singly = head.strip_suffix(" singly")
  duration = time.parse_duration((before_singly else head).trim()) else fail Refusal.warning
  warning = Warning.of(duration) else fail Refusal.warning
  entries = parts[1..].map(part => parse_entry(part, clock))
  Plan(warning, is_singly: before_singly is not none, entries, clock.now)
}

fn parse_entry(text: Str, clock: WallClock) -> Entry {
  (kind_word, rest) = first_word(text)
  kind: Kind = match kind_word {
    "task" => :task
    "break" => :preferred_break
    else => fail Refusal.usage
  }

  (period, words) = first_word(rest)
  (start, some(end)) = clock.parse_period(period) else fail Refusal.period
  title = Title.of(refuse_unprintable(words)) else fail Refusal.text
  Entry { kind, start, end, title }
}

// With a control character, such as CR, a text could pass for a line of the broker's.
fn refuse_unprintable(text: Str) -> Text {
  if text.char_list().any(char => char.is_unsafe_to_print()) { fail Refusal.text }
  text
}

// Returns the first word, and the text after it.
pub fn first_word(text: Str) -> (Str, Str) {
  (word, rest) = text.trim().cut(' ')
  (word, (rest else "").trim_start())
}
