// Parses a line into a request. README.md lists the commands.
import time
import unicode
import ./announcement { Id, max_message_size, Message, Period, Subject }
import ./plan { Entry, Kind, Plan, Title, Warning }
import ./refusal { Refusal }
import ./standing { Standing }
import ./wall_clock { WallClock }

// This has room for the largest plan.
pub const max_line_size = 32 << 10

const cut_mark = " [cut]"

pub type EmployeeRequest = set_plan(Plan) | done | overrun(until: Moment) | show | got(Id)

pub type SupervisorRequest =
  | change(Audience, Period, Message)
  | emergency(Audience, Message, is_altered: Bool)
  | follow_up(Id, FollowUp)

// A request about an announcement that already has its number.
pub type FollowUp =
  | cancel(Subject, Message)  // with a withdrawal, or with a change that replaces it
  | status
  | got(Selection)

pub type Audience = everyone | only(List<Text>)

// Which reports a supervisor's GOT confirms.
pub type Selection = in_replies | named(Standing, List<Text>)

// Returns the token.
pub fn parse_hello(line: [u8]) -> Str? { (try (try line.utf8()).strip_prefix("HELLO ")).trim() }

pub fn parse_employee_request(line: [u8], clock: WallClock) -> EmployeeRequest {
  match first_word(line.utf8() else fail Refusal.unknown) {
    ("PLAN", rest) => :set_plan(parse_plan(rest, clock))
    ("DONE", "") => :done
    ("OVERRUN", until) => :overrun(clock.parse_time(until))
    ("SHOW", "") => :show
    ("GOT", id) => :got(parse_id(id))
    ("DONE" | "SHOW", _) => fail Refusal.usage
    else => fail Refusal.unknown
  }
}

pub fn parse_supervisor_request(
  line: [u8],
  clock: WallClock,
  is_employee: fn(Str) -> Bool,
) -> SupervisorRequest {
  if parse_emergency(line, is_employee) is some(emergency) { return emergency }
  match first_word(line.utf8() else fail Refusal.unknown) {
    ("CHANGE", rest) => {
      (audience, details) = first_word(rest)
      (period, message) = parse_change(details, clock)
      :change(parse_audience(audience), period, message)
    }
    ("WITHDRAW", rest) => {
      (id, message) = first_word(rest)
      :follow_up(parse_id(id), :cancel(:withdrawal, parse_message(message)))
    }
    ("REPLACE", rest) => {
      (number, details) = first_word(rest)
      id = parse_id(number)
      (period, message) = parse_change(details, clock)
      :follow_up(id, :cancel(:change(period), message))
    }
    ("STATUS", id) => :follow_up(parse_id(id), :status)
    ("GOT", rest) => {
      (id, selection) = first_word(rest)
      :follow_up(parse_id(id), :got(parse_selection(selection)))
    }
    else => fail Refusal.unknown
  }
}

// Its author may not stay to read a refusal, so an emergency's faulty text is mended. Returns none
// for any other command.
fn parse_emergency(line: [u8], is_employee: fn(Str) -> Bool) -> SupervisorRequest? {
  if not line.contains("EMERGENCY") { return none }
  spaced = line.utf8_lossy().split(' ').map(word => space_out(word, is_employee)).join(" ")
  (_, request) = unicode.split_prefix_where(spaced, char => is_gap(char))
  (command, rest) = unicode.split_prefix_where(request, char => not is_gap(char))
  (audience, text) = match command {
    "EMERGENCY" => ("*", rest.trim())
    "EMERGENCY_TO" => cut_names(rest, is_employee)
    else => return none
  }

  message = parse_message(cut_to_fit(make_printable(text).trim()))
  has_lost_marks = count_marks(audience) < count_marks(spaced)
  is_altered = spaced.bytes != line or has_lost_marks or message != text
  :emergency(parse_audience(audience), message, is_altered)
}

// Makes a space of each control character, except marks and those in an employee's own name.
fn space_out(word: Str, is_employee: fn(Str) -> Bool) -> Text {
  parts = word.split(',').map(part => {
    pieces = unicode.split_where(part, char => char.is_unsafe_to_print() and not is_mark(char))
    if pieces.size > 1 and is_employee(part) { copy part } else { pieces.join(" ") }
  })

  parts.join(",")
}

// Returns the list of names, and the text after it. Nobody can see a mark, so it's dropped unless
// the name is exactly an employee's, and a word that has nothing else isn't the list.
fn cut_names(text: Str, is_employee: fn(Str) -> Bool) -> (Text, Str) {
  var rest = text
  loop {
    (word, after) = first_word(rest)
    names = word.split(',').map(name => {
      if is_employee(name) { copy name } else { drop_marks(name) }
    })

    list = names.join(",")
    if not list.is_empty() or after.is_empty() { return (list, after) }
    rest = after
  }
}

// Whether it's a mark that sets the direction of text.
fn is_mark(char: Char) -> Bool {
  char is '\u{61C}' | '\u{200E}' | '\u{200F}' | '\u{202A}'..='\u{202E}' | '\u{2066}'..='\u{2069}'
}

fn is_gap(char: Char) -> Bool { char == ' ' or is_mark(char) }

fn count_marks(text: Str) -> Int { text.char_list().count(char => is_mark(char)) }

fn drop_marks(text: Str) -> Text { unicode.split_where(text, char => is_mark(char)).join("") }

fn cut_to_fit(text: Str) -> Text {
  // What fits is left whole. The rest keeps every character that ends within 994 bytes.
  claim result.size <= 1000
  claim if text.size <= 1000 {
    result == text
  } else {
    kept = result.size - 6
    result.bytes == text.bytes[..kept] + " [cut]".bytes
      and every end in kept + 1..=994 { not text.is_boundary(end) }
  }

  if text.size <= max_message_size { return text }
  text.first_bytes(max_message_size - cut_mark.size) + cut_mark
}

fn parse_id(text: Str) -> Id { text.to_int() else fail Refusal.usage }

// Reads "14:00..15:00 Meeting", or the same with no end.
fn parse_change(text: Str, clock: WallClock) -> (Period, Message) {
  (period, message) = first_word(text)
  (start, end) = clock.parse_period(period)
  if end is none and looks_like_an_end(message) { fail Refusal.time }
  (Period { start, end }, parse_message(message))
}

// Whether a message begins as the rest of "20:00 - 21:00" or "20:00 to 9pm" does.
fn looks_like_an_end(message: Str) -> Bool {
  lower = message.lower_ascii()
  ["-", "\u{2013}", "..", "to", "until"].any(link => {
    lower.strip_prefix(link)?.trim_chars(" ").get(0)?.is_digit() == true
  })
}

fn parse_audience(text: Str) -> Audience {
  if text == "*" { :everyone } else { :only(parse_names(text)) }
}

// Reads "SHORT ann,bo", or nothing.
fn parse_selection(text: Str) -> Selection {
  if text.is_empty() { return :in_replies }
  (keyword, names) = first_word(text)
  kind = Standing.all.first_where(each => each.keyword() == keyword) else fail Refusal.usage
  if kind is :spared or names.is_empty() or names.has(' ') { fail Refusal.usage }
  :named(kind, parse_names(names))
}

fn parse_names(text: Str) -> List<Text> { text.split(',').map(name => copy name) }

fn parse_message(text: Str) -> Message { Message.of(printable(text)) else fail Refusal.text }

// Reads "30m | task 09:00..10:30 Sort the post | break 10:30..10:45 Tea". The warning may be
// followed by "singly".
fn parse_plan(text: Str, clock: WallClock) -> Plan {
  parts = text.split('|').list()
  head = parts[0].trim()
  before_singly = head.strip_suffix(" singly")
  duration = time.parse_duration((before_singly else head).trim()) else fail Refusal.warning
  warning = Warning.of(duration) else fail Refusal.warning
  entries = parts[1..].map(part => parse_entry(part, clock))
  Plan(warning, is_singly: before_singly is not none, entries, clock.now)
}

fn parse_entry(text: Str, clock: WallClock) -> Entry {
  (kind_word, rest) = first_word(text)
  kind: Kind = match kind_word {
    "task" => :task
    "break" => :preferred_break
    else => fail Refusal.usage
  }

  (period, words) = first_word(rest)
  (start, some(end)) = clock.parse_period(period) else fail Refusal.period
  title = Title.of(printable(words)) else fail Refusal.text
  Entry { kind, start, end, title }
}

// With a control character, such as CR, a text could pass for a line of the broker's.
fn printable(text: Str) -> Text {
  if text.char_list().any(char => char.is_unsafe_to_print()) { fail Refusal.text }
  text
}

fn make_printable(typed: Str) -> Text {
  // Nothing is left that could end a line, or move a terminal's cursor.
  claim every char in result.char_list() { not char.is_unsafe_to_print() }

  var text = ""
  for char in typed.chars {
    text.push_char(if char.is_unsafe_to_print() { ' ' } else { char })
  }

  text
}

// Returns the first word, and the text after it.
fn first_word(text: Str) -> (Str, Str) {
  (word, rest) = text.trim().cut(' ')
  (word, (rest else "").trim_start())
}
