// Mends an emergency's line, since its author may not stay to read a refusal. The rule is:
// - In the whole line, what isn't UTF-8 becomes U+FFFD, and a control character becomes a space.
// - Among the names, a direction mark is dropped, since nobody can see it. Elsewhere it's a space.
// - An employee's exact name is left alone, unless it's in the message.
// - A message that's too long is cut.
import unicode
import ./announcement { max_message_size }
import ./protocol { first_word }

const cut_suffix = " [cut]"

pub data Mended { who: Text, message: Text, is_altered: Bool }

// Returns none for any other command.
pub fn mend_emergency(line: [u8], is_employee: fn(Str) -> Bool) -> Mended? {
  if not line.contains("EMERGENCY") { return none }
  text = blank_out_controls(line.utf8_lossy(), is_employee)
  var reader = Reader { rest: text, is_altered: text.bytes != line }
  who = match reader.read_command() {
    "EMERGENCY" => "*"
    "EMERGENCY_TO" => reader.read_names(is_employee)
    else => return none
  }

  message = reader.read_message()
  Mended { who, message, is_altered: reader.is_altered }
}

// ## The whole line

// This leaves direction marks to the Reader. It also leaves an employee's exact name, if it has a
// space, a comma or an end of the line on each side.
fn blank_out_controls(line: Str, is_employee: fn(Str) -> Bool) -> Text {
  words = line.split(' ').map(word => {
    word.split(',').map(part => blank_out_controls_unless_name(part, is_employee)).join(",")
  })

  words.join(" ")
}

fn blank_out_controls_unless_name(part: Str, is_employee: fn(Str) -> Bool) -> Text {
  pieces = unicode.split_where(part, char => is_control(char))
  if pieces.size > 1 and is_employee(part) { copy part } else { pieces.join(" ") }
}

// ## The command, the names and the message

// Reads a line from left to right, and notes whether it has had to mend any of it.
type Reader { rest: Str, is_altered: Bool }

fn Reader.read_command(edit self) -> Text {
  (gap, request) = unicode.split_prefix_where(@rest, char => is_gap(char))
  (command, rest) = unicode.split_prefix_where(request, char => not is_gap(char))
  if not gap.is_blank() { @is_altered = true }
  @rest = rest
  command
}

// A word that's nothing but direction marks is passed over.
fn Reader.read_names(edit self, is_employee: fn(Str) -> Bool) -> Text {
  loop {
    (typed, rest) = first_word(@rest)
    names = typed.split(',').map(name => mend_name(name, is_employee)).join(",")
    if names != typed { @is_altered = true }
    @rest = rest
    if not names.is_empty() or rest.is_empty() { return names }
  }
}

fn mend_name(name: Str, is_employee: fn(Str) -> Bool) -> Text {
  if is_employee(name) { return name }
  unicode.split_where(name, char => is_direction_mark(char)).join("")
}

fn Reader.read_message(edit self) -> Text {
  typed = @rest.trim()
  message = cut_to_fit(blank_out_unprintable(typed).trim())
  if message != typed { @is_altered = true }
  message
}

fn blank_out_unprintable(typed: Str) -> Text {
  // Nothing is left that could end a line, or move a terminal's cursor.
  claim every char in result.char_list() { not char.is_unsafe_to_print() }

  var text = ""
  for char in typed.chars {
    text.push_char(if char.is_unsafe_to_print() { ' ' } else { char })
  }

  text
}

fn cut_to_fit(text: Str) -> Text {
  // What fits is left whole. The rest keeps every character that ends within 994 bytes.
  claim result.size <= 1000
  claim if text.size <= 1000 {
    result == text
  } else {
    kept = result.size - 6
    result.bytes == text.bytes[..kept] + " [cut]".bytes
      and every end in kept + 1..=994 { not text.is_boundary(end) }
  }

  if text.size <= max_message_size { return text }
  text.first_bytes(max_message_size - cut_suffix.size) + cut_suffix
}

// ## Characters

fn is_direction_mark(char: Char) -> Bool {
  char is '\u{61C}' | '\u{200E}' | '\u{200F}' | '\u{202A}'..='\u{202E}' | '\u{2066}'..='\u{2069}'
}

fn is_control(char: Char) -> Bool { char.is_unsafe_to_print() and not is_direction_mark(char) }

fn is_gap(char: Char) -> Bool { char == ' ' or is_direction_mark(char) }
