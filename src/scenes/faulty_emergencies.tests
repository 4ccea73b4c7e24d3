// Emergencies with a slip in their names or their text.
import server/scenarios { set_disk_fault, write_bytes }
import ./lines { alarm, unconfirmed }
import ./situations { with_morning }
import ./steps { listen, publish, restart, send, sign_in, token, with_server }

with scenarios

fn unknown(id: Int, name: Str) -> Text {
  "UNKNOWN {id} \"{name}\" is not an employee, and was not told\n"
}

test "a mistyped name doesn't stop an emergency for those who are named" {
  with_morning(() => {
    expect sign_in("bo") == ""
    expect send("sam", "EMERGENCY_TO boo,ann,boo Leave now.")
      == "{unknown(1, "boo")}{unconfirmed(1, "ann")}OK 1"
    expect listen("ann", 10ms) == alarm(1, "Leave now.")
    expect send("sam", "STATUS 1") == "{unconfirmed(1, "ann")}OK 1"

    expect send("sam", "EMERGENCY_TO ann, bo Leave now.").starts_with(unknown(2, ""))
    expect listen("ann", 10ms) == alarm(2, "bo Leave now.")
    expect send("sam", "EMERGENCY_TO boo Leave now.").starts_with("ERR no_such_person ")
    expect listen("ann") == "" and listen("bo") == ""
  })
}

test "an emergency reaches an employee whose own name has a right-to-left mark" {
  with_server(() => {
    dan = "דן\u{200F}"
    restart(:shutdown, settings: ["EMPLOYEES=ann:{token("ann")},{dan}:{token("dan")}"])
    expect send("dan", "HELLO {token("dan")}").starts_with("OK ")
    expect sign_in("ann") == "" and sign_in("sam") == ""
    reports = unconfirmed(1, "ann") + unconfirmed(1, dan)
    expect send("sam", "EMERGENCY_TO {dan},ann Leave now.") == "{reports}OK 1"
    for name in ["ann", "dan"] { expect listen(name, 10ms) == alarm(1, "Leave now.") }

    // In a message, it's mended like any other text.
    expect send("sam", "EMERGENCY_TO ann Help {dan}").starts_with("ALTERED 2 Help דן\n")
  })
}

test "a mark that sets the direction of text doesn't end an emergency's names" {
  with_morning(() => {
    expect sign_in("bo") == ""
    for index, names in ["ann\u{200E},bo", "ann,\u{200F}bo", "an\u{200E}n,bo"] {
      id = index + 1
      expect send("sam", "EMERGENCY_TO {names} Fire")
        == "ALTERED {id} Fire\n{unconfirmed(id, "ann")}{unconfirmed(id, "bo")}OK {id}"
      for name in ["ann", "bo"] { expect listen(name, 10ms) == alarm(id, "Fire") }
    }

    expect send("sam", "EMERGENCY_TO zed\u{200E},bo Fire")
      == "ALTERED 4 Fire\n{unknown(4, "zed")}{unconfirmed(4, "bo")}OK 4"
    expect listen("bo", 10ms) == alarm(4, "Fire") and listen("ann") == ""

    expect send("sam", "EMERGENCY_TO ann,bo\tFire, leave\u{200E}now").ends_with("OK 5")
    for name in ["ann", "bo"] { expect listen(name, 10ms) == alarm(5, "Fire, leave now") }
    expect send("sam", "EMERGENCY_TO ann, bo Fire").ends_with("OK 6")
    expect listen("ann", 10ms) == alarm(6, "bo Fire") and listen("bo") == ""
  })
}

fn expect_all_to_read(line: [u8], message: Str, is_altered: Bool = true) {
  with_morning(() => {
    expect sign_in("bo") == ""
    altered = if is_altered { "ALTERED 1 {message}\n" } else { "" }
    expect send("sam", line) == "{altered}{unconfirmed(1, "ann")}{unconfirmed(1, "bo")}OK 1"
    for name in ["ann", "bo"] { expect listen(name, 10ms) == alarm(1, message) }
  })
}

test "EMERGENCY TO, with a space, goes to everyone" {
  message = "TO bo Come to the office."
  expect_all_to_read("EMERGENCY {message}", message, is_altered: false)
}

test "an emergency with bad characters goes out without them" {
  expect_all_to_read("EMERGENCY\tLeave\rnow.", "Leave now.")
  expect_all_to_read("\u{7}EMERGENCY Leave now.", "Leave now.")
  expect_all_to_read(concat(["EMERGENCY Caf", [0xE9], " on fire"]), "Caf\u{FFFD} on fire")
  expect_all_to_read("EMERGENCY Leave now.\r\r", "Leave now.")
  expect_all_to_read("EMERGENCY Leave now.\r", "Leave now.", is_altered: false)
}

test "an emergency that's too long is cut between characters" {
  longest = "é".repeat(500)
  expect_all_to_read("EMERGENCY {longest}", longest, is_altered: false)
  expect_all_to_read("EMERGENCY \t{longest}\u{7}", longest)
  expect_all_to_read("EMERGENCY é{longest}", "{"é".repeat(497)} [cut]")
  expect_all_to_read("EMERGENCY a{longest}", "a{"é".repeat(496)} [cut]")
}

test "an empty emergency is refused, and so is a change with bad text" {
  with_morning(() => {
    for line in ["EMERGENCY", "EMERGENCY \u{7}", "EMERGENCY_TO ann,boo\t"] {
      expect send("sam", line).starts_with("ERR text ")
    }

    expect publish("ann 09:10 Leave\tnow.").starts_with("ERR text ")
    expect publish("ann 09:10 {"é".repeat(501)}").starts_with("ERR text ")
    expect send("sam", concat(["CHANGE ann 09:10 Caf", [0xE9]])).starts_with("ERR unknown ")
    expect listen("ann") == ""
  })
}

// ## Generated lines

// Pieces of a pasted message, each with what should go out for it.
table Scrap  | shown: Str {
  word       | "Go"
  accent     | "é"
  emoji      | "🔥"
  page       | "{"p".repeat(991)}"
  space      | " "
  tab        | " "
  forged_ok  | " OK 9"
  forged_end | " END 1"
  next_line  | " "
  escape     | " [2K"
  reversal   | " "
  latin_1    | "\u{FFFD}"
}

fn Scrap.typed(self) -> List<u8> {
  text = match self {
    :tab => "\t"
    :forged_ok => "\rOK 9"
    :forged_end => "\u{2028}END 1"
    :next_line => "\u{85}"
    :escape => "\u{1B}[2K"
    :reversal => "\u{202E}"
    :latin_1 => return [0xE9]
    else => @shown
  }

  copy text.bytes
}

// Returns the message that should go out, once its characters are mended.
fn within_limit(text: Str) -> Text {
  if text.size <= 1000 { return text }
  var kept = ""
  for char in text.chars {
    if kept.size + char.utf8_size() > 994 { break }
    kept.push_char(char)
  }

  "{kept} [cut]"
}

table Addressee | shown: Str {
  ann           | "ann"
  bo            | "bo"
  misspelled    | "boo"
  supervisor    | "sam"
  empty         | ""
  star          | "*"
  quoted        | "\"ann\""
  latin_1       | "ann\u{FFFD}"
  marked_ann    | "ann"
  marked_zed    | "zed"
}

fn Addressee.typed(self) -> List<u8> {
  match self {
    :latin_1 => concat(["ann", [0xE9]])
    :marked_ann | :marked_zed => concat(["\u{2066}", @shown, "\u{2069}"])
    else => copy @shown.bytes
  }
}

type Addressees = List<Addressee> where 2 <= it.size <= 6
type Scraps = List<Scrap> where it.size <= 16

test "whatever is typed, all that can be sent goes at once, and forges no line" (
  names: Addressees,
  scraps: Scraps,
  is_disk_full: Bool,
) {
  pasted = scraps.flat_map(scrap => scrap.typed())
  mended = scraps.map(scrap => scrap.shown).join("")
  message = within_limit(mended.trim())
  seen = names.map(name => name.shown)
  told = ["ann", "bo"].filter(name => seen.has(name))
  has_faulty_name = names.any(name => name.typed() != name.shown.bytes)

  var reply = ""
  if pasted != mended.bytes or message != mended.trim() or has_faulty_name {
    reply.add("ALTERED 1 {message}\n")
  }

  for index, name in seen {
    if not told.has(name) and not seen[..index].has(name) { reply.add(unknown(1, name)) }
  }

  reports = if is_disk_full {
    "UNSAVED 1 has gone out, but is not saved yet, so nobody can confirm it\n"
  } else {
    told.map(name => unconfirmed(1, name)).join("")
  }

  with_morning(() => {
    expect sign_in("bo") == ""
    if is_disk_full { set_disk_fault(:full) }
    audience = names.map(name => name.typed()).join(",")
    _ = write_bytes("sam", concat(["EMERGENCY_TO ", audience, " ", pasted, "\n"]), 0s)
    for name in ["ann", "bo"] {
      is_told = message != "" and told.has(name)
      expect listen(name, 10ms) == if is_told { alarm(1, message) } else { "" }
    }

    if message == "" {
      expect listen("sam").starts_with("ERR text ")
    } else if told.is_empty() {
      expect listen("sam").starts_with("ERR no_such_person ")
    } else {
      expect listen("sam") == "{reply}{reports}OK 1"
      expect send("sam", "STATUS 1") == "{reports}OK 1"
    }

    set_disk_fault(:ok)
  })
}
