import unicode
import zone { Zone }
import ./helpers { at, plan_from }

test "a plan has a warning, tasks and breaks, and drops what has already ended" {
  plan =
    plan_from("1h | task 08:00..09:00 Open | task 09:00..10:00 The post|break 10:00..10:15 Tea")
  expect plan.warning == 1h
  expect plan.entries == [
    Entry { kind: :task, start: at("09:00"), end: at("10:00"), title: "The post" },
    Entry { kind: :preferred_break, start: at("10:00"), end: at("10:15"), title: "Tea" },
  ]
}

test "the word singly may follow the warning, and no other word may" {
  for warning in ["30m", "1h 30m", "2 days ", "0s"] {
    plain = plan_from("{warning} | task 09:00..10:00 Work singly")
    expect not plain.is_singly
    expect plan_from("{warning} singly| task 09:00..10:00 Work singly")
      == Plan { ..plain, is_singly: true }
  }

  for head in ["singly", "30 singly", "-5m singly", "singly 30m", "30msingly"] {
    expect plan_from(head) fails :warning
  }

  for words in ["slowly", "SINGLY", "singly singly", "singly please"] {
    expect plan_from("30m {words}") fails :warning
  }
}

test "a faulty plan is refused, with the reason" {
  expect plan_from("") fails :warning
  expect plan_from("-5m") fails :warning
  expect plan_from("5m | nap 09:00..10:00 A") fails :usage
  expect plan_from("5m | task 09:00 A") fails :period
  expect plan_from("5m | task 09:00..09:00 A") fails :period
  expect plan_from("5m | task 0900..1000 A") fails :time
  expect plan_from("30") fails :warning
  expect plan_from("5m | task 09:00..25:00 A") fails :time
  expect plan_from("5m | task 09:00..10:00") fails :text
  expect plan_from("5m | task 09:00..10:00 A\rOK") fails :text
  expect plan_from("5m | task 09:00..10:00 {"a".repeat(201)}") fails :text
  expect plan_from("5m | task 09:00..10:00 A | task 09:59..11:00 B") fails :order
  expect plan_from("5m | task 10:00..11:00 A | task 09:00..10:00 B") fails :order
  expect plan_from("5m" + " | task 09:00..10:00 A".repeat(101)) fails :too_many_entries
}

const samples: List<Text> = [
  "PLAN 1h30m | task 09:00..10:30 Zoë's post | break 2027-03-02T10:30+01:00..10:45 Tea",
  "PLAN 1h 30m singly | task 09:00..10:30 Post",
  "OVERRUN 2027-03-01T10:40:30Z",
  "CHANGE ann,bo 2027-03-02T10:50..11:15 The team meets in room 2.",
  "EMERGENCY_TO ann Leave now.",
  "WITHDRAW 12 It is off.",
  "REPLACE 12 10:50..11:15 The team meets earlier.",
  "STATUS 12",
  "GOT 12 TOLD_SHORT ann,bo",
]

// Returns the texts in the request that will be sent on, or none if both roles would be refused.
fn texts_in(line: [u8]) -> List<Text>? {
  utc = Zone.new_utc()
  clock = WallClock { zone: utc, now: at("09:00") }
  request = parse_employee_request(line, clock) catch _ {
    other = parse_supervisor_request(line, clock, name => name == "ann") catch _ { return none }
    return if other is :change(_, _, message)
        | :follow_up(_, :cancel(_, message))
        | :emergency(_, message, _) {
      [message]
    } else {
      []
    }
  }

  if request is :set_plan(plan) { plan.entries.map(entry => "{entry.title}") } else { [] }
}

test "a damaged request is refused, or else is safe to print" (place: u8, cut: u8, added: u8) {
  for sample in samples {
    expect texts_in(sample) is not none
    from = Int(place) % sample.size
    to = min(from + Int(cut) % 8, sample.size)
    for text in texts_in(concat([sample.bytes[..from], [added], sample.bytes[to..]])) else [] {
      expect text.bytes.all(byte => byte >= ' ' and byte != 127)
    }
  }
}

// ## Periods

fn read_request(line: Str) -> SupervisorRequest {
  utc = Zone.new_utc()
  parse_supervisor_request(line, WallClock { zone: utc, now: at("09:00") }, name => name == "ann")
}

// Returns the word with each mix of capitals and small letters.
fn spellings(word: Str) -> List<Text> {
  var found: List<Text> = [""]
  for char in word.chars {
    found = found.flat_map(start => Set.of(["{start}{char}", "{start}{char.upper_ascii()}"]).keys())
  }

  found
}

test "the end of a period is never taken for the message, and all else is" {
  links = ["-", "\u{2013}", "..", "to", "until"].flat_map(link => spellings(link))
  other_words: List<Text> = ["", ".", "--", "\u{2014}", "t", "too", "till", "up to", "é"]
  command = each("CHANGE ann", "REPLACE 1")
  for word in links + other_words {
    for spaces in ["", " ", "   "] {
      for rest in ["0", "9pm Meeting", "21:00 Meeting", "room 2", ":", "é"] {
        message = "{word}{spaces}{rest}"
        for when in ["20:00", "2027-03-02T20:00+01:00", "20:00 ", "20:00..21:00"] {
          line = "{command} {when} {message}"
          if links.has(word) and rest[0].is_digit() and not when.contains("..") {
            expect read_request(line) fails :time
          } else {
            expect read_request(line) is :change(_, _, text) | :follow_up(_, :cancel(_, text))
              and text == message.trim()
          }
        }
      }
    }
  }
}

// ## An emergency's names

const dan = "dan\u{200F}"

const staff: List<Text> = [
  "ann",
  "bo",
  dan,
  "\u{202B}eli\u{202C}",
  "fay\u{2028}lee",
  "\u{200F}\u{200E}",
]

fn read_emergency(line: Str) -> SupervisorRequest? {
  parse_emergency(line, name => staff.any(employee => employee == name))
}

// Unicode's own list of the characters that set the direction of text.
fn direction_marks() -> List<Text> {
  ranges = unicode.property_ranges("Bidi_Control") else panic("no such property")
  var marks = List<Text>()
  for range in ranges.chunks(2) {
    for code in range[0]..=range[1] { marks.push("{Char.of(u32(code)) else panic("not a Char")}") }
  }

  marks
}

test "wherever a mark is, an emergency is for the people whose names can be seen" {
  expect direction_marks().size == 12
  for mark in direction_marks() {
    for (names, audience) in [
      ("*", Audience.everyone),
      ("ann,zed,,bo", :only(["ann", "zed", "", "bo"])),
    ] {
      for gap in [" ", "\t", " {mark}{mark} ", "{mark}", "\u{7}{mark}"] {
        for end in [" ", "\t", "\u{85}", "\u{2028}"] {
          for place in 0..=names.size {
            typed = "{names[..place]}{mark}{names[place..]}"
            expect read_emergency("{mark}EMERGENCY_TO{gap}{typed}{end}Go,{mark}bo{mark}")
              == :emergency(audience, "Go, bo", is_altered: true)
          }
        }
      }
    }
  }
}

test "an employee's exact name is left alone, wherever it is in the list" {
  for name in staff {
    for names in ["{name}", "{name},bo", "ann,{name}", "ann,{name},bo"] {
      expect read_emergency("EMERGENCY_TO {names} Go")
        == :emergency(:only(parse_names(names)), "Go", is_altered: false)
    }
  }

  for line in ["EMERGENCY_TO\t{dan},ann,{dan} Go", "EMERGENCY_TO {dan},a\u{200E}nn,{dan}\tGo"] {
    expect read_emergency(line) == :emergency(:only([dan, "ann", dan]), "Go", is_altered: true)
  }

  expect read_emergency("EMERGENCY_TO {dan}\u{200E},bo Go")
    == :emergency(:only(["dan", "bo"]), "Go", is_altered: true)
}
