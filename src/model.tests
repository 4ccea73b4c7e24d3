// A slow, plain broker, written from README.md and NOTES.md, which says what each client should be
// sent. It shares no code with the real one, so that a slip there can't change it too.
//
// Times count from 09:00. Plans and changes are in whole minutes, and only `now` is in seconds.

pub type Who = ann | bo

// A task or a break, or a part of one.
pub data Slot { is_break: Bool, start: Int, end: Int, title: Text }

pub data Span { start: Int, end: Int? }

type Person {
  warning: Int = 0,
  slots: List<Slot> = [],
  last_done: Int? = none,  // in seconds
}

// One announcement for one person.
type Letter {
  id: Int,
  to: Who,
  published: Int,
  span: Span?,            // An emergency has none.
  is_sent: Bool = false,  // on the person's present connection
  is_confirmed: Bool = false,
}

pub type Model {
  pub now: Int = 0,
  people: List<Person> = [Person {}, Person {}],
  connected: List<Who> = [],
  letters: List<Letter> = [],
  last_id: Int = 0,
  outboxes: Map<Text, Text> = Map(),
}

pub fn Model.new() -> Model { Model {} }

pub fn Model.minute(self) -> Int { @now / 60 }

pub fn after_nine(minutes: Int) -> Text {
  "{(9 + minutes / 60).zero_pad(2)}:{(minutes % 60).zero_pad(2)}"
}

fn Model.say(edit self, name: Str, line: Str) { @outboxes.get_or_insert(name, "").add("{line}\n") }

// Returns what a client should have been sent since the last call.
pub fn Model.take_output(edit self, name: Str) -> Text { @outboxes.swap_remove(name) else "" }

// ## Connections

pub fn Model.is_connected(self, who: Who) -> Bool { @connected.has(who) }

pub fn Model.connect(edit self, who: Who) {
  @connected.push(who)
  @say(who.name, "OK employee {who.name}")
  @deliver_emergencies()
}

pub fn Model.disconnect(edit self, who: Who) {
  @connected.retain(each => each != who)
  for edit letter in @letters {
    if letter.to == who { letter.is_sent = false }
  }
}

// ## Plans

// What's under way or still to come.
fn Person.timetable(self, minute: Int) -> List<Slot> {
  var slots = List<Slot>(), free = (@last_done else 0) / 60
  for slot in @slots {
    start = max(slot.start, free)
    free = start + slot.end - slot.start
    if not slot.is_break { free = max(free, minute + 1) }
    slots.push(Slot { ..slot, start, end: free })
  }

  slots
}

fn Person.task_under_way(self, minute: Int) -> Int? {
  @timetable(minute).find_where(slot => not slot.is_break and slot.start <= minute)
}

fn Slot.line(self, keyword: Str) -> Text {
  mark = if @is_break { " (break)" } else { "" }
  "{keyword} {after_nine(@start)} to {after_nine(@end)} {@title}{mark}\n"
}

fn Model.timetable(self, who: Who) -> List<Slot> {
  @people[Int(who)].timetable(@minute()).filter(slot => slot.end > @minute())
}

fn minutes_in_words(minutes: Int) -> Text {
  if minutes == 0 { "none" } else { minutes.with_noun("minute", "minutes") }
}

// ## An employee's requests

pub fn Model.plan(edit self, who: Who, warning: Int, slots: [Slot]) {
  minute = @minute()
  @people[Int(who)] = Person { warning, slots: slots.filter(slot => slot.end > minute) }
  @remind(who)
}

pub fn Model.show(edit self, who: Who) {
  entries = @timetable(who).map(slot => slot.line("ENTRY")).join("")
  @remind(who, "WARNING {minutes_in_words(@people[Int(who)].warning)}\n{entries}")
}

fn Model.remind(edit self, who: Who, before_ok: Str = "") {
  reminders = @letters
    .filter(letter => letter.to == who and not letter.is_over(@minute()))
    .filter(letter => letter.is_sent or letter.is_confirmed)
    .filter_map(
      letter => letter.span.map(span => "REMINDER {@explain(letter, span)}END {letter.id}\n")
    )
  @say(who.name, "{reminders.join("")}{before_ok}OK")
}

const no_task = "ERR no_task No task is under way."

pub fn Model.finish(edit self, who: Who) {
  index = @people[Int(who)].task_under_way(@minute()) else return @say(who.name, no_task)
  @say(who.name, "OK {@people[Int(who)].slots[index].title}")
  @people[Int(who)].slots.remove_range(0, index + 1)
  @people[Int(who)].last_done = @now
}

pub fn Model.overrun(edit self, who: Who, until: Int) {
  index = @people[Int(who)].task_under_way(@minute()) else return @say(who.name, no_task)
  task = copy @people[Int(who)].timetable(@minute())[index]
  @say(who.name, "OK {task.title}")
  @people[Int(who)].slots[index] = Slot { ..task, end: until }
}

// Confirms all that the person has been sent, and returns the numbers.
pub fn Model.confirm(edit self, who: Who) -> List<Int> {
  var ids = List<Int>()
  for edit letter in @letters {
    if letter.to == who and letter.is_sent and not letter.is_confirmed {
      letter.is_confirmed = true
      ids.push(letter.id)
    }
  }

  for _ in ids { @say(who.name, "OK") }
  ids
}

// ## A supervisor's requests

// Returns the number, which is also the message.
pub fn Model.publish(edit self, recipients: [Who], span: Span?) -> Int {
  @last_id += 1
  for to in recipients {
    @letters.push(Letter { id: @last_id, to, published: @minute(), span })
  }

  @last_id
}

// ## Notices

fn Span.has(self, minute: Int) -> Bool { @start <= minute < (@end else (minute + 1)) }

fn Letter.is_over(self, minute: Int) -> Bool { @span?.end is some(end) and end <= minute }

fn Letter.heading(self) -> Text {
  "{@id} from sam, published at {after_nine(@published)}\nWHAT No. {@id}\n"
}

// Returns the letters that could be sent now, each with its position.
fn Model.unsent(self) -> List<(Int, Letter)> {
  var unsent = List<(Int, Letter)>()
  for index, letter in @letters {
    if letter.is_sent or letter.is_confirmed or letter.is_over(@minute()) { continue }
    if @is_connected(letter.to) { unsent.push((index, letter)) }
  }

  unsent
}

pub fn Model.deliver_emergencies(edit self) {
  for (index, letter) in @unsent() {
    if letter.span is not none { continue }
    @say(letter.to.name, "EMERGENCY {letter.heading()}END {letter.id}")
    @letters[index].is_sent = true
  }
}

pub fn Model.deliver_notices(edit self) {
  for (index, letter) in @unsent() {
    span = letter.span else continue
    why = @reason_to_send(letter.to, span) else continue
    @say(letter.to.name, "NOTICE {@explain(letter, span)}WHY {why}\nEND {letter.id}")
    @letters[index].is_sent = true
  }
}

// Returns none if the notice should wait.
fn Model.reason_to_send(self, who: Who, span: Span) -> Text? {
  person = @people[Int(who)]
  warning_begins = (span.start - person.warning) * 60
  if @now > warning_begins {
    return "This comes with less warning than you asked for, so it could not wait."
  }

  breaks = @timetable(who).filter(slot => slot.is_break)
  if breaks.any(slot => slot.start <= @minute()) { return "You are on a break." }
  if breaks.any(slot => slot.start * 60 + 5 <= warning_begins) { return none }

  has_just_finished = person.last_done is some(done) and @now <= done + 10
  if has_just_finished or person.task_under_way(@minute()) is none {
    return "You are between tasks."
  }

  if @now + 5 < warning_begins { return none }
  "Waiting for a break would give you less warning than you asked for."
}

fn Model.explain(self, letter: Letter, span: Span) -> Text {
  Span { start, end } = span
  until = if end is some(minute) { "to {after_nine(minute)}" } else { "onward" }
  changes = @list_minutes(letter.to, "CHANGES", minute => span.has(minute))
  same = @list_minutes(letter.to, "SAME", minute => not span.has(minute))
  "{letter.heading()}WHEN {after_nine(start)} {until}\n"
    + (changes else "CHANGES You have nothing planned at that time.\n")
    + (same else "SAME You have nothing planned at other times.\n")
}

// Goes through the plan a minute at a time, and returns a line for each run of wanted minutes.
fn Model.list_minutes(self, who: Who, keyword: Str, is_wanted: fn(Int) -> Bool) -> Text? {
  var lines = ""
  for slot in @timetable(who) {
    var start = slot.start
    for minute in slot.start..=slot.end {
      if minute < slot.end and is_wanted(minute) { continue }
      if start < minute { lines.add(Slot { ..slot, start, end: minute }.line(keyword)) }
      start = minute + 1
    }
  }

  if lines.is_empty() { none } else { lines }
}
