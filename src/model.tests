// A slow, plain broker, which says what each client should be sent. It's written from README.md,
// PROTOCOL.md and NOTES.md, and shares no code with the real one, so that a slip there can't change
// it too.
//
// Times count from 09:00. Plans and changes are in whole minutes, and only `now` is in seconds.

pub type Who = ann | bo

// A task or a break, or a part of one.
pub data Slot { is_break: Bool, start: Int, end: Int, title: Text }

pub data Span { start: Int, end: Int? }

type Person {
  warning: Int = 0,
  is_singly: Bool = false,
  slots: List<Slot> = [],
  last_done: Int? = none,  // in seconds
}

// When a notice was sent, the warning that its person was then asking for, and its earliest start.
data Sending { minute: Int, warning: Int, start: Int? }

pub type Verdict = waiting | told | short | told_short | unconfirmed | missed

// One announcement for one person.
type Letter {
  id: Int,
  to: Who,
  published: Int,
  span: Span?,                  // An emergency has none, and nor does a withdrawal.
  earlier: List<Int> = [],      // the numbers of the versions before it
  may_have_gone: Bool = false,  // on any connection
  sent: Sending? = none,        // on the person's present connection
  confirmed: Sending? = none,
  reported: Verdict? = none,   // on Sam's present connection
  was_in_reply: Bool = false,  // whether that report was part of a reply
  confirmed_verdict: Verdict = :waiting,
  has_differed: Bool = false,  // from that verdict, at any time since
}

pub type Model {
  pub now: Int = 0,
  people: List<Person> = [Person {}, Person {}],
  connected: List<Who> = [],
  pub readonly is_sam_connected: Bool = false,
  letters: List<Letter> = [],
  pub readonly last_id: Int = 0,
  outboxes: Map<Text, Text> = Map(),
}

pub fn Model.new() -> Model { Model {} }

pub fn Model.minute(self) -> Int { @now / 60 }

pub fn after_nine(minutes: Int) -> Text {
  "{(9 + minutes / 60).zero_pad(2)}:{(minutes % 60).zero_pad(2)}"
}

fn Model.say(edit self, name: Str, line: Str) { @outboxes.get_or_insert(name, "").add("{line}\n") }

// Returns what a client should have been sent since the last call.
pub fn Model.take_output(edit self, name: Str) -> Text { @outboxes.swap_remove(name) else "" }

// ## Connections

pub fn Model.is_connected(self, who: Who) -> Bool { @connected.has(who) }

pub fn Model.connect(edit self, who: Who) {
  @connected.push(who)
  @say(who.name, "OK employee {who.name}")
  @deliver_emergencies()
}

pub fn Model.disconnect(edit self, who: Who) {
  @connected.retain(each => each != who)
  for edit letter in @letters {
    if letter.to == who { letter.sent = none }
  }
}

pub fn Model.connect_sam(edit self) {
  @is_sam_connected = true
  @say("sam", "OK supervisor sam")
  @deliver_news()
}

pub fn Model.disconnect_sam(edit self) {
  @is_sam_connected = false
  for edit letter in @letters { letter.reported = none }
}

// A number that a refusal used up was never shown to anyone, and is free again.
pub fn Model.restart(edit self) { @last_id = @letters.last()?.id else 0 }

// After this, nobody can tell which of the changes that stand had gone out.
pub fn Model.crash(edit self) {
  for index in 0..@letters.size {
    if not @is_cancelled(@letters[index].id) { @letters[index].may_have_gone = true }
  }
}

// ## Plans

// What's under way or still to come.
fn Person.timetable(self, minute: Int) -> List<Slot> {
  var slots = List<Slot>(), free = (@last_done else 0) / 60
  for slot in @slots {
    start = max(slot.start, free)
    free = start + slot.end - slot.start
    if not slot.is_break { free = max(free, minute + 1) }
    slots.push(Slot { ..slot, start, end: free })
  }

  slots
}

fn Person.task_under_way(self, minute: Int) -> Int? {
  @timetable(minute).find_where(slot => not slot.is_break and slot.start <= minute)
}

fn Person.has_just_finished(self, now: Int) -> Bool {
  @last_done is some(done) and now <= done + 10
}

fn Slot.line(self, keyword: Str) -> Text {
  suffix = if @is_break { " (break)" } else { "" }
  "{keyword} {after_nine(@start)} to {after_nine(@end)} {@title}{suffix}\n"
}

fn Model.timetable(self, who: Who) -> List<Slot> {
  @people[Int(who)].timetable(@minute()).filter(slot => slot.end > @minute())
}

fn minutes_in_words(minutes: Int) -> Text {
  if minutes == 0 { "none" } else { minutes.with_noun("minute", "minutes") }
}

// ## An employee's requests

pub fn Model.plan(edit self, who: Who, warning: Int, is_singly: Bool, slots: [Slot]) {
  minute = @minute()
  @people[Int(who)] = Person { warning, is_singly, slots: slots.filter(slot => slot.end > minute) }
  @remind(who)
}

pub fn Model.show(edit self, who: Who) {
  entries = @timetable(who).map(slot => slot.line("ENTRY")).join("")
  singly = if @people[Int(who)].is_singly { "SINGLY Notices come one at a time.\n" } else { "" }
  @remind(who, "WARNING {minutes_in_words(@people[Int(who)].warning)}\n{singly}{entries}")
}

fn Model.remind(edit self, who: Who, before_ok: Str = "") {
  reminders = @letters.filter(letter => letter.to == who).filter_map(letter => @reminder(letter))
  @say(who.name, "{reminders.join("")}{before_ok}OK")
}

fn Model.reminder(self, letter: Letter) -> Text? {
  if @is_cancelled(letter.id) {
    if not @is_expected(letter) or @is_all_over(@latest(letter)) { return none }
    return @withdrawn(letter)
  }

  if letter.span is none or letter.is_over(@minute()) or not letter.was_sent() { return none }
  "REMINDER {letter.heading()}{@explain(letter)}END {letter.id}\n"
}

const no_task = "ERR no_task No task is under way."

pub fn Model.finish(edit self, who: Who) {
  index = @people[Int(who)].task_under_way(@minute()) else return @say(who.name, no_task)
  @say(who.name, "OK {@people[Int(who)].slots[index].title}")
  @people[Int(who)].slots.remove_range(0, index + 1)
  @people[Int(who)].last_done = @now
}

pub fn Model.overrun(edit self, who: Who, until: Int) {
  index = @people[Int(who)].task_under_way(@minute()) else return @say(who.name, no_task)
  task = copy @people[Int(who)].timetable(@minute())[index]
  @say(who.name, "OK {task.title}")
  @people[Int(who)].slots[index] = Slot { ..task, end: until }
}

// Returns the numbers of what the person has been sent and hasn't confirmed.
pub fn Model.unconfirmed(self, who: Who) -> List<Int> {
  @letters.filter(letter => letter.awaits(who)).map(letter => letter.id)
}

fn Letter.awaits(self, who: Who) -> Bool { @to == who and @sent is not none and @confirmed is none }

pub fn Model.confirm(edit self, who: Who, id: Int) {
  for edit letter in @letters {
    if letter.to == who and letter.id == id { letter.confirmed = letter.sent }
  }

  @say(who.name, "OK")
}

// ## A supervisor's requests

// Returns the number, which is also the message.
pub fn Model.publish(edit self, recipients: [Who], span: Span?) -> Int {
  @last_id += 1
  for to in recipients {
    @letters.push(Letter { id: @last_id, to, published: @minute(), span })
  }

  @status(@last_id)
  @last_id
}

const no_such_notice = "ERR no_such_notice You have no open notice with that number."

pub fn Model.status(edit self, id: Int) {
  letters = @letters.filter(letter => letter.id == id)
  if letters.is_empty() { return @say("sam", no_such_notice) }
  if @is_cancelled(id) { return @say("sam", "{@withdrawn(letters[0])}OK {id}") }
  for index in 0..@letters.size {
    if @letters[index].id == id { @report(index, is_in_reply: true) }
  }

  for letter in letters {
    if letter.confirmed is none and not @is_connected(letter.to) and not @is_spared(letter) {
      @say("sam", "OFFLINE {id} {letter.to.name} is not connected")
    }
  }

  @say("sam", "OK {id}")
}

pub fn Model.confirm_replies(edit self, id: Int) {
  for edit letter in @letters {
    if letter.id == id and letter.was_in_reply { letter.confirm_report() }
  }

  @say("sam", if @letters.any(letter => letter.id == id) { "OK" } else { no_such_notice })
}

pub fn Model.confirm_named(edit self, id: Int, verdict: Verdict, names: [Who]) {
  recipients = @letters.filter(letter => letter.id == id).map(letter => letter.to)
  if recipients.is_empty() { return @say("sam", no_such_notice) }
  if not names.all(name => recipients.has(name)) {
    return @say("sam", "ERR no_such_person One of those names is not a recipient's.")
  }

  for edit letter in @letters {
    if letter.id == id and names.has(letter.to) and letter.reported == verdict {
      letter.confirm_report()
    }
  }

  @say("sam", "OK")
}

fn Letter.confirm_report(edit self) {
  @confirmed_verdict = @reported else return
  @has_differed = false
}

// ## Versions

// Replaces a change, or with no span, withdraws it. Even a refusal uses up a number.
pub fn Model.cancel(edit self, id: Int, span: Span?) -> Int {
  @last_id += 1
  letters = @letters.filter(letter => letter.id == id and letter.span is not none)
  if letters.is_empty() {
    @say("sam", no_such_notice)
  } else if @is_cancelled(id) {
    @say("sam", "ERR withdrawn That change has already been withdrawn or replaced.")
  } else if letters[0].is_over(@minute()) {
    @say("sam", "ERR past That time has already passed.")
  } else {
    for Letter { to, earlier, .. } in letters {
      @letters.push(Letter {
        id: @last_id,
        to,
        published: @minute(),
        span,
        earlier: earlier + [id],
      })
    }

    @status(@last_id)
  }

  @last_id
}

pub fn Model.last_change(self) -> Int? {
  @letters.last_where(letter => letter.span is not none)?.id
}

pub fn Model.is_cancelled(self, id: Int) -> Bool { @letters.any(letter => letter.earlier.has(id)) }

fn Model.later_versions(self, letter: Letter) -> List<Letter> {
  @letters.filter(other => other.to == letter.to and other.earlier.has(letter.id))
}

fn Model.latest(self, letter: Letter) -> Letter { @later_versions(letter).last() else letter }

fn Model.withdrawn(self, letter: Letter) -> Text {
  "WITHDRAWN {letter.id} by notice {@latest(letter).id}\n"
}

fn Model.is_expected(self, letter: Letter) -> Bool {
  letter.may_have_gone and @later_versions(letter).all(later => later.confirmed is none)
}

fn Model.cancelled_by(self, letter: Letter) -> List<Letter> {
  @letters.filter(
    other => other.to == letter.to and letter.earlier.has(other.id) and @is_expected(other)
  )
}

// The versions that a letter's notice speaks of.
fn Model.versions_in(self, letter: Letter) -> List<Letter> {
  (@cancelled_by(letter) + [letter]).filter(version => version.span is not none)
}

fn Model.earliest_start(self, letter: Letter) -> Int? {
  @versions_in(letter).filter_map(version => version.span?.start).min()
}

fn Model.is_all_over(self, letter: Letter) -> Bool {
  not letter.is_emergency() and @versions_in(letter).all(version => version.is_over(@minute()))
}

fn Model.is_spared(self, letter: Letter) -> Bool {
  not letter.is_emergency() and letter.confirmed is none and @versions_in(letter).is_empty()
}

// ## Notices

fn Letter.is_emergency(self) -> Bool { @span is none and @earlier.is_empty() }

fn Span.has(self, minute: Int) -> Bool { @start <= minute < (@end else (minute + 1)) }

fn Letter.is_over(self, minute: Int) -> Bool { @span?.end is some(end) and end <= minute }

fn Letter.was_sent(self) -> Bool { @sent is not none or @confirmed is not none }

fn Model.note_sent(edit self, index: Int) {
  warning = @people[Int(@letters[index].to)].warning
  @letters[index].sent = Sending {
    minute: @minute(),
    warning,
    start: @earliest_start(@letters[index]),
  }

  @letters[index].may_have_gone = true
}

fn Letter.heading(self, cancels: Str = "") -> Text {
  "{@id} from sam, published at {after_nine(@published)}\n{cancels}WHAT No. {@id}\n"
}

// Returns the letters that could be sent now, each with its position.
fn Model.unsent(self) -> List<(Int, Letter)> {
  var unsent = List<(Int, Letter)>()
  for index, letter in @letters {
    if letter.was_sent() or @is_cancelled(letter.id) or @is_all_over(letter) { continue }
    if @is_connected(letter.to) { unsent.push((index, letter)) }
  }

  unsent
}

fn Model.has_confirmed_later_emergency(self, letter: Letter) -> Bool {
  @letters.any(other => {
    other.to == letter.to
      and other.id > letter.id
      and other.is_emergency()
      and other.confirmed is not none
  })
}

pub fn Model.deliver_emergencies(edit self) {
  for (index, letter) in @unsent() {
    if not letter.is_emergency() or @has_confirmed_later_emergency(letter) { continue }
    @say(letter.to.name, "EMERGENCY {letter.heading()}END {letter.id}")
    @note_sent(index)
  }
}

pub fn Model.deliver_notices(edit self) {
  for (index, letter) in @unsent() {
    start = @earliest_start(letter) else continue
    if @is_held_back(letter.to, start) { continue }
    why = @reason_to_send(letter.to, start) else continue
    cancels = @cancelled_by(letter).filter_map(version => {
      "CANCELS {version.id} ({(try version.span).in_words()}) No. {version.id}\n"
    })

    heading = letter.heading(cancels.join(""))
    body = @explain(letter) + @exceptions(letter)
    @say(letter.to.name, "NOTICE {heading}{body}WHY {why}\nEND {letter.id}")
    @note_sent(index)
  }
}

fn Model.is_held_back(self, who: Who, start: Int) -> Bool {
  person = @people[Int(who)]
  can_wait = @now + 5 < (start - person.warning) * 60
  person.is_singly and can_wait and @letters.any(other => {
    other.awaits(who)
      and not other.is_emergency()
      and not @is_cancelled(other.id)
      and not @is_all_over(other)
  })
}

// Returns none if the notice should wait.
fn Model.reason_to_send(self, who: Who, start: Int) -> Text? {
  person = @people[Int(who)]
  warning_begins = (start - person.warning) * 60
  if @now > warning_begins {
    return "This comes with less warning than you asked for, so it could not wait."
  }

  breaks = @timetable(who).filter(slot => slot.is_break)
  if breaks.any(slot => slot.start <= @minute()) { return "You are on a break." }
  if breaks.any(slot => slot.start * 60 + 5 <= warning_begins) { return none }

  if person.has_just_finished(@now) or person.task_under_way(@minute()) is none {
    return "You are between tasks."
  }

  if @now + 5 < warning_begins { return none }
  "Waiting for a break would give you less warning than you asked for."
}

fn Span.in_words(self) -> Text {
  until = if @end is some(minute) { "to {after_nine(minute)}" } else { "onward" }
  "{after_nine(@start)} {until}"
}

fn Model.explain(self, letter: Letter) -> Text {
  span = letter.span else {
    return @list_minutes(letter.to, "SAME", _ => true) else "SAME You have nothing planned.\n"
  }

  changes = @list_minutes(letter.to, "CHANGES", minute => span.has(minute))
  same = @list_minutes(letter.to, "SAME", minute => not span.has(minute))
  "WHEN {span.in_words()}\n"
    + (changes else "CHANGES You have nothing planned at that time.\n")
    + (same else "SAME You have nothing planned at other times.\n")
}

// Points to the changes that have a reminder, and that cover a minute which is listed as the same.
fn Model.exceptions(self, letter: Letter) -> Text {
  var lines = List<Text>()
  for other in @letters {
    if other.to != letter.to or not (@reminder(other) else "").starts_with("REMINDER ") { continue }
    span = other.span else continue
    shared_minutes = @list_minutes(letter.to, "SAME", minute => {
      span.has(minute) and letter.span?.has(minute) != true
    })

    if shared_minutes is not none {
      lines.push("EXCEPT {other.id} ({span.in_words()}) No. {other.id}\n")
    }
  }

  more = if lines.size > 5 { "MORE Send SHOW to see your other changes.\n" } else { "" }
  lines.first_items(5).join("") + more
}

// Goes through the plan a minute at a time, and returns a line for each run of wanted minutes.
fn Model.list_minutes(self, who: Who, keyword: Str, is_wanted: fn(Int) -> Bool) -> Text? {
  var lines = ""
  for slot in @timetable(who) {
    var start = slot.start
    for minute in slot.start..=slot.end {
      if minute < slot.end and is_wanted(minute) { continue }
      if start < minute { lines.add(Slot { ..slot, start, end: minute }.line(keyword)) }
      start = minute + 1
    }
  }

  if lines.is_empty() { none } else { lines }
}

// ## Reports

pub fn Model.deliver_news(edit self) {
  for index in 0..@letters.size {
    if @is_cancelled(@letters[index].id) or @is_spared(@letters[index]) { continue }
    earlier = @letters[index].reported else @letters[index].confirmed_verdict
    (verdict, _) = @judge(@letters[index])
    was_and_is_well = earlier is :waiting | :told and verdict is :waiting | :told
    if verdict != @letters[index].confirmed_verdict { @letters[index].has_differed = true }
    may_be_back = @letters[index].reported is none and @letters[index].has_differed
    if @is_sam_connected and (verdict != earlier or may_be_back) and not was_and_is_well {
      @report(index, is_in_reply: false)
    }
  }
}

fn Model.report(edit self, index: Int, is_in_reply: Bool) {
  letter = copy @letters[index]
  if @is_spared(letter) {
    return @say("sam", "SPARED {letter.id} {letter.to.name} was never sent it")
  }

  (verdict, detail) = @judge(letter)
  @say("sam", "{verdict.name.upper_ascii()} {letter.id} {letter.to.name} {detail}")
  @letters[index].reported = verdict
  @letters[index].was_in_reply = is_in_reply
}

// Everything happens a little after the start of its minute, so 09:10 is too late for ten minutes'
// warning of 09:20.
fn Model.judge(self, letter: Letter) -> (Verdict, Text) {
  if letter.confirmed is some(Sending { minute, warning, start }) {
    got_it = "got it at {after_nine(minute)}"
    if start is some(first) and minute >= first - warning {
      return (:told_short, "{got_it} {shortfall(warning, first - minute)}")
    }

    return (:told, got_it)
  }

  if @is_all_over(letter) { return (:missed, "never confirmed it, and it is now over") }
  if @earliest_start(letter) is some(start) {
    warning = @people[Int(letter.to)].warning
    if letter.published >= start - warning {
      return (:short, "gets short notice {shortfall(warning, start - letter.published)}")
    }

    if @minute() < start - warning {
      due = @due_minute(letter.to, last: start - warning - 1)
      return (:waiting, "should get it at {after_nine(due)}")
    }
  }

  (:unconfirmed, "should have it by now, and has not confirmed it")
}

// The model doesn't know the seconds, so it writes N.
fn shortfall(asked: Int, minutes_begun: Int) -> Text {
  whole = if minutes_begun > 1 { "{minutes_in_words(minutes_begun - 1)} " } else { "" }
  given = if minutes_begun > 0 { "{whole}N seconds" } else { "none" }
  "(asked for {minutes_in_words(asked)}, given {given})"
}

// The first break, or else the first gap between tasks, or else the last minute that's in time.
fn Model.due_minute(self, who: Who, last: Int) -> Int {
  slots = @timetable(who)
  for minute in @minute()..=last {
    if slots.any(slot => slot.is_break and slot.start <= minute) { return minute }
  }

  if @people[Int(who)].has_just_finished(@now) { return @minute() }
  task = slots.first_where(slot => slot.start <= @minute())
  min(task?.end else @minute(), last)
}
