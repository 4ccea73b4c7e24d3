// Plays the same steps on the real broker and on the model, and compares every line that they send.
import server/scenarios { close, wait, write_bytes }
import ../model { after_nine, Model, Slot, Span, Verdict, Who }
import ./draws { Few, Recipients }
import ./steps { restart, skip_to, Stop, token, with_server }

// ## What a trial is made of

pub type Ahead = Int where -1 <= it <= 12

// A plan, with its times counted from when it's sent.
pub data Sketch { warning: Few, is_singly: Bool, begun_ago: Few, parts: [Part; 5] }

pub data Part { is_break: Bool, has_gap_before: Bool, extra_length: Few }

pub type Step =
  | change(Recipients, Ahead, extra_length: Few?)
  | done(Who)
  | overrun(Who, Few)
  | plan(Who, Sketch)
  | show(Who)
  | got(Who)
  | got_last(Who)
  | emergency(Recipients)
  | leave(Who)
  | power_cut
  | status(numbers_ago: Few)
  | confirm_replies(numbers_ago: Few)
  | confirm_named(numbers_ago: Few, verdicts: [Verdict; 3], Recipients)
  | sam_leaves
  | withdraw(numbers_before_last_change: Few)
  | replace(numbers_before_last_change: Few, Ahead, extra_length: Few?)
  | restart

fn Sketch.slots(self, who: Who, minute: Int) -> List<Slot> {
  var slots = List<Slot>(), end = minute - @begun_ago
  for index, part in @parts {
    start = if part.has_gap_before { end + 1 } else { end }
    end = start + 1 + part.extra_length
    slots.push(Slot { is_break: part.is_break, start, end, title: "{who.name}'s no. {index % 3}" })
  }

  slots
}

// Returns a period that isn't over, and how it's typed.
fn draw_period(minute: Int, ahead: Ahead, extra_length: Few?) -> (Span, Text) {
  first = minute + ahead
  end = extra_length.map(extra => max(first, minute) + 1 + extra)
  until = end.map(last => "..{after_nine(last)}") else ""
  (Span { start: first, end }, "{after_nine(first)}{until}")
}

// ## The two side by side

// The real broker and the model, side by side.
type Trial { model: Model = Model(), heard: Map<Text, Text> = Map() }

fn Trial.write(edit self, name: Str, text: Str, limit: Duration) {
  @heard.get_or_insert(name, "").add(write_bytes(name, text, limit).bytes().utf8_lossy())
}

fn Trial.ask(edit self, name: Str, line: Str) { @write(name, "{line}\n", 1s) }

fn Trial.skip_to(edit self, minute: Int, second: Int) {
  @model.now = minute * 60 + second
  skip_to("{after_nine(minute)}:{second.zero_pad(2)}")
}

// Sorts the reports that follow the last reply by their numbers. The broker may be partway through
// a look for news when something changes, and then the lower numbers come with its next look.
fn sort_news(text: Str) -> Text {
  lines = text.lines()
  last_reply = lines.find_last_where(line => line.cut(' ').0 is "OK" | "ERR")
  news_starts = last_reply.map(index => index + 1) else 0
  news = lines[news_starts..].sorted_by(line => line.words().get(1)?.to_int() else 0)
  (lines[..news_starts] + news).join("\n")
}

// Turns "given 39 seconds)" into "given N seconds)".
fn hide_seconds(text: Str) -> Text {
  var hidden = copy text
  for seconds in 35..=40 {
    hidden = hidden.replace(" {seconds} seconds)", " N seconds)")
  }

  hidden
}

// Expects everyone to have been sent just what the model says.
fn Trial.compare(edit self) {
  for who in Who.all {
    if @model.is_connected(who) { @write(who.name, "", 1ms) }
  }

  if @model.is_sam_connected { @write("sam", "", 1ms) }
  for name in ["ann", "bo"] {
    expect (@heard.swap_remove(name) else "") == @model.take_output(name)
  }

  expect sort_news(hide_seconds(@heard.swap_remove("sam") else ""))
    == sort_news(@model.take_output("sam"))
}

// ## Connections

fn Trial.connect_sam(edit self) {
  if @model.is_sam_connected { return }
  @model.connect_sam()
  @ask("sam", "HELLO {token("sam")}")
}

fn Trial.disconnect_sam(edit self) {
  if not @model.is_sam_connected { return }
  @model.disconnect_sam()
  close("sam")
}

fn Trial.connect(edit self, who: Who) {
  if @model.is_connected(who) { return }
  @model.connect(who)
  @ask(who.name, "HELLO {token(who.name)}")
}

fn Trial.disconnect(edit self, who: Who) {
  if not @model.is_connected(who) { return }
  @model.disconnect(who)
  close(who.name)
}

fn Trial.restart(edit self, how: Stop) {
  restart(how)
  if how is not :shutdown { @model.crash() }
  @model.restart()
  @disconnect_sam()
  @connect_sam()
  for who in Who.all {
    @disconnect(who)
    @connect(who)
  }
}

// ## An employee's requests

fn Trial.plan(edit self, who: Who, sketch: Sketch) {
  @connect(who)
  slots = sketch.slots(who, @model.minute())
  @model.plan(who, sketch.warning, sketch.is_singly, slots)
  entries = slots.map(slot => {
    kind = if slot.is_break { "break" } else { "task" }
    " | {kind} {after_nine(slot.start)}..{after_nine(slot.end)} {slot.title}"
  })

  singly = if sketch.is_singly { " singly" } else { "" }
  @ask(who.name, "PLAN {sketch.warning}m{singly}{entries.join("")}")
}

fn Trial.finish(edit self, who: Who) {
  @connect(who)
  @model.finish(who)
  @ask(who.name, "DONE")
}

fn Trial.overrun(edit self, who: Who, extra: Few) {
  @connect(who)
  until = @model.minute() + 1 + extra
  @model.overrun(who, until)
  @ask(who.name, "OVERRUN {after_nine(until)}")
}

fn Trial.show(edit self, who: Who) {
  @connect(who)
  @model.show(who)
  @ask(who.name, "SHOW")
}

fn Trial.confirm(edit self, who: Who, id: Int) {
  @model.confirm(who, id)
  @ask(who.name, "GOT {id}")
  @model.deliver_notices()

  // That may change a later version's report, so Sam is given time to hear of it.
  if @model.is_cancelled(id) {
    wait(1100ms)
    @model.deliver_news()
  }
}

// ## A supervisor's requests

fn Trial.change(edit self, recipients: Recipients, ahead: Ahead, extra_length: Few?) {
  @connect_sam()
  (span, typed) = draw_period(@model.minute(), ahead, extra_length)
  id = @model.publish(recipients.list(), span)
  @ask("sam", "CHANGE {recipients.word()} {typed} No. {id}")
}

fn Trial.withdraw(edit self, id: Int) {
  @connect_sam()
  new_id = @model.cancel(id, none)
  @ask("sam", "WITHDRAW {id} No. {new_id}")
}

fn Trial.replace(edit self, id: Int, ahead: Ahead, extra_length: Few?) {
  @connect_sam()
  (span, typed) = draw_period(@model.minute(), ahead, extra_length)
  new_id = @model.cancel(id, span)
  @ask("sam", "REPLACE {id} {typed} No. {new_id}")
}

fn Trial.emergency(edit self, recipients: Recipients) {
  @connect_sam()
  id = @model.publish(recipients.list(), none)
  @ask("sam", "EMERGENCY_TO {recipients.word()} No. {id}")
  @model.deliver_emergencies()
  @compare()  // No time is allowed for these.
}

fn Trial.status(edit self, id: Int) {
  @connect_sam()
  @model.status(id)
  @ask("sam", "STATUS {id}")
}

fn Trial.confirm_replies(edit self, id: Int) {
  @connect_sam()
  @model.confirm_replies(id)
  @ask("sam", "GOT {id}")
}

fn Trial.confirm_named(edit self, id: Int, verdicts: [Verdict], recipients: Recipients) {
  @connect_sam()
  names = recipients.list().map(who => who.name).join(",")
  for verdict in verdicts {
    @model.confirm_named(id, verdict, recipients.list())
    @ask("sam", "GOT {id} {verdict.name.upper_ascii()} {names}")
  }
}

// ## Running a trial

fn Trial.take_step(edit self, step: Step) {
  last_id = @model.last_id
  last_change = @model.last_change() else 0
  match step {
    :plan(who, sketch) => @plan(who, sketch)
    :done(who) => @finish(who)
    :overrun(who, extra) => @overrun(who, extra)
    :show(who) => @show(who)
    :got(who) | :got_last(who) if not @model.is_connected(who) => @connect(who)
    :got(who) => for id in @model.unconfirmed(who) { @confirm(who, id) }
    :got_last(who) => if @model.unconfirmed(who).last() is some(id) { @confirm(who, id) }
    :change(recipients, ahead, extra_length) => @change(recipients, ahead, extra_length)
    :withdraw(before) => @withdraw(last_change - before)
    :replace(before, ahead, extra_length) => @replace(last_change - before, ahead, extra_length)
    :emergency(recipients) => @emergency(recipients)
    :status(ago) => @status(last_id - ago)
    :confirm_replies(ago) => @confirm_replies(last_id - ago)
    :confirm_named(ago, verdicts, recipients) => @confirm_named(last_id - ago, verdicts, recipients)
    :leave(who) => @disconnect(who)
    :sam_leaves => @disconnect_sam()
    :restart => @restart(:shutdown)
    :power_cut => @restart(:power_cut)
  }
}

// Ann and Bo send their plans, and then a step is taken 20 seconds into each minute.
pub fn run_trial(anns: Sketch, bos: Sketch, steps: [Step]) {
  with_server(() => {
    var trial = Trial {}
    trial.skip_to(4, 20)
    trial.take_step(:plan(:ann, anns))
    trial.take_step(:plan(:bo, bos))
    for index, step in steps {
      // Breaks and warnings begin on the minute, and a notice's last chance is at 55 seconds.
      for second in [0, 20, 53, 55] {
        trial.skip_to(5 + index, second)
        if second == 20 {
          trial.take_step(step)
          wait(2s)  // for a new connection's first request
        }

        wait(1100ms)
        trial.model.deliver_notices()
        trial.model.deliver_news()
        trial.compare()
      }
    }
  })
}
