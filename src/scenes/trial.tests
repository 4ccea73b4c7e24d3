// Plays the same steps on the real broker and on the model, and compares every line that they send.
import server/scenarios { close, wait, write_bytes }
import ../model { after_nine, Model, Slot, Span, Verdict, Who }
import ./draws { Few, Recipients }
import ./steps { restart, skip_to, token, with_server }

pub type Ahead = Int where -1 <= it <= 12

// A plan, with its times counted from when it's sent.
pub data Sketch { warning: Few, is_singly: Bool, begun_ago: Few, parts: [Part; 5] }

pub data Part { is_break: Bool, has_gap_before: Bool, extra_length: Few }

pub type Step =
  | change(Recipients, Ahead, extra_length: Few?)
  | done(Who)
  | overrun(Who, Few)
  | plan(Who, Sketch)
  | show(Who)
  | got(Who)
  | got_last(Who)
  | emergency(Recipients)
  | leave(Who)
  | power_cut
  | status(numbers_ago: Few)
  | acknowledge(numbers_ago: Few)
  | acknowledge_named(numbers_ago: Few, verdicts: [Verdict; 3], Recipients)
  | sam_leaves
  | withdraw(numbers_before_last_change: Few)
  | replace(numbers_before_last_change: Few, Ahead, extra_length: Few?)
  | restart

// The real broker and the model, side by side.
type Trial { model: Model = Model(), heard: Map<Text, Text> = Map() }

fn Sketch.slots(self, who: Who, minute: Int) -> List<Slot> {
  var slots = List<Slot>(), end = minute - @begun_ago
  for index, part in @parts {
    start = if part.has_gap_before { end + 1 } else { end }
    end = start + 1 + part.extra_length
    slots.push(Slot { is_break: part.is_break, start, end, title: "{who.name}'s no. {index % 3}" })
  }

  slots
}

// Returns a period that isn't over, and how it's typed.
fn draw_period(minute: Int, ahead: Ahead, extra_length: Few?) -> (Span, Text) {
  first = minute + ahead
  end = extra_length.map(extra => max(first, minute) + 1 + extra)
  until = end.map(last => "..{after_nine(last)}") else ""
  (Span { start: first, end }, "{after_nine(first)}{until}")
}

fn Trial.write(edit self, name: Str, text: Str, limit: Duration) {
  @heard.get_or_insert(name, "").add(write_bytes(name, text, limit).bytes().utf8_lossy())
}

fn Trial.ask(edit self, name: Str, line: Str) { @write(name, "{line}\n", 1s) }

fn Trial.skip_to(edit self, minute: Int, second: Int) {
  @model.now = minute * 60 + second
  skip_to("{after_nine(minute)}:{second.zero_pad(2)}")
}

// Expects everyone to have been sent just what the model says.
fn Trial.compare(edit self) {
  for who in Who.all {
    if @model.is_connected(who) { @write(who.name, "", 1ms) }
  }

  if @model.is_sam_connected { @write("sam", "", 1ms) }
  for name in ["ann", "bo"] {
    expect (@heard.swap_remove(name) else "") == @model.take_output(name)
  }

  expect sort_news(hide_seconds(@heard.swap_remove("sam") else ""))
    == sort_news(@model.take_output("sam"))
}

// Sorts the reports that follow the last reply by their numbers. The broker may be partway through
// a look for news when something changes, and then the lower numbers come with its next look.
fn sort_news(text: Str) -> Text {
  lines = text.lines()
  last_reply = lines.find_last_where(line => line.cut(' ').0 is "OK" | "ERR")
  news_starts = last_reply.map(index => index + 1) else 0
  news = lines[news_starts..].sorted_by(line => line.words().get(1)?.to_int() else 0)
  (lines[..news_starts] + news).join("\n")
}

// Turns "given 39 seconds)" into "given N seconds)".
fn hide_seconds(text: Str) -> Text {
  var hidden = copy text
  for seconds in 35..=40 {
    hidden = hidden.replace(" {seconds} seconds)", " N seconds)")
  }

  hidden
}

fn Trial.connect_sam(edit self) {
  if @model.is_sam_connected { return }
  @model.connect_sam()
  @ask("sam", "HELLO {token("sam")}")
}

fn Trial.disconnect_sam(edit self) {
  if not @model.is_sam_connected { return }
  @model.disconnect_sam()
  close("sam")
}

fn Trial.connect(edit self, who: Who) {
  if @model.is_connected(who) { return }
  @model.connect(who)
  @ask(who.name, "HELLO {token(who.name)}")
}

fn Trial.disconnect(edit self, who: Who) {
  if not @model.is_connected(who) { return }
  @model.disconnect(who)
  close(who.name)
}

fn Trial.confirm(edit self, who: Who, id: Int) {
  @model.confirm(who, id)
  @ask(who.name, "GOT {id}")
  @model.deliver_notices()

  // That may change a later version's report, so Sam is given time to hear of it.
  if @model.is_cancelled(id) {
    wait(1100ms)
    @model.deliver_news()
  }
}

fn Trial.take_step(edit self, step: Step) {
  minute = @model.minute()
  if step is :done(who) | :overrun(who, _) | :plan(who, _) | :show(who) { @connect(who) }
  if step is :change(_, _, _)
      | :withdraw(_)
      | :replace(_, _, _)
      | :emergency(_)
      | :status(_)
      | :acknowledge(_)
      | :acknowledge_named(_, _, _) {
    @connect_sam()
  }

  match step {
    :change(recipients, ahead, extra_length) => {
      (span, typed) = draw_period(minute, ahead, extra_length)
      id = @model.publish(recipients.list(), span)
      @ask("sam", "CHANGE {recipients.word()} {typed} No. {id}")
    }
    :withdraw(numbers_before) => {
      id = (@model.last_change() else 0) - numbers_before
      new_id = @model.cancel(id, none)
      @ask("sam", "WITHDRAW {id} No. {new_id}")
    }
    :replace(numbers_before, ahead, extra_length) => {
      (span, typed) = draw_period(minute, ahead, extra_length)
      id = (@model.last_change() else 0) - numbers_before
      new_id = @model.cancel(id, span)
      @ask("sam", "REPLACE {id} {typed} No. {new_id}")
    }
    :done(who) => {
      @model.finish(who)
      @ask(who.name, "DONE")
    }
    :overrun(who, extra) => {
      @model.overrun(who, minute + 1 + extra)
      @ask(who.name, "OVERRUN {after_nine(minute + 1 + extra)}")
    }
    :plan(who, sketch) => {
      slots = sketch.slots(who, minute)
      @model.plan(who, sketch.warning, sketch.is_singly, slots)
      entries = slots.map(slot => {
        kind = if slot.is_break { "break" } else { "task" }
        " | {kind} {after_nine(slot.start)}..{after_nine(slot.end)} {slot.title}"
      })

      singly = if sketch.is_singly { " singly" } else { "" }
      @ask(who.name, "PLAN {sketch.warning}m{singly}{entries.join("")}")
    }
    :show(who) => {
      @model.show(who)
      @ask(who.name, "SHOW")
    }
    :got(who) | :got_last(who) if not @model.is_connected(who) => @connect(who)
    :got(who) => for id in @model.unconfirmed(who) { @confirm(who, id) }
    :got_last(who) => if @model.unconfirmed(who).last() is some(id) { @confirm(who, id) }
    :emergency(recipients) => {
      id = @model.publish(recipients.list(), none)
      @ask("sam", "EMERGENCY_TO {recipients.word()} No. {id}")
      @model.deliver_emergencies()
      @compare()  // No time is allowed for these.
    }
    :status(numbers_ago) => {
      id = @model.last_id - numbers_ago
      @model.status(id)
      @ask("sam", "STATUS {id}")
    }
    :acknowledge(numbers_ago) => {
      id = @model.last_id - numbers_ago
      @model.acknowledge(id)
      @ask("sam", "GOT {id}")
    }
    :acknowledge_named(numbers_ago, verdicts, recipients) => {
      id = @model.last_id - numbers_ago
      names = recipients.list().map(who => who.name).join(",")
      for verdict in verdicts {
        @model.acknowledge_named(id, verdict, recipients.list())
        @ask("sam", "GOT {id} {verdict.name.upper_ascii()} {names}")
      }
    }
    :sam_leaves => @disconnect_sam()
    :leave(who) => @disconnect(who)
    :power_cut | :restart => {
      restart(if step is :power_cut { :power_cut } else { :shutdown })
      if step is :power_cut { @model.crash() }
      @model.restart()
      @disconnect_sam()
      @connect_sam()
      for who in Who.all {
        @disconnect(who)
        @connect(who)
      }
    }
  }
}

// Ann and Bo send their plans, and then a step is taken 20 seconds into each minute.
pub fn run_trial(anns: Sketch, bos: Sketch, steps: [Step]) {
  with_server(() => {
    var trial = Trial {}
    trial.skip_to(4, 20)
    trial.take_step(:plan(:ann, anns))
    trial.take_step(:plan(:bo, bos))
    for index, step in steps {
      // Breaks and warnings begin on the minute, and a notice's last chance is at 55 seconds.
      for second in [0, 20, 53, 55] {
        trial.skip_to(5 + index, second)
        if second == 20 {
          trial.take_step(step)
          wait(2s)  // for a new connection's first request
        }

        wait(1100ms)
        trial.model.deliver_notices()
        trial.model.deliver_news()
        trial.compare()
      }
    }
  })
}
