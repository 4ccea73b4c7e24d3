// The lines that the broker sends. Each begins with a keyword for programs, and goes on in plain,
// literal words for people.
import ./announcement { Announcement, Id, Message, Period }
import ./impact { Impact }
import ./plan { Entry, Plan }
import ./refusal { Refusal }
import ./state { Notice, Report, State }
import ./timing { Outlook }
import ./wall_clock { WallClock }

pub fn refusal(reason: Refusal) -> Text { "ERR {reason.code()} {reason.explanation}\n" }

pub fn withdrawn(id: Id, latest: Id) -> Text { "WITHDRAWN {id} by notice {latest}\n" }

// ## For employees

pub const max_exceptions = 5

pub const too_many_connections = "BYE You have too many connections open.\n"

pub fn timetable(plan: Plan, clock: WallClock) -> Text {
  singly = if plan.is_singly { "SINGLY Notices come one at a time.\n" } else { "" }
  entries = list("ENTRY", plan.remaining(clock.now), clock) else ""
  "WARNING {length(plan.warning)}\n{singly}{entries}"
}

pub fn emergency(id: Id, announcement: Announcement, clock: WallClock) -> Text {
  "EMERGENCY {id} {heading(announcement, clock)}WHAT {announcement.message}\nEND {id}\n"
}

// `exceptions` are the other changes to what it lists as the same, and `why` is from `why_now`.
pub fn notice(
  to_send: Notice,
  impact: Impact,
  exceptions: [Id],
  why: Str,
  state: State,
  clock: WallClock,
) -> Text {
  Notice { id, announcement, cancels, .. } = to_send
  more = if exceptions.size > max_exceptions {
    "MORE Send SHOW to see your other changes.\n"
  } else {
    ""
  }

  "NOTICE {id} {heading(announcement, clock)}"
    + mention("CANCELS", cancels, state, clock)
    + explain(announcement, impact, clock)
    + mention("EXCEPT", exceptions.first_items(max_exceptions), state, clock)
    + more
    + "WHY {why}\nEND {id}\n"
}

// Returns a line for each of these changes.
fn mention(keyword: Str, ids: [Id], state: State, clock: WallClock) -> Text {
  lines = ids.map(id => {
    change = state.announcement(id)
    :change(period) = change.subject else panic("only a change is cancelled or is an exception")
    "{keyword} {id} ({describe_period(period, clock)}) {change.message}\n"
  })

  lines.join("")
}

// A notice that the person has already had, set against their plan as it is now.
pub fn reminder(id: Id, change: Announcement, plan: Plan, clock: WallClock) -> Text {
  impact = Impact.of(plan, change.subject, clock.now)
  "REMINDER {id} {heading(change, clock)}{explain(change, impact, clock)}END {id}\n"
}

fn explain(announcement: Announcement, impact: Impact, clock: WallClock) -> Text {
  what = "WHAT {announcement.message}\n"
  same = list("SAME", impact.same, clock)
  :change(period) =
    announcement.subject else return what + (same else "SAME You have nothing planned.\n")
  changes = list("CHANGES", impact.changed, clock)
  "{what}WHEN {describe_period(period, clock)}\n"
    + (changes else "CHANGES You have nothing planned at that time.\n")
    + (same else "SAME You have nothing planned at other times.\n")
}

// Returns a line for each entry, or none if there are no entries.
fn list(keyword: Str, entries: [Entry], clock: WallClock) -> Text? {
  if entries.is_empty() { return none }
  entries.map(entry => "{keyword} {describe(entry, clock)}\n").join("")
}

fn heading(announcement: Announcement, clock: WallClock) -> Text {
  "from {announcement.author}, published at {clock.show_minute(announcement.published)}\n"
}

// `effect` is the time that the person's warning counts back from.
pub fn why_now(outlook: Outlook, effect: Moment) -> Str {
  choice = outlook.choose(effect)
  if effect - choice.at < outlook.warning {
    return "This comes with less warning than you asked for, so it could not wait."
  }

  match choice.occasion {
    :preferred_break => "You are on a break."
    :between_tasks => "You are between tasks."
    :during_task => "Waiting for a break would give you less warning than you asked for."
  }
}

fn describe_period(period: Period, clock: WallClock) -> Text {
  end = period.end else return "{clock.show(period.start)} onward"
  "{clock.show(period.start)} to {clock.show(end)}"
}

fn describe(entry: Entry, clock: WallClock) -> Text {
  suffix = if entry.kind is :preferred_break { " (break)" } else { "" }
  "{clock.show(entry.start)} to {clock.show(entry.end)} {entry.title}{suffix}"
}

// ## For supervisors

pub fn reports(id: Id, to_tell: [Report], state: State, clock: WallClock) -> Text {
  announcement = state.announcement(id)
  to_tell.map(each => report(id, announcement, each, state.plan_of(each.name), clock)).join("")
}

// A report has only times, and nothing of what's in the person's plan.
fn report(
  id: Id,
  announcement: Announcement,
  report: Report,
  plan: Plan,
  clock: WallClock,
) -> Text {
  detail = match (report.standing, report.span, report.delivery.receipt) {
    (:waiting, some(span), _) => {
      choice = Outlook(plan, clock.now).choose(span.start)
      "should get it at {clock.show_minute(choice.at)}"
    }
    (:short, some(span), _) =>
      "gets short notice {compare(plan.warning, span.start - announcement.published)}"
    (:told, _, some(got)) => "got it at {clock.show_minute(got.sent)}"
    (:told_short, some(span), some(got)) =>
      "got it at {clock.show_minute(got.sent)} {compare(got.warning, span.start - got.sent)}"
    (:unconfirmed, _, _) => "should have it by now, and has not confirmed it"
    (:missed, _, _) => "never confirmed it, and it is now over"
    (:spared, _, _) => "was never sent it"
    (:waiting | :short | :told | :told_short, _, _) =>
      panic("the standing doesn't fit its delivery")
  }

  "{report.standing.keyword()} {id} {report.name} {detail}\n"
}

pub fn offline(id: Id, name: Str) -> Text { "OFFLINE {id} {name} is not connected\n" }

// How an emergency differed from what was typed. `altered` is the message as it went out, and
// `strangers` has commas between its names.
pub fn slips(id: Id, altered: Message?, strangers: Text?) -> Text {
  var lines = altered.map(message => "ALTERED {id} {message}\n") else ""
  names = strangers else return lines
  for name in names.split(',') {
    lines.add("UNKNOWN {id} \"{name}\" is not an employee, and was not told\n")
  }

  lines
}

pub fn unsaved(id: Id) -> Text {
  "UNSAVED {id} has gone out, but is not saved yet, so nobody can confirm it\n"
}

// ## Lengths of time

fn compare(asked: Duration, given: Duration) -> Text {
  "(asked for {length(asked)}, given {length(given)})"
}

// Leaves out any fraction of a second. A warning that comes after the change is "none".
fn length(duration: Duration) -> Text {
  seconds = duration.seconds()
  units = [(seconds / 3600, "hour"), (seconds / 60 % 60, "minute"), (seconds % 60, "second")]
  var words = List<Text>()
  for (count, unit) in units {
    if count > 0 { words.push(count.with_noun(unit, "{unit}s")) }
  }

  if words.is_empty() { "none" } else { words.join(" ") }
}

test length {
  -90s  => "none"
  0s    => "none"
  30m   => "30 minutes"
  3661s => "1 hour 1 minute 1 second"
  48h   => "48 hours"
}
