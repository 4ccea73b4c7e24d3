// Serves an employee who has signed in: answers their requests, and sends each notice when it's
// due.
import queue
import tasks
import server/listener { Connection, EndReason }
import server/rules
import ./announcement { Id, Period, Receipt, Span }
import ./backlog { Backlog, Scope }
import ./emergencies { Emergencies }
import ./impact { Impact }
import ./plan { Entry, Plan, Title }
import ./presence { Presence }
import ./protocol
import ./pulse
import ./refusal { Refusal }
import ./sendings { Sendings }
import ./state { database, Inbox, Notice, State }
import ./talk
import ./timing { Outlook }
import ./wall_clock { WallClock }
import ./wording
import ./workplace { Workplace }

// How long notices wait for a new connection's first request, which may be the day's plan. It can
// take a second more to notice that this is up.
const time_to_send_plan = 2s

// How often a connection checks for notices that can't wait, while it's held up by the disk or by a
// slow reader.
const urgent_check_interval = 500ms

type Session {
  name: Text,
  silent_since: Moment?,           // when the person signed in, if they have sent nothing since
  sent: Map<Id, Receipt> = Map(),  // what this connection has sent
  // No emergency up to this number is sent. It starts at the last that the person has confirmed,
  // and rises with each that this connection sends.
  emergency_cutoff: Id,
  // What `Emergencies.last_raised` was when this connection last checked. It limits nothing, and
  // only shows when to check again.
  last_raised_seen: Id? = none,
}
  claim every method { @emergency_cutoff >= old @emergency_cutoff }

// Any reminders come before the text.
data Reply { text: Text, has_reminders: Bool = false }

// A refused request leaves the connection open, so that a slip of the hand doesn't cut someone off
// from emergency messages.
pub fn serve(edit connection: Connection, name: Str, workplace: Workplace) {
  // An employee's connection reads and edits nobody's plan but theirs, and confirms for nobody
  // else.
  claim before State.plan_of(_, owner) { owner == name }
  claim before State.set_plan(_, owner, _, _) { owner == name }
  claim before State.confirm_delivery(_, _, recipient, _, _) { recipient == name }
  claim before Sendings.note(_, recipient) { recipient == name }
  claim never uses State.warning_of
  claim never uses State.names_with_plans
  claim never uses State.remove_plan

  // It's sent no emergency from before the last that the person had confirmed when they signed in.
  claim State.last_confirmed_emergency.calls.size <= 1
  claim before wording.emergency(id, _, _) {
    last State.last_confirmed_emergency(_, owner) returned confirmed
      and owner == name
      and id > (confirmed else 0)
  }

  _visit = Presence.arrive(name) else return connection.send(wording.too_many_connections)
  emergency_cutoff = database.state().last_confirmed_emergency(name) else 0
  var session = Session { name, silent_since: Clock.now(), emergency_cutoff }
  loop {
    invariant session.emergency_cutoff >= emergency_cutoff

    line = session.deliver_then_wait(edit connection, workplace) else continue
    session.silent_since = none
    session.forget_expired()
    reply = session.answer(edit connection, line, workplace)
    if reply.has_reminders { session.send_reminders(edit connection, workplace) }
    connection.send(reply.text)
  }
}

fn Session.forget_expired(edit self) {
  state = database.state()
  @sent.retain((id, _) => state.has_announcement(id) or Emergencies.is_unsaved(id))
}

// A request may wait a long time for the disk, so what can't wait is sent in the meantime.
fn Session.answer(
  edit self,
  edit connection: Connection,
  line: [u8],
  workplace: Workplace,
) -> Reply {
  asker = copy self
  clock = workplace.clock()
  (reply, _) = queue.Queue<Reply>.new(1).with_handle(
    replies => tasks.all(
      () => @relay_urgent(edit connection, workplace, () => queue.pop(replies)),
      () => queue.put(replies, talk.attempt(() => asker.respond(line, clock)) catch reason {
        Reply { text: wording.refusal(reason) }
      }),
    )
  )
  reply
}

// ## Sending notices and emergencies

// Runs until the reply is ready, and returns it.
fn Session.relay_urgent(
  edit self,
  edit connection: Connection,
  workplace: Workplace,
  wait_for_reply: fn() -> tasks.Next<Reply>,
) -> Reply {
  var last_check = Clock.now()
  while tasks.may_wait() {
    invariant @emergency_cutoff >= old @emergency_cutoff

    (next, _) = tasks.race(
      wait_for_reply,
      () => pulse.key.wait_until(
        forever,
        () => @has_new_emergency() or is_urgent_check_due(last_check),
      ),
    )
    if next is :ok(reply) { return reply }
    last_check = Clock.now()
    @send_urgent(edit connection, workplace)
  }

  fail EndReason.aborted
}

// Sends what can't wait for the end of a request or a backlog.
fn Session.send_urgent(edit self, edit connection: Connection, workplace: Workplace) {
  @send_emergencies(edit connection, workplace.clock())
  inbox = database.state().inbox(@name)
  _ = @deliver(edit connection, inbox, workplace.clock(), :urgent)
}

fn is_urgent_check_due(last_check: Moment) -> Bool {
  not last_check.is_within_last(urgent_check_interval, Clock.now())
}

fn Session.has_new_emergency(self) -> Bool { Emergencies.last_raised() != @last_raised_seen }

// A later emergency may correct an earlier one, so none is ever sent after a later one, or to a
// connection that signed in after a later one was confirmed.
fn Session.send_emergencies(edit self, edit connection: Connection, clock: WallClock) {
  @last_raised_seen = Emergencies.last_raised()
  for (id, emergency) in emergencies.owed_to(@name) {
    invariant @emergency_cutoff >= old @emergency_cutoff

    if id <= @emergency_cutoff or emergency.lapses() <= clock.now { continue }
    text = wording.emergency(id, emergency, clock)
    @send_with_receipt(edit connection, id, text, warning: 0s, span: none)
    @emergency_cutoff = id
  }
}

// Returns the next line, or none as soon as another notice may be due.
fn Session.deliver_then_wait(
  edit self,
  edit connection: Connection,
  workplace: Workplace,
) -> List<u8>? {
  @send_emergencies(edit connection, workplace.clock())
  inbox = database.state().inbox(@name)
  clock = workplace.clock()
  wait_ends = @end_of_wait_for_plan(clock.now)
  scope: Scope = if wait_ends is none { :all_due } else { :last_chance }
  next_notice = @deliver(edit connection, inbox, clock, scope)
  if is_urgent_check_due(clock.now) { @send_urgent(edit connection, workplace) }
  next_due = wait_ends else next_notice
  news = database.watch(state => state.inbox(@name) != inbox) catch _ { fail EndReason.aborted }

  connection.mark_idle()
  connection.read_line_or(protocol.max_line_size, pulse.key, () => {
    @has_new_emergency() or news.is_due() or (next_due is some(moment) and moment <= Clock.now())
  })
}

// Returns none unless this is a new connection whose first request may still be on its way.
fn Session.end_of_wait_for_plan(self, now: Moment) -> Moment? {
  since = try @silent_since
  if since <= now < since + time_to_send_plan { since + time_to_send_plan } else { none }
}

// What the notices of one backlog are written from. It's all as it was when the backlog began.
data Snapshot {
  state: read State,
  plan: read Plan,
  outlook: Outlook,
  clock: WallClock,
  changes: List<(Id, Period)>,  // those that might be a notice's exceptions
}

// Sends the notices that are due, and returns when to look again.
fn Session.deliver(
  edit self,
  edit connection: Connection,
  inbox: Inbox,
  clock: WallClock,
  scope: Scope,
) -> Moment? {
  claim before wording.notice(to_send, _, _, _, _, _) {
    last State.is_cancelled(_, to_send.id) returned false and Sendings.note(to_send.id, _) called
  }

  state = sendings.settled_state()
  unsent =
    inbox.owed.filter(id => not @sent.has(id)).filter_map(id => state.notice(id, @name, clock.now))
  var backlog = Backlog(unsent, inbox.plan, @end_of_hold(state, inbox, clock.now), scope, clock.now)
  if not backlog.skip_to_due() { return backlog.next_due }

  changes = state.changes_for(@name, clock.now)
  snapshot = Snapshot { state, plan: inbox.plan, outlook: backlog.outlook, clock, changes }
  while backlog.next() is some((notice, span)) {
    // A slow reader may take a long time over the rest, so start again with the emergency.
    if @has_new_emergency() { return clock.now }

    // It may have been cancelled while a slow reader took the last one.
    if database.state().is_cancelled(notice.id) { continue }
    @send_notice(edit connection, notice, span, snapshot)
    backlog.hold_behind(span)

    // By now the break may be over, or another notice may be urgent.
    if scope is :all_due and is_urgent_check_due(clock.now) { return clock.now }
  }

  backlog.next_due
}

fn Session.send_notice(
  edit self,
  edit connection: Connection,
  notice: Notice,
  span: Span,
  snapshot: Snapshot,
) {
  // This comes before any wait, so that a cancellation can't overlook it.
  Sendings.note(notice.id, @name)
  text = @word_notice(notice, span, snapshot)
  @send_with_receipt(edit connection, notice.id, text, snapshot.plan.warning, span)
}

fn Session.word_notice(self, notice: Notice, span: Span, snapshot: Snapshot) -> Text {
  Snapshot { state, plan, outlook, clock, changes } = snapshot
  parts = Impact.of(plan, notice.announcement.subject, clock.now)

  // One of the other changes may have been cancelled or confirmed since the backlog began.
  exceptions = @exceptions(database.state(), notice.id, parts.same, changes)
  wording.notice(notice, parts, exceptions, wording.why_now(outlook, span.start), state, clock)
}

// Returns when the notices that hold back the others will be over, or `now` if none does.
// Confirming or cancelling one ends its hold sooner, and changes the inbox.
fn Session.end_of_hold(self, state: State, inbox: Inbox, now: Moment) -> Moment {
  claim if not inbox.plan.is_singly { result == now }

  // Each notice that this connection has sent, and that still stands, holds back the others.
  claim every id in inbox.owed {
    if inbox.plan.is_singly and @sent.has(id) and state.notice(id, @name, now)?.span is some(span) {
      now < span.end <= result
    }
  }

  // Nothing else does.
  claim result == now or any id in inbox.owed {
    @sent.has(id)
      and not state.is_cancelled(id)
      and state.notice(id, @name, now)?.span?.end == result
  }

  if not inbox.plan.is_singly { return now }
  unconfirmed = inbox.owed.filter(id => @sent.has(id))
  unconfirmed.filter_map(id => state.notice(id, @name, now)?.span?.end).max() else now
}

// Sends a notice or an emergency, and keeps the receipt that a GOT for it will save.
fn Session.send_with_receipt(
  edit self,
  edit connection: Connection,
  id: Id,
  text: Str,
  warning: Duration,
  span: Span?,
) {
  connection.send(text)
  connection.flush()
  @sent[id] = Receipt { sent: Clock.now(), warning, span }
}

// ## Reminders and exceptions

// Whether this connection points the person back to a change, for as long as that isn't over.
fn Session.has_reminder(self, state: State, id: Id, is_confirmed: Bool) -> Bool {
  (is_confirmed or @sent.has(id)) and not state.is_cancelled(id)
}

// A change may be announced before the person has planned that day, so it's explained again with
// each new plan. Reminders are sent one at a time, since each repeats the whole plan.
fn Session.send_reminders(edit self, edit connection: Connection, workplace: Workplace) {
  clock = workplace.clock()
  state = database.state()
  plan = state.plan_of(@name)

  // A cancelled version has no reminder, but may have a WITHDRAWN line in its place.
  unconfirmed = state.owed_to(@name)
    .filter(id => state.is_cancelled(id) or @has_reminder(state, id, is_confirmed: false))
  var last_check = clock.now
  var cancels = Map<Id, List<Id>>()  // by notice, so that many versions share the work
  for id in (state.confirmed_by(@name) + unconfirmed).sorted() {
    invariant @emergency_cutoff >= old @emergency_cutoff

    if @has_new_emergency() or is_urgent_check_due(last_check) {
      last_check = Clock.now()
      @send_urgent(edit connection, workplace)
    }

    // It may have been cancelled while a slow reader took the last one.
    if database.state().is_cancelled(id) {
      latest = database.state().latest_version(id)
      expected = cancels.get_or_insert_by(latest, () => {
        sendings.settled_state().notice(latest, @name, clock.now)?.cancels else []
      })

      if expected.has(id) { connection.send(wording.withdrawn(id, latest)) }
      continue
    }

    announcement = state.announcement(id)
    if announcement.period_to_come(clock.now) is not none {
      connection.send(wording.reminder(id, announcement, plan, clock))
      connection.flush()  // Held back for the next reply, it could go out after a cancellation.
    }
  }
}

spec fn Session.is_exception(
  self,
  state: State,
  notice: Id,
  same: [Entry],
  id: Id,
  period: Period,
) -> Bool {
  id != notice
    and not state.is_cancelled(id)
    and (@sent.has(id) or state.delivery(id, @name)?.receipt is not none)
    and impact.shares_time(period, same)
}

// Returns the other changes that have a reminder, and that touch what a notice lists as the same.
// It stops once there are more than the notice can list.
fn Session.exceptions(
  self,
  state: State,
  notice: Id,
  same: [Entry],
  changes: [(Id, Period)],
) -> List<Id> {
  // Unless there are more than five, none is left out.
  claim result.size > 5 or every (id, period) in changes {
    if @is_exception(state, notice, same, id, period) { result.has(id) }
  }

  claim every id in result {
    any (other, period) in changes {
      other == id and @is_exception(state, notice, same, id, period)
    }
  }

  var found = List<Id>()
  for (id, period) in changes {
    if id == notice or not impact.shares_time(period, same) { continue }
    is_confirmed = state.receipt(id, @name) is not none
    if @has_reminder(state, id, is_confirmed) { found.push(id) }
    if found.size > wording.max_exceptions { break }
  }

  found
}

// ## Carrying out requests

fn Session.respond(self, line: [u8], clock: WallClock) -> Reply {
  match protocol.parse_employee_request(line, clock) {
    :set_plan(plan) => {
      database.change(rules.no_caller(), (state, tx) => state.set_plan(@name, plan, tx.now))
      Reply { text: "OK\n", has_reminders: true }
    }
    :done => {
      title = @edit_task((plan, now) => plan.finish_task(now))
      Reply { text: "OK {title}\n" }
    }
    :overrun(until) => {
      title = @edit_task((plan, now) => plan.overrun(until, now))
      Reply { text: "OK {title}\n" }
    }
    :show => {
      timetable = wording.timetable(database.state().plan_of(@name), clock)
      Reply { text: "{timetable}OK\n", has_reminders: true }
    }
    :got(id) => {
      receipt = @sent.get(id) else fail Refusal.no_such_notice
      if not emergencies.wait_until_saved(id) { fail Refusal.unsaved }
      database.change(
        rules.no_caller(),
        (state, tx) => state.confirm_delivery(id, @name, receipt, tx.now),
      )
      Reply { text: "OK\n" }
    }
  }
}

// Saves an edit to the task that's under way, and returns its title.
fn Session.edit_task(self, make_edit: pure fn(edit Plan, Moment) -> Title fails Refusal) -> Title {
  database.change(rules.no_caller(), (state, tx) => {
    var plan = state.plan_of(@name)
    title = make_edit(edit plan, tx.now)
    state.set_plan(@name, plan, tx.now)
    title
  })
}
