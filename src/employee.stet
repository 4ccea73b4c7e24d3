// Serves an employee who has signed in: answers their requests, and sends each notice when it's
// due.
import server/listener
import server/rules
import ./announcement { Id, Receipt }
import ./presence { Presence }
import ./protocol { EmployeeRequest }
import ./pulse
import ./refusal { Refusal }
import ./state { database, State }
import ./talk
import ./timing { Outlook }
import ./wall_clock { WallClock }
import ./wording
import ./workplace { Workplace }

// How long notices wait for a new connection's first request, which may be the day's plan.
const time_to_send_plan = 2s

type Session {
  name: Text,
  silent_since: Moment?,           // when the person signed in, if they have sent nothing since
  sent: Map<Id, Receipt> = Map(),  // what this connection has sent, and is still unconfirmed
}

pub fn serve(edit connection: listener.Connection, name: Str, workplace: Workplace) {
  _visit = Presence.arrive(name)
  var session = Session { name, silent_since: Clock.now() }
  loop {
    line = session.deliver_then_wait(edit connection, workplace) else continue
    session.silent_since = none
    clock = workplace.clock()
    reply = talk.answer(() => session.respond(protocol.parse_employee_request(line, clock), clock))
    connection.send(reply)
  }
}

// Returns the next line, or none as soon as another notice may be due.
fn Session.deliver_then_wait(
  edit self,
  edit connection: listener.Connection,
  workplace: Workplace,
) -> List<u8>? {
  name = copy @name
  (plan, owed, next_due) = {
    state = database.state()
    (state.plan_of(name), state.owed_to(name), @deliver(edit connection, state, workplace.clock()))
  }

  news = database.watch(
    state => state.plan_of(name) != plan or state.owed_to(name) != owed
  ) catch _ {
    fail listener.EndReason.aborted
  }

  connection.mark_idle()
  connection.read_line_or(
    protocol.max_line_size,
    pulse.key,
    () => news.is_due() or (next_due is some(moment) and moment <= Clock.now()),
  )
}

// Sends the notices that are due, and returns when the next one will be.
fn Session.deliver(
  edit self,
  edit connection: listener.Connection,
  state: State,
  clock: WallClock,
) -> Moment? {
  owed = Set.of(state.owed_to(@name))
  @sent.retain((id, _) => owed.has(id))
  unsent = owed
    .filter(id => not @sent.has(id))
    .map(id => (id, state.announcement(id)))
    .filter(((_, announcement)) => clock.now < announcement.lapses())

  for (id, announcement) in unsent {
    if announcement.subject is :emergency {
      @send(edit connection, id, wording.emergency(id, announcement, clock), warning: 0s)
    }
  }

  if @silent_since is some(since) and since <= clock.now < since + time_to_send_plan {
    return since + time_to_send_plan
  }

  plan = state.plan_of(@name)
  outlook = Outlook(plan, clock.now)
  var waiting = List<Moment>()
  for (id, announcement) in unsent {
    :change(period) = announcement.subject else continue
    choice = outlook.choose(period.start)
    if choice.at > clock.now {
      waiting.push(choice.at)
    } else {
      notice = wording.notice(id, announcement, period, plan, choice, clock)
      @send(edit connection, id, notice, plan.warning)
    }
  }

  waiting.min()
}

fn Session.send(
  edit self,
  edit connection: listener.Connection,
  id: Id,
  text: Str,
  warning: Duration,
) {
  connection.send(text)
  connection.flush()
  @sent[id] = Receipt { sent: Clock.now(), warning }
}

fn Session.respond(self, request: EmployeeRequest, clock: WallClock) -> Text {
  match request {
    :set_plan(plan) => {
      database.change(rules.no_caller(), (state, _) => state.plans.put(@name, plan))
      "{@reminders(database.state(), clock)}OK\n"
    }
    :done => {
      title = database.change(
        rules.no_caller(),
        (state, tx) => state.plan_to_edit(@name).finish_task(tx.now),
      )
      "OK {title}\n"
    }
    :overrun(until) => {
      title = database.change(
        rules.no_caller(),
        (state, tx) => state.plan_to_edit(@name).overrun(until, tx.now),
      )
      "OK {title}\n"
    }
    :show => {
      state = database.state()
      "{wording.timetable(state.plan_of(@name), clock)}{@reminders(state, clock)}OK\n"
    }
    :got(id) => {
      receipt = @sent.get(id) else fail Refusal.no_such_notice
      database.change(rules.no_caller(), (state, _) => state.confirm(id, @name, receipt))
      "OK\n"
    }
  }
}

// A change may be announced before the person has planned that day, so it's explained again with
// each new plan.
fn Session.reminders(self, state: State, clock: WallClock) -> Text {
  plan = state.plan_of(@name)
  unconfirmed = state.owed_to(@name).filter(id => @sent.has(id))
  var text = ""
  for id in (state.confirmed_by(@name) + unconfirmed).sorted() {
    announcement = state.announcement(id)
    if announcement.subject is :change(period) and clock.now < announcement.lapses() {
      text.add(wording.reminder(id, announcement, period, plan, clock))
    }
  }

  text
}
