// Serves a supervisor who has signed in: publishes their announcements, and tells them about anyone
// who didn't get one in time.
import net
import queue
import tasks
import server/listener { Connection, EndReason }
import server/rules
import server/saved_state
import ./announcement { Announcement, Id, Message, Period, Subject }
import ./emergencies { Emergencies, Emergency }
import ./numbering { Numbering }
import ./presence { Presence }
import ./protocol { Audience, FollowUp, Selection, SupervisorRequest }
import ./pulse
import ./refusal { Refusal }
import ./sendings
import ./standing { Standing }
import ./state { database, Delivery, Report, State }
import ./talk
import ./wall_clock { WallClock }
import ./wording
import ./workplace { Workplace }

// Looking for news reads all of a supervisor's deliveries, so it's done no more often than this.
const news_interval = 1s

// This has room for a supervisor's whole quota of changes.
const max_waiting_jobs = 1000

data Heard { standing: Standing, is_in_reply: Bool }

type Session {
  name: Text,
  heard: Map<(Id, Text), Heard> = Map(),  // what this connection last said of each delivery
}

// What's left to do for a request once `begin` has dealt with it. By then a change's names have
// been checked, and an emergency has gone out. A follow-up waits just as it was read.
type Job =
  | publish(Period, Message, recipients: List<Text>)
  | report_emergency(Id, altered: Message?, strangers: Text?)
  | follow_up(Id, FollowUp)
  | refuse(Refusal)

// One task reads and another answers, so an emergency never waits for the requests before it.
pub fn serve(edit connection: Connection, name: Str, workplace: Workplace) {
  connection.flush()
  socket = connection.socket
  (reason, _) = queue.Queue<Job>.new(max_waiting_jobs).with_handle(
    jobs => tasks.all(
      () => {
        why_ended = read_requests(edit connection, name, workplace, job => queue.put(jobs, job))
        queue.close(jobs)
        why_ended
      },
      // The listener takes the connection for idle, so a shutdown would cut off its replies.
      () => as_cleanup(() => answer_requests(socket, name, workplace, () => queue.pop(jobs))),
    )
  )
  fail reason
}

// ## Reading requests

fn read_requests(
  edit connection: Connection,
  name: Str,
  workplace: Workplace,
  add_job: fn(Job) -> Bool,
) -> EndReason {
  // Reading never waits for the disk, or for the supervisor to take a reply.
  claim never uses saved_state.Database.change
  claim never uses emergencies.wait_until_saved
  claim never uses Connection.send
  claim never uses write

  loop {
    connection.mark_idle()
    line = connection.read_line(protocol.max_line_size) catch reason { return reason }
    job = begin(
      protocol.parse_supervisor_request(
        line,
        workplace.clock(),
        word => workplace.employees.has(word),
      ),
      name,
      workplace,
    ) catch reason {
      Job.refuse(reason)
    }

    if not add_job(job) { return :aborted }
  }
}

// Raises an emergency at once, and leaves all else for its turn.
fn begin(request: SupervisorRequest, author: Str, workplace: Workplace) -> Job {
  claim if succeeds and request is :emergency(_, _, _) { Emergencies.raise called }
  claim if request is :emergency(:everyone, _, _) { succeeds }

  // It's raised for each employee who's named and nobody else, whatever the other names are.
  claim if request is :emergency(:only(names), _, _) {
    succeeds == names.any(name => workplace.employees.has(name))
  }

  claim before Emergencies.raise(raised) {
    if request is :emergency(:only(names), _, _) {
      every name: Text {
        raised.recipients.has(name) == (names.has(name) and workplace.employees.has(name))
      }
    } else {
      raised.recipients == workplace.employees.names()
    }
  }

  match request {
    :change(audience, period, message) => :publish(period, message, workplace.recipients(audience))
    :emergency(audience, message, is_altered) => {
      (recipients, strangers) = workplace.recipients_and_strangers(audience)
      id = Numbering.next_id()
      announcement = Announcement { author, published: Clock.now(), message, subject: :emergency }
      Emergencies.raise(Emergency { id, announcement, recipients })

      // Many jobs may be waiting, and a list of short names takes ten times the room of its text.
      joined = if strangers.is_empty() { none } else { strangers.join(",") }
      :report_emergency(id, if is_altered { message } else { none }, joined)
    }
    :follow_up(id, follow_up) => :follow_up(id, follow_up)
  }
}

// ## Sending replies and news

fn answer_requests(
  socket: net.Conn,
  name: Str,
  workplace: Workplace,
  next_job: fn() -> tasks.Next<Job>,
) {
  var session = Session { name }, next_look = Clock.monotonic()
  while tasks.may_wait() {
    if next_look <= Clock.monotonic() {
      session.send_news(socket, workplace)
      next_look = Clock.monotonic() + news_interval
    }

    job = match tasks.within(next_look - Clock.monotonic(), next_job) {
      :whole(:ok(next)) | :cut_short(:ok(next)) => next
      :whole(:done) => return
      else => continue
    }

    reply = talk.attempt(() => session.respond(job, workplace)) catch reason {
      wording.refusal(reason)
    }

    write(socket, reply)
  }
}

// If the client has gone, the reading task finds that out, once it has read all that they sent.
fn write(socket: net.Conn, text: Str) {
  outcome = tasks.idle_write_timeout(talk.options.write_timeout, () => Net.write(socket, text))
  if outcome is not :sent | :closed { fail EndReason.aborted }
}

fn Session.send_news(edit self, socket: net.Conn, workplace: Workplace) {
  var state = database.state()
  @heard.retain((key, _) => state.has_announcement(key.0))
  for id in state.published_by(@name) {
    // It may have been cancelled while a slow reader took the last reports.
    state = sendings.settled_state()
    if not state.has_announcement(id) or state.is_cancelled(id) { continue }
    clock = workplace.clock()
    news = @news(state, id, clock.now)
    if not news.is_empty() {
      write(socket, @tell(id, news, state, clock, is_in_reply: false))
    }

    _ = tasks.yield_now()
  }
}

// Returns the reports to send unasked.
fn Session.news(self, state: State, id: Id, now: Moment) -> List<Report> {
  // Whoever gets short notice is reported, unless that very report is what this connection last
  // said, or the supervisor has confirmed it and it has stood ever since.
  claim every name: Text {
    if state.delivery(id, name)
        is some(Delivery { receipt, confirmed_report, has_report_changed }) {
      warning = state.plan_of(name).warning
      span = state.span(id, state.announcement(id), name)
      current = standing.assess(state.announcement(id), span, receipt, warning, now)
      if standing.is_short_notice(span, receipt, warning, now) {
        current.is_concern
          and (@heard.get((id, name))?.standing == current
            or (not @heard.has((id, name))
              and current == confirmed_report
              and not has_report_changed)
            or any report in result { report.name == name and report.standing == current })
      }
    }
  }

  state.reports(id, now).filter(report => {
    if @heard.get((id, report.name)) is some(heard) {
      return report.standing.is_news(heard.standing)
    }

    report.is_news_to_new_connection()
  })
}

// Returns a line for each report, and notes that the supervisor has heard it.
fn Session.tell(
  edit self,
  id: Id,
  reports: [Report],
  state: State,
  clock: WallClock,
  is_in_reply: Bool,
) -> Text {
  for report in reports {
    @heard[(id, report.name)] = Heard { standing: report.standing, is_in_reply }
  }

  wording.reports(id, reports, state, clock)
}

fn Session.respond(edit self, job: Job, workplace: Workplace) -> Text {
  match job {
    :publish(period, message, recipients) => {
      id = @publish_change(period, message, recipients)
      @status(id, workplace.clock())
    }
    :report_emergency(id, altered, strangers) => {
      _ = emergencies.wait_until_saved(id)
      wording.slips(id, altered, strangers) + @status(id, workplace.clock())
    }
    :follow_up(id, follow_up) => @follow_up(id, follow_up, workplace)
    :refuse(reason) => fail reason
  }
}

fn Session.follow_up(edit self, id: Id, request: FollowUp, workplace: Workplace) -> Text {
  match request {
    :cancel(subject, message) => {
      successor = @cancel(id, subject, message)
      @status(successor, workplace.clock())
    }
    :status => @status(id, workplace.clock())
    :got(selection) => {
      lists = sendings.lists_to_settle()
      database.change(rules.no_caller(), (state, tx) => {
        state.settle(lists)  // The reports that were sent went by these.
        @confirm_reports(edit state, id, selection, tx.now)
      })

      "OK\n"
    }
  }
}

fn Session.confirm_reports(self, edit state: State, id: Id, selection: Selection, now: Moment) {
  // It only confirms what this connection last said, and what came unasked has to be named.
  claim before State.confirm_report(_, confirmed_id, report, confirmed) {
    confirmed_id == id
      and @heard.get((id, report.name)) is some(heard)
      and heard.standing == confirmed
      and (heard.is_in_reply or selection is :named(_, _))
      and if selection is :named(kind, names) { kind == confirmed and names.has(report.name) }
  }

  state.check_author(id, @name)
  if selection is :named(_, names) and not Set.of(state.recipients(id)).has_all(Set.of(names)) {
    fail Refusal.not_a_recipient
  }

  for report in state.reports(id, now) {
    heard = @heard.get((id, report.name)) else continue
    is_selected = match selection {
      :in_replies => heard.is_in_reply
      :named(kind, names) => heard.standing == kind and names.has(report.name)
    }

    if is_selected { state.confirm_report(id, report, heard.standing) }
  }
}

fn Session.publish_change(self, period: Period, message: Message, recipients: [Text]) -> Id {
  new_id = Numbering.next_id()
  id = database.change(rules.no_caller(), (state, tx) => {
    change = Announcement { author: @name, published: tx.now, message, subject: :change(period) }
    state.publish_change(new_id, change, recipients)
  })

  pulse.key.wake_all()
  id
}

fn Session.cancel(self, id: Id, subject: Subject, message: Message) -> Id {
  new_id = Numbering.next_id()
  successor = database.change(rules.no_caller(), (state, tx) => {
    state.cancel(id, new_id, Announcement { author: @name, published: tx.now, message, subject })
  })

  pulse.key.wake_all()
  sendings.wait_until_settled(id)
  successor
}

fn Session.status(edit self, id: Id, clock: WallClock) -> Text {
  if Emergencies.find_unsaved(id) is some(emergency) and emergency.announcement.author == @name {
    return "{wording.unsaved(id)}{list_offline(id, emergency.recipients)}OK {id}\n"
  }

  state = sendings.settled_state()
  state.check_author(id, @name)
  if state.is_cancelled(id) {
    return "{wording.withdrawn(id, state.latest_version(id))}OK {id}\n"
  }

  reports = state.reports(id, clock.now)
  owed = reports
    .filter(report => report.delivery.receipt is none and report.standing is not :spared)
    .map(report => report.name)
  "{@tell(id, reports, state, clock, is_in_reply: true)}{list_offline(id, owed)}OK {id}\n"
}

fn list_offline(id: Id, names: [Text]) -> Text {
  names
    .filter(name => not Presence.is_connected(name))
    .map(name => wording.offline(id, name))
    .join("")
}
