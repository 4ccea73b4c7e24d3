// Serves a supervisor who has signed in: publishes their announcements, and tells them about anyone
// who didn't get one in time.
import tasks
import server/listener
import server/rules
import server/saved_state
import ./announcement { Announcement, Id, Message, Period }
import ./emergencies { Emergencies, Emergency }
import ./numbering { Numbering }
import ./presence { Presence }
import ./protocol { Audience, SupervisorRequest }
import ./pulse
import ./standing { Standing }
import ./state { database, Delivery, Report, State }
import ./talk
import ./wall_clock { WallClock }
import ./wording
import ./workplace { Workplace }

// Looking for news reads all of a supervisor's deliveries, so it's done no more often than this.
const time_between_looks = 500ms

type Session {
  name: Text,
  heard: Map<(Id, Text), Standing> = Map(),  // what this connection last said of each delivery
}

pub fn serve(edit connection: listener.Connection, name: Str, workplace: Workplace) {
  var session = Session { name }, next_look = Clock.monotonic()
  loop {
    if next_look <= Clock.monotonic() {
      session.send_news(edit connection, workplace)
      next_look = Clock.monotonic() + time_between_looks
    }

    connection.mark_idle()
    line = connection.read_line_or(
      protocol.max_line_size,
      pulse.key,
      () => next_look <= Clock.monotonic(),
    ) else continue
    reply = talk.attempt(() => {
      request = protocol.parse_supervisor_request(line, workplace.clock())
      session.respond(request, workplace)
    }) catch reason {
      wording.refusal(reason)
    }

    connection.send(reply)
  }
}

fn Session.send_news(edit self, edit connection: listener.Connection, workplace: Workplace) {
  state = database.state()
  clock = workplace.clock()
  @heard.retain((key, _) => state.has_announcement(key.0))
  for id in state.published_by(@name) {
    news = @news(state, id, clock.now)
    if not news.is_empty() { connection.send(@tell(id, news, state, clock)) }
    _ = tasks.yield_now()
  }
}

// Returns the reports to send unasked.
fn Session.news(self, state: State, id: Id, now: Moment) -> List<Report> {
  // Whoever gets short notice is reported, unless that very report is what the supervisor last
  // heard.
  claim every name: Text {
    if state.delivery(id, name) is some(Delivery { receipt, acknowledged }) {
      warning = state.plan_of(name).warning
      current = standing.assess(state.announcement(id), receipt, warning, now)
      if standing.is_short_notice(state.announcement(id), receipt, warning, now) {
        current.is_concern
          and (current == (@heard.get((id, name)) else acknowledged)
            or any report in result { report.name == name and report.standing == current })
      }
    }
  }

  state.reports(id, now).filter(report => {
    report.standing.is_news(@heard.get((id, report.name)) else report.delivery.acknowledged)
  })
}

// Returns a line for each report, and notes that the supervisor has heard it.
fn Session.tell(edit self, id: Id, reports: [Report], state: State, clock: WallClock) -> Text {
  for report in reports { @heard[(id, report.name)] = report.standing }
  wording.reports(id, reports, state, clock)
}

fn Session.respond(edit self, request: SupervisorRequest, workplace: Workplace) -> Text {
  // An emergency is raised before anything is saved, so it can't be kept waiting by the disk.
  claim before Emergencies.raise(_) { not saved_state.Database.change called }
  claim if succeeds and request is :emergency(_, _) { Emergencies.raise called }

  match request {
    :change(audience, period, message) => {
      id = @publish_change(period, message, workplace.recipients(audience))
      @status(id, workplace.clock())
    }
    :emergency(audience, message) => {
      recipients = workplace.recipients(audience)
      id = @raise_emergency(message, recipients)
      if emergencies.wait_until_saved(id) { return @status(id, workplace.clock()) }
      "{wording.unsaved(id)}{list_offline(id, recipients)}OK {id}\n"
    }
    :status(id) => @status(id, workplace.clock())
    :got(id) => {
      database.change(rules.no_caller(), (state, _) => {
        state.check_author(id, @name)
        for name in state.recipients(id) {
          if @heard.get((id, name)) is some(heard) { state.acknowledge(id, name, heard) }
        }
      })

      "OK\n"
    }
  }
}

fn Session.publish_change(self, period: Period, message: Message, recipients: [Text]) -> Id {
  new_id = Numbering.next_id()
  id = database.change(rules.no_caller(), (state, tx) => {
    change = Announcement { author: @name, published: tx.now, message, subject: :change(period) }
    state.publish_change(new_id, change, recipients)
  })

  pulse.key.wake_all()
  id
}

fn Session.raise_emergency(self, message: Message, recipients: [Text]) -> Id {
  id = Numbering.next_id()
  announcement = Announcement {
    author: @name,
    published: Clock.now(),
    message,
    subject: :emergency,
  }

  Emergencies.raise(Emergency { id, announcement, recipients })
  id
}

fn Session.status(edit self, id: Id, clock: WallClock) -> Text {
  state = database.state()
  state.check_author(id, @name)
  reports = state.reports(id, clock.now)
  owed = reports.filter(report => report.delivery.receipt is none).map(report => report.name)
  "{@tell(id, reports, state, clock)}{list_offline(id, owed)}OK {id}\n"
}

fn list_offline(id: Id, names: [Text]) -> Text {
  names
    .filter(name => not Presence.is_connected(name))
    .map(name => wording.offline(id, name))
    .join("")
}
