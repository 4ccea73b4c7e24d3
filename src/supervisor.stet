// Serves a supervisor who has signed in.
import server/listener
import server/rules
import ./announcement { Announcement }
import ./protocol { SupervisorRequest }
import ./pulse
import ./state { database }
import ./talk
import ./workplace { Workplace }

type Session { name: Text }

pub fn serve(edit connection: listener.Connection, name: Str, workplace: Workplace) {
  session = Session { name }
  loop {
    connection.mark_idle()
    line = connection.read_line(protocol.max_line_size)
    reply = talk.answer(
      () => session.respond(protocol.parse_supervisor_request(line, workplace.clock()), workplace)
    )
    connection.send(reply)
  }
}

fn Session.respond(self, request: SupervisorRequest, workplace: Workplace) -> Text {
  match request {
    :change(audience, period, message) => {
      recipients = workplace.recipients(audience)
      id = database.change(rules.no_caller(), (state, tx) => {
        state.publish(
          Announcement { author: @name, published: tx.now, message, period },
          recipients,
        )
      })

      pulse.key.wake_all()
      "OK {id}\n"
    }
  }
}
