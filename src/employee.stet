// Serves an employee who has signed in.
import server/listener
import server/rules
import ./protocol { EmployeeRequest }
import ./state { database }
import ./talk
import ./wall_clock { WallClock }
import ./wording
import ./workplace { Workplace }

pub fn serve(edit connection: listener.Connection, name: Str, workplace: Workplace) {
  loop {
    connection.mark_idle()
    line = connection.read_line(protocol.max_line_size)
    clock = workplace.clock()
    reply = talk.answer(() => respond(name, protocol.parse_employee_request(line, clock), clock))
    connection.send(reply)
  }
}

fn respond(name: Str, request: EmployeeRequest, clock: WallClock) -> Text {
  match request {
    :set_plan(plan) => {
      database.change(rules.no_caller(), (state, _) => state.plans.put(name, plan))
      "OK\n"
    }
    :done => {
      title = database.change(
        rules.no_caller(),
        (state, tx) => state.plan_to_edit(name).finish_task(tx.now),
      )
      "OK {title}\n"
    }
    :overrun(until) => {
      title = database.change(
        rules.no_caller(),
        (state, tx) => state.plan_to_edit(name).overrun(until, tx.now),
      )
      "OK {title}\n"
    }
    :show => {
      plan = database.state().plan_of(name)
      wording.timetable(plan.warning, plan.remaining(clock.now), clock) + "OK\n"
    }
  }
}
