// notices --listen HOST:PORT
//
// A broker that delivers each workplace announcement at a break in a person's tasks, while keeping
// the warning that they asked for. README.md has the settings and the protocol.
import cli
import net
import system
import tasks
import server/listener
import server/saved_state
import ./emergencies { Emergencies, Unsaved }
import ./employee
import ./numbering { Counter, Numbering }
import ./presence { Connections, Presence }
import ./privacy
import ./pulse
import ./sendings { Sendings }
import ./setbacks
import ./state { database, State }
import ./supervisor
import ./talk
import ./tidying
import ./wording
import ./workplace { Workplace }

// Only an employee's own connection sets a plan or confirms a notice, and only a supervisor's
// publishes or cancels.
claim never uses State.set_plan except [employee.serve]
claim never uses State.confirm_delivery except [employee.serve]
claim never uses State.remove_plan except [tidying.run]
claim never uses State.publish_change except [supervisor.serve]
claim never uses State.cancel except [supervisor.serve]
claim never uses Emergencies.raise except [supervisor.serve]
claim never uses State.add except [State.publish_change, State.cancel, emergencies.keep_saving]
claim never uses employee.serve except [talk.handle_connection]
claim never uses supervisor.serve except [talk.handle_connection]

// Plans are only read for their owners, and to work out a report (privacy.stet).
claim never uses State.plan_of except [employee.serve, wording.reports, State.remove_plan]
claim never uses State.warning_of except [State.reports]
claim never uses State.names_with_plans except [tidying.run]

data Options is cli.Cli {
  listen: net.Address,  // where clients connect
}

fn run_listener(address: net.Address, workplace: Workplace, handover: Path) {
  has_listened = listener.serve(
    address.host,
    address.port,
    talk.options,
    port => Console.line("listening on {address.line_with_port(port)}"),
    connection => talk.handle_connection(edit connection, workplace),
    talk.send_goodbye,
    background: () => {
      _ = tasks.all(
        pulse.run,
        emergencies.keep_saving,
        sendings.keep_settling,
        () => setbacks.watch(workplace),
        () => tidying.run(workplace),
      )
    },
  )
  sendings.hand_over(handover)
  if not has_listened { tasks.quit(1) }
}

fn main() {
  system.private_file_modes()  // so that this machine's other users can't read the plans
  options = cli.read<Options>("notices")
  workplace = Workplace.from_settings()
  handover = sendings.handover_file()
  with saved_state.Store = database.open() {
    counter = Counter { last_id: database.state().last_id }
    ledger = sendings.take_over(handover)
    with Numbering = counter,
        Emergencies = Unsaved(),
        Presence = Connections(),
        Sendings = take ledger {
      database.upkeep().run(() => run_listener(options.listen, workplace, handover))
    }
  }
}
