// What all connections have in common: signing in, and refusals.
import error
import net
import server/auth_throttle { verify_token_text }
import server/listener
import ./employee
import ./protocol
import ./refusal { Refusal }
import ./supervisor
import ./wording
import ./workplace { Workplace }

const max_hello_size = 1024

pub const options: listener.Options = listener.Options {
  read_timeout: 60s,
  shutdown_timeout: 4s,
  files_per_connection: 0,
  memory_per_connection: 256 << 10,
}

type Role = employee | supervisor

pub fn handle_connection(edit connection: listener.Connection, workplace: Workplace) {
  connection.mark_idle()
  line = connection.read_line(max_hello_size)
  token = protocol.parse_hello(line) else return connection.send(wording.refusal(:token))
  (role, name) = identify(connection.socket, token, workplace)
    else return connection.send(wording.refusal(:token))

  connection.idle_timeout = forever  // People who have signed in mostly listen.
  connection.send("OK {role.name} {name}\n")
  match role {
    :employee => employee.serve(edit connection, name, workplace)
    :supervisor => supervisor.serve(edit connection, name, workplace)
  }
}

fn identify(socket: net.Conn, token: Str, workplace: Workplace) -> (Role, Text)? {
  if verify_token_text(socket, token, workplace.employees) is :valid(name) {
    return (:employee, name)
  }

  :valid(name) = verify_token_text(socket, token, workplace.supervisors) else return none
  (:supervisor, name)
}

// Returns the reply to a request, or says why there's none. The connection stays open either way,
// so that a slip of the hand doesn't cut someone off from emergency messages.
pub fn answer(respond: fn() -> Text fails Refusal | error.Error) -> Text {
  respond() catch e {
    match e {
      Refusal(reason) => wording.refusal(reason)
      error.Error(failure) => {
        Log.line("can't save a change: {failure}")
        wording.refusal(if failure.had_no_effect() { :unsaved } else { :unsure })
      }
    }
  }
}
