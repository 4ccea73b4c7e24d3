// What all connections have in common: signing in, refusals and goodbyes.
import error
import net
import server/auth_throttle { verify_token_text }
import server/listener
import ./employee
import ./protocol
import ./refusal { Refusal }
import ./supervisor
import ./wording
import ./workplace { Workplace }

const max_hello_size = 1024

pub const options: listener.Options = listener.Options {
  shutdown_timeout: 4s,
  files_per_connection: 0,
  memory_per_connection: 256 << 10,
}

type Role = employee | supervisor

pub fn handle_connection(edit connection: listener.Connection, workplace: Workplace) {
  // A client is only served as the owner of a token that's on the list for that role.
  claim before employee.serve(_, name, _) {
    any verify_token_text(_, _, tokens) returned :valid(owner) {
      owner == name and identical(tokens, workplace.employees)
    }
  }

  claim before supervisor.serve(_, name, _) {
    any verify_token_text(_, _, tokens) returned :valid(owner) {
      owner == name and identical(tokens, workplace.supervisors)
    }
  }

  connection.mark_idle()
  line = connection.read_line(max_hello_size)
  token = protocol.parse_hello(line) else return connection.send(wording.refusal(:token))
  (role, name) = identify(connection.socket, token, workplace)
    else return connection.send(wording.refusal(:token))

  // People who have signed in mostly listen, and may leave a command half typed.
  connection.idle_timeout = forever
  connection.send("OK {role.name} {name}\n")
  match role {
    :employee => employee.serve(edit connection, name, workplace)
    :supervisor => supervisor.serve(edit connection, name, workplace)
  }
}

fn identify(socket: net.Conn, token: Str, workplace: Workplace) -> (Role, Text)? {
  if verify_token_text(socket, token, workplace.employees) is :valid(name) {
    return (:employee, name)
  }

  :valid(name) = verify_token_text(socket, token, workplace.supervisors) else return none
  (:supervisor, name)
}

// Runs a request, and turns a failure of the store into a refusal.
pub fn attempt<T: Owned>(request: fn() -> T fails Refusal | error.Error) -> T {
  request() catch error.Error(failure) {
    Log.line("can't save a change: {failure}")
    fail if failure.had_no_effect() { Refusal.unsaved } else { Refusal.unsure }
  }
}

pub fn send_goodbye(socket: net.Conn, reason: listener.EndReason) {
  words = match reason {
    :full => "The broker is too busy. Connect again later."
    :idle => "A whole line did not arrive in time."
    :draining => "The broker is stopping."
    :too_long => "That line is too long."
    :stopped(_) | :closed | :aborted => return
  }

  _ = Net.write(socket, "BYE {words}\n")
}
