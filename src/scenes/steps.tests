// The steps that scenes share. A scene runs the real main on a simulated network, disk and clock,
// from just after 09:00. Ann and Bo are the employees, and Sam and Sue are the supervisors.
import server/scenarios {
  checkpoint, close, kill, move_clock, power_loss, send_sigterm, start, write_bytes,
}
import ../helpers { at }
import ../main

// ## The broker

pub fn token(name: Str) -> Text { "{name}-0123456789abcdef" }

pub fn with_server(scenario: fn()) {
  scenarios.run(
    main.main,
    settings: [
      "--listen",
      "127.0.0.1:8090",
      "TZ=UTC",
      "EMPLOYEES=ann:{token("ann")},bo:{token("bo")}",
      "SUPERVISORS=sam:{token("sam")},sue:{token("sue")}",
    ],
    scenario,
  )
}

// ## Connections

// Sends a line on the named connection, which stays open, and returns the lines that come back.
pub fn send(connection: Str, line: [u8]) -> Text {
  write_bytes(connection, concat([line, "\n"]), 1s).bytes().utf8_lossy().trim_end()
}

// Returns the next lines that the server sends by itself, if any come in time.
pub fn listen(connection: Str, limit: Duration = 3s) -> Text {
  write_bytes(connection, "", limit).bytes().utf8_lossy().trim_end()
}

// Opens a connection with the person's name, and returns what comes after the greeting.
pub fn sign_in(name: Str) -> Text {
  reply = send(name, "HELLO {token(name)}")
  (greeting, rest) = reply.cut('\n')
  expect greeting.starts_with("OK ") and greeting.ends_with(" {name}")
  rest else ""
}

pub fn reconnect(name: Str) -> Text {
  close(name)
  sign_in(name)
}

// ## Restarts

pub type Stop = shutdown | crash | power_cut

pub fn stop(how: Stop) {
  match how {
    :shutdown => send_sigterm()
    :crash => kill()
    :power_cut => power_loss()
  }
}

// Whatever those who reconnect are sent is ignored. The settings also apply to later starts.
pub fn start_again(reconnecting: [Str] = [], settings: [Text] = []) {
  start(settings)
  for name in reconnecting { _ = reconnect(name) }
}

pub fn restart(how: Stop, reconnecting: [Str] = [], settings: [Text] = []) {
  stop(how)
  start_again(reconnecting, settings)
}

// ## The clock

pub fn time_now() -> Moment { Moment.from_ms(checkpoint().at) }

// Moves the clock on, which is much cheaper than simulating each second.
pub fn skip_to(time_of_day: Str) { move_clock(at(time_of_day) - time_now()) }

// ## Requests

pub fn start_work(name: Str, plan: Str) {
  expect sign_in(name) == ""
  expect send(name, plan) == "OK"
}

// Publishes a change as Sam, and returns the last line of the reply.
pub fn publish(change: Str) -> Text { send("sam", "CHANGE {change}").lines().last() else "" }

// Has Sam send a request, and returns the notice that Ann gets at once.
pub fn notice_after(request: Str) -> Text {
  expect send("sam", request).lines().last()?.starts_with("OK ") == true
  notice = listen("ann", 10ms)
  expect notice.starts_with("NOTICE ")
  notice
}

// Raises an emergency as Sam, and doesn't wait for the reply.
pub fn raise(names: Str, message: Str) {
  _ = write_bytes("sam", "EMERGENCY_TO {names} {message}\n", 0s)
}
