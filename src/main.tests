// These tests run the real main on a simulated network, disk and clock, from just after 09:00.
import server/scenarios { checkpoint, close, power_loss, send_sigterm, start, wait, write_bytes }

with scenarios

const morning = "PLAN 30m | task 09:00..10:00 Post | task 10:00..10:30 Filing"
  + " | break 10:30..10:45 Tea | task 10:45..12:00 Scanning"

fn token(name: Str) -> Text { "{name}-0123456789abcdef" }

fn with_server(scenario: fn()) {
  scenarios.run(
    main,
    settings: [
      "--listen",
      "127.0.0.1:8090",
      "TZ=UTC",
      "EMPLOYEES=ann:{token("ann")},bo:{token("bo")}",
    ],
    scenario,
  )
}

// Sends a line on the named connection, which stays open, and returns the lines that come back.
fn send(connection: Str, line: Str) -> Text {
  write_bytes(connection, "{line}\n", 1s).bytes().utf8_lossy().trim_end()
}

// Opens a connection with the person's name, and returns what comes after the greeting.
fn sign_in(name: Str) -> Text {
  reply = send(name, "HELLO {token(name)}")
  (greeting, rest) = reply.cut('\n')
  expect greeting.starts_with("OK ") and greeting.ends_with(" {name}")
  rest else ""
}

fn reconnect(name: Str) -> Text {
  close(name)
  sign_in(name)
}

fn start_work(name: Str, plan: Str) {
  expect sign_in(name) == ""
  expect send(name, plan) == "OK"
}

// ## Signing in, and plans

test "a plan is its owner's alone, and survives a power failure" {
  with_server(() => {
    start_work("ann", morning)
    power_loss()
    start([])

    expect reconnect("ann") == "" and sign_in("bo") == ""
    expect send("bo", "SHOW") == "WARNING none\nOK"
    expect send("ann", "SHOW") == """
      WARNING 30 minutes
      ENTRY 09:00 to 10:00 Post
      ENTRY 10:00 to 10:30 Filing
      ENTRY 10:30 to 10:45 Tea (break)
      ENTRY 10:45 to 12:00 Scanning
      OK
      """
  })
}

test "an overrun moves the rest of the plan, and DONE ends the task" {
  with_server(() => {
    start_work("ann", "PLAN 30m | task 09:00..09:05 Post | break 09:05..09:15 Tea")
    expect send("ann", "OVERRUN 09:20") == "OK Post"
    expect send("ann", "SHOW").contains("ENTRY 09:20 to 09:30 Tea (break)")

    wait(8m)
    expect send("ann", "DONE") == "OK Post"
    expect send("ann", "SHOW") == "WARNING 30 minutes\nENTRY 09:08 to 09:18 Tea (break)\nOK"
    expect send("ann", "DONE") == "ERR no_task No task is under way."
  })
}

test "a stranger is disconnected, and their later lines aren't run" {
  with_server(() => {
    for line in ["SHOW", "HELLO ", "HELLO ann", "HELLO {token("eve")}"] {
      reply = write_bytes(line, "{line}\nHELLO {token("ann")}\n", 1s)
      expect reply.bytes() == "ERR token Begin with HELLO and your token.\n"
      expect reply.is_closed()
    }
  })
}

test "a mistake leaves the plan as it was, and the connection open" {
  with_server(() => {
    start_work("ann", "PLAN 1h")
    expect send("ann", "PLAM").starts_with("ERR unknown ")
    expect send("ann", "PLAN 5m | task").starts_with("ERR time ")
    expect send("ann", "SHOW") == "WARNING 1 hour\nOK"
  })
}

test "a shutdown doesn't wait for people who are listening" {
  with_server(() => {
    start_work("ann", morning)
    since = checkpoint()
    send_sigterm()
    expect since.exit_codes() == [0]
    expect checkpoint().at - since.at < 1000
  })
}
