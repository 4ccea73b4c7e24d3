// Scenes of signing in and shutting down. The other scenes are in scenes/, with a file for each
// topic, and scenes/steps.tests says what a scene is.
import server/scenarios { checkpoint, close, set_disk_fault, wait, write_bytes }
import ./scenes/situations { morning, with_morning }
import ./scenes/steps { listen, send, sign_in, start_work, stop, token, with_server }

with scenarios

test "a stranger is disconnected, and their later lines aren't run" {
  with_server(() => {
    for line in ["SHOW", "HELLO ", "HELLO ann", "HELLO {token("eve")}"] {
      reply = write_bytes(line, "{line}\nHELLO {token("ann")}\n", 1s)
      expect reply.bytes() == "ERR token Begin with HELLO and your token.\n"
      expect reply.is_closed()
    }
  })
}

test "a stranger who never finishes their first line is disconnected" {
  with_server(() => {
    _ = write_bytes("eve", "HELLO ", 1s)
    expect listen("eve", 70s) == "BYE A whole line did not arrive in time."
  })
}

test "one employee can't take every connection" {
  with_morning(() => {
    replies = List.filled_by(30, n => send("bo {n}", "HELLO {token("bo")}"))
    expect replies[..20].all(reply => reply == "OK employee bo")
    expect replies[20..].all(reply => reply.ends_with("\nBYE You have too many connections open."))

    expect sign_in("sue") == "" and send("sue", "EMERGENCY Leave now.").ends_with("OK 1")
    for n in 0..20 { expect listen("bo {n}", 10ms).starts_with("EMERGENCY 1 ") }
    close("bo 0")
    wait(1s)
    expect sign_in("bo").starts_with("EMERGENCY 1 ")
  })
}

test "a mistake leaves the plan as it was, and the connection open" {
  with_server(() => {
    start_work("ann", "PLAN 1h")
    expect send("ann", "PLAM").starts_with("ERR unknown ")
    expect send("ann", "PLAN 5m | task").starts_with("ERR time ")
    expect send("ann", "SHOW") == "WARNING 1 hour\nOK"
  })
}

test "a shutdown doesn't wait for people who are listening" {
  with_server(() => {
    start_work("ann", morning)
    since = checkpoint()
    stop(:shutdown)
    expect since.exit_codes() == [0]
    expect checkpoint().at - since.at < 1000
  })
}

test "a shutdown waits a little for a change that's being saved, but not for a stuck disk" {
  with_morning(() => {
    delay = each(1s, 5m)
    set_disk_fault(:slow(delay))
    _ = write_bytes("sam", "CHANGE ann 11:30 The lift stops.\n", 10ms)
    _ = write_bytes("sue", "HELLO {token("sue")}\nEMERGENCY Leave now.\n", 10ms)
    since = checkpoint()
    stop(:shutdown)
    expect checkpoint().at - since.at < 10_000
    if delay == 1s {
      expect listen("sam").ends_with("OK 1\nBYE The broker is stopping.")
    }
  })
}
