// These tests run the real main on a simulated network, disk and clock, from just after 09:00.
import server/scenarios {
  checkpoint, close, move_clock, set_disk_fault, stored_rows, wait, write_bytes,
}
import ./scenes/situations { morning, with_meeting, with_morning }
import ./scenes/steps {
  listen, publish, reconnect, restart, send, sign_in, skip_to, start_work, stop, token, with_server,
}

with scenarios

// ## Signing in, and plans

test "a plan is its owner's alone, and survives a power failure" {
  with_server(() => {
    start_work("ann", morning)
    restart(:power_cut)

    expect reconnect("ann") == "" and sign_in("bo") == ""
    expect send("bo", "SHOW") == "WARNING none\nOK"
    expect send("ann", "SHOW") == """
      WARNING 30 minutes
      ENTRY 09:00 to 10:00 Post
      ENTRY 10:00 to 10:30 Filing
      ENTRY 10:30 to 10:45 Tea (break)
      ENTRY 10:45 to 12:00 Scanning
      OK
      """
  })
}

test "an overrun moves the rest of the plan, and DONE ends the task" {
  with_server(() => {
    start_work("ann", "PLAN 30m | task 09:00..09:05 Post | break 09:05..09:15 Tea")
    expect send("ann", "OVERRUN 09:20") == "OK Post"
    expect send("ann", "SHOW").contains("ENTRY 09:20 to 09:30 Tea (break)")

    wait(8m)
    expect send("ann", "DONE") == "OK Post"
    expect send("ann", "SHOW") == "WARNING 30 minutes\nENTRY 09:08 to 09:18 Tea (break)\nOK"
    expect send("ann", "DONE") == "ERR no_task No task is under way."
  })
}

test "sending a plan again ends a task that's past its planned end" {
  with_server(() => {
    entries = "task 09:00..09:30 Post | task 11:00..12:00 Scan"
    start_work("ann", "PLAN 30m | {entries}")
    expect sign_in("sam") == "" and publish("ann 14:00..14:30 Meeting") == "OK 1"
    skip_to("09:40")
    expect listen("ann") == ""
    expect send("ann", "PLAN 1h | {entries}") == """
      OK
      NOTICE 1 from sam, published at 09:00
      WHAT Meeting
      WHEN 14:00 to 14:30
      CHANGES You have nothing planned at that time.
      SAME 11:00 to 12:00 Scan
      WHY You are between tasks.
      END 1
      """
    expect send("ann", "DONE").starts_with("ERR no_task ")
  })
}

test "a second DONE ends the next task, if that has begun" {
  with_server(() => {
    start_work("ann", "PLAN 30m | task 09:00..09:30 Post | task 09:30..11:00 Scan")
    skip_to("09:40")
    expect send("ann", "DONE") == "OK Post" and send("ann", "DONE") == "OK Scan"
    expect send("ann", "DONE").starts_with("ERR no_task ")
  })
}

test "a stranger is disconnected, and their later lines aren't run" {
  with_server(() => {
    for line in ["SHOW", "HELLO ", "HELLO ann", "HELLO {token("eve")}"] {
      reply = write_bytes(line, "{line}\nHELLO {token("ann")}\n", 1s)
      expect reply.bytes() == "ERR token Begin with HELLO and your token.\n"
      expect reply.is_closed()
    }
  })
}

test "a stranger who never finishes their first line is disconnected" {
  with_server(() => {
    _ = write_bytes("eve", "HELLO ", 1s)
    expect listen("eve", 70s) == "BYE A whole line did not arrive in time."
  })
}

test "one employee can't take every connection" {
  with_morning(() => {
    replies = List.filled_by(30, n => send("bo {n}", "HELLO {token("bo")}"))
    expect replies[..20].all(reply => reply == "OK employee bo")
    expect replies[20..].all(reply => reply.ends_with("\nBYE You have too many connections open."))

    expect sign_in("sue") == "" and send("sue", "EMERGENCY Leave now.").ends_with("OK 1")
    for n in 0..20 { expect listen("bo {n}", 10ms).starts_with("EMERGENCY 1 ") }
    close("bo 0")
    wait(1s)
    expect sign_in("bo").starts_with("EMERGENCY 1 ")
  })
}

test "a mistake leaves the plan as it was, and the connection open" {
  with_server(() => {
    start_work("ann", "PLAN 1h")
    expect send("ann", "PLAM").starts_with("ERR unknown ")
    expect send("ann", "PLAN 5m | task").starts_with("ERR time ")
    expect send("ann", "SHOW") == "WARNING 1 hour\nOK"
  })
}

test "a shutdown doesn't wait for people who are listening" {
  with_server(() => {
    start_work("ann", morning)
    since = checkpoint()
    stop(:shutdown)
    expect since.exit_codes() == [0]
    expect checkpoint().at - since.at < 1000
  })
}

test "a shutdown waits a little for a change that's being saved, but not for a stuck disk" {
  with_morning(() => {
    delay = each(1s, 5m)
    set_disk_fault(:slow(delay))
    _ = write_bytes("sam", "CHANGE ann 11:30 The lift stops.\n", 10ms)
    _ = write_bytes("sue", "HELLO {token("sue")}\nEMERGENCY Leave now.\n", 10ms)
    since = checkpoint()
    stop(:shutdown)
    expect checkpoint().at - since.at < 10_000
    if delay == 1s {
      expect listen("sam").ends_with("OK 1\nBYE The broker is stopping.")
    }
  })
}

// ## Old data

test "an announcement is forgotten a month after it's over, and a leaver's plan within the hour" {
  with_morning(() => {
    start_work("bo", morning)
    expect publish("bo 11:00..12:00 The lift stops.") == "OK 1"
    expect publish("bo 2027-06-01T09:00 We move upstairs.") == "OK 2"
    restart(:shutdown, settings: ["EMPLOYEES=bo:{token("bo")}"])
    move_clock(31 * 24h)
    wait(61m)

    expect reconnect("sam") == ""
    expect send("sam", "STATUS 1").starts_with("ERR no_such_notice ")
    expect send("sam", "STATUS 2").starts_with("WAITING 2 bo ")
    expect publish("bo 2027-06-02T09:00 We move back.") == "OK 3"
    expect stored_rows("plans").size == 1
    expect reconnect("bo") == "" and send("bo", "SHOW").starts_with("WARNING 30 minutes")
  })
}

test "a change's versions are forgotten together, a month after the last is over" {
  with_meeting(() => {
    expect send("sam", "REPLACE 1 2027-03-10T12:00..12:30 Next week").ends_with("OK 2")
    expect send("sam", "WITHDRAW 2 It is off.").ends_with("OK 3")
    for name in ["ann", "bo"] { close(name) }
    for is_kept in [true, false] {
      move_clock(31 * 24h)
      wait(61m)
      _ = reconnect("sam")
      for id in 1..=3 {
        expect send("sam", "STATUS {id}").ends_with("OK {id}") == is_kept
      }
    }

    expect stored_rows("cancellations").is_empty()
  })
}

// ## Privacy

// Returns all that the others are sent on a morning when Ann has this plan. She overruns and
// finishes a task along the way, and confirms the late change and the emergency.
fn what_others_hear(anns_plan: Str) -> List<Text> {
  var heard = List<Text>()
  with_server(() => {
    start_work("ann", anns_plan)
    start_work("bo", morning)
    expect sign_in("sam") == "" and sign_in("sue") == ""
    skip_to("09:10:20.500")
    for line in ["CHANGE * 11:30 The lift stops.", "CHANGE * 09:05 Late.", "EMERGENCY Leave now."] {
      heard.push(send("sam", line))
    }

    expect listen("ann").contains("EMERGENCY 3 ")
    for line in ["OVERRUN 09:50", "GOT 2", "GOT 3", "DONE"] {
      expect send("ann", line).starts_with("OK")
    }

    probes = [
      "SHOW",
      "SHOW ann",
      "DONE",
      "OVERRUN 11:00",
      morning,
      "HELLO {token("ann")}",
      "STATUS 1",
      "STATUS 2",
      "STATUS 3",
      "GOT 1",
      "GOT 2",
      "CHANGE ann 12:00..12:30 Lunch is late.",
      "CHANGE ann 08:00..08:30 Over.",
      "EMERGENCY_TO ann Call home.",
    ]
    for name in ["bo", "sam", "sue"] {
      heard.push(listen(name))
      for line in probes { heard.push(send(name, line)) }
    }

    skip_to("13:00")
    for name in ["bo", "sam", "sue"] { heard.push(listen(name) + reconnect(name)) }
  })

  heard
}

test "nobody can tell two plans apart if they have the same warning and the same next break" {
  heard = what_others_hear(morning)
  expect heard.any(text => text.contains("WAITING 1 ann should get it at 10:30"))
  expect heard == what_others_hear(
    "PLAN 30m | task 08:00..09:20 See the doctor | break 10:30..10:35 Lie down"
      + " | task 11:40..15:00 Look for a job"
  )
}
