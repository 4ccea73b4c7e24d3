// Keeping a plan up to date, and keeping it private.
import server/scenarios { wait }
import ./situations { morning }
import ./steps {
  listen, publish, reconnect, restart, send, sign_in, skip_to, start_work, token, with_server,
}

with scenarios

test "an overrun moves the rest of the plan, and DONE ends the task" {
  with_server(() => {
    start_work("ann", "PLAN 30m | task 09:00..09:05 Post | break 09:05..09:15 Tea")
    expect send("ann", "OVERRUN 09:20") == "OK Post"
    expect send("ann", "SHOW").contains("ENTRY 09:20 to 09:30 Tea (break)")

    wait(8m)
    expect send("ann", "DONE") == "OK Post"
    expect send("ann", "SHOW") == "WARNING 30 minutes\nENTRY 09:08 to 09:18 Tea (break)\nOK"
    expect send("ann", "DONE") == "ERR no_task No task is under way."
  })
}

test "sending a plan again ends a task that's past its planned end" {
  with_server(() => {
    entries = "task 09:00..09:30 Post | task 11:00..12:00 Scan"
    start_work("ann", "PLAN 30m | {entries}")
    expect sign_in("sam") == "" and publish("ann 14:00..14:30 Meeting") == "OK 1"
    skip_to("09:40")
    expect listen("ann") == ""
    expect send("ann", "PLAN 1h | {entries}") == """
      OK
      NOTICE 1 from sam, published at 09:00
      WHAT Meeting
      WHEN 14:00 to 14:30
      CHANGES You have nothing planned at that time.
      SAME 11:00 to 12:00 Scan
      WHY You are between tasks.
      END 1
      """
    expect send("ann", "DONE").starts_with("ERR no_task ")
  })
}

test "a second DONE ends the next task, if that has begun" {
  with_server(() => {
    start_work("ann", "PLAN 30m | task 09:00..09:30 Post | task 09:30..11:00 Scan")
    skip_to("09:40")
    expect send("ann", "DONE") == "OK Post" and send("ann", "DONE") == "OK Scan"
    expect send("ann", "DONE").starts_with("ERR no_task ")
  })
}

// ## Privacy

test "a plan is its owner's alone, and survives a power failure" {
  with_server(() => {
    start_work("ann", morning)
    restart(:power_cut)

    expect reconnect("ann") == "" and sign_in("bo") == ""
    expect send("bo", "SHOW") == "WARNING none\nOK"
    expect send("ann", "SHOW") == """
      WARNING 30 minutes
      ENTRY 09:00 to 10:00 Post
      ENTRY 10:00 to 10:30 Filing
      ENTRY 10:30 to 10:45 Tea (break)
      ENTRY 10:45 to 12:00 Scanning
      OK
      """
  })
}

// Returns all that the others are sent on a morning when Ann has this plan. She overruns and
// finishes a task along the way, and confirms the late change and the emergency.
fn what_others_hear(anns_plan: Str) -> List<Text> {
  var heard = List<Text>()
  with_server(() => {
    start_work("ann", anns_plan)
    start_work("bo", morning)
    expect sign_in("sam") == "" and sign_in("sue") == ""
    skip_to("09:10:20.500")
    for line in ["CHANGE * 11:30 The lift stops.", "CHANGE * 09:05 Late.", "EMERGENCY Leave now."] {
      heard.push(send("sam", line))
    }

    expect listen("ann").contains("EMERGENCY 3 ")
    for line in ["OVERRUN 09:50", "GOT 2", "GOT 3", "DONE"] {
      expect send("ann", line).starts_with("OK")
    }

    probes = [
      "SHOW",
      "SHOW ann",
      "DONE",
      "OVERRUN 11:00",
      morning,
      "HELLO {token("ann")}",
      "STATUS 1",
      "STATUS 2",
      "STATUS 3",
      "GOT 1",
      "GOT 2",
      "CHANGE ann 12:00..12:30 Lunch is late.",
      "CHANGE ann 08:00..08:30 Over.",
      "EMERGENCY_TO ann Call home.",
    ]
    for name in ["bo", "sam", "sue"] {
      heard.push(listen(name))
      for line in probes { heard.push(send(name, line)) }
    }

    skip_to("13:00")
    for name in ["bo", "sam", "sue"] { heard.push(listen(name) + reconnect(name)) }
  })

  heard
}

test "nobody can tell two plans apart if they have the same warning and the same next break" {
  heard = what_others_hear(morning)
  expect heard.any(text => text.contains("WAITING 1 ann should get it at 10:30"))
  expect heard == what_others_hear(
    "PLAN 30m | task 08:00..09:20 See the doctor | break 10:30..10:35 Lie down"
      + " | task 11:40..15:00 Look for a job"
  )
}
