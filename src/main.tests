// These tests run the real main on a simulated network, disk and clock, from just after 09:00.
import server/scenarios {
  checkpoint, close, move_clock, set_disk_fault, stored_rows, wait, write_bytes,
}
import ./helpers { at }
import ./model { after_nine }
import ./scenes/lines { exceptions_in, outline }
import ./scenes/situations { morning, with_evening, with_meeting, with_morning }
import ./scenes/steps {
  listen, notice_after, publish, reconnect, restart, send, sign_in, skip_to, start_work, stop,
  time_now, token, with_server,
}

with scenarios

// ## Signing in, and plans

test "a plan is its owner's alone, and survives a power failure" {
  with_server(() => {
    start_work("ann", morning)
    restart(:power_cut)

    expect reconnect("ann") == "" and sign_in("bo") == ""
    expect send("bo", "SHOW") == "WARNING none\nOK"
    expect send("ann", "SHOW") == """
      WARNING 30 minutes
      ENTRY 09:00 to 10:00 Post
      ENTRY 10:00 to 10:30 Filing
      ENTRY 10:30 to 10:45 Tea (break)
      ENTRY 10:45 to 12:00 Scanning
      OK
      """
  })
}

test "an overrun moves the rest of the plan, and DONE ends the task" {
  with_server(() => {
    start_work("ann", "PLAN 30m | task 09:00..09:05 Post | break 09:05..09:15 Tea")
    expect send("ann", "OVERRUN 09:20") == "OK Post"
    expect send("ann", "SHOW").contains("ENTRY 09:20 to 09:30 Tea (break)")

    wait(8m)
    expect send("ann", "DONE") == "OK Post"
    expect send("ann", "SHOW") == "WARNING 30 minutes\nENTRY 09:08 to 09:18 Tea (break)\nOK"
    expect send("ann", "DONE") == "ERR no_task No task is under way."
  })
}

test "sending a plan again ends a task that's past its planned end" {
  with_server(() => {
    entries = "task 09:00..09:30 Post | task 11:00..12:00 Scan"
    start_work("ann", "PLAN 30m | {entries}")
    expect sign_in("sam") == "" and publish("ann 14:00..14:30 Meeting") == "OK 1"
    skip_to("09:40")
    expect listen("ann") == ""
    expect send("ann", "PLAN 1h | {entries}") == """
      OK
      NOTICE 1 from sam, published at 09:00
      WHAT Meeting
      WHEN 14:00 to 14:30
      CHANGES You have nothing planned at that time.
      SAME 11:00 to 12:00 Scan
      WHY You are between tasks.
      END 1
      """
    expect send("ann", "DONE").starts_with("ERR no_task ")
  })
}

test "a second DONE ends the next task, if that has begun" {
  with_server(() => {
    start_work("ann", "PLAN 30m | task 09:00..09:30 Post | task 09:30..11:00 Scan")
    skip_to("09:40")
    expect send("ann", "DONE") == "OK Post" and send("ann", "DONE") == "OK Scan"
    expect send("ann", "DONE").starts_with("ERR no_task ")
  })
}

test "a stranger is disconnected, and their later lines aren't run" {
  with_server(() => {
    for line in ["SHOW", "HELLO ", "HELLO ann", "HELLO {token("eve")}"] {
      reply = write_bytes(line, "{line}\nHELLO {token("ann")}\n", 1s)
      expect reply.bytes() == "ERR token Begin with HELLO and your token.\n"
      expect reply.is_closed()
    }
  })
}

test "a stranger who never finishes their first line is disconnected" {
  with_server(() => {
    _ = write_bytes("eve", "HELLO ", 1s)
    expect listen("eve", 70s) == "BYE A whole line did not arrive in time."
  })
}

test "one employee can't take every connection" {
  with_morning(() => {
    replies = List.filled_by(30, n => send("bo {n}", "HELLO {token("bo")}"))
    expect replies[..20].all(reply => reply == "OK employee bo")
    expect replies[20..].all(reply => reply.ends_with("\nBYE You have too many connections open."))

    expect sign_in("sue") == "" and send("sue", "EMERGENCY Leave now.").ends_with("OK 1")
    for n in 0..20 { expect listen("bo {n}", 10ms).starts_with("EMERGENCY 1 ") }
    close("bo 0")
    wait(1s)
    expect sign_in("bo").starts_with("EMERGENCY 1 ")
  })
}

test "a mistake leaves the plan as it was, and the connection open" {
  with_server(() => {
    start_work("ann", "PLAN 1h")
    expect send("ann", "PLAM").starts_with("ERR unknown ")
    expect send("ann", "PLAN 5m | task").starts_with("ERR time ")
    expect send("ann", "SHOW") == "WARNING 1 hour\nOK"
  })
}

test "a shutdown doesn't wait for people who are listening" {
  with_server(() => {
    start_work("ann", morning)
    since = checkpoint()
    stop(:shutdown)
    expect since.exit_codes() == [0]
    expect checkpoint().at - since.at < 1000
  })
}

test "a shutdown waits a little for a change that's being saved, but not for a stuck disk" {
  with_morning(() => {
    delay = each(1s, 5m)
    set_disk_fault(:slow(delay))
    _ = write_bytes("sam", "CHANGE ann 11:30 The lift stops.\n", 10ms)
    _ = write_bytes("sue", "HELLO {token("sue")}\nEMERGENCY Leave now.\n", 10ms)
    since = checkpoint()
    stop(:shutdown)
    expect checkpoint().at - since.at < 10_000
    if delay == 1s {
      expect listen("sam").ends_with("OK 1\nBYE The broker is stopping.")
    }
  })
}

// ## Delivering notices

test "a notice waits for the preferred break, however long the task before it overruns" {
  with_morning(() => {
    expect publish("ann 11:30..11:45 The team meets in room 2.") == "OK 1"
    skip_to("10:00")
    expect send("ann", "DONE") == "OK Post"
    skip_to("10:29:59")
    expect listen("ann") == ""
    skip_to("10:40")
    expect listen("ann") == ""
    expect send("ann", "DONE") == """
      OK Filing
      NOTICE 1 from sam, published at 09:00
      WHAT The team meets in room 2.
      WHEN 11:30 to 11:45
      CHANGES 11:30 to 11:45 Scanning
      SAME 10:40 to 10:55 Tea (break)
      SAME 10:55 to 11:30 Scanning
      SAME 11:45 to 12:10 Scanning
      WHY You are on a break.
      END 1
      """
  })
}

test "after an early finish, the notice comes when the break starts" {
  with_morning(() => {
    start_work("bo", "PLAN 5m | task 09:00..09:30 Post | break 09:30..09:45 Tea")
    expect publish("bo 11:00 Use the back door.") == "OK 1"
    expect send("bo", "DONE") == "OK Post"
    skip_to("09:29:56")
    expect listen("bo") == ""
    expect listen("bo").contains("WHEN 11:00 onward")
  })
}

test "when an overrun pushes the break too late, the notice moves up to the end of a task" {
  with_morning(() => {
    expect publish("ann 11:05 Use the back door.") == "OK 1"
    skip_to("10:10")
    expect listen("ann") == ""
    expect send("ann", "DONE").contains("WHY You are between tasks.")
  })
}

test "a task that overruns is interrupted at the last moment that keeps the warning" {
  with_morning(() => {
    expect publish("ann 11:05 Use the back door.") == "OK 1"
    skip_to("10:34:40")
    expect listen("ann", 1m).contains("WHY Waiting for a break would give you less warning")
    expect at("10:34:55") <= time_now() < at("10:35")
  })
}

test "a request that's stuck on a slow disk doesn't cost someone their warning" {
  with_morning(() => {
    expect publish("ann 10:00 The lift stops.") == "OK 1"
    expect publish("ann 10:01 Use the back door.") == "OK 2"
    skip_to("09:29:50")
    set_disk_fault(:slow(20s))
    expect send("ann", "OVERRUN 10:10") == ""
    notice = listen("ann", 1m)
    expect notice.starts_with("NOTICE 1 ") and notice.ends_with("END 1")
    expect at("09:29:55") <= time_now() < at("09:30")

    expect listen("ann", 1m) == "OK Post"
    set_disk_fault(:ok)
    expect listen("sam").starts_with("UNCONFIRMED 1 ann ")
    expect send("ann", "GOT 1") == "OK"
    expect listen("sam") == "TOLD 1 ann got it at 09:29"
  })
}

test "a late change doesn't wait for a request that's stuck on a slow disk" {
  with_morning(() => {
    set_disk_fault(:slow(20s))
    expect send("sam", "CHANGE ann 09:01 The lift stops.") == ""
    wait(17s)
    expect send("ann", "OVERRUN 10:10") == ""
    expect listen("sam").starts_with("SHORT 1 ann ")
    expect listen("ann", 2s).starts_with("NOTICE 1 ")
    set_disk_fault(:ok)
  })
}

test "the wait for a new connection's plan doesn't cost someone their warning" {
  with_morning(() => {
    expect publish("ann 10:00 The lift stops.") == "OK 1"
    close("ann")
    skip_to("09:29:59")
    expect sign_in("ann").starts_with("NOTICE 1 ") and send("ann", "GOT 1") == "OK"
    expect send("sam", "STATUS 1") == "TOLD 1 ann got it at 09:29\nOK 1"
  })
}

test "a late change goes at once, to its recipients alone, while other notices still wait" {
  with_morning(() => {
    start_work("bo", "PLAN 5m")
    expect publish("ann 11:30 Use the back door.") == "OK 1"
    expect publish("ann 09:10 The lift stops.") == "OK 2"
    notice = listen("ann", 10ms)
    expect notice.starts_with("NOTICE 2 ") and notice.ends_with("so it could not wait.\nEND 2")
    expect listen("ann") == "" and listen("bo") == ""
  })
}

test "a notice is sent on each new connection until it's confirmed" {
  with_morning(() => {
    expect publish("* 11:30 Use the back door.") == "OK 1"
    expect sign_in("bo") == "" and listen("bo").starts_with("NOTICE 1 ")
    expect listen("bo") == ""
    expect reconnect("bo") == "" and listen("bo").starts_with("NOTICE 1 ")
    expect send("bo", "GOT 1") == "OK"
    expect reconnect("bo") == "" and listen("bo") == ""

    // Ann hasn't been sent hers yet.
    expect send("ann", "GOT 1").starts_with("ERR no_such_notice ")
  })
}

test "the plan that someone connects with times the notices that were waiting" {
  with_morning(() => {
    expect publish("bo 11:30 Use the back door.") == "OK 1"
    start_work("bo", morning)
    expect listen("bo") == ""
  })
}

test "a repeated change is one notice, and a faulty one is none" {
  with_morning(() => {
    expect publish("bo,ann,bo 11:30 Use the back door.") == "OK 1"
    expect publish("* 11:30 Use the back door.") == "OK 1"
    expect publish("bo,eve 11:30 Hello.").starts_with("ERR no_such_person ")
    expect publish("bo 08:00..08:30 Hello.").starts_with("ERR past ")
    expect publish("bo 11:30 Hello.\rEND 2").starts_with("ERR text ")
    expect send("ann", "CHANGE bo 11:30 Go home.").starts_with("ERR unknown ")
    expect send("sam", "SHOW").starts_with("ERR unknown ")
    expect sign_in("bo") == "" and listen("bo").count("NOTICE") == 1
  })
}

test "a period that's written with a hyphen is refused, wherever a time is read" {
  with_morning(() => {
    start_work("bo", "PLAN 5m")
    for slip in ["2027-03-02T09:00-10:00", "2027-03-02T14:00-15:00", "2027-03-02T23:00-00:00"] {
      expect publish("bo {slip} Meeting")
        == "ERR time Write a time as 14:00 or 2027-03-01T14:00, and a period as 14:00..15:00."
      expect publish("bo 11:00..{slip} Meeting").starts_with("ERR time ")
      expect send("ann", "OVERRUN {slip}").starts_with("ERR time ")
      expect send("ann", "PLAN 5m | task {slip} Post").starts_with("ERR time ")
    }

    expect listen("bo") == ""
    expect publish("bo 2027-03-02T09:00+01:00 Meeting") == "OK 1"
    expect listen("bo").contains("WHEN Tue 2 Mar 2027 08:00 onward")
  })
}

test "a period that's written with spaces is refused, and isn't taken for a time with no end" {
  with_evening(() => {
    for ending in ["- 21:00", "\u{2013}21:00", "..21:00", "To 9pm", "until 2027-12-01T21:00"] {
      expect publish("ann 20:00 {ending} Meeting").starts_with("ERR time ")
    }

    expect listen("ann") == ""
    for message in ["- Meeting", "Tom has 2 visitors", "to room 2", "21 visitors come"] {
      expect notice_after("CHANGE ann 20:00 {message}")
        .contains("\nWHAT {message}\nWHEN 20:00 onward\n")
    }

    expect notice_after("CHANGE ann 20:00..21:00 - 2 visitors")
      .contains("\nWHAT - 2 visitors\nWHEN 20:00 to 21:00\n")
    expect send("sam", "REPLACE 1 20:00 to 21:00 Meeting").starts_with("ERR time ")
    expect listen("ann") == "" and send("sam", "STATUS 1").starts_with("WAITING 1 ann ")
  })
}

test "west of Greenwich, a hyphen may begin the workplace's own offset" {
  with_server(() => {
    restart(:shutdown, settings: ["TZ=EST5EDT,M3.2.0,M11.1.0"])  // New York
    expect sign_in("sam") == ""
    for moment in ["03-02T09:00-05:00", "03-02T14:00Z", "11-07T01:30-04:00", "11-07T01:30-05:00"] {
      expect publish("ann 2027-{moment} Meeting").starts_with("OK ")
    }

    for moment in ["03-02T09:00-04:00", "03-02T09:00-10:00"] {
      expect publish("ann 2027-{moment} Meeting").starts_with("ERR time ")
    }
  })
}

test "the end of a period doesn't take its start's offset" {
  with_server(() => {
    restart(:shutdown, settings: ["TZ=GMT0BST,M3.5.0/1,M10.5.0"])  // London
    start_work("ann", "PLAN 30m")
    expect sign_in("sam") == ""
    expect notice_after("CHANGE ann 2027-07-02T14:00+02:00..15:00 Call")
      .contains("\nWHEN Fri 2 Jul 2027 13:00 to Fri 2 Jul 2027 15:00\n")
  })
}

test "a change that's published again after a correction is a new notice" {
  with_morning(() => {
    start_work("bo", "PLAN 5m")
    expect sign_in("sue") == ""
    expect publish("bo 11:30 Meet in room 2.") == "OK 1"
    expect send(each("sam", "sue"), "CHANGE * 14:00 Meet in room 3 instead.").ends_with("OK 2")
    expect listen("bo").count("NOTICE ") == 2

    expect publish("bo 11:30 Meet in room 2.") == "OK 3"
    expect listen("bo").contains("WHAT Meet in room 2.")

    // Neither of these can have corrected it.
    expect publish("ann 11:30 Meet in room 4.") == "OK 4"
    expect send("sam", "EMERGENCY Leave now.").ends_with("OK 5")
    expect publish("bo 11:30 Meet in room 2.") == "OK 3"
  })
}

test "a change that came before the plan is explained again with it, but a waiting one isn't" {
  with_morning(() => {
    start_work("bo", "PLAN 30m")
    expect publish("* 10:00..10:45 Training is in room 2.") == "OK 1"
    expect listen("bo").contains("CHANGES You have nothing planned at that time.")
    expect send("bo", "GOT 1") == "OK"
    expect send("bo", morning) == """
      REMINDER 1 from sam, published at 09:00
      WHAT Training is in room 2.
      WHEN 10:00 to 10:45
      CHANGES 10:00 to 10:30 Filing
      CHANGES 10:30 to 10:45 Tea (break)
      SAME 09:00 to 10:00 Post
      SAME 10:45 to 12:00 Scanning
      END 1
      OK
      """
    expect send("bo", "SHOW").contains("Training")
    expect not send("ann", "SHOW").contains("Training")
  })
}

test "an overrun into a change brings no notice, and SHOW tells of it" {
  with_server(() => {
    start_work("ann", "PLAN 30m | task 09:30..10:00 Post")
    expect sign_in("sam") == ""
    _ = notice_after("CHANGE ann 11:00..11:30 Meeting")
    expect send("ann", "GOT 1") == "OK"
    skip_to("09:40")
    expect send("ann", "OVERRUN 11:15") == "OK Post" and listen("ann") == ""
    expect send("ann", "SHOW").starts_with("""
      REMINDER 1 from sam, published at 09:00
      WHAT Meeting
      WHEN 11:00 to 11:30
      CHANGES 11:00 to 11:15 Post
      SAME 09:30 to 11:00 Post
      END 1
      """)
  })
}

// ## Exceptions to what's the same

const more_line = "MORE Send SHOW to see your other changes."

test "a notice that calls an hour the same points to the other change in it" {
  with_evening(() => {
    _ = notice_after("CHANGE ann 20:00..21:00 Meeting")
    expect send("ann", "GOT 1") == "OK"
    expect notice_after("CHANGE ann 22:00..22:30 Training") == """
      NOTICE 2 from sam, published at 09:00
      WHAT Training
      WHEN 22:00 to 22:30
      CHANGES 22:00 to 22:30 Scan
      SAME 20:00 to 22:00 Scan
      SAME 22:30 to 23:00 Scan
      EXCEPT 1 (20:00 to 21:00) Meeting
      WHY You are between tasks.
      END 2
      """
    shown = send("ann", "SHOW")
    expect outline(shown) == "REMINDER 1, REMINDER 2" and exceptions_in(shown).is_empty()
    expect notice_after("WITHDRAW 2 It is off.")
      .contains("\nSAME 20:00 to 23:00 Scan\nEXCEPT 1 (20:00 to 21:00) Meeting\nWHY ")
    expect exceptions_in(notice_after("REPLACE 1 21:00..21:30 Later")).is_empty()
  })
}

test "a change is only an exception if it has been sent, and shares time with what's the same" {
  with_evening(() => {
    for period in ["19:00..20:00", "22:10..22:20", "22:00..22:30", "21:00"] {
      expect exceptions_in(notice_after("CHANGE ann {period} Move")).is_empty()
    }

    expect exceptions_in(notice_after("CHANGE ann 20:00..20:30 Move")) == [
      "EXCEPT 2 (22:10 to 22:20) Move",
      "EXCEPT 3 (22:00 to 22:30) Move",
      "EXCEPT 4 (21:00 onward) Move",
    ]

    start_work("bo", "PLAN 30m | task 09:00..13:00 Scan")
    expect publish("bo 12:00..12:30 Move") == "OK 6" and publish("bo 09:20..09:25 Move") == "OK 7"
    heard = listen("bo")
    expect outline(heard) == "NOTICE 7" and exceptions_in(heard).is_empty()
  })
}

test "after five exceptions, one line stands for the rest" {
  with_evening(() => {
    var listed = ""
    for id in 1..=7 {
      (from, to) = (after_nine(650 + 10 * id), after_nine(660 + 10 * id))
      more = if id == 7 { "{more_line}\n" } else { "" }
      expect notice_after("CHANGE ann {from}..{to} Move").contains("23:00 Scan\n{listed}{more}WHY ")
      if id <= 5 { listed.add("EXCEPT {id} ({from} to {to}) Move\n") }
    }
  })
}

// ## Old data

test "an announcement is forgotten a month after it's over, and a leaver's plan within the hour" {
  with_morning(() => {
    start_work("bo", morning)
    expect publish("bo 11:00..12:00 The lift stops.") == "OK 1"
    expect publish("bo 2027-06-01T09:00 We move upstairs.") == "OK 2"
    restart(:shutdown, settings: ["EMPLOYEES=bo:{token("bo")}"])
    move_clock(31 * 24h)
    wait(61m)

    expect reconnect("sam") == ""
    expect send("sam", "STATUS 1").starts_with("ERR no_such_notice ")
    expect send("sam", "STATUS 2").starts_with("WAITING 2 bo ")
    expect publish("bo 2027-06-02T09:00 We move back.") == "OK 3"
    expect stored_rows("plans").size == 1
    expect reconnect("bo") == "" and send("bo", "SHOW").starts_with("WARNING 30 minutes")
  })
}

test "a change's versions are forgotten together, a month after the last is over" {
  with_meeting(() => {
    expect send("sam", "REPLACE 1 2027-03-10T12:00..12:30 Next week").ends_with("OK 2")
    expect send("sam", "WITHDRAW 2 It is off.").ends_with("OK 3")
    for name in ["ann", "bo"] { close(name) }
    for is_kept in [true, false] {
      move_clock(31 * 24h)
      wait(61m)
      _ = reconnect("sam")
      for id in 1..=3 {
        expect send("sam", "STATUS {id}").ends_with("OK {id}") == is_kept
      }
    }

    expect stored_rows("cancellations").is_empty()
  })
}

// ## Privacy

// Returns all that the others are sent on a morning when Ann has this plan. She overruns and
// finishes a task along the way, and confirms the late change and the emergency.
fn what_others_hear(anns_plan: Str) -> List<Text> {
  var heard = List<Text>()
  with_server(() => {
    start_work("ann", anns_plan)
    start_work("bo", morning)
    expect sign_in("sam") == "" and sign_in("sue") == ""
    skip_to("09:10:20.500")
    for line in ["CHANGE * 11:30 The lift stops.", "CHANGE * 09:05 Late.", "EMERGENCY Leave now."] {
      heard.push(send("sam", line))
    }

    expect listen("ann").contains("EMERGENCY 3 ")
    for line in ["OVERRUN 09:50", "GOT 2", "GOT 3", "DONE"] {
      expect send("ann", line).starts_with("OK")
    }

    probes = [
      "SHOW",
      "SHOW ann",
      "DONE",
      "OVERRUN 11:00",
      morning,
      "HELLO {token("ann")}",
      "STATUS 1",
      "STATUS 2",
      "STATUS 3",
      "GOT 1",
      "GOT 2",
      "CHANGE ann 12:00..12:30 Lunch is late.",
      "CHANGE ann 08:00..08:30 Over.",
      "EMERGENCY_TO ann Call home.",
    ]
    for name in ["bo", "sam", "sue"] {
      heard.push(listen(name))
      for line in probes { heard.push(send(name, line)) }
    }

    skip_to("13:00")
    for name in ["bo", "sam", "sue"] { heard.push(listen(name) + reconnect(name)) }
  })

  heard
}

test "nobody can tell two plans apart if they have the same warning and the same next break" {
  heard = what_others_hear(morning)
  expect heard.any(text => text.contains("WAITING 1 ann should get it at 10:30"))
  expect heard == what_others_hear(
    "PLAN 30m | task 08:00..09:20 See the doctor | break 10:30..10:35 Lie down"
      + " | task 11:40..15:00 Look for a job"
  )
}

// ## Races and failures

test "notices that are published just as a task ends each arrive once" {
  with_morning(() => {
    expect sign_in("sue") == ""
    requests = [
      ("sam", "CHANGE ann 10:45 The lift stops."),
      ("sue", "EMERGENCY Leave now."),
      ("ann", "DONE"),
    ]
    replies = simulate(only: [], () => tasks.map(requests, ((name, line)) => send(name, line)))
    expect replies[..2].map(reply => copy reply.last_bytes(4)).sorted() == ["OK 1", "OK 2"]

    heard = replies[2] + listen("ann")
    for text in ["OK Post", "The lift stops.", "Leave now."] { expect heard.count(text) == 1 }
  })
}

test "whatever fails, a change that's sent until it's accepted arrives once, and is reported" {
  with_morning(() => {
    close("ann")
    change = "ann 09:20 The lift stops."
    reply = simulate(() => publish(change))
    if reply != "OK 1" {
      _ = reconnect("sam")
      expect publish(change).starts_with("OK ")
    }

    restart(:power_cut)
    expect sign_in("ann") == "" and listen("ann").count("The lift stops.") == 1
    expect reconnect("sam").count("ann gets short notice") == 1
  })
}

// ## A generated morning

type Minutes = Int where 1 <= it <= 60
type Action = work(Minutes) | finish | publish(ahead: Minutes) | crash
type Actions = List<Action> where it.size <= 12

test "a notice comes exactly when its person is free or their warning begins" (actions: Actions) {
  with_server(() => {
    start_work("ann", "PLAN 15m | task 09:00..09:20 A | task 09:20..09:40 B | task 09:40..10:00 C")
    expect sign_in("sam") == ""
    var minute = 0, tasks_done = 0, published = 0, effects = Map<Int, Int>()
    for action in actions {
      minute += if action is :work(minutes) { minutes } else { 1 }
      skip_to(after_nine(minute))
      var is_free = tasks_done == 3 or minute < 20 * tasks_done, heard = ""
      match action {
        :work(_) => {}
        :finish => if not is_free {
          heard = send("ann", "DONE")
          tasks_done += 1
          is_free = true
        }
        :publish(ahead) => {
          published += 1
          effects[published] = minute + ahead
          expect send("sam", "CHANGE ann {after_nine(minute + ahead)} No. {published}")
            .contains("OK {published}")
        }
        :crash => {
          restart(:crash, reconnecting: ["sam"])
          heard = reconnect("ann")
        }
      }

      heard.add(listen("ann"))
      due = effects.filter((_, effect) => is_free or effect - minute <= 15).keys()
      expect heard.count("NOTICE ") == due.size
      for id in due {
        expect heard.contains("NOTICE {id} ") and send("ann", "GOT {id}") == "OK"
        _ = effects.swap_remove(id)
      }
    }
  })
}
