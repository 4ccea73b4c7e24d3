// These tests run the real main on a simulated network, disk and clock, from just after 09:00.
import server/scenarios {
  checkpoint, close, move_clock, set_disk_fault, stored_rows, wait, write_bytes,
}
import ./helpers { at }
import ./model { after_nine, Verdict, Who }
import ./scenes/lines { exceptions_in, headlines, outline, unconfirmed }
import ./scenes/situations { morning, with_evening, with_meeting, with_morning }
import ./scenes/steps {
  listen, notice_after, publish, reconnect, restart, send, sign_in, skip_to, start_again,
  start_work, stop, time_now, token, with_server,
}

with scenarios

// ## Signing in, and plans

test "a plan is its owner's alone, and survives a power failure" {
  with_server(() => {
    start_work("ann", morning)
    restart(:power_cut)

    expect reconnect("ann") == "" and sign_in("bo") == ""
    expect send("bo", "SHOW") == "WARNING none\nOK"
    expect send("ann", "SHOW") == """
      WARNING 30 minutes
      ENTRY 09:00 to 10:00 Post
      ENTRY 10:00 to 10:30 Filing
      ENTRY 10:30 to 10:45 Tea (break)
      ENTRY 10:45 to 12:00 Scanning
      OK
      """
  })
}

test "an overrun moves the rest of the plan, and DONE ends the task" {
  with_server(() => {
    start_work("ann", "PLAN 30m | task 09:00..09:05 Post | break 09:05..09:15 Tea")
    expect send("ann", "OVERRUN 09:20") == "OK Post"
    expect send("ann", "SHOW").contains("ENTRY 09:20 to 09:30 Tea (break)")

    wait(8m)
    expect send("ann", "DONE") == "OK Post"
    expect send("ann", "SHOW") == "WARNING 30 minutes\nENTRY 09:08 to 09:18 Tea (break)\nOK"
    expect send("ann", "DONE") == "ERR no_task No task is under way."
  })
}

test "sending a plan again ends a task that's past its planned end" {
  with_server(() => {
    entries = "task 09:00..09:30 Post | task 11:00..12:00 Scan"
    start_work("ann", "PLAN 30m | {entries}")
    expect sign_in("sam") == "" and publish("ann 14:00..14:30 Meeting") == "OK 1"
    skip_to("09:40")
    expect listen("ann") == ""
    expect send("ann", "PLAN 1h | {entries}") == """
      OK
      NOTICE 1 from sam, published at 09:00
      WHAT Meeting
      WHEN 14:00 to 14:30
      CHANGES You have nothing planned at that time.
      SAME 11:00 to 12:00 Scan
      WHY You are between tasks.
      END 1
      """
    expect send("ann", "DONE").starts_with("ERR no_task ")
  })
}

test "a second DONE ends the next task, if that has begun" {
  with_server(() => {
    start_work("ann", "PLAN 30m | task 09:00..09:30 Post | task 09:30..11:00 Scan")
    skip_to("09:40")
    expect send("ann", "DONE") == "OK Post" and send("ann", "DONE") == "OK Scan"
    expect send("ann", "DONE").starts_with("ERR no_task ")
  })
}

test "a stranger is disconnected, and their later lines aren't run" {
  with_server(() => {
    for line in ["SHOW", "HELLO ", "HELLO ann", "HELLO {token("eve")}"] {
      reply = write_bytes(line, "{line}\nHELLO {token("ann")}\n", 1s)
      expect reply.bytes() == "ERR token Begin with HELLO and your token.\n"
      expect reply.is_closed()
    }
  })
}

test "a stranger who never finishes their first line is disconnected" {
  with_server(() => {
    _ = write_bytes("eve", "HELLO ", 1s)
    expect listen("eve", 70s) == "BYE A whole line did not arrive in time."
  })
}

test "one employee can't take every connection" {
  with_morning(() => {
    replies = List.filled_by(30, n => send("bo {n}", "HELLO {token("bo")}"))
    expect replies[..20].all(reply => reply == "OK employee bo")
    expect replies[20..].all(reply => reply.ends_with("\nBYE You have too many connections open."))

    expect sign_in("sue") == "" and send("sue", "EMERGENCY Leave now.").ends_with("OK 1")
    for n in 0..20 { expect listen("bo {n}", 10ms).starts_with("EMERGENCY 1 ") }
    close("bo 0")
    wait(1s)
    expect sign_in("bo").starts_with("EMERGENCY 1 ")
  })
}

test "a mistake leaves the plan as it was, and the connection open" {
  with_server(() => {
    start_work("ann", "PLAN 1h")
    expect send("ann", "PLAM").starts_with("ERR unknown ")
    expect send("ann", "PLAN 5m | task").starts_with("ERR time ")
    expect send("ann", "SHOW") == "WARNING 1 hour\nOK"
  })
}

test "a shutdown doesn't wait for people who are listening" {
  with_server(() => {
    start_work("ann", morning)
    since = checkpoint()
    stop(:shutdown)
    expect since.exit_codes() == [0]
    expect checkpoint().at - since.at < 1000
  })
}

test "a shutdown waits a little for a change that's being saved, but not for a stuck disk" {
  with_morning(() => {
    delay = each(1s, 5m)
    set_disk_fault(:slow(delay))
    _ = write_bytes("sam", "CHANGE ann 11:30 The lift stops.\n", 10ms)
    _ = write_bytes("sue", "HELLO {token("sue")}\nEMERGENCY Leave now.\n", 10ms)
    since = checkpoint()
    stop(:shutdown)
    expect checkpoint().at - since.at < 10_000
    if delay == 1s {
      expect listen("sam").ends_with("OK 1\nBYE The broker is stopping.")
    }
  })
}

// ## Delivering notices

test "a notice waits for the preferred break, however long the task before it overruns" {
  with_morning(() => {
    expect publish("ann 11:30..11:45 The team meets in room 2.") == "OK 1"
    skip_to("10:00")
    expect send("ann", "DONE") == "OK Post"
    skip_to("10:29:59")
    expect listen("ann") == ""
    skip_to("10:40")
    expect listen("ann") == ""
    expect send("ann", "DONE") == """
      OK Filing
      NOTICE 1 from sam, published at 09:00
      WHAT The team meets in room 2.
      WHEN 11:30 to 11:45
      CHANGES 11:30 to 11:45 Scanning
      SAME 10:40 to 10:55 Tea (break)
      SAME 10:55 to 11:30 Scanning
      SAME 11:45 to 12:10 Scanning
      WHY You are on a break.
      END 1
      """
  })
}

test "after an early finish, the notice comes when the break starts" {
  with_morning(() => {
    start_work("bo", "PLAN 5m | task 09:00..09:30 Post | break 09:30..09:45 Tea")
    expect publish("bo 11:00 Use the back door.") == "OK 1"
    expect send("bo", "DONE") == "OK Post"
    skip_to("09:29:56")
    expect listen("bo") == ""
    expect listen("bo").contains("WHEN 11:00 onward")
  })
}

test "when an overrun pushes the break too late, the notice moves up to the end of a task" {
  with_morning(() => {
    expect publish("ann 11:05 Use the back door.") == "OK 1"
    skip_to("10:10")
    expect listen("ann") == ""
    expect send("ann", "DONE").contains("WHY You are between tasks.")
  })
}

test "a task that overruns is interrupted at the last moment that keeps the warning" {
  with_morning(() => {
    expect publish("ann 11:05 Use the back door.") == "OK 1"
    skip_to("10:34:40")
    expect listen("ann", 1m).contains("WHY Waiting for a break would give you less warning")
    expect at("10:34:55") <= time_now() < at("10:35")
  })
}

test "a request that's stuck on a slow disk doesn't cost someone their warning" {
  with_morning(() => {
    expect publish("ann 10:00 The lift stops.") == "OK 1"
    expect publish("ann 10:01 Use the back door.") == "OK 2"
    skip_to("09:29:50")
    set_disk_fault(:slow(20s))
    expect send("ann", "OVERRUN 10:10") == ""
    notice = listen("ann", 1m)
    expect notice.starts_with("NOTICE 1 ") and notice.ends_with("END 1")
    expect at("09:29:55") <= time_now() < at("09:30")

    expect listen("ann", 1m) == "OK Post"
    set_disk_fault(:ok)
    expect listen("sam").starts_with("UNCONFIRMED 1 ann ")
    expect send("ann", "GOT 1") == "OK"
    expect listen("sam") == "TOLD 1 ann got it at 09:29"
  })
}

test "a late change doesn't wait for a request that's stuck on a slow disk" {
  with_morning(() => {
    set_disk_fault(:slow(20s))
    expect send("sam", "CHANGE ann 09:01 The lift stops.") == ""
    wait(17s)
    expect send("ann", "OVERRUN 10:10") == ""
    expect listen("sam").starts_with("SHORT 1 ann ")
    expect listen("ann", 2s).starts_with("NOTICE 1 ")
    set_disk_fault(:ok)
  })
}

test "the wait for a new connection's plan doesn't cost someone their warning" {
  with_morning(() => {
    expect publish("ann 10:00 The lift stops.") == "OK 1"
    close("ann")
    skip_to("09:29:59")
    expect sign_in("ann").starts_with("NOTICE 1 ") and send("ann", "GOT 1") == "OK"
    expect send("sam", "STATUS 1") == "TOLD 1 ann got it at 09:29\nOK 1"
  })
}

test "a late change goes at once, to its recipients alone, while other notices still wait" {
  with_morning(() => {
    start_work("bo", "PLAN 5m")
    expect publish("ann 11:30 Use the back door.") == "OK 1"
    expect publish("ann 09:10 The lift stops.") == "OK 2"
    notice = listen("ann", 10ms)
    expect notice.starts_with("NOTICE 2 ") and notice.ends_with("so it could not wait.\nEND 2")
    expect listen("ann") == "" and listen("bo") == ""
  })
}

test "a notice is sent on each new connection until it's confirmed" {
  with_morning(() => {
    expect publish("* 11:30 Use the back door.") == "OK 1"
    expect sign_in("bo") == "" and listen("bo").starts_with("NOTICE 1 ")
    expect listen("bo") == ""
    expect reconnect("bo") == "" and listen("bo").starts_with("NOTICE 1 ")
    expect send("bo", "GOT 1") == "OK"
    expect reconnect("bo") == "" and listen("bo") == ""

    // Ann hasn't been sent hers yet.
    expect send("ann", "GOT 1").starts_with("ERR no_such_notice ")
  })
}

test "the plan that someone connects with times the notices that were waiting" {
  with_morning(() => {
    expect publish("bo 11:30 Use the back door.") == "OK 1"
    start_work("bo", morning)
    expect listen("bo") == ""
  })
}

test "a repeated change is one notice, and a faulty one is none" {
  with_morning(() => {
    expect publish("bo,ann,bo 11:30 Use the back door.") == "OK 1"
    expect publish("* 11:30 Use the back door.") == "OK 1"
    expect publish("bo,eve 11:30 Hello.").starts_with("ERR no_such_person ")
    expect publish("bo 08:00..08:30 Hello.").starts_with("ERR past ")
    expect publish("bo 11:30 Hello.\rEND 2").starts_with("ERR text ")
    expect send("ann", "CHANGE bo 11:30 Go home.").starts_with("ERR unknown ")
    expect send("sam", "SHOW").starts_with("ERR unknown ")
    expect sign_in("bo") == "" and listen("bo").count("NOTICE") == 1
  })
}

test "a period that's written with a hyphen is refused, wherever a time is read" {
  with_morning(() => {
    start_work("bo", "PLAN 5m")
    for slip in ["2027-03-02T09:00-10:00", "2027-03-02T14:00-15:00", "2027-03-02T23:00-00:00"] {
      expect publish("bo {slip} Meeting")
        == "ERR time Write a time as 14:00 or 2027-03-01T14:00, and a period as 14:00..15:00."
      expect publish("bo 11:00..{slip} Meeting").starts_with("ERR time ")
      expect send("ann", "OVERRUN {slip}").starts_with("ERR time ")
      expect send("ann", "PLAN 5m | task {slip} Post").starts_with("ERR time ")
    }

    expect listen("bo") == ""
    expect publish("bo 2027-03-02T09:00+01:00 Meeting") == "OK 1"
    expect listen("bo").contains("WHEN Tue 2 Mar 2027 08:00 onward")
  })
}

test "a period that's written with spaces is refused, and isn't taken for a time with no end" {
  with_evening(() => {
    for ending in ["- 21:00", "\u{2013}21:00", "..21:00", "To 9pm", "until 2027-12-01T21:00"] {
      expect publish("ann 20:00 {ending} Meeting").starts_with("ERR time ")
    }

    expect listen("ann") == ""
    for message in ["- Meeting", "Tom has 2 visitors", "to room 2", "21 visitors come"] {
      expect notice_after("CHANGE ann 20:00 {message}")
        .contains("\nWHAT {message}\nWHEN 20:00 onward\n")
    }

    expect notice_after("CHANGE ann 20:00..21:00 - 2 visitors")
      .contains("\nWHAT - 2 visitors\nWHEN 20:00 to 21:00\n")
    expect send("sam", "REPLACE 1 20:00 to 21:00 Meeting").starts_with("ERR time ")
    expect listen("ann") == "" and send("sam", "STATUS 1").starts_with("WAITING 1 ann ")
  })
}

test "west of Greenwich, a hyphen may begin the workplace's own offset" {
  with_server(() => {
    restart(:shutdown, settings: ["TZ=EST5EDT,M3.2.0,M11.1.0"])  // New York
    expect sign_in("sam") == ""
    for moment in ["03-02T09:00-05:00", "03-02T14:00Z", "11-07T01:30-04:00", "11-07T01:30-05:00"] {
      expect publish("ann 2027-{moment} Meeting").starts_with("OK ")
    }

    for moment in ["03-02T09:00-04:00", "03-02T09:00-10:00"] {
      expect publish("ann 2027-{moment} Meeting").starts_with("ERR time ")
    }
  })
}

test "the end of a period doesn't take its start's offset" {
  with_server(() => {
    restart(:shutdown, settings: ["TZ=GMT0BST,M3.5.0/1,M10.5.0"])  // London
    start_work("ann", "PLAN 30m")
    expect sign_in("sam") == ""
    expect notice_after("CHANGE ann 2027-07-02T14:00+02:00..15:00 Call")
      .contains("\nWHEN Fri 2 Jul 2027 13:00 to Fri 2 Jul 2027 15:00\n")
  })
}

test "a change that's published again after a correction is a new notice" {
  with_morning(() => {
    start_work("bo", "PLAN 5m")
    expect sign_in("sue") == ""
    expect publish("bo 11:30 Meet in room 2.") == "OK 1"
    expect send(each("sam", "sue"), "CHANGE * 14:00 Meet in room 3 instead.").ends_with("OK 2")
    expect listen("bo").count("NOTICE ") == 2

    expect publish("bo 11:30 Meet in room 2.") == "OK 3"
    expect listen("bo").contains("WHAT Meet in room 2.")

    // Neither of these can have corrected it.
    expect publish("ann 11:30 Meet in room 4.") == "OK 4"
    expect send("sam", "EMERGENCY Leave now.").ends_with("OK 5")
    expect publish("bo 11:30 Meet in room 2.") == "OK 3"
  })
}

test "a change that came before the plan is explained again with it, but a waiting one isn't" {
  with_morning(() => {
    start_work("bo", "PLAN 30m")
    expect publish("* 10:00..10:45 Training is in room 2.") == "OK 1"
    expect listen("bo").contains("CHANGES You have nothing planned at that time.")
    expect send("bo", "GOT 1") == "OK"
    expect send("bo", morning) == """
      REMINDER 1 from sam, published at 09:00
      WHAT Training is in room 2.
      WHEN 10:00 to 10:45
      CHANGES 10:00 to 10:30 Filing
      CHANGES 10:30 to 10:45 Tea (break)
      SAME 09:00 to 10:00 Post
      SAME 10:45 to 12:00 Scanning
      END 1
      OK
      """
    expect send("bo", "SHOW").contains("Training")
    expect not send("ann", "SHOW").contains("Training")
  })
}

test "an overrun into a change brings no notice, and SHOW tells of it" {
  with_server(() => {
    start_work("ann", "PLAN 30m | task 09:30..10:00 Post")
    expect sign_in("sam") == ""
    _ = notice_after("CHANGE ann 11:00..11:30 Meeting")
    expect send("ann", "GOT 1") == "OK"
    skip_to("09:40")
    expect send("ann", "OVERRUN 11:15") == "OK Post" and listen("ann") == ""
    expect send("ann", "SHOW").starts_with("""
      REMINDER 1 from sam, published at 09:00
      WHAT Meeting
      WHEN 11:00 to 11:30
      CHANGES 11:00 to 11:15 Post
      SAME 09:30 to 11:00 Post
      END 1
      """)
  })
}

// ## Exceptions to what's the same

const more_line = "MORE Send SHOW to see your other changes."

test "a notice that calls an hour the same points to the other change in it" {
  with_evening(() => {
    _ = notice_after("CHANGE ann 20:00..21:00 Meeting")
    expect send("ann", "GOT 1") == "OK"
    expect notice_after("CHANGE ann 22:00..22:30 Training") == """
      NOTICE 2 from sam, published at 09:00
      WHAT Training
      WHEN 22:00 to 22:30
      CHANGES 22:00 to 22:30 Scan
      SAME 20:00 to 22:00 Scan
      SAME 22:30 to 23:00 Scan
      EXCEPT 1 (20:00 to 21:00) Meeting
      WHY You are between tasks.
      END 2
      """
    shown = send("ann", "SHOW")
    expect outline(shown) == "REMINDER 1, REMINDER 2" and exceptions_in(shown).is_empty()
    expect notice_after("WITHDRAW 2 It is off.")
      .contains("\nSAME 20:00 to 23:00 Scan\nEXCEPT 1 (20:00 to 21:00) Meeting\nWHY ")
    expect exceptions_in(notice_after("REPLACE 1 21:00..21:30 Later")).is_empty()
  })
}

test "a change is only an exception if it has been sent, and shares time with what's the same" {
  with_evening(() => {
    for period in ["19:00..20:00", "22:10..22:20", "22:00..22:30", "21:00"] {
      expect exceptions_in(notice_after("CHANGE ann {period} Move")).is_empty()
    }

    expect exceptions_in(notice_after("CHANGE ann 20:00..20:30 Move")) == [
      "EXCEPT 2 (22:10 to 22:20) Move",
      "EXCEPT 3 (22:00 to 22:30) Move",
      "EXCEPT 4 (21:00 onward) Move",
    ]

    start_work("bo", "PLAN 30m | task 09:00..13:00 Scan")
    expect publish("bo 12:00..12:30 Move") == "OK 6" and publish("bo 09:20..09:25 Move") == "OK 7"
    heard = listen("bo")
    expect outline(heard) == "NOTICE 7" and exceptions_in(heard).is_empty()
  })
}

test "after five exceptions, one line stands for the rest" {
  with_evening(() => {
    var listed = ""
    for id in 1..=7 {
      (from, to) = (after_nine(650 + 10 * id), after_nine(660 + 10 * id))
      more = if id == 7 { "{more_line}\n" } else { "" }
      expect notice_after("CHANGE ann {from}..{to} Move").contains("23:00 Scan\n{listed}{more}WHY ")
      if id <= 5 { listed.add("EXCEPT {id} ({from} to {to}) Move\n") }
    }
  })
}

// ## Telling supervisors

test "the reply to a change names those who get short notice" {
  with_morning(() => {
    start_work("bo", "PLAN 5m | task 09:00..09:15 Post | break 09:15..09:30 Tea")
    skip_to("09:09:59.500")
    expect send("sam", "CHANGE * 09:30 The lift stops.") == """
      SHORT 1 ann gets short notice (asked for 30 minutes, given 20 minutes)
      WAITING 1 bo should get it at 09:15
      OK 1
      """
    expect send("bo", "OVERRUN 09:20") == "OK Post"
    expect send("sam", "STATUS 1").contains("WAITING 1 bo should get it at 09:20")

    expect listen("ann").starts_with("NOTICE 1 ") and send("ann", "GOT 1") == "OK"
    expect listen("sam")
      == "TOLD_SHORT 1 ann got it at 09:09 (asked for 30 minutes, given 20 minutes)"
  })
}

test "a notice that arrives in time doesn't trouble the supervisor" {
  with_morning(() => {
    expect publish("ann 10:00 The lift stops.") == "OK 1"
    skip_to("09:29:54")
    expect listen("ann").starts_with("NOTICE 1 ") and send("ann", "GOT 1") == "OK"
    expect listen("sam", 10s) == ""
    expect send("sam", "STATUS 1") == "TOLD 1 ann got it at 09:29\nOK 1"
    expect sign_in("sue") == ""
    for line in ["STATUS 1", "GOT 1", "STATUS 2"] {
      expect send("sue", line).starts_with("ERR no_such_notice ")
    }
  })
}

test "the supervisor hears when someone who is away loses their warning" {
  with_morning(() => {
    expect publish("ann 10:00 The lift stops.") == "OK 1"
    close("ann")
    skip_to("09:29:59")
    expect listen("sam") == "UNCONFIRMED 1 ann should have it by now, and has not confirmed it"

    skip_to("09:50")
    expect sign_in("ann") == "" and listen("ann").starts_with("NOTICE 1 ")
    expect send("ann", "GOT 1") == "OK"
    expect listen("sam").starts_with("TOLD_SHORT 1 ann got it at 09:50 ")
  })
}

test "a change that's over isn't sent, and its author is told so until they confirm" {
  with_morning(() => {
    expect publish("bo 10:00..10:15 The lift stops.") == "OK 1"
    close("sam")
    skip_to("10:15")
    expect sign_in("bo") == "" and listen("bo") == ""

    missed = "MISSED 1 bo never confirmed it, and it is now over"
    expect sign_in("sam") == missed
    expect reconnect("sam") == missed
    expect send("sam", "GOT 1 MISSED ann,bo")
      == "ERR no_such_person One of those names is not a recipient's."
    expect send("sam", "GOT 1 MISSED bo") == "OK"
    expect reconnect("sam") == "" and listen("sam") == ""
  })
}

test "a GOT after the change is over counts from when the notice was sent" {
  with_server(() => {
    start_work("ann", "PLAN 30m")
    expect sign_in("sam") == ""
    _ = notice_after("CHANGE ann 10:00..10:30 Meeting")
    skip_to("10:31")
    _ = listen("sam")
    expect headlines(send("sam", "STATUS 1")) == ["MISSED 1 ann", "OK 1"]
    expect send("ann", "GOT 1") == "OK" and listen("sam") == "TOLD 1 ann got it at 09:00"
  })
}

test "bad news that clears up and comes back is told again, even if it was confirmed before" {
  with_morning(() => {
    expect publish("ann 09:20 The lift stops.") == "OK 1" and send("sam", "GOT 1") == "OK"
    _ = send("ann", "PLAN 5m")
    expect listen("sam").starts_with("WAITING 1 ann ")
    close("sam")
    _ = send("ann", "PLAN 30m")
    expect sign_in("sam").starts_with("SHORT 1 ann ")
  })
}

test "the supervisor sees who isn't connected, while there's time to tell them in person" {
  with_morning(() => {
    expect send("ann's phone", "HELLO {token("ann")}") == "OK employee ann"
    close("ann")
    reply = send("sam", "CHANGE * 11:30 The lift stops.")
    expect reply.contains("OFFLINE 1 bo is not connected") and not reply.contains("OFFLINE 1 ann")

    close("ann's phone")
    wait(1s)
    expect send("sam", "STATUS 1").contains("OFFLINE 1 ann ")
  })
}

test "extreme times and warnings are saved and reported like any others" {
  with_server(() => {
    restart(:shutdown, settings: ["TZ=<-12>12"])
    expect sign_in("sam") == ""
    start_work("bo", "PLAN 30000y | task 0000-01-01T00:00+14:00..9999-12-31T23:59-12:00 Post")
    expect publish("bo 9999-12-31T23:59-12:00 We close.") == "OK 1"
    expect listen("bo").contains("could not wait")
    restart(:power_cut)
    expect reconnect("sam").starts_with("SHORT 1 bo ")
    expect reconnect("bo") == "" and send("bo", "DONE").starts_with("OK Post")
  })
}

// ## Confirming reports

// Runs a scenario in which a reply has told Sam that Ann is short of warning, and that Bo isn't.
fn with_ann_short(scenario: fn()) {
  with_server(() => {
    start_work("ann", "PLAN 2h")
    start_work("bo", "PLAN 30m")
    expect sign_in("sam") == ""
    expect headlines(send("sam", "CHANGE ann,bo 10:00..10:15 The lift stops."))
      == ["SHORT 1 ann", "WAITING 1 bo", "OK 1"]
    for name in ["ann", "bo"] { expect listen(name).starts_with("NOTICE 1 ") }
    scenario()
  })
}

// Goes on until Sam has been told, unasked, that Bo is short too.
fn with_both_short(scenario: fn()) {
  with_ann_short(() => {
    expect send("bo", "PLAN 2h").ends_with("OK")
    expect headlines(listen("sam")) == ["SHORT 1 bo"]
    scenario()
  })
}

test "a plain GOT confirms the reply, and not a report that may have crossed with it" {
  with_both_short(() => {
    expect send("sam", "GOT 1") == "OK"
    expect headlines(reconnect("sam")) == ["SHORT 1 bo"]
    restart(:power_cut)
    expect headlines(reconnect("sam")) == ["SHORT 1 bo"]

    expect headlines(send("sam", "STATUS 1")).starts_with(["SHORT 1 ann", "SHORT 1 bo"])
    expect send("sam", "GOT 1") == "OK"
    expect reconnect("sam") == "" and listen("sam") == ""
  })
}

test "a report that came unasked is confirmed by its kind and its name" {
  with_both_short(() => {
    expect send("sam", "GOT 1") == "OK"
    expect headlines(reconnect("sam")) == ["SHORT 1 bo"]
    expect send("sam", "GOT 1 UNCONFIRMED bo") == "OK"
    for names in ["bo,cy", "*", "bo,*", "bo,"] {
      expect send("sam", "GOT 1 SHORT {names}").starts_with("ERR no_such_person ")
    }

    for rest in [
      "OFFLINE bo", "UNSAVED bo", "SPARED bo", "short bo", "SHORT", "bo", "SHORT bo ann",
    ] {
      expect send("sam", "GOT 1 {rest}").starts_with("ERR usage ")
    }

    expect sign_in("sue") == ""
    expect send("sue", "GOT 1 SHORT bo,cy").starts_with("ERR no_such_notice ")
    expect send("bo", "GOT 1 SHORT bo").starts_with("ERR usage ")

    expect headlines(reconnect("sam")) == ["SHORT 1 bo"]
    expect send("sam", "GOT 1 SHORT bo") == "OK" and send("sam", "GOT 1") == "OK"
    expect reconnect("sam") == "" and listen("sam") == ""
  })
}

test "a GOT from a connection that's behind doesn't undo another's" {
  with_ann_short(() => {
    expect headlines(send("phone", "HELLO {token("sam")}")).has("SHORT 1 ann")

    // A new connection has just looked for news, so it won't hear of Bo's plan for a second.
    _ = reconnect("sam")
    expect headlines(send("sam", "STATUS 1")).has("WAITING 1 bo")
    expect send("bo", "PLAN 2h").ends_with("OK")
    expect headlines(send("phone", "STATUS 1")).has("SHORT 1 bo")
    requests = [("phone", "GOT 1"), ("sam", each("GOT 1", "GOT 1 WAITING bo"))]
    expect tasks.map(requests, ((name, line)) => send(name, line)) == ["OK", "OK"]
    expect reconnect("sam") == "" and listen("sam") == ""
  })
}

// ## Bad news that comes back

// Ann is sent three versions of a meeting, and confirms none. Then it's 09:31.
fn with_three_versions(scenario: fn()) {
  with_server(() => {
    start_work("ann", "PLAN 30m")
    expect sign_in("sam") == ""
    _ = notice_after("CHANGE ann 10:00..10:30 Meeting")
    _ = notice_after("REPLACE 1 14:00..14:30 Meeting")
    _ = notice_after("REPLACE 2 15:00..15:30 Meeting")
    skip_to("09:31")
    expect headlines(listen("sam")) == ["UNCONFIRMED 3 ann"]
    scenario()
  })
}

test "bad news that an employee's GOT cleared up is told again when it comes back" {
  with_three_versions(() => {
    expect send("sam", "GOT 3 UNCONFIRMED ann") == "OK"
    is_cleared = each(true, false)
    if is_cleared {
      expect send("ann", "GOT 2") == "OK" and headlines(listen("sam")) == ["WAITING 3 ann"]
    }

    for name in ["ann", "sam"] { close(name) }
    skip_to("13:45")
    news = if is_cleared { unconfirmed(3, "ann") } else { "" }
    expect sign_in("sam") == news.trim() and reconnect("sam") == news.trim()
    restart(:shutdown)
    expect reconnect("sam") == news.trim()
    expect send("sam", "GOT 3 UNCONFIRMED ann") == "OK"
    expect reconnect("sam") == "" and listen("sam") == ""
  })
}

test "bad news that removing a leaver's plan cleared up is told again when it comes back" {
  with_server(() => {
    start_work("bo", "PLAN 5h")
    close("bo")
    expect sign_in("sam") == "" and publish("bo 14:30..15:00 Meeting") == "OK 1"
    skip_to("09:31")
    expect headlines(listen("sam")) == ["UNCONFIRMED 1 bo"]
    expect send("sam", "GOT 1 UNCONFIRMED bo") == "OK"
    restart(:shutdown, settings: ["EMPLOYEES=ann:{token("ann")}"])
    expect reconnect("sam") == ""
    wait(61m)
    expect listen("sam") == "WAITING 1 bo should get it at 10:31"

    close("sam")
    skip_to("14:35")
    expect headlines(sign_in("sam")) == ["UNCONFIRMED 1 bo"]
  })
}

test "bad news that a clock's being set back cleared up is told again when it comes back" {
  with_three_versions(() => {
    expect send("sam", "GOT 3 UNCONFIRMED ann") == "OK"
    is_running = each(true, false)
    if not is_running { stop(:shutdown) }
    if is_running { set_disk_fault(each(:ok, :full), optional: true) }
    skip_to("09:20")
    if not is_running { start_again() }
    expect headlines(reconnect("sam")) == ["WAITING 3 ann"]

    close("sam")
    wait(2s)
    skip_to("09:31")
    set_disk_fault(:ok)
    wait(15s)
    expect headlines(sign_in("sam")) == ["UNCONFIRMED 3 ann"]
  })
}

test "setting the clock only brings back a confirmed report if it changed that report" {
  with_three_versions(() => {
    skip_to("15:31")
    expect headlines(send("sam", "STATUS 3"))[0] == "MISSED 3 ann" and send("sam", "GOT 3") == "OK"
    wait(2s)
    skip_to("15:30:10")
    wait(2s)
    expect reconnect("sam") == "" and listen("sam") == ""

    skip_to("10:00")
    expect headlines(listen("sam")) == ["UNCONFIRMED 3 ann"]
    wait(2s)
    expect send("sam", "GOT 3 UNCONFIRMED ann") == "OK"
    close("sam")
    skip_to("15:29:58")
    wait(5s)
    skip_to("15:29")
    wait(2s)
    expect headlines(sign_in("sam")) == ["UNCONFIRMED 3 ann"]
  })
}

// What happens to Ann, and the hour that the clock is then set to, which may be an earlier one.
data Twist { event: Event, hour: Int where 9 <= it <= 15, confirms: Bool }
type Event = asks_for(Hours) | confirms(Version) | leaves | restart
type Hours = Int where 0 <= it <= 5
type Version = Int where 1 <= it <= 2

// Expects a new connection to be sent the bad news that STATUS gives, unless Sam has confirmed it
// and it has stood ever since. Returns the report.
fn check_news(edit confirmed: Text?) -> Text {
  wait(2s)
  unasked = headlines(reconnect("sam")).filter(line => not line.starts_with("WAITING "))
  report = copy headlines(send("sam", "STATUS 3"))[0]
  if confirmed != report { confirmed = none }
  is_news = confirmed is none and not report.starts_with("WAITING ")
  expect unasked == if is_news { [report] } else { [] }
  report
}

test "confirmed bad news is told again just if it has changed since, whatever changed it" (
  twists: [Twist; 6],
) {
  with_three_versions(() => {
    expect send("sam", "GOT 3 UNCONFIRMED ann") == "OK"
    var confirmed: Text? = "UNCONFIRMED 3 ann", has_left = false
    for Twist { event, hour, confirms } in twists {
      match event {
        :asks_for(hours) => if not has_left { _ = send("ann", "PLAN {hours}h") }
        :confirms(id) => if not has_left { _ = send("ann", "GOT {id}") }
        :leaves | :restart => {
          has_left = event is :leaves
          restart(:shutdown, settings: [
            "EMPLOYEES={if has_left { "bo" } else { "ann" }}:{token("ann")}",
          ])
          if has_left { wait(1h, jumps: 10) } else { _ = reconnect("ann") }
        }
      }

      _ = check_news(edit confirmed)
      skip_to("{hour.zero_pad(2)}:31")
      report = check_news(edit confirmed)
      if confirms {
        expect send("sam", "GOT 3") == "OK"
        confirmed = report
      }
    }
  })
}

// ## Old data

test "an announcement is forgotten a month after it's over, and a leaver's plan within the hour" {
  with_morning(() => {
    start_work("bo", morning)
    expect publish("bo 11:00..12:00 The lift stops.") == "OK 1"
    expect publish("bo 2027-06-01T09:00 We move upstairs.") == "OK 2"
    restart(:shutdown, settings: ["EMPLOYEES=bo:{token("bo")}"])
    move_clock(31 * 24h)
    wait(61m)

    expect reconnect("sam") == ""
    expect send("sam", "STATUS 1").starts_with("ERR no_such_notice ")
    expect send("sam", "STATUS 2").starts_with("WAITING 2 bo ")
    expect publish("bo 2027-06-02T09:00 We move back.") == "OK 3"
    expect stored_rows("plans").size == 1
    expect reconnect("bo") == "" and send("bo", "SHOW").starts_with("WARNING 30 minutes")
  })
}

test "a change's versions are forgotten together, a month after the last is over" {
  with_meeting(() => {
    expect send("sam", "REPLACE 1 2027-03-10T12:00..12:30 Next week").ends_with("OK 2")
    expect send("sam", "WITHDRAW 2 It is off.").ends_with("OK 3")
    for name in ["ann", "bo"] { close(name) }
    for is_kept in [true, false] {
      move_clock(31 * 24h)
      wait(61m)
      _ = reconnect("sam")
      for id in 1..=3 {
        expect send("sam", "STATUS {id}").ends_with("OK {id}") == is_kept
      }
    }

    expect stored_rows("cancellations").is_empty()
  })
}

// ## Privacy

// Returns all that the others are sent on a morning when Ann has this plan. She overruns and
// finishes a task along the way, and confirms the late change and the emergency.
fn what_others_hear(anns_plan: Str) -> List<Text> {
  var heard = List<Text>()
  with_server(() => {
    start_work("ann", anns_plan)
    start_work("bo", morning)
    expect sign_in("sam") == "" and sign_in("sue") == ""
    skip_to("09:10:20.500")
    for line in ["CHANGE * 11:30 The lift stops.", "CHANGE * 09:05 Late.", "EMERGENCY Leave now."] {
      heard.push(send("sam", line))
    }

    expect listen("ann").contains("EMERGENCY 3 ")
    for line in ["OVERRUN 09:50", "GOT 2", "GOT 3", "DONE"] {
      expect send("ann", line).starts_with("OK")
    }

    probes = [
      "SHOW",
      "SHOW ann",
      "DONE",
      "OVERRUN 11:00",
      morning,
      "HELLO {token("ann")}",
      "STATUS 1",
      "STATUS 2",
      "STATUS 3",
      "GOT 1",
      "GOT 2",
      "CHANGE ann 12:00..12:30 Lunch is late.",
      "CHANGE ann 08:00..08:30 Over.",
      "EMERGENCY_TO ann Call home.",
    ]
    for name in ["bo", "sam", "sue"] {
      heard.push(listen(name))
      for line in probes { heard.push(send(name, line)) }
    }

    skip_to("13:00")
    for name in ["bo", "sam", "sue"] { heard.push(listen(name) + reconnect(name)) }
  })

  heard
}

test "nobody can tell two plans apart if they have the same warning and the same next break" {
  heard = what_others_hear(morning)
  expect heard.any(text => text.contains("WAITING 1 ann should get it at 10:30"))
  expect heard == what_others_hear(
    "PLAN 30m | task 08:00..09:20 See the doctor | break 10:30..10:35 Lie down"
      + " | task 11:40..15:00 Look for a job"
  )
}

// ## Races and failures

test "notices that are published just as a task ends each arrive once" {
  with_morning(() => {
    expect sign_in("sue") == ""
    requests = [
      ("sam", "CHANGE ann 10:45 The lift stops."),
      ("sue", "EMERGENCY Leave now."),
      ("ann", "DONE"),
    ]
    replies = simulate(only: [], () => tasks.map(requests, ((name, line)) => send(name, line)))
    expect replies[..2].map(reply => copy reply.last_bytes(4)).sorted() == ["OK 1", "OK 2"]

    heard = replies[2] + listen("ann")
    for text in ["OK Post", "The lift stops.", "Leave now."] { expect heard.count(text) == 1 }
  })
}

test "whatever fails, a change that's sent until it's accepted arrives once, and is reported" {
  with_morning(() => {
    close("ann")
    change = "ann 09:20 The lift stops."
    reply = simulate(() => publish(change))
    if reply != "OK 1" {
      _ = reconnect("sam")
      expect publish(change).starts_with("OK ")
    }

    restart(:power_cut)
    expect sign_in("ann") == "" and listen("ann").count("The lift stops.") == 1
    expect reconnect("sam").count("ann gets short notice") == 1
  })
}

// ## A generated morning

type Minutes = Int where 1 <= it <= 60
type Action = work(Minutes) | finish | publish(ahead: Minutes) | crash
type Actions = List<Action> where it.size <= 12

test "a notice comes exactly when its person is free or their warning begins" (actions: Actions) {
  with_server(() => {
    start_work("ann", "PLAN 15m | task 09:00..09:20 A | task 09:20..09:40 B | task 09:40..10:00 C")
    expect sign_in("sam") == ""
    var minute = 0, tasks_done = 0, published = 0, effects = Map<Int, Int>()
    for action in actions {
      minute += if action is :work(minutes) { minutes } else { 1 }
      skip_to(after_nine(minute))
      var is_free = tasks_done == 3 or minute < 20 * tasks_done, heard = ""
      match action {
        :work(_) => {}
        :finish => if not is_free {
          heard = send("ann", "DONE")
          tasks_done += 1
          is_free = true
        }
        :publish(ahead) => {
          published += 1
          effects[published] = minute + ahead
          expect send("sam", "CHANGE ann {after_nine(minute + ahead)} No. {published}")
            .contains("OK {published}")
        }
        :crash => {
          restart(:crash, reconnecting: ["sam"])
          heard = reconnect("ann")
        }
      }

      heard.add(listen("ann"))
      due = effects.filter((_, effect) => is_free or effect - minute <= 15).keys()
      expect heard.count("NOTICE ") == due.size
      for id in due {
        expect heard.contains("NOTICE {id} ") and send("ann", "GOT {id}") == "OK"
        _ = effects.swap_remove(id)
      }
    }
  })
}

// In each turn, Ann asks for a warning and ten minutes pass.
data Turn { half_hours: Int where 0 <= it <= 4, is_sam_away: Bool, confirms: Bool }

test "a supervisor's last word on someone who can't have their warning says so" (turns: [Turn; 8]) {
  with_morning(() => {
    var heard = send("sam", "CHANGE ann 10:25 The lift stops.")
    for index, turn in turns {
      if turn.is_sam_away { close("sam") }
      warning = 30 * turn.half_hours
      _ = send("ann", "PLAN {warning}m")
      minute = 10 * (index + 1)
      skip_to(after_nine(minute))
      heard.add("\n{if turn.is_sam_away { sign_in("sam") } else { listen("sam") }}")
      last_word = heard.lines().last_where(line => line.contains(" 1 ann ")) else ""
      if turn.confirms {
        expect send("sam", "GOT 1 {last_word.cut(' ').0} ann") == "OK"
      }

      if warning > 85 - minute {
        expect last_word.starts_with(if warning > 85 { "SHORT " } else { "UNCONFIRMED " })
      }
    }
  })
}

// In each round, someone asks for a warning, ten minutes pass, and Sam sends both forms of GOT.
data Round {
  planner: Who,
  half_hours: Int where 0 <= it <= 4,
  named: [(Verdict, Who); 3],
  is_dropped: Bool,
}

test "unasked bad news comes on each new connection until it's named" (rounds: [Round; 8]) {
  with_ann_short(() => {
    expect send("sam", "GOT 1") == "OK"
    var owed = Map<Text, Text>()  // the kind of each person's bad news
    for index, round in rounds {
      _ = send(round.planner.name, "PLAN {30 * round.half_hours}m")
      soon = listen("sam")
      skip_to("{after_nine(10 * (index + 1))}:30")
      for line in headlines(soon) + headlines(listen("sam")) {
        [kind, _, name] = line.words().list() else panic("not a report")
        if kind == "WAITING" { _ = owed.swap_remove(name) } else { owed[name] = kind }
      }

      expect send("sam", "GOT 1") == "OK"
      for (verdict, who) in round.named {
        kind = verdict.name.upper_ascii()
        expect send("sam", "GOT 1 {kind} {who.name}") == "OK"
        if owed.get(who.name) == kind { _ = owed.swap_remove(who.name) }
      }

      if round.is_dropped {
        bad_news = headlines(reconnect("sam")).filter(line => not line.starts_with("WAITING "))
        expect bad_news.sorted() == owed.map((name, kind) => "{kind} 1 {name}").sorted()
      }
    }
  })
}
