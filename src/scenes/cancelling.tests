// Withdrawing and replacing a change.
import tasks
import server/scenarios { close, set_disk_fault, wait, write_bytes }
import ../helpers { at }
import ../model { after_nine }
import ./lines { exceptions_in, headlines, outline }
import ./situations { longest_plan, with_backlog, with_meeting, with_morning, workday }
import ./steps {
  listen, publish, reconnect, restart, send, sign_in, skip_to, start_again, start_work, Stop, stop,
  time_now, token, with_server,
}

with scenarios

test "a withdrawal comes at a break, to just those who were sent the change" {
  with_meeting(() => {
    skip_to("09:05")
    for _ in 0..each(0, 1, 2) { restart(:shutdown, reconnecting: ["ann", "bo", "sam"]) }

    skip_to("09:10")
    spared = "SPARED 2 bo was never sent it\nOK 2"
    expect send("sam", "WITHDRAW 1 It is off.") == "WAITING 2 ann should get it at 10:30\n{spared}"
    expect send("sam", "STATUS 1") == "WITHDRAWN 1 by notice 2\nOK 1"

    skip_to("10:30")
    expect send("bo", "DONE") == "OK Post" and listen("bo") == ""
    expect send("ann", "DONE") == """
      OK Post
      NOTICE 2 from sam, published at 09:10
      CANCELS 1 (12:00 to 12:30) Meeting
      WHAT It is off.
      SAME 10:30 to 10:45 Tea (break)
      SAME 10:45 to 13:00 Scan
      WHY You are on a break.
      END 2
      """
    expect send("ann", "GOT 2") == "OK"
    expect send("sam", "STATUS 2") == "TOLD 2 ann got it at 10:30\n{spared}"
    skip_to("12:31")
    expect listen("sam") == "" and send("sam", "STATUS 2").ends_with(spared)
  })
}

test "a plan shows a replaced change as withdrawn, until its replacement is confirmed" {
  with_meeting(() => {
    skip_to("09:10")
    expect send("sam", "REPLACE 1 10:50..11:15 Earlier")
      == "WAITING 2 ann should get it at 10:19\nWAITING 2 bo should get it at 10:19\nOK 2"
    skip_to("09:15")
    expect send("ann", "SHOW").starts_with("WITHDRAWN 1 by notice 2\nWARNING ")
    expect send("ann", workday) == "WITHDRAWN 1 by notice 2\nOK"
    expect send("bo", "SHOW").starts_with("WARNING ")

    skip_to("10:19:55")
    for (name, cancels) in [("ann", "CANCELS 1 (12:00 to 12:30) Meeting\n"), ("bo", "")] {
      expect listen(name, 1100ms).starts_with(
        "NOTICE 2 from sam, published at 09:10\n{cancels}WHAT Earlier\n"
          + "WHEN 10:50 to 11:15\nCHANGES 10:50 to 11:15 Scan\n"
      )
    }

    skip_to("10:30")
    expect send("bo", "DONE") == "OK Post" and listen("bo") == ""
    expect outline(send("ann", "SHOW")) == "WITHDRAWN 1, REMINDER 2"
    expect send("ann", "GOT 2") == "OK" and outline(send("ann", "SHOW")) == "REMINDER 2"
  })
}

test "a change that went to an earlier connection shows as withdrawn, until it's over" {
  with_meeting(() => {
    expect send("bo", "PLAN 30m").contains("NOTICE 1 ")
    close("bo")
    expect send("sam", "WITHDRAW 1 It is off.").ends_with("OFFLINE 2 bo is not connected\nOK 2")
    expect sign_in("bo") == ""
    heard = send("bo", "SHOW")
    expect outline(heard) == "WITHDRAWN 1, NOTICE 2, CANCELS 1"
    expect heard.contains("WHAT It is off.\nSAME You have nothing planned.\nWHY ")
    expect outline(send("bo", "SHOW")) == "WITHDRAWN 1"
    skip_to("12:30")
    expect outline(send("bo", "SHOW")) == ""
  })
}

test "the warning of a later version counts back from the one that's expected" {
  with_meeting(() => {
    skip_to("09:05")
    for name in ["ann", "bo"] { expect send(name, "OVERRUN 14:00") == "OK Post" }
    expect send("sam", "REPLACE 1 16:00..16:30 Later")
      == "WAITING 2 ann should get it at 11:29\nWAITING 2 bo should get it at 14:00\nOK 2"
    skip_to("11:29:54")
    expect outline(listen("ann")) == "NOTICE 2, CANCELS 1" and listen("bo") == ""
  })
}

test "a late withdrawal is short notice, and the cancelled version's reports stop" {
  with_meeting(() => {
    skip_to("09:05")
    close("bo")
    skip_to("11:30")
    expect listen("sam").starts_with("UNCONFIRMED 1 bo ")
    skip_to("11:44:59.500")
    short = "SHORT 2 ann gets short notice (asked for 30 minutes, given 15 minutes)"
    expect send("sam", "WITHDRAW 1 It is off.") == "{short}\nSPARED 2 bo was never sent it\nOK 2"
    expect listen("ann", 10ms).ends_with("so it could not wait.\nEND 2")
    expect reconnect("sam") == short and listen("sam") == ""

    expect send("ann", "GOT 2") == "OK"
    expect listen("sam")
      == "TOLD_SHORT 2 ann got it at 11:44 (asked for 30 minutes, given 15 minutes)"
  })
}

test "one notice cancels all that a person expects, however often it was replaced" {
  with_meeting(() => {
    skip_to("09:10")
    expect send("sam", "REPLACE 1 14:00..14:30 Second").ends_with("OK 2")
    expect send("sam", "REPLACE 2 15:00..15:30 Third").ends_with("OK 3")
    expect send("sam", "STATUS 1") == "WITHDRAWN 1 by notice 3\nOK 1"
    skip_to("10:30")
    expect outline(send("ann", "DONE")) == "NOTICE 3, CANCELS 1"
    expect outline(send("bo", "DONE")) == "NOTICE 3"

    confirms = each(false, true)
    if confirms { expect send("ann", "GOT 3") == "OK" }
    skip_to("10:35")
    expect send("sam", "WITHDRAW 3 It is off.").ends_with("OK 4")
    expect outline(listen("ann", 10ms))
      == if confirms { "NOTICE 4, CANCELS 3" } else { "NOTICE 4, CANCELS 1, CANCELS 3" }
    expect outline(listen("bo", 10ms)) == "NOTICE 4, CANCELS 3"

    // Confirming a cancelled version doesn't stand in for its withdrawal.
    expect send("bo", "GOT 3") == "OK" and send("bo", "GOT 1").starts_with("ERR no_such_notice ")
    expect reconnect("bo") == "" and outline(listen("bo")) == "NOTICE 4, CANCELS 3"
  })
}

test "a repeated withdrawal is one notice, and the change can then be published anew" {
  with_meeting(() => {
    for _ in 0..2 {
      expect send("sam", "WITHDRAW 1 It is off.").ends_with("OK 2")
    }

    expect send("sam", "WITHDRAW 1 Sorry.").starts_with("ERR withdrawn ")
    expect send("sam", "REPLACE 1 14:00 Later").starts_with("ERR withdrawn ")
    expect send("sam", "WITHDRAW 2 Sorry.").starts_with("ERR no_such_notice ")
    expect publish("ann,bo 12:00..12:30 Meeting") == "OK 7"
    skip_to("10:30")
    expect outline(send("ann", "DONE")) == "NOTICE 2, CANCELS 1, NOTICE 7"
    expect outline(send("bo", "DONE")) == "NOTICE 7"
  })
}

test "withdrawing a change leaves its twin" {
  with_server(() => {
    expect sign_in("sam") == "" and sign_in("sue") == ""
    expect publish("ann 12:00..12:30 Meeting") == "OK 1"
    expect send("sue", "CHANGE * 13:00..13:30 Lunch").ends_with("OK 2")
    expect publish("ann 12:00..12:30 Meeting") == "OK 3"
    expect send("sam", "WITHDRAW 3 It is off.") == "SPARED 4 ann was never sent it\nOK 4"
    expect outline(sign_in("ann") + listen("ann", 4s)) == "NOTICE 1, NOTICE 2"
  })
}

test "a change isn't for someone who joins later, and still goes out after its author has left" {
  with_server(() => {
    restart(:shutdown, settings: ["EMPLOYEES=ann:{token("ann")}"])
    expect sign_in("sam") == "" and publish("* 12:00..12:30 Meeting") == "OK 1"

    both = "EMPLOYEES=ann:{token("ann")},bo:{token("bo")}"
    restart(:shutdown, settings: [both])
    expect reconnect("sam") == ""
    expect headlines(send("sam", "REPLACE 1 13:00..13:30 Meeting"))
      == ["WAITING 2 ann", "OFFLINE 2 ann", "OK 2"]

    restart(:shutdown, settings: [both, "SUPERVISORS=sue:{token("sue")}"])
    expect sign_in("sue") == ""
    expect send("sue", "WITHDRAW 2 It is off.").starts_with("ERR no_such_notice ")
    heard = sign_in("ann") + listen("ann", 4s)
    expect heard.starts_with("NOTICE 2 from sam,") and outline(heard) == "NOTICE 2"
    expect sign_in("bo") == "" and listen("bo", 4s) == ""
  })
}

test "a cancellation that's refused leaves the change as it was" {
  with_meeting(() => {
    expect sign_in("sue") == "" and send("sam", "EMERGENCY_TO ann Call home.").ends_with("OK 2")
    for (name, id) in [("sue", 1), ("sam", 2), ("sam", 99)] {
      expect send(name, "WITHDRAW {id} It is off.").starts_with("ERR no_such_notice ")
      expect send(name, "REPLACE {id} 14:00 Later").starts_with("ERR no_such_notice ")
    }

    expect send("bo", "WITHDRAW 1 It is off.").starts_with("ERR unknown ")
    expect send("sam", "WITHDRAW It is off.").starts_with("ERR usage ")
    expect send("sam", "WITHDRAW 1").starts_with("ERR text ")
    expect send("sam", "REPLACE 1 14:00 Later\rEND 2").starts_with("ERR text ")
    expect send("sam", "REPLACE 1 Later").starts_with("ERR time ")
    expect send("sam", "REPLACE 1 08:00..08:30 Earlier").starts_with("ERR past ")
    set_disk_fault(:full)
    expect send("sam", "REPLACE 1 14:00 Later").starts_with("ERR unsaved ")
    set_disk_fault(:ok)
    wait(10s)

    skip_to("10:30")
    expect outline(send("bo", "DONE")) == "NOTICE 1"
    skip_to("12:31")
    expect listen("sam").starts_with("MISSED 1 bo ")
    expect send("sam", "WITHDRAW 1 It is off.").starts_with("ERR past ")
  })
}

// ## Races, crashes and disk faults

test "whatever the disk does and however the broker stops, a change that was sent is cancelled" {
  with_meeting(() => {
    // A clean shutdown says that Bo wasn't sent it, and that mustn't outlast the next run.
    stop(:shutdown)
    (at_start, fault) = each(
      (scenarios.DiskFault.full, scenarios.DiskFault.full),
      (:ok, :full),
      (:ok, :slow(20s)),
      (:ok, :error),
      (:ok, :ok),
    )
    set_disk_fault(at_start, optional: true)
    start_again(reconnecting: ["ann", "bo", "sam"])
    set_disk_fault(fault, optional: true)
    skip_to("11:29:55")
    expect outline(listen("bo")) == "NOTICE 1" and time_now() < at("11:30")
    stop(each(Stop.all))
    set_disk_fault(:ok)
    start_again(reconnecting: ["sam"])
    expect send("sam", "WITHDRAW 1 It is off.").contains("OK 2")
    expect outline(reconnect("bo") + listen("bo")) == "NOTICE 2, CANCELS 1"
  })
}

test "a damaged handover leaves doubt, and a later shutdown doesn't clear that up" {
  with_meeting(() => {
    stop(:shutdown)
    handover = scenarios.read_file("data/sent.json") else panic("no handover")
    scenarios.write_file("data/sent.json", handover[..each(0, handover.size - 2)])
    start_again()
    restart(:shutdown, reconnecting: ["ann", "bo", "sam"])
    expect send("sam", "WITHDRAW 1 It is off.").contains("WAITING 2 bo ")
  })
}

test "whatever fails, a replacement that's sent until it's accepted cancels what was sent, once" {
  with_meeting(() => {
    skip_to("10:30")
    request = "REPLACE 1 14:00..14:30 Later"
    replies = simulate(() => {
      answers = tasks.map([("bo", "DONE"), ("sam", request)], ((name, line)) => send(name, line))
      start_again()
      answers
    })

    // A store that started on a full disk takes a few seconds to notice that there's room.
    wait(15s)
    _ = reconnect("sam")
    expect headlines(send("sam", request)).any(line => line.starts_with("OK "))
    for name in ["ann", "bo"] {
      heard = reconnect(name) + send(name, "PLAN 30m")
      expect heard.count("NOTICE ") == 1 and heard.contains("WHAT Later")
      if name == "ann" or replies[0].contains("NOTICE 1 ") { expect heard.contains("CANCELS 1 ") }
    }
  })
}

test "a crash doesn't bring back doubt about someone who was spared" {
  with_meeting(() => {
    expect send("sam", "WITHDRAW 1 It is off.").contains("SPARED 2 bo ")
    restart(:power_cut)
    expect reconnect("sam") == "" and send("sam", "STATUS 2").contains("SPARED 2 bo ")
  })
}

test "a withdrawal that's stuck on a slow disk reaches just those who were sent the change meanwhile" {
  with_meeting(() => {
    is_there = each(true, false)
    if not is_there { close("bo") }
    skip_to("11:29:50")
    set_disk_fault(:slow(20s))
    expect send("sam", "WITHDRAW 1 It is off.") == ""
    if is_there {
      expect outline(listen("bo", 10s)) == "NOTICE 1" and time_now() < at("11:30")
    }

    // The withdrawal is saved, and the list of who was sent the change isn't yet.
    expect outline(listen("ann", 1m)) == "NOTICE 2, CANCELS 1"
    if not is_there { expect sign_in("bo") == "" }
    expect outline(listen("bo")) == if is_there { "NOTICE 2, CANCELS 1" } else { "" }
    wait(1s)
    expect listen("sam").contains(if is_there { "UNCONFIRMED 2 bo " } else { "SPARED 2 bo " })
    stop(:power_cut)
    set_disk_fault(:ok)
    start_again()
    if is_there {
      expect reconnect("bo") == "" and outline(listen("bo")) == "NOTICE 2, CANCELS 1"
    }
  })
}

test "when two cancellations race with the change itself, one wins and tells whoever got it" {
  with_meeting(() => {
    expect send("phone", "HELLO {token("sam")}") == "OK supervisor sam"
    skip_to("10:30")
    requests = [
      ("sam", "REPLACE 1 14:00 Later"),
      ("phone", "WITHDRAW 1 It is off."),
      ("bo", "DONE"),
    ]
    replies = simulate(only: [], () => tasks.map(requests, ((name, line)) => send(name, line)))
    expect replies.count(reply => reply.starts_with("ERR withdrawn ")) == 1
    expect send("ann", "DONE").count("CANCELS 1 ") == 1

    (earlier, later) = (replies[2] + listen("bo")).cut_text("CANCELS 1 ")
    expect earlier.contains("NOTICE 1 ") == (later is not none)
    expect not (later else "").contains("NOTICE ")
  })
}

test "someone who was sent a change just before a crash hears that it's replaced" {
  with_meeting(() => {
    skip_to("10:30")
    expect outline(send("bo", "DONE")) == "NOTICE 1"
    restart(:crash)
    skip_to("10:35")
    expect reconnect("sam") == "" and send("sam", "REPLACE 1 10:40..10:50 Sooner").ends_with("OK 2")

    (back, heard, report) =
      each(("11:00", "NOTICE 2, CANCELS 1", "SHORT 2 bo"), ("12:31", "", "MISSED 2 bo"))
    skip_to(back)
    expect reconnect("bo") == "" and outline(listen("bo")) == heard
    _ = listen("sam")
    expect headlines(send("sam", "STATUS 2"))[1] == report
    expect send("sam", "WITHDRAW 2 It is off.").starts_with("ERR past ")
  })
}

// ## Slow readers and slow requests

test "a change that's cancelled in a slow reader's backlog isn't sent" {
  with_backlog(() => {
    expect send("sam", "WITHDRAW 12 It is off.").ends_with("OK 13")
    heard = listen("bo")
    expect heard.contains("NOTICE 11 ") and heard.ends_with("END 11")
  })
}

test "a change that's cancelled while a slow reader takes their reminders isn't among the rest" {
  with_backlog(() => {
    expect listen("bo").count("NOTICE ") == 12
    _ = write_bytes("bo", "SHOW\n", 0s)
    wait(1s)
    expect send("sam", "WITHDRAW 12 It is off.").contains("OK 13")
    heard = outline(listen("bo"))
    expect heard.contains("NOTICE 13, CANCELS 12") and heard.ends_with("REMINDER 11, WITHDRAWN 12")
  })
}

test "in a slow reader's backlog, the exceptions are those that stand when each notice is sent" {
  with_morning(() => {
    start_work("bo", longest_plan())
    for n in 1..=12 {
      expect publish("bo 10:00..{after_nine(100 - n)} No. {n}") == "OK {n}"
    }

    expect publish("bo 10:00..10:01 Short") == "OK 13" and publish("bo 10:00 Long") == "OK 14"
    skip_to("09:29:55")
    wait(2s)

    // Bo's phone confirms the last change before his first connection has been sent it.
    expect (send("phone", "HELLO {token("bo")}") + listen("phone")).contains("NOTICE 14 ")
    expect send("phone", "GOT 14") == "OK"
    close("phone")
    for n in 1..=11 {
      expect send("sam", "WITHDRAW {n} It is off.").contains("\nOK ")
    }

    notice = (listen("bo").cut_text("NOTICE 13 ").1 else "").cut_text("END 13").0
    expect exceptions_in(notice)
      == ["EXCEPT 12 (10:00 to 10:28) No. 12", "EXCEPT 14 (10:00 onward) Long"]
  })
}

test "a reminder isn't held back behind a slow request until after it's cancelled" {
  with_meeting(() => {
    set_disk_fault(:slow(20s))
    expect send("sam", "WITHDRAW 1 It is off.") == ""
    expect outline(send("ann", "SHOW\nOVERRUN 10:35")) == "REMINDER 1"
    expect listen("sam", 1m).ends_with("OK 2")
    expect outline(listen("ann", 1m)) == ""
    set_disk_fault(:ok)
  })
}
