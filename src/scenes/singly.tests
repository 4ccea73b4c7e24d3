// Notices that come one at a time.
import tasks
import server/scenarios { close }
import ../helpers { at }
import ./lines { outline }
import ./situations { workday }
import ./steps {
  listen, publish, reconnect, restart, send, sign_in, skip_to, start_work, time_now, token,
  with_server,
}

with scenarios

const singly_workday =
  "PLAN 30m singly | task 09:00..10:30 Post | break 10:30..10:45 Tea | task 10:45..13:00 Scan"

const singly_line = "SINGLY Notices come one at a time."

test "singly is saved with the plan, and lasts until a plan without it" {
  with_server(() => {
    start_work("ann", singly_workday)
    expect send("ann", "OVERRUN 10:00") == "OK Post" and send("ann", "DONE") == "OK Post"
    restart(:power_cut)
    expect reconnect("ann") == ""
    expect send("ann", "SHOW").starts_with("WARNING 30 minutes\n{singly_line}\nENTRY 10:30 ")
    expect send("ann", "PLAN 30m") == "OK" and send("ann", "SHOW") == "WARNING 30 minutes\nOK"
  })
}

// Runs a scenario from 10:31. Three changes waited for the break at 10:30, when Bo was sent them
// all and Ann just the first.
fn with_three_changes(scenario: fn()) {
  with_server(() => {
    start_work("ann", singly_workday)
    start_work("bo", workday)
    expect sign_in("sam") == ""
    for index, change in ["15:00..15:30 First", "14:00..14:30 Second", "16:00..16:30 Third"] {
      id = index + 1
      expect send("sam", "CHANGE * {change}")
        == "WAITING {id} ann should get it at 10:30\nWAITING {id} bo should get it at 10:30\nOK {id}"
    }

    skip_to("10:30")
    expect outline(send("bo", "DONE")) == "NOTICE 1, NOTICE 2, NOTICE 3"
    expect outline(send("ann", "DONE")) == "NOTICE 1" and listen("ann") == ""
    skip_to("10:31")
    scenario()
  })
}

// Has Ann confirm a notice, and returns an outline of what that brings.
fn ann_confirms(id: Int) -> Text {
  heard = send("ann", "GOT {id}")
  expect heard.cut('\n').0 == "OK" and listen("ann") == ""
  outline(heard)
}

test "each confirmation brings the next notice" {
  with_three_changes(() => {
    for (id, time_of_day) in [(1, "10:32"), (2, "10:34")] {
      skip_to(time_of_day)
      expect listen("ann") == ""
      heard = send("ann", "GOT {id}")
      expect heard.starts_with("OK\n") and outline(heard) == "NOTICE {id + 1}"
      expect heard.contains("WHY You are on a break.")
    }

    expect send("sam", "STATUS 2").starts_with("TOLD 2 ann got it at 10:32\n")
  })
}

test "a notice that's held back has no reminder and can't be confirmed, and a slip leaves singly on" {
  with_three_changes(() => {
    shown = send("ann", "SHOW")
    expect outline(shown) == "REMINDER 1" and shown.ends_with("""
      END 1
      WARNING 30 minutes
      SINGLY Notices come one at a time.
      ENTRY 10:30 to 10:45 Tea (break)
      ENTRY 10:45 to 13:00 Scan
      OK
      """)
    bos = send("bo", "SHOW")
    expect outline(bos) == "REMINDER 1, REMINDER 2, REMINDER 3" and not bos.contains("SINGLY")
    expect send("ann", "GOT 2") == "ERR no_such_notice You have no open notice with that number."

    for line in ["PLAN 30m slowly", "PLAN singly"] {
      expect send("ann", line) == "ERR warning Write the warning as 30m, 2h or 1d."
    }

    expect send("ann", "SHOW") == shown
    reply = send("ann", "PLAN 1h 30m singly")
    expect outline(reply) == "REMINDER 1" and reply.ends_with("\nOK") and listen("ann") == ""
    expect send("ann", "SHOW").ends_with("END 1\nWARNING 1 hour 30 minutes\n{singly_line}\nOK")
  })
}

test "someone is spared the withdrawal of a change that was held back" {
  with_three_changes(() => {
    expect send("sam", "WITHDRAW 2 It is off.").starts_with("SPARED 4 ann was never sent it\n")
    expect outline(listen("bo", 10ms)) == "NOTICE 4, CANCELS 2" and listen("ann") == ""
    skip_to("10:32")
    expect ann_confirms(1) == "NOTICE 3" and ann_confirms(3) == ""
  })
}

test "a cancelled notice holds nothing back, and its withdrawal waits its turn" {
  with_three_changes(() => {
    expect send("sam", "WITHDRAW 1 It is off.").ends_with("OK 4")
    expect outline(listen("ann", 10ms)) == "NOTICE 2" and listen("ann") == ""
    skip_to("10:32")
    expect ann_confirms(2) == "NOTICE 3" and ann_confirms(3) == "NOTICE 4, CANCELS 1"
  })
}

test "each connection starts afresh, and a confirmation on one counts for all" {
  with_three_changes(() => {
    restart(:shutdown)
    skip_to("10:35")
    close("ann")
    for name in ["ann", "phone"] {
      expect send(name, "HELLO {token("ann")}") == "OK employee ann"
      expect outline(send(name, "SHOW")) == "NOTICE 1" and listen(name) == ""
    }

    expect ann_confirms(1) == "NOTICE 2" and outline(listen("phone")) == "NOTICE 2"
  })
}

test "a plan without singly brings all that was held back" {
  with_three_changes(() => {
    expect outline(send("ann", workday)) == "REMINDER 1, NOTICE 2, NOTICE 3"
    expect not send("ann", "SHOW").contains("SINGLY")
  })
}

test "a notice that was held back past the break doesn't interrupt the next task" {
  with_three_changes(() => {
    skip_to("10:50")
    expect ann_confirms(1) == ""
    skip_to("13:00")
    expect outline(send("ann", "DONE")) == "NOTICE 2" and listen("ann") == ""
  })
}

test "holding back a notice or a cancellation never costs someone their warning" {
  with_three_changes(() => {
    (id, heard) = each((2, "NOTICE 2"), (4, "NOTICE 4, CANCELS 2"))
    if id == 4 {
      expect ann_confirms(1) == "NOTICE 2"
      expect send("sam", "WITHDRAW 2 It is off.").ends_with("OK 4")
      expect outline(listen("ann")) == "NOTICE 3"
    }

    // She may be on a task that overruns, or have nothing left to do.
    skip_to("13:00")
    if each(true, false) { expect send("ann", "DONE") == "OK Scan" }
    skip_to("13:29:50")
    expect outline(listen("ann", 1m)) == heard and at("13:29:55") <= time_now() < at("13:30")
    expect ann_confirms(id) == ""
    expect send("sam", "STATUS {id}").contains("TOLD {id} ann got it at 13:29\n")
  })
}

test "a late change isn't held back, and holds back the rest until it's confirmed or over" {
  with_three_changes(() => {
    expect publish("ann 10:35..10:40 The lift stops.") == "OK 4"
    expect outline(listen("ann", 10ms)) == "NOTICE 4" and ann_confirms(1) == ""
    if each(true, false) {
      expect ann_confirms(4) == "NOTICE 2"
    } else {
      skip_to("10:39:55")
      expect outline(listen("ann", 1m)) == "NOTICE 2" and at("10:40") <= time_now() < at("10:40:02")
    }
  })
}

test "an emergency isn't held back, and holds nothing back" {
  with_three_changes(() => {
    expect send("sam", "EMERGENCY Leave now.").ends_with("OK 4")
    expect listen("ann", 10ms).starts_with("EMERGENCY 4 ") and listen("ann") == ""
    expect ann_confirms(1) == "NOTICE 2"
  })
}

test "when two confirmations race with a withdrawal, each connection gets just the next notice" {
  with_three_changes(() => {
    expect send("phone", "HELLO {token("ann")}") == "OK employee ann"
    expect outline(listen("phone")) == "NOTICE 1"
    requests = [("ann", "GOT 1"), ("phone", "GOT 1"), ("sam", "WITHDRAW 1 It is off.")]
    replies = simulate(only: [], () => tasks.map(requests, ((name, line)) => send(name, line)))
    for index, name in ["ann", "phone"] {
      expect outline("{replies[index]}\n{listen(name)}") == "NOTICE 2"
    }
  })
}
