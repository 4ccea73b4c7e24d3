// What a supervisor is told of each recipient.
import server/scenarios { close, wait }
import ../model { after_nine }
import ./lines { headlines }
import ./situations { with_morning }
import ./steps {
  listen, notice_after, publish, reconnect, restart, send, sign_in, skip_to, start_work, token,
  with_server,
}

with scenarios

test "the reply to a change names those who get short notice" {
  with_morning(() => {
    start_work("bo", "PLAN 5m | task 09:00..09:15 Post | break 09:15..09:30 Tea")
    skip_to("09:09:59.500")
    expect send("sam", "CHANGE * 09:30 The lift stops.") == """
      SHORT 1 ann gets short notice (asked for 30 minutes, given 20 minutes)
      WAITING 1 bo should get it at 09:15
      OK 1
      """
    expect send("bo", "OVERRUN 09:20") == "OK Post"
    expect send("sam", "STATUS 1").contains("WAITING 1 bo should get it at 09:20")

    expect listen("ann").starts_with("NOTICE 1 ") and send("ann", "GOT 1") == "OK"
    expect listen("sam")
      == "TOLD_SHORT 1 ann got it at 09:09 (asked for 30 minutes, given 20 minutes)"
  })
}

test "a notice that arrives in time doesn't trouble the supervisor" {
  with_morning(() => {
    expect publish("ann 10:00 The lift stops.") == "OK 1"
    skip_to("09:29:54")
    expect listen("ann").starts_with("NOTICE 1 ") and send("ann", "GOT 1") == "OK"
    expect listen("sam", 10s) == ""
    expect send("sam", "STATUS 1") == "TOLD 1 ann got it at 09:29\nOK 1"
    expect sign_in("sue") == ""
    for line in ["STATUS 1", "GOT 1", "STATUS 2"] {
      expect send("sue", line).starts_with("ERR no_such_notice ")
    }
  })
}

test "the supervisor hears when someone who is away loses their warning" {
  with_morning(() => {
    expect publish("ann 10:00 The lift stops.") == "OK 1"
    close("ann")
    skip_to("09:29:59")
    expect listen("sam") == "UNCONFIRMED 1 ann should have it by now, and has not confirmed it"

    skip_to("09:50")
    expect sign_in("ann") == "" and listen("ann").starts_with("NOTICE 1 ")
    expect send("ann", "GOT 1") == "OK"
    expect listen("sam").starts_with("TOLD_SHORT 1 ann got it at 09:50 ")
  })
}

test "a change that's over isn't sent, and its author is told so until they confirm" {
  with_morning(() => {
    expect publish("bo 10:00..10:15 The lift stops.") == "OK 1"
    close("sam")
    skip_to("10:15")
    expect sign_in("bo") == "" and listen("bo") == ""

    missed = "MISSED 1 bo never confirmed it, and it is now over"
    expect sign_in("sam") == missed
    expect reconnect("sam") == missed
    expect send("sam", "GOT 1 MISSED ann,bo")
      == "ERR no_such_person One of those names is not a recipient's."
    expect send("sam", "GOT 1 MISSED bo") == "OK"
    expect reconnect("sam") == "" and listen("sam") == ""
  })
}

test "a GOT after the change is over counts from when the notice was sent" {
  with_server(() => {
    start_work("ann", "PLAN 30m")
    expect sign_in("sam") == ""
    _ = notice_after("CHANGE ann 10:00..10:30 Meeting")
    skip_to("10:31")
    _ = listen("sam")
    expect headlines(send("sam", "STATUS 1")) == ["MISSED 1 ann", "OK 1"]
    expect send("ann", "GOT 1") == "OK" and listen("sam") == "TOLD 1 ann got it at 09:00"
  })
}

test "bad news that clears up and comes back is told again, even if it was confirmed before" {
  with_morning(() => {
    expect publish("ann 09:20 The lift stops.") == "OK 1" and send("sam", "GOT 1") == "OK"
    _ = send("ann", "PLAN 5m")
    expect listen("sam").starts_with("WAITING 1 ann ")
    close("sam")
    _ = send("ann", "PLAN 30m")
    expect sign_in("sam").starts_with("SHORT 1 ann ")
  })
}

test "the supervisor sees who isn't connected, while there's time to tell them in person" {
  with_morning(() => {
    expect send("ann's phone", "HELLO {token("ann")}") == "OK employee ann"
    close("ann")
    reply = send("sam", "CHANGE * 11:30 The lift stops.")
    expect reply.contains("OFFLINE 1 bo is not connected") and not reply.contains("OFFLINE 1 ann")

    close("ann's phone")
    wait(1s)
    expect send("sam", "STATUS 1").contains("OFFLINE 1 ann ")
  })
}

test "extreme times and warnings are saved and reported like any others" {
  with_server(() => {
    restart(:shutdown, settings: ["TZ=<-12>12"])
    expect sign_in("sam") == ""
    start_work("bo", "PLAN 30000y | task 0000-01-01T00:00+14:00..9999-12-31T23:59-12:00 Post")
    expect publish("bo 9999-12-31T23:59-12:00 We close.") == "OK 1"
    expect listen("bo").contains("could not wait")
    restart(:power_cut)
    expect reconnect("sam").starts_with("SHORT 1 bo ")
    expect reconnect("bo") == "" and send("bo", "DONE").starts_with("OK Post")
  })
}

// In each turn, Ann asks for a warning and ten minutes pass.
data Turn { half_hours: Int where 0 <= it <= 4, is_sam_away: Bool, confirms: Bool }

test "a supervisor's last word on someone who can't have their warning says so" (turns: [Turn; 8]) {
  with_morning(() => {
    var heard = send("sam", "CHANGE ann 10:25 The lift stops.")
    for index, turn in turns {
      if turn.is_sam_away { close("sam") }
      warning = 30 * turn.half_hours
      _ = send("ann", "PLAN {warning}m")
      minute = 10 * (index + 1)
      skip_to(after_nine(minute))
      heard.add("\n{if turn.is_sam_away { sign_in("sam") } else { listen("sam") }}")
      last_word = heard.lines().last_where(line => line.contains(" 1 ann ")) else ""
      if turn.confirms {
        expect send("sam", "GOT 1 {last_word.cut(' ').0} ann") == "OK"
      }

      if warning > 85 - minute {
        expect last_word.starts_with(if warning > 85 { "SHORT " } else { "UNCONFIRMED " })
      }
    }
  })
}
