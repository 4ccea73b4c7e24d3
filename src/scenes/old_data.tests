// What the broker forgets, and when.
import server/scenarios { close, move_clock, stored_rows, wait }
import ./situations { morning, with_meeting, with_morning }
import ./steps { publish, reconnect, restart, send, start_work, token }

with scenarios

test "an announcement is forgotten a month after it's over, and a leaver's plan after an hour" {
  with_morning(() => {
    start_work("bo", morning)
    expect publish("bo 11:00..12:00 The lift stops.") == "OK 1"
    expect publish("bo 2027-06-01T09:00 We move upstairs.") == "OK 2"
    restart(:shutdown, settings: ["EMPLOYEES=bo:{token("bo")}"])
    move_clock(31 * 24h)
    wait(61m)

    expect reconnect("sam") == ""
    expect send("sam", "STATUS 1").starts_with("ERR no_such_notice ")
    expect send("sam", "STATUS 2").starts_with("WAITING 2 bo ")
    expect publish("bo 2027-06-02T09:00 We move back.") == "OK 3"
    expect stored_rows("plans").size == 1
    expect reconnect("bo") == "" and send("bo", "SHOW").starts_with("WARNING 30 minutes")
  })
}

test "a change's versions are forgotten together, a month after the last is over" {
  with_meeting(() => {
    expect send("sam", "REPLACE 1 2027-03-10T12:00..12:30 Next week").ends_with("OK 2")
    expect send("sam", "WITHDRAW 2 It is off.").ends_with("OK 3")
    for name in ["ann", "bo"] { close(name) }
    for is_kept in [true, false] {
      move_clock(31 * 24h)
      wait(61m)
      _ = reconnect("sam")
      for id in 1..=3 {
        expect send("sam", "STATUS {id}").ends_with("OK {id}") == is_kept
      }
    }

    expect stored_rows("cancellations").is_empty()
  })
}
