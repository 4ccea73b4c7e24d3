// Which changes are accepted, refused or taken for repeats.
import server/scenarios { close }
import ./situations { with_evening, with_morning }
import ./steps {
  listen, notice_after, publish, reconnect, restart, send, sign_in, start_work, with_server,
}

with scenarios

test "a repeated change is one notice, and a faulty one is none" {
  with_morning(() => {
    expect publish("bo,ann,bo 11:30 Use the back door.") == "OK 1"
    expect publish("* 11:30 Use the back door.") == "OK 1"
    expect publish("bo,eve 11:30 Hello.").starts_with("ERR no_such_person ")
    expect publish("bo 08:00..08:30 Hello.").starts_with("ERR past ")
    expect publish("bo 11:30 Hello.\rEND 2").starts_with("ERR text ")
    expect send("ann", "CHANGE bo 11:30 Go home.").starts_with("ERR unknown ")
    expect send("sam", "SHOW").starts_with("ERR unknown ")
    expect sign_in("bo") == "" and listen("bo").count("NOTICE") == 1
  })
}

test "a change that's published again after a correction is a new notice" {
  with_morning(() => {
    start_work("bo", "PLAN 5m")
    expect sign_in("sue") == ""
    expect publish("bo 11:30 Meet in room 2.") == "OK 1"
    expect send(each("sam", "sue"), "CHANGE * 14:00 Meet in room 3 instead.").ends_with("OK 2")
    expect listen("bo").count("NOTICE ") == 2

    expect publish("bo 11:30 Meet in room 2.") == "OK 3"
    expect listen("bo").contains("WHAT Meet in room 2.")

    // Neither of these can have corrected it.
    expect publish("ann 11:30 Meet in room 4.") == "OK 4"
    expect send("sam", "EMERGENCY Leave now.").ends_with("OK 5")
    expect publish("bo 11:30 Meet in room 2.") == "OK 3"
  })
}

test "whatever fails, a change that's sent until it's accepted arrives once, and is reported" {
  with_morning(() => {
    close("ann")
    change = "ann 09:20 The lift stops."
    reply = simulate(() => publish(change))
    if reply != "OK 1" {
      _ = reconnect("sam")
      expect publish(change).starts_with("OK ")
    }

    restart(:power_cut)
    expect sign_in("ann") == "" and listen("ann").count("The lift stops.") == 1
    expect reconnect("sam").count("ann gets short notice") == 1
  })
}

// ## Times and periods

test "a period that's written with a hyphen is refused, wherever a time is read" {
  with_morning(() => {
    start_work("bo", "PLAN 5m")
    for slip in ["2027-03-02T09:00-10:00", "2027-03-02T14:00-15:00", "2027-03-02T23:00-00:00"] {
      expect publish("bo {slip} Meeting")
        == "ERR time Write a time as 14:00 or 2027-03-01T14:00, and a period as 14:00..15:00."
      expect publish("bo 11:00..{slip} Meeting").starts_with("ERR time ")
      expect send("ann", "OVERRUN {slip}").starts_with("ERR time ")
      expect send("ann", "PLAN 5m | task {slip} Post").starts_with("ERR time ")
    }

    expect listen("bo") == ""
    expect publish("bo 2027-03-02T09:00+01:00 Meeting") == "OK 1"
    expect listen("bo").contains("WHEN Tue 2 Mar 2027 08:00 onward")
  })
}

test "a period that's written with spaces is refused, and isn't taken for a time with no end" {
  with_evening(() => {
    for ending in ["- 21:00", "\u{2013}21:00", "..21:00", "To 9pm", "until 2027-12-01T21:00"] {
      expect publish("ann 20:00 {ending} Meeting").starts_with("ERR time ")
    }

    expect listen("ann") == ""
    for message in ["- Meeting", "Tom has 2 visitors", "to room 2", "21 visitors come"] {
      expect notice_after("CHANGE ann 20:00 {message}")
        .contains("\nWHAT {message}\nWHEN 20:00 onward\n")
    }

    expect notice_after("CHANGE ann 20:00..21:00 - 2 visitors")
      .contains("\nWHAT - 2 visitors\nWHEN 20:00 to 21:00\n")
    expect send("sam", "REPLACE 1 20:00 to 21:00 Meeting").starts_with("ERR time ")
    expect listen("ann") == "" and send("sam", "STATUS 1").starts_with("WAITING 1 ann ")
  })
}

test "west of Greenwich, a hyphen may begin the workplace's own offset" {
  with_server(() => {
    restart(:shutdown, settings: ["TZ=EST5EDT,M3.2.0,M11.1.0"])  // New York
    expect sign_in("sam") == ""
    for moment in ["03-02T09:00-05:00", "03-02T14:00Z", "11-07T01:30-04:00", "11-07T01:30-05:00"] {
      expect publish("ann 2027-{moment} Meeting").starts_with("OK ")
    }

    for moment in ["03-02T09:00-04:00", "03-02T09:00-10:00"] {
      expect publish("ann 2027-{moment} Meeting").starts_with("ERR time ")
    }
  })
}

test "the end of a period doesn't take its start's offset" {
  with_server(() => {
    restart(:shutdown, settings: ["TZ=GMT0BST,M3.5.0/1,M10.5.0"])  // London
    start_work("ann", "PLAN 30m")
    expect sign_in("sam") == ""
    expect notice_after("CHANGE ann 2027-07-02T14:00+02:00..15:00 Call")
      .contains("\nWHEN Fri 2 Jul 2027 13:00 to Fri 2 Jul 2027 15:00\n")
  })
}
