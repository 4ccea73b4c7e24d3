// How someone is pointed back to the changes that they've been told of.
import server/scenarios
import ../model { after_nine }
import ./lines { exceptions_in, outline }
import ./situations { morning, with_evening, with_morning }
import ./steps { listen, notice_after, publish, send, sign_in, skip_to, start_work, with_server }

with scenarios

// ## Reminders

test "a change that came before the plan is explained again with it, but a waiting one isn't" {
  with_morning(() => {
    start_work("bo", "PLAN 30m")
    expect publish("* 10:00..10:45 Training is in room 2.") == "OK 1"
    expect listen("bo").contains("CHANGES You have nothing planned at that time.")
    expect send("bo", "GOT 1") == "OK"
    expect send("bo", morning) == """
      REMINDER 1 from sam, published at 09:00
      WHAT Training is in room 2.
      WHEN 10:00 to 10:45
      CHANGES 10:00 to 10:30 Filing
      CHANGES 10:30 to 10:45 Tea (break)
      SAME 09:00 to 10:00 Post
      SAME 10:45 to 12:00 Scanning
      END 1
      OK
      """
    expect send("bo", "SHOW").contains("Training")
    expect not send("ann", "SHOW").contains("Training")
  })
}

test "an overrun into a change brings no notice, and SHOW tells of it" {
  with_server(() => {
    start_work("ann", "PLAN 30m | task 09:30..10:00 Post")
    expect sign_in("sam") == ""
    _ = notice_after("CHANGE ann 11:00..11:30 Meeting")
    expect send("ann", "GOT 1") == "OK"
    skip_to("09:40")
    expect send("ann", "OVERRUN 11:15") == "OK Post" and listen("ann") == ""
    expect send("ann", "SHOW").starts_with("""
      REMINDER 1 from sam, published at 09:00
      WHAT Meeting
      WHEN 11:00 to 11:30
      CHANGES 11:00 to 11:15 Post
      SAME 09:30 to 11:00 Post
      END 1
      """)
  })
}

// ## Exceptions to what's the same

const more_line = "MORE Send SHOW to see your other changes."

test "a notice that calls an hour the same points to the other change in it" {
  with_evening(() => {
    _ = notice_after("CHANGE ann 20:00..21:00 Meeting")
    expect send("ann", "GOT 1") == "OK"
    expect notice_after("CHANGE ann 22:00..22:30 Training") == """
      NOTICE 2 from sam, published at 09:00
      WHAT Training
      WHEN 22:00 to 22:30
      CHANGES 22:00 to 22:30 Scan
      SAME 20:00 to 22:00 Scan
      SAME 22:30 to 23:00 Scan
      EXCEPT 1 (20:00 to 21:00) Meeting
      WHY You are between tasks.
      END 2
      """
    shown = send("ann", "SHOW")
    expect outline(shown) == "REMINDER 1, REMINDER 2" and exceptions_in(shown).is_empty()
    expect notice_after("WITHDRAW 2 It is off.")
      .contains("\nSAME 20:00 to 23:00 Scan\nEXCEPT 1 (20:00 to 21:00) Meeting\nWHY ")
    expect exceptions_in(notice_after("REPLACE 1 21:00..21:30 Later")).is_empty()
  })
}

test "a change is only an exception if it has been sent, and shares time with what's the same" {
  with_evening(() => {
    for period in ["19:00..20:00", "22:10..22:20", "22:00..22:30", "21:00"] {
      expect exceptions_in(notice_after("CHANGE ann {period} Move")).is_empty()
    }

    expect exceptions_in(notice_after("CHANGE ann 20:00..20:30 Move")) == [
      "EXCEPT 2 (22:10 to 22:20) Move",
      "EXCEPT 3 (22:00 to 22:30) Move",
      "EXCEPT 4 (21:00 onward) Move",
    ]

    start_work("bo", "PLAN 30m | task 09:00..13:00 Scan")
    expect publish("bo 12:00..12:30 Move") == "OK 6" and publish("bo 09:20..09:25 Move") == "OK 7"
    heard = listen("bo")
    expect outline(heard) == "NOTICE 7" and exceptions_in(heard).is_empty()
  })
}

test "after five exceptions, one line stands for the rest" {
  with_evening(() => {
    var listed = ""
    for id in 1..=7 {
      (from, to) = (after_nine(650 + 10 * id), after_nine(660 + 10 * id))
      more = if id == 7 { "{more_line}\n" } else { "" }
      expect notice_after("CHANGE ann {from}..{to} Move").contains("23:00 Scan\n{listed}{more}WHY ")
      if id <= 5 { listed.add("EXCEPT {id} ({from} to {to}) Move\n") }
    }
  })
}
