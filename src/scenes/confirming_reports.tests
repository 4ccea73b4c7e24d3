// A supervisor's GOT, and when a report that it confirmed is told again.
import tasks
import server/scenarios { close, set_disk_fault, wait }
import ../model { after_nine, Verdict, Who }
import ./lines { headlines, unconfirmed }
import ./steps {
  listen, notice_after, publish, reconnect, restart, send, sign_in, skip_to, start_again,
  start_work, stop, token, with_server,
}

with scenarios

// Runs a scenario in which a reply has told Sam that Ann is short of warning, and that Bo isn't.
fn with_ann_short(scenario: fn()) {
  with_server(() => {
    start_work("ann", "PLAN 2h")
    start_work("bo", "PLAN 30m")
    expect sign_in("sam") == ""
    expect headlines(send("sam", "CHANGE ann,bo 10:00..10:15 The lift stops."))
      == ["SHORT 1 ann", "WAITING 1 bo", "OK 1"]
    for name in ["ann", "bo"] { expect listen(name).starts_with("NOTICE 1 ") }
    scenario()
  })
}

// Goes on until Sam has been told, unasked, that Bo is short too.
fn with_both_short(scenario: fn()) {
  with_ann_short(() => {
    expect send("bo", "PLAN 2h").ends_with("OK")
    expect headlines(listen("sam")) == ["SHORT 1 bo"]
    scenario()
  })
}

test "a plain GOT confirms the reply, and not a report that may have crossed with it" {
  with_both_short(() => {
    expect send("sam", "GOT 1") == "OK"
    expect headlines(reconnect("sam")) == ["SHORT 1 bo"]
    restart(:power_cut)
    expect headlines(reconnect("sam")) == ["SHORT 1 bo"]

    expect headlines(send("sam", "STATUS 1")).starts_with(["SHORT 1 ann", "SHORT 1 bo"])
    expect send("sam", "GOT 1") == "OK"
    expect reconnect("sam") == "" and listen("sam") == ""
  })
}

test "a report that came unasked is confirmed by its kind and its name" {
  with_both_short(() => {
    expect send("sam", "GOT 1") == "OK"
    expect headlines(reconnect("sam")) == ["SHORT 1 bo"]
    expect send("sam", "GOT 1 UNCONFIRMED bo") == "OK"
    for names in ["bo,cy", "*", "bo,*", "bo,"] {
      expect send("sam", "GOT 1 SHORT {names}").starts_with("ERR no_such_person ")
    }

    for rest in [
      "OFFLINE bo", "UNSAVED bo", "SPARED bo", "short bo", "SHORT", "bo", "SHORT bo ann",
    ] {
      expect send("sam", "GOT 1 {rest}").starts_with("ERR usage ")
    }

    expect sign_in("sue") == ""
    expect send("sue", "GOT 1 SHORT bo,cy").starts_with("ERR no_such_notice ")
    expect send("bo", "GOT 1 SHORT bo").starts_with("ERR usage ")

    expect headlines(reconnect("sam")) == ["SHORT 1 bo"]
    expect send("sam", "GOT 1 SHORT bo") == "OK" and send("sam", "GOT 1") == "OK"
    expect reconnect("sam") == "" and listen("sam") == ""
  })
}

test "a GOT from a connection that's behind doesn't undo another's" {
  with_ann_short(() => {
    expect headlines(send("phone", "HELLO {token("sam")}")).has("SHORT 1 ann")

    // A new connection has just looked for news, so it won't hear of Bo's plan for a second.
    _ = reconnect("sam")
    expect headlines(send("sam", "STATUS 1")).has("WAITING 1 bo")
    expect send("bo", "PLAN 2h").ends_with("OK")
    expect headlines(send("phone", "STATUS 1")).has("SHORT 1 bo")
    requests = [("phone", "GOT 1"), ("sam", each("GOT 1", "GOT 1 WAITING bo"))]
    expect tasks.map(requests, ((name, line)) => send(name, line)) == ["OK", "OK"]
    expect reconnect("sam") == "" and listen("sam") == ""
  })
}

// In each round, someone asks for a warning, ten minutes pass, and Sam sends both forms of GOT.
data Round {
  planner: Who,
  half_hours: Int where 0 <= it <= 4,
  named: [(Verdict, Who); 3],
  is_dropped: Bool,
}

test "unasked bad news comes on each new connection until it's named" (rounds: [Round; 8]) {
  with_ann_short(() => {
    expect send("sam", "GOT 1") == "OK"
    var owed = Map<Text, Text>()  // the kind of each person's bad news
    for index, round in rounds {
      _ = send(round.planner.name, "PLAN {30 * round.half_hours}m")
      soon = listen("sam")
      skip_to("{after_nine(10 * (index + 1))}:30")
      for line in headlines(soon) + headlines(listen("sam")) {
        [kind, _, name] = line.words().list() else panic("not a report")
        if kind == "WAITING" { _ = owed.swap_remove(name) } else { owed[name] = kind }
      }

      expect send("sam", "GOT 1") == "OK"
      for (verdict, who) in round.named {
        kind = verdict.name.upper_ascii()
        expect send("sam", "GOT 1 {kind} {who.name}") == "OK"
        if owed.get(who.name) == kind { _ = owed.swap_remove(who.name) }
      }

      if round.is_dropped {
        bad_news = headlines(reconnect("sam")).filter(line => not line.starts_with("WAITING "))
        expect bad_news.sorted() == owed.map((name, kind) => "{kind} 1 {name}").sorted()
      }
    }
  })
}

// ## Bad news that comes back

// Ann is sent three versions of a meeting, and confirms none. Then it's 09:31.
fn with_three_versions(scenario: fn()) {
  with_server(() => {
    start_work("ann", "PLAN 30m")
    expect sign_in("sam") == ""
    _ = notice_after("CHANGE ann 10:00..10:30 Meeting")
    _ = notice_after("REPLACE 1 14:00..14:30 Meeting")
    _ = notice_after("REPLACE 2 15:00..15:30 Meeting")
    skip_to("09:31")
    expect headlines(listen("sam")) == ["UNCONFIRMED 3 ann"]
    scenario()
  })
}

test "bad news that an employee's GOT cleared up is told again when it comes back" {
  with_three_versions(() => {
    expect send("sam", "GOT 3 UNCONFIRMED ann") == "OK"
    is_cleared = each(true, false)
    if is_cleared {
      expect send("ann", "GOT 2") == "OK" and headlines(listen("sam")) == ["WAITING 3 ann"]
    }

    for name in ["ann", "sam"] { close(name) }
    skip_to("13:45")
    news = if is_cleared { unconfirmed(3, "ann") } else { "" }
    expect sign_in("sam") == news.trim() and reconnect("sam") == news.trim()
    restart(:shutdown)
    expect reconnect("sam") == news.trim()
    expect send("sam", "GOT 3 UNCONFIRMED ann") == "OK"
    expect reconnect("sam") == "" and listen("sam") == ""
  })
}

test "bad news that removing a leaver's plan cleared up is told again when it comes back" {
  with_server(() => {
    start_work("bo", "PLAN 5h")
    close("bo")
    expect sign_in("sam") == "" and publish("bo 14:30..15:00 Meeting") == "OK 1"
    skip_to("09:31")
    expect headlines(listen("sam")) == ["UNCONFIRMED 1 bo"]
    expect send("sam", "GOT 1 UNCONFIRMED bo") == "OK"
    restart(:shutdown, settings: ["EMPLOYEES=ann:{token("ann")}"])
    expect reconnect("sam") == ""
    wait(61m)
    expect listen("sam") == "WAITING 1 bo should get it at 10:31"

    close("sam")
    skip_to("14:35")
    expect headlines(sign_in("sam")) == ["UNCONFIRMED 1 bo"]
  })
}

test "bad news that a clock's being set back cleared up is told again when it comes back" {
  with_three_versions(() => {
    expect send("sam", "GOT 3 UNCONFIRMED ann") == "OK"
    is_running = each(true, false)
    if not is_running { stop(:shutdown) }
    if is_running { set_disk_fault(each(:ok, :full), optional: true) }
    skip_to("09:20")
    if not is_running { start_again() }
    expect headlines(reconnect("sam")) == ["WAITING 3 ann"]

    close("sam")
    wait(2s)
    skip_to("09:31")
    set_disk_fault(:ok)
    wait(15s)
    expect headlines(sign_in("sam")) == ["UNCONFIRMED 3 ann"]
  })
}

test "setting the clock only brings back a confirmed report if it changed that report" {
  with_three_versions(() => {
    skip_to("15:31")
    expect headlines(send("sam", "STATUS 3"))[0] == "MISSED 3 ann" and send("sam", "GOT 3") == "OK"
    wait(2s)
    skip_to("15:30:10")
    wait(2s)
    expect reconnect("sam") == "" and listen("sam") == ""

    skip_to("10:00")
    expect headlines(listen("sam")) == ["UNCONFIRMED 3 ann"]
    wait(2s)
    expect send("sam", "GOT 3 UNCONFIRMED ann") == "OK"
    close("sam")
    skip_to("15:29:58")
    wait(5s)
    skip_to("15:29")
    wait(2s)
    expect headlines(sign_in("sam")) == ["UNCONFIRMED 3 ann"]
  })
}

// What happens to Ann, and the hour that the clock is then set to, which may be an earlier one.
data Twist { event: Event, hour: Int where 9 <= it <= 15, confirms: Bool }
type Event = asks_for(Hours) | confirms(Version) | leaves | restart
type Hours = Int where 0 <= it <= 5
type Version = Int where 1 <= it <= 2

// Expects a new connection to be sent the bad news that STATUS gives, unless Sam has confirmed it
// and it has stood ever since. Returns the report.
fn check_news(edit confirmed: Text?) -> Text {
  wait(2s)
  unasked = headlines(reconnect("sam")).filter(line => not line.starts_with("WAITING "))
  report = copy headlines(send("sam", "STATUS 3"))[0]
  if confirmed != report { confirmed = none }
  is_news = confirmed is none and not report.starts_with("WAITING ")
  expect unasked == if is_news { [report] } else { [] }
  report
}

test "confirmed bad news is told again just if it has changed since, whatever changed it" (
  twists: [Twist; 6],
) {
  with_three_versions(() => {
    expect send("sam", "GOT 3 UNCONFIRMED ann") == "OK"
    var confirmed: Text? = "UNCONFIRMED 3 ann", has_left = false
    for Twist { event, hour, confirms } in twists {
      match event {
        :asks_for(hours) => if not has_left { _ = send("ann", "PLAN {hours}h") }
        :confirms(id) => if not has_left { _ = send("ann", "GOT {id}") }
        :leaves | :restart => {
          has_left = event is :leaves
          restart(:shutdown, settings: [
            "EMPLOYEES={if has_left { "bo" } else { "ann" }}:{token("ann")}",
          ])
          if has_left { wait(1h, jumps: 10) } else { _ = reconnect("ann") }
        }
      }

      _ = check_news(edit confirmed)
      skip_to("{hour.zero_pad(2)}:31")
      report = check_news(edit confirmed)
      if confirms {
        expect send("sam", "GOT 3") == "OK"
        confirmed = report
      }
    }
  })
}
