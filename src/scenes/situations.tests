// The situations that scenes in several files start from.
import server/scenarios { wait }
import ../model { after_nine }
import ./steps { listen, publish, send, sign_in, skip_to, start_work, with_server }

pub const morning = "PLAN 30m | task 09:00..10:00 Post | task 10:00..10:30 Filing"
  + " | break 10:30..10:45 Tea | task 10:45..12:00 Scanning"

// Runs a scenario in which Ann has started her morning, Sam is connected and Bo isn't.
pub fn with_morning(scenario: fn()) {
  with_server(() => {
    start_work("ann", morning)
    expect sign_in("sam") == ""
    scenario()
  })
}

// Runs a scenario in which Ann is free until her evening task, and Sam is connected.
pub fn with_evening(scenario: fn()) {
  with_server(() => {
    start_work("ann", "PLAN 30m | task 20:00..23:00 Scan")
    expect sign_in("sam") == ""
    scenario()
  })
}

pub const workday =
  "PLAN 30m | task 09:00..10:30 Post | break 10:30..10:45 Tea | task 10:45..13:00 Scan"

// Runs a scenario in which Ann has confirmed change 1, and Bo is still waiting for it.
pub fn with_meeting(scenario: fn()) {
  with_server(() => {
    start_work("bo", workday)
    start_work("ann", "PLAN 30m")
    expect sign_in("sam") == "" and publish("ann,bo 12:00..12:30 Meeting") == "OK 1"
    expect listen("ann").starts_with("NOTICE 1 ") and send("ann", "GOT 1") == "OK"
    expect send("ann", workday).starts_with("REMINDER 1 ")
    scenario()
  })
}

// Each notice or reminder against this plan is over 20 KB, and a connection holds 64 KB unread.
pub fn longest_plan() -> Text {
  var plan = "PLAN 30m"
  for n in 0..100 {
    plan.add(" | task {after_nine(n)}..{after_nine(n + 1)} {"t".repeat(200)}")
  }

  plan
}

// Runs a scenario in which twelve long notices have just come due, and Bo isn't reading.
pub fn with_backlog(scenario: fn()) {
  with_morning(() => {
    start_work("bo", longest_plan())
    for n in 1..=12 { expect publish("bo 10:00 No. {n}") == "OK {n}" }
    skip_to("09:29:55")
    wait(2s)
    scenario()
  })
}
