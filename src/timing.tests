import ./helpers { at, plan_from }

fn morning() -> Plan {
  plan_from(
    "30m | task 09:00..10:00 Post | task 10:00..10:30 Filing | break 10:30..10:45 Tea"
      + " | task 10:45..12:00 Scanning | break 12:00..13:00 Lunch"
  )
}

fn Plan.choice(self, now: Text, effect: Text) -> (Moment, Occasion) {
  choice = Outlook(self, at(now)).choose(at(effect))
  (choice.at, choice.occasion)
}

test "the first preferred break is best, then the end of a task, then the last safe moment" {
  plan = morning()
  expect plan.choice("09:10", effect: "15:00") == (at("10:30"), :preferred_break)
  expect plan.choice("09:10", effect: "11:00:05") == (at("10:30"), :preferred_break)
  expect plan.choice("09:10", effect: "11:00") == (at("10:00"), :between_tasks)
  expect plan.choice("09:10", effect: "10:15") == (at("09:44:55"), :during_task)
}

test "a change that comes too late is sent at once" {
  expect morning().choice("09:10", effect: "09:20") == (at("09:10"), :during_task)
  expect morning().choice("09:10", effect: "08:00") == (at("09:10"), :during_task)
}

test "an overrun moves the moment, but never past the warning" {
  plan = morning()
  expect plan.choice("10:09:30", effect: "11:15") == (at("10:40"), :preferred_break)
  expect plan.choice("10:19:30", effect: "11:15") == (at("10:20"), :between_tasks)
  expect plan.choice("10:44:30", effect: "11:15") == (at("10:44:55"), :during_task)
}

test "the moment between two tasks passes" {
  var plan = morning()
  _ = plan.finish_task(at("10:00"))
  expect plan.choice("10:00:01", effect: "10:50") == (at("10:00:01"), :between_tasks)
  expect plan.choice("10:00:11", effect: "10:50") == (at("10:19:55"), :during_task)
}

test "someone with nothing planned is told at once" {
  expect plan_from("30m").choice("09:10", effect: "15:00") == (at("09:10"), :between_tasks)
}
