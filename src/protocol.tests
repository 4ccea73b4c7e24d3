import ./helpers { at, plan_from }

test "a plan has a warning, tasks and breaks, and drops what has already ended" {
  plan =
    plan_from("1h | task 08:00..09:00 Open | task 09:00..10:00 The post|break 10:00..10:15 Tea")
  expect plan.warning == 1h
  expect plan.entries == [
    Entry { kind: :task, start: at("09:00"), end: at("10:00"), title: "The post" },
    Entry { kind: :preferred_break, start: at("10:00"), end: at("10:15"), title: "Tea" },
  ]
}

test "a faulty plan is refused, with the reason" {
  expect plan_from("") fails :warning
  expect plan_from("-5m") fails :warning
  expect plan_from("5m | nap 09:00..10:00 A") fails :usage
  expect plan_from("5m | task 09:00 A") fails :period
  expect plan_from("5m | task 09:00..09:00 A") fails :period
  expect plan_from("5m | task 0900..1000 A") fails :time
  expect plan_from("30") fails :warning
  expect plan_from("5m | task 09:00..25:00 A") fails :time
  expect plan_from("5m | task 09:00..10:00") fails :text
  expect plan_from("5m | task 09:00..10:00 A\rOK") fails :text
  expect plan_from("5m | task 09:00..10:00 {"a".repeat(201)}") fails :text
  expect plan_from("5m | task 09:00..10:00 A | task 09:59..11:00 B") fails :order
  expect plan_from("5m | task 10:00..11:00 A | task 09:00..10:00 B") fails :order
  expect plan_from("5m" + " | task 09:00..10:00 A".repeat(101)) fails :too_many_entries
}
