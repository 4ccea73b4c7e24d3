import zone
import ./helpers { at, plan_from }

fn morning() -> Plan {
  plan_from("30m | task 09:00..10:00 Post | break 10:00..10:15 Tea | task 10:30..11:00 Filing")
}

fn Plan.times(self, now: Text) -> List<Text> {
  @remaining(at(now))
    .map(entry => "{zone.format("%R", entry.start)}..{zone.format("%R", entry.end)}")
}

test "a task that isn't done pushes back what follows, and a gap makes up the time" {
  expect morning().times("09:59") == ["09:00..10:00", "10:00..10:15", "10:30..11:00"]
  expect morning().times("10:00") == ["09:00..10:01", "10:01..10:16", "10:30..11:00"]
  expect morning().times("10:19:30") == ["09:00..10:20", "10:20..10:35", "10:35..11:05"]
}

test "an early finish undoes an expected overrun, but brings nothing forward" {
  var plan = morning()
  expect plan.overrun(at("10:40"), at("09:30")) == "Post"
  expect plan.times("09:30") == ["09:00..10:40", "10:40..10:55", "10:55..11:25"]
  expect plan.finish_task(at("09:50")) == "Post"
  expect plan.times("09:50") == ["10:00..10:15", "10:30..11:00"]
}

test "a break ends by itself, and only a task that has begun can finish or overrun" {
  var plan = morning()
  expect plan.overrun(at("09:30"), at("09:30")) fails :past
  expect plan.finish_task(at("10:00")) == "Post"
  expect plan.finish_task(at("10:05")) fails :no_task
  expect plan.overrun(at("12:00"), at("10:20")) fails :no_task
  expect plan.times("10:15") == ["10:30..11:00"]
  expect plan.finish_task(at("10:30")) == "Filing"
  expect plan.entries.is_empty()
}
