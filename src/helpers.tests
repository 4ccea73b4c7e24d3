// Short ways to write times and plans in tests.
import time
import zone { Zone }
import ./plan { Plan }
import ./protocol
import ./wall_clock { WallClock }

// Returns a time on the day that every test starts on.
pub fn at(time_of_day: Str) -> Moment {
  parsed = time.TimeOfDay.parse(time_of_day) else panic("not a time of day")
  time.Date { year: 2027, month: 3, day: 1 }.at(parsed)
}

// Reads a plan as if it were sent at 09:00.
pub fn plan_from(text: Text) -> Plan {
  utc = Zone.new_utc()
  clock = WallClock { zone: utc, now: at("09:00") }
  :set_plan(plan) = protocol.parse_employee_request("PLAN {text}", clock) else panic("not a plan")
  plan
}
