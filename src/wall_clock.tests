import ./helpers { at }

fn berlin() -> Zone {
  zone.parse_posix("CET-1CEST,M3.5.0,M10.5.0/3") else panic("not a zone")
}

test "times are local, and show their date unless it's today" {
  local = berlin()
  clock = WallClock { zone: local, now: at("09:00") }
  expect clock.parse_period("14:00") == (at("13:00"), none)
  expect clock.parse_period("2027-03-02T14:00..15:00") == (at("13:00") + 24h, at("14:00") + 24h)
  expect clock.show(at("13:00")) == "14:00"
  expect clock.show(at("13:00:30")) == "14:00:30"
  expect clock.show(at("23:00")) == "Tue 2 Mar 2027 00:00"
}

test "a time that the clocks skip or repeat needs its offset" {
  local = berlin()
  clock = WallClock { zone: local, now: at("09:00") }
  expect clock.parse_time("2027-03-28T02:30") fails :clocks
  expect clock.parse_time("2027-10-31T02:30") fails :clocks
  expect clock.parse_time("2027-10-31T02:30+01:00") == time.parse("2027-10-31T01:30:00Z")
}

test "a date with no time is refused" {
  local = berlin()
  expect WallClock { zone: local, now: at("09:00") }.parse_period("2027-03-02") fails :time
}
