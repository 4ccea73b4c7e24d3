import ./helpers { at }

fn berlin() -> Zone {
  zone.parse_posix("CET-1CEST,M3.5.0,M10.5.0/3") else panic("not a zone")
}

test "times are local, and show their date unless it's today" {
  local = berlin()
  clock = WallClock { zone: local, now: at("09:00") }
  expect clock.parse_period("14:00") == (at("13:00"), none)
  expect clock.parse_period("2027-03-02T14:00..15:00") == (at("13:00") + 24h, at("14:00") + 24h)
  expect clock.show(at("13:00")) == "14:00"
  expect clock.show(at("13:00:30")) == "14:00:30"
  expect clock.show(at("23:00")) == "Tue 2 Mar 2027 00:00"
}

test "a time that the clocks skip or repeat needs its offset" {
  local = berlin()
  clock = WallClock { zone: local, now: at("09:00") }
  expect clock.parse_time("2027-03-28T02:30") fails :clocks
  expect clock.parse_time("2027-10-31T02:30") fails :clocks
  expect clock.parse_time("2027-10-31T02:30+01:00") == time.parse("2027-10-31T01:30:00Z")
}

test "however a date is written, its time of day is never guessed" {
  local = berlin()
  clock = WallClock { zone: local, now: at("09:00") }
  date = each("2027-03-02", "20270302", "2027-061", "2027061", "2027-W09-2")
  rest = each("", "T", "Z", "+01:00", " +01:00", "[Europe/Tirane]", "+01:00[Europe/Tirane]")
  expect clock.parse_time(date + rest) fails :time
  expect clock.parse_period("09:00..{date}{rest}") fails :time

  time_of_day = if date.has('-') { "T14:00" } else { "T1400" }
  expect clock.parse_time(date + time_of_day) == at("13:00") + 24h
}

// Each has its offset in minutes, on 2 March 2027.
const zones: List<(Text, Int)> = [
  ("UTC0", 0),
  ("CET-1CEST,M3.5.0,M10.5.0/3", 60),
  ("NST3:30NDT,M3.2.0,M11.1.0", -210),
  ("EST5EDT,M3.2.0,M11.1.0", -300),
  ("HST10", -600),
]

const spellings_of_nine: List<Text> = [
  "2027-03-02T09:00",
  "2027-03-02t09",
  "2027-03-02 09:00:00.0 ",
  "20270302T0900",
  "2027-061T09:00",
  "2027-W09-2T09:00",
]

test "nothing after a hyphen can move a time, in any zone or spelling" {
  (rule, own_offset) = zones[each(0..zones.size)]
  local = zone.parse_posix(rule) else panic("not a zone")
  clock = WallClock { zone: local, now: at("09:00") }
  nine = spellings_of_nine[each(0..spellings_of_nine.size)]
  tag = each("", "[America/Port-au-Prince]")
  expect clock.parse_time("{nine.trim()}Z{tag}") == at("09:00") + 24h
  for minutes in 0..24 * 60 by 30 {
    (hh, mm) = ((minutes / 60).zero_pad(2), (minutes % 60).zero_pad(2))
    var offsets: List<Text> = ["{hh}:{mm}", "{hh}{mm}"]
    if mm == "00" { offsets.push(hh) }
    for offset in offsets {
      expect clock.parse_time("{nine}+{offset}{tag}") == at("09:00") + 24h - 1m * minutes
      if minutes > 0 and -minutes == own_offset {
        expect clock.show(clock.parse_time("{nine}-{offset}{tag}")) == "Tue 2 Mar 2027 09:00"
      } else {
        expect clock.parse_time("{nine}-{offset}{tag}") fails :time
      }
    }
  }
}

test "a time that the clocks repeat is shown with its offset" {
  local = berlin()
  clock = WallClock { zone: local, now: at("09:00") }
  expect clock.show(time.parse("2027-10-31T00:30:00Z") else panic("not a time"))
    == "Sun 31 Oct 2027 02:30+02:00"
}

test "no two times around a change of the clocks are shown alike" {
  local = berlin()
  change = time.parse(each("2027-03-28T01:00:00Z", "2027-10-31T01:00:00Z")) else panic("not a time")
  clock = WallClock { zone: local, now: change + each(-48h, -1h, 1h) }
  shown = List.filled_by(400, i => clock.show(change + 15m * (i - 200)))
  expect Set.of(shown).size == 400
}
