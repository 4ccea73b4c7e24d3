// Reads and writes times as the clock on the workplace's wall shows them.
import time
import zone { Zone }
import ./refusal { Refusal }

pub data WallClock { zone: read Zone, now: Moment }

// Reads "14:00..15:00", or just a start. Without a date, a start is today and an end is on the
// start's day.
pub fn WallClock.parse_period(self, text: Str) -> (Moment, Moment?) {
  (first, second) = text.cut_text("..")
  start = @parse_time(first)
  end = WallClock { zone: @zone, now: start }.parse_time(second else return (start, none))
  if end <= start { fail Refusal.period }
  (start, end)
}

pub fn WallClock.parse_time(self, text: Str) -> Moment {
  found = if time.TimeOfDay.parse(text) is some(time_of_day) {
    @zone.to_moment(zone.LocalTime { date: @today(), time: time_of_day })
  } else {
    // The library would take a date by itself for midnight. A zone's name may follow in brackets.
    (stamp, _) = text.cut('[')
    date_size = stamp.bytes.find_where(byte => byte is 'T' | 't' | ' ') else fail Refusal.time
    parsed = zone.parse_iso8601(text) else fail Refusal.time

    // Whoever writes 09:00-10:00 most likely means a period.
    if stamp.bytes[date_size..].has('-') and not @has_own_minus_offset(parsed) { fail Refusal.time }
    parsed.moment_in(@zone)
  }

  // A guess at a time that's skipped or repeated could cost someone an hour of warning.
  :unique(moment) = found else fail Refusal.clocks
  moment
}

// That's never -00:00, since UTC's own offset is +00:00.
fn WallClock.has_own_minus_offset(self, parsed: zone.ParsedTime) -> Bool {
  :unique(moment) = parsed.moment_in(@zone) else return false
  own = @zone.offset_at(moment).seconds
  own < 0 and parsed.offset == own
}

pub fn WallClock.show(self, moment: Moment) -> Text {
  local = @zone.to_local(moment)
  date = if local.date == @today() { "" } else { "%a %-d %b %Y " }
  seconds = if local.time.second == 0 { "" } else { ":%S" }
  offset = if @zone.to_moment(local) is :unique(_) { "" } else { "%:z" }
  @zone.format("{date}%H:%M{seconds}{offset}", moment)
}

pub fn WallClock.show_minute(self, moment: Moment) -> Text { @show(moment.round_down(1m)) }

fn WallClock.today(self) -> time.Date { @zone.to_local(@now).date }
