// The lines that the broker sends. Each begins with a keyword for programs, and goes on in plain,
// literal words for people.
import ./plan { Entry }
import ./refusal { Refusal }
import ./wall_clock { WallClock }

pub fn refusal(reason: Refusal) -> Text { "ERR {reason.name} {reason.explanation}\n" }

pub fn timetable(warning: Duration, entries: [Entry], clock: WallClock) -> Text {
  "WARNING {length(warning)}\n" + entries.map(entry => "ENTRY {describe(entry, clock)}\n").join("")
}

fn describe(entry: Entry, clock: WallClock) -> Text {
  mark = if entry.kind is :preferred_break { " (break)" } else { "" }
  "{clock.show(entry.start)} to {clock.show(entry.end)} {entry.title}{mark}"
}

// Leaves out any fraction of a second.
fn length(duration: Duration) -> Text {
  seconds = duration.seconds()
  units = [(seconds / 3600, "hour"), (seconds / 60 % 60, "minute"), (seconds % 60, "second")]
  var words = List<Text>()
  for (count, unit) in units {
    if count > 0 { words.push(count.with_noun(unit, "{unit}s")) }
  }

  if words.is_empty() { "none" } else { words.join(" ") }
}

test length {
  0s    => "none"
  30m   => "30 minutes"
  3661s => "1 hour 1 minute 1 second"
  48h   => "48 hours"
}
