// One person's tasks, preferred breaks and the warning that they need.
import ./refusal { Refusal }

pub const max_entries = 100
pub const max_title_size = 200

pub type Title = Text where 1 <= it.size <= max_title_size
pub type Warning = Duration where it >= 0s

pub type Kind = task | preferred_break
pub data Entry { kind: Kind, start: Moment, end: Moment, title: Title } where start <= end

pub data Plan { warning: Warning = 0s, entries: List<Entry> = [] }

// Entries that have already ended count as done, so a whole day's plan can be sent at any time.
pub fn Plan.new(warning: Warning, entries: [Entry], now: Moment) -> Plan {
  if entries.size > max_entries { fail Refusal.too_many_entries }
  for i in 1..entries.size {
    if entries[i].start < entries[i - 1].end { fail Refusal.order }
  }

  Plan { warning, entries: entries.filter(entry => entry.end > now) }
}
