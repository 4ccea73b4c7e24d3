// One person's tasks, preferred breaks and the warning that they need.
import ./refusal { Refusal }

pub const max_entries = 100
pub const max_title_size = 200

pub type Title = Text where 1 <= it.size <= max_title_size
pub type Warning = Duration where it >= 0s

pub type Kind = task | preferred_break
pub data Entry { kind: Kind, start: Moment, end: Moment, title: Title } where start <= end

pub data Plan {
  warning: Warning = 0s,
  entries: List<Entry> = [],  // what comes after the last finished task, at its planned times
  last_done: Moment? = none,  // when that task was finished
}

// Entries that have already ended count as done, so a whole day's plan can be sent at any time.
pub fn Plan.new(warning: Warning, entries: [Entry], now: Moment) -> Plan {
  if entries.size > max_entries { fail Refusal.too_many_entries }
  for i in 1..entries.size {
    if entries[i].start < entries[i - 1].end { fail Refusal.order }
  }

  Plan { warning, entries: entries.filter(entry => entry.end > now) }
}

// Returns the entries at the times that they're now expected. An overrun pushes back what follows,
// until a gap or an early finish makes up the time.
pub fn Plan.expected(self, now: Moment) -> List<Entry> {
  claim result.size == @entries.size
  claim every i, entry in result {
    entry.kind == @entries[i].kind and entry.start >= @entries[i].start
  }

  claim every j in 0..result.size {
    every i in 0..j { result[i].end <= result[j].start }
  }

  // A task lasts until its owner says that it's done.
  claim every entry in result {
    if entry.kind is :task { entry.end >= now + 1us }
  }

  var expected = List<Entry>()
  for entry in @entries {
    // Counting from the whole minute keeps seconds out of the times that people read.
    free_from = expected.last()?.end else @last_done.map(done => done.round_down(1m))
    start = max(entry.start, free_from else entry.start)
    var end = start + (entry.end - entry.start)
    if entry.kind is :task and end <= now { end = (now + 1us).round_up(1m) }
    expected.push(Entry { ..entry, start, end })
  }

  expected
}

// Returns what's under way or still to come.
pub fn Plan.remaining(self, now: Moment) -> List<Entry> {
  @expected(now).filter(entry => entry.end > now)
}

// Ends the task that's under way, and returns its title.
pub fn Plan.finish_task(edit self, now: Moment) -> Title {
  (index, task) = @current_task(now)
  @entries.remove_range(0, index + 1)
  @last_done = now
  task.title
}

// Gives the task that's under way a new expected end, and returns its title.
pub fn Plan.overrun(edit self, until: Moment, now: Moment) -> Title {
  (index, task) = @current_task(now)
  if until <= now { fail Refusal.past }
  @entries[index] = Entry { ..task, end: until }
  task.title
}

fn Plan.current_task(self, now: Moment) -> (Int, Entry) {
  expected = @expected(now)
  index = expected.find_where(entry => entry.kind is :task and entry.start <= now)
    else fail Refusal.no_task
  (index, expected[index])
}
