// One person's tasks, preferred breaks and the warning that they need.
import ./refusal { Refusal }

pub const max_entries = 100
pub const max_title_size = 200

pub type Title = Text where 1 <= it.size <= max_title_size
pub type Warning = Duration where it >= 0s

pub type Kind = task | preferred_break
pub data Entry { kind: Kind, start: Moment, end: Moment, title: Title } where start <= end

pub data Plan {
  warning: Warning = 0s,
  entries: List<Entry> = [],  // what comes after the last finished task, at its planned times
  last_done: Moment? = none,  // when that task was finished
  is_singly: Bool = false,    // whether notices come one at a time
}

pub spec fn is_in_order(entries: [Entry]) -> Bool {
  every j in 0..entries.size {
    every i in 0..j { entries[i].end <= entries[j].start }
  }
}

// Entries that have already ended count as done, so a whole day's plan can be sent at any time.
pub fn Plan.new(warning: Warning, is_singly: Bool, entries: [Entry], now: Moment) -> Plan {
  claim succeeds == (entries.size <= 100 and is_in_order(entries))
  claim if succeeds {
    result.warning == warning
      and result.is_singly == is_singly
      and result.last_done is none
      and result.entries == entries.filter(entry => now < entry.end)
  }

  if entries.size > max_entries { fail Refusal.too_many_entries }
  for i in 1..entries.size {
    if entries[i].start < entries[i - 1].end { fail Refusal.order }
  }

  Plan { warning, is_singly, entries: entries.filter(entry => entry.end > now) }
}

// Returns the entries at the times that they're now expected. An overrun pushes back what follows,
// until a gap or an early finish makes up the time.
pub fn Plan.expected(self, now: Moment) -> List<Entry> {
  claim result.size == @entries.size
  claim every i, entry in result {
    entry.kind == @entries[i].kind and entry.start >= @entries[i].start
  }

  claim every i, entry in result { entry.title == @entries[i].title }
  claim is_in_order(result)

  // An entry starts late only if what comes before it ends late.
  claim every i, entry in result {
    entry.start == @entries[i].start
      or (i > 0 and entry.start == result[i - 1].end)
      or (i == 0 and @last_done is some(done) and entry.start == done.round_down(1m))
  }

  // An entry keeps its length, unless it's a task that has used that up and isn't done.
  claim every i, entry in result {
    planned_end = entry.start + (@entries[i].end - @entries[i].start)
    if entry.kind is :task and planned_end <= now {
      entry.end == (now + 1us).round_up(1m)
    } else {
      entry.end == planned_end
    }
  }

  // A task lasts until its owner says that it's done.
  claim every entry in result {
    if entry.kind is :task { entry.end >= now + 1us }
  }

  var expected = List<Entry>()
  for entry in @entries {
    // Counting from the whole minute keeps seconds out of the times that people read.
    free_from = expected.last()?.end else @last_done.map(done => done.round_down(1m))
    start = max(entry.start, free_from else entry.start)
    var end = start + (entry.end - entry.start)
    if entry.kind is :task and end <= now { end = (now + 1us).round_up(1m) }
    expected.push(Entry { ..entry, start, end })
  }

  expected
}

// Returns what's under way or still to come.
pub fn Plan.remaining(self, now: Moment) -> List<Entry> {
  claim every entry: Entry {
    result.has(entry) == (@expected(now).has(entry) and now < entry.end)
  }

  claim is_in_order(result)

  @expected(now).filter(entry => entry.end > now)
}

spec fn has_begun(entry: Entry, now: Moment) -> Bool { entry.kind is :task and entry.start <= now }

// Ends the task that's under way, and returns its title.
pub fn Plan.finish_task(edit self, now: Moment) -> Title {
  spec before = old self

  claim succeeds == before.expected(now).any(entry => has_begun(entry, now))
  claim if fails { self == before }

  // One task is taken off the plan, along with any breaks before it, which are over.
  claim if succeeds {
    any i, task in before.expected(now) {
      has_begun(task, now)
        and result == task.title
        and self == Plan { ..before, entries: before.entries[i + 1..], last_done: now }
        and every earlier in before.expected(now)[..i] {
          earlier.kind is :preferred_break and earlier.end <= now
        }
    }
  }

  (index, task) = @current_task(now)
  @entries.remove_range(0, index + 1)
  @last_done = now
  task.title
}

// Gives the task that's under way a new expected end, and returns its title.
pub fn Plan.overrun(edit self, until: Moment, now: Moment) -> Title {
  spec before = old self

  claim succeeds == (now < until and before.expected(now).any(entry => has_begun(entry, now)))
  claim if fails { self == before }
  claim self == Plan { ..before, entries: @entries }
  claim @entries.size == before.entries.size

  // That task is the only entry that's edited.
  claim if succeeds {
    any i, task in before.expected(now) {
      has_begun(task, now)
        and result == task.title
        and @entries[i] == Entry { ..task, end: until }
        and every other, entry in @entries { other == i or entry == before.entries[other] }
    }
  }

  (index, task) = @current_task(now)
  if until <= now { fail Refusal.past }
  @entries[index] = Entry { ..task, end: until }
  task.title
}

fn Plan.current_task(self, now: Moment) -> (Int, Entry) {
  expected = @expected(now)
  index = expected.find_where(entry => entry.kind is :task and entry.start <= now)
    else fail Refusal.no_task
  (index, expected[index])
}
