// Works out which parts of a person's plan a change touches, and which stay the same.
import ./announcement { Period, Subject }
import ./plan { Entry, is_in_order, Kind, Plan }

// An entry that's only partly inside the change's period is split between the two lists.
pub data Impact { changed: List<Entry> = [], same: List<Entry> = [] }

// Whether the entries have the person on that task or break at that moment.
spec fn lists(entries: [Entry], kind: Kind, title: Text, moment: Moment) -> Bool {
  any entry in entries {
    entry.kind == kind and entry.title == title and entry.start <= moment < entry.end
  }
}

spec fn covers(period: Period, moment: Moment) -> Bool {
  period.start <= moment and (if period.end is some(end) { moment < end })
}

// Whether each part takes some time, and lies within just one of the entries.
spec fn are_parts_of(parts: [Entry], entries: [Entry]) -> Bool {
  every part in parts {
    any entry in entries {
      part.kind == entry.kind
        and part.title == entry.title
        and entry.start <= part.start < part.end <= entry.end
    }
  }
}

pub fn Impact.new(plan: Plan, period: Period, now: Moment) -> Impact {
  spec expected = plan.expected(now)

  // From now on, the two lists agree with the plan as it's expected to go.
  claim every kind: Kind, title: Text, moment: Moment {
    if now <= moment {
      is_planned = lists(expected, kind, title, moment)
      lists(result.changed, kind, title, moment) == (is_planned and covers(period, moment))
        and lists(result.same, kind, title, moment) == (is_planned and not covers(period, moment))
    }
  }

  claim is_in_order(result.changed) and is_in_order(result.same)
  claim are_parts_of(result.changed, expected) and are_parts_of(result.same, expected)

  split(plan.remaining(now), period)
}

fn split(entries: [Entry], period: Period) -> Impact {
  // Every moment of the plan is listed on the right side, and nothing else is listed.
  claim every kind: Kind, title: Text, moment: Moment {
    lists(result.changed, kind, title, moment)
      == (lists(entries, kind, title, moment) and covers(period, moment))
  }

  claim every kind: Kind, title: Text, moment: Moment {
    lists(result.same, kind, title, moment)
      == (lists(entries, kind, title, moment) and not covers(period, moment))
  }

  // Nothing is listed twice or out of order, and no two entries are run together.
  claim if is_in_order(entries) { is_in_order(result.changed) and is_in_order(result.same) }
  claim are_parts_of(result.changed, entries) and are_parts_of(result.same, entries)

  var impact = Impact {}
  for entry in entries {
    from = min(max(period.start, entry.start), entry.end)
    to = min(max(period.end else entry.end, from), entry.end)
    if entry.start < from { impact.same.push(Entry { ..entry, end: from }) }
    if from < to { impact.changed.push(Entry { ..entry, start: from, end: to }) }
    if to < entry.end { impact.same.push(Entry { ..entry, start: to }) }
  }

  impact
}

// Returns what a notice or a reminder lists. A withdrawal leaves all of the plan the same.
pub fn Impact.of(plan: Plan, subject: Subject, now: Moment) -> Impact {
  :change(period) = subject else return Impact { same: plan.remaining(now) }
  Impact(plan, period, now)
}

pub fn shares_time(period: Period, parts: [Entry]) -> Bool {
  claim result == any part in parts {
    any moment: Moment { part.start <= moment < part.end and covers(period, moment) }
  }

  parts.any(part => max(period.start, part.start) < min(period.end else part.end, part.end))
}

// However late someone is running, a notice never leaves out a task that they have yet to finish.
pub proof fn no_task_is_left_out(plan: Plan, period: Period, now: Moment, index: Int) {
  require plan.entries.get(index) is some(task) and task.kind is :task and task.start < task.end

  spec impact = Impact(plan, period, now)
  spec title = plan.entries[index].title
  spec start = plan.expected(now)[index].start

  // Nothing can last beyond the last Moment, which is some 18,000 years away.
  claim if start < start + 1us and now < now + 1us {
    lists(impact.changed, :task, title, start) or lists(impact.same, :task, title, start)
  }
}
