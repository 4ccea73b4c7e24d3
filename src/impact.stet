// Works out which parts of a person's plan a change touches, and which stay the same.
import ./announcement { Period }
import ./plan { Entry }

// An entry that's only partly inside the change's period is split between the two lists.
pub data Impact { changed: List<Entry> = [], same: List<Entry> = [] }

// Whether the entries have the person doing `title` at that moment.
spec fn lists(entries: [Entry], title: Text, moment: Moment) -> Bool {
  any entry in entries { entry.title == title and entry.start <= moment < entry.end }
}

spec fn covers(period: Period, moment: Moment) -> Bool {
  period.start <= moment and (if period.end is some(end) { moment < end })
}

pub fn Impact.new(entries: [Entry], period: Period) -> Impact {
  // Every moment of the plan is listed on the right side, and nothing else is listed.
  claim every title: Text {
    every moment: Moment {
      lists(result.changed, title, moment)
        == (lists(entries, title, moment) and covers(period, moment))
    }
  }

  claim every title: Text {
    every moment: Moment {
      lists(result.same, title, moment)
        == (lists(entries, title, moment) and not covers(period, moment))
    }
  }

  var impact = Impact {}
  for entry in entries {
    from = min(max(period.start, entry.start), entry.end)
    to = min(max(period.end else entry.end, from), entry.end)
    if entry.start < from { impact.same.push(Entry { ..entry, end: from }) }
    if from < to { impact.changed.push(Entry { ..entry, start: from, end: to }) }
    if to < entry.end { impact.same.push(Entry { ..entry, start: to }) }
  }

  impact
}
