// Setting the clock back can clear up bad news with no save. So this marks the confirmed reports
// that it has changed, and they're told again when they come back.
import tasks
import server/rules
import ./announcement { Id }
import ./state { database, Delivery, Report }
import ./workplace { Workplace }

// A clock that's further than this from where it should be has been set.
const tolerance = 100ms

// Runs until it's canceled.
pub fn watch(workplace: Workplace) {
  var last_time = Clock.now(), last_tick = Clock.monotonic()
  var unsaved = Set.of(find_moved(workplace, last_time))  // It may have been set before the start.
  loop {
    if not unsaved.is_empty() and try_to_mark(unsaved) { unsaved.clear() }
    if tasks.sleep(if unsaved.is_empty() { 1s } else { 5s }) is not :woke { return }

    expected = last_time + (Clock.monotonic() - last_tick)
    last_time = Clock.now()
    last_tick = Clock.monotonic()
    if expected - tolerance <= last_time <= expected + tolerance { continue }
    unsaved.extend(find_moved(workplace, last_time))

    // Time may have changed a report, and setting the clock back may have brought it back.
    if last_time < expected { unsaved.extend(find_moved(workplace, expected)) }
  }
}

fn find_moved(workplace: Workplace, now: Moment) -> List<(Id, Text)> {
  var moved = List<(Id, Text)>()
  state = database.state()
  for id in workplace.supervisors.names().flat_map(name => state.published_by(name)) {
    if state.is_cancelled(id) { continue }
    for report in state.reports(id, now) {
      if needs_mark(report) { moved.push((id, report.name)) }
    }

    _ = tasks.yield_now()
  }

  moved
}

// Once the person has confirmed a notice, its report is final.
fn needs_mark(report: Report) -> Bool {
  Delivery { receipt, confirmed_report, has_report_changed } = report.delivery
  receipt is none
    and confirmed_report.is_concern
    and confirmed_report != report.standing
    and not has_report_changed
}

fn try_to_mark(moved: Set<(Id, Text)>) -> Bool {
  database.change(rules.no_caller(), (state, _) => {
    for (id, name) in moved { state.mark_moved([id], name) }
  }) catch e {
    Log.line("can't save which reports have changed: {e}")
    return false
  }

  true
}
