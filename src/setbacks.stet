// Setting the clock back can clear up bad news with no save. So this flags the confirmed reports
// that it has changed, and they're told again when they come back.
import tasks
import server/rules
import ./announcement { Id }
import ./state { database }
import ./workplace { Workplace }

// A clock that's further than this from where it should be has been set.
const tolerance = 100ms

// Runs until it's canceled.
pub fn watch(workplace: Workplace) {
  var last_time = Clock.now(), last_tick = Clock.monotonic()

  // It may have been set before the start.
  var unsaved = Set.of(find_changed(workplace, last_time))
  loop {
    if not unsaved.is_empty() and try_to_flag(unsaved) { unsaved.clear() }
    if tasks.sleep(if unsaved.is_empty() { 1s } else { 5s }) is not :woke { return }

    expected = last_time + (Clock.monotonic() - last_tick)
    last_time = Clock.now()
    last_tick = Clock.monotonic()
    if expected - tolerance <= last_time <= expected + tolerance { continue }
    unsaved.extend(find_changed(workplace, last_time))

    // Time may have changed a report, and setting the clock back may have brought it back.
    if last_time < expected { unsaved.extend(find_changed(workplace, expected)) }
  }
}

fn find_changed(workplace: Workplace, now: Moment) -> List<(Id, Text)> {
  var changed = List<(Id, Text)>()
  state = database.state()
  for id in workplace.supervisors.names().flat_map(name => state.published_by(name)) {
    if state.is_cancelled(id) { continue }
    for report in state.reports(id, now) {
      if report.needs_flag() { changed.push((id, report.name)) }
    }

    _ = tasks.yield_now()
  }

  changed
}

fn try_to_flag(changed: Set<(Id, Text)>) -> Bool {
  database.change(rules.no_caller(), (state, _) => {
    for (id, name) in changed { state.flag_reports([id], name) }
  }) catch e {
    Log.line("can't save which reports have changed: {e}")
    return false
  }

  true
}
