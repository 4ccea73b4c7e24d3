// Removes what the broker no longer needs to know.
import tasks
import server/rules
import ./sendings { Sendings }
import ./state { database, State }
import ./workplace { Workplace }

// Runs until it's canceled.
pub fn run(workplace: Workplace) {
  while tasks.sleep(1h) is :woke {
    tidy(workplace) catch e { Log.line("can't remove old data: {e}") }
  }
}

fn tidy(workplace: Workplace) {
  claim before State.remove_plan(_, name, _) { not workplace.employees.has(name) }

  // Each is a change of its own, so that other writers don't wait for all of them.
  for id in database.state().expired(Clock.now()) {
    // The clock may have been set back since the list was made.
    database.change(rules.no_caller(), (state, tx) => state.forget_if_expired(id, tx.now))
    if not database.state().has_announcement(id) { Sendings.forget(id) }
  }

  for name in database.state().names_with_plans() {
    if workplace.employees.has(name) { continue }
    database.change(rules.no_caller(), (state, tx) => state.remove_plan(name, tx.now))
  }
}
