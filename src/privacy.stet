// Proves that a supervisor's reports give away no more of a plan than NOTES.md allows. Nothing
// calls this code.
import ./announcement { Announcement, Id }
import ./plan { Plan }
import ./state { State }
import ./timing { Outlook }
import ./wall_clock { WallClock }
import ./wording

// All that a supervisor may learn from the plan of someone who hasn't confirmed a change.
type Disclosure = nothing_at_all | due_at(Moment) | got_less_than(Duration)

fn disclosure(plan: Plan, announcement: Announcement, now: Moment) -> Disclosure {
  :change(period) = announcement.subject else return :nothing_at_all
  if announcement.lapses() <= now { return :nothing_at_all }
  if period.start - now < plan.warning { return :got_less_than(plan.warning) }
  :due_at(Outlook(plan, now).choose(period.start).at.round_down(1m))
}

// Giving someone any other plan changes no report and no line of one, as long as the two plans
// disclose the same. If the announcement isn't owed to that person, they needn't even do that.
pub fn plan_changes_no_report(
  edit state: State,
  id: Id,
  name: Text,
  other: Plan,
  clock: WallClock,
) -> Bool fails nothing {
  claim result

  if not state.has_announcement(id) { return true }
  announcement = state.announcement(id)
  if state.owed_to(name).has(id)
      and disclosure(state.plan_of(name), announcement, clock.now)
        != disclosure(other, announcement, clock.now) {
    return true
  }

  reports_before = state.reports(id, clock.now)
  lines_before = wording.reports(id, reports_before, state, clock)
  state.set_plan(name, other)
  reports_after = state.reports(id, clock.now)
  lines_after = wording.reports(id, reports_after, state, clock)
  prove state.announcement(id) == announcement
  prove reports_before.size == reports_after.size
  prove every i, report in reports_before { report.name == reports_after[i].name }
  prove every i, report in reports_before { report.delivery == reports_after[i].delivery }
  prove every i, report in reports_before { report.standing == reports_after[i].standing }
  prove reports_before == reports_after
  prove lines_before == lines_after
  reports_before == reports_after and lines_before == lines_after
}
