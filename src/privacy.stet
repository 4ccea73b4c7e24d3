// Proves that a supervisor's reports give away no more of a plan than NOTES.md allows. Nothing
// calls this code.
import ./announcement { Id, Span }
import ./plan { Plan }
import ./state { is_in_name_order, Report, State }
import ./timing { Outlook }
import ./wall_clock { WallClock }
import ./wording

// All that a supervisor may learn from the plan of someone who hasn't confirmed a change.
type Disclosure = nothing_at_all | due_at(Moment) | got_less_than(Duration)

fn disclosure(plan: Plan, span: Span?, now: Moment) -> Disclosure {
  Span { start, end } = span else return :nothing_at_all
  if end <= now { return :nothing_at_all }
  if start - now < plan.warning { return :got_less_than(plan.warning) }
  :due_at(Outlook(plan, now).choose(start).at.round_down(1m))
}

// Giving someone any other plan changes no report and no line of one, as long as the two plans
// disclose the same. If the announcement isn't owed to that person, they needn't even do that.
pub fn plan_changes_no_report(
  edit state: State,
  id: Id,
  name: Text,
  other: Plan,
  clock: WallClock,
) -> Bool fails nothing {
  claim result

  if not state.has_announcement(id) { return true }
  announcement = state.announcement(id)
  span = state.span(id, announcement, name)
  if state.owed_to(name).has(id)
      and disclosure(state.plan_of(name), span, clock.now) != disclosure(other, span, clock.now) {
    return true
  }

  reports_before = state.reports(id, clock.now)
  lines_before = wording.reports(id, reports_before, state, clock)
  state.set_plan(name, other, clock.now)
  reports_after = state.reports(id, clock.now)
  lines_after = wording.reports(id, reports_after, state, clock)
  prove state.announcement(id) == announcement
  prove every each: Text { state.delivery(id, each) == (old state).delivery(id, each) }
  prove every each: Text, version: Id {
    state.expects(each, version, id) == (old state).expects(each, version, id)
  }

  prove every each: Text, version: Id {
    state.part(each, version, id) == (old state).part(each, version, id)
  }

  prove every a in reports_before { state.is_span_for(a.name, id, announcement, a.span) }
  prove every a in reports_before {
    every b in reports_after {
      if a.name == b.name { a.span == b.span }
    }
  }

  prove every a in reports_before {
    every b in reports_after {
      if a.name == b.name { a == b }
    }
  }

  prove every report in reports_before { reports_after.has(report) }
  prove every report in reports_after { reports_before.has(report) }
  proof order_settles_list(reports_before, reports_after)
  prove reports_before == reports_after
  prove lines_before == lines_after
  reports_before == reports_after and lines_before == lines_after
}

proof fn order_settles_list(a: [Report], b: [Report]) {
  require is_in_name_order(a) and is_in_name_order(b)
  require every report in a { b.has(report) }
  require every report in b { a.has(report) }
  claim a == b

  if not a.is_empty() and not b.is_empty() { order_settles_list(a[1..], b[1..]) }
}
