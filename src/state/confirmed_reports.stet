// Whether a report that a supervisor has confirmed is told again (rule 5 in NOTES.md).
//
// A delivery keeps its `confirmed_report`, so that new connections aren't sent that again. But bad
// news can clear up and come back while its supervisor is away, and would then look like what they
// had confirmed. So whatever changes a report has to flag it, which sets `has_report_changed`:
// - setting or removing a plan flags the `reports_changed_by_plan`
// - an employee's GOT flags the `reports_changed_by_got`
// - when the clock is set, setbacks.stet flags each report that `needs_flag`
//
// Passing time needs no flag, since it never brings a report back. Only confirming the present
// report clears the flag, and `is_news_to_new_connection` is what it's for.
part of state

// ## Confirming a report

// `heard` is what the supervisor's connection last said, which may be behind `current`.
pub fn State.confirm_report(edit self, id: Id, current: Report, heard: Standing) {
  // It silences one report, and confirms no notice on anyone's behalf.
  claim @deliveries.differs_only_at(old @deliveries, (id, current.name))
  claim @delivery(id, current.name)?.receipt == (old self).delivery(id, current.name)?.receipt

  // Once the present report is confirmed, an older one can't take its place.
  claim if (old self).delivery(id, current.name) is some(earlier) {
    was_confirmed = earlier.confirmed_report == current.standing and not earlier.has_report_changed
    @delivery(id, current.name) is some(later)
      and (later.confirmed_report == current.standing and not later.has_report_changed)
        == (was_confirmed or heard == current.standing)
  }

  is_known = @deliveries.update((id, current.name), delivery => {
    // Another connection may already have confirmed a report that this one has yet to send.
    if delivery.confirmed_report == current.standing and not delivery.has_report_changed { return }
    delivery.confirmed_report = heard
    delivery.has_report_changed = heard != current.standing
  })

  if not is_known { fail Refusal.no_such_notice }
}

// Whether to send it unasked on a connection that has said nothing of this delivery yet.
pub fn Report.is_news_to_new_connection(self) -> Bool {
  @standing.is_news(@delivery.confirmed_report)
    or (@standing.is_concern and @delivery.has_report_changed)
}

// ## Flagging the reports that change

pub fn State.flag_reports(edit self, ids: [Id], name: Str) {
  claim identical(self, State { ..old self, deliveries: @deliveries })
  claim every key: (Id, Text) {
    if key.1 == name and ids.has(key.0) and (old @deliveries).row(key) is some(delivery) {
      @deliveries.row(key) == Delivery { ..delivery, has_report_changed: true }
    } else {
      @deliveries.row(key) == (old @deliveries).row(key)
    }
  }

  for id in ids {
    _ = @deliveries.update((id, name), delivery => { delivery.has_report_changed = true })
  }
}

fn State.plan_changes_report(self, id: Id, name: Str, from: Plan, to: Plan, now: Moment) -> Bool {
  if @is_cancelled(id) { return false }
  owed = @announcement(id)
  facts = @facts(id, owed, name, receipt: none)
  facts.standing(from.warning, now) != facts.standing(to.warning, now)
}

// Returns what's owed to someone, and would be reported differently if they had this plan.
fn State.reports_changed_by_plan(self, name: Str, plan: Plan, now: Moment) -> List<Id> {
  earlier = @plan_of(name)
  @owed_to(name).filter(id => @plan_changes_report(id, name, earlier, plan, now))
}

// Someone who confirms a version no longer expects the earlier ones, so the one that stands may now
// be in time. `before` is the State without their confirmation of `id`.
fn State.reports_changed_by_got(self, before: State, id: Id, name: Str, now: Moment) -> List<Id> {
  @versions(id).filter(version => {
    version != id
      and not @is_cancelled(version)
      and @standing_of(version, name, now) != before.standing_of(version, name, now)
  })
}

// Whether it differs from bad news that was confirmed, and isn't flagged yet. Once the person has
// confirmed a notice, its report is final.
pub fn Report.needs_flag(self) -> Bool {
  Delivery { receipt, confirmed_report, has_report_changed } = @delivery
  receipt is none
    and confirmed_report.is_concern
    and confirmed_report != @standing
    and not has_report_changed
}
