// Chooses the moment at which a person is given a notice. A choice is never saved. It's made again
// from the plan as it stands, which is how an overrun or an early finish revises it.
import ./plan { Plan }

// A notice that can't wait for a break goes out this much early, so that the time it takes to
// arrive doesn't come out of the warning.
const sending_margin = 5s

// Someone who has just finished a task is between tasks for this long, even if the next is due.
const changeover = 10s

pub type Occasion = preferred_break | between_tasks | during_task
pub data Choice { at: Moment, occasion: Occasion }

// The parts of a plan that timing depends on. They're worked out once for all of a person's
// notices.
pub type Outlook {
  pub readonly now: Moment,
  pub readonly warning: Duration,
  next_break: Moment?,  // the first moment, from now on, of a preferred break
  next_gap: Moment,     // the first moment, from now on, that isn't in the middle of a task
}

pub fn Outlook.new(plan: Plan, now: Moment) -> Outlook {
  expected = plan.expected(now)
  next_break = expected.first_where(entry => entry.kind is :preferred_break and now < entry.end)
  task = expected.first_where(entry => entry.kind is :task and entry.start <= now < entry.end)
  is_changing_over = plan.last_done is some(done) and done.is_within_last(changeover, now)
  Outlook {
    now,
    warning: plan.warning,
    next_break: next_break.map(entry => max(entry.start, now)),
    next_gap: if is_changing_over { now } else { task?.end else now },
  }
}

// Chooses for a change that takes effect at `effect`.
pub fn Outlook.choose(self, effect: Moment) -> Choice {
  last_chance = @last_chance(effect)
  if @next_break is some(start) and start <= last_chance {
    Choice { at: start, occasion: :preferred_break }
  } else if @next_gap <= last_chance {
    Choice { at: @next_gap, occasion: :between_tasks }
  } else {
    Choice { at: last_chance, occasion: :during_task }
  }
}

// When a notice is due, if an earlier one holds it back until `hold_ends`. The warning wins.
pub fn Outlook.due(self, effect: Moment, hold_ends: Moment) -> Moment {
  max(@choose(effect).at, min(hold_ends, @last_chance(effect)))
}

fn Outlook.last_chance(self, effect: Moment) -> Moment {
  max(effect - @warning - sending_margin, @now)
}

// Whether a notice can wait no longer, or is already late.
pub fn Outlook.is_urgent(self, effect: Moment) -> Bool {
  effect - @now <= @warning + sending_margin
}

// Whether these are the last few seconds in which a notice would give the whole warning.
pub fn Outlook.is_last_chance(self, effect: Moment) -> Bool {
  claim result == (@warning <= effect - @now <= @warning + 5s)

  @warning <= effect - @now <= @warning + sending_margin
}

// ## What people can rely on

spec fn has_just_finished(plan: Plan, now: Moment) -> Bool {
  plan.last_done is some(done) and done <= now <= done + 10s
}

// A notice waits only while the whole warning can still be given, with five seconds to spare.
pub proof fn waiting_never_costs_warning(plan: Plan, now: Moment, effect: Moment) {
  spec at = Outlook(plan, now).choose(effect).at

  claim at >= now
  claim if at > now { effect - at >= plan.warning + 5s }
}

// However long the hold, a notice is due in time for the whole warning, or else at once.
pub proof fn holding_never_costs_warning(
  plan: Plan,
  now: Moment,
  effect: Moment,
  hold_ends: Moment,
) {
  spec due = Outlook(plan, now).due(effect, hold_ends)

  claim due == now or (due > now and effect - due >= plan.warning + 5s)
}

// A hold puts off a notice until it ends or the notice can wait no longer, and does nothing else.
pub proof fn a_hold_only_delays(plan: Plan, now: Moment, effect: Moment, hold_ends: Moment) {
  spec chosen = Outlook(plan, now).choose(effect).at
  spec due = Outlook(plan, now).due(effect, hold_ends)
  spec could_wait = effect - now > plan.warning + 5s

  claim chosen <= due <= max(chosen, hold_ends)
  claim (due == now) == (chosen == now and not (hold_ends > now and could_wait))
}

// A notice isn't sent in the middle of a task, or planned for one, if it could wait any longer.
pub proof fn no_needless_interruption(plan: Plan, now: Moment, effect: Moment) {
  spec at = Outlook(plan, now).choose(effect).at
  spec could_wait = effect - at > plan.warning + 5s

  claim every entry in plan.expected(now) {
    if entry.kind is :task and could_wait and not (has_just_finished(plan, now) and at == now) {
      not (entry.start < at < entry.end)
    }
  }
}

// If a preferred break comes in time, the notice is sent in one, and in the first.
pub proof fn preferred_breaks_come_first(plan: Plan, now: Moment, effect: Moment) {
  spec at = Outlook(plan, now).choose(effect).at
  spec latest = effect - plan.warning - 5s
  spec is_in_a_break = any entry in plan.expected(now) {
    entry.kind is :preferred_break and entry.start <= at <= entry.end
  }

  claim every entry in plan.expected(now) {
    if entry.kind is :preferred_break and now < entry.end and max(entry.start, now) <= latest {
      is_in_a_break and at <= max(entry.start, now)
    }
  }
}

// If the end of any task comes in time, the notice isn't planned for the middle of one.
pub proof fn any_break_beats_interrupting(plan: Plan, now: Moment, effect: Moment) {
  spec at = Outlook(plan, now).choose(effect).at
  spec latest = effect - plan.warning - 5s
  spec ends_in_time = any entry in plan.expected(now) {
    entry.kind is :task and now < entry.end and entry.end <= latest
  }

  claim every entry in plan.expected(now) {
    if entry.kind is :task and ends_in_time and not (has_just_finished(plan, now) and at == now) {
      not (entry.start < at < entry.end)
    }
  }
}

// Unless it's waiting for a preferred break, a notice doesn't let a gap between tasks go by.
pub proof fn no_gap_is_passed_up(plan: Plan, now: Moment, effect: Moment) {
  spec choice = Outlook(plan, now).choose(effect)
  spec is_busy = any entry in plan.expected(now) { entry.kind is :task and entry.start <= now }

  claim if choice.occasion is not :preferred_break {
    (if has_just_finished(plan, now) or not is_busy { choice.at == now })
      and every entry in plan.expected(now) {
        if entry.kind is :task { choice.at <= entry.end }
      }
  }
}

// The occasion, which a notice gives as the reason for its timing, is true of the chosen moment.
pub proof fn the_occasion_is_true(plan: Plan, now: Moment, effect: Moment) {
  spec choice = Outlook(plan, now).choose(effect)
  spec at = choice.at

  claim if choice.occasion is :preferred_break {
    any entry in plan.expected(now) {
      entry.kind is :preferred_break and now < entry.end and at == max(entry.start, now)
    }
  }

  claim if choice.occasion is :between_tasks and at > now {
    any entry in plan.expected(now) { entry.kind is :task and entry.end == at }
  }

  claim if choice.occasion is :between_tasks and at == now {
    every entry in plan.expected(now) {
      if entry.start <= now < entry.end { entry.kind is :task and has_just_finished(plan, now) }
    }
  }

  claim if choice.occasion is :during_task {
    effect - at <= plan.warning + 5s
      and any entry in plan.expected(now) { entry.kind is :task and entry.start <= at < entry.end }
  }
}
