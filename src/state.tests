import ./announcement { Period }
import ./helpers { at }

fn change(author: Str, message: Str) -> Announcement {
  period = Period { start: at("10:00"), end: at("11:00") }
  Announcement { author, published: at("09:00"), message, subject: :change(period) }
}

// Returns whether the rules allow this edit at `now`, when Ann has confirmed a change and Bo
// hasn't.
fn is_allowed(now: Moment, make_edit: fn(edit State) fails Refusal) -> Bool {
  var before = State {}
  before.add(1, change("sam", "The lift stops."), ["ann", "bo"])
  before.confirm_delivery(1, "ann", Receipt { sent: at("09:10"), warning: 30m }, at("09:10"))

  var after = copy before, tx = saved_state.fake_tx("", now)
  make_edit(edit after)
  saved_state.run_rules(before, after, edit tx)
  tx.broken_rule is none
}

test "the rules refuse to lose or rewrite anything until it has expired" {
  now = at("09:30")
  expect not is_allowed(now, state => state.announcements.remove(1))
  expect not is_allowed(now, state => state.announcements.put(1, change("sam", "It doesn't.")))
  expect not is_allowed(now, state => state.deliveries.remove((1, "bo")))
  expect not is_allowed(now, state => state.deliveries.put((1, "ann"), Delivery {}))
  expect not is_allowed(at("10:59") + 30 * 24h, state => state.forget(1))

  expect is_allowed(at("11:00") + 30 * 24h, state => state.forget(1))
  receipt = Receipt { sent: now, warning: 0s }
  expect is_allowed(now, state => state.confirm_delivery(1, each("ann", "bo"), receipt, now))
}

test "the rules refuse a delivery without its announcement, and a number that isn't counted" {
  now = at("09:30")
  expect not is_allowed(now, state => state.deliveries.put((2, "bo"), Delivery {}))
  expect not is_allowed(at("11:00") + 30 * 24h, state => state.announcements.remove(1))
  expect not is_allowed(now, state => state.announcements.put(2, change("sam", "It doesn't.")))
  expect not is_allowed(now, state => { state.last_id = 0 })

  expect is_allowed(now, state => state.add(2, change("sam", "It doesn't."), ["bo"]))
}

test "a supervisor's quota of changes is their own, and leaves out emergencies" {
  var state = State {}
  state.add(0, Announcement { ..change("sam", "Leave now."), subject: :emergency }, ["ann"])
  for id in 1..1000 { state.add(id, change("sam", "{id}"), ["ann"]) }

  expect state.publish_change(1000, change("sam", "The last."), ["ann"]) == 1000
  expect state.publish_change(1001, change("sam", "One more."), ["ann"]) fails :too_many_changes
  expect state.publish_change(1002, change("sue", "One more."), ["ann"]) == 1002
}

test "an expired emergency is only kept while it stops an earlier one" {
  var state = State {}
  alarm = Announcement { ..change("sam", "Leave now."), subject: :emergency }
  state.add(1, Announcement { ..alarm, published: at("09:00") + 365 * 24h }, ["ann"])
  for id in 2..=5 { state.add(id, alarm, ["ann", "bo"]) }
  receipt = Receipt { sent: at("09:00"), warning: 0s }
  for id in [2, 3] { state.confirm_delivery(id, "ann", receipt, at("09:00")) }
  state.confirm_delivery(5, "bo", receipt, at("09:00"))

  now = at("21:00") + 30 * 24h
  for id in state.expired(now) { state.forget_if_expired(id, now) }
  expect state.published_by("sam") == [1, 3, 5]
}

// ## Versions

fn withdrawal(message: Str) -> Announcement {
  Announcement { ..change("sam", message), subject: :withdrawal }
}

fn moved_to(start: Str, end: Str) -> Announcement {
  period = Period { start: at(start), end: at(end) }
  Announcement { ..change("sam", "Moved"), subject: :change(period) }
}

fn state_with_one_change() -> State {
  var state = State {}
  state.add(1, change("sam", "Meeting"), ["ann", "bo"])
  state
}

test "replacements count toward the quota, and withdrawals work without it" {
  var state = state_with_one_change()
  expect state.cancel(1, 2, withdrawal("It is off.")) == 2
  for id in 3..=1000 { state.add(id, change("sam", "{id}"), ["ann"]) }

  expect state.cancel(3, 1001, change("sam", "The last.")) == 1001
  expect state.cancel(3, 1002, change("sam", "The last.")) == 1001
  expect state.cancel(4, 1003, change("sam", "One more.")) fails :too_many_changes
  expect state.cancel(4, 1004, withdrawal("It is off.")) == 1004
  expect state.publish_change(1005, change("sam", "One more."), ["ann"]) fails :too_many_changes
}

test "a request is only a repeat of a version that stands" {
  var state = state_with_one_change()
  moved = moved_to("12:00", "13:00")
  expect state.cancel(1, 2, moved) == 2
  expect state.cancel(1, 3, Announcement { ..moved, published: at("14:00") }) == 2
  expect state.publish_change(4, moved, ["ann", "bo"]) == 2

  expect state.cancel(2, 5, moved) == 5
  expect state.cancel(1, 6, moved) fails :withdrawn
  expect state.cancel(5, 7, withdrawal("It is off.")) == 7
  expect state.publish_change(8, moved, ["ann", "bo"]) == 8
}

test "a request can't cancel a change that was numbered after it" {
  var state = State {}
  state.add(2, change("sam", "Meeting"), ["ann"])
  expect state.cancel(2, 1, withdrawal("It is off.")) fails :no_such_notice
}

test "all versions are kept until 30 days after all are over" {
  var state = state_with_one_change()
  expect state.cancel(1, 2, moved_to("15:00", "16:00")) == 2
  expect state.cancel(2, 3, moved_to("12:00", "13:00")) == 3
  expect state.cancel(3, 4, withdrawal("It is off.")) == 4
  expect state.expired(at("15:59") + 30 * 24h).is_empty()
  expect state.expired(at("16:00") + 30 * 24h) == [1, 2, 3, 4]
}

test "a person's warning counts from the earliest version that they expect" {
  var state = state_with_one_change()
  expect state.cancel(1, 2, moved_to("12:00", "13:00")) == 2
  expect state.cancel(2, 3, withdrawal("It is off.")) == 3
  expect state.expected(3, "bo") == [1, 2]  // It's in doubt until it's settled.

  state.settle(Map.of(state.unsettled_cancellations(), id => (id, Set<Text>.of(["ann"]))))
  both = Span { start: at("10:00"), end: at("13:00") }
  expect state.reports(3, at("11:00")).map(report => (report.span, report.standing))
    == [(some(both), :unconfirmed), (none, :spared)]

  receipt = Receipt { sent: at("11:00"), warning: 0s, span: both }
  state.confirm_delivery(2, "ann", receipt, at("11:00"))
  expect state.expected(3, "ann") == [2]
  expect state.reports(3, at("11:00"))[0].standing is :waiting

  // Once she confirms, it goes by the copy that she was sent.
  state.confirm_delivery(3, "ann", receipt, at("11:00"))
  expect state.expected(3, "ann").is_empty()
  expect state.reports(3, at("11:00"))[0].standing is :told_short
}

test "the rules refuse to undo a cancellation, or to rewrite who was sent it" {
  var before = state_with_one_change()
  expect before.cancel(1, 2, withdrawal("It is off.")) == 2
  before.settle(Map.of_pairs([(1, Set<Text>.of(["ann"]))]))

  var after = copy before, tx = saved_state.fake_tx("", at("09:30"))
  if each(true, false) {
    after.cancellations.remove(1)
  } else {
    after.cancellations.put(1, Cancellation { sent_to: Set() })
  }

  saved_state.run_rules(before, after, edit tx)
  expect tx.broken_rule is not none
}
