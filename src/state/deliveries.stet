// What's owed to each person, what they should be sent of it, and their confirmations.
part of state

pub spec fn State.delivery(self, id: Id, name: Text) -> Delivery? { @deliveries.row((id, name)) }

pub fn State.receipt(self, id: Id, name: Str) -> Receipt? { @deliveries.get((id, name))?.receipt }

pub fn State.recipients(self, id: Id) -> List<Text> {
  claim every name: Text { result.has(name) == (@delivery(id, name) is not none) }

  @deliveries.all().under(id).keys().map(key => key.1)
}

pub fn State.inbox(self, name: Str) -> Inbox {
  Inbox { plan: @plan_of(name), owed: @owed_to(name) }
}

pub fn State.owed_to(self, name: Str) -> List<Id> {
  // Whatever is meant for someone is owed to them until they confirm it.
  claim every id: Id {
    result.has(id) == (@delivery(id, name) is some(Delivery { receipt: none, .. }))
  }

  @deliveries.all_with_key(it => it.owed_to, name).keys().map(key => key.0)
}

pub fn State.confirmed_by(self, name: Str) -> List<Id> {
  claim every id: Id { result.has(id) == (@delivery(id, name)?.receipt is not none) }

  @deliveries.all_with_key(it => it.confirmed_by, name).keys().map(key => key.0)
}

// Returns each change that's meant for someone and isn't over, lowest number first.
pub fn State.changes_for(self, name: Str, now: Moment) -> List<(Id, Period)> {
  claim every id: Id, period: Period {
    result.has((id, period))
      == (@delivery(id, name) is not none
        and @announcements.row(id) is some(change)
        and change.subject == :change(period)
        and now < change.lapses())
  }

  ids = (@confirmed_by(name) + @owed_to(name)).sorted()
  prove every id: Id { ids.has(id) == (@delivery(id, name) is not none) }
  ids.filter_map(id => {
    period = try @announcements.read(id, change => change.period_to_come(now))
    (id, try period)
  })
}

fn State.is_emergency(self, id: Id) -> Bool {
  @announcements.read(id, announcement => announcement.subject is :emergency) == true
}

pub fn State.emergencies_owed_to(self, name: Str) -> List<(Id, Announcement)> {
  @owed_to(name).filter(id => @is_emergency(id)).map(id => (id, @announcement(id)))
}

// For an announcement that's owed to someone, returns what they should be sent, if anything.
pub fn State.notice(self, id: Id, name: Str, now: Moment) -> Notice? {
  spec is_successor = @announcement(id).original is not none

  claim if @is_cancelled(id) { result is none }

  // It cancels just the versions that the person expects, oldest first.
  claim if result is some(notice) {
    notice.id == id and is_rising(notice.cancels) and every version: Id {
      notice.cancels.has(version) == (is_successor and @expects(name, version, id))
    }
  }

  // Nobody is left to prepare for a cancelled version, or is warned for a later time than its own.
  claim every version: Id {
    if is_successor
        and not @is_cancelled(id)
        and @delivery(id, name)?.receipt is none
        and @expects(name, version, id)
        and @announcements.row(version)?.span() is some(lost)
        and now < lost.end {
      result?.span is some(span) and span.start <= lost.start
    }
  }

  claim if result is some(notice) and notice.cancels.is_empty() {
    @announcement(id).subject is not :withdrawal
  }

  if @is_cancelled(id) { return none }
  announcement = @announcement(id)
  cancels = if announcement.original is none { List<Id>() } else { @expected(id, name) }
  if announcement.subject is :withdrawal and cancels.is_empty() { return none }
  span = @span(id, announcement, name)
  if (span?.end else announcement.lapses()) <= now { return none }
  Notice { id, announcement, span, cancels }
}

// If a person has two devices, the first to confirm is the one that counts.
pub fn State.confirm_delivery(edit self, id: Id, name: Str, receipt: Receipt, now: Moment) {
  // It flags each of the person's other deliveries whose report it changes.
  claim every other: Id {
    if succeeds
        and other != id
        and @has_announcement(other)
        and not @is_cancelled(other)
        and @delivery(other, name)?.has_report_changed == false {
      @reports_alike(old self, other, name, now)
    }
  }

  // It confirms one notice for one person, and may only flag their other deliveries.
  claim every other: Id, recipient: Text {
    other == id and recipient == name
      or @delivery(other, recipient) == (old self).delivery(other, recipient)
      or (recipient == name
        and (old self).delivery(other, name) is some(earlier)
        and @delivery(other, name) == Delivery { ..earlier, has_report_changed: true })
  }

  claim if (old self).delivery(id, name) is some(earlier) {
    succeeds
      and @delivery(id, name) == Delivery { ..earlier, receipt: earlier.receipt else receipt }
  }

  before = copy self
  is_known =
    @deliveries.update((id, name), delivery => { delivery.receipt = delivery.receipt else receipt })
  if not is_known { fail Refusal.no_such_notice }

  changed = @reports_changed_by_got(before, id, name, now)
  spec unflagged = self
  @flag_reports(changed, name)
  prove every other: Id {
    if @has_announcement(other) { @reports_alike(unflagged, other, name, now) }
  } by {
    report_is_kept(self, unflagged, other, name, now)
  }

  prove every other: Id {
    if @has_announcement(other) and not @is_version_of(other, id) {
      @reports_alike(before, other, name, now)
    }
  }
}
