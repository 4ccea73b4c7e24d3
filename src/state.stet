// The saved data, and the rules that every change to it has to follow. This file also keeps the
// plans and the announcements, and its parts in state/ have the rest.
part state/confirmed_reports
part state/deliveries
part state/reports
part state/stopped_emergencies
part state/versions

import server/saved_state
import server/store
import ./announcement { Announcement, Id, Period, Receipt, Span }
import ./plan { Plan }
import ./refusal { Refusal }
import ./standing { Standing }

// Emergencies and withdrawals have no quota.
const max_changes_per_supervisor = 1000

// One announcement on its way to one person. Writing to a socket doesn't show that anyone got it,
// so it's owed until the person confirms it.
pub data Delivery {
  receipt: Receipt? = none,
  // The last report of it that the author confirmed, and whether anything but passing time has
  // changed that report since. state/confirmed_reports.stet has the rule.
  confirmed_report: Standing = :waiting,
  has_report_changed: Bool = false,
}

// These are the names that the two fields have on disk.
pub Delivery is store.Row {
  confirmed_report as "acknowledged", has_report_changed as "has_moved_on"
}

// A version that has been withdrawn or replaced.
data Cancellation { sent_to: Set<Text>? = none }  // If that isn't known, it's taken as everyone.

// Who has been sent each change.
pub type SentTo = Map<Id, Set<Text>>

// All that decides what a person is sent.
pub data Inbox { plan: Plan, owed: List<Id> }

// An announcement as it is for one person, with the earlier versions that they expect.
pub data Notice { id: Id, announcement: Announcement, span: Span?, cancels: List<Id> }

pub data Report { name: Text, delivery: Delivery, span: Span?, standing: Standing }

data AnnouncementIndexes { author: store.Index<Text>, original: store.Index<Id> }
data DeliveryIndexes { owed_to: store.Index<Text>, confirmed_by: store.Index<Text> }
data CancellationIndexes { unsettled: store.Index<Id> }

AnnouncementIndexes is store.Indexes<Id, Announcement> {
  fn add_keys(edit self, id: Id, announcement: Announcement) {
    @author.add(announcement.author)
    @original.add(announcement.original else id)
  }
}

DeliveryIndexes is store.Indexes<(Id, Text), Delivery> {
  fn add_keys(edit self, key: (Id, Text), delivery: Delivery) {
    if delivery.receipt is none { @owed_to.add(key.1) } else { @confirmed_by.add(key.1) }
  }
}

CancellationIndexes is store.Indexes<Id, Cancellation> {
  fn add_keys(edit self, id: Id, cancellation: Cancellation) {
    if cancellation.sent_to is none { @unsettled.add(id) }
  }
}

pub type State {
  plans: store.Table<Text, Plan> = store.Table(),
  announcements: store.Table<Id, Announcement, store.InMemory, AnnouncementIndexes> = store.Table(),
  deliveries: store.Table<(Id, Text), Delivery, store.InMemory, DeliveryIndexes> = store.Table(),
  cancellations: store.Table<Id, Cancellation, store.InMemory, CancellationIndexes> = store.Table(),
  pub readonly last_id: Id = 0,
}

pub State is store.Tables

pub const database = saved_state.Database<State>.new()

pub State is saved_state.Stored {
  // This runs after every change, and nothing is saved if a rule is broken.
  fn rules(before: State, after: State, edit tx: saved_state.Tx) {
    announcements_last =
      after.announcements.all_old_rows(before.announcements, row => row.has_expired(tx.now))
    kept_announcements =
      tx.keeps_rule("an announcement stays as it is until it expires", announcements_last)
    proved require kept_announcements

    deliveries_last = after.deliveries.all_changes(before.deliveries, (key, earlier, later) => {
      delivery = later else return not after.announcements.has(key.0)
      earlier?.receipt is none or earlier?.receipt == delivery.receipt
    })

    kept_deliveries =
      tx.keeps_rule("a delivery is never lost, and its receipt never changes", deliveries_last)
    proved require kept_deliveries

    // A delivery of nothing would end its recipient's connection each time that they signed in.
    none_added_alone = after.deliveries.all_changes(before.deliveries, (key, earlier, _) => {
      earlier is not none or after.announcements.has(key.0)
    })

    none_left_behind = after.announcements.all_changes(before.announcements, (id, _, later) => {
      later is not none or after.deliveries.count_under(id) == 0
    })

    kept_together =
      tx.keeps_rule("every delivery has its announcement", none_added_alone and none_left_behind)
    proved require kept_together

    cancellations_last = after.cancellations.all_changes(
      before.cancellations,
      (id, earlier, later) => {
        cancellation = later else return not after.announcements.has(id)
        earlier?.sent_to is none or earlier?.sent_to == cancellation.sent_to
      },
    )

    kept_cancellations =
      tx.keeps_rule("a cancellation is final, and so is who was sent it", cancellations_last)
    proved require kept_cancellations

    // Otherwise a restart could reuse a number, and a new emergency would pass for a saved one.
    numbers_are_counted = before.last_id <= after.last_id
      and after.announcements.all_changes(before.announcements, (id, earlier, _) => {
        earlier is not none or id <= after.last_id
      })

    kept_numbers = tx.keeps_rule("the last number covers every announcement", numbers_are_counted)
    proved require kept_numbers
  }
}

// ## Plans

// Someone who hasn't sent a plan has no tasks, and has asked for no warning.
pub fn State.plan_of(self, name: Str) -> Plan { @plans.get(name) else Plan {} }

pub fn State.names_with_plans(self) -> List<Text> { @plans.all().keys() }

pub fn State.set_plan(edit self, name: Str, plan: Plan, now: Moment) {
  claim @plan_of(name) == plan and @plans.differs_only_at(old @plans, name)

  // It flags each delivery whose report it changes, and touches no other.
  claim every id: Id, recipient: Text {
    if (old self).delivery(id, recipient) is some(delivery)
        and recipient == name
        and delivery.receipt is none
        and (old self).plan_changes_report(id, name, (old self).plan_of(name), plan, now) {
      @delivery(id, recipient) == Delivery { ..delivery, has_report_changed: true }
    } else {
      @delivery(id, recipient) == (old self).delivery(id, recipient)
    }
  }

  @flag_reports(@reports_changed_by_plan(name, plan, now), name)
  @plans.put(name, plan)
}

pub fn State.remove_plan(edit self, name: Str, now: Moment) {
  claim @plans.row(name) is none and @plans.differs_only_at(old @plans, name)

  // It flags each delivery whose report it changes.
  claim every id in (old self).owed_to(name) {
    if (old self).plan_changes_report(id, name, (old self).plan_of(name), Plan {}, now) {
      @delivery(id, name)?.has_report_changed == true
    }
  }

  @flag_reports(@reports_changed_by_plan(name, Plan {}, now), name)
  @plans.remove(name)
}

// ## Announcements

pub fn State.has_announcement(self, id: Id) -> Bool { @announcements.has(id) }

pub fn State.announcement(self, id: Id) -> Announcement {
  @announcements.get(id) else panic("the id came from this State")
}

pub fn State.published_by(self, author: Str) -> List<Id> {
  claim every id: Id { result.has(id) == (@announcements.row(id)?.author == author) }

  @announcements.all_with_key(it => it.author, author).keys()
}

pub fn State.check_author(self, id: Id, name: Str) {
  claim succeeds == @published_by(name).has(id)

  if @announcements.get(id)?.author != name { fail Refusal.no_such_notice }
}

// Repeating a change returns its earlier id, so a supervisor who lost the reply can send it again
// without disturbing anyone twice. After a change that may have corrected it, a repeat is news.
// The recipients have to be sorted.
pub fn State.publish_change(edit self, new_id: Id, change: Announcement, recipients: [Text]) -> Id {
  // The change is on record as it was given, with a delivery for each recipient.
  claim if succeeds {
    @announcements.row(result) is some(saved)
      and Announcement { ..saved, published: change.published, original: change.original } == change
  }

  claim if succeeds and result != new_id { not @is_cancelled(result) }

  claim if succeeds {
    every name in recipients { @delivery(result, name) is not none }
  }

  // Unless it gets a new notice, it's already the last word that each of its recipients has had.
  claim if succeeds and result != new_id {
    every later: Id, name: Text {
      if later > result and recipients.has(name) and @delivery(later, name) is not none {
        @announcements.row(later)?.subject is not some(:change(_))
      }
    }
  }

  // It's only refused if it's over, or if its author has many announcements on record.
  claim if fails {
    change.lapses() <= change.published or (old self).published_by(change.author).size >= 1000
  }

  if change.lapses() <= change.published { fail Refusal.past }
  for id in @published_by(change.author) {
    if @announcement(id).says_the_same(change)
        and not @is_cancelled(id)
        and @recipients(id) == recipients
        and not @has_change_after(id, recipients) {
      return id
    }
  }

  @check_quota(change.author)
  @add(new_id, change, recipients)
  new_id
}

fn State.check_quota(self, author: Str) {
  changes = @published_by(author).count(id => @announcement(id).subject is :change(_))
  if changes >= max_changes_per_supervisor { fail Refusal.too_many_changes }
}

fn State.has_change_after(self, id: Id, names: [Text]) -> Bool {
  @announcements.all().keys().any(later => {
    later > id
      and @announcement(later).subject is :change(_)
      and names.any(name => @deliveries.has((later, name)))
  })
}

pub fn State.add(edit self, id: Id, announcement: Announcement, recipients: [Text]) {
  claim @announcements.row(id) == announcement

  // Each recipient gets a new delivery, and the others are left alone.
  claim every key: (Id, Text) {
    if key.0 == id and recipients.has(key.1) {
      (old @deliveries).row(key) is none and @deliveries.row(key) == Delivery {}
    } else {
      @deliveries.row(key) == (old @deliveries).row(key)
    }
  }

  @last_id = max(@last_id, id)
  @announcements.insert(id, announcement)
  for name in recipients { @deliveries.insert((id, name), Delivery {}) }
}

// A change's versions come oldest first, so that none outlasts the one that cancelled it.
pub fn State.expired(self, now: Moment) -> List<Id> {
  @announcements.all()
    .keys()
    .filter(id => not @is_cancelled(id) and @has_expired(id, now))
    .flat_map(id => @versions(id))
}

fn State.has_expired(self, id: Id, now: Moment) -> Bool {
  @versions(id).all(version => @announcement(version).has_expired(now))
}

pub fn State.forget_if_expired(edit self, id: Id, now: Moment) {
  // Forgetting one announcement never brings back an emergency.
  claim every other: Id, name: Text {
    if other != id and (old self).is_stopped(other, name) { @is_stopped(other, name) }
  }

  if @has_expired(id, now) and not @stops_emergency(id) { @forget(id) }
}

fn State.forget(edit self, id: Id) {
  claim @deliveries.count_under(id) == 0
  claim @announcements.differs_only_at(old @announcements, id)
  claim every other: Id, name: Text {
    if other != id { @delivery(other, name) == (old self).delivery(other, name) }
  }

  for name in @recipients(id) { @deliveries.remove((id, name)) }
  prove every name: Text { @delivery(id, name) is none }
  prove @recipients(id).is_empty()
  @announcements.remove(id)
  @cancellations.remove(id)
}
