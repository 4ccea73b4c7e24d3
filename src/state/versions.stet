// A change's versions: cancelling one, who was sent it, and which of them a person expects.
part of state

spec fn is_rising(ids: [Id]) -> Bool {
  every j in 0..ids.size {
    every i in 0..j { ids[i] < ids[j] }
  }
}

pub spec fn State.is_version_of(self, version: Id, id: Id) -> Bool {
  @announcements.row(version) is some(one)
    and @announcements.row(id) is some(other)
    and (one.original else version) == (other.original else id)
}

fn State.first_version(self, id: Id) -> Id {
  @announcements.read(id, version => version.original else id)
    else panic("the id came from this State")
}

// Returns a change, its replacements and any withdrawal, oldest first. `id` may be any of them.
fn State.versions(self, id: Id) -> List<Id> {
  claim is_rising(result)
  claim every version: Id { result.has(version) == @is_version_of(version, id) }

  @announcements.all_with_key(it => it.original, @first_version(id)).keys()
}

// This is the last of `versions`, found without listing them. SHOW asks it of each cancelled
// version, and a change may have a thousand.
pub fn State.latest_version(self, id: Id) -> Id {
  @announcements.all_with_key(it => it.original, @first_version(id)).reversed().limit(1).keys()[0]
}

pub fn State.is_cancelled(self, id: Id) -> Bool { @cancellations.has(id) }

// Cancels a change, and publishes its withdrawal or replacement to the same people. A repeat
// returns the earlier id, unless that has been cancelled too.
pub fn State.cancel(edit self, id: Id, new_id: Id, successor: Announcement) -> Id {
  // It does both or neither.
  claim if fails { identical(self, old self) }
  claim if succeeds {
    @is_cancelled(id)
      and @announcements.row(id)?.author == successor.author
      and @announcements.row(result) is some(saved)
      and Announcement { ..saved, published: successor.published, original: successor.original }
        == successor
      and result > id
      and @is_version_of(result, id)
  }

  // The new version is owed to each of the old one's recipients.
  claim if succeeds and not (old self).is_cancelled(id) {
    every name: Text {
      if @delivery(id, name) is not none { @delivery(result, name) == Delivery {} }
    }
  }

  @check_author(id, successor.author)
  change = @announcement(id)

  // Versions go by their numbers. A higher number than this request's wasn't in use when it began.
  if change.subject is not :change(_) or new_id <= id { fail Refusal.no_such_notice }
  if @is_cancelled(id) {
    [next] = @versions(id).filter(version => version > id) else fail Refusal.withdrawn
    if not @announcement(next).says_the_same(successor) { fail Refusal.withdrawn }
    return next
  }

  if change.lapses() <= successor.published { fail Refusal.past }
  if successor.subject is :change(_) {
    if successor.lapses() <= successor.published { fail Refusal.past }
    @check_quota(successor.author)
  }

  @add(new_id, Announcement { ..successor, original: change.original else id }, @recipients(id))
  @cancellations.insert(id, Cancellation {})
  new_id
}

// ## Who was sent each version

// A change is settled once the list of who was sent it is saved, which is only after it's cancelled
// (sendings.stet). So these are the changes that are ready to be settled.
pub fn State.unsettled_cancellations(self) -> List<Id> {
  @cancellations.all_by(it => it.unsettled).keys()
}

// Returns every change whose list is only in memory: those, and all the changes that stand.
pub fn State.unsettled_changes(self) -> List<Id> {
  @unsettled_cancellations() + @announcements.all().keys().filter(id => {
    not @is_cancelled(id) and @announcement(id).subject is :change(_)
  })
}

pub fn State.settle(edit self, sent: SentTo) {
  for id, names in sent {
    _ = @cancellations.update(id, row => { row.sent_to = row.sent_to else names })
  }
}

// ## What a person expects

// Whether it's a cancelled version of `id` that the person may have been sent, and they have
// confirmed no later one.
pub spec fn State.expects(self, name: Text, version: Id, id: Id) -> Bool {
  @is_version_of(version, id)
    and @cancellations.row(version) is some(row)
    and (if row.sent_to is some(names) { names.has(name) })
    and every later: Id {
      if later > version and @is_version_of(later, id) { @delivery(later, name)?.receipt is none }
    }
}

// Returns the cancelled versions of a change that a person expects, oldest first.
fn State.expected(self, id: Id, name: Str) -> List<Id> {
  claim is_rising(result)
  claim every version: Id { result.has(version) == @expects(name, version, id) }

  versions = @versions(id)
  confirmed = versions.last_where(version => @receipt(version, name) is not none)
  versions.filter(version => version >= (confirmed else version) and @was_sent(version, name))
}

// Whether a version is cancelled, and the person was sent it or may have been.
fn State.was_sent(self, id: Id, name: Str) -> Bool {
  @cancellations.read(id, row => row.sent_to?.has(name) else true) else false
}

pub spec fn State.is_span_for(
  self,
  name: Text,
  id: Id,
  announcement: Announcement,
  span: Span?,
) -> Bool {
  if announcement.original is none { return span == announcement.span() }
  if @delivery(id, name)?.receipt is some(got) { span == got.span } else { @covers(name, id, span) }
}

// Whether a span runs from the earliest start to the latest end of `id` and the versions that the
// person expects.
pub spec fn State.covers(self, name: Text, id: Id, span: Span?) -> Bool {
  (every version: Id {
    if @part(name, version, id) is some(part) {
      span is some(whole) and whole.start <= part.start and part.end <= whole.end
    }
  })
    and if span is some(whole) {
      (any version: Id { @part(name, version, id)?.start == whole.start })
        and (any version: Id { @part(name, version, id)?.end == whole.end })
    }
}

pub spec fn State.part(self, name: Text, version: Id, id: Id) -> Span? {
  if version == id or @expects(name, version, id) {
    (try @announcements.row(version)).span()
  } else {
    none
  }
}

// Returns the time that an announcement is about for one person. That takes in the versions that it
// cancels for them, since losing something that they've prepared for is a change too.
pub fn State.span(self, id: Id, announcement: Announcement, name: Str) -> Span? {
  claim @is_span_for(name, id, announcement, result)

  if announcement.original is none { return announcement.span() }
  if @receipt(id, name) is some(got) { return got.span }
  versions = @expected(id, name) + [id]
  var parts = List<Span>()
  for version in versions {
    if @announcement(version).span() is some(part) { parts.push(part) }
  }

  prove every version in versions {
    if @announcements.row(version)?.span() is some(part) { parts.has(part) }
  }

  prove every part in parts {
    any version in versions { @part(name, version, id) == part }
  }

  prove every version: Id {
    if @part(name, version, id) is some(part) { parts.has(part) }
  }

  Span.covering(parts)
}
