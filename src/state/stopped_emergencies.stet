// Once someone has confirmed an emergency, the earlier ones are stopped: no new connection of
// theirs is sent them (rule 13 in NOTES.md). Nothing is saved to say so, since it follows from the
// receipts. Two things keep the rule. A connection starts after `last_confirmed_emergency`, and
// `forget_if_expired` keeps that emergency on record for as long as `stops_emergency` holds.
part of state

pub spec fn State.has_confirmed_emergency(self, name: Text, id: Id) -> Bool {
  @announcements.row(id)?.subject is some(:emergency) and @delivery(id, name)?.receipt is not none
}

// Whether it's an emergency that the person hasn't confirmed, though they have a later one.
spec fn State.is_stopped(self, id: Id, name: Text) -> Bool {
  @announcements.row(id)?.subject is some(:emergency)
    and @delivery(id, name) is some(Delivery { receipt: none, .. })
    and any later: Id { later > id and @has_confirmed_emergency(name, later) }
}

// Returns the latest emergency that someone has confirmed, even if it's over.
pub fn State.last_confirmed_emergency(self, name: Str) -> Id? {
  claim if result is some(id) { @has_confirmed_emergency(name, id) }
  claim every id: Id {
    if @has_confirmed_emergency(name, id) { result is some(latest) and id <= latest }
  }

  @confirmed_by(name).filter(id => @is_emergency(id)).max()
}

// Whether it's the last emergency that someone has confirmed, and an earlier one is still owed to
// them. That one only expires later if the clock was set back in between.
fn State.stops_emergency(self, id: Id) -> Bool {
  claim every other: Id, name: Text {
    if not result and @is_stopped(other, name) {
      any later: Id {
        later > other and later != id and @has_confirmed_emergency(name, later)
      }
    }
  }

  if not @is_emergency(id) { return false }
  earlier = @announcements.all().before(id).keys().filter(other => @is_emergency(other))
  @recipients(id).any(name => {
    earlier.any(other => @deliveries.get((other, name)) is some(Delivery { receipt: none, .. }))
      and @last_confirmed_emergency(name) == id
  })
}
