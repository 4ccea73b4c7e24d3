// What a supervisor publishes, and the record of its arrival.

pub const max_message_size = 1000

// How long a change with no end is still worth sending, once it has taken effect.
const open_change_lifetime = 7 * 24h

// How long an emergency message is still sent to people who connect.
const emergency_lifetime = 12h

// How long a lapsed announcement is kept, so that its author can see how it went.
const time_on_record = 30 * 24h

pub type Id = Int
pub type Message = Text where 1 <= it.size <= max_message_size

// When a change is in effect. With no end, it applies from then on.
pub data Period { start: Moment, end: Moment? } where start <= (end else start)

// The time that a notice is about. Its warning counts back from the start, and it's over at the
// end.
pub data Span { start: Moment, end: Moment }

pub fn Span.covering(spans: [Span]) -> Span? {
  claim (result is none) == spans.is_empty()
  claim if result is some(whole) {
    (every span in spans { whole.start <= span.start and span.end <= whole.end })
      and (any span in spans { span.start == whole.start })
      and (any span in spans { span.end == whole.end })
  }

  Span {
    start: try spans.map(span => span.start).min(),
    end: try spans.map(span => span.end).max(),
  }
}

pub type Subject = change(Period) | emergency | withdrawal

pub data Announcement {
  author: Text,
  published: Moment,
  message: Message,
  subject: Subject,
  original: Id? = none,  // the first version of the change that it replaces or withdraws
}

// Once an announcement has lapsed, sending it would only mislead.
pub fn Announcement.lapses(self) -> Moment {
  claim if @subject is :change(Period { end: some(end), .. }) { result == end }
  claim if @subject is :change(Period { start, end: none }) { result == start + 7 * 24h }
  claim if @subject is :emergency { result == @published + 12h }
  claim if @subject is :withdrawal { result == @published }

  match @subject {
    :change(period) => period.end else (period.start + open_change_lifetime)
    :emergency => @published + emergency_lifetime
    :withdrawal => @published  // It only matters for as long as the versions that it cancels do.
  }
}

pub fn Announcement.span(self) -> Span? {
  claim if @subject is :change(Period { start, .. }) {
    result == Span { start, end: @lapses() }
  } else {
    result is none
  }

  :change(period) = @subject else return none
  Span { start: period.start, end: @lapses() }
}

// Returns none unless it's a change that isn't over.
pub fn Announcement.period_to_come(self, now: Moment) -> Period? {
  if @subject is :change(period) and now < @lapses() { period } else { none }
}

pub fn Announcement.says_the_same(self, other: Announcement) -> Bool {
  @subject == other.subject and @author == other.author and @message == other.message
}

pub fn Announcement.has_expired(self, now: Moment) -> Bool {
  claim result == (@lapses() + 30 * 24h <= now)

  @lapses() + time_on_record <= now
}

// When the copy that a person confirmed was sent, the warning that they were then asking for, and
// the time that it was about.
pub data Receipt { sent: Moment, warning: Duration, span: Span? = none }
