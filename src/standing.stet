// How an announcement stands for one of its recipients, which is what its author is told.
import ./announcement { Announcement, Receipt, Span }

pub table Standing | is_concern: Bool {
  waiting          | false  // There's still time for the whole warning.
  told             | false  // They confirmed it, and had the whole warning.
  short            | true   // It was published too late for their warning, and isn't confirmed yet.
  told_short       | true   // They confirmed it, but had less warning than they asked for.
  unconfirmed      | true   // It should have reached them by now.
  missed           | true   // It lapsed before they confirmed it.
  spared           | false  // It withdraws a change that they were never sent.
}

pub fn Standing.keyword(self) -> Text { @name.upper_ascii() }

// `span` is the time that it's about for this person. An emergency has none, and nor does a
// withdrawal that they needn't hear of. `warning` is what they ask for at present.
pub fn assess(
  announcement: Announcement,
  span: Span?,
  receipt: Receipt?,
  warning: Duration,
  now: Moment,
) -> Standing {
  // All is reported to be well only if the person had their warning, or can still have it.
  claim if span is some(Span { start, end }) {
    match receipt {
      some(got) => result.is_concern == (start - got.sent < got.warning)
      none => result.is_concern == (start - now < warning or end <= now)
    }
  }

  // A change that comes too late is reported as short from the moment it's published.
  claim if span is some(Span { start, end })
      and receipt is none
      and now < end
      and announcement.published <= now {
    (result is :short) == (start - announcement.published < warning)
  }

  // Nobody is said to have been told unless they confirmed it.
  claim (result is :told | :told_short) == (receipt is not none)
  claim if span is some(Span { end, .. }) {
    (result is :missed) == (receipt is none and end <= now)
  }

  claim if announcement.subject is :emergency and span is none {
    result.is_concern == (receipt is none)
      and (result is :missed) == (receipt is none and announcement.lapses() <= now)
  }

  claim (result is :spared)
    == (announcement.subject is :withdrawal and span is none and receipt is none)

  if announcement.subject is :withdrawal and span is none and receipt is none { return :spared }
  if receipt is none and (span?.end else announcement.lapses()) <= now { return :missed }
  start = span?.start else return if receipt is none { :unconfirmed } else { :told }
  if receipt is some(got) {
    return if start - got.sent < got.warning { :told_short } else { :told }
  }

  if start - now >= warning { return :waiting }
  if start - announcement.published < warning { :short } else { :unconfirmed }
}

// Whether to tell the author, unasked, given what they last heard.
pub fn Standing.is_news(self, last_heard: Standing) -> Bool {
  // Bad news is told once, and so is its clearing up. Nothing else troubles the author.
  claim if self == last_heard or self is :spared { not result }
  claim if self != last_heard and self is not :spared {
    result == not (self is :waiting | :told and last_heard is :waiting | :told | :spared)
  }

  self != last_heard and self is not :spared and (@is_concern or last_heard.is_concern)
}

// Whether the person had less warning of a change than they asked for, or is now bound to.
pub spec fn is_short_notice(
  span: Span?,
  receipt: Receipt?,
  warning: Duration,
  now: Moment,
) -> Bool {
  span is some(Span { start, .. }) and match receipt {
    some(got) => start - got.sent < got.warning
    none => start - now < warning
  }
}
