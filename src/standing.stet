// How an announcement stands for one of its recipients, which is what its author is told.
import ./announcement { Announcement, Period, Receipt }

pub table Standing | is_concern: Bool {
  waiting          | false  // There's still time for the whole warning.
  told             | false  // They confirmed it, and had the whole warning.
  short            | true   // It was published too late for their warning, and isn't confirmed yet.
  told_short       | true   // They confirmed it, but had less warning than they asked for.
  unconfirmed      | true   // It should have reached them by now.
  missed           | true   // It lapsed before they confirmed it.
}

pub fn Standing.keyword(self) -> Text { @name.upper_ascii() }

// `warning` is what the person asks for at present.
pub fn assess(
  announcement: Announcement,
  receipt: Receipt?,
  warning: Duration,
  now: Moment,
) -> Standing {
  spec is_current = announcement.published <= now < announcement.lapses()

  // All is reported to be well only if the person had their warning, or can still have it.
  claim if announcement.subject is :change(Period { start, .. }) {
    match receipt {
      some(got) => result.is_concern == (start - got.sent < got.warning)
      none => result.is_concern == (start - now < warning or announcement.lapses() <= now)
    }
  }

  // A change that comes too late is reported as short from the moment it's published.
  claim if announcement.subject is :change(Period { start, .. })
      and receipt is none
      and is_current {
    (result is :short) == (start - announcement.published < warning)
  }

  // Nobody is said to have been told unless they confirmed it.
  claim (result is :told | :told_short) == (receipt is not none)
  claim if announcement.subject is :emergency { result.is_concern == (receipt is none) }
  claim (result is :missed) == (receipt is none and announcement.lapses() <= now)

  if receipt is none and announcement.lapses() <= now { return :missed }
  :change(period) = announcement.subject
    else return if receipt is none { :unconfirmed } else { :told }
  if receipt is some(got) {
    return if period.start - got.sent < got.warning { :told_short } else { :told }
  }

  if period.start - now >= warning { return :waiting }
  if period.start - announcement.published < warning { :short } else { :unconfirmed }
}

// Whether to tell the author, unasked, given what they last heard.
pub fn Standing.is_news(self, last_heard: Standing) -> Bool {
  // Bad news is told once, and so is its clearing up. Nothing else troubles the author.
  claim if self == last_heard { not result }
  claim if self != last_heard {
    result == not (self is :waiting | :told and last_heard is :waiting | :told)
  }

  self != last_heard and (@is_concern or last_heard.is_concern)
}

// Whether the person had less warning of a change than they asked for, or is now bound to.
pub spec fn is_short_notice(
  announcement: Announcement,
  receipt: Receipt?,
  warning: Duration,
  now: Moment,
) -> Bool {
  announcement.subject is :change(period) and match receipt {
    some(got) => period.start - got.sent < got.warning
    none => period.start - now < warning
  }
}
