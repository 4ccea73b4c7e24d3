// How an announcement stands for one of its recipients, which is what its author is told.
import ./announcement { Announcement, Receipt }

pub table Standing | is_concern: Bool {
  waiting          | false  // There's still time for the whole warning.
  told             | false  // They confirmed it, and had the whole warning.
  short            | true   // It was published too late for their warning, and isn't confirmed yet.
  told_short       | true   // They confirmed it, but had less warning than they asked for.
  unconfirmed      | true   // It should have reached them by now.
  missed           | true   // It lapsed before they confirmed it.
}

// `warning` is what the person asks for at present.
pub fn assess(
  announcement: Announcement,
  receipt: Receipt?,
  warning: Duration,
  now: Moment,
) -> Standing {
  spec starts = announcement.period.start

  // All is reported to be well only if the person had their warning, or can still have it.
  claim if receipt is some(got) {
    result.is_concern == (starts - got.sent < got.warning)
  } else {
    result.is_concern == (starts - now < warning or announcement.lapses() <= now)
  }

  // A change that comes too late is reported as short from the moment it's published.
  claim if receipt is none and announcement.published <= now < announcement.lapses() {
    (result is :short) == (starts - announcement.published < warning)
  }

  // Nobody is said to have been told unless they confirmed it.
  claim (result is :told | :told_short) == (receipt is not none)

  effect = announcement.period.start
  if receipt is some(got) {
    return if effect - got.sent < got.warning { :told_short } else { :told }
  }

  if announcement.lapses() <= now { return :missed }
  if effect - now >= warning { return :waiting }
  if effect - announcement.published < warning { :short } else { :unconfirmed }
}

// Whether to tell the author, unasked, given what they last heard.
pub fn Standing.is_news(self, last_heard: Standing) -> Bool {
  self != last_heard and (@is_concern or last_heard.is_concern)
}
