// Goes through the notices that a connection has yet to send, and picks out those that are due.
import ./announcement { Span }
import ./plan { Plan }
import ./state { Notice }
import ./timing { Outlook }

// Which of the notices that are due get sent.
pub type Scope =
  | all_due
  | urgent       // those that can't wait for a break
  | last_chance  // of those, the ones that would still give the whole warning

fn Scope.covers(self, outlook: Outlook, effect: Moment) -> Bool {
  match self {
    :all_due => true
    :urgent => outlook.is_urgent(effect)
    :last_chance => outlook.is_last_chance(effect)
  }
}

pub type Backlog {
  pub readonly outlook: Outlook,
  pub readonly next_due: Moment? = none,  // for the notices that were passed over, and have to wait
  rest: [Notice],                         // those that it has yet to reach
  scope: Scope,
  is_singly: Bool,
  hold_ends: Moment,
}

// The notices that were sent before hold these back until `hold_ends`.
pub fn Backlog.new(
  unsent: [Notice],
  plan: Plan,
  hold_ends: Moment,
  scope: Scope,
  now: Moment,
) -> Backlog {
  Backlog { outlook: Outlook(plan, now), rest: unsent, scope, is_singly: plan.is_singly, hold_ends }
}

// Passes over the notices that aren't to be sent now. Returns false if that's all of them.
pub fn Backlog.skip_to_due(edit self) -> Bool {
  while not @rest.is_empty() {
    // An emergency has no span, and isn't sent from here.
    if @rest[0].span is some(span) {
      due = @outlook.due(span.start, @hold_ends)
      if due > @outlook.now {
        @next_due = min(due, @next_due else due)
      } else if @scope.covers(@outlook, span.start) {
        return true
      }
    }

    @rest = @rest[1..]
  }

  false
}

// Returns the next notice to send now, and the time that it's about.
pub fn Backlog.next(edit self) -> (read Notice, Span)? {
  if not @skip_to_due() { return none }
  notice = @rest[0]
  @rest = @rest[1..]
  (notice, try notice.span)
}

// With singly, a notice that has just been sent holds back the rest until it's over.
pub fn Backlog.hold_behind(edit self, sent: Span) {
  if @is_singly { @hold_ends = max(@hold_ends, sent.end) }
}
