// Why a request was refused. The client gets "ERR", the case's code and its explanation.

pub table Refusal  | explanation: Str {
  unknown          | "That is not a command that you can send."
  token            | "Begin with HELLO and your token."
  usage            | "A part of the command is missing or out of place."
  time             | "Write a time as 14:00 or 2027-03-01T14:00, and a period as 14:00..15:00."
  clocks           | "The clocks change at that time. Add the date and the offset from UTC."
  period           | "Write a period as 14:00..15:00, with the end after the start."
  warning          | "Write the warning as 30m, 2h or 1d."
  text             | "The text is empty, is too long, or has a control character."
  order            | "Each task or break has to start at or after the end of the one before it."
  too_many_entries | "The plan has too many tasks and breaks."
  too_many_changes | "You have too many changes on record."
  no_task          | "No task is under way."
  past             | "That time has already passed."
  no_such_person   | "One of those names is not an employee's."
  not_a_recipient  | "One of those names is not a recipient's."
  no_such_notice   | "You have no open notice with that number."
  withdrawn        | "That change has already been withdrawn or replaced."
  unsaved          | "That could not be saved. Try again later."
  unsure           | "That may or may not have been saved. Check before you send it again."
}

// The protocol has one code for a name that can't be used, whether it isn't an employee's or, in a
// supervisor's GOT, isn't a recipient's. Those are two refusals so that each has a true
// explanation.
pub fn Refusal.code(self) -> Str {
  if self is :not_a_recipient { "no_such_person" } else { @name }
}
