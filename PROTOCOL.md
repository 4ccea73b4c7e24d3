# The protocol's fine print
README.md has the commands, the reports and the warnings, so read that first. This page goes on from there, for someone who writes a client or changes the broker.

## Lines and limits
A request is one line of UTF-8. Requests are carried out in order, except that an emergency doesn't wait for its turn, and replies come in order. `BYE` says why the broker is closing the connection.

A plan may have 100 entries, a title 200 bytes and a message 1,000 bytes. Each supervisor may have 1,000 changes on record, counting replacements but not withdrawals, and each employee 20 connections.

## Times and periods
A time with a date may have an offset, such as `+01:00`, if it isn't local. In the hour that repeats when the clocks go back, a time needs its offset, and is shown with it. A period ends on the day that it starts, unless its end has a date.

An offset with a minus sign is only accepted if it's the workplace's own at that moment, and `-00:00` never is. So `2027-03-02T09:00-10:00`, which looks like a period, gives `ERR time`.

Where `CHANGE` or `REPLACE` has a time with no end, it gives `ERR time` if the message begins with a hyphen, an en dash, `..`, `to` or `until`, in capitals or not, then any spaces, and then a digit.

## Plans, reminders and exceptions
The entries of a `PLAN` that have already ended count as done. `SHOW` gives the warning, then a `SINGLY` line if that's on, and then the plan.

The replies to `PLAN` and `SHOW` begin with a `REMINDER` of each change that the person has confirmed, or was sent on this connection, and that isn't over. It's set against their plan as it is now. A cancelled version has none.

After its last `SAME` line, a notice has `EXCEPT number (period) message` for each other change that this connection would be reminded of, and whose period shares some time with a part that's listed as the same. They go lowest number first, and after five, `MORE Send SHOW to see your other changes.` stands for any others. Reminders have neither, since they come together.

## Notices one at a time
A plan without `singly` turns it off. While it's on, a connection that has been sent a notice holds back the others until that one is confirmed, cancelled or over. Then it sends the next that's due, lowest number first. A confirmation counts whichever of the person's connections it comes from, and a new connection starts afresh.

A notice that's held back hasn't been sent, so it has no reminder and can't be confirmed. Supervisors' reports take no account of the hold. A notice that's still held back five seconds before its warning begins goes out then, and one that's already late isn't held back.

## Confirming reports
Both forms of a supervisor's `GOT` go by the last report that this connection sent of each recipient, and neither undoes an earlier confirmation. `REPORT` is one of the first six in README.md's table. If a name isn't a recipient's, or is `*`, the reply is `ERR no_such_person`, and nothing is confirmed.

`SPARED` never comes unasked, needs no `GOT`, and has no `OFFLINE`. `UNSAVED` comes in place of the first six.

## Emergencies
Each connection is sent its emergencies in the order that they were published, saved or not.

Once someone has confirmed an emergency, a connection of theirs that signs in afterward is sent no earlier one, whoever wrote either. That doesn't confirm the earlier one, so its author still sees `UNCONFIRMED` and then `MISSED`. A connection that was sent it can still confirm it, and on any other, `GOT` gives `ERR no_such_notice`. Connections that are already open aren't affected, and nor are notices.

An emergency is only refused if its message is empty, or if none of its names is an employee's. Otherwise its line is mended:
- Anywhere in the line, what isn't UTF-8 becomes U+FFFD, and a control character becomes a space.
- In `who`, an employee's exact name is left alone, even if it has a mark that sets the direction of text. Such a mark is dropped from any other name. Elsewhere it becomes a space too. A name that has a control character is only taken as exact if it has a space or a comma on each side.
- A message that's then over 1,000 bytes, once trimmed, keeps the whole characters that fit in 994, followed by ` [cut]`.

These lines come before the reports in its reply, and `STATUS` doesn't repeat them:

| Line | When it comes |
|-|-|
| `ALTERED number message` | The line was mended or the message was cut, and this is what went out. |
| `UNKNOWN number "name" is not an employee, and was not told` | It comes once for each such name, in the order given. That includes an empty one, as in `ann, bo`, where the space ends the names. |

## Withdrawing and replacing
A withdrawal or a replacement takes a new number, and is answered as `CHANGE` is. `REPLACE` both cancels and publishes, or does neither, and its version can be withdrawn or replaced in turn. A number that isn't one of the supervisor's changes gives `ERR no_such_notice`. A cancelled change gives `ERR withdrawn`, except that repeating the request that cancelled it gives the same number, while that one stands. Any other change that's over gives `ERR past`.

A cancelled version is never sent again, and `CHANGE` is never taken for a repeat of it. Its reports stop, and its `STATUS` is just `WITHDRAWN number by notice latest`. An employee who was sent it can still confirm it.

A person *expects* a version if they were sent it, on any connection, and haven't confirmed a later one. Someone who expects none hears nothing of a withdrawal, and gets a replacement as an ordinary change. Anyone else gets one notice, with a `CANCELS` line for each version that they expect, oldest first:

    NOTICE 2 from sam, published at 09:10
    CANCELS 1 (12:00 to 12:30) Meeting
    WHAT It is off.
    SAME 10:30 to 10:45 Tea (break)
    SAME 10:45 to 13:00 Scan
    WHY You are on a break.
    END 2

Their warning counts back from the earliest start among those versions and the new one, and the notice is only over once they all are. Until then, or until they confirm it, `PLAN` and `SHOW` give that `WITHDRAWN` line in place of each of those versions.

So that no notice waits for the disk, the broker notes who was sent a change in memory. It saves that just after the change is cancelled, and at a clean shutdown, in `sent.json`. If neither was saved, every recipient is taken to have been sent the change. That covers the changes that stood at a crash, at a shutdown with a full disk or a power cut just after it, or in older data or a backup.
