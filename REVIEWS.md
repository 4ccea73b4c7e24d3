# Reviews

## 2027-01-08, after `singly`
I read the code and ran the built broker, with a simulated clock for the cases that take hours. I tried:
- odd warnings, times, time zones and text, and a name with two tokens
- `singly` with replacements, ties, a break that ends and a warning that's about to begin
- strangers, another supervisor's numbers, 21 connections, and emergencies from a client that hangs up at once
- stopping by four signals, two brokers on one folder, a linked folder, and each data file cut short
- 200 employees with the largest plans, and 1,000 changes. Everyone had their warning, and an emergency reached them all in 0.1 s.

I found one bug, and none in `singly`.

### Bug: bad news that comes back isn't told, if an employee's `GOT` cleared it
At 09:00 Ann sends `PLAN 30m`. She's sent each of Sam's three versions, and confirms none yet.

    09:00 sam> CHANGE ann 10:00..10:30 Meeting
    09:00 sam> REPLACE 1 14:00..14:30 Meeting
    09:00 sam> REPLACE 2 15:00..15:30 Meeting
    09:31      UNCONFIRMED 3 ann should have it by now, and has not confirmed it
    09:31 sam> GOT 3 UNCONFIRMED ann
    09:31 ann> GOT 2
    09:31      WAITING 3 ann should get it at 09:31

Both disconnect. Ann's warning for 14:00 begins at 13:30, and Sam connects again at 13:45.

**The right answer:** Sam is sent `UNCONFIRMED 3 ann …` unasked. Rule 5 promises that, and NOTES.md says that a confirmed report is sent again if "it has changed and come back since".

**What it did:** It sent nothing, though `STATUS 3` gives `UNCONFIRMED 3 ann` and `OFFLINE 3 ann`. So Sam's last word is that all is well, while the last time that Ann confirmed is 14:00. The built broker does the same on the real clock, with the times seconds apart.

### For the owner to decide
I saw each of these. They follow the documents, or a fair reading of them, but could hurt someone. The worst come first.

1. **Should `SAME` allow for other changes?** Ann has `task 20:00..23:00 Scan`, and has confirmed a meeting at `20:00..21:00`. A second change, at `22:00..22:30`, tells her `SAME 20:00 to 22:00 Scan`, and its withdrawal says `SAME 20:00 to 23:00 Scan`. She could take either to mean that the meeting is off.
2. **Should a slip in an emergency's names be able to leave out the later ones?** `EMERGENCY_TO ann, bo Fire` doesn't reach Bo, and no line of the reply reports on him. The same happens if a pasted `ann` ends with an unseen U+200E, as in `ann<U+200E>,bo`, and then there's no `UNKNOWN` line either, only `ALTERED 4 ,bo Fire`. Rule 3 says "whatever other names are mistyped".
3. **Should a new connection have a `REMINDER` of a notice that an earlier one was sent?** Ann is sent a change, doesn't confirm it, and reconnects during a long task. `SHOW` says nothing of it, and `GOT 1` gives `ERR no_such_notice`, until it's due again. README.md promises a reminder of each change that she "has been told of", and a withdrawn one does show.
4. **Should sending a plan again end a task that's overrunning?** It's the only way to turn `singly` on or to change the warning. At 10:35 Ann is still on a task that was to end at 10:00, and sends the same plan with `singly`. Two unfinished tasks vanish, and a notice comes at once with `WHY You are on a break.`
5. **Should `TOLD` go by a warning that was never asked for?** Bo connects for the first time at 09:00, and is sent a change for 09:30 two seconds later. He then sends `PLAN 2h` and `GOT 1`. Sam's `SHORT` turns into `TOLD`, which says that Bo had his whole warning.
6. **Should a second `DONE` end a task that has only just begun?** With tasks back to back, a repeat, as after a lost reply, takes the next task off the plan. The reply does name it.
7. **Should a period with spaces be refused?** `CHANGE ann 20:00 - 21:00 Meeting` goes out as `WHEN 20:00 onward`, with `WHAT - 21:00 Meeting`, and Sam's reply doesn't show it.
