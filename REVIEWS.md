# Reviews
These describe the broker as it was. Their bugs and questions 1, 2 and 7 have since been dealt with, and README.md warns of the rest.

## 2027-01-08, after `singly`
I read the code and ran the built broker, with a simulated clock for the cases that take hours. I tried:
- odd warnings, times, time zones and text, and a name with two tokens
- `singly` with replacements, ties, a break that ends and a warning that's about to begin
- strangers, another supervisor's numbers, 21 connections, and emergencies from a client that hangs up at once
- stopping by four signals, two brokers on one folder, a linked folder, and each data file cut short
- 200 employees with the largest plans, and 1,000 changes. Everyone had their warning, and an emergency reached them all in 0.1 s.

I found one bug, and none in `singly`.

### Bug: bad news that comes back isn't told, if an employee's `GOT` cleared it
At 09:00 Ann sends `PLAN 30m`. She's sent each of Sam's three versions, and confirms none yet.

    09:00 sam> CHANGE ann 10:00..10:30 Meeting
    09:00 sam> REPLACE 1 14:00..14:30 Meeting
    09:00 sam> REPLACE 2 15:00..15:30 Meeting
    09:31      UNCONFIRMED 3 ann should have it by now, and has not confirmed it
    09:31 sam> GOT 3 UNCONFIRMED ann
    09:31 ann> GOT 2
    09:31      WAITING 3 ann should get it at 09:31

Both disconnect. Ann's warning for 14:00 begins at 13:30, and Sam connects again at 13:45.

**The right answer:** Sam is sent `UNCONFIRMED 3 ann …` unasked. Rule 5 promises that, and NOTES.md says that a confirmed report is sent again if "it has changed and come back since".

**What it did:** It sent nothing, though `STATUS 3` gives `UNCONFIRMED 3 ann` and `OFFLINE 3 ann`. So Sam's last word is that all is well, while the last time that Ann confirmed is 14:00. The built broker does the same on the real clock, with the times seconds apart.

### For the owner to decide
I saw each of these. They follow the documents, or a fair reading of them, but could hurt someone. The worst come first.

1. **Should `SAME` allow for other changes?** Ann has `task 20:00..23:00 Scan`, and has confirmed a meeting at `20:00..21:00`. A second change, at `22:00..22:30`, tells her `SAME 20:00 to 22:00 Scan`, and its withdrawal says `SAME 20:00 to 23:00 Scan`. She could take either to mean that the meeting is off.
2. **Should a slip in an emergency's names be able to leave out the later ones?** `EMERGENCY_TO ann, bo Fire` doesn't reach Bo, and no line of the reply reports on him. The same happens if a pasted `ann` ends with an unseen U+200E, as in `ann<U+200E>,bo`, and then there's no `UNKNOWN` line either, only `ALTERED 4 ,bo Fire`. Rule 3 says "whatever other names are mistyped".
3. **Should a new connection have a `REMINDER` of a notice that an earlier one was sent?** Ann is sent a change, doesn't confirm it, and reconnects during a long task. `SHOW` says nothing of it, and `GOT 1` gives `ERR no_such_notice`, until it's due again. README.md promises a reminder of each change that she "has been told of", and a withdrawn one does show.
4. **Should sending a plan again end a task that's overrunning?** It's the only way to turn `singly` on or to change the warning. At 10:35 Ann is still on a task that was to end at 10:00, and sends the same plan with `singly`. Two unfinished tasks vanish, and a notice comes at once with `WHY You are on a break.`
5. **Should `TOLD` go by a warning that was never asked for?** Bo connects for the first time at 09:00, and is sent a change for 09:30 two seconds later. He then sends `PLAN 2h` and `GOT 1`. Sam's `SHORT` turns into `TOLD`, which says that Bo had his whole warning.
6. **Should a second `DONE` end a task that has only just begun?** With tasks back to back, a repeat, as after a lost reply, takes the next task off the plan. The reply does name it.
7. **Should a period with spaces be refused?** `CHANGE ann 20:00 - 21:00 Meeting` goes out as `WHEN 20:00 onward`, with `WHAT - 21:00 Meeting`, and Sam's reply doesn't show it.

## 2027-01-08, second review
The code is the same as above, so that review's bug and questions still stand. I looked elsewhere, with the built broker, and with a simulated clock and disk for what takes hours or needs a slow disk. I tried:
- writes that fail and then work again, a slow disk, and signing in while an emergency is being saved
- data from the first release, a restored backup, and a new broker taking over from a running one
- people who join or leave, a lost reply, a late `GOT`, and times that cross midnight or a change of the clocks
- two supervisors publishing, replacing and withdrawing at once, while 200 employees confirmed, about half with `singly`. Everyone was told of the cancellation of just the versions that they were sent.

I found two bugs.

### Bug: an older emergency can come after a newer one
Ann isn't connected. The disk fills up between Sam's two messages, and then she signs in.

    sam> EMERGENCY The drill is over. Go back inside.
    sam> EMERGENCY Real fire. Leave now.
    ann> HELLO <Ann's token>

**The right answer:** She's sent 1 and then 2, as she is once the disk has room. No document gives an order, but an emergency can't be withdrawn, so a later one is the only way to correct it. NOTES.md also has emergencies working on a full or slow disk.

**What it did:** Her last word is to go back inside, and only the numbers show that it's the older one.

    EMERGENCY 2 from sam, published at 13:40
    WHAT Real fire. Leave now.
    END 2
    EMERGENCY 1 from sam, published at 13:40
    WHAT The drill is over. Go back inside.
    END 1

I made the built broker's writes fail with `prlimit`'s limit on file size. A simulated slow disk gives the same order. So does a healthy disk, but only if she signs in within about a millisecond of the second message. People who were already connected and reading got them in order.

### Bug: bad news that comes back isn't told, if removing a leaver's plan cleared it
This is the first review's symptom with no replacement and no employee's `GOT`, so a fix for that case could miss it. It's minor, since it needs someone who has been left out of `EMPLOYEES`. At 09:00 Bo sends `PLAN 5h`, and disconnects.

    09:00 sam> CHANGE bo 14:30..15:00 Meeting
    09:31      UNCONFIRMED 1 bo should have it by now, and has not confirmed it
    09:31 sam> GOT 1 UNCONFIRMED bo
    09:31      (the broker restarts without Bo, and Sam connects again)
    10:31      WAITING 1 bo should get it at 10:31

Sam disconnects, and connects again at 14:35.

**The right answer:** Sam is sent `UNCONFIRMED 1 bo …` unasked, since it "has changed and come back" (NOTES.md).

**What it did:** On the simulated clock it sent nothing, though `STATUS 1` gives `UNCONFIRMED 1 bo`. So Sam's last word is that Bo should get it at 10:31, when Bo couldn't even sign in.

### For the owner to decide
I saw each of these. They follow the documents, or a fair reading of them, but could hurt someone. The worst come first, numbered on from the list above.

8. **Should a `GOT` that comes after the change is over count as `TOLD`?** Ann's connection is sent a 10:00 meeting at 09:00, and she only confirms it at 11:00, as she would if she'd been away from her screen. Sam's `MISSED` turns into `TOLD 1 ann got it at 09:00`, and nothing shows that she confirmed it late.
9. **Should withdrawing a change also withdraw its accidental twin?** Sam loses the reply to `CHANGE ann 15:00 Meeting`, Sue publishes something for everyone, and Sam sends his again and gets `OK 3`. `WITHDRAW 3` says `SPARED 4 ann`, and Ann is then sent the meeting as notice 1. Sam was never given that number, and no command lists his changes.
10. **Should a change with no end be over after seven days?** Eight days after "Your desk is in room 2 from now on", Bo comes back from leave and is sent nothing, though Sam does get `MISSED`. Withdrawing it gives `ERR past`.
11. **Should someone be told when an overrun makes a notice untrue?** Ann confirms an 11:00 meeting that says `CHANGES You have nothing planned at that time.` and `SAME 10:30 to 10:45 Tea (break)`. Her `OVERRUN 11:00` moves her break into the meeting. Neither that reply nor `DONE`'s says so, and she only finds out if she sends `SHOW` or `PLAN`.
12. **Should `EMERGENCY TO bo …`, with a space, go to everyone?** Ann was interrupted with `WHAT TO bo Your mother is in hospital`. It can't be withdrawn, so it also stands for twelve hours for anyone who signs in.
13. **Should someone who joins be sent the changes that stand for `*`?** Bo is added the day before a closure that was published to `*`. He's sent neither it nor its replacement, and no report mentions him.
14. **Should anyone be able to cancel the changes of a supervisor who has left?** With Sam out of `SUPERVISORS`, his change still goes out, and Sue's `WITHDRAW` and `STATUS` give `ERR no_such_notice`.
15. **Should the broker notice an old `sent.json`?** README.md says never to put one back, but a plain copy of a stopped broker's folder has it. Ann confirmed a change after the copy was made. Once it was restored, `WITHDRAW` said `SPARED 2 ann was never sent it`, and she wasn't told.
16. **Should a plan whose entries have all ended get a plain `OK`?** At 22:00, tomorrow's `PLAN 30m | task 08:00..10:30 Sort | …` is read as today's, and leaves an empty plan with no word of that.
17. **Should an end with no date take its start's offset?** In London, `2027-07-02T14:00+02:00..15:00` goes out as the two hours from 13:00 to 15:00, and Sam's reply doesn't show it.
