# Notes

## Rules that must always hold
1. I get the warning that I asked for, if I'm connected and the change was published in time.
2. A notice never interrupts my task, even one that overruns, while it could wait and still give me my warning.
3. An emergency message that names me reaches me at once, whatever I'm doing and whatever other names are mistyped, unless the slip puts a space or a control character before my name, which ends the list. A mark that sets the direction of text doesn't end it. Each connection is sent mine in the order that they were published, saved or not.
4. A notice tells me truly which parts of my plan change and which stay the same, and leaves none out. It never calls a part the same without pointing me to the other changes to it that I'd be reminded of.
5. As a supervisor, I'm told of everyone who got short notice of my change, and nobody is reported as told of an announcement unless they confirmed that very one. Bad news that was sent to me unasked, and still holds, comes on each new connection until I confirm that very report, or cancel that version. Bad news that I've confirmed is told again if it clears up and comes back, whatever cleared it.
6. A notice or an emergency that's meant for me is never lost to a dropped connection or a restart, or by being held back, unless it's an emergency that could never be saved. It comes on each new connection until I confirm it or it's over, unless rule 10 or 13 stops it.
7. Nobody else can read or edit my plan, and a change never rewrites it. Only a supervisor can publish.
8. Nothing that a supervisor types can pass for a line of the broker's.
9. If I expect a change and it's cancelled, I'm owed word of that, with my warning, however often it was replaced and whatever connections drop or restarts happen. I expect a version if I was sent it, and haven't confirmed a later one.
10. Once a cancellation is accepted, nothing more goes out that presents the old version as holding.
11. I'm never told of a cancelled version that I wasn't sent, unless a crash, a disk fault or older data leaves that in doubt.
12. If I ask for it, the notices that have waited for my break come one by one, as I confirm them, for as long as they can wait and still give me my warning.
13. Once I've confirmed an emergency, no new connection of mine is sent an older one, whoever wrote either, also after a restart or a crash.

## Other rules
These are the rules that README.md and its fine print in PROTOCOL.md don't give. Those that say *(owner)* are the owner's decisions. The rest are the broker's own.

### When a notice comes
- A notice that can't wait for a break is sent five seconds before the warning begins.
- A person is between tasks whenever no task is under way, and for ten seconds after `DONE`. Someone who has sent no plan has no tasks.
- A task that's past its expected end is expected to end at the next whole minute. What follows keeps its length, and never starts before its planned time.
- On a silent new connection, notices wait up to three seconds for the first request, which may be the day's plan. Emergencies don't, and nor does a notice in the last five seconds before its warning begins.
- A notice that could wait for a break also waits while a request on that connection is being saved. One that can't wait goes out meanwhile, and ahead of any reminders or notices that can. If a break ends partway through a backlog, the rest is timed afresh.
- With `singly`, every notice that a connection has sent holds back the rest, including one that couldn't wait or that came before `singly` was turned on. An emergency holds nothing back.
- A notice counts as sent once the broker begins to write it. What's already on its way isn't stopped by a cancellation or overtaken by an emergency, which does go ahead of any notices or reminders that are still to be sent.

### What's over
- A change that has begun is accepted, and one that's over is refused. An emergency is over after twelve hours. What's over isn't sent.
- For `EXCEPT`, as for `CHANGES`, a change with no end covers all the time after its start, until it's over.
- A replacement that's over can't be cancelled, even if an earlier version isn't over. Whoever expects that version is still sent the replacement, which cancels it *(owner)*. The replacement's `REMINDER` stops when its own period is over.
- A version that's over still sets the warning of someone who expects it, since they may have been left waiting for it. So they get its next replacement at once, as `SHORT`. If all that they expect is over, a withdrawal has them `MISSED` from the start *(owner)*.
- A withdrawal or a replacement stands until it's cancelled itself, so repeating it gives its number even once it's over. `CHANGE` can be a repeat of a replacement that stands, and a withdrawal doesn't count as a change published since.
- An announcement is forgotten 30 days after all its versions are over. But the last emergency that someone has confirmed is kept while an earlier one that they haven't is on record, which only matters if the clock was set back between them.
- A plan is removed an hour after the broker restarts without its owner in `EMPLOYEES`.

### Emergencies that aren't saved yet
- An emergency goes out even if the disk is full or slow, and a shutdown has one last try at saving it. One that could never be saved is lost in a restart, and its number may be reused. So a client mustn't skip a number that it has seen *(owner)*.
- Up to 1,000 emergencies wait in memory to be saved, and then the oldest makes room. If that one is saved after all, it's left out on a connection that has been sent a later one, and confirming the later one still stops it *(owner)*.

### Reports and requests
- `WAITING` gives its time, though a supervisor could work out from it someone's warning, their next break and when their task should end *(owner)*.
- The warning that someone had runs from when the copy that they confirmed was sent to the earliest start that it gave, whatever they confirm afterward.
- If setting the clock back changed a confirmed report, it's only told again once that fact can be saved.
- A supervisor's `GOT` with a space among its names, or with a `REPORT` that's `SPARED` or in lower case, gives `ERR usage`. One for a cancelled version is accepted.
- An emergency goes out ahead of up to 1,000 of its author's requests that are still waiting, so its number may be lower than theirs.
- A mistake after signing in leaves the connection open, unless the line is over 32 KB.
