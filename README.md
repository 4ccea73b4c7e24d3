# Notices Between Work Tasks

Some people find sudden interruptions costly, and want changes explained ahead of time. This program is a broker for their workplace. It delivers each announcement at a break in a person's tasks, while keeping the warning that they asked for.

Employees connect over TCP, and send their tasks, their preferred breaks and the warning that they need. Supervisors publish changes. Each person gets a notice of what changes in their plan and what stays the same. It comes at the first of these that leaves their whole warning:

1. their next preferred break
2. the next time that they're between tasks
3. the last moment before their warning begins, even during a task

The choice is revised whenever a task overruns or ends early. A change that comes too late goes out at once, and the supervisor is told who got short notice. Emergency messages never wait for a break.

## Try it
Run `stet build`, and then paste this into bash in the same folder. It works at any time of day, and may wait a few seconds before it starts.

```bash
ANN_TOKEN=$(openssl rand -hex 16) SAM_TOKEN=$(openssl rand -hex 16) FOLDER=$(mktemp -d)

# Start a broker in a made-up time zone, where it will be 09:00 for long enough.
while [ "$(date +%S)" -ge 45 ]; do sleep 1; done
exec 3< <(EMPLOYEES=ann:$ANN_TOKEN SUPERVISORS=sam:$SAM_TOKEN DATA=$FOLDER/data \
  TZ=DEMO$(TZ=UTC+9 date +%H:%M) exec tmp/main --listen 127.0.0.1:7700 2> "$FOLDER/log")
BROKER=$!
read -r <&3

# Connect Ann and Sam. `say` sends a request, and `hear` prints a reply or a notice.
ann=4 sam=5
exec 4<>/dev/tcp/127.0.0.1/7700 5<>/dev/tcp/127.0.0.1/7700
hear() { while read -r line; do echo "$1< $line"; [[ $line =~ ^(OK|ERR|END) ]] && break; done <&"${!1}"; }
say() { echo "$1> $2"; echo "$2" >&"${!1}"; hear "$1"; }

echo "HELLO $ANN_TOKEN" >&$ann; hear ann
say ann "PLAN 30m | task 09:00..10:30 Sort the post | break 10:30..10:45 Tea | task 10:45..12:00 Scan invoices"
echo "HELLO $SAM_TOKEN" >&$sam; hear sam
say sam "CHANGE ann 10:50..11:15 The team meets in room 2."
say ann "DONE"; hear ann
say ann "GOT 1"
say sam "STATUS 1"
kill $BROKER
```

Ann asks for 30 minutes of warning. Her break would be too late for Sam's change, so the broker plans to interrupt her at 10:19. But she finishes her task early, and gets the notice then. It prints this:

```text
ann< OK employee ann
ann> PLAN 30m | task 09:00..10:30 Sort the post | break 10:30..10:45 Tea | task 10:45..12:00 Scan invoices
ann< OK
sam< OK supervisor sam
sam> CHANGE ann 10:50..11:15 The team meets in room 2.
sam< WAITING 1 ann should get it at 10:19
sam< OK 1
ann> DONE
ann< OK Sort the post
ann< NOTICE 1 from sam, published at 09:00
ann< WHAT The team meets in room 2.
ann< WHEN 10:50 to 11:15
ann< CHANGES 10:50 to 11:15 Scan invoices
ann< SAME 10:30 to 10:45 Tea (break)
ann< SAME 10:45 to 10:50 Scan invoices
ann< SAME 11:15 to 12:00 Scan invoices
ann< WHY You are between tasks.
ann< END 1
ann> GOT 1
ann< OK
sam> STATUS 1
sam< TOLD 1 ann got it at 09:00
sam< OK 1
```

## Running it for a workplace
Give each person a token, such as one from `openssl rand -hex 16`. Then run `tmp/main --listen HOST:PORT` with these environment variables:

| Variable | Meaning |
|-|-|
| `EMPLOYEES`, `SUPERVISORS` | These list `name:token` pairs with commas between them, and are read at startup. Someone with both roles needs a token for each. |
| `DATA` | This is the folder for plans and announcements, which is `data` by default. |
| `TZ` | This is the workplace's time zone, which is the machine's by default. |

**The connection isn't encrypted,** so use a TLS tunnel or a VPN on a network that you don't trust.

## Talking to the broker
Any TCP client will do, such as `nc`. A request is one line, and the first is `HELLO token`. Each reply ends with a line that begins with `OK` or `ERR reason`. After `ERR unsure`, or no reply, the request may or may not have been saved. Notices, emergencies and reports can arrive at any time.

A time is `14:00` for today, or `2027-03-02T14:00`. A period is `14:00..15:00`, with no spaces. [PROTOCOL.md](PROTOCOL.md) has the limits and the exact rules, which you'll need if you write a client.

## An employee's day
| You send | What it does |
|-|-|
| `PLAN warning \| task period title \| break period title …` | It replaces your plan. Write the warning as `30m`, `2h` or `1d`, and the entries in order. The plan is saved, so a new connection needn't send it again. |
| `DONE` | It ends the task that's under way. **A task lasts until `DONE`,** and pushes back what follows if it overruns. |
| `OVERRUN time` | It says when you now expect that task to end. This is optional. |
| `GOT number` | It confirms a `NOTICE` or an `EMERGENCY`. Until then, each new connection is sent it again, unless it's an emergency and you have confirmed a later one. |
| `SHOW` | It lists your plan at its expected times, with a `REMINDER` of each change that you've confirmed or this connection was sent. |

A notice's `CHANGES` and `SAME` lines are about that one change. An `EXCEPT` line points to another change in the time that it lists as the same, and a `CANCELS` line names an earlier version that no longer holds.

To get your notices one at a time, add the word `singly`, as in `PLAN 30m singly | task …`. Each then waits until you've confirmed the one before. **The warning wins over `singly`,** so a notice that can wait no longer comes anyway, and so does an emergency.

Watch for these each day:
- **Send `DONE` before you go home.** Otherwise the broker takes you to be still on your task, and holds a notice until the last moment that keeps your warning. If you're no longer connected by then, you only get it when you come back, with less warning than you asked for.
- **Confirming an emergency stops every earlier one, even an unrelated one,** from coming on a new connection. The broker can't tell whether one corrects another, so read them all before you confirm the last.
- Sending a plan again, even just to change the warning, ends any task that's past its planned end.
- A time with no date is today's. So tomorrow's plan, sent in the evening without dates, gets `OK` and leaves an empty plan.
- A second `DONE` ends the next task, if that has begun. After a lost reply, send `SHOW` first.
- An overrun can move a task or a break into a change that you were told of, and no notice says so. `SHOW` does.

## A supervisor's day
| You send | What it does |
|-|-|
| `CHANGE who when message` | It publishes a change. `who` is `ann,bo`, or `*` for every employee. `when` is a period, or a time from which it applies. |
| `WITHDRAW number message` | It cancels one of your own changes. Whoever expects that change is told, with their warning. |
| `REPLACE number when message` | It cancels the change in the same way, and publishes a new version to the same people. |
| `EMERGENCY message` | It tells every employee at once. |
| `EMERGENCY_TO who message` | It tells just those employees at once. |
| `STATUS number` | It reports on one of your own announcements. |
| `GOT number` | It confirms the reports that were part of a reply, and not those that came unasked. **Read the reply before you send it.** |
| `GOT number REPORT names` | It confirms those people's reports of that kind, asked for or not, as in `GOT 1 SHORT ann,bo`. |

The reply to all but `GOT` has a report for each recipient. The four in bold are bad news, which also comes unasked, as does the report that clears it up. Each new connection is sent bad news again until you confirm it, and that starts afresh if it clears up and comes back.

| Report | What it means |
|-|-|
| `WAITING` | There's still time for their whole warning. |
| `TOLD` | They confirmed it, and had their whole warning. |
| **`SHORT`** | It was published too late for their warning, and they haven't confirmed it yet. |
| **`TOLD_SHORT`** | They confirmed it, but had less warning than they asked for. |
| **`UNCONFIRMED`** | They should have it by now, and haven't confirmed it. |
| **`MISSED`** | It's over, and they haven't confirmed it. |
| `SPARED` | They needn't hear of a withdrawal, since they were never sent the change. |
| `OFFLINE` | This is an extra line for someone who hasn't confirmed it and isn't connected. |
| `UNSAVED` | The emergency went out, but isn't on disk yet. The broker keeps trying to save it. |

Watch for these each day:
- **Put no space in `EMERGENCY_TO`, or among its names.** `EMERGENCY TO bo …` goes to everyone, and an emergency can't be withdrawn. A space or a control character ends the names, so `EMERGENCY_TO ann, bo …` doesn't reach Bo.
- Read an emergency's reply. An `UNKNOWN` line gives a name that isn't an employee's, and an `ALTERED` line shows what went out if your line had to be mended or cut.
- Someone who confirms a later emergency, even another supervisor's about something else, isn't sent yours on a new connection. If it stays `UNCONFIRMED`, check in person.
- **Write a period with `..` and no spaces.** The broker refuses `20:00 - 21:00` and `20:00 to 21:00`, but takes other wording as the message. So `20:00 till 21:00` means 20:00 onward.
- A change with no end is over after seven days. Someone who was away until then never hears of it, and it can't be withdrawn.

## Rarer things to watch for
For employees:
- A device that has fallen behind may show an alarm whose all-clear you confirmed on another.
- A notice that only an earlier connection was sent has no reminder, and can't be confirmed, until it comes again.
- After a crash, you may be told that a change is cancelled though you never saw it.

For supervisors:
- `TOLD` goes by the warning that someone was asking for when they were sent the notice, which is none before their first plan.
- A `GOT` that comes after the change is over still counts from when their copy was sent, so `MISSED` can turn into `TOLD`.
- Sending the same change again after a lost reply normally makes no second notice. But it becomes a twin if another change was published for one of its people in between. Withdrawing one leaves the other, and no command lists your changes.
- `*` means the employees at the time. Someone who joins later is sent neither that change nor its replacements.
- Your changes still go out after you have left, and nobody else can cancel them.
- The end of a period doesn't take its start's offset. In London, `2027-07-02T14:00+02:00..15:00` is two hours long.
- A hyphen followed by the workplace's own offset is read as an offset. In New York, `2027-03-02T04:00-05:00` means 04:00 onward.

For whoever runs the broker:
- A clean shutdown leaves `sent.json` in the data folder, which says who was sent each change. The broker removes that file as it starts, and won't start if it can't. **Never put an old copy of it back,** and remove it from a copy of the folder before you restore that. Otherwise someone who was sent a change may be `SPARED` its withdrawal.

## What's proved, and what's tested
The numbers are those of the rules in NOTES.md. The proofs are mostly of the broker's decisions and its record. Reading requests, handing the right plan, times and author to those decisions, and writing and sending the lines are only tested. Proofs about saved data take the store's word for what its tables do.

**When a notice comes (1 and 2).** For every plan and time, the moment that's chosen is proved to be either now, or early enough for the whole warning. It's in the first preferred break that comes in time, or else no later than the next gap between tasks, which includes the ten seconds after `DONE`. It interrupts a task only if no task ends in time and the notice can wait no longer, and the reason that's chosen for `WHY` is true. It's also proved that a task on the plan is never taken to have ended, that an overrun only pushes back what follows, and that `DONE` and `OVERRUN` touch no other task.

**One at a time (1, 6 and 12).** `singly` can hold a notice past its break and into a task. It's proved that a hold never costs the warning or brings a notice forward, and that only an unconfirmed notice under `singly` begins one. Once it ends, a notice is timed as if there had been none, so it may wait for the next break. That each such notice holds back all the rest, and that they then come in order, are only tested.

**Emergencies (3 and 8).** It's proved that an emergency is raised for just the employees in its list of names, whatever the other names are, and without waiting for the disk. It isn't taken as saved until a save has succeeded. Mending its message leaves no control character, and cutting it keeps all that fits. An employee is refused a connection just when 20 of theirs are listed as open. It's only tested that the names are read correctly, that a closed connection leaves that list, that emergencies arrive at once and in order, and that nothing typed can pass for a line of the broker's.

**Confirming a later emergency (5, 6 and 13).** It's proved that a connection is sent no emergency older than the last that its person had confirmed when it signed in, and that forgetting old data brings none back. A `GOT` confirms just the one that it names. That every other emergency still comes, and that a confirmation survives restarts and disk faults, are only tested.

**What a notice lists (4).** It's proved that every moment still to come of each task and break is listed as changed if it's in the change's period, and otherwise as the same. Nothing is made up, listed twice or out of order. Unless there are more than five, the exceptions are just the other changes that have a reminder and share a moment with the parts that the search is given. That those are the parts listed as the same, the order, which five are given, and the `MORE` line are only tested.

**Short notice (5).** It's proved that a report says that all is well only if the person can still have their warning, or had the one that they were asking for when the notice was sent. A late change counts as short from the start, and nobody counts as told until they confirm. The search for news finds everyone who got short notice, unless that connection has just said so, or the supervisor has confirmed that report and it isn't flagged as changed. A new plan, a removed plan and an employee's `GOT` flag the reports that they change, other than that of the notice that's confirmed. A supervisor's `GOT` confirms only what its connection noted as sent, and a report that came unasked only by name. It's only tested that setting the clock flags reports, that nothing else has to, that the search runs every second, and that a `GOT` confirms all that it covers.

**Nothing is lost (6).** It's proved that an accepted change is on record as it was given, and is owed to each recipient until they confirm it. The record only refuses one that's over or whose author has 1,000 or more announcements on it, and only takes one for a repeat if none of its people has a later change. Until 30 days after an announcement is over, no save rewords it, removes it, loses one of its recipients or changes their confirmation. That's also checked at every save. Sending what's owed on each new connection, and surviving crashes and disk faults, are only tested.

**Cancelling (9 to 11).** It's proved that a change is only cancelled by a later version from the same author to the same people, that a refusal changes nothing, and that no save undoes a cancellation while its change is on record. No notice is made of a cancelled version. Anyone who expects a version that isn't over has a notice until they confirm it, and it cancels just the versions that they expect. Someone who expects none has no notice of a withdrawal. Noting who was sent a version, which requests are refused or taken for repeats, and stopping a cancelled version's reminders, reports and notices in a backlog are only tested.

**Privacy (7).** It's proved of the whole program that a client is only served under the name and role that its token was verified for, though comparing tokens is left to the library. An employee's connection reads and sets no plan but their own, and only a supervisor's publishes, cancels or raises an emergency. Otherwise a plan is only read to work out reports, or as it's removed when its owner has left. Of someone's plan, a report gives away only the minute when they should get a notice or did get it, and their warning if they can't have all of it. The proofs say nothing of how long a reply takes, or of what a supervisor can infer from whether someone was sent a cancelled version. That a supervisor can only see, withdraw or replace their own announcements is only tested.

## The code
| In src/ | What it does |
|-|-|
| plan.stet, timing.stet, backlog.stet, impact.stet, standing.stet | These make the decisions, and do no input or output. |
| talk.stet, employee.stet, supervisor.stet | The first signs a client in, and one of the others then serves it. |
| protocol.stet, mending.stet, wording.stet | These read requests, mend an emergency's line, and write what's sent. |
| state.stet and state/ | These have what's saved, and its rules. |
| emergencies.stet, sendings.stet | These hold an emergency, and who was sent each change, until they're saved. |
| setbacks.stet, tidying.stet | In the background, these notice when the clock is set, and remove old data. |
| main.stet, privacy.stet | These start the broker, and prove who can learn what of a plan. |

`stet prove` checks the proofs, and `stet test --scripts` runs the tests. Those in src/main.tests and src/scenes/ run the whole broker on a simulated clock, network and disk, with a file for each topic. src/scenes/against_model.tests generates whole workplaces, and compares every line that's sent with the plain broker in src/model.tests. On the built program, test/workplace.py tries the largest plans, messages and backlogs, and test/readme.py runs the example above.
