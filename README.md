# Notices Between Work Tasks

A workplace broker that delivers each announcement at a break in a person's tasks, while keeping the warning that they asked for.

Employees connect over TCP with their tasks, their preferred breaks and the warning that they need. Supervisors publish changes. Each person gets the notice at the first of these that leaves their whole warning:

1. their next preferred break
2. the next time that they're between tasks
3. the last moment before their warning begins, even during a task

The choice is revised whenever a task overruns or ends early. A change that comes too late goes out at once, and the supervisor is told who got short notice. Emergency messages never wait for a break.

## Running it

    stet build
    ANN=$(openssl rand -hex 16) SAM=$(openssl rand -hex 16)
    echo "Ann's token is $ANN, and Sam's is $SAM"
    EMPLOYEES=ann:$ANN SUPERVISORS=sam:$SAM tmp/main --listen 127.0.0.1:7700

| Setting | |
|-|-|
| `EMPLOYEES`, `SUPERVISORS` | Comma-separated `name:token` pairs, read at startup. Someone with both roles needs a token for each. |
| `DATA` | The folder for plans and announcements, which is `data` by default. |
| `TZ` | The workplace's time zone, which is the machine's by default. |

The connection isn't encrypted, so use a TLS tunnel or a VPN on a network that you don't trust.

## An example
Any TCP client will do, such as `nc 127.0.0.1 7700`. Lines with `>` are sent, and the rest come back. At 09:00, Ann asks for 30 minutes of warning:

    > HELLO <Ann's token>
    OK employee ann
    > PLAN 30m | task 09:00..10:30 Sort the post | break 10:30..10:45 Tea | task 10:45..12:00 Scan invoices
    OK

Sam publishes a change. Ann's break would be too late for it:

    > HELLO <Sam's token>
    OK supervisor sam
    > CHANGE ann 10:50..11:15 The team meets in room 2.
    WAITING 1 ann should get it at 10:19
    OK 1

But Ann finishes early, so she isn't interrupted after all:

    > DONE
    OK Sort the post
    NOTICE 1 from sam, published at 09:00
    WHAT The team meets in room 2.
    WHEN 10:50 to 11:15
    CHANGES 10:50 to 11:15 Scan invoices
    SAME 10:30 to 10:45 Tea (break)
    SAME 10:45 to 10:50 Scan invoices
    SAME 11:15 to 12:00 Scan invoices
    WHY You are between tasks.
    END 1
    > GOT 1
    OK

## The protocol
A request is one line of UTF-8, and the first is `HELLO token`. Requests are carried out in order, and each reply ends with a line that begins with `OK` or `ERR reason`. After `ERR unsure`, or no reply, the request may or may not have been saved. Notices, emergencies and reports can arrive at any time, and `BYE` says why the broker is closing the connection.

A time is `14:00` for today, or `2027-03-02T14:00`, with an offset such as `+01:00` if it isn't local. A period is `14:00..15:00`, and ends on the day that it starts unless its end has a date.

| An employee sends | |
|-|-|
| `PLAN warning \| task period title \| break period title …` | Replaces their plan. The warning is like `30m`, `2h` or `1d`. Entries go in order, and those that have already ended count as done. The plan is saved, so a new connection needn't send it again. |
| `DONE` | Ends the task that's under way. **A task lasts until `DONE`,** and pushes back what follows if it overruns. |
| `OVERRUN time` | Says when that task is now expected to end. This is optional. |
| `SHOW` | Lists the plan at its expected times. |
| `GOT number` | Confirms a `NOTICE` or an `EMERGENCY`. Until then, each new connection is sent it again. |

The replies to `PLAN` and `SHOW` have a `REMINDER` of each change that the person has been told of and that isn't over, set against their plan as it is now.

| A supervisor sends | |
|-|-|
| `CHANGE who when message` | Publishes a change. `who` is `ann,bo`, or `*` for every employee. `when` is a period, or a time from which it applies. Sending the same change again is safe. |
| `EMERGENCY message` | Tells every employee at once. |
| `EMERGENCY_TO who message` | Tells just those employees at once. |
| `STATUS number` | Reports on one of their own announcements. |
| `GOT number` | Confirms the reports so far. Until then, each new connection is sent the bad news again. |

The reply to all but `GOT` has a report for each recipient. The middle four below are also sent unasked, and so is the report that clears one up.

| Report | |
|-|-|
| `WAITING` | There's still time for their whole warning. |
| `TOLD` | They confirmed it, and had their whole warning. |
| `SHORT` | It was published too late for their warning, and they haven't confirmed it yet. |
| `TOLD_SHORT` | They confirmed it, but had less warning than they asked for. |
| `UNCONFIRMED` | They should have it by now, and haven't confirmed it. |
| `MISSED` | It was over before they confirmed it. |
| `OFFLINE` | An extra line for someone who hasn't confirmed it and isn't connected. |
| `UNSAVED` | In place of the first six, for an emergency that went out but isn't on disk yet. The broker keeps trying to save it. |

A plan may have 100 entries, a title 200 bytes and a message 1,000 bytes. Each supervisor may have 1,000 changes on record.

## What's proved, and what's tested
These are proved of the functions that decide, for every plan and time:
- The moment that's chosen for a notice is either now, or early enough to give the whole warning (src/timing.stet).
- It's in the first preferred break, if one comes in time. It's in the middle of a task only if no task ends in time and the notice can wait no longer, or if the person finished another task in the last ten seconds.
- A task that isn't done is never taken to have ended, and an overrun never makes entries overlap or start early (src/plan.stet).
- Every moment of the entries that a notice covers is listed as changed if it's in the change's period, and otherwise as the same (src/impact.stet).
- A delivery counts as going well only if the person had their warning or can still have it. A late change counts as short from the start, and nobody counts as told until they confirm (src/standing.stet).

Two rules are checked at every save. An announcement isn't reworded or removed until it expires, and until then none of its deliveries is lost or has its confirmation changed.

The rest is only tested. That includes sending each notice at its chosen moment, sending emergencies at once, sending reports, the wording, reading requests, signing in, keeping plans private, and surviving crashes and disk faults.

## The code
The four modules above make the decisions, and do no input or output. talk.stet signs a client in, and employee.stet or supervisor.stet then serves it, reading with protocol.stet and writing with wording.stet. state.stet has what's saved, and emergencies.stet holds an emergency until it is.

src/main.tests runs the whole broker on a simulated clock, network and disk. test/workplace.py runs the built program with the largest plans and messages.
