// When a notice comes.
import tasks
import server/scenarios { close, set_disk_fault, wait }
import ../helpers { at }
import ../model { after_nine }
import ./situations { morning, with_morning }
import ./steps {
  listen, publish, reconnect, restart, send, sign_in, skip_to, start_work, time_now, with_server,
}

with scenarios

test "a notice waits for the preferred break, however long the task before it overruns" {
  with_morning(() => {
    expect publish("ann 11:30..11:45 The team meets in room 2.") == "OK 1"
    skip_to("10:00")
    expect send("ann", "DONE") == "OK Post"
    skip_to("10:29:59")
    expect listen("ann") == ""
    skip_to("10:40")
    expect listen("ann") == ""
    expect send("ann", "DONE") == """
      OK Filing
      NOTICE 1 from sam, published at 09:00
      WHAT The team meets in room 2.
      WHEN 11:30 to 11:45
      CHANGES 11:30 to 11:45 Scanning
      SAME 10:40 to 10:55 Tea (break)
      SAME 10:55 to 11:30 Scanning
      SAME 11:45 to 12:10 Scanning
      WHY You are on a break.
      END 1
      """
  })
}

test "after an early finish, the notice comes when the break starts" {
  with_morning(() => {
    start_work("bo", "PLAN 5m | task 09:00..09:30 Post | break 09:30..09:45 Tea")
    expect publish("bo 11:00 Use the back door.") == "OK 1"
    expect send("bo", "DONE") == "OK Post"
    skip_to("09:29:56")
    expect listen("bo") == ""
    expect listen("bo").contains("WHEN 11:00 onward")
  })
}

test "when an overrun pushes the break too late, the notice moves up to the end of a task" {
  with_morning(() => {
    expect publish("ann 11:05 Use the back door.") == "OK 1"
    skip_to("10:10")
    expect listen("ann") == ""
    expect send("ann", "DONE").contains("WHY You are between tasks.")
  })
}

test "a task that overruns is interrupted at the last moment that keeps the warning" {
  with_morning(() => {
    expect publish("ann 11:05 Use the back door.") == "OK 1"
    skip_to("10:34:40")
    expect listen("ann", 1m).contains("WHY Waiting for a break would give you less warning")
    expect at("10:34:55") <= time_now() < at("10:35")
  })
}

test "a request that's stuck on a slow disk doesn't cost someone their warning" {
  with_morning(() => {
    expect publish("ann 10:00 The lift stops.") == "OK 1"
    expect publish("ann 10:01 Use the back door.") == "OK 2"
    skip_to("09:29:50")
    set_disk_fault(:slow(20s))
    expect send("ann", "OVERRUN 10:10") == ""
    notice = listen("ann", 1m)
    expect notice.starts_with("NOTICE 1 ") and notice.ends_with("END 1")
    expect at("09:29:55") <= time_now() < at("09:30")

    expect listen("ann", 1m) == "OK Post"
    set_disk_fault(:ok)
    expect listen("sam").starts_with("UNCONFIRMED 1 ann ")
    expect send("ann", "GOT 1") == "OK"
    expect listen("sam") == "TOLD 1 ann got it at 09:29"
  })
}

test "a late change doesn't wait for a request that's stuck on a slow disk" {
  with_morning(() => {
    set_disk_fault(:slow(20s))
    expect send("sam", "CHANGE ann 09:01 The lift stops.") == ""
    wait(17s)
    expect send("ann", "OVERRUN 10:10") == ""
    expect listen("sam").starts_with("SHORT 1 ann ")
    expect listen("ann", 2s).starts_with("NOTICE 1 ")
    set_disk_fault(:ok)
  })
}

test "the wait for a new connection's plan doesn't cost someone their warning" {
  with_morning(() => {
    expect publish("ann 10:00 The lift stops.") == "OK 1"
    close("ann")
    skip_to("09:29:59")
    expect sign_in("ann").starts_with("NOTICE 1 ") and send("ann", "GOT 1") == "OK"
    expect send("sam", "STATUS 1") == "TOLD 1 ann got it at 09:29\nOK 1"
  })
}

test "a late change goes at once, to its recipients alone, while other notices still wait" {
  with_morning(() => {
    start_work("bo", "PLAN 5m")
    expect publish("ann 11:30 Use the back door.") == "OK 1"
    expect publish("ann 09:10 The lift stops.") == "OK 2"
    notice = listen("ann", 10ms)
    expect notice.starts_with("NOTICE 2 ") and notice.ends_with("so it could not wait.\nEND 2")
    expect listen("ann") == "" and listen("bo") == ""
  })
}

test "a notice is sent on each new connection until it's confirmed" {
  with_morning(() => {
    expect publish("* 11:30 Use the back door.") == "OK 1"
    expect sign_in("bo") == "" and listen("bo").starts_with("NOTICE 1 ")
    expect listen("bo") == ""
    expect reconnect("bo") == "" and listen("bo").starts_with("NOTICE 1 ")
    expect send("bo", "GOT 1") == "OK"
    expect reconnect("bo") == "" and listen("bo") == ""

    // Ann hasn't been sent hers yet.
    expect send("ann", "GOT 1").starts_with("ERR no_such_notice ")
  })
}

test "the plan that someone connects with times the notices that were waiting" {
  with_morning(() => {
    expect publish("bo 11:30 Use the back door.") == "OK 1"
    start_work("bo", morning)
    expect listen("bo") == ""
  })
}

test "notices that are published just as a task ends each arrive once" {
  with_morning(() => {
    expect sign_in("sue") == ""
    requests = [
      ("sam", "CHANGE ann 10:45 The lift stops."),
      ("sue", "EMERGENCY Leave now."),
      ("ann", "DONE"),
    ]
    replies = simulate(only: [], () => tasks.map(requests, ((name, line)) => send(name, line)))
    expect replies[..2].map(reply => copy reply.last_bytes(4)).sorted() == ["OK 1", "OK 2"]

    heard = replies[2] + listen("ann")
    for text in ["OK Post", "The lift stops.", "Leave now."] { expect heard.count(text) == 1 }
  })
}

// ## A generated morning

type Minutes = Int where 1 <= it <= 60
type Action = work(Minutes) | finish | publish(ahead: Minutes) | crash
type Actions = List<Action> where it.size <= 12

test "with no preferred break, a notice comes just when its person is free or their warning begins" (
  actions: Actions,
) {
  with_server(() => {
    start_work("ann", "PLAN 15m | task 09:00..09:20 A | task 09:20..09:40 B | task 09:40..10:00 C")
    expect sign_in("sam") == ""
    var minute = 0, tasks_done = 0, published = 0, effects = Map<Int, Int>()
    for action in actions {
      minute += if action is :work(minutes) { minutes } else { 1 }
      skip_to(after_nine(minute))
      var is_free = tasks_done == 3 or minute < 20 * tasks_done, heard = ""
      match action {
        :work(_) => {}
        :finish => if not is_free {
          heard = send("ann", "DONE")
          tasks_done += 1
          is_free = true
        }
        :publish(ahead) => {
          published += 1
          effects[published] = minute + ahead
          expect send("sam", "CHANGE ann {after_nine(minute + ahead)} No. {published}")
            .contains("OK {published}")
        }
        :crash => {
          restart(:crash, reconnecting: ["sam"])
          heard = reconnect("ann")
        }
      }

      heard.add(listen("ann"))
      due = effects.filter((_, effect) => is_free or effect - minute <= 15).keys()
      expect heard.count("NOTICE ") == due.size
      for id in due {
        expect heard.contains("NOTICE {id} ") and send("ann", "GOT {id}") == "OK"
        _ = effects.swap_remove(id)
      }
    }
  })
}
