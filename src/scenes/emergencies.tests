// Emergencies go out at once and in order, whatever else is happening.
import server/scenarios { close, set_disk_fault, wait, write_bytes }
import ./draws { Recipients }
import ./lines { alarm, emergencies_in }
import ./situations { with_morning }
import ./steps {
  listen, publish, raise, reconnect, restart, send, sign_in, skip_to, token, with_server,
}

with scenarios

test "an emergency interrupts at once, each time it's raised, and other notices still wait" {
  with_morning(() => {
    expect publish("ann 11:30 The lift stops.") == "OK 1"
    for id in 2..=3 {
      expect send("sam", "EMERGENCY Leave by the front door.") == """
        UNCONFIRMED {id} ann should have it by now, and has not confirmed it
        UNCONFIRMED {id} bo should have it by now, and has not confirmed it
        OFFLINE {id} bo is not connected
        OK {id}
        """
      expect listen("ann", 10ms) == """
        EMERGENCY {id} from sam, published at 09:00
        WHAT Leave by the front door.
        END {id}
        """
    }

    expect send("ann", "GOT 2") == "OK"
    expect listen("sam") == "TOLD 2 ann got it at 09:00"
    expect listen("ann") == ""
  })
}

test "someone who connects later gets an emergency first, until it's stale" {
  with_morning(() => {
    expect publish("bo 11:30..12:00 The lift stops.") == "OK 1"
    expect send("sam", "EMERGENCY_TO bo Call home.").ends_with("OK 2")
    expect listen("ann") == ""
    expect sign_in("bo").starts_with("EMERGENCY 2 ")
    expect listen("bo").starts_with("NOTICE 1 ")

    skip_to("21:01")
    expect reconnect("bo") == "" and listen("bo") == ""
  })
}

test "a half-typed command doesn't hold up an emergency" {
  with_morning(() => {
    typed = each(0..=4)
    _ = write_bytes("ann", "DONE"[..typed], 1s)
    wait(each(0s, 2m, 3h), jumps: 10)
    expect send("sam", "EMERGENCY Leave now.").ends_with("OK 1")
    expect listen("ann", 10ms).starts_with("EMERGENCY 1 ")
    expect send("ann", "DONE"[typed..]) == "OK Post"
    expect send("ann", "EMERGENCY Go home.").starts_with("ERR unknown ")
  })
}

// ## Disk faults

test "whatever fails, an emergency that's said to be saved reaches someone who connects later" {
  with_morning(() => {
    reply = simulate(() => send("sam", "EMERGENCY Leave now."))
    restart(:power_cut)
    if reply.ends_with("OK 1") and not reply.contains("UNSAVED") {
      expect sign_in("bo").count("Leave now.") == 1
    }
  })
}

test "an emergency goes out while the disk is full, and is saved once there's room" {
  with_morning(() => {
    set_disk_fault(:full)
    expect publish("ann 11:30 The lift stops.").starts_with("ERR unsaved ")
    _ = write_bytes("sam", "EMERGENCY Leave now.\n", 10ms)
    expect listen("ann", 10ms).starts_with("EMERGENCY 2 ")
    expect listen("sam") == """
      UNSAVED 2 has gone out, but is not saved yet, so nobody can confirm it
      OFFLINE 2 bo is not connected
      OK 2
      """
    expect sign_in("bo").starts_with("EMERGENCY 2 ")

    set_disk_fault(:ok)
    expect listen("ann", 20s) == ""
    expect send("ann", "GOT 2") == "OK"
    restart(:power_cut)
    expect reconnect("bo").starts_with("EMERGENCY 2 ") and reconnect("ann") == ""
  })
}

test "a shutdown saves every emergency that has gone out, if the disk works by then" {
  with_morning(() => {
    set_disk_fault(each(:ok, :full, :slow(1s), :error))
    _ = write_bytes("sam", "EMERGENCY Leave now.\n", 0s)
    expect listen("ann", 10ms).starts_with("EMERGENCY 1 ")
    wait(each(0s, 2s, 4900ms, 6s))
    set_disk_fault(:ok)
    restart(:shutdown)
    expect sign_in("bo").starts_with("EMERGENCY 1 ")
  })
}

test "its author alone can ask about an emergency, whether or not it's saved yet" {
  with_morning(() => {
    fault: scenarios.DiskFault = each(:full, :ok, :error, :slow(20s))
    set_disk_fault(fault)
    reply = send("sam", "EMERGENCY_TO {each("*", "ann", "bo")} Leave now.") + listen("sam")
    expect reply.starts_with("UNSAVED 1 ") == (fault is not :ok)
    expect send("sam", "STATUS 1") == reply
    expect sign_in("sue") == "" and send("sue", "STATUS 1").starts_with("ERR no_such_notice ")
    set_disk_fault(:ok)
  })
}

test "an emergency reaches someone whose own request is stuck on a slow disk" {
  with_morning(() => {
    set_disk_fault(:slow(20s))
    expect send("ann", "OVERRUN 10:10") == ""
    _ = write_bytes("sam", "EMERGENCY Leave now.\n", 10ms)
    expect listen("ann", 10ms).starts_with("EMERGENCY 1 ")
    expect listen("ann", 1m) == "OK Post"
    set_disk_fault(:ok)
  })
}

test "an emergency doesn't wait for its author's change that's stuck on a slow disk" {
  with_morning(() => {
    set_disk_fault(:slow(20s))
    expect send("sam", "CHANGE ann 11:30 The lift stops.") == ""
    _ = write_bytes("sam", "EMERGENCY Leave now.\n", 10ms)
    expect listen("ann", 10ms).starts_with("EMERGENCY 2 ")
    expect listen("sam", 1m).starts_with("WAITING 1 ann should get it at 10:30\nOK 1")
    set_disk_fault(:ok)
  })
}

type Errand = change | emergency | got | mistake | many_reports
type Errands = List<Errand> where it.size <= 4

fn Errand.lines(self) -> Text {
  match self {
    :change => "CHANGE bo 11:30 The lift stops.\n"
    :emergency => "EMERGENCY_TO bo Call home.\n"
    :got => "GOT 1\n"
    :mistake => "PLAM\n"
    :many_reports => "STATUS 1\n".repeat(240)
  }
}

fn count_replies(text: Str) -> Int {
  text.lines().count(line => line.starts_with("OK") or line.starts_with("ERR "))
}

test "an emergency goes out at once, whatever its author has asked for first" (errands: Errands) {
  with_morning(() => {
    expect publish("* 09:10 Late.") == "OK 1" and listen("ann").starts_with("NOTICE 1 ")
    set_disk_fault(each(:ok, :slow(20s), :full, :error))
    requests = errands.map(errand => errand.lines()).join("") + "EMERGENCY Leave now.\n"
    var replies = write_bytes("sam", requests, 0s).bytes().utf8_lossy()
    expect listen("ann", 10ms).contains("WHAT Leave now.")

    set_disk_fault(:ok)
    while count_replies(replies) < requests.count("\n") {
      more = listen("sam", 1m)
      expect more != ""
      replies.add("{more}\n")
    }

    expect count_replies(replies) == requests.count("\n")
  })
}

// ## Their order

test "someone who signs in gets a saved emergency before the later ones that aren't saved" {
  with_server(() => {
    expect sign_in("bo") == "" and sign_in("sam") == ""
    expect send("sam", "EMERGENCY The drill is over.").ends_with("OK 1")
    var heard = alarm(1, "The drill is over.")
    expect listen("bo", 10ms) == heard

    set_disk_fault(each(:full, :slow(20s)))
    for (id, message) in [(2, "Real fire."), (3, "Use the east door.")] {
      raise("*", message)
      expect listen("bo", 10ms) == alarm(id, message)
      heard.add("\n{alarm(id, message)}")
    }

    expect sign_in("ann") == heard
    set_disk_fault(:ok)
    expect listen("ann", 1m) == ""
  })
}

// A flood is more than Ann's connection holds, and she doesn't read it until the next incident.
type Incident = alarm(Recipients) | flood | request | pause | new_connection
type DiskState = ok | full | slow | error

test "a connection has all its emergencies at once and in order, whatever the disk does" (
  incidents: [(DiskState, Incident); 8],
) {
  with_morning(() => {
    var last_id = 0, owed = List<Int>(), heard = ""
    for (disk, incident) in incidents {
      fault: scenarios.DiskFault = match disk {
        :ok => :ok
        :full => :full
        :slow => :slow(4s)
        :error => :error
      }

      set_disk_fault(fault, optional: true)
      match incident {
        :alarm(recipients) => {
          raise(recipients.word(), "Leave now.")
          last_id += 1
          if recipients.list().has(:ann) { owed.push(last_id) }
        }
        :flood => {
          for _ in 0..70 {
            raise("ann", "e".repeat(1000))
            last_id += 1
            owed.push(last_id)
          }

          continue
        }
        :request => heard.add(write_bytes("ann", "OVERRUN 11:00\n", 0s).bytes().utf8_lossy())
        :pause => wait(6s)
        :new_connection => heard = "{reconnect("ann")}\n"
      }

      heard.add(write_bytes("ann", "", 10ms).bytes().utf8_lossy())
      expect emergencies_in(heard) == owed
      expect emergencies_in(send("phone", "HELLO {token("ann")}")) == owed
      close("phone")
    }

    set_disk_fault(:ok)
  })
}

test "an emergency that made room for a thousand more never follows them, even if it's then saved" {
  with_morning(() => {
    set_disk_fault(:slow(20s))
    raise("bo", "The drill is over.")
    wait(2s)
    is_for_bo = each(true, false)
    for _ in 0..1000 {
      raise(if is_for_bo { "bo" } else { "ann" }, "Real fire.")
    }

    close("ann")
    var heard = sign_in("bo")
    set_disk_fault(:ok)
    heard.add("\n{listen("bo", 30s)}")
    expect emergencies_in(heard) == if is_for_bo { List.filled_by(1000, n => n + 2) } else { [1] }
    expect reconnect("bo").starts_with("EMERGENCY 1 ")
  })
}
