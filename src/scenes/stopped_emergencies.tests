// Confirming an emergency stops the earlier ones from coming on a new connection.
import tasks
import server/scenarios { close, move_clock, set_disk_fault, stored_rows, wait }
import ../helpers { at }
import ../model { Who }
import ./draws { Few, Recipients }
import ./lines { alarm, emergencies_in, headlines, outline, unconfirmed }
import ./situations { with_backlog, with_morning }
import ./steps {
  listen, notice_after, raise, reconnect, restart, send, sign_in, skip_to, start_work, time_now,
  token, with_server,
}

with scenarios

// Opens a new connection, and returns all that it's sent, including what waits for a first request.
fn next_connection(name: Str) -> Text { "{reconnect(name)}\n{listen(name, 4s)}".trim() }

// Ann is sent an alarm and its all-clear, and confirms just the all-clear. Bo isn't connected.
fn with_all_clear(scenario: fn()) {
  with_morning(() => {
    for (id, message) in [(1, "Fire. Leave now."), (2, "All clear. Come back in.")] {
      expect send("sam", "EMERGENCY {message}").ends_with("OK {id}")
      expect listen("ann", 10ms) == alarm(id, message)
    }

    expect send("ann", "GOT 2") == "OK"
    scenario()
  })
}

test "an alarm doesn't come back once the all-clear is confirmed" {
  with_all_clear(() => {
    expect next_connection("ann") == ""
    restart(each(:shutdown, :power_cut))
    expect next_connection("ann") == ""
    expect sign_in("bo") == "{alarm(1, "Fire. Leave now.")}\n{alarm(2, "All clear. Come back in.")}"
  })
}

test "an alarm that's left out stays unconfirmed, and is then missed" {
  with_all_clear(() => {
    _ = reconnect("ann")
    expect send("ann", "GOT 1").starts_with("ERR no_such_notice ")
    _ = listen("sam")
    expect send("sam", "STATUS 1").starts_with(unconfirmed(1, "ann"))
    skip_to("21:01")
    expect headlines(listen("sam")).has("MISSED 1 ann")
    expect send("sam", "STATUS 1").starts_with("MISSED 1 ann ")
  })
}

test "a connection that was sent the alarm can confirm it after the all-clear" {
  with_all_clear(() => {
    expect send("ann", "GOT 1") == "OK"
    _ = listen("sam")
    expect send("sam", "STATUS 1").starts_with("TOLD 1 ann got it at 09:00\n")
  })
}

test "confirming an emergency stops the earlier ones of any author, and no later one" {
  with_morning(() => {
    expect sign_in("sue") == ""
    for (id, author) in [(1, "sam"), (2, "sue"), (3, "sam")] {
      expect send(author, "EMERGENCY No. {id}").ends_with("OK {id}")
    }

    expect emergencies_in(listen("ann")) == [1, 2, 3] and send("ann", "GOT 2") == "OK"
    set_disk_fault(:full)
    raise("*", "No. 4")
    expect listen("ann", 10ms) == alarm(4, "No. 4")
    expect reconnect("ann") == "{alarm(3, "No. 3")}\n{alarm(4, "No. 4")}"
    set_disk_fault(:ok)
  })
}

test "one person's confirmation stops nobody else's emergency" {
  with_morning(() => {
    expect sign_in("bo") == ""
    expect send("sam", "EMERGENCY Fire.").ends_with("OK 1")
    expect send("sam", "EMERGENCY_TO bo Use the east door.").ends_with("OK 2")
    expect emergencies_in(listen("bo")) == [1, 2] and send("bo", "GOT 2") == "OK"
    expect next_connection("bo") == "" and next_connection("ann") == alarm(1, "Fire.")
  })
}

test "confirming a notice stops no emergency, and confirming an emergency stops no notice" {
  with_server(() => {
    start_work("ann", "PLAN 30m")
    expect sign_in("sam") == ""
    _ = notice_after("CHANGE ann 12:00..12:30 Meeting")
    expect send("sam", "EMERGENCY Fire.").ends_with("OK 2") and listen("ann") == alarm(2, "Fire.")
    _ = notice_after("CHANGE ann 14:00..14:30 Training")
    expect send("ann", "GOT 3") == "OK"

    expect reconnect("ann") == alarm(2, "Fire.") and outline(listen("ann")) == "NOTICE 1"
    expect send("ann", "GOT 2") == "OK"
    expect reconnect("ann") == "" and outline(listen("ann")) == "NOTICE 1"
  })
}

test "a confirmation that isn't saved stops no emergency" {
  with_morning(() => {
    expect send("sam", "EMERGENCY Fire.").ends_with("OK 1")
    fills_first = each(true, false)
    if fills_first { set_disk_fault(:full) }
    raise("*", "All clear.")
    wait(2s)
    expect emergencies_in(listen("ann")) == [1, 2]
    if not fills_first { set_disk_fault(:full) }
    expect (send("ann", "GOT 2") + listen("ann")).starts_with("ERR unsaved ")
    expect emergencies_in(reconnect("ann")) == [1, 2]
    set_disk_fault(:ok)
  })
}

test "a connection that's already open is still sent the alarm, and can confirm it" {
  with_backlog(() => {
    expect send("phone", "HELLO {token("bo")}").starts_with("OK ")
    _ = listen("phone")
    for id in [13, 14] {
      expect send("sam", "EMERGENCY No. {id}").ends_with("OK {id}")
    }

    expect emergencies_in(listen("phone")) == [13, 14] and send("phone", "GOT 14") == "OK"
    expect emergencies_in(listen("bo")) == [13] and send("bo", "GOT 13") == "OK"
  })
}

test "an emergency that was left out to make room is stopped by confirming a later one" {
  with_morning(() => {
    close("ann")
    set_disk_fault(:slow(20s))
    raise("bo", "The drill is over.")
    wait(2s)
    for _ in 0..1000 { raise("bo", "Real fire.") }
    expect sign_in("bo").starts_with("EMERGENCY 2 ")
    set_disk_fault(:ok)
    wait(30s)
    expect listen("bo") == "" and send("bo", "GOT 1000") == "OK"
    expect reconnect("bo") == alarm(1001, "Real fire.")
    expect headlines(send("phone", "HELLO {token("sam")}")).has("UNCONFIRMED 1 bo")
  })
}

test "an alarm that was dated by a wrong clock doesn't come back when the all-clear grows old" {
  with_morning(() => {
    move_clock(365 * 24h)
    expect send("sam", "EMERGENCY Fire.").ends_with("OK 1")
    skip_to("09:00")
    expect send("sam", "EMERGENCY All clear.").contains("OK 2")
    expect emergencies_in(listen("ann")) == [1, 2] and send("ann", "GOT 2") == "OK"
    move_clock(31 * 24h)
    wait(61m, jumps: 10)
    expect next_connection("ann") == ""

    move_clock(365 * 24h)
    wait(61m, jumps: 10)
    expect stored_rows("announcements").is_empty()
  })
}

// ## Races and failures

test "whatever fails, an alarm is stopped just if the all-clear is reported as confirmed" {
  with_all_clear(() => {
    for id in [3, 4] { expect send("sam", "EMERGENCY No. {id}").contains("OK {id}") }
    expect emergencies_in(listen("ann")) == [3, 4]
    reply = simulate(() => send("ann", "GOT 4"))
    restart(:power_cut, reconnecting: ["sam"])
    is_told = send("sam", "STATUS 4").starts_with("TOLD 4 ann ")
    if reply == "OK" { expect is_told }
    expect emergencies_in(next_connection("ann")) == if is_told { [] } else { [3, 4] }
    expect send("sam", "STATUS 3").starts_with(unconfirmed(3, "ann"))
  })
}

test "a confirmation that races with a new connection and a new emergency only stops the old ones" {
  with_morning(() => {
    for id in [1, 2] {
      expect send("sam", "EMERGENCY No. {id}").ends_with("OK {id}")
    }

    expect emergencies_in(listen("ann")) == [1, 2]
    requests = [("ann", "GOT 2"), ("phone", "HELLO {token("ann")}"), ("sam", "EMERGENCY No. 3")]
    replies = simulate(only: [], () => tasks.map(requests, ((name, line)) => send(name, line)))
    expect emergencies_in("{replies[0]}\n{listen("ann")}") == [3]
    expect emergencies_in("{replies[1]}\n{listen("phone")}") is [1, 2, 3] | [3]
    expect emergencies_in(reconnect("ann")) == [3]
  })
}

// ## Generated histories

// Ann has two devices, and Bo has one.
table Device | owner: Who {
  desk       | :ann
  phone      | :ann
  tablet     | :bo
}

type Happening =
  | alarm(Recipients, is_sues: Bool)
  | change
  | got(Device, numbers_ago: Few)
  | new_connection(Device)
  | clock_is_set(Few)  // to that many times five hours after 09:00
  | restart(is_power_cut: Bool)

data Raised { id: Int, author: Text, recipients: List<Who>, ends: Moment }

// What has been published, sent to each device and confirmed, as the clients saw it.
type History {
  last_id: Int = 0,
  raised: List<Raised> = [],
  heard: Map<Device, Text> = Map(),
  confirmed: Set<(Who, Int)> = Set(),
}

// Returns the emergencies that a new connection should be sent.
fn History.due(self, who: Who) -> List<Int> {
  now = time_now()
  @raised
    .filter(one => one.recipients.has(who) and now < one.ends)
    .map(one => one.id)
    .filter(id => not @raised.any(other => other.id >= id and @confirmed.has((who, other.id))))
}

fn History.connect(edit self, device: Device) {
  if @heard.has(device) { close(device.name) }
  @heard[device] = send(device.name, "HELLO {token(device.owner.name)}")
  expect emergencies_in(@heard.get(device) else "") == @due(device.owner)
}

fn History.connect_all(edit self) {
  for name in ["sam", "sue"] { _ = sign_in(name) }
  for device in Device.all { @connect(device) }
}

fn History.play(edit self, happening: Happening) {
  match happening {
    :alarm(recipients, is_sues) => {
      @last_id += 1
      author = if is_sues { "sue" } else { "sam" }
      expect send(author, "EMERGENCY_TO {recipients.word()} Go.").contains("OK {@last_id}")
      ends = time_now() + 12h
      @raised.push(Raised { id: @last_id, author, recipients: recipients.list(), ends })
    }
    :change => {
      @last_id += 1
      expect send("sam", "CHANGE * 2028-01-01T09:00 No. {@last_id}").contains("OK {@last_id}")
    }
    :got(device, numbers_ago) => {
      id = @last_id - numbers_ago
      was_sent = (@heard.get(device) else "").lines().has("END {id}")
      expect send(device.name, "GOT {id}").starts_with("OK") == was_sent
      if was_sent { _ = @confirmed.add((device.owner, id)) }
    }
    :new_connection(device) => @connect(device)
    :clock_is_set(count) => move_clock(at("09:00") + 5h * count - time_now())
    :restart(is_power_cut) => {
      restart(if is_power_cut { :power_cut } else { :shutdown })
      for name in ["sam", "sue"] { close(name) }
      @connect_all()
    }
  }
}

fn History.check(edit self) {
  wait(4s)  // Notices wait for a new connection's first request.
  for device in Device.all {
    @heard.get_or_insert(device, "").add("\n{listen(device.name, 10ms)}")
  }

  for who in Who.all {
    expect emergencies_in(send("new", "HELLO {token(who.name)}")) == @due(who)
    close("new")
  }

  for name in ["sam", "sue"] { _ = listen(name, 10ms) }
  for Raised { id, author, recipients, ends } in @raised {
    reports = headlines(send(author, "STATUS {id}"))
    unless_told = if time_now() < ends { "UNCONFIRMED" } else { "MISSED" }
    for who in recipients {
      kind = if @confirmed.has((who, id)) { "TOLD" } else { unless_told }
      expect reports.has("{kind} {id} {who.name}")
    }
  }
}

test "a new connection gets just the emergencies since the last that its person confirmed" (
  rounds: [(Recipients, Bool, Device, Few, Happening); 6],
) {
  with_server(() => {
    var history = History {}
    history.connect_all()
    for (recipients, is_sues, device, numbers_ago, other) in rounds {
      for happening in [Happening.alarm(recipients, is_sues), other, :got(device, numbers_ago)] {
        history.play(happening)
        history.check()
      }
    }
  })
}
