// What goes ahead of a backlog, when someone is slow to read it.
import server/scenarios { checkpoint, set_disk_fault, wait, write_bytes }
import ./situations { longest_plan, with_backlog, with_morning }
import ./steps { listen, publish, send, skip_to, start_work, stop }

with scenarios

// Raises an emergency, and returns what Bo reads before and after it. Ann doesn't wait for him.
fn interrupt_bo() -> (Text, Text) {
  expect send("sam", "EMERGENCY Leave now.").ends_with("OK 13")
  expect listen("ann", 10ms).starts_with("EMERGENCY 13 ")
  heard = listen("bo")
  expect heard.count("EMERGENCY 13 ") == 1
  (earlier, later) = heard.cut_text("EMERGENCY 13 ")
  (earlier, later else "")
}

test "an emergency goes ahead of notices that a slow reader has yet to be sent" {
  with_backlog(() => {
    (earlier, later) = interrupt_bo()
    expect earlier.count("NOTICE ") <= 4
    expect (earlier + later).count("NOTICE ") == 12
  })
}

test "an emergency goes ahead of reminders that a slow reader has yet to be sent" {
  with_backlog(() => {
    expect listen("bo").count("NOTICE ") == 12

    // The slow disk lets Bo stop reading before his reply begins.
    set_disk_fault(:slow(2s))
    expect send("bo", longest_plan()) == ""
    wait(10s)
    set_disk_fault(:ok)

    (earlier, later) = interrupt_bo()
    expect earlier.count("REMINDER ") <= 6
    expect (earlier + later).count("REMINDER ") == 12 and later.ends_with("END 12\nOK")
  })
}

test "no backlog holds up a notice that can't wait, or runs on into the next task" {
  with_morning(() => {
    (request, keyword) = each(("SHOW", "REMINDER "), ("DONE", "NOTICE "))
    start_work("bo", longest_plan())
    for n in 1..=12 { expect publish("bo 11:30 No. {n}") == "OK {n}" }
    if request == "SHOW" { expect send("bo", "DONE").count("NOTICE ") == 12 }
    skip_to("09:29:50")
    _ = write_bytes("bo", "{request}\n", 0s)
    wait(1s)

    // One comes just in time for Bo's warning, one is too late, and one has begun.
    expect publish("bo {each("10:00", "09:45", "09:00")} The lift stops.") == "OK 13"
    wait(15s)
    (earlier, later) = listen("bo").cut_text("NOTICE 13 ")
    expect 1 <= earlier.count(keyword) <= 6
    expect later?.count("NOTICE ") == 0

    rest = if request == "DONE" { send("bo", "DONE") } else { later else "" }
    expect earlier.count(keyword) + rest.count(keyword) == 12
  })
}

test "a reader may pause for a minute, whatever the disk does, but can't stall a shutdown" {
  with_morning(() => {
    start_work("bo", longest_plan())
    for n in 1..=12 { expect publish("bo 10:00 No. {n}") == "OK {n}" }
    skip_to("09:29:50")
    set_disk_fault(each(:ok, :slow(8s), :slow(20s)))
    _ = write_bytes("bo", "OVERRUN 11:00\n", 0s)
    wait(each(12s, 25s, 55s))
    set_disk_fault(:ok)
    if each(true, false) {
      expect listen("bo").count("\nEND ") == 12
    } else {
      since = checkpoint()
      stop(:shutdown)
      expect checkpoint().at - since.at < 10_000
    }
  })
}
