// Wakes the connections that are waiting, so that each can see whether it has something to send.
import tasks

pub const key = tasks.Notify.new()

// Looking at the clock every second, where each connection could sleep until its next notice, keeps
// notices on time if the clock is set or the machine is suspended.
pub fn run() {
  while tasks.sleep(1s) is :woke { key.wake_all() }
}
