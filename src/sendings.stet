// Who has been sent each change, on any connection. It's noted in memory, so that a slow or full
// disk can't hold up a notice.
//
// A change may still go out while its cancellation is being saved. So its list is only saved, or
// "settled", after that, when it can no longer grow.
import io
import json { Json }
import settings
import tasks
import server/rules
import server/saved_state
import ./announcement { Id }
import ./pulse
import ./state { database, SentTo, State }

const time_to_settle = 1s
const settled = tasks.Notify.new()

pub shared port Sendings = Ledger { note, lists_for, forget }

pub type Ledger { sent: SentTo }

fn Ledger.note(edit self, id: Id, name: Str) { @sent.get_or_insert(id, Set()).add(name) }

fn Ledger.lists_for(self, ids: [Id]) -> SentTo { Map.of(ids, id => (id, @sent.get(id) else Set())) }

fn Ledger.forget(edit self, id: Id) { @sent.swap_remove(id) }

// ## Settling

pub fn lists_to_settle() -> SentTo {
  Sendings.lists_for(database.state().unsettled_cancellations())
}

// Returns the saved State, as it will be once it's settled.
pub fn settled_state() -> Frozen<State> {
  var state = database.state()
  lists = lists_to_settle()
  if not lists.is_empty() { state.edit_value(draft => draft.settle(lists)) }
  state
}

// Gives up after a short wait. Until it's settled, a crash would leave a cancellation in doubt.
pub fn wait_until_settled(id: Id) {
  _ = settled.wait_until(
    time_to_settle,
    () => not database.state().unsettled_cancellations().has(id),
  )
}

// Runs until it's canceled.
pub fn keep_settling() {
  while tasks.may_wait()
      and pulse.key.wait_until(
        forever,
        () => not database.state().unsettled_cancellations().is_empty(),
      ) {
    settle(lists_to_settle()) catch e {
      Log.line("can't save who was sent a cancelled change: {e}")
      _ = tasks.sleep(5s)
    }
  }
}

fn settle(lists: SentTo) {
  // A list stays in memory until it's on disk.
  claim before Sendings.forget(_) { saved_state.Database.change returned _ }

  database.change(rules.no_caller(), (state, _) => state.settle(lists))
  for id, _ in lists { Sendings.forget(id) }
  settled.wake_all()
}

// ## Restarts

// What a clean shutdown leaves for the next run, which has to remove it before it sends anything.
// It's a file of its own, since on a full disk that can be removed, and a row of the store can't.
data Handover { lists: List<(Id, List<Text>)> }

Handover is Json { is_saved = true }

pub fn handover_file() -> Path { "{settings.path("DATA") else "data"}/sent.json" }

// Without a handover, an earlier run may have sent any change to any of its recipients.
pub fn take_over(file: Path) -> Ledger {
  claim if succeeds { io.remove(file, true) returned _ }

  handover = json.decode_saved<Handover>(io.read(file)) catch e {
    if e is not io.Error(io.Error { reason: :missing, .. }) {
      Log.line("can't read who was sent each change: {e}")
    }

    Handover { lists: [] }
  }

  io.remove(file)
  state = database.state()
  known = Map.of_pairs(handover.lists)
  Ledger {
    sent: Map.of(
      state.unsettled_changes(),
      id => (id, Set.of(known.get(id) else state.recipients(id))),
    ),
  }
}

// Every connection has to have ended.
pub fn hand_over(file: Path) {
  lists =
    Sendings.lists_for(database.state().unsettled_changes()).map((id, names) => (id, names.keys()))

  // A sync could stall the shutdown, and a file that's lost or torn only leaves doubt.
  io.save(file, json.encode(Handover { lists }), durable: false) catch e {
    Log.line("can't save who was sent each change: {e}")
  }
}
