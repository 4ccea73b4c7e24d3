// Who has been sent each change, on any connection. It's noted in memory, so that a slow or full
// disk can't hold up a notice.
//
// A change may still go out while its cancellation is being saved. So its list is only saved, or
// "settled", after that, when it can no longer grow.
import tasks
import server/rules
import server/saved_state
import ./announcement { Id }
import ./pulse
import ./state { database, SentTo, State }

const time_to_settle = 1s
const settled = tasks.Notify.new()

pub shared port Sendings = Ledger { note, lists_for, forget }

pub type Ledger { sent: SentTo }

fn Ledger.note(edit self, id: Id, name: Str) { @sent.get_or_insert(id, Set()).add(name) }

fn Ledger.lists_for(self, ids: [Id]) -> SentTo { Map.of(ids, id => (id, @sent.get(id) else Set())) }

fn Ledger.forget(edit self, id: Id) { @sent.swap_remove(id) }

// An earlier run may have sent any change to any of its recipients.
pub fn load() -> Ledger {
  state = database.state()
  Ledger { sent: Map.of(state.unlisted(), id => (id, Set.of(state.recipients(id)))) }
}

// Returns the lists that are ready to be settled.
pub fn unsettled() -> SentTo { Sendings.lists_for(database.state().unsettled()) }

// Returns the saved State, as it will be once it's settled.
pub fn settled_state() -> Frozen<State> {
  var state = database.state()
  lists = unsettled()
  if not lists.is_empty() { state.edit_value(draft => draft.settle(lists)) }
  state
}

// Gives up after a short wait. Until it's settled, a crash would leave a cancellation in doubt.
pub fn wait_until_settled(id: Id) {
  _ = settled.wait_until(time_to_settle, () => not database.state().unsettled().has(id))
}

// Runs until it's canceled.
pub fn keep_settling() {
  while tasks.may_wait()
      and pulse.key.wait_until(forever, () => not database.state().unsettled().is_empty()) {
    settle(unsettled()) catch e {
      Log.line("can't save who was sent a cancelled change: {e}")
      _ = tasks.sleep(5s)
    }
  }
}

fn settle(lists: SentTo) {
  // A list stays in memory until it's on disk.
  claim before Sendings.forget(_) { saved_state.Database.change returned _ }

  database.change(rules.no_caller(), (state, _) => state.settle(lists))
  for id, _ in lists { Sendings.forget(id) }
  settled.wake_all()
}
