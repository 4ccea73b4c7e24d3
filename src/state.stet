// The saved data, and the rules that every change to it has to follow.
import server/saved_state
import server/store
import ./plan { Plan }
import ./refusal { Refusal }

pub type State { pub plans: store.Table<Text, Plan> = store.Table() }
pub State is store.Tables

pub const database = saved_state.Database<State>.new()

pub State is saved_state.Stored {
  fn rules(_before: State, _after: State, edit _tx: saved_state.Tx) {}
}

// Someone who hasn't sent a plan has no tasks, and has asked for no warning.
pub fn State.plan_of(self, name: Str) -> Plan { @plans.get(name) else Plan {} }

pub fn State.plan_to_edit(edit self, name: Str) -> edit Plan fails Refusal {
  edit plan = @plans.get_to_edit(name) else fail Refusal.no_task
  plan
}
