// Emergency messages go out from memory, and are saved afterward, so that a slow or full disk can't
// hold one up.
import tasks
import server/rules
import server/saved_state
import ./announcement { Announcement, Id }
import ./pulse
import ./state { database }

// Beyond this many, the oldest makes room. It has been offered to everyone who was connected.
const max_unsaved = 1000

const time_to_save = 1s
const list_changed = tasks.Notify.new()

pub data Emergency { id: Id, announcement: Announcement, recipients: List<Text> }

pub shared port Emergencies = Unsaved {
  raise,
  last_raised,
  unsaved,
  find_unsaved,
  is_unsaved,
  remove_saved,
}

pub type Unsaved { list: List<Emergency> = [], last_raised_id: Id? = none }

pub fn Unsaved.new() -> Unsaved { Unsaved {} }

fn Unsaved.raise(edit self, take emergency: Emergency) {
  if @list.size >= max_unsaved { _ = @list.remove(0) }
  @last_raised_id = emergency.id
  @list.push(emergency)
  pulse.key.wake_all()
  list_changed.wake_all()
}

fn Unsaved.last_raised(self) -> Id? { @last_raised_id }

fn Unsaved.unsaved(self) -> List<Emergency> { @list }

fn Unsaved.find_unsaved(self, id: Id) -> Emergency? {
  @list.first_where(emergency => emergency.id == id)
}

fn Unsaved.is_unsaved(self, id: Id) -> Bool { @list.any(emergency => emergency.id == id) }

fn Unsaved.remove_saved(edit self, ids: [Id]) {
  @list.retain(emergency => not ids.has(emergency.id))
  list_changed.wake_all()
}

// Returns the emergencies that someone has yet to confirm, saved or not, oldest first. One that has
// only just been saved may come twice.
pub fn owed_to(name: Str) -> List<(Id, Announcement)> {
  unsaved = Emergencies.unsaved()
    .filter(emergency => emergency.recipients.any(recipient => recipient == name))
    .map(emergency => (emergency.id, emergency.announcement))
  (database.state().emergencies_owed_to(name) + unsaved).sorted_by(((id, _)) => id)
}

// Returns false if the announcement is an emergency that's still only in memory after a short wait.
pub fn wait_until_saved(id: Id) -> Bool {
  list_changed.wait_until(time_to_save, () => not Emergencies.is_unsaved(id))
}

// Runs until it's canceled, and then has one last try.
pub fn keep_saving() {
  while tasks.may_wait()
      and list_changed.wait_until(forever, () => not Emergencies.unsaved().is_empty()) {
    if try_to_save() { continue }
    if tasks.is_canceled() { return }  // Another try would only queue behind that one.
    _ = tasks.sleep(5s)
  }

  if not Emergencies.unsaved().is_empty() { _ = tasks.uncanceled(time_to_save, try_to_save) }
}

fn try_to_save() -> Bool {
  save(Emergencies.unsaved()) catch e {
    Log.line("can't save an emergency message: {e}")
    return false
  }

  true
}

fn save(emergencies: [Emergency]) {
  // An emergency stays in memory until it's on disk.
  claim before Emergencies.remove_saved(_) { saved_state.Database.change returned _ }

  database.change(rules.no_caller(), (state, _) => {
    for Emergency { id, announcement, recipients } in emergencies {
      // An earlier try that failed may still have saved it.
      if not state.has_announcement(id) { state.add(id, announcement, recipients) }
    }
  })

  Emergencies.remove_saved(emergencies.map(emergency => emergency.id))
}
