// The stored data, and the rules that it follows. Rows are kept in memory, and each change is
// synced to a log on disk before its response is sent.
import server/saved_state { Tx }
import server/store

// Short text that people write. It's kept to one line, so that it can't pass for more in a mail.
pub type Label = Text where is_label(it), "must be one line of 1 to 120 bytes"

fn is_label(text: Str) -> Bool {
  text.size <= 120 and not text.is_blank() and not text.chars.any(c => c.is_unsafe_to_print())
}

pub data Lab { name: Label }

// A member's seat as a lab's quality manager. The key says all that there is to say.
pub data Manager {}
pub data ManagerIndexes { member: store.Index<Text> }

pub ManagerIndexes is store.Indexes<(Text, Text), Manager> {
  fn add_keys(edit self, key: (Text, Text), _manager: Manager) { @member.add(key.1) }
}

// The role of the accreditation body's accounts.
pub const staff_role = 1

pub type State {
  pub labs: store.Table<Text, Lab> = store.Table(),

  // By lab and member.
  pub managers: store.Table<(Text, Text), Manager, store.InMemory, ManagerIndexes> = store.Table(),
}

pub State is store.Tables

pub fn State.is_manager(self, lab: Str, member: Str) -> Bool { @managers.has((lab, member)) }

pub const database = saved_state.Database<State>.new()

pub State is saved_state.Stored {
  keeps_members = true
  keeps_jobs = true

  // This runs after every change, whichever route or job made it. If a rule is broken, nothing is
  // saved.
  fn rules(before: State, after: State, edit tx: Tx) {
    // A new table won't compile until it's listed here.
    State { labs, managers } = after

    is_staff = tx.role >= staff_role
    staff_keep_labs = labs.all_changes(before.labs, (_, _, _) => is_staff)
      and managers.all_changes(before.managers, (_, _, _) => is_staff)
    tx.guard_rule("only staff register labs and choose their managers", staff_keep_labs)
  }
}
