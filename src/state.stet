// The stored data, and the rules that it follows. Rows are kept in memory, and each change is
// synced to a log on disk before its response is sent.
import server/saved_state { Tx }
import server/store

// Short text that people write. It's kept to one line, so that it can't pass for more in a mail.
pub type Label = Text where is_label(it), "must be one line of 1 to 120 bytes"

fn is_label(text: Str) -> Bool {
  text.size <= 120 and not text.is_blank() and not text.chars.any(c => c.is_unsafe_to_print())
}

pub data Lab { name: Label }

// The role of the accreditation body's accounts.
pub const staff_role = 1

pub type State { pub labs: store.Table<Text, Lab> = store.Table() }
pub State is store.Tables

pub const database = saved_state.Database<State>.new()

pub State is saved_state.Stored {
  keeps_members = true

  // This runs after every change, whichever route or job made it. If a rule is broken, nothing is
  // saved.
  fn rules(before: State, after: State, edit tx: Tx) {
    // A new table won't compile until it's listed here.
    State { labs } = after

    is_staff = tx.role >= staff_role
    tx.guard_rule("only staff register labs", labs.all_changes(before.labs, (_, _, _) => is_staff))
  }
}
