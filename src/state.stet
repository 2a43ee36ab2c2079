// The stored data, and the rules that it follows. Rows are kept in memory, and each change is
// synced to a log on disk before its response is sent.
import time
import server/saved_state { Tx }
import server/store
import ./budget { StatedFreedom }
import ./number { Positive }

// Short text that people write. It's kept to one line, so that it can't pass for more in a mail.
pub type Label = Text where is_label(it), "must be one line of 1 to 120 bytes"

fn is_label(text: Str) -> Bool {
  text.size <= 120 and not text.is_blank() and not text.chars.any(c => c.is_unsafe_to_print())
}

// An id that people choose, and that can go in a path as it is.
pub type Code = Text
  where is_code(it),
    "must be 1 to 64 letters, digits, dots, dashes or underscores, and not begin with a dot"

fn is_code(text: Str) -> Bool {
  1 <= text.size <= 64
    and not text.starts_with(".")
    and text.bytes.all(b => b.is_letter() or b.is_digit() or b is '.' | '-' | '_')
}

pub data Lab { name: Label }

// A member's seat as a lab's quality manager. The key says all that there is to say.
pub data Manager {}
pub data ManagerIndexes { member: store.Index<Text> }

pub ManagerIndexes is store.Indexes<(Text, Text), Manager> {
  fn add_keys(edit self, key: (Text, Text), _manager: Manager) { @member.add(key.1) }
}

// The unit never changes, so that a budget's sensitivity suits each of the standard's certificates.
pub data Standard { name: Label, unit: Label }

pub data Certificate {
  number: Label,
  calibrated_on: time.Date,
  uncertainty: Positive,
  freedom: StatedFreedom,
}

pub data CertificateIndexes { number: store.Index<(Text, Text)> }

pub CertificateIndexes is store.Indexes<(Text, Int), Certificate> {
  fn add_keys(edit self, key: (Text, Int), certificate: Certificate) {
    @number.add_unique((key.0, certificate.number))
  }
}

// The role of the accreditation body's accounts.
pub const staff_role = 1

pub type State {
  pub labs: store.Table<Text, Lab> = store.Table(),

  // By lab and member.
  pub managers: store.Table<(Text, Text), Manager, store.InMemory, ManagerIndexes> = store.Table(),

  pub standards: store.Table<Text, Standard> = store.Table(),

  // By standard and edition. A standard's first certificate is edition 1.
  pub certificates: store.Table<(Text, Int), Certificate, store.InMemory, CertificateIndexes> =
    store.Table(),
}

pub State is store.Tables

pub fn State.is_manager(self, lab: Str, member: Str) -> Bool { @managers.has((lab, member)) }

// The edition of the standard's current certificate, or 0 if there's no such standard.
pub fn State.edition(self, standard: Str) -> Int { @certificates.count_under(standard) }

pub fn State.current_certificate(self, standard: Str) -> Certificate? {
  @certificates.get((standard, @edition(standard)))
}

pub const database = saved_state.Database<State>.new()

pub State is saved_state.Stored {
  keeps_members = true
  keeps_jobs = true

  // This runs after every change, whichever route or job made it. If a rule is broken, nothing is
  // saved.
  fn rules(before: State, after: State, edit tx: Tx) {
    // A new table won't compile until it's listed here.
    State { labs, managers, standards, certificates } = after

    is_staff = tx.role >= staff_role
    staff_keep_labs = labs.all_changes(before.labs, (_, _, _) => is_staff)
      and managers.all_changes(before.managers, (_, _, _) => is_staff)
    tx.guard_rule("only staff register labs and choose their managers", staff_keep_labs)

    register_grows = standards.all_changes(
      before.standards,
      (_, was, _) => is_staff and was is none,
    ) and certificates.all_changes(before.certificates, (_, was, _) => is_staff and was is none)
    tx.guard_rule("only staff add to the register, and nobody alters it", register_grows)
  }
}
