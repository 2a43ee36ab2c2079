// The accreditation body's own accounts, which are added and shut out as the server starts.
import settings
import server/members
import server/rules
import ./state { database, staff_role }

// The addresses in ADMIN_EMAIL and FORMER_ADMINS.
pub data Admins { current: Text?, former: List<Text> }

pub fn from_settings() -> Admins {
  Admins {
    current: settings.text("ADMIN_EMAIL").map(address => "{address}"),
    former: settings.list("FORMER_ADMINS") else [],
  }
}

// Shutting out comes first, so that a start that's refused adds nobody either.
pub fn Admins.apply(self) {
  if not @former.is_empty() { @shut_out_former() }
  members.add_admin_from_env("ADMIN_EMAIL", "ADMIN_PASSWORD", database, role: staff_role)
}

// It's one change, so a wrong address shuts nobody out. An account keeps its name and its role,
// so that later starts still know it for one of the body's.
fn Admins.shut_out_former(self) {
  database.change(rules.no_caller(), (_, tx) => {
    tx.allow_when_full()
    for address in @former {
      account = tx.members.by_name(address) else fail never_an_admin(address)
      if account.role < staff_role { fail never_an_admin(address) }

      // Accounts are compared, since an address can be spelled in several ways.
      if @current is some(current) and tx.members.by_name(current)?.id == account.id {
        fail settings.invalid("FORMER_ADMINS", "{address} is also ADMIN_EMAIL")
      }

      if not account.disabled {
        members.disable(edit tx, account.id, members.allowed_by_app(), database)
      }
    }
  })
}

fn never_an_admin(address: Str) -> settings.Invalid {
  settings.invalid("FORMER_ADMINS", "{address} was never one of the body's accounts")
}
