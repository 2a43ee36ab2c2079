// The routes for laboratories and their quality managers, which the accreditation body keeps.
import error
import json { Json }
import server/http { Created, MaybeStaff, Request, Response, Staff }
import server/members
import server/password_reset
import server/verbs { Verbs }
import ./names { Label }
import ./notices
import ./paging { Page, Wanted }
import ./state { database, staff_role, Lab, Manager }

pub fn add_routes(edit router: http.Router<Text>) {
  router.write("POST /labs", register)
  router.read("GET /labs", list)
  router.write("POST /labs/:lab/managers", appoint)
  router.read("GET /labs/:lab/managers", list_managers)
  router.write("DELETE /labs/:lab/managers/:manager", dismiss)
}

data NewLab is Json { name: Label }
data LabView is Json { id: Text, name: Text }

fn register(caller: Staff<Text>, request: Request, new: NewLab) -> Response {
  database.write(request, caller, (state, tx) => {
    id = tx.new_id()
    state.labs.insert(id, Lab { name: new.name })
    Created(LabView { id, name: new.name }).respond()
  })
}

// Staff see every lab, and a manager sees their own.
fn list(caller: MaybeStaff<Text>, request: Request, wanted: Wanted) -> Page<LabView> {
  database.read(request, state => {
    if caller.staff is not none {
      labs = state.labs.all()
      return paging.reply(labs.page(wanted.from, wanted.limit, (id, lab) => LabView {
        id,
        name: lab.name,
      }))
    }

    seats = state.managers.all_with_key(it => it.member, caller.caller.id)
    paging.reply(seats.page(wanted.from, wanted.limit, ((id, _), _) => {
      lab = state.labs.get(id) else panic("labs are never removed")
      LabView { id, name: lab.name }
    }))
  })
}

data NewManager is Json { email: Text }
data ManagerView is Json { id: Text, email: Text }

// Someone who hasn't chosen a password yet is mailed a new code for it. That's their only way in
// once an invitation has expired.
fn appoint(caller: Staff<Text>, request: Request, lab: Str, new: NewManager) -> Response {
  database.write(request, caller, (state, tx) => {
    _ = error.found(state.labs.get(lab))
    member = match tx.members.by_name(new.email) {
      some(known) if not known.invited => known
      else => password_reset.invite(edit tx, new.email, members.as_staff(caller), database)
    }

    // The store's rule reads the role by id, and the prover can't tell that it's `member.role`.
    role = tx.members.get(member.id)?.role else panic("the account was just found or added")
    if role >= staff_role {
      fail error.conflict("the accreditation body's own account can't manage a lab", code: "staff")
    }

    if not state.is_manager(lab, member.id) {
      state.managers.insert((lab, member.id), Manager {})
      notices.queue_untold(edit state, edit tx, lab, member.id)
    }

    Created(ManagerView { id: member.id, email: member.name }).respond()
  })
}

fn list_managers(_: Staff<Text>, request: Request, lab: Str, wanted: Wanted) -> Page<ManagerView> {
  ids = database.read(request, state => {
    _ = error.found(state.labs.get(lab))
    state.managers.all().under(lab).page(wanted.from, wanted.limit, ((_, id), _) => id)
  })

  accounts = database.members()
  items = ids.items.map(id => {
    member = accounts.get(id) else panic("accounts are never removed")
    ManagerView { id, email: member.name }
  })

  Page { items, next: ids.next }
}

fn dismiss(caller: Staff<Text>, request: Request, lab: Str, manager: Str) -> Response {
  database.write(request, caller, (state, tx) => {
    if not state.is_manager(lab, manager) { fail error.not_found() }
    state.managers.remove((lab, manager))
    tx.withhold_stored_responses(manager)
    http.empty(204)
  })
}
