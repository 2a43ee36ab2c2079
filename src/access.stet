// Who may see what. Routes that are only for the accreditation body take a `Staff`, and every other
// test of the caller is here.
import error
import server/http { MaybeStaff, SignedIn }
import server/private_rows { Private, Reader }
import server/saved_state { Tx }
import ./scope { Assessment, Line }
import ./state { Recheck, State }

// The register of standards is open to every lab, and closed to a manager who has left them all.
pub fn permit_register(state: State, caller: MaybeStaff<Text>) {
  is_manager = state.managers.count_by(it => it.member, caller.caller.id) > 0
  if caller.staff is none and not is_manager { fail error.forbidden() }
}

// The right to read one lab's rows.
pub check Viewer { reader: Reader }

// Someone else's lab gets 404, as if it didn't exist.
pub fn viewer_for(state: State, caller: SignedIn<Text>, lab: Str) -> Viewer {
  claim succeeds == state.is_manager(lab, caller.id)
  claim if succeeds { result.reader.owner == lab }

  error.found(viewer_for_member(state, caller.id, lab))
}

// For a change. The store's rules are about its user, who is the route's caller.
pub fn writer_for(state: State, tx: Tx, lab: Str) -> Viewer {
  claim succeeds == state.is_manager(lab, tx.user_id)
  claim if succeeds { result.reader.owner == lab }

  error.found(viewer_for_member(state, tx.user_id, lab))
}

// For mail, which has a recipient and no caller.
pub fn viewer_for_member(state: State, member: Str, lab: Str) -> Viewer? {
  claim (result is not none) == state.is_manager(lab, member)
  claim if result is some(viewer) { viewer.reader.owner == lab }

  if state.is_manager(lab, member) { Viewer { reader: private_rows.read_as(lab) } } else { none }
}

// A recheck runs whoever manages the lab. package.stet keeps this from every module that has
// routes.
pub fn viewer_for_recheck(lab: Str) -> Viewer { Viewer { reader: private_rows.read_as(lab) } }

pub fn Viewer.lab(self) -> Str { @reader.owner }

// For a row that was found under the viewer's own lab.
pub fn Viewer.open<T: Copy>(self, stored: Private<T>) -> T {
  stored.read(@reader) else panic("a row belongs to the lab in its key")
}

pub fn Viewer.line(self, state: State, id: Str) -> (Line, Assessment)? {
  line = try state.lines.get((@lab(), id))
  assessment = state.assessments.get((@lab(), id)) else panic("every line has an assessment")
  (@open(line), @open(assessment))
}

pub fn Viewer.recheck(self, state: State, id: Str) -> Recheck? {
  @open(try state.rechecks.get((@lab(), id)))
}
