// Who may see what. Routes that are only for the accreditation body take a `Staff`, and every other
// test of the caller is here.
import error
import server/http { MaybeStaff }
import ./state { State }

// The register of standards is open to every lab, and closed to a manager who has left them all.
pub fn permit_register(state: State, viewer: MaybeStaff<Text>) {
  is_manager = state.managers.count_by(it => it.member, viewer.caller.id) > 0
  if viewer.staff is none and not is_manager { fail error.forbidden() }
}
