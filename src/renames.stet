// Moving a line to a new id.
import ./promises
import ./state { PlaceKey, State }
import ./walk

// The line takes its result along as it is, even one that awaits a recheck.
pub fn move_line(edit state: State, lab: Str, from: Str, to: Str) {
  require state.lines.has((lab, from)), not state.lines.has((lab, to))
  claim promises.moves_a_line(old state, state, (lab, from), (lab, to))
  claim promises.only_renames_a_line(old state, state)

  // The harm: a recheck that's under way never loses the line, or finds it in another's place.
  claim every place: PlaceKey {
    (its_lab, recheck, _) = place
    if its_lab == lab
        and walk.is_under_way(state, (lab, recheck))
        and promises.is_only_place(old state, place, from) {
      promises.id_of_line(state, place) == to
    }
  }

  claim every place: PlaceKey {
    (its_lab, _, _) = place
    identical(state.renames.row(place), (old state).renames.row(place))
      or its_lab == lab and promises.id_of_line(old state, place) == from
  }

  line = state.lines.get((lab, from)) else panic("it's required")
  assessment = state.assessments.get((lab, from)) else panic("every line has an assessment")
  state.lines.insert((lab, to), line)
  state.assessments.insert((lab, to), assessment)
  state.lines.remove((lab, from))
  state.assessments.remove((lab, from))
  walk.follow_rename(edit state, lab, from, to)
}
