// Moving a line to a new id, while rechecks may be under way.
//
// A recheck walks a lab's lines in order of id, so it would miss a line that moved behind it, and
// meet again one that moved ahead. Instead it goes on knowing a renamed line by its old id, which
// is the line's *place* in the walk, and is what its finding is saved under.
import ./promises
import ./state { Rename, State }

// The line takes its result along as it is, even one that awaits a recheck.
pub fn move_line(edit state: State, lab: Str, from: Str, to: Str) {
  require state.lines.has((lab, from)), not state.lines.has((lab, to))
  claim promises.moves_a_line(old state, state, (lab, from), (lab, to))
  claim promises.only_renames_a_line(old state, state)

  // The harm: a recheck that's under way never loses the line, or finds it in another's place.
  claim every place: (Text, Text, Text) {
    if place.0 == lab
        and is_under_way(state, (lab, place.1))
        and promises.is_only_place(old state, place, from) {
      promises.id_of_line(state, place) == to
    }
  }

  claim every place: (Text, Text, Text) {
    identical(state.renames.row(place), (old state).renames.row(place))
      or place.0 == lab and promises.id_of_line(old state, place) == from
  }

  line = state.lines.get((lab, from)) else panic("it's required")
  assessment = state.assessments.get((lab, from)) else panic("every line has an assessment")
  state.lines.insert((lab, to), line)
  state.assessments.insert((lab, to), assessment)
  state.lines.remove((lab, from))
  state.assessments.remove((lab, from))

  under_way = state.rechecks.all_with_key(it => it.unfinished, lab).keys()
  for done, (_, recheck) in under_way {
    invariant every key: (Text, Text, Text) {
      if key.0 == lab
          and under_way[..done].has((lab, key.1))
          and promises.is_only_place(old state, key, from) {
        promises.id_of_line(state, key) == to
      }
    }

    invariant every key: (Text, Text, Text) {
      identical(state.renames.row(key), (old state).renames.row(key))
        or key.0 == lab
          and under_way[..done].has((lab, key.1))
          and promises.id_of_line(old state, key) == from
    }

    place = place_of(state, lab, recheck, from)

    // If the place is kept for another line, this one is newer than the recheck, and needs none.
    if id_at(state, lab, recheck, place) == from {
      state.renames.put((lab, recheck, place), Rename { id: to })
    }
  }
}

// Call this as a line is removed, so that the next line with its id doesn't take its place.
pub fn forget_line(edit state: State, lab: Str, id: Str) {
  for key in state.renames.all_by(it => it.line).under((lab, id)).keys() {
    state.renames.remove(key)
  }
}

// The id that the line at this place of a recheck has now. It's none if the id of that name belongs
// to a line that has another place.
pub fn line_at(state: State, lab: Str, recheck: Str, place: Str) -> Text? {
  claim if result is some(id) { promises.is_only_place(state, (lab, recheck, place), id) }

  id = id_at(state, lab, recheck, place)
  if place_of(state, lab, recheck, id) == place { id } else { none }
}

fn id_at(state: State, lab: Str, recheck: Str, place: Str) -> Text {
  state.renames.get((lab, recheck, place))?.id else place
}

fn place_of(state: State, lab: Str, recheck: Str, id: Str) -> Text {
  ((_, _, place), _) = state.renames.find(it => it.line, (lab, id, recheck)) else return id
  place
}

spec fn is_under_way(state: State, key: (Text, Text)) -> Bool {
  promises.opened(state.rechecks.row(key)) is some(recheck) and recheck.finished_at is none
}
