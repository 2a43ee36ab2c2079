// A recheck's walk through a lab's lines, which may be renamed while it's under way.
//
// The walk goes in order of id, so it would miss a line that moved behind it, and meet again one
// that moved ahead. Instead it goes on knowing a renamed line by its old id, which is the line's
// *place* in the walk, and is what its finding is saved under. Any other line's place is its id.
// The `renames` table notes the places that differ, and no other module's code uses it.
import ./promises
import ./state { PlaceKey, Recheck, RecheckKey, Rename, State }

const batch_size = 25

// Returns the next batch of places that the recheck has yet to reach. It skips no line that cites
// the standard. After a rename, a place may be empty, or have a line that doesn't cite it.
pub fn next_places(state: State, lab: Str, id: Str, recheck: Recheck) -> List<Text> {
  citing = state.lines
    .all_with_key(it => it.cites, (recheck.standard, lab))
    .after((lab, recheck.last_place))
    .limit(batch_size)
    .keys()
    .map(((_, line)) => line)
  renamed = state.renames.all()
    .under((lab, id))
    .after((lab, id, recheck.last_place))
    .limit(batch_size)
    .keys()
    .map(((_, _, place)) => place)

  var places = (citing + renamed).sorted()
  places.dedup()
  places.truncate(batch_size)
  places
}

// Returns the present id of the line at this place, or none if the place is empty. For example,
// once a has been renamed to b, place a gives b, and place b is empty.
pub fn id_at(state: State, lab: Str, recheck: Str, place: Str) -> Text? {
  claim if result is some(id) { promises.is_only_place(state, (lab, recheck, place), id) }

  id = state.renames.get((lab, recheck, place))?.id else place
  if place_of(state, lab, recheck, id) == place { id } else { none }
}

fn place_of(state: State, lab: Str, recheck: Str, id: Str) -> Text {
  ((_, _, place), _) = state.renames.find(it => it.line, (lab, id, recheck)) else return id
  place
}

// Call this as a line is renamed, so that it keeps its place in each recheck that's under way.
pub fn follow_rename(edit state: State, lab: Str, from: Str, to: Str) {
  claim identical(state, State { ..old state, renames: state.renames })
  claim every place: PlaceKey {
    (its_lab, recheck, _) = place
    if its_lab == lab
        and is_under_way(state, (lab, recheck))
        and promises.is_only_place(old state, place, from) {
      promises.id_of_line(state, place) == to
    }
  }

  claim every place: PlaceKey {
    (its_lab, _, _) = place
    identical(state.renames.row(place), (old state).renames.row(place))
      or its_lab == lab and promises.id_of_line(old state, place) == from
  }

  under_way = state.rechecks.all_with_key(it => it.unfinished, lab).keys()
  for done, (_, recheck) in under_way {
    invariant every key: PlaceKey {
      (its_lab, its_recheck, _) = key
      if its_lab == lab
          and under_way[..done].has((lab, its_recheck))
          and promises.is_only_place(old state, key, from) {
        promises.id_of_line(state, key) == to
      }
    }

    invariant every key: PlaceKey {
      (its_lab, its_recheck, _) = key
      identical(state.renames.row(key), (old state).renames.row(key))
        or its_lab == lab
          and under_way[..done].has((lab, its_recheck))
          and promises.id_of_line(old state, key) == from
    }

    place = place_of(state, lab, recheck, from)

    // If the place is kept for another line, this one is newer than the recheck, and needs none.
    kept_for = state.renames.get((lab, recheck, place))?.id
    if kept_for is none or kept_for == from {
      state.renames.put((lab, recheck, place), Rename { id: to })
    }
  }
}

// Call this as a line is removed, so that the next line with its id doesn't take its place.
pub fn forget_line(edit state: State, lab: Str, id: Str) {
  for key in state.renames.all_by(it => it.line).under((lab, id)).keys() {
    state.renames.remove(key)
  }
}

// Call this as a recheck finishes.
pub fn end(edit state: State, lab: Str, recheck: Str) {
  _ = state.renames.remove_range(:under((lab, recheck)))
}

pub spec fn is_under_way(state: State, key: RecheckKey) -> Bool {
  promises.opened(state.rechecks.row(key)) is some(recheck) and recheck.finished_at is none
}
