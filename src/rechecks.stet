// The routes that show a lab its rechecks.
import error
import json { Json }
import server/http { Request, SignedIn }
import server/verbs { Verbs }
import ./access
import ./paging { Page, Wanted }
import ./state { database, Recheck }

pub fn add_routes(edit router: http.Router<Text>) {
  router.read("GET /labs/:lab/rechecks", list)
  router.read("GET /labs/:lab/rechecks/:recheck", show)
}

data RecheckView {
  id: Text,
  standard: Text,
  certificate: Text,
  started_at: Moment,
  finished_at: Moment?,
  recomputed: Int,
  flagged: Int,
}

RecheckView is Json { writes_null = true }

fn view(id: Str, recheck: Recheck) -> RecheckView {
  Recheck { standard, certificate, started_at, finished_at, recomputed, flagged, .. } = recheck
  RecheckView { id, standard, certificate, started_at, finished_at, recomputed, flagged }
}

// The newest is first.
fn list(caller: SignedIn<Text>, request: Request, lab: Str, wanted: Wanted) -> Page<RecheckView> {
  database.read(request, state => {
    viewer = access.viewer_for(state, caller, lab)
    rows = state.rechecks.all().under(lab).reversed()
    paging.reply(
      rows.page(wanted.from, wanted.limit, ((_, id), stored) => view(id, viewer.open(stored)))
    )
  })
}

fn show(caller: SignedIn<Text>, request: Request, lab: Str, recheck: Str) -> RecheckView {
  database.read(request, state => {
    viewer = access.viewer_for(state, caller, lab)
    view(recheck, error.found(viewer.recheck(state, recheck)))
  })
}
