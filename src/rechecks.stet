// The routes that show a lab its rechecks.
import csv
import error
import json { Json }
import server/http { Request, Response, SignedIn }
import server/sheets
import server/verbs { Verbs }
import ./access
import ./budget
import ./coverage
import ./numerals
import ./paging { Page, Wanted }
import ./state { database, Finding, Recheck }

pub fn add_routes(edit router: http.Router<Text>) {
  router.read("GET /labs/:lab/rechecks", list)
  router.read("GET /labs/:lab/rechecks/:recheck", show)

  // If every line lacks 100 points with the longest ids, the file can be 200 MB, and is copied.
  router.with(http.Options { memory: 1 << 30 }, group => {
    group.read("GET /labs/:lab/rechecks/:recheck/lines.csv", download)
  })
}

data RecheckView {
  id: Text,
  standard: Text,
  certificate: Text,
  started_at: Moment,
  finished_at: Moment?,
  recomputed: Int,
  flagged: Int,
  unsupported: Int,
}

RecheckView is Json { writes_null = true }

fn view(id: Str, recheck: Recheck) -> RecheckView {
  Recheck { standard, certificate, started_at, finished_at, recomputed, flagged, unsupported, .. } =
    recheck
  RecheckView {
    id,
    standard,
    certificate,
    started_at,
    finished_at,
    recomputed,
    flagged,
    unsupported,
  }
}

// The newest is first.
fn list(caller: SignedIn<Text>, request: Request, lab: Str, wanted: Wanted) -> Page<RecheckView> {
  database.read(request, state => {
    viewer = access.viewer_for(state, caller, lab)
    rows = state.rechecks.all().under(lab).reversed()
    paging.reply(
      rows.page(wanted.from, wanted.limit, ((_, id), stored) => view(id, viewer.open(stored)))
    )
  })
}

fn show(caller: SignedIn<Text>, request: Request, lab: Str, recheck: Str) -> RecheckView {
  database.read(request, state => {
    viewer = access.viewer_for(state, caller, lab)
    view(recheck, error.found(viewer.recheck(state, recheck)))
  })
}

// An unfinished recheck is refused, since its file would pass for the whole of it.
fn download(caller: SignedIn<Text>, request: Request, lab: Str, recheck: Str) -> Response {
  database.read(request, state => {
    viewer = access.viewer_for(state, caller, lab)
    if error.found(viewer.recheck(state, recheck)).finished_at is none {
      fail error.conflict("the recheck is still running", code: "unfinished")
    }

    var sheet = csv.Writer.for_people(',', Column.all.map(column => column.format))
    sheet.write_row(Column.all.map(column => "{column.name}"))
    for row in state.findings.all().under((lab, recheck)) {
      (_, _, line) = row.key()
      finding = viewer.open(row.value())
      sheet.write_row(Column.all.map(column => cell(column, line, finding)))
    }

    sheets.download("recheck-{recheck}.csv", sheet)
  })
}

table Column                    | format: csv.ColumnFormat {
  line                          | :words
  quantity                      | :words
  range                         | :words
  unit                          | :words
  certificate                   | :words
  combined_uncertainty          | :general
  effective_degrees_of_freedom  | :general
  coverage_factor               | :general
  expanded_uncertainty          | :general
  accredited_claim              | :general
  flagged                       | :general
  previous_expanded_uncertainty | :general
  previously_flagged            | :general
  changed_standards             | :words
  missing_points                | :words
}

// An unsupported line's result has empty cells.
fn cell(column: Column, line: Str, finding: Finding) -> Text {
  Finding { previous, outcome, .. } = finding
  match column {
    :line => line
    :quantity => finding.quantity
    :range => finding.range
    :unit => finding.unit
    :certificate => finding.certificate
    :combined_uncertainty => outcome.map(now => now.combined_text()) else ""
    :effective_degrees_of_freedom => outcome.map(now => "{now.freedom}") else ""
    :coverage_factor => outcome.map(now => coverage.factor_text(now.factor)) else ""
    :expanded_uncertainty => outcome.map(now => now.expanded_text()) else ""
    :accredited_claim => "{finding.accredited}"
    :flagged => outcome.map(now => "{now.is_flagged}") else ""
    :previous_expanded_uncertainty => previous.map(was => was.expanded_text()) else ""
    :previously_flagged => previous.map(was => "{was.is_flagged}") else ""
    :changed_standards => finding.changed_standards.join(" ")
    :missing_points => finding.missing_points.join(" ")
  }
}

// `promises.flags_follow_claims` says that every saved finding meets the `require`.
pub proof fn a_row_is_flagged_as_its_numbers_say(line: Str, finding: Finding) {
  require if finding.outcome is some(outcome) { outcome.is_judged_against(finding.accredited) }
  claim if cell(:expanded_uncertainty, line, finding) returns expanded
      and cell(:accredited_claim, line, finding) returns accredited
      and cell(:flagged, line, finding) returns flagged {
    if finding.outcome is none {
      expanded == "" and flagged == ""
    } else {
      flagged != "" and numerals.exceeds(expanded, accredited) == some(flagged == "true")
    }
  }

  if finding.outcome is some(outcome) {
    budget.flag_agrees_with_what_is_printed(outcome, finding.accredited)
  }
}
