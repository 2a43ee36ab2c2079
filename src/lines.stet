// The routes for the lines of a lab's scope.
import error
import format { Flat }
import json { Json }
import server/http { Request, Response, SignedIn }
import server/private_rows { Private }
import server/verbs { Verbs }
import ./access { Viewer }
import ./budget
import ./coverage
import ./forms { Form }
import ./inputs
import ./names { Code, Label }
import ./number { NonZero, Positive }
import ./numerals
import ./paging { Page, Wanted }
import ./promises
import ./renames
import ./scope { Contribution, Contributions, Line, Source }
import ./state { database, State }
import ./walk

pub fn add_routes(edit router: http.Router<Text>) {
  router.write("PUT /labs/:lab/lines/:line", save)
  router.read("GET /labs/:lab/lines/:line", show)
  router.read("GET /labs/:lab/lines", list)
  router.write("DELETE /labs/:lab/lines/:line", remove)
  router.write("POST /labs/:lab/lines/:line/rename", rename)
}

data ContributionBody is Json {
  name: Label,
  sensitivity: NonZero,
  standard: Code? = none,
  point: Code? = none,
  form: Flat<Form> = Flat(Form {}),
}

type BudgetBody = List<ContributionBody> where 1 <= it.size <= scope.max_contributions

data LineBody is Json {
  quantity: Label,
  range: Label,
  unit: Label,
  accredited_claim: Positive,
  budget: BudgetBody,
}

// An unsupported line has `missing_points`, and nulls in place of its numbers and its flag.
data ResultView {
  combined_uncertainty: Text?,
  effective_degrees_of_freedom: Text?,
  coverage_factor: Text?,
  expanded_uncertainty: Text?,
  flagged: Bool?,
  awaits_recheck: Bool,
  missing_points: List<Text>,
}

ResultView is Json { writes_null = true }

data LineView is Json { id: Text, line: LineBody, result: ResultView }

fn save(
  caller: SignedIn<Text>,
  request: Request,
  lab: Str,
  line: Code,
  body: LineBody,
) -> Response {
  database.write(request, caller, (state, tx) => {
    viewer = access.writer_for(state, tx, lab)
    new = Line {
      quantity: body.quantity,
      range: body.range,
      unit: body.unit,
      accredited: body.accredited_claim,
      contributions: contributions_of(state, body.budget),
    }

    status: u16 = if state.lines.has((lab, line)) { 200 } else { 201 }
    assess_and_put(edit state, lab, line, new)
    http.json_of(status, view(state, viewer, line))
  })
}

fn assess_and_put(edit state: State, lab: Str, id: Str, take line: Line) {
  claim promises.saves_current_results(old state, state)

  assessment = inputs.of_line(state, line).assess()
  prove inputs.is_current(assessment, state.certificates, line)
  state.assessments.put((lab, id), Private(lab, assessment))
  state.lines.put((lab, id), Private(lab, line))
}

fn contributions_of(state: State, rows: BudgetBody) -> Contributions {
  claim if succeeds { scope.cites_each_once(result) }

  var contributions = List<Contribution>()
  for at, sent in rows {
    source = source_of(at, sent)
    if source is :cited(standard, point) {
      current = state.current_certificate(standard)
        else fail bad_row(at, "standard", "standard {standard} isn't in the register")
      if current.values.at(point) is none {
        named = point else fail bad_row(at, "point", "standard {standard} has points, so name one")
        fail bad_row(at, "point", "the certificate of standard {standard} has no point {named}")
      }

      if contributions.any(earlier => earlier.source == source) {
        cited = point.map(named => "{standard}/{named}") else standard
        fail bad_row(
          at,
          "standard",
          "standard {cited} is in an earlier row too, so combine the rows",
        )
      }
    }

    contributions.push(Contribution { name: sent.name, sensitivity: sent.sensitivity, source })
  }

  contributions
}

// The only outside text in `reason` is the ids of a standard and a point, which are `Code`s.
fn bad_row(row: Int, field: Str, reason: LogLine) -> error.Error {
  error.with_field(error.bad_request(error.any_text(reason)), "budget[{row}].{field}")
}

fn source_of(row: Int, sent: ContributionBody) -> Source {
  if sent.standard is some(standard) {
    error.check(
      sent.form.value == Form {},
      "a contribution that cites a standard has no numbers of its own",
    )
    return :cited(standard, sent.point)
  }

  if sent.point is not none { fail bad_row(row, "point", "needs a standard") }
  (uncertainty, freedom) = sent.form.value.read("budget[{row}].")
  :stated(uncertainty, freedom)
}

fn show(caller: SignedIn<Text>, request: Request, lab: Str, line: Str) -> LineView {
  database.read(request, state => view(state, access.viewer_for(state, caller, lab), line))
}

fn list(caller: SignedIn<Text>, request: Request, lab: Str, wanted: Wanted) -> Page<LineView> {
  database.read(request, state => {
    viewer = access.viewer_for(state, caller, lab)
    rows = state.lines.all().under(lab)
    paging.reply(rows.page(wanted.from, wanted.limit, ((_, id), _) => view(state, viewer, id)))
  })
}

fn remove(caller: SignedIn<Text>, request: Request, lab: Str, line: Str) -> Response {
  database.write(request, caller, (state, tx) => {
    _ = error.found(access.writer_for(state, tx, lab).line(state, line))
    state.lines.remove((lab, line))
    state.assessments.remove((lab, line))
    walk.forget_line(edit state, lab, line)
    http.empty(204)
  })
}

data NewId is Json { id: Code }

// The body is read late, so that an outsider gets 404 whatever they send.
fn rename(
  caller: SignedIn<Text>,
  request: Request,
  lab: Str,
  line: Str,
  body: http.Later<NewId>,
) -> Response {
  database.write(request, caller, (state, tx) => {
    viewer = access.writer_for(state, tx, lab)
    id = body.read().id
    _ = error.found(viewer.line(state, line))
    if id != line {
      if state.lines.has((lab, id)) { fail error.conflict("that id is in use", code: "taken") }
      renames.move_line(edit state, lab, line, id)
    }

    http.json_of(200, view(state, viewer, id))
  })
}

fn view(state: State, viewer: Viewer, id: Str) -> LineView {
  claim if succeeds and promises.flags_follow_claims(state) {
    match result.result.expanded_uncertainty {
      some(expanded) => result.result.flagged is not none
        and numerals.exceeds(expanded, result.line.accredited_claim.text()) == result.result.flagged
      none => result.result.flagged is none
    }
  }

  (line, assessment) = error.found(viewer.line(state, id))
  outcome = assessment.outcome
  proof if outcome is some(found) and found.is_judged_against(line.accredited) {
    budget.flag_agrees_with_what_is_printed(found, line.accredited)
  }

  LineView {
    id,
    line: LineBody {
      quantity: line.quantity,
      range: line.range,
      unit: line.unit,
      accredited_claim: line.accredited,
      budget: line.contributions.map(body_of),
    },
    result: ResultView {
      combined_uncertainty: outcome.map(found => found.combined_text()),
      effective_degrees_of_freedom: outcome.map(found => "{found.freedom}"),
      coverage_factor: outcome.map(found => coverage.factor_text(found.factor)),
      expanded_uncertainty: outcome.map(found => found.expanded_text()),
      flagged: outcome?.is_flagged,
      awaits_recheck: assessment.citations != state.current_citations(line),
      missing_points: assessment.missing_points,
    },
  }
}

fn body_of(contribution: Contribution) -> ContributionBody {
  Contribution { name, sensitivity, source } = contribution
  match source {
    :cited(standard, point) => ContributionBody { name, sensitivity, standard, point }
    :stated(uncertainty, freedom) => ContributionBody {
      name,
      sensitivity,
      form: Flat(forms.of(uncertainty, freedom)),
    }
  }
}
