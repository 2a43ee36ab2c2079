// The routes for the lines of a lab's scope.
import error
import format { Flat }
import json { Json }
import server/http { Request, Response, SignedIn }
import server/private_rows { Private }
import server/verbs { Verbs }
import ./access { Viewer }
import ./budget
import ./coverage
import ./forms { Form }
import ./inputs
import ./names { Code, Label }
import ./number { NonZero, Positive }
import ./numerals
import ./paging { Page, Wanted }
import ./promises
import ./scope { Contribution, Contributions, Line, Source }
import ./state { database, State }

pub fn add_routes(edit router: http.Router<Text>) {
  router.write("PUT /labs/:lab/lines/:line", save)
  router.read("GET /labs/:lab/lines/:line", show)
  router.read("GET /labs/:lab/lines", list)
  router.write("DELETE /labs/:lab/lines/:line", remove)
}

data ContributionBody is Json {
  name: Label,
  sensitivity: NonZero,
  standard: Code? = none,
  form: Flat<Form> = Flat(Form {}),
}

type BudgetBody = List<ContributionBody> where 1 <= it.size <= scope.max_contributions

data LineBody is Json {
  quantity: Label,
  range: Label,
  unit: Label,
  accredited_claim: Positive,
  budget: BudgetBody,
}

data ResultView is Json {
  combined_uncertainty: Text,
  effective_degrees_of_freedom: Text,
  coverage_factor: Text,
  expanded_uncertainty: Text,
  flagged: Bool,
  awaits_recheck: Bool,
}

data LineView is Json { id: Text, line: LineBody, result: ResultView }

fn save(
  caller: SignedIn<Text>,
  request: Request,
  lab: Str,
  line: Code,
  body: LineBody,
) -> Response {
  database.write(request, caller, (state, tx) => {
    viewer = access.writer_for(state, tx, lab)
    new = Line {
      quantity: body.quantity,
      range: body.range,
      unit: body.unit,
      accredited: body.accredited_claim,
      contributions: contributions_of(state, body.budget),
    }

    status: u16 = if state.lines.has((lab, line)) { 200 } else { 201 }
    assessment = inputs.of_line(state, new).assess()
    state.assessments.put((lab, line), Private(lab, assessment))
    state.lines.put((lab, line), Private(lab, new))
    http.json_of(status, view(state, viewer, line))
  })
}

fn contributions_of(state: State, rows: BudgetBody) -> Contributions {
  claim if succeeds { scope.cites_each_once(result) }

  var contributions = List<Contribution>()
  for at, sent in rows {
    source = source_of(at, sent)
    if source is :cited(standard) {
      current = state.current_certificate(standard)
        else fail bad_row(at, "standard", "standard {standard} isn't in the register")
      if current.values.has_points() {
        fail bad_row(at, "point", "standard {standard} has points, so name one")
      }

      if contributions.any(earlier => earlier.source == source) {
        fail bad_row(
          at,
          "standard",
          "standard {standard} is in an earlier row too, so combine the rows",
        )
      }
    }

    contributions.push(Contribution { name: sent.name, sensitivity: sent.sensitivity, source })
  }

  contributions
}

// The only outside text in `reason` is a standard's id, which is a `Code`.
fn bad_row(row: Int, field: Str, reason: LogLine) -> error.Error {
  error.with_field(error.bad_request(error.any_text(reason)), "budget[{row}].{field}")
}

fn source_of(row: Int, sent: ContributionBody) -> Source {
  if sent.standard is some(standard) {
    error.check(
      sent.form.value == Form {},
      "a contribution that cites a standard has no numbers of its own",
    )
    return :cited(standard)
  }

  (uncertainty, freedom) = sent.form.value.read("budget[{row}].")
  :stated(uncertainty, freedom)
}

fn show(caller: SignedIn<Text>, request: Request, lab: Str, line: Str) -> LineView {
  database.read(request, state => view(state, access.viewer_for(state, caller, lab), line))
}

fn list(caller: SignedIn<Text>, request: Request, lab: Str, wanted: Wanted) -> Page<LineView> {
  database.read(request, state => {
    viewer = access.viewer_for(state, caller, lab)
    rows = state.lines.all().under(lab)
    paging.reply(rows.page(wanted.from, wanted.limit, ((_, id), _) => view(state, viewer, id)))
  })
}

fn remove(caller: SignedIn<Text>, request: Request, lab: Str, line: Str) -> Response {
  database.write(request, caller, (state, tx) => {
    _ = error.found(access.writer_for(state, tx, lab).line(state, line))
    state.lines.remove((lab, line))
    state.assessments.remove((lab, line))
    http.empty(204)
  })
}

fn view(state: State, viewer: Viewer, id: Str) -> LineView {
  claim if succeeds and promises.flags_follow_claims(state) {
    numerals.exceeds(result.result.expanded_uncertainty, result.line.accredited_claim.text())
      == some(result.result.flagged)
  }

  (line, assessment) = error.found(viewer.line(state, id))
  outcome = assessment.outcome
  proof if outcome.is_judged_against(line.accredited) {
    budget.flag_agrees_with_what_is_printed(outcome, line.accredited)
  }

  LineView {
    id,
    line: LineBody {
      quantity: line.quantity,
      range: line.range,
      unit: line.unit,
      accredited_claim: line.accredited,
      budget: line.contributions.map(body_of),
    },
    result: ResultView {
      combined_uncertainty: outcome.combined_text(),
      effective_degrees_of_freedom: "{outcome.freedom}",
      coverage_factor: coverage.factor_text(outcome.factor),
      expanded_uncertainty: outcome.expanded_text(),
      flagged: outcome.is_flagged,
      awaits_recheck: assessment.citations != state.current_citations(line),
    },
  }
}

fn body_of(contribution: Contribution) -> ContributionBody {
  Contribution { name, sensitivity, source } = contribution
  match source {
    :cited(standard) => ContributionBody { name, sensitivity, standard }
    :stated(uncertainty, freedom) => ContributionBody {
      name,
      sensitivity,
      form: Flat(forms.of(uncertainty, freedom)),
    }
  }
}
