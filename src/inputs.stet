// Everything that a line's assessment depends on, taken from the line and the current certificates.
import ./budget
import ./certified { Value, Values }
import ./names { Code }
import ./number { Positive }
import ./scope { Assessment, Citation, Contribution, Line }
import ./shares { Term }
import ./state { Certificates, State }

// There are no `terms` if any points are missing.
pub data Inputs {
  terms: List<Term>?,
  missing_points: List<Text>,
  accredited: Positive,
  citations: List<Citation>,
}

pub fn of_line(state: State, line: Line) -> Inputs {
  claim if result.terms is some(terms) {
    current_terms(state.certificates, line.contributions) == some(terms)
  } by {
    if result.terms is some(terms) { terms_match(state.certificates, line.contributions, terms) }
  }

  claim names_missing_points(result.missing_points, state.certificates, line)
  claim (result.terms is none) == has_an_uncertified_row(state.certificates, line)
  claim result.accredited == line.accredited

  rows = line.contributions
  terms = terms_of(state, rows)
  var missing_points = List<Text>()
  if terms is none {
    missing_points = rows.filter_map(row => missing_point(state, row)).sorted()
    missing_points.dedup()  // An older line may cite a standard twice.
  }

  Inputs {
    terms,
    missing_points,
    accredited: line.accredited,
    citations: state.current_citations(line),
  }
}

fn missing_point(state: State, contribution: Contribution) -> Text? {
  claim (result is not none) == is_uncertified(state.certificates, contribution)
  claim if result is some(name) { is_named(contribution, name) }

  :cited(standard, point) = contribution.source else return none
  if certified_value(state, standard, point) is not none { return none }
  if point is some(id) { "{standard}/{id}" } else { standard }
}

fn terms_of(state: State, rows: [Contribution]) -> List<Term>? {
  claim (result is none) == any row in rows { is_uncertified(state.certificates, row) }
  claim if result is some(terms) {
    terms.size == rows.size
      and every at, term in terms { current_term(state.certificates, rows[at]) == some(term) }
  }

  var terms = List<Term>()
  for row in rows { terms.push(try term_of(state, row)) }
  terms
}

fn term_of(state: State, contribution: Contribution) -> Term? {
  claim result == current_term(state.certificates, contribution)

  sensitivity = contribution.sensitivity
  match contribution.source {
    :stated(uncertainty, freedom) => Term { uncertainty, sensitivity, freedom }
    :cited(standard, point) => {
      value = try certified_value(state, standard, point)
      set: Text? = if point is none { none } else { standard }
      Term { uncertainty: value.uncertainty, sensitivity, freedom: value.freedom, set }
    }
  }
}

fn certified_value(state: State, standard: Str, point: Code?) -> Value? {
  certificate = state.current_certificate(standard) else panic("a cited standard is registered")
  certificate.values.at(point)
}

pub fn Inputs.assess(self) -> Assessment {
  claim @lead_to(result)
  claim result.citations == @citations

  outcome = @terms.map(terms => budget.evaluate(terms, @accredited))
  Assessment { outcome, citations: @citations, missing_points: @missing_points }
}

// What the claims mean.

// Whether this is the assessment that the line has with these certificates.
pub spec fn is_current(assessment: Assessment, certificates: Certificates, line: Line) -> Bool {
  opaque

  claim if result and assessment.outcome is some(outcome) {
    outcome.is_judged_against(line.accredited)
  }

  claim if result {
    (assessment.outcome is none) == has_an_uncertified_row(certificates, line)
  }

  if not names_missing_points(assessment.missing_points, certificates, line) { return false }
  if has_an_uncertified_row(certificates, line) { return assessment.outcome is none }
  assessment.outcome is some(outcome)
    and current_terms(certificates, line.contributions) is some(terms)
    and outcome.is_right_for(terms)
    and outcome.is_judged_against(line.accredited)
}

pub spec fn Inputs.lead_to(self, assessment: Assessment) -> Bool {
  if assessment.missing_points != @missing_points { return false }
  terms = @terms else return assessment.outcome is none
  assessment.outcome is some(outcome)
    and outcome.is_right_for(terms)
    and outcome.is_judged_against(@accredited)
}

// Whether these name just what the line cites and the current certificates lack, each once and in
// byte order.
spec fn names_missing_points(names: [Text], certificates: Certificates, line: Line) -> Bool {
  is_ordered = every at in 1..names.size { names[at - 1] < names[at] }
  is_ordered and every name: Text {
    names.has(name)
      == any row in line.contributions { is_uncertified(certificates, row) and is_named(row, name) }
  }
}

spec fn is_named(contribution: Contribution, name: Text) -> Bool {
  match contribution.source {
    :stated(..) => false
    :cited(standard, none) => name == standard
    :cited(standard, some(point)) => name == "{standard}/{point}"
  }
}

pub spec fn has_an_uncertified_row(certificates: Certificates, line: Line) -> Bool {
  any row in line.contributions { is_uncertified(certificates, row) }
}

// Whether the current certificate gives the row no uncertainty: it lacks the row's point, or has
// points and the row names none.
spec fn is_uncertified(certificates: Certificates, contribution: Contribution) -> Bool {
  current_term(certificates, contribution) is none
}

// One term for each contribution, or none if a certificate lacks what one of them cites.
spec fn current_terms(certificates: Certificates, contributions: [Contribution]) -> [Term]? {
  last = contributions.last() else return []
  others = try current_terms(certificates, contributions[..contributions.size - 1])
  others + [try current_term(certificates, last)]
}

spec fn current_term(certificates: Certificates, contribution: Contribution) -> Term? {
  sensitivity = contribution.sensitivity
  match contribution.source {
    :stated(uncertainty, freedom) => Term { uncertainty, sensitivity, freedom }
    :cited(standard, none) => {
      :single(value) = try current_values(certificates, standard) else return none
      Term { uncertainty: value.uncertainty, sensitivity, freedom: value.freedom }
    }
    :cited(standard, some(id)) => {
      :points(points) = try current_values(certificates, standard) else return none
      value = points[try points.find_where(point => point.id == id)].value
      Term { uncertainty: value.uncertainty, sensitivity, freedom: value.freedom, set: standard }
    }
  }
}

spec fn current_values(certificates: Certificates, standard: Text) -> Values? {
  // One of the store's rules gives the newest certificate this edition.
  edition = min(certificates.count_in(:under(standard)), Int.max_value())
  certificates.row((standard, edition))?.values
}

proof fn terms_match(certificates: Certificates, contributions: [Contribution], terms: [Term]) {
  require terms.size == contributions.size
  require every at, term in terms { current_term(certificates, contributions[at]) == some(term) }
  claim current_terms(certificates, contributions) == some(terms)

  if terms.size > 0 {
    terms_match(certificates, contributions[..terms.size - 1], terms[..terms.size - 1])
  }
}
