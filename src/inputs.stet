// Everything that a line's assessment depends on, taken from the line and the current certificates.
import ./budget { Outcome }
import ./number { Positive }
import ./scope { Assessment, Citation, Contribution, Line }
import ./shares { Term }
import ./state { Certificates, State }

pub data Inputs { terms: List<Term>, accredited: Positive, citations: List<Citation> }

pub fn of_line(state: State, line: Line) -> Inputs {
  claim current_terms(state.certificates, line.contributions) == some(result.terms) by {
    terms_match(state.certificates, line.contributions, result.terms)
  }

  claim result.accredited == line.accredited

  Inputs {
    terms: line.contributions.map(contribution => term_of(state, contribution)),
    accredited: line.accredited,
    citations: state.current_citations(line),
  }
}

fn term_of(state: State, contribution: Contribution) -> Term {
  claim current_term(state.certificates, contribution) == some(result)

  sensitivity = contribution.sensitivity
  match contribution.source {
    :stated(uncertainty, freedom) => Term { uncertainty, sensitivity, freedom }
    :cited(standard) => {
      certificate = state.current_certificate(standard) else panic("a cited standard is registered")
      :single(value) = certificate.values else panic("a standard keeps its kind")
      Term { uncertainty: value.uncertainty, sensitivity, freedom: value.freedom }
    }
  }
}

pub fn Inputs.assess(self) -> Assessment {
  claim @lead_to(result.outcome)
  claim result.citations == @citations

  Assessment { outcome: budget.evaluate(@terms, @accredited), citations: @citations }
}

// What the claims mean.

// Whether this is the outcome that the line has with these certificates.
pub spec fn is_current(outcome: Outcome, certificates: Certificates, line: Line) -> Bool {
  opaque

  claim if result { outcome.is_judged_against(line.accredited) }

  current_terms(certificates, line.contributions) is some(terms)
    and outcome.is_right_for(terms)
    and outcome.is_judged_against(line.accredited)
}

pub spec fn Inputs.lead_to(self, outcome: Outcome) -> Bool {
  outcome.is_right_for(@terms) and outcome.is_judged_against(@accredited)
}

// One term for each contribution, or none if a cited standard has no certificate.
spec fn current_terms(certificates: Certificates, contributions: [Contribution]) -> [Term]? {
  last = contributions.last() else return []
  others = try current_terms(certificates, contributions[..contributions.size - 1])
  others + [try current_term(certificates, last)]
}

spec fn current_term(certificates: Certificates, contribution: Contribution) -> Term? {
  sensitivity = contribution.sensitivity
  match contribution.source {
    :stated(uncertainty, freedom) => Term { uncertainty, sensitivity, freedom }
    :cited(standard) => {
      // One of the store's rules gives the newest certificate this edition.
      edition = min(certificates.count_in(:under(standard)), Int.max_value())
      certificate = try certificates.row((standard, edition))
      :single(value) = certificate.values else return none
      Term { uncertainty: value.uncertainty, sensitivity, freedom: value.freedom }
    }
  }
}

proof fn terms_match(certificates: Certificates, contributions: [Contribution], terms: [Term]) {
  require terms.size == contributions.size
  require every at, term in terms { current_term(certificates, contributions[at]) == some(term) }
  claim current_terms(certificates, contributions) == some(terms)

  if terms.size > 0 {
    terms_match(certificates, contributions[..terms.size - 1], terms[..terms.size - 1])
  }
}
