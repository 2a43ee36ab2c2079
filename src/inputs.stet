// Everything that a line's assessment depends on, taken from the line and the current certificates.
import ./budget { Term }
import ./number { Positive }
import ./scope { Assessment, Citation, Contribution, Line }
import ./state { State }

pub data Inputs { terms: List<Term>, accredited: Positive, citations: List<Citation> }

pub fn of_line(state: State, line: Line) -> Inputs {
  claim result.are_current(state, line)

  Inputs {
    terms: line.contributions.map(contribution => term_of(state, contribution)),
    accredited: line.accredited,
    citations: state.current_citations(line),
  }
}

fn term_of(state: State, contribution: Contribution) -> Term {
  claim is_current_term(result, state, contribution)

  sensitivity = contribution.sensitivity
  match contribution.source {
    :stated(uncertainty, freedom) => Term { uncertainty, sensitivity, freedom }
    :cited(standard) => {
      certificate = state.current_certificate(standard) else panic("a cited standard is registered")
      Term { uncertainty: certificate.uncertainty, sensitivity, freedom: certificate.freedom }
    }
  }
}

pub fn Inputs.assess(self) -> Assessment {
  claim result.outcome == budget.evaluate(@terms, @accredited)
  claim result.citations == @citations

  Assessment { outcome: budget.evaluate(@terms, @accredited), citations: @citations }
}

// What the claims mean.

// Whether these are the line's own claim and its contributions, each once, as they stand now.
pub spec fn Inputs.are_current(self, state: State, line: Line) -> Bool {
  @accredited == line.accredited
    and @terms.size == line.contributions.size
    and every at, term in @terms { is_current_term(term, state, line.contributions[at]) }
}

spec fn is_current_term(term: Term, state: State, contribution: Contribution) -> Bool {
  term.sensitivity == contribution.sensitivity and match contribution.source {
    :stated(uncertainty, freedom) => term.uncertainty == uncertainty and term.freedom == freedom
    :cited(standard) => {
      state.newest_certificate(standard) is some(certificate)
        and term.uncertainty == certificate.uncertainty
        and term.freedom == certificate.freedom
    }
  }
}
