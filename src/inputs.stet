// Everything that a line's assessment depends on, taken from the line and the current certificates.
import ./budget { Term }
import ./number { Positive }
import ./scope { Assessment, Citation, Contribution, Line }
import ./state { State }

pub data Inputs { terms: List<Term>, accredited: Positive, citations: List<Citation> }

pub fn of_line(state: State, line: Line) -> Inputs {
  Inputs {
    terms: line.contributions.map(contribution => term_of(state, contribution)),
    accredited: line.accredited,
    citations: state.current_citations(line),
  }
}

fn term_of(state: State, contribution: Contribution) -> Term {
  sensitivity = contribution.sensitivity
  match contribution.source {
    :stated(uncertainty, freedom) => Term { uncertainty, sensitivity, freedom }
    :cited(standard) => {
      certificate = state.current_certificate(standard) else panic("a cited standard is registered")
      Term { uncertainty: certificate.uncertainty, sensitivity, freedom: certificate.freedom }
    }
  }
}

pub fn Inputs.assess(self) -> Assessment {
  Assessment { outcome: budget.evaluate(@terms, @accredited), citations: @citations }
}
