// A line of a lab's scope, the budget behind it, and what was last computed for it.
import server/store
import ./budget { Outcome, StatedFreedom }
import ./names { Code, Label }
import ./number { NonZero, Positive }
import ./uncertainty { Uncertainty }

// A contribution that cites a standard takes both numbers from its current certificate. It names a
// point exactly if the certificate had points when the line was saved.
pub type Source =
  | stated(uncertainty: Uncertainty, freedom: StatedFreedom)
  | cited(standard: Code, point: Code?)

pub data Contribution { name: Label, sensitivity: NonZero, source: Source }

pub Contribution is store.Row {
  version = 2

  fn upgrade(take old: ContributionV1) -> Contribution {
    source: Source = match old.source {
      :stated(uncertainty, freedom) => :stated(:standard(uncertainty), freedom)
      :cited(standard) => :cited(standard, none)
    }

    Contribution { name: old.name, sensitivity: old.sensitivity, source }
  }
}

type SourceV1 = stated(uncertainty: Positive, freedom: StatedFreedom) | cited(Code)
data ContributionV1 { name: Label, sensitivity: NonZero, source: SourceV1 }
pub ContributionV1 is store.Row

pub const max_contributions = 100

pub type Contributions = List<Contribution> where 1 <= it.size <= max_contributions

// `unit` is that of the claim, and of each contribution once it's multiplied by its sensitivity.
pub data Line {
  quantity: Label,
  range: Label,
  unit: Label,
  accredited: Positive,
  contributions: Contributions,
}

// Two rows that cite one standard, at the same point if it has any, have the same error. This isn't
// a `where`, since an older line may break it and still has to open.
pub spec fn cites_each_once(contributions: [Contribution]) -> Bool {
  every at, later in contributions {
    every earlier in contributions[..at] {
      later.source is :stated(..) or later.source != earlier.source
    }
  }
}

pub spec fn Line.cites(self, standard: Text) -> Bool {
  any contribution in @contributions { contribution.source is :cited(id, _) and id == standard }
}

// The standards that the budget cites, each once.
pub fn Line.cited(self) -> List<Text> {
  claim every standard: Text { result.has(standard) == @cites(standard) }

  var standards = List<Text>()
  for contribution in @contributions {
    if contribution.source is :cited(standard, _) { standards.push_unique(standard) }
  }

  standards
}

// Which of a standard's certificates was used.
pub data Citation { standard: Text, edition: Int }

// A line is unsupported, and has no outcome, if a certificate gives one of its rows no uncertainty.
// `missing_points` are in byte order, and as in "cal/100V", or "cal" for a row that names no point.
pub data Assessment {
  outcome: Outcome?,
  citations: List<Citation>,
  missing_points: List<Text> = [],
}

// The standards whose certificate isn't the one behind `previous`, in byte order.
pub fn Assessment.standards_changed_since(self, previous: Assessment) -> List<Text> {
  claim names_what_changed(result, previous.citations, @citations)
  claim result.is_sorted()

  @citations.filter(used => not previous.citations.has(used)).map(used => used.standard).sorted()
}

// Whether these are just the standards of which `now` uses a certificate that `was` didn't.
pub spec fn names_what_changed(standards: [Text], was: [Citation], now: [Citation]) -> Bool {
  opaque
  every standard: Text {
    standards.has(standard) == any used in now { used.standard == standard and not was.has(used) }
  }
}
