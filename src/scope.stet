// A line of a lab's scope, the budget behind it, and what was last computed for it.
import server/store
import ./budget { Outcome, StatedFreedom }
import ./names { Code, Label }
import ./number { NonZero, Positive }
import ./uncertainty { Uncertainty }

// A contribution that cites a standard takes both numbers from its current certificate.
pub type Source = stated(uncertainty: Uncertainty, freedom: StatedFreedom) | cited(Code)

pub data Contribution { name: Label, sensitivity: NonZero, source: Source }

pub Contribution is store.Row {
  version = 2

  fn upgrade(take old: ContributionV1) -> Contribution {
    source: Source = match old.source {
      :stated(uncertainty, freedom) => :stated(:standard(uncertainty), freedom)
      :cited(standard) => :cited(standard)
    }

    Contribution { name: old.name, sensitivity: old.sensitivity, source }
  }
}

type SourceV1 = stated(uncertainty: Positive, freedom: StatedFreedom) | cited(Code)
data ContributionV1 { name: Label, sensitivity: NonZero, source: SourceV1 }
pub ContributionV1 is store.Row

pub const max_contributions = 100

pub type Contributions = List<Contribution> where 1 <= it.size <= max_contributions

// `unit` is that of the claim, and of each contribution once it's multiplied by its sensitivity.
pub data Line {
  quantity: Label,
  range: Label,
  unit: Label,
  accredited: Positive,
  contributions: Contributions,
}

// The arithmetic takes rows to be uncorrelated, which two that cite one standard aren't. This isn't
// a `where`, since an older line may break it and still has to open.
pub spec fn cites_each_once(contributions: [Contribution]) -> Bool {
  every at, later in contributions {
    every earlier in contributions[..at] {
      later.source is :stated(..) or later.source != earlier.source
    }
  }
}

pub spec fn Line.cites(self, standard: Text) -> Bool {
  any contribution in @contributions { contribution.source is :cited(id) and id == standard }
}

// The standards that the budget cites, each once.
pub fn Line.cited(self) -> List<Text> {
  claim every standard: Text { result.has(standard) == @cites(standard) }

  var standards = List<Text>()
  for contribution in @contributions {
    if contribution.source is :cited(standard) { standards.push_unique(standard) }
  }

  standards
}

// Which of a standard's certificates was used.
pub data Citation { standard: Text, edition: Int }

pub data Assessment { outcome: Outcome, citations: List<Citation> }

// The standards whose certificate isn't the one behind `previous`, in byte order.
pub fn Assessment.standards_changed_since(self, previous: Assessment) -> List<Text> {
  claim names_what_changed(result, previous.citations, @citations)
  claim result.is_sorted()

  @citations.filter(used => not previous.citations.has(used)).map(used => used.standard).sorted()
}

// Whether these are just the standards of which `now` uses a certificate that `was` didn't.
pub spec fn names_what_changed(standards: [Text], was: [Citation], now: [Citation]) -> Bool {
  opaque
  every standard: Text {
    standards.has(standard) == any used in now { used.standard == standard and not was.has(used) }
  }
}
