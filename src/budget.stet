// The arithmetic of an uncertainty budget whose contributions are uncorrelated (GUM 5.1.2 and G.4).
// It's all in whole numbers, so nothing is rounded but what the rules round.
//
// A Number counts steps of 10^-40. So a sensitivity times an uncertainty counts steps of 10^-80,
// and that times a coverage factor counts steps of 10^-82.
import big { Integer }
import server/store
import ./coverage { Factor, Freedom }
import ./number { NonZero, Number, Positive }
import ./numerals
import ./rounding { TwoDigits }

const combined_places = 2 * number.places
const expanded_places = combined_places + coverage.factor_places

// The t distribution has no factor for what rounds down to 0 degrees of freedom.
pub type AtLeastOne = Number where it.units.compare(number.power_of_ten(number.places)) >= 0

// One contribution's degrees of freedom, which needn't be whole.
pub type StatedFreedom = finite(AtLeastOne) | infinite

pub StatedFreedom is Shown {
  fn text(self) -> Text {
    match self {
      :finite(degrees) => "{degrees}"
      :infinite => "infinite"
    }
  }
}

pub StatedFreedom is FromText {
  is_number = true
  misfit = "must be a number that's at least 1, or \"infinite\""

  fn read(text: Str) -> StatedFreedom? {
    if text == "infinite" { return :infinite }
    :finite(try AtLeastOne.of(try Number.read(text)))
  }
}

// A contribution's numbers, whether they're the lab's own or a certificate's.
pub data Term { uncertainty: Positive, sensitivity: NonZero, freedom: StatedFreedom }

// Only `evaluate` makes one.
pub type Outcome {
  variance: Integer,
  pub readonly freedom: Freedom,
  pub readonly factor: Factor,
  expanded: TwoDigits,
  pub readonly is_flagged: Bool,
}

pub Outcome is Equal
pub Outcome is store.Row

pub fn evaluate(terms: [Term], accredited: Positive) -> Outcome {
  require not terms.is_empty()
  claim result.is_right_for(terms)
  claim result.is_judged_against(accredited)

  // The harm: rounding to two digits never lets a line pass. The factor is already in hundredths.
  claim result.is_flagged
      or rounding.reaches_root(
        in_expanded_steps(accredited),
        expanded_square(terms, result.factor),
      ) by {
    rounding.more_reaches_too(
      result.expanded.value(),
      in_expanded_steps(accredited),
      expanded_square(terms, result.factor),
    )
  }

  variance = combined_variance(terms)
  freedom = effective_freedom(terms, variance)
  factor = coverage.factor(freedom)
  expanded = rounding.root_rounded_up(variance.mul_int(factor * factor))
  limit = accredited.units.mul(number.power_of_ten(expanded_places - number.places))
  Outcome { variance, freedom, factor, expanded, is_flagged: expanded.integer().compare(limit) > 0 }
}

pub fn Outcome.expanded_text(self) -> Text {
  claim numerals.spells(result, @expanded.value(), expanded_places) by {
    numerals.in_steps(result, @expanded.digits, @expanded.exponent, expanded_places)
  }

  number.with_point("{@expanded.digits}", @expanded.exponent - expanded_places)
}

// Someone who compares the two printed numbers reaches the same verdict as the flag.
pub proof fn flag_agrees_with_what_is_printed(outcome: Outcome, accredited: Positive) {
  require outcome.is_judged_against(accredited)
  claim numerals.exceeds(outcome.expanded_text(), accredited.text()) == some(outcome.is_flagged)

  // Once both count the same steps, they compare as the values that the flag used.
  numerals.in_finer_steps(
    accredited.text(),
    accredited.units.value(),
    number.places,
    expanded_places - number.places,
  )
  numerals.texts_compare_by_value(
    outcome.expanded_text(),
    accredited.text(),
    outcome.expanded.value(),
    in_expanded_steps(accredited),
    expanded_places,
  )
}

// The combined standard uncertainty's first six digits, for people who check a budget by hand.
// Nothing is computed from it.
pub fn Outcome.combined_text(self) -> Text {
  shown = 6
  root = @variance.mul(number.power_of_ten(2 * shown)).magnitude.sqrt().decimal()
  number.with_point(root[..shown], root.size - 2 * shown - combined_places)
}

fn Term.variance(self) -> Integer {
  claim result.value() == variance_of(self)
  claim result.value() > 0

  scaled = @sensitivity.units.mul(@uncertainty.units)
  scaled.mul(scaled)
}

fn combined_variance(terms: [Term]) -> Integer {
  claim result.value() == total_variance(terms)

  var total = Integer.from_int(0)
  for term in terms { total = total.add(term.variance()) }

  total
}

// The Welch-Satterthwaite formula, which is variance² / Σ (term's variance² / term's degrees).
fn effective_freedom(terms: [Term], variance: Integer) -> Freedom {
  proved require variance.value() == total_variance(terms)
  claim is_effective_freedom(result, terms)

  if terms.all(term => term.freedom is :infinite) { return :infinite }

  var numerator = Integer.from_int(0), denominator = Integer.from_int(1)
  for at, term in terms {
    invariant numerator.value() == spread(terms[..at]).numerator
    invariant denominator.value() == spread(terms[..at]).denominator

    :finite(degrees) = term.freedom else continue
    own = term.variance()
    numerator = numerator.mul(degrees.units).add(own.mul(own).mul(denominator))
    denominator = denominator.mul(degrees.units)
  }

  dividend = variance.mul(variance).mul(denominator)
  divisor = numerator.mul(number.power_of_ten(number.places))
  division = dividend.div_rem_floor(divisor) else panic("no term is zero, and one is finite")
  :finite(division.quotient)
}

// What the claims mean.

pub spec fn Outcome.is_right_for(self, terms: [Term]) -> Bool {
  opaque
  is_effective_freedom(@freedom, terms)
    and @factor == coverage.factor(@freedom)
    and rounding.is_root_rounded_up(@expanded, expanded_square(terms, @factor))
}

pub spec fn Outcome.is_judged_against(self, accredited: Number) -> Bool {
  opaque
  @is_flagged == (@expanded.value() > in_expanded_steps(accredited))
}

spec fn variance_of(term: Term) -> Int {
  scaled = term.sensitivity.units.value() * term.uncertainty.units.value()
  scaled * scaled
}

spec fn total_variance(terms: [Term]) -> Int { terms.sum(term => variance_of(term)) }

spec fn expanded_square(terms: [Term], factor: Int) -> Int {
  factor * factor * total_variance(terms)
}

spec fn in_expanded_steps(accredited: Number) -> Int {
  accredited.units.value() * big.power(10, 42)
}

spec data Fraction { numerator: Int, denominator: Int }

// The sum of variance² / degrees, over the terms whose degrees of freedom are finite.
spec fn spread(terms: [Term]) -> Fraction {
  claim result.numerator >= 0 and result.denominator > 0

  last = terms.last() else return Fraction { numerator: 0, denominator: 1 }
  rest = spread(terms[..terms.size - 1])
  :finite(degrees) = last.freedom else return rest
  Fraction {
    numerator: rest.numerator * degrees.units.value()
      + variance_of(last) * variance_of(last) * rest.denominator,
    denominator: rest.denominator * degrees.units.value(),
  }
}

spec fn is_effective_freedom(freedom: Freedom, terms: [Term]) -> Bool {
  all_infinite = every term in terms { term.freedom is :infinite }
  :finite(whole) = freedom else return all_infinite

  // The formula's exact value is above / below.
  above = total_variance(terms) * total_variance(terms) * spread(terms).denominator
  below = spread(terms).numerator * big.power(10, 40)
  not all_infinite and whole.value() * below <= above < (whole.value() + 1) * below
}
