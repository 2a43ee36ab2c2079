// The arithmetic of an uncertainty budget whose shares are uncorrelated (GUM 5.1.2 and G.4).
// It's all in whole numbers and fractions, so nothing is rounded but what the rules round.
//
// A Number counts steps of 10^-40. So a sensitivity times an uncertainty counts steps of 10^-80,
// and a coverage factor can divide that by almost 10^40. A combined uncertainty counts steps of
// 10^-125, so that the least has six digits, and an expanded one counts steps of 10^-127.
import big { Integer }
import server/store
import ./coverage { Factor, Freedom }
import ./fraction { Fraction, Ratio, ratio }
import ./number { AtLeastOne, Number, Positive }
import ./numerals
import ./rounding { TwoDigits }
import ./shares { ExactShare, Share, Term, exact_shares }

const term_places = 2 * number.places
const combined_digits = 6
const combined_places = term_places + number.places + combined_digits - 1
const expanded_places = combined_places + coverage.factor_places

// One contribution's degrees of freedom, which needn't be whole. The t distribution has no factor
// for what rounds down to 0.
pub type StatedFreedom = finite(AtLeastOne) | infinite

pub StatedFreedom is Shown {
  fn text(self) -> Text {
    match self {
      :finite(degrees) => "{degrees}"
      :infinite => "infinite"
    }
  }
}

pub StatedFreedom is FromText {
  is_number = true
  misfit = "must be a number that's at least 1, or \"infinite\""

  fn read(text: Str) -> StatedFreedom? {
    if text == "infinite" { return :infinite }
    :finite(try AtLeastOne.of(try Number.read(text)))
  }
}

// Only `evaluate` and `upgrade` make one. `variance` is rounded down, and is only for showing.
pub type Outcome {
  variance: Integer,
  pub readonly freedom: Freedom,
  pub readonly factor: Factor,
  expanded: TwoDigits,
  pub readonly is_flagged: Bool,
}

pub Outcome is Equal

pub Outcome is store.Row {
  version = 2

  fn upgrade(take old: OutcomeV1) -> Outcome {
    finer = combined_places - term_places
    Outcome {
      variance: old.variance.mul(number.power_of_ten(2 * finer)),
      freedom: old.freedom,
      factor: old.factor,
      expanded: TwoDigits { digits: old.expanded.digits, exponent: old.expanded.exponent + finer },
      is_flagged: old.is_flagged,
    }
  }
}

// Its combined uncertainty counted steps of 10^-80. No budget's exponent came near this limit.
data OutcomeV1 {
  variance: Integer,
  freedom: Freedom,
  factor: Factor,
  expanded: TwoDigits,
  is_flagged: Bool,
} where expanded.exponent <= 1000

pub OutcomeV1 is store.Row

pub fn evaluate(terms: [Term], accredited: Positive) -> Outcome {
  require not terms.is_empty()
  claim result.is_right_for(terms)
  claim result.is_judged_against(accredited)

  // The harm: rounding to two digits never lets a line pass. The factor is already in hundredths.
  claim result.is_flagged
      or rounding.reaches_root(
        in_expanded_steps(accredited),
        expanded_square(terms, result.factor),
      ) by {
    rounding.more_reaches_too(
      result.expanded.value(),
      in_expanded_steps(accredited),
      expanded_square(terms, result.factor),
    )
  }

  parts = shares.of_terms(terms)
  total = combined_variance(parts)
  freedom = effective_freedom(parts, total)
  factor = coverage.factor(freedom)
  variance = total.times(fraction.whole(number.power_of_ten(2 * (combined_places - term_places))))
  square = variance.times(fraction.whole(Integer.from_int(factor * factor)))
  expanded = rounding.root_rounded_up(square)
  limit = accredited.units.mul(number.power_of_ten(expanded_places - number.places))
  is_flagged = expanded.integer().compare(limit) > 0
  Outcome { variance: variance.rounded_down(), freedom, factor, expanded, is_flagged }
}

pub fn Outcome.expanded_text(self) -> Text {
  claim numerals.spells(result, @expanded.value(), expanded_places) by {
    numerals.in_steps(result, @expanded.digits, @expanded.exponent, expanded_places)
  }

  number.with_point("{@expanded.digits}", @expanded.exponent - expanded_places)
}

// Someone who compares the two printed numbers reaches the same verdict as the flag.
pub proof fn flag_agrees_with_what_is_printed(outcome: Outcome, accredited: Positive) {
  require outcome.is_judged_against(accredited)
  claim numerals.exceeds(outcome.expanded_text(), accredited.text()) == some(outcome.is_flagged)

  // Once both count the same steps, they compare as the values that the flag used.
  numerals.in_finer_steps(
    accredited.text(),
    accredited.units.value(),
    number.places,
    expanded_places - number.places,
  )
  numerals.texts_compare_by_value(
    outcome.expanded_text(),
    accredited.text(),
    outcome.expanded.value(),
    in_expanded_steps(accredited),
    expanded_places,
  )
}

// The combined standard uncertainty's first six digits, for people who check a budget by hand.
// Nothing is computed from it.
pub fn Outcome.combined_text(self) -> Text {
  root = @variance.magnitude.sqrt().decimal()
  number.with_point(root[..combined_digits], root.size - combined_digits - combined_places)
}

fn combined_variance(parts: [Share]) -> Fraction {
  claim result.value() == total_variance(shares.values(parts))

  var total = fraction.zero()
  for at, part in parts {
    invariant total.value() == total_variance(shares.values(parts)[..at])

    total = total.plus(part.variance)
  }

  total
}

// The Welch-Satterthwaite formula, which is variance² / Σ (share's variance² / share's degrees).
fn effective_freedom(parts: [Share], variance: Fraction) -> Freedom {
  proved require variance.value() == total_variance(shares.values(parts))
  claim is_effective_freedom(result, shares.values(parts))

  if parts.all(part => part.freedom is :infinite) { return :infinite }

  var sum = fraction.zero()
  for at, part in parts {
    invariant sum.value() == spread(shares.values(parts)[..at])

    :finite(degrees) = part.freedom else continue
    sum = sum.plus(part.variance.squared().over(fraction.whole(degrees.units)))
  }

  one_degree = fraction.whole(number.power_of_ten(number.places))
  :finite(variance.squared().over(sum.times(one_degree)).rounded_down())
}

// What the claims mean. They don't use the code's constants for their powers of ten, so that a slip
// in one of those can't change both.

pub spec fn Outcome.is_right_for(self, terms: [Term]) -> Bool {
  opaque
  is_effective_freedom(@freedom, exact_shares(terms))
    and (@freedom is :infinite) == (every term in terms { term.freedom is :infinite })
    and @factor == coverage.factor(@freedom)
    and rounding.is_root_rounded_up(@expanded, expanded_square(terms, @factor))
}

pub spec fn Outcome.is_judged_against(self, accredited: Number) -> Bool {
  opaque
  @is_flagged == (@expanded.value() > in_expanded_steps(accredited))
}

spec fn total_variance(parts: [ExactShare]) -> Ratio {
  last = parts.last() else return ratio(0, 1)
  total_variance(parts[..parts.size - 1]).plus(last.variance)
}

// The expanded uncertainty's square, before rounding. Going from a term's steps of 10^-80 to steps
// of 10^-125 multiplies an uncertainty by 10^45, and so its square by 10^90.
spec fn expanded_square(terms: [Term], factor: Int) -> Ratio {
  total_variance(exact_shares(terms))
    .times(ratio(big.power(10, 90), 1))
    .times(ratio(factor * factor, 1))
}

// Going from a Number's steps of 10^-40 to steps of 10^-127 multiplies it by 10^87.
spec fn in_expanded_steps(accredited: Number) -> Int {
  accredited.units.value() * big.power(10, 87)
}

// The sum of variance² / degrees, over the shares whose degrees of freedom are finite.
spec fn spread(parts: [ExactShare]) -> Ratio {
  last = parts.last() else return ratio(0, 1)
  rest = spread(parts[..parts.size - 1])
  :finite(degrees) = last.freedom else return rest
  rest.plus(last.variance.squared().over(ratio(degrees.units.value(), 1)))
}

spec fn is_effective_freedom(freedom: Freedom, parts: [ExactShare]) -> Bool {
  all_infinite = every part in parts { part.freedom is :infinite }
  :finite(whole) = freedom else return all_infinite

  // `spread` divides by degrees in steps of 10^-40, and 10^40 turns those into whole ones.
  exact = total_variance(parts).squared().over(spread(parts).times(ratio(big.power(10, 40), 1)))
  not all_infinite and exact.rounds_down_to(whole.value())
}
