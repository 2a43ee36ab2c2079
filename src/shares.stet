// What a budget's rows contribute to its variance. Most rows have a share of their own. Those that
// cite points of one standard have one between them, since their errors may go together (GUM
// 5.2.2).
import ./budget { StatedFreedom }
import ./fraction { Fraction, Ratio, ratio }
import ./number { NonZero }
import ./uncertainty { Uncertainty }

// A row's numbers, whether they're the lab's own or a certificate's. If they're a point's, `set` is
// its standard.
pub data Term {
  uncertainty: Uncertainty,
  sensitivity: NonZero,
  freedom: StatedFreedom,
  set: Text? = none,
} where set is none or uncertainty is not :half_width(..)

// `variance` counts steps of 10^-160.
pub data Share { variance: Fraction, freedom: StatedFreedom }

pub fn of_terms(terms: [Term]) -> List<Share> {
  claim values(result) == exact_shares(terms)
  claim (every share in values(result) { share.freedom is :infinite })
      == (every term in terms { term.freedom is :infinite }) by {
    infinite_together(terms, terms.size)
  }

  var shares = List<Share>()
  for at, term in terms {
    // A set's share is whole as soon as its first term is reached.
    invariant values(shares) == first_shares(terms, at)

    if term.set is none {
      variance = term.scale().squared().times(term.uncertainty.variance())
      shares.push(Share { variance, freedom: term.freedom })
    } else if term.set is some(set) and not terms[..at].any(earlier => earlier.set == set) {
      shares.push(of_set(terms, set))
    }
  }

  shares
}

fn of_set(terms: [Term], set: Text) -> Share {
  claim result.variance.value() == sum_in_set(terms, set).squared()
  claim result.freedom == fewest_in_set(terms, set)

  var sum = fraction.zero(), freedom = StatedFreedom.infinite
  for at, term in terms {
    // The sum is that of the set's terms so far.
    invariant sum.value() == sum_in_set(terms[..at], set)

    // The degrees of freedom are the fewest among them.
    invariant freedom == fewest_in_set(terms[..at], set)

    if term.set != set { continue }
    sum = sum.plus(term.scale().times(term.uncertainty.quotient()))
    if term.freedom is :finite(own) {
      if freedom is :finite(fewest) and fewest.units.compare(own.units) <= 0 { continue }
      freedom = term.freedom
    }
  }

  Share { variance: sum.squared(), freedom }
}

fn Term.scale(self) -> Fraction {
  claim result.value() == unsigned(@sensitivity)

  fraction.whole(@sensitivity.units.abs())
}

// What the claims mean.

pub spec data ExactShare { variance: Ratio, freedom: StatedFreedom }

pub spec fn values(shares: [Share]) -> [ExactShare] {
  shares.map(share => ExactShare { variance: share.variance.value(), freedom: share.freedom })
}

pub spec fn exact_shares(terms: [Term]) -> [ExactShare] { first_shares(terms, terms.size) }

// The shares of the first `count` terms. A set's first term stands for all of that set.
spec fn first_shares(terms: [Term], count: Int) -> [ExactShare] {
  if count <= 0 or count > terms.size { return [] }
  (earlier, term) = (first_shares(terms, count - 1), terms[count - 1])
  set = term.set else {
    variance = unsigned(term.sensitivity).squared().times(term.uncertainty.exact_variance())
    return earlier + [ExactShare { variance, freedom: term.freedom }]
  }

  if any other in terms[..count - 1] { other.set == set } { return earlier }
  variance = sum_in_set(terms, set).squared()
  earlier + [ExactShare { variance, freedom: fewest_in_set(terms, set) }]
}

spec fn unsigned(sensitivity: NonZero) -> Ratio {
  ratio(max(sensitivity.units.value(), -sensitivity.units.value()), 1)
}

spec fn sum_in_set(terms: [Term], set: Text) -> Ratio {
  last = terms.last() else return ratio(0, 1)
  rest = sum_in_set(terms[..terms.size - 1], set)
  if last.set != set { return rest }
  rest.plus(unsigned(last.sensitivity).times(last.uncertainty.exact_quotient()))
}

spec fn fewest_in_set(terms: [Term], set: Text) -> StatedFreedom {
  claim every term in terms { term.set != set or not is_fewer(term.freedom, result) }
  claim result is :infinite or any term in terms { term.set == set and term.freedom == result }

  last = terms.last() else return :infinite
  rest = fewest_in_set(terms[..terms.size - 1], set)
  if last.set == set and is_fewer(last.freedom, rest) { last.freedom } else { rest }
}

spec fn is_fewer(freedom: StatedFreedom, other: StatedFreedom) -> Bool {
  :finite(degrees) = freedom else return false
  :finite(others) = other else return true
  degrees.units.value() < others.units.value()
}

proof fn infinite_together(terms: [Term], count: Int) {
  require 0 <= count <= terms.size
  claim if every term in terms { term.freedom is :infinite } {
    every share in first_shares(terms, count) { share.freedom is :infinite }
  }

  claim if every share in first_shares(terms, count) { share.freedom is :infinite } {
    every first in terms[..count] {
      first.freedom is :infinite and every term in terms {
        first.set is none or term.set != first.set or term.freedom is :infinite
      }
    }
  }

  if count > 0 { infinite_together(terms, count - 1) }
}
