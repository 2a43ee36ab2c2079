import ./fixtures { amount }
import ./uncertainty { Distribution }

fn term(uncertainty: Str, sensitivity: Str, freedom: Str) -> Term {
  Term {
    uncertainty: :standard(amount(uncertainty)),
    sensitivity: amount(sensitivity),
    freedom: StatedFreedom.read(freedom) else panic("those are degrees of freedom"),
  }
}

fn summary(terms: [Term]) -> Text {
  outcome = evaluate(terms, amount("1"))
  factor = coverage.factor_text(outcome.factor)
  "{outcome.combined_text()} {outcome.freedom} {factor} {outcome.expanded_text()}"
}

// The GUM gives 32 nm, and 16.7 degrees of freedom that it rounds down to 16.
test "the end gauge of the GUM's example H.1" {
  terms = [
    term("25", "1", "18"),
    term("9.7", "1", "25.6"),
    term("0.58e-6", "5e6", "50"),
    term("0.029", "-575", "2"),
  ]

  expect summary(terms) == "31.7104 16 2.17 69"
}

test "degrees of freedom that are exactly whole aren't rounded to the one below" {
  same = term(each("0.1", "0.7", "3e-9"), "1", "3")
  expect "{evaluate([same, same, same], amount("1")).freedom}" == "9"
}

test "degrees of freedom just short of a whole number are rounded down" {
  expect summary([term("1", "1", "1.{"9".repeat(40)}")]) == "1.00000 1 13.97 14"
}

test "one finite contribution, however small, makes the degrees of freedom finite" {
  large = term("1e39", "1e39", "infinite")
  expect evaluate([large, large], amount("1")).freedom is :infinite
  expect evaluate([large, term("1e-40", "1e-40", "1")], amount("1")).freedom is :finite(_)
}

test "a line that equals its claim isn't flagged, and a hair more is" {
  exact = [term("0.05", "3", "infinite")]
  expect summary(exact) == "0.150000 infinite 2.00 0.30"
  expect not evaluate(exact, amount("0.3")).is_flagged
  expect evaluate([exact[0], term("1e-40", "1", "infinite")], amount("0.3")).is_flagged
}

test "it's the rounded uncertainty that's compared with the claim" {
  expect evaluate([term("0.0605", "1", "infinite")], amount("0.125")).is_flagged
}

test "the smallest budget has two digits too" {
  expanded = evaluate([term("1e-40", "1e-40", "infinite")], amount("1")).expanded_text()
  expect expanded == "0.{"0".repeat(79)}20"
}

fn expanded(printed: Str, factor: Str, sensitivity: Str = "1", freedom: Str = "infinite") -> Term {
  Term {
    ..term("1", sensitivity, freedom),
    uncertainty: :expanded(amount(printed), amount(factor)),
  }
}

fn half_width(printed: Str, distribution: Distribution, freedom: Str = "infinite") -> Term {
  Term { ..term("1", "1", freedom), uncertainty: :half_width(amount(printed), distribution) }
}

test "an expanded uncertainty is divided by its coverage factor, and isn't rounded" {
  expect summary([expanded("4.5", "2.13", freedom: "20")]) == "2.11267 20 2.13 4.5"
  expect summary([term("2.113", "1", "20")]) == "2.11300 20 2.13 4.6"
  expect summary(List.filled(9, expanded("1", "3"))) == "1.00000 infinite 2.00 2.0"
}

test "a half-width is divided by its distribution's root, and isn't rounded" {
  (distribution, count) =
    each<(Distribution, Int)>((:rectangular, 3), (:triangular, 6), (:u_shaped, 2))
  terms = List.filled(count, half_width("1", distribution, "1"))
  expect evaluate(terms, amount("1")) == evaluate([term("1", "1", "{count}")], amount("1"))
}

test "the smallest quotient has all its digits, and can still flag a line" {
  least = expanded("1e-40", "{"9".repeat(40)}.{"9".repeat(40)}", sensitivity: "1e-40")
  zeros = "0".repeat(119)
  expect summary([least]) == "0.{zeros}100000 infinite 2.00 0.{zeros}21"
  expect evaluate([term("1", "1", "infinite"), least], amount("2")).is_flagged
}

fn in_set(set: Str, take point: Term) -> Term { Term { ..point, set } }

// The set contributes 1 + 2, and 25² / (3⁴ / 10) is 77.2.
test "points of one standard add up without their signs, with the fewest degrees of freedom" {
  first = in_set("weights", term("1", "1", "10"))
  second = in_set("weights", expanded("6", "3", "-1", each("infinite", "10.5")))
  own = term("4", "1", "infinite")
  expect summary(each([first, own, second], [second, first, own])) == "5.00000 77 2.03 11"
}

test "points of different standards are independent" {
  (one, two) = (term("1", "1", "infinite"), term("2", "1", "infinite"))
  terms = [in_set("a", one), in_set("b", two), in_set("a", two), in_set("b", two)]
  expect summary(terms) == "5.00000 infinite 2.00 10"
}

// A recheck may compute a line again from the same certificates, and then mustn't change it.
test "an outcome that an older build saved becomes the one that's computed now" {
  saved = OutcomeV1 {
    variance: number.power_of_ten(160).mul_int(2),
    freedom: :finite(Integer.from_int(12)),
    factor: 223,
    expanded: TwoDigits { digits: 32, exponent: 81 },
    is_flagged: true,
  }

  expect Outcome.upgrade(saved)
    == evaluate([term("1", "1", "infinite"), term("1", "-1", "3")], amount("3"))
}

expect StatedFreedom.read("0.99") is none

type Small = Int where 1 <= it <= 999
data Drawn { thousandths: Small, tenths: Small, is_negative: Bool, degrees: Small? }

test "it agrees with the textbook's formulas in floats" (first: Drawn, others: List<Drawn>) {
  var terms = List<Term>(), variance = 0.0, shares = 0.0
  for drawn in [first] + others {
    sign = if drawn.is_negative { "-" } else { "" }
    freedom = drawn.degrees.map(degrees => "{degrees}") else "infinite"
    terms.push(term("{drawn.thousandths}e-3", "{sign}{drawn.tenths}e-1", freedom))
    scaled = F64(drawn.thousandths) / 1000.0 * F64(drawn.tenths) / 10.0
    variance += scaled.powi(2)
    if drawn.degrees is some(degrees) { shares += scaled.powi(4) / F64(degrees) }
  }

  // The floats are the inexact side.
  (under, over) = (1.0 - 1e-12, 1.0 + 1e-12)
  outcome = evaluate(terms, amount("1"))
  match outcome.freedom {
    :infinite => expect shares == 0.0
    :finite(degrees) => {
      whole = degrees.to_float() else panic("it's small enough")
      expect whole * under <= variance.powi(2) / shares < (whole + 1.0) * over
    }
  }

  exact = F64(outcome.factor) / 100.0 * variance.sqrt()
  shown = outcome.expanded_text().to_float() else panic("it's a number")
  expect exact * under <= shown < exact * 1.1 * over
  expect outcome.is_flagged == (shown > 1.0)
}

test "a printed form gives just the outcome of its standard uncertainty" (
  rows: List<(Drawn, Small)>,
  accredited: Small,
) {
  var plain = [term("1", "1", "3")] + List<Term>(), printed = copy plain
  for (drawn, hundredths) in rows {
    (sensitivity, factor) = ("{drawn.tenths}e-1", 99 + hundredths)
    freedom = drawn.degrees.map(degrees => "{degrees}") else "infinite"
    plain.push(term("{drawn.thousandths}e-3", sensitivity, freedom))
    printed.push(expanded("{drawn.thousandths * factor}e-5", "{factor}e-2", sensitivity, freedom))
  }

  expect evaluate(printed, amount("{accredited}")) == evaluate(plain, amount("{accredited}"))
}

type SetName = a | b

test "a set's points give just the outcome of one row with their sum" (
  rows: List<(Drawn, SetName?)>,
) {
  var apart = [term("1", "1", "infinite")] + List<Term>(), merged = copy apart
  for (drawn, set) in rows {
    sign = if drawn.is_negative { "-" } else { "" }
    freedom = drawn.degrees.map(degrees => "{degrees}") else "infinite"
    row = term("{drawn.thousandths}e-3", "{sign}{drawn.tenths}e-1", freedom)
    if set is some(named) {
      apart.push(in_set(named.name, row))
    } else {
      apart.push(row)
      merged.push(row)
    }
  }

  for set in SetName.all {
    points = rows.filter(row => row.1 == set).map(row => row.0)
    if points.is_empty() { continue }
    sum = points.sum(point => point.thousandths * point.tenths)
    fewest = points.filter_map(point => point.degrees).min()
    merged.push(term("{sum}e-4", "1", fewest.map(degrees => "{degrees}") else "infinite"))
  }

  expect evaluate(apart, amount("1")) == evaluate(merged, amount("1"))
}
