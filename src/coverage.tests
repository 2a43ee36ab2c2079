import math { pi }

fn factor_of(degrees: Int) -> Factor { factor(:finite(Integer.from_int(degrees))) }

// The probability that Student's t is within ±t (Abramowitz and Stegun, 26.7.3 and 26.7.4).
fn probability_within(t: F64, degrees: Int) -> F64 {
  angle = t.atan2(F64(degrees).sqrt())
  var sum = 0.0
  var term = if degrees % 2 == 0 { 1.0 } else { angle.cos() }
  for power in degrees % 2..degrees - 1 by 2 {
    sum += term
    term *= angle.cos().powi(2) * F64(power + 1) / F64(power + 2)
  }

  if degrees % 2 == 0 { angle.sin() * sum } else { (angle + angle.sin() * sum) * 2.0 / pi }
}

test "each factor is the t quantile, to the nearest hundredth" {
  two_sigma = 0.9544997361036416
  for degrees in 1..=1000 {
    k = F64(factor_of(degrees)) / 100.0
    expect probability_within(k - 0.005, degrees) < two_sigma
    expect probability_within(k + 0.005, degrees) > two_sigma
  }
}

test "the factors are those that labs look up in EA-4/02" {
  printed = [1, 2, 3, 4, 5, 6, 7, 8, 10, 20, 50].map(degrees => factor_text(factor_of(degrees)))
  expect printed.join(" ") == "13.97 4.53 3.31 2.87 2.65 2.52 2.43 2.37 2.28 2.13 2.05"
}

expect factor_text(factor(:infinite)) == "2.00"
expect factor(:finite(number.power_of_ten(100))) == 200
