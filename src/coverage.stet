// Coverage factors from Student's t distribution, for a coverage probability of 95.45%.
import big { Integer }
import server/store
import ./number
import ./numerals

pub type Degrees = Integer where it.sign() > 0

// Effective degrees of freedom, once they've been rounded down.
pub type Freedom = finite(Degrees) | infinite

pub Freedom is store.Row

pub Freedom is Shown {
  fn text(self) -> Text {
    match self {
      :finite(degrees) => "{degrees}"
      :infinite => "infinite"
    }
  }
}

pub const factor_places = 2

// A coverage factor, in hundredths.
pub type Factor = Int where 200 <= it <= 1397

pub fn factor_text(k: Factor) -> Text {
  claim numerals.spells(result, k, factor_places)

  number.with_point("{k}", -factor_places)
}

const normal_factor = 200

pub fn factor(freedom: Freedom) -> Factor {
  :finite(degrees) = freedom else return normal_factor

  // Those too large for an Int are far past the table's last row.
  t_factor(degrees.to_int() else return normal_factor)
}

// Each factor is rounded to the nearest hundredth, as in the GUM's table G.2.
table t_factor(degrees: Int) -> Factor {
  1         => 1397
  2         => 453
  3         => 331
  4         => 287
  5         => 265
  6         => 252
  7         => 243
  8         => 237
  9         => 232
  10        => 228
  11        => 225
  12        => 223
  13        => 221
  14        => 220
  15        => 218
  16        => 217
  17        => 216
  18        => 215
  19        => 214
  20..=21   => 213
  22        => 212
  23..=25   => 211
  26..=27   => 210
  28..=30   => 209
  31..=34   => 208
  35..=39   => 207
  40..=46   => 206
  47..=56   => 205
  57..=72   => 204
  73..=101  => 203
  102..=167 => 202
  168..=501 => 201
  else      => normal_factor
}

pub proof fn fewer_degrees_never_get_a_smaller_factor(fewer: Degrees, more: Degrees) {
  require fewer.value() <= more.value()
  claim factor(:finite(fewer)) >= factor(:finite(more))
  claim factor(:finite(more)) >= factor(:infinite)
}
