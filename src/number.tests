import json { Json }

fn reprinted(text: Str) -> Text? { Number.read(text).map(number => "{number}") }

expect reprinted("1.2e-7") == "0.00000012"
expect reprinted("-12.50") == "-12.5"
expect reprinted("3E3") == "3000"
expect reprinted("-0.0") == "0"

test "what isn't a number is refused" {
  expect Number.read(each("", " 1", "1,5", "NaN", "inf", "1e", "0x10")) is none
}

test "a number has up to 40 digits on each side of its point, and is never rounded" {
  longest = "{"9".repeat(40)}.{"9".repeat(40)}"
  expect reprinted(longest) == longest
  expect reprinted("1e-40") == "0.{"0".repeat(39)}1"
  expect Number.read(each("1e40", "1e-41", "1.5e-40", "1e999999999999", "1e-999999999999")) is none
}

type Exponent = Int where -40 <= it <= 30

test "a number reads back as it was printed" (digits: i32, exponent: Exponent) {
  number = Number.read("{digits}e{exponent}") else panic("it's in range")
  expect Number.read("{number}") == number
}

type Digit = u8 where '0' <= it <= '9'
type Digits = List<Digit> where it.size <= 40

// The store saves a number as its text too.
test "every digit is read, however the number is spelled" (whole: Digits, fraction: Digits) {
  (before, after) = (concat(["0", whole]).utf8_lossy(), concat([fraction]).utf8_lossy())
  sign = each("", "-")
  units = Integer.parse_decimal("{sign}{before}{after.pad_end(40, '0')}") else panic("it's digits")
  spelled =
    each("{before}.{after}", "{before}{after}e-{after.size}", ".{before}{after}0E+{before.size}")
  number = Number.read("{sign}{spelled}")
  expect number == Number { units }
  expect number is some(read) and Number.read("{read}") == number
}

data Sent is Json { value: Positive }

test "JSON may have a number or a string, and neither goes through a float" {
  digits = "0.10000000000000000000001"
  sent = json.decode<Sent>("\{\"value\":{each(digits, json.quote(digits))}}")
  expect json.encode(sent) == `{"value":"0.10000000000000000000001"}`
  expect json.try_decode<Sent>(each(`{"value":0}`, `{"value":-1}`)) is none
}

expect with_point("10", -2) == "0.10"
expect with_point("10", -1) == "1.0"
expect with_point("47", 0) == "47"
expect with_point("47", 2) == "4700"
