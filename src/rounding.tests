import ./digits
import ./helpers { rounded }
import ./plain { AnyNumber, value_of }

fn read(text: Str) -> Number {
  (digits.parse(text) else panic("{text} isn't a number")).number
}

// The modes are half_up, half_down, half_even, half_ceiling, down, up, floor and ceiling.
fn in_every_mode(number: Str, unit: Str) -> Text {
  Mode.all.map(mode => digits.format_exact(rounded(read(number), read(unit), mode))).join(" ")
}

test in_every_mode {
  "2.5", "1"      => "3 2 2 3 2 3 2 3"
  "3.5", "1"      => "4 3 4 4 3 4 3 4"
  "-2.5", "1"     => "-3 -2 -2 -2 -2 -3 -3 -2"
  "-2.51", "1"    => "-3 -3 -3 -3 -2 -3 -3 -2"
  "-0.4", "1"     => "0 0 0 0 0 -1 -1 0"
  "7.00", "1"     => "7 7 7 7 7 7 7 7"
  "1.025", "0.05" => "1.05 1 1 1.05 1 1.05 1 1.05"
}

fn agrees_with_library(number: Number, unit: Number) -> Bool {
  Mode.all.all(mode => {
    value_of(rounded(number, unit, mode)) == value_of(number).rounded(value_of(unit), mode)
  })
}

test "every mode agrees with the library's rounding" (number: AnyNumber, size: AnyNumber) {
  unit = if size.number().sign() == 0 { read("0.01") } else { size.number().abs() }
  expect agrees_with_library(number.number(), unit)
}

test "ties and exact multiples agree too, in both forms" {
  unit = read(each("0.01", "0.05", "10", "0.0000000000000000000000000000000000000000001"))
  base = read(each("0", "100000000000000000000", "1000000000000000000000000000000000000000000"))
  for quarters in -12..=12 {
    number = base.plus(unit.times(read("0.25")).times(Number.whole(quarters)))
    expect agrees_with_library(number, unit) and agrees_with_library(number.negated(), unit)
  }
}
