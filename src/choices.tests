fn reworded(text: Str) -> Text {
  var input = scan.new(text)
  choices = parse(edit input) catch e { return "{e.column}: {e.message}" }
  input.expect_end()
  describe(choices)
}

test "choices are written back as they were read" {
  text = each(
    "none",
    "any to 1 place",
    "none or half_up, down to 0, 2, 4..6 places",
    "half_even to 2 places or floor to 3 places",
    "up to 2 places or half_ceiling to multiples of 10, 0.05",
  )

  expect reworded(text) == text
}

test "a rounding that's listed twice is kept once" {
  expect reworded("up to 3, 2..3 places or none or none") == "none or up to 2..3 places"
  expect reworded("up to 2 places or down, up to multiples of 0.010") == "down, up to 2 places"
}

test "a mistake is reported with its column" {
  expect reworded("nearest to 2 places").starts_with("1: expected none, any or a list of modes")
  expect reworded("up 2 places") == "4: expected `to`"
  expect reworded("up to 2") == "8: expected `places`"
  expect reworded("up to 0.01") == "8: expected `places`"
  expect reworded("up to -1 places") == "7: expected a number of places, or `multiples of`"
  expect reworded("up to 4..2 places") == "11: this range of places runs backward"
  expect reworded("up to 99999999 places") == "7: that's too many places to work out"
  expect reworded("up to multiples of 0.0") == "20: can't round to multiples of zero"
}
