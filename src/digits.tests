import ./plain { fraction, value_of }

fn read(text: Str) -> Number { (parse(text) else panic("{text} isn't a number")).number }

fn Written.text(self) -> Text { format(@number, @places, @places) }

fn ratio(top: Int, bottom: Int) -> Number {
  Number.whole(top).times(Number.whole(bottom).reciprocal() else panic("a zero denominator"))
}

test "a number keeps its value and its places" {
  expect value_of(read("-12.50")) == fraction(-25, 2) and parse("-12.50")?.places == 2
  expect value_of(read("+.5")) == fraction(1, 2)
  expect value_of(read("007")) == fraction(7)
}

test "anything but a plain decimal is refused" {
  expect parse(each("", "-", ".", "--1", "-+1", "1.2.3", "1,000", "1e3", "$5", " 1", "(5)")) is none
}

test "what's read is written back the same" {
  text = each(
    "0",
    "0.00",
    "-0.05",
    "999999999999999999",
    "9999999999999999999",
    "0.000000000000000001",
    "-123456789012345678901234567890123456789012345678901234567890.1234567890",
  )

  expect parse(text)?.text() == text
}

test "any decimal survives a round trip" (units: Int, places: u8) {
  number = Number.scaled(Integer.from_int(units), ten_to(places))
  expect value_of(read(format_exact(number))) == value_of(number)
}

test "digits that go on are cut off and marked, never rounded" {
  expect format(ratio(2, 3), 2, 4) == "0.6666..."
  expect format(ratio(-1, 30000), 2, 4) == "-0.0000..."
  expect format(ratio(1, 8), 2, 4) == "0.125"
  expect format(ratio(1, 2), 2, 4) == "0.50"
  expect format(ratio(10, 2), 0, 4) == "5"
}

test "different numbers never look the same" {
  near = [read("1.00000000000001"), read("2"), read("1")]
  expect format_apart(near, 2) == ["1.00000000000001", "2.00", "1.00"]
  expect format_apart([ratio(1, 3)], 0) == ["0.3333333333..."]
}
