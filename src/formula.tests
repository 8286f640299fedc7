const late_fee = """
  # A late fee.
  input balance from -10 to 500.00

  daily = rate / 365   round none or down to 4..5 places  # The manual doesn't say.
  interest = balance * daily * days
  fee = max(interest, 5) round any to 2 places
  """

test "a formula has steps, inputs and choices" {
  formula = parse(late_fee)
  expect formula.inputs.map(input => input.name) == ["rate", "balance", "days"]
  expect formula.steps.map(step => step.name) == ["daily", "interest", "fee"]
  expect formula.steps.map(step => choices.describe(formula.choices[step.first..step.end]))
    == ["none or down to 4..5 places", "none", "any to 2 places"]
}

test "an input's range has the places of its finer end" {
  inputs = parse(late_fee).inputs
  expect inputs[0].range is none
  expect inputs[1].range is some(range)
    and range.low.equals(Number.whole(-10))
    and range.high.equals(Number.whole(500))
    and range.places == 2
}

test "a file saved on Windows reads the same" {
  expect parse("\u{feff}a = x\r\nb = a\r\n") == parse("a = x\nb = a")
}

fn mistake_in(text: Str) -> Text {
  _ = parse(text) catch e { return "{e.line}:{e.column}: {e.message}" }
  "none"
}

test mistake_in {
  "# Nothing here."                        => "1:1: the formula has no steps"
  "a = x\n\na = y"                         => "3:1: a is defined twice"
  "a = b\nb = x"                           => "2:1: b is used before it's defined"
  "a = a + 1"                              => "1:1: a is used before it's defined"
  "a = x y"                                => "1:7: expected the end of the line"
  "2a = x"                                 => "1:1: expected a step's name, or `input`"
  "a = x\ninput y from 1 to 2"             => "2:1: y isn't an input of this formula"
  "a = x\ninput a from 1 to 2"             => "2:1: a isn't an input of this formula"
  "input x from 2 to 1"                    => "1:20: this range runs backward"
  "input x from 1 to 2\ninput x from 1 to" => "2:8: x already has a range"
}

test "deep nesting is refused" {
  expect mistake_in("a = {"(".repeat(5000)}").ends_with("this is nested too deeply")
}
