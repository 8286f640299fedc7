const late_fee = """
  # A late fee.
  input balance from -10 to 500.00

  daily = rate / 365   round none or down to 4..5 places  # The manual doesn't say.
  interest = balance * daily * days
  fee = max(interest, 5) round any to 2 places
  """

test "a formula has steps, inputs and choices" {
  formula = parse(late_fee)
  expect formula.inputs.map(input => input.name) == ["rate", "balance", "days"]
  expect formula.steps.map(step => step.name) == ["daily", "interest", "fee"]
  expect formula.steps.map(step => choices.describe(formula.choices[step.first..step.end]))
    == ["none or down to 4..5 places", "none", "any to 2 places"]
}

test "an input's range has the places of its finer end" {
  inputs = parse(late_fee).inputs
  expect inputs[0].range is none
  expect inputs[1].range is some(range)
    and range.low.equals(Number.whole(-10))
    and range.high.equals(Number.whole(500))
    and range.places == 2
}

test "a file saved on Windows reads the same" {
  expect parse("\u{feff}a = x\r\nb = a\r\n") == parse("a = x\nb = a")
}

fn mistake_in(text: Str) -> Text {
  _ = parse(text) catch e { return "{e.line}:{e.column}: {e.message}" }
  "none"
}

test mistake_in {
  "# Nothing here."                        => "1:1: the formula has no steps"
  "a = x\n\na = y"                         => "3:1: a is defined twice"
  "a = b\nb = x"                           => "2:1: b is used before it's defined"
  "a = a + 1"                              => "1:1: a is used before it's defined"
  "a = x y"                                => "1:7: expected the end of the line"
  "2a = x"                                 => "1:1: expected a step's name, or `input`"
  "a = x\ninput y from 1 to 2"             => "2:1: y isn't an input of this formula"
  "a = x\ninput a from 1 to 2"             => "2:1: a isn't an input of this formula"
  "input x from 2 to 1"                    => "1:20: this range runs backward"
  "input x from 1 to 2\ninput x from 1 to" => "2:8: x already has a range"
}

test "deep nesting is refused" {
  expect mistake_in("a = {"(".repeat(5000)}").ends_with("this is nested too deeply")
}

test "sum and previous are refused without accounts, but can still be names" {
  expect mistake_in("a = x\nb = 1 + sum(a)")
    == "2:9: sum needs --by, to say which rows form an account"
  expect mistake_in("a = previous(a, 0)")
    == "1:5: previous needs --by, to say which rows form an account"
  expect mistake_in("sum = previous + 1\ny = sum * previous") == "none"
}

test "previous can name any step, or an input that's used nowhere else" {
  formula =
    parse("input d from 1 to 2\na = previous(b, c) + previous(d, e) + f\nb = previous(b, a)", true)
  expect formula.inputs.map(input => input.name) == ["c", "d", "e", "f"]
  sources =
    formula.nodes.filter_map(node => if node is :previous(source, _) { some(source) } else { none })
  expect sources == [formula.steps[1].slot, formula.inputs[1].slot, formula.steps[1].slot]
}

fn mistake_with_accounts(text: Str) -> Text {
  _ = parse(text, true) catch e { return "{e.line}:{e.column}: {e.message}" }
  "none"
}

test mistake_with_accounts {
  "a = previous(1, 0)"     => "1:14: expected the name of an input or a step"
  "a = previous(x + 1, 0)" => "1:16: expected `,`"
  "a = previous(x)"        => "1:15: expected `,`"
  "a = previous(a, a)"     => "1:1: a is used before it's defined"
  "a = sum(b)\nb = x"      => "2:1: b is used before it's defined"
  "a = sum(x, y)"          => "1:10: expected `)`"
  "a = total(x)"           => "1:5: the functions are min, max, abs, sum and previous"
}

test "a sum that could depend on itself is refused, at that sum" {
  (text, place) = each(
    ("a = sum(previous(a, 0))", "1:5"),
    ("a = previous(c, 0)\n\n# A fee.\nb = sum(x) + sum(a)\nc = b", "4:14"),
    ("a = sum(sum(x) + sum(previous(a, 0)))", "1:5"),
    ("a = if 1 < 0 then sum(previous(b, 0)) else 0\nb = sum(a)", "1:19"),
    ("a = previous(x, sum(previous(a, 0)))", "1:17"),
  )

  expect mistake_with_accounts(text)
    == "{place}: this sum could depend on itself, through `previous`"
}

test "a sum may feed a carry, or add one up" {
  text = each(
    "a = previous(a, sum(x)) - x",
    "a = previous(a, 0) + x\nb = sum(a)",
    "a = sum(previous(b, 0))\nb = x",
    "a = if previous(a, 0) > 0 then sum(x ^ 2) else 1",
  )

  expect mistake_with_accounts(text) == "none"
}
