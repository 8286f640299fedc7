// Works out an expression in which every name stands for 7.
fn calculate(text: Str) -> Text {
  var graph = Graph.new(), input = scan.new(text)
  root = graph.parse(edit input) catch scan.ParseError(e) { return "{e.column}: {e.message}" }
  input.expect_end()

  var values = List<Value>()
  for node in graph.nodes {
    values.push(if node is :named { :number(Number.whole(7)) } else { node.evaluate(values) })
  }

  match values[root] {
    :number(number) => digits.format(number, 0, 6)
    :undefined(fault) => fault.message
  }
}

test "operators bind as in algebra" {
  expect calculate("1 + 2 * x") == "15"
  expect calculate("(1 + 2) * x") == "21"
  expect calculate("10 - 3 - 2") == "5"
  expect calculate("12 / 4 / 2") == "1.5"
  expect calculate("-x ^ 2") == "-49"
  expect calculate("2 ^ 3 ^ 2") == "512"
  expect calculate("2 ^ -2 * 3") == "0.75"
  expect calculate("1 - -x") == "8"
}

test "nothing is rounded along the way" {
  expect calculate("0.1 + 0.2 - 0.3") == "0"
  expect calculate("1 / x * x") == "1"
  expect calculate("1.005 ^ 360 / 1.005 ^ 359") == "1.005"
}

test "functions and conditions" {
  expect calculate("min(9, min(x, 8)) + max(1, 2.5) + abs(3 - x) + abs(1)") == "14.5"
  expect calculate("if x > 7 then 1 else if x > 6 then 2 else 3") == "2"
  expect calculate("iffy + 1") == "8"
}

// Says whether the comparison holds for 6, 7.0 and 8 on the left of a 7.
fn holds_for(symbol: Str) -> Text {
  ["6", "7.0", "8"].map(left => calculate("if {left} {symbol} x then 1 else 0")).join("")
}

test holds_for {
  "<"  => "100"
  "<=" => "110"
  "==" => "010"
  "!=" => "101"
  ">=" => "011"
  ">"  => "001"
}

test "a fault spreads, except from a branch that isn't taken" {
  expect calculate("min(1, 1 / 0) * 0") == "division by zero"
  expect calculate("0 ^ -1") == "division by zero"
  expect calculate("if 1 / 0 > 1 then 1 else 1") == "division by zero"
  expect calculate("if x == 7 then 1 else 1 / (x - 7)") == "1"
  expect calculate("2 ^ 0.5") == "an exponent that isn't whole"
  expect calculate("2 ^ 10 ^ 10") == "an exponent too large to work out"
}

test "a mistake is reported with its column" {
  expect calculate("1 + ") == "5: expected a number, a name or `(`"
  expect calculate("1 + 1.2.3") == "5: expected a number"
  expect calculate("2 * sqrt(2)") == "5: the functions are min, max and abs"
  expect calculate("min(x, 1,500)") == "9: expected `)`"
  expect calculate("if x then 1 else 2") == "6: expected one of < <= == != >= >"
  expect calculate("if x > 1 then 1") == "16: expected `else`"
  expect calculate("(".repeat(5000)) fails TooDeep {}
}
