import ./helpers { load }

// Returns all the values that come up in many draws for the input x, in order.
fn drawn(declaration: Str, cells: [Str], is_wider: Bool) -> Text {
  (plan, rows) = load("{declaration}\ny = x", "x,y\n{cells.map(cell => "{cell},0\n").join("")}")
  usual = usual_domains(plan.formula, rows)
  domain = if is_wider { wider_domains(plan.formula, usual)[0] } else { usual[0] }
  var rng = random.new(1), values = List.filled_by(300, _ => domain.draw(edit rng))
  expect values.all(value => domain.has(value))
  values.sort_with((a, b) => a.compare(b) < 0)
  var texts = values.map(value => digits.format_exact(value))
  texts.dedup()
  texts.join(" ")
}

test "values stay within the samples' range and places" {
  expect drawn("", ["1.1", "0.8", "1"], false) == "0.8 0.9 1 1.1"
  expect drawn("", ["7"], false) == "7"
}

test "a wider range reaches zero and twice as far, but brings in no new sign" {
  expect drawn("", ["2", "3"], true) == "0 1 2 3 4 5 6"
  expect drawn("", ["-0.2"], true) == "-0.4 -0.3 -0.2 -0.1 0"
}

test "a range in the formula is always kept to" {
  expect drawn("input x from -0.1 to 0.2", ["55.555"], each(false, true)) == "-0.1 0 0.1 0.2"
}

test "a range can be longer than a machine word" {
  huge = "1{"0".repeat(50)}"
  expect drawn("", [huge, "{huge}.1"], false) == "{huge} {huge}.1"
}

test "a small domain makes the same draws" (seed: Int, a: Int, b: Int, shift: u8) {
  (x, y) = (a.floor_mod(1 << 38) - (1 << 37), b.floor_mod(1 << 38) - (1 << 37))
  (low, high) = (min(x, y >> (shift % 40)), max(x, y >> (shift % 40)))
  ends = if shift < 128 { (low, high) } else { (low >> (shift % 37), high >> (shift % 37)) }
  domain = Domain { low: Integer.from_int(ends.0), high: Integer.from_int(ends.1), places: 2 }
  small = domain.small() else panic("these ends are small")
  var plain_rng = random.new(seed), rng = random.new(seed)
  for _ in 0..50 {
    expect small.number(small.draw(edit rng)).equals(domain.draw(edit plain_rng))
  }
}
