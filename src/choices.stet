// The roundings that a step might have used, as in `none or half_up, down to 2, 4..6 places`.
import big { Integer }
import scan { Scanner }
import ./digits
import ./expression { expect_keyword, parse_number, word_bytes }
import ./number { Number }
import ./rounding { Mode, Modes, all_modes, modes_in }

// What a step's value is rounded to.
pub type Precision = exact | places(count: Size, unit: Number) | multiple(unit: Number)

pub fn Precision.unit(self) -> read Number? {
  match self {
    :exact => none
    :places(_, unit) | :multiple(unit) => unit
  }
}

// A precision, and the modes that go with it. :exact has one bit set, as it's one way to round.
pub data Choice { precision: Precision, modes: Modes }

pub fn no_rounding() -> Choice { Choice { precision: :exact, modes: 1 } }

// Returns one choice for each precision: exact first, and then from coarse to fine.
pub fn parse(edit input: Scanner) -> List<Choice> {
  var listed = parse_alternative(edit input)
  while input.eat_keyword("or", word_bytes) { listed.append(parse_alternative(edit input)) }
  listed.sort_with((a, b) => is_before(a.precision, b.precision))

  // A rounding that's listed twice mustn't count as two candidates.
  var merged = List<Choice>()
  for choice in listed {
    if edit merged.last() is some(last) and not is_before(last.precision, choice.precision) {
      last.modes |= choice.modes
    } else {
      merged.push(choice)
    }
  }

  merged
}

fn is_before(a: Precision, b: Precision) -> Bool {
  later = b.unit() else return false
  earlier = a.unit() else return true
  earlier.compare(later) > 0
}

fn parse_alternative(edit input: Scanner) -> List<Choice> {
  if input.eat_keyword("none", word_bytes) { return [no_rounding()] }
  modes = parse_modes(edit input)
  expect_keyword(edit input, "to")
  is_multiple = input.eat_keyword("multiples", word_bytes)
  precisions = if is_multiple { parse_multiples(edit input) } else { parse_places(edit input) }
  precisions.map(precision => Choice { precision, modes })
}

fn parse_modes(edit input: Scanner) -> Modes {
  if input.eat_keyword("any", word_bytes) { return all_modes }
  var modes: Modes = 0
  loop {
    _ = input.skip_to_token()
    start = input.offset()
    mode = Mode.from_name(input.eat_word(word_bytes)) else fail input.error_at(
      start,
      "expected none, any or a list of modes: {mode_names(all_modes)}",
    )

    modes |= mode.bit()
    if not input.eat_token(",") { return modes }
  }
}

fn parse_multiples(edit input: Scanner) -> List<Precision> {
  expect_keyword(edit input, "of")
  var precisions = List<Precision>()
  loop {
    _ = input.skip_to_token()
    start = input.offset()
    unit = parse_number(edit input).number
    if unit.sign() == 0 {
      fail input.error_at(start, "can't round to multiples of zero")
    }

    precisions.push(:multiple(unit))
    if not input.eat_token(",") { return precisions }
  }
}

fn parse_places(edit input: Scanner) -> List<Precision> {
  var precisions = List<Precision>()
  loop {
    first = parse_count(edit input)
    last = if input.eat_token("..") { parse_count(edit input) } else { first }
    if last < first { fail input.error("this range of places runs backward") }
    for count in first..=last {
      precisions.push(:places(count, Number.scaled(Integer.from_int(1), digits.ten_to(count))))
    }

    if not input.eat_token(",") { break }
  }

  if not input.eat_keyword("place", word_bytes) { expect_keyword(edit input, "places") }
  precisions
}

const digit_bytes = ascii_set("0123456789")

fn parse_count(edit input: Scanner) -> Size {
  _ = input.skip_to_token()
  start = input.offset()
  count = input.eat_word(digit_bytes).to_int()
    else fail input.error_at(start, "expected a number of places, or `multiples of`")

  u16.of(count) else fail input.error_at(start, "that's too many places to work out")
}

// Writes choices as `parse` reads them, leaving out those that have no modes.
pub fn describe(choices: [Choice]) -> Text {
  var alternatives = List<Text>()
  var places = Map<Modes, List<Size>>(), multiples = Map<Modes, List<Text>>()
  for choice in choices {
    if choice.modes == 0 { continue }
    match choice.precision {
      :exact => alternatives.push("none")
      :places(count, _) => places.get_or_insert(choice.modes, []).push(count)
      :multiple(unit) => multiples.get_or_insert(choice.modes, []).push(digits.format_exact(unit))
    }
  }

  for modes, counts in places {
    noun = if counts == [1] { "place" } else { "places" }
    alternatives.push("{describe_modes(modes)} to {describe_counts(counts)} {noun}")
  }

  for modes, units in multiples {
    alternatives.push("{describe_modes(modes)} to multiples of {units.join(", ")}")
  }

  alternatives.join(" or ")
}

fn describe_modes(modes: Modes) -> Text {
  if modes == all_modes { "any" } else { mode_names(modes) }
}

fn mode_names(modes: Modes) -> Text { modes_in(modes).map(mode => "{mode.name}").join(", ") }

// Writes each run of consecutive counts as a range.
fn describe_counts(counts: [Size]) -> Text {
  var runs = List<Text>(), start = 0
  for end in 1..=counts.size {
    if end < counts.size and counts[end] == counts[end - 1] + 1 { continue }
    (first, last) = (counts[start], counts[end - 1])
    runs.push(if first == last { "{first}" } else { "{first}..{last}" })
    start = end
  }

  runs.join(", ")
}
