import random
import ./helpers { describe_fits, load, ten_halves }
import ./model { Style }

test "the survivors are the plain search's, in the same groups" (seed: Int, is_long: Bool) {
  (plan, rows) =
    model.random_case(seed, 0.002, if is_long { model.long_rows } else { model.short_rows }).load()
  for chunk_size in [1, 3, usual_chunk_size] {
    expect survivors(plan, rows, chunk_size) == search.survivors(plan, rows, chunk_size)
  }
}

test "a row that makes more than a hand of parts gives the same groups" {
  (plan, rows) = load(ten_halves(), "x,total\n0.5,{each("", "5")}\n1.5,15\n1,10")
  chunk_size = each(1, 2)
  expect survivors(plan, rows, chunk_size) == search.survivors(plan, rows, chunk_size)
}

test "the closest fits are the plain search's, in the same groups" (
  seed: Int,
  more: u8,
  is_long: Bool,
) {
  spoiled = [0.05, 0.3, 1.0][seed.floor_mod(3)]
  (plan, rows) = model.random_case(
    seed,
    spoiled,
    if is_long { model.long_rows } else { model.short_rows },
  ).load()
  for chunk_size in [1, 3, usual_chunk_size] {
    expect describe_fits(closest(plan, rows, 1 + more % 4, chunk_size))
      == describe_fits(search.closest(plan, rows, 1 + more % 4, chunk_size))
  }
}

test "the closest are found among hundreds of families that fail the same row" (target: u16) {
  // The first row leaves the 252 ways to round five steps up, and each gives its own total next.
  steps = List.filled_by(10, i => "s{i} = x round up, down to 0 places\n").join("")
  total = List.filled_by(10, i => "s{i} * z ^ {i}").join(" + ")
  (plan, rows) = load("{steps}total = {total}", "x,z,total\n0.5,1,5\n0.5,2,{target % 1024}.25\n")
  expect describe_fits(closest(plan, rows, 3)) == describe_fits(search.closest(plan, rows, 3))
}

test "a miss is given in full, though a row from another page leaves its lane too few places" {
  steps = "a = x round up, down to 0 places\ny = a / z"
  (plan, rows) = load(steps, "x,z,y\n1000000000000,1,5\n{"1,1,1\n".repeat(4100)}0.5,1024,5\n")
  expect Engine.new(plan, rows) is not none
  expect describe_fits(closest(plan, rows, 2)) == describe_fits(search.closest(plan, rows, 2))
}

test "longer formulas, numbers and files give what the plain search gives" (seed: Int, more: u8) {
  set_time_limit(120s)
  style = model.wide_style(seed)
  (plan, rows) = model.random_case(seed, [0.0, 0.0, 0.02, 0.3][more % 4], style).load()
  (chunk_size, count) = ([2, 8, usual_chunk_size][more % 3], 1 + more % 5)
  expect survivors(plan, rows, chunk_size) == search.survivors(plan, rows, chunk_size)
  expect describe_fits(closest(plan, rows, count, chunk_size))
    == describe_fits(search.closest(plan, rows, count, chunk_size))
}

test "cells with stray digits give what the plain search gives" (seed: Int, more: u8) {
  set_time_limit(120s)
  (plan, rows) = model.random_strays(seed, [0.0, 0.001, 0.2][more % 3], false).load()
  (chunk_size, count) = ([2, usual_chunk_size][more % 2], 1 + more % 5)
  expect survivors(plan, rows, chunk_size) == search.survivors(plan, rows, chunk_size)
  expect describe_fits(closest(plan, rows, count, chunk_size))
    == describe_fits(search.closest(plan, rows, count, chunk_size))
}

// Otherwise the tests above would compare the plain search with itself.
test "lanes take a good share of the generated cases" {
  style = each(model.wide_styles)
  taken = List.filled_by(40, seed => {
    (plan, rows) = model.random_case(seed, 0.0, Style { ..style, max_repeats: 0 }).load()
    Engine.new(plan, rows) is not none
  })

  expect taken.count(is_taken => is_taken) >= 15
}

// test/large.py relies on this to reach the plain search.
test "lanes take rows with too many places, but not rows that are all too large for them" {
  (principal, is_taken) = each(("1001.{"0".repeat(23)}", true), ("1{"0".repeat(23)}.00", false))
  (plan, rows) = load("y = x / 200 round any to 2 places", "x,y\n{"{principal},5\n".repeat(2)}")
  expect (Engine.new(plan, rows, each(false, true)) is not none) == is_taken
}

fn narrows_as_plain_search(seed: Int, chunk_size: Size) -> Bool {
  var rng = random.new(seed), csv = "x,total\n"
  steps = """
    a = x / 7    round none or half_up, down, up to 1..3 places
    b = a * 1.3  round none or half_up, down, up to 1..2 places
    c = b * 0.9  round half_even, down, up to 1..3 places
    total = c    round half_up, down to 1 place
    """
  for _ in 0..12 {
    x = rng.below(1000)
    tenths = (117 * x + 35) / 70 + Int(rng.chance(0.2))
    csv.add("{x},{tenths / 10}.{tenths % 10}\n")
  }

  (plan, rows) = load(steps, csv)
  describe_fits(closest(plan, rows, 3, chunk_size))
    == describe_fits(search.closest(plan, rows, 3, chunk_size))
}

test "a hand of parts narrows the search for the next, as it does in the plain one" (
  seed: Int,
  size: u8,
) {
  expect narrows_as_plain_search(seed, 1 + size % 3)
}

test "rows that are replayed ahead give the same groups, though a few split families" (seed: Int) {
  var rng = random.new(seed), csv = "x,total\n"
  for _ in 0..400 {
    // Most rows are exact at every step, and a few are ties or are wrong.
    x = if rng.chance(0.015) { rng.below(100) } else { 8 * rng.below(100) }
    csv.add("{x},{(3 * x + 4) / 8 + Int(rng.chance(0.002))}\n")
  }

  (plan, rows) =
    load("a = x / 8 round none or any to 2 places\ntotal = a * 3 round any to 0 places", csv)
  chunk_size = 4 + rng.below(12)
  expect survivors(plan, rows, chunk_size) == search.survivors(plan, rows, chunk_size)
  expect describe_fits(closest(plan, rows, 3, chunk_size))
    == describe_fits(search.closest(plan, rows, 3, chunk_size))
}

test "a late row that's mistyped leaves no survivor" {
  late = each("3,2", "3,7")
  before = each(rows_scouted + 70, 2 * rows_screened + 70)
  (plan, rows) = load("y = x / 2 round any to 0 places", "x,y\n{"4,2\n".repeat(before)}{late}\n")
  expect survivors(plan, rows) == search.survivors(plan, rows)
  expect survivors(plan, rows).is_empty() == (late == "3,7")
}

// Half of these are at the limit or next to it, and the rest have up to 12 digits.
fn any_exponent(edit rng: random.Rng) -> Int {
  size = if rng.chance(0.5) { 99_999 + rng.below(3) } else { rng.below(10.pow(1 + rng.below(12))) }
  if rng.chance(0.5) { size } else { -size }
}

// In each of these, y is 1 wherever it's defined. It depends on the power if c is 1, and not if
// it's 0.
const uses_of_a_power: List<Text> = [
  "y = if c == 1 then abs(b ^ x) else 1 round up, down to 0 places",
  "y = if c == 0 then 1 else if b ^ -x == 0 then 2 else 1 round up, down to 0 places",
  "p = b ^ x round up, down to 2 places\ny = if c == 1 then p * 0 + 1 else 1",
  "n = x round up, down to 0 places\np = b ^ n\ny = if c == 1 then max(p, 1) ^ 0 else 1",
]

test "a row fails just if a result there depends on an exponent over 100,000 in size" (seed: Int) {
  var rng = random.new(seed), csv = "b,x,c,y\n1,1,1,1\n", failing = List<Size>()

  // Lanes are only used if they settle most rows, and they can't raise a negative base.
  odd_chance = [0.03, 1.0][rng.below(2)]
  for row in 1..2 + rng.below(200) {
    (base, exponent) = if rng.chance(odd_chance) {
      ([1, 1, -1][rng.below(3)], any_exponent(edit rng))
    } else {
      (1, 12)
    }

    (is_taken, is_known) = (rng.chance(0.7), rng.chance(0.7))
    csv.add("{base},{exponent},{Int(is_taken)},{if is_known { "1" } else { "" }}\n")
    if is_taken and is_known and exponent.abs() > 100_000 { failing.push(row) }
  }

  (plan, rows) = load(uses_of_a_power[rng.below(uses_of_a_power.size)], csv)
  expect survivors(plan, rows).is_empty() == not failing.is_empty()
  for fit in closest(plan, rows, 1) + search.closest(plan, rows, 1) {
    expect fit.misses.map(miss => miss.row) == failing
    expect fit.misses.all(miss => miss.got is :undefined(:huge_exponent))
  }
}
