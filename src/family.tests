// The choices are none and 1 place for a, and 2 places for b.
fn two_steps() -> Formula {
  formula.parse("a = x round none or any to 1 place\nb = a round any to 2 places")
}

test "a family counts every combination" {
  expect candidate_count(two_steps(), [every_candidate(two_steps())]).decimal() == "72"
  expect candidate_count(two_steps(), [[1, 0, 0b11], [0, 0b111, 0b1]]).decimal() == "5"
}

test "a count can exceed a machine word" {
  steps = List.filled_by(30, i => "s{i} = x round any to 2 places").join("\n")
  wide = formula.parse(steps)
  expect candidate_count(wide, [every_candidate(wide)]) == Nat.from_u64(8).pow(30)
}

test "a step's roundings are described, and so are those of several families" {
  all = hull(two_steps(), [[1, 0, 0b01], [0, 0b101, 0b10]])
  expect describe(two_steps(), all, two_steps().steps[0]) == "none or half_up, half_even to 1 place"
  expect describe(two_steps(), all, two_steps().steps[1]) == "half_up, half_down to 2 places"
}

test "families merge only if they differ in one step" {
  expect merge(two_steps(), [[1, 0, 1], [0, 2, 1], [1, 0, 4], [0, 2, 4]]) == [[1, 2, 5]]
  expect merge(two_steps(), [[1, 0, 1], [0, 2, 4]]).size == 2
}

fn candidate(a: Int, b: Int) -> Family {
  if a == 8 { [1, 0, u8(1) << b] } else { [0, u8(1) << a, u8(1) << b] }
}

fn holds(family: Family, single: Family) -> Bool {
  family.size.all_below(i => single[i] & ~family[i] == 0)
}

test "merging neither adds, loses nor repeats a candidate" (picks: List<(u8, u8)>) {
  chosen = Set.of(picks.map(((a, b)) => candidate(a % 9, b % 8))).keys()
  merged = merge(two_steps(), chosen)
  for a in 0..9 {
    for b in 0..8 {
      single = candidate(a, b)
      expect merged.count(family => holds(family, single)) == Int(chosen.has(single))
    }
  }
}

test "any of a family's candidates can be picked, and no other" {
  var rng = random.new(1)
  picked = List.filled_by(100, _ => pick_candidate(two_steps(), [1, 0b110, 0b1001], edit rng))
  expect Set.of(picked) == Set.of([8, 1, 2].flat_map(a => [0, 3].map(b => candidate(a, b))))
}

test "regrouping gives the same groups however the candidates came" (picks: List<(u8, u8)>) {
  chosen = Set.of(picks.map(((a, b)) => candidate(a % 9, b % 8))).keys()
  groups = regroup(two_steps(), chosen)
  expect groups == regroup(two_steps(), merge_along(two_steps(), 0, chosen.reversed()))
  for a in 0..9 {
    for b in 0..8 {
      single = candidate(a, b)
      expect groups.count(family => holds(family, single)) == Int(chosen.has(single))
    }
  }
}

test "regrouping joins a pinwheel, in which no two families differ in just one step" {
  steps = formula.parse("a = x round any to 1 place\nb = a round any to 2 places")
  pinwheel: List<Family> = [
    [0b011, 0b001],
    [0b100, 0b011],
    [0b110, 0b100],
    [0b001, 0b110],
    [0b010, 0b010],
  ]
  expect merge(steps, pinwheel).size == 5 and regroup(steps, pinwheel) == [[0b111, 0b111]]
}
