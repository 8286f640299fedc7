// A candidate is one rounding for each step. A family is a set of roundings for each step, and
// stands for every combination of them, so one family can hold billions of candidates.
import big { Nat }
import random { Rng }
import ./choices { Choice }
import ./formula { Formula, Step, are_separate }
import ./meaning { Candidate, Pick }
import ./rounding { Mode, Modes }

// Has an item for each of the formula's choices: those of its modes that are in the family.
pub type Family = List<Modes>

pub fn every_candidate(formula: Formula) -> Family { formula.choices.map(choice => choice.modes) }

// Returns how many roundings the family has for this step.
pub fn rounding_count(family: [Modes], step: Step) -> Size {
  family[step.first..step.end].sum(modes => modes.count_ones())
}

pub fn candidate_count(formula: Formula, families: [Family]) -> Nat {
  var total = Nat.zero()
  for family in families {
    var product = Nat.from_u64(1)
    for step in formula.steps {
      product = product.mul(Nat.from_u64(u64(rounding_count(family, step))))
    }

    total = total.add(product)
  }

  total
}

// Returns one of the family's candidates at random, as a family of its own.
pub fn pick_candidate(formula: Formula, family: [Modes], edit rng: Rng) -> Family {
  var picked = List.filled(family.size, Modes(0))
  for step in formula.steps {
    var skipped = rng.below(rounding_count(family, step)), choice = step.first
    while skipped >= family[choice].count_ones() {
      skipped -= family[choice].count_ones()
      choice += 1
    }

    picked[choice] = rounding.modes_in(family[choice])[skipped].bit()
  }

  picked
}

// Returns the smallest family that holds all of these. It may hold other candidates too.
pub fn hull(formula: Formula, families: [Family]) -> Family {
  claim every c: Candidate {
    if c.is_among(formula, families) { c.is_in(formula, result) }
  } by {
    prove every one in families {
      if c.is_in(formula, one) { c.is_in(formula, result) }
    } by {
      more_modes_keep(c, formula, one, result)
    }
  }

  var all = List.filled(formula.choices.size, Modes(0))
  for family in families { add_modes(edit all, family) }

  all
}

pub spec fn has_modes(family: [Modes], other: [Modes]) -> Bool {
  other.size <= family.size and every i, modes in other { family[i] & modes == modes }
}

proof fn more_modes_keep(c: Candidate, formula: Formula, family: [Modes], larger: [Modes]) {
  require c.is_in(formula, family), has_modes(larger, family)
  claim c.is_in(formula, larger)
}

pub fn add_modes(edit target: [Modes], source: [Modes]) {
  claim source.size <= target.size
  claim every i, modes in old target { target[i] == modes | (source.get(i) else 0) }

  for i, modes in source { target[i] |= modes }
}

// Says whether the two families have a candidate in common.
pub fn overlap(formula: Formula, a: [Modes], b: [Modes]) -> Bool {
  claim every c: Candidate {
    if c.is_in(formula, a) and c.is_in(formula, b) { result }
  }

  for step in formula.steps {
    if (step.end - step.first).any_below(i => a[step.first + i] & b[step.first + i] != 0) {
      continue
    }

    return false
  }

  true
}

// Returns the same candidates in fewer families, by joining those that differ in just one step.
pub fn merge(formula: Formula, take families: List<Family>) -> List<Family> {
  spec given = old families
  claim have_same_candidates(formula, result, given)

  var merged = families
  loop {
    count = merged.size
    for index in reverse 0..formula.steps.size { merged = merge_along(formula, index, merged) }

    if merged.size == count { return merged }
  }
}

// Does what `merge` does, but gives the same groups however the candidates were divided before. No
// two of the families may overlap.
pub fn regroup(formula: Formula, take families: List<Family>) -> List<Family> {
  var branches: List<List<Family>> = [families]
  for step in formula.steps {
    var next = List<List<Family>>()
    for branch in take branches { add_branches(step, branch, edit next) }
    branches = next
  }

  merge(formula, branches.flatten())
}

// Divides the families, so that those in each branch have the same roundings for this step.
fn add_branches(step: Step, take families: List<Family>, edit branches: List<List<Family>>) {
  (first, end) = (step.first, step.end)
  if families.all(family => family[first..end] == families[0][first..end]) {
    return branches.push(families)
  }

  var by_holders = Map<List<Size>, List<Modes>>()
  for choice in first..end {
    for mode in Mode.all {
      var holders = List<Size>()
      for at, family in families {
        if family[choice] & mode.bit() != 0 { holders.push(at) }
      }

      if holders.is_empty() { continue }
      by_holders.get_or_insert(holders, List.filled(end - first, Modes(0)))[choice
        - first] |= mode.bit()
    }
  }

  for holders, roundings in by_holders {
    branches.push(holders.map(at => families[at][..first] + roundings + families[at][end..]))
  }
}

pub spec fn have_same_candidates(formula: Formula, a: [Family], b: [Family]) -> Bool {
  not are_separate(formula.steps)
    or every c: Candidate { c.is_among(formula, a) == c.is_among(formula, b) }
}

fn merge_along(formula: Formula, index: Size, take families: List<Family>) -> List<Family> {
  spec given = old families
  claim have_same_candidates(formula, result, given)

  step = formula.steps[index]
  var merged = List<Family>(), by_other_steps = Map<Family, Size>()
  for family in take families {
    invariant every others, at in by_other_steps {
      at < merged.size and agree_elsewhere(merged[at], others, step)
    }

    spec before = merged
    spec added = family
    var others = copy family
    others[step.first..step.end].fill(0)
    prove agree_elsewhere(family, others, step)
    at = by_other_steps.get_or_insert(others, merged.size)
    if at == merged.size {
      merged.push(family)
    } else {
      add_modes(edit merged[at], family)
      proof if are_separate(formula.steps) {
        joining_adds(formula, index, before, at, added, merged[at])
      }
    }
  }

  merged
}

pub spec fn agree_elsewhere(a: [Modes], b: [Modes], step: Step) -> Bool {
  a.size == b.size and every i in 0..a.size { step.first <= i < step.end or a[i] == b[i] }
}

pub proof fn one_more_family(formula: Formula, families: [Family], family: Family) {
  claim every c: Candidate {
    c.is_among(formula, families + [family])
      == (c.is_among(formula, families) or c.is_in(formula, family))
  }
}

proof fn joining_adds(
  formula: Formula,
  index: Size,
  families: [Family],
  at: Size,
  added: Family,
  joined: Family,
) {
  require are_separate(formula.steps), index < formula.steps.size, at < families.size
  require agree_elsewhere(families[at], added, formula.steps[index])
  require joined.size == added.size,
    every i, modes in added { joined[i] == families[at][i] | modes }
  claim every c: Candidate {
    c.is_among(formula, families.with_item_at(at, joined))
      == (c.is_among(formula, families) or c.is_in(formula, added))
  } by {
    only_one_step_decides(c, formula, index, joined, families[at])
    only_one_step_decides(c, formula, index, joined, added)
  }
}

// If a part of a family differs from it in one step, that step decides which candidates it has.
pub proof fn only_one_step_decides(
  c: Candidate,
  formula: Formula,
  index: Size,
  whole: [Modes],
  part: [Modes],
) {
  require are_separate(formula.steps), index < formula.steps.size
  require agree_elsewhere(whole, part, formula.steps[index]), has_modes(whole, part)
  claim if c.is_in(formula, whole) {
    index < c.picks.size and c.picks[index].is_in(whole, formula.steps[index])
  }

  claim c.is_in(formula, part)
    == (c.is_in(formula, whole) and c.picks[index].is_in(part, formula.steps[index]))

  if c.picks.size != formula.steps.size { return }
}

pub fn describe(formula: Formula, family: [Modes], step: Step) -> Text {
  choices.describe(List.filled_by(step.end - step.first, i => {
    Choice { ..formula.choices[step.first + i], modes: family[step.first + i] }
  }))
}
