// A candidate is one rounding for each step. A family is a set of roundings for each step, and
// stands for every combination of them, so one family can hold billions of candidates.
import big { Nat }
import random { Rng }
import ./choices { Choice }
import ./formula { Formula, Step }
import ./rounding { Modes }

// Has an item for each of the formula's choices: those of its modes that are in the family.
pub type Family = List<Modes>

pub fn every_candidate(formula: Formula) -> Family { formula.choices.map(choice => choice.modes) }

// Returns how many roundings the family has for this step.
pub fn rounding_count(family: [Modes], step: Step) -> Size {
  family[step.first..step.end].sum(modes => modes.count_ones())
}

pub fn candidate_count(formula: Formula, families: [Family]) -> Nat {
  var total = Nat.zero()
  for family in families {
    var product = Nat.from_u64(1)
    for step in formula.steps {
      product = product.mul(Nat.from_u64(u64(rounding_count(family, step))))
    }

    total = total.add(product)
  }

  total
}

// Returns one of the family's candidates at random, as a family of its own.
pub fn pick_candidate(formula: Formula, family: [Modes], edit rng: Rng) -> Family {
  var picked = List.filled(family.size, Modes(0))
  for step in formula.steps {
    var skipped = rng.below(rounding_count(family, step)), choice = step.first
    while skipped >= family[choice].count_ones() {
      skipped -= family[choice].count_ones()
      choice += 1
    }

    picked[choice] = rounding.modes_in(family[choice])[skipped].bit()
  }

  picked
}

// Returns the smallest family that holds all of these. It may hold other candidates too.
pub fn hull(formula: Formula, families: [Family]) -> Family {
  var all = List.filled(formula.choices.size, Modes(0))
  for family in families { add_modes(edit all, family) }
  all
}

pub fn add_modes(edit target: [Modes], source: [Modes]) {
  for i, modes in source { target[i] |= modes }
}

// Says whether the two families have a candidate in common.
pub fn overlap(formula: Formula, a: [Modes], b: [Modes]) -> Bool {
  formula.steps.all(
    step => (step.end - step.first).any_below(i => a[step.first + i] & b[step.first + i] != 0)
  )
}

// Returns the same candidates in fewer families, by joining those that differ in just one step.
pub fn merge(formula: Formula, take families: List<Family>) -> List<Family> {
  var merged = families
  loop {
    count = merged.size
    for step in reverse formula.steps { merged = merge_along(step, merged) }
    if merged.size == count { return merged }
  }
}

fn merge_along(step: Step, take families: List<Family>) -> List<Family> {
  var merged = List<Family>(), by_other_steps = Map<Family, Size>()
  for family in take families {
    var others = copy family
    others[step.first..step.end].fill(0)
    at = by_other_steps.get_or_insert(others, merged.size)
    if at == merged.size { merged.push(family) } else { add_modes(edit merged[at], family) }
  }

  merged
}

pub fn describe(formula: Formula, family: [Modes], step: Step) -> Text {
  choices.describe(List.filled_by(step.end - step.first, i => {
    Choice { ..formula.choices[step.first + i], modes: family[step.first + i] }
  }))
}
