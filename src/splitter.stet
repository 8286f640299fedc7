// Chooses how to divide a family whose bounds are too loose to settle some rows. The choice only
// affects how long a search takes.
import ./block { Block, has_one_choice }
import ./cut
import ./family { Family, agree_elsewhere, has_modes, one_more_family, only_one_step_decides }
import ./formula { Step, are_separate }
import ./lanes { Mask, lane_count }
import ./meaning { Candidate }
import ./plan { Plan }
import ./rounding { Mode, Modes, nearest_modes }
import ./samples { Samples }
import ./span

pub type Splitter {
  weights: List<F64>,     // for each choice, how far rounding to it can move the results
  is_signed: List<Bool>,  // for each step, whether it's been seen to be negative
}

// A step to divide a family at, and how much that's likely to tighten its bounds.
pub data Split { stage: Size, weight: F64 }

// Tries each choice on the first rows, with no other step rounded.
pub fn Splitter.new(plan: Plan, samples: Samples, take block: Block) -> Splitter {
  block.load_run(plan, samples, 0, min(samples.row_count(), lane_count))
  Splitter.measure(plan, block, (family, edit own) => { _ = own.bound(plan, family) })
}

// `bound` leaves a family's bounds on some rows in the block.
pub fn Splitter.measure(plan: Plan, take block: Block, bound: fn([Modes], edit Block)) -> Splitter {
  var trial = List.filled(plan.formula.choices.size, Modes(0))
  var weights = List.filled(trial.size, 0.0)
  bound(trial, edit block)
  is_signed = plan.stages.map(stage => {
    lanes.mask_where(block.groups, k => block.spans[stage.step.slot].low(k) < 0) != 0
  })

  all = family.every_candidate(plan.formula)
  for step in plan.formula.steps.filter(step => family.rounding_count(all, step) > 1) {
    for choice in step.first..step.end {
      trial[choice] = Mode.floor.bit() | Mode.ceiling.bit()
      bound(trial, edit block)
      weights[choice] = plan.result_slots.sum(slot => total_width(block.spans[slot], block.live))
      trial[choice] = 0
    }
  }

  Splitter { weights, is_signed }
}

fn total_width(bounds: span.Span, live: Mask) -> F64 {
  var total = 0.0
  lanes.for_each_in(live & ~bounds.lost, k => { total += F64(bounds.high(k) - bounds.low(k)) })
  total / F64(bounds.divisor) * F64(10).powi(-bounds.places)
}

// Improves on `best` if it can. The block has the family's bounds, which are too loose in `open`.
pub fn Splitter.consider(
  self,
  plan: Plan,
  block: Block,
  family: [Modes],
  open: Mask,
  edit best: Split?,
) {
  if open == 0 { return }
  for index in 0..plan.stages.size { @consider_step(plan, block, family, index, open, edit best) }
}

pub inline fn Splitter.consider_step(
  self,
  plan: Plan,
  block: Block,
  family: [Modes],
  index: Size,
  open: Mask,
  edit best: Split?,
) {
  stage = plan.stages[index]
  choice = block.coarsest(stage.step, family) else return
  weight = @weights[choice]
  if not stage.is_needed or (best is some(other) and other.weight >= weight) { return }
  if has_one_choice(stage.step, family) and @kinds(index).any(kind => family[choice] & ~kind == 0) {
    return
  }

  grain = block.grains[choice] else panic("this choice rounds")
  if grain.is_nested and cut.is_multiple(block.spans[stage.step.unrounded], grain.unit) { return }

  bounds = block.spans[stage.step.slot]
  if bounds.inexact(block.groups) & ~bounds.lost & open != 0 {
    best = Split { stage: index, weight }
  }
}

// The modes of a kind give the same value, except on a tie.
fn Splitter.kinds(self, stage: Size) -> [Modes] {
  claim union_of(result) == rounding.all_modes

  if @is_signed[stage] { signed_kinds } else { positive_kinds }
}

const positive_kinds: List<Modes> = [
  nearest_modes,
  Mode.down.bit() | Mode.floor.bit(),
  Mode.up.bit() | Mode.ceiling.bit(),
]

const signed_kinds: List<Modes> = [
  nearest_modes,
  Mode.down.bit(),
  Mode.floor.bit(),
  Mode.up.bit(),
  Mode.ceiling.bit(),
]

// Returns a family for each kind of mode of the step's coarsest choice, and one for its other
// choices.
pub fn Splitter.divide(
  self,
  plan: Plan,
  block: Block,
  family: [Modes],
  split: Split,
) -> List<Family> {
  spec formula = plan.formula
  claim every c: Candidate {
    if are_separate(formula.steps)
        and formula.steps.get(split.stage) == plan.stages[split.stage].step {
      c.is_among(formula, result) == c.is_in(formula, family)
    }
  }

  step = plan.stages[split.stage].step
  choice = block.coarsest(step, family) else panic("a step that's split has a rounding")
  spec is_fair = are_separate(formula.steps) and formula.steps.get(split.stage) == step
  var parts = List<Family>()
  spec var covered: Modes = 0
  kinds = @kinds(split.stage)
  for at, kind in kinds {
    invariant covered == union_of(kinds[..at])
    invariant every c: Candidate {
      if is_fair {
        c.is_among(formula, parts)
          == (c.is_in(formula, family) and picks(c, split.stage, choice, covered))
      }
    }

    spec covered |= kind
    var part = copy family
    part[step.first..step.end].fill(0)
    part[choice] = family[choice] & kind

    proof one_more_family(formula, parts, part)
    if part[choice] != 0 { parts.push(part) }
  }

  prove covered == rounding.all_modes
  var finer = copy family
  finer[choice] = 0
  prove every c: Candidate {
    if is_fair {
      c.is_in(formula, finer)
        == (c.is_in(formula, family) and not picks(c, split.stage, choice, covered))
    }
  } by {
    only_one_step_decides(c, formula, split.stage, family, finer)
  }

  if finer[step.first..step.end].any(modes => modes != 0) { parts.push(finer) }
  parts
}

spec fn picks(c: Candidate, stage: Size, choice: Size, modes: Modes) -> Bool {
  c.picks.get(stage) is some(pick) and pick.choice == choice and modes & pick.mode.bit() != 0
}

spec fn union_of(kinds: [Modes]) -> Modes {
  last = kinds.last() else return 0
  union_of(kinds[..kinds.size - 1]) | last
}
