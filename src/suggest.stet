// Looks for a new input on which the surviving explanations disagree.
//
// The search is random, with a fixed seed, and may try just some of the explanations. But it only
// proposes an input. What's reported comes from replaying that input under every one of them.
import parallel
import random { Rng }
import ./digits
import ./domain { Domain }
import ./family { Family }
import ./number { Number }
import ./plan { Plan }
import ./replay { Batch, Replay, Row }
import ./samples { Samples }

// The explanations that give these answers, of which there's one for each result column.
pub data Outcome { answers: List<Number>, families: List<Family> }

// There are at least two outcomes, in order of their answers, and each explanation is in one.
pub data Suggestion {
  inputs: List<Number>,
  places: List<Size>,
  is_beyond_samples: Bool,
  outcomes: List<Outcome>,
}

// A round is one core's job. The search ends with the first wave of rounds that finds anything.
const tries_per_round = 64
const rounds_per_wave = 16

// If there are more explanations than this, each round tries its inputs on a few that it picks.
const max_probed_whole = 256
const probes_picked = 64

// Trials are compared by `overlap`, which counts the pairs of explanations that they leave
// together, and then by how long they are to type.
data Trial { inputs: List<Number>, overlap: Int, length: Int }

data Hunt { plan: read Plan, samples: read Samples, survivors: [Family], is_probed_whole: Bool }

// Spends half of the tries in the inputs' usual ranges, and then the rest in wider ones.
pub fn find(plan: Plan, samples: Samples, survivors: [Family], tries: Size) -> Suggestion? {
  count = family.candidate_count(plan.formula, survivors).to_u64()
  is_probed_whole = count is some(n) and n <= max_probed_whole
  hunt = Hunt { plan, samples, survivors, is_probed_whole }
  usual = domain.usual_domains(plan.formula, samples)
  wider = domain.wider_domains(plan.formula, usual)
  (inputs, outcomes) =
    try (hunt.search(usual, tries - tries / 2) else hunt.search(wider, tries / 2))
  is_beyond_samples = inputs.size.any_below(i => not usual[i].has(inputs[i]))
  Suggestion { inputs, places: usual.map(range => range.places), is_beyond_samples, outcomes }
}

fn Hunt.search(self, domains: [Domain], tries: Size) -> (List<Number>, List<Outcome>)? {
  rounds = tries.ceil_div(tries_per_round)
  for first in 0..rounds by rounds_per_wave {
    trials = parallel.filled_by(min(rounds_per_wave, rounds - first), offset => {
      round = first + offset
      @best_trial(domains, round, min(tries_per_round, tries - round * tries_per_round))
    })

    found = trials.filter_map(trial => trial)
    best = found.min_by(trial => (trial.overlap, trial.length)) else continue
    var replay = Replay.new(@plan)
    all = outcomes_of(edit replay, @plan, Batch.of(@plan, @survivors), best.inputs) else continue
    return (best.inputs, all.map(outcome => outcome.merged(@plan)))
  }

  none
}

fn Hunt.best_trial(self, domains: [Domain], round: Size, tries: Size) -> Trial? {
  var rng = random.stream(0, round), replay = Replay.new(@plan), trials = List<Trial>()
  probes = Batch.of(@plan, @probes(edit rng).sorted())
  for _ in 0..tries {
    inputs = @draw_inputs(domains, edit rng)
    outcomes = outcomes_of(edit replay, @plan, probes, inputs) else continue
    if outcomes.size < 2 { continue }
    overlap = outcomes.sum(outcome => outcome.size(@plan).pow(2))
    trials.push(Trial { inputs, overlap, length: inputs.sum(n => digits.format_exact(n).size) })
  }

  trials.sort_by(trial => (trial.overlap, trial.length))
  trials.first_where(trial => @is_new(trial.inputs))
}

// A sample's own value is sometimes the only one that matters, as with a code for a kind of
// account.
fn Hunt.draw_inputs(self, domains: [Domain], edit rng: Rng) -> List<Number> {
  sample = @samples.inputs_of(rng.below(@samples.row_count()))
  List.filled_by(domains.size, i => {
    if rng.below(4) == 0 and domains[i].has(sample[i]) {
      sample[i]
    } else {
      domains[i].draw(edit rng)
    }
  })
}

fn Hunt.is_new(self, inputs: [Number]) -> Bool {
  @samples.pages.all(page => page.row_count.all_below(row => {
    inputs.size.any_below(i => page.columns[i].get(row)?.equals(inputs[i]) == false)
  }))
}

fn Hunt.probes(self, edit rng: Rng) -> List<Family> {
  if @is_probed_whole { return copy @survivors }
  List.filled_by(probes_picked, _ => {
    family.pick_candidate(@plan.formula, @survivors[rng.below(@survivors.size)], edit rng)
  })
}

// Sorts the batch's candidates by their answers. Returns none if any answer is undefined, as
// there's no telling what the old system would print then.
fn outcomes_of(edit replay: Replay, plan: Plan, batch: Batch, inputs: [Number]) -> List<Outcome>? {
  var outcomes = List<Outcome>(), answers = List<Number>(), is_defined = true
  replay.run(plan, batch, Row { inputs }, part => {
    answers.clear()
    for slot in plan.result_slots {
      if part.values[slot] is :number(answer) { answers.push(answer) } else { is_defined = false }
    }

    if not is_defined { return }
    at = outcomes.partition_point(outcome => compare(outcome.answers, answers) < 0)
    if at == outcomes.size or compare(outcomes[at].answers, answers) != 0 {
      outcomes.insert(at, Outcome { answers, families: [] })
    }

    outcomes[at].families.push(copy part.family)
  })

  if is_defined { outcomes } else { none }
}

fn compare(a: [Number], b: [Number]) -> Int {
  for i, number in a {
    order = number.compare(b[i])
    if order != 0 { return order }
  }

  0
}

fn Outcome.size(self, plan: Plan) -> Int {
  count = family.candidate_count(plan.formula, @families).to_integer()
  count.to_int() else panic("a trial has only a few probes")
}

fn Outcome.merged(self, plan: Plan) -> Outcome {
  Outcome { answers: @answers, families: family.merge(plan.formula, @families) }
}
