// Looks for a new input on which the surviving explanations disagree.
//
// The search is random, with a fixed seed, and may try just some of the explanations. But it only
// proposes an input. What's reported comes from replaying that input under every one of them.
import parallel
import random { Rng }
import ./confirm
import ./digits
import ./domain { Domain, SmallDomain }
import ./engine { Engine }
import ./family { Family }
import ./formula { Formula }
import ./number { Number }
import ./plan { Plan }
import ./replay { Batch, Replay, Row }
import ./rounding { Modes }
import ./samples { Samples }
import ./trials { Tries }
import ./walk { Walk }

// The explanations that give these answers, of which there's one for each result column.
pub data Outcome { answers: List<Number>, families: List<Family> }

// There are at least two outcomes, in order of their answers, and each explanation is in one.
pub data Suggestion {
  inputs: List<Number>,
  places: List<Size>,
  is_beyond_samples: Bool,
  outcomes: List<Outcome>,
}

// A round has its own random numbers. The search ends with the first wave of rounds that finds
// anything.
const tries_per_round = 64
const rounds_per_wave = 16
const max_waves_at_once = 16

// If there are more explanations than this, each round tries its inputs on a few that it picks.
const max_probed_whole = 256
const probes_picked = 64

// Trials are compared by `overlap`, which counts the pairs of explanations that they leave
// together, and then by how long they are to type.
pub data Trial { inputs: List<Number>, overlap: Int, length: Int }

// With no engine, each input is tried by itself on Numbers. The suggestion is the same.
data Hunt {
  plan: read Plan,
  samples: read Samples,
  engine: Engine?,
  survivors: [Family],
  batch: Batch,  // of the survivors
  hull: Family,
  is_probed_whole: Bool,
}

// Spends half of the tries in the inputs' usual ranges, and then the rest in wider ones.
pub fn find(plan: Plan, samples: Samples, survivors: [Family], tries: Size) -> Suggestion? {
  claim if succeeds and result is some(found) {
    confirm.tell_apart(found.outcomes, plan, found.inputs)
  }

  found = try find_with(Engine.new(plan, samples), plan, samples, survivors, tries)
  confirm.outcomes(found.outcomes, plan, found.inputs)
  found
}

fn find_with(
  take engine: Engine?,
  plan: Plan,
  samples: Samples,
  survivors: [Family],
  tries: Size,
) -> Suggestion? {
  is_probed_whole = are_few(plan.formula, survivors)
  batch = Batch.of(plan, survivors.sorted())
  hunt = Hunt { plan, samples, engine, survivors, hull: batch.hull(), batch, is_probed_whole }
  usual = domain.usual_domains(plan.formula, samples)
  wider = domain.wider_domains(plan.formula, usual)
  (inputs, outcomes) =
    try (hunt.search(usual, tries - tries / 2) else hunt.search(wider, tries / 2))
  is_beyond_samples = inputs.size.any_below(i => not usual[i].has(inputs[i]))
  Suggestion { inputs, places: usual.map(range => range.places), is_beyond_samples, outcomes }
}

// Waves that find nothing are short, so more and more of them are run at a time.
fn Hunt.search(self, domains: [Domain], tries: Size) -> (List<Number>, List<Outcome>)? {
  rounds = tries.ceil_div(tries_per_round)
  var first = 0, wave_count = 1
  while first < rounds {
    end = min(first + wave_count * rounds_per_wave, rounds)
    jobs = parallel.filled_by((end - first).ceil_div(wave_count), job => {
      start = first + job * wave_count
      @run_rounds(domains, start, min(start + wave_count, end), tries)
    })

    for wave in jobs.flatten().chunks(rounds_per_wave) {
      if @best_of(wave.flatten()) is some(found) { return found }
    }

    (first, wave_count) = (end, min(2 * wave_count, max_waves_at_once))
  }

  none
}

// Lanes only bound a long number, so they let through trials that have to be passed over here.
fn Hunt.best_of(self, take trials: List<Trial>) -> (List<Number>, List<Outcome>)? {
  trials.sort_by(trial => (trial.overlap, trial.length))
  if trials.is_empty() { return none }
  var replay = Replay.new(@plan)
  batch = Batch.of(@plan, @survivors)
  for trial in trials {
    all = outcomes_of(edit replay, @plan, batch, trial.inputs)
    if replay.has_stopped or @samples.has_inputs(trial.inputs) { continue }
    return (trial.inputs, (try all).map(outcome => outcome.merged(@plan)))
  }

  none
}

// Returns the trials of each round that tell some probes apart.
fn Hunt.run_rounds(
  self,
  domains: [Domain],
  first: Size,
  end: Size,
  tries: Size,
) -> List<List<Trial>> {
  small = domains.filter_map(domain => domain.small())
  var engine = copy @engine
  List.filled_by(end - first, i => {
    rng = random.stream(0, first + i)
    count = min(tries_per_round, tries - (first + i) * tries_per_round)
    if small.size == domains.size and edit engine is some(own) {
      @quick_round(edit own.walk, small, rng, count)
    } else {
      @plain_round(domains, rng, count)
    }
  })
}

fn Hunt.plain_round(self, domains: [Domain], start: Rng, count: Size) -> List<Trial> {
  var rng = copy start, replay = Replay.new(@plan), trials = List<Trial>()
  probes = @probes(edit rng)
  for _ in 0..count {
    inputs = draw_inputs(@samples, domains, edit rng)
    if Trial.of(inputs, @shares(edit replay, probes, inputs)) is some(trial) { trials.push(trial) }
  }

  trials
}

// Most inputs tell no survivors apart, and then the probes aren't needed.
fn Hunt.quick_round(
  self,
  edit walk: Walk,
  domains: [SmallDomain],
  start: Rng,
  count: Size,
) -> List<Trial> {
  var rng = copy start, trials = List<Trial>()
  @skip_probes(edit rng)
  var tries = Tries.draw(@samples, domains, count, edit rng)
  tries.drop_by_bounds(@plan, edit walk, @hull)
  tries.drop_by_replay(@plan, edit walk, @batch, max_probed_whole)
  if tries.count == 0 { return trials }

  rng = start
  var replay = Replay.new(@plan)
  probes = @probes(edit rng)
  for lane, settled in tries.shares(@plan, edit walk, probes) {
    inputs = tries.inputs(lane)
    if Trial.of(inputs, settled else @shares(edit replay, probes, inputs)) is some(trial) {
      trials.push(trial)
    }
  }

  trials
}

// Returns how many of the probes give each answer, or nothing if there are no outcomes.
fn Hunt.shares(self, edit replay: Replay, probes: Batch, inputs: [Number]) -> List<Int> {
  (outcomes_of(edit replay, @plan, probes, inputs) else []).map(outcome => outcome.size(@plan))
}

pub fn Trial.of(inputs: [Number], shares: [Int]) -> Trial? {
  if shares.size < 2 { return none }
  overlap = shares.sum(share => share * share)
  Trial { inputs, overlap, length: inputs.sum(n => digits.format_exact(n).size) }
}

// A sample's own value is sometimes the only one that matters, as with a code for a kind of
// account.
pub fn draw_inputs(samples: Samples, domains: [Domain], edit rng: Rng) -> List<Number> {
  sample = samples.inputs_of(rng.below(samples.row_count()))
  List.filled_by(domains.size, i => {
    if rng.below(4) == 0 and domains[i].has(sample[i]) {
      sample[i]
    } else {
      domains[i].draw(edit rng)
    }
  })
}

// Says whether there are few enough explanations to try each input on all of them.
pub fn are_few(formula: Formula, survivors: [Family]) -> Bool {
  family.candidate_count(formula, survivors).to_u64() is some(count) and count <= max_probed_whole
}

pub fn pick_probes(formula: Formula, survivors: [Family], edit rng: Rng) -> List<Family> {
  List.filled_by(probes_picked, _ => {
    family.pick_candidate(formula, survivors[rng.below(survivors.size)], edit rng)
  })
}

fn Hunt.probes(self, edit rng: Rng) -> Batch {
  if @is_probed_whole { return @batch }
  Batch.of(@plan, pick_probes(@plan.formula, @survivors, edit rng).sorted())
}

// Uses up the random numbers that `probes` would.
fn Hunt.skip_probes(self, edit rng: Rng) {
  if @is_probed_whole { return }
  for _ in 0..probes_picked {
    picked = @survivors[rng.below(@survivors.size)]
    for step in @plan.formula.steps { _ = rng.below(family.rounding_count(picked, step)) }
  }
}

// Sorts the batch's candidates by their answers. Returns none if any answer is undefined, as
// there's no telling what the old system would print then, or if it would take a long number.
fn outcomes_of(edit replay: Replay, plan: Plan, batch: Batch, inputs: [Number]) -> List<Outcome>? {
  var outcomes = List<Outcome>(), answers = List<Number>(), is_defined = true
  replay.run(plan, batch, Row { inputs, stops_at_long_number: true }, part => {
    answers.clear()
    for slot in plan.result_slots {
      if part.values[slot] is :number(answer) { answers.push(answer) } else { is_defined = false }
    }

    if is_defined { add_outcome(edit outcomes, answers, part.family) }
  })

  if is_defined and not replay.has_stopped { outcomes } else { none }
}

// Lists the family under its answers, and keeps the outcomes in order.
pub inline fn add_outcome(edit outcomes: List<Outcome>, answers: [Number], family: [Modes]) {
  at = outcomes.partition_point(outcome => compare(outcome.answers, answers) < 0)
  if at == outcomes.size or compare(outcomes[at].answers, answers) != 0 {
    outcomes.insert(at, Outcome { answers, families: [] })
  }

  outcomes[at].families.push(copy family)
}

fn compare(a: [Number], b: [Number]) -> Int {
  for i, number in a {
    order = number.compare(b[i])
    if order != 0 { return order }
  }

  0
}

pub fn Outcome.size(self, plan: Plan) -> Int {
  count = family.candidate_count(plan.formula, @families).to_integer()
  count.to_int() else panic("a trial has only a few probes")
}

fn Outcome.merged(self, plan: Plan) -> Outcome {
  Outcome { answers: @answers, families: family.merge(plan.formula, @families) }
}
