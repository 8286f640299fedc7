// Looks for a new input on which the surviving explanations disagree.
import parallel
import random { Rng }
import ./confirm
import ./domain { Domain, SmallDomain }
import ./engine { Engine }
import ./family { Family }
import ./number { Number }
import ./plan { Plan }
import ./replay { Batch, Replay, Row }
import ./samples { Samples }
import ./suggestion { Found, Outcome, Proposal, Suggestion, rounds_per_wave }
import ./tries { Tries }
import ./walk { Walk }

const tries_per_round = 64
const max_waves_at_once = 16

// With no engine, each input is tried by itself on Numbers. The suggestion is the same.
data Hunt {
  plan: read Plan,
  samples: read Samples,
  engine: Engine?,
  survivors: [Family],
  batch: Batch,  // of the survivors
  hull: Family,
  is_probed_whole: Bool,
}

pub fn find(plan: Plan, samples: Samples, survivors: [Family], tries: Size) -> Suggestion? {
  claim if succeeds and result is some(found) {
    found.rows.size == 1 and confirm.tell_apart(found.outcomes, plan, found.rows[0])
  }

  found = try Hunt.new(plan, samples, survivors, Engine.new(plan, samples)).run(tries)
  [inputs] = found.rows else panic("one row is suggested")
  confirm.outcomes(found.outcomes, plan, inputs)
  found
}

fn Hunt.new(plan: Plan, samples: Samples, survivors: [Family], take engine: Engine?) -> Hunt {
  is_probed_whole = suggestion.are_few(plan.formula, survivors)
  batch = Batch.of(plan, survivors.sorted())
  Hunt { plan, samples, engine, survivors, hull: batch.hull(), batch, is_probed_whole }
}

fn Hunt.run(self, tries: Size) -> Suggestion? {
  suggestion.search_ranges(@plan.formula, @samples, tries, (ranges, part) => @search(ranges, part))
}

// Waves that find nothing are short, so more and more of them are run at a time.
fn Hunt.search(self, domains: [Domain], tries: Size) -> Found? {
  rounds = tries.ceil_div(tries_per_round)
  var first = 0, wave_count = 1
  while first < rounds {
    end = min(first + wave_count * rounds_per_wave, rounds)
    jobs = parallel.filled_by((end - first).ceil_div(wave_count), job => {
      start = first + job * wave_count
      @run_rounds(domains, start, min(start + wave_count, end), tries)
    })

    for wave in jobs.flatten().chunks(rounds_per_wave) {
      if @best_of(wave.flatten()) is some(found) { return found }
    }

    (first, wave_count) = (end, min(2 * wave_count, max_waves_at_once))
  }

  none
}

// Lanes only bound a long number, so they let through proposals that have to be passed over here.
fn Hunt.best_of(self, take proposals: List<Proposal>) -> Found? {
  suggestion.sort_best_first(edit proposals)
  if proposals.is_empty() { return none }
  var replay = Replay.new(@plan)
  batch = Batch.of(@plan, @survivors)
  for Proposal { rows, .. } in proposals {
    all = outcomes_of(edit replay, @plan, batch, rows[0])
    if replay.has_stopped or @samples.has_inputs(rows[0]) { continue }
    return (
      rows,
      (try all).map(one => Outcome { ..one, families: family.merge(@plan.formula, one.families) }),
    )
  }

  none
}

// Returns each round's proposals.
fn Hunt.run_rounds(
  self,
  domains: [Domain],
  first: Size,
  end: Size,
  tries: Size,
) -> List<List<Proposal>> {
  small = domains.filter_map(domain => domain.small())
  var engine = copy @engine
  List.filled_by(end - first, i => {
    rng = random.stream(0, first + i)
    count = min(tries_per_round, tries - (first + i) * tries_per_round)
    if small.size == domains.size and edit engine is some(own) {
      @quick_round(edit own.walk, small, rng, count)
    } else {
      @plain_round(domains, rng, count)
    }
  })
}

fn Hunt.plain_round(self, domains: [Domain], start: Rng, count: Size) -> List<Proposal> {
  var rng = copy start, replay = Replay.new(@plan), proposals = List<Proposal>()
  probes = @probes(edit rng)
  for _ in 0..count {
    inputs = suggestion.draw_inputs(@samples, domains, edit rng)
    shares = @shares(edit replay, probes, inputs)
    if Proposal.of([inputs], shares) is some(proposal) { proposals.push(proposal) }
  }

  proposals
}

// Most inputs tell no survivors apart, and then the probes aren't needed.
fn Hunt.quick_round(
  self,
  edit walk: Walk,
  domains: [SmallDomain],
  start: Rng,
  count: Size,
) -> List<Proposal> {
  var rng = copy start, proposals = List<Proposal>()
  if not @is_probed_whole { suggestion.skip_probes(@plan.formula, @survivors, edit rng) }
  var tries = Tries.draw(@samples, domains, count, edit rng)
  tries.drop_by_bounds(@plan, edit walk, @hull)
  tries.drop_by_replay(@plan, edit walk, @batch, suggestion.max_probed_whole)
  if tries.count == 0 { return proposals }

  rng = start
  var replay = Replay.new(@plan)
  probes = @probes(edit rng)
  for lane, settled in tries.shares(@plan, edit walk, probes) {
    inputs = tries.inputs(lane)
    shares = settled else @shares(edit replay, probes, inputs)
    if Proposal.of([inputs], shares) is some(proposal) { proposals.push(proposal) }
  }

  proposals
}

fn Hunt.shares(self, edit replay: Replay, probes: Batch, inputs: [Number]) -> List<Int> {
  suggestion.shares_of(@plan, outcomes_of(edit replay, @plan, probes, inputs))
}

fn Hunt.probes(self, edit rng: Rng) -> Batch {
  if @is_probed_whole { return @batch }
  Batch.of(@plan, suggestion.pick_probes(@plan.formula, @survivors, edit rng).sorted())
}

// Sorts the batch's candidates by their answers. Returns none if any answer is undefined, as
// there's no telling what the old system would print then, or if it would take a long number.
fn outcomes_of(edit replay: Replay, plan: Plan, batch: Batch, inputs: [Number]) -> List<Outcome>? {
  var outcomes = List<Outcome>(), answers = List<Number>(), is_defined = true
  replay.run(plan, batch, Row { inputs, stops_at_long_number: true }, part => {
    answers.clear()
    for slot in plan.result_slots {
      if part.values[slot] is :number(answer) { answers.push(answer) } else { is_defined = false }
    }

    if is_defined { suggestion.add_outcome(edit outcomes, answers, part.family) }
  })

  if is_defined and not replay.has_stopped { outcomes } else { none }
}
