// What's suggested to tell the explanations apart, and what the two searches for it share:
// ./suggest looks for one row, and ./account_suggest for a whole account.
//
// Each search is random, with a fixed seed, and may try just some of the explanations, which are
// its probes. But that only proposes inputs. What's reported comes from replaying them under every
// explanation.
import random { Rng }
import ./digits
import ./domain { Domain }
import ./family { Family }
import ./formula { Formula }
import ./ledger { Inputs }
import ./number { Number }
import ./plan { Plan }
import ./rounding { Modes }
import ./samples { Samples }

// The explanations that give these answers, of which there's one for each result column.
pub data Outcome { answers: List<Number>, families: List<Family> }

// Without accounts there's just one row. The outcomes are those of the last row. There are at least
// two, in order of their answers, and each explanation is in one.
pub data Suggestion {
  rows: Inputs,
  places: List<Size>,
  is_beyond_samples: Bool,
  outcomes: List<Outcome>,
}

// What a search finds: some rows, and the outcomes of the last.
pub type Found = (Inputs, List<Outcome>)

// Spends half of the tries in the inputs' usual ranges, and then the rest in wider ones.
pub fn search_ranges(
  formula: Formula,
  samples: Samples,
  tries: Size,
  search: fn([Domain], Size) -> Found?,
) -> Suggestion? {
  usual = domain.usual_domains(formula, samples)
  wider = domain.wider_domains(formula, usual)
  (rows, outcomes) = try (search(usual, tries - tries / 2) else search(wider, tries / 2))
  is_beyond_samples = rows.any(inputs => inputs.size.any_below(i => not usual[i].has(inputs[i])))
  Suggestion { rows, places: usual.map(range => range.places), is_beyond_samples, outcomes }
}

// A round has its own random numbers. A search ends with the first wave of rounds that finds
// anything.
pub const rounds_per_wave = 16

// A sample's own value is sometimes the only one that matters, as with a code for a kind of
// account.
pub fn draw_inputs(samples: Samples, domains: [Domain], edit rng: Rng) -> List<Number> {
  sample = samples.inputs_of(rng.below(samples.row_count()))
  List.filled_by(domains.size, i => {
    if rng.below(4) == 0 and domains[i].has(sample[i]) {
      sample[i]
    } else {
      domains[i].draw(edit rng)
    }
  })
}

// If there are more explanations than this, each round tries its inputs on a few that it picks.
pub const max_probed_whole = 256
const probes_picked = 64

// Says whether there are few enough explanations to try each input on all of them.
pub fn are_few(formula: Formula, survivors: [Family]) -> Bool {
  family.candidate_count(formula, survivors).to_u64() is some(count) and count <= max_probed_whole
}

pub fn pick_probes(formula: Formula, survivors: [Family], edit rng: Rng) -> List<Family> {
  List.filled_by(probes_picked, _ => {
    family.pick_candidate(formula, survivors[rng.below(survivors.size)], edit rng)
  })
}

// Uses up the random numbers that `pick_probes` would.
pub fn skip_probes(formula: Formula, survivors: [Family], edit rng: Rng) {
  for _ in 0..probes_picked {
    picked = survivors[rng.below(survivors.size)]
    for step in formula.steps { _ = rng.below(family.rounding_count(picked, step)) }
  }
}

// Rows that tell some probes apart. `overlap` counts the pairs of probes that they leave together,
// and `length` is how long they are to type.
pub data Proposal { rows: Inputs, overlap: Int, length: Int }

// `shares` says how many of the probes give each answer. Returns none unless there are several.
pub fn Proposal.of(rows: [List<Number>], shares: [Int]) -> Proposal? {
  if shares.size < 2 { return none }
  overlap = shares.sum(share => share * share)
  length = rows.sum(inputs => inputs.sum(n => digits.format_exact(n).size))
  Proposal { rows, overlap, length }
}

pub fn sort_best_first(edit proposals: [Proposal]) {
  proposals.sort_by(proposal => (proposal.rows.size, proposal.overlap, proposal.length))
}

// Returns how many of the probes are in each outcome, or nothing if there are no outcomes.
pub fn shares_of(plan: Plan, outcomes: List<Outcome>?) -> List<Int> {
  (outcomes else []).map(outcome => {
    count = family.candidate_count(plan.formula, outcome.families).to_integer()
    count.to_int() else panic("there are only a few probes")
  })
}

// Lists the family under its answers, and keeps the outcomes in order.
pub inline fn add_outcome(edit outcomes: List<Outcome>, answers: [Number], family: [Modes]) {
  at = outcomes.partition_point(outcome => compare(outcome.answers, answers) < 0)
  if at == outcomes.size or compare(outcomes[at].answers, answers) != 0 {
    outcomes.insert(at, Outcome { answers, families: [] })
  }

  outcomes[at].families.push(copy family)
}

fn compare(a: [Number], b: [Number]) -> Int {
  for i, number in a {
    order = number.compare(b[i])
    if order != 0 { return order }
  }

  0
}
