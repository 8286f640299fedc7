// Looks for a new account on whose last row the surviving explanations disagree.
import parallel
import random { Rng }
import ./account_bounds { Bounds }
import ./account_confirm
import ./domain { Domain }
import ./family { Family }
import ./lanes { is_in, lane_count }
import ./ledger { Inputs, Ledger }
import ./number { Number }
import ./plan { Plan }
import ./samples { Samples }
import ./suggestion { Found, Outcome, Proposal, Suggestion, rounds_per_wave }

// `count` accounts to try, whose lengths rise evenly from `shortest` to `longest`.
data Band { shortest: Size, longest: Size, count: Size }

fn Band.length(self, index: Size) -> Size {
  @longest - Int(i128(@count - 1 - index) * (@longest - @shortest + 1) / @count)
}

// Shares the tries among accounts of 1 row, 2 rows, 3 to 4 rows, 5 to 8 rows and so on. A band has
// at least one account if there are tries enough, since short ones come first.
fn bands(longest: Size, tries: Size) -> List<Band> {
  var all = List<Band>(), left = tries, shortest = 1
  for bands_left in reverse 1..=u64(longest - 1).bit_width() + 1 {
    end = min(min(max(2 * (shortest - 1), 1), longest), left)
    if end < shortest { break }
    count = max(left / bands_left / end, 1)
    all.push(Band { shortest, longest: end, count })
    (left, shortest) = (left - count * end, end + 1)
  }

  all
}

const rows_per_round = lane_count

// Bounds only save replaying accounts that have one answer. With none, the suggestion is the same.
data Hunt {
  plan: read Plan,
  samples: read Samples,
  survivors: [Family],
  hull: Family,
  is_probed_whole: Bool,
  is_fixed: List<Bool>,  // for each input, whether it stays the same within every sample account
  bounds: Bounds?,
  ledger: Ledger,
}

pub fn find(plan: Plan, samples: Samples, survivors: [Family], tries: Size) -> Suggestion? {
  claim if succeeds and result is some(found) {
    account_confirm.tell_apart(found.outcomes, plan, found.rows)
  }

  bounds = Bounds.new(plan, samples, samples.accounts)
  found = try Hunt.new(plan, samples, survivors, bounds).run(tries)
  account_confirm.outcomes(found.outcomes, plan, found.rows)
  found
}

fn Hunt.new(plan: Plan, samples: Samples, survivors: [Family], take bounds: Bounds?) -> Hunt {
  var ledger = Ledger.new(plan)
  ledger.stops_at_long_number = true
  Hunt {
    plan,
    samples,
    survivors,
    hull: family.hull(plan.formula, survivors),
    is_probed_whole: suggestion.are_few(plan.formula, survivors),
    is_fixed: fixed_inputs(samples),
    bounds,
    ledger,
  }
}

fn Hunt.run(self, tries: Size) -> Suggestion? {
  suggestion.search_ranges(@plan.formula, @samples, tries, (ranges, part) => @search(ranges, part))
}

fn fixed_inputs(samples: Samples) -> List<Bool> {
  var is_fixed = List.filled(samples.input_columns.size, true)
  for account in samples.accounts {
    first = samples.inputs_of(account[0])
    for row in account[1..] {
      for i, number in samples.inputs_of(row) {
        if not number.equals(first[i]) { is_fixed[i] = false }
      }
    }
  }

  is_fixed
}

fn Hunt.search(self, domains: [Domain], tries: Size) -> Found? {
  longest = @samples.accounts.map(account => account.size).max() else panic("there's an account")
  var rounds_done = 0
  for band in bands(longest, tries) {
    per_round = rows_per_round.ceil_div(band.longest)
    for first in 0..band.count by per_round * rounds_per_wave {
      round_count = min((band.count - first).ceil_div(per_round), rounds_per_wave)
      rounds = parallel.filled_by(round_count, round => {
        start = first + round * per_round
        lengths = List.filled_by(min(per_round, band.count - start), i => band.length(start + i))
        @run_round(domains, lengths, random.stream(0, rounds_done + round))
      })

      if @best_of(rounds.flatten()) is some(found) { return found }
      rounds_done += round_count
    }
  }

  none
}

// Returns the accounts that tell some probes apart.
fn Hunt.run_round(self, domains: [Domain], lengths: [Size], start: Rng) -> List<Proposal> {
  var rng = copy start, ledger = copy @ledger, proposals = List<Proposal>()
  probes = if @is_probed_whole {
    copy @survivors
  } else {
    suggestion.pick_probes(@plan.formula, @survivors, edit rng)
  }

  tried = lengths.map(length => @draw_account(domains, length, edit rng))
  open = @bounds?.might_differ(@hull, tried) else lanes.first_lanes(tried.size)
  for lane, rows in tried {
    if not is_in(open, lane) { continue }
    shares = suggestion.shares_of(@plan, outcomes_of(edit ledger, @plan, probes, rows))
    if Proposal.of(rows, shares) is some(proposal) { proposals.push(proposal) }
  }

  proposals
}

fn Hunt.draw_account(self, domains: [Domain], length: Size, edit rng: Rng) -> Inputs {
  var rows: Inputs =
    List.filled_by(length, _ => suggestion.draw_inputs(@samples, domains, edit rng))
  for row in 1..length {
    for i, is_fixed in @is_fixed {
      if is_fixed { rows[row][i] = rows[0][i] }
    }
  }

  rows
}

fn Hunt.best_of(self, take proposals: List<Proposal>) -> Found? {
  suggestion.sort_best_first(edit proposals)
  var ledger = copy @ledger
  for Proposal { rows, .. } in proposals {
    if @samples.has_account(rows) { continue }
    outcomes = outcomes_of(edit ledger, @plan, @survivors, rows) else continue
    return (
      rows,
      outcomes.map(one => Outcome { ..one, families: family.regroup(@plan.formula, one.families) }),
    )
  }

  none
}

// Sorts the candidates by their answers on the last row. Returns none if an answer on any row is
// undefined, or if it would take a long number.
fn outcomes_of(
  edit ledger: Ledger,
  plan: Plan,
  families: [Family],
  rows: Inputs,
) -> List<Outcome>? {
  var outcomes = List<Outcome>(), left = copy families, answers = List<Number>()
  while left.pop() is some(next) {
    var part = next
    if not ledger.follow(plan.formula, rows, edit part, edit left) { return none }
    for row in 0..rows.size {
      answers.clear()
      for slot in plan.result_slots {
        :number(answer) = ledger.answer(row, slot) else return none
        answers.push(answer)
      }
    }

    suggestion.add_outcome(edit outcomes, answers, part)
  }

  outcomes
}
