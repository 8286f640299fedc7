// Finds the candidates that fail the fewest rows of the accounts.
//
// A lead is a family, and what it's known to fail so far. The leads that have failed least are
// always followed first, so the others go through no more accounts than it takes to fall behind.
// Bounds settle most accounts for a whole family at once. If they don't, the family is divided, and
// an account that's still open after that is replayed at full length.
import parallel
import ./account_bounds { Bounds, Findings }
import ./block { Block }
import ./family { Family }
import ./lanes { is_in, lane_count }
import ./ledger { Ledger }
import ./plan { Plan }
import ./ranking { Fit, Miss, Ranking, Score }
import ./samples { Account, Samples }
import ./splitter { Split }

// Returns the candidates that reproduce every result. No two of the families overlap.
pub fn survivors(plan: Plan, samples: Samples) -> List<Family> {
  Search.new(plan, samples).run(1, 0).first()?.families else []
}

// Returns the closest fits in order, which are fewer than `fit_count` only if there are no others.
pub fn closest(plan: Plan, samples: Samples, fit_count: Size) -> List<Fit> {
  require fit_count > 0

  Search.new(plan, samples).run(fit_count, samples.row_count())
}

// An account in which a lead's candidates may not all have the same misses. They all fail at least
// this many of its rows.
data Doubt { account: Size, failing_rows: Size = 0 }

// No candidate in the family is closer than `score`. In each account before `next` that isn't in
// doubt, they all have the same misses.
data Lead {
  family: Family,
  score: Score = Score {},
  failed: List<Size> = [],      // the settled accounts that have misses
  open: List<Doubt> = [],       // those that the family's bounds don't settle
  inherited: List<Doubt> = [],  // those that were open for a larger family
  next: Size = 0,
  split: Split? = none,
}

// Returns a lead for a part of the family.
fn Lead.narrowed_to(self, take family: Family) -> Lead {
  var part = Lead { ..self, family }
  part.reopen()
  part
}

// Once the family is smaller, its bounds may settle what was open.
fn Lead.reopen(edit self) {
  @inherited = replace(edit @open, []) + @inherited
  @split = none
}

// Takes in a better score for an account that was in doubt.
fn Lead.rescore(edit self, doubt: Doubt, score: Score) {
  @score.failing_rows += score.failing_rows - doubt.failing_rows
  @score.allow_for(score.worst_miss)
}

// Of leads with the same score, the newest comes first, which keeps the queue short.
data Queued { lead: Lead, serial: Size }

fn is_before(a: Queued, b: Queued) -> Bool {
  order = a.lead.score.compare(b.lead.score)
  order < 0 or (order == 0 and a.serial > b.serial)
}

// `accounts` has those with a result, shortest first. With no bounds, the findings are the same.
data Search {
  plan: read Plan,
  samples: read Samples,
  accounts: List<Account>,
  bounds: Bounds?,
  ledger: Ledger,
}

fn Search.new(plan: Plan, samples: Samples) -> Search {
  var accounts = samples.accounts.filter(account => {
    account.any(row => samples.results_of(row).any(result => result is not none))
  })

  accounts.sort_by_int(account => account.size)
  bounds = Bounds.new(plan, samples, accounts)
  Search { plan, samples, accounts, bounds, ledger: Ledger.new(plan) }
}

// Cores can't share a queue as they work, so they take a turn with a few leads each.
const jobs_per_wave = 16
const leads_per_job = 4
const rows_per_turn = 4096

// What a job leaves to be followed, and what it has followed to the end.
data Progress { leads: List<Lead> = [], fits: List<Fit> = [] }

fn Search.run(self, fit_count: Size, max_failures: Size) -> List<Fit> {
  require fit_count > 0

  var ranking = Ranking.new(fit_count), queue = Heap<Queued>(), serial = 0
  var wave: List<Lead> = [Lead { family: family.every_candidate(@plan.formula) }]
  while not wave.is_empty() {
    allowed = ranking.max_failures() else max_failures
    jobs = wave.chunks(wave.size.ceil_div(jobs_per_wave)).list()
    for progress in take parallel.map(jobs, leads => @take_turns(leads, allowed)) {
      Progress { leads, fits } = take progress
      for fit in take fits { ranking.add(fit) }
      for lead in take leads {
        serial += 1
        if lead.score.failing_rows <= allowed { queue.push(Queued { lead, serial }, is_before) }
      }
    }

    wave = @next_wave(edit queue, ranking.bar())
  }

  ranking.fits.map(fit => Fit { ..fit, families: family.regroup(@plan.formula, fit.families) })
}

// Returns no leads once none of them could match the bar.
fn Search.next_wave(self, edit queue: Heap<Queued>, bar: read Fit?) -> List<Lead> {
  var wave = List<Lead>()
  while wave.size < jobs_per_wave * leads_per_job and queue.peek() is some(Queued { lead, .. }) {
    if lead.score.is_beyond(bar) { break }

    // Listing a lead's misses can take long, so that waits until no other lead could be closer.
    if @is_done(lead) and wave.first() is some(best) and best.score.compare(lead.score) < 0 {
      break
    }

    wave.push((queue.pop(is_before) else panic("a lead was just seen")).lead)
  }

  wave
}

fn Search.has_more_to_bound(self, lead: Lead) -> Bool {
  lead.next < @accounts.size or not lead.inherited.is_empty()
}

fn Search.is_done(self, lead: Lead) -> Bool {
  lead.open.is_empty() and not @has_more_to_bound(lead)
}

data Scratch { ledger: Ledger, block: Block? }

fn Search.take_turns(self, leads: [Lead], max_failures: Size) -> Progress {
  var scratch = Scratch { ledger: @ledger, block: @bounds?.block }, progress = Progress {}
  for lead in leads {
    if @is_done(lead) {
      progress.fits.push(@fit_of(edit scratch.ledger, lead))
    } else {
      @advance(edit scratch, lead, max_failures, edit progress.leads)
    }
  }

  progress
}

// Takes a lead through more accounts, until its turn is over or it has failed twice as many rows.
fn Search.advance(
  self,
  edit scratch: Scratch,
  take lead: Lead,
  max_failures: Size,
  edit out: List<Lead>,
) {
  limit = min(2 * lead.score.failing_rows, max_failures)
  var work = 0
  while not @is_done(lead) and lead.score.failing_rows <= limit and work < rows_per_turn {
    // A lead that's failing many rows may well fall behind before it has to be divided.
    if @has_more_to_bound(lead) and lead.open.size < lane_count + lead.score.failing_rows {
      work += @bound_more(edit scratch.block, edit lead, max_failures)
    } else if lead.split is some(split) and @bounds is some(bounds) {
      families = bounds.splitter.divide(@plan, bounds.block, lead.family, split)
      return out.append(families.map(family => lead.narrowed_to(family)))
    } else {
      work += @settle_one(edit scratch.ledger, edit lead, edit out)
    }
  }

  out.push(lead)
}

// Bounds a block of accounts, and returns how long the longest is.
fn Search.bound_more(self, edit scratch: Block?, edit lead: Lead, max_failures: Size) -> Size {
  var doubts = copy lead.inherited.first_items(lane_count)
  lead.inherited.remove_range(0, doubts.size)
  while doubts.size < lane_count and lead.next < @accounts.size {
    doubts.push(Doubt { account: lead.next })
    lead.next += 1
  }

  accounts = doubts.map(doubt => @accounts[doubt.account][..])
  findings = if @bounds is some(bounds) and edit scratch is some(block) {
    elsewhere = lead.score.failing_rows - doubts.sum(doubt => doubt.failing_rows)
    bounds.judge(edit block, lead.family, accounts, max_failures - elsewhere)
  } else {
    Findings { open: lanes.first_lanes(doubts.size) }
  }

  for lane, doubt in doubts {
    failing_rows = max(doubt.failing_rows, findings.failing_rows[lane])
    lead.rescore(doubt, Score { failing_rows, worst_miss: :number(findings.worst_miss) })
    if is_in(findings.open, lane) {
      lead.open.push(Doubt { ..doubt, failing_rows })
    } else if failing_rows > 0 {
      lead.failed.push(doubt.account)
    }
  }

  if findings.open != 0 and findings.split is some(split) {
    if lead.split is not some(other) or other.weight < split.weight { lead.split = split }
  }

  accounts.map(rows => rows.size).max() else panic("there was more to bound")
}

// Replays an open account at full length, and returns how long it is. If that splits the family,
// the lead goes on with one part, and the others are added to `out`.
fn Search.settle_one(self, edit ledger: Ledger, edit lead: Lead, edit out: List<Lead>) -> Size {
  doubt = lead.open.first() else panic("a lead that isn't done has an account in doubt")
  var others = List<Family>()
  misses = @misses_in(edit ledger, doubt.account, edit lead.family, edit others)
  for family in others { out.push(lead.narrowed_to(family)) }

  _ = lead.open.remove(0)
  lead.rescore(doubt, Score.of(misses, @samples))
  if not misses.is_empty() { lead.failed.push(doubt.account) }
  if not others.is_empty() { lead.reopen() }
  @accounts[doubt.account].size
}

// Returns the misses of a part of the family, which it's narrowed to. The rest go in `others`.
fn Search.misses_in(
  self,
  edit ledger: Ledger,
  index: Size,
  edit family: Family,
  edit others: List<Family>,
) -> List<Miss> {
  account = @accounts[index][..]
  if not ledger.follow(
    @plan.formula,
    @samples.inputs_of_account(account),
    edit family,
    edit others,
  ) {
    panic("this ledger has no limits")
  }

  var misses = List<Miss>()
  for at, row in account {
    misses.append(ranking.misses_of(@plan, @samples, row, slot => ledger.answer(at, slot)))
  }

  misses
}

// Any part of a lead that's done has the misses of all of it.
fn Search.fit_of(self, edit ledger: Ledger, lead: Lead) -> Fit {
  var part = copy lead.family, others = List<Family>(), misses = List<Miss>()
  for index in lead.failed {
    misses.append(@misses_in(edit ledger, index, edit part, edit others))
  }

  misses.sort_by_int(miss => miss.row)
  Fit { misses, score: lead.score, families: [lead.family] }
}
