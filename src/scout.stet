// Finds the candidates that fail the fewest rows, by branch and bound.
//
// A family's bounds settle most rows for all of its candidates at once: they all fail it, or none
// does. The family is dropped as soon as it has failed too many. Otherwise it's divided, and its
// parts are tried on just the rows that were left open.
import parallel
import ./block { Block }
import ./engine { Engine, Rows }
import ./family { Family }
import ./lanes { for_each_in, lane_count }
import ./plan { Plan }
import ./replay { Batch }
import ./samples { Samples }
import ./splitter { Split, Splitter }

// Only the first `row_count` rows are looked at.
pub data Scout {
  plan: read Plan,
  samples: read Samples,
  engine: read Engine,
  splitter: read Splitter,
  row_count: Size,
}

// The families that fail each set of rows. It keeps the `capacity` smallest sets, and their ties.
pub type Shortlist {
  capacity: Size,
  pub readonly max_failures: Size,
  sizes: List<Size> = [],  // of the smallest sets, in order
  families: Map<List<Size>, List<Family>> = Map(),
}

fn Shortlist.add(edit self, take rows: List<Size>, take families: List<Family>) {
  if rows.size > @max_failures { return }
  if not @families.has(rows) {
    @sizes.insert(@sizes.partition_point(size => size <= rows.size), rows.size)
    @sizes.truncate(@capacity)
    if @sizes.size == @capacity and @sizes[@capacity - 1] < @max_failures {
      @max_failures = @sizes[@capacity - 1]
      @families.retain((other, _) => other.size <= @max_failures)
    }
  }

  @families.get_or_insert(rows, []).append(families)
}

// Candidates that fail just these rows, which are in order.
pub data Finalist { rows: List<Size>, families: List<Family> }

// The rows that a lead has failed, in no order. There can be a million, so its parts share them.
type Failures { shared: List<Frozen<List<Size>>> = [], own: List<Size> = [], size: Size = 0 }

// Fewer rows than this are quicker to copy than to share.
const rows_worth_sharing = 256

fn Failures.push(edit self, row: Size) {
  @own.push(row)
  @size += 1
}

fn Failures.share(edit self) {
  if @own.size >= rows_worth_sharing { @shared.push(Frozen.of(replace(edit @own, []))) }
}

fn Failures.sorted(self) -> List<Size> {
  var rows = copy @own
  for run in @shared { rows.extend(run[..]) }
  rows.sort()
  rows
}

// A family, and what's known of the rows before `next_row`. Those that aren't listed are
// reproduced.
data Lead {
  family: Family,
  failed: Failures = Failures {},
  open: List<Size> = [],
  next_row: Size = 0,
  split: Split? = none,
}

// A lead takes in more rows until this many are open, and one more for each that it may fail. If
// it's divided before it has seen enough rows to be dropped, each part has to go through the rest.
const open_rows_wanted = 192

// Cores can't share a bound as they work, so they follow a few leads each and then compare notes.
const jobs_per_wave = 16
const steps_per_job = 48

// Returns the candidates among these that fail the `count` smallest sets of rows, and any that tie
// with them, if they're within `max_failures`. Smaller sets come first.
pub fn Scout.finalists(self, among: [Family], count: Size, max_failures: Size) -> List<Finalist> {
  var leads = among.map(family => Lead { family })
  var list = Shortlist { capacity: count, max_failures }
  while not leads.is_empty() {
    steps = if leads.size < jobs_per_wave { 4 } else { steps_per_job }
    wave = leads.split_off(max(leads.size - jobs_per_wave, 0))
    results = parallel.map(wave, lead => @follow(lead, steps, Shortlist {
      capacity: count,
      max_failures: list.max_failures,
    }))

    for (left, found) in take results {
      leads.append(left)
      for rows, families in found.families { list.add(rows, families) }
    }

    leads.retain(lead => lead.failed.size <= list.max_failures)
    leads.sort_by_int(lead => -lead.doubt())
  }

  list.families.map((rows, families) => Finalist { rows, families }).sorted_by(one => one.rows.size)
}

// Says whether all of the family's candidates surely fail some row from `row_count` up to `end`.
pub fn Scout.finds_sure_miss(self, family: Family, end: Size) -> Bool {
  per_job = 16 * lane_count
  misses = parallel.filled_by((end - @row_count).ceil_div(per_job), job => {
    var block = copy @engine.walk.block
    start = @row_count + job * per_job
    for first in start..min(start + per_job, end) by lane_count {
      block.load_run(@plan, @samples, first, min(lane_count, end - first))
      if block.bound(@plan, family).missed != 0 { return true }
    }

    false
  })

  misses.has(true)
}

// The lower this is, the more promising the lead.
fn Lead.doubt(self) -> Int { 4 * @failed.size + @open.size }

// Returns the leads that are left after this many steps.
fn Scout.follow(
  self,
  take start: Lead,
  steps: Size,
  take list: Shortlist,
) -> (List<Lead>, Shortlist) {
  var engine = copy @engine, leads: List<Lead> = [start]
  for _ in 0..steps {
    var lead = leads.pop() else break
    @take_in_rows(edit engine.walk.block, edit lead, list.max_failures)
    if lead.failed.size > list.max_failures { continue }
    if lead.open.is_empty() {
      list.add(lead.failed.sorted(), [take lead.family])
      continue
    }

    lead.failed.share()
    var parts = @divide(edit engine, lead)
    @try_open_rows(edit engine.walk.block, edit parts.0, lead.open[parts.1..], list.max_failures)
    parts.0.retain(part => part.failed.size <= list.max_failures)
    parts.0.sort_by(part => -part.doubt())
    leads.append(take parts.0)
  }

  (leads, list)
}

fn Scout.take_in_rows(self, edit block: Block, edit lead: Lead, max_failures: Size) {
  while lead.next_row < @row_count
      and lead.open.size < open_rows_wanted + max_failures
      and lead.failed.size <= max_failures {
    (first, count) = (lead.next_row, min(lane_count, @row_count - lead.next_row))
    block.load_run(@plan, @samples, first, count)
    @try_block(edit block, edit lead, 0, k => first + k)
    lead.next_row += count
  }
}

inline fn Scout.try_block(
  self,
  edit block: Block,
  edit lead: Lead,
  first_stage: Size,
  row: fn(Size) -> Size,
) {
  verdict = block.bound(@plan, lead.family, first_stage)
  for_each_in(verdict.missed, k => lead.failed.push(row(k)))
  for_each_in(verdict.unsure, k => lead.open.push(row(k)))
  @splitter.consider(@plan, block, lead.family, verdict.unsure, edit lead.split)
}

// Returns the parts of a lead, and how many of its open rows were settled in making them.
fn Scout.divide(self, edit engine: Engine, lead: Lead) -> (List<Lead>, Size) {
  if lead.split is some(split) {
    families = @splitter.divide(@plan, engine.walk.block, lead.family, split)
    return (
      families.map(family => Lead { family, failed: lead.failed, next_row: lead.next_row }),
      0,
    )
  }

  // Bounds can do no more, so the rows are replayed on Numbers until one of them splits the family.
  var failed = copy lead.failed, parts = List<Lead>()
  batch = Batch.of(@plan, [lead.family])
  for done, row in lead.open {
    var outcomes = Batch.new(@plan)
    engine.replay_exactly(@plan, @samples, batch, Rows { first: row, max_failures: 1 }, part => {
      outcomes.push(part.family, part.failures)
    })

    if outcomes.size() == 1 and done + 1 < lead.open.size {
      if outcomes.failures[0] > 0 { failed.push(row) }
      continue
    }

    for i, failures in outcomes.failures {
      parts.push(Lead { family: outcomes.family(i), failed, next_row: lead.next_row })
      if failures > 0 { parts[i].failed.push(row) }
    }

    return (parts, done + 1)
  }

  panic("a lead that's divided has an open row")
}

// Each part keeps the bounds of the one before it, as far as they have the same roundings.
fn Scout.try_open_rows(
  self,
  edit block: Block,
  edit parts: [Lead],
  rows: [Size],
  max_failures: Size,
) {
  shared = @plan.stages.find_where(stage => {
    (first, end) = (stage.step.first, stage.step.end)
    parts.any(part => part.family[first..end] != parts[0].family[first..end])
  }) else 0

  for some_rows in rows.chunks(lane_count) {
    if parts.all(part => part.failed.size > max_failures) { return }
    block.load(@plan, @samples, some_rows)
    var first_stage = 0
    for edit part in parts {
      if part.failed.size > max_failures { continue }
      @try_block(edit block, edit part, first_stage, k => some_rows[k])
      first_stage = shared
    }
  }
}
