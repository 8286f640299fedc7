// Replays the next blocks of rows on all cores, on the guess that they'll split no family.
//
// After its first rows, a batch is seldom split, so the guess is right for most blocks. What such a
// block does to a family, it also does to any part that an earlier block splits from that family.
import parallel
import ./engine { Engine }
import ./lanes { Mask, lane_count }
import ./walk { Walk }
import ./plan { Plan }
import ./replay { Batch }
import ./samples { Samples }
import ./family { Family }

const min_jobs = 16
const max_blocks_per_job = 32

// With fewer families, bounding the last step takes longer than working it out for each of them.
const families_for_shortcut = 12

// A block that splits no family is calm, and says how many of its rows each one fails.
type Outlook = flawless | calm(failures: List<u8>) | unsettled

pub type Forecast {
  first_row: Size,
  batch: Batch,
  outlooks: List<Outlook>,  // for each block
}

pub fn Forecast.new(
  plan: Plan,
  samples: Samples,
  engine: Engine,
  batch: Batch,
  first_row: Size,
  block_count: Size,
) -> Forecast {
  shortcut = if batch.size() >= families_for_shortcut { plan.with_last_given() } else { none }
  ahead = Lookahead { plan, samples, batch, hull: batch.hull(), shortcut }
  per_job = (block_count / min_jobs).clamp(1, max_blocks_per_job)
  jobs = parallel.filled_by(block_count.ceil_div(per_job), job => {
    first = job * per_job
    ahead.outlooks(
      copy engine.walk,
      first_row + first * lane_count,
      min(per_job, block_count - first),
    )
  })

  Forecast { first_row, batch, outlooks: jobs.flatten() }
}

data Lookahead {
  plan: read Plan,
  samples: read Samples,
  batch: read Batch,
  hull: Family,
  shortcut: Plan?,
}

// Families that have come this far differ little by the last step. So one pair of bounds on that
// step's value settles most rows for all of them, and it's worked out for each only in the others.
fn Lookahead.outlooks(self, take walk: Walk, first_row: Size, count: Size) -> List<Outlook> {
  var failures = List.filled(@batch.size(), u8(0)), is_shortcut_useful = true
  List.filled_by(count, i => {
    first = first_row + i * lane_count
    failures.fill(0)
    walk.block.load_run(@plan, @samples, first, lane_count)
    if is_shortcut_useful and @shortcut is some(shortcut) {
      walk.block.bound_last_value(@plan, @hull)
      if not @add_failures(edit walk, shortcut, edit failures) { return Outlook.unsettled }
      if walk.unsure == 0 { return outlook_of(failures) }

      var rows = List<Size>()
      lanes.for_each_in(walk.unsure, k => rows.push(first + k))
      is_shortcut_useful = rows.size <= lane_count / 4
      walk.block.load(@plan, @samples, rows)
    }

    is_calm = @add_failures(edit walk, @plan, edit failures) and walk.unsure == 0
    if is_calm { outlook_of(failures) } else { :unsettled }
  })
}

// Counts each family's failures in the lanes that aren't unsure. Returns false if one is split.
fn Lookahead.add_failures(self, edit walk: Walk, plan: Plan, edit failures: [u8]) -> Bool {
  var missed = List<Mask>()
  missed.reserve(failures.size)
  if not walk.run(plan, @batch, Size.largest(), @batch.size(), part => missed.push(part.missed)) {
    return false
  }

  for i, rows in missed { failures[i] += u8((rows & ~walk.unsure).count_ones()) }
  true
}

fn outlook_of(failures: [u8]) -> Outlook {
  if failures.all(count => count == 0) { :flawless } else { :calm(failures) }
}

pub fn Forecast.end(self) -> Size { @first_row + @outlooks.size * lane_count }

// Returns how many rows there are from this one to the end of its block.
pub fn Forecast.rest_of_block(self, row: Size) -> Size {
  lane_count - (row - @first_row) % lane_count
}

// Takes a batch that came from the forecast's through the calm blocks at `start`, and returns the
// row that it stopped at.
pub fn Forecast.advance(
  self,
  plan: Plan,
  edit batch: Batch,
  start: Size,
  max_failures: Size,
) -> Size {
  if @rest_of_block(start) != lane_count { return start }
  var row = start, totals = List.filled(@batch.size(), 0)
  for outlook in @outlooks[(start - @first_row) / lane_count..] {
    match outlook {
      :flawless => {}
      :calm(failures) => for i, count in failures { totals[i] += count }
      :unsettled => break
    }

    row += lane_count
  }

  if row == start { return row }

  // The parts are nearly in their families' order, so each search starts where the last one ended.
  var left = Batch.new(plan), origin = 0
  for i, before in batch.failures {
    while not family.overlap(plan.formula, @batch.family(origin), batch.family(i)) {
      origin = (origin + 1) % @batch.size()
    }

    if before + totals[origin] <= max_failures {
      left.push(batch.family(i), before + totals[origin])
    }
  }

  batch = left
  row
}
