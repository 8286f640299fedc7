// Replays the next blocks of rows on all cores, on the guess that they'll split no family.
//
// After its first rows, a batch is seldom split, so the guess is right for most blocks. What such a
// block does to a family, it also does to any part that an earlier block splits from that family.
import parallel
import ./engine { Engine }
import ./lanes { lane_count }
import ./plan { Plan }
import ./replay { Batch }
import ./samples { Samples }
import ./family

const blocks_per_job = 8

// A block that splits no family is calm, and says how many of its rows each one fails.
type Outlook = flawless | calm(failures: List<u8>) | unsettled

pub type Forecast {
  first_row: Size,
  batch: Batch,
  outlooks: List<Outlook>,  // for each block
}

pub fn Forecast.new(
  plan: Plan,
  samples: Samples,
  engine: Engine,
  batch: Batch,
  first_row: Size,
  block_count: Size,
) -> Forecast {
  jobs = parallel.filled_by(block_count.ceil_div(blocks_per_job), job => {
    var walk = copy engine.walk, failures = List<u8>()
    first = job * blocks_per_job
    List.filled_by(min(blocks_per_job, block_count - first), i => {
      failures.clear()
      walk.block.load_run(plan, samples, first_row + (first + i) * lane_count, lane_count)
      is_whole = walk.run(plan, batch, Size.largest(), batch.size(), part => {
        failures.push(u8(part.missed.count_ones()))
      })

      if not is_whole or walk.unsure != 0 { return Outlook.unsettled }
      if failures.all(count => count == 0) { Outlook.flawless } else { :calm(failures) }
    })
  })

  Forecast { first_row, batch, outlooks: jobs.flatten() }
}

pub fn Forecast.end(self) -> Size { @first_row + @outlooks.size * lane_count }

// Returns how many rows there are from this one to the end of its block.
pub fn Forecast.rest_of_block(self, row: Size) -> Size {
  lane_count - (row - @first_row) % lane_count
}

// Takes a batch that came from the forecast's through the calm blocks at `start`, and returns the
// row that it stopped at.
pub fn Forecast.advance(
  self,
  plan: Plan,
  edit batch: Batch,
  start: Size,
  max_failures: Size,
) -> Size {
  if @rest_of_block(start) != lane_count { return start }
  var row = start, totals = List.filled(@batch.size(), 0)
  for outlook in @outlooks[(start - @first_row) / lane_count..] {
    match outlook {
      :flawless => {}
      :calm(failures) => for i, count in failures { totals[i] += count }
      :unsettled => break
    }

    row += lane_count
  }

  if row == start { return row }

  // The parts are nearly in their families' order, so each search starts where the last one ended.
  var left = Batch.new(plan), origin = 0
  for i, before in batch.failures {
    while not family.overlap(plan.formula, @batch.family(origin), batch.family(i)) {
      origin = (origin + 1) % @batch.size()
    }

    if before + totals[origin] <= max_failures {
      left.push(batch.family(i), before + totals[origin])
    }
  }

  batch = left
  row
}
