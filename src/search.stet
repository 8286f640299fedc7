// The plain search, which ./solve has to agree with and falls back on.
//
// It takes every candidate through the rows. They start as one family, which each row splits and
// prunes. Once there are enough parts, they go through the remaining rows in chunks, on all cores.
import parallel
import ./family { Family }
import ./plan { Plan }
import ./ranking { Fit, Ranking }
import ./replay { Batch, Replay, Row }
import ./samples { Samples }

// A chunk is large enough to share most of its steps, and small enough to stay in a core's cache.
pub const usual_chunk_size = 128

// One row can split a family into millions of parts, so only this many chunks are held at a time.
pub const chunks_held = 128

// A search costs more for each failing row that it allows, so `closest` begins by allowing few.
pub const first_allowance = 2
pub const allowance_growth = 4

data Search { plan: read Plan, samples: read Samples, fit_count: Size, chunk_size: Size }

// Returns the candidates that reproduce every result. No two of the families overlap.
pub fn survivors(
  plan: Plan,
  samples: Samples,
  chunk_size: Size = usual_chunk_size,
) -> List<Family> {
  require chunk_size > 0

  found = Search { plan, samples, fit_count: 1, chunk_size }.run(0)
  found.fits.first()?.families else []
}

// Returns the closest fits in order, which are fewer than `fit_count` only if there are no others.
pub fn closest(
  plan: Plan,
  samples: Samples,
  fit_count: Size,
  chunk_size: Size = usual_chunk_size,
) -> List<Fit> {
  require fit_count > 0, chunk_size > 0

  var max_failures = first_allowance
  loop {
    found = Search { plan, samples, fit_count, chunk_size }.run(max_failures)
    if found.is_full() or max_failures >= samples.row_count() { return found.fits }
    max_failures *= allowance_growth
  }
}

fn Search.run(self, max_failures: Size) -> Ranking {
  @sift(Batch.of(@plan, [family.every_candidate(@plan.formula)]), 0, max_failures)
}

// Takes a batch through the rows from `first_row` on.
fn Search.sift(self, take start: Batch, first_row: Size, max_failures: Size) -> Ranking {
  var batch = start, next = Batch.new(@plan), replay = Replay.new(@plan)
  var found = Ranking.new(@fit_count)
  for index in first_row..@samples.row_count() {
    (inputs, results) = (@samples.inputs_of(index), @samples.results_of(index))
    replay.run(@plan, batch, Row { inputs, results, max_failures }, part => {
      next.push(part.family, part.failures)
      if next.size() == chunks_held * @chunk_size {
        @sift_in_chunks(next, index + 1, max_failures, edit found)
        next.clear()
      }
    })

    swap(edit batch, edit next)
    next.clear()
    if batch.size() >= 2 * @chunk_size {
      @sift_in_chunks(batch, index + 1, max_failures, edit found)
      batch.clear()
    }

    if batch.size() == 0 { break }
  }

  found.add_batch(@plan, @samples, batch)
  found.merge_families(@plan)
  found
}

fn Search.sift_in_chunks(
  self,
  batch: Batch,
  first_row: Size,
  max_failures: Size,
  edit found: Ranking,
) {
  allowed = found.max_failures() else max_failures
  results = parallel.filled_by(batch.size().ceil_div(@chunk_size), chunk => {
    start = chunk * @chunk_size
    @sift(batch.slice(start, min(start + @chunk_size, batch.size())), first_row, allowed)
  })

  for ranking in take results { found.absorb(ranking) }
}
