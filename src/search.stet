// Takes every candidate through the rows. They start as one family, which each row splits and
// prunes. Once there are enough parts, they go through the remaining rows in chunks, on all cores.
import parallel
import ./family { Family }
import ./plan { Plan }
import ./replay { Batch, Replay, Row }
import ./samples { Samples }

// A chunk is large enough to share most of its steps, and small enough to stay in a core's cache.
pub const usual_chunk_size = 128

// One row can split a family into millions of parts, so only this many chunks are held at a time.
const chunks_held = 128

data Search { plan: read Plan, samples: read Samples, chunk_size: Size }

// Returns the candidates that reproduce every result. No two of the families overlap.
pub fn survivors(
  plan: Plan,
  samples: Samples,
  chunk_size: Size = usual_chunk_size,
) -> List<Family> {
  require chunk_size > 0

  everything = Batch.of(plan, [family.every_candidate(plan.formula)])
  Search { plan, samples, chunk_size }.sift(everything, 0)
}

// Takes a batch through the rows from `first_row` on.
fn Search.sift(self, take start: Batch, first_row: Size) -> List<Family> {
  var batch = start, next = Batch.new(@plan), replay = Replay.new(@plan), found = List<Family>()
  for index in first_row..@samples.row_count() {
    row = Row { inputs: @samples.inputs_of(index), results: @samples.results_of(index) }
    replay.run(@plan, batch, row, part => {
      next.push(part.family, part.failures)
      if next.size() == chunks_held * @chunk_size {
        found.append(@sift_in_chunks(next, index + 1))
        next.clear()
      }
    })

    swap(edit batch, edit next)
    next.clear()
    if batch.size() >= 2 * @chunk_size {
      found.append(@sift_in_chunks(batch, index + 1))
      batch.clear()
    }

    if batch.size() == 0 { break }
  }

  for index in 0..batch.size() { found.push(copy batch.family(index)) }
  family.merge(@plan.formula, found)
}

fn Search.sift_in_chunks(self, batch: Batch, first_row: Size) -> List<Family> {
  results = parallel.filled_by(batch.size().ceil_div(@chunk_size), chunk => {
    start = chunk * @chunk_size
    @sift(batch.slice(start, min(start + @chunk_size, batch.size())), first_row)
  })

  family.merge(@plan.formula, results.flat_map(families => families))
}
