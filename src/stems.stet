// Numbers the parts that a row splits a batch into, without making them all.
//
// The batch is split at only the first few steps, and a stem is the families that then agree on
// those. Its parts are counted on any core, and made only if they're wanted.
import parallel
import ./engine { Engine, Rows, Tally }
import ./family { Family }
import ./plan { Plan }
import ./replay { Batch, Replay, Row }
import ./rounding { Modes }
import ./samples { Samples }

// This many are enough to keep the cores busy, and to leave most of the parts unmade.
const enough_stems = 256
const stems_per_job = 8

pub type Stems {
  plan: read Plan,
  samples: read Samples,
  row: Rows,
  window: Size where it > 0,
  stems: List<Batch>,
  is_wanted: List<Bool>,
  tallies: List<Tally> = [],  // for the stems that have been counted
}

// Counts the parts as far as the last window that may have a wanted candidate, and leaves out the
// rest.
pub fn find(
  plan: Plan,
  samples: Samples,
  engine: Engine,
  batch: Batch,
  row: Rows,
  wanted: [Family],
  window: Size,
) -> Stems {
  require window > 0

  all = split_first_steps(plan, samples, batch, row)
  is_wanted = all.map(stem => wanted.any(one => stem.overlaps(plan, one)))
  var stems = Stems { plan, samples, row, window, stems: all, is_wanted }
  stems.count_more(engine, (is_wanted.find_last_where(is_so => is_so) else -1) + 1)
  needed = stems.part_count().round_up(window)
  while stems.part_count() < needed and stems.tallies.size < stems.stems.size {
    stems.count_more(engine, min(4 * stems_per_job, stems.stems.size - stems.tallies.size))
  }

  stems
}

fn Stems.count_more(edit self, engine: Engine, count: Size) {
  more = parallel.map(@stems[@tallies.size..][..count].chunks(stems_per_job).list(), job => {
    var own = copy engine
    own.walk.block.load_run(@plan, @samples, @row.first, 1)
    job.map(stem => {
      is_dropped = stem.failures.all(failures => failures >= @row.max_failures)
        and own.walk.block.bound(@plan, stem.hull()).missed != 0
      if is_dropped {
        Tally { count: 0, is_settled: true }
      } else {
        own.count_parts(@plan, @samples, stem, @row)
      }
    })
  })

  @tallies.extend(more.flatten())
}

fn split_first_steps(plan: Plan, samples: Samples, batch: Batch, row: Rows) -> List<Batch> {
  var stems: List<Batch> = [batch], replay = Replay.new(plan)
  (inputs, all) = (samples.inputs_of(row.first), family.every_candidate(plan.formula))
  for depth in 1..plan.stages.size {
    step = plan.stages[depth - 1].step
    if stems.size >= enough_stems { break }
    if family.rounding_count(all, step) == 1 { continue }
    stems.clear()
    replay.run(plan.up_to(depth), batch, Row { inputs, max_failures: row.max_failures }, part => {
      if not (stems.last() is some(last)
          and last.family(0)[..step.end] == part.family[..step.end]) {
        stems.push(Batch.new(plan))
      }

      stems[stems.size - 1].push(part.family, part.failures)
    })
  }

  stems
}

pub fn Stems.part_count(self) -> Size { @tallies.sum(tally => tally.count) }

// Visits parts in order, each with its number and its failures. They come in whole windows, and
// only a window that has no wanted candidate may be left out.
pub fn Stems.each_wanted_part(self, edit engine: Engine, visit: fn(Size, [Modes], Size)) {
  size = @window
  var is_wanted = List.filled(@part_count().ceil_div(size), false), start = 0
  for i, tally in @tallies {
    if tally.count > 0 and @is_wanted[i] {
      is_wanted[start / size..(start + tally.count).ceil_div(size)].fill(true)
    }

    start += tally.count
  }

  engine.walk.block.load_run(@plan, @samples, @row.first, 1)
  var index = 0
  for i, tally in @tallies {
    if tally.count == 0
        or not is_wanted[index / size..(index + tally.count).ceil_div(size)].has(true) {
      index += tally.count
      continue
    }

    engine.each_part(@plan, @samples, @stems[i], @row, tally, (part, failures) => {
      if is_wanted[index / size] { visit(index, part, failures) }
      index += 1
    })
  }
}

// Returns families that hold the parts numbered `from..to`. Any other candidate in them is one that
// the row drops.
pub fn Stems.between(self, engine: Engine, from: Size, to: Size) -> List<Family> {
  var families = List<Family>(), own = copy engine, start = 0
  own.walk.block.load_run(@plan, @samples, @row.first, 1)
  for i, tally in @tallies {
    (stem, end) = (@stems[i], start + tally.count)
    if from <= start < end <= to {
      for k in 0..stem.size() { families.push(copy stem.family(k)) }
    } else if max(start, from) < min(end, to) {
      var index = start
      own.each_part(@plan, @samples, stem, @row, tally, (part, _) => {
        if from <= index < to { families.push(copy part) }
        index += 1
      })
    }

    start = end
  }

  families
}
