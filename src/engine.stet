// Takes families through rows: in lanes where those settle the row, and otherwise on Numbers.
import random
import ./block { Block }
import ./family
import ./lanes { Lane, Mask, lane_count }
import ./plan { Plan }
import ./replay { Batch, Replay, Row }
import ./rounding { Modes }
import ./samples { Samples }
import ./walk { Walk }

// Scratch space for one core.
pub type Engine { pub walk: Walk, replay: Replay }

// Returns none if lanes would often leave a row unsettled, as when the samples' numbers are too
// long for them. The plain search is then quicker. This tries a few candidates, on rows from all
// over.
//
// The search for the closest mostly needs to know that a row is missed, which bounds can show
// though they don't settle it. So there, as many as half of the rows may have only bounds.
pub fn Engine.new(plan: Plan, samples: Samples, is_for_closest: Bool = false) -> Engine? {
  if plan.stages.size > max_steps_in_lanes { return none }
  var walk = Walk.new(try Block.new(plan)), rng = random.new(0)
  var tried = 0, unsure = 0, lost = 0
  all = family.every_candidate(plan.formula)
  picked = List.filled_by(trial_candidates, _ => family.pick_candidate(plan.formula, all, edit rng))
  (batch, row_count) = (Batch.of(plan, picked.sorted()), samples.row_count())
  for first in 0..row_count by max(row_count.ceil_div(trial_blocks), lane_count) {
    walk.block.load_run(plan, samples, first, min(row_count - first, lane_count))
    _ = walk.run(plan, batch, Size.largest(), Size.largest(), _ => {})
    (tried, unsure) = (tried + walk.block.live.count_ones(), unsure + walk.unsure.count_ones())
    lost += lost_rows(plan, edit walk.block, picked[0]).count_ones()
  }

  few = 1 + tried / 16
  is_quicker = unsure <= few or (is_for_closest and lost <= few and unsure <= tried / 2)
  if is_quicker { Engine { walk, replay: Replay.new(plan) } } else { none }
}

// Returns the lanes that have no bounds on a result, or on the candidate's answer for it.
fn lost_rows(plan: Plan, edit block: Block, candidate: [Modes]) -> Mask {
  _ = block.bound(plan, candidate)
  var lost: Mask = 0
  for column, slot in plan.result_slots {
    lost |= block.spans[slot].lost | block.expected[column].lost
  }

  lost & block.live
}

// A Walk takes more stack and memory for each step than a Replay, so longer formulas are left to
// that.
pub const max_steps_in_lanes = 10_000

const trial_candidates = 8
const trial_blocks = 4

// Takes the batch through these rows, and puts the parts that are left in `out`. It stops early
// before a row that lanes don't settle, or after one that leaves `limits.full` parts or more.
// Returns how many rows it took, which is 0 if there were more than `limits.max_parts` to look at.
pub fn Engine.try_rows(
  edit self,
  plan: Plan,
  samples: Samples,
  batch: Batch,
  rows: Rows,
  limits: Limits,
  edit out: Batch,
) -> Size {
  out.clear()
  @walk.block.load_run(plan, samples, rows.first, rows.count)
  var growth = [0; lane_count]
  is_whole = @walk.run(plan, batch, rows.max_failures, limits.max_parts, part => {
    if part.failures <= rows.max_failures {
      out.push(part.family, part.failures)
      growth[part.born] += 1
      return
    }

    dropped = lane_of_last(part.missed, part.failures - rows.max_failures)
    if dropped > part.born {
      (growth[part.born], growth[dropped]) = (growth[part.born] + 1, growth[dropped] - 1)
    }
  })

  if not is_whole { return 0 }
  var count = 0, size = 0
  while count < min(rows.count, @walk.unsure.trailing_zeros()) and size < limits.full {
    (count, size) = (count + 1, size + growth[count])
  }

  if count == rows.count or count == 0 { return count }
  @try_rows(plan, samples, batch, Rows { ..rows, count }, limits, edit out)
}

pub data Limits { full: Size, max_parts: Size }

// Returns the lane that's `count` from the top of the mask.
fn lane_of_last(mask: Mask, count: Size) -> Lane {
  var rest = mask
  for _ in count..mask.count_ones() { rest &= rest - 1 }
  lanes.first_in(rest)
}

// A family that fails more than `max_failures` rows in all is dropped.
pub data Rows { first: Size, count: Size = 1, max_failures: Size }

// Says how many parts one row leaves, and whether lanes settle it.
pub data Tally { count: Size, is_settled: Bool }

// The row has to be the one that's loaded.
pub fn Engine.count_parts(
  edit self,
  plan: Plan,
  samples: Samples,
  batch: Batch,
  row: Rows,
) -> Tally {
  var count = 0
  _ = @walk.run(plan, batch, row.max_failures, Size.largest(), _ => { count += 1 })
  if @walk.unsure == 0 { return Tally { count, is_settled: true } }
  count = 0
  @replay_exactly(plan, samples, batch, row, _ => { count += 1 })
  Tally { count, is_settled: false }
}

pub fn Engine.replay_exactly(
  edit self,
  plan: Plan,
  samples: Samples,
  batch: Batch,
  row: Rows,
  visit: fn(replay.Part),
) {
  (inputs, results) = (samples.inputs_of(row.first), samples.results_of(row.first))
  @replay.run(plan, batch, Row { inputs, results, max_failures: row.max_failures }, visit)
}

// Visits the parts that `count_parts` counted, with their failures.
pub fn Engine.each_part(
  edit self,
  plan: Plan,
  samples: Samples,
  batch: Batch,
  row: Rows,
  tally: Tally,
  visit: fn([Modes], Size),
) {
  if tally.is_settled {
    _ = @walk.run(
      plan,
      batch,
      row.max_failures,
      Size.largest(),
      part => visit(part.family, part.failures),
    )
  } else {
    @replay_exactly(plan, samples, batch, row, part => visit(part.family, part.failures))
  }
}
