import random
import ./helpers { load }
import ./model

const block_count = 3

fn rows_from(start: Size, end: Size) -> List<Size> { List.filled_by(end - start, i => start + i) }

// Returns how many rows were passed from the first one.
fn expect_same_as_replay(
  plan: Plan,
  rows: Samples,
  engine: Engine,
  batch: Batch,
  max_failures: Size,
) -> Size {
  forecast = Forecast.new(plan, rows, engine, batch, 0, block_count)
  reached = [0, 5, lane_count, 2 * lane_count].map(start => {
    var moved = copy batch
    end = forecast.advance(plan, edit moved, start, max_failures)
    expect moved == model.one_at_a_time(plan, rows, batch, rows_from(start, end), max_failures)
    end
  })

  reached[0]
}

test "the blocks that are passed do to a batch what their rows do one at a time" (
  seed: Int,
  allowed: u8,
) {
  style = model.Style { max_rows: 8, max_candidates: 80, long_chance: 0.0, doubt_chance: 0.2 }
  var case = model.random_case(seed, 0.1, style), rng = random.new(seed)

  // The batch has been split by the first few rows. Each block repeats those, and has one more.
  seen = 1 + rng.below(case.rows.size)
  case.layout = List.filled_by(block_count * lane_count, line => line % seen)
  for block in 0..block_count {
    case.layout[block * lane_count + seen + rng.below(lane_count - seen)] =
      rng.below(case.rows.size)
  }

  (plan, rows) = case.load()
  max_failures = [0, 20, 200][allowed % 3]
  all = Batch.of(plan, [family.every_candidate(plan.formula)])
  batch = model.one_at_a_time(plan, rows, all, rows_from(0, seen), max_failures)
  if batch.size() > 0 {
    _ = expect_same_as_replay(plan, rows, case.engine(plan), batch, max_failures)
  }
}

test "blocks that split no family are all passed, with or without a last expression" {
  last = each("a", "a * 3")
  (plan, rows) = load(
    "a = x / 7 round up, down to 0..7 places\ny = {last} round up, down to 0..1 places",
    "x,y\n{"1,0.1\n10,4\n7,1\n".repeat(lane_count)}",
  )
  all = Batch.of(plan, [family.every_candidate(plan.formula)])
  batch = model.one_at_a_time(plan, rows, all, [0, 1, 2], 3)
  engine = Engine.new(plan, rows) else panic("these numbers are short")
  expect batch.size() >= families_for_shortcut
  expect expect_same_as_replay(plan, rows, engine, batch, 150) == block_count * lane_count
}

test "a block with a tie isn't passed, though one pair of bounds settles its last value" {
  (plan, rows) = load(
    "a = x / 7 round up, down to 0..7 places\ny = a * 0.25 round half_up, half_down to 1 place",
    "x,y\n1,\n{"14,0.5\n".repeat(100)}7,0.3\n{"14,0.5\n".repeat(90)}",
  )
  batch =
    model.one_at_a_time(plan, rows, Batch.of(plan, [family.every_candidate(plan.formula)]), [0], 0)
  engine = Engine.new(plan, rows) else panic("these numbers are short")
  expect batch.size() >= families_for_shortcut
  expect expect_same_as_replay(plan, rows, engine, batch, 0) == lane_count
}

test "a last step that's a bare name is rounded anew for each family" {
  (plan, rows) = load(
    "a = x / 7 round up, down to 2..9 places\ny = a round down to 1 place",
    "x,y\n{"1,0.1\n0.6999,0.1\n".repeat(2 * lane_count)}",
  )
  batch =
    model.one_at_a_time(plan, rows, Batch.of(plan, [family.every_candidate(plan.formula)]), [0], 0)
  engine = Engine.new(plan, rows) else panic("these numbers are short")
  expect batch.size() >= families_for_shortcut
  expect expect_same_as_replay(plan, rows, engine, batch, 150) == block_count * lane_count
}
