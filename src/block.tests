import random
import ./family
import ./helpers { load, random_family }
import ./lanes { is_in }
import ./model
import ./replay { Batch, Replay, Row }

test "a family's bounds hold whatever its candidates give" (seed: Int, has_doubts: Bool) {
  style = if has_doubts { model.doubtful_rows } else { model.short_rows }
  (plan, rows) = model.random_case(seed, 0.3, style).load()
  var rng = random.new(seed), block = Block.new(plan) else panic("these units are short")
  var replay = Replay.new(plan)
  some_family = random_family(plan.formula, 0.4, edit rng)
  block.load_run(plan, rows, 0, rows.row_count())
  verdict = block.bound(plan, some_family)
  for lane in 0..rows.row_count() {
    (inputs, results) = (rows.inputs_of(lane), rows.results_of(lane))
    replay.run(
      plan,
      Batch.of(plan, [some_family]),
      Row { inputs, results, max_failures: 1 },
      part => {
        expect is_in(verdict.unsure, lane) or is_in(verdict.missed, lane) == (part.failures == 1)
        for slot in plan.result_slots {
          bounds = block.spans[slot]
          if is_in(bounds.lost, lane) { continue }
          :number(number) = part.values[slot] else panic("an undefined value is lost")
          expect bounds.number(bounds.low(lane)).compare(number)
            <= 0
            <= bounds.number(bounds.high(lane)).compare(number)
        }
      },
    )
  }
}

test "rows are loaded from pages with different places" {
  (plan, rows) = load(
    "y = x round half_up to 1 place",
    "x,y\n{"2,2\n".repeat(4095)}3,4\n0.25,0.3\n0.24,0.3\n0.1,\n",
  )
  var block = Block.new(plan) else panic("this unit is short")
  block.load_run(plan, rows, 4094, 5)
  expect rows.pages.size == 2
  expect block.bound(plan, family.every_candidate(plan.formula)) == Verdict { missed: 0b0_1010 }
}

test "a blank result stays unknown when rows of a later page are loaded with it" {
  (plan, rows) = load("y = x round half_up to 1 place", "x,y\n{"2,2\n".repeat(4095)}3,\n4,4\n5,\n")
  var block = Block.new(plan) else panic("this unit is short")
  block.load(plan, rows, [0, 4095, 4096, 4097])
  expect rows.pages.size == 2 and block.known == [0b0101]
}

test "the bounds on a last value lie strictly outside what its candidates give" {
  (plan, rows) =
    load("a = x round up, down to 0 places\ny = a * 1 round up to 0 places", "x,y\n0.5,1\n2,2\n")
  var block = Block.new(plan) else panic("this unit is short")
  block.load_run(plan, rows, 0, 2)
  block.bound_last_value(plan, family.every_candidate(plan.formula))

  // A Cut takes it that a value is at neither of its ends, unless they're equal.
  value = block.spans[plan.formula.steps[1].unrounded]
  expect (value.low(0), value.high(0), value.low(1), value.high(1)) == (-1, 2, 2, 2)
}

test "a cell is lost by itself if another page's places would make it too long" {
  (fine, missed) = each(("0.25", Mask(0)), ("0.000000000000000001", Mask(0b10)))
  (plan, rows) = load(
    "y = x round half_up to 1 place",
    "x,y\n{"2,2\n".repeat(4095)}36028797018963967,4\n{fine},0.3\n",
  )
  var block = Block.new(plan) else panic("this unit is short")
  block.load_run(plan, rows, 4095, 2)
  expect block.spans[plan.formula.inputs[0].slot].lost & block.live == 0b01
  expect block.bound(plan, family.every_candidate(plan.formula)) == Verdict { missed, unsure: 0b01 }
}

test "a cell of any length leaves no other row unsettled, nor its own if it's just a little off" (
  seed: Int,
) {
  var rng = random.new(seed)
  step = "y = x * 730 / 365{[" round half_up to 2 places", ""][rng.below(2)]}"
  most = 10.pow(1 + rng.below(6))
  var rows = List.filled_by(lane_count, _ => {
    x = rng.below(most)
    ["{x}.25", "{2 * x}.50"]
  })

  // The odd row's result is wrong.
  (odd, zeros, is_huge) = (rng.below(lane_count), "0".repeat(7 + rng.below(20)), rng.chance(0.2))
  rows[odd] = ["1.25", "3.50"]
  edit cell = rows[odd][rng.below(2)]
  cell = if is_huge { "1000000000000{zeros}{cell}" } else { "{cell}{zeros}1" }

  // The rows are on one page, or on two.
  first = [0, 4096 - rng.below(lane_count)][rng.below(2)]
  text = "x,y\n{"1,2\n".repeat(first)}{rows.map(cells => cells.join(",")).join("\n")}"
  (plan, read) = load(step, text)
  var block = Block.new(plan) else panic("this unit is short")
  block.load_run(plan, read, first, lane_count)
  lane = u64(1) << odd
  expect block.bound(plan, family.every_candidate(plan.formula))
    == if is_huge { Verdict { unsure: lane } } else { Verdict { missed: lane } }
}
