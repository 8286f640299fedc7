// Bounds what a family's candidates give for up to 64 accounts at once, one in each lane.
//
// The accounts go down their rows side by side: once for each sum, and then once for the results.
import ./block { Block }
import ./cells { tens }
import ./choices { Choice }
import ./cut
import ./engine
import ./expression { Slot }
import ./formula { Formula }
import ./lanes { Mask, for_each_in, lane_count, max_quotient }
import ./ledger { Inputs }
import ./number { Number }
import ./plan { Plan }
import ./rounding { Modes }
import ./samples { Account, Samples }
import ./span { Span, Trimmed }
import ./splitter { Split, Splitter }

type Task = node(Slot) | step(Size) | carry(slot: Slot, source: Slot, first: Slot)

// What's worked out on one way down the rows. All but the last fill in a sum's slot, from its
// running total's.
data Pass { tasks: List<Task>, sum: (Slot, Slot)? }

pub type Bounds {
  plan: read Plan,
  samples: read Samples,
  passes: List<Pass>,
  pub readonly splitter: Splitter,
  pub readonly block: Block,  // for each core to copy as its scratch space
}

// Each pass may repeat most of the formula, so one with more sums is left to the ledger.
const max_sums = 32

// The start of a long account is enough to show how much each rounding matters.
const rows_measured = 512

// Returns none if the formula doesn't suit lanes. The splitter is tried on the last of the
// accounts.
pub fn Bounds.new(plan: Plan, samples: Samples, accounts: [Account]) -> Bounds? {
  passes = try passes_for(plan)
  block = try Block.new(with_short_units(plan))
  starts = accounts.last_items(lane_count).map(rows => rows.first_items(rows_measured))
  splitter = Splitter.measure(plan, block, (family, edit own) => {
    Descent { plan, samples, family, accounts: starts }.run(
      passes,
      edit own,
      (_, _, _) => {},
      (_, _, _) => true,
    )
  })

  Bounds { plan, samples, passes, splitter, block }
}

// A block counts each of a step's units in its finest one, which has to fit a lane. `bound_step`
// doesn't need the places that this takes off.
fn with_short_units(take plan: Plan) -> Plan {
  for stage in plan.stages {
    edit choices = plan.formula.choices[stage.step.first..stage.step.end]
    most = most_places(choices)
    for edit choice in choices {
      if choice.precision is :places(count, _) and count > most {
        choice.precision = :places(most, span.number_on_scale(1, most, 1))
      }
    }
  }

  plan
}

fn most_places(choices: [Choice]) -> Size {
  units = choices.filter_map(choice => choice.precision.unit())
  tens.find_last_where(scale => {
    units.all(unit => unit.times(Number.whole(scale)).compare(Number.whole(lanes.max_size)) <= 0)
  }) else 0
}

fn passes_for(plan: Plan) -> List<Pass>? {
  nodes = plan.formula.nodes[..]
  dependencies = plan.formula.dependencies()
  results = plan.result_slots.map(slot => Int(slot))

  // In this order, each sum comes after those that it depends on.
  sums = dependencies.postorder(results).filter_map(slot => {
    if nodes[slot] is :last(running) { some((Slot(slot), running)) } else { none }
  })

  if sums.size > max_sums or plan.stages.size > engine.max_steps_in_lanes { return none }
  var passes = List<Pass>()
  for index in 0..=sums.size {
    sum = sums.get(index)
    goals: List<Int> = if sum is some((_, running)) { [running] } else { copy results }
    is_used = dependencies.reached_along(goals, (from, _) => nodes[from] is not :last(_))
    passes.push(Pass { tasks: tasks_for(plan, is_used), sum })
  }

  passes
}

fn tasks_for(plan: Plan, is_used: [Bool]) -> List<Task> {
  var tasks = List<Task>()
  for slot, node in plan.formula.nodes {
    if not is_used[slot] { continue }
    match node {
      :constant(_) | :last(_) => {}
      :operation(_, _, _) | :choice(_, _, _) => tasks.push(:node(slot))
      :previous(source, first) => tasks.push(:carry(slot, source, first))
      :named => {
        index = plan.formula.steps.partition_point(step => step.slot < slot)
        if plan.formula.steps.get(index)?.slot == slot { tasks.push(:step(index)) }
      }
    }
  }

  tasks
}

// What the bounds show. In a lane that isn't `open`, all of the candidates have the same misses.
pub data Findings {
  failing_rows: [Size; lane_count] = [0; lane_count],  // those that every candidate fails
  worst_miss: Number = Number.whole(0),                // no candidate's is smaller
  open: Mask = 0,
  split: Split? = none,
}

// Takes the rows of each account. It stops early once more than `max_failures` of them have failed,
// and then every lane is open.
pub fn Bounds.judge(
  self,
  edit block: Block,
  family: [Modes],
  accounts: [[Size]],
  max_failures: Size,
) -> Findings {
  var findings = Findings {}, split: Split? = none, failures = 0
  Descent { plan: @plan, samples: @samples, family, accounts }.run(
    @passes,
    edit block,
    (own, index, live) => @splitter.consider_step(@plan, own, family, index, live, edit split),
    (own, rows, live) => {
      failures += findings.add_row(@plan, @samples, own, rows, live)
      failures <= max_failures
    },
  )

  if failures > max_failures { findings.open = lanes.first_lanes(accounts.size) }
  Findings { ..findings, split }
}

// Takes the inputs of new accounts, and returns the lanes in which the family might give more than
// one answer on the last row.
pub fn Bounds.might_differ(self, family: [Modes], tried: [Inputs]) -> Mask {
  var open = lanes.first_lanes(tried.size), block = copy @block
  samples = @samples.with_rows(tried.flatten()) else return open
  var accounts = List<Account>(), first = 0
  for rows in tried {
    accounts.push(List.filled_by(rows.size, at => first + at))
    first += rows.size
  }

  descent = Descent { plan: @plan, samples, family, accounts: accounts.map(rows => rows[..]) }
  descent.run(
    @passes,
    edit block,
    (_, _, _) => {},
    (own, _, live) => {
      open &= ~live
      for slot in @plan.result_slots { open |= own.spans[slot].inexact(own.groups) & live }
      true
    },
  )

  open
}

// Returns how many of the live lanes surely fail this row.
fn Findings.add_row(
  edit self,
  plan: Plan,
  samples: Samples,
  block: Block,
  rows: [Size],
  live: Mask,
) -> Size {
  var failing: Mask = 0
  for column, slot in plan.result_slots {
    got = block.spans[slot]
    verdict = block.judge(column, got)
    missed = verdict.missed & live
    @open |= verdict.unsure & live
    if missed == 0 { continue }

    failing |= missed
    @open |= missed & got.inexact(block.groups)
    size = block.least_worst_miss(samples, rows, column, got, missed)
    if size.compare(@worst_miss) > 0 { @worst_miss = size }
  }

  for_each_in(failing, lane => { @failing_rows[lane] += 1 })
  failing.count_ones()
}

data Descent { plan: read Plan, samples: read Samples, family: [Modes], accounts: [[Size]] }

// Calls `on_step` after bounding each step on each row, and `on_row` after each row's results for
// as long as it returns true. Both are told which lanes have that row, and `on_row` also which
// sample is in each.
inline fn Descent.run(
  self,
  passes: [Pass],
  edit block: Block,
  on_step: fn(Block, Size, Mask),
  on_row: fn(Block, [Size], Mask) -> Bool,
) {
  length = @accounts.map(rows => rows.size).max() else panic("a block has an account")
  var rows = List.filled(@accounts.size, Size(0))
  for pass in passes {
    var live = lanes.first_lanes(@accounts.size)
    for position in 0..length {
      if position > 0 { carry_all(edit block, pass.tasks, live) }

      // A lane whose account has ended keeps its last row, and nothing is made of its answers.
      var ending: Mask = 0
      for_each_in(live, lane => {
        rows[lane] = @accounts[lane][position]
        ending |= u64(position + 1 == @accounts[lane].size) << lane
      })

      block.load_inputs(@plan, @samples, rows)
      for task in pass.tasks {
        match task {
          :node(slot) => block.compute(@plan, [slot])
          :carry(slot, _, first) => if position == 0 { copy_span(edit block, first, slot) }
          :step(index) => {
            bound_step(edit block, @plan.formula, index, @family)
            on_step(block, index, live)
          }
        }
      }

      match pass.sum {
        some((slot, running)) => if ending != 0 { keep_totals(edit block, running, slot, live) }
        none => if not on_row(block, rows, live) { return }
      }

      live &= ~ending
    }
  }
}

// A rounding with more places than a lane can hold stays between the neighbors of a coarser one.
fn bound_step(edit block: Block, formula: Formula, index: Size, family: [Modes]) {
  step = formula.steps[index]
  block.bound_step(step, family)
  choice = block.coarsest(step, family) else return
  :places(count, _) = formula.choices[choice].precision else return
  grain = copy block.grains[choice] else panic("this choice rounds")
  if grain.unit.places == count and block.spans[step.slot].lost != Mask.max_value() { return }

  groups = block.groups
  block.set_step(step, (value, edit out) => {
    unit = Trimmed { units: 1, places: min(finest_unit(value).places, count) }
    cut.bound_finer(value, unit, grain.is_nested, edit out, groups)
  })
}

fn copy_span(edit block: Block, from: Slot, to: Slot) {
  groups = block.groups
  block.spans.edit_two(from, to, (source, out) => out.set_copy(source, groups))
}

// Sets a sum to its running total, except in the lanes whose accounts have already ended.
fn keep_totals(edit block: Block, running: Slot, slot: Slot, live: Mask) {
  if live == block.live { return copy_span(edit block, running, slot) }
  var is_live = Span { size: 1, lost: 0 }, totals = Span {}
  for_each_in(live, lane => { is_live.ends[0][lane] = 1 })
  totals.set_choice(is_live, block.spans[running], block.spans[slot], block.groups)
  block.spans[slot] = totals
}

// Takes what each `previous` needs from the row that's just been done. Its source is never another
// `previous`, so the order doesn't matter.
fn carry_all(edit block: Block, tasks: [Task], live: Mask) {
  groups = block.groups
  for task in tasks {
    :carry(slot, source, _) = task else continue
    block.spans.edit_two(source, slot, (value, out) => {
      // A balance's divisor would grow on every row, until it left no room for its digits.
      if value.divisor == 1 {
        out.set_copy(value, groups)
      } else {
        cut.bound_finer(value, finest_unit(value), true, edit out, groups)
      }

      out.narrow_to(live, groups)
    })
  }
}

// Returns the smallest power of ten that a lane could round the span to.
fn finest_unit(value: Span) -> Trimmed {
  var places = value.places, size = value.size / value.divisor + 1
  while size <= max_quotient / 10 { (places, size) = (places + 1, size * 10) }
  Trimmed { units: 1, places }
}
