// Up to 64 rows, with a span for each of the formula's nodes. ./columns puts their cells in lanes,
// and ./verdict compares a span with their results.
import ./choices { Choice }
import ./columns { Run }
import ./cut
import ./expression { Slot }
import ./formula { Step }
import ./lanes { Groups, Mask, is_in, lane_count }
import ./number { Number }
import ./plan { Plan, Stage }
import ./rounding { Modes }
import ./samples { Samples }
import ./span { Span, Trial, Trimmed }
import ./verdict { Verdict }

// What one of the formula's choices rounds to. `ticks` is the unit, counted in the last place of
// the step's finest unit. If `is_nested`, the unit is a multiple of each finer one.
pub data Grain { unit: Trimmed, ticks: Int, is_nested: Bool }

pub type Block {
  pub spans: List<Span>,
  pub readonly grains: List<Grain?>,  // none for a choice that doesn't round
  pub readonly live: Mask = 0,        // the lanes that have a row
  pub readonly groups: Groups = 1,
  pub readonly is_checked: Bool = false,  // whether the rows are samples, with results
  pub readonly expected: List<Span>,      // for each result column
  pub readonly known: List<Mask>,         // the lanes that have a result there
}

// Returns none if the formula has a unit that's too long for a lane.
pub fn Block.new(plan: Plan) -> Block? {
  var grains = List<Grain?>()
  for step in plan.formula.steps {
    grains.append(try grains_of(plan.formula.choices[step.first..step.end]))
  }

  Block {
    spans: plan.formula.nodes.map(node => if node is :constant(number) {
      Span.constant(number)
    } else {
      Span {}
    }),
    grains,
    expected: List.filled(plan.result_slots.size, Span {}),
    known: List.filled(plan.result_slots.size, Mask(0)),
  }
}

fn grains_of(choices: [Choice]) -> List<Grain?>? {
  var units = List<Trimmed>(), ticks = List<Int>()
  for choice in choices {
    if choice.precision.unit() is some(unit) { units.push(try span.trimmed(unit)) }
  }

  finest = units.map(unit => unit.places).max() else 0
  for unit in units {
    ticks.push(try span.times_ten_to(unit.units, finest - unit.places))
  }

  // No rounding is always the first choice.
  var grains = List<Grain?>.filled(choices.size - units.size, none)
  for i, unit in units {
    grains.push(Grain {
      unit,
      ticks: ticks[i],
      is_nested: ticks[i..].all(finer => ticks[i] % finer == 0),
    })
  }

  grains
}

// Loads `count` of the samples, starting with this one.
pub fn Block.load_run(edit self, plan: Plan, samples: Samples, first: Size, count: Size) {
  page = samples.page_of(first)
  if first + count > samples.starts[page + 1] {
    return @load(plan, samples, List.filled_by(count, k => first + k))
  }

  @load_columns(plan, samples, [Run { page, end: count }], count, k => first + k)
  @compute(plan, plan.first_nodes)
}

pub fn Block.load(edit self, plan: Plan, samples: Samples, rows: [Size]) {
  @load_inputs(plan, samples, rows)
  @compute(plan, plan.first_nodes)
}

// Loads these samples and their results, but works nothing out.
pub fn Block.load_inputs(edit self, plan: Plan, samples: Samples, rows: [Size]) {
  @load_columns(plan, samples, columns.runs_of(samples, rows), rows.size, k => rows[k])
}

// `row` says which sample goes in each of the first `count` lanes, which the runs have to cover.
inline fn Block.load_columns(
  edit self,
  plan: Plan,
  samples: Samples,
  runs: [Run],
  count: Size,
  row: fn(Size) -> Size,
) {
  for i in 0..@expected.size {
    column = plan.formula.inputs.size + i
    blanks = columns.load(edit @expected[i], samples, column, runs, count, row)
    @known[i] = lanes.first_lanes(count) & ~blanks
  }

  @is_checked = true
  @set_inputs(plan, count, (i, edit out) => {
    _ = columns.load(edit out, samples, i, runs, count, row)
  })
}

// Loads rows that have no results. `read` fills the first `count` lanes of an input.
pub inline fn Block.load_unchecked(edit self, plan: Plan, count: Size, read: fn(Size, edit Span)) {
  @known.fill(0)
  @is_checked = false
  @set_inputs(plan, count, read)
  @compute(plan, plan.first_nodes)
}

inline fn Block.set_inputs(edit self, plan: Plan, count: Size, read: fn(Size, edit Span)) {
  require 1 <= count <= lane_count

  (@live, @groups) = (lanes.first_lanes(count), count.ceil_div(8))
  for i, input in plan.formula.inputs {
    edit out = @spans[input.slot]
    read(i, edit out)

    // What's left in a spare lane could spoil the scale of the others.
    for k in count..8 * @groups { (out.ends[0][k], out.ends[1][k]) = (out.low(0), out.high(0)) }
  }
}

pub fn Block.compute(edit self, plan: Plan, slots: [Slot]) {
  groups = @groups
  for slot in slots {
    compute_node(plan.formula.nodes[slot], edit @spans[slot], @spans[..slot], groups)
  }
}

inline fn compute_node(node: expression.Node, edit out: Span, earlier: [Span], groups: Groups) {
  match node {
    :constant(_) | :named | :previous(_, _) | :last(_) => {}
    :operation(operator, left, right) => out.apply(operator, earlier[left], earlier[right], groups)
    :choice(condition, if_true, if_false) => {
      out.set_choice(earlier[condition], earlier[if_true], earlier[if_false], groups)
    }
  }
}

// Calls `set` with the step's unrounded span, and the span for its value.
pub inline fn Block.set_step(edit self, step: Step, set: fn(Span, edit Span)) {
  with_spans(@spans[..step.slot], edit @spans[step.slot], step.unrounded, set)
}

inline fn with_spans(earlier: [Span], edit out: Span, source: Slot, set: fn(Span, edit Span)) {
  set(earlier[source], edit out)
}

pub inline fn Block.judge(self, column: Size, value: Span) -> Verdict {
  claim (result.missed | result.unsure) & ~@known[column] == 0
    and result.missed & result.unsure == 0
  claim every t: Trial {
    if is_in(@known[column], t.lane) and verdict.are_held(t, value, @expected[column], @groups) {
      result.is_fair(value, t)
    }
  }

  verdict.judge(value, @expected[column], @known[column], @groups)
}

// Returns the most that the value is sure to miss a result by, in lanes that `judge` says it
// misses. Where the value is exact, so is its miss. `rows` are those that were loaded, in case
// their results are too long for lanes.
pub fn Block.least_worst_miss(
  self,
  samples: Samples,
  rows: [Size],
  column: Size,
  value: Span,
  missed: Mask,
) -> Number {
  verdict.worst_miss_in_lanes(value, @expected[column], missed)
    else verdict.worst_miss_on_numbers(value, missed, k => {
      samples.results_of(rows[k])[column] else panic("only a known result can be missed")
    })
}

// Bounds each step from `first_stage` on, for all of the family's candidates at once.
pub fn Block.bound(edit self, plan: Plan, family: [Modes], first_stage: Size = 0) -> Verdict {
  @bound_stages(plan, plan.stages[first_stage..], family)
  var all = Verdict {}
  for column, slot in plan.result_slots {
    one = @judge(column, @spans[slot])
    (all.missed, all.unsure) = (all.missed | one.missed, all.unsure | one.unsure)
  }

  Verdict { ..all, unsure: all.unsure & ~all.missed }
}

// Gives the last step an unrounded span that's true of each of the family's candidates.
pub fn Block.bound_last_value(edit self, plan: Plan, family: [Modes]) {
  last = plan.stages.size - 1
  @bound_stages(plan, plan.stages[..last], family)
  @spans[plan.stages[last].step.unrounded].enclose(@groups)
}

fn Block.bound_stages(edit self, plan: Plan, stages: [Stage], family: [Modes]) {
  for stage in stages {
    if not stage.is_needed { continue }
    @bound_step(stage.step, family)
    @compute(plan, stage.nodes)
  }
}

// Returns the coarsest of the family's choices that round this step.
pub inline fn Block.coarsest(self, step: Step, family: [Modes]) -> Size? {
  claim if result is some(choice) { step.first <= choice < step.end }

  for choice in step.first..step.end {
    if family[choice] != 0 and @grains[choice] is not none { return choice }
  }

  none
}

pub inline fn has_one_choice(step: Step, family: [Modes]) -> Bool {
  family[step.first..step.end].count(modes => modes != 0) == 1
}

pub inline fn Block.bound_step(edit self, step: Step, family: [Modes]) {
  groups = @groups
  choice = @coarsest(step, family)
    else return @set_step(step, (value, edit out) => out.set_copy(value, groups))
  grain = @grains[choice] else panic("this choice rounds")
  is_alone = has_one_choice(step, family)
  @set_step(step, (value, edit out) => {
    if is_alone {
      cut.bound_or_copy(value, grain.unit, family[choice], edit out, groups)
    } else {
      cut.bound_finer(value, grain.unit, grain.is_nested, edit out, groups)
    }
  })
}
