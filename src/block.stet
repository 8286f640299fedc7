// Up to 64 rows, with a span for each of the formula's nodes.
import cpu/simd512
import ./cells { Packed, tens }
import ./choices { Choice }
import ./expression { Slot }
import ./formula { Step }
import ./lanes { Groups, Lane, Magnitude, Mask, lane_count, mask_where }
import ./number { Number }
import ./plan { Plan, Stage }
import ./rounding { Mode, Modes }
import ./samples { Samples }
import ./span { Span, Trimmed }
import ./cut

// What one of the formula's choices rounds to. `ticks` is the unit, counted in the last place of
// the step's finest unit. If `is_nested`, the unit is a multiple of each finer one.
pub data Grain { unit: Trimmed, ticks: Int, is_nested: Bool }

pub type Block {
  pub spans: List<Span>,
  pub readonly grains: List<Grain?>,  // none for a choice that doesn't round
  pub readonly live: Mask = 0,        // the lanes that have a row
  pub readonly groups: Groups = 1,
  pub readonly is_checked: Bool = false,  // whether the rows are samples, with results
  pub readonly expected: List<Span>,      // for each result column
  pub readonly known: List<Mask>,         // the lanes that have a result there
}

// Returns none if the formula has a unit that's too long for a lane.
pub fn Block.new(plan: Plan) -> Block? {
  var grains = List<Grain?>()
  for step in plan.formula.steps {
    grains.append(try grains_of(plan.formula.choices[step.first..step.end]))
  }

  Block {
    spans: plan.formula.nodes.map(node => if node is :constant(number) {
      Span.constant(number)
    } else {
      Span {}
    }),
    grains,
    expected: List.filled(plan.result_slots.size, Span {}),
    known: List.filled(plan.result_slots.size, Mask(0)),
  }
}

fn grains_of(choices: [Choice]) -> List<Grain?>? {
  var units = List<Trimmed>(), ticks = List<Int>()
  for choice in choices {
    if choice.precision.unit() is some(unit) { units.push(try span.trimmed(unit)) }
  }

  finest = units.map(unit => unit.places).max() else 0
  for unit in units {
    ticks.push(try span.times_ten_to(unit.units, finest - unit.places))
  }

  // No rounding is always the first choice.
  var grains = List<Grain?>.filled(choices.size - units.size, none)
  for i, unit in units {
    grains.push(Grain {
      unit,
      ticks: ticks[i],
      is_nested: ticks[i..].all(finer => ticks[i] % finer == 0),
    })
  }

  grains
}

// Loads `count` of the samples, starting with this one.
pub fn Block.load_run(edit self, plan: Plan, samples: Samples, first: Size, count: Size) {
  page = samples.page_of(first)
  if first + count > samples.starts[page + 1] {
    return @load(plan, samples, List.filled_by(count, k => first + k))
  }

  offset = first - samples.starts[page]
  @load_columns(plan, count, (column, edit out) => {
    :packed(packed) = samples.pages[page].columns[column] else return lose_all(edit out)
    for k in 0..count { out.ends[0][k] = packed.units(offset + k) }
    out.describe(packed.places, 1, size_of(packed), 0)
    blank_lanes(packed, 0, count, k => offset + k)
  })
}

// Loads these samples, which have to be in order.
pub fn Block.load(edit self, plan: Plan, samples: Samples, rows: [Size]) {
  // Each run is a page, and the lane after its last row.
  var runs = List<(Size, Size)>(), done = 0
  while done < rows.size {
    page = samples.page_of(rows[done])
    done = rows.partition_point(row => row < samples.starts[page + 1])
    runs.push((page, done))
  }

  @load_columns(plan, rows.size, (column, edit out) => {
    var places = 0, size = 0, blanks: Mask = 0, start = 0
    for (page, _) in runs {
      :packed(packed) = samples.pages[page].columns[column] else return lose_all(edit out)
      places = max(places, packed.places)
    }

    for (page, end) in runs {
      :packed(packed) = samples.pages[page].columns[column] else panic("these pages are packed")
      (factor, first_row) = (tens[places - packed.places], samples.starts[page])
      size = max(size, Magnitude.of(i128(size_of(packed)) * factor) else return lose_all(edit out))
      for k in start..end { out.ends[0][k] = packed.units(rows[k] - first_row) * factor }
      blanks |= blank_lanes(packed, start, end, k => rows[k] - first_row)
      start = end
    }

    out.describe(places, 1, size, 0)
    blanks
  })
}

fn size_of(packed: Packed) -> Magnitude { max(-packed.least, packed.most) }

// A result that's lost counts as known, so that its row gets replayed.
fn lose_all(edit out: Span) -> Mask {
  out.lose()
  0
}

inline fn blank_lanes(packed: Packed, start: Size, end: Size, index: fn(Size) -> Size) -> Mask {
  var blanks: Mask = 0
  if packed.blanks.is_empty() { return blanks }
  for k in start..end { blanks |= u64(packed.is_blank(index(k))) << k }
  blanks
}

// `read` fills the lanes of a page's column, and returns those that are blank.
inline fn Block.load_columns(
  edit self,
  plan: Plan,
  count: Size,
  read: fn(Size, edit Span) -> Mask,
) {
  for i in 0..@expected.size {
    blanks = read(plan.formula.inputs.size + i, edit @expected[i])
    @known[i] = lanes.first_lanes(count) & ~blanks
  }

  @is_checked = true
  @set_inputs(plan, count, (i, edit out) => { _ = read(i, edit out) })
}

// Loads rows that have no results. `read` fills the first `count` lanes of an input.
pub inline fn Block.load_unchecked(edit self, plan: Plan, count: Size, read: fn(Size, edit Span)) {
  @known.fill(0)
  @is_checked = false
  @set_inputs(plan, count, read)
}

inline fn Block.set_inputs(edit self, plan: Plan, count: Size, read: fn(Size, edit Span)) {
  require 1 <= count <= lane_count

  (@live, @groups) = (lanes.first_lanes(count), count.ceil_div(8))
  for i, input in plan.formula.inputs {
    edit out = @spans[input.slot]
    read(i, edit out)

    // What's left in a spare lane could spoil the scale of the others.
    for k in count..8 * @groups { out.ends[0][k] = out.ends[0][0] }
  }

  @compute(plan, plan.first_nodes)
}

pub fn Block.compute(edit self, plan: Plan, slots: [Slot]) {
  groups = @groups
  for slot in slots {
    compute_node(plan.formula.nodes[slot], edit @spans[slot], @spans[..slot], groups)
  }
}

inline fn compute_node(node: expression.Node, edit out: Span, earlier: [Span], groups: Groups) {
  match node {
    :constant(_) | :named => {}
    :operation(operator, left, right) => out.apply(operator, earlier[left], earlier[right], groups)
    :choice(condition, if_true, if_false) => {
      out.set_choice(earlier[condition], earlier[if_true], earlier[if_false], groups)
    }
  }
}

// Calls `set` with the step's unrounded span, and the span for its value.
pub inline fn Block.set_step(edit self, step: Step, set: fn(Span, edit Span)) {
  with_spans(@spans[..step.slot], edit @spans[step.slot], step.unrounded, set)
}

inline fn with_spans(earlier: [Span], edit out: Span, source: Slot, set: fn(Span, edit Span)) {
  set(earlier[source], edit out)
}

// The lanes that surely miss a result, and those that might.
pub data Verdict { missed: Mask = 0, unsure: Mask = 0 }

pub simd fn Block.judge(self, column: Size, value: Span) -> Verdict {
  simd512.enable()
  (known, expected) = (@known[column], @expected[column])
  if known == 0 { return Verdict {} }
  scale = span.common_scale(value, expected) else return Verdict { unsure: known }
  apart = mask_where(@groups, k => {
    wanted = expected.low(k) *% scale.b_factor
    (value.high(k) *% scale.a_factor < wanted) | (value.low(k) *% scale.a_factor > wanted)
  })

  missed = known & apart & ~value.lost & ~expected.lost
  Verdict { missed, unsure: known & ~missed & (value.inexact(@groups) | expected.lost) }
}

// Returns the most that the value is sure to miss a result by, in lanes that `judge` says it
// misses.
pub fn Block.least_worst_miss(self, column: Size, value: Span, missed: Mask) -> Number {
  expected = @expected[column]
  scale = span.common_scale(value, expected) else panic("a miss was found on a common scale")
  var worst = 0
  lanes.for_each_in(missed, k => {
    wanted = expected.low(k) * scale.b_factor
    worst = max(
      worst,
      max(value.low(k) * scale.a_factor - wanted, wanted - value.high(k) * scale.a_factor),
    )
  })

  span.number_on_scale(worst, scale.places, scale.divisor)
}

// Bounds each step from `first_stage` on, for all of the family's candidates at once.
pub fn Block.bound(edit self, plan: Plan, family: [Modes], first_stage: Size = 0) -> Verdict {
  @bound_stages(plan, plan.stages[first_stage..], family)
  var all = Verdict {}
  for column, slot in plan.result_slots {
    one = @judge(column, @spans[slot])
    (all.missed, all.unsure) = (all.missed | one.missed, all.unsure | one.unsure)
  }

  Verdict { ..all, unsure: all.unsure & ~all.missed }
}

// Gives the last step an unrounded span that's true of each of the family's candidates.
pub fn Block.bound_last_value(edit self, plan: Plan, family: [Modes]) {
  last = plan.stages.size - 1
  @bound_stages(plan, plan.stages[..last], family)
  @spans[plan.stages[last].step.unrounded].enclose(@groups)
}

fn Block.bound_stages(edit self, plan: Plan, stages: [Stage], family: [Modes]) {
  for stage in stages {
    if not stage.is_needed { continue }
    @bound_step(stage.step, family)
    @compute(plan, stage.nodes)
  }
}

// Returns the coarsest of the family's choices that round this step.
pub inline fn Block.coarsest(self, step: Step, family: [Modes]) -> Size? {
  for choice in step.first..step.end {
    if family[choice] != 0 and @grains[choice] is not none { return choice }
  }

  none
}

pub inline fn has_one_choice(step: Step, family: [Modes]) -> Bool {
  family[step.first..step.end].count(modes => modes != 0) == 1
}

inline fn Block.bound_step(edit self, step: Step, family: [Modes]) {
  groups = @groups
  choice = @coarsest(step, family)
    else return @set_step(step, (value, edit out) => out.set_copy(value, groups))
  grain = @grains[choice] else panic("this choice rounds")
  is_alone = has_one_choice(step, family)

  // The finer roundings stay between the coarsest one's neighbors, or else within a unit of them.
  modes = if is_alone { family[choice] } else { Mode.floor.bit() | Mode.ceiling.bit() }
  @set_step(step, (value, edit out) => {
    if not (is_alone or grain.is_nested) {
      cut.bound(value, grain.unit, modes, edit out, groups)
      out.widen(grain.unit.units, groups)
    } else if cut.is_multiple(value, grain.unit) {
      out.set_copy(value, groups)
    } else {
      cut.bound(value, grain.unit, modes, edit out, groups)
    }
  })
}
