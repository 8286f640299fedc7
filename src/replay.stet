// Replays one row under many families at once.
//
// The replay walks down the steps. Neighboring families that agree on the steps so far share the
// work for them. Within a family, roundings stay together for as long as they give the same value,
// and the family is split where they don't.
import ./family { Family }
import ./number { Number }
import ./plan { Plan, Stage }
import ./rounding { Modes, neighbors }
import ./value { Value, is_long }

// Families stored end to end, each with the number of rows that it has failed so far.
pub type Batch { width: Size, modes: List<Modes> = [], pub readonly failures: List<Size> = [] }

pub fn Batch.new(plan: Plan) -> Batch { Batch { width: plan.formula.choices.size } }

pub fn Batch.of(plan: Plan, families: [Family]) -> Batch {
  var batch = Batch.new(plan)
  for family in families { batch.push(family, 0) }
  batch
}

pub fn Batch.size(self) -> Size { @failures.size }

pub fn Batch.family(self, index: Size) -> [Modes] { @modes[index * @width..][..@width] }

pub fn Batch.push(edit self, family: [Modes], failures: Size) {
  require family.size == @width

  @modes.extend(family)
  @failures.push(failures)
}

pub fn Batch.slice(self, start: Size, end: Size) -> Batch {
  Batch {
    width: @width,
    modes: @modes[start * @width..end * @width],
    failures: @failures[start..end],
  }
}

// Returns the smallest family that holds all of the batch's.
pub fn Batch.hull(self) -> Family {
  var all = List.filled(@width, Modes(0))
  for index in 0..@size() { family.add_modes(edit all, @family(index)) }
  all
}

pub fn Batch.overlaps(self, plan: Plan, other: [Modes]) -> Bool {
  @size().any_below(index => family.overlap(plan.formula, @family(index), other))
}

pub fn Batch.clear(edit self) {
  @modes.clear()
  @failures.clear()
}

// Returns the end of the run of families that have the same roundings for this stage as `start`.
pub inline fn Batch.run_end(self, stage: Stage, start: Size, limit: Size) -> Size {
  modes = @family(start)[stage.step.first..stage.step.end]
  var end = start + 1
  while end < limit and @family(end)[stage.step.first..stage.step.end] == modes { end += 1 }
  end
}

// `results` has an item for each result column, or is none if nothing is to be checked. A family
// that has already failed `max_failures` rows is dropped at its first mismatch.
pub data Row {
  inputs: [Number],
  results: [Number?]? = none,
  max_failures: Size = 0,
  stops_at_long_number: Bool = false,
}

// Part of a family, all of whose candidates gave the same values, which are listed by slot.
// `failures` includes this row.
pub data Part { family: [Modes], values: [Value], failures: Size }

// The modes of one choice that give this value.
data Piece { value: Value, choice: Size, modes: Modes }

// Scratch space, which is reused from row to row.
pub type Replay {
  values: List<Value>,
  family: Family,                          // the part being followed, as far as the current step
  pieces: List<Piece> = [],                // a stack, with the pieces of each step on the way down
  pub readonly has_stopped: Bool = false,  // whether the last run was cut short by a long number
}

pub fn Replay.new(plan: Plan) -> Replay {
  Replay {
    values: List.filled(plan.formula.nodes.size, Value.number(Number.whole(0))),
    family: List.filled(plan.formula.choices.size, Modes(0)),
  }
}

// Calls `visit` on each part of each family in the batch, except those that are dropped.
pub fn Replay.run(edit self, plan: Plan, batch: Batch, row: Row, visit: fn(Part)) {
  @has_stopped = false
  for i, input in plan.formula.inputs { @values[input.slot] = :number(row.inputs[i]) }
  @compute(plan, row, plan.first_nodes)
  @walk(
    plan,
    batch,
    row,
    Branch { depth: 0, start: 0, end: batch.size(), has_missed: false },
    visit,
  )
}

inline fn Replay.compute(edit self, plan: Plan, row: Row, slots: [Size]) {
  for slot in slots {
    node = plan.formula.nodes[slot]
    if row.stops_at_long_number
        and node is :operation(operator, left, right)
        and is_long(operator, @values[left], @values[right]) {
      @has_stopped = true
      return
    }

    @values[slot] = node.evaluate(@values)
  }
}

// The families at `start..end` in the batch, which agree on the first `depth` steps.
data Branch { depth: Size, start: Size, end: Size, has_missed: Bool }

fn Replay.walk(edit self, plan: Plan, batch: Batch, row: Row, branch: Branch, visit: fn(Part)) {
  stage = plan.stages.get(branch.depth) else {
    for before in batch.failures[branch.start..branch.end] {
      failures = before + Int(branch.has_missed)
      if failures <= row.max_failures { visit(Part { family: @family, values: @values, failures }) }
    }

    return
  }

  var start = branch.start
  while start < branch.end and not @has_stopped {
    end = batch.run_end(stage, start, branch.end)
    can_miss = batch.failures[start..end].any(failures => failures < row.max_failures)
    base = @pieces.size
    @push_pieces(plan, stage, batch.family(start))
    for at in base..@pieces.size {
      if @pieces[at].modes == 0 { continue }
      has_missed = branch.has_missed or is_mismatch(stage, row, @pieces[at].value)
      if has_missed and not can_miss { continue }

      @follow_piece(stage, at)
      @compute(plan, row, stage.nodes)
      if @has_stopped { break }
      @walk(plan, batch, row, Branch { depth: branch.depth + 1, start, end, has_missed }, visit)
    }

    @pieces.truncate(base)
    start = end
  }
}

inline fn is_mismatch(stage: Stage, row: Row, value: Value) -> Bool {
  stage.column is some(column)
    and row.results is some(results)
    and results[column] is some(expected)
    and not value.is_number(expected)
}

// Rounds the step's value in each way that the family allows. If no result depends on the step, its
// value wasn't computed, and there's no reason to split the family.
inline fn Replay.push_pieces(edit self, plan: Plan, stage: Stage, family: [Modes]) {
  value = @values[stage.step.unrounded]
  for choice in stage.step.first..stage.step.end {
    modes = family[choice]
    if modes == 0 { continue }
    if stage.is_needed
        and value is :number(number)
        and plan.formula.choices[choice].precision.unit() is some(unit) {
      found = neighbors(number, unit)
      (toward, away) = (modes & ~found.away_modes, modes & found.away_modes)
      if toward != 0 {
        @pieces.push(Piece { value: :number(found.toward), choice, modes: toward })
      }

      if away != 0 {
        @pieces.push(Piece { value: :number(found.away), choice, modes: away })
      }
    } else {
      @pieces.push(Piece { value, choice, modes })
    }
  }
}

// Gives the step this piece's value, and uses up all the later pieces that have the same one.
inline fn Replay.follow_piece(edit self, stage: Stage, at: Size) {
  @family[stage.step.first..stage.step.end].fill(0)
  @family[@pieces[at].choice] = @pieces[at].modes
  @values[stage.step.slot] = @pieces[at].value
  for edit other in @pieces[at + 1..] {
    if other.modes != 0 and other.value.compare(@values[stage.step.slot]) == 0 {
      @family[other.choice] |= other.modes
      other.modes = 0
    }
  }
}
