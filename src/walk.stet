// Replays a block of rows under many families at once. It gives the parts that a Replay would give
// after taking the rows one at a time, and in the same order.
import cpu/simd512
import ./block { Block, Grain }
import ./cut { Cut, Matches }
import ./family { Family }
import ./lanes { Lane, Mask, is_in }
import ./plan { Plan, Stage }
import ./replay { Batch }
import ./rounding { Modes }
import ./span { Span }

// Modes of one choice that round every lane alike. The choice may leave the value as it is.
// `key` and `rank` are for the lane that the members are being sorted by.
data Member {
  choice: Size,
  modes: Modes,
  rising: Mask = 0,
  is_cut: Bool = false,
  ends_class: Bool = false,
  born: Lane = 0,  // if it ends a class, the lane that parted that from the class before it
  key: i128 = 0,
  rank: Int = 0,
}

// Part of a family, all of whose candidates gave the same spans. `failures` includes these rows.
// `born` is the lane that parted it from the part before it, or 0 if they were never together.
// The last step's span is only set if the rows have no results to check.
pub data Part { family: [Modes], spans: [Span], missed: Mask, failures: Size, born: Lane }

// Scratch space, which is reused from block to block.
pub type Walk {
  pub block: Block,
  pub readonly unsure: Mask = 0,  // the lanes that the last run couldn't settle
  cuts: List<Cut>,                // for each choice
  is_current: List<Bool>,         // whether its cut is of the step's present value
  matches: List<Matches?>,        // for each cut, unless its results are too long to match directly
  family: Family,                 // the part being followed, as far as the current step
  members: List<Member> = [],     // a stack, with the members of each step on the way down
  max_failures: Size = 0,
  room: Int = 0,  // how many more parts may be visited
}

pub fn Walk.new(take block: Block) -> Walk {
  count = block.grains.size
  Walk {
    block,
    cuts: List.filled(count, Cut.new()),
    matches: List.filled(count, none),
    is_current: List.filled(count, false),
    family: List.filled(count, Modes(0)),
  }
}

// Calls `visit` on each part that's within `max_failures` after the first row, even if later rows
// take it beyond that. Stops and returns false if there are more than `max_parts`, counting those
// that are dropped. The parts are only right for the lanes that aren't `unsure`.
pub fn Walk.run(
  edit self,
  plan: Plan,
  batch: Batch,
  max_failures: Size,
  max_parts: Size,
  visit: fn(Part),
) -> Bool {
  (@unsure, @max_failures, @room) = (0, max_failures, max_parts)
  @is_current.fill(false)
  @walk(plan, batch, Branch { depth: 0, start: 0, end: batch.size(), missed: 0, born: 0 }, visit)
  @room >= 0
}

// The families at `start..end` in the batch, which agree on the first `depth` steps.
data Branch { depth: Size, start: Size, end: Size, missed: Mask, born: Lane }

simd fn Walk.walk(edit self, plan: Plan, batch: Batch, branch: Branch, visit: fn(Part)) {
  simd512.enable()
  stage = plan.stages[branch.depth]
  is_last = branch.depth + 1 == plan.stages.size
  if not (is_last and plan.is_last_given) {
    for choice in stage.step.first..stage.step.end { @is_current[choice] = false }
  }

  var start = branch.start
  while start < branch.end and @room >= 0 {
    end = batch.run_end(stage, start, branch.end)
    base = @members.size
    @push_members(stage, batch.family(start))
    @sort_members(base, @members.size, @block.live & ~@unsure, 0)

    var at = base
    while at < @members.size {
      first = at
      at = @follow_class(stage, first)
      born = max(branch.born, @members[at - 1].born)
      var missed = branch.missed
      if stage.is_needed { missed |= @missed_lanes(stage, @members[first]) }
      if is_in(missed, 0) and batch.failures[start..end].all(before => before >= @max_failures) {
        @room -= 1
        continue
      }

      if stage.is_needed and not (is_last and @block.is_checked) {
        @set_value(stage, @members[first])
      }

      if is_last {
        for before in batch.failures[start..end] { @finish(before, missed, born, visit) }
      } else {
        @block.compute(plan, stage.nodes)
        @walk(plan, batch, Branch { depth: branch.depth + 1, start, end, missed, born }, visit)
      }
    }

    @members.truncate(base)
    start = end
  }
}

inline fn Walk.finish(edit self, before: Size, missed: Mask, born: Lane, visit: fn(Part)) {
  if before + Int(is_in(missed, 0)) > @max_failures { return }
  @room -= 1
  if @room >= 0 {
    visit(Part {
      family: @family,
      spans: @block.spans,
      missed,
      born,
      failures: before + missed.count_ones(),
    })
  }
}

// If no result depends on the step, its value wasn't computed, and nothing is cut.
inline fn Walk.push_members(edit self, stage: Stage, family: [Modes]) {
  value = @block.spans[stage.step.unrounded]
  if stage.is_needed { @unsure |= value.lost & @block.live }
  for choice in stage.step.first..stage.step.end {
    var modes = family[choice]
    if modes == 0 { continue }
    grain = if stage.is_needed { @block.grains[choice] } else { none }
    if grain is some(Grain { unit, .. })
        and not (value.has_same_ends() and cut.is_multiple(value, unit)) {
      edit found = @cuts[choice]
      if not @is_current[choice] {
        @is_current[choice] = true
        found.set(value, unit, @block.groups)
        @unsure |= found.unsure & @block.live
        if stage.column is some(column) and @block.known[column] != 0 {
          expected = @block.expected[column]
          @matches[choice] = if expected.has_same_ends() {
            found.matches(expected, @block.groups)
          } else {
            none
          }

          @unsure |= @block.known[column] & expected.lost
        }
      }

      live = @block.live & ~@unsure
      while modes != 0 {
        rising = found.rising(modes)
        alike = modes & found.modes_with(rising, live)
        @members.push(Member { choice, modes: alike, rising, is_cut: true })
        modes &= ~alike
      }
    } else {
      @members.push(Member { choice, modes })
    }
  }
}

// Sorts `start..end` into classes that give the same value in all of these lanes. The first lane
// that tells members apart decides their order, as that row would have for a Replay.
inline fn Walk.sort_members(edit self, start: Size, end: Size, among: Mask, born: Lane) {
  if end - start == 1 { @end_class(end, born) } else { @sort_several(start, end, among, born) }
}

inline fn Walk.end_class(edit self, end: Size, born: Lane) {
  (@members[end - 1].ends_class, @members[end - 1].born) = (true, born)
}

fn Walk.sort_several(edit self, start: Size, end: Size, among: Mask, born: Lane) {
  var telling: Mask = 0
  is_one_choice = @members[start..end].all(member => member.choice == @members[start].choice)
  for member in @members[start..end] {
    telling |= if is_one_choice {
      member.rising ^ @members[start].rising
    } else {
      @changed_lanes(member)
    }
  }

  telling &= among
  while telling != 0 {
    lane = lanes.first_in(telling)
    telling &= telling - 1
    for i in start..end {
      (@members[i].key, @members[i].rank) = (@key(@members[i], lane), @rank(@members[i], lane))
    }

    if @members[start + 1..end].all(member => member.key == @members[start].key) { continue }

    var at = start
    while at < end {
      class_end = at + bring_first_value_forward(edit @members[at..end])
      @sort_members(at, class_end, telling, if at == start { born } else { lane })
      at = class_end
    }

    return
  }

  @end_class(end, born)
}

inline fn Walk.changed_lanes(self, member: Member) -> Mask {
  if member.is_cut { @cuts[member.choice].between } else { 0 }
}

const unchanged = i128.min_value()

// Members have the same key if they give the same value in this lane.
inline fn Walk.key(self, member: Member, lane: Lane) -> i128 {
  if not is_in(@changed_lanes(member), lane) { return unchanged }
  grain = @block.grains[member.choice] else panic("a choice that's cut has a unit")
  i128(@cuts[member.choice].floors[lane] + Int(is_in(member.rising, lane))) * grain.ticks
}

// A Replay takes the choices in order, and the value toward zero before the one away from it.
inline fn Walk.rank(self, member: Member, lane: Lane) -> Int {
  away = (member.rising ^ @cuts[member.choice].negative) & @changed_lanes(member)
  2 * member.choice + Int(is_in(away, lane))
}

// Moves to the front the members with the same key as the one of least rank, and counts them.
inline fn bring_first_value_forward(edit members: [Member]) -> Size {
  var least = 0, count = 0
  for i in 1..members.size {
    if members[i].rank < members[least].rank { least = i }
  }

  key = members[least].key
  for i in 0..members.size {
    if members[i].key != key { continue }
    if i != count { members.swap(i, count) }
    count += 1
  }

  count
}

// Gives the step the roundings of the class that starts here, and returns where that ends.
inline fn Walk.follow_class(edit self, stage: Stage, start: Size) -> Size {
  for choice in stage.step.first..stage.step.end { @family[choice] = 0 }
  var at = start
  loop {
    @family[@members[at].choice] |= @members[at].modes
    at += 1
    if @members[at - 1].ends_class { return at }
  }
}

inline fn Walk.missed_lanes(edit self, stage: Stage, member: Member) -> Mask {
  column = stage.column else return 0
  if @block.known[column] == 0 { return 0 }
  if member.is_cut and @matches[member.choice] is some(Matches { lower, higher }) {
    return @block.known[column] & ~((lower & ~member.rising) | (higher & member.rising))
  }

  if member.is_cut { @set_value(stage, member) }
  slot = if member.is_cut { stage.step.slot } else { stage.step.unrounded }
  verdict = @block.judge(column, @block.spans[slot])
  @unsure |= verdict.unsure
  verdict.missed
}

inline fn Walk.set_value(edit self, stage: Stage, member: Member) {
  groups = @block.groups
  @block.set_step(stage.step, (value, edit out) => {
    if member.is_cut {
      @cuts[member.choice].round(member.rising, edit out, groups)
    } else {
      out.set_copy(value, groups)
    }
  })
}
