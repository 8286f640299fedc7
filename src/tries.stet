// Tries a round's new inputs side by side, one in each lane.
import random { Rng }
import ./domain { SmallDomain }
import ./family { Family }
import ./lanes { Lanes, Mask, for_each_in, is_in, lane_count }
import ./number { Number }
import ./plan { Plan }
import ./replay { Batch }
import ./samples { Samples }
import ./span { Span }
import ./walk { Walk }

// `units` has each input's values, counted in its domain's last place. Only the first `count` lanes
// are in use, and they stay in the order that they were drawn.
pub type Tries { domains: [SmallDomain], units: List<Lanes>, pub readonly count: Size }

// A sample's own value is sometimes the only one that matters, as with a code for a kind of
// account.
pub fn Tries.draw(samples: Samples, domains: [SmallDomain], count: Size, edit rng: Rng) -> Tries {
  require count <= lane_count

  // A sample is slow to fetch. If its value is sure to be in the domain, the draws needn't wait for
  // it.
  var units = List.filled(domains.size, [0; lane_count]), fetches = List<Fetch>()
  fetches.reserve(count * domains.size / 2)
  for lane in 0..count {
    row = rng.below(samples.row_count())
    for input, domain in domains {
      if rng.below(4) != 0 {
        units[input][lane] = domain.draw(edit rng)
        continue
      }

      page = samples.page_of(row)
      cells = samples.pages[page].columns[input]
      index = row - samples.starts[page]
      if domain.has_every_sample {
        cells.prefetch(index)
        fetches.push(Fetch { input, lane, page, index })
      } else {
        units[input][lane] = domain.units_of(cells, index) else domain.draw(edit rng)
      }
    }
  }

  for Fetch { input, lane, page, index } in fetches {
    units[input][lane] = domains[input].units_of(samples.pages[page].columns[input], index)
      else panic("the domain has every sample")
  }

  Tries { domains, units, count }
}

data Fetch { input: Size, lane: Size, page: Size, index: Size }

pub fn Tries.inputs(self, lane: Size) -> List<Number> {
  List.filled_by(@domains.size, i => @domains[i].number(@units[i][lane]))
}

// This has the known bug that the README warns of. It doesn't set `top` to 0, so if the block last
// held a cell with stray digits, the high ends are left over from that. Mending it changes which
// inputs are suggested.
fn Tries.load(self, plan: Plan, edit walk: Walk) {
  walk.block.load_unchecked(plan, @count, (i, edit out) => {
    out.ends[0] = @units[i]
    out.set_scale(@domains[i].places, 1, @domains[i].size(), 0)
  })
}

fn Tries.keep(edit self, kept: Mask) {
  for edit values in @units {
    var at = 0
    for_each_in(kept, lane => {
      values[at] = values[lane]
      at += 1
    })
  }

  @count = kept.count_ones()
}

// Drops the tries for which the family's bounds show that it has just one answer.
pub fn Tries.drop_by_bounds(edit self, plan: Plan, edit walk: Walk, family: Family) {
  @load(plan, edit walk)
  _ = walk.block.bound(plan, family)
  var open: Mask = 0
  for slot in plan.result_slots { open |= walk.block.spans[slot].inexact(walk.block.groups) }
  @keep(open & walk.block.live)
}

// Drops the tries on which the whole batch agrees, unless it takes more than `max_parts` to see
// that.
pub fn Tries.drop_by_replay(edit self, plan: Plan, edit walk: Walk, batch: Batch, max_parts: Size) {
  if @count == 0 { return }
  @load(plan, edit walk)
  var firsts = List<Span>(), open: Mask = 0
  groups = walk.block.groups
  is_complete = walk.run(plan, batch, 0, max_parts, part => {
    if firsts.is_empty() { firsts = plan.result_slots.map(slot => part.spans[slot]) }
    for column, slot in plan.result_slots {
      open |= ~part.spans[slot].same_lanes(firsts[column], groups)
    }
  })

  if is_complete { @keep((open | walk.unsure) & walk.block.live) }
}

// How many candidates give these answers.
data Share { answers: List<Number>, count: Int }

// For each try, returns how many of the probes give each answer, or none if lanes don't settle
// that.
// Lanes share a scale, so a try that's unsettled beside larger numbers may be settled by itself.
pub fn Tries.shares(self, plan: Plan, edit walk: Walk, probes: Batch) -> List<List<Int>?> {
  var shares = @shares_together(plan, edit walk, probes)
  for lane, edit found in shares {
    if found is not none or @count == 1 { continue }
    var alone = copy self
    alone.keep(u64(1) << lane)
    found = alone.shares_together(plan, edit walk, probes)[0]
  }

  shares
}

fn Tries.shares_together(self, plan: Plan, edit walk: Walk, probes: Batch) -> List<List<Int>?> {
  @load(plan, edit walk)
  var shares = List.filled(@count, List<Share>()), inexact: Mask = 0, answers = List<Number>()
  groups = walk.block.groups
  _ = walk.run(plan, probes, 0, Size.largest(), part => {
    var count = 1
    for step in plan.formula.steps { count *= family.rounding_count(part.family, step) }
    for slot in plan.result_slots { inexact |= part.spans[slot].inexact(groups) }
    for lane, edit found in shares {
      if is_in(inexact, lane) { continue }
      answers.clear()
      for slot in plan.result_slots {
        answers.push(part.spans[slot].number(part.spans[slot].low(lane)))
      }

      if edit found.first_where(
        share => answers.size.all_below(i => answers[i].equals(share.answers[i]))
      ) is some(share) {
        share.count += count
      } else {
        found.push(Share { answers, count })
      }
    }
  })

  List.filled_by(@count, lane => {
    if is_in(inexact | walk.unsure, lane) {
      none
    } else {
      some(shares[lane].map(share => share.count))
    }
  })
}
