// Ranks finalists by what they give for the rows that they fail. This is branch and bound again: a
// family is divided until each of its misses is one number, unless it can't be close enough.
import parallel
import ./block { Block }
import ./engine { Engine, Rows }
import ./family { Family }
import ./lanes { Mask, for_each_in, is_in, lane_count }
import ./number { Number }
import ./ranking { Fit, Miss, Ranking }
import ./replay { Batch }
import ./samples { Samples }
import ./scout { Finalist, Scout }
import ./splitter { Split }
import ./rounding { Modes }

// A family, with its misses in some of its failing rows, and the rest of those rows. No candidate
// in it is closer than `best_case`.
data Entry {
  family: Family,
  settled: List<Miss> = [],
  open: List<Size>,
  best_case: Fit,
  split: Split? = none,
}

// Each wave of jobs starts from what the ones before it found.
const families_per_wave = 64

// Returns the `count` closest fits among the finalists, which have to be in order of size.
pub fn closest(scout: Scout, finalists: [Finalist], count: Size) -> Ranking {
  require count > 0

  var ranking = Ranking.new(count)
  for tier in finalists.chunks_by(finalist => finalist.rows.size) {
    if ranking.is_full() { break }
    all = tier.flat_map(
      finalist => finalist.families.map(family => (finalist.rows[..], family[..]))
    )
    for wave in all.chunks(families_per_wave) {
      bar = ranking.bar()
      results = parallel.map(wave.chunks(4).list(), job => {
        var engine = copy scout.engine, found = Ranking.new(count)
        for (rows, family) in job { weigh(scout, edit engine, rows, family, bar, edit found) }
        found
      })

      for found in take results { ranking.absorb(found) }
    }
  }

  ranking
}

// Returns how many rows the last of the `count` closest fits fails, or none if there are fewer
// fits.
pub fn last_failures(scout: Scout, finalists: [Finalist], count: Size) -> Size? {
  var wanted = count
  for tier in finalists.chunks_by(finalist => finalist.rows.size) {
    // Each finalist has at least one fit, so there may be no need to tell its fits apart.
    wanted -= if tier.size >= wanted { wanted } else { closest(scout, tier, wanted).fits.size }
    if wanted == 0 { return tier[0].rows.size }
  }

  none
}

fn weigh(
  scout: Scout,
  edit engine: Engine,
  rows: [Size],
  family: [Modes],
  bar: read Fit?,
  edit found: Ranking,
) {
  no_miss = Fit {
    misses: [],
    failing_rows: rows.size,
    worst_miss: :number(Number.whole(0)),
    families: [],
  }

  var entries: List<Entry> = [Entry { family, open: rows, best_case: no_miss }]
  tighten(scout, edit engine.walk.block, edit entries[0])
  while entries.pop() is some(entry) {
    if entry.best_case.is_beyond(bar) or entry.best_case.is_beyond(found.bar()) { continue }
    if entry.open.is_empty() {
      found.add(Fit { ..entry.best_case, families: [entry.family] })
      continue
    }

    var parts = divide(scout, edit engine, entry)
    for edit part in parts { tighten(scout, edit engine.walk.block, edit part) }
    parts.sort_with((a, b) => a.best_case.is_beyond(b.best_case))
    entries.append(parts)
  }
}

fn divide(scout: Scout, edit engine: Engine, entry: Entry) -> List<Entry> {
  // The worst miss of a part can't be less than that of the whole.
  var whole = Entry {
    family: entry.family,
    settled: entry.settled,
    open: entry.open,
    best_case: Fit { ..entry.best_case, misses: [] },
  }

  if entry.split is some(split) {
    return scout.splitter.divide(scout.plan, engine.walk.block, entry.family, split)
      .map(family => Entry { ..whole, family })
  }

  // Bounds can do no more, so the rows are replayed on Numbers until one of them splits the family.
  batch = Batch.of(scout.plan, [entry.family])
  whole.open.clear()
  for done, row in entry.open {
    var outcomes = List<(Family, List<Miss>)>()
    engine.replay_exactly(
      scout.plan,
      scout.samples,
      batch,
      Rows { first: row, max_failures: 1 },
      part => {
        outcomes.push((copy part.family, ranking.misses_of(part, scout.plan, scout.samples, row)))
      },
    )

    if outcomes is [(_, misses)] {
      whole.settle(misses, scout.samples)
      continue
    }

    return outcomes.map(((family, misses)) => {
      var part = Entry { ..whole, family, open: entry.open[done + 1..] }
      part.settle(misses, scout.samples)
      part
    })
  }

  [whole]
}

fn Entry.settle(edit self, misses: [Miss], samples: Samples) {
  for miss in misses { @best_case.allow_for(miss.size(samples)) }
  @settled.extend(misses)
}

// Settles the open rows that the family's bounds allow, and works out its best case.
fn tighten(scout: Scout, edit block: Block, edit entry: Entry) {
  var lowest = List<Miss>(), are_misses_known = true
  all_rows = replace(edit entry.open, [])
  for rows in all_rows.chunks(lane_count) {
    block.load(scout.plan, scout.samples, rows)
    _ = block.bound(scout.plan, entry.family)
    verdicts = List.filled_by(
      block.known.size,
      column => block.judge(column, block.spans[scout.plan.result_slots[column]]),
    )
    var open: Mask = 0
    for column, slot in scout.plan.result_slots {
      open |= verdicts[column].unsure
        | (verdicts[column].missed & block.spans[slot].inexact(block.groups))
      if verdicts[column].unsure != 0 { are_misses_known = false }
    }

    for column, slot in scout.plan.result_slots {
      got = block.spans[slot]
      if verdicts[column].missed == 0 { continue }
      entry.best_case.allow_for(
        :number(block.least_worst_miss(column, got, verdicts[column].missed))
      )
      for_each_in(verdicts[column].missed, k => {
        miss = Miss { row: rows[k], column, got: :number(got.number(got.low(k))) }
        if is_in(open, k) { lowest.push(miss) } else { entry.settled.push(miss) }
      })
    }

    for_each_in(open, k => entry.open.push(rows[k]))
    scout.splitter.consider(scout.plan, block, entry.family, open, edit entry.split)
  }

  // Ties are broken by the misses' values, so the lowest of those are the best case. But if it
  // isn't known which results are missed, then only an empty list is sure to come first.
  if not are_misses_known { return }
  lowest.extend(entry.settled)
  lowest.sort_by_int(miss => miss.row * block.known.size + miss.column)
  entry.best_case.misses = lowest
}
