// Ranks finalists by what they give for the rows that they fail. This is branch and bound again: a
// family is divided until each of its misses is one number, unless it can't be close enough.
import parallel
import ./block { Block }
import ./engine { Engine, Rows }
import ./family { Family }
import ./lanes { Mask, for_each_in, is_in, lane_count }
import ./ranking { Fit, Miss, Ranking, Score }
import ./replay { Batch }
import ./samples { Samples }
import ./scout { Finalist, Scout }
import ./splitter { Split }
import ./rounding { Modes }

// A family, and the failing rows in which its answers may yet differ. No candidate in it is
// closer than `score`. `replayed` has its misses in the rows that took Numbers to settle.
data Entry {
  family: Family,
  open: List<Size>,
  score: Score,
  replayed: List<Miss> = [],
  split: Split? = none,
}

// Each wave of jobs starts from what the ones before it found.
const families_per_wave = 64

// Returns the `count` closest fits among the finalists, which have to be in order of size.
pub fn closest(scout: Scout, finalists: [Finalist], count: Size) -> Ranking {
  require count > 0

  var ranking = Ranking.new(count)
  for tier in finalists.chunks_by(finalist => finalist.rows.size) {
    if ranking.is_full() { break }
    all = tier.flat_map(
      finalist => finalist.families.map(family => (finalist.rows[..], family[..]))
    )
    for wave in all.chunks(families_per_wave) {
      bar = ranking.bar()
      results = parallel.map(wave.chunks(4).list(), job => {
        var engine = copy scout.engine, found = Ranking.new(count)
        for (rows, family) in job { weigh(scout, edit engine, rows, family, bar, edit found) }
        found
      })

      for found in take results { ranking.absorb(found) }
    }
  }

  ranking
}

// Returns how many rows the last of the `count` closest fits fails, or none if there are fewer
// fits.
pub fn last_failures(scout: Scout, finalists: [Finalist], count: Size) -> Size? {
  var wanted = count
  for tier in finalists.chunks_by(finalist => finalist.rows.size) {
    // Each finalist has at least one fit, so there may be no need to tell its fits apart.
    wanted -= if tier.size >= wanted { wanted } else { closest(scout, tier, wanted).fits.size }
    if wanted == 0 { return tier[0].rows.size }
  }

  none
}

fn weigh(
  scout: Scout,
  edit engine: Engine,
  rows: [Size],
  family: [Modes],
  bar: read Fit?,
  edit found: Ranking,
) {
  var entries: List<Entry> = [
    Entry { family, open: rows, score: Score { failing_rows: rows.size } },
  ]
  tighten(scout, edit engine.walk.block, edit entries[0])
  while entries.pop() is some(entry) {
    score = entry.score
    if score.is_beyond(bar) or score.is_beyond(found.bar()) { continue }

    // A list of misses is long, and is only needed to break a tie or to be reported.
    if entry.open.is_empty() or score.ties_with(bar) or score.ties_with(found.bar()) {
      misses = lowest_misses(scout, edit engine, entry, rows) else []
      best_case = Fit { misses, score, families: [entry.family] }
      if best_case.is_beyond(bar) or best_case.is_beyond(found.bar()) { continue }
      if entry.open.is_empty() {
        found.add(best_case)
        continue
      }
    }

    var parts = divide(scout, edit engine, entry)
    for edit part in parts { tighten(scout, edit engine.walk.block, edit part) }
    parts.sort_with((a, b) => a.score.compare(b.score) > 0)
    entries.append(parts)
  }
}

fn divide(scout: Scout, edit engine: Engine, entry: Entry) -> List<Entry> {
  if entry.split is some(split) {
    return scout.splitter.divide(scout.plan, engine.walk.block, entry.family, split)
      .map(family => Entry { ..entry, family, split: none })
  }

  // Bounds can do no more, so the rows are replayed on Numbers until one of them splits the family.
  var whole = Entry { ..entry, open: [] }
  for done, row in entry.open {
    outcomes = outcomes_of(scout, edit engine, entry.family, row)
    if outcomes is [only] {
      whole.settle(only.misses, scout.samples)
      continue
    }

    return outcomes.map(outcome => {
      var part = Entry { ..whole, family: outcome.family, open: entry.open[done + 1..] }
      part.settle(outcome.misses, scout.samples)
      part
    })
  }

  [whole]
}

data Outcome { family: Family, misses: List<Miss> }

fn outcomes_of(scout: Scout, edit engine: Engine, family: Family, row: Size) -> List<Outcome> {
  var outcomes = List<Outcome>()
  batch = Batch.of(scout.plan, [family])
  engine.replay_exactly(
    scout.plan,
    scout.samples,
    batch,
    Rows { first: row, max_failures: 1 },
    part => {
      misses = ranking.misses_of(scout.plan, scout.samples, row, slot => part.values[slot])
      outcomes.push(Outcome { family: part.family, misses })
    },
  )

  outcomes
}

fn Entry.settle(edit self, misses: [Miss], samples: Samples) {
  for miss in misses { @score.allow_for(miss.size(samples)) }
  @replayed.extend(misses)
}

// For each result column, the lanes that surely miss it. In the `unsure` lanes there may be other
// misses, and in the `open` ones, which include those, the answers may differ.
data Survey { missed: List<Mask> = [], unsure: Mask = 0, open: Mask = 0 }

fn Survey.of(scout: Scout, edit block: Block, family: Family, rows: [Size]) -> Survey {
  block.load(scout.plan, scout.samples, rows)
  _ = block.bound(scout.plan, family)
  var survey = Survey {}
  for column, slot in scout.plan.result_slots {
    verdict = block.judge(column, block.spans[slot])
    survey.missed.push(verdict.missed)
    survey.unsure |= verdict.unsure
    survey.open |= verdict.unsure | (verdict.missed & block.spans[slot].inexact(block.groups))
  }

  survey
}

// Closes the rows that the family's bounds settle, and raises its worst miss to what they show.
fn tighten(scout: Scout, edit block: Block, edit entry: Entry) {
  all_rows = replace(edit entry.open, [])
  for rows in all_rows.chunks(lane_count) {
    survey = Survey.of(scout, edit block, entry.family, rows)
    for column, missed in survey.missed {
      if missed == 0 { continue }
      got = block.spans[scout.plan.result_slots[column]]
      miss = block.least_worst_miss(scout.samples, rows, column, got, missed)
      entry.score.allow_for(:number(miss))
    }

    for_each_in(survey.open, k => entry.open.push(rows[k]))
    scout.splitter.consider(scout.plan, block, entry.family, survey.open, edit entry.split)
  }
}

// Returns the misses with the lowest answer that each could have, which is its only one once no row
// is open. Returns none if it isn't yet known which results are missed.
fn lowest_misses(scout: Scout, edit engine: Engine, entry: Entry, all_rows: [Size]) -> List<Miss>? {
  var misses = List<Miss>(), replayed = entry.replayed[..]
  misses.reserve(all_rows.size)
  for rows in all_rows.chunks(lane_count) {
    survey = Survey.of(scout, edit engine.walk.block, entry.family, rows)
    for k, row in rows {
      count = replayed.partition_point(miss => miss.row <= row)
      if count > 0 {
        misses.extend(replayed[..count])
        replayed = replayed[count..]
      } else if entry.open.is_empty() and is_in(survey.open, k) {
        // The row was settled beside other rows, on a finer scale.
        misses.extend(outcomes_of(scout, edit engine, entry.family, row)[0].misses)
      } else if is_in(survey.unsure, k) {
        return none
      } else {
        for column, slot in scout.plan.result_slots {
          got = engine.walk.block.spans[slot]
          if is_in(survey.missed[column], k) {
            misses.push(Miss { row, column, got: :number(got.number(got.low(k))) })
          }
        }
      }
    }
  }

  misses
}
