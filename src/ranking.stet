// Keeps the candidates that come closest to the known results.
import ./expression { Slot }
import ./family { Family }
import ./meaning { agree }
import ./number { Number }
import ./plan { Plan }
import ./ratio
import ./replay { Batch, Replay, Row }
import ./samples { Samples }
import ./value { Value }

// A known result that wasn't reproduced, and what came out instead.
pub data Miss { row: Size, column: Size, got: Value }

// How far some candidates are from the results.
pub data Score { failing_rows: Size = 0, worst_miss: Value = :number(Number.whole(0)) }

// The misses have to be in the order of the file.
pub fn Score.of(misses: [Miss], samples: Samples) -> Score {
  var score = Score { failing_rows: misses.chunks_by(miss => miss.row).size }
  for miss in misses { score.allow_for(miss.size(samples)) }
  score
}

// Keeps the worse of the two misses.
pub fn Score.allow_for(edit self, miss_size: Value) {
  if miss_size.compare(@worst_miss) > 0 { @worst_miss = miss_size }
}

// The closer score comes first.
pub fn Score.compare(self, other: Score) -> Int {
  if @failing_rows != other.failing_rows { return (@failing_rows - other.failing_rows).sign() }
  @worst_miss.compare(other.worst_miss)
}

// Candidates that all have exactly these misses, which are in the order of the file. The survivors
// are a Fit with none.
pub data Fit { misses: List<Miss>, score: Score, families: List<Family> }

// Fewer failing rows are closer, and then a smaller worst miss.
pub spec fn Fit.is_closer(self, other: Fit) -> Bool {
  (a, b) = (@score, other.score)
  a.failing_rows < b.failing_rows
    or (a.failing_rows == b.failing_rows and a.worst_miss.is_below(b.worst_miss))
}

// The closest fits come first.
pub type Ranking { capacity: Size where it > 0, pub readonly fits: List<Fit> = [] }
  claim @fits.size <= @capacity and is_in_order(@fits)

spec fn is_in_order(fits: [Fit]) -> Bool {
  every j in 0..fits.size {
    every i in 0..j { not fits[j].is_closer(fits[i]) }
  }
}

// The fit's candidates are listed with its misses, unless there's no room and it's no closer than
// any that are.
pub spec fn Ranking.does_justice(self, fit: Fit) -> Bool {
  (any kept in @fits { kept.includes(fit) })
    or (@fits.size == @capacity and every kept in @fits { not fit.is_closer(kept) })
}

spec fn Fit.includes(self, other: Fit) -> Bool {
  are_alike(@misses, other.misses) and every family in other.families { @families.has(family) }
}

spec fn are_alike(a: [Miss], b: [Miss]) -> Bool {
  a.size == b.size and every i, miss in a {
    miss.row == b[i].row and miss.column == b[i].column and agree(miss.got, b[i].got)
  }
}

pub fn Ranking.new(capacity: Size) -> Ranking {
  require capacity > 0

  Ranking { capacity }
}

pub fn Ranking.is_full(self) -> Bool { @fits.size == @capacity }

// Says how many rows a candidate can fail and still get in, or none while there's room for any.
pub fn Ranking.max_failures(self) -> Size? {
  if @is_full() { @fits.last()?.score.failing_rows } else { none }
}

// Returns the fit that a new one has to match or beat, or none while there's room for any.
pub fn Ranking.bar(self) -> read Fit? {
  if @is_full() { @fits.last() } else { none }
}

pub fn Fit.is_beyond(self, bar: read Fit?) -> Bool { bar is some(fit) and compare(self, fit) > 0 }

// Says whether a fit with this score would be beyond the bar, whatever its misses.
pub fn Score.is_beyond(self, bar: read Fit?) -> Bool {
  bar is some(fit) and @compare(fit.score) > 0
}

// Says whether only the misses themselves could tell such a fit from the bar.
pub fn Score.ties_with(self, bar: read Fit?) -> Bool {
  bar is some(fit) and @compare(fit.score) == 0
}

// Adds families that have been through every row, so that each one's candidates all behave alike.
pub fn Ranking.add_batch(edit self, plan: Plan, samples: Samples, batch: Batch) {
  var replay = Replay.new(plan)
  for index in List.filled_by(batch.size(), i => i).sorted_by(i => batch.failures[i]) {
    failures = batch.failures[index]
    if @max_failures() is some(most) and failures > most { break }

    // If it fails as many rows as a fit does, and those rows in the same way, it fails no others.
    single = Batch.of(plan, [copy batch.family(index)])
    twin = @fits.find_where(fit => {
      fit.score.failing_rows == failures and fit.misses.chunks_by(miss => miss.row).all(misses => {
        compare_misses(misses_in_row(edit replay, plan, samples, single, misses[0].row), misses)
          == 0
      })
    })

    if twin is some(at) {
      @fits[at].families.push(copy single.family(0))
    } else {
      @add(measure(edit replay, plan, samples, single, failures))
    }
  }
}

pub fn Ranking.absorb(edit self, take other: Ranking) {
  for fit in take other.fits { @add(fit) }
}

pub fn Ranking.merge_families(edit self, plan: Plan) {
  for edit fit in @fits {
    fit.families = family.merge(plan.formula, replace(edit fit.families, []))
  }
}

pub fn Ranking.add(edit self, take fit: Fit) {
  spec before = (old self).fits
  spec added = old fit
  claim @does_justice(added) and every earlier in before { @does_justice(earlier) }

  at = @fits.partition_point(other => compare(other, fit) < 0)
  if edit @fits.get(at) is some(other) and compare(other, fit) == 0 {
    other.families.append(fit.families)
  } else {
    var fits = replace(edit @fits, [])
    proof place_is_in_order(before, at, added)
    fits.insert(at, fit)
    spec all = fits
    fits.truncate(@capacity)
    @fits = fits
    prove every i in 0..all.size { @does_justice(all[i]) } by { prove all[i].includes(all[i]) }
  }
}

proof fn place_is_in_order(fits: [Fit], at: Int, fit: Fit) {
  require is_in_order(fits), 0 <= at <= fits.size
  claim if at > 0 and not fit.is_closer(fits[at - 1]) {
    every i in 0..at { not fit.is_closer(fits[i]) }
  }

  claim if at < fits.size and not fits[at].is_closer(fit) {
    every i in at..fits.size { not fits[i].is_closer(fit) }
  }
}

// The last test only breaks ties. Without it, two chunks of a search could keep different fits, and
// the report would show only some of a fit's candidates.
fn compare(a: Fit, b: Fit) -> Int {
  claim (result < 0 or not a.is_closer(b)) and (result > 0 or not b.is_closer(a))
  claim if result == 0 { are_alike(a.misses, b.misses) }

  by_score = a.score.compare(b.score)
  if by_score != 0 { by_score } else { compare_misses(a.misses, b.misses) }
}

fn compare_misses(a: [Miss], b: [Miss]) -> Int {
  claim if result == 0 { are_alike(a, b) }

  for i, miss in a {
    other = b.get(i) else return 1
    if miss.row != other.row { return (miss.row - other.row).sign() }
    if miss.column != other.column { return (miss.column - other.column).sign() }
    by_value = miss.got.compare(other.got)
    if by_value != 0 { return by_value }
  }

  (a.size - b.size).sign()
}

fn measure(
  edit replay: Replay,
  plan: Plan,
  samples: Samples,
  single: Batch,
  failing_rows: Size,
) -> Fit {
  var misses = List<Miss>(), rows_left = failing_rows
  for row in 0..samples.row_count() {
    if rows_left == 0 { break }
    found = misses_in_row(edit replay, plan, samples, single, row)
    rows_left -= Int(not found.is_empty())
    misses.append(found)
  }

  Fit { score: Score.of(misses, samples), misses, families: [copy single.family(0)] }
}

fn misses_in_row(
  edit replay: Replay,
  plan: Plan,
  samples: Samples,
  single: Batch,
  row: Size,
) -> List<Miss> {
  var misses = List<Miss>()
  inputs = samples.inputs_of(row)
  replay.run(
    plan,
    single,
    Row { inputs },
    part => misses.append(misses_of(plan, samples, row, slot => part.values[slot])),
  )
  misses
}

// `value_in` gives what came out for a slot on this row.
pub inline fn misses_of(
  plan: Plan,
  samples: Samples,
  row: Size,
  value_in: fn(Slot) -> read Value,
) -> List<Miss> {
  var misses = List<Miss>()
  for column, result in samples.results_of(row) {
    got = value_in(plan.result_slots[column])
    if result is some(expected) and not got.is_number(expected) {
      misses.push(Miss { row, column, got })
    }
  }

  misses
}

pub fn Miss.expected(self, samples: Samples) -> Number {
  samples.results_of(@row)[@column] else panic("only a known result can be missed")
}

// An undefined answer is worse than any number.
pub fn Miss.size(self, samples: Samples) -> Value {
  claim match @got {
    :number(got) => {
      gap = ratio.of(got).plus(ratio.of(@expected(samples)).negated())
      value.is_fraction(result, gap.top.abs(), gap.bottom)
    }
    :undefined(_) => result is :undefined(_)
  }

  :number(got) = @got else return @got
  :number(got.minus(@expected(samples)).abs())
}
