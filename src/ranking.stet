// Keeps the candidates that come closest to the known results.
import ./family { Family }
import ./number { Number }
import ./plan { Plan }
import ./replay { Batch, Part, Replay, Row }
import ./samples { Samples }
import ./value { Value }

// A known result that wasn't reproduced, and what came out instead.
pub data Miss { row: Size, column: Size, got: Value }

// Candidates that all have exactly these misses, which are in the order of the file. The survivors
// are a Fit with none.
pub data Fit { misses: List<Miss>, failing_rows: Size, worst_miss: Value, families: List<Family> }

// The closest fits come first.
pub type Ranking { capacity: Size where it > 0, pub readonly fits: List<Fit> = [] }

pub fn Ranking.new(capacity: Size) -> Ranking {
  require capacity > 0

  Ranking { capacity }
}

pub fn Ranking.is_full(self) -> Bool { @fits.size == @capacity }

// Says how many rows a candidate can fail and still get in, or none while there's room for any.
pub fn Ranking.max_failures(self) -> Size? {
  if @is_full() { @fits.last()?.failing_rows } else { none }
}

// Returns the fit that a new one has to match or beat, or none while there's room for any.
pub fn Ranking.bar(self) -> read Fit? {
  if @is_full() { @fits.last() } else { none }
}

pub fn Fit.is_beyond(self, bar: read Fit?) -> Bool { bar is some(fit) and compare(self, fit) > 0 }

// Says whether only the misses themselves could tell the two apart.
pub fn Fit.ties_with(self, bar: read Fit?) -> Bool {
  bar is some(fit)
    and @failing_rows == fit.failing_rows
    and @worst_miss.compare(fit.worst_miss) == 0
}

// Adds families that have been through every row, so that each one's candidates all behave alike.
pub fn Ranking.add_batch(edit self, plan: Plan, samples: Samples, batch: Batch) {
  var replay = Replay.new(plan)
  for index in List.filled_by(batch.size(), i => i).sorted_by(i => batch.failures[i]) {
    failures = batch.failures[index]
    if @max_failures() is some(most) and failures > most { break }

    // If it fails as many rows as a fit does, and those rows in the same way, it fails no others.
    single = Batch.of(plan, [copy batch.family(index)])
    twin = @fits.find_where(fit => {
      fit.failing_rows == failures and fit.misses.chunks_by(miss => miss.row).all(misses => {
        compare_misses(misses_in_row(edit replay, plan, samples, single, misses[0].row), misses)
          == 0
      })
    })

    if twin is some(at) {
      @fits[at].families.push(copy single.family(0))
    } else {
      @add(measure(edit replay, plan, samples, single, failures))
    }
  }
}

pub fn Ranking.absorb(edit self, take other: Ranking) {
  for fit in take other.fits { @add(fit) }
}

pub fn Ranking.merge_families(edit self, plan: Plan) {
  for edit fit in @fits {
    fit.families = family.merge(plan.formula, replace(edit fit.families, []))
  }
}

pub fn Ranking.add(edit self, take fit: Fit) {
  at = @fits.partition_point(other => compare(other, fit) < 0)
  if edit @fits.get(at) is some(other) and compare(other, fit) == 0 {
    other.families.append(fit.families)
  } else {
    @fits.insert(at, fit)
    @fits.truncate(@capacity)
  }
}

// The last test only breaks ties. Without it, two chunks of a search could keep different fits, and
// the report would show only some of a fit's candidates.
fn compare(a: Fit, b: Fit) -> Int {
  if a.failing_rows != b.failing_rows { return (a.failing_rows - b.failing_rows).sign() }
  by_size = a.worst_miss.compare(b.worst_miss)
  if by_size != 0 { by_size } else { compare_misses(a.misses, b.misses) }
}

fn compare_misses(a: [Miss], b: [Miss]) -> Int {
  for i, miss in a {
    other = b.get(i) else return 1
    if miss.row != other.row { return (miss.row - other.row).sign() }
    if miss.column != other.column { return (miss.column - other.column).sign() }
    by_value = miss.got.compare(other.got)
    if by_value != 0 { return by_value }
  }

  (a.size - b.size).sign()
}

fn measure(
  edit replay: Replay,
  plan: Plan,
  samples: Samples,
  single: Batch,
  failing_rows: Size,
) -> Fit {
  var misses = List<Miss>(), rows_left = failing_rows, worst_miss = Value.number(Number.whole(0))
  for row in 0..samples.row_count() {
    if rows_left == 0 { break }
    found = misses_in_row(edit replay, plan, samples, single, row)
    rows_left -= Int(not found.is_empty())
    misses.append(found)
  }

  for miss in misses {
    size = miss.size(samples)
    if size.compare(worst_miss) > 0 { worst_miss = size }
  }

  Fit { misses, failing_rows, worst_miss, families: [copy single.family(0)] }
}

fn misses_in_row(
  edit replay: Replay,
  plan: Plan,
  samples: Samples,
  single: Batch,
  row: Size,
) -> List<Miss> {
  var misses = List<Miss>()
  inputs = samples.inputs_of(row)
  replay.run(
    plan,
    single,
    Row { inputs },
    part => misses.append(misses_of(part, plan, samples, row)),
  )
  misses
}

pub fn misses_of(part: Part, plan: Plan, samples: Samples, row: Size) -> List<Miss> {
  var misses = List<Miss>()
  for column, result in samples.results_of(row) {
    got = part.values[plan.result_slots[column]]
    if result is some(expected) and not got.is_number(expected) {
      misses.push(Miss { row, column, got })
    }
  }

  misses
}

pub fn Miss.expected(self, samples: Samples) -> Number {
  samples.results_of(@row)[@column] else panic("only a known result can be missed")
}

// An undefined answer is worse than any number.
pub fn Miss.size(self, samples: Samples) -> Value {
  :number(got) = @got else return @got
  :number(got.minus(@expected(samples)).abs())
}
