// The values that a suggested input may have, and how to draw one.
import big { Integer, Nat }
import random { Rng }
import ./digits { ten_to }
import ./formula { Formula, Range }
import ./number { Number }
import ./samples { Column, Samples }

// A range's ends, counted in its last place.
pub type Domain { low: Integer, high: Integer, pub readonly places: Size }

fn Domain.of(range: Range) -> Domain {
  Domain {
    low: in_last_place(range.low, range.places) else panic("a range has its ends' places"),
    high: in_last_place(range.high, range.places) else panic("a range has its ends' places"),
    places: range.places,
  }
}

fn in_last_place(number: Number, places: Size) -> Integer? {
  number.times(Number.scaled(ten_to(places), Integer.from_int(1))).to_integer()
}

// Each input has the range that the formula gives it, or else that of its samples.
pub fn usual_domains(formula: Formula, samples: Samples) -> List<Domain> {
  samples.input_columns.map(column => {
    Domain.of(formula.inputs[column.index].range else sample_range(samples, column))
  })
}

// Stretches the samples' ranges to take in zero and twice their ends. That brings in no new sign,
// since a negative count of days is of no use. A range that the formula gives is never stretched.
pub fn wider_domains(formula: Formula, usual: [Domain]) -> List<Domain> {
  List.filled_by(usual.size, i => {
    if formula.inputs[i].range is not none { return usual[i] }
    Domain {
      low: lesser(usual[i].low.mul_int(2), Integer.from_int(0)),
      high: greater(usual[i].high.mul_int(2), Integer.from_int(0)),
      places: usual[i].places,
    }
  })
}

fn sample_range(samples: Samples, column: Column) -> Range {
  first = samples.inputs_of(0)[column.index]
  var range = Range { low: first, high: first, places: column.places }
  for value in samples.pages.flat_map(page => page.columns[column.index].extremes()) {
    if value.compare(range.low) < 0 { range.low = value }
    if value.compare(range.high) > 0 { range.high = value }
  }

  range
}

pub fn Domain.has(self, number: Number) -> Bool {
  in_last_place(number, @places) is some(units) and @low.compare(units) <= 0 <= @high.compare(units)
}

// Most modes differ only on a tie, which a value with many digits hardly ever leads to. So most of
// the values are round ones. Some are small as well, to get under a formula's caps and thresholds.
pub fn Domain.draw(self, edit rng: Rng) -> Number {
  window = if rng.below(4) == 0 { @near_zero(ten_to(rng.below(@digit_count() + 1))) } else { self }
  granule = if rng.below(3) == 0 {
    Integer.from_int(1)
  } else {
    ten_to(rng.below(window.digit_count())).mul_int([1, 1, 5, 25][rng.below(4)])
  }

  units = window.draw_multiple(granule, edit rng)
    else window.draw_multiple(Integer.from_int(1), edit rng)
    else panic("a range isn't empty")
  Number.scaled(units, ten_to(@places))
}

fn Domain.digit_count(self) -> Size { greater(@low.abs(), @high.abs()).decimal().size }

// Returns the part that's within `limit` of zero, or all of it if there's no such part.
fn Domain.near_zero(self, limit: Integer) -> Domain {
  (low, high) = (greater(@low, limit.neg()), lesser(@high, limit))
  if low.compare(high) <= 0 { Domain { low, high, places: @places } } else { self }
}

// Returns none if the domain has no multiple of `granule`.
fn Domain.draw_multiple(self, granule: Integer, edit rng: Rng) -> Integer? {
  first = try @low.div_rounded(granule, :ceiling)
  count = (try @high.div_rounded(granule, :floor)).sub(first).add_int(1)
  bits = Nat.from_bytes(rng.bytes(count.magnitude.bit_length() / 8 + 4)).to_integer()
  first.add((try bits.div_rem_floor(count)).remainder).mul(granule)
}

fn lesser(a: Integer, b: Integer) -> Integer {
  if a.compare(b) <= 0 { a } else { b }
}

fn greater(a: Integer, b: Integer) -> Integer {
  if a.compare(b) >= 0 { a } else { b }
}
