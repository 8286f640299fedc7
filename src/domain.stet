// The values that a suggested input may have, and how to draw one.
import big { Integer, Nat }
import random { Rng }
import ./cells { Cells, Places, tens }
import ./digits { ten_to }
import ./formula { Formula, Range }
import ./number { Number, Short }
import ./samples { Column, Samples }

// A range's ends, counted in its last place.
pub type Domain {
  low: Integer,
  high: Integer,
  pub readonly places: Size,
  has_every_sample: Bool = false,
}

fn Domain.of(range: Range) -> Domain {
  Domain {
    low: in_last_place(range.low, range.places) else panic("a range has its ends' places"),
    high: in_last_place(range.high, range.places) else panic("a range has its ends' places"),
    places: range.places,
  }
}

fn in_last_place(number: Number, places: Size) -> Integer? {
  number.times(Number.scaled(ten_to(places), Integer.from_int(1))).to_integer()
}

// Each input has the range that the formula gives it, or else that of its samples.
pub fn usual_domains(formula: Formula, samples: Samples) -> List<Domain> {
  samples.input_columns.map(column => {
    if formula.inputs[column.index].range is some(range) { return Domain.of(range) }
    Domain { ..Domain.of(sample_range(samples, column)), has_every_sample: true }
  })
}

// Stretches the samples' ranges to take in zero and twice their ends. That brings in no new sign,
// since a negative count of days is of no use. A range that the formula gives is never stretched.
pub fn wider_domains(formula: Formula, usual: [Domain]) -> List<Domain> {
  List.filled_by(usual.size, i => {
    if formula.inputs[i].range is not none { return usual[i] }
    Domain {
      low: lesser(usual[i].low.mul_int(2), Integer.from_int(0)),
      high: greater(usual[i].high.mul_int(2), Integer.from_int(0)),
      places: usual[i].places,
      has_every_sample: true,
    }
  })
}

fn sample_range(samples: Samples, column: Column) -> Range {
  first = samples.inputs_of(0)[column.index]
  var range = Range { low: first, high: first, places: column.places }
  for value in samples.pages.flat_map(page => page.columns[column.index].extremes()) {
    if value.compare(range.low) < 0 { range.low = value }
    if value.compare(range.high) > 0 { range.high = value }
  }

  range
}

pub fn Domain.has(self, number: Number) -> Bool {
  in_last_place(number, @places) is some(units) and @low.compare(units) <= 0 <= @high.compare(units)
}

// Most modes differ only on a tie, which a value with many digits hardly ever leads to. So most of
// the values are round ones. Some are small as well, to get under a formula's caps and thresholds.
pub fn Domain.draw(self, edit rng: Rng) -> Number {
  window = if rng.below(4) == 0 { @near_zero(ten_to(rng.below(@digit_count() + 1))) } else { self }
  granule = if rng.below(3) == 0 {
    Integer.from_int(1)
  } else {
    ten_to(rng.below(window.digit_count())).mul_int([1, 1, 5, 25][rng.below(4)])
  }

  units = window.draw_multiple(granule, edit rng)
    else window.draw_multiple(Integer.from_int(1), edit rng)
    else panic("a range isn't empty")
  Number.scaled(units, ten_to(@places))
}

fn Domain.digit_count(self) -> Size { greater(@low.abs(), @high.abs()).decimal().size }

// Returns the part that's within `limit` of zero, or all of it if there's no such part.
fn Domain.near_zero(self, limit: Integer) -> Domain {
  (low, high) = (greater(@low, limit.neg()), lesser(@high, limit))
  if low.compare(high) <= 0 { Domain { low, high, places: @places } } else { self }
}

// Returns none if the domain has no multiple of `granule`.
fn Domain.draw_multiple(self, granule: Integer, edit rng: Rng) -> Integer? {
  first = try @low.div_rounded(granule, :ceiling)
  count = (try @high.div_rounded(granule, :floor)).sub(first).add_int(1)
  bits = Nat.from_bytes(rng.bytes(count.magnitude.bit_length() / 8 + 4)).to_integer()
  first.add((try bits.div_rem_floor(count)).remainder).mul(granule)
}

fn lesser(a: Integer, b: Integer) -> Integer {
  if a.compare(b) <= 0 { a } else { b }
}

fn greater(a: Integer, b: Integer) -> Integer {
  if a.compare(b) >= 0 { a } else { b }
}

// A domain whose ends are small enough to work with in words. It makes the same draws as the Domain
// that it came from, with the same random numbers.
pub type SmallDomain {
  low: Int,
  high: Int,
  pub readonly places: Places,
  digit_count: Size,
  pub readonly has_every_sample: Bool,
}

// This keeps a count of multiples below 2^39, so that one draw of 64 bits picks among them.
const small_limit = 1 << 37

pub fn Domain.small(self) -> SmallDomain? {
  (low, high) = (try @low.to_int(), try @high.to_int())
  if low < -small_limit or high > small_limit { return none }
  SmallDomain {
    low,
    high,
    places: try Places.of(@places),
    digit_count: @digit_count(),
    has_every_sample: @has_every_sample,
  }
}

pub fn SmallDomain.size(self) -> Int { max(-@low, @high) }

pub fn SmallDomain.number(self, units: Int) -> Number {
  :short(Short { units, scale: tens[@places] })
}

// Returns a cell's number in the domain's last place, if the domain has it.
pub inline fn SmallDomain.units_of(self, cells: Cells, index: Size) -> Int? {
  units = if cells is :packed(packed) and packed.places == @places {
    packed.units(index)
  } else {
    try (try in_last_place(try cells.get(index), @places)).to_int()
  }

  if @low <= units <= @high { units } else { none }
}

// Returns a value in the domain's last place.
pub fn SmallDomain.draw(self, edit rng: Rng) -> Int {
  var low = @low, high = @high, digit_count = @digit_count
  if rng.below(4) == 0 {
    power = rng.below(@digit_count + 1)
    (near_low, near_high) = (max(@low, -tens[power]), min(@high, tens[power]))
    if near_low <= near_high {
      (low, high, digit_count) = (near_low, near_high, min(power + 1, @digit_count))
    }
  }

  if rng.below(3) != 0 {
    granule = tens[rng.below(digit_count)] * [1, 1, 5, 25][rng.below(4)]
    first = low.ceil_div(granule)
    if draw_below(high.floor_div(granule) - first + 1, edit rng) is some(offset) {
      return (first + offset) * granule
    }
  }

  low + (draw_below(high - low + 1, edit rng) else panic("a range isn't empty"))
}

// `Rng.bytes` gives a draw's bytes from the lowest up, and the first is the most significant here.
inline fn draw_below(count: Int, edit rng: Rng) -> Int? {
  byte_count = u64(count).bit_width() / 8 + 4
  bits = rng.next().swap_bytes() >> (64 - 8 * byte_count)
  if count == 0 { none } else { Int(bits % u64(count)) }
}
