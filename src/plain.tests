// Slow and obvious fractions for the tests to compare with. Their arithmetic shares nothing with
// the program's.
import big { Integer }
import ./number { Number }
import ./rounding { Mode }

pub data Fraction { top: Integer, bottom: Integer }

// Fractions are kept in lowest terms, so `==` compares their values.
pub fn reduced(top: Integer, bottom: Integer) -> Fraction {
  common = Integer.from_sign_and_magnitude(bottom.negative, top.magnitude.gcd(bottom.magnitude))
  Fraction {
    top: top.div_rounded(common, :down) else panic("a zero denominator"),
    bottom: bottom.div_rounded(common, :down) else panic("a zero denominator"),
  }
}

pub fn fraction(top: Int, bottom: Int = 1) -> Fraction {
  reduced(Integer.from_int(top), Integer.from_int(bottom))
}

pub fn value_of(number: Number) -> Fraction {
  match number {
    :short(short) => reduced(Integer.from_i128(short.units), Integer.from_i128(short.scale))
    :long(long) => reduced(long.units, long.scale)
  }
}

pub fn Fraction.add(self, other: Fraction) -> Fraction {
  reduced(@top.mul(other.bottom).add(other.top.mul(@bottom)), @bottom.mul(other.bottom))
}

pub fn Fraction.sub(self, other: Fraction) -> Fraction { @add(other.mul(fraction(-1))) }

pub fn Fraction.mul(self, other: Fraction) -> Fraction {
  reduced(@top.mul(other.top), @bottom.mul(other.bottom))
}

pub fn Fraction.div(self, other: Fraction) -> Fraction? {
  if other.top.is_zero() { none } else { reduced(@top.mul(other.bottom), @bottom.mul(other.top)) }
}

pub fn Fraction.abs(self) -> Fraction { Fraction { ..self, top: @top.abs() } }

pub fn Fraction.pow(self, n: Size) -> Fraction {
  Fraction { top: @top.pow(n), bottom: @bottom.pow(n) }
}

pub fn Fraction.compare(self, other: Fraction) -> Int { @sub(other).top.sign() }

// Leaves the rounding to the library, which has every mode but one.
pub fn Fraction.rounded(self, unit: Fraction, mode: Mode) -> Fraction {
  count = @div(unit) else panic("a zero unit")
  (shifted, how) = match mode {
    :half_ceiling => (count.add(fraction(1, 2)), Round.floor)
    else => (count, Round.from_name(mode.name) else panic("the library lacks {mode.name}"))
  }

  whole = shifted.top.div_rounded(shifted.bottom, how) else panic("a zero denominator")
  reduced(whole, Integer.from_int(1)).mul(unit)
}

// An integer near a power of two, so that generated numbers fall on both sides of every overflow.
table Magnitude | bits: Size {
  tiny          | 0
  small         | 20
  half_int      | 32
  full_int      | 63
  full_u64      | 64
  half_word     | 125
  full_word     | 126
  full_i128     | 127
  huge          | 200
}

pub data Edge { factor: i8, magnitude: Magnitude, offset: i8 }

fn Edge.integer(self) -> Integer {
  Integer.from_int(@factor % 3).shl(@magnitude.bits).add_int(@offset)
}

pub data AnyNumber { units: Edge, scale: Edge }

pub fn AnyNumber.number(self) -> Number {
  Number.scaled(@units.integer(), @scale.integer().abs().add_int(1))
}
