// Puts cells in lanes when no one scale can hold them all exactly, as when a spreadsheet has left
// 55.3100000000001 among the cents. A cell with too many places is held between its neighbors, and
// one that's too large is lost. The others aren't affected.
import ./cells { Places, tens, tens_are_powers, unit_limit }
import ./lanes { Magnitude, Mask, is_in, lane_count, max_quotient, max_size }
import ./number { Number }
import ./ratio
import ./span { Span }

// However large a cell is, it leaves the others this many places.
const least_places = 4

// A blank cell's lane holds zero.
pub fn span_of(cells: [Number?]) -> Span {
  require cells.size <= lane_count
  claim every lane, cell in cells {
    cell is not some(number) or result.holds(lane, ratio.of(number), true)
  }

  places = places_for(cells)
  var lows = [0; lane_count], highs = [0; lane_count], size: Magnitude = 0, lost: Mask = 0
  for lane, cell in cells {
    invariant every k in 0..lane {
      cells[k] is not some(number)
        or is_in(lost, k)
        or (-size <= lows[k] <= highs[k] <= size and is_between(number, places, lows[k], highs[k]))
    }

    number = cell else continue
    if ends_of(number, places) is some((low, high)) {
      (lows[lane], highs[lane], size) = (low, high, max(size, max(-low, high)))
    } else {
      lost |= u64(1) << lane
    }
  }

  Span { ends: [lows, highs], top: Int(lows != highs), places, size, lost }
}

spec fn is_between(number: Number, places: Int, low: Int, high: Int) -> Bool {
  opaque
  ratio.of(number).on_scale(places, 1).lies(low, high, true)
}

// Returns the most places that a cell has, or as many as leave room to work with the largest.
fn places_for(cells: [Number?]) -> Places {
  var written = 0, room = 18
  for cell in cells {
    number = cell else continue
    (low, high) = ends_of(number, 0) else continue
    while written < 18 and not (number is :short(short) and short.scale <= tens[written]) {
      written += 1
    }

    while room > least_places and i128(max(-low, high)) * tens[room] > max_quotient { room -= 1 }
  }

  min(written, room)
}

// Counts the number in this last place, rounding down and up. Returns none if it's too large.
fn ends_of(number: Number, places: Places) -> (Int, Int)? {
  claim if result is some((low, high)) {
    -max_size <= low <= high <= max_size and is_between(number, places, low, high)
  }

  proof tens_are_powers(places)
  units = number.times(Number.whole(tens[places]))
  (floor, is_exact) = try floor_of(units)
  proof ratio.equal_ones_lie_alike(
    ratio.of(units),
    ratio.of(number).on_scale(places, 1),
    floor,
    floor + Int(not is_exact),
    true,
  )
  if -unit_limit < floor < unit_limit { (floor, floor + Int(not is_exact)) } else { none }
}

// Also says whether the number is whole.
fn floor_of(number: Number) -> (Int, Bool)? {
  claim if result is some((floor, is_exact)) {
    ratio.of(number).lies(floor, floor + Int(not is_exact), true)
  }

  match number {
    :short(short) => {
      floor = short.units.floor_div(short.scale)
      (try Int.of(floor), floor * short.scale == short.units)
    }
    :long(long) => {
      division = long.units.div_rem_floor(long.scale) else panic("a scale isn't zero")
      (try division.quotient.to_int(), division.remainder.is_zero())
    }
  }
}
