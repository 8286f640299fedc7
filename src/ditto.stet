// What --ditto remembers of the rows so far, so that it can fill in a blank input.
import ./digits { Written }

// An account never repeats another's value. Without --by, every row is in account 0.
pub data Key { account: Size, input: Size }

pub type Ditto { latest: Map<Key, Written> = Map() }

pub spec fn Ditto.last_value(self, key: Key) -> Written? { @latest.get(key) }

pub fn Ditto.new() -> Ditto {
  claim every key: Key { result.last_value(key) is none }

  Ditto {}
}

// `cell` is none if it's blank. Returns its value, or none if there's nothing to repeat.
pub fn Ditto.fill(edit self, key: Key, cell: Written?) -> Written? {
  claim result == if cell is none { (old self).last_value(key) } else { cell }
  claim @last_value(key) == result

  // No value gets into another input, or another account.
  claim every other: Key {
    if other != key { @last_value(other) == (old self).last_value(other) }
  }

  written = cell else return @latest.get(key)
  @latest[key] = written
  written
}
