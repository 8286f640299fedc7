// What --ditto remembers of the rows so far, so that it can fill in a blank input.
import ./digits { Written }

// An account never repeats another's value. Without --by, every row is in account 0.
pub data Key { account: Size, input: Size }

pub type Ditto { latest: Map<Key, Written> = Map() }

pub fn Ditto.new() -> Ditto { Ditto {} }

// `cell` is none if it's blank. Returns its value, or none if there's nothing to repeat.
pub fn Ditto.fill(edit self, key: Key, cell: Written?) -> Written? {
  written = cell else return @latest.get(key)
  @latest[key] = written
  written
}
