// What the tests of several modules share.
import random { Rng }
import ./family { Family }
import ./formula { Formula }
import ./number { Number }
import ./plain
import ./plan { Plan }
import ./ranking { Fit }
import ./rounding { Mode }
import ./sample_reader
import ./samples { Samples }
import ./suggestion { Suggestion }
import ./value { Value }

// Reads a formula and its samples, as the command would with `--by` this column or without it.
pub fn load(formula_text: Str, csv: Str, account_column: Text? = none) -> (Plan, Samples) {
  parsed = formula.parse(formula_text, account_column is not none)
  rows = sample_reader.parse(csv, parsed, sample_reader.Options { account_column })
  (Plan.new(parsed, rows.result_columns), rows)
}

pub fn load_accounts(formula_text: Str, csv: Str) -> (Plan, Samples) {
  load(formula_text, csv, "id")
}

// Starts from one candidate, and adds some modes of each choice with this probability.
pub fn random_family(parsed: Formula, chance: F64, edit rng: Rng) -> Family {
  all = family.every_candidate(parsed)
  var picked = family.pick_candidate(parsed, all, edit rng)
  for i, modes in all {
    if rng.chance(chance) { picked[i] |= modes & u8.wrap(rng.next()) }
  }

  picked
}

pub fn rounded(number: Number, unit: Number, mode: Mode) -> Number {
  found = rounding.neighbors(number, unit)
  if found.away_modes & mode.bit() != 0 { found.away } else { found.toward }
}

// Ten steps that each round x up or down, and their total.
pub fn ten_halves() -> Text {
  steps = List.filled_by(10, i => "s{i} = x round up, down to 0 places").join("\n")
  "{steps}\ntotal = s0 + s1 + s2 + s3 + s4 + s5 + s6 + s7 + s8 + s9"
}

// Fits that have the same text are the same, down to their groups.
pub fn describe_fits(fits: [Fit]) -> List<Text> {
  fits.map(fit => {
    misses = fit.misses.map(miss => (miss.row, miss.column, describe_value(miss.got)))
    "{fit.score.failing_rows} {describe_value(fit.score.worst_miss)} {misses} {fit.families}"
  })
}

fn describe_value(got: Value) -> Text {
  match got {
    :number(number) => "{plain.value_of(number)}"
    :undefined(fault) => fault.message
  }
}

pub fn describe_suggestion(found: Suggestion?) -> Text {
  Suggestion { rows, is_beyond_samples, outcomes, .. } = found else return "none"
  inputs = rows.map(row => row.map(n => plain.value_of(n)))
  answers = outcomes.map(one => (one.answers.map(n => plain.value_of(n)), one.families))
  "{inputs} {is_beyond_samples} {answers}"
}

const examples = embed "../examples/"

// Returns one of the files that the README shows.
pub fn example(name: Str) -> Text { file_in(examples, name) }

pub fn file_in(folder: [(Str, [u8])], name: Str) -> Text {
  (_, contents) = folder.first_where(((file, _)) => file == name) else panic("no {name}")
  contents.utf8_lossy()
}
