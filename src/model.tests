// A plain model of the whole job, which tries one candidate at a time on plain fractions. It makes
// up its own cases, and hands them to the program as text.
import big { Integer }
import random { Rng }
import ./family { Family }
import ./formula { Formula }
import ./plain { Fraction, fraction, reduced, value_of }
import ./plan { Plan }
import ./rounding { Mode }
import ./samples { Samples }

// One way to round, or none for no rounding.
pub data Way { unit: Fraction, mode: Mode, text: Text }

pub type Candidate = List<Way?>

table Shape | text: Str {
  sum       | "A + B"
  less_half | "A - B * 0.5"
  product   | "A * B"
  quotient  | "A / B"
  capped    | "min(A * 1.25, B)"
  guarded   | "if B > 0 then A / B else A ^ 2"
}

// The operands are positions in the list of values: the two inputs, and then the steps.
data Step { shape: Shape, a: Size, b: Size, ways: List<Way?> }

pub data Row { inputs: List<Fraction>, results: List<Fraction?> }
pub data Case { steps: List<Step>, printed: List<Size>, rows: List<Row> }

fn Shape.apply(self, a: Fraction, b: Fraction) -> Fraction? {
  match self {
    :sum => a.add(b)
    :less_half => a.sub(b.mul(fraction(1, 2)))
    :product => a.mul(b)
    :quotient => a.div(b)
    :capped => if a.mul(fraction(5, 4)).compare(b) < 0 { a.mul(fraction(5, 4)) } else { b }
    :guarded => if b.top.sign() > 0 { a.div(b) } else { a.mul(a) }
  }
}

// Returns the value of each printed step, or none where it's undefined.
pub fn Case.answers(self, candidate: Candidate, inputs: [Fraction]) -> List<Fraction?> {
  var values: List<Fraction?> = [inputs[0], inputs[1]]
  for i, step in @steps {
    exact = if values[step.a] is some(a) and values[step.b] is some(b) {
      step.shape.apply(a, b)
    } else {
      none
    }

    values.push(exact.map(x => if candidate[i] is some(way) {
      x.rounded(way.unit, way.mode)
    } else {
      x
    }))
  }

  @printed.map(step => values[step + 2])
}

pub data Miss { row: Int, column: Int, got: Fraction? }

pub fn Case.misses(self, candidate: Candidate) -> List<Miss> {
  var misses = List<Miss>()
  for index, row in @rows {
    for column, got in @answers(candidate, row.inputs) {
      if row.results[column] is not none and row.results[column] != got {
        misses.push(Miss { row: index, column, got })
      }
    }
  }

  misses
}

// Fewer failing rows are closer, and then a smaller worst miss. An undefined answer is the worst.
pub fn Case.is_closer(self, a: [Miss], b: [Miss]) -> Bool {
  (a_rows, b_rows) = (Set.of(a.map(miss => miss.row)).size, Set.of(b.map(miss => miss.row)).size)
  if a_rows != b_rows { return a_rows < b_rows }
  b.any(worse => a.all(miss => {
    @distance(miss) is some(near) and (@distance(worse)?.compare(near) else 1) > 0
  }))
}

fn Case.distance(self, miss: Miss) -> Fraction? {
  difference = (try miss.got).sub(try @rows[miss.row].results[miss.column])
  Fraction { ..difference, top: difference.top.abs() }
}

pub fn Case.candidates(self) -> List<Candidate> {
  var all: List<Candidate> = [[]]
  for step in @steps {
    all = all.flat_map(start => step.ways.map(way => start + [way]))
  }

  all
}

const units: List<(Text, Int, Int)> = [
  ("0 places", 1, 1),
  ("1 place", 1, 10),
  ("2 places", 1, 100),
  ("3 places", 1, 1000),
  ("multiples of 0.05", 1, 20),
]

fn random_ways(edit rng: Rng) -> List<Way?> {
  var ways = List<Way?>()
  if rng.chance(0.4) { ways.push(none) }
  modes = rng.sample(Mode.all, 1 + rng.below(3))
  for (text, top, bottom) in rng.sample(units, 1 + rng.below(2)) {
    for mode in modes {
      ways.push(Way { unit: fraction(top, bottom), mode, text: "{mode.name} to {text}" })
    }
  }

  ways
}

// Short numbers make ties and zeros common. Now and then, one is too long for a machine word.
fn random_input(edit rng: Rng, long_chance: F64) -> Fraction {
  small = fraction(rng.below(61) - 15, 10.pow(rng.below(3)))
  if rng.chance(long_chance) {
    small.add(reduced(Integer.from_int(10).pow(36), one()))
  } else {
    small
  }
}

fn one() -> Integer { Integer.from_int(1) }

const cell_places = 6

// How large a case may be, and how often an input is too long for a word.
pub data Style { max_steps: Size = 3, max_rows: Size = 5, long_chance: F64 = 0.1 }

pub const long_rows = Style { max_steps: 4, max_rows: 40, long_chance: 0.03 }
pub const short_rows = Style { max_steps: 4, max_rows: 40, long_chance: 0.0 }

// The results come from one of the candidates, and each is then spoiled with this probability.
pub fn random_case(seed: Int, spoiled: F64, style: Style = Style {}) -> Case {
  var rng = random.new(seed), case = Case { steps: [], printed: [], rows: [] }
  count = 1 + rng.below(style.max_steps)
  for i in 0..count {
    (a, b) = if i == 0 { (0, 1) } else { (rng.below(i + 2), i + 1 - Int(rng.chance(0.2))) }
    shape = Shape.all[rng.below(Shape.all.size)]
    case.steps.push(Step { shape, a, b, ways: random_ways(edit rng) })
    if i == count - 1 or rng.chance(0.25) { case.printed.push(i) }
  }

  truth = case.steps.map(step => step.ways[rng.below(step.ways.size)])
  for index in 0..1 + rng.below(style.max_rows) {
    inputs: List<Fraction> = List.filled_by(2, _ => random_input(edit rng, style.long_chance))
    var results = List<Fraction?>()
    for answer in case.answers(truth, inputs) {
      error = if rng.chance(spoiled) { fraction(1 + rng.below(3), 100) } else { fraction(0) }
      cell = (answer else fraction(0)).add(error).rounded(fraction(1, 10.pow(cell_places)), :down)
      results.push(if index > 0 and rng.chance(0.15) { none } else { cell })
    }

    case.rows.push(Row { inputs, results })
  }

  case
}

fn cell_text(value: Fraction) -> Text {
  digits = value.mul(fraction(10.pow(cell_places))).top.abs().decimal().pad_start(7, '0')
  point = digits.size - cell_places
  var text = "{if value.top.negative { "-" } else { "" }}{digits[..point]}.{digits[point..]}"
  while text.ends_with("0") { _ = text.pop() }
  text
}

pub fn Case.formula_text(self) -> Text {
  var text = ""
  for i, step in @steps {
    expression = step.shape.text.replace("A", "v{step.a}").replace("B", "v{step.b}")
    ways = step.ways.map(way => way?.text else "none").join(" or ")
    text.add("v{i + 2} = {expression} round {ways}\n")
  }

  text
}

pub fn Case.csv_text(self) -> Text {
  var text = "v0,v1,{@printed.map(step => "v{step + 2}").join(",")}\n"
  for row in @rows {
    results = row.results.map(result => if result is some(x) { cell_text(x) } else { "" })
    text.add("{(row.inputs.map(x => cell_text(x)) + results).join(",")}\n")
  }

  text
}

pub fn Case.load(self) -> (Plan, Samples) {
  parsed = formula.parse(@formula_text())
  rows = samples.parse(@csv_text(), parsed)
  (Plan.new(parsed, rows.result_columns), rows)
}

// Counts the families that hold this candidate.
pub fn holders(parsed: Formula, families: [Family], candidate: Candidate) -> Int {
  families.count(family => parsed.steps.size.all_below(i => {
    step = parsed.steps[i]
    (step.end - step.first).any_below(offset => {
      unit = parsed.choices[step.first + offset].precision.unit().map(n => value_of(n))
      bit = candidate[i]?.mode.bit() else 1
      unit == candidate[i]?.unit and family[step.first + offset] & bit != 0
    })
  }))
}
