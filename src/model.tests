// A plain model of the whole job, which tries one candidate at a time on plain fractions. It makes
// up its own cases, and hands them to the program as text.
import big { Integer }
import random { Rng }
import ./engine { Engine }
import ./family { Family }
import ./formula { Formula }
import ./helpers
import ./plain { Fraction, fraction, reduced, value_of }
import ./plan { Plan }
import ./replay { Batch, Replay }
import ./rounding { Mode }
import ./samples { Samples }

// One way to round, or none for no rounding.
pub data Way { unit: Fraction, mode: Mode, text: Text }

pub type Candidate = List<Way?>

pub table Shape | text: Str {
  sum           | "A + B"
  less_half     | "A - B * 0.5"
  product       | "A * B"
  quotient      | "A / B"
  capped        | "min(A * 1.25, B)"
  guarded       | "if B > 0 then A / B else A ^ 2"
  daily         | "A / 36500 * B"
  marked_up     | "A * 1.0825 + -B"
  floored       | "if A == B then 1 else max(A, -B)"
  tiered        | "if A <= 10 then abs(B) else if B != 0 then A / 7 else 0"
  discounted    | "A * 1.0125 ^ (if A >= B then 60 else -7)"
  compounded    | "B * (1 + min(abs(A), 12) / 1200) ^ 12"
}

// These leave an expression's value as it is. But where the first input is 13 words only have
// bounds on it, and where it's 14 they have nothing.
pub table Disguise | text: Str {
  plain            | "E"
  blurred          | "if v0 == 13 then (E) / v0 * v0 else (E)"
  lost             | "if v0 == 14 then (E) + (13 - v0) ^ 2 - 1 else (E)"
}

// What's put around an expression E: nothing, `sum(E)`, or `previous(NAME, E)`.
pub type Form = bare | sum | previous(name: Size)

fn Form.around(self, text: Str) -> Text {
  match self {
    :bare => text
    :sum => "sum({text})"
    :previous(name) => "previous(v{name}, {text})"
  }
}

// The operands are positions in the list of values: the two inputs, and then the steps.
pub data Step {
  shape: Shape,
  a: Size,
  b: Size,
  ways: List<Way?>,
  disguise: Disguise = :plain,
  forms: [Form; 3] = [:bare; 3],  // around each operand, and around the whole expression
}

// If one row of a case has an account they all do, and each is on one line.
pub data Row { inputs: List<Fraction>, results: List<Fraction?>, account: Size? = none }

// `layout` says which of the rows is on each line, so a long file needn't take long to model.
pub data Case { steps: List<Step>, printed: List<Size>, rows: List<Row>, layout: List<Size> }

fn least(a: Fraction, b: Fraction) -> Fraction {
  if a.compare(b) < 0 { a } else { b }
}

fn greatest(a: Fraction, b: Fraction) -> Fraction {
  if a.compare(b) > 0 { a } else { b }
}

fn Shape.apply(self, a: Fraction, b: Fraction) -> Fraction? {
  match self {
    :sum => a.add(b)
    :less_half => a.sub(b.mul(fraction(1, 2)))
    :product => a.mul(b)
    :quotient => a.div(b)
    :capped => least(a.mul(fraction(5, 4)), b)
    :guarded => if b.top.sign() > 0 { a.div(b) } else { a.mul(a) }
    :daily => a.mul(b).mul(fraction(1, 36_500))
    :marked_up => a.mul(fraction(10_825, 10_000)).sub(b)
    :floored => if a == b { fraction(1) } else { greatest(a, fraction(0).sub(b)) }
    :tiered => if a.compare(fraction(10)) <= 0 {
      b.abs()
    } else {
      a.mul(fraction(b.top.sign().abs(), 7))
    }
    :discounted =>
      a.mul(if a.compare(b) >= 0 { fraction(81, 80).pow(60) } else { fraction(80, 81).pow(7) })
    :compounded =>
      b.mul(least(a.abs(), fraction(12)).mul(fraction(1, 1200)).add(fraction(1)).pow(12))
  }
}

// Returns the value of each printed step, or none where it's undefined.
pub fn Case.answers(self, candidate: Candidate, inputs: [Fraction]) -> List<Fraction?> {
  var values: List<Fraction?> = [inputs[0], inputs[1]]
  for i, step in @steps {
    exact = if values[step.a] is some(a) and values[step.b] is some(b) {
      step.shape.apply(a, b)
    } else {
      none
    }

    values.push(exact.map(x => if candidate[i] is some(way) {
      x.rounded(way.unit, way.mode)
    } else {
      x
    }))
  }

  @printed.map(step => values[step + 2])
}

// One account under one candidate. `known` only saves working a value out twice.
data Statement {
  steps: [Step],
  candidate: [Way?],
  rows: [List<Fraction>],
  known: Map<(Size, Size), Fraction?> = Map(),
}

fn Statement.value(edit self, row: Size, name: Size) -> Fraction? {
  if name < 2 { return @rows[row][name] }
  if @known.get((row, name)) is some(value) { return value }
  exact = @with_form(row, name, 2)
  value = if @candidate[name - 2] is some(way) {
    exact.map(x => x.rounded(way.unit, way.mode))
  } else {
    exact
  }

  @known[(row, name)] = value
  value
}

// The parts of a step are numbered as its forms are.
fn Statement.with_form(edit self, row: Size, name: Size, part: Size) -> Fraction? {
  form = @steps[name - 2].forms[part]
  if form is :previous(source) and row > 0 { return @value(row - 1, source) }
  if form is not :sum { return @without_form(row, name, part) }
  var total = fraction(0)
  for other in 0..@rows.size { total = total.add(try @without_form(other, name, part)) }
  total
}

fn Statement.without_form(edit self, row: Size, name: Size, part: Size) -> Fraction? {
  Step { shape, a, b, .. } = copy @steps[name - 2]
  if part < 2 { return @value(row, [a, b][part]) }
  left = try @with_form(row, name, 0)
  shape.apply(left, try @with_form(row, name, 1))
}

// Returns the answers on each row of an account.
pub fn Case.account_answers(
  self,
  candidate: Candidate,
  rows: [List<Fraction>],
) -> List<List<Fraction?>> {
  var statement = Statement { steps: @steps, candidate, rows }
  List.filled_by(rows.size, row => @printed.map(step => statement.value(row, step + 2)))
}

// Returns the rows of each account.
pub fn Case.accounts(self) -> List<List<Size>> {
  var accounts = Map<Size, List<Size>>()
  for index, row in @rows {
    if row.account is some(id) { accounts.get_or_insert(id, []).push(index) }
  }

  accounts.values()
}

pub fn Case.answers_by_row(self, candidate: Candidate) -> List<List<Fraction?>> {
  accounts = @accounts()
  if accounts.is_empty() { return @rows.map(row => @answers(candidate, row.inputs)) }
  var all = List.filled(@rows.size, List<Fraction?>())
  for rows in accounts {
    for i, answers in @account_answers(candidate, rows.map(row => @rows[row].inputs)) {
      all[rows[i]] = answers
    }
  }

  all
}

pub data Miss { row: Int, column: Int, got: Fraction? }

pub fn Case.misses(self, candidate: Candidate) -> List<Miss> {
  answers = @answers_by_row(candidate)
  by_row = List.filled_by(@rows.size, index => {
    var misses = List<Miss>()
    for column, got in answers[index] {
      if @rows[index].results[column] is some(expected) and got != expected {
        misses.push(Miss { row: 0, column, got })
      }
    }

    misses
  })

  var misses = List<Miss>()
  for row, index in @layout {
    for miss in by_row[index] { misses.push(Miss { ..miss, row }) }
  }

  misses
}

pub fn Case.fits(self, candidate: Candidate) -> Bool {
  if not @accounts().is_empty() { return @misses(candidate).is_empty() }
  @rows.all(row => {
    answers = @answers(candidate, row.inputs)
    answers.size.all_below(i => row.results[i] is none or row.results[i] == answers[i])
  })
}

// `worst` is none if an answer is undefined.
pub data Distance { rows: Size, worst: Fraction? }

pub fn Case.distance(self, misses: [Miss]) -> Distance {
  var distance = Distance { rows: Set.of(misses.map(miss => miss.row)).size, worst: fraction(0) }
  for (index, column, answer) in Set.of(
    misses.map(miss => (@layout[miss.row], miss.column, miss.got))
  ) {
    expected = @rows[index].results[column] else panic("a blank isn't missed")
    distance.worst = if distance.worst is some(worst) and answer is some(got) {
      greatest(worst, got.sub(expected).abs())
    } else {
      none
    }
  }

  distance
}

// Fewer failing rows are closer, and then a smaller worst miss. An undefined answer is the worst.
pub fn Distance.is_less(self, other: Distance) -> Bool {
  if @rows != other.rows { return @rows < other.rows }
  @worst is some(near) and (other.worst?.compare(near) else 1) > 0
}

pub fn Case.is_closer(self, a: [Miss], b: [Miss]) -> Bool { @distance(a).is_less(@distance(b)) }

pub fn Case.candidates(self) -> List<Candidate> {
  var all: List<Candidate> = [[]]
  for step in @steps {
    all = all.flat_map(start => step.ways.map(way => start + [way]))
  }

  all
}

const units: List<(Text, Int, Int)> = [
  ("0 places", 1, 1),
  ("1 place", 1, 10),
  ("2 places", 1, 100),
  ("3 places", 1, 1000),
  ("multiples of 0.05", 1, 20),
  ("multiples of 0.25", 1, 4),
  ("multiples of 0.03", 3, 100),
  ("multiples of 10", 10, 1),
  ("6 places", 1, 1_000_000),
]

fn random_ways(edit rng: Rng) -> List<Way?> {
  var ways = List<Way?>()
  if rng.chance(0.4) { ways.push(none) }
  modes = rng.sample(Mode.all, 1 + rng.below(3))
  for (text, top, bottom) in rng.sample(units, 1 + rng.below(2)) {
    for mode in modes {
      ways.push(Way { unit: fraction(top, bottom), mode, text: "{mode.name} to {text}" })
    }
  }

  ways
}

// Short numbers make ties and zeros common. Now and then, one is too long for a machine word.
fn random_input(edit rng: Rng, style: Style) -> Fraction {
  small = if style.digits > 2 and rng.chance(0.8) {
    most = 10.pow(1 + rng.below(style.digits))
    fraction(rng.below(most) - most / 8, 10.pow(rng.below(min(style.digits / 2, 5))))
  } else {
    fraction(rng.below(61) - 15, 10.pow(rng.below(3)))
  }

  if rng.chance(style.long_chance) {
    small.add(reduced(Integer.from_int(10).pow(36), one()))
  } else {
    small
  }
}

fn one() -> Integer { Integer.from_int(1) }

const cell_places = 6
const stray_places = 22

// How large a case may be.
pub data Style {
  max_steps: Size = 3,
  max_candidates: Size = 2401,
  max_rows: Size = 5,
  max_repeats: Size = 0,    // how many more lines may repeat those rows
  digits: Size = 2,         // of an input
  long_chance: F64 = 0.1,   // how often an input is too long for a word
  doubt_chance: F64 = 0.0,  // how often a row meets the steps' disguises
}

pub const long_rows = Style { max_steps: 4, max_rows: 40, long_chance: 0.03 }
pub const short_rows = Style { max_steps: 4, max_rows: 40, long_chance: 0.0 }

pub const doubtful_rows = Style { max_rows: 12, long_chance: 0.0, doubt_chance: 0.3 }

const wide = Style { max_steps: 7, max_candidates: 300, long_chance: 0.0 }

pub fn wide_style(seed: Int) -> Style { wide_styles[seed.floor_mod(wide_styles.size)] }

// Ordinary money over several blocks, numbers that fill a word, a file of several pages, and files
// with a few rows that words can't settle.
pub const wide_styles: List<Style> = [
  Style { ..wide, max_rows: 4 },
  Style { ..wide, max_rows: 150, max_candidates: 100, digits: 7 },
  Style { ..wide, max_rows: 12, max_steps: 4, digits: 11 },
  Style { ..wide, max_rows: 20, max_repeats: 500, digits: 5, long_chance: 0.005 },
  Style { ..wide, max_rows: 20, max_repeats: 6000, max_candidates: 60, digits: 6 },
  Style { ..wide, max_rows: 3, max_steps: 3, doubt_chance: 0.4 },
  Style { ..wide, max_rows: 100, max_steps: 3, max_candidates: 100, doubt_chance: 0.06 },
]

// The results come from one of the candidates, and each is then spoiled with this probability.
pub fn random_case(seed: Int, spoiled: F64, style: Style = Style {}) -> Case {
  var rng = random.new(seed), case = Case { steps: [], printed: [], rows: [], layout: [] }
  count = 1 + rng.below(style.max_steps)
  for i in 0..count {
    (a, b) = if i == 0 { (0, 1) } else { (rng.below(i + 2), i + 1 - Int(rng.chance(0.2))) }

    // A power of a power would be too long to model.
    has_power = case.steps.any(step => step.shape is :compounded)
    shape = Shape.all[rng.below(Shape.all.size - Int(has_power))]
    case.steps.push(Step { shape, a, b, ways: random_ways(edit rng) })
    if style.doubt_chance > 0.0 { case.steps[i].disguise = Disguise.all[rng.below(3)] }
    if i == count - 1 or rng.chance(0.25) { case.printed.push(i) }
  }

  while case.candidate_count() > style.max_candidates {
    edit step = case.steps[rng.below(count)]
    if step.ways.size > 1 { _ = step.ways.remove(rng.below(step.ways.size)) }
  }

  var truth = case.steps.map(step => step.ways[rng.below(step.ways.size)])
  for step in case.printed {
    // A result that isn't rounded seldom fits in its cell, and then nothing reproduces it.
    if truth[step] is none and rng.chance(0.8) {
      truth[step] = case.steps[step].ways.last() else none
    }
  }

  for index in 0..1 + rng.below(style.max_rows) {
    var inputs: List<Fraction> = List.filled_by(2, _ => random_input(edit rng, style))
    if rng.chance(style.doubt_chance) { inputs[0] = fraction(13 + rng.below(2)) }
    var results = List<Fraction?>()
    for answer in case.answers(truth, inputs) {
      cell = random_cell(answer, spoiled, edit rng)
      results.push(if index > 0 and rng.chance(0.15) { none } else { cell })
    }

    case.rows.push(Row { inputs, results })
  }

  // Each row first appears after some repeats of those before it, so late lines still matter.
  gap = rng.below(2 * style.max_repeats / case.rows.size + 1)
  for index in 0..case.rows.size {
    case.layout.push(index)
    for _ in 0..rng.below(gap + 1) { case.layout.push(rng.below(index + 1)) }
  }

  case
}

// A few short accounts, some long ones, more than a block of them, and numbers that words can't
// settle.
const account_styles: List<(Size, Style)> = [
  (2, Style { ..wide, max_steps: 4, max_candidates: 100, max_rows: 6 }),
  (4, Style { ..wide, max_steps: 4, max_candidates: 40, max_rows: 30, digits: 6 }),
  (100, Style { ..wide, max_steps: 3, max_candidates: 12, max_rows: 200, digits: 5 }),
  (
    5,
    Style { ..wide, max_steps: 3, max_candidates: 40, max_rows: 12, digits: 11, long_chance: 0.02 },
  ),
  (8, Style { ..wide, max_steps: 3, max_candidates: 40, max_rows: 20, doubt_chance: 0.2 }),
]

// Does what `random_case` does, with sums, carries and accounts whose rows are mixed up.
pub fn random_accounts(seed: Int, spoiled: F64) -> Case {
  (account_count, style) = account_styles[seed.floor_mod(account_styles.size)]
  var rng = random.stream(seed, 1), case = random_case(seed, 0.0, style)
  for index in 0..case.steps.size { case.add_forms(index, edit rng) }

  // One way may have more places than a word holds.
  if rng.chance(0.25) {
    edit step = case.steps[rng.below(case.steps.size)]
    (mode, places) = (Mode.all[rng.below(8)], 12 + rng.below(12))
    step.ways[0] = Way {
      unit: fraction(1, 10).pow(places),
      mode,
      text: "{mode.name} to {places} places",
    }
  }

  is_first_input_fixed = rng.chance(0.3)
  for index in 0..case.rows.size {
    id = rng.below(account_count)
    case.rows[index].account = id
    first = case.rows.find_where(row => row.account == id) else panic("this row is in it")
    if is_first_input_fixed { case.rows[index].inputs[0] = case.rows[first].inputs[0] }
  }

  case.fill_results(spoiled, edit rng)
  case
}

// Makes a case, with accounts or without, in which rows often have the account of the row before,
// and the inputs of their account's last row.
pub fn random_repeats(seed: Int, spoiled: F64, has_accounts: Bool) -> Case {
  var rng = random.stream(seed, 2)
  var case = if has_accounts {
    random_accounts(seed, 0.0)
  } else {
    random_case(seed, 0.0, wide_style(seed))
  }

  for index in 1..case.rows.size {
    if rng.chance(0.5) { case.rows[index].account = case.rows[index - 1].account }
    id = case.rows[index].account
    last = case.rows[..index].find_last_where(row => row.account == id) else continue
    for input in 0..2 {
      if rng.chance(0.6) {
        case.rows[index].inputs[input] = case.rows[last].inputs[input]
      }
    }
  }

  case.fill_results(spoiled, edit rng)
  case
}

// Makes a case, with accounts or without, in which some inputs are off in a far place. If results
// are spoiled, so are some of those.
pub fn random_strays(seed: Int, spoiled: F64, has_accounts: Bool) -> Case {
  var rng = random.stream(seed, 4), case = random_repeats(seed, 0.0, has_accounts)
  chance = [0.02, 0.3][rng.below(2)]
  unit = fraction(1, 10).pow(9 + rng.below(stray_places - 8))
  for edit row in case.rows {
    for edit input in row.inputs {
      if rng.chance(chance) { input = input.add(unit.mul(fraction(rng.below(7) - 3))) }
    }
  }

  case.fill_results(spoiled, edit rng)
  for edit row in case.rows {
    for edit result in row.results {
      error = unit.mul(fraction(rng.below(7) - 3))
      if spoiled > 0.0 and rng.chance(chance) { result = result.map(x => x.add(error)) }
    }
  }

  case
}

fn Case.fill_results(edit self, spoiled: F64, edit rng: Rng) {
  var truth = @steps.map(step => step.ways[rng.below(step.ways.size)])
  for step in @printed {
    if truth[step] is none and rng.chance(0.8) { truth[step] = @steps[step].ways.last() else none }
  }

  blank_chance = [0.0, 0.3, 0.8][rng.below(3)]
  for index, answers in @answers_by_row(truth) {
    @rows[index].results = answers.map(answer => {
      cell = random_cell(answer, spoiled, edit rng)
      if index > 0 and rng.chance(blank_chance) { none } else { some(cell) }
    })
  }
}

fn Case.add_forms(edit self, index: Size, edit rng: Rng) {
  // A carry that's multiplied by itself on every row would be too long to model, so the first
  // operand of these comes from the inputs.
  multiplies = @steps[index].shape is :product | :quotient | :guarded | :daily | :compounded
  if multiplies { @steps[index].a = 0 }
  for part in 0..3 {
    names = if multiplies and part == 0 { 2 } else { @steps.size + 2 }
    @steps[index].forms[part] = match rng.below(6) {
      0 => :sum
      1 | 2 if part < 2 or index > 0 => :previous(rng.below(names))
      else => :bare
    }

    if @has_circular_sum() { @steps[index].forms[part] = :bare }
  }
}

// Returns the names in a part of a step, leaving out the part's own form.
fn Step.names_in(self, part: Size) -> List<Size> {
  if part < 2 { return [[@a, @b][part]] }
  carried_by(@forms[..2]) + [@a, @b]
}

fn carried_by(forms: [Form]) -> List<Size> {
  forms.filter_map(form => if form is :previous(name) { some(name) } else { none })
}

fn Case.has_circular_sum(self) -> Bool {
  for index, step in @steps {
    for part, form in step.forms {
      if form is not :sum { continue }
      var names = step.names_in(part), at = 0
      while at < names.size {
        if names[at] >= 2 {
          source = @steps[names[at] - 2]
          for name in source.names_in(2) + carried_by(source.forms) { _ = names.push_unique(name) }
        }

        at += 1
      }

      if names.has(index + 2) { return true }
    }
  }

  false
}

fn random_cell(answer: Fraction?, spoiled: F64, edit rng: Rng) -> Fraction {
  error = if rng.chance(spoiled) { fraction(1 + rng.below(3), 100) } else { fraction(0) }
  (answer else fraction(0)).add(error).rounded(fraction(1, 10.pow(cell_places)), :down)
}

pub fn Case.candidate_count(self) -> Size {
  var count = 1
  for step in @steps { count *= step.ways.size }
  count
}

fn cell_text(value: Fraction) -> Text {
  digits =
    value.mul(fraction(10).pow(stray_places)).top.abs().decimal().pad_start(stray_places + 1, '0')
  point = digits.size - stray_places
  var text = "{if value.top.negative { "-" } else { "" }}{digits[..point]}.{digits[point..]}"
  while text.ends_with("0") { _ = text.pop() }
  text
}

pub fn Case.formula_text(self) -> Text {
  var text = ""
  for i, step in @steps {
    (a, b) = (step.forms[0].around("v{step.a}"), step.forms[1].around("v{step.b}"))
    expression = step.forms[2].around(step.shape.text.replace("A", a).replace("B", b))
    ways = step.ways.map(way => way?.text else "none").join(" or ")
    text.add("v{i + 2} = {step.disguise.text.replace("E", expression)} round {ways}\n")
  }

  text
}

pub fn Case.csv_text(self) -> Text {
  lines = @rows.map(row => {
    results = row.results.map(result => if result is some(x) { cell_text(x) } else { "" })
    id = if row.account is some(number) { "#{number}," } else { "" }
    id + (row.inputs.map(x => cell_text(x)) + results).join(",")
  })

  var text = "{if @accounts().is_empty() { "" } else { "id," }}v0,v1,{@printed.map(step => "v{step + 2}").join(",")}\n"
  for index in @layout { text.add("{lines[index]}\n") }
  text
}

// Leaves blank most of the cells that haven't changed. A note keeps a row from being all blank.
pub fn Case.ditto_text(self, seed: Int) -> Text {
  full = @csv_text()
  lines = full.lines()
  var rng = random.stream(seed, 3), text = "{lines[0]},note\n"
  for at, index in @layout {
    (row, above) = (@rows[index], @layout[..at])
    var cells = lines[at + 1].split(',').list(), unchanged = List<Bool>()
    own = above.find_last_where(other => @rows[other].account == row.account)
    if row.account is not none { unchanged.push(own == at - 1) }
    for input, value in row.inputs {
      unchanged.push(own is some(last) and @rows[above[last]].inputs[input] == value)
    }

    for i, is_unchanged in unchanged {
      if is_unchanged and rng.chance(0.8) {
        cells[i] = if rng.chance(0.8) { "" } else { "  " }
      }
    }

    text.add("{cells.join(",")},{if cells.all(cell => cell.is_blank()) { "row" } else { "" }}\n")
  }

  text
}

pub fn Case.load(self) -> (Plan, Samples) {
  account_column: Text? = if @accounts().is_empty() { none } else { "id" }
  helpers.load(@formula_text(), @csv_text(), account_column)
}

// `Engine.new` would turn down some cases as slow, so it's shown only their first row.
pub fn Case.engine(self, plan: Plan) -> Engine {
  Engine.new(plan, Case { ..self, layout: [0] }.load().1) else panic("one row may be unsettled")
}

// Counts the families that hold this candidate.
pub fn holders(parsed: Formula, families: [Family], candidate: Candidate) -> Int {
  families.count(family => parsed.steps.size.all_below(i => {
    step = parsed.steps[i]
    (step.end - step.first).any_below(offset => {
      unit = parsed.choices[step.first + offset].precision.unit().map(n => value_of(n))
      bit = candidate[i]?.mode.bit() else 1
      unit == candidate[i]?.unit and family[step.first + offset] & bit != 0
    })
  }))
}

// What the quick ways through a run of rows have to match.
pub fn one_at_a_time(
  plan: Plan,
  rows: Samples,
  start: Batch,
  indexes: [Size],
  max_failures: Size,
) -> Batch {
  var batch = copy start, replayer = Replay.new(plan)
  for index in indexes {
    var next = Batch.new(plan)
    (inputs, results) = (rows.inputs_of(index), rows.results_of(index))
    replayer.run(
      plan,
      batch,
      replay.Row { inputs, results, max_failures },
      part => next.push(part.family, part.failures),
    )
    batch = next
  }

  batch
}
