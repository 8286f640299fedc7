// Reads a printed report as an auditor would, and holds all that it says up to the plain model.
// None of the program's own code is used here. The report has to be made with --all.
import big { Integer }
import ./model { Candidate, Case, Miss }
import ./plain { Fraction, fraction, reduced }
import ./rounding { Mode }

// A candidate as a report would name it, with a rounding for each step.
type Named = List<Text>

fn named(candidate: Candidate) -> Named { candidate.map(way => way?.text else "none") }

// Turns "none or up, down to 1..2 places" into its five roundings.
fn roundings(description: Str) -> List<Text> {
  description.split_text(" or ").flat_map(alternative => {
    [modes, precisions] = alternative.split_text(" to ") else return [copy alternative]
    names = if modes == "any" { Mode.all.map(mode => mode.name) } else { modes.split_text(", ") }
    units(precisions).flat_map(unit => names.map(name => "{name} to {unit}"))
  })
}

fn units(precisions: Str) -> List<Text> {
  if precisions.strip_prefix("multiples of ") is some(list) {
    return list.split_text(", ").map(unit => "multiples of {unit}")
  }

  precisions.cut_last(' ').0.split_text(", ").flat_map(run => {
    ends = run.split_text("..").map(end => count_in(end))
    List.filled_by(ends[ends.size - 1] - ends[0] + 1, i => (ends[0] + i).with_noun("place"))
  })
}

fn count_in(word: Str) -> Int {
  word.trim_chars(":").replace(",", "").to_int() else panic("{word} isn't a count")
}

fn cells(line: Str) -> List<Str> {
  line.split_text("  ").map(cell => cell.trim()).filter(cell => not cell.is_empty())
}

// For each step, the roundings that any of these candidates has.
fn hull(candidates: [Named]) -> List<List<Text>> {
  List.filled_by(candidates[0].size, i => Set.of(candidates.map(one => one[i])).keys().sorted())
}

// Reads a table of steps. A step that it leaves out has to have just one rounding in `possible`.
fn table_of(lines: [Str], possible: [List<Text>]) -> List<List<Text>> {
  List.filled_by(possible.size, i => {
    if lines.first_where(line => cells(line)[0] == "v{i + 2}") is some(line) {
      return roundings(cells(line)[1]).sorted()
    }

    expect possible[i].size == 1
    copy possible[i]
  })
}

// Returns the candidates in a table or in several groups, in order and with any repeats.
fn listed(lines: [Str], possible: [List<Text>]) -> List<Named> {
  headings = lines.filter(line => line.starts_with("  Group "))
  groups = lines.split_where(line => line.starts_with("  Group "))
  var all = List<Named>()
  for index, group in groups[Int(not headings.is_empty())..] {
    var found: List<Named> = [[]]
    for ways in table_of(group, possible) {
      found = found.flat_map(start => ways.map(way => start + [way]))
    }

    if headings.get(index) is some(heading) {
      expect heading == "  Group {index + 1}, with {found.size.with_commas()}:"
    }

    all.append(found)
  }

  all.sorted()
}

fn read_decimal(text: Str) -> Fraction {
  (whole, rest) = text.cut('.')
  places = rest else ""
  top = Integer.parse_decimal("{whole}{places}") else panic("{text} isn't a number")
  reduced(top, Integer.from_int(10).pow(places.size))
}

// A number that goes on is cut off, and never rounded.
fn shows(text: Str, value: Fraction?) -> Bool {
  if text == "division by zero" { return value is none }
  number = value else return false
  start = text.strip_suffix("...") else return read_decimal(text) == number
  unit = fraction(1, 10).pow(start.cut('.').1?.size else 0)
  cut = read_decimal(start)
  cut != number
    and cut == number.rounded(unit, :down)
    and text.starts_with("-") == number.top.negative
}

// Reads "v1 = 2.50, v0 = 7", which may have the two in either order.
fn inputs_in(text: Str) -> List<Fraction> {
  pairs = text.trim().split_text(", ").sorted()
  List.filled_by(2, i => read_decimal(pairs[i].strip_prefix("v{i} = ") else panic("no v{i}")))
}

pub fn check_report(case: Case, report: Str, exit_code: Int, closest_count: Size) {
  paragraphs = report.split_text("\n\n").map(paragraph => paragraph.lines())
  results = case.layout.sum(index => case.rows[index].results.count(cell => cell is not none))
  counts = "{results.with_noun("result")} in {case.layout.size.with_noun("row")}"
  accounts = if case.accounts().is_empty() {
    ""
  } else {
    " of {case.accounts().size.with_noun("account")}"
  }

  expect paragraphs[0]
    == ["Replayed {case.candidate_count().with_noun("candidate")} against {counts}{accounts}."]

  survivors = case.candidates().filter(candidate => case.fits(candidate))
  expect exit_code == Int(survivors.is_empty())
  if survivors.is_empty() {
    check_closest(case, paragraphs[1..], closest_count)
  } else {
    check_survivors(case, paragraphs[1..], survivors)
  }
}

fn check_survivors(case: Case, paragraphs: [List<Str>], survivors: [Candidate]) {
  names = survivors.map(candidate => named(candidate)).sorted()
  all = hull(case.candidates().map(candidate => named(candidate)))
  expect paragraphs[0][0].starts_with("{survivors.size.with_noun("explanation")} reproduce")
  expect listed(paragraphs[0][1..], all) == names

  var rest = paragraphs[1..]
  if paragraphs[0][1].starts_with("  Group ") {
    expect table_of(rest[0][1..], all) == hull(names)
    rest = rest[1..]
  }

  expect rest.is_empty() == (survivors.size == 1)
  if rest.is_empty() or rest[0][0].starts_with("No input that tells them apart") { return }
  if not case.accounts().is_empty() { return check_account(case, rest[0], rest[1..], survivors) }
  expect rest[0][0] == "To tell them apart, run the old system on this input:"
  inputs = inputs_in(rest[0][1])
  expect case.rows.all(row => row.inputs != inputs)
  answers = survivors.map(candidate => case.answers(candidate, inputs))
  check_outcomes(case, "If it gives ", rest[1..], survivors, answers)
}

fn check_account(case: Case, lines: [Str], outcomes: [List<Str>], survivors: [Candidate]) {
  expect lines[0] == "To tell them apart, run the old system on this account:"
  row_count = lines.count(line => line.starts_with("  row "))
  rows = List.filled_by(row_count, i => {
    inputs_in(lines[i + 1].strip_prefix("  row {i + 1}: ") else panic("the rows are numbered"))
  })

  samples = case.accounts().map(account => account.map(row => case.rows[row].inputs))
  expect not samples.has(rows) and samples.any(account => account.size >= row_count)
  for input in 0..2 {
    if samples.all(account => account.all(row => row[input] == account[0][input])) {
      expect rows.all(row => row[input] == rows[0][input])
    }
  }

  is_beyond = rows.any(row => 2.any_below(input => {
    sides = case.rows.map(sample => row[input].compare(sample.inputs[input]))
    sides.all(side => side < 0) or sides.all(side => side > 0)
  }))

  expect lines[row_count + 1..] == ["  This is outside the range of the samples."][..Int(is_beyond)]
  statements = survivors.map(candidate => case.account_answers(candidate, rows))
  expect statements.flatten().flatten().all(answer => answer is not none)
  answers = statements.map(statement => statement[row_count - 1])
  check_outcomes(case, "If its last row gives ", outcomes, survivors, answers)
}

// `answers` has those of each survivor.
fn check_outcomes(
  case: Case,
  opening: Str,
  outcomes: [List<Str>],
  survivors: [Candidate],
  answers: [List<Fraction?>],
) {
  possible = hull(survivors.map(candidate => named(candidate)))
  var placed = List<Named>()
  for outcome in outcomes {
    expect outcome[0].starts_with(opening)
    [printed, count] = outcome[0].trim_prefix(opening).split_text(", that leaves ")
      else panic("{outcome[0]} isn't an outcome")
    texts = printed.split_text(" and ")
    expect texts.size == case.printed.size
    var giving = List<Named>()
    for i, candidate in survivors {
      gives = texts.size.all_below(column => {
        text = texts[column].strip_prefix("v{case.printed[column] + 2} = ") else return false
        answers[i][column] is not none and shows(text, answers[i][column])
      })

      if gives { giving.push(named(candidate)) }
    }

    expect not giving.is_empty() and count == "{giving.size.with_noun("explanation")}:"
    expect listed(outcome[1..], possible) == giving.sorted()
    placed.append(giving)
  }

  // Each explanation gives just one of the answers, so no two of those are the same.
  expect outcomes.size >= 2
  expect placed.sorted() == survivors.map(candidate => named(candidate)).sorted()
}

fn check_closest(case: Case, paragraphs: [List<Str>], wanted: Size) {
  expect paragraphs[0] == ["No candidate reproduces every result. These come closest."]
  var left = case.candidates().map(candidate => (named(candidate), case.misses(candidate)))
  all = hull(left.map(((name, _)) => name))
  for index, entry in paragraphs[1..].chunks(2).list() {
    names = listed(entry[0][1..], all)
    misses =
      copy (left.first_where(((name, _)) => name == names[0]) else panic("not a candidate")).1
    expect names == left.filter(((_, own)) => own == misses).map(((name, _)) => name).sorted()

    distance = case.distance(misses)
    verb = if names.size == 1 { "fails" } else { "fail" }
    rows = "{distance.rows.with_commas()} of {case.layout.size.with_noun("row")}"
    expect entry[0][0] == "{index + 1}. {names.size.with_noun("candidate")} {verb} {rows}:"
    check_misses(case, entry[1][1..], misses)

    left.retain(((_, own)) => own != misses)
    expect left.all(((_, own)) => not case.distance(own).is_less(distance))
  }

  shown = paragraphs.size / 2
  expect shown == wanted or (shown < wanted and left.is_empty())
}

fn check_misses(case: Case, lines: [Str], misses: [Miss]) {
  expect lines.size == misses.size
  for i, miss in misses {
    [line, step, expected, got, inputs] = cells(lines[i]) else panic("{lines[i]} isn't a miss")
    row = case.rows[case.layout[miss.row]]
    expect line == "{miss.row + 2}" and step == "v{case.printed[miss.column] + 2}"
    expect read_decimal(expected) == row.results[miss.column] and inputs_in(inputs) == row.inputs
    expect shows(got, miss.got) and not shows(got, row.results[miss.column])
  }
}
