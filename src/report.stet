// Puts what was found into words.
import big { Nat }
import unicode
import ./choices
import ./digits
import ./family { Family }
import ./formula { Formula, Step }
import ./number { Number }
import ./ranking { Fit, Miss }
import ./samples { Samples }
import ./suggestion { Outcome, Suggestion }

// Unless the user asks for everything, a list stops after this many items.
const usual_list_size = 10

pub data Report { formula: read Formula, samples: read Samples, shows_all: Bool }

pub fn Report.heading(self) -> Text {
  candidates = family.candidate_count(@formula, [family.every_candidate(@formula)])
  results = @samples.result_count().with_noun("result")
  rows = @samples.row_count().with_noun("row")
  accounts = if @samples.has_accounts() {
    " of {@samples.accounts.size.with_noun("account")}"
  } else {
    ""
  }

  "Replayed {counted(candidates, "candidate")} against {results} in {rows}{accounts}.\n"
}

pub fn Report.survivors(self, families: [Family]) -> Text {
  count = family.candidate_count(@formula, families)
  verb = if is_one(count) { "reproduces" } else { "reproduce" }
  steps = @rounded_steps()
  var text = "\n{counted(count, "explanation")} {verb} every result:\n"
  text.add(@family_list(families, steps))
  if families.size > 1 {
    text.add("\nEach of them has one of these roundings at each step:\n")
    text.add(@step_table(family.hull(@formula, families), steps))
  }

  text
}

pub fn Report.suggestion(self, suggestion: Suggestion, survivors: [Family]) -> Text {
  is_account = @samples.has_accounts()
  (kind, giver) = if is_account { ("account", "its last row") } else { ("input", "it") }
  var text = "\nTo tell them apart, run the old system on this {kind}:\n"
  for index, inputs in suggestion.rows {
    label = if is_account { "row {index + 1}: " } else { "" }
    text.add("  {label}{@input_list(inputs, suggestion.places)}\n")
  }

  if suggestion.is_beyond_samples { text.add("  This is outside the range of the samples.\n") }
  text + @outcome_list(giver, suggestion.outcomes, survivors)
}

fn Report.outcome_list(self, giver: Str, all: [Outcome], survivors: [Family]) -> Text {
  // Only the steps that are still in doubt are worth repeating.
  possible = family.hull(@formula, survivors)
  steps = @formula.steps.filter(step => family.rounding_count(possible, step) > 1)
  outcomes = all.first_items(@shown(all.size))
  var text = ""
  for i, answers in @answer_lists(outcomes) {
    count = family.candidate_count(@formula, outcomes[i].families)
    text.add("\nIf {giver} gives {answers}, that leaves {counted(count, "explanation")}:\n")
    text.add(@family_list(outcomes[i].families, steps))
  }

  text + @omission(all.size, "answer")
}

fn Report.answer_lists(self, outcomes: [Outcome]) -> List<Text> {
  var lists = List.filled(outcomes.size, List<Text>())
  for at, column in @samples.result_columns {
    texts = digits.format_apart(outcomes.map(outcome => outcome.answers[at]), column.places)
    for i, text in texts {
      lists[i].push("{@formula.steps[column.index].name} = {text}")
    }
  }

  lists.map(list => list.join(" and "))
}

pub fn no_suggestion(tries: Size) -> Text {
  """

    No input that tells them apart was found in {tries.with_noun("try", "tries")}, though there may be one.
    Raise --tries, or allow other values by a line such as `input x from -500.00 to 500.00`.

    """
}

pub fn Report.closest(self, fits: [Fit]) -> Text {
  var text = "\nNo candidate reproduces every result. These come closest.\n"
  for index, fit in fits {
    count = family.candidate_count(@formula, fit.families)
    verb = if is_one(count) { "fails" } else { "fail" }
    rows = "{fit.score.failing_rows.with_commas()} of {@samples.row_count().with_noun("row")}"
    text.add("\n{index + 1}. {counted(count, "candidate")} {verb} {rows}:\n")
    text.add(@family_list(fit.families, @rounded_steps()))
    text.add("\n{@miss_table(fit.misses)}")
  }

  text
}

fn Report.miss_table(self, misses: [Miss]) -> Text {
  var rows: List<List<Text>> = [["line", "step", "expected", "got", "inputs"]]
  for miss in misses.first_items(@shown(misses.size)) {
    column = @samples.result_columns[miss.column]
    expected = miss.expected(@samples)
    got = match miss.got {
      :number(number) => digits.format_apart([number, expected], column.places)[0]
      :undefined(fault) => "{fault.message}"
    }

    rows.push([
      "{@samples.line_of(miss.row)}",
      @formula.steps[column.index].name,
      digits.format_exact(expected, column.places),
      got,
      @input_list(@samples.inputs_of(miss.row), @samples.input_columns.map(input => input.places)),
    ])
  }

  table(rows) + @omission(misses.size, "failing result")
}

fn Report.input_list(self, inputs: [Number], places: [Size]) -> Text {
  List
    .filled_by(inputs.size, i => {
      "{@formula.inputs[i].name} = {digits.format_exact(inputs[i], places[i])}"
    })
    .join(", ")
}

// Leaves out the steps that have no rounding to choose.
fn Report.rounded_steps(self) -> List<Step> {
  @formula.steps.filter(step => @formula.choices[step.first..step.end] != [choices.no_rounding()])
}

// Lists the largest families first.
fn Report.family_list(self, families: [Family], steps: [Step]) -> Text {
  if families is [only] { return @step_table(only, steps) }

  var sized = families.map(one => (family.candidate_count(@formula, [one]), one))
  sized.sort_with((a, b) => a.0.compare(b.0) > 0)
  var text = ""
  for index, (count, one) in sized.first_items(@shown(sized.size)) {
    text.add("  Group {index + 1}, with {with_commas(count)}:\n")
    text.add(indented(@step_table(one, steps)))
  }

  text + @omission(sized.size, "group")
}

fn Report.step_table(self, one: Family, steps: [Step]) -> Text {
  if steps.is_empty() { return "  Nothing is rounded.\n" }
  table(steps.map(step => [step.name, family.describe(@formula, one, step)]))
}

fn Report.shown(self, count: Size) -> Size {
  if @shows_all { count } else { min(count, usual_list_size) }
}

fn Report.omission(self, count: Size, noun: Str) -> Text {
  hidden = count - @shown(count)
  if hidden == 0 {
    ""
  } else {
    "  ... and {hidden.with_noun("more {noun}")}. --all shows them.\n"
  }
}

fn table(rows: [List<Text>]) -> Text { indented(unicode.format_table(rows, [])) }

fn indented(text: Str) -> Text { text.lines().map(line => "  {line}\n").join("") }

fn is_one(count: Nat) -> Bool { count.to_u64() == 1 }

fn with_commas(count: Nat) -> Text { count.decimal().with_commas() }

fn counted(count: Nat, noun: Str) -> Text {
  "{with_commas(count)} {noun}{if is_one(count) { "" } else { "s" }}"
}
