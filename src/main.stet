// whichround FORMULA SAMPLES
//
// Reads the two files, runs the search, and prints the report.
import cli
import io
import system
import ./account_confirm
import ./account_search
import ./account_suggest
import ./confirm
import ./family { Family }
import ./formula { Formula }
import ./pieces
import ./plan { Plan }
import ./ranking { Fit }
import ./report { Report }
import ./sample_reader
import ./samples { Samples }
import ./solve
import ./suggest
import ./suggestion { Suggestion }

// Works out where and how an old system rounded, from its formula and a CSV file of its results.
// The formula has a step on each line, with the roundings that it might have used:
//
//   daily = rate / 100 / 365      round none or half_up, down to 5..8 places
//   fee = balance * daily * days  round any to 2 places
//
// The CSV file has a column for each input, and one for each step whose result is known.
// With --by, a step can use sum(EXPRESSION) over its account's rows, and previous(NAME, FIRST).
// With --ditto, a blank input keeps its last value (with --by, in its own account), and a blank
// account cell continues the row above. A blank result is still unknown.
data Options {
  formula: cli.File,
  samples: cli.File,
  account_column: Text?,  // rows with the same text in this column form one account
  ditto: Bool,            // a blank input or account repeats the last one
  ignore: List<Text>,     // pass over this column of the samples
  closest: Positive = 3,  // if nothing fits, show the N closest
  tries: Size = 100_000,  // try N inputs to tell the explanations apart
  all: Bool,              // don't shorten long lists
}

// A Size from 1. If it were declared as one, --help would give that type's least value too.
type Positive = Int where 1 <= it <= 0x100_0000_0000_0000

Options is cli.Cli {
  formula as "FORMULA",
  samples as "SAMPLES",
  account_column as "--by COLUMN",
  ignore as "--ignore COLUMN"
}

table Exit    | code: u8 {
  explained   | 0
  unexplained | 1
  bad_input   | 2
  lost_output | 3
}

data BadInput { message: Text }

fn read_text(file: cli.File) -> Text {
  io.read_text(file.path()) catch e { fail BadInput { message: "{e.unquoted()}" } }
}

fn read_whole(options: Options, parsed: Formula) -> Samples {
  text = read_text(options.samples)
  reading = sample_reader.Options {
    ignored: options.ignore,
    account_column: options.account_column,
    has_ditto: options.ditto,
  }

  sample_reader.parse(text, parsed, reading) catch e {
    fail BadInput { message: "{options.samples.text()}:{e.line}: {e.message}" }
  }
}

fn load(options: Options) -> (Plan, Samples) {
  formula_text = read_text(options.formula)
  has_accounts = options.account_column is not none
  parsed = formula.parse(formula_text, has_accounts) catch e {
    fail BadInput { message: "{options.formula.text()}:{e.line}:{e.column}: {e.message}" }
  }

  // A piece is read without the rows above it, which accounts and repeated values need.
  in_pieces = if has_accounts or options.ditto {
    none
  } else {
    pieces.read(options.samples.path(), parsed, options.ignore)
  }

  rows = in_pieces else read_whole(options, parsed)
  (Plan.new(parsed, rows.result_columns), rows)
}

fn run(options: Options) -> Exit {
  (plan, rows) = load(options)
  writer = Report { formula: plan.formula, samples: rows, shows_all: options.all }
  io.write_stdout(writer.heading())
  explain(options, plan, rows, writer)
}

fn explain(options: Options, plan: Plan, rows: Samples, writer: Report) -> Exit {
  // What's put into words is just what was confirmed.
  claim before Report.survivors(_, families) {
    if rows.has_accounts() {
      account_confirm.survivors(families) returned _
    } else {
      confirm.survivors(families) returned _
    }
  }

  claim before Report.closest(_, fits) {
    if rows.has_accounts() {
      account_confirm.closest(fits) returned _
    } else {
      confirm.closest(fits) returned _
    }
  }

  claim before Report.suggestion(_, suggestion, _) {
    if rows.has_accounts() {
      last account_suggest.find returned some(found) and found == suggestion
    } else {
      last suggest.find returned some(found) and found == suggestion
    }
  }

  survivors = find_survivors(plan, rows)
  if survivors.is_empty() {
    io.write_stdout(writer.closest(find_closest(plan, rows, options.closest)))
    return :unexplained
  }

  io.write_stdout(writer.survivors(survivors))
  if not wants_suggestion(options, plan, survivors) { return :explained }

  io.write_stdout(match find_suggestion(plan, rows, survivors, options.tries) {
    some(suggestion) => writer.suggestion(suggestion, survivors)
    none => report.no_suggestion(options.tries)
  })

  :explained
}

// Rows that stand alone have one set of searches and checks, and accounts have another. These three
// choose between them.
fn find_survivors(plan: Plan, rows: Samples) -> List<Family> {
  if rows.has_accounts() {
    found = account_search.survivors(plan, rows)
    if not found.is_empty() { _ = account_confirm.survivors(found, plan, rows) }
    found
  } else {
    found = solve.survivors(plan, rows)
    if not found.is_empty() { _ = confirm.survivors(found, plan, rows) }
    found
  }
}

fn find_closest(plan: Plan, rows: Samples, count: Positive) -> List<Fit> {
  if rows.has_accounts() {
    fits = account_search.closest(plan, rows, count)
    account_confirm.closest(fits, plan, rows)
    fits
  } else {
    fits = solve.closest(plan, rows, count)
    confirm.closest(fits, plan, rows)
    fits
  }
}

fn find_suggestion(plan: Plan, rows: Samples, survivors: [Family], tries: Size) -> Suggestion? {
  if rows.has_accounts() {
    account_suggest.find(plan, rows, survivors, tries)
  } else {
    suggest.find(plan, rows, survivors, tries)
  }
}

fn wants_suggestion(options: Options, plan: Plan, survivors: [Family]) -> Bool {
  options.tries > 0 and family.candidate_count(plan.formula, survivors).to_u64() != 1
}

fn stop(exit: Exit, message: Str) -> u8 {
  io.report(exit.code, "whichround: {system.unquoted_line(message)}")
}

fn main() -> u8 {
  options = cli.read<Options>("whichround") catch e { return cli.report(e) }
  exit = run(options) catch failure {
    return match failure {
      BadInput(input) => stop(:bad_input, input.message)
      confirm.Disagreement(_) => panic("the search and its witness disagree")
      io.Error(error) => stop(:lost_output, "the report is incomplete: {error.unquoted()}")
    }
  }

  exit.code
}
