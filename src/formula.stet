// A formula file, which has one step or one input's range on each line:
//
//   input balance from 0.01 to 50000.00
//   daily = rate / 365        round none or half_up, down to 4..8 places
//   fee = balance * daily     round any to 2 places
import graph
import scan { ParseError, Scanner }
import ./choices { Choice }
import ./digits { Written }
import ./expression { Graph, Node, Slot, expect_keyword, parse_name, parse_number, word_bytes }
import ./number { Number }

// The values from `low` to `high` that have at most this many places.
pub data Range { low: Number, high: Number, places: Size }

pub data Input { name: Text, slot: Slot, range: Range? }

// `slot` holds the value after rounding. The step's choices are at `first..end` in the formula's.
pub data Step { name: Text, unrounded: Slot, slot: Slot, first: Size, end: Size } where first < end

pub data Formula {
  nodes: List<Node>,
  inputs: List<Input>,
  steps: List<Step>,
  choices: List<Choice>,
}

// Has an edge from each node to each one that its value comes from, on any row.
pub fn Formula.dependencies(self) -> graph.Graph {
  var sources = @nodes.map(node => node.operands())
  for step in @steps { sources[step.slot].push(step.unrounded) }
  graph.Graph.of(sources, (edit edges, slots) => {
    for slot in slots { edges.add(slot) }
  })
}

// No two steps share a choice.
pub spec fn are_separate(steps: [Step]) -> Bool {
  every j in 0..steps.size {
    every i in 0..j { steps[i].end <= steps[j].first }
  }
}

pub data Mistake { line: Int, column: Int, message: Text }

data Declaration { range: Range, line: Int }

// A replay takes a call for each step, and the stack holds about 50,000 of those.
const max_steps = 20_000

type Draft {
  graph: Graph,
  steps: List<Step> = [],
  step_lines: List<Int> = [],
  choices: List<Choice> = [],
  declarations: Map<Text, Declaration> = Map(),
}
  claim are_separate(@steps) and every step in @steps { step.end <= @choices.size }
  claim @steps.size <= max_steps

pub fn parse(text: Str, has_accounts: Bool = false) -> Formula {
  claim if succeeds { are_separate(result.steps) }
  claim if succeeds { result.steps.size <= max_steps }

  var draft = Draft { graph: Graph.new(has_accounts) }
  for index, line in text.trim_prefix("\u{feff}").lines() {
    var input = scan.new(line, scan.Comments { line: "#" })
    draft.add_line(edit input, index + 1) catch e {
      problem = match e {
        ParseError(error) => error
        TooDeep(_) => input.error("this is nested too deeply")
      }

      fail Mistake { line: index + 1, column: problem.column, message: problem.message }
    }
  }

  draft.graph.link_names()
  formula = draft.finish()
  draft.refuse_circular_sums(formula)
  formula
}

fn Draft.add_line(edit self, edit input: Scanner, line: Int) {
  if input.skip_to_token() is none { return }
  if input.eat_keyword("input", word_bytes) {
    @add_declaration(edit input, line)
  } else {
    @add_step(edit input)
    @step_lines.push(line)
  }

  if input.skip_to_token() is not none { fail input.error("expected the end of the line") }
}

fn Draft.add_step(edit self, edit input: Scanner) {
  if @steps.size == max_steps {
    fail input.error("a formula can't have more than {max_steps.with_commas()} steps")
  }

  start = input.offset()
  name = parse_name(edit input, "a step's name, or `input`")
  input.expect_token("=")
  unrounded = @graph.parse(edit input)
  if @graph.names.has(name) {
    is_step = @steps.any(step => step.name == name)
    problem = if is_step { "is defined twice" } else { "is used before it's defined" }
    fail input.error_at(start, "{name} {problem}")
  }

  first = @choices.size
  if input.eat_keyword("round", word_bytes) {
    @choices.append(choices.parse(edit input))
  } else {
    @choices.push(choices.no_rounding())
  }

  slot = @graph.slot_for(name)
  @steps.push(Step { name, unrounded, slot, first, end: @choices.size })
}

fn Draft.add_declaration(edit self, edit input: Scanner, line: Int) {
  name = parse_name(edit input)
  if @declarations.has(name) { fail input.error("{name} already has a range") }
  expect_keyword(edit input, "from")
  low = parse_signed(edit input)
  expect_keyword(edit input, "to")
  high = parse_signed(edit input)
  if low.number.compare(high.number) > 0 { fail input.error("this range runs backward") }

  range = Range { low: low.number, high: high.number, places: max(low.places, high.places) }
  @declarations[name] = Declaration { range, line }
}

fn parse_signed(edit input: Scanner) -> Written {
  if not input.eat_token("-") { return parse_number(edit input) }
  magnitude = parse_number(edit input)
  Written { ..magnitude, number: magnitude.number.negated() }
}

// Every name that no step defines is an input.
fn Draft.finish(self) -> Formula {
  if @steps.is_empty() {
    fail Mistake { line: 1, column: 1, message: "the formula has no steps" }
  }

  step_names = Set.of(@steps.map(step => step.name))
  for name, declaration in @declarations {
    if step_names.has(name) or not @graph.names.has(name) {
      message = "{name} isn't an input of this formula"
      fail Mistake { line: declaration.line, column: 1, message }
    }
  }

  var inputs = List<Input>()
  for name in @graph.mentioned {
    if step_names.has(name) { continue }
    slot = @graph.names.get(name) else panic("every name has been linked")
    inputs.push(Input { name, slot, range: @declarations.get(name)?.range })
  }

  Formula { nodes: @graph.nodes, inputs, steps: @steps, choices: @choices }
}

// A carry only looks back, so it's only through a sum that a value could depend on itself.
fn Draft.refuse_circular_sums(self, formula: Formula) {
  cycles = formula.dependencies().cycles()
  places = @graph.sums.filter(sum => cycles[sum.slot] is not none).map(sum => {
    (@step_lines[@steps.partition_point(step => step.slot < sum.slot)], sum.column)
  })

  (line, column) = places.min_by(place => place) else return
  fail Mistake { line, column, message: "this sum could depend on itself, through `previous`" }
}
