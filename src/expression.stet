// Parses expressions into one flat list of nodes, in which each node comes after its operands.
// Only what `previous` takes from the row before can come later.
import scan { Scanner }
import ./digits
import ./number { Number }
import ./value { Operator, Value, apply, choose }

// A node's position, which is also where its value is kept during a replay.
pub type Slot = Size

pub type Node =
  | constant(Number)
  | named  // an input or a step, whose value is filled in from outside
  | operation(Operator, Slot, Slot)
  | choice(condition: Slot, if_true: Slot, if_false: Slot)
  | previous(source: Slot, first: Slot)  // `source` on the account's row before, or else `first`
  | last(source: Slot)                   // `source` on the account's last row

pub fn Node.operands(self) -> List<Slot> {
  match self {
    :constant(_) | :named => []
    :operation(_, left, right) => [left, right]
    :choice(condition, if_true, if_false) => [condition, if_true, if_false]
    :previous(source, first) => [source, first]
    :last(source) => [source]
  }
}

pub inline fn Node.evaluate(self, values: [Value]) -> Value {
  match self {
    :constant(number) => :number(number)
    :named => panic("a name's value is given, and not computed")
    :previous(_, _) | :last(_) => panic("a row by itself has no other rows to take a value from")
    :operation(operator, left, right) => apply(operator, values[left], values[right])
    :choice(condition, if_true, if_false) => {
      choose(values[condition], values[if_true], values[if_false])
    }
  }
}

// A sum's node, and its column in the line that it's on.
pub data Sum { slot: Slot, column: Int }

pub type Graph {
  has_accounts: Bool,
  pub readonly nodes: List<Node> = [],
  pub readonly names: Map<Text, Slot> = Map(),
  pub readonly mentioned: Set<Text> = Set(),  // in order, with names that `previous` is waiting for
  pub readonly sums: List<Sum> = [],
  unlinked: List<(Slot, Text)> = [],  // each `previous`, and the name that it takes
  gate: Slot? = none,  // inside a branch of an `if`, a node that's 1 if it's taken, and otherwise 0
}

pub fn Graph.new(has_accounts: Bool = false) -> Graph { Graph { has_accounts } }

fn Graph.add(edit self, take node: Node) -> Slot {
  @nodes.push(node)
  @nodes.size - 1
}

// Returns the name's slot, adding one if the name is new.
pub fn Graph.slot_for(edit self, name: Str) -> Slot {
  if @names.get(name) is some(slot) { return slot }
  slot = @add(:named)
  @names[name] = slot
  _ = @mentioned.add(name)
  slot
}

// `previous` can name a later step, so its source is only known once every line has been read.
pub fn Graph.link_names(edit self) {
  for (slot, name) in replace(edit @unlinked, []) {
    :previous(_, first) = @nodes[slot] else panic("only `previous` waits for a name")
    source = @slot_for(name)
    @nodes[slot] = :previous(source, first)
  }
}

pub const word_bytes = ascii_set_where(c => c is 'a'..='z' | 'A'..='Z' | '0'..='9' | '_')
const number_bytes = ascii_set("0123456789.")
const keywords: List<Text> = ["if", "then", "else", "round", "input"]

pub fn parse_name(edit input: Scanner, wanted: Str = "a name") -> Text {
  _ = input.skip_to_token()
  start = input.offset()
  name = input.eat_word(word_bytes)
  if name.is_empty() or name[0].is_digit() or keywords.has(name) {
    fail input.error_at(start, "expected {wanted}")
  }

  name
}

// Reads a number that has no sign.
pub fn parse_number(edit input: Scanner) -> digits.Written {
  _ = input.skip_to_token()
  start = input.offset()
  digits.parse(input.eat_word(number_bytes)) else fail input.error_at(start, "expected a number")
}

pub fn expect_keyword(edit input: Scanner, keyword: Str) {
  if not input.eat_keyword(keyword, word_bytes) { fail input.error("expected `{keyword}`") }
}

// Adds an expression's nodes, and returns the slot of its value.
pub fn Graph.parse(edit self, edit input: Scanner) -> Slot {
  var left = @parse_product(edit input)
  while eat_operator(edit input, [("+", :add), ("-", :subtract)]) is some(operator) {
    right = @parse_product(edit input)
    left = @add(:operation(operator, left, right))
  }

  left
}

fn Graph.parse_product(edit self, edit input: Scanner) -> Slot {
  var left = @parse_factor(edit input)
  while eat_operator(edit input, [("*", :multiply), ("/", :divide)]) is some(operator) {
    right = @parse_factor(edit input)
    left = @add(:operation(operator, left, right))
  }

  left
}

fn eat_operator(edit input: Scanner, operators: [(Str, Operator)]) -> Operator? {
  for (symbol, operator) in operators {
    if input.eat_token(symbol) { return operator }
  }

  none
}

// As in algebra, -x ^ 2 is -(x ^ 2), and x ^ y ^ z is x ^ (y ^ z).
fn Graph.parse_factor(edit self, edit input: Scanner) -> Slot {
  max_depth 1000  // Every recursion passes through here, so this keeps it within the stack.

  if input.eat_token("-") {
    operand = @parse_factor(edit input)
    return @add_negation(operand)
  }

  base = @parse_term(edit input)
  if not input.eat_token("^") { return base }
  var exponent = @parse_factor(edit input)

  // A replay works out both branches of an `if`, and a power that isn't wanted could take hours.
  if @gate is some(gate) { exponent = @add(:operation(:multiply, exponent, gate)) }
  @add(:operation(:power, base, exponent))
}

fn Graph.add_negation(edit self, operand: Slot) -> Slot {
  zero = @add(:constant(Number.whole(0)))
  @add(:operation(:subtract, zero, operand))
}

fn Graph.parse_term(edit self, edit input: Scanner) -> Slot {
  if input.eat_keyword("if", word_bytes) { return @parse_choice(edit input) }
  if input.skip_to_token() is some(byte) and number_bytes.has(byte) {
    return @add(:constant(parse_number(edit input).number))
  }

  if input.eat_token("(") {
    inner = @parse(edit input)
    input.expect_token(")")
    return inner
  }

  start = input.offset()
  name = parse_name(edit input, "a number, a name or `(`")
  if not input.eat_token("(") { return @slot_for(name) }
  if name == "min" or name == "max" or name == "abs" { return @parse_call(edit input, name) }
  if name != "sum" and name != "previous" {
    functions = if @has_accounts { "min, max, abs, sum and previous" } else { "min, max and abs" }
    fail input.error_at(start, "the functions are {functions}")
  }

  if not @has_accounts {
    fail input.error_at(start, "{name} needs --by, to say which rows form an account")
  }

  if name == "sum" { @parse_sum(edit input, start) } else { @parse_previous(edit input) }
}

// A sum is what a running total comes to on the last row.
fn Graph.parse_sum(edit self, edit input: Scanner, start: Size) -> Slot {
  // It has a term from every row, even from those that don't take the branch that it's in.
  outer = @gate.take()
  term = @parse(edit input)
  @gate = outer
  input.expect_token(")")

  zero = @add(:constant(Number.whole(0)))
  running = @nodes.size + 1
  so_far = @add(:previous(running, zero))
  _ = @add(:operation(:add, so_far, term))
  slot = @add(:last(running))
  @sums.push(Sum { slot, column: input.error_at(start, "").column })
  slot
}

fn Graph.parse_previous(edit self, edit input: Scanner) -> Slot {
  name = parse_name(edit input, "the name of an input or a step")
  _ = @mentioned.add(name)
  input.expect_token(",")
  first = @parse(edit input)
  input.expect_token(")")

  slot = @add(:previous(first, first))
  @unlinked.push((slot, name))
  slot
}

// min and max take just two values, or a cap written as min(fee, 1,500) would quietly become 1.
// abs(x) is max(x, -x).
fn Graph.parse_call(edit self, edit input: Scanner, function: Str) -> Slot {
  left = @parse(edit input)
  right = if function == "abs" {
    @add_negation(left)
  } else {
    input.expect_token(",")
    @parse(edit input)
  }

  input.expect_token(")")
  @add(:operation(if function == "min" { :min } else { :max }, left, right))
}

fn Graph.parse_choice(edit self, edit input: Scanner) -> Slot {
  condition = @parse_comparison(edit input)
  expect_keyword(edit input, "then")
  if_true = @parse_branch(edit input, condition, true)
  expect_keyword(edit input, "else")
  if_false = @parse_branch(edit input, condition, false)
  @add(:choice(condition, if_true, if_false))
}

// Parses the branch that's taken if the condition is `wanted`.
fn Graph.parse_branch(edit self, edit input: Scanner, condition: Slot, wanted: Bool) -> Slot {
  outer = @gate
  open = outer else @add(:constant(Number.whole(1)))
  shut = @add(:constant(Number.whole(0)))
  @gate = @add(if wanted { :choice(condition, open, shut) } else { :choice(condition, shut, open) })
  slot = @parse(edit input)
  @gate = outer
  slot
}

fn Graph.parse_comparison(edit self, edit input: Scanner) -> Slot {
  left = @parse(edit input)
  if eat_operator(edit input, [(">=", :at_most), (">", :less)]) is some(mirrored) {
    right = @parse(edit input)
    return @add(:operation(mirrored, right, left))
  }

  operator = eat_operator(edit input, [
    ("<=", :at_most),
    ("<", :less),
    ("==", :equal),
    ("!=", :unequal),
  ]) else fail input.error("expected one of < <= == != >= >")
  right = @parse(edit input)
  @add(:operation(operator, left, right))
}
