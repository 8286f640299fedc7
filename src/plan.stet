// Orders a formula's work for a replay. Each node is computed as soon as the last step that it
// depends on has been rounded, so all the roundings of later steps share it.
import ./expression { Slot }
import ./formula { Formula, Step }
import ./samples { Column }

pub data Stage {
  step: Step,
  is_needed: Bool,    // whether any result depends on the step
  column: Size?,      // which result column it has
  nodes: List<Slot>,  // what to compute once it's rounded
}

pub data Plan {
  formula: Formula,
  first_nodes: List<Slot>,  // those that depend on no step
  stages: List<Stage>,
  result_slots: List<Slot>,
  is_last_given: Bool = false,  // whether the last step's unrounded value is filled in from outside
}

pub fn Plan.new(formula: Formula, result_columns: [Column]) -> Plan {
  result_slots = result_columns.map(column => formula.steps[column.index].slot)
  is_needed = needed_nodes(formula, result_slots)
  var first_nodes = List<Slot>()
  var stages = formula.steps.map(step => Stage {
    step,
    is_needed: is_needed[step.slot],
    column: result_slots.find(step.slot),
    nodes: [],
  })

  // A node's depth is how many steps have to be rounded before its value is known.
  var depths = List.filled(formula.nodes.size, 0)
  for index, step in formula.steps { depths[step.slot] = index + 1 }
  for slot, node in formula.nodes {
    if node is :named or not is_needed[slot] { continue }
    depth = node.operands().map(operand => depths[operand]).max() else 0
    depths[slot] = depth
    if depth == 0 { first_nodes.push(slot) } else { stages[depth - 1].nodes.push(slot) }
  }

  Plan { formula, first_nodes, stages, result_slots }
}

// Returns a plan that splits families at only the first `depth` steps, and checks no result.
pub fn Plan.up_to(self, depth: Size) -> Plan {
  var plan = copy self
  for edit stage in plan.stages { stage.column = none }
  for edit stage in plan.stages[depth..] { (stage.is_needed, stage.nodes) = (false, []) }
  plan
}

// Returns a plan that leaves out the last step's expression, or none if that would save nothing.
pub fn Plan.with_last_given(self) -> Plan? {
  last = try @stages.last()
  if not last.is_needed or not @stages.any(stage => stage.nodes.has(last.step.unrounded)) {
    return none
  }

  // A step's nodes all come after the step before it.
  boundary = @stages[@stages.size - 2].step.slot
  var plan = Plan { ..self, is_last_given: true }
  for edit stage in plan.stages { stage.nodes.retain(slot => slot < boundary) }
  plan
}

// Says which nodes any of the results depends on.
pub fn needed_nodes(formula: Formula, result_slots: [Slot]) -> List<Bool> {
  formula.dependencies().reached(result_slots.map(slot => Int(slot)))
}
