// Runs one policy through a model, and records what happened at each step.
import ./arithmetic { Arithmetic, Flags, Operation }
import ./audit { Contradiction }
import ./blame { Cause }
import ./model { Action, Model }

pub type Health =
  | sound
  | began(Cause)
  | carried(from: List<Size>)  // the operands whose damage explains the value

pub data Entry {
  value: F64,
  health: Health = :sound,
  // The earlier steps that the value depends on. An `if` leaves out the branch that it didn't take.
  operands: List<Size> = [],
  flags: Flags = Flags {},
  contradiction: Contradiction? = none,
}

// There's an entry for each of the model's steps.
pub type Tape { pub readonly entries: List<Entry> = [] }

// Both branches of an `if` are worked out, so a step has the same position on every policy's tape.
pub fn record(model: Model, inputs: [F64]) -> Tape {
  require inputs.size == model.inputs.size

  var tape = Tape {}
  for step in model.steps { tape.add(step.action, inputs) }
  tape
}

fn Tape.add(edit self, action: Action, inputs: [F64]) {
  entry = match action {
    :input(column) => given(inputs[column])
    :number(value) => given(value)
    :refer(operand) => @copy_of(operand, [operand])
    :apply(operation, operands) => @perform(operation, operands)
    :choose(condition, if_true, if_false) => {
      chosen = if @entries[condition].value == 0.0 { if_false } else { if_true }
      @copy_of(chosen, [condition, chosen])
    }
  }

  @entries.push(entry)
}

fn given(value: F64) -> Entry {
  Entry { value, health: if value.is_finite() { :sound } else { :began(:bad_input) } }
}

fn Tape.copy_of(self, source: Size, take operands: List<Size>) -> Entry {
  health: Health = if @entries[source].health is :sound { :sound } else { :carried([source]) }
  Entry { value: @entries[source].value, health, operands }
}

fn Tape.perform(self, operation: Operation, operands: [Size]) -> Entry {
  values = operands.map(step => blame.Operand {
    value: @entries[step].value,
    is_damaged: @entries[step].health is not :sound,
  })

  (left, right) = (values[0].value, values[values.size - 1].value)
  outcome = Arithmetic.perform(operation, left, right)

  var culprits = List<Size>()
  for side, step in operands {
    if blame.passes_damage(operation, values, side, outcome.value) { culprits.push(step) }
  }

  health: Health = if not culprits.is_empty() {
    :carried(culprits)
  } else if blame.own_cause(operation, left, right, outcome) is some(cause) {
    :began(cause)
  } else {
    :sound
  }

  Entry {
    value: outcome.value,
    health,
    operands: copy operands,
    flags: outcome.flags,
    contradiction: audit.contradiction(operation, left, right, outcome),
  }
}
