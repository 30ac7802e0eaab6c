// Runs one policy through a model, and records what happened at each step.
part tape_rules

import ./arithmetic { Arithmetic, Flags, Operation, Outcome }
import ./audit { Contradiction }
import ./blame { Cause }
import ./guesses
import ./model { Action, Model }

pub type Health =
  | sound
  | began(Cause)
  | carried(from: List<Size>)      // the operands whose damage explains the value
  | excused(for_nans: List<Size>)  // It would have begun trouble, but had a guess as an operand.

pub data Entry {
  value: F64,
  health: Health = :sound,
  // The earlier steps that the value depends on. An `if` leaves out the branch that it didn't take.
  operands: List<Size> = [],
  flags: Flags = Flags {},
  contradiction: Contradiction? = none,
  // If the value is a NaN or a guess, these are the steps where the NaNs behind it first appeared.
  nans: List<Size> = [],
}

// There's an entry for each of the model's steps.
pub type Tape { pub readonly entries: List<Entry> = [] }
  claim every step, entry in @entries {
    every operand in entry.operands { operand < step }
  }
  claim every entry in @entries { is_consistent(entry, @entries) }
  claim every step, entry in @entries {
    every nan in entry.nans {
      nan <= step
        and @entries[nan].value.is_nan()
        and @entries[nan].health is not :sound
        and (nan == step or is_handed(entry.operands, nan, @entries))
    }
  }

// What the backward walk relies on, in each entry.
pub spec fn is_consistent(entry: Entry, entries: [Entry]) -> Bool {
  (every operand in entry.operands { operand < entries.size }) and match entry.health {
    // An infinity or a NaN can only pass for sound downstream of a contradiction.
    :sound => entry.value.is_finite()
      or entry.contradiction is not none
      or any operand in entry.operands { is_unexplained(entries[operand]) }
    // A step that was handed a broken value isn't blamed for giving one.
    :began(_) => entry.value.is_finite() or every operand in entry.operands {
      entries[operand].value.is_finite() or is_unexplained(entries[operand])
    }
    :carried(culprits) => culprits.size > 0 and every culprit in culprits {
      entry.operands.has(culprit) and entries[culprit].health is not :sound
    }
    :excused(nans) => nans.size > 0
      and every nan in nans { is_handed(entry.operands, nan, entries) }
  }
}

// One of the operands is that NaN, a later form of it, or a guess that stands in for it.
pub spec fn is_handed(operands: [Size], nan: Size, entries: [Entry]) -> Bool {
  any operand in operands { operand < entries.size and entries[operand].nans.has(nan) }
}

pub spec fn is_unexplained(entry: Entry) -> Bool {
  not entry.value.is_finite() and entry.health is :sound
}

// Both branches of an `if` are worked out, so a step has the same position on every policy's tape.
pub fn record(model: Model, inputs: [F64]) -> Tape {
  require inputs.size == model.inputs.size

  // Each entry has the operands that the model gives its step, and is judged by its own flags.
  claim is_run_of(result, model, inputs)
  claim every step, entry in result.entries {
    was_answered(entry, model.steps[step].action, result.entries[..step])
  }

  resume(Tape {}, model, inputs)
}

// Goes on through the steps that have no entry yet, once a projection has been written out.
pub fn resume(start: Tape, model: Model, inputs: [F64]) -> Tape {
  proved require is_start_of_run(start, model, inputs)

  claim is_run_of(result, model, inputs)
  claim identical(result.entries[..start.entries.size], start.entries[..])
  claim every step, entry in result.entries {
    step < start.entries.size
      or was_answered(entry, model.steps[step].action, result.entries[..step])
  }

  var tape = copy start
  for step in start.entries.size..model.steps.size { tape.add(model.steps[step].action, inputs) }
  tape
}

fn Tape.add(edit self, action: Action, inputs: [F64]) {
  claim @entries.size == (old @entries).size + 1
    and identical(@entries[..@entries.size - 1], old @entries)
  claim is_record_of(@entries[@entries.size - 1], action, old @entries, inputs)
  claim was_answered(@entries[@entries.size - 1], action, old @entries)

  entry = match action {
    :input(column) => @given(inputs[column])
    :number(value) => @given(value)
    :refer(operand) => @copy_of(operand)
    :apply(operation, operands) => @perform(operation, operands)
    :choose(condition, if_true, if_false) => if @entries[condition].value == 0.0 {
      @choose(condition, if_false, if_true)
    } else {
      @choose(condition, if_true, if_false)
    }
  }

  @entries.push(entry)
}

fn Tape.given(self, value: F64) -> Entry {
  Entry {
    value,
    health: if value.is_finite() { :sound } else { :began(:bad_input) },
    nans: if value.is_nan() { [@entries.size] } else { [] },
  }
}

pub fn Entry.is_nan_or_guess(self) -> Bool { not @nans.is_empty() }

fn Entry.as_operand(self) -> blame.Operand {
  blame.Operand {
    value: @value,
    is_damaged: @health is not :sound,
    is_nan_or_guess: @is_nan_or_guess(),
  }
}

fn Tape.copy_of(self, source: Size) -> Entry {
  health: Health = if @entries[source].health is :sound { :sound } else { :carried([source]) }
  Entry { value: @entries[source].value, health, operands: [source], nans: @entries[source].nans }
}

// `other` is the branch that wasn't taken.
fn Tape.choose(self, condition: Size, chosen: Size, other: Size) -> Entry {
  (test, branch) = (@entries[condition].as_operand(), @entries[chosen].as_operand())
  untaken = @entries[other].as_operand()
  var culprits = List<Size>()
  if blame.test_passes_damage(test, branch, untaken) { culprits.push(condition) }
  if branch.is_damaged { culprits.push(chosen) }

  health: Health = if culprits.is_empty() { :sound } else { :carried(culprits) }
  nans = if guesses.test_passes_guess(test, branch, untaken) {
    @nans_behind([condition, chosen])
  } else {
    @entries[chosen].nans
  }

  Entry { value: branch.value, health, operands: [condition, chosen], nans }
}

fn Tape.perform(self, operation: Operation, operands: [Size]) -> Entry {
  claim is_consistent(result, @entries)
  claim is_performed(result, operation, operands, @entries)

  left = @entries[operands[0]].as_operand()
  right = @entries[operands[operands.size - 1]].as_operand()
  outcome = Arithmetic.perform(operation, left.value, right.value)
  culprits = @culprits(operation, operands, outcome.value)
  health: Health = if not culprits.is_empty() {
    :carried(culprits)
  } else if blame.own_cause(operation, left.value, right.value, outcome) is some(cause) {
    if guesses.is_excused(operation, left, right) {
      :excused(@nans_behind(operands))
    } else {
      :began(cause)
    }
  } else {
    :sound
  }

  var nans = @nans_passed_on(operation, operands, outcome.value)
  is_new_nan = outcome.value.is_nan() and not left.value.is_nan() and not right.value.is_nan()
  if is_new_nan and health is not :sound { nans.push(@entries.size) }

  Entry {
    value: outcome.value,
    health,
    operands: copy operands,
    flags: outcome.flags,
    contradiction: audit.contradiction(operation, left.value, right.value, outcome),
    nans,
  }
}

// Returns the operands whose damage explains the value.
fn Tape.culprits(self, operation: Operation, operands: [Size], value: F64) -> List<Size> {
  claim every operand in operands { operand < @entries.size }
  claim every step in result { operands.has(step) and @entries[step].health is not :sound }
  claim are_culprits(result, operation, operands, @entries, value)
  claim if result.is_empty() and not value.is_finite() {
    every step in operands {
      @entries[step].value.is_finite() or @entries[step].health is :sound
    }
  }

  values = operands.map(step => @entries[step].as_operand())
  var culprits = List<Size>()
  for side, step in operands {
    if blame.passes_damage(operation, values, side, value) { culprits.push(step) }
  }

  culprits
}

// Returns the NaNs behind those operands that make a guess of the value.
fn Tape.nans_passed_on(self, operation: Operation, operands: [Size], value: F64) -> List<Size> {
  claim every nan: Size {
    result.has(nan) == is_passed_on(nan, operation, operands, @entries, value)
  }

  values = operands.map(step => @entries[step].as_operand())
  var guessed = List<Size>()
  for side, step in operands {
    invariant every other: Size {
      guessed.has(other) == any done in 0..side {
        operands[done] == other and guesses.passes_guess(operation, values, done, value)
      }
    }

    if guesses.passes_guess(operation, values, side, value) { guessed.push(step) }
  }

  @nans_behind(guessed)
}

fn Tape.nans_behind(self, steps: [Size]) -> List<Size> {
  claim every nan: Size { result.has(nan) == is_handed(steps, nan, @entries) }

  var nans = steps.flat_map(step => @entries[step].nans).sorted()
  nans.dedup()
  nans
}
