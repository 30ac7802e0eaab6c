// What it means for a tape to be a true record of one policy's run through a model.
part of tape

pub spec fn is_run_of(tape: Tape, model: Model, inputs: [F64]) -> Bool {
  tape.entries.size == model.steps.size and is_start_of_run(tape, model, inputs)
}

pub spec fn is_start_of_run(tape: Tape, model: Model, inputs: [F64]) -> Bool {
  tape.entries.size <= model.steps.size and every step, entry in tape.entries {
    is_record_of(entry, model.steps[step].action, tape.entries[..step], inputs)
  }
}

spec fn is_record_of(entry: Entry, action: Action, earlier: [Entry], inputs: [F64]) -> Bool {
  opaque

  (action is :apply(_, _) or (entry.flags == Flags {} and entry.contradiction is none))
    and match action {
      :input(column) => column < inputs.size and is_given(entry, inputs[column], earlier.size)
      :number(value) => is_given(entry, value, earlier.size)
      :refer(source) => entry.operands == [source] and is_copy(entry, source, earlier)
      :apply(operation, operands) => is_performed(entry, operation, operands, earlier)
      :choose(condition, if_true, if_false) => condition < earlier.size
        and if earlier[condition].value == 0.0 {
          is_choice(entry, condition, if_false, if_true, earlier)
        } else {
          is_choice(entry, condition, if_true, if_false, earlier)
        }
    }
}

spec fn is_given(entry: Entry, value: F64, step: Int) -> Bool {
  identical(entry.value, value)
    and entry.operands.size == 0
    and (every nan: Size { entry.nans.has(nan) == (nan == step and value.is_nan()) })
    and if value.is_finite() { entry.health is :sound } else { entry.health is :began(:bad_input) }
}

// A copy is never blamed, and it passes on any damage.
spec fn is_copy(entry: Entry, source: Size, earlier: [Entry]) -> Bool {
  source < earlier.size
    and identical(entry.value, earlier[source].value)
    and entry.nans == earlier[source].nans
    and entry.health is not :began(_)
    and culprits_of(entry).has(source) == (earlier[source].health is not :sound)
}

// Nor is an `if`, which can also pass on the damage in its test.
spec fn is_choice(
  entry: Entry,
  condition: Size,
  chosen: Size,
  other: Size,
  earlier: [Entry],
) -> Bool {
  if max(condition, max(chosen, other)) >= earlier.size { return false }
  (test, branch) = (as_judged(earlier[condition]), as_judged(earlier[chosen]))
  is_test_at_fault = blame.test_passes_damage(test, branch, as_judged(earlier[other]))
  is_guessed = guesses.test_passes_guess(test, branch, as_judged(earlier[other]))
  entry.operands == [condition, chosen]
    and (every nan: Size {
      entry.nans.has(nan)
        == (earlier[chosen].nans.has(nan) or (is_guessed and earlier[condition].nans.has(nan)))
    })
    and identical(entry.value, branch.value)
    and entry.health is not :began(_)
    and every step in entry.operands {
      culprits_of(entry).has(step)
        == ((step == chosen and branch.is_damaged) or (step == condition and is_test_at_fault))
    }
}

// The flag check and the blame are those of this operation, its operands, its value and its flags.
spec fn is_performed(
  entry: Entry,
  operation: Operation,
  operands: [Size],
  earlier: [Entry],
) -> Bool {
  if operands.size == 0 or any operand in operands { operand >= earlier.size } { return false }
  (left, right) = (earlier[operands[0]].value, earlier[operands[operands.size - 1]].value)
  outcome = Outcome { value: entry.value, flags: entry.flags }
  cause = blame.own_cause(operation, left, right, outcome)
  has_excuse = guesses.is_excused(
    operation,
    as_judged(earlier[operands[0]]),
    as_judged(earlier[operands[operands.size - 1]]),
  )

  is_new_nan = entry.value.is_nan() and not left.is_nan() and not right.is_nan()
  entry.operands == operands
    and entry.contradiction == audit.contradiction(operation, left, right, outcome)
    and are_culprits(
      if entry.health is :carried(culprits) { culprits } else { [] },
      operation,
      operands,
      earlier,
      entry.value,
    )
    and (every nan: Size {
      entry.nans.has(nan)
        == (is_passed_on(nan, operation, operands, earlier, entry.value)
          or (nan == earlier.size and is_new_nan and entry.health is not :sound))
    })
    and match entry.health {
      :sound => cause is none
      :began(blamed) => cause == blamed and not has_excuse
      :carried(_) => true
      // The blame goes to each NaN behind the operands, and to nothing else.
      :excused(nans) => cause is not none
        and has_excuse
        and every nan: Size { nans.has(nan) == is_handed(operands, nan, earlier) }
    }
}

spec fn is_passed_on(
  nan: Size,
  operation: Operation,
  operands: [Size],
  earlier: [Entry],
  value: F64,
) -> Bool {
  if any operand in operands { operand >= earlier.size } { return false }
  judged = operands.map(operand => as_judged(earlier[operand]))
  any side, operand in operands {
    guesses.passes_guess(operation, judged, side, value) and earlier[operand].nans.has(nan)
  }
}

spec fn are_culprits(
  culprits: [Size],
  operation: Operation,
  operands: [Size],
  earlier: [Entry],
  value: F64,
) -> Bool {
  if any operand in operands { operand >= earlier.size } { return false }
  judged = operands.map(operand => as_judged(earlier[operand]))
  (every side, operand in operands {
    if blame.passes_damage(operation, judged, side, value) { culprits.has(operand) }
  })
    and every culprit in culprits {
      any side, operand in operands {
        operand == culprit and blame.passes_damage(operation, judged, side, value)
      }
    }
}

pub spec fn culprits_of(entry: Entry) -> [Size] {
  if entry.health is :carried(culprits) | :excused(culprits) { culprits } else { [] }
}

spec fn as_judged(entry: Entry) -> blame.Operand {
  blame.Operand {
    value: entry.value,
    is_damaged: entry.health is not :sound,
    is_nan_or_guess: entry.nans.size > 0,
  }
}

// The value and the flags came from one call of C, for this operation and these operands.
spec fn was_answered(entry: Entry, action: Action, earlier: [Entry]) -> Bool {
  if action is :apply(operation, operands) {
    operands.size > 0
      and (every operand in operands { operand < earlier.size })
      and any Arithmetic.perform(asked, left, right) returned outcome {
        asked == operation
          and identical(left, earlier[operands[0]].value)
          and identical(right, earlier[operands[operands.size - 1]].value)
          and identical(outcome.value, entry.value)
          and outcome.flags == entry.flags
      }
  }
}
