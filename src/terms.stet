// Judges a policy's term, and finds what to blame if it can't be projected over.
import ./model { Model }
import ./tape { Tape }
import ./trail { Trail }

const max_term = 1200

// The policy's term, if the model is a projection and the term is a good one.
pub fn term_of(model: Model, tape: Tape) -> Size? {
  projection = try model.projection
  as_term(tape.entries[projection.term].value)
}

// The step that gives the policy's term, if that's a bad one.
pub fn bad_step(model: Model, tape: Tape) -> Size? {
  projection = try model.projection
  if term_of(model, tape) is none { projection.term } else { none }
}

fn as_term(value: F64) -> Size? {
  if value != value.floor() { return none }
  value.to_int(0, max_term)
}

// Takes the trails that the policy would have anyway, and sees that one shows what broke its term.
pub fn with_blame(tape: Tape, term: Size, take trails: List<Trail>) -> List<Trail> {
  entry = tape.entries[term]
  is_disputed = trails.any(found => found.result == term and found.verdict is :withheld(_))
  if is_disputed or not entry.value.is_finite() { return trails }
  if not entry.is_guess() {
    return trails + [Trail { start: term, verdict: :blamed(:bad_term), result: term }]
  }

  // The NaNs behind a guess have trails already, but their trouble is no longer hidden.
  is_source = trail.damaging(tape, entry.nans)
  trails.map(found => {
    if found.result == term and is_source[found.start] {
      Trail { ..found, is_hidden: false }
    } else {
      found
    }
  })
}
