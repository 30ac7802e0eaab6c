// Judges a policy's term, and finds what to blame if it can't be projected over.
import ./model { Model }
import ./tape { Entry, Tape }
import ./trail { Trail }

const max_term = 1200

// The policy's term, if the model is a projection and the term is a good one.
pub fn term_of(model: Model, tape: Tape) -> Size? {
  claim (result is not none)
    == (model.projection is some(projection) and is_good(tape.entries[projection.term_step]))

  entry = tape.entries[try model.projection?.term_step]
  if entry.is_nan_or_guess() { none } else { as_term(entry.value) }
}

// The step that gives the policy's term, if that's a bad one.
pub fn bad_step(model: Model, tape: Tape) -> Size? {
  projection = try model.projection
  if term_of(model, tape) is none { projection.term_step } else { none }
}

pub spec fn is_good(term: Entry) -> Bool { is_whole_in_range(term.value) and term.nans.size == 0 }

spec fn is_whole_in_range(term: F64) -> Bool { 0.0 <= term <= 1200.0 and term == term.floor() }

fn as_term(value: F64) -> Size? {
  claim (result is not none) == is_whole_in_range(value)

  if value < 0.0 or value > F64(max_term) or value != value.floor() { return none }
  Size(value.to_int() else panic("it's a small whole number"))
}

// Takes the trails that the policy would have anyway, and sees that one shows what broke its term.
pub fn with_blame(tape: Tape, term_step: Size, take trails: List<Trail>) -> List<Trail> {
  claim is_amended(result, old trails, tape, term_step)

  entry = tape.entries[term_step]
  is_withheld = trails.any(found => found.result == term_step and found.verdict is :withheld(_))
  if is_withheld or not entry.value.is_finite() { return trails }
  if not entry.is_nan_or_guess() {
    return trails + [Trail { start: term_step, verdict: :blamed(:bad_term), result: term_step }]
  }

  // The NaNs behind a guess have trails already, but their trouble is no longer hidden.
  is_source = trail.damaging(tape, entry.nans)
  trails.map(found => {
    if found.result == term_step and is_source[found.start] {
      Trail { ..found, is_hidden: false }
    } else {
      found
    }
  })
}

// A bad term that's finite gets one more trail, or if it's a guess, those from its NaNs are no
// longer hidden. Nothing else changes.
pub spec fn is_amended(trails: [Trail], usual: [Trail], tape: Tape, term_step: Size) -> Bool {
  if term_step >= tape.entries.size { return false }
  entry = tape.entries[term_step]
  if not entry.value.is_finite()
      or any found in usual { found.result == term_step and found.verdict is :withheld(_) } {
    trails == usual
  } else if entry.nans.size == 0 {
    trails == usual + [Trail { start: term_step, verdict: :blamed(:bad_term), result: term_step }]
  } else {
    trails.size == usual.size and every at, found in usual {
      is_source = found.result == term_step and trail.damages_one_of(tape, found.start, entry.nans)
      trails[at] == Trail { ..found, is_hidden: found.is_hidden and not is_source }
    }
  }
}

// Whatever made a term bad, a trail that isn't hidden leads to it.
pub proof fn bad_term_is_shown(
  trails: [Trail],
  usual: [Trail],
  tape: Tape,
  term_step: Size,
  results: [Size],
) {
  require trail.are_just_those_due(usual, tape, results),
    is_amended(trails, usual, tape, term_step),
    results.has(term_step)
  claim any found in trails { found.result == term_step and not found.is_hidden }

  // A term that's broken or a guess had a trail already. Any other is given one.
  trail.break_has_a_trail(tape, results, term_step, term_step)
  trail.guess_has_a_trail(tape, results, term_step)
}
