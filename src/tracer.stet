// Runs one policy at a time, over its own term if the model is a projection, and finds its trails.
import ./model { Model }
import ./best_trails
import ./tape { Tape }
import ./terms
import ./trail { Trail }

// `model` is written out for the policy's term, if that's a good one.
pub data Traced { model: Frozen<Model>, run: Tape, trails: List<Trail> }

pub type Tracer {
  pub readonly model: Frozen<Model>,
  // The model as it was last written out. Keeping one for each term would take too much memory.
  latest: Frozen<Model>? = none,
}
  claim if @latest is some(written) { written.continues(@model) }

pub fn Tracer.new(take model: Model) -> Tracer { Tracer { model: Frozen.of(model) } }

// It fails if a value depends on itself for the policy's term.
pub fn Tracer.trace(edit self, inputs: [F64]) -> Traced {
  claim identical(@model, old @model)
  claim succeeds or @model.projection is not none
  claim if succeeds { is_trace_of(result, @model, inputs) }

  // If the term is a guess, no step that depends on a series is run, so none can be blamed.
  claim if succeeds and @model.projection is some(projection) {
    if result.run.entries[projection.term_step].nans.size > 0 {
      result.run.entries.size == @model.steps.size
    }
  }

  run = tape.record(@model, inputs)
  if terms.term_of(@model, run) is some(term) {
    traced = project(@written_out(term), run, inputs)
    if traced.trails.is_empty() { return traced }

    // An addition that all the periods share can't be given a row, since a row names its period.
    // So if one went wrong, the policy is run again with that sum added up in each period.
    unshared_sums = traced.model.sums_that_share(traced.steps_in_trouble())
    if unshared_sums.is_empty() { return traced }
    return project(Frozen.of(@model.written_out(term, unshared_sums)), run, inputs)
  }

  usual = trail.trace_all(run, @model.results)
  trails = if terms.bad_step(@model, run) is some(step) {
    terms.with_blame(run, step, usual)
  } else {
    usual
  }

  Traced { model: @model, run, trails }
}

fn Tracer.written_out(edit self, term: Size) -> Frozen<Model> {
  claim identical(@model, old @model)
  claim if succeeds { result.continues(@model) and result.term == term }

  if @latest is some(written) and written.term == term { return written }
  written = Frozen.of(@model.written_out(term))
  @latest = written
  written
}

// `start` has the steps that depend on no series.
fn project(take written: Frozen<Model>, start: Tape, inputs: [F64]) -> Traced {
  proved require tape.is_start_of_run(start, written, inputs)

  claim identical(result.model, old written)
  claim identical(result.run.entries[..start.entries.size], start.entries[..])
  claim is_projected(result, inputs)

  run = tape.resume(start, written, inputs)
  Traced { trails: best_trails.choose(written, run), model: written, run }
}

// The steps that begin a trail, overflow or are excused. Those are the ways for an addition inside
// a formula to get a row.
fn Traced.steps_in_trouble(self) -> List<Size> {
  var steps = @trails.map(found => found.start)
  for step, entry in @run.entries {
    if entry.flags.overflow or entry.health is :excused(_) { steps.push(step) }
  }

  steps
}

pub fn Traced.is_broken(self) -> Bool {
  terms.bad_step(@model, @run) is not none
    or @model.results.any(step => not @run.entries[step].value.is_finite())
}

// The policy was run on its own inputs and over its own term, and traced in full.
pub spec fn is_trace_of(traced: Traced, model: Model, inputs: [F64]) -> Bool {
  opaque

  (run, results) = (traced.run, model.results)
  if model.projection is some(projection) and projection.term_step >= run.entries.size {
    return false
  }

  if terms.term_of(model, run) is some(term) {
    return traced.model.continues(model)
      and traced.model.term == term
      and is_projected(traced, inputs)
  }

  identical(traced.model, model)
    and tape.is_run_of(run, model, inputs)
    and if model.projection is some(projection) {
      any usual: List<Trail> {
        trail.are_just_those_due(usual, run, results)
          and terms.is_amended(traced.trails, usual, run, projection.term_step)
      }
    } else {
      trail.are_just_those_due(traced.trails, run, results)
    }
}

spec fn is_projected(traced: Traced, inputs: [F64]) -> Bool {
  opaque

  tape.is_run_of(traced.run, traced.model, inputs)
    and best_trails.is_choice_for(traced.trails, traced.model, traced.run)
    and best_trails.shows_each_break(traced.trails, traced.model, traced.run)
}
