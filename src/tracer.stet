// Runs one policy at a time, over its own term if the model is a projection, and finds its trails.
import ./model { Model }
import ./series
import ./tape { Tape }
import ./terms
import ./trail { Trail }

// `model` is written out for the policy's term, if that's a good one.
pub data Traced { model: Frozen<Model>, run: Tape, trails: List<Trail> }

pub type Tracer {
  pub readonly model: Frozen<Model>,
  // The last term that the model was written out for. Keeping them all would take too much memory.
  latest: (Size, Frozen<Model>)? = none,
}

pub fn Tracer.new(take model: Model) -> Tracer { Tracer { model: Frozen.of(model) } }

// It fails if a value depends on itself for the policy's term.
pub fn Tracer.trace(edit self, inputs: [F64]) -> Traced {
  run = tape.record(@model, inputs)
  if terms.term_of(@model, run) is some(term) {
    traced = project(@written_out(term), run, inputs)
    sums = traced.sums_in_trouble()
    if sums.is_empty() { return traced }
    return project(Frozen.of(@model.written_out(term, unshared: sums)), run, inputs)
  }

  var trails = trail.trace_all(run, @model.results)
  if terms.bad_step(@model, run) is some(step) { trails = terms.with_blame(run, step, trails) }
  Traced { model: @model, run, trails }
}

fn Tracer.written_out(edit self, term: Size) -> Frozen<Model> {
  if @latest is some((last_term, written)) and last_term == term { return written }
  written = Frozen.of(@model.written_out(term))
  @latest = (term, written)
  written
}

// `start` has the steps that depend on no series.
fn project(take written: Frozen<Model>, start: Tape, inputs: [F64]) -> Traced {
  run = tape.resume(start, written, inputs)
  Traced { trails: series.trace_all(written, run), model: written, run }
}

// The sites of the sums whose shared additions could get a row in a trail. A row has to name the
// period that the trouble went through, so each period then needs additions of its own.
fn Traced.sums_in_trouble(self) -> List<Size> {
  if @trails.is_empty() { return [] }
  var suspects = @trails.map(found => found.start)
  for step, entry in @run.entries {
    if entry.flags.overflow or entry.health is :excused(_) { suspects.push(step) }
  }

  Set.of(suspects.filter(step => @model.is_shared(step)).map(step => @model.steps[step].site))
    .keys()
}

pub fn Traced.is_broken(self) -> Bool {
  terms.bad_step(@model, @run) is not none
    or @model.results.any(step => not @run.entries[step].value.is_finite())
}
