// Chooses a projected policy's trails: one for each cause and result, whatever their periods.
import ./groups { Origin, origin_of, result_name }
import ./model { Model }
import ./tape { Tape }
import ./trail { Trail }

pub fn trace_all(model: Model, tape: Tape) -> List<Trail> {
  // A contradiction withholds the blame period by period, so each has to be traced by itself.
  if tape.entries.any(entry => entry.contradiction is not none) {
    return one_each(model, trail.trace_all(tape, model.results))
  }

  if tape.entries.all(entry => entry.value.is_finite()) { return [] }

  var trails = List<Trail>()
  for periods in model.results.chunks_by(step => model.site(step).name[..]) {
    trails.append(trail.trace_together(tape, periods, found => preference(model, found)))
  }

  one_each(model, trails)
}

// Keeps the best blamed trail for each cause and result, and every contradiction.
fn one_each(model: Model, trails: [Trail]) -> List<Trail> {
  var best = Map<(Origin, Text), Trail>()
  for found in trails {
    if found.verdict is :withheld(_) { continue }
    pair = (origin_of(model, found), result_name(model, found))
    if best.get(pair) is some(rival) and preference(model, rival) <= preference(model, found) {
      continue
    }

    best[pair] = found
  }

  chosen = Set.of(best.values())
  trails.filter(found => found.verdict is :withheld(_) or chosen.has(found))
}

// The lowest is best. In one period, only the additions of a sum differ by `start`.
data Preference {
  is_hidden: Bool,
  distance: Int,
  cause_period: Int,
  start: Size,
  result_period: Int,
}

Preference is Ordered

fn preference(model: Model, found: Trail) -> Preference {
  (from, to) = (model.steps[found.start].period, model.steps[found.target()].period)
  Preference {
    is_hidden: found.is_hidden,
    distance: if from is some(first) and to is some(last) { (last - first).abs() } else { 0 },
    cause_period: from else 0,
    start: found.start,
    result_period: to else 0,
  }
}
