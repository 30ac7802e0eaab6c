// Puts a model's definitions in the order that they can be worked out, and refuses a model that
// has no such order.
import graph
import ./definitions { Definition }
import ./notation { Notation }

// These are positions among the definitions. Each comes after all that it reads, but for a circle
// through a series.
pub data Order {
  plain: List<u32>,      // those that depend on no series
  projected: List<u32>,  // the series and all that depends on one, which have to wait for the term
}

// `needs` has an edge for every read.
pub fn sort(written: Notation, defined: [Definition], needs: graph.Graph) -> Order {
  sorted = in_order(written, defined, needs)
  series_behind = series_behind_each(defined, needs)
  check_term(written, defined, series_behind)

  by_circle = needs.strongly_connected_components().order
  Order {
    plain: sorted.filter(position => series_behind[position] is none),
    projected: by_circle.filter(position => series_behind[position] is not none),
  }
}

// A circle that goes through a series may not be one from period to period, so it's let be.
fn in_order(written: Notation, defined: [Definition], needs: graph.Graph) -> List<u32> {
  needs.filter_edges((user, _) => not defined[user].is_series()).reverse_toposort() catch cycle {
    names = cycle.nodes.map(position => defined[position].formula.name)
    circle = (names + [names[0]]).map(name => name.text).join(" -> ")
    fail written.error_at(names[0].span.start, "{names[0].text} depends on itself: {circle}")
  }
}

// For each definition, the name of a series that it is or that it depends on, if there is one.
fn series_behind_each(defined: [Definition], needs: graph.Graph) -> List<Text?> {
  series = List
    .filled_by(defined.size, position => position)
    .filter(position => defined[position].is_series())

  // allow(slow-guard): This runs once for a model.
  needs.first_goal(series).map(goal => goal.map(at => copy defined[series[at]].name()))
}

// The term has to be known before any series can be worked out.
fn check_term(written: Notation, defined: [Definition], series_behind: [Text?]) {
  term = written.project?.term else return
  if defined.find_where(definition => definition.name() == term.text) is some(position)
      and series_behind[position] is some(series) {
    fail written.error_at(
      term.span.start,
      "{term.text} can't be the term, since {series} is a series",
    )
  }
}
