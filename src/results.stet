// Decides which of a model's formulas are its results, and so get trails.
//
// The results are the term, each formula that no other uses, and each formula in a circle that
// nothing outside it uses.
import graph
import ./definitions { Definition }
import ./notation { Expression, Notation }

// They come in the order that they're first defined. `needs` has an edge for every read.
pub fn names(written: Notation, defined: [Definition], needs: graph.Graph) -> List<Text> {
  var results = Set<Text>()
  for position, is_used in used_elsewhere(defined, needs) {
    if not is_used { results.add(defined[position].name()) }
  }

  if written.project is some(line) { results.add(line.term.text) }
  in_order = (written.inputs + written.formulas.map(formula => formula.name)).sorted_by(
    name => name.span.start
  )
  Set.of(in_order.map(name => name.text).filter(name => results.has(name))).keys()
}

// Reading x[0] or x[term] can close a circle, but isn't a use, since it may miss the other periods.
fn is_use(reading: Expression) -> Bool { reading is not :element(_, :first | :last) }

// Marks each definition that another uses, unless it's in a circle that nothing outside it uses.
fn used_elsewhere(defined: [Definition], needs: graph.Graph) -> List<Bool> {
  uses = definitions.dependencies(defined, is_use)
  var is_used = List.filled(defined.size, false)

  // Taking what's used out of a circle can leave a smaller one, which is judged in the next round.
  // No mark is ever cleared, and each round but the last adds one, so the loop has to end.
  loop {
    circles = needs.filter_edges((reader, _) => not is_used[reader]).strongly_connected_components()
    var marks = copy is_used
    for user, circle in circles.labels {
      for used in uses.successors(user) {
        if circles.labels[used] != circle { marks[used] = true }
      }
    }

    if marks == is_used { return is_used }
    is_used = uses.descendants(marks)
  }
}
