// Traces every policy, and writes the report: a tally, the causes, and then each cause's trails.
import unicode
import ./audit { Contradiction }
import ./groups { Case, Group, Origin }
import ./model { Model }
import ./policies { Policy }
import ./tape
import ./trail
import ./wording

// These count policies. One with a withheld verdict may be broken or have hidden trouble too.
pub data Tally { checked: Int, broken: Int = 0, hidden: Int = 0, withheld: Int = 0 }

pub data Report { tally: Tally, groups: List<Group> }

pub fn investigate(model: Model, policies: [Policy]) -> Report {
  var tally = Tally { checked: policies.size }, cases = List<Case>()
  for policy in policies {
    run = tape.record(model, policy.inputs)
    trails = trail.trace_all(run, model.results)
    if model.results.any(step => not run.entries[step].value.is_finite()) {
      tally.broken += 1
    } else if trails.any(found => found.is_hidden) {
      tally.hidden += 1
    }

    if trails.any(found => found.verdict is :withheld(_)) { tally.withheld += 1 }

    for found in trails {
      cases.push(Case {
        origin: Origin { step: found.start, verdict: found.verdict },
        policy_line: policy.line,
        text: wording.describe(model, policy, run, found),
      })
    }
  }

  Report { tally, groups: groups.by_origin(cases) }
}

pub fn Report.written(self, model: Model) -> Text {
  checked = "Checked {policy_count(@tally.checked)}"
  if @groups.is_empty() { return "{checked}, and found no trouble.\n" }

  var text = "{checked}: {@tally.broken.with_commas()} broken, "
  text.add("{@tally.hidden.with_commas()} more with hidden trouble")
  if @tally.withheld > 0 {
    text.add(", {@tally.withheld.with_commas()} with a verdict withheld")
  }

  text.add(".\n\n")

  var overview = List<List<Text>>()
  for at, group in @groups {
    overview.push(["{at + 1}.", title(model, group.origin), policy_count(group.policy_count())])
  }

  text.add(unicode.format_table(overview, [:right]))
  for at, group in @groups {
    text.add("\n== {at + 1}. {title(model, group.origin)}\n{explanation(model, group.origin)}\n")
    for case in group.cases { text.add("\n{case.text}") }
  }

  text
}

fn policy_count(count: Int) -> Text { count.with_noun("policy", "policies") }

fn title(model: Model, origin: Origin) -> Text {
  label = match origin.verdict {
    :blamed(cause) => cause.label
    :withheld(_) => "verdict withheld: contradiction"
  }

  "{label} in {model.steps[origin.step].name}"
}

fn explanation(model: Model, origin: Origin) -> Text {
  (line, source) = (model.line(origin.step), model.source(origin.step))
  match origin.verdict {
    :blamed(cause) => "On line {line} of the model, {source} {cause.explanation}."
    :withheld(contradiction) => "On line {line} of the model, {source} {clash(contradiction)}.\n"
      + "One of them is wrong, so nothing is blamed on these trails."
  }
}

fn clash(contradiction: Contradiction) -> Text {
  flag = contradiction.flag.label
  match (contradiction.is_raised, contradiction.evidence) {
    (true, :value) => "raised the {flag} flag, but its value rules that out"
    (true, :operands) => "raised the {flag} flag, but its operands rule that out"
    (false, :value) => "didn't raise the {flag} flag, but its value calls for it"
    (false, :operands) => "didn't raise the {flag} flag, but its operands call for it"
  }
}
