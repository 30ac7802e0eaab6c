// Traces every policy, and writes the report: a tally, the causes, and then each cause's trails.
part report_rules

import unicode
import ./audit { Contradiction }
import ./groups { Case, Group, Origin, origin_of }
import ./model { Model }
import ./policies { Policy }
import ./repeats
import ./tape { Tape }
import ./terms
import ./tracer { Traced, Tracer }
import ./trail { Trail }
import ./wording

// These count policies. One with a withheld verdict may be broken or have hidden trouble too.
pub data Tally { checked: Int, broken: Int = 0, hidden: Int = 0, withheld: Int = 0 }

pub data Report {
  tally: Tally,
  groups: List<Group>,
  trails_left_out: Int,
  // What was found for each policy, in the table's order.
  findings: ProofOnly<List<Finding>>,
}

// It fails if a value depends on itself for some policy's term.
pub fn investigate(model: Model, policies: [Policy]) -> Report {
  claim succeeds or model.projection is not none

  // Each policy is run on its own inputs, and traced in full.
  claim if succeeds {
    result.findings.size == policies.size
      and every at, finding in result.findings { is_finding_for(finding, model, policies[at]) }
  }

  // Each trail that's worth printing is in the group of its cause, under its policy, and the groups
  // hold nothing else.
  claim if succeeds {
    every finding in result.findings {
      every found in finding.printed {
        any group in result.groups {
          any case in group.cases {
            case.origin == group.origin
              and describes(case, finding.traced.model, finding.policy, finding.traced.run, found)
          }
        }
      }
    }
  }

  claim if succeeds {
    every group in result.groups {
      group.cases.size > 0 and every case in group.cases {
        case.origin == group.origin and was_found(case, result.findings)
      }
    }
  }

  claim if succeeds {
    every group in result.groups {
      result.groups.count(other => other.origin == group.origin) == 1
    }
  }

  claim if succeeds {
    result.tally.checked == policies.size
      and is_tally_of(result.tally, result.findings)
      and result.trails_left_out == count_left_out(result.findings)
  }

  var tally = Tally { checked: policies.size }, cases = List<Case>(), trails_left_out = 0
  var findings: ProofOnly<List<Finding>> = proof_only([])

  var runner = Tracer(model)
  for at, policy in policies {
    // Each of the claims above holds of the policies so far.
    invariant identical(runner.model, model)
    invariant findings.size == at
      and every done, finding in findings { is_finding_for(finding, model, policies[done]) }
    invariant every finding in findings {
      every found in finding.printed {
        any case in cases {
          describes(case, finding.traced.model, finding.policy, finding.traced.run, found)
        }
      }
    }

    invariant every case in cases { was_found(case, findings) }
    invariant tally.checked == policies.size and is_tally_of(tally, findings)
    invariant trails_left_out == count_left_out(findings)

    traced = runner.trace(policy.inputs)
    trails = traced.trails
    printed = repeats.worth_printing(traced.model, trails)
    findings = proof_only(findings + [Finding { policy, traced, printed }])
    if traced.is_broken() {
      tally.broken += 1
    } else if trails.any(found => found.is_hidden) {
      tally.hidden += 1
    }

    if trails.any(found => found.verdict is :withheld(_)) { tally.withheld += 1 }

    cases.append(cases_for(traced.model, policy, traced.run, printed))
    trails_left_out += trails.size - printed.size
  }

  Report { tally, groups: groups.by_origin(cases), trails_left_out, findings }
}

fn cases_for(model: Model, policy: Policy, run: Tape, trails: [Trail]) -> List<Case> {
  claim result.size == trails.size
    and every at, case in result { describes(case, model, policy, run, trails[at]) }

  trails.map(found => Case {
    origin: origin_of(model, found),
    policy_line: policy.line,
    text: wording.describe(model, policy, run, found),
  })
}

pub fn Report.written(self, model: Model) -> Text {
  claim every at, group in @groups { result.contains(section(model, at + 1, group)) }

  checked = "Checked {policy_count(@tally.checked)}"
  if @groups.is_empty() { return "{checked}, and found no trouble.\n" }

  var text = "{checked}: {@tally.broken.with_commas()} broken, "
  text.add("{@tally.hidden.with_commas()} more with hidden trouble")
  if @tally.withheld > 0 {
    text.add(", {@tally.withheld.with_commas()} with a verdict withheld")
  }

  text.add(".\n")
  if @trails_left_out > 0 {
    text.add("Trails left out as repeats: {@trails_left_out.with_commas()}.\n")
  }

  text.add("\n")

  var overview = List<List<Text>>()
  for at, group in @groups {
    overview.push(["{at + 1}.", title(model, group.origin), policy_count(group.policy_count())])
  }

  text.add(unicode.format_table(overview, [:right]))
  for at, group in @groups {
    invariant every done in 0..at { text.contains(section(model, done + 1, @groups[done])) }

    text.add(section(model, at + 1, group))
  }

  text
}

fn section(model: Model, number: Int, group: Group) -> Text {
  // The cause's heading is followed by each of its trails, and by nothing else.
  claim result.bytes
    == heading(model, number, group.origin).bytes
      + group.cases.flat_map(case => ['\n'] + case.text.bytes)

  var text = heading(model, number, group.origin)
  for case in group.cases { text.add("\n{case.text}") }
  text
}

fn heading(model: Model, number: Int, origin: Origin) -> Text {
  "\n== {number}. {title(model, origin)}\n{explanation(model, origin)}\n"
}

fn policy_count(count: Int) -> Text { count.with_noun("policy", "policies") }

fn title(model: Model, origin: Origin) -> Text {
  label = match origin.verdict {
    :blamed(cause) => cause.label
    :withheld(_) => "verdict withheld: contradiction"
  }

  "{label} in {model.sites[origin.site].name}"
}

fn explanation(model: Model, origin: Origin) -> Text {
  site = model.sites[origin.site]
  (line, source) = (model.line(site), model.source(site))
  match origin.verdict {
    :blamed(cause) => "On line {line} of the model, {source} {cause.explanation}."
    :withheld(contradiction) => "On line {line} of the model, {source} {clash(contradiction)}.\n"
      + "One of them is wrong, so nothing is blamed on these trails."
  }
}

fn clash(contradiction: Contradiction) -> Text {
  flag = contradiction.flag.label
  match (contradiction.is_raised, contradiction.evidence) {
    (true, :value) => "raised the {flag} flag, but its value rules that out"
    (true, :operands) => "raised the {flag} flag, but its operands rule that out"
    (false, :value) => "didn't raise the {flag} flag, but its value calls for it"
    (false, :operands) => "didn't raise the {flag} flag, but its operands call for it"
  }
}
