// The terms in which report.stet states its claims.
part of report

pub spec data Finding { policy: Policy, traced: Traced, printed: List<Trail> }

spec fn is_finding_for(finding: Finding, model: Model, policy: Policy) -> Bool {
  opaque

  identical(finding.policy, policy)
    and tracer.is_trace_of(finding.traced, model, policy.inputs)
    and repeats.is_digest_of(finding.printed, finding.traced.model, finding.traced.trails)
}

spec fn describes(case: Case, model: Model, policy: Policy, run: Tape, found: Trail) -> Bool {
  found.start < model.steps.size
    and case.origin.site == model.steps[found.start].site
    and case.origin.verdict == found.verdict
    and case.policy_line == policy.line
    and wording.describe(model, policy, run, found) returns _
    and case.text == wording.describe(model, policy, run, found)
}

spec fn was_found(case: Case, findings: [Finding]) -> Bool {
  any finding in findings {
    any found in finding.printed {
      describes(case, finding.traced.model, finding.policy, finding.traced.run, found)
    }
  }
}

spec fn is_tally_of(tally: Tally, findings: [Finding]) -> Bool {
  tally.broken == findings.count(finding => is_broken(finding))
    and tally.hidden == findings.count(
      finding => not is_broken(finding) and finding.traced.trails.any(found => found.is_hidden)
    )
    and tally.withheld == findings.count(
      finding => finding.traced.trails.any(found => found.verdict is :withheld(_))
    )
}

spec fn count_left_out(findings: [Finding]) -> Int {
  findings.sum(finding => finding.traced.trails.size - finding.printed.size)
}

spec fn is_broken(finding: Finding) -> Bool {
  (model, entries) = (finding.traced.model, finding.traced.run.entries)
  (any step in model.results { step < entries.size and not entries[step].value.is_finite() })
    or (model.projection is some(projection)
      and projection.term_step < entries.size
      and not terms.is_good(entries[projection.term_step]))
}
