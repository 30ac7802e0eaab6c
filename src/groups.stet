// Groups the trails that share a cause.
import ./model { Model }
import ./trail { Trail, Verdict }

// Two trails share a cause if the same thing went wrong at the same site in the model.
pub data Origin { site: Size, verdict: Verdict }

pub fn origin_of(model: Model, found: Trail) -> Origin {
  claim site_of(model, found) == result.site and result.verdict == found.verdict

  Origin { site: model.steps[found.start].site, verdict: found.verdict }
}

// A series is one result, whichever of its periods a trail leads to.
pub fn result_name(model: Model, found: Trail) -> Text? {
  claim name_of(model, found.result) == result

  target = try found.result
  model.sites.get(try model.steps.get(target)?.site)?.name
}

pub spec fn site_of(model: Model, found: Trail) -> Size? { model.steps.get(found.start)?.site }

pub spec fn name_of(model: Model, target: Size?) -> Text? {
  step = try model.steps.get(try target)
  model.sites.get(step.site)?.name
}

pub spec fn have_same_cause(model: Model, first: Trail, second: Trail) -> Bool {
  site_of(model, first) == site_of(model, second) and first.verdict == second.verdict
}

pub spec fn have_same_result(model: Model, first: Trail, second: Trail) -> Bool {
  name_of(model, first.result) == name_of(model, second.result)
}

// One trail in words. A policy is known by its line in the table, since ids may repeat.
pub data Case { origin: Origin, policy_line: Size, text: Text }

pub data Group { origin: Origin, cases: List<Case> }

// A policy has a case for each result that the cause reaches, but it only counts once.
pub fn Group.policy_count(self) -> Int { Set.of(@cases.map(case => case.policy_line)).size }

// Contradictions come first, and then the causes that reach the most policies.
pub fn by_origin(cases: [Case]) -> List<Group> {
  // No case is lost, no group mixes causes, and no cause is split between groups.
  claim every case in cases {
    any group in result { group.cases.has(case) }
  }

  claim every group in result {
    every case in group.cases { case.origin == group.origin }
  }

  claim every group in result { result.count(other => other.origin == group.origin) == 1 }

  // No case is made up or repeated, and a group keeps the table's order.
  claim every group in result {
    group.cases.size > 0 and group.cases == cases.filter(case => case.origin == group.origin)
  }

  var groups =
    cases.group_by(case => case.origin).map((origin, members) => Group { origin, cases: members })
  groups.sort_by(group => {
    (group.origin.verdict is :blamed(_), -group.policy_count(), group.origin.site)
  })

  groups
}
