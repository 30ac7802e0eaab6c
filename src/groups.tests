import ./audit { Contradiction }

fn case_of(site: Size, verdict: Verdict, policy_line: Size) -> Case {
  Case { origin: Origin { site, verdict }, policy_line, text: "" }
}

test "a group has one step and one cause, and the largest comes after any contradiction" {
  withheld = Verdict.withheld(Contradiction { flag: :invalid, is_raised: true, evidence: :value })
  groups = by_origin([
    case_of(7, :blamed(:overflow), 2),
    case_of(7, :blamed(:overflow), 2),
    case_of(7, :blamed(:underflow), 3),
    case_of(5, :blamed(:overflow), 4),
    case_of(7, :blamed(:underflow), 5),
    case_of(9, withheld, 6),
  ])

  expect groups.map(group => "{group.cases.map(case => case.policy_line)}").join(" ")
    == "[6] [3, 5] [4] [2, 2]"
  expect groups.map(group => group.policy_count()) == [1, 2, 1, 1]
}
