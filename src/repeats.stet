// Chooses which of a policy's trails to print. There's one for each cause and each result that it
// reaches, so where there are many of both, most of them repeat what others have said.
import ./groups { have_same_cause, have_same_result, result_name }
import ./model { Model }
import ./trail { Trail }

// A policy with no more blamed trails than this has them all printed.
const max_in_full = 12

pub fn worth_printing(model: Model, trails: [Trail]) -> List<Trail> {
  claim is_digest_of(result, model, trails)

  blamed = trails.filter(found => found.verdict is :blamed(_))
  if blamed.size <= max_in_full { return copy trails }

  // The proof of `firsts` needs keys that can't panic.
  for_cause = firsts(model, blamed, found => (model.steps.get(found.start)?.site, found.verdict))
  for_result = firsts(model, blamed, found => result_name(model, found))
  prove every found in trails { blamed.has(found) == (found.verdict is :blamed(_)) }
  prove every found in blamed { trails.has(found) and found.verdict is :blamed(_) }
  prove every found in blamed {
    for_cause.has(found) == is_first_for_cause(model, trails, found)
  }

  prove every found in blamed {
    for_result.has(found) == is_first_for_result(model, trails, found)
  }

  prove trails.count(other => other.verdict is :blamed(_)) > 12

  proof filter_same(
    trails,
    found => found.verdict is :withheld(_) or for_cause.has(found) or for_result.has(found),
    found => is_wanted(model, trails, found),
  )

  printed = trails.filter(
    found => found.verdict is :withheld(_) or for_cause.has(found) or for_result.has(found)
  )
  prove every found in blamed {
    if for_cause.has(found) or for_result.has(found) { printed.has(found) }
  }

  prove every found in blamed {
    any other in blamed {
      for_cause.has(other) and have_same_cause(model, other, found)
    }
  }

  prove every found in blamed {
    any other in blamed {
      for_result.has(other)
        and have_same_result(model, other, found)
        and (found.is_hidden or not other.is_hidden)
    }
  }

  prove every found in blamed { is_spoken_for(model, found, printed) }
  prove every found in trails { is_spoken_for(model, found, printed) }
  printed
}

// Returns the first of the trails that have each key.
fn firsts<K: Key + Copy>(model: Model, trails: [Trail], key: fn(Trail) -> K) -> Set<Trail> {
  claim every found in trails { rank(model, found) returns _ }
  claim every found in trails {
    result.has(found) == every other in trails {
      if key(other) == key(found) { rank(model, found) <= rank(model, other) }
    }
  }

  claim every found in trails {
    any first in trails {
      result.has(first) and key(first) == key(found) and (found.is_hidden or not first.is_hidden)
    }
  }

  lowest = lowest_ranks(model, trails, key)
  Set.of(trails.filter(found => rank(model, found) == lowest[key(found)]))
}

// The lowest comes first. One order serves both for a cause's trails and for a result's. Only a
// projection needs the last two, since there one expression can be several causes.
data Rank {
  is_hidden: Bool,
  result_name: Text,
  cause_name: Text,
  expression: Text,
  period: Int,
  start: Size,
}

Rank is Ordered

fn rank(model: Model, found: Trail) -> Rank {
  claim result.is_hidden == found.is_hidden

  Rank {
    is_hidden: found.is_hidden,
    result_name: model.site(found.target()).name,
    cause_name: model.site(found.start).name,
    expression: model.source(model.site(found.start)),
    period: model.steps[found.start].period else 0,
    start: found.start,
  }
}

// Returns the lowest rank among the trails that have each key.
fn lowest_ranks<K: Key + Copy>(model: Model, trails: [Trail], key: fn(Trail) -> K) -> Map<K, Rank> {
  claim every found in trails {
    rank(model, found) returns _
      and result.has(key(found))
      and result[key(found)] <= rank(model, found)
  }

  claim every common, first in result {
    any found in trails { key(found) == common and rank(model, found) == first }
  }

  var lowest = Map<K, Rank>()
  for at, found in trails {
    invariant every done in trails[..at] {
      rank(model, done) returns _
        and lowest.has(key(done))
        and lowest[key(done)] <= rank(model, done)
    }

    place = rank(model, found)
    if lowest.get(key(found)) is some(first) and first <= place { continue }
    lowest[key(found)] = place
  }

  lowest
}

// Just the wanted trails are printed, in their order, and all the trails are spoken for.
pub spec fn is_digest_of(printed: [Trail], model: Model, trails: [Trail]) -> Bool {
  printed == trails.filter(found => is_wanted(model, trails, found))
    and every found in trails { is_spoken_for(model, found, printed) }
}

// Its cause has a trail, and so has its result. If it shows what broke that result, so does that
// trail.
spec fn is_spoken_for(model: Model, found: Trail, printed: [Trail]) -> Bool {
  (any other in printed { have_same_cause(model, other, found) }) and any other in printed {
    have_same_result(model, other, found) and (found.is_hidden or not other.is_hidden)
  }
}

spec fn is_wanted(model: Model, trails: [Trail], found: Trail) -> Bool {
  opaque

  found.verdict is :withheld(_)
    or trails.count(other => other.verdict is :blamed(_)) <= 12
    or is_first_for_cause(model, trails, found)
    or is_first_for_result(model, trails, found)
}

spec fn is_first_for_cause(model: Model, trails: [Trail], found: Trail) -> Bool {
  opaque

  every other in trails {
    if have_same_cause(model, other, found) { rank(model, found) <= rank(model, other) }
  }
}

spec fn is_first_for_result(model: Model, trails: [Trail], found: Trail) -> Bool {
  opaque

  every other in trails {
    if have_same_result(model, other, found) and other.verdict is :blamed(_) {
      rank(model, found) <= rank(model, other)
    }
  }
}
