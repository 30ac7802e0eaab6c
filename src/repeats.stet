// Chooses which of a policy's trails to print. There's one for each cause and each result that it
// reaches, so where there are many of both, most of them repeat what others have said.
import ./model { Model }
import ./trail { Trail }

// A policy with no more blamed trails than this has them all printed.
const max_in_full = 12

pub fn worth_printing(model: Model, trails: [Trail]) -> List<Trail> {
  claim is_digest_of(result, model, trails)

  blamed = trails.filter(found => found.verdict is :blamed(_))
  if blamed.size <= max_in_full { return copy trails }

  for_cause = first_ranks(model, blamed, found => (found.start, found.verdict))
  for_result = first_ranks(model, blamed, found => found.result)
  trails.filter(found => {
    if found.verdict is :withheld(_) { return true }
    place = rank(model, found)
    place == for_cause[(found.start, found.verdict)] or place == for_result[found.result]
  })
}

// The lowest comes first. One order serves both for a cause's trails and for a result's.
data Rank { is_hidden: Bool, result_name: Text, cause_name: Text, expression: Text }

Rank is Ordered

fn rank(model: Model, found: Trail) -> Rank {
  target = found.result else panic("only a contradiction can lack a result")
  Rank {
    is_hidden: found.is_hidden,
    result_name: model.steps[target].name,
    cause_name: model.steps[found.start].name,
    expression: model.source(found.start),
  }
}

// Returns the lowest rank among the trails that have each key.
fn first_ranks<K: Key + Copy>(model: Model, trails: [Trail], key: fn(Trail) -> K) -> Map<K, Rank> {
  var firsts = Map<K, Rank>()
  for found in trails {
    place = rank(model, found)
    if firsts.get(key(found)) is some(first) and first <= place { continue }
    firsts[key(found)] = place
  }

  firsts
}

// Just the wanted trails are printed, in their order, and all the trails are spoken for.
pub spec fn is_digest_of(printed: [Trail], model: Model, trails: [Trail]) -> Bool {
  printed == trails.filter(found => is_wanted(model, trails, found))
    and every found in trails { is_spoken_for(found, printed) }
}

// Its cause has a trail, and so has its result. If it shows what broke that result, so does that
// trail.
spec fn is_spoken_for(found: Trail, printed: [Trail]) -> Bool {
  (any other in printed {
    other.start == found.start and other.verdict == found.verdict
  })
    and any other in printed {
      other.result == found.result and (found.is_hidden or not other.is_hidden)
    }
}

spec fn is_wanted(model: Model, trails: [Trail], found: Trail) -> Bool {
  found.verdict is :withheld(_)
    or trails.count(other => other.verdict is :blamed(_)) <= 12
    or (every other in trails {
      if other.start == found.start and other.verdict == found.verdict {
        rank(model, found) <= rank(model, other)
      }
    })
    or every other in trails {
      if other.result == found.result and other.verdict is :blamed(_) {
        rank(model, found) <= rank(model, other)
      }
    }
}
