// Finds the figures of a run whose pictures would be one file.
import ./file_ids { FileId }

// `figure` is none if it can't be looked at. It can't be read either, so it saves nothing.
pub data Plan { argument: List<u8>, figure: FileId?, picture: FileId }

// The arguments that name such figures.
pub fn rivals(plans: [Plan]) -> Set<List<u8>> {
  claim every one in plans {
    every other in plans {
      if are_rivals(one, other) { result.has(one.argument) }
    }
  }

  claim every argument in result {
    any one in plans {
      one.argument == argument and any other in plans { are_rivals(one, other) }
    }
  }

  contested = contested_pictures(plans)
  Set.of(plans.filter(plan => contested.has(plan.picture)).map(plan => plan.argument))
}

fn contested_pictures(plans: [Plan]) -> Set<FileId> {
  claim every one in plans {
    every other in plans {
      if are_rivals(one, other) { result.has(one.picture) }
    }
  }

  claim every one in plans {
    if result.has(one.picture) {
      any other in plans { are_rivals(one, other) }
    }
  }

  var firsts = Map<FileId, Int>(), contested = Set<FileId>()
  for index, plan in plans {
    invariant every picture, first in firsts {
      0 <= first < index and plans[first].picture == picture
    }

    invariant every done in plans[..index] {
      contested.has(done.picture)
        or (firsts.get(done.picture) is some(first) and plans[first].figure == done.figure)
    }

    first = firsts.get_or_insert(plan.picture, index)
    if plans[first].figure != plan.figure { contested.add(plan.picture) }
  }

  contested
}

spec fn are_rivals(one: Plan, other: Plan) -> Bool {
  one.picture == other.picture and one.figure != other.figure
}
