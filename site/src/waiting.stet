// Which unreachable entries wait on which others, directly or not.
import graph
import ./clue { Id, mentioned, mentions }
import ./puzzle { Puzzle }
import ./reach { Steps }

part proofs/waiting

pub spec fn is_stuck(puzzle: Puzzle, steps: Steps, id: Id) -> Bool {
  puzzle.entries.has(id) and not steps.has(id)
}

// Neither entry can be reached, and the clue of `id` mentions `other`.
spec fn waits_directly(puzzle: Puzzle, steps: Steps, id: Id, other: Id) -> Bool {
  entry = puzzle.entries.get(id) else return false
  mentions(entry.clue, other) and not steps.has(id) and not steps.has(other)
}

spec fn waits_within(puzzle: Puzzle, steps: Steps, id: Id, other: Id, arrows: Int) -> Bool {
  claim if result {
    is_stuck(puzzle, steps, id) and is_stuck(puzzle, steps, other)
  }

  decreases max(arrows, 0)

  if arrows <= 0 { return false }
  waits_directly(puzzle, steps, id, other) or any via, _ in puzzle.entries {
    waits_within(puzzle, steps, id, via, arrows - 1) and waits_directly(puzzle, steps, via, other)
  }
}

spec data Chain { arrows: Int }

// A chain of mentions, of any length, leads from `id` to `other` through unreachable entries.
pub spec fn waits_on(puzzle: Puzzle, steps: Steps, id: Id, other: Id) -> Bool {
  opaque

  claim if result {
    is_stuck(puzzle, steps, id) and is_stuck(puzzle, steps, other)
  }

  any chain: Chain { waits_within(puzzle, steps, id, other, chain.arrows) }
}

// All that this entry waits on.
pub fn awaited_by(puzzle: Puzzle, steps: Steps, id: Id) -> Set<Id> {
  claim every other: Id { result.has(other) == waits_on(puzzle, steps, id, other) }

  found = graph.reachable(blockers(puzzle, steps, id), via => blockers(puzzle, steps, via))
  prove every via: Id {
    if found.has(via) {
      every other: Id {
        if waits_directly(puzzle, steps, via, other) { found.has(other) }
      }
    }
  } by {
    prove every other in blockers(puzzle, steps, via) { found.has(other) }
  }

  proof finds_only_awaited(puzzle, steps, id, found.keys(), found.size)
  prove every chain: Chain {
    every other: Id {
      if waits_within(puzzle, steps, id, other, chain.arrows) { found.has(other) }
    }
  } by {
    finds_all_awaited(puzzle, steps, id, found, chain.arrows)
  }

  found
}

// All that wait on this entry.
pub fn waiting_on(puzzle: Puzzle, steps: Steps, id: Id) -> Set<Id> {
  claim every other: Id { result.has(other) == waits_on(puzzle, steps, other, id) }

  found = graph.reachable(blocked_by(puzzle, steps, id), via => blocked_by(puzzle, steps, via))

  prove every via: Id {
    if found.has(via) {
      every other: Id {
        if waits_directly(puzzle, steps, other, via) { found.has(other) }
      }
    }
  } by {
    prove every other in blocked_by(puzzle, steps, via) { found.has(other) }
  }

  proof finds_only_waiting(puzzle, steps, id, found.keys(), found.size)
  prove every chain: Chain {
    every other: Id {
      if waits_within(puzzle, steps, other, id, chain.arrows) { found.has(other) }
    }
  } by {
    finds_all_waiting(puzzle, steps, id, found, chain.arrows)
  }

  found
}

fn blockers(puzzle: Puzzle, steps: Steps, id: Id) -> List<Id> {
  claim every other: Id {
    result.has(other) == waits_directly(puzzle, steps, id, other)
  }

  entry = puzzle.entries.get(id) else return []
  if steps.has(id) {
    []
  } else {
    mentioned(entry.clue).filter(needed => not steps.has(needed))
  }
}

fn blocked_by(puzzle: Puzzle, steps: Steps, id: Id) -> List<Id> {
  claim every other: Id {
    result.has(other) == waits_directly(puzzle, steps, other, id)
  }

  if steps.has(id) { return [] }
  puzzle.entries.keys()
    .filter(other => mentions(puzzle.entries[other].clue, id) and not steps.has(other))
}
