part of waiting

proof fn one_arrow(puzzle: Puzzle, steps: Steps, id: Id, other: Id) {
  about waits_directly(puzzle, steps, id, other)

  require waits_directly(puzzle, steps, id, other)

  claim waits_on(puzzle, steps, id, other)

  is_chain(puzzle, steps, id, other, Chain { arrows: 1 })
}

proof fn one_more_arrow(puzzle: Puzzle, steps: Steps, id: Id, via: Id, other: Id) {
  about waits_on(puzzle, steps, id, via), waits_directly(puzzle, steps, via, other)

  require waits_directly(puzzle, steps, via, other)
  require waits_on(puzzle, steps, id, via)

  claim waits_on(puzzle, steps, id, other)

  prove every chain: Chain {
    if waits_within(puzzle, steps, id, via, chain.arrows) { waits_on(puzzle, steps, id, other) }
  } by {
    is_chain(puzzle, steps, id, other, Chain { arrows: chain.arrows + 1 })
  }
}

proof fn is_chain(puzzle: Puzzle, steps: Steps, id: Id, other: Id, chain: Chain) {
  require waits_within(puzzle, steps, id, other, chain.arrows)
  claim waits_on(puzzle, steps, id, other)
}

proof fn finds_only_awaited(puzzle: Puzzle, steps: Steps, id: Id, found: [Id], count: Int) {
  require 0 <= count <= found.size
  require every at, other in found {
    waits_directly(puzzle, steps, id, other)
      or any earlier in 0..at { waits_directly(puzzle, steps, found[earlier], other) }
  }

  claim every at in 0..count { waits_on(puzzle, steps, id, found[at]) }

  if count > 0 { finds_only_awaited(puzzle, steps, id, found, count - 1) }
}

proof fn finds_all_awaited(puzzle: Puzzle, steps: Steps, id: Id, found: Set<Id>, arrows: Int) {
  require every via: Id {
    every other: Id {
      if (via == id or found.has(via)) and waits_directly(puzzle, steps, via, other) {
        found.has(other)
      }
    }
  }

  claim every other: Id {
    if waits_within(puzzle, steps, id, other, arrows) { found.has(other) }
  }

  if arrows > 0 { finds_all_awaited(puzzle, steps, id, found, arrows - 1) }
}

pub proof fn waiting_is_transitive(puzzle: Puzzle, steps: Steps) {
  claim every id: Id {
    every via: Id {
      every other: Id {
        if waits_on(puzzle, steps, id, via) and waits_on(puzzle, steps, via, other) {
          waits_on(puzzle, steps, id, other)
        }
      }
    }
  }

  prove every chain: Chain { extends_by(puzzle, steps, chain.arrows) } by {
    chains_join(puzzle, steps, chain.arrows)
  }
}

spec fn extends_by(puzzle: Puzzle, steps: Steps, arrows: Int) -> Bool {
  every id: Id {
    every via: Id {
      every other: Id {
        if waits_on(puzzle, steps, id, via) and waits_within(puzzle, steps, via, other, arrows) {
          waits_on(puzzle, steps, id, other)
        }
      }
    }
  }
}

proof fn chains_join(puzzle: Puzzle, steps: Steps, arrows: Int) {
  claim extends_by(puzzle, steps, arrows)

  if arrows > 0 { chains_join(puzzle, steps, arrows - 1) }
}

proof fn finds_only_waiting(puzzle: Puzzle, steps: Steps, id: Id, found: [Id], count: Int) {
  require 0 <= count <= found.size
  require every at, other in found {
    waits_directly(puzzle, steps, other, id)
      or any earlier in 0..at { waits_directly(puzzle, steps, other, found[earlier]) }
  }

  claim every at in 0..count { waits_on(puzzle, steps, found[at], id) }

  waiting_is_transitive(puzzle, steps)
  if count > 0 { finds_only_waiting(puzzle, steps, id, found, count - 1) }
}

proof fn finds_all_waiting(puzzle: Puzzle, steps: Steps, id: Id, found: Set<Id>, arrows: Int) {
  require every via: Id {
    every other: Id {
      if (via == id or found.has(via)) and waits_directly(puzzle, steps, other, via) {
        found.has(other)
      }
    }
  }

  claim every via: Id {
    every other: Id {
      if (via == id or found.has(via)) and waits_within(puzzle, steps, other, via, arrows) {
        found.has(other)
      }
    }
  }

  if arrows > 0 { finds_all_waiting(puzzle, steps, id, found, arrows - 1) }
}
