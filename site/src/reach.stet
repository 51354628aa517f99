// Which entries a solver can get to, and in what order.
import ./clue { Id, Piece, mentions }
import ./puzzle { Arrow, Entry, Puzzle }

// The step at which each reachable entry can first be solved, counting from 1.
pub type Steps = Map<Id, Int>

// Works out a solver's progress. If she never cracks the clue of `withheld`, it's left out.
pub fn solving_steps(puzzle: Puzzle, withheld: Id? = none) -> Steps {
  // An entry is reachable exactly when it stands alone or everything it needs is reachable.
  claim every id, entry in puzzle.entries {
    has_all = every piece in entry.clue {
      piece is not :gap(_) and (if piece.needed() is some(needed) { result.has(needed) })
    }

    result.has(id) == (id != withheld and (entry.is_unaided or has_all))
  }

  // That alone would let a circle vouch for itself. So nobody is ever asked for an answer that she
  // can't have yet.
  claim every id, entry in puzzle.entries {
    every piece in entry.clue {
      if result.has(id) and not entry.is_unaided and piece.needed() is some(needed) {
        result.has(needed) and result[needed] < result[id]
      }
    }
  }

  // No entry is put later than it has to be.
  claim every id, step in result { is_first_step(puzzle, id, step, result) }
  claim terminates
  claim never panics

  var steps = Steps(), step = 1
  loop {
    invariant 1 <= step <= steps.size + 1 and steps.size <= puzzle.entries.size
    invariant every id, earlier in steps {
      earlier < step and id != withheld and is_first_step(puzzle, id, earlier, steps)
    }

    invariant every id, entry in puzzle.entries {
      if step > 1 and id != withheld and is_solvable(entry, step - 1, steps) { steps.has(id) }
    }

    decreases puzzle.entries.size - steps.size

    ready = puzzle.entries.filter((id, entry) => {
      id != withheld and not steps.has(id) and is_solvable(entry, step, steps)
    })

    if ready.is_empty() { return steps }

    spec before = steps
    for id, _ in ready {
      invariant every other: Id {
        steps.get(other)
          == if ready.has(other) and not _rest.has(other) { some(step) } else { before.get(other) }
      }

      invariant steps.size == before.size + ready.size - _rest.size()
      invariant steps.size <= puzzle.entries.size

      proof pigeonhole(steps.keys() + [id], it => it, puzzle.entries.keys())
      steps[id] = step
    }

    // What's solved at this step is no help at this step or an earlier one.
    prove every _, entry in puzzle.entries {
      every earlier in 0..=step {
        is_solvable(entry, earlier, steps) == is_solvable(entry, earlier, before)
      }
    }

    step += 1
  }
}

spec fn is_first_step(puzzle: Puzzle, id: Id, step: Int, steps: Steps) -> Bool {
  entry = puzzle.entries.get(id) else return false
  step >= 1
    and is_solvable(entry, step, steps)
    and (step == 1 or not is_solvable(entry, step - 1, steps))
}

fn is_solvable(entry: Entry, step: Int, steps: Steps) -> Bool {
  entry.is_unaided or entry.clue.all(piece => is_known(piece, step, steps))
}

fn is_known(piece: Piece, step: Int, steps: Steps) -> Bool {
  match piece {
    :words(_) | :only_number(_) => true
    :mention(id) => steps.get(id) is some(solved) and solved < step
    :part(part) => steps.get(part.id) is some(solved) and solved < step
    :gap(_) => false
  }
}

// The other entries that a solver loses if she never cracks this one.
pub fn hanging_on(puzzle: Puzzle, id: Id) -> List<Id> {
  claim if solving_steps(puzzle) returns steps
      and solving_steps(puzzle, withheld: id) returns rest {
    every other: Id {
      result.has(other) == (other != id and steps.has(other) and not rest.has(other))
    }
  }

  // Put another way, they're the reachable clues that can't do without its answer, or without the
  // answer to another of them.
  claim if solving_steps(puzzle) returns steps {
    every other, entry in puzzle.entries {
      leans = any piece in entry.clue {
        piece.needed() is some(needed) and (needed == id or result.has(needed))
      }

      result.has(other) == (other != id and steps.has(other) and not entry.is_unaided and leans)
    }
  }

  // The page shows how many there are, so none is counted twice.
  claim result.all_distinct(other => other)

  if not puzzle.entries.any((_, entry) => mentions(entry.clue, id)) {
    proof is_not_missed(puzzle, id, Int.max_value())
    return []
  }

  left = solving_steps(puzzle, withheld: id)
  solving_steps(puzzle).keys().filter(other => other != id and not left.has(other))
}

// Up to any step, a solver loses nothing else by missing an entry that no clue mentions.
proof fn is_not_missed(puzzle: Puzzle, id: Id, last_step: Int) {
  require every _, entry in puzzle.entries { not mentions(entry.clue, id) }
  claim if solving_steps(puzzle) returns steps
      and solving_steps(puzzle, withheld: id) returns rest {
    every other, step in steps { step > last_step or other == id or rest.has(other) }
  }

  if last_step > 0 { is_not_missed(puzzle, id, last_step - 1) }
}

// Switching Short references leaves the entries alone, so it changes no arrow and no entry's step.
pub proof fn only_entries_shape_the_map(before: Puzzle, after: Puzzle) {
  require identical(after.entries, before.entries)
  claim if before.arrows() returns were and after.arrows() returns are {
    every arrow: Arrow { are.has(arrow) == were.has(arrow) }
  }

  claim if solving_steps(before) returns were and solving_steps(after) returns are {
    every id: Id { are.get(id) == were.get(id) }
  }
}
