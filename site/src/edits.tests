import ./sample { sample }
import ./sketches { id_of }

test "Undo goes back through 300 steps and no more, and Redo comes forward through them all" {
  count = each(299, 300, 301, 650)
  var edits = Edits(), puzzle = sample()
  var versions: List<Puzzle> = [puzzle]
  for step in 0..count {
    edits.record(puzzle)
    if step == 0 { puzzle.delete(id_of(puzzle, "BEE")) } else { puzzle.shift(1, 1) }
    versions.push(puzzle)
  }

  oldest = max(count - 300, 0)
  for step in reverse oldest..count {
    expect edits.undo(edit puzzle)
    expect puzzle == versions[step]
  }

  expect not edits.undo(edit puzzle)
  for step in oldest..count {
    expect edits.redo(edit puzzle)
    expect puzzle == versions[step + 1]
  }

  expect not edits.redo(edit puzzle)
}
