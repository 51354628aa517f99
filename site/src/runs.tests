// Drawn runs of edits, in which the rules have to agree with the model after every step.
import ./clue { Part, spelled_out, without_mentions }
import ./drawing { with_arrow }
import ./edits { Edits }
import ./loose { clues_with_loose_numbers, left_behind, loose_numbers, marked }
import ./model { Answer, Change, Model, Step, last_word }
import ./notation { read_clue, write_clue }
import ./pasting/list { read_list }
import ./place { Place }
import ./printing { print_list }
import ./puzzle { Puzzle }
import ./reach { hanging_on, solving_steps }
import ./sketches { by_character, id_of }

pub fn puzzle_of(model: Model) -> Puzzle {
  var puzzle = Puzzle()
  puzzle.set_short_references(model.is_short)
  for row in model.rows {
    places = row.lights.map(light => Place { number: light.number, direction: light.direction })
    id = puzzle.add(places[0], row.answer.text) else panic("the place is free")
    for place in places[1..] { expect puzzle.add_place(id, place) }
  }

  for row in model.rows {
    puzzle.set_clue(id_of(puzzle, row.answer.text), read_clue(puzzle, model.typed(row.clue)))
  }

  puzzle
}

// Makes the calls that the page's handlers make.
fn make_change(
  edit edits: Edits,
  edit puzzle: Puzzle,
  model: Model,
  answer: Answer,
  change: Change,
) {
  id = id_of(puzzle, answer.text)
  entry = copy puzzle.entry(id)
  edits.finish_typing()
  if not (change is :rewrite(_) | :type_more | :type_lengths) { edits.record(puzzle) }
  var keys = ""
  match change {
    :delete => puzzle.delete(id)
    :renumber(tag, number, direction) =>
      puzzle.renumber(Part { id, index: model.row(answer).index(tag) }, Place { number, direction })
    :add_place(number, direction) => expect puzzle.add_place(id, Place { number, direction })
    :remove_place(tag) => puzzle.remove_place(Part { id, index: model.row(answer).index(tag) })
    :shift(is_up) => puzzle.shift(entry.places[0].number, if is_up { 1 } else { -1 })
    :rewrite(tokens) => keys = model.typed(tokens + [last_word])
    :type_more => keys = write_clue(puzzle, entry.clue) + " 2"
    :type_lengths => keys = write_clue(puzzle, entry.clue) + " ({answer.text.size})"
    :draw_from(from) => puzzle.set_clue(id, with_arrow(entry, id_of(puzzle, from.text), from.text))
    :cut_first => puzzle.set_clue(id, without_mentions(entry.clue, puzzle.needs(id)[0]))
    :spell_out_first => {
      first = puzzle.needs(id)[0]
      word = puzzle.entry(first).answer.lower_ascii()
      puzzle.set_clue(id, spelled_out(entry.clue, first, word))
    }
    :mark_first => puzzle.set_clue(id, marked(entry.clue, loose_numbers(puzzle, entry)[0].span))
    :toggle_unaided => puzzle.set_unaided(id, not entry.is_unaided)
    :toggle_short => puzzle.set_short_references(not puzzle.has_short_references)
  }

  for count in 1..=keys.char_count() {
    (before, text) = (copy puzzle, keys.first_chars(count))
    puzzle.set_clue(id, read_clue(puzzle, text))
    edits.record_typing(:clue(id), text, before, puzzle)
  }
}

fn places_listed(puzzle: Puzzle) -> List<Text> {
  puzzle.in_order().map(id => puzzle.entry(id).short_places())
}

fn expect_agreement(model: Model, puzzle: Puzzle) {
  expect print_list(puzzle) == model.copied()
  expect places_listed(read_list(model.copied())) == places_listed(puzzle)
  for row in model.rows {
    id = id_of(puzzle, row.answer.text)
    clue = puzzle.entry(id).clue
    expect by_character(read_clue(puzzle, write_clue(puzzle, clue))) == by_character(clue)
    expect Set.of(puzzle.needs(id)) == Set.of(row.mentions().map(it => id_of(puzzle, it.text)))
    expect clues_with_loose_numbers(puzzle).has(id) == row.clue.has(:word(:number))
    expect solving_steps(puzzle).has(id) == model.reaches(row.answer)
    expect hanging_on(puzzle, id).sorted()
      == model.stranded_by(row.answer).map(it => id_of(puzzle, it.text))
  }
}

test "a run of edits, undos and redos leaves what the model does" (steps: List<Step>) {
  start = Model { ..Model(), is_short: each(false, true) }
  var model = copy start, edits = Edits()
  var puzzle = puzzle_of(model)
  expect_agreement(model, puzzle)
  for step in steps {
    (earlier_model, earlier) = (copy model, copy puzzle)
    is_offered = model.apply(step)
    match step {
      :undo => expect edits.undo(edit puzzle) == is_offered
      :redo => expect edits.redo(edit puzzle) == is_offered
      :change(answer, change) => if is_offered {
        make_change(edit edits, edit puzzle, earlier_model, answer, change)
        if change is :renumber(_, _, _) | :shift(_) {
          expect left_behind(earlier, puzzle)
            == earlier_model.asks_about(model).map(it => id_of(puzzle, it.text))
        }
      }
    }

    expect_agreement(model, puzzle)
  }

  while model.apply(:undo) {
    expect edits.undo(edit puzzle)
    expect_agreement(model, puzzle)
  }

  expect puzzle == puzzle_of(start)
}
