// The texts of the puzzle that change with each keystroke, and how each is shown and read.
import ./clue { Id }
import ./notation { read_answer, read_clue, write_clue }
import ./puzzle { Puzzle }

pub type Field = title | answer(Id) | clue(Id)

// An entry can go partway through a keystroke, if saving finds that another tab has deleted it.
pub fn Field.text_in(self, puzzle: Puzzle) -> Text {
  match self {
    :title => puzzle.title
    :answer(id) => puzzle.entries.get(id)?.answer else ""
    :clue(id) => write_clue(puzzle, puzzle.entries.get(id)?.clue else return "")
  }
}

pub fn Field.write(self, edit puzzle: Puzzle, typed: Str) {
  match self {
    :title => puzzle.title = typed
    :answer(id) => puzzle.set_answer(id, read_answer(typed))
    :clue(id) => puzzle.set_clue(id, read_clue(puzzle, typed))
  }
}
