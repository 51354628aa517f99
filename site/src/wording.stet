// A clue as it will be printed, with its mentions and gaps picked out.
import ./clue { spaced }
import ./desk
import ./printing { added_lengths, print_piece }
import ./puzzle { Entry }

pub view Wording(entry: Entry) {
  if entry.clue.is_empty() { <i class="muted">"No clue yet"</i> }
  for i, piece in spaced(entry.clue) key i {
    match piece {
      :words(words) => "{words}"
      :only_number(digits) => "{digits}"
      :mention(_) | :part(_) => <span class="mention">{print_piece(desk.puzzle, piece)}</span>
      :gap(reminder) => <mark class="gap">
        if reminder.is_blank() { "gap" } else { "gap: {reminder}" }
      </mark>
    }
  }
  " {added_lengths(entry)}"
}
