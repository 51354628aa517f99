// A clue as it will be printed, with its mentions and gaps picked out.
import ./clue { spaced }
import ./desk
import ./lengths { added_lengths }
import ./printing { print_piece, with_plurals }
import ./puzzle { Entry }

pub view Wording(entry: Entry) {
  if entry.clue.is_empty() { <i class="muted">"No clue yet"</i> }
  for i, piece in spaced(with_plurals(desk.puzzle, entry.clue)) key i {
    match piece {
      :words(words) => "{words}"
      :only_number(digits) => "{digits}"
      :mention(_) | :part(_) => <span class="mention">
        <PlaceList text={print_piece(desk.puzzle, piece)}/>
      </span>
      :gap(reminder) => <mark class="gap">
        if reminder.is_blank() { "gap" } else { "gap: {reminder}" }
      </mark>
    }
  }
  " {added_lengths(entry)}"
}

// About as many characters as fit across a slip.
const longest_unbroken = 20

// A long list can break between two places, but never inside one.
pub view PlaceList(text: Str) {
  if text.size <= longest_unbroken {
    <span class="unbroken">{text}</span>
    return
  }
  for i, place in text.split(',').list() key i {
    if i > 0 { "," <wbr/> }
    <span class="unbroken">{place}</span>
  }
}
