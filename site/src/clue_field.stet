// The field in which a clue is typed. It offers entries to mention after a "[".
import unicode
import widgets/combobox
import ./clue { Id }
import ./desk
import ./notation { read_clue, write_clue, write_piece }
import ./puzzle { Entry, Puzzle }

fn entries_beginning(puzzle: Puzzle, start: Str) -> List<Id> {
  matches = puzzle.in_order().filter(id => {
    entry = puzzle.entry(id)
    entry.label.short().starts_with(start.lower_ascii())
      or entry.answer.starts_with(unicode.upper(start))
  })

  // Enter picks the first, so an exact match has to come before the longer ones.
  matches.sorted_by(id => {
    entry = puzzle.entry(id)
    entry.label.number != start.to_int() and entry.name() != unicode.upper(start)
  })
}

pub view ClueField(id: Id, entry: Entry) {
  var caret = 0

  live source = desk.typed.get(:clue(id)) else write_clue(desk.puzzle, entry.clue)
  live opening = combobox.word_at(@source, @caret, "[")
  live offered = if @opening is some(opening) {
    entries_beginning(desk.puzzle, opening.word).filter(other => other != id)
  } else {
    []
  }

  live list = combobox.choices(@offered, mode: :in_text, on.pick: mention(value))

  fn rewrite(text: Text) {
    desk.type_in(:clue(id), text, it => it.set_clue(id, read_clue(it, text)))
  }

  fn mention(other: Id) {
    typed = copy (@opening else return)
    start = typed.before + write_piece(desk.puzzle, :mention(other))
    rewrite(start + after_bracket(typed.after))
    @caret = start.size
    Window.place_caret("clue", start)
  }

  <div>
    <label>
      "Clue"
      <textarea
        id="clue"
        value={@source}
        aria-autocomplete="list"
        aria-controls={@list.id}
        aria-activedescendant={@list.active_id}
        on.input={
          @caret = event.selection?.1 else 0
          rewrite(value)
          @list.start_over()
        }
        on.keydown={if not @list.press(event) and event.key == "Enter" { event.prevent_default() }}
        on.blur={
          @list.close()
          desk.finish_typing()
        }
      ></textarea>
    </label>
    <small class="muted">
      "Type " <kbd>"["</kbd> " to mention an entry by its number or answer."
    </small>
    <combobox.Listbox list={@list}>
      view row(other) {
        found = desk.puzzle.entries.get(other) else return
        "{found.label.short()} {found.answer}"
      }
    </combobox.Listbox>
  </div>
}

// If the caret was inside an earlier mention, the new one replaces all of that.
fn after_bracket(rest: Str) -> Str {
  (inside, after) = rest.cut(']')
  if inside.has('[') { rest } else { after else rest }
}
