// The field in which a clue is typed. It offers entries to mention after a "[".
import widgets/combobox
import ./clue { Id, Piece }
import ./desk
import ./field_inputs { FieldTextarea }
import ./notation { write_piece }
import ./suggesting { suggest }

pub view ClueField(id: Id) {
  var caret = 0

  // The caret is only known while she's typing, which Undo ends without taking the focus away.
  live suggestions = if desk.typed.get(:clue(id)) is some(source) {
    suggest(desk.puzzle, id, source, @caret)
  } else {
    none
  }

  live offered: List<Piece> = @suggestions?.mentions else []
  live list = combobox.choices(@offered, mode: :in_text, on.pick: mention(value))

  fn mention(picked: Piece) {
    typed = copy (@suggestions else return)
    start = typed.before + write_piece(desk.puzzle, picked)
    desk.type_in(:clue(id), start + typed.after)
    @caret = start.size
    Window.place_caret("clue", start)
  }

  <div>
    <label>
      "Clue"
      <FieldTextarea
        field={:clue(id)}
        id="clue"
        aria-autocomplete="list"
        aria-controls={@list.id}
        aria-activedescendant={@list.active_id}
        on.input={
          @caret = event.selection?.1 else 0
          @list.start_over()
        }
        on.keydown={if not @list.press(event) and event.key == "Enter" { event.prevent_default() }}
        on.blur={@list.close()}
      />
    </label>
    <small class="muted">
      "Type " <kbd>"["</kbd> " to mention an entry by its number or answer."
    </small>
    <combobox.Listbox list={@list}>
      view row(piece) {
        other = piece.needed() else return
        found = desk.puzzle.entries.get(other) else return
        if piece is :part(part) and desk.puzzle.find_place(part) is some(place) {
          "{place.short()} part of {found.name()}"
        } else {
          "{found.short_places()} {found.answer}"
        }
      }
    </combobox.Listbox>
  </div>
}
