// The two elements that a Field is typed in. They carry all of its wiring to the desk, so a new
// field needs only a case in field.stet, and one of these tags.
import ./desk
import ./field { Field }

pub view FieldInput(field: Field, ...input) {
  <input
    value={shown(field)}
    on.beforeinput={refuse_browser_undo(event)}
    on.input={desk.type_in(field, value)}
    on.blur={desk.finish_typing()}
    ...
  />
}

pub view FieldTextarea(field: Field, ...textarea) {
  <textarea
    value={shown(field)}
    on.beforeinput={refuse_browser_undo(event)}
    on.input={desk.type_in(field, value)}
    on.blur={desk.finish_typing()}
    ...
  ></textarea>
}

fn shown(field: Field) -> Text { desk.typed.get(field) else field.text_in(desk.puzzle) }

// The browser's own undo, as in its menus, would bring back text from before a renumbering, or
// splice it into text that the page has tidied since.
fn refuse_browser_undo(event: TextEvent) {
  if event.input_type is "historyUndo" | "historyRedo" { event.prevent_default() }
}
