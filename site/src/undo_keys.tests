// The undo and redo keys, pressed in a real browser, which has an undo of its own for each field.
// `open_still` is what moves these tests to Chromium.
import test_tabs { BrowserTab, css }
import ./pages {
  arrow_count, begin_opening, begin_shift, choose, copied_list, is_listed, open_entry, open_still,
  shift_numbers,
}

with test_tabs

fn type_keys(tab: BrowserTab, text: Str) {
  for c in text.chars {
    tab.press(if c == ' ' { "space" } else { "{c}" })
  }
}

test "Ctrl+Z in a clue takes back a shift, and then brings back a deleted mention" {
  tab = open_still()
  open_entry(tab, "DRONE")
  tab.press_in("Clue", "end")
  for _ in 0..4 { tab.press("shift+left") }
  tab.press("backspace")
  shift_numbers(tab, from: "1")
  tab.click("Clue")
  tab.press("ctrl+z")
  expect tab.is_visible("3 down BEE") and is_listed(tab, "9 Doctor one idle (5)")
  tab.press("ctrl+z")
  expect is_listed(tab, "9 Doctor one idle 3 (5)") and tab.is_visible("Cut BEE")
  expect arrow_count(tab) == 16
  for _ in 0..2 { tab.press("ctrl+shift+z") }
  expect is_listed(tab, "10 Doctor one idle (5)") and arrow_count(tab) == 15
}

test "Ctrl+Z takes back a whole answer, and a swap without the typing before it" {
  tab = open_still()
  open_entry(tab, "MOON")
  tab.press_in("Answer", "ctrl+a")
  tab.press("backspace")
  type_keys(tab, "star")
  tab.press("enter")
  tab.press("ctrl+z")
  expect tab.value("Answer") == "MOON"
  tab.press_in("Clue", "end")
  type_keys(tab, " at night")
  tab.press_in("Number", "ctrl+a")
  for key in ["5", "enter"] { tab.press(key) }
  expect tab.is_visible("4 across HONEY")
  tab.press("ctrl+z")
  expect is_listed(tab, "4 Low note from satellite at night (4)")
  expect tab.is_visible("5 across HONEY")
}

test "Ctrl+Z after Add entry takes that entry away, and leaves the title" {
  set_time_limit(120s)
  tab = open_still()
  choose(tab, "Start a blank puzzle")
  tab.click("Puzzle title")
  type_keys(tab, "Spring Special")
  tab.click("Add entry")
  type_keys(tab, "moon")
  tab.press("enter")
  type_keys(tab, "Low")
  tab.click("Done")
  tab.click("Add entry")
  tab.press("ctrl+z")
  expect is_listed(tab, "1 Low (4)") and not tab.is_visible("2 No clue yet")
  expect tab.value("Puzzle title") == "Spring Special"
  tab.press("ctrl+z")
  expect copied_list(tab) == "Spring Special\n\nAcross\n1 (4)\n"
  tab.reload()
  expect tab.value("Puzzle title") == "Spring Special"
}

// The saved puzzle, and what its fields show.
fn state(tab: BrowserTab) -> List<Text> {
  fields = ["Puzzle title", "Answer", "Clue", "Number"].map(field => tab.value(field))
  fields + [tab.stored(:local, "puzzle") else ""]
}

// Works in each field of DRONE, and returns the state after each of those steps.
fn work_everywhere(tab: BrowserTab) -> List<List<Text>> {
  open_entry(tab, "DRONE")
  tab.press_in("Can be solved unaided", "space")
  var states: List<List<Text>> = [state(tab)]
  for (field, text) in [
    ("Puzzle title", "Hum"), ("Answer", "idler"), ("Clue", "A [3]"), ("Number", "3"),
  ] {
    tab.press_in(field, "ctrl+a")
    type_keys(tab, text)
    tab.press(if field == "Number" { "enter" } else { "tab" })
    states.push(state(tab))
  }

  states
}

test "wherever the focus is, the keys step through just the puzzles that the buttons do" {
  set_time_limit(180s)
  tab = open_still()
  states = work_everywhere(tab)
  for target in [
    "Puzzle title", "Answer", "Clue", "Number", "Direction", "Number of a new place",
    "Can be solved unaided", "With answers", "Puzzle", "Zoom in", "11 across COMB",
  ] {
    for earlier in states[..states.size - 1].reversed() {
      tab.press_in(target, "ctrl+z")
      expect state(tab) == earlier
    }

    for i, later in states[1..] {
      tab.press_in(target, if i % 2 == 0 { "ctrl+shift+z" } else { "ctrl+y" })
      expect state(tab) == later
    }

    tab.press_in(target, "ctrl+shift+z")
    expect state(tab) == states[states.size - 1]
  }

  for earlier in states[..states.size - 1].reversed() {
    tab.press_in("Undo", "enter")
    expect state(tab) == earlier
  }
}

test "the keys work in the open menu too" {
  tab = open_still()
  states = work_everywhere(tab)
  tab.click("Puzzle")
  tab.press("down")
  tab.press("ctrl+z")
  expect state(tab) == states[states.size - 2]
}

test "with nothing left to undo, the key leaves each field alone" {
  tab = open_still()
  _ = work_everywhere(tab)
  for _ in 0..5 { tab.press_in("Undo", "enter") }
  first = state(tab)
  for field in ["Puzzle title", "Answer", "Clue", "Number"] {
    for _ in 0..3 { tab.press_in(field, "ctrl+z") }
    expect state(tab) == first and tab.is_disabled("Undo") and tab.is_enabled("Redo")
  }
}

// A test has no browser menus, but with Alt these keys send the same commands as Undo and Redo
// there.
test "the browser's own undo and redo can't reach the puzzle by another way" {
  set_time_limit(120s)
  tab = open_still()
  open_entry(tab, "DRONE")
  for field in ["Puzzle title", "Answer", "Clue"] {
    tab.press_in(field, "end")
    type_keys(tab, "S")
    typed = state(tab)
    for key in ["ctrl+alt+z", "ctrl+alt+shift+z"] {
      tab.press(key)
      expect state(tab) == typed
    }
  }
}

test "undoing a half-typed mention closes its list of entries, as the button does" {
  tab = open_still()
  open_entry(tab, "DRONE")
  tab.press_in("Clue", "end")
  for _ in 0..3 { tab.press("backspace") }
  type_keys(tab, "1")
  expect tab.is_visible(css("[role=listbox]"))
  tab.press("ctrl+z")
  expect not tab.is_visible(css("[role=listbox]"))
  tab.press("enter")
  expect tab.value("Clue") == "Doctor one idle [3d]" and tab.is_enabled("Redo")
}

test "in a dialog the keys change nothing behind it, and its own field can still be undone" {
  set_time_limit(120s)
  field = each("From number", "Paste a clue list")
  tab = open_still()
  _ = work_everywhere(tab)
  tab.press_in("Clue", "end")
  type_keys(tab, " too")
  tab.focus("Answer")
  before = state(tab)
  if field == "From number" { begin_shift(tab) } else { begin_opening(tab) }

  was = tab.value(field)
  tab.press_in(field, "7")
  expect tab.value(field) != was
  tab.press("ctrl+z")
  expect tab.value(field) == was
  for target in [field, "Cancel"] {
    for key in ["ctrl+z", "ctrl+shift+z", "ctrl+y"] {
      for _ in 0..4 { tab.press_in(target, key) }
      expect tab.stored(:local, "puzzle") == before.last()
    }
  }

  tab.click("Cancel")
  expect state(tab) == before
}
