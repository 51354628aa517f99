// The undo and redo keys, pressed in a real browser, which has an undo of its own for each field.
import test_tabs { BrowserTab, open_tab }
import ./pages { arrow_count, choose, copied_list, is_listed, open_entry }

with test_tabs

// Reduced motion is what moves a test to Chromium.
fn in_chromium() -> BrowserTab {
  tab = open_tab("/")
  tab.set_reduced_motion(true)
  tab
}

fn type_keys(tab: BrowserTab, text: Str) {
  for c in text.chars {
    tab.press(if c == ' ' { "space" } else { "{c}" })
  }
}

test "Ctrl+Z in a clue takes back a shift, and then brings back a deleted mention" {
  tab = in_chromium()
  open_entry(tab, "DRONE")
  tab.press_in("Clue", "end")
  for _ in 0..4 { tab.press("shift+left") }
  tab.press("backspace")
  tab.click("Shift numbers")
  tab.type("From number", "1")
  tab.click("Shift")
  tab.click("Clue")
  tab.press("ctrl+z")
  expect tab.is_visible("3 down BEE") and is_listed(tab, "9 Doctor one idle (5)")
  tab.press("ctrl+z")
  expect is_listed(tab, "9 Doctor one idle 3 (5)") and tab.is_visible("Cut BEE")
  expect arrow_count(tab) == 16
  for _ in 0..2 { tab.press("ctrl+shift+z") }
  expect is_listed(tab, "10 Doctor one idle (5)") and arrow_count(tab) == 15
}

test "Ctrl+Z takes back a whole answer, and a swap without the typing before it" {
  tab = in_chromium()
  open_entry(tab, "MOON")
  tab.press_in("Answer", "ctrl+a")
  tab.press("backspace")
  type_keys(tab, "star")
  tab.press("enter")
  tab.press("ctrl+z")
  expect tab.value("Answer") == "MOON"
  tab.press_in("Clue", "end")
  type_keys(tab, " at night")
  tab.press_in("Number", "ctrl+a")
  for key in ["5", "enter"] { tab.press(key) }
  expect tab.is_visible("4 across HONEY")
  tab.press("ctrl+z")
  expect is_listed(tab, "4 Low note from satellite at night (4)")
  expect tab.is_visible("5 across HONEY")
}

test "Ctrl+Z after Add entry takes that entry away, and leaves the title" {
  tab = in_chromium()
  choose(tab, "Start a blank puzzle")
  tab.click("Puzzle title")
  type_keys(tab, "Spring Special")
  tab.click("Add entry")
  type_keys(tab, "moon")
  tab.press("enter")
  type_keys(tab, "Low")
  tab.click("Done")
  tab.click("Add entry")
  tab.press("ctrl+z")
  expect is_listed(tab, "1 Low (4)") and not tab.is_visible("2 No clue yet")
  expect tab.value("Puzzle title") == "Spring Special"
  tab.press("ctrl+z")
  expect copied_list(tab) == "Spring Special\n\nAcross\n1 (4)\n"
  tab.reload()
  expect tab.value("Puzzle title") == "Spring Special"
}
