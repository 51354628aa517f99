import json
import test_tabs { css, open_tab }
import ./pages { arrow_count, listed, open_still, renumber_to, slip_count }
import ./sketches { sketch }

with test_tabs

test "a burst of typing is one step to undo, and can be redone" {
  tab = open_tab("/")
  tab.type("Puzzle title", "Buzz")
  tab.type("Puzzle title", "Buzzwords")
  tab.click("Undo")
  expect tab.value("Puzzle title") == "Hive Minds" and tab.is_disabled("Undo")
  tab.click("Redo")
  expect tab.value("Puzzle title") == "Buzzwords"
  tab.reload()
  expect tab.value("Puzzle title") == "Buzzwords"
}

test "two tabs share the puzzle, and one can't undo over the other's work" {
  (first, second) = (open_tab("/"), open_tab("/"))
  first.type("Puzzle title", "First")
  second.type("Puzzle title", "Second")
  expect first.value("Puzzle title") == "Second" and first.is_disabled("Undo")
}

test "a damaged save is reported, and set aside at the next edit" {
  tab = open_tab("/")
  tab.store(:local, "puzzle", "not a puzzle")
  tab.reload()
  expect tab.screen().contains("couldn’t be read")
  tab.click("Add entry")
  expect slip_count(tab) == 18 and tab.stored(:local, "puzzle.unread") == "not a puzzle"
}

test "work goes on when the browser has no room to save it" {
  tab = open_tab("/")
  tab.set_storage_full(true)
  tab.type("Puzzle title", "Unsaved")
  tab.click("With answers")
  expect tab.value("Puzzle title") == "Unsaved"
}

test "a clue that's being typed follows a change, even if its field keeps the focus" {
  (first, second) = (open_tab("/"), open_tab("/"))
  first.click("9 down DRONE")
  first.type("Clue", "Idle [3]")
  second.click("3 down BEE")
  renumber_to(second, "30")
  expect first.value("Clue") == "Idle [30d]"
  first.type("Clue", "Lazy [30]")
  first.fire_event("Spell out BEE", "click")
  expect first.value("Clue") == "Lazy bee"
}

test "Undo restores the mentions of an entry that was deleted 300 steps ago" {
  set_time_limit(180s)
  tab = open_still()
  before = listed(tab)
  tab.type("Puzzle title", "Kept")
  tab.click("3 down BEE")
  tab.click("Delete entry")
  tab.click("4 across MOON")
  tab.focus("Can be solved unaided")
  for _ in 0..299 { tab.press("space") }
  for _ in 0..299 { tab.fire_event("Undo", "click") }
  expect tab.count(css(".slip .gap")) == 4
  tab.click("Undo")
  expect listed(tab) == before and arrow_count(tab) == 16
  expect tab.value("Puzzle title") == "Kept" and tab.is_disabled("Undo")
}

test "whatever a tab does after missing another's save, it shows that work and keeps it" {
  set_time_limit(120s)
  tab = open_still()
  tab.click("9 down DRONE")
  for control in ["Can be solved unaided", "Cut BEE", "Undo"] { tab.click(control) }
  theirs = json.encode(sketch(2, [(1, 2)]))
  tab.store(:local, "puzzle", theirs, is_heard: false)
  tab.press_in(each("Add entry", "Delete entry", "Cut BEE", "Clue", "Undo", "Redo"), "space")
  expect tab.stored(:local, "puzzle") == theirs and slip_count(tab) == 2
  expect tab.is_visible("Another tab had changed the puzzle, so that wasn’t done.")
  expect tab.is_disabled("Undo") and tab.is_disabled("Redo") and not tab.is_visible("Undo that")
  tab.click("Add entry")
  expect slip_count(tab) == 3
}

test "edits that found no room build on each other, and are saved once there's room" {
  tab = open_tab("/")
  if each(true, false) { tab.type("Puzzle title", "Saved") }
  tab.set_storage_full(true)
  for control in ["Add entry", "Add entry", "Add entry", "Undo"] { tab.click(control) }
  expect slip_count(tab) == 19
  tab.set_storage_full(false)
  tab.click("Add entry")
  tab.reload()
  expect slip_count(tab) == 20
}
