import test_tabs { BrowserTab, css, open_tab }
import ./pages { arrow_count, is_listed }

with test_tabs

fn choose(tab: BrowserTab, item: Str) {
  tab.click("Puzzle")
  tab.click(item)
}

test "a blank puzzle says how to begin, and work isn't replaced without asking" {
  tab = open_tab("/")
  choose(tab, "Start a blank puzzle")
  expect tab.is_visible("Nothing to solve yet.") and tab.is_disabled("Copy")
  tab.click("Add the first entry")
  choose(tab, "Open the sample")
  tab.click("Cancel")
  expect tab.texts(css(".clue-list li")) == ["1 No clue yet"]
  choose(tab, "Open the sample")
  tab.click("Replace")
  expect tab.count(css(".slip")) == 17
}

test "a pasted list is mapped, once its mistakes are mended" {
  tab = open_tab("/")
  choose(tab, "Paste clues or open a file…")
  tab.type("Paste a clue list", example_list + "\n2 Again (5)")
  tab.click("Map these clues")
  expect tab.is_visible("Line 6 repeats 2 down.")
  tab.type("Paste a clue list", example_list)
  tab.click("Map these clues")
  expect tab.is_visible("Opened 2 entries with 1 arrow.")
  expect is_listed(tab, "2 Doctor one idle 1 (5)") and arrow_count(tab) == 1
  tab.click("Undo")
  expect arrow_count(tab) == 16
}

test "a saved file opens again, and any other file is refused" {
  tab = open_tab("/")
  choose(tab, "Save as a file")
  saved = tab.downloads()[0]
  expect saved.name == "Hive Minds.json"
  tab.add_file("saved.json", "application/json", saved.body)
  tab.add_file("other.json", "application/json", `{"name": "something else"}`.bytes)
  choose(tab, "Start a blank puzzle")
  choose(tab, "Paste clues or open a file…")
  tab.type("Or open a saved file", "other.json")
  expect tab.is_visible("That file has no puzzle in it that was saved from this page.")
  tab.type("Or open a saved file", "saved.json")
  expect tab.is_visible("A solver can reach 13 of 17.") and tab.count(css(".stamp")) == 1
}

test "a pasted list doesn't replace the setter's work until she agrees" {
  tab = open_tab("/")
  tab.click("Add entry")
  choose(tab, "Paste clues or open a file…")
  tab.type("Paste a clue list", example_list)
  tab.click("Map these clues")
  tab.reload()
  expect tab.count(css(".slip")) == 18
}
