// The menu and its dialog: saving, opening, and asking before work is replaced. How a list is read
// is tested in pasting/.
import json
import test_tabs { BrowserTab, css, open_tab }
import ./pages {
  arrow_count, begin_opening, choose, copied_list, is_listed, listed, map_list, open_file,
  open_still, paste_list, pick_file, saved_file, slip_count,
}
import ./sketches { sketch }

with test_tabs

test "a blank puzzle says how to begin, and work isn't replaced without asking" {
  tab = open_tab("/")
  choose(tab, "Start a blank puzzle")
  expect tab.is_visible("Nothing to solve yet.") and tab.is_disabled("Copy")
  tab.click("Add the first entry")
  choose(tab, "Open the sample")
  tab.click("Cancel")
  expect listed(tab) == ["1 No clue yet"]
  choose(tab, "Open the sample")
  tab.click("Replace")
  expect slip_count(tab) == 17
}

test "a pasted list is mapped, once its mistakes are mended" {
  tab = open_tab("/")
  paste_list(tab, example_list + "\n2 Again (5)")
  expect tab.is_visible("Line 6 repeats 2 down.")
  map_list(tab, example_list)
  expect tab.is_visible("Opened 2 entries with 1 arrow.")
  expect is_listed(tab, "2 Doctor one idle 1 (5)") and arrow_count(tab) == 1
  tab.click("Undo")
  expect arrow_count(tab) == 16
}

test "a saved file opens again, and any other file is refused" {
  tab = open_tab("/")
  saved = saved_file(tab)
  expect tab.downloads()[0].name == "Hive Minds.json"
  choose(tab, "Start a blank puzzle")
  open_file(tab, `{"name": "something else"}`)
  expect tab.is_visible("That file has no puzzle in it that was saved from this page.")
  pick_file(tab, saved, name: "Hive Minds.json")
  expect tab.is_visible("A solver can reach 13 of 17.") and tab.count(css(".stamp")) == 1
}

test "a puzzle with no title is saved as crossword.json" {
  tab = open_tab("/")
  tab.type("Puzzle title", "")
  _ = saved_file(tab)
  expect tab.downloads().map(file => file.name) == ["crossword.json"]
}

test "a pasted list doesn't replace the setter's work until she agrees" {
  tab = open_tab("/")
  tab.click("Add entry")
  begin_opening(tab)
  problem = "Line 1 ends with “BE”, which isn’t an answer that fits (3)."
  for answer in ["BE", "BEE"] {
    map_list(tab, "1a Worker (3) {answer}")
    expect tab.texts(css("dialog .alert")).has(problem) == (answer == "BE")
  }

  tab.reload()
  expect slip_count(tab) == 18
}

type Replacement = blank | sample | pasted | file

fn begin_replacing(tab: BrowserTab, replacement: Replacement) {
  match replacement {
    :blank => choose(tab, "Start a blank puzzle")
    :sample => choose(tab, "Open the sample")
    :pasted => paste_list(tab, example_list)
    :file => open_file(tab, json.encode(sample()))
  }
}

test "however work is replaced, and however little there is, it goes only after a yes" {
  set_time_limit(120s)
  work = json.encode(each(sketch(1, []), Puzzle(title: "Mine")))
  replacement = Replacement.all[each(0..Replacement.all.size)]
  tab = open_still(saved: work)
  for agrees in [false, true] {
    tab.reload()
    begin_replacing(tab, replacement)
    expect tab.stored(:local, "puzzle") == work
    if agrees { tab.click("Replace") } else { tab.press("escape") }
    expect (tab.stored(:local, "puzzle") != work) == agrees
  }

  expect tab.count(css("dialog")) == 0
}

test "a list stays in its box until it's mapped, however the dialog is left" {
  set_time_limit(120s)
  tab = open_still()
  begin_opening(tab)
  tab.paste("Paste a clue list", example_list)
  match each("escape", "cancel", "file") {
    "escape" => tab.press("escape")
    "cancel" => tab.click("Cancel")
    else => pick_file(tab, json.encode(sample()))
  }

  begin_opening(tab)
  expect tab.value("Paste a clue list") == example_list
  tab.click("Map these clues")
  begin_opening(tab)
  expect tab.value("Paste a clue list") == ""
}

test "a list stays in its box if another tab's work stops it from being mapped" {
  tab = open_tab("/")
  begin_opening(tab)
  tab.paste("Paste a clue list", example_list)
  tab.store(:local, "puzzle", json.encode(sketch(1, [])), is_heard: false)
  tab.click("Map these clues")
  expect tab.value("Paste a clue list") == example_list
}

test "a saved puzzle with a title and no entries opens" {
  tab = open_tab("/")
  choose(tab, "Start a blank puzzle")
  tab.type("Puzzle title", "Mine")
  saved = saved_file(tab)
  choose(tab, "Open the sample")
  tab.click("Replace")
  open_file(tab, `{}`)
  expect tab.is_visible("That file has no puzzle in it that was saved from this page.")
  pick_file(tab, saved, name: "Mine.json")
  expect tab.count(css("dialog")) == 0
  expect tab.value("Puzzle title") == "Mine" and slip_count(tab) == 0
}

test "Add entry works in a file whose next_id is as high as it can be" {
  tab = open_tab("/")
  edited = json.encode(sample()).replace(`"next_id":18`, `"next_id":9223372036854775807`)
  open_file(tab, edited)
  expect tab.is_visible("Opened 17 entries with 16 arrows.")
  for _ in 0..2 { tab.click("Add entry") }
  tab.reload()
  expect slip_count(tab) == 19 and arrow_count(tab) == 16
}

// This is as the page saved it before an entry could have several places.
const older_save = `{"title":"Mine","entries":[[1,{"label":{"number":1,"direction":"across"},`
  + `"answer":"BEE","clue":[{"words":"Team of "},{"only_number":"11"}],"is_unaided":false}],`
  + `[2,{"label":{"number":5,"direction":"across"},"answer":"","clue":[{"words":"See "},`
  + `{"mention":1}],"is_unaided":false}],[3,{"label":{"number":1,"direction":"down"},`
  + `"answer":"DRONE","clue":[{"words":"Idle "},{"mention":1},{"words":", "},{"mention":2},`
  + `{"words":" or "},{"gap":""}],"is_unaided":true}]],"next_id":4}`

test "a puzzle that was saved when an entry had just one place opens and prints as it did" {
  tab = open_tab("/")
  if each("browser", "file") == "browser" {
    tab.store(:local, "puzzle", older_save)
  } else {
    open_file(tab, older_save)
  }

  tab.reload()
  expect not tab.is_checked("Short references")
  tab.click("With answers")
  expect copied_list(tab)
    == "Mine\n\nAcross\n1 Team of 11 (3) BEE\n5 See 1 across\n\nDown\n1 Idle 1 across, 5 or _____ (5) DRONE\n"
  expect arrow_count(tab) == 3 and tab.texts(css(".stamp")) == ["gap", "unaided"]
}
