import test_tabs { BrowserTab, css }
import ./pages {
  add_place, arrow_count, begin_shift, copied_list, draw_arrow, is_listed, listed_under,
  move_second_part, open_entry, open_file, question, reachable, saved_file, shift_numbers,
  slip_count, with_blue_moon,
}

with test_tabs

fn places_shown(tab: BrowserTab) -> Text {
  tab.texts(css(".paper[aria-label$=' BLUE MOON'] .title b")).join("")
}

fn expect_blue_moon(tab: BrowserTab) {
  expect is_listed(tab, "4,16 Low note from satellite (4,4)")
  expect listed_under(tab, :down).last() == "16 See 4" and places_shown(tab) == "4a,16d"
  expect is_listed(tab, "13 Trip after match, with 5 across over the 4,16 (9)")
  expect slip_count(tab) == 17 and arrow_count(tab) == 16 and reachable(tab) == 13
}

test "an entry with two places has one slip, one clue and a See line that opens it" {
  tab = with_blue_moon()
  expect_blue_moon(tab)
  for control in ["Done", "With answers"] { tab.click(control) }
  expect copied_list(tab).ends_with("\n16 See 4\n")
  tab.click("16 See 4")
  expect tab.value("Answer") == "BLUE MOON"
  tab.click("Undo")
  expect places_shown(tab) == "4a" and not is_listed(tab, "16 See 4")
}

test "an entry's places outlast a reload and a file, and Add entry goes past them" {
  set_time_limit(120s)
  tab = with_blue_moon()
  tab.reload()
  expect_blue_moon(tab)
  saved = saved_file(tab)
  tab.click("Add entry")
  expect tab.texts(css("#editor h2")) == ["17 across"]
  open_file(tab, saved)
  tab.click("Replace")
  expect_blue_moon(tab)
}

test "a taken place is refused, naming its holder, and so is a thirteenth" {
  set_time_limit(120s)
  tab = with_blue_moon()
  tab.type("Direction of a new place", "across")
  for (number, holder) in [("7", "QUEEN"), ("4", "BLUE MOON")] {
    tab.type("Number of a new place", number)
    tab.press("enter")
    expect tab.is_visible("That place belongs to {holder}.") and tab.is_disabled("Add place")
  }

  for number in 21..=30 { add_place(tab, "{number}", "across") }
  expect is_listed(tab, "4,16,21,22,23,24,25,26,27,28,29,30 Low note from satellite (4,4)")
  expect not tab.is_visible("Add place") and tab.is_visible("An entry can have 12 places at most.")
}

test "a place prints with its direction just when its number is used both ways" {
  tab = with_blue_moon()
  move_second_part(tab, "11", "down")
  expect is_listed(tab, "4,11 down Low note from satellite (4,4)")
  expect listed_under(tab, :down).join("|").contains("|9 Doctor one idle 3 (5)|11 See 4|12 Book")
  expect is_listed(tab, "5 Waxwork, with 5 across on 11 across (9)")
  move_second_part(tab, "4", "down")
  expect is_listed(tab, "4,4 down Low note from satellite (4,4)")
  expect listed_under(tab, :down).has("4 See 4 across") and tab.is_focused("Number of part 2")
  expect is_listed(tab, "13 Trip after match, with 5 across over the 4 across,4 down (9)")
}

const both_kinds = "Search [16] for [blue moon]"

test "mentions of a part and of the whole follow swaps and a shift" {
  tab = with_blue_moon(comb_clue: both_kinds)
  expect is_listed(tab, "11 Search 16 for 4,16 (4)") and arrow_count(tab) == 17
  move_second_part(tab, "3", "down", button: "Swap with BEE")
  for line in ["11 Search 3 for 4,3 (4)", "3 See 4", "9 Doctor one idle 16 (5)"] {
    expect is_listed(tab, line)
  }

  begin_shift(tab)
  expect tab.is_visible("15 places will move, starting with 4 → 5.")
  tab.click("Shift")
  expect is_listed(tab, "12 Search 3 for 5,3 (4)") and is_listed(tab, "3 See 5")
  move_second_part(tab, "5", "across", button: "Swap with 5 across")
  across = listed_under(tab, :across)
  expect across.has("5 See 3") and across.has("12 Search 5 for 3,5 (4)")
  expect listed_under(tab, :down).has("3,5 Low note from satellite (4,4)")
}

test "removing a place or deleting its entry leaves gaps, and Undo restores the mentions" {
  set_time_limit(120s)
  tab = with_blue_moon(comb_clue: both_kinds)
  tab.click("Remove 16 down")
  expect tab.is_visible("Removed 16 down from BLUE MOON, leaving a gap in 1 clue.")
  expect copied_list(tab).contains("\n11 Search _____ for 4 (4)\n") and reachable(tab) == 10
  expect not tab.is_visible("Remove 4 across")
  for control in ["Undo", "Remove 4 across"] { tab.click(control) }
  expect is_listed(tab, "11 Search 16 for 16 (4)")
  expect listed_under(tab, :down).last() == "16 Low note from satellite (4,4)"
  for control in ["Undo", "Delete entry"] { tab.click(control) }
  list = copied_list(tab)
  expect list.contains("\n11 Search _____ for _____ (4)\n") and not list.contains("See")
  expect reachable(tab) == 6
  for control in ["Undo", "11 Search 16 for 4,16 (4)"] { tab.click(control) }
  tab.type("Clue", "Search [16,4]")
  expect copied_list(tab).contains("\n11 Search _____ (4)\n")
}

test "Cut takes out both kinds of mention, and only the whole can be spelled out" {
  tab = with_blue_moon(comb_clue: both_kinds)
  open_entry(tab, "COMB")
  expect tab.is_disabled("Spell out BLUE MOON")
  tab.click("Cut BLUE MOON")
  expect is_listed(tab, "11 Search for (4)") and arrow_count(tab) == 16
  draw_arrow(tab, "BLUE MOON", "COMB")
  expect is_listed(tab, "11 Search for 4,16 (4)")
  tab.click("Spell out BLUE MOON")
  expect is_listed(tab, "11 Search for blue moon (4)")
  tab.type("Clue", "Search [16")
  expect tab.texts(css("[role=listbox] [role=option]"))
    == ["16d part of BLUE MOON", "4a,16d BLUE MOON"]
}

test "a plain number is asked about when a later place moves, and links to that part" {
  tab = with_blue_moon(comb_clue: "Search under the 16")
  move_second_part(tab, "17", "down")
  expect question(tab) == "Unlinked numbers in COMB won’t follow this renumbering."
  tab.click("Cancel")
  open_entry(tab, "COMB")
  expect tab.is_visible("BLUE MOON is still 16 down.")
  tab.click("Link it to BLUE MOON")
  expect is_listed(tab, "11 Search under the 16 (4)") and arrow_count(tab) == 17
  open_entry(tab, "BLUE MOON")
  move_second_part(tab, "16", "across")
  begin_shift(tab, from: "16", is_up: false)
  expect tab.is_visible("That would give two entries the same number and direction.")
  expect tab.is_disabled("Shift")
}

test "a plain number that fits two parts of one entry can be linked to either" {
  tab = with_blue_moon(comb_clue: "Search 4")
  move_second_part(tab, "4", "down")
  open_entry(tab, "COMB")
  tab.click("Link it to BLUE MOON at 4 down")
  expect is_listed(tab, "11 Search 4 down (4)")
}

test "Done moves each part whose place is free as one step, never swaps, and reports the rest" {
  set_time_limit(120s)
  (first, second, places, notice) = each(
    ("20", "21", "20a,21a", ""),
    ("16", "17", "16a,17a", ""),
    ("20", "20", "20a,16a", "BLUE MOON is still 16 across."),
    ("7", "20", "4a,20a", "BLUE MOON is still 4 across."),
    ("16", "4", "4a,16a", "BLUE MOON is still 4 across and 16 across."),
  )
  tab = with_blue_moon()
  move_second_part(tab, "16", "across")
  tab.type("Number", first)
  tab.type("Number of part 2", second)
  tab.click("Done")
  expect places_shown(tab) == places and not tab.is_visible("Done")
  expect if notice == "" { not tab.screen().contains("is still") } else { tab.is_visible(notice) }
  if places != "4a,16a" { tab.click("Undo") }
  expect places_shown(tab) == "4a,16a"
}

test "a new place that was only typed is added by Done, or the page says that it wasn't" {
  set_time_limit(120s)
  (typed, exit, is_added) = each(
    ("20", "Done", true),
    ("3", "Done", false),
    ("1000", "Done", false),
    ("20", "3 down BEE", false),
  )
  tab = with_blue_moon()
  tab.type("Number of a new place", typed)
  tab.press_in(exit, "enter")
  expect places_shown(tab) == if is_added { "4a,16d,20d" } else { "4a,16d" }
  expect tab.is_visible("No place was added to BLUE MOON.") == not is_added
  expect not tab.screen().contains("is still")
}

test "Done moves the parts as one step, and then adds a new place as another, even a freed one" {
  set_time_limit(120s)
  (new_number, numbers) = each(("33", "30,31,33"), ("4", "30,31,4"))
  tab = with_blue_moon()
  tab.type("Number", "30")
  tab.type("Number of part 2", "31")
  tab.type("Number of a new place", new_number)
  tab.type("Direction of a new place", "across")
  tab.click("Done")
  expect not tab.screen().contains("is still") and not tab.screen().contains("No place was added")
  expect is_listed(tab, "{numbers} Low note from satellite (4,4)")
  expect is_listed(tab, "31 See 30") and is_listed(tab, "{new_number} See 30")
  for earlier in ["30,31", "4,16"] {
    tab.click("Undo")
    expect is_listed(tab, "{earlier} Low note from satellite (4,4)")
  }
}

const number_fields = ["Number", "Number of part 2", "Number of a new place"]

fn numbers_typed(tab: BrowserTab) -> List<Text> { number_fields.map(field => tab.value(field)) }

test "a typed number stays until its own part moves or its entry is left, and doesn't come back" {
  set_time_limit(120s)
  tab = with_blue_moon()
  for i, field in number_fields { tab.type(field, "3{i}") }
  shift_numbers(tab, from: "16")
  expect numbers_typed(tab) == ["30", "17", "32"]
  tab.click("Undo")
  expect numbers_typed(tab) == ["30", "16", "32"]
  open_entry(tab, "BEE")
  expect tab.is_visible("BLUE MOON is still 4 across.") and tab.value("Number") == "3"
  open_entry(tab, "BLUE MOON")
  expect numbers_typed(tab) == ["4", "16", ""] and tab.value("Direction of a new place") == "across"
  for i, field in number_fields { tab.type(field, "3{i}") }
  for control in ["Delete entry", "Undo"] { tab.click(control) }
  expect numbers_typed(tab) == ["4", "16", ""]
}

test "a new place that another tab's work stops from being added is only reported as that" {
  tab = with_blue_moon()
  tab.type("Number of a new place", "20")
  theirs = (tab.stored(:local, "puzzle") else "").replace("Hive Minds", "Theirs")
  tab.store(:local, "puzzle", theirs, is_heard: false)
  button = each("Done", "Add place")
  tab.click(button)
  expect tab.is_visible("Another tab had changed the puzzle, so that wasn’t done.")
  expect places_shown(tab) == "4a,16d" and not tab.screen().contains("No place was added")
  if button == "Add place" {
    expect numbers_typed(tab) == ["4", "16", ""] and tab.count(css(".renumber")) == 2
  }
}
