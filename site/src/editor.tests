import test_tabs { css, open_tab }
import ./pages {
  arrow_count, is_listed, listed, open_entry, standing_shown, unreachable, with_comb_clue,
}

with test_tabs

test "each entry says where it stands" {
  tab = open_tab("/")
  for (slip, expected) in [
    ("3 down BEE", "A way in: it needs no other answer."),
    ("7 across QUEEN", "A way in: you’ve marked it as solvable unaided."),
    ("12 down BRIDE", "It can be solved at step 4."),
    ("2 down CANTER", "No way in: it’s part of a circle."),
    ("8 down DECANTER", "No way in: it’s waiting on CANTER."),
  ] {
    tab.click(slip)
    expect standing_shown(tab) == expected
  }
}

test "an entry with no way in says what it's waiting on, or that it has a gap" {
  tab = with_comb_clue("Search [nectar] and [trance]")
  expect standing_shown(tab) == "No way in: it’s waiting on NECTAR and TRANCE."
  tab.type("Clue", "Search [comb]")
  tab.click("Done")
  expect tab.texts(css(".fault")).has("A circle with no way in. COMB needs its own answer.")
  open_entry(tab, "COMB")
  tab.type("Clue", "Search [comb] [wasp]")
  expect standing_shown(tab) == "No way in: its clue has a gap."
}

test "marking one entry unaided opens its circle, and unmarking it closes it again" {
  tab = open_tab("/")
  tab.click("1 across NECTAR")
  tab.click("Can be solved unaided")
  expect unreachable(tab).is_empty()
  tab.click("Can be solved unaided")
  expect unreachable(tab) == ["NECTAR", "TRANCE", "CANTER", "DECANTER"]
}

test "rewriting a clue redraws its arrows, and can close a new circle" {
  tab = open_tab("/")
  tab.click("11 across COMB")
  tab.type("Clue", "Many a [cell] to [6]")
  expect is_listed(tab, "11 Many a 14 to 6 (4)") and arrow_count(tab) == 18
  expect unreachable(tab) == ["NECTAR", "TRANCE", "COMB", "CELL", "CANTER", "HONEYCOMB", "DECANTER"]
  tab.focus("Answer")
  expect tab.value("Clue") == "Many a [14a] to [6d]"
}

test "a bracket offers entries to mention, with an exact match first" {
  tab = open_tab("/")
  tab.click("4 across MOON")
  tab.type("Clue", "After [honey")
  expect tab.texts(css("[role=listbox] [role=option]"))
    == ["5a HONEY", "13a HONEYMOON", "5d HONEYCOMB"]
  tab.press("enter")
  expect tab.value("Clue") == "After [5a]" and is_listed(tab, "4 After 5 across (4)")
}

test "deleting leaves a gap in each clue that mentioned the entry, and undo restores them all" {
  tab = open_tab("/")
  before = listed(tab)
  tab.click("5 across HONEY")
  tab.click("Delete entry")
  expect tab.is_visible("Deleted HONEY, leaving a gap in 2 clues.")
  expect is_listed(tab, "5 Waxwork, with gap: HONEY on 11 (9)")
  expect tab.count(css(".slip .gap")) == 2 and arrow_count(tab) == 13
  expect tab.count(css(".stamp.red")) == 2 and unreachable(tab).size == 9
  tab.click("Copy")
  expect tab.is_visible("Copied, but there are still gaps in the clues.")
  tab.click("Undo that")
  expect listed(tab) == before and arrow_count(tab) == 16
  expect tab.value("Answer") == "HONEY"
}

test "an answer with an unknown letter keeps its length, but its entry is called by its place" {
  tab = open_tab("/")
  open_entry(tab, "BEE")
  tab.type("Answer", "B?E")
  expect is_listed(tab, "3 Worker’s complaint cut short (3)")
  open_entry(tab, "DRONE")
  expect tab.is_disabled("Spell out 3 down")
  open_entry(tab, "B?E")
  tab.click("Delete entry")
  expect tab.is_visible("Deleted 3 down, leaving a gap in 4 clues.")
  expect is_listed(tab, "9 Doctor one idle gap: 3 down (5)")
}

test "the offer to undo a deletion ends at the next change" {
  tab = open_tab("/")
  tab.click("6 down GROOM")
  tab.press("delete")
  expect tab.is_visible("Undo that")
  tab.click("Add entry")
  expect not tab.is_visible("Undo that")
}

test "a new entry gets the next number, and its length from its answer" {
  tab = open_tab("/")
  tab.click("Add entry")
  expect tab.is_focused("Answer") and is_listed(tab, "16 No clue yet")
  tab.type("Answer", "royal jelly")
  tab.type("Clue", "Pudding for [7]?")
  expect is_listed(tab, "16 Pudding for 7? (5,5)")
  tab.click("3 down BEE")
  expect tab.value("Clue") == "Worker’s complaint cut short"
}

test "a number that was typed without brackets is pointed out, and can be linked" {
  tab = open_tab("/")
  tab.click("4 across MOON")
  tab.type("Clue", "After 5, a holiday")
  tab.click("Done")
  expect tab.texts(css(".fault.mild")) == ["Unlinked numbers in MOON won’t follow a renumbering."]
  tab.click("4 across MOON")
  expect tab.texts(css(".loose button"))
    == ["Link it to HONEY", "Link it to HONEYCOMB", "Only a number"]
  tab.click("Link it to HONEY")
  expect tab.value("Clue") == "After [5a], a holiday" and tab.count(css(".loose")) == 0
}

test "Escape closes the list of entries before it closes the editor" {
  tab = open_tab("/")
  tab.click("4 across MOON")
  tab.type("Clue", "After [")
  tab.press("escape")
  expect tab.value("Clue") == "After ["
  tab.press("escape")
  expect tab.is_visible("A solver can reach 13 of 17.")
}

test "a click on the ground closes the editor, but panning the map doesn't" {
  tab = open_tab("/")
  tab.click("4 across MOON")
  tab.point_at(css(".zone.stuck"), 600.0, 50.0)
  tab.pointer_down()
  tab.point_at(css(".zone.stuck"), 680.0, 60.0)
  tab.pointer_up()
  expect tab.is_visible("Done")
  tab.click(css(".zone.stuck h2"))
  expect not tab.is_visible("Done")
}

test "a mention that's corrected in place is kept when the setter leaves the field" {
  tab = open_tab("/")
  tab.click("9 down DRONE")
  tab.focus("Clue")
  for key in ["end", "left", "left", "left", "1"] { tab.press(key) }
  expect tab.value("Clue") == "Doctor one idle [13d]"
  tab.press(each("tab", "enter"))
  expect is_listed(tab, "9 Doctor one idle 13 down (5)")
}
