import test_tabs { BrowserTab, css, open_tab }
import ./pages {
  begin_shift, choose, copied_list, draw_arrow, is_listed, open_entry, open_still, pointed_out,
  question, renumber_to, shift_numbers, with_comb_clue,
}

with test_tabs

test "mentions follow an entry to its new number, and drop a direction that's no longer needed" {
  tab = open_tab("/")
  tab.click("5 across HONEY")
  tab.type("Number", "22")
  expect is_listed(tab, "5 Waxwork, with 5 across on 11 (9)")
  tab.click("Renumber")
  expect is_listed(tab, "5 Waxwork, with 22 on 11 (9)")
  expect is_listed(tab, "14 Flog, we hear, a bit of 5 (4)")
  tab.click("Undo")
  expect tab.value("Number") == "5" and tab.is_disabled("Renumber")
}

test "a swap updates the clue that has just been typed" {
  tab = open_tab("/")
  tab.click("9 down DRONE")
  tab.type("Clue", "Idle [3]")
  renumber_to(tab, "3", button: "Swap with BEE")
  expect tab.value("Clue") == "Idle [9d]" and is_listed(tab, "3 Idle 9 (5)")
}

test "a number that isn't one can't be submitted" {
  tab = open_tab("/")
  tab.click("9 down DRONE")
  for typed in ["", "0", "1000", "x"] {
    tab.type("Number", typed)
    expect tab.is_disabled("Renumber")
  }
}

test "a shift moves the later numbers and their mentions" {
  tab = open_tab("/")
  begin_shift(tab, from: "11")
  expect tab.is_visible("6 entries will move, starting with 11 → 12.")
  tab.click("Shift")
  expect is_listed(tab, "5 Waxwork, with 5 across on 12 (9)")
  expect is_listed(tab, "13 Book journey — she’s off on 14 across (5)")
}

test "a shift that can't be made says why" {
  tab = open_tab("/")
  begin_shift(tab, is_up: false)
  for (typed, reason) in [
    ("1", "Numbers have to stay between 1 and 999."),
    ("11", "That would give two entries the same number and direction."),
    ("16", "No entry is numbered that high."),
    ("", "Give a number from 1 to 999."),
  ] {
    tab.type("From number", typed)
    expect tab.texts(css(".preview")) == [reason] and tab.is_disabled("Shift")
  }
}

test "an entry at 999 can only be shifted down, and a new entry then takes the lowest free place" {
  tab = open_tab("/")
  open_entry(tab, "MOON")
  renumber_to(tab, "999")
  begin_shift(tab)
  expect tab.texts(css(".preview")) == ["Numbers have to stay between 1 and 999."]
  tab.click("Down by one")
  expect tab.texts(css(".preview")) == ["1 entry will move, starting with 999 → 998."]
  for control in ["Cancel", "Add entry"] { tab.click(control) }
  expect tab.texts(css("#editor h2")) == ["1 down"]
  expect is_listed(tab, "2 1 across drunk at an easy pace (6)")
}

test "renumbering asks before it leaves a plain number behind, and Copy then warns of it" {
  tab = with_comb_clue("Search under the 4")
  tab.click("4 across MOON")
  renumber_to(tab, "16")
  expect question(tab) == "Unlinked numbers in COMB won’t follow this renumbering."
  tab.click("Cancel")
  expect tab.is_visible("4 across MOON")
  tab.click("Renumber")
  tab.click("Renumber anyway")
  expect is_listed(tab, "13 Trip after match, with 5 across over the 16 (9)")
  tab.click("11 Search under the 4 (4)")
  expect pointed_out(tab) == ["4"] and not tab.has_text(css(".loose"), "Link it")
  expect copied_list(tab).contains("\n11 Search under the 4 (4)\n")
  expect tab.is_visible("Copied, but there are still unlinked numbers in the clues.")
}

test "a shift asks only if it moves the entry that has the number" {
  tab = with_comb_clue("Search under the 4")
  for first in ["5", "3"] {
    expect question(tab) == ""
    shift_numbers(tab, from: first)
    expect is_listed(tab, "12 Search under the 4 (4)")
  }

  expect question(tab) == "Unlinked numbers in COMB won’t follow this renumbering."
}

test "a number with a direction is asked about if it fits the entry that moves, or fits none" {
  (clue, slip, asks) = each(
    ("Take 5 across", "5 across HONEY", true),
    ("Take 5 across", "5 down HONEYCOMB", false),
    ("Knock 4 down", "4 across MOON", true),
  )
  tab = with_comb_clue(clue)
  tab.click(slip)
  renumber_to(tab, "16")
  expect question(tab).contains("COMB") == asks
  if asks { tab.click("Renumber anyway") }
  expect tab.is_disabled("Renumber") and tab.is_focused("Number")
}

test "a yes doesn't renumber a puzzle that another tab has changed since the question" {
  (first, second) = (with_comb_clue("Search under the 4"), open_tab("/"))
  first.click("4 across MOON")
  renumber_to(first, "16")
  second.click("Add entry")
  theirs = second.stored(:local, "puzzle")
  first.click("Renumber anyway")
  expect first.stored(:local, "puzzle") == theirs and first.is_visible("4 across MOON")
  expect first.is_visible("Another tab had changed the puzzle, so that wasn’t done.")
}

test "Done renumbers to a free place, never swaps, and says if the number is dropped" {
  tab = open_tab("/")
  tab.click("4 across MOON")
  renumber_to(tab, "16", button: "Done")
  expect tab.is_visible("16 across MOON") and not tab.is_visible("Done")
  expect not tab.screen().contains("is still")
  tab.click("Undo")
  tab.click("4 across MOON")
  renumber_to(tab, "7", button: "Done")
  expect tab.is_visible("MOON is still 4 across.") and tab.is_disabled("Undo")
}

type Exit = done | escape | ground | slip | clue_list | name | new_entry | arrow

fn leave_editor(tab: BrowserTab, exit: Exit) {
  match exit {
    :done => tab.click("Done")
    :escape => tab.press("escape")
    :ground => tab.click(css(".zone.stuck h2"))
    :slip => open_entry(tab, "BEE")
    :clue_list => tab.click("9 Doctor one idle 3 (5)")
    :name => tab.click(css(".hanging .name", text: "GROOM"))
    :new_entry => tab.click("Add entry")
    :arrow => draw_arrow(tab, "QUEEN", "BEE")
  }
}

test "however the editor is left, a changed place is applied or the page says that it wasn't" {
  set_time_limit(120s)
  exit = Exit.all[each(0..Exit.all.size)]
  tab = open_still()
  for (field, typed) in [
    ("Number", "4"), ("Number", "4x"), ("Number", "7"), ("Direction", "down"),
  ] {
    tab.reload()
    open_entry(tab, "MOON")
    tab.type(field, typed)
    leave_editor(tab, exit)
    is_applied = exit == :done and typed == "down"
    expect tab.is_visible(if is_applied { "4 down MOON" } else { "4 across MOON" })
    expect tab.is_visible("MOON is still 4 across.") == (typed != "4" and not is_applied)
  }
}

test "a typed number stays while its entry is open, and its dropping is only reported once" {
  tab = open_tab("/")
  tab.click("4 across MOON")
  tab.type("Number", "16")
  tab.click("4 across MOON")
  expect tab.value("Number") == "16" and not tab.screen().contains("is still")
  tab.click("3 down BEE")
  tab.click("Done")
  expect tab.is_visible("MOON is still 4 across.") and not tab.screen().contains("BEE is still")
  expect tab.is_disabled("Undo")
}

test "nothing is said of a typed number if its entry or its puzzle goes" {
  tab = open_tab("/")
  tab.click("4 across MOON")
  tab.type("Number", "16")
  for control in ["Delete entry", "Undo", "Done", "4 across MOON"] { tab.click(control) }
  tab.type("Number", "16")
  choose(tab, "Start a blank puzzle")
  expect tab.is_visible("Nothing to solve yet.") and not tab.screen().contains("is still")
}

test "Done asks as Renumber does, and a no leaves the editor as it was" {
  tab = with_comb_clue("Search under the 4")
  tab.click("4 across MOON")
  renumber_to(tab, "16", button: "Done")
  expect question(tab).contains("COMB")
  tab.click("Cancel")
  expect tab.is_visible("4 across MOON") and tab.value("Number") == "16"
  tab.click("Done")
  tab.click("Renumber anyway")
  expect tab.is_visible("16 across MOON") and not tab.is_visible("Done")
  expect not tab.screen().contains("is still")
}
