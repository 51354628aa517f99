// The Short references box, on the page.
import json
import test_tabs { BrowserTab, css, open_tab }
import ./pages {
  arrow_count, choose, copied_list, is_listed, listed, listed_under, move_second_part, open_entry,
  open_file, paste_list, reachable, saved_file, shift_numbers, slip_count, with_blue_moon,
}
import ./place { Direction }
import ./sketches { blue_moon }

with test_tabs

const box = "Short references"

fn with_short_blue_moon() -> BrowserTab {
  tab = with_blue_moon()
  tab.click(box)
  tab
}

// Checks HONEYMOON's mention of BLUE MOON on its slip, in the list and in the copy.
fn expect_mention(tab: BrowserTab, printed: Str) {
  ending = " over the {printed} (9)"
  expect tab.texts(css(".paper[aria-label$=' HONEYMOON'] .clue"))[0].ends_with(ending)
  expect listed(tab).any(line => line.ends_with(ending))
  expect copied_list(tab).contains("{ending}\n")
}

test "a mention of the whole prints as its first number, and nothing else changes" {
  set_time_limit(120s)
  tab = with_short_blue_moon()
  expect_mention(tab, "4")
  expect is_listed(tab, "4,16 Low note from satellite (4,4)")
  expect listed_under(tab, :down).last() == "16 See 4"
  expect tab.texts(css(".slip .title b")).has("4a,16d")
  expect slip_count(tab) == 17 and arrow_count(tab) == 16 and reachable(tab) == 13

  tab.click("With answers")
  answered = "13 Trip after match, with 5 across over the 4 (9) HONEYMOON"
  expect is_listed(tab, answered) and copied_list(tab).contains("\n{answered}\n")
  for control in ["With answers", box] { tab.click(control) }
  expect_mention(tab, "4,16")
}

test "a short reference is still a mention of the whole, even once its clue is edited" {
  set_time_limit(120s)
  tab = with_short_blue_moon()
  open_entry(tab, "COMB")
  tab.type("Clue", "Search [16] for [blue moon]")
  expect is_listed(tab, "11 Search 16 for 4 (4)")
  tab.click("Done")
  open_entry(tab, "COMB")
  expect tab.value("Clue") == "Search [16d] for [4a,16d]"
  tab.type("Clue", tab.value("Clue") + " now")
  tab.click(box)
  expect is_listed(tab, "11 Search 16 for 4,16 now (4)")
}

test "a short reference follows a renumbering and a shift" {
  set_time_limit(120s)
  tab = with_short_blue_moon()
  move_second_part(tab, "11", "down")
  expect is_listed(tab, "4,11 down Low note from satellite (4,4)")
  expect_mention(tab, "4")
  shift_numbers(tab)
  expect is_listed(tab, "5,12 down Low note from satellite (4,4)")
  expect_mention(tab, "5")
}

test "a short reference is where the answer starts, which needn't be its lowest number" {
  set_time_limit(120s)
  tab = with_short_blue_moon()
  move_second_part(tab, "4", "across", button: "Swap with 4 across")
  expect listed_under(tab, :down).has("16,4 Low note from satellite (4,4)")
  expect listed_under(tab, :across).has("4 See 16")
  expect_mention(tab, "16")
  tab.click("Remove 16 down")
  expect_mention(tab, "4")
}

test "the choice is one step to undo, and lasts through a reload and in a file" {
  set_time_limit(120s)
  tab = with_short_blue_moon()
  tab.click("Undo")
  expect not tab.is_checked(box) and is_listed(tab, "4,16 Low note from satellite (4,4)")
  expect_mention(tab, "4,16")
  tab.click("Redo")
  tab.reload()
  expect tab.is_checked(box)
  expect_mention(tab, "4")

  saved = saved_file(tab)
  choose(tab, "Open the sample")
  tab.click("Replace")
  expect not tab.is_checked(box)
  open_file(tab, saved)
  expect tab.is_checked(box)
  expect_mention(tab, "4")
}

test "the keys undo and redo the choice while its box has the focus" {
  tab = open_tab("/")
  tab.press_in(box, "space")
  tab.press("ctrl+z")
  expect not tab.is_checked(box) and tab.is_disabled("Undo")
  tab.press("ctrl+shift+z")
  expect tab.is_checked(box)
}

const soliloquy = """
  Across
  1,5,9,10 Opening of a soliloquy (2,2,2,3,2,2) TO BE OR NOT TO BE
  12 Speaker of 1,5,9,10 (6) HAMLET
  Down
  2 Victim of 12 (8) POLONIUS
  """

test "a pasted puzzle has the box off, and switching it on changes only the mention" {
  tab = open_tab("/")
  tab.click(box)
  paste_list(tab, soliloquy)
  tab.click("Replace")
  expect not tab.is_checked(box) and is_listed(tab, "12 Speaker of 1,5,9,10 (6)")
  tab.click(box)
  expect listed(tab) == [
    "1,5,9,10 Opening of a soliloquy (2,2,2,3,2,2)",
    "5 See 1",
    "9 See 1",
    "10 See 1",
    "12 Speaker of 1 (6)",
    "2 Victim of 12 (8)",
  ]
  expect tab.texts(css(".slip .weight")) == ["holds up 2", "holds up 1"]
}

test "a blank puzzle has the box off, and the choice alone is work to ask about" {
  tab = open_tab("/")
  for _ in 0..2 {
    tab.click(box)
    choose(tab, "Start a blank puzzle")
    tab.click("Replace")
    expect not tab.is_checked(box) and slip_count(tab) == 0
  }
}

test "two tabs share the choice" {
  (first, second) = (open_tab("/"), open_tab("/"))
  first.click(box)
  expect second.is_checked(box)
  second.click(box)
  expect not first.is_checked(box) and first.is_disabled("Undo")
}

test "the box goes back if another tab's work stops it from being switched" {
  tab = open_tab("/")
  theirs = json.encode(blue_moon().0)
  tab.store(:local, "puzzle", theirs, is_heard: false)
  tab.click(box)
  expect tab.is_visible("Another tab had changed the puzzle, so that wasn’t done.")
  expect not tab.is_checked(box) and tab.stored(:local, "puzzle") == theirs
}

test "the box is beside With answers, even on a phone" {
  tab = open_tab("/")
  tab.resize(each(1440, 390), 800)
  (left, right) = (tab.bounding_box("With answers"), tab.bounding_box(box))
  expect left.y == right.y and left.x < right.x and not tab.overflows_horizontally(css("#side"))
}
