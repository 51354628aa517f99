import test_tabs { BrowserTab, css, open_blank_tab, open_tab }
import ./pages {
  arrow_count, draw_arrow, is_listed, open_entry, pointed_out, unreachable, with_comb_clue,
}

with test_tabs

fn hold_between(tab: BrowserTab, from: Str, to: Str) {
  tab.point_at(from, 30.0, 30.0)
  tab.pointer_down()
  tab.point_at(to, 30.0, 30.0)
  expect tab.count(css(".wet")) == 1
}

test "dragging from one slip to another draws an arrow, but only once" {
  tab = open_tab("/")
  for _ in 0..2 { tab.drag("11 across COMB", "6 down GROOM") }
  expect is_listed(tab, "6 Stable partner for 12? 11 (5)") and arrow_count(tab) == 17
  expect tab.is_visible("6 down already needs COMB.") and tab.value("Answer") == "GROOM"
}

test "an arrow lands on the right slip when the map is zoomed" {
  tab = open_tab("/")
  tab.click("Zoom in")
  tab.drag("5 down HONEYCOMB", "13 down HIVE")
  expect is_listed(tab, "13 Husband, I have a home for 15 5 down (4)")
}

test "an arrow can be drawn from the keyboard, and fills a gap" {
  tab = open_tab("/")
  tab.click("12 down BRIDE")
  tab.click("Delete entry")
  tab.press_in("Draw an arrow from QUEEN", "enter")
  expect tab.is_visible("Now choose the clue that needs QUEEN.")
  tab.press_in("6 down GROOM", "enter")
  expect is_listed(tab, "6 Stable partner for 7? (5)")
}

test "a drag draws nothing if it's escaped, or ends on the ground or where it began" {
  tab = open_tab("/")
  hold_between(tab, "11 across COMB", "6 down GROOM")
  tab.press("escape")
  tab.point_at("6 down GROOM", 40.0, 40.0)
  tab.pointer_up()
  for ending in [css(".zone.stuck"), "11 across COMB"] {
    hold_between(tab, "11 across COMB", "6 down GROOM")
    tab.point_at(ending, 10.0, 10.0)
    tab.pointer_up()
  }

  expect tab.is_disabled("Undo") and tab.count(css(".wet")) == 0
}

test "a finger draws from the nib, unless the touch is canceled" {
  tab = open_blank_tab()
  tab.add_touch_screen()
  tab.visit("/")
  tab.tap("11 across COMB")
  for is_canceled in [true, false] {
    expect arrow_count(tab) == 16
    tab.finger_down("Draw an arrow from COMB", 8.0, 8.0)
    tab.finger_move("6 down GROOM", 30.0, 30.0)
    if is_canceled { tab.cancel_touch() } else { tab.finger_up() }
  }

  expect arrow_count(tab) == 17
}

test "an arrow is dropped if its slip is deleted before it lands" {
  tab = open_tab("/")
  tab.click("9 down DRONE")
  tab.click("Draw an arrow from DRONE")
  tab.click("Delete entry")
  tab.click("Undo")
  tab.click("6 down GROOM")
  expect arrow_count(tab) == 16
}

test "an arrow is cut on the map by clicking it" {
  tab = open_tab("/")
  tab.click(css(`.arrow[data-arrow="NECTAR to CANTER"] .reach`))
  tab.click("Cut this arrow")
  expect is_listed(tab, "2 drunk at an easy pace (6)") and unreachable(tab).is_empty()
  expect not tab.is_visible("Cut this arrow")
}

test "the editor cuts an arrow, or spells its answer out" {
  tab = open_tab("/")
  tab.click("13 across HONEYMOON")
  tab.click("Spell out MOON")
  tab.click("Cut HONEY")
  expect is_listed(tab, "13 Trip after match, with over the moon (9)") and arrow_count(tab) == 14
}

test "drawing, cutting and spelling out each say what they did, and offer to undo it" {
  tab = open_tab("/")
  draw_arrow(tab, "BEE", "COMB")
  expect tab.is_visible("11 across now needs BEE, and mentions it.")
  tab.click("Cut BEE")
  expect tab.is_visible("11 across no longer mentions BEE.")
  open_entry(tab, "DRONE")
  tab.click("Spell out BEE")
  expect tab.is_visible("9 down now spells out “bee”.")
  tab.click("Undo that")
  expect is_listed(tab, "9 Doctor one idle 3 (5)") and arrow_count(tab) == 16
}

test "an arrow fills the gap that its answer left, and the other gap keeps the clue stuck" {
  tab = open_tab("/")
  tab.click("9 down DRONE")
  tab.type("Clue", "[?WASP] or [?BEE]")
  draw_arrow(tab, "BEE", "DRONE")
  expect tab.value("Clue") == "[?WASP] or [3d]" and unreachable(tab).has("DRONE")
}

test "an arrow that's spelled out between stray brackets stays cut at the next keystroke" {
  tab = open_tab("/")
  tab.click("9 down DRONE")
  tab.type("Clue", "[[3]]")
  tab.click("Spell out BEE")
  tab.type("Clue", tab.value("Clue") + "!")
  expect is_listed(tab, "9 [bee]! (5)") and arrow_count(tab) == 15
}

test "spelling out and cutting keep apart what printed apart, and a plural keeps its s" {
  tab = with_comb_clue("")
  for (clue, control, line) in [
    ("See [3][4]", "Spell out BEE", "11 See bee 4 (4)"),
    ("See 1[3]2 now", "Cut BEE", "11 See 1 2 now (4)"),
    ("Where [3]s work", "Spell out BEE", "11 Where bees work (4)"),
  ] {
    tab.type("Clue", clue)
    tab.click(control)
    expect is_listed(tab, line)
  }
}

test "an arrow's mention goes before the lengths that end a clue" {
  tab = with_comb_clue("Search (4)")
  for (answer, line) in [("BEE", "11 Search 3 (4)"), ("MOON", "11 Search 3 4 (4)")] {
    draw_arrow(tab, answer, "COMB")
    expect is_listed(tab, line) and pointed_out(tab).is_empty()
  }

  for answer in ["BEE", "MOON"] { tab.press_in("Cut {answer}", "enter") }
  expect is_listed(tab, "11 Search (4)") and tab.value("Clue") == "Search (4)"
}
