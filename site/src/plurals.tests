// A mention with an "s" after it, as it's printed and pasted back.
import test_tabs { css }
import ./pages { copied_list, is_listed, open_entry, paste_list, with_comb_clue }

test "the plural of across is acrosses, on the slip, in the list, in the copy and when it's pasted"
    with test_tabs {
  set_time_limit(120s)
  tab = with_comb_clue("Home for [5a]s, [5d]s and [4a]s")
  expect is_listed(tab, "11 Home for 5 acrosses, 5 downs and 4s (4)")
  open_entry(tab, "BEE")
  tab.type("Number", "4")
  tab.click("Renumber")
  wording = "Home for 5 acrosses, 5 downs and 4 acrosses (4)"
  expect is_listed(tab, "11 {wording}") and tab.texts(css(".slip .clue")).has(wording)
  open_entry(tab, "COMB")
  expect tab.value("Clue") == "Home for [5a]s, [5d]s and [4a]s"
  tab.click("With answers")
  list = copied_list(tab)
  expect list.lines().has("11 {wording} COMB")
  paste_list(tab, list)
  tab.click("Replace")
  expect is_listed(tab, "11 {wording} COMB") and tab.count(css(".fault.mild")) == 0
  for answer in ["HONEY", "HONEYCOMB", "MOON"] {
    expect tab.count(css(".arrow[data-link='{answer} to COMB']")) == 1
  }

  open_entry(tab, "COMB")
  expect tab.value("Clue") == "Home for [5a]s, [5d]s and [4a]s"
}
