import test_tabs { css, open_tab }
import ./pages {
  copied_list, is_listed, listed, open_entry, pointed_out, renumber_to, with_comb_clue,
}

with test_tabs

const sample_list = """
  Hive Minds

  Across
  1 10 broken for divine drink (6)
  4 Low note from satellite (4)
  5 Perfect yard for produce of 3 (5)
  7 Rock band’s leading 3 (5)
  10 Wild 2 ends in a daze (6)
  11 Search for company doctor (4)
  13 Trip after match, with 5 across over the 4 (9)
  14 Flog, we hear, a bit of 5 down (4)
  15 Second cordial for 3 and company (5)

  Down
  2 1 drunk at an easy pace (6)
  3 Worker’s complaint cut short (3)
  5 Waxwork, with 5 across on 11 (9)
  6 Stable partner for 12? (5)
  8 Bottle of French 2 (8)
  9 Doctor one idle 3 (5)
  12 Book journey — she’s off on 13 across (5)
  13 Husband, I have a home for 15 (4)

  """

test "what's copied is what's listed" {
  tab = open_tab("/")
  clues = sample_list.lines().filter(line => line.ends_with(")"))
  expect listed(tab) == clues.map(line => copy line)
  expect copied_list(tab) == sample_list
}

test "answers are listed and copied when they're asked for" {
  tab = open_tab("/")
  tab.click("With answers")
  expect is_listed(tab, "9 Doctor one idle 3 (5) DRONE")
  expect copied_list(tab).contains("\n9 Doctor one idle 3 (5) DRONE\n")
}

test "the unreachable clues are picked out, and a clue opens its entry" {
  tab = open_tab("/")
  expect tab.texts(css("li.stuck b")) == ["1", "10", "2", "8"]
  tab.click("9 Doctor one idle 3 (5)")
  expect tab.value("Answer") == "DRONE"
}

test "a mention is kept apart from digits on the slip, in the list and in the copy" {
  tab = open_tab("/")
  tab.click("9 down DRONE")
  tab.type("Clue", "2[3][4]0")
  expect tab.texts(css(".slip .clue")).has("2 3 4 0 (5)")
  expect is_listed(tab, "9 2 3 4 0 (5)")
  expect copied_list(tab).contains("\n9 2 3 4 0 (5)\n")
}

test "Copy says whether there are gaps, unlinked numbers or both, and copies all the same" {
  set_time_limit(120s)
  (clue, printed, notice) = each(
    ("See [4]", "See 4", "Copied the clues."),
    ("See [?]", "See _____", "Copied, but there are still gaps in the clues."),
    ("See 99", "See 99", "Copied, but there are still unlinked numbers in the clues."),
    ("4 [?]", "4 _____", "Copied, but there are still gaps and unlinked numbers in the clues."),
  )
  tab = with_comb_clue(clue)
  expect copied_list(tab).contains("\n11 {printed} (4)\n") and tab.is_visible(notice)
}

test "lengths that are typed print once, and any other lengths are words" {
  tab = with_comb_clue("Search (4)")
  expect is_listed(tab, "11 Search (4)") and tab.texts(css(".slip .clue")).has("Search (4)")
  expect copied_list(tab).contains("\n11 Search (4)\n") and pointed_out(tab).is_empty()
  tab.type("Clue", "Search (5)")
  expect is_listed(tab, "11 Search (5) (4)") and pointed_out(tab) == ["5"]
}

test "the plural of across is acrosses, on the slip, in the list and in the copy" {
  set_time_limit(120s)
  tab = with_comb_clue("Home for [5a]s, [5d]s and [4a]s")
  expect is_listed(tab, "11 Home for 5 acrosses, 5 downs and 4s (4)")
  open_entry(tab, "BEE")
  renumber_to(tab, "4")
  wording = "Home for 5 acrosses, 5 downs and 4 acrosses (4)"
  expect is_listed(tab, "11 {wording}") and tab.texts(css(".slip .clue")).has(wording)
  open_entry(tab, "COMB")
  expect tab.value("Clue") == "Home for [5a]s, [5d]s and [4a]s"
  tab.click("With answers")
  expect copied_list(tab).lines().has("11 {wording} COMB")
}
