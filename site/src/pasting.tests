// Pasting lists into the page, and what it then prints.
import test_tabs { css, open_tab }
import ./pages {
  arrow_count, copied_list, is_listed, listed, open_entry, paste_list, question, shift_numbers,
  slip_count,
}

with test_tabs

test "a line that may have an answer among its lengths is refused, and the puzzle is untouched" {
  line = each(
    "1 Rare event (8, 2 words) BLUE MOON",
    "1 Worker's complaint (3) BEE (2 defs)",
    "1 Interval (4–4) TEA",
  )
  tab = open_tab("/")
  paste_list(tab, "Across\n{line}")
  expect tab.texts(css("dialog .alert")) is [problem] and problem.starts_with("Line 2 ")
  tab.click("Cancel")
  expect slip_count(tab) == 17 and tab.is_disabled("Undo")
}

test "a line's answer is copied only with the answers" {
  (line, printed, answer) = each(
    ("1 Rare event (8, 2 words)", "1 Rare event (8, 2 words)", ""),
    ("1 Film (2 hours) drags (4) EPIC", "1 Film (2 hours) drags (4)", " EPIC"),
    ("1 Interval (4–4) HALF-TIME", "1 Interval (4-4)", " HALF-TIME"),
    ("1 Interval (4-4) HALF–TIME", "1 Interval (4-4)", " HALF–TIME"),
  )
  tab = open_tab("/")
  paste_list(tab, "Across\n{line}")
  expect is_listed(tab, printed) and copied_list(tab) == "Across\n{printed}\n"
  tab.click("With answers")
  expect copied_list(tab) == "Across\n{printed}{answer}\n"
}

test "pasting keeps 007, square brackets and a number that looks like the lengths" {
  set_time_limit(120s)
  list = """
    Across
    1 Agent 007's drink (7) MARTINI
    4 Low note (4) MOON
    7 Grauniad [sic] (5) PAPER
    11 Like its neighbour (4) (4) COMB
    """
  tab = open_tab("/")
  paste_list(tab, list)
  tab.click("With answers")
  expect copied_list(tab) == "{list}\n" and tab.is_visible("Copied the clues.")
  expect tab.count(css(".gap")) == 0 and arrow_count(tab) == 1
  expect tab.attribute(css(".arrow"), "data-link") == "MOON to COMB"
  open_entry(tab, "PAPER")
  tab.type("Clue", tab.value("Clue") + " again")
  shift_numbers(tab, from: "1")
  expect question(tab) == ""
  tab.click("With answers")
  expect listed(tab) == [
    "2 Agent 007's drink (7)",
    "5 Low note (4)",
    "8 Grauniad [sic] again (5)",
    "12 Like its neighbour (5) (4)",
  ]
}
