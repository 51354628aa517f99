// Pasting lists into the page, and what it then prints.
import test_tabs { css, open_tab }
import ./pages { copied_list, is_listed, paste_list }

with test_tabs

test "a line that may have an answer among its lengths is refused, and the puzzle is untouched" {
  line = each(
    "1 Rare event (8, 2 words) BLUE MOON",
    "1 Worker's complaint (3) BEE (2 defs)",
    "1 Interval (4–4) TEA",
  )
  tab = open_tab("/")
  paste_list(tab, "Across\n{line}")
  expect tab.texts(css("dialog .alert")) is [problem] and problem.starts_with("Line 2 ")
  tab.click("Cancel")
  expect tab.count(css(".slip")) == 17 and tab.is_disabled("Undo")
}

test "a line's answer is copied only with the answers" {
  (line, printed, answer) = each(
    ("1 Rare event (8, 2 words)", "1 Rare event (8, 2 words)", ""),
    ("1 Film (2 hours) drags (4) EPIC", "1 Film (2 hours) drags (4)", " EPIC"),
    ("1 Interval (4–4) HALF-TIME", "1 Interval (4-4)", " HALF-TIME"),
    ("1 Interval (4-4) HALF–TIME", "1 Interval (4-4)", " HALF–TIME"),
  )
  tab = open_tab("/")
  paste_list(tab, "Across\n{line}")
  expect is_listed(tab, printed) and copied_list(tab) == "Across\n{printed}\n"
  tab.click("With answers")
  expect copied_list(tab) == "Across\n{printed}{answer}\n"
}
