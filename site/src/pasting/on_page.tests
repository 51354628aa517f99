// Pasting lists into the page, and what it then prints.
import test_tabs { css, open_tab }
import ../pages {
  add_place, arrow_count, begin_opening, copied_list, is_listed, listed, listed_under, map_list,
  open_entry, paste_list, question, renumber_to, shift_numbers, slip_count, with_comb_clue,
}

with test_tabs

test "a list that's refused is told what's wrong, and on which line" {
  set_time_limit(120s)
  tab = open_tab("/")
  begin_opening(tab)
  for (list, refusal) in [
    ("Across", "There are no numbered clues under Across or Down."),
    ("Title\n1 One (3)", "Line 2 needs Across or Down above it."),
    ("Across\n1 Sea (3)\n1 Again (5)\nrun on", "Line 3 repeats 1 across."),
    ("Across\n1,5 Play (3,7)\n5 Animal (4)\nrun on", "Line 4 doesn’t begin with a clue’s number."),
    (
      "Across\n1 Bond (007) drinks",
      "Line 2 has “drinks” after (007), which can’t be read as its lengths.",
    ),
    (
      "Across\n1 Worker's complaint (3) BEE (2 defs)",
      "Line 2 has (2 defs) after its lengths, (3).",
    ),
  ] {
    map_list(tab, list)
    expect tab.texts(css("dialog .alert")) == [refusal]
  }
}

test "a pasted list that gives a clue's later place to another is refused, and the puzzle stays" {
  tab = open_tab("/")
  paste_list(tab, "Across\n1,5 Big play (3,7)\n5 Animal (4)")
  expect tab.is_visible("Line 3 repeats 5 across.") and slip_count(tab) == 17
  tab.click("Cancel")
  paste_list(tab, "Across\n1,5dn Big play (3,7)\n5 Animal (4)")
  expect listed_under(tab, :across) == ["1,5 down Big play (3,7)", "5 Animal (4)"]
  expect listed_under(tab, :down) == ["5 See 1"]
}

test "a line that may have an answer among its lengths is refused, and the puzzle is untouched" {
  line = each(
    "1 Rare event (8, 2 words) BLUE MOON",
    "1 Worker's complaint (3) BEE (2 defs)",
    "1 Interval (4–4) TEA",
  )
  tab = open_tab("/")
  paste_list(tab, "Across\n{line}")
  expect tab.texts(css("dialog .alert")) is [problem] and problem.starts_with("Line 2 ")
  tab.click("Cancel")
  expect slip_count(tab) == 17 and tab.is_disabled("Undo")
}

test "a line's answer is copied only with the answers" {
  (line, printed, answer) = each(
    ("1 Rare event (8, 2 words)", "1 Rare event (8, 2 words)", ""),
    ("1 Film (2 hours) drags (4) EPIC", "1 Film (2 hours) drags (4)", " EPIC"),
    ("1 Interval (4–4) HALF-TIME", "1 Interval (4-4)", " HALF-TIME"),
    ("1 Interval (4-4) HALF–TIME", "1 Interval (4-4)", " HALF–TIME"),
  )
  tab = open_tab("/")
  paste_list(tab, "Across\n{line}")
  expect is_listed(tab, printed) and copied_list(tab) == "Across\n{printed}\n"
  tab.click("With answers")
  expect copied_list(tab) == "Across\n{printed}{answer}\n"
}

test "pasting keeps 007, square brackets and a number that looks like the lengths" {
  set_time_limit(120s)
  list = """
    Across
    1 Agent 007's drink (7) MARTINI
    4 Low note (4) MOON
    7 Grauniad [sic] (5) PAPER
    11 Like its neighbour (4) (4) COMB
    """
  tab = open_tab("/")
  paste_list(tab, list)
  tab.click("With answers")
  expect copied_list(tab) == "{list}\n" and tab.is_visible("Copied the clues.")
  expect tab.count(css(".gap")) == 0 and arrow_count(tab) == 1
  expect tab.attribute(css(".arrow"), "data-arrow") == "MOON to COMB"
  open_entry(tab, "PAPER")
  tab.type("Clue", tab.value("Clue") + " again")
  shift_numbers(tab, from: "1")
  expect question(tab) == ""
  tab.click("With answers")
  expect listed(tab) == [
    "2 Agent 007's drink (7)",
    "5 Low note (4)",
    "8 Grauniad [sic] again (5)",
    "12 Like its neighbour (5) (4)",
  ]
}

test "a pasted clue with two places is mentioned whole and in part, and comes back from a copy" {
  set_time_limit(120s)
  tab = open_tab("/")
  paste_list(tab, """
    Across
    1/5 Down on the island, a play (3,7) THE TEMPEST
    9 Duke in 1, 5 (8) PROSPERO
    10 Small 5 (4) GALE
    Down
    2 Sea (5) OCEAN
    5 See 1
    """)
  expect slip_count(tab) == 4 and arrow_count(tab) == 2
  expect listed_under(tab, :across)
    == ["1,5 Down on the island, a play (3,7)", "9 Duke in 1,5 (8)", "10 Small 5 (4)"]
  expect listed_under(tab, :down) == ["2 Sea (5)", "5 See 1"]
  tab.click("5 See 1")
  add_place(tab, "12", "across")
  expect is_listed(tab, "9 Duke in 1,5,12 (8)") and is_listed(tab, "10 Small 5 (4)")
  tab.click("With answers")
  (before, copied) = (listed(tab), copied_list(tab))
  tab.click("Delete entry")
  paste_list(tab, copied)
  tab.click("Replace")
  expect listed(tab) == before and arrow_count(tab) == 2
}

test "plurals come back from a copy as mentions" {
  set_time_limit(120s)
  tab = with_comb_clue("Home for [5a]s, [5d]s and [4a]s")
  open_entry(tab, "BEE")
  renumber_to(tab, "4")
  tab.click("With answers")
  paste_list(tab, copied_list(tab))
  tab.click("Replace")
  expect is_listed(tab, "11 Home for 5 acrosses, 5 downs and 4 acrosses (4) COMB")
  expect tab.count(css(".fault.mild")) == 0
  for answer in ["HONEY", "HONEYCOMB", "MOON"] {
    expect tab.count(css(".arrow[data-arrow='{answer} to COMB']")) == 1
  }

  open_entry(tab, "COMB")
  expect tab.value("Clue") == "Home for [5a]s, [5d]s and [4a]s"
}

test "pasting has the limits that README.md gives" {
  set_time_limit(120s)
  (list, copied, answers, arrows) = each(
    ("1 First clue (5)\nDown\n2 Second (6)", "1 First clue (5)\n\nDown\n2 Second (6)", "??????", 0),
    (
      "Across\n1 Rare event (two words) BLUE MOON",
      "Across\n1 Rare event (two words) BLUE MOON",
      "",
      0,
    ),
    ("Across\n1 Former superpower (4) (abbr.)", "Across\n1 Former superpower (4)", "(ABBR.)", 0),
    (
      "Across\n1 3D film (6) AVATAR\nDown\n3 Worker (3) BEE",
      "Across\n1 3 film (6)\n\nDown\n3 Worker (3)",
      "AVATAR BEE",
      1,
    ),
  )
  tab = open_tab("/")
  paste_list(tab, list)
  expect copied_list(tab) == "{copied}\n" and arrow_count(tab) == arrows
  expect tab.texts(css(".slip strong")).join(" ") == answers
}
