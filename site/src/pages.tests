// Ways for page tests to read the screen.
import test_tabs { BrowserTab, css, open_tab }
import ./label { Direction }

pub fn is_listed(tab: BrowserTab, line: Str) -> Bool { tab.texts(css(".clue-list li")).has(line) }

// This is for a puzzle that has both headings.
pub fn listed_under(tab: BrowserTab, direction: Direction) -> List<Text> {
  tab.texts(css(".clue-list ul:nth-of-type({Int(direction) + 1}) li"))
}

pub fn unreachable(tab: BrowserTab) -> List<Text> { tab.texts(css(".slip.stuck strong")) }

pub fn standing_shown(tab: BrowserTab) -> Text { tab.texts(css(".standing")).join("") }

pub fn arrow_count(tab: BrowserTab) -> Int { tab.count(css(".arrow")) }

// The numbers that the editor points out in the open clue.
pub fn pointed_out(tab: BrowserTab) -> List<Text> {
  tab.texts(css(".loose")).map(line => copy line.trim_prefix("“").cut_text("”").0)
}

// Opens the sample, and types this as COMB's clue.
pub fn with_comb_clue(clue: Str) -> BrowserTab {
  tab = open_tab("/")
  tab.press_in("11 across COMB", "enter")
  tab.type("Clue", clue)
  tab
}

// What the page says as it asks whether to renumber. It's empty if the page isn't asking.
pub fn question(tab: BrowserTab) -> Text {
  tab.texts(css("dialog p")).filter(line => line.contains("won’t follow")).join("")
}

pub fn choose(tab: BrowserTab, item: Str) {
  tab.click("Puzzle")
  tab.click(item)
}

pub fn paste_list(tab: BrowserTab, list: Str) {
  tab.click("Puzzle")
  tab.click("Paste clues or open a file…")
  tab.type("Paste a clue list", "")
  tab.paste("Paste a clue list", list)
  tab.click("Map these clues")
}

pub fn add_place(tab: BrowserTab, number: Str, direction: Str) {
  tab.type("Number of a new place", number)
  tab.type("Direction of a new place", direction)
  tab.click("Add place")
}

// Opens the sample, and makes MOON into BLUE MOON at 4 across and 16 down, which is left open.
pub fn with_blue_moon(comb_clue: Str? = none) -> BrowserTab {
  tab = open_tab("/")
  open_entry(tab, "MOON")
  tab.type("Answer", "BLUE MOON")
  add_place(tab, "16", "down")
  if comb_clue is some(clue) {
    open_entry(tab, "COMB")
    tab.type("Clue", clue)
    open_entry(tab, "BLUE MOON")
  }

  tab
}

pub fn open_entry(tab: BrowserTab, answer: Str) {
  tab.press_in(css(".paper[aria-label$=' {answer}']"), "enter")
}

pub fn move_second_part(tab: BrowserTab, number: Str, direction: Str, button: Str = "Renumber") {
  tab.type("Number of part 2", number)
  tab.type("Direction of part 2", direction)
  tab.click(css(".label-form .primary", text: button))
}

pub fn reachable(tab: BrowserTab) -> Int { tab.count(css(".slip")) - unreachable(tab).size }

pub fn copied_list(tab: BrowserTab) -> Text {
  tab.click("Copy")
  tab.copied() else ""
}
