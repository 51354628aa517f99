// Ways for page tests to read the screen.
import test_tabs { BrowserTab, css, open_tab }
import ./label { Direction }

pub fn is_listed(tab: BrowserTab, line: Str) -> Bool { tab.texts(css(".clue-list li")).has(line) }

// This is for a puzzle that has both headings.
pub fn listed_under(tab: BrowserTab, direction: Direction) -> List<Text> {
  tab.texts(css(".clue-list ul:nth-of-type({Int(direction) + 1}) li"))
}

pub fn unreachable(tab: BrowserTab) -> List<Text> { tab.texts(css(".slip.stuck strong")) }

pub fn standing_shown(tab: BrowserTab) -> Text { tab.texts(css(".standing")).join("") }

pub fn arrow_count(tab: BrowserTab) -> Int { tab.count(css(".arrow")) }

// The numbers that the editor points out in the open clue.
pub fn pointed_out(tab: BrowserTab) -> List<Text> {
  tab.texts(css(".loose")).map(line => copy line.trim_prefix("“").cut_text("”").0)
}

// Opens the sample, and types this as COMB's clue.
pub fn with_comb_clue(clue: Str) -> BrowserTab {
  tab = open_tab("/")
  tab.press_in("11 across COMB", "enter")
  tab.type("Clue", clue)
  tab
}

// What the page says as it asks whether to renumber. It's empty if the page isn't asking.
pub fn question(tab: BrowserTab) -> Text {
  tab.texts(css("dialog p")).filter(line => line.contains("won’t follow")).join("")
}

pub fn paste_list(tab: BrowserTab, list: Str) {
  tab.click("Puzzle")
  tab.click("Paste clues or open a file…")
  tab.type("Paste a clue list", "")
  tab.paste("Paste a clue list", list)
  tab.click("Map these clues")
}

pub fn add_place(tab: BrowserTab, number: Str, direction: Str) {
  tab.type("Number of a new place", number)
  tab.type("Direction of a new place", direction)
  tab.click("Add place")
}
