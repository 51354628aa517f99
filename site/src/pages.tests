// Ways for page tests to open the page, work it, and read its screen.
import test_tabs { BrowserTab, css, open_blank_tab, open_tab }
import ./place { Direction }

// Opening the page

// Opens the sample, or the puzzle that the browser has `saved`, with reduced motion. A slip is then
// at rest as soon as it has moved, so a test can measure it or click it without waiting. That also
// runs the test in Chromium, since the simulated browser has no such setting.
pub fn open_still(saved: Str? = none) -> BrowserTab {
  tab = open_blank_tab()
  tab.set_reduced_motion(true)
  if saved is some(text) { tab.store(:local, "puzzle", text) }
  tab.visit("/")
  tab
}

// Opens the sample, and types this as COMB's clue.
pub fn with_comb_clue(clue: Str) -> BrowserTab {
  tab = open_tab("/")
  open_entry(tab, "COMB")
  tab.type("Clue", clue)
  tab
}

// Opens the sample, and makes MOON into BLUE MOON at 4 across and 16 down, which is left open.
pub fn with_blue_moon(comb_clue: Str? = none) -> BrowserTab {
  tab = open_tab("/")
  open_entry(tab, "MOON")
  tab.type("Answer", "BLUE MOON")
  add_place(tab, "16", "down")
  if comb_clue is some(clue) {
    open_entry(tab, "COMB")
    tab.type("Clue", clue)
    open_entry(tab, "BLUE MOON")
  }

  tab
}

// Editing

pub fn open_entry(tab: BrowserTab, answer: Str) {
  tab.press_in(css(".paper[aria-label$=' {answer}']"), "enter")
}

// Draws an arrow from the keyboard, between the slips that have these answers.
pub fn draw_arrow(tab: BrowserTab, from: Str, to: Str) {
  tab.press_in("Draw an arrow from {from}", "enter")
  open_entry(tab, to)
}

pub fn add_place(tab: BrowserTab, number: Str, direction: Str) {
  tab.type("Number of a new place", number)
  tab.type("Direction of a new place", direction)
  tab.click("Add place")
}

// Types a number for the open entry's first place, and presses the button.
pub fn renumber_to(tab: BrowserTab, number: Str, button: Str = "Renumber") {
  tab.type("Number", number)
  tab.click(button)
}

pub fn move_second_part(tab: BrowserTab, number: Str, direction: Str, button: Str = "Renumber") {
  tab.type("Number of part 2", number)
  tab.type("Direction of part 2", direction)
  tab.click(css(".renumber .primary", text: button))
}

// Fills in the Shift numbers dialog. With no `from`, it keeps the number that the dialog offers.
pub fn begin_shift(tab: BrowserTab, from: Str? = none, is_up: Bool = true) {
  tab.click("Shift numbers")
  if not is_up { tab.click("Down by one") }
  if from is some(number) { tab.type("From number", number) }
}

pub fn shift_numbers(tab: BrowserTab, from: Str? = none, is_up: Bool = true) {
  begin_shift(tab, from: from, is_up: is_up)
  tab.click("Shift")
}

// The Puzzle menu

pub fn choose(tab: BrowserTab, item: Str) {
  tab.click("Puzzle")
  tab.click(item)
}

// Opens the dialog that takes a pasted list or a file.
pub fn begin_opening(tab: BrowserTab) { choose(tab, "Paste clues or open a file…") }

pub fn paste_list(tab: BrowserTab, list: Str) {
  begin_opening(tab)
  map_list(tab, list)
}

// Pastes a list into the dialog that's already open, in place of any that's there, and maps it.
pub fn map_list(tab: BrowserTab, list: Str) {
  tab.type("Paste a clue list", "")
  tab.paste("Paste a clue list", list)
  tab.click("Map these clues")
}

pub fn open_file(tab: BrowserTab, contents: [u8]) {
  begin_opening(tab)
  pick_file(tab, contents)
}

// Picks a file in the dialog that's already open.
pub fn pick_file(tab: BrowserTab, contents: [u8], name: Str = "saved.json") {
  tab.add_file(name, "application/json", contents)
  tab.type("Or open a saved file", name)
}

// Saves the puzzle, and returns the file's contents.
pub fn saved_file(tab: BrowserTab) -> List<u8> {
  choose(tab, "Save as a file")
  tab.downloads().last()?.body else panic("nothing was saved")
}

// Reading the screen

pub fn listed(tab: BrowserTab) -> List<Text> { tab.texts(css(".clue-list li")) }

pub fn is_listed(tab: BrowserTab, line: Str) -> Bool { listed(tab).has(line) }

// This is for a puzzle that has both headings.
pub fn listed_under(tab: BrowserTab, direction: Direction) -> List<Text> {
  tab.texts(css(".clue-list ul:nth-of-type({Int(direction) + 1}) li"))
}

pub fn copied_list(tab: BrowserTab) -> Text {
  tab.click("Copy")
  tab.copied() else ""
}

pub fn slip_count(tab: BrowserTab) -> Int { tab.count(css(".slip")) }

pub fn arrow_count(tab: BrowserTab) -> Int { tab.count(css(".arrow")) }

pub fn unreachable(tab: BrowserTab) -> List<Text> { tab.texts(css(".slip.stuck strong")) }

pub fn reachable(tab: BrowserTab) -> Int { slip_count(tab) - unreachable(tab).size }

pub fn standing_shown(tab: BrowserTab) -> Text { tab.texts(css(".standing")).join("") }

// The numbers that the editor points out in the open clue.
pub fn pointed_out(tab: BrowserTab) -> List<Text> {
  tab.texts(css(".loose")).map(line => copy line.trim_prefix("“").cut_text("”").0)
}

// What the page says as it asks whether to renumber. It's empty if the page isn't asking.
pub fn question(tab: BrowserTab) -> Text {
  tab.texts(css("dialog p")).filter(line => line.contains("won’t follow")).join("")
}
