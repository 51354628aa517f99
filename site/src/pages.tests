// Ways for page tests to read the screen.
import test_tabs { BrowserTab, css }

pub fn is_listed(tab: BrowserTab, line: Str) -> Bool { tab.texts(css(".clue-list li")).has(line) }

pub fn unreachable(tab: BrowserTab) -> List<Text> { tab.texts(css(".slip.stuck strong")) }

pub fn standing_shown(tab: BrowserTab) -> Text { tab.texts(css(".standing")).join("") }

pub fn arrow_count(tab: BrowserTab) -> Int { tab.count(css(".arrow")) }
