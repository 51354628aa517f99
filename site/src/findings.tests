import test_tabs { css, open_tab }

with test_tabs

test "the sample's circle and its heaviest clues are named" {
  tab = open_tab("/")
  expect tab.is_visible("A solver can reach 13 of 17.")
  expect tab.texts(css(".fault .name")) == ["NECTAR", "CANTER", "TRANCE"]
  expect tab.texts(css(".findings li"))
    == ["BEE strands 9 others", "HONEY strands 5 others", "MOON strands 3 others"]
  bars = tab.bounding_boxes(css(".bar span"))
  expect (bars[0].width - 3.0 * bars[2].width).abs() < 1.0
}

test "an unaided entry opens a circle, or takes weight off the clues before it" {
  tab = open_tab("/")
  for slip in ["2 down CANTER", "5 across HONEY"] {
    tab.click(slip)
    tab.click("Can be solved unaided")
  }

  tab.press("escape")
  expect tab.is_visible("A solver can reach every entry.") and tab.count(css(".fault")) == 0
  expect tab.texts(css(".findings li"))
    == ["HONEY strands 5 others", "MOON strands 3 others", "CANTER strands 3 others"]
}

test "gaps are named, and aren't mistaken for a circle" {
  tab = open_tab("/")
  tab.click("2 down CANTER")
  tab.click("Delete entry")
  expect tab.is_visible("A solver can reach 13 of 16.")
  expect tab.texts(css(".fault")) == ["Gaps to fill in TRANCE and DECANTER."]
}

test "opening an entry picks out what hangs on it" {
  tab = open_tab("/")
  tab.click("11 across COMB")
  expect tab.texts(css(".slip.hangs strong")) == ["CELL", "HONEYCOMB"]
  expect tab.texts(css(".slip:has(.paper[aria-pressed=true]) .weight")) == ["holds up 2"]
  expect tab.texts(css(".hanging"))
    == ["If it proves too hard, it strands 2 of the other 16: HONEYCOMB and CELL."]
}
