import test_tabs { css, open_tab }

with test_tabs

test "the sample is laid out in the order that it can be solved" {
  tab = open_tab("/")
  expect tab.texts(css(".zone h2")) == [
    "Ways in 4 entries",
    "Step 2 3 entries",
    "Step 3 3 entries",
    "Step 4 2 entries",
    "Step 5 1 entry",
    "No way in 4 entries",
  ]
  expect tab.texts(css(".slip.stuck strong")) == ["NECTAR", "TRANCE", "CANTER", "DECANTER"]
  expect tab.count(css(".arrow")) == 16
}
