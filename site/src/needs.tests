import test_tabs { css }
import ./pages { is_listed, pointed_out, with_comb_clue }

with test_tabs

test "a number that no entry has is pointed out, and so is a plural, which keeps its s" {
  tab = with_comb_clue("Sweet 16 where 3s work")
  expect pointed_out(tab) == ["16", "3s"]
  tab.click("Link it to BEE")
  expect tab.value("Clue") == "Sweet 16 where [3d]s work"
  expect is_listed(tab, "11 Sweet 16 where 3s work (4)") and pointed_out(tab) == ["16"]
  expect not tab.has_text(css(".loose"), "Link it")
}
