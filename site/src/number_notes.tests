import test_tabs { css }
import ./pages { arrow_count, is_listed, pointed_out, shift_numbers, with_comb_clue }

with test_tabs

test "a number that no entry has is pointed out, and so is a plural, which keeps its s" {
  tab = with_comb_clue("Sweet 16 where 3s work")
  expect pointed_out(tab) == ["16", "3s"]
  tab.click("Link it to BEE")
  expect tab.value("Clue") == "Sweet 16 where [3d]s work"
  expect is_listed(tab, "11 Sweet 16 where 3s work (4)") and pointed_out(tab) == ["16"]
  expect not tab.has_text(css(".loose"), "Link it")
}

test "Only a number is a step to undo, is saved, and lasts through edits" {
  tab = with_comb_clue("Team of 11 where 3s work")
  expect pointed_out(tab) == ["11", "3s"]
  tab.click("Link it to BEE")
  tab.click("Only a number")
  tab.click("Undo")
  expect pointed_out(tab) == ["11"]
  tab.click("Redo")
  expect pointed_out(tab).is_empty()
  tab.type("Clue", tab.value("Clue").replace("Team", "Side"))
  tab.reload()
  shift_numbers(tab)
  expect is_listed(tab, "12 Side of 11 where 4s work (4)") and arrow_count(tab) == 17
  tab.click("Copy")
  expect tab.is_visible("Copied the clues.")
}

test "a mark is for that one number, shows in the editor, and can be taken off" {
  tab = with_comb_clue("Team of 11")
  tab.click("Only a number")
  expect tab.value("Clue") == "Team of [=11]"
  expect tab.has_text(css(".marked"), "“11” is only a number.")
  tab.type("Clue", "11 v " + tab.value("Clue"))
  expect pointed_out(tab) == ["11"]
  tab.click("Take the mark off")
  expect tab.value("Clue") == "11 v Team of 11" and pointed_out(tab) == ["11", "11"]
}
