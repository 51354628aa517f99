import test_tabs { BoundingBox, css, open_tab }
import ./pages {
  add_place, arrow_count, copied_list, open_still, paste_list, renumber_to, unreachable,
}
import ./sketches { list_with_steps }

with test_tabs

test "the sample is laid out in the order that it can be solved" {
  tab = open_tab("/")
  expect tab.texts(css(".zone h2")) == [
    "Ways in 4 entries",
    "Step 2 3 entries",
    "Step 3 3 entries",
    "Step 4 2 entries",
    "Step 5 1 entry",
    "No way in 4 entries",
  ]
  expect unreachable(tab) == ["NECTAR", "TRANCE", "CANTER", "DECANTER"]
  expect arrow_count(tab) == 16
}

test "the example in README.md runs as shown" {
  tab = open_still()
  paste_list(tab, """
    Across
    1 Wild 4 ends in a daze (6) TRANCE
    4 1 drunk at an easy pace (6) CANTER
    Down
    2 Bottle of French 4 (8) DECANTER
    3 Low note from satellite (4) MOON
    """)
  expect tab.is_visible("A solver can reach 1 of 4.")
  expect tab.texts(css(".fault")) is [circle]
    and circle.starts_with("A circle with no way in. TRANCE and CANTER wait on each other.")
  expect unreachable(tab) == ["TRANCE", "CANTER", "DECANTER"]
  for control in ["1 across TRANCE", "Can be solved unaided", "Done"] { tab.click(control) }
  expect tab.is_visible("A solver can reach every entry.")
  tab.click("4 across CANTER")
  renumber_to(tab, "7")
  expect copied_list(tab) == """
    Across
    1 Wild 7 ends in a daze (6)
    7 1 drunk at an easy pace (6)

    Down
    2 Bottle of French 7 (8)
    3 Low note from satellite (4)

    """
}

test "each arrow's head touches the slip whose clue needs the answer" {
  tab = open_still()
  for (arrow, slip) in [
    ("BEE to HONEY", "5 across HONEY"), ("TRANCE to NECTAR", "1 across NECTAR"),
    ("BEE to QUEEN", "7 across QUEEN"),
  ] {
    head = tab.bounding_box(css(".arrow[data-arrow='{arrow}'] .head"))
    expect BoundingBox { ..head, x: head.x - 2.0, width: head.width + 4.0 }.overlaps(
      tab.bounding_box(slip)
    )
  }

  expect tab.attribute(css(".arrow.spare"), "data-arrow") == "BEE to QUEEN"
  expect tab.count(css(".arrow.blocked")) == 4
}

test "thirty clues in six steps have a column for each step, and fill the map" {
  tab = open_still()
  tab.resize(1440, 900)
  paste_list(tab, list_with_steps([5, 5, 8, 7, 2, 3]))
  (frame, slips) = (tab.bounding_box(css("#frame")), tab.bounding_boxes(css(".slip")))
  columns = [0, 5, 10, 18, 25, 27].map(i => slips.count(slip => (slip.x - slips[i].x).abs() < 2.0))
  expect columns == [5, 5, 8, 7, 2, 3]
  for slip in slips {
    expect frame.x < slip.x < frame.x + frame.width - slip.width
    expect frame.y < slip.y < frame.y + frame.height - slip.height

    // With two of the steps split, they'd be 98 wide.
    expect slip.width > 125.0
  }
}

test "the page fits a phone" {
  tab = open_tab("/")
  tab.resize(390, 800)
  tab.click("13 across HONEYMOON")
  expect not tab.overflows_horizontally(css("html"))
}

test "an entry's twelve places fit on its slip, and on a phone" {
  set_time_limit(120s)
  tab = open_still()
  tab.resize(390, 800)
  tab.click("3 down BEE")
  for number in 101..=111 { add_place(tab, "{number}", "down") }
  tab.click("9 down DRONE")
  slip = ".paper[aria-label$=BEE]"
  for box in ["html", "#side", slip] { expect not tab.overflows_horizontally(css(box)) }
  (paper, title) = (tab.bounding_box(css(slip)), tab.bounding_box(css("{slip} .title")))
  expect title.y + title.height < paper.y + paper.height
}

test "the tag on a slip with several places covers none of its clue, which keeps two whole lines" {
  set_time_limit(120s)
  long_clue = "Opening of a soliloquy in which a gloomy young prince weighs up quitting for good"
  line = each(
    "1,5,9,10 Opening of a soliloquy (2,2,2,3,2,2) TO BE OR NOT TO BE",
    "1,5,9,10 {long_clue} (2,2,2,3,2,2) TO BE OR NOT TO BE",
    "1,5 {long_clue} (2,2) TO BE",
    "1,102,103,104,105,106,107,108,109,110,111,112 {long_clue} (2,2,2,3,2,2) TO BE OR NOT TO BE",
  )
  tab = open_still()
  paste_list(tab, "Across\n{line}\n12 Speaker of 1 (6) HAMLET\nDown\n2 Victim of 12 (8) POLONIUS")

  // The first slip lies straight, so its boxes are exact.
  (clue, tag) = (tab.bounding_box(css("#slip-1 .clue")), tab.bounding_box(css("#slip-1 .weight")))
  expect tab.texts(css("#slip-1 .weight")) == ["holds up 2"] and not tag.overlaps(clue)

  // The map is scaled, but the tag is as high as one line of the clue.
  expect clue.height > 1.99 * tag.height
}

test "nothing that's clicked or typed makes the page fail" {
  set_time_limit(120s)
  open_tab("/").run_random_steps(150)
}
