// Drawn runs of edits on the page itself, which has to show what the model does after every step.
import json
import random
import test_tabs { BrowserTab, css, open_blank_tab }
import ./label { Direction }
import ./model { Answer, Change, Model, Row, Step, last_word, typed }
import ./pages { arrow_count, question, unreachable }
import ./runs { puzzle_of }

with test_tabs

fn slip(row: Row) -> Text { "{row.number} {row.direction.name} {row.answer.text}" }

fn make_change(tab: BrowserTab, row: Row, change: Change) {
  tab.press_in(slip(row), "enter")
  match change {
    :delete => tab.click("Delete entry")
    :renumber(number, direction) => {
      tab.type("Number", "{number}")
      tab.type("Direction", direction.name)
      tab.click(css(".label-form button"))
    }
    :shift(is_up) => {
      tab.click("Shift numbers")
      if not is_up { tab.click("Down by one") }
      tab.click("Shift")
    }
    :rewrite(tokens) => tab.type("Clue", typed(tokens + [last_word]))
    :type_more => tab.type("Clue", tab.value("Clue") + " 2")
    :draw_from(from) => {
      tab.press_in("Draw an arrow from {from.text}", "enter")
      tab.press_in(slip(row), "enter")
    }
    :cut_first => tab.press_in("Cut {row.mentions()[0].text}", "enter")
    :spell_out_first => tab.press_in("Spell out {row.mentions()[0].text}", "enter")
    :mark_first => tab.press_in(css(":not(.loose) + .loose button:last-child"), "enter")
    :toggle_unaided => tab.press_in("Can be solved unaided", "space")
  }
}

fn agree_if_asked(tab: BrowserTab, concerned: [Answer]) {
  asked = question(tab)
  expect Set.of(Answer.all.filter(it => asked.contains(it.text))) == Set.of(concerned)
  if not concerned.is_empty() { tab.click("Renumber anyway") }
}

fn expect_shown(tab: BrowserTab, model: Model) {
  rows = model.listed()
  expect tab.texts(css(".slip .title b"))
    == rows.map(row => "{row.number}{row.direction.name[..1]}")
  expect tab.texts(css(".slip .clue")) == rows.map(row => model.wording(row))
  expect tab.texts(css(".clue-list li")) == rows.map(row => "{row.number} {model.wording(row)}")
  tab.press_in("Copy", "enter")
  expect tab.copied() == model.copied() and tab.is_visible(model.copy_notice())

  expect arrow_count(tab) == rows.sum(row => Set.of(row.mentions()).size)
  for row in rows {
    for from in row.mentions() {
      expect tab.attribute(css(".arrow[data-link='{from.text} to {row.answer.text}']"), "class")
        is not none
    }
  }

  stuck = rows.filter(row => not model.reaches(row.answer))
  expect unreachable(tab) == stuck.map(row => "{row.answer.text}")
  weights = rows.map(row => model.stranded_by(row.answer).size).filter(count => count > 0)
  expect tab.texts(css(".slip .weight")) == weights.map(count => "holds up {count}")
}

const change_kinds = 10

fn drawn_change(edit rng: random.Rng, model: Model, kind: Int) -> Step {
  answer = model.rows[rng.below(model.rows.size)].answer
  other = model.rows[rng.below(model.rows.size)].answer
  match kind {
    0 => :change(answer, :delete)
    1 => :change(answer, :renumber(rng.below(4) + 1, Direction.all[rng.below(2)]))
    2 => :change(answer, :shift(rng.below(2) == 0))
    3 => :change(answer, :rewrite([:mention(other), :word(:number)]))
    4 => :change(answer, :type_more)
    5 => :change(answer, :draw_from(other))
    6 => :change(answer, :cut_first)
    7 => :change(answer, :spell_out_first)
    8 => :change(answer, :mark_first)
    else => :change(answer, :toggle_unaided)
  }
}

const detours: List<List<Step>> = [
  [],
  [],
  [],
  [:undo],
  [:undo, :redo],
  [:undo, :undo, :redo, :redo],
]

// A step on the page is slow, so a run has each kind of change twice, where the page offers it.
fn drawn_run(seed: u64) -> List<Step> {
  var rng = random.new(seed), model = Model(), run = List<Step>()
  var kinds = List.filled_by(2 * change_kinds, i => i % change_kinds)
  rng.shuffle(edit kinds)
  var made = Set<Int>()
  for kind in kinds {
    for _ in 0..50 {
      step = drawn_change(edit rng, model, kind)
      if not model.apply(step) { continue }
      run.push(step)
      made.add(kind)
      break
    }

    for step in detours[rng.below(detours.size)] {
      if model.apply(step) { run.push(step) }
    }
  }

  expect made.size == change_kinds
  run
}

test "the slips, the list and the copy follow a run of edits, and Undo takes it all back" {
  set_time_limit(180s)
  run = drawn_run(each(1, 2, 3))
  var model = Model()
  tab = open_blank_tab()
  tab.set_reduced_motion(true)
  tab.store(:local, "puzzle", json.encode(puzzle_of(model)))
  tab.visit("/")
  for step in run {
    before = copy model
    expect model.apply(step)
    match step {
      :undo => tab.click("Undo")
      :redo => tab.click("Redo")
      :change(answer, change) => {
        make_change(tab, before.row(answer), change)
        agree_if_asked(tab, before.asks_about(model))
      }
    }

    expect_shown(tab, model)
    expect tab.is_disabled("Redo") == model.future.is_empty()
  }

  while model.apply(:undo) { tab.click("Undo") }
  expect_shown(tab, Model())
  expect tab.is_disabled("Undo")
}

const moves_of_2_down: List<(Answer, Change)> = [
  (:queen, :renumber(3, :down)),
  (:queen, :renumber(2, :across)),
  (:queen, :renumber(1, :down)),
  (:hive, :renumber(2, :down)),
  (:bee, :shift(true)),
]

test "however a plain number's entry is moved, each such clue is named, and a no changes nothing" {
  set_time_limit(120s)
  (answer, change) = moves_of_2_down[each(0..moves_of_2_down.size)]
  var model = Model()
  expect model.apply(:change(:hive, :type_more)) and model.apply(:change(:nectar, :type_more))
  saved = json.encode(puzzle_of(model))
  tab = open_blank_tab()
  tab.set_reduced_motion(true)
  tab.store(:local, "puzzle", saved)
  tab.visit("/")
  make_change(tab, model.row(answer), change)
  expect question(tab) == "Unlinked numbers in NECTAR and HIVE won’t follow this renumbering."
  tab.press("escape")
  expect question(tab) == "" and tab.stored(:local, "puzzle") == saved
}
