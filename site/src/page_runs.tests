// Drawn runs of edits on the page itself, which has to show what the model does after every step.
import json
import random
import test_tabs { BrowserTab, css }
import ./model { Answer, Change, Model, Row, Step, last_word }
import ./pages {
  add_place, arrow_count, draw_arrow, listed, open_still, question, shift_numbers, unreachable,
}
import ./place { Direction }
import ./runs { puzzle_of }

with test_tabs

fn slip(row: Row) -> Text {
  "{row.lights.map(light => light.in_full()).join(", ")} {row.answer.text}"
}

fn make_change(tab: BrowserTab, model: Model, answer: Answer, change: Change) {
  row = model.row(answer)
  tab.press_in(slip(row), "enter")
  match change {
    :delete => tab.click("Delete entry")
    :renumber(tag, number, direction) => {
      form = ".renumber:nth-of-type({row.index(tag) + 1})"
      tab.type(css("{form} input"), "{number}")
      tab.type(css("{form} select"), direction.name)
      tab.click(css("{form} .apply"))
    }
    :add_place(number, direction) => add_place(tab, "{number}", direction.name)
    :remove_place(tag) => tab.click("Remove {row.light(tag).in_full()}")
    :shift(is_up) => shift_numbers(tab, is_up: is_up)
    :rewrite(tokens) => tab.type("Clue", model.typed(tokens + [last_word]))
    :type_more => tab.type("Clue", tab.value("Clue") + " 2")
    :type_lengths => tab.type("Clue", tab.value("Clue") + " ({answer.text.size})")
    :draw_from(from) => draw_arrow(tab, from.text, answer.text)
    :cut_first => tab.press_in("Cut {row.mentions()[0].text}", "enter")
    :spell_out_first => tab.press_in("Spell out {row.mentions()[0].text}", "enter")
    :mark_first => tab.press_in(css(":not(.loose) + .loose button:last-child"), "enter")
    :toggle_unaided => tab.press_in("Can be solved unaided", "space")
    :toggle_short => tab.press_in("Short references", "space")
  }
}

fn agree_if_asked(tab: BrowserTab, concerned: [Answer]) {
  asked = question(tab)
  expect Set.of(Answer.all.filter(it => asked.contains(it.text))) == Set.of(concerned)
  if not concerned.is_empty() { tab.click("Renumber anyway") }
}

fn expect_shown(tab: BrowserTab, model: Model) {
  rows = model.listed()
  expect tab.is_checked("Short references") == model.is_short
  expect tab.texts(css(".slip .title b"))
    == rows.map(row => row.lights.map(it => "{it.number}{it.direction.name[..1]}").join(","))
  expect tab.texts(css(".slip .clue")) == rows.map(row => model.wording(row))
  expect listed(tab) == model.lines(:across) + model.lines(:down)
  tab.press_in("Copy", "enter")
  expect tab.copied() == model.copied() and tab.is_visible(model.copy_notice())

  expect arrow_count(tab) == rows.sum(row => Set.of(row.mentions()).size)
  for row in rows {
    for from in row.mentions() {
      expect tab.attribute(css(".arrow[data-arrow='{from.text} to {row.answer.text}']"), "class")
        is not none
    }
  }

  stuck = rows.filter(row => not model.reaches(row.answer))
  expect unreachable(tab) == stuck.map(row => "{row.answer.text}")
  weights = rows.map(row => model.stranded_by(row.answer).size).filter(count => count > 0)
  expect tab.texts(css(".slip .weight")) == weights.map(count => "holds up {count}")
}

// The kinds of change that every run has.
type Kind =
  | delete
  | renumber
  | shift
  | rewrite_with_number
  | type_more
  | draw_from
  | cut_first
  | spell_out_first
  | mark_first
  | add_place
  | remove_place
  | rewrite_with_part
  | toggle_short
  | type_lengths
  | toggle_unaided

// This names every `Change`, so one that's added to the model won't compile until it has a kind.
table kind_of(change: Change) -> Kind {
  :delete                     => :delete
  :renumber(_, _, _)          => :renumber
  :shift(_)                   => :shift
  :rewrite([:part(_, _), ..]) => :rewrite_with_part
  :rewrite(_)                 => :rewrite_with_number
  :type_more                  => :type_more
  :draw_from(_)               => :draw_from
  :cut_first                  => :cut_first
  :spell_out_first            => :spell_out_first
  :mark_first                 => :mark_first
  :add_place(_, _)            => :add_place
  :remove_place(_)            => :remove_place
  :toggle_short               => :toggle_short
  :type_lengths               => :type_lengths
  :toggle_unaided             => :toggle_unaided
}

fn drawn_change(edit rng: random.Rng, model: Model, kind: Kind) -> Step {
  answer = model.rows[rng.below(model.rows.size)].answer
  other = model.rows[rng.below(model.rows.size)].answer
  lights = model.row(answer).lights
  tag = lights[rng.below(lights.size)].tag
  match kind {
    :delete => :change(answer, :delete)
    :renumber => :change(answer, :renumber(tag, rng.below(4) + 1, Direction.all[rng.below(2)]))
    :shift => :change(answer, :shift(rng.below(2) == 0))
    :rewrite_with_number => :change(answer, :rewrite([:mention(other), :word(:number)]))
    :type_more => :change(answer, :type_more)
    :draw_from => :change(answer, :draw_from(other))
    :cut_first => :change(answer, :cut_first)
    :spell_out_first => :change(answer, :spell_out_first)
    :mark_first => :change(answer, :mark_first)
    :add_place => :change(answer, :add_place(rng.below(4) + 1, Direction.all[rng.below(2)]))
    :remove_place => :change(answer, :remove_place(tag))
    :rewrite_with_part => :change(other, :rewrite([:part(answer, tag), :mention(answer)]))
    :toggle_short => :change(answer, :toggle_short)
    :type_lengths => :change(answer, :type_lengths)
    :toggle_unaided => :change(answer, :toggle_unaided)
  }
}

const detours: List<List<Step>> = [
  [],
  [],
  [],
  [:undo],
  [:undo, :redo],
  [:undo, :undo, :redo, :redo],
]

// An early deletion can leave no entry for some kind of change, and then another run is drawn.
fn full_run(seed: u64) -> List<Step> {
  var rng = random.new(seed)
  for _ in 0..20 {
    if drawn_run(edit rng) is some(run) { return run }
  }

  panic("no run had every kind of change")
}

// A step on the page is slow, so a run has each kind of change twice, where the page offers it.
fn drawn_run(edit rng: random.Rng) -> List<Step>? {
  var model = Model(), run = List<Step>()
  var kinds = Kind.all[..] + Kind.all
  rng.shuffle(edit kinds)
  var made = Set<Kind>()
  for kind in kinds {
    for _ in 0..50 {
      step = drawn_change(edit rng, model, kind)
      if not model.apply(step) { continue }
      run.push(step)
      if step is :change(_, change) { made.add(kind_of(change)) }
      break
    }

    for step in detours[rng.below(detours.size)] {
      if model.apply(step) { run.push(step) }
    }
  }

  if made.size == Kind.all.size { run } else { none }
}

test "the slips, the list and the copy follow a run of edits, and Undo takes it all back" {
  set_time_limit(180s)
  run = full_run(each(1, 2, 3))
  var model = Model()
  tab = open_still(saved: json.encode(puzzle_of(model)))
  for step in run {
    before = copy model
    expect model.apply(step)
    match step {
      :undo => tab.click("Undo")
      :redo => tab.click("Redo")
      :change(answer, change) => {
        make_change(tab, before, answer, change)
        agree_if_asked(tab, before.asks_about(model))
      }
    }

    expect_shown(tab, model)
    expect tab.is_disabled("Redo") == model.future.is_empty()
  }

  while model.apply(:undo) { tab.click("Undo") }
  expect_shown(tab, Model())
  expect tab.is_disabled("Undo")
}

const moves_of_2_down: List<(Answer, Change)> = [
  (:queen, :renumber(:red, 3, :down)),
  (:queen, :renumber(:red, 2, :across)),
  (:queen, :renumber(:red, 1, :down)),
  (:hive, :renumber(:red, 2, :down)),
  (:bee, :shift(true)),
]

test "however a plain number's entry is moved, each such clue is named, and a no changes nothing" {
  set_time_limit(120s)
  (answer, change) = moves_of_2_down[each(0..moves_of_2_down.size)]
  var model = Model()
  expect model.apply(:change(:hive, :type_more)) and model.apply(:change(:nectar, :type_more))
  saved = json.encode(puzzle_of(model))
  tab = open_still(saved: saved)
  make_change(tab, model, answer, change)
  expect question(tab) == "Unlinked numbers in NECTAR and HIVE won’t follow this renumbering."
  tab.press("escape")
  expect question(tab) == "" and tab.stored(:local, "puzzle") == saved
}
