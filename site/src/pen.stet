// Drawing and cutting arrows. An arrow is nothing but a mention, so each of these rewrites a clue.
import page
import unicode
import widgets/toasts
import ./clue { Id, spelled_out, without_mentions }
import ./desk
import ./drawing { with_arrow }
import ./puzzle { Arrow }
import ./routes { Point }
import ./selection

// An arrow that has been started. It has no tip until the pointer moves.
pub data Stroke { from: Id, tip: Point? = none }

var started: Stroke? = none

pub live stroke = if @started is some(started) and desk.puzzle.entries.has(started.from) {
  @started
} else {
  none
}

pub live target = if @stroke?.tip is some(tip) { desk.layout.slip_at(tip.x, tip.y) } else { none }

// The arrow that has been clicked, and where.
pub var picked: (Arrow, Point)? = none

task put_down_when_the_puzzle_changes {
  restart on desk.puzzle

  put_down()
}

pub fn put_down() {
  @started = none
  @picked = none
}

// Puts the pen down, or if it isn't in use, closes the open entry.
pub fn back_out() {
  if @stroke is none and @picked is none { selection.select(none) }
  put_down()
}

pub fn start(from: Id) {
  put_down()
  @started = Stroke { from }
}

pub fn follow(event: PointerEvent) {
  from = @stroke?.from else return
  @started = Stroke { from, tip: on_sheet(event) }
}

pub fn finish(to: Id?) {
  from = @stroke?.from else return
  put_down()
  if to is some(other) and other != from { draw(Arrow { from, to: other }) }
}

pub fn pick(arrow: Arrow, event: PointerEvent) {
  put_down()
  @picked = (arrow, on_sheet(event) else return)
}

fn on_sheet(event: PointerEvent) -> Point? {
  sheet = try page.rect("#sheet")
  scale = F64(desk.layout.width()) / sheet.width
  x = try ((event.client_x - sheet.x) * scale).round().to_int()
  y = try ((event.client_y - sheet.y) * scale).round().to_int()
  Point { x, y }
}

fn draw(arrow: Arrow) {
  (clue, answer) = names(arrow)
  is_new = not desk.puzzle.needs(arrow.to).has(arrow.from)
  selection.select(arrow.to)
  if not is_new { return toasts.show("{clue} already needs {answer}.") }
  desk.change(it => it.set_clue(arrow.to, with_arrow(it.entry(arrow.to), arrow.from, answer)))
  desk.offer_undo("{clue} now needs {answer}, and mentions it.")
}

pub fn cut(arrow: Arrow) {
  (clue, answer) = names(arrow)
  desk.change(it => it.set_clue(arrow.to, without_mentions(it.entry(arrow.to).clue, arrow.from)))
  selection.select(arrow.to)
  desk.offer_undo("{clue} no longer mentions {answer}.")
}

// Cuts an arrow but keeps the clue's sense, by putting the word itself in place of the number.
pub fn spell_out(arrow: Arrow) {
  (clue, answer) = names(arrow)
  word = unicode.lower(answer)
  desk.change(it => it.set_clue(arrow.to, spelled_out(it.entry(arrow.to).clue, arrow.from, word)))
  desk.offer_undo("{clue} now spells out “{word}”.")
}

fn names(arrow: Arrow) -> (Text, Text) {
  (desk.puzzle.entry(arrow.to).places[0].long(), desk.puzzle.entry(arrow.from).name())
}
