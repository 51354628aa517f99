// A button on a slip that can also be dragged, to draw an arrow from that slip.
import extra/gestures
import ./clue { Id }
import ./pen

// A finger pans the map instead, unless the grip `takes_fingers`.
pub view Grip(from: Id, takes_fingers: Bool = false, on.tap, children: view(), ...button) {
  var pointers = gestures.Pointers.new()
  var was_dragged = false

  fn press(event: PointerEvent) {
    @was_dragged = false
    if event.button != 0 or (event.touch and not takes_fingers) { return }
    event.stop_propagation()
    @pointers.press(event)
  }

  fn move(event: PointerEvent) {
    if @pointers.move(event) is none { return }
    if not @was_dragged { pen.start(from) }
    @was_dragged = true
    pen.follow(event)
  }

  fn lift(event: PointerEvent) {
    @pointers.lift(event)
    if @was_dragged { pen.finish(pen.target) }
  }

  fn cancel(event: PointerEvent) {
    @pointers.cancel(event)
    if @was_dragged { pen.put_down() }
  }

  // The browser sends a click at the end of a drag too. One from the keyboard has a count of 0.
  <button
    on.pointerdown={press(event)}
    on.pointermove={move(event)}
    on.pointerup={lift(event)}
    on.pointercancel={cancel(event)}
    on.click={if not @was_dragged or event.click_count == 0 { on.tap() }}
    ...
  >
    children()
  </button>
}
