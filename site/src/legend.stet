// The line under the map, which says how to read it and what to do next.
import ./desk
import ./pen

pub view Legend() {
  <footer class="legend row">
    <span class="key">"answer → clue that needs it"</span>
    <span class="key spare">"optional help"</span>
    <span class="key blocked">"never arrives"</span>
    <span class="end" role="status">
      if pen.stroke is some(stroke) {
        <b>"Now choose the clue that needs {desk.puzzle.entry(stroke.from).name()}."</b>
      } else {
        <span class="for-mouse">
          "Drag from slip to slip to draw an arrow. Click an arrow to cut it."
        </span>
        <span class="for-touch">
          "Tap a slip, and drag its pen to draw an arrow. Pinch to zoom."
        </span>
      }
    </span>
  </footer>
}
