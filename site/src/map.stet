// The map: shaded ground, with the slips and their arrows on it.
import page
import extra/zoomable { Zoomable }
import ./arrows { Arrows }
import ./desk
import ./layout { Zone, ZoneKind, arrange }
import ./slip { Slip }

const max_scale = 1.25

live layout = arrange(desk.puzzle, desk.steps)

pub view PuzzleMap() {
  var frame: page.Rect? = none

  // The sheet is drawn at its natural size, and then scaled as a whole to fit its frame.
  live scale = {
    room = @frame else page.Rect { x: 0.0, y: 0.0, width: 1000.0, height: 800.0 }
    min(min(room.width / F64(@layout.width()), room.height / F64(@layout.height)), max_scale)
  }

  task measure { await page.watch_rect("#frame", rect => @frame = rect) }

  <main class="map">
    <div id="frame">
      <Zoomable label="Map of cross-references" fills most={6.0}>
        <div
          id="sheet"
          style.width="{F64(@layout.width()) * @scale}px"
          style.height="{F64(@layout.height) * @scale}px"
        >
          <div
            class="natural"
            style.width="{@layout.width()}px"
            style.height="{@layout.height}px"
            style.scale="{@scale}"
          >
            for zone in @layout.zones { <Ground zone={zone}/> }
            <Arrows layout={@layout}/>
            for id in desk.puzzle.in_order() {
              <Slip id={id} entry={desk.puzzle.entry(id)} spot={@layout.spots[id]}/>
            }
          </div>
        </div>
      </Zoomable>
    </div>
  </main>
}

fn heading(kind: ZoneKind) -> Text {
  match kind {
    :step(1) => "Ways in"
    :step(step) => "Step {step}"
    :stuck => "No way in"
    :unlinked => "On their own"
  }
}

view Ground(zone: Zone) {
  <div
    class="zone"
    class.stuck={zone.kind == :stuck}
    style.--step={if zone.kind is :step(step) { step } else { 1 }}
    style.left="{zone.left}px"
    style.top="{zone.top}px"
    style.width="{zone.width}px"
    style.height="{zone.height}px"
  >
    <h2>"{heading(zone.kind)} " <small>{zone.count.with_noun("entry", "entries")}</small></h2>
  </div>
}
