// The map: shaded ground, with the slips and their arrows on it.
import page
import extra/zoomable { Zoomable }
import ./arrows { Arrows, PenWork }
import ./desk
import ./editor { add_entry }
import ./layout { Zone, ZoneKind }
import ./legend { Legend }
import ./pen
import ./slip { Slip }

const max_scale = 1.25

pub view PuzzleMap() {
  var frame: page.Rect? = none

  // The sheet is drawn at its natural size, and then scaled as a whole to fit its frame.
  live scale = {
    room = @frame else page.Rect { x: 0.0, y: 0.0, width: 1000.0, height: 800.0 }
    min(
      min(room.width / F64(desk.layout.width()), room.height / F64(desk.layout.height)),
      max_scale,
    )
  }

  task measure { await page.watch_rect("#frame", rect => @frame = rect) }

  <main class="map">
    <div id="frame" on.pointermove={pen.follow(event)}>
      <Zoomable label="Map of cross-references" fills most={6.0}>
        <div
          id="sheet"
          style.width="{F64(desk.layout.width()) * @scale}px"
          style.height="{F64(desk.layout.height) * @scale}px"
        >
          <div
            class="natural"
            style.width="{desk.layout.width()}px"
            style.height="{desk.layout.height}px"
            style.scale="{@scale}"
          >
            for zone in desk.layout.zones { <Ground zone={zone}/> }
            <Arrows layout={desk.layout}/>
            for id in desk.puzzle.in_order() {
              <Slip
                id={id}
                entry={desk.puzzle.entry(id)}
                spot={desk.layout.spots[id]}
                weight={desk.hanging[id].size}
              />
            }
            <PenWork layout={desk.layout}/>
          </div>
        </div>
      </Zoomable>
    </div>
    if desk.puzzle.entries.is_empty() { <Invitation/> }
    <Legend/>
  </main>
}

view Invitation() {
  <div class="invitation stack">
    <h2>"A clear desk"</h2>
    <p>
      "Each entry gets a slip here. If your clues are already written, paste them in from the Puzzle menu."
    </p>
    <button on.click={add_entry()}>"Add the first entry"</button>
  </div>
}

fn heading(kind: ZoneKind) -> Text {
  match kind {
    :step(1) => "Ways in"
    :step(step) => "Step {step}"
    :stuck => "No way in"
    :without_arrows => "More ways in, with no arrows"
  }
}

view Ground(zone: Zone) {
  <div
    class="zone"
    role="presentation"
    class.stuck={zone.kind == :stuck}
    style.--step={if zone.kind is :step(step) { step } else { 1 }}
    style.left="{zone.left}px"
    style.top="{zone.top}px"
    style.width="{zone.width}px"
    style.height="{zone.height}px"
    on.click={pen.back_out()}
  >
    <h2>"{heading(zone.kind)} " <small>{zone.count.with_noun("entry", "entries")}</small></h2>
  </div>
}
