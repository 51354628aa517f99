// The inked arrows, each from an answer to a clue that mentions it.
import icons { Icon }
import ./desk
import ./layout { Layout, slip_height, slip_width }
import ./pen
import ./routes { Route, route_all }

pub view Arrows(layout: Layout) {
  live arrows = desk.puzzle.arrows()
  live routes = route_all(layout, @arrows)

  <svg class="arrows" width={layout.width()} height={layout.height} aria-hidden="true">
    for route in @routes {
      // An arrow whose course has changed is inked afresh.
      <InkedArrow key={route.shaft(layout)} route={route} layout={layout}/>
    }
  </svg>
}

view InkedArrow(route: Route, layout: Layout) {
  <g
    class="arrow"
    class.blocked={not desk.steps.has(route.arrow.from)}
    class.spare={desk.puzzle.entry(route.arrow.to).is_unaided}
    class.picked={pen.picked?.0 == route.arrow}
    data-arrow="{desk.puzzle.entry(route.arrow.from).name()} to {desk.puzzle.entry(route.arrow.to).name()}"
  >
    <path
      class="reach"
      role="presentation"
      d={route.shaft(layout)}
      on.pointerdown={event.stop_propagation()}
      on.click={pen.pick(route.arrow, event)}
    />
    <path class="shaft" d={route.shaft(layout)} pathLength="100"/>
    <path class="head" d={route.head(layout)}/>
  </g>
}

// The arrow that's being drawn, and the button to cut one that has been clicked.
pub view PenWork(layout: Layout) {
  if pen.stroke is some(stroke) and stroke.tip is some(tip) {
    spot = layout.spots[stroke.from]
    <svg class="arrows wet" width={layout.width()} height={layout.height} aria-hidden="true">
      <line
        x1={spot.left() + slip_width - 4}
        y1={spot.top + slip_height - 4}
        x2={tip.x}
        y2={tip.y}
      />
      <circle cx={tip.x} cy={tip.y} r="4"/>
    </svg>
  }
  if pen.picked is some((arrow, point)) {
    <button
      class="cut small primary"
      style.left="{point.x}px"
      style.top="{point.y}px"
      on.pointerdown={event.stop_propagation()}
      on.click={pen.cut(arrow)}
    >
      <Icon name={icons.scissors}/>"Cut this arrow"
    </button>
  }
}
