// The inked arrows, each from an answer to a clue that mentions it.
import ./desk
import ./layout { Layout }
import ./routes { Route, route_all }

pub view Arrows(layout: Layout) {
  live links = desk.puzzle.links()
  live routes = route_all(layout, @links)

  <svg class="arrows" width={layout.width()} height={layout.height} aria-hidden="true">
    for route in @routes {
      // An arrow whose course has changed is inked afresh.
      <Arrow key={route.shaft(layout)} route={route} layout={layout}/>
    }
  </svg>
}

view Arrow(route: Route, layout: Layout) {
  <g
    class="arrow"
    class.blocked={not desk.steps.has(route.link.from)}
    class.spare={desk.puzzle.entry(route.link.to).is_unaided}
  >
    <path class="shaft" d={route.shaft(layout)} pathLength="100"/>
    <path class="head" d={route.head(layout)}/>
  </g>
}
