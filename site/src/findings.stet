// What the map has to say about the whole puzzle. It shows while no entry is open.
import ./circles { closed_circles }
import ./clue { Id }
import ./desk
import ./loose { clues_with_loose_numbers }
import ./selection

const heaviest_shown = 3

live total = desk.puzzle.entries.size
live circles = closed_circles(desk.puzzle, desk.steps)
live with_gaps = desk.puzzle.in_order().filter(id => desk.puzzle.entry(id).has_gap())
live with_loose_numbers = clues_with_loose_numbers(desk.puzzle)

live heaviest = {
  bearing = desk.puzzle.in_order().filter(id => not desk.hanging[id].is_empty())
  var ids = bearing.sorted_by(id => -desk.hanging[id].size)
  ids.truncate(heaviest_shown)
  ids
}

pub view Findings() {
  <section class="findings stack" aria-label="Findings">
    <h2>
      if @total == 0 {
        "Nothing to solve yet."
      } else if desk.steps.size == @total {
        <span class="success">"A solver can reach every entry."</span>
      } else {
        "A solver can reach {desk.steps.size} of {@total}."
      }
    </h2>
    for circle in @circles key circle[0] {
      <p class="fault">
        <b>"A circle with no way in. "</b>
        <Names ids={circle}/>
        if circle.size == 1 {
          " needs its own answer."
        } else {
          " wait on each other. Mark one as solvable unaided, or cut an arrow."
        }
      </p>
    }
    if not @with_gaps.is_empty() {
      <p class="fault"><b>"Gaps to fill "</b>"in " <Names ids={@with_gaps}/>"."</p>
    }
    if not @with_loose_numbers.is_empty() {
      <p class="fault mild">
        <b>"Unlinked numbers "</b>
        "in "
        <Names ids={@with_loose_numbers}/>
        " won’t follow a renumbering."
      </p>
    }
    if not @heaviest.is_empty() {
      <div>
        <h3>"If one clue proves too hard"</h3>
        <ol>
          for id in @heaviest { <Weight id={id} count={desk.hanging[id].size}/> }
        </ol>
      </div>
    }
  </section>
}

view Weight(id: Id, count: Int) {
  <li>
    <Names ids={[id]}/>
    <span class="bar">
      <span style.width="{100.0 * F64(count) / F64(max(@total - 1, 1))}%"></span>
    </span>
    <small>" strands {count.with_noun("other", "others")}"</small>
  </li>
}

// Entries as a phrase, such as "A, B and C", in which each name opens its entry.
pub view Names(ids: [Id]) {
  <span>
    for i, id in ids key id {
      if i > 0 {
        if i == ids.size - 1 { " and " } else { ", " }
      }
      <button class="link name" on.click={selection.select(id)}>
        {desk.puzzle.entry(id).name()}
      </button>
    }
  </span>
}
