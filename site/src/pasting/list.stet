// Reads a pasted clue list, such as one that was copied with its answers. Each line is a title, a
// heading, or a head and a body, which head.stet and body.stet read.
import unicode
import ../citation { Citation }
import ../clue { Id }
import ../lengths { last_pasted_lengths }
import ../place { Direction, Place, max_places }
import ../puzzle { Puzzle }
import ./body { Body, read_body }
import ./head { Head, parse_padded, read_head }

pub data BadLine { number: Int, problem: Text }

data ClueLine { number: Int, head: Head, body: Body }

pub fn read_list(text: Str) -> Puzzle {
  (title, lines) = read_lines(text)
  var puzzle = Puzzle(title: title), unread = Map<Id, Body>()
  for line in without_see_lines(lines) {
    // A repeat that involves a later place only shows now, once See lines have given directions.
    id = puzzle.add(line.head.first, line.body.answer)
      else fail repeat(line.number, line.head.first)
    for place in line.head.later_places() {
      if not puzzle.add_place(id, place) { fail repeat(line.number, place) }
    }

    unread[id] = line.body
  }

  // A clue may mention a later one, so none is read until all the entries are there.
  for id, body in unread { puzzle.set_clue(id, body.clue(puzzle, id)) }
  puzzle
}

fn repeat(number: Int, place: Place) -> BadLine {
  BadLine { number, problem: "repeats {place.long()}" }
}

// Returns the title and the numbered lines.
fn read_lines(text: Str) -> (Text, List<ClueLine>) {
  var title = "", section: Direction? = none, found = List<ClueLine>()
  lines = text.lines().map(line => unicode.words(line).join(" "))
  for i, line in lines {
    if line.is_empty() { continue }
    is_first = section is none and title.is_empty() and found.is_empty()
    if is_first and begins_with_title(lines[i..]) {
      title = line
      continue
    }

    if read_heading(line) is some(direction) {
      section = direction
      continue
    }

    if read_head(line, section) is some((head, rest)) {
      body = read_body(rest) catch bad { fail BadLine { number: i + 1, problem: bad.problem } }
      if head.later.size >= max_places {
        fail BadLine { number: i + 1, problem: "has more than {max_places} places" }
      }

      // Two lines that begin at one place are refused here, ahead of any fault further down.
      // `read_list` would miss them if one is a See line, which makes no entry.
      if found.any(earlier => earlier.head.first == head.first) { fail repeat(i + 1, head.first) }
      found.push(ClueLine { number: i + 1, head, body })
    } else if is_first {
      title = line
    } else {
      problem = if section is none {
        "needs Across or Down above it"
      } else {
        "doesn’t begin with a clue’s number"
      }

      fail BadLine { number: i + 1, problem }
    }
  }

  (title, found)
}

// Leaves out each See line that matches a clue with several places, and gives its direction to that
// place.
fn without_see_lines(take lines: List<ClueLine>) -> List<ClueLine> {
  var matched = Set<Int>()
  for see in copy lines {
    target = see.target() else continue
    (at, later) = place_of_see_line(lines, see.head.first, target) else continue
    lines[at].head.later[later].direction = see.head.first.direction
    matched.add(see.number)
  }

  lines.filter(line => not matched.has(line.number))
}

// The place that a line such as "5 See 1" names. It's none for any other kind of line.
fn ClueLine.target(self) -> Citation? {
  if not @head.later.is_empty() or @body.has_lengths() { return none }
  wording = @body.wording.lower_ascii()
  parse_padded(try wording.trim_suffix(".").strip_prefix("see "))
}

// Which line's clue this See line is for, and which of its later numbers. If several would do, one
// that has its direction written comes first, and then one that's under the same heading.
fn place_of_see_line(lines: [ClueLine], place: Place, target: Citation) -> (Int, Int)? {
  var matches = List<(Int, Int)>()
  for at, line in lines {
    if not target.fits(line.head.first) { continue }
    for later, citation in line.head.later {
      if citation.fits(place) { matches.push((at, later)) }
    }
  }

  matches.min_by(((at, later)) => {
    head = lines[at].head
    (head.later[later].direction is none, head.otherwise != place.direction)
  })
}

// A title that's set out as in a copied list may be one such as "3D Chess" or "Down".
fn begins_with_title(lines: [Text]) -> Bool {
  lines is [first, "", third, ..]
    and read_heading(third) is not none
    and last_pasted_lengths(first) is none
}

fn read_heading(line: Str) -> Direction? {
  Direction.from_name(line.trim_suffix(":").lower_ascii())
}
