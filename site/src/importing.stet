// Reads a pasted clue list, such as one that was copied with its answers.
import unicode
import ./citation { Citation, begins_with_separator, parse_direction }
import ./clue { Id, Part, Piece, joined }
import ./lengths { PastedLengths, has_typed_lengths, last_pasted_lengths, lengths_of }
import ./loose { LooseNumber, linked, loose_numbers }
import ./loose_lists { LooseList, loose_lists }
import ./notation { read_answer, read_clue }
import ./place { Direction, Place, max_places }
import ./printing { printed_gap }
import ./puzzle { Entry, Puzzle }
import ./scanning { Span }

pub data BadLine { number: Int, problem: Text }

// The numbers that begin a line. A later one that has no direction of its own or of its See line's
// takes `otherwise`.
data Head { first: Place, later: List<Citation> = [], otherwise: Direction }

data ClueLine { number: Int, head: Head, body: Body }

pub fn import_list(text: Str) -> Puzzle {
  (title, lines) = read_lines(text)
  var puzzle = Puzzle(title: title), unread = Map<Id, Body>()
  for line in without_see_lines(lines) {
    id = puzzle.add(line.head.first, line.body.answer())
      else fail repeat(line.number, line.head.first)
    for citation in line.head.later {
      place = Place {
        number: citation.number,
        direction: citation.direction else line.head.otherwise,
      }

      if not puzzle.add_place(id, place) { fail repeat(line.number, place) }
    }

    unread[id] = line.body
  }

  // A clue may mention a later one, so none is read until all the entries are there.
  for id, body in unread { puzzle.set_clue(id, body.clue(puzzle, id)) }
  puzzle
}

fn repeat(number: Int, place: Place) -> BadLine {
  BadLine { number, problem: "repeats {place.long()}" }
}

// Returns the title and the numbered lines.
fn read_lines(text: Str) -> (Text, List<ClueLine>) {
  var title = "", section: Direction? = none, found = List<ClueLine>()
  lines = text.lines().map(line => unicode.words(line).join(" "))
  for i, line in lines {
    if line.is_empty() { continue }
    is_first = section is none and title.is_empty() and found.is_empty()
    if is_first and begins_with_title(lines[i..]) {
      title = line
      continue
    }

    if read_heading(line) is some(direction) {
      section = direction
      continue
    }

    if read_head(line, section) is some((head, rest)) {
      body = Body(rest)
      if body.problem() is some(problem) { fail BadLine { number: i + 1, problem } }
      if head.later.size >= max_places {
        fail BadLine { number: i + 1, problem: "has more than {max_places} places" }
      }

      if found.any(earlier => earlier.head.first == head.first) { fail repeat(i + 1, head.first) }
      found.push(ClueLine { number: i + 1, head, body })
    } else if is_first {
      title = line
    } else {
      problem = if section is none {
        "needs Across or Down above it"
      } else {
        "doesn’t begin with a clue’s number"
      }

      fail BadLine { number: i + 1, problem }
    }
  }

  (title, found)
}

// Leaves out each See line that matches a clue with several places, and gives its direction to that
// place.
fn without_see_lines(take lines: List<ClueLine>) -> List<ClueLine> {
  var matched = Set<Int>()
  for see in copy lines {
    target = see.target() else continue
    (at, later) = place_of_see_line(lines, see.head.first, target) else continue
    lines[at].head.later[later].direction = see.head.first.direction
    matched.add(see.number)
  }

  lines.filter(line => not matched.has(line.number))
}

// The place that a line such as "5 See 1" names. It's none for any other kind of line.
fn ClueLine.target(self) -> Citation? {
  if not @head.later.is_empty() or @body.lengths is not none { return none }
  wording = @body.wording.lower_ascii()
  parse_padded(try wording.trim_suffix(".").strip_prefix("see "))
}

// Outside its clues, a list may number its places 01, 02 and so on.
fn parse_padded(text: Str) -> Citation? {
  Citation.parse(unicode.split_prefix_where(text, c => c == '0').1)
}

// Which line's clue this See line is for, and which of its later numbers. If several would do, one
// that has its direction written comes first, and then one that's under the same heading.
fn place_of_see_line(lines: [ClueLine], place: Place, target: Citation) -> (Int, Int)? {
  var matches = List<(Int, Int)>()
  for at, line in lines {
    if not target.fits(line.head.first) { continue }
    for later, citation in line.head.later {
      if citation.fits(place) { matches.push((at, later)) }
    }
  }

  matches.min_by(((at, later)) => {
    head = lines[at].head
    (head.later[later].direction is none, head.otherwise != place.direction)
  })
}

// A title that's set out as in a copied list may be one such as "3D Chess" or "Down".
fn begins_with_title(lines: [Text]) -> Bool {
  lines is [first, "", third, ..]
    and read_heading(third) is not none
    and last_pasted_lengths(first) is none
}

fn read_heading(line: Str) -> Direction? {
  Direction.from_name(line.trim_suffix(":").lower_ascii())
}

// Reads "1", "1a.", "1,5", "1, 5 down", "1/5dn" and the like, and returns the rest of the line too.
fn read_head(line: Str, section: Direction?) -> (Head, Str)? {
  (opening, after_opening) = try read_number(line)
  first = Place { number: opening.number, direction: opening.direction else try section }
  var head = Head { first, otherwise: section else first.direction }, rest = after_opening
  while begins_with_separator(rest) {
    (citation, after) = try read_later_number(rest[1..].trim_start())
    head.later.push(citation)
    rest = after
  }

  if ends_head(rest) { (head, rest.trim_prefix(".").trim_start()) } else { none }
}

fn read_number(text: Str) -> (Citation, Str)? {
  (word, rest) = split_word(text)
  (try parse_padded(word), rest)
}

// A word that's set off from the number is the clue's first, unless it's a direction in lower case.
fn read_later_number(text: Str) -> (Citation, Str)? {
  (citation, after) = try read_number(text)
  (word, rest) = split_word(after.trim_prefix(" "))
  goes_on = begins_with_separator(rest) and read_number(rest[1..].trim_start()) is not none
  if citation.direction is not none or not (goes_on or ends_head(rest)) { return (citation, after) }
  direction = parse_direction(word) else return (citation, after)
  (Citation { ..citation, direction }, rest)
}

fn split_word(text: Str) -> (Str, Str) {
  unicode.split_prefix_where(text, c => not (c is ' ' | ',' | '/' | '.'))
}

fn ends_head(rest: Str) -> Bool { rest.trim_prefix(".").bytes is [] | [' ', ..] }

// What a line has after its numbers.
data Body { wording: Text, lengths: PastedLengths? }

fn Body.new(text: Str) -> Body {
  lengths = last_pasted_lengths(text)
  Body { wording: lengths?.before else text, lengths }
}

// Why the line is refused. An answer that can't be told from the clue would be copied with it.
fn Body.problem(self) -> Text? {
  lengths = try @lengths
  ending = lengths.after.trim()
  match lengths.style {
    :ordinary(unknown) if lengths_of(@answer()) == lengths_of(unknown) => none
    :ordinary(_) => "ends with “{ending}”, which isn’t an answer that fits {lengths.text}"
    :other if ending.is_empty() => lengths.earlier_ordinary()
      .map(earlier => "has {lengths.text} after its lengths, {earlier.text}")
    :other => "has “{ending}” after {lengths.text}, which can’t be read as its lengths"
  }
}

// This is "?????" if only the length is given.
fn Body.answer(self) -> Text {
  lengths = @lengths else return ""
  :ordinary(unknown) = lengths.style else return ""
  if lengths.after.is_blank() { unknown } else { read_answer(lengths.after) }
}

// Lengths in another style stay in the clue as words.
fn Body.clue(self, puzzle: Puzzle, id: Id) -> List<Piece> {
  if @lengths?.style is not some(:ordinary(_)) {
    return joined(read_wording(puzzle, id, @wording) + [Piece.words(@lengths?.text else "")])
  }

  // A clue that itself ends as its lengths do needs them after it, or that ending would pass for
  // them.
  entry = Entry { ..puzzle.entry(id), clue: read_wording(puzzle, id, @wording.trim()) }
  if not has_typed_lengths(entry) { return entry.clue }
  joined(entry.clue + [Piece.words(" {lengths_of(entry.answer)}")])
}

// Reads a clue, and links each list of places in it that it safely can, and then each other number.
fn read_wording(puzzle: Puzzle, id: Id, wording: Str) -> List<Piece> {
  var clue = List<Piece>()
  for i, between_gaps in wording.split_text(printed_gap).list() {
    if i > 0 { clue.push(:gap("")) }
    clue.append(read_clue(puzzle, between_gaps, is_pasted: true))
  }

  // The lengths are already off, so it has no answer for any other number to match.
  var entry = Entry { places: puzzle.entry(id).places, clue }
  while next_link(puzzle, entry) is some((span, mention)) {
    entry.clue = linked(entry.clue, span, mention)
  }

  entry.clue
}

fn next_link(puzzle: Puzzle, entry: Entry) -> (Span, Piece)? {
  lists = loose_lists(puzzle, entry)
  for list in lists {
    if list.entries is [id] and is_safe_to_link_whole(puzzle, list, id) {
      return (list.span, :mention(id))
    }
  }

  for loose in loose_numbers(puzzle, entry) {
    [part] = loose.fits else continue
    if is_safe_to_link(puzzle, loose, part) and not lists.any(list => list.covers(loose)) {
      return (loose.span, puzzle.mention_of(part))
    }
  }

  none
}

fn is_safe_to_link_whole(puzzle: Puzzle, list: LooseList, id: Id) -> Bool {
  every index, loose in list.numbers { is_safe_to_link(puzzle, loose, Part { id, index }) }
}

// Whether it fits this part, and any whole "across" or "down" in it would still be printed.
fn is_safe_to_link(puzzle: Puzzle, loose: LooseNumber, part: Part) -> Bool {
  has_word = Direction.all.any(direction => loose.text.lower_ascii().contains(direction.name))
  loose.fits.has(part) and (not has_word or puzzle.cite(part).direction is not none)
}
