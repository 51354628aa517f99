// Finds the plain numbers, such as "1, 5", that may be all the places of one entry, in order.
import ../citation { Citation }
import ../clue { Id }
import ../loose { LooseNumber }
import ../place { Place, max_places }
import ../puzzle { Entry, Puzzle }
import ../scanning { Span, WrittenNumber, written_numbers }

// `span` runs from the first of the numbers to the last, and they may mean any of `entries`.
pub data LooseList { span: Span, numbers: List<LooseNumber>, entries: List<Id> }

pub fn LooseList.covers(self, loose: LooseNumber) -> Bool {
  loose.span.piece == @span.piece and @span.start <= loose.span.start < @span.end
}

pub fn loose_lists(puzzle: Puzzle, entry: Entry) -> List<LooseList> {
  written = written_numbers(entry)
  var found = List<LooseList>(), at = 0
  while at < written.size {
    list = longest_list(puzzle, run_from(written[at..]))
    at += list?.numbers.size else 1
    found.push(list else continue)
  }

  found
}

// The first of these numbers, and those that follow it with only separators between.
fn run_from(written: [WrittenNumber]) -> [WrittenNumber] {
  var size = 1
  while size < min(written.size, max_places) and written[size].continues_list { size += 1 }
  written[..size]
}

// Digits may join within a list, as in "1,100", but not at its ends.
fn longest_list(puzzle: Puzzle, run: [WrittenNumber]) -> LooseList? {
  first = run[0]
  if run.size == 1 or first.has_digits_before { return none }
  heads = puzzle.fitting(Citation { number: first.citation.number }).filter(part => part.index == 0)
  loose = run.map(written => LooseNumber(puzzle, written))
  for last in reverse 1..run.size {
    numbers = loose[..last + 1]
    entries =
      heads.map(part => part.id).filter(id => may_all_mean(numbers, puzzle.entry(id).places))
    if entries.is_empty() or run[last].has_digits_after { continue }
    return LooseList { span: Span { ..run[last].span, start: first.span.start }, numbers, entries }
  }

  none
}

fn may_all_mean(numbers: [LooseNumber], places: [Place]) -> Bool {
  numbers.size == places.size and every i, number in numbers { number.may_mean(places[i]) }
}
