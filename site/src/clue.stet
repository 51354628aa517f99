// A clue holds the identity of each entry that it mentions, and never its number. That's why no
// renumbering can leave a mention out of date.
import json { Json }
import unicode

pub type Id = Int
pub type Digits = Text where it.size > 0 and it.bytes.all(c => c.is_digit())

// The part of an entry's answer that's at one of its places, counting from 0.
pub data Part { id: Id, index: Int }
Part is Json

pub type Piece =
  | words(Text)
  | mention(Id)  // A mention of the whole answer, however many places it has.
  | part(Part)  // A mention of one place of several.
  | gap(Text)  // A mention of something that isn't in the puzzle, with a reminder of what it was.
  | only_number(Digits)  // Prints as words do, but the setter has said that it means no entry.

Piece is Json

// Either kind of mention needs the whole entry.
pub fn Piece.needed(self) -> Id? {
  claim every id: Id {
    (result == id) == (self == :mention(id) or (self is :part(part) and part.id == id))
  }

  match self {
    :mention(id) => id
    :part(part) => part.id
    else => none
  }
}

pub fn mentions(clue: [Piece], id: Id) -> Bool { clue.any(piece => piece.needed() == id) }

pub fn mentions_part(clue: [Piece], id: Id) -> Bool {
  clue.any(piece => piece is :part(part) and part.id == id)
}

// All that a solver gets from a clue, whichever of its numbers are marked.
pub spec fn reading(clue: [Piece]) -> [Sign] { clue.flat_map(piece => reading_of(piece)) }

pub spec fn reading_of(piece: Piece) -> [Sign] {
  match piece {
    :words(words) => words.bytes.map(c => Sign.letter(c))
    :only_number(digits) => digits.bytes.map(c => Sign.letter(c))
    else => [:reference(piece)]
  }
}

pub spec fn besides_words(clue: [Piece]) -> [Piece] { clue.filter(piece => piece is not :words(_)) }

// Puts `replacement` wherever the clue mentions this entry.
pub fn replace_mentions(clue: [Piece], id: Id, replacement: Piece) -> List<Piece> {
  claim result.size == clue.size
  claim every i, piece in clue {
    result[i] == if piece.needed() == id { replacement } else { piece }
  }

  clue.map(piece => if piece.needed() == id { replacement } else { piece })
}

// The entries that a clue mentions, once each, in the order that it first does.
pub fn mentioned(clue: [Piece]) -> List<Id> {
  claim every id: Id { result.has(id) == mentions(clue, id) }
  claim result.all_distinct(id => id)

  var ids = List<Id>()
  for i, piece in clue {
    invariant ids.size <= i  // So that other proofs know that this returns.

    if piece.needed() is some(id) and not ids.has(id) { ids.push(id) }
  }

  ids
}

// Makes one piece of each run of words, which a cut or a new mention may have left in several.
pub fn joined(clue: [Piece]) -> List<Piece> {
  claim reading(result) == reading(clue)
  claim besides_words(result) == besides_words(clue)
  claim every piece: Piece { piece is :words(_) or result.has(piece) == clue.has(piece) }

  var pieces = List<Piece>(), run = ""
  for piece in clue {
    if piece is :words(words) {
      run.add(words)
    } else {
      if not run.is_empty() { pieces.push(:words(run)) }
      pieces.push(piece)
      run = ""
    }
  }

  if not run.is_empty() { pieces.push(:words(run)) }
  pieces
}

// Takes the mark off the number that's at this position in the clue.
pub fn unmarked(clue: [Piece], at: Int) -> List<Piece> {
  claim reading(result) == reading(clue)

  :only_number(digits) = clue[at] else panic("the mark was found in this clue")
  joined(clue[..at] + [Piece.words(digits)] + clue[at + 1..])
}

// Keeps a mention apart from any digits beside it, or 3 and then 4 would be read as 34.
pub fn spaced(clue: [Piece]) -> List<Piece> {
  claim result.filter(shows) == clue.filter(shows)
  claim every piece: Piece { piece is :words(_) or result.has(piece) == clue.has(piece) }
  claim every i in 1..result.size {
    match (result[i - 1], result[i]) {
      (:mention(_) | :part(_), :mention(_) | :part(_) | :only_number(_)) => false
      (:only_number(_), :mention(_) | :part(_)) => false
      (:mention(_) | :part(_), :words(after)) => after.size > 0 and not after[0].is_digit()
      (:words(before), :mention(_) | :part(_)) =>
        before.size > 0 and not before[before.size - 1].is_digit()
      else => true
    }
  }

  var pieces = List<Piece>()
  for piece in clue {
    if piece == :words("") { continue }
    if pieces.last() is some(last) and digits_would_touch(last, piece) { pieces.push(:words(" ")) }
    pieces.push(piece)
  }

  pieces
}

pub spec fn shows(piece: Piece) -> Bool { piece != :words("") and piece != :words(" ") }

fn digits_would_touch(first: Piece, second: Piece) -> Bool {
  has_mention = first.needed() is not none or second.needed() is not none
  has_mention and digit_edges(first).1 and digit_edges(second).0
}

// Whether a piece may start with a digit, and whether it may end with one.
pub fn digit_edges(piece: Piece) -> (Bool, Bool) {
  match piece {
    :mention(_) | :part(_) | :only_number(_) => (true, true)
    :words(words) if not words.is_empty() => (words[0].is_digit(), words[words.size - 1].is_digit())
    else => (false, false)
  }
}

// The gap that a part leaves when its place is removed.
pub fn lost_part(name: Str) -> Piece { :gap("part of {name}") }

// What a reader sees of a clue: its mentions, its gaps and the bytes of its words, but no spaces.
pub type Sign = letter(u8) | reference(Piece)

spec fn signs(clue: [Piece]) -> [Sign] { clue.flat_map(piece => signs_of(piece)) }

spec fn signs_of(piece: Piece) -> [Sign] {
  if piece is :words(words) { letters(words).map(c => Sign.letter(c)) } else { [:reference(piece)] }
}

pub spec fn letters(words: [u8]) -> [u8] { words.filter(c => not c.is_space()) }

// Puts a word wherever the clue mentions this entry, with the spaces that the mention printed with.
pub fn spelled_out(clue: [Piece], id: Id, word: Str) -> List<Piece> {
  // Nothing says which of the answer's letters a part has.
  require not mentions_part(clue, id)

  // Spaces aside, nothing else changes.
  claim signs(result) == clue.flat_map(piece => spelled_signs(piece, id, word))

  pieces = spaced(clue)
  spelled = replace_mentions(pieces, id, :words(word))
  proof flat_map_same(spelled, it => signs_of(it), pieces, it => spelled_signs(it, id, word))
  proof filter_flat_map(pieces, shows, it => spelled_signs(it, id, word))
  proof filter_flat_map(clue, shows, it => spelled_signs(it, id, word))
  spelled
}

spec fn spelled_signs(piece: Piece, id: Id, word: Str) -> [Sign] {
  if piece.needed() == id { letters(word).map(c => Sign.letter(c)) } else { signs_of(piece) }
}

// Takes out every mention of an entry, along with the space that set it off.
pub fn without_mentions(clue: [Piece], id: Id) -> List<Piece> {
  claim every other: Id {
    mentions(result, other) == (other != id and mentions(clue, other))
  }

  // Only spaces go with them. Every word, gap and other mention is still there, in the same order.
  claim signs(result) == signs(clue.filter(piece => piece.needed() != id))

  // Losing a gap would make a stuck clue look reachable.
  claim every reminder: Text { result.has(:gap(reminder)) == clue.has(:gap(reminder)) }

  pieces = spaced(clue)
  proof spaces_are_not_signs(clue, id)
  proof spaces_are_not_signs(pieces, id)

  var kept = List<Piece>()
  for i, piece in pieces {
    invariant signs(kept) == signs(pieces[..i].filter(it => it.needed() != id))
    invariant every other: Piece {
      other is :words(_) or kept.has(other) == (other.needed() != id and pieces[..i].has(other))
    }

    if piece is :words(words) {
      start = if kept.is_empty() { words.trim_start() } else { words }
      left = if closes_up(pieces[i + 1..], id) { start.trim_end() } else { start }
      proof trimming_keeps_letters(words)
      proof trimming_keeps_letters(start)
      prove signs_of(:words(left)) == signs_of(piece)
      if not left.is_empty() { kept.push(:words(left)) }
    } else if piece.needed() != id {
      kept.push(piece)
    }
  }

  kept
}

// Whether the space before `rest` goes when this entry is cut. It stays if a word would run on.
fn closes_up(rest: [Piece], id: Id) -> Bool {
  if rest.is_empty() or rest[0].needed() != id { return false }
  for piece in rest {
    if piece.needed() == id { continue }
    :words(words) = piece else return false
    for c in words.chars {
      if c.is_space() { return true }
      if unicode.is_word_char(c) { return false }
    }
  }

  true
}

proof fn trimming_keeps_letters(words: Str) {
  claim letters(words.trim_start()) == letters(words)
  claim letters(words.trim_end()) == letters(words)

  start = words.size - words.trim_start().size
  filter_none(words.bytes[..start], c => not c.is_space())
}

proof fn spaces_are_not_signs(clue: [Piece], id: Id) {
  claim signs(clue.filter(shows).filter(it => it.needed() != id))
    == signs(clue.filter(it => it.needed() != id))

  if not clue.is_empty() { spaces_are_not_signs(clue[..clue.size - 1], id) }
}
