// How an entry is saved, and how one that was saved in an older form is read.
part of puzzle

Entry is Json {
  version = 2

  fn upgrade(take was: EntryV1) -> Entry {
    Entry { places: [was.label], answer: was.answer, clue: was.clue, is_unaided: was.is_unaided }
  }
}

// An entry as it was saved before it could have several places. Those files call its place a label.
data EntryV1 { label: Place, answer: Text = "", clue: List<Piece> = [], is_unaided: Bool = false }
pub EntryV1 is Json
