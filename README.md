# Crossword Cross-Reference Map

A page for setters of themed cryptics. Each entry is a paper slip, and an inked arrow runs from an
answer to every clue that mentions it. The slips arrange themselves in the order that a solver could
get through them, which shows the circles that leave no way in, and how much of the puzzle hangs on
one hard clue. The finished clue list sits alongside, ready to copy.

It's written in Stet, whose pages are experimental, and it has only been tried in Chromium.

    stet run --watch    # serves the page, and prints its address
    stet test           # needs Node 22.15 or later, and Chromium
    stet prove

## Using it

The sample has a circle of three anagrams. Click NECTAR, switch on **Can be solved unaided**, and
watch it unwind.

- **Edit** an entry by clicking its slip or its clue. The slips that hang on it turn blue.
- **Link** up to twelve places for one answer with **Add place** in the editor, where each can be
  renumbered or removed. The clue is listed at the first, as "4,16", and each later one has a line
  such as "16 See 4".
- **Mention** an entry in square brackets, as in `[5a]`, `[12]` or `[honey]`. The answer, or all the
  places in order, as in `[4,16]`, mentions the whole of a linked entry, and one of its places
  mentions that part. Any other list is a gap. Either kind needs the whole entry, by one arrow.
- **Short references** prints a mention of the whole of a linked entry as just the place where its
  answer starts: "4" for "4,16". That goes for the slips, the list and the copy, and the editor still
  shows `[4a,16d]`. The choice is saved with the puzzle, and changing it is one step to undo. It's off
  in the sample, in a blank or pasted puzzle, and in one that was saved before there was a choice.
- **A plain number** from 1 to 999 won't follow a renumbering, so the page points it out, and offers to
  link it to any place that it fits. That goes for a plural such as "3s", which keeps its "s", but not
  for M4, 3rd, 3.15, £5 or 1,000. Copy warns while any number is pointed out, and still copies.
- **Only a number** stops one number from being pointed out, as in "Team of 11". The editor then shows
  it as `[=11]`, which can be typed too, with a button to take the mark off. A digit that's typed
  against it makes another number, which isn't marked.
- **Draw an arrow** by dragging from one slip to another, or by pressing a slip's pen and then the
  other slip. The mention fills a gap in that clue, or else goes at its end.
- **Cut an arrow** by clicking it, which offers to take the mention out of the clue. The editor can
  also **spell out** the word in its place, unless the clue mentions a part of that entry.
- **Renumber** a place in the editor, where one that's taken becomes a swap of just those two parts.
  **Shift numbers** moves every number from some point on. Each asks first if it would move a place
  whose number is pointed out, and names the clues concerned.
- **Done** acts as Renumber does if the number is valid and its place is free, and never swaps. If it
  asks, Cancel leaves the editor open. Whenever leaving an entry drops a changed number or direction,
  the page says so: "MOON is still 4 across."
- **The Puzzle menu** starts afresh, reads a pasted clue list, and saves or opens a file. It asks
  before it replaces any work.
- **Keys:** Ctrl+Z and Ctrl+Shift+Z undo and redo, Delete deletes the open entry, and Escape backs out.

The browser keeps one puzzle. Undo goes back 300 steps, until the page is reloaded or another tab
changes the puzzle. A tab that has missed another's change catches up at its next edit, which it
drops with a warning.

## Where the brief is silent

- A clue that mentions nothing is reachable without being marked, since it has all that it needs.
- A gap is a need that can't be met, so its clue is unreachable unless it's marked unaided. Brackets
  that name no entry, or two, are a gap as well. A gap is copied as `_____`, with a warning.
- A bracket with no partner is only a character. If a cut leaves two of those facing each other, the
  editor shows the first as `[[]`, which is how to type a plain `[` anywhere.
- An arrow is nothing but a mention, so the map and the clues can't disagree.
- Words and numbers that printed apart stay apart when a mention is cut or spelled out. Cutting takes
  the space before the mention too, unless that's the only one between two of them.
- A place prints as "5", or as "5 across" if any entry has the place 5 down.
- A plain "5 down" is asked about when 5 down moves. If there's no 5 down, it's asked about when
  5 across does. Moving an entry onto a plain number doesn't ask.
- There's no grid, so numbers from 1 to 999 are taken on trust. Lengths come from the answer, where
  `?` is an unknown letter.
- If a clue ends with exactly the lengths that the page would print, they print once and aren't
  pointed out. Any other lengths are words, and so are these once anything is added after them.
- Pasting links each number that fits just one place, such as "5", "5s", "5a" or "5 ac". But where
  linking would drop the whole word "across" or "down" from the printed clue, it leaves that number
  unlinked, to be pointed out. Linking it in the editor takes in the word.
- A pasted line is refused if anything follows its lengths but an answer that fits them. Lengths in
  another style, such as `(8, 2 words)`, stay in the clue as words.
- A step of the map is one column, unless splitting it would make the slips over a tenth larger. That's
  judged for a map of 4 by 3, so slips keep their places when the window is resized.

### Linked entries

- Removing a place leaves a gap wherever that part was mentioned. If one place remains, mentions of it
  become mentions of the whole. Like deleting, it doesn't ask about plain numbers, which stay pointed out.
- Done moves every part whose new place is free, or is freed by another of those moves, as one step to
  undo. It then adds a free place that was typed but not added, as another. It reports any that it drops.
- A pasted clue may begin "1,5", "1, 5" or "1/5". A later number takes the direction that's written
  after it in lower case, or else its See line's, or else the heading's. With no heading, it takes the
  first place's. So "1,5 Down under" begins with a word. A direction that touches its number, as in
  "5D", may be in capitals, and a lone "a" or "d" is always a word.
- A pasted See line matches a linked clue if it's at one of its later places, names its first place,
  and has no lengths. It's optional, and makes no entry. Any other is an ordinary clue.
- A list that gives a place twice, or an entry thirteen places, is refused, naming the line.
- Within a pasted clue, all of an entry's places in order link as the whole, even "1,100". If that would
  drop the word "across" or "down", they're all left unlinked.
- A short reference keeps its direction if its number is used both ways, as in "4 across", since a bare
  "4" wouldn't say which entry is meant.
- A short reference reads the same as a mention of the first part, so that's what it becomes if the copy
  is pasted back. A saved file keeps the difference.
- Switching Short references on counts as work, so the Puzzle menu asks before it replaces even the
  sample or a blank puzzle that has it on.
- The "holds up" tag never covers a linked entry's clue.

## What the owner has settled

- `[4a] down` prints "4 down" while there's no 4 down.
- An entry with no clue is a way in.
- Typing that ends where it began is a step to undo.
- A zoomed map needn't pan to the slip that has the focus.
- In a pasted "1,5 down the hatch", "down" is the direction of 5, and not the clue's first word.

## The rules, and how they're kept

No proof says what a view draws, or that a handler passes a rule the right values, so those are only
tested. The proofs take the claims of Stet's own libraries on trust, and most say nothing about a
call that panics.

| Rule | Proved | Only tested |
|-|-|-|
| Every place belongs to exactly one entry, and has exactly one line in the list | No place belongs to two entries, or to one twice. A place is added, at the end, exactly when it's free and its entry has fewer than twelve. The places to list under each heading are the right ones, once each and in order. A See line's text is its own number, "See" and its entry's first place, which fits no other place. | Drawing a line for each of those places, and joining the lines into the copy. That a See line opens its entry, and that a refusal names the holder. |
| A mention, of the whole or of a part, follows it through any renumbering | Every mention is of an entry that exists, or of one of its several places. A move, a swap or a shift changes nothing but the numbering. A move or a swap affects only those one or two parts, and a shift treats every place alike. A shift is allowed exactly when no numbers would clash or run out. The moves that are chosen for Done take no other entry's place. | The forms that ask for them. That Done makes every free move, and doesn't swap an entry's own parts. |
| The printed number is always right | A place's text is its number, with the direction just when that's shared, and it fits no other place. A mention's text is that of its part's place, or of all its entry's places, joined by commas. With Short references on, a mention of the whole is just the text of the entry's first place, which fits no other. A clue's own numbers are its bare first number and then its later places. The pieces that are printed never have a mention against a digit or another mention. A clue's wording is the text of those pieces, in order. | Drawing those pieces on the slip and in the list. Making the copy from the wordings, which adds numbers, lengths and headings, and tidies the spaces. That typed lengths print once. |
| No number that's pointed out is left behind by a renumbering, or copied, without a warning | In a clue that isn't among those to ask about, each number that was found still fits every part that it did. A clue is among them only if it has the number of a part that moves. The clues for Copy to warn of are exactly those in which a number was found. Only one function on the page can move, swap or shift. | Finding the numbers. That this function asks, and stops at a no. Asking about a "5 down" that fits no entry. That Copy shows its warning. |
| Marking a number as only a number changes no printed text, no arrow and nothing that's reachable | Putting a mark on, or taking one off, leaves the clue the same characters, mentions and gaps, in the same order. | That the same list, arrows and steps then come of it. That just that number is no longer pointed out, and that the mark lasts through typing. |
| Switching Short references changes no arrow and nothing that's reachable, and with it off everything prints in full again | Switching changes nothing in the puzzle but that choice, so switching back gives the very same puzzle. The arrows, and the step at which each entry is reached, depend only on the entries. Adding, editing, renumbering or deleting an entry, or adding or removing a place, leaves the choice alone. | That the box shows the choice and switches it as one step to undo, that it lasts through a reload, and which puzzles start with it off. That the editor still shows the whole mention. |
| Every file that the page has saved opens as it was saved | A saved file never reads as another puzzle, and isn't refused if it has any entries. | That one with no entries is accepted, and that other files are refused. The download and the file field. |
| Puzzles that were saved before there were linked entries, or short references, open and print as they did | | All of it, from the browser's storage and from a file. |
| An entry is reachable exactly when it stands alone or everything it needs is reachable | That rule, for every puzzle. An entry that isn't marked unaided comes strictly later than each answer it needs, so a circle can't vouch for itself, and no entry comes later than it has to. The search ends, and doesn't panic. | Where the slips are laid. |
| The map exposes the circles with no way in | An entry is named exactly when a chain of mentions leads back to it through unreachable entries. It's named once, with just those that it waits on and that wait on it. | The order of the circles, and of their members. |
| The map shows how much hangs on one clue | The entries that are named are exactly those that are lost if that clue is never cracked, once each. | Picking the three heaviest. That the "holds up" tag is clear of a linked entry's clue. |
| Deleting an entry leaves a visible gap in each clue that mentioned it | Each of its mentions, of either kind, becomes a gap, and nothing else in any other entry changes. A gap's text for the copy is `_____`. | That the gap shows on the slip, in the list and in the copy. |
| Removing a place leaves a gap wherever that part was mentioned | Each mention of that part becomes a gap, and each of another part still leads to that part's place. Nothing else in any clue changes, and no other place. | What the gap is called, and that an arrow from that entry fills it first. |
| Undo restores those links | Once a change is recorded, the next Undo brings back the whole puzzle as it was. Redo takes back an Undo, and Undo a Redo. A burst of typing in one field is one step. Only the desk's `change`, `type_in`, `undo` and `redo` can save a puzzle. | That those four record and save the right puzzle. Undoing several steps in a row, up to the 300th and no further. |
| An edit makes its change and no other | Adding an entry, or setting its clue, answer or unaided mark, does just that. | That Add entry works whatever `next_id` a file has. |
| Drawing or cutting an arrow leaves the rest of the clue alone | There's an arrow for each entry that a clue mentions, and no others. Drawing fills one gap, its own first, or adds to the end. Cutting takes out only that entry's mentions and some spaces. Spelling out replaces only those mentions, spaces aside. Linking a number loses no mention, gap or mark. | The gestures, that Spell out isn't offered for a part, which spaces a cut or a spelling out leaves, the words round a linked number, and where arrows are drawn. |
| Typing in a clue doesn't disturb the rest of it | | All of it: reading what's typed, picking a suggested entry, and that a clue reads back as the editor showed it, whatever edit left it. |
| Work isn't lost | | All of it: asking before a puzzle is replaced, not saving over another tab's work, applying or reporting a changed number when an entry is left, and reading a pasted list. |

These are checked at run time, and a failure ends just that click or keystroke: a clue that's set
mentions only entries and parts that exist, whatever is edited, renumbered, deleted or cited exists, a
place that's removed isn't its entry's last, a part isn't spelled out, and a shift is one that's
allowed. A saved puzzle is refused if it has a place twice, an entry with no places or more than
twelve, or a mention of something that it lacks. A build from before linked entries can't read the
entries that this one saves. One from before short references can, but drops that choice when it saves.

model.tests is a plain model of the page, with four entries of up to three places. runs.tests compares
the rules with it on generated runs of edits, undos and redos, and page_runs.tests does that for the
page itself, on three fixed runs that each have every kind of edit that the model knows.

## The code

It's all in site/src. These files have no vars or views:

- `label`, `clue`, `puzzle`, `reach`, `waiting`, `circles` and `edits` are the rules, and
  `proofs/waiting` has the lemmas about chains of mentions.
- `notation`, `suggesting`, `loose`, `printing` and `importing` read and write clues, `puzzle_file`
  reads and writes a saved file, and `sample` is the sample.
- `layout`, `placing` and `routes` are the map's geometry.

`desk` holds the puzzle and its history, and `pen` the arrow that's being drawn. The rest are views.

The page uses Stet's look, icons, zoomable, gestures, undo, dialog, toasts, menus, tooltips, shortcuts
and combobox. It leaves these out:

- **data_table,** since the clue list is printed text in one fixed order.
- **panes,** since the map zooms and the column beside it needs only a readable width.
- **MultiSelect,** since mentions have to sit among a clue's words.
- **uploads,** since the one file is read on the spot and never sent.
