# Crossword Cross-Reference Map

A page for setters of themed cryptics. Each entry is a paper slip, and an inked arrow runs from an
answer to every clue that mentions it. The slips arrange themselves in the order that a solver could
get through them, which shows the circles that leave no way in, and how much of the puzzle hangs on
one hard clue. The finished clue list sits alongside, ready to copy.

It's written in Stet, whose pages are experimental, and it has only been tried in Chromium.

    stet run --watch    # serves the page, and prints its address
    stet test           # needs Node 22.15 or later, and Chromium
    stet prove

## Using it

The sample has a circle of three anagrams. Click NECTAR, switch on **Can be solved unaided**, and
watch it unwind.

- **Edit** an entry by clicking its slip or its clue. The slips that hang on it turn blue.
- **Link** up to twelve places for one answer with **Add place** in the editor, where each can be
  renumbered or removed. The clue is listed at the first, as "4,16", and each later one has a line
  such as "16 See 4".
- **Mention** an entry in square brackets, as in `[5a]`, `[12]` or `[honey]`. The answer, or all the
  places in order, as in `[4,16]`, mentions the whole of a linked entry, and one of its places
  mentions that part. Any other list is a gap. Either kind needs the whole entry, by one arrow.
- **Short references** prints a mention of the whole of a linked entry as just the place where its
  answer starts: "4" for "4,16". That goes for the slips, the list and the copy, and the editor still
  shows `[4a,16d]`. The choice is saved with the puzzle, and changing it is one step to undo. It's off
  in the sample, in a blank or pasted puzzle, and in one that was saved before there was a choice.
- **A plain number** from 1 to 999 won't follow a renumbering, so the page points it out, and offers to
  link it to any place that it fits. That goes for a plural such as "3s", which keeps its "s", but not
  for 007, M4, 3rd, 3.15, £5 or 1,000. Copy warns while any number is pointed out, and still copies.
- **Only a number** stops one number from being pointed out, as in "Team of 11". The editor then shows
  it as `[=11]`, which can be typed too, with a button to take the mark off. A digit that's typed
  against it makes another number, which isn't marked.
- **Draw an arrow** by dragging from one slip to another, or by pressing a slip's pen and then the
  other slip. The mention fills a gap in that clue, or else goes at its end, before any lengths that
  the page would print itself: "Search (4)" becomes "Search 3 (4)".
- **Cut an arrow** by clicking it, which offers to take the mention out of the clue. The editor can
  also **spell out** the word in its place, unless the clue mentions a part of that entry.
- **Renumber** a place in the editor, where one that's taken becomes a swap of just those two parts.
  **Shift numbers** moves every number from some point on. Each asks first if it would move a place
  whose number is pointed out, and names the clues concerned.
- **Done** acts as Renumber does if the number is valid and its place is free, and never swaps. If it
  asks, Cancel leaves the editor open. Whenever leaving an entry drops a changed number or direction,
  the page says so: "MOON is still 4 across."
- **The Puzzle menu** starts afresh, reads a pasted clue list, and saves or opens a file. It asks
  before it replaces any work.
- **Keys:** Ctrl+Z and Ctrl+Shift+Z (or Ctrl+Y) do just what Undo and Redo do, even in a field. In a
  dialog they change nothing behind it. Undo in the browser's own menus does nothing to a title, an
  answer or a clue. Delete deletes the open entry, and Escape backs out.

The browser keeps one puzzle. Undo goes back 300 steps, until the page is reloaded or another tab
changes the puzzle. A tab that has missed another's change catches up at its next edit, which it
drops with a warning.

## Where the brief is silent

- A clue that mentions nothing is reachable without being marked, since it has all that it needs.
- A gap is a need that can't be met, so its clue is unreachable unless it's marked unaided. Brackets
  that name no entry, or two, are a gap as well. A gap is copied as `_____`, with a warning.
- Pasted square brackets that would make a gap, as in "[sic]", stay as words. Those that name an entry
  or mark a number are read as typed ones are. A pasted `_____` is a gap.
- Within a clue, a number that begins with 0 is only words, so a typed `[007]` means the answer 007, or
  else is a gap. A pasted "(007)" counts as lengths in another style.
- A bracket with no partner is only a character. If a cut leaves two of those facing each other, the
  editor shows the first as `[[]`, which is how to type a plain `[` anywhere.
- An arrow is nothing but a mention, so the map and the clues can't disagree.
- Words and numbers that printed apart stay apart when a mention is cut or spelled out. Cutting takes
  the space before the mention too, unless that's the only one between two of them.
- A place prints as "5", or as "5 across" if any entry has the place 5 down.
- A lone "s" against a mention that ends with "across" prints as "5 acrosses", and a capital as
  "5 acrossES". The editor still shows `[5a]s`. A plain or pasted "5 acrosses" or "5 downs" is treated as
  "5 across" or "5 down" is, and keeps its "s" when it's linked.
- A plain "5 down" is asked about when 5 down moves. If there's no 5 down, it's asked about when
  5 across does. Moving an entry onto a plain number doesn't ask.
- There's no grid, so numbers from 1 to 999 are taken on trust. Lengths come from the answer, where
  `?` is an unknown letter. An en dash counts as a hyphen, in an answer and in pasted lengths.
- If a clue ends with exactly the lengths that the page would print, they print once and aren't
  pointed out. Any other lengths are words, and so are these once anything is added after them.
- Pasting links each number that fits just one place, such as "5", "5s", "5a" or "5 ac". But where
  linking would drop the whole word "across" or "down" from the printed clue, it leaves that number
  unlinked, to be pointed out. Linking it in the editor takes in the word.
- A pasted line's lengths are its last parentheses that begin with a number from 1 to 50. It's refused
  if anything follows them but an answer that fits. Lengths in another style, such as `(8, 2 words)`,
  stay in the clue as words, and the line is refused if anything follows them, or if ordinary lengths
  come earlier. In "Like its neighbour (4) (4)", the first 4 is linked or pointed out like any number.
- A step of the map is one column, unless splitting it would make the slips over a tenth larger. That's
  judged for a map of 4 by 3, so slips keep their places when the window is resized.

### Linked entries

- Removing a place leaves a gap wherever that part was mentioned. If one place remains, mentions of it
  become mentions of the whole. Like deleting, it doesn't ask about plain numbers, which stay pointed out.
- Done moves every part whose new place is free, or is freed by another of those moves, as one step to
  undo. It then adds a free place that was typed but not added, as another. It reports any that it drops.
- A pasted clue may begin "1,5", "1, 5" or "1/5". A later number takes the direction that's written
  after it in lower case, or else its See line's, or else the heading's. With no heading, it takes the
  first place's. So "1,5 Down under" begins with a word. A direction that touches its number, as in
  "5D", may be in capitals, and a lone "a" or "d" is always a word.
- A pasted See line matches a linked clue if it's at one of its later places, names its first place,
  and has no lengths. It's optional, and makes no entry. Any other is an ordinary clue.
- A list that gives a place twice, or an entry thirteen places, is refused, naming the line.
- Within a pasted clue, all of an entry's places in order link as the whole, even "1,100". If that would
  drop the word "across" or "down", they're all left unlinked.
- The "holds up" tag never covers a linked entry's clue.

## What the owner has settled

- `[4a] down` prints "4 down" while there's no 4 down.
- An entry with no clue is a way in.
- Typing that ends where it began is a step to undo.
- A zoomed map needn't pan to the slip that has the focus.
- In a pasted "1,5 down the hatch", "down" is the direction of 5, and not the clue's first word.
- A short reference keeps its direction if its number is used both ways, as in "4 across", since a bare
  "4" wouldn't say which entry is meant.
- A short reference reads the same as a mention of the first part, so that's what it becomes if the copy
  is pasted back. A saved file keeps the difference.
- Switching Short references on counts as work, so the Puzzle menu asks before it replaces even the
  sample or a blank puzzle that has it on.

## Limits

The reviews in REVIEWS.md raised these, and the owner has left them as they are.

- **Pasting**
  - A line whose lengths aren't recognized, as in "(two words) BLUE MOON", keeps its answer as words, so
    a copy without answers shows it.
  - Two clues on one line are read as one clue.
  - A note after the lengths is taken for the answer if it fits them, as in "(4) (abbr.)".
  - "1 & 5" and "1 across, 5 down" aren't read as the head of a linked clue.
  - A first line such as "1 First clue (5)", with no heading above it, becomes the title.
  - "3D film" is linked to 3 down if there is one, and can print as "3 film". "8½" and "5°C" count as the
    numbers 8 and 5.
- **Editing**
  - A question mark in an answer always counts as a letter, so WHAT'S UP DOC? is (5,2,4).
  - The editor offers to link a plain "4,16" one part at a time, and not as the whole entry.
  - A shift, or removing a place, can drop a number that was typed but not applied, without saying so.
  - Delete deletes the open entry even while an arrow is picked or the Puzzle menu is open.
  - Copy doesn't warn of an entry with no clue.
- **Touch,** which has only been tried as Chromium emulates it
  - A pinch doesn't zoom if it starts on an arrow or a pen.
  - A pen that isn't showing still takes a finger, so a swipe from a slip's corner can draw an arrow.
- **Size:** with 140 entries a keystroke takes up to 0.3 s, and with a single chain of 300 about 3 s.

## The rules, and how they're kept

The proofs are about the puzzle that the page holds. Three things are only tested, for every rule:

- **The screen:** what's drawn, and that each button, key and drag asks for the right change.
- **Reading clues:** which entry a typed or pasted number or answer is taken to mean. Typing in a clue
  reads all of its mentions afresh.
- **Putting the copy together:** joining the proved numbers and wordings with lengths, answers and
  headings, and tidying the spaces.

The proofs take Stet's own libraries on trust, and most don't rule out an error that stops an edit.

| Rule | Proved | Also only tested |
|-|-|-|
| Every place belongs to exactly one entry, and has exactly one line in the list | No place is used twice. A place can be added exactly when it's free and its entry has fewer than twelve. Each heading gets its own places, once each and in order. A See line names its entry's first place, and can't be taken for another. | |
| A mention, of the whole or of a part, follows it through any renumbering | Every mention is of an entry or a part that exists. Renumbering changes only numbers and directions: a move or a swap changes just those one or two places, and a shift moves every number from its starting point by the same amount. A shift is allowed exactly when no numbers would clash or run out. Done never takes another entry's place. | That Done makes every move that's free, and doesn't swap an entry's own parts. |
| The printed number is always right | A mention prints its part's place, or all of its entry's places, or with Short references just the first. A place has its direction exactly when its number is used both ways, so it fits no other. A clue's line begins with all of its places. A mention never touches a digit or another mention. A plural's "e" is added only between a mention's "across" and an "s". This doesn't cover the words beside a mention: `[3d] across` can print as "3 across". | That typed lengths print once. That a lone "s" does get its "e", and no other does. |
| No number that's pointed out is left behind by a renumbering, or copied, without a warning | The clues to ask about include every one with a pointed-out number that fits a place that moves, and none without the number of such a place. The clues for Copy to warn of are exactly those with a pointed-out number. Every move, swap and shift goes through the code that asks. | Finding the numbers. That the page does ask, and stops at a no. Asking about a "5 down" when there's no 5 down. |
| Marking a number as only a number changes no printed text, no arrow and nothing that's reachable | Putting a mark on, or taking one off, leaves the clue with the same characters, mentions and gaps, in the same order. | That the list, arrows and steps then stay the same. That only that number stops being pointed out. |
| Switching Short references changes no arrow and nothing that's reachable, and with it off everything prints in full again | Switching changes no arrow and no entry's step, and switching back gives the very same puzzle. Edits to entries and their places leave the choice alone. | That it's one step to undo, that it lasts through a reload, and which puzzles start with it off. |
| Every file that the page has saved opens as it was saved | A file that this version saves never opens as a different puzzle, and isn't refused if it has any entries. | That one with no entries opens, and that other files are refused. That older puzzles open and print as they did, from a file or from the browser's storage. |
| An entry is reachable exactly when it stands alone or everything it needs is reachable | That rule, for every puzzle. An entry that isn't marked unaided comes at a later step than each answer it needs, so a circle can't vouch for itself. No entry comes later than it has to. Working this out always finishes. | |
| The map exposes the circles with no way in | An entry is named in a circle exactly when a chain of mentions leads back to it through unreachable entries. It's in just one circle, with exactly the entries that it waits on and that wait on it. | The order of the circles, and of their members. |
| The map shows how much hangs on one clue | The entries that hang on a clue are exactly the others that a solver loses if she never cracks it. Each is counted once. | Picking the three heaviest clues. |
| Deleting an entry leaves a visible gap in each clue that mentioned it | Each mention of it, whole or part, becomes a gap, and nothing else in any other entry changes. A gap is copied as `_____`. | |
| Removing a place leaves a gap wherever that part was mentioned | Each mention of that part becomes a gap, and a mention of another part still leads to the same place. Nothing else in any clue changes, and no other place does. | What the gap is called, and that an arrow from that entry fills it first. |
| Undo restores those links | Once a change is in the history, the next Undo brings back the whole puzzle as it was. Undo and Redo take each other back. A burst of typing in one field is one step. Only the code that keeps the history can save the puzzle in the browser. | That it puts each change in the history, and saves the right puzzle. Undoing several steps in a row, up to 300. That the keys do what the buttons do wherever the focus is, and nothing behind a dialog. |
| An edit makes its change and no other | Adding an entry, or setting its clue, answer or unaided mark, does just that. | That Add entry works in a file whose ids were edited by hand. |
| Drawing or cutting an arrow leaves the rest of the clue alone | There's an arrow for each entry that a clue mentions, and no others. Drawing fills one gap, preferring one with that entry's name, or else adds to the end, before whatever was found to be typed lengths. Spaces aside, cutting removes only that entry's mentions, and spelling out replaces only those. Linking a plain number loses no mention, gap or mark. | Finding those lengths. Which spaces are left, and the words round a linked number. |
| A pasted line is refused, or keeps all of its clue's words and numbers, and an answer after its lengths stays out of the clue | Nothing. | All of it, on generated lines. See the limits above. |
| Typing in a clue doesn't disturb the rest of it | Nothing. | All of it, including picking a suggested entry. |
| Work isn't lost | Nothing. | All of it: asking before a puzzle is replaced, not saving over another tab's work, applying or reporting a changed number when an entry is left, and reading a pasted list. |

An edit is also checked as it's made, and one that fails ends just that click or keystroke. It can't
name or mention an entry or a part that doesn't exist, remove an entry's last place, spell out a part,
or make a shift that isn't allowed.

A saved puzzle is refused if it has a place twice, an entry with no places or more than twelve, or a
mention of something that it lacks. A build from before linked entries can't read the entries that
this one saves. One from before short references can, but drops that choice when it saves.

model.tests is a plain model of the page, with four entries of up to three places. runs.tests compares
the rules with it on generated runs of edits, undos and redos, and page_runs.tests does that for the
page itself, on three fixed runs that each have every kind of edit that the model knows.

## The code

It's all in site/src. These files have no vars or views:

- `label`, `clue`, `puzzle`, `reach`, `waiting`, `circles`, `drawing` and `edits` are the rules, and
  `proofs/waiting` has the lemmas about chains of mentions.
- `notation`, `suggesting`, `loose`, `printing` and `importing` read and write clues, `puzzle_file`
  reads and writes a saved file, and `sample` is the sample.
- `layout`, `placing` and `routes` are the map's geometry.

`desk` holds the puzzle and its history, and `pen` the arrow that's being drawn. The rest are views.

The page uses Stet's look, icons, zoomable, gestures, undo, dialog, toasts, menus, tooltips, shortcuts
and combobox. It leaves these out:

- **data_table,** since the clue list is printed text in one fixed order.
- **panes,** since the map zooms and the column beside it needs only a readable width.
- **MultiSelect,** since mentions have to sit among a clue's words.
- **uploads,** since the one file is read on the spot and never sent.
