# Crossword Cross-Reference Map

This is a page for people who set themed cryptic crosswords, in which many clues refer to other
clues by number. It keeps those numbers right when the grid changes, and it draws a map of which
clues lean on which answers. The map shows the order in which a solver could get through the puzzle,
where she would be shut out, and how much hangs on one hard clue. The finished clue list sits
alongside, ready to copy. The page runs in the browser, with no server.

## The words it uses

- An **entry** is an answer with its clue. On the map, each entry is a paper **slip**.
- A **place** is a number with a direction, such as 4 across. Most entries have one place, but a long
  answer can run through several, such as BLUE MOON at 4 across and 16 down.
- A **part** is the stretch of an answer that lies at one of its places.
- A clue's **lengths** are the letter counts that are printed after it, such as "(4,4)".
- A **mention** is a reference in a clue to an entry, or to a part of one. It prints as a number, but
  it remembers the entry, so it follows any renumbering. A clue **needs** each entry that it mentions,
  and an **arrow** runs from each answer to every clue that needs it.
- A **plain number** is one that a clue has only as text, so it won't follow a renumbering. To **link**
  it is to turn it into a mention.
- A **gap** stands where a clue mentions something that isn't there, such as a deleted entry.
- A **way in** is an entry that stands alone, because it needs nothing or because you've marked it as
  solvable **unaided**. An entry is **reachable** if it's a way in, or if all that it needs is reachable.
- The map shades outward in **steps**. The ways in are the first step, and each later step has the
  entries that the earlier ones make solvable.
- A **circle** is a group of unreachable entries that all wait on one another.
- An entry **hangs on** a clue if a solver who never cracks that clue loses the entry too.

## Trying it

The page is written in Stet, whose pages are experimental, and it has only been tried in Chromium.
You need Stet, and Node 22.15 or later. Run this in the project's folder, and open the address that
it prints:

    stet run --watch

The page opens with a sample puzzle. To map a puzzle of your own, follow these steps.

1. **Paste a list.** In the Puzzle menu, choose "Paste clues or open a file…". Paste this list, and
   press "Map these clues". If you've changed the sample, the page asks first, so press Replace.

   ```
   Across
   1 Wild 4 ends in a daze (6) TRANCE
   4 1 drunk at an easy pace (6) CANTER
   Down
   2 Bottle of French 4 (8) DECANTER
   3 Low note from satellite (4) MOON
   ```

2. **Find its circle.** Beside the map, the page says "A solver can reach 1 of 4." It goes on, "A circle
   with no way in. TRANCE and CANTER wait on each other." DECANTER is shut out too, since it needs CANTER.
3. **Give that a way in.** Click the slip for TRANCE, switch on "Can be solved unaided", and press Done.
   The page now says "A solver can reach every entry."
4. **Renumber an entry.** Click the slip for CANTER, change its number from 4 to 7, and press Renumber.
   Both of the clues that mention it follow.
5. **Copy the clues.** Press Copy, above the clue list. The clipboard now holds this:

   ```
   Across
   1 Wild 7 ends in a daze (6)
   7 1 drunk at an easy pace (6)

   Down
   2 Bottle of French 7 (8)
   3 Low note from satellite (4)
   ```

## The rules that always hold

Each rule here says what is proved of it, for every puzzle, and what is only tested. The proofs are
about the puzzle that the page holds. They take Stet's own libraries on trust, and most don't rule out
an error that stops an edit. Three things are only tested, for every rule:

- The screen is only tested. That covers what's drawn, and that each button, key and drag asks for the
  right change.
- Reading clues is only tested. That covers which entry a typed or pasted number or answer is taken to
  mean. Typing in a clue reads all of its mentions afresh.
- Putting the copy together is only tested. That covers joining the proved numbers and wordings with
  lengths, answers and headings, and tidying the spaces.

1. **Every place belongs to exactly one entry, and has exactly one line in the list.**
   - *Proved:* No place is used twice. A place can be added exactly when it's free and its entry has
     fewer than twelve. Each heading gets its own places, once each and in order. The line for a later
     place, such as "16 See 4", names its entry's first place, and can't be taken for another.
2. **A mention, of the whole or of a part, follows it through any renumbering.**
   - *Proved:* Every mention is of an entry or a part that exists. Renumbering changes only numbers and
     directions. A move or a swap changes just those one or two places, and a shift moves every number
     from its starting point by the same amount. A shift is allowed exactly when no numbers would clash
     or run out. Done never takes another entry's place.
   - *Only tested:* Done makes every move that's free, and doesn't swap an entry's own parts.
3. **The printed number is always right.**
   - *Proved:* A mention prints its part's place, or all of its entry's places, or with Short references
     just the first. A place has its direction exactly when its number is used both ways, so it fits no
     other. A clue's line begins with all of its places. A mention never touches a digit or another
     mention. A plural's "e" is added only between a mention's "across" and an "s". This doesn't cover
     the words beside a mention, so one of 3 down that's followed by "across" can print as "3 across".
   - *Only tested:* Lengths that you've typed print once. A lone "s" does get its "e", and no other does.
4. **No plain number that the page points out is left behind by a renumbering, or copied, without a
   warning.**
   - *Proved:* The clues to ask about include every one with a pointed-out number that fits a place that
     moves, and none without the number of such a place. The clues for Copy to warn of are exactly those
     with a pointed-out number. Every move, swap and shift goes through the code that asks.
   - *Only tested:* The numbers are found. The page does ask, and stops at a no. It asks about a "5 down"
     when there's no 5 down.
5. **Marking a number as only a number changes no printed text, no arrow and nothing that's reachable.**
   - *Proved:* Putting a mark on, or taking one off, leaves the clue with the same characters, mentions
     and gaps, in the same order.
   - *Only tested:* The list, the arrows and the steps then stay the same, and only that number stops
     being pointed out.
6. **Switching Short references changes no arrow and nothing that's reachable, and with it off everything
   prints in full again.**
   - *Proved:* Switching changes no arrow and no entry's step, and switching back gives the very same
     puzzle. Edits to entries and their places leave the choice alone.
   - *Only tested:* It's one step to undo, it lasts through a reload, and the right puzzles start with it
     off.
7. **An entry is reachable exactly when it stands alone or everything it needs is reachable.**
   - *Proved:* That holds for every puzzle. An entry that isn't marked unaided comes at a later step than
     each answer it needs, so a circle can't vouch for itself. No entry comes later than it has to.
     Working this out always finishes.
8. **The map exposes the circles with no way in.**
   - *Proved:* An entry is named in a circle exactly when a chain of mentions leads back to it through
     unreachable entries. It's in just one circle, with exactly the entries that it waits on and that
     wait on it.
   - *Only tested:* The circles, and their members, come in the right order.
9. **The map shows how much hangs on one clue.**
   - *Proved:* The entries that hang on a clue are exactly the others that a solver loses if she never
     cracks it. Each is counted once.
   - *Only tested:* The three heaviest clues are the ones that are named.
10. **Deleting an entry leaves a visible gap in each clue that mentioned it.**
    - *Proved:* Each mention of it, whole or part, becomes a gap, and nothing else in any other entry
      changes. A gap is copied as `_____`.
11. **Removing a place leaves a gap wherever that part was mentioned.**
    - *Proved:* Each mention of that part becomes a gap, and a mention of another part still leads to the
      same place. Nothing else in any clue changes, and no other place does.
    - *Only tested:* The gap is named after the entry, and an arrow from that entry fills it first.
12. **Undo restores those mentions.**
    - *Proved:* Once a change is in the history, the next Undo brings back the whole puzzle as it was.
      Undo and Redo take each other back. A burst of typing in one field is one step. Only the code that
      keeps the history can save the puzzle in the browser.
    - *Only tested:* That code puts each change in the history, and saves the right puzzle. Several steps
      can be undone in a row, up to 300. The keys do what the buttons do wherever the focus is, and
      nothing behind a dialog.
13. **An edit makes its change and no other.**
    - *Proved:* Adding an entry, or setting its clue, answer or unaided mark, does just that.
    - *Only tested:* Add entry works in a file whose ids were edited by hand.
    - *Checked as each edit is made:* It can't name or mention an entry or a part that doesn't exist,
      remove an entry's last place, spell out a part, or make a shift that isn't allowed. An edit that
      fails this check ends just that click or keystroke.
14. **Drawing or cutting an arrow leaves the rest of the clue alone.**
    - *Proved:* There's an arrow for each entry that a clue mentions, and no others. Drawing fills one
      gap, preferring one with that entry's name, or else adds to the end, before whatever was found to
      be typed lengths. Spaces aside, cutting removes only that entry's mentions, and spelling out
      replaces only those. Linking a plain number loses no mention, gap or mark.
    - *Only tested:* Those lengths are found, the right spaces are left, and the words round a linked
      number are kept.
15. **Typing in a clue doesn't disturb the rest of it.**
    - *Only tested:* None of this is proved. The tests include picking a suggested entry.
16. **A pasted line is refused, or keeps all of its clue's words and numbers, and an answer after its
    lengths stays out of the clue.**
    - *Only tested:* None of this is proved. It's tested on generated lines, and has the limits that are
      given under [Pasting a list](#pasting-a-list).
17. **Every file that the page has saved opens as it was saved.**
    - *Proved:* A file that this version saves never opens as a different puzzle, and isn't refused if it
      has any entries.
    - *Only tested:* One with no entries opens, and other files are refused. Older puzzles open and print
      as they did, from a file or from the browser's storage.
18. **Work isn't lost.**
    - *Only tested:* None of this is proved. The tests cover asking before a puzzle is replaced, not
      saving over another tab's work, applying or reporting a changed number when an entry is left, and
      reading a pasted list.

## The other rules, by subject

### The map

- Click a slip, or its line in the clue list, to open that entry in the editor. The slips that hang on
  it turn blue.
- A clue that mentions nothing is a way in without being marked, and so is an entry with no clue.
- A gap is a need that can't be met, so its clue is unreachable unless it's marked unaided.
- A step is one column, unless splitting it would make the slips over a tenth larger. That's judged for
  a map of 4 by 3, so slips stay where they are when the window is resized.
- The "holds up" tag never covers the clue of an entry with several places.

The map has these limits. Touch has only been tried as Chromium emulates it.

- A zoomed map needn't pan to the slip that has the focus.
- A pinch doesn't zoom if it starts on an arrow or on a slip's pen.
- A pen that isn't showing still takes a finger, so a swipe from a slip's corner can draw an arrow.
- With 140 entries a keystroke takes up to 0.3 s, and with a single chain of 300 it takes about 3 s.

### Places and renumbering

- There's no grid, so numbers from 1 to 999 are taken on trust.
- **Add place** gives an answer another place, up to twelve, and each can be renumbered or removed.
- **Renumber** moves one part. If its new place is taken, it swaps just those two parts.
- **Shift numbers** moves every number from some point on.
- **Done** renumbers every part whose typed place is valid and free, or is freed by another of those
  moves, as one step to undo. It never swaps. It then adds a free place that was typed but not added,
  as another step.
- Whenever leaving an entry drops a changed number or direction, or a new place, the page says so, as
  in "MOON is still 4 across."
- Renumber, Shift numbers and Done each ask first if they would move a place whose number is pointed
  out as a plain number, and they name the clues concerned. If Done asks, Cancel leaves the editor open.
- A plain "5 down" is asked about when 5 down moves. If there's no 5 down, it's asked about when
  5 across does. Moving an entry onto a plain number doesn't ask.
- Removing a place or deleting an entry doesn't ask about plain numbers, which stay pointed out. If a
  removal leaves one place, mentions of that part become mentions of the whole.

There's one limit. A shift, or removing a place, can drop a number that was typed but not applied,
without saying so.

### Answers and lengths

- Lengths come from the answer, in which `?` is an unknown letter. An en dash counts as a hyphen.
- If a clue ends with exactly the lengths that the page would print, they print once and aren't pointed
  out as plain numbers. Any other lengths are words, and so are these once anything is added after them.

There's one limit. A question mark always counts as a letter, so WHAT'S UP DOC? is (5,2,4).

### Mentions and gaps

- Type a mention in square brackets, as in `[5a]`, `[12]` or `[honey]`.
- If an entry has several places, its answer mentions the whole of it, and so do all of its places in
  order, as in `[4,16]`. One of its places mentions that part. Either kind of mention needs the whole
  entry, by one arrow.
- Any other list of places is a gap, and so are brackets that name no entry, or two.
- Within a clue, a number that begins with 0 is only words, so `[007]` means the answer 007, or else is
  a gap.
- A bracket with no partner is only a character. If a cut leaves two of those facing each other, the
  editor shows the first as `[[]`, which is how to type a plain `[` anywhere.

### Plain numbers

- The page points out each plain number from 1 to 999, and offers to link it to any place that it fits.
  It doesn't do so for 007, M4, 3rd, 3.15, £5 or 1,000.
- Linking a number such as "5 across" takes in its word.
- A plural such as "3s", "5 acrosses" or "5 downs" is treated as its singular is, whether it's typed or
  pasted, and keeps its "s" when it's linked.
- **Only a number** stops one number from being pointed out, as in "Team of 11". The editor then shows
  it as `[=11]`, which can be typed too, with a button to take the mark off. A digit that's typed
  against it makes another number, which isn't marked.

There's one limit. The editor offers to link a plain "4,16" one part at a time, and not as the whole.

### Drawing and cutting arrows

- An arrow is nothing but a mention, so the map and the clues can't disagree.
- Draw one by dragging from one slip to another, or by pressing the pen on a slip's corner and then the
  other slip. The mention fills a gap in that clue, or else goes at its end, before any lengths that
  the page would print itself. So "Search (4)" becomes "Search 3 (4)".
- Cut one by clicking it, which offers to take the mention out of the clue. The editor can also **spell
  out** the word instead, unless the clue mentions a part of that entry.
- Words and numbers that printed apart stay apart when a mention is cut or spelled out. Cutting takes
  the space before the mention too, unless that's the only one between two of them.

### Printing and copying

- A place prints as "5", or as "5 across" if any entry has the place 5 down. So `[4a] down` prints
  "4 down" while there's no 4 down.
- A clue with several places is listed at the first, as "4,16". Each later place has a See line, such
  as "16 See 4".
- A lone "s" against a mention that ends with "across" prints as "5 acrosses", and a capital as
  "5 acrossES". The editor still shows `[5a]s`.
- **Short references** prints a mention of a whole entry as just the place where its answer starts,
  such as "4" for "4,16". That goes for the slips, the list and the copy, and the editor still shows
  `[4a,16d]`. It keeps its direction if its number is used both ways, as in "4 across", since a bare "4"
  wouldn't say which entry is meant.
- That choice is saved with the puzzle, and changing it is one step to undo. It's off in the sample, in
  a blank or pasted puzzle, and in one that was saved before there was a choice.
- **Copy** writes a gap as `_____`. It warns while there's any gap, or any plain number that's pointed
  out, and it still copies.

There's one limit. Copy doesn't warn of an entry with no clue.

### Pasting a list

These rules are about the numbers that begin a line.

- A clue with several places may begin "1,5", "1, 5" or "1/5". A later number takes the direction that's
  written after it in lower case, or else its See line's, or else the heading's. With no heading, it
  takes the first place's.
- So "1,5 Down under" begins with a word, but in "1,5 down the hatch", "down" is the direction of 5. A
  direction that touches its number, as in "5D", may be in capitals, and a lone "a" or "d" is always a
  word.
- A See line matches a clue if it's at one of that clue's later places, names its first place, and has
  no lengths. It's optional, and makes no entry. Any other See line is an ordinary clue.
- A list that gives a place twice, or gives an entry thirteen places, is refused, naming the line.

These are about its lengths and its answer.

- A line's lengths are its last parentheses that begin with a number from 1 to 50. So in "Like its
  neighbour (4) (4)", the first 4 is linked or pointed out like any number. An en dash in the lengths
  counts as a hyphen.
- The line is refused if anything follows its lengths but an answer that fits them.
- Lengths in another style, such as "(8, 2 words)" or "(007)", stay in the clue as words. The line is
  refused if anything follows them, or if ordinary lengths come earlier.

These are about the words of its clue.

- Each number that fits just one place is linked, such as "5", "5s", "5a" or "5 ac". All of an entry's
  places in order are linked as the whole, even "1,100".
- Where linking would drop the whole word "across" or "down" from the printed clue, that number, or all
  of that list, is left plain, to be pointed out.
- A short reference reads the same as a mention of the first part, so that's what it becomes if the
  copy is pasted back. A saved file keeps the difference.
- Square brackets that would make a gap, as in "[sic]", stay as words. Those that name an entry or mark
  a number are read as typed ones are. A `_____` is a gap.

Pasting has these limits.

- A first line such as "1 First clue (5)", with no heading above it, becomes the title.
- "1 & 5" and "1 across, 5 down" aren't read as the places of one clue.
- Two clues on one line are read as one clue.
- A line whose lengths aren't recognized, as in "(two words) BLUE MOON", keeps its answer as words, so a
  copy without answers shows it.
- A note after the lengths is taken for the answer if it fits them, as in "(4) (abbr.)".
- "3D film" is linked to 3 down if there is one, and can print as "3 film". "8½" and "5°C" count as the
  numbers 8 and 5.

### Undo and the keys

- Undo goes back 300 steps, until the page is reloaded or another tab changes the puzzle. Typing that
  ends where it began is still a step to undo.
- Ctrl+Z and Ctrl+Shift+Z (or Ctrl+Y) do just what Undo and Redo do, even in a field. In a dialog they
  change nothing behind it. Undo in the browser's own menus does nothing to a title, an answer or a clue.
- Delete deletes the open entry, and Escape backs out.

There's one limit. Delete deletes the open entry even while an arrow is picked or the Puzzle menu is open.

### Saving and opening

- The browser keeps one puzzle. A tab that has missed another's change catches up at its next edit,
  which it drops with a warning.
- The Puzzle menu starts afresh, reads a pasted list, and saves or opens a file. It asks before it
  replaces any work. Switching Short references on counts as work, even in the sample or a blank puzzle.
- A saved puzzle is refused if it has a place twice, an entry with no places or more than twelve, or a
  mention of something that it lacks.
- A build from before an entry could have several places can't read the entries that this one saves.
  One from before Short references can, but drops that choice when it saves.

## The code

It's all in site/src. These commands check it, and the tests need Chromium as well as Node.

    stet prove
    stet test

The code uses the words above, though it calls a plain number *loose*. A clue is a list of *pieces*,
such as words, mentions and gaps, and a *citation* is a place as a clue gives it, with or without its
direction.

These files have no vars or views.

- `place`, `clue` and `puzzle` have the puzzle and its changes. The files in `puzzle/` are the rest of
  that module, with one for each job.
- `reach`, `waiting` and `circles` follow the solver, and `proofs/waiting` has the lemmas about chains of
  mentions.
- `citation` has the ways to write a place, and `scanning` finds those in a clue's words. `loose` says
  which of them to point out, and links or marks them.
- `lengths` has all that counts as lengths, whether they're printed, typed or pasted.
- `notation` reads and writes a clue as it's typed, `suggesting` offers mentions for it, `drawing` adds
  an arrow's mention to it, and `printing` prints it.
- In `pasting/`, `list` reads a pasted list. It leaves a line's numbers to `head`, its lengths and answer
  to `body`, and the numbers in its clue to `linking` and `loose_lists`.
- `edits` is the history, `field` says how the title, an answer or a clue is shown and read, and
  `place_drafts` is what has been typed for an entry's places.
- `puzzle_file` reads and writes a saved file, and `sample` is the sample.
- `layout`, `placing` and `routes` are the map's geometry.

Four files own what the page is working on. `desk` holds the puzzle and its history, `selection` the
entry that's open, `place_forms` the places that are half typed in its forms, and `pen` the arrow that's
being drawn. The rest are views, starting from `app`. A field that changes the puzzle as it's typed in
is drawn by `field_inputs`.

Most tests are beside the file that they test, and `pasting/on_page.tests` pastes into the page itself.
`pages.tests` has the helpers that work the page, and `sketches.tests` has small puzzles. `model.tests` is
a plain model of the page, with four entries of up to three places. `runs.tests` compares the rules with
it on generated runs of edits, undos and redos. `page_runs.tests` does that for the page itself, on three
fixed runs that each have every kind of edit that the model knows. That model, the smaller ones in other
tests and the spec functions may look like copies of the code that they check. Keep them apart from it,
or one slip would change both.

The page uses Stet's look, icons, zoomable, gestures, undo, dialog, toasts, menus, tooltips, shortcuts
and combobox. It leaves out four of Stet's parts.

- It has no **data_table**, since the clue list is printed text in one fixed order.
- It has no **panes**, since the map zooms and the column beside it needs only a readable width.
- It has no **MultiSelect**, since mentions have to sit among a clue's words.
- It has no **uploads**, since the one file is read on the spot and never sent.
